// The terms for claims about segments and their settings.

part of ramp

spec fn is_count(number: Int) -> Bool { 0 <= number <= 1_000_000_000_000 }

spec fn Planner.has_segment(self, name: Str) -> Bool { @ledgers.any(ledger => ledger.name == name) }

// Whether this is the segment's ledger, with no grants and no exposures.
spec fn is_untouched(ledger: Ledger, segment: Segment) -> Bool {
  ledger.name == segment.name
    and ledger.population == segment.population
    and ledger.usual_per_million == segment.usual_per_million
    and ledger.reserved == 0
    and ledger.batches.size == 0
}
