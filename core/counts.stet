// The ranges of the numbers that a caller gives: counts of subjects, and usual rates.
//
// Callers' records of their saved types name the module that these are in. So if this part became a
// module of its own, each caller would have to run `stet accept` again.

part of bound

// The most subjects or outcomes in one count. It keeps all of the arithmetic exact.
pub const max_count = 1_000_000_000_000

pub type Count = Int where 0 <= it <= max_count

pub const million = 1_000_000

// How many of a million subjects fail with no change at all.
pub type UsualPerMillion = Int where 0 <= it < million
