# ramp
A Stet package that chooses how many more subjects may receive a change. SPEC.md describes it.
