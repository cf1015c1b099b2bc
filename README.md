# totals
A sequence of unknown numbers that records totals over ranges. SPEC.md says what it's for.
