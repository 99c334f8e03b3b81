# Notes

## Open questions about the spec
- **May one rule mix numbers and categories,** as in "if married, then age >= 16"? The spec lists the two kinds apart, so a rule is one or the other. A record may have fields of both kinds.
- **Is a category that its field doesn't list an error to repair?** Here the record is refused, so that a misspelling in the calling program can't overwrite good data. To have that field filled, leave it out.
- **Must a count stay whole?** The spec's numbers are rational, so a repair may suggest 5/2.
- **May a weight be a fraction?** Here it's a positive whole number. Only the ratios matter, so 1 and 1.5 can be given as 2 and 3.

## Rules that must always hold
1. A suggested repair breaks none of my rules, in exact arithmetic, and leaves no field missing.
2. No set of fields with a lower total weight could have repaired my record.
3. A complete, valid record comes back untouched.
4. Whichever offered value I choose, the remaining fields can still be filled.
5. If my rules contradict each other I'm told so, and I'm never told so when they don't.
6. When the work runs out or a number overflows, I'm told that it's undecided, and never given a guess.
