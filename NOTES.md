# Notes

## Open questions about the spec
- **May one rule mix numbers and categories,** as in "if married, then age >= 16"? The spec lists the two kinds apart, so a rule is one or the other. A record may have fields of both kinds.
- **Is a category that its field doesn't list an error to repair?** Here the record is refused, so that a misspelling in the calling program can't overwrite good data. To have that field filled, leave it out.
- **Must a count stay whole?** The spec's numbers are rational, so a repair may suggest 5/2.
- **May a weight be a fraction?** Here it's a positive whole number. Only the ratios matter, so 1 and 1.5 can be given as 2 and 3.
- **How hard a record has to be decided?** The spec lets any search be undecided. Here the default budget gives up on some that look ordinary, such as a stock count with one total over 200 items, and README.md has the sizes. Deciding those would take another kind of search, such as mixed-integer programming.

## Rules that must always hold
1. A suggested repair breaks none of my rules, in exact arithmetic, and leaves no field missing.
2. No set of fields with a lower total weight could have repaired my record.
3. A complete, valid record comes back untouched.
4. Whichever offered value I choose, the remaining fields can still be filled.
5. If my rules contradict each other I'm told so, and I'm never told so when they don't.
6. When the work runs out or a number overflows, I'm told that it's undecided, and never given a guess.

## Other rules that a user would notice
- A missing field adds nothing to a repair's weight, and isn't among the blamed fields.
- Among repairs of the same weight, the same input always gives the same one, but which one isn't promised.
- Each suggested number is the admissible one nearest to the recorded value, or to 0 if it's missing, given the fields filled before it. Beside a strict bound it's the first whole number inside, or else the midpoint. After a choice, the other open fields start from their last suggestions.
- A missing or blamed category becomes the first admissible one in its field's list, given the fields filled before it. After a choice, it stays as it is if it can.
- A field that has been chosen can't be chosen again. To go back, keep a copy of the Repair.
- The rules that a contradiction names aren't always the fewest that clash.
- `Rule.forbid([])` forbids every record, so it's a contradiction. A combination that lists no category for a field forbids nothing.
- A category that a field lists twice counts once.
- Testing whether a record is already valid takes nothing from the work budget.
- A call may hold about 2 bytes at once for each step of its work budget, besides a few copies of the rules and the record. If it needs more, it's undecided, as when the steps run out.
