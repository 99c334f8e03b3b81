# Notes

## Open questions about the spec
None.

## Rules that must always hold
1. A repair breaks none of my rules, whatever their kind, in exact arithmetic, and leaves no field missing. That holds when it's suggested, and after each choice.
2. No set of fields with a lower total weight could have repaired my record.
3. A complete, valid record comes back untouched.
4. I'm offered exactly the values that leave the rest solvable: whichever one I choose, the remaining fields can still be filled, and no other value would allow that.
5. If my rules contradict each other I'm told so, and I'm never told so when they don't.
6. When the search runs out of work or a number overflows, I'm told that it's undecided, and never given a guess.
7. Giving fields places never changes which fields are blamed, their weight, or the values that I'm offered. A repair, an offer or a choice that's decided with no places is decided with them, on the same budget.
8. A value that I chose, or that I recorded and that isn't blamed, is kept exactly.

## Other rules that a user would notice
- A conditional rule may test a field several times. With no conditions its consequence always applies, and a consequence that can never be met only rules out the conditions.
- A test that a field has one of no categories is never true.
- A missing field doesn't switch a conditional rule off. It's filled so that the rule is kept.
- A conditional rule has one position in the list of rules, and is invalid input for the same reasons as any other.
- `Rule.forbid([])` forbids every record, so it's a contradiction. A combination that lists no category for a field forbids nothing.
- A category that a field lists twice counts once.
- The rules that a contradiction names aren't always the fewest that clash.
- Among repairs of the same weight, the same input always gives the same one, but which one isn't promised.
- Numbers are filled before categories, so that a missing category doesn't pull a number further from what was recorded.
- Each suggested number is the admissible one nearest to the recorded value, or to 0 if it's missing, given the fields filled before it. Beside a strict bound it's the first whole number inside, or else the midpoint. With several ranges, that's applied to each, and the nearest of the results is suggested, or the lower on a tie. After a choice, the other open fields of both kinds start from their last suggestions.
- A missing or blamed category becomes the first admissible one in its field's list, given the fields filled before it. After a choice, it stays as it is if it can.
- A field that has been chosen can't be chosen again. To go back, keep a copy of the Repair.
- If the fields filled before a number leave it no value with its places, the open fields are filled once more, starting from those suggestions, and with such numbers first. Among the fields that rules link, that's kept if it leaves fewer with too many places, and takes at most 5 million steps. So a listed field may still be offered a value that fits.
- If rounding runs out of work or memory, the steps that the search left go to a quick try, with two roundings for each number. A number that it doesn't round is exact, even if it was rounded before a choice.
