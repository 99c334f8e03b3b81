# Notes

## Open questions about the spec
None.

## Rules that must always hold
1. A suggested repair breaks none of my rules, in exact arithmetic, and leaves no field missing.
2. No set of fields with a lower total weight could have repaired my record.
3. A complete, valid record comes back untouched.
4. Whichever offered value I choose, the remaining fields can still be filled.
5. If my rules contradict each other I'm told so, and I'm never told so when they don't.
6. When the search runs out of work or a number overflows, I'm told that it's undecided, and never given a guess.
7. The ranges that I'm offered for a number hold exactly the values that leave the rest solvable: every value in them works, and no value outside them would.
8. A repair keeps every conditional rule, when it's suggested and after each choice, and no lighter set of fields could have done so. Rules 1 to 6 are as true with conditional rules as without.
9. Giving fields places never changes which fields are blamed, their weight, or the values that I'm offered. A repair, an offer or a choice that's decided with no places is decided with them, on the same budget.
10. A value that I chose, or that I recorded and that isn't blamed, is kept exactly.

## Other rules that a user would notice
- A conditional rule may mix tests of numbers and categories, and may test a field several times. A record breaks it just when every condition is true and the consequence is false. So with no conditions the consequence always applies, and a consequence that can never be met only rules out the conditions.
- A test that a field has one of no categories is never true.
- A missing field doesn't switch a conditional rule off. It's filled so that the rule is kept.
- A conditional rule has one position in the list of rules, and is invalid input for the same reasons as any other.
- A number's ranges are offered in rising order, and none is empty. Those that overlap, or meet with no number left out between them, are joined.
- A record with a category that its field doesn't list is refused, so that a misspelling can't overwrite good data. To have that field filled, leave it out.
- Numbers are rational, so a field that gives no places is never rounded, and may be repaired to a fraction such as 5/2.
- A numeric field may give from 0 to 18 decimal places. Any other count is invalid input, and so are places on a categorical field.
- A weight is a positive whole number. Only the ratios matter, so 1 and 1.5 can be given as 2 and 3.
- A missing field adds nothing to a repair's weight, and isn't among the blamed fields.
- Among repairs of the same weight, the same input always gives the same one, but which one isn't promised.
- Numbers are filled before categories, so that a missing category doesn't pull a number further from what was recorded.
- Each suggested number is the admissible one nearest to the recorded value, or to 0 if it's missing, given the fields filled before it. Beside a strict bound it's the first whole number inside, or else the midpoint. With several ranges, that's applied to each, and the nearest of the results is suggested, or the lower on a tie. After a choice, the other open fields of both kinds start from their last suggestions.
- If the field has places, that number is then rounded to them, with halves going away from zero, and the fields filled after it are fitted to the rounded value. The same goes for the open fields that a choice adjusts.
- Where the rounded value would break a rule, the suggestion is the nearest number that has the places and is admissible, given the fields filled before it, however far off it is. So 245/9 hours may become 28, and not 27. If there's none, as with 3x = 1, the number stays exact, and its field is listed as having too many places.
- If the fields filled before a number leave it no value with its places, the open fields are filled once more, starting from those suggestions, and with such numbers first. Among the fields that rules link, that's kept if it leaves fewer with too many places, and takes at most 5 million steps. So a listed field may still be offered a value that fits.
- A recorded or chosen value may have more places than its field gives. A repair lists the fields whose present values have too many, in the order that the fields were given.
- A missing or blamed category becomes the first admissible one in its field's list, given the fields filled before it. After a choice, it stays as it is if it can.
- A field that has been chosen can't be chosen again. To go back, keep a copy of the Repair.
- The rules that a contradiction names aren't always the fewest that clash.
- `Rule.forbid([])` forbids every record, so it's a contradiction. A combination that lists no category for a field forbids nothing.
- A category that a field lists twice counts once.
- Testing whether a record is already valid takes nothing from the work budget.
- A call may hold about 2 bytes at once for each step of its work budget, besides a few copies of the rules and the record. If it needs more, it's undecided, as when the steps run out.
- The budget's steps and memory cover conditional rules too. The default has to decide an ordinary form, with dozens of linked conditional rules and a few errors. The hard records that README.md describes may stay undecided.
- A form whose much trusted total is far off counts among the hard records, and may stay undecided. So may a payroll of 100 people with several wages ten times too high. A total of up to three times its entries' weight isn't much trusted, so a form isn't hard just because such totals are wrong, even by a decimal place. That's as true with only plain rules as with conditional ones: the default has to decide such timesheets of up to 52 days, and payrolls of up to 30 people. The one exception is a payroll with tax bands and a misplaced decimal point in all three totals, which counts among the hard records.
- The default budget has to fill an address of coded fields with 10,000 towns, and list what's offered for it, whether its rules are forbidden combinations or conditional ones.
- For the sake of rule 9, `repair` and `choose` have their whole budget for the search, and as much again for rounding.
- If rounding runs out of work or memory, the repair is still a valid, cheapest one. The steps that the search left go to a quick try, with two roundings for each number. Any number that wasn't rounded is exact, and is listed if it has too many places, even one that was rounded before a choice. So a smaller budget may round fewer numbers.
- Preparing rules and reading numbers have no limits, beyond README.md's warning.
