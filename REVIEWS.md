# Reviews

## 2027-01-06, at 79c3231
One bug, in which a repair is lost. I saw no wrong repair, wrong offer or panic.

### Bug: giving places makes a small, easy form undecided
**Input.** An invoice of 20 fields, in this order: `base` (weight 3); `has1` (no, yes) and `extra1`, and so on to `has9` and `extra9`; and `total`. The other weights are 1, and every number has 2 places. The rules, in this order:
- For each i: if `has`i is no, then `extra`i = 0; if it's yes, then `extra`i = 10i + i²/100. So the prices are 10.01, 20.04, …, 90.81.
- `base` + the nine extras = `total`.
- For each i: `extra`i <= `total`.

Repair the record that has only `base` = 100.125, with the default budget.

**Right answer.** Nothing is blamed, each `has` is no, each extra is 0, `total` is 801/8, and `base` and `total` are listed as having too many places. A recorded value may have more places than its field gives, and giving places never changes the blame, its weight or the offers (the ticket's must-hold 1, and rule 9). With no places, that record comes back in 4 ms, on 0.3% of the budget.

**What it did.** It failed with `Undecided.out_of_work` after 1.7 s, so there's no blame, weight or offer at all. With ten times the budget it gave the right answer.

Other inputs that are repaired with no places, and undecided with them:
- That invoice with six extras and without the last kind of rule, given the `work: 1_000_000` of README.md's example. With no places it needs under 4,000 steps.
- Twenty of those in one record, with the default budget. With no places they need under 80,000 steps.
- A warehouse of 600 aisles of 40 items, all in whole numbers, with the default budget. Each item has units = 12 × boxes and 0 <= units <= 100, and only each aisle's total of 2,400 units is recorded.

NOTES.md and README.md do say that a call is undecided if rounding runs out. I count it because the must-hold has no such exception, and the default has to decide an ordinary form.

### For the owner to decide
These follow README.md and NOTES.md, but could hurt a user.
1. **Two linked fields are enough to leave a fraction,** though README.md says "many". With whole `hours` and `wage` both missing, wage = 12.5 × hours and wage >= 330, it suggests 132/5 hours and lists the field. 28 and 350 would fit. On timesheets for three people at fixed rates, with a total, one error and 60% of the entries blank, 99 of 300 had a field listed.
2. **Accepting a suggested value can turn other whole suggestions into fractions.** Take whole a, b, c and d, all missing, with 2b - c + 3d = 101 and 3a + 2c + 3d = 149. It suggests 50, 51, 0 and -1/3. Choosing that same 50 for a gives 50, 201/4, -1/2 and 0. I saw this only where some field was already listed.
3. **Rounding can move a number any distance, and lists nothing.** This is the open question in NOTES.md. Take whole x (weight 1) and y (3), with the rule: if x < 1,000,000, then 3x = y. For x = 5 and y = 10 it suggests x = 1,000,000. With no places it's 10/3.
4. **`admissible` can be undecided on a small form whose repair was quick.** Take the invoice with eight extras, no places and none of the last kind of rule, and `base` = 100. Asking for `total`, which has at most 256 values, uses up the default budget. So did the top account of a 40-field linear survey with one field recorded, which was repaired in 1 ms.

### What I tried
All of it went through callers that aren't committed.
- About 100,000 random problems of up to six fields, with every kind of rule, with and without places, and with choices until no field was open. A separate exact solver checked each record, 275,000 offers (at and beside each end) and the rules named in 33,000 contradictions. Blame and offers were the same with places as without, and `too_many_places` was right.
- About 63,000 problems of 3 to 100 fields that were built from a known answer, and 11,000 damaged timesheets for 3 to 30 people. At the default budget, places made none of their repairs undecided.
- VAT, and items in boxes and pallets, in every order of their fields; strict bounds; and odd text for `Rational.parse`.
