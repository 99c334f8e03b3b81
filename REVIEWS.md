# Reviews

## 2027-01-06, at 79c3231
One bug, in which a repair is lost. I saw no wrong repair, wrong offer or panic.

### Bug: giving places makes a small, easy form undecided
**Input.** An invoice of 20 fields, in this order: `base` (weight 3); `has1` (no, yes) and `extra1`, and so on to `has9` and `extra9`; and `total`. The other weights are 1, and every number has 2 places. The rules, in this order:
- For each i: if `has`i is no, then `extra`i = 0; if it's yes, then `extra`i = 10i + i²/100. So the prices are 10.01, 20.04, …, 90.81.
- `base` + the nine extras = `total`.
- For each i: `extra`i <= `total`.

Repair the record that has only `base` = 100.125, with the default budget.

**Right answer.** Nothing is blamed, each `has` is no, each extra is 0, `total` is 801/8, and `base` and `total` are listed as having too many places. A recorded value may have more places than its field gives, and giving places never changes the blame, its weight or the offers (the ticket's must-hold 1, and rule 9). With no places, that record comes back in 4 ms, on 0.3% of the budget.

**What it did.** It failed with `Undecided.out_of_work` after 1.7 s, so there's no blame, weight or offer at all. With ten times the budget it gave the right answer.

Other inputs that are repaired with no places, and undecided with them:
- That invoice with six extras and without the last kind of rule, given the `work: 1_000_000` of README.md's example. With no places it needs under 4,000 steps.
- Twenty of those in one record, with the default budget. With no places they need under 80,000 steps.
- A warehouse of 600 aisles of 40 items, all in whole numbers, with the default budget. Each item has units = 12 × boxes and 0 <= units <= 100, and only each aisle's total of 2,400 units is recorded.

NOTES.md and README.md do say that a call is undecided if rounding runs out. I count it because the must-hold has no such exception, and the default has to decide an ordinary form.

### For the owner to decide
These follow README.md and NOTES.md, but could hurt a user.
1. **Two linked fields are enough to leave a fraction,** though README.md says "many". With whole `hours` and `wage` both missing, wage = 12.5 × hours and wage >= 330, it suggests 132/5 hours and lists the field. 28 and 350 would fit. On timesheets for three people at fixed rates, with a total, one error and 60% of the entries blank, 99 of 300 had a field listed.
2. **Accepting a suggested value can turn other whole suggestions into fractions.** Take whole a, b, c and d, all missing, with 2b - c + 3d = 101 and 3a + 2c + 3d = 149. It suggests 50, 51, 0 and -1/3. Choosing that same 50 for a gives 50, 201/4, -1/2 and 0. I saw this only where some field was already listed.
3. **Rounding can move a number any distance, and lists nothing.** This is the open question in NOTES.md. Take whole x (weight 1) and y (3), with the rule: if x < 1,000,000, then 3x = y. For x = 5 and y = 10 it suggests x = 1,000,000. With no places it's 10/3.
4. **`admissible` can be undecided on a small form whose repair was quick.** Take the invoice with eight extras, no places and none of the last kind of rule, and `base` = 100. Asking for `total`, which has at most 256 values, uses up the default budget. So did the top account of a 40-field linear survey with one field recorded, which was repaired in 1 ms.

### What I tried
All of it went through callers that aren't committed.
- About 100,000 random problems of up to six fields, with every kind of rule, with and without places, and with choices until no field was open. A separate exact solver checked each record, 275,000 offers (at and beside each end) and the rules named in 33,000 contradictions. Blame and offers were the same with places as without, and `too_many_places` was right.
- About 63,000 problems of 3 to 100 fields that were built from a known answer, and 11,000 damaged timesheets for 3 to 30 people. At the default budget, places made none of their repairs undecided.
- VAT, and items in boxes and pallets, in every order of their fields; strict bounds; and odd text for `Rational.parse`.

## 2027-01-06, at c4cc884
Two bugs, in each of which an ordinary form gets no repair. I saw no wrong repair, wrong offer or panic. No field here has places, every weight is 1 and the budget is the default, unless I say otherwise.

NOTES.md rules out both: the default has to decide an ordinary form, with dozens of linked conditional rules and a few errors. Neither is one of its hard records, since the totals are barely off, and are trusted no more than any other field.

### Bug 1: a 31-day timesheet whose total is off by one is undecided
**Input.** The fields are `shift1` (off, half, full) and `hours1`, and so on to `shift31` and `hours31`, and then `total`. The rules, in this order:
- For each day: if the shift is off, then hours = 0; if it's half, then hours = 4; if it's full, then hours = 8.
- The 31 hours add up to `total`.

Repair the record in which every day is half, with 4 hours, and `total` is 125.

**Right answer.** It blames `total`, with weight 1, and suggests 124. That's the one error, and no repair of an invalid record can weigh less than 1.

**What it did.** It failed with `Undecided.out_of_work` after 0.4 s. The same slip in a 30-day month (121 for 120) is repaired in 2 ms, on under 1% of the budget. Ten times the budget decides 31 days, but not 52.

Every total from 109 to 139 that isn't a multiple of 4 does the same. So does a month that repeats four full days, a half day and two days off, with 150 recorded for 168.

### Bug 2: a payroll of 11 people with two totals slightly off is undecided
**Input.** The fields are `gross`, `tax` and `net` for each of 11 people in turn, and then a total for each of the three. The rules, in this order:
- For each person: gross >= 0; four conditional rules for the tax; and gross = tax + net. Each of the four has its band's ends as conditions, with the lower end included:
  - from 0 to 12,000, tax = 0
  - from 12,000 to 50,000, tax = (gross - 12,000) / 5
  - from 50,000 to 125,000, tax = 7,600 + 2/5 × (gross - 50,000)
  - from 125,000 up, tax = 37,600 + 9/20 × (gross - 125,000)
- Each total is the sum of its column.

Everyone has 30,000, 3,600 and 26,400. The totals are recorded as 330,100, 39,600 and 290,500, so those for gross and net are each 100 too high.

**Right answer.** It blames those two totals, with weight 2, and suggests 330,000 and 290,400. The two broken sums share no field, so one change can't mend both.

**What it did.** It failed with `Undecided.out_of_work` after 0.3 s, and also with ten times the budget. So did 12 and 20 people, and salaries of 20,000, 30,000, 40,000 and so on. With 10 people it's repaired in 2 ms, and with 11 either error alone is repaired.

### For the owner to decide
SPEC.md allows these to be undecided, but README.md's hard cases wouldn't lead a user to expect it.
1. **An address of four categorical fields can be undecided.** Take `region` (16 codes), `district` (25 in each region), `town` (25 in each district) and `type`, which is urban for every fifth town and otherwise rural. One `Rule.forbid` for each region, district and type forbids its members with any other.
   - With only `type` = rural recorded, `repair` is undecided after 15 ms.
   - With only `region` recorded, `admissible("town")` is undecided, though the answer is just that region's 625 towns. Of 300 complete records with random codes, all were repaired, but 262 then had an offer that was undecided.
   - With the same rules written by `Rule.when`, that repair takes 1 ms and that offer 21 ms.
2. **Ratio limits on eight numbers are too much for `check`.** Take a1 to a8, each above 0, and for each i < j, aj / (i + j) <= ai <= (i + j) × aj. All ones would satisfy them. `check` is undecided, and still is after 10 s on ten times the budget. With nine fields, so is repairing the record that has only a1 = 100. With each rule written as `Rule.when([], then: …)`, both take about 1 ms.
3. **Does a weight of 3 make a total "much trusted"?** With weights from 1 to 3, one total with its decimal point moved by a place was sometimes undecided, as the only error. I saw it on a 20-line invoice with three VAT rates, a payroll of 10 with overtime, and bug 2's payroll with 12 people.

### What I tried
All of it went through programs that add the package with `stet add`, and that aren't committed. I didn't repeat the last review's work on places.
- 156,000 random problems of up to 17 fields, with up to 129 categories, weights up to 2^59 and numbers longer than 64 bits. Each was also run with its fields and rules shuffled, and every rule written by `Rule.when`. The two agreed on each weight, each contradiction and 637,000 offers, through choices until no field was open. Two offers were undecided.
- On those problems, a separate check found that each repair kept the rules, and that some order of filling made each suggested number the one that NOTES.md describes. A smaller budget gave the same repair or none. The rules that a contradiction named clashed by themselves.
- Sixteen kinds of everyday form, built from a known answer and given up to three errors, or up to 60% blanks. They included cross tables, ledgers, timesheets, invoices, tax bands, households and code lists, and I varied their sizes and weights.
- No fields, empty names, the largest weight and budget, negative zero, the deepest search inside a task, and one `Rules` shared by 2,000 calls through `tasks.map`.
