# repairs
This package repairs records that break their consistency rules, such as a bill whose lines don't add up to its total, or a census form that shows a married child. It finds the least trusted fields to change, and suggests values that make the record consistent. It also fills any fields that are missing. It uses the Fellegi-Holt method, and all of its arithmetic is exact.

You describe your fields, each of which holds a number or a category, and give each a weight. A weight is a positive whole number, and the more you trust a field, the more it should weigh. Only the ratios matter, so 1 and 1.5 can be given as 2 and 3. You then write the rules, which may be linear equalities and inequalities, forbidden combinations of categories, or conditional rules that mix the two.

## Repairing a record
The package is for other Stet programs to import. These commands make a program that uses it, where DIR is the full path of this folder:

```sh
stet new billing tool empty
cd billing
stet add DIR scope/repairs
```

Replace that program's src/main.stet with the code below, and enter `stet run`. Each line that prints has a comment that shows what you'll see.

```stet
import scope/repairs { Field, Rational, Record, Rule, Rules, Sum }

fn main() {
  zero = Sum.constant(Rational(0))
  rules = Rules(
    [
      Field.number("parts", weight: 2),
      Field.number("labor", weight: 1),
      Field.number("total", weight: 3),
      Field.category("customer", ["new", "regular"]),
      Field.category("terms", ["cash", "credit"]),
    ],
    [
      Sum.of(["parts", "labor"]).equals(Sum.field("total")),
      Sum.field("parts").at_least(zero),
      Sum.field("labor").at_least(zero),
      Rule.forbid([("customer", ["new"]), ("terms", ["credit"])]),
    ],
  )

  var record = Record()  // A field that's left out is missing.
  record["parts"] = :number(Rational(90))
  record["total"] = :number(Rational(70))
  record["terms"] = :category("credit")

  var repair = rules.repair(record)
  Console.print("{repair.blamed.join(", ")}")  // parts
  Console.print("{repair.record()["customer"]}")  // regular

  // Take repair.record() as it is, or choose the values one field at a time.
  Console.print("{repair.admissible("labor")}")  // [0, 70]
  repair.choose("labor", :number(Rational(51, 2)))
  Console.print("{repair.record()["parts"]}")  // 89/2
}
```

The parts can't cost more than the total, so one of the two is wrong, and the lighter one is blamed. For a longer example, enter `stet run demo/main.stet` in this folder. It reconciles a stock count, cleans a census form and repairs a timesheet.

## Conditional rules
A conditional rule has a list of conditions and one consequence, and each is a `Test` of a category or of two sums. With such rules, a number's admissible values may lie in several ranges.

```stet
import scope/repairs { Field, Rational, Record, Rule, Rules, Sum, Test }

fn main() {
  hours = Sum.field("hours")
  (twenty, thirty_five) = (Sum.constant(Rational(20)), Sum.constant(Rational(35)))
  rules = Rules([Field.category("contract", ["part", "full"]), Field.number("hours")], [
    Rule.when([Test.one_of("contract", ["part"])], then: Test.at_most(hours, twenty)),
    Rule.when([Test.one_of("contract", ["full"])], then: Test.at_least(hours, thirty_five)),
  ])

  repair = rules.repair(Record.of_pairs([("hours", :number(Rational(30)))]))
  Console.print("{repair.admissible("hours")}")  // (-inf, 20] or [35, inf)
  Console.print("{repair.record()["hours"]} {repair.record()["contract"]}")  // 35 full
}
```

## Decimal places
Numbers are fractions, so a suggestion may be one such as 5/2. To avoid that, a numeric field may give its decimal places, from 0, for whole numbers, to 18. Its suggestions are then rounded, with halves going away from zero, and the fields filled after it are fitted to the rounded value. The same goes for the open fields that a choice adjusts. Recorded and chosen values are never rounded, and may have more places than their fields give.

```stet
import scope/repairs { Field, Rational, Record, Rules, Sum }

fn main() {
  (hours, wage) = (Sum.field("hours"), Sum.field("wage"))
  rules = Rules(
    [Field.number("hours", weight: 1, places: 0), Field.number("wage", weight: 3, places: 2)],
    [wage.at_least(hours.times(Rational(12))), wage.at_most(hours.times(Rational(90)))],
  )

  record = Record.of_pairs([("hours", :number(Rational(4))), ("wage", :number(Rational(2500)))])
  var repair = rules.repair(record)
  Console.print("{repair.admissible("hours")}")  // [250/9, 625/3]
  Console.print("{repair.record()["hours"]}")  // 28

  repair.choose("hours", :number(Rational(100, 3)))
  Console.print("{repair.too_many_places().join(", ")}")  // hours
}
```

Rounding never breaks a rule. Where it would, the suggestion is the nearest number that has the places and is admissible, given the fields filled before it, however far off that is. So a wage of 2450 gives 28 hours and not 27. If there's none, the number stays exact, and `too_many_places` lists its field.

Fields are rounded one at a time, which sets two limits:
- Even two linked fields can leave a listed fraction where whole values exist. Suppose that whole `hours` and `wage` are both missing, with wage = 12.5 × hours and wage >= 330. It suggests 132/5 and 330, and lists `hours`. If you then choose 28 hours, the wage becomes 350, and nothing is listed.
- Where a field is already listed, accepting one suggestion with `choose` can turn other suggestions into fractions. Look at `too_many_places` again after each choice.

## Calls
| Call | What it does |
|-|-|
| `Field.number(name, weight, places)`, `Field.category(name, categories, weight)` | Describe a field. Unless they're given, the weight is 1, and a number has no places and is never rounded. |
| `Sum.field`, `Sum.of`, `Sum.constant`, then `plus`, `minus`, `times` | Write one side of a linear rule. |
| `equals`, `at_most`, `below`, `at_least`, `above` | Make a rule of two sums. |
| `Rule.forbid(combination)` | Forbids the records in which every listed field has one of its listed categories. |
| `Rule.when(conditions, then: consequence)` | Forbids the records in which every condition is true and the consequence is false. |
| `Test.one_of(name, categories)` | Tests that a field has one of the categories. |
| `Test.equals(left, right)`, `Test.at_most`, `Test.below`, `Test.at_least`, `Test.above` | Test how two sums compare. |
| `Rational(11, 4)`, `Rational.parse("2.75")` | Make an exact number. |
| `Rules(fields, rules)` | Prepares the rules for any number of records. |
| `rules.check()` | Looks for a contradiction, with no record. |
| `rules.repair(record)` | Returns a `Repair`, with the `blamed` and `missing` fields, the blamed ones' `weight`, and a complete `record()`. |
| `repair.open_fields()` | Lists the blamed and missing fields that haven't been chosen yet. |
| `repair.too_many_places()` | Lists the fields whose present values have more decimal places than they give. |
| `repair.admissible(name)` | Returns the `:numbers(ranges)` or the `:categories(names)` that leave the other open fields solvable. Its `has(value)` says whether a value is among them. |
| `ranges.intervals` | Lists the ranges in rising order. Each has a `lower` and an `upper` end, which is none if it's unlimited, and otherwise has a `value` and `is_included`. |
| `repair.choose(name, value)` | Settles an open field, and adjusts the other open ones to fit. |

| Failure | What it means |
|-|-|
| `Contradiction` | No record can satisfy the rules. Its `rules` are the positions, from 0, of some that clash. |
| `Undecided` | The call gave up: `:out_of_work`, `:overflow` if the blamed weights don't add up in an Int, or `:too_deep` if the search branched about 2,000 levels deep. |
| `InvalidInput` | A field, rule or record makes no sense, as with an unknown name or category, or places that aren't from 0 to 18 or are on a categorical field. A misspelled category is never repaired, so leave its field out to have it filled. |
| `InvalidChoice` | The field isn't open, or the value isn't admissible. |

## What's decided, and what may not be
The search can take exponential time or worse, so each call has a budget of work. A call that runs out fails with `Undecided`, and never guesses. A larger budget may then decide it.

**The default budget has to decide these records.** That's only tested, on samples.
- An ordinary form is decided, even with dozens of linked conditional rules and a few errors.
- So is a form whose totals are wrong, even by a decimal place, if each weighs up to three times as much as its entries. That covers timesheets of up to 52 days and payrolls of up to 30 people, whether their rules are plain or conditional. The one exception is the first of the hard records below.
- So is an address with long lists of codes, such as 16 regions, 400 districts and 10,000 towns, whether its rules are forbidden combinations or conditional ones. Its offers are decided too, but offering every town takes up to two thirds of the budget, so a longer list may need more.

**These records are hard, and `repair` may be undecided:**

| What makes it hard | An example |
|-|-|
| A payroll with tax bands has a misplaced decimal point in all three totals. | About 1 in 20 such payrolls is undecided. |
| A much trusted total, of over three times its entries' weight, is far off. | A timesheet of 52 days whose total weighs as much as nine days is undecided over a third of the time. |
| A form has many errors. | A survey of 100 fields with 20 errors is occasionally undecided, and so is a payroll with a wrong total and eight or more wrong entries. A payroll with tax bands and a dozen errors may be too. |
| One equality links hundreds of fields, and there are many errors. | A warehouse with one total over 200 items and 20 errors is undecided over half the time. |
| A payroll of 100 people has several wages that are far off. | It may be undecided if they're ten times too high. |
| Nearly every field of a sum has to change. | Twenty amounts of 5, none of which may be negative, are undecided against a trusted total of 7. |
| A large form is nearly all missing, or a payroll with tax bands has many blanks. | A survey of 150 fields is undecided about a third of the time if it's all blank. |

**Two other calls may be undecided where a repair is quick:**
- `admissible` can be undecided when the offer has hundreds of separate values, as for the total of an invoice with eight optional extras.
- `check` searches as if every field were missing, so it's hard for such large forms too, though it decided every drawn survey of 60 fields. It can also be undecided with a ratio limit on every pair of just eight numbers. Writing those limits as conditional rules with no conditions, as in `Rule.when([], then: Test.at_most(a, b.times(ratio)))`, decides it.

## The budget
`check`, `repair`, `admissible` and `choose` each take a budget of steps, as in `rules.repair(record, work: 1_000_000)`. A call also gives up if its search would hold more than about 2 bytes at once for each step of the budget, besides a few copies of the rules and the record. Numbers have no limit on their size. Long ones cost more steps, and so do wide rules and fields with many categories.

If suggestions need rounding, `repair` and `choose` may take as many steps again for that, so that the search keeps its whole budget. Rounding never makes a call undecided. If it runs out of steps or memory, the repair is still a valid, cheapest one. The numbers that it didn't manage to round stay exact, and `too_many_places` lists those that don't fit. So a smaller budget may round fewer numbers.

The default is 100 million steps. Each of the cases in test/hard_cases.stet ended on it within 2.5 s and 300 MB, though another problem could take more. Everyday records take far less, as these times from test/timing.stet show:

| Form | Errors | Time for a record |
|-|-|-|
| A census form: 60 fields, 300 rules | 5 | 0.2 ms |
| A business survey: 100 fields, 183 rules | 3, 10 or 20 | 0.5, 3 or 50 ms |
| A longer one: 1,000 fields, 1,833 rules | 30 | 25 ms |
| A warehouse with a total for every 20 items: 40,500 fields | 200 | 90 ms |
| A warehouse with one total over 200 items: 801 fields | 5 | 110 ms |
| A payroll of 30 people: 61 fields, 60 conditional rules and a total | 3 or 5 | 4 or 13 ms |
| A survey with questions: 150 fields, 333 rules of which 150 are conditional | 10 | 2 ms |

Three jobs take nothing from the budget, and have no limit:
- `repair` first tests whether the record is valid as it is. One sum over 50,000 different denominators of 18 digits took 0.2 s.
- `Rules(…)` makes each rule's coefficients whole. One rule with 5,000 such denominators took 300 MB.
- `Rational.parse` and other arithmetic take longer on long numbers. A decimal of a million digits took 7 s to read, so limit the length of text that comes from outside.

## What's proved, and what's only tested
`stet prove` checks the proofs, and `stet test --scripts` runs the tests.

**These are proved.** The proofs are about the fields, rules and record that you give, and the answers that you read. They cover conditional rules like any other, and fields with places. They hold for any budget, but say nothing about a call that panics. Nor do they promise an answer: apart from repairing a record that's already valid, any call that takes a budget may be undecided.
- A rule means what you wrote: each way of building a sum, a test or a rule has its usual value in exact arithmetic. No field or rule is dropped or changed on the way to the search.
- `record()` has just your fields, each with a number or one of its own categories.
- `blamed` has just the fields whose recorded values `record()` changes, `missing` has just those that your record lacked, and `weight` is the total for the blamed ones.
- No set of fields that weighs less could have repaired your record.
- `too_many_places()` has just the fields whose number in `record()` has more decimal places than the field gives.
- Only suggestions are rounded. A value that you chose, or that you recorded and that isn't blamed, is kept exactly.
- Rounding never makes `repair` undecided. If its search succeeds, so does the call, with the search's weight and open fields.
- A complete, valid record comes back untouched, even with no budget.
- A choice gives its field the value and settles it, and only the other open fields may change with it. The repair is still a cheapest one, with the same `blamed`, `missing` and `weight`.
- A choice is only refused if the field isn't open, or if no valid record has that value together with the settled ones. A choice that fails changes nothing.
- Rules are only called contradictory if no record satisfies them, and `check` only succeeds if one does.
- A record is refused as invalid input just when it has an unknown field, or a value that its field doesn't allow.

**It's checked on every call** that a repair satisfies every rule in exact arithmetic, when it's suggested and after each choice. The check is proved to test your own rules, and a failed one would panic.

**These are only tested,** mostly against plain models that try every set of fields or every record:
- The values that `admissible` offers are exactly those that leave the rest solvable. If a wrong value were offered, `choose` still couldn't make an invalid repair of it.
- Giving fields places doesn't change which of several equally light sets of fields is blamed, or the values that are offered. A budget that decides a repair, an offer or a choice with no places does so with them.
- Suggestions are rounded as described above.
- A number's ranges are in rising order, with none empty, and are joined where nothing lies between them.
- The rules that a `Contradiction` names do clash.
- The search finds an answer when it has the budget, without a panic, and stops when it hasn't. The default budget decides the timesheets, payrolls, invoices and addresses in tests/. The scripts in test/ hold its time and memory to loose limits, on about 550 extreme problems.
- `Rules(…)` accepts fields and rules that make sense, and refuses others.
- Lists of fields are in the order that you gave them, and each suggested value is the one that NOTES.md describes.
- `Rational.parse` reads the number that's written.
- Fractions are kept in lowest terms. What's proved of `blamed` and `too_many_places()` relies on this, since 4/2 would otherwise count as different from 2, and as not whole.
