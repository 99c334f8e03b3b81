# repairs
Minimal repairs for inconsistent records, by the Fellegi-Holt method. You give it fields with trust weights, and rules: linear equalities and inequalities over exact fractions, forbidden combinations of categories, and conditional rules that mix the two. For a record that breaks them, it finds the least trusted fields to change, and values that make the record consistent. Missing fields are always filled.

Add it to a program with `stet add DIR scope/repairs`, where DIR is this folder.

```stet
import scope/repairs { Field, Rational, Record, Rule, Rules, Sum }

fn main() {
  zero = Sum.constant(Rational(0))
  rules = Rules(
    [
      Field.number("parts", weight: 2),
      Field.number("labor", weight: 1),
      Field.number("total", weight: 3),
      Field.category("customer", ["new", "regular"]),
      Field.category("terms", ["cash", "credit"]),
    ],
    [
      Sum.of(["parts", "labor"]).equals(Sum.field("total")),
      Sum.field("parts").at_least(zero),
      Sum.field("labor").at_least(zero),
      Rule.forbid([("customer", ["new"]), ("terms", ["credit"])]),
    ],
  )

  var record = Record()  // A field that's left out is missing.
  record["parts"] = :number(Rational(90))
  record["total"] = :number(Rational(70))
  record["terms"] = :category("credit")

  var repair = rules.repair(record)
  Console.print("{repair.blamed.join(", ")}")  // parts
  Console.print("{repair.record()["customer"]}")  // regular

  // Take repair.record() as it is, or choose the values one field at a time.
  Console.print("{repair.admissible("labor")}")  // [0, 70]
  repair.choose("labor", :number(Rational(51, 2)))
  Console.print("{repair.record()["parts"]}")  // 89/2
}
```

A conditional rule has a list of conditions and one consequence, and each is a `Test` of a category or of two sums. With such rules, a number's admissible values may lie in several ranges.

```stet
import scope/repairs { Field, Rational, Record, Rule, Rules, Sum, Test }

fn main() {
  hours = Sum.field("hours")
  (twenty, thirty_five) = (Sum.constant(Rational(20)), Sum.constant(Rational(35)))
  rules = Rules([Field.category("contract", ["part", "full"]), Field.number("hours")], [
    Rule.when([Test.one_of("contract", ["part"])], then: Test.at_most(hours, twenty)),
    Rule.when([Test.one_of("contract", ["full"])], then: Test.at_least(hours, thirty_five)),
  ])

  repair = rules.repair(Record.of_pairs([("hours", :number(Rational(30)))]))
  Console.print("{repair.admissible("hours")}")  // (-inf, 20] or [35, inf)
  Console.print("{repair.record()["hours"]} {repair.record()["contract"]}")  // 35 full
}
```

A numeric field may give its decimal places, from 0, for whole numbers, to 18. Its suggestions are then rounded, with halves going away from zero, and the fields filled after it are fitted to the rounded value. Recorded and chosen values are never rounded.

```stet
import scope/repairs { Field, Rational, Record, Rules, Sum }

fn main() {
  (hours, wage) = (Sum.field("hours"), Sum.field("wage"))
  rules = Rules(
    [Field.number("hours", weight: 1, places: 0), Field.number("wage", weight: 3, places: 2)],
    [wage.at_least(hours.times(Rational(12))), wage.at_most(hours.times(Rational(90)))],
  )

  record = Record.of_pairs([("hours", :number(Rational(4))), ("wage", :number(Rational(2500)))])
  var repair = rules.repair(record)
  Console.print("{repair.admissible("hours")}")  // [250/9, 625/3]
  Console.print("{repair.record()["hours"]}")  // 28

  repair.choose("hours", :number(Rational(100, 3)))
  Console.print("{repair.too_many_places().join(", ")}")  // hours
}
```

Rounding never breaks a rule. Where it would, the suggestion is the nearest number that has the places and is admissible, given the fields filled before it, however far off that is. So a wage of 2450 gives 28 hours and not 27. If there's none, the number stays exact, and `too_many_places` lists its field. Fields are rounded one at a time, so where many open fields are linked, some may be listed even though other values would all have fit.

demo/main.stet reconciles a stock count, cleans a census form and repairs a timesheet.

## Calls
| Call | What it does |
|-|-|
| `Field.number(name, weight, places)`, `Field.category(name, categories, weight)` | Describe a field. Unless they're given, the weight is 1, and a number has no places and is never rounded. |
| `Sum.field`, `Sum.of`, `Sum.constant`, then `plus`, `minus`, `times` | Write one side of a linear rule. |
| `equals`, `at_most`, `below`, `at_least`, `above` | Make a rule of two sums. |
| `Rule.forbid(combination)` | Forbids the records in which every listed field has one of its listed categories. |
| `Rule.when(conditions, then: consequence)` | Forbids the records in which every condition is true and the consequence is false. |
| `Test.one_of(name, categories)` | Tests that a field has one of the categories. |
| `Test.equals(left, right)`, `Test.at_most`, `Test.below`, `Test.at_least`, `Test.above` | Test how two sums compare. |
| `Rational(11, 4)`, `Rational.parse("2.75")` | Make an exact number. |
| `Rules(fields, rules)` | Prepares the rules for any number of records. |
| `rules.check()` | Looks for a contradiction, with no record. |
| `rules.repair(record)` | Returns a `Repair`, with the `blamed` and `missing` fields, the blamed ones' `weight`, and a complete `record()`. |
| `repair.open_fields()` | Lists the blamed and missing fields that haven't been chosen yet. |
| `repair.too_many_places()` | Lists the fields whose present values have more decimal places than they give. |
| `repair.admissible(name)` | Returns the `:numbers(ranges)` or the `:categories(names)` that leave the other open fields solvable. Its `has(value)` says whether a value is among them. |
| `ranges.intervals` | Lists the ranges in rising order. Each has a `lower` and an `upper` end, which is none if it's unlimited, and otherwise has a `value` and `is_included`. |
| `repair.choose(name, value)` | Settles an open field, and adjusts the other open ones to fit. |

| Failure | What it means |
|-|-|
| `Contradiction` | No record can satisfy the rules. Its `rules` are the positions, from 0, of some that clash. |
| `Undecided` | The call gave up: `:out_of_work`, `:overflow` if the blamed weights don't add up in an Int, or `:too_deep` if the search branched about 2,000 levels deep. |
| `InvalidInput` | A field, rule or record makes no sense, as with an unknown name or category, or places that aren't from 0 to 18. |
| `InvalidChoice` | The field isn't open, or the value isn't admissible. |

## Work
The search can take exponential time or worse. So `check`, `repair`, `admissible` and `choose` take a budget of steps, as in `rules.repair(record, work: 1_000_000)`. A call also gives up if its search would hold more than about 2 bytes at once for each step of the budget, besides a few copies of the rules and the record. Numbers have no limit on their size. Long ones cost more steps, and so do wide rules and fields with many categories.

If suggestions need rounding, `repair` and `choose` may take as many steps again for that, so that the search keeps its whole budget. Rounding never makes a call undecided. If it runs out of steps or memory, the numbers that it didn't manage to round stay exact, and `too_many_places` lists them.

The default is 100 million steps. Each of the cases in test/hard_cases.stet ended on it within 2.5 s and 300 MB. Those are measurements, and another problem could take more. The budget doesn't cover these:
- The first test of whether a record is valid as it is. One sum over 50,000 different denominators of 18 digits took 0.2 s.
- `Rules(…)`. It makes each rule's coefficients whole, so one rule with 5,000 such denominators took 300 MB.
- `Rational.parse` and other arithmetic. A decimal of a million digits took 7 s to read, so limit the length of text that comes from outside.

| From test/timing.stet | Errors | Time for a record |
|-|-|-|
| A census form: 60 fields, 300 rules | 5 | 0.2 ms |
| A business survey: 100 fields, 183 rules | 3, 10 or 20 | 0.5, 3 or 50 ms. With 20, about 3 records in 100 were undecided on a larger draw |
| A longer one: 1,000 fields, 1,833 rules | 30 | 25 ms |
| A warehouse with a total for every 20 items: 40,500 fields | 200 | 90 ms |
| A warehouse with one total over 200 items: 801 fields | 5 | 110 ms |
| A payroll of 30 people: 61 fields, 60 conditional rules and a total | 3 or 5 | 4 or 13 ms |
| A survey with questions: 150 fields, 333 rules of which 150 are conditional | 10 | 2 ms |

One equality that links hundreds of fields is hard for it once there are many errors: with 20, over half of the second warehouse's records were undecided. So is a sum in which nearly every field has to change: with 20 amounts of 5, none of which may be negative, and a trusted total of 7, the record is undecided.

A wrong total of up to three times its entries' weight isn't hard, whether the rules are plain or conditional. With only plain rules, timesheets of up to 52 days took 10 to 60 ms on average, and payrolls of up to 30 people took 3 to 100 ms with one, two or three such totals wrong. With conditional rules, timesheets of up to 52 days, and payrolls of up to 30 people with four tax bands, took 1 to 40 ms with one or two wrong. With tax bands and a misplaced decimal point in all three totals, 3 payrolls of 60 were undecided.

A more trusted total can be hard. With a total that weighs as much as nine days, over a third of plain timesheets of 52 days were undecided. In the table's payroll, a wage weighs 2 and the total 5. If the total weighs 9, and is so low that four or more wages would have to change, the record is usually undecided. A payroll of 100 people with several wages ten times too high may stay undecided too, and so may one with tax bands and many blanks, or a dozen errors. Of plain payrolls with a wrong total, 1 in 40 was undecided with eight wrong entries too, and 4 in 40 with fifteen. A large form that's nearly all missing is also hard, and `check` is such a search: it was undecided for about a third of the surveys of 150 fields, and for none of those with 60.

Long lists of codes are fine. An address of 16 regions, 400 districts and 10,000 towns is repaired in about a million steps. Offering every town takes up to two thirds of the default budget, so a larger list may need more `work`.

## What's proved
The proofs are about the fields, rules and record that you give, and the answers that you read. They cover conditional rules like any other, and fields with places. They hold for any budget, but say nothing about a call that panics. Nor do they promise an answer: apart from repairing a record that's already valid, any call that takes a budget may be undecided.
- A rule means what you wrote: each way of building a sum, a test or a rule has its usual value in exact arithmetic. No field or rule is dropped or changed on the way to the search.
- `record()` has just your fields, each with a number or one of its own categories.
- `blamed` has just the fields whose recorded values `record()` changes, `missing` has just those that your record lacked, and `weight` is the total for the blamed ones.
- No set of fields that weighs less could have repaired your record.
- `too_many_places()` has just the fields whose number in `record()` has more decimal places than the field gives.
- Only suggestions are rounded. A value that you chose, or that you recorded and that isn't blamed, is kept exactly.
- Rounding never makes `repair` undecided. If its search succeeds, so does the call, with the search's weight and open fields.
- A complete, valid record comes back untouched, even with no budget.
- A choice gives its field the value and settles it, and only the other open fields may change with it. The repair is still a cheapest one, with the same `blamed`, `missing` and `weight`.
- A choice is only refused if the field isn't open, or if no valid record has that value together with the settled ones. A choice that fails changes nothing.
- Rules are only called contradictory if no record satisfies them, and `check` only succeeds if one does.
- A record is refused as invalid input just when it has an unknown field, or a value that its field doesn't allow.

**Checked on every call:** a repair satisfies every rule in exact arithmetic, when it's suggested and after each choice. The check is proved to test your own rules, and a failed one would panic.

**Only tested,** mostly against plain models that try every set of fields or every record:
- The values that `admissible` offers are exactly those that leave the rest solvable. If a wrong value were offered, `choose` still couldn't make an invalid repair of it.
- Giving fields places doesn't change which of several equally light sets of fields is blamed, or the values that are offered. A budget that decides a repair, an offer or a choice with no places does so with them.
- Suggestions are rounded as described above.
- A number's ranges are in rising order, with none empty, and are joined where nothing lies between them.
- The rules that a `Contradiction` names do clash.
- The search finds an answer when it has the budget, without a panic, and stops when it hasn't. The default budget decides the timesheets, payrolls, invoices and addresses in tests/. The scripts in test/ hold its time and memory to loose limits, on about 550 extreme problems.
- `Rules(…)` accepts fields and rules that make sense, and refuses others.
- Lists of fields are in the order that you gave them, and each suggested value is the one that NOTES.md describes.
- `Rational.parse` reads the number that's written.
- Fractions are kept in lowest terms. What's proved of `blamed` and `too_many_places()` relies on this, since 4/2 would otherwise count as different from 2, and as not whole.
