import ./rows { Relation }
import ./samples { categories, clause, numbers, row }

// Field 0 is a status, which is idle (0) or employed (1). Field 1 is a wage, and field 2 a bonus.
fn paid_if_employed() -> Disjunction {
  Disjunction {
    clause: Clause { ..clause([[0]]), sources: [4] },
    rows: [row([0, -1], :at_most, -100)],
  }
}

fn unpaid_if_idle() -> Disjunction {
  Disjunction { clause: Clause { ..clause([[1]]), sources: [7] }, rows: [row([0, 1], :equal, 0)] }
}

fn wages() -> Disjunction {
  var budget = Budget(10_000)
  paid_if_employed().resolve(unpaid_if_idle(), 0, edit budget)
}

test "a disjunction is met by its clause or by any row" {
  (status, wage) = (each(0, 1), each(0, 99, 100))
  expect paid_if_employed().accepts(categories([status]) + numbers([wage]))
    == (status == 0 or wage == 100)
  expect paid_if_employed().fields() == [0, 1]
}

test "resolving a category leaves a rule about the numbers" {
  expect wages().clause == Clause { options: [], sources: [4, 7] }
  expect wages().rows == [row([0, -1], :at_most, -100), row([0, 1], :equal, 0)]
}

test "cancelling a number puts an equality into each row that clashes with it" {
  var budget = Budget(10_000)
  total = Disjunction.of_row(Row { ..row([0, 1, 1], :equal, 600), sources: [5] })
  bonuses = total.cancel(0, wages(), 1, [true, true], edit budget)
  expect bonuses.rows == [row([0, 0, 1], :at_most, 500), row([0, 0, -1], :equal, -600)]
  expect bonuses.clause.sources == [4, 5, 7]
}

test "an equality is loosened to the side that the record breaks" {
  var budget = Budget(10_000)
  expect wages().loosened(categories([0]) + numbers([50]), edit budget).rows
    == [row([0, -1], :at_most, -100), row([0, 1], :at_most, 0)]
  expect wages().loosened(categories([0]) + numbers([-50]), edit budget).rows
    == [row([0, -1], :at_most, 0)]
}

type Limit = Int where -2 <= it <= 2

test "adding parallel rows loses no record, and keeps one inequality" (
  given: List<(Relation, Limit)>,
) {
  var rule = Disjunction { clause: clause([]) }, budget = Budget(100_000_000)
  added = given.map(((relation, limit)) => row([1], relation, 2 * limit))
  for own in added { rule.allow(own, edit budget) }

  expect rule.rows.count(own => own.relation != :equal) <= 1
  for value in -5..=5 {
    expect rule.accepts(numbers([value])) == added.any(own => own.accepts(numbers([value])))
  }
}

// Each of 20 rows gets the equality's 100 terms, of about 70 bytes each.
test "a disjunction has to fit in the room while it's derived" {
  total = Disjunction.of_row(row([1; 100], :equal, 0))
  other = Disjunction {
    clause: clause([]),
    rows: List.filled_by(20, at => row([1, 2 + at], :at_most, 0)),
  }

  var cramped = Budget.of(steps: 10_000_000, bytes: 100_000)
  expect total.cancel(0, other, 0, [true; 20], edit cramped) fails :out_of_work

  var roomy = Budget.of(steps: 10_000_000, bytes: 1_000_000)
  expect total.cancel(0, other, 0, [true; 20], edit roomy).rows.size == 20
  expect roomy.bytes_left == 1_000_000
}
