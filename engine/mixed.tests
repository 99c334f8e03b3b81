import ./samples { categories, clause, numbers, row }

// Each person has a status, which is idle (0) or employed (1). The wages come after the statuses,
// and their total is last. An employed person's wage is at least 100 plus that person's position.
fn payroll(people: Size) -> List<Disjunction> {
  var rules = List<Disjunction>()
  for person in 0..people {
    (skipped, wage) = (List.filled(person, List<Size>()), List.filled(people + person, 0) + [-1])
    rules.push(Disjunction {
      clause: clause(skipped + [[0]]),
      rows: [row(wage, :at_most, -100 - person)],
    })

    rules.push(Disjunction { clause: clause(skipped + [[1]]), rows: [row(wage, :equal, 0)] })
  }

  total = row(List.filled(people, 0) + List.filled(people, 1) + [-1], :equal, 0)
  rules + [Disjunction.of_row(total)]
}

fn payroll_counts(people: Size) -> List<Size> {
  List.filled_by(2 * people + 1, field => if field < people { 2 } else { 0 })
}

// Only the total is fixed.
fn payroll_draft(people: Size, total: Int) -> Draft {
  Draft {
    cells: categories(List.filled(people, 0)) + numbers(List.filled(people, 0) + [total]),
    is_free: List.filled(2 * people, true) + [false],
  }
}

fn fill_payroll(people: Size, total: Int, edit budget: Budget) -> (List<Cell>, Disjunction?) {
  draft = payroll_draft(people, total)
  var cells = copy draft.cells
  broken = fill(payroll(people), draft, payroll_counts(people), edit cells, edit budget)
  (cells, broken)
}

test "an earlier field is filled again when a later one has no value left" {
  var budget = Budget(1_000_000)
  expect fill_payroll(3, 100, edit budget)
    == (categories([1, 0, 0]) + numbers([100, 0, 0, 100]), none)
}

// There are over a billion ways to choose who is employed.
test "a draft that can't be completed gives a rule about its fixed fields, without trying each case" {
  var budget = Budget(4_000_000)
  (cells, implied) = fill_payroll(30, 50, edit budget)
  broken = implied else panic("no wages add up to 50")
  expect broken.fields() == [60] and not broken.accepts(cells)
}

test "a rule with no free field is tested as it stands" {
  var cells = numbers([5]), budget = Budget(1000)
  limit = each(4, 5)
  rule = Disjunction.of_row(row([1], :at_most, limit))
  broken = fill([rule], Draft { cells, is_free: [false] }, [0], edit cells, edit budget)
  expect broken == if limit == 4 { rule } else { none }
}

// The given rules take about 35,000 bytes, and the implied ones several times that.
test "the implied rules have to fit in the room, which is then given back" {
  var cramped = Budget.of(steps: 100_000_000, bytes: 60_000)
  expect fill_payroll(30, 0, edit cramped).1 is none and cramped.bytes_left == 60_000
  expect fill_payroll(30, 50, edit cramped) fails :out_of_work
}

test "a number's ranges and a field's categories take all the other fields into account" {
  var budget = Budget(10_000_000)
  (rules, counts) = (payroll(30), payroll_counts(30))
  expect "{admissible_numbers(rules, payroll_draft(30, 600), counts, 31, edit budget)}"
    == "[0, 0] or [101, 500] or [600, 600]"

  // Only the first three people can be paid as little as 102.
  person = each(2, 3)
  statuses = admissible_categories(rules, payroll_draft(30, 102), counts, person, edit budget)
  expect statuses.has(0) and statuses.has(1) == (person == 2)
}

// The fields are y and x, and x is filled first. It's above 0, and it's at least 1 or else below y,
// which is at most 1/2. In x's turn the rules that involve y haven't been needed, and 1 would do.
test "a number beside a strict bound comes from its range's real ends" {
  rules = [
    Disjunction.of_row(row([2], :at_most, 1)),
    Disjunction.of_row(row([0, -1], :below, 0)),
    Disjunction { clause: clause([]), rows: [row([0, -1], :at_most, -1), row([-1, 1], :below, 0)] },
  ]

  var cells = numbers([0, 0]), budget = Budget(1_000_000)
  expect fill(rules, Draft { cells, is_free: [true, true] }, [0, 0], edit cells, edit budget)
    is none
  expect cells == [Cell.number(Rational(3, 8)), :number(Rational(1, 4))]
}
