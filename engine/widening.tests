import ./clauses { Clause }
import ./disjunctions { Disjunction }
import ./samples { numbers, row }

// Every entry is 4, is 0 or 4 if it changes, and weighs less than the total, which comes last.
fn widened(count: Size, total: Int, edit budget: Budget) -> List<Conflict> {
  model = Model {
    category_counts: List.filled(count + 1, 0),
    rows: [row(List.filled(count, 1) + [-1], :equal, 0)],
    clauses: [],
    disjunctions: List.filled_by(count, at => Disjunction {
      clause: Clause { options: [] },
      rows: [0, 4].map(amount => row(List.filled(at, 0) + [1], :equal, amount)),
    }),
  }

  draft = Draft {
    cells: numbers(List.filled(count, 4) + [total]),
    is_free: List.filled(count + 1, false),
  }

  :blocked(found) = model.complete(draft, edit budget) else panic("the total is wrong")
  widen(model, draft, found, List.filled(count, 1) + [9], most_work: 2_000_000, edit budget)
}

test "it frees the lightest fields, twice as many each time but at most half" {
  var budget = Budget(100_000_000)
  conflicts = widened(12, total: 1000, edit budget)
  expect conflicts.map(conflict => conflict.fields.size) == [13, 12, 10, 6, 3, 1]
  expect conflicts.last()?.fields == [12]
}

test "it stops once the draft can be filled" {
  var budget = Budget(100_000_000)
  expect widened(12, total: 36, edit budget).map(conflict => conflict.fields.size) == [13, 12]
}

// No multiples of 4 add up to 121, but that's only found by trying their cases.
test "it stops at a hard draft, and leaves the search most of its budget" {
  var budget = Budget(100_000_000)
  expect widened(60, total: 121, edit budget).size > 1 and budget.steps_left > 90_000_000
}
