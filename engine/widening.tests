import ./clauses { Clause }
import ./disjunctions { Disjunction }
import ./samples { numbers, row }

// Every entry is 4, is 0 or 4 if it changes, and weighs less than the total, which comes last.
fn widened(count: Size, total: Int, edit budget: Budget) -> List<Conflict> {
  model = Model {
    category_counts: List.filled(count + 1, 0),
    rows: [row(List.filled(count, 1) + [-1], :equal, 0)],
    clauses: [],
    disjunctions: List.filled_by(count, at => Disjunction {
      clause: Clause { options: [] },
      rows: [0, 4].map(amount => row(List.filled(at, 0) + [1], :equal, amount)),
    }),
  }

  draft = Draft {
    cells: numbers(List.filled(count, 4) + [total]),
    is_free: List.filled(count + 1, false),
  }

  :blocked(found) = model.complete(draft, edit budget) else panic("the total is wrong")
  widen(model, draft, found, List.filled(count, 1) + [9], most_work: 2_000_000, edit budget)
}

test "it frees the lightest fields, twice as many each time but at most half" {
  var budget = Budget(100_000_000)
  conflicts = widened(12, total: 1000, edit budget)
  expect conflicts.map(conflict => conflict.fields.size) == [13, 12, 10, 6, 3, 1]
  expect conflicts.last()?.fields == [12]
}

test "it stops once the draft can be filled" {
  var budget = Budget(100_000_000)
  expect widened(12, total: 36, edit budget).map(conflict => conflict.fields.size) == [13, 12]
}

// No multiples of 4 add up to 121, but that's only found by trying their cases.
test "it stops at a hard draft, and leaves the search most of its budget" {
  var budget = Budget(100_000_000)
  expect widened(60, total: 121, edit budget).size > 1 and budget.steps_left > 90_000_000
}

// Two columns of 12 entries are each 4, and none may be negative. Their totals come last.
fn columns(totals: [Int]) -> (Model, Draft, List<Weight>) {
  (entries, others) = (List.filled(12, 1), List.filled(12, 0))
  model = Model {
    category_counts: List.filled(26, 0),
    rows: List.filled_by(24, at => row(List.filled(at, 0) + [-1], :at_most, 0))
      + [row(entries + others + [-1], :equal, 0), row(others + entries + [0, -1], :equal, 0)],
    clauses: [],
  }

  draft = Draft { cells: numbers(List.filled(24, 4) + totals), is_free: List.filled(26, false) }
  (model, draft, List.filled(24, 1) + [3, 3])
}

fn widened_columns(totals: [Int], most_work: Size) -> List<List<Size>> {
  (model, draft, weights) = columns(totals)
  var budget = Budget(100_000_000)
  widen_each_total(model, draft, weights, most_work, edit budget).map(conflict => conflict.fields)
}

test "each plain total that's too low gets short conflicts that share only that total" {
  conflicts = widened_columns([5, 7], most_work: 2_000_000)
  for total in [24, 25] {
    expect conflicts.count(fields => fields.has(total) and fields.size <= 5) >= 3
  }

  expect conflicts.all(fields => fields.size >= 3)  // One entry is less than either total.
  for entry in 0..24 { expect conflicts.count(fields => fields.has(entry)) <= 1 }
}

test "a plain total that's right gets no conflict" {
  conflicts = widened_columns([48, 7], most_work: 2_000_000)
  expect not conflicts.is_empty() and conflicts.all(fields => fields.has(25))
}

test "it starts no more widening once it has spent its work" {
  expect widened_columns([5, 7], most_work: 10_000).size == 1
}

test "the schedule widens at 32 conflicts, and then once they've doubled" {
  (model, draft, weights) = columns([48, 7])
  var budget = Budget(100_000_000), schedule = Schedule(), conflicts = List<Fields>()
  :blocked(found) = model.complete(draft, edit budget) else panic("the second total is wrong")
  var due: Size = 32
  for _ in 0..100 {
    before = conflicts.size
    schedule.note(edit conflicts, found, model, draft, weights, edit budget)
    expect (conflicts.size > before + found.size) == (before == due)
    if before == due { due = 2 * conflicts.size }
  }
}
