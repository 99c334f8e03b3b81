import ./samples { categories, clause, numbers, row }

// Fields 0 and 1 are categorical, and the other three are numeric.
fn completed(cells: [Cell], is_free: [Bool]) -> Completion {
  model = Model {
    category_counts: [2, 3, 0, 0, 0],
    rows: [row([0, 0, 1, 1, -1], :equal, 0), row([0, 0, -1], :at_most, 0)],
    clauses: [clause([[1], [1, 2]])],
  }

  var budget = Budget(10_000)
  model.complete(Draft { cells, is_free }, edit budget)
}

test "free fields of both kinds are filled" {
  completion = completed(categories([0, 0]) + numbers([1, 2, 9]), [false, true, true, false, false])
  expect completion == :filled(categories([0, 1]) + numbers([7, 2, 9]))
}

test "a free field keeps its value if it can" {
  cells = categories([0, 2]) + numbers([7, 2, 9])
  expect completed(cells, [true; 5]) == :filled(cells)
}

test "each block reports its own conflict" {
  completion =
    completed(categories([0, 0]) + numbers([1, 9, 2]), [false, false, true, false, false])
  :blocked(conflicts) = completion else panic("the first number would be negative")
  expect conflicts.map(conflict => conflict.fields) == [[3, 4], [0, 1]]
}
