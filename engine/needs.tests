import ./samples { categories, clause, numbers, row }

// A rate, an amount, its tax and their sum. The tax is 0 at the first rate, and half at the second.
const line = Model {
  category_counts: [2, 0, 0, 0],
  rows: [row([0, 1, 1, -1], :equal, 0)],
  clauses: [],
  disjunctions: [
    Disjunction { clause: clause([[1]]), rows: [row([0, 0, 1], :equal, 0)] },
    Disjunction { clause: clause([[0]]), rows: [row([0, 1, -2], :equal, 0)] },
  ],
}

test "a number that can't change needs one of the fields that pin it" {
  cells = categories([1]) + numbers([10, 5, 15])
  var budget = Budget(1_000_000), needs = Needs(line, cells, edit budget)
  expect needs.learn(1, [false, true, true, false], edit budget)
  expect needs.learn(1, [false, true, false, true], edit budget)
  expect needs.of(1) == [[0, 3], [0, 2]] and needs.of(2).is_empty()
}

test "a number that can change needs nothing" {
  cells = categories([0]) + numbers([10, 0, 10])
  var budget = Budget(1_000_000), needs = Needs(line, cells, edit budget)
  expect not needs.learn(1, [false, true, false, true], edit budget) and needs.of(1).is_empty()
}

test "nothing is learned twice" {
  cells = categories([1]) + numbers([10, 5, 15])
  var budget = Budget(1_000_000), needs = Needs(line, cells, edit budget)
  expect needs.learn(3, [false, false, false, true], edit budget)
  expect not needs.learn(3, [false, false, false, true], edit budget) and needs.of(3).size == 1
}

test "a wide rule gives no needs" {
  count = each(8, 9)
  model = Model {
    category_counts: List.filled(count, 0),
    rows: [row(List.filled(count, 1), :equal, 0)],
    clauses: [],
  }

  cells = numbers(List.filled(count, 0))
  var budget = Budget(1_000_000), needs = Needs(model, cells, edit budget)
  expect needs.learn(0, List.filled_by(count, field => field == 0), edit budget) == (count == 8)
}
