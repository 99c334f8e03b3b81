import random
import ./rows { Row }
import ./samples { numbers, row }

fn solved(rules: [Row], values: [Int], weights: [Weight]) -> Solution {
  var model = Model { category_counts: List.filled(values.size, 0), rows: rules, clauses: [] }
  for at, edit rule in model.rows { rule.sources = [at] }

  var budget = Budget(100_000_000)
  cheapest_repair(model, numbers(values), weights, edit budget)
}

test "the cheapest field is passed over if an implied rule needs another" {
  // a + b = c, and a >= 0. Changing a alone would make it negative.
  rules = [row([1, 1, -1], :equal, 0), row([-1], :at_most, 0)]
  solution = solved(rules, [1, 9, 5], [1, 2, 3])
  expect solution.draft.cells == numbers([1, 4, 5]) and solution.weight == 2
}

test "a missing field is filled at no cost" {
  solution = solved([row([1, 1, -1], :equal, 0)], [0, 2, 5], [0, 1, 1])
  expect solution.draft.cells == numbers([3, 2, 5]) and solution.weight == 0
}

test "a contradiction names the rules that it comes from" {
  rules = [row([1, -1], :below, 0), row([0, 0, 1], :at_most, 0), row([-1, 1], :at_most, 0)]
  expect solved(rules, [0, 0, 0], [1, 1, 1]) fails Contradiction { rules: [0, 2] }
}

test "a total weight that doesn't fit an Int is undecided" {
  rules = [row([1], :equal, 1), row([0, 1], :equal, 1)]
  expect solved(rules, [0, 0], [Int.max_value() - 1, 1]).weight == Int.max_value()
  expect solved(rules, [0, 0], [Int.max_value(), 1]) fails :overflow
}

// These records are spoiled enough that the search turns to greedy covers along the way.
test "the search agrees with trying every set of fields" (seed: u64) {
  var rng = random.new(seed), budget = Budget(1_000_000_000)
  rules = List.filled_by(
    5,
    at => row(List.filled_by(8, _ => rng.below(3) - 1), if at < 3 { :equal } else { :at_most }, 0),
  )
  values = List.filled_by(8, _ => rng.below(5) - 2)
  weights: List<Weight> = List.filled_by(8, _ => 1 + rng.below(4))

  solution = solved(rules, values, weights)
  model = Model { category_counts: List.filled(8, 0), rows: rules, clauses: [] }
  changed = [0, 1, 2, 3, 4, 5, 6, 7].filter(i => solution.draft.cells[i] != numbers(values)[i])
  expect model.accepts(solution.draft.cells) and solution.weight == changed.sum(i => weights[i])

  for bits in 0..256 {
    is_free = List.filled_by(8, i => (bits >> i) % 2 == 1)
    if List.filled_by(8, i => Int(is_free[i]) * weights[i]).sum() < solution.weight {
      expect model.complete(Draft { cells: numbers(values), is_free }, edit budget) is :blocked(_)
    }
  }
}
