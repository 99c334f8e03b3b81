import random

fn searched(conflicts: [Fields], weights: [Weight], limit: i128 = 1_000_000) -> Cover? {
  var budget = Budget(10_000_000)
  lightest(conflicts, weights, limit, edit budget)
}

test "one heavy field is chosen only if it beats the light ones together" {
  expect searched([[0, 1], [0, 2]], [3, 2, 2])?.fields == [0]
  expect searched([[0, 1], [0, 2]], [5, 2, 2])?.weight == 4
}

test "a conflict with no fields has no cover" { expect searched([[0], []], [1]) is none }

test "the search agrees with trying every set of fields" (seed: u64) {
  var rng = random.new(seed)
  weights: List<Weight> = List.filled_by(8, _ => 1 + rng.below(4))
  conflicts: List<Fields> = List.filled_by(rng.below(12), _ => {
    positions.union(
      [rng.below(8), rng.below(8)],
      if rng.below(2) == 0 { [] } else { [rng.below(8)] },
    )
  })

  var least = 1000
  for bits in 0..256 {
    if conflicts.all(fields => fields.any(field => (bits >> field) % 2 == 1)) {
      least = min(least, List.filled_by(8, field => (bits >> field) % 2 * weights[field]).sum())
    }
  }

  cover = searched(conflicts, weights) else panic("all the fields together are a cover")
  expect cover.weight == least and cover.fields.sum(field => weights[field]) == least
  expect conflicts.all(fields => fields.any(field => cover.fields.has(field)))
  expect searched(conflicts, weights, least) is none
  expect searched(conflicts, weights, least + 1)?.weight == least
}

// The bound is loose on a triangle, so searching them together would take 2^200 steps.
test "conflicts that share no field are searched apart" {
  var conflicts = List<Fields>()
  for at in 0..600 by 3 {
    conflicts.append([[at, at + 1], [at + 1, at + 2], [at, at + 2]])
  }

  expect searched(conflicts, List.filled(600, 1))?.weight == 400
}

test "a greedy cover keeps what was chosen, and adds only for uncovered conflicts" {
  var is_chosen = [true, false, false, false], budget = Budget(1000)
  extend(edit is_chosen, [[0, 1], [1, 2], [2, 3]], [9, 2, 3, 2], edit budget)
  expect is_chosen == [true, true, true, false]
}

// The search goes about 100 levels deep, and each level holds copies of up to 200 conflicts.
test "the search stops when its levels outgrow the room, and gives the room back when it's done" {
  chain: List<Fields> = List.filled_by(200, at => [at, at + 1])
  weights: List<Weight> = List.filled(201, 1)
  var cramped = Budget.of(steps: 100_000_000, bytes: 500_000)
  expect lightest(chain, weights, 1000, edit cramped) fails :out_of_work

  var roomy = Budget.of(steps: 100_000_000, bytes: 5_000_000)
  expect lightest(chain, weights, 1000, edit roomy)?.weight == 100 and roomy.bytes_left == 5_000_000
}

test "the branches are a narrowest conflict's fields, heaviest first, with their floors" {
  var budget = Budget(1000)
  expect branches([[0, 1, 2], [3, 4]], [1, 1, 1, 2, 3], most: 4, edit budget)
    == [Branch { field: 4, floor: 4 }, Branch { field: 3, floor: 3 }]

  // Two of the first conflict's fields are too heavy to count.
  expect branches([[0, 1, 2], [3, 4]], [1, 9, 9, 2, 3], most: 4, edit budget)
      .map(branch => branch.field)
    == [1, 2, 0]
}
