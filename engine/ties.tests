import random

// Each cover that's returned is ruled out by a conflict of all the other fields.
test "the walk finds each lightest cover once" (seed: u64) {
  var rng = random.new(seed), budget = Budget(100_000_000)
  every_field: List<Size> = List.filled_by(6, field => field)
  weights: List<Weight> = List.filled_by(6, _ => 1 + rng.below(2))
  var conflicts =
    List.filled_by(1 + rng.below(4), _ => rng.sample(every_field, 2 + rng.below(3)).sorted())

  covers = List
    .filled_by(64, bits => every_field.filter(field => (bits >> field) % 2 == 1))
    .filter(chosen => conflicts.all(fields => fields.any(field => chosen.has(field))))
  least =
    covers.map(chosen => chosen.sum(field => weights[field])).min() else panic("all six are one")

  var ties = Ties(least, 1_000_000), found = List<Fields>()
  while ties.next(conflicts, weights, edit budget) is some(chosen) {
    found.push(chosen.sorted())
    conflicts.push(every_field.filter(field => not chosen.has(field)))
  }

  expect found.sorted()
    == covers.filter(chosen => chosen.sum(field => weights[field]) == least).sorted()
}

test "the walk stops when it loses patience" {
  var budget = Budget(1000), patient = Ties(2, 1000), hasty = Ties(2, 0)
  expect patient.next([[0, 1], [2, 3]], [1; 4], edit budget) is some([0, 2])
  expect hasty.next([[0, 1], [2, 3]], [1; 4], edit budget) is none
}
