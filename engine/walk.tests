import random { Rng }
import ./disjunctions { Disjunction }
import ./rows { Relation, Row }
import ./samples { categories, clause, numbers, row }

// The fields are two questions and five numbers.
const field_count = 7

fn random_row(edit rng: Rng) -> Row {
  var coefficients = List.filled(field_count, 0)
  for _ in 0..1 + rng.below(3) {
    coefficients[2 + rng.below(5)] = [-2, -1, 1, 1][rng.below(4)]
  }

  row(coefficients, Relation.all[rng.below(4) % 3], rng.below(3) - 1)
}

fn random_model(is_plain: Bool, edit rng: Rng) -> Model {
  if is_plain {
    return Model {
      category_counts: [2, 2, 0, 0, 0, 0, 0],
      rows: List.filled_by(1 + rng.below(5), _ => random_row(edit rng)),
      clauses: List.filled_by(rng.below(4), _ => clause([[rng.below(2)], [rng.below(2)]])),
    }
  }

  Model {
    category_counts: [2, 2, 0, 0, 0, 0, 0],
    rows: List.filled_by(1 + rng.below(2), _ => random_row(edit rng)),
    clauses: [],
    disjunctions: List.filled_by(1 + rng.below(6), _ => Disjunction {
      clause: clause(List.filled(rng.below(2), List<Size>()) + [[rng.below(2)]]),
      rows: List.filled_by(1 + rng.below(2), _ => random_row(edit rng)),
    }),
  }
}

// The public tests' problems are too small to have long conflicts, so they never reach the walk.
test "the walk agrees with trying every set of fields" (seed: u64) {
  var rng = random.new(seed), budget = Budget(1_000_000_000)
  model = random_model(is_plain: each(false, true), edit rng)
  cells = categories([rng.below(2), rng.below(2)]) + numbers(List.filled_by(5, _ => rng.below(3)))
  weights: List<Weight> = List.filled_by(field_count, _ => [0, 1, 1, 2, 1000, 1001][rng.below(6)])

  var repairing = List<Fields>()
  every_field: Fields = List.filled_by(field_count, field => field)
  for bits in 0..(1 << field_count) {
    is_free = every_field.map(field => weights[field] == 0 or (bits >> field) % 2 == 1)
    if model.complete(Draft { cells, is_free }, edit budget) is :filled(_) {
      repairing.push(every_field.filter(field => (bits >> field) % 2 == 1))
    }
  }

  least = repairing.map(fields => fields.sum(field => weights[field])).min()
  found = lightest(model, cells, weights, [], 0, 1_000_000, edit budget) catch Contradiction(_) {
    none
  }

  cover = found else {
    expect least is none
    return
  }

  expect Int(cover.weight) == least and repairing.has(cover.fields.sorted())
  expect Int(cover.weight) == cover.fields.sum(field => weights[field])
  expect lightest(model, cells, weights, [], 0, cover.weight, edit budget) is none
}

// Every field has to change, so the walk goes 200 levels deep.
test "the walk stops when its levels outgrow the room, and gives the room back when it's done" {
  model = Model {
    category_counts: List.filled(200, 0),
    rows: List.filled_by(200, at => row(List.filled(at, 0) + [1], :equal, 1)),
    clauses: [],
  }

  (cells, weights) = (numbers([0; 200]), List.filled(200, Weight(1)))
  var cramped = Budget.of(steps: 100_000_000, bytes: 1_000_000)
  expect lightest(model, cells, weights, [], 0, 1000, edit cramped) fails :out_of_work

  var roomy = Budget.of(steps: 100_000_000, bytes: 20_000_000)
  expect lightest(model, cells, weights, [], 0, 1000, edit roomy)?.weight == 200
  expect roomy.bytes_left == 20_000_000
}
