import random
import ./samples { categories, clause }

fn eliminated(rules: [Clause], values: [Size], is_free: [Bool]) -> Elimination {
  var budget = Budget(100_000_000)
  draft = Draft { cells: categories(values), is_free }
  eliminate(rules, draft, List.filled(values.size, 3), edit budget)
}

test "three clauses can rule a field out, though no two of them do" {
  rules = [clause([[1, 2], [1]]), clause([[0, 2], [], [1]]), clause([[0, 1], [], [], [1]])]
  is_free = [true, false, false, false]
  expect eliminated(rules, [0; 4], is_free).broken.map(each => each.fields()) == [[1, 2, 3]]
  expect eliminated(rules[..2], [0; 4], is_free).broken.is_empty()
}

// Half the time it's none of the three, and it's never all of them.
fn some_categories(edit rng: random.Rng) -> List<Size> {
  first = rng.below(3)
  match rng.below(4) {
    0 => [first]
    1 => [first, (first + 1) % 3]
    else => []
  }
}

test "elimination agrees with trying every record" (seed: u64) {
  var rng = random.new(seed)
  rules =
    List.filled_by(rng.below(16), _ => clause(List.filled_by(4, _ => some_categories(edit rng))))
  values: List<Size> = List.filled_by(4, _ => rng.below(3))
  is_free = List.filled_by(4, _ => rng.below(4) > 0)

  records = List.filled_by(81, n => categories([n % 3, n / 3 % 3, n / 9 % 3, n / 27]))
  valid = records.filter(record => rules.all(rule => rule.accepts(record)))
  var cells = categories(values)
  is_solvable = valid.any(record => [0, 1, 2, 3].all(i => is_free[i] or record[i] == cells[i]))

  elimination = eliminated(rules, values, is_free)
  expect elimination.broken.is_empty() == is_solvable
  for implied in elimination.broken {
    expect not implied.accepts(cells) and implied.fields().all(field => not is_free[field])
    expect valid.all(record => implied.accepts(record))
  }

  if not is_solvable { return }
  for step in reverse elimination.steps {
    category = rng.choice(step.categories(cells, 3).list()) else panic("no category is left")
    cells[step.field] = :category(category)
  }

  expect valid.has(cells)
}

// Each field's turn goes through all the clauses that are left, which makes 20,000 visits in all.
// A visit takes as long as about 4 steps do elsewhere.
test "going through the clauses is paid for" {
  chain = List.filled_by(200, at => clause(List.filled(at, List<Size>()) + [[1, 2], [2]]))
  var budget = Budget(4 * 20_000)
  draft = Draft { cells: categories([0; 201]), is_free: [true; 201] }
  expect eliminate(chain, draft, List.filled(201, 3), edit budget) fails :out_of_work
}

// The resolved clause gets 3,000 options, and each is compared with those before it.
test "building a wide clause is paid for" {
  rules = [clause([[1, 2]]), clause(List.filled(3001, [0]))]
  var budget = Budget(200_000)
  draft = Draft { cells: categories([1; 3001]), is_free: [true] + List.filled(3000, false) }
  expect eliminate(rules, draft, List.filled(3001, 3), edit budget) fails :out_of_work
}
