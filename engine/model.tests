import random { Rng }
import ../rational { Rational }
import ./samples { categories, clause, numbers, row }

// Fields 0 and 1 are categorical, and the other three are numeric.
fn completed(cells: [Cell], is_free: [Bool]) -> Completion {
  model = Model {
    category_counts: [2, 3, 0, 0, 0],
    rows: [row([0, 0, 1, 1, -1], :equal, 0), row([0, 0, -1], :at_most, 0)],
    clauses: [clause([[1], [1, 2]])],
  }

  var budget = Budget(10_000)
  model.complete(Draft { cells, is_free }, edit budget)
}

test "free fields of both kinds are filled" {
  completion = completed(categories([0, 0]) + numbers([1, 2, 9]), [false, true, true, false, false])
  expect completion == :filled(categories([0, 1]) + numbers([7, 2, 9]))
}

test "a free field keeps its value if it can" {
  cells = categories([0, 2]) + numbers([7, 2, 9])
  expect completed(cells, [true; 5]) == :filled(cells)
}

// The rule leaves one of its fields without a turn, and doesn't mention field 2.
test "a free field that may be any number is rounded too" {
  model = Model { category_counts: [0, 0, 0], rows: [row([1, 1], :at_most, 9)], clauses: [] }
  draft = Draft { cells: List.filled(3, Cell.number(Rational(5, 3))), is_free: [true, true, true] }
  precision = Precision { places: Map.of_pairs([(0, 0), (1, 0), (2, 0)]) }
  var budget = Budget(10_000)
  expect model.complete(draft, edit budget, precision) == :filled(numbers([2, 2, 2]))
}

test "each block reports its own conflict" {
  completion =
    completed(categories([0, 0]) + numbers([1, 9, 2]), [false, false, true, false, false])
  :blocked(conflicts) = completion else panic("the first number would be negative")
  expect conflicts.map(conflict => conflict.fields) == [[3, 4], [0, 1]]
}

// Field 0 has to be 1 unless field 2 is at most 0, and then field 1 has to be 2.
fn linked_model() -> Model {
  Model {
    category_counts: [2, 3, 0, 0, 0],
    rows: [row([0, 0, 1, 1, -1], :equal, 0)],
    clauses: [clause([[0], [2]])],
    disjunctions: [Disjunction { clause: clause([[1]]), rows: [row([0, 0, 1], :at_most, 0)] }],
  }
}

test "a disjunction links rows and clauses in one block" {
  var budget = Budget(100_000)
  cells = categories([0, 0]) + numbers([1, 2, 9])
  expect linked_model()
      .complete(Draft { cells, is_free: [true, true, true, false, false] }, edit budget)
    == :filled(categories([1, 2]) + numbers([7, 2, 9]))

  draft = Draft { cells, is_free: [true, false, true, false, false] }
  :blocked(conflicts) =
    linked_model().complete(draft, edit budget) else panic("field 1 has to be 2")
  expect conflicts.map(conflict => conflict.fields) == [[1, 3, 4]]
}

test "a disjunction that a fixed field meets links nothing" {
  var budget = Budget(100_000)
  draft = Draft {
    cells: categories([1, 0]) + numbers([1, 2, 9]),
    is_free: [false, true, true, true, true],
  }

  expect linked_model().blocks(draft, edit budget) == [Block { rows: [0] }, Block { clauses: [0] }]
}

// Each rule stands for 200 of the user's, so that what's derived from it is mostly its sources.
const sources_each = 200

fn sources_of(rule: Int) -> List<Size> {
  List.filled_by(sources_each, at => sources_each * rule + at)
}

// Returns how many sources an elimination of ten random rules keeps.
fn sources_kept(is_numeric: Bool, edit budget: Budget, edit rng: Rng) -> Int {
  if is_numeric {
    rules = List.filled_by(10, at => Row {
      ..row(List.filled_by(4, _ => rng.below(5) - 2), :at_most, 1),
      sources: sources_of(at),
    })

    steps = numeric.eliminate(
      rules,
      Draft { cells: numbers([0; 4]), is_free: [true; 4] },
      edit budget,
    ).steps
    return steps.sum(step => step.rows.sum(each => each.sources.size))
  }

  rules = List.filled_by(10, at => {
    var allowed: List<List<Size>> = [[rng.below(2)], [rng.below(2)], [rng.below(2)], [], [], []]
    rng.shuffle(edit allowed)
    Clause { ..clause(allowed), sources: sources_of(at) }
  })

  draft = Draft { cells: categories([0; 6]), is_free: [true; 6] }
  steps = categorical.eliminate(rules, draft, List.filled(6, 2), edit budget).steps
  steps.sum(step => step.clauses.sum(each => each.sources.size))
}

test "what either kind of elimination derives fits in the room, which is then given back" (
  seed: u64,
  is_numeric: Bool,
) {
  var rng = random.new(seed)
  room = 1 << (8 + rng.below(14))
  var budget = Budget.of(steps: 100_000_000, bytes: room)
  kept = sources_kept(is_numeric, edit budget, edit rng) catch :out_of_work {
    expect room < 2_000_000
    return
  }

  expect 8 * (kept - 10 * sources_each) <= room and budget.bytes_left == room
}
