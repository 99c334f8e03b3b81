import random
import ./rows { Relation }
import ./samples { long_number, numbers, row }

fn eliminated(rules: [Row], values: [Int], is_free: [Bool]) -> Elimination {
  var budget = Budget(100_000_000)
  eliminate(rules, Draft { cells: numbers(values), is_free }, edit budget)
}

test "an implied rule blames only the fields that don't cancel" {
  // a + b = c and a + b = d imply that c = d, whatever b is.
  rules = [row([1, 1, -1], :equal, 0), row([1, 1, 0, -1], :equal, 0)]
  elimination = eliminated(rules, [0, 1, 5, 6], [true, false, false, false])
  expect elimination.broken.map(each => each.fields()) == [[2, 3]]
}

test "bounds that touch leave room only if both include the point" {
  (upper, lower) = (each(Relation.at_most, :below), each(Relation.at_most, :below))
  elimination = eliminated([row([2], upper, 6), row([-1], lower, -3)], [0], [true])
  expect elimination.broken.is_empty() == (upper == :at_most and lower == :at_most)
}

test "a step gives its field's interval" {
  rules = [row([2, 1], :below, 8), row([1, 0], :at_most, 9), row([-1, 1], :at_most, 0)]
  [step] = eliminated(rules, [0, 1], [true, false]).steps else panic("one field is free")
  var budget = Budget(1000)
  expect "{step.interval(numbers([0, 1]), edit budget)}" == "[1, 7/2)"
}

// If pruning dropped a limit that mattered, a field would be left with no value, or a rule broken.
fn expect_solvable(seed: u64) {
  var rng = random.new(seed), rules = List<Row>()
  hidden = List.filled_by(5, _ => rng.below(9) - 4)
  for _ in 0..12 {
    coefficients = List.filled_by(5, _ => rng.below(3) - 1)
    total = List.filled_by(5, i => coefficients[i] * hidden[i]).sum()
    rules.push(match rng.below(12) {
      0 => row(coefficients, :equal, total)
      1..=3 => row(coefficients, :below, total + 1)
      else => row(coefficients, :at_most, total + rng.below(3))
    })
  }

  elimination = eliminated(rules, [0; 5], [true; 5])
  expect elimination.broken.is_empty()

  var cells = numbers([0; 5]), budget = Budget(100_000_000)
  for step in reverse elimination.steps {
    far_away = Rational(rng.below(2) * 200 - 100)
    number = step.interval(cells, edit budget).nearest(far_away) else panic("no value is left")
    cells[step.field] = :number(number)
  }

  expect rules.all(rule => rule.accepts(cells))
}

test "rules that a hidden record satisfies can be solved, step by step" (seed: u64) {
  expect_solvable(seed)
}

// Few problems show this. This one goes wrong if the tighter limit just keeps its own history.
test "a limit that replaces a parallel one stands in for both" {
  expect_solvable(12825673341288129370)
}

fn eliminated_fully(rules: [Row], field_count: Size) -> Elimination {
  eliminated(rules, List.filled(field_count, 0), List.filled(field_count, true))
}

// A broken row is proved to follow from the rules, so no slip in pruning can make this say yes.
fn is_implied(limit: Row, rules: [Row], field_count: Size) -> Bool {
  opposite = Row {
    terms: limit.terms.map(term => Term { ..term, coefficient: term.coefficient.neg() }),
    constant: limit.constant.neg(),
    relation: if limit.relation == :below { :at_most } else { :below },
  }

  rules.has(limit) or not eliminated_fully(rules + [opposite], field_count).broken.is_empty()
}

// The steps imply every rule, and each step's bounds meet wherever the later steps are satisfied.
// So no values at all for the later fields leave an earlier one without any.
fn expect_nothing_lost(rules: [Row], field_count: Size) {
  elimination = eliminated_fully(rules, field_count)
  expect elimination.broken.is_empty()

  kept = elimination.steps.flat_map(step => step.rows)
  for rule in rules { expect is_implied(rule, kept, field_count) }

  for at, step in elimination.steps {
    later = elimination.steps[at + 1..].flat_map(each => each.rows)
    for upper in step.rows.filter(each => each.coefficient(step.field)?.negative == false) {
      for lower in step.rows.filter(each => each.coefficient(step.field)?.negative == true) {
        expect is_implied(upper.cancel(lower, step.field), later, field_count)
      }
    }
  }
}

// With such small numbers, many of the sums are parallel, and many of those tie.
test "every sum that's pruned follows from those that are kept" (seed: u64) {
  var rng = random.new(seed)
  rules = List.filled_by(12, _ => {
    var coefficients = List.filled_by(5, at => if at < 3 { rng.below(2) * 2 - 1 } else { 0 })
    rng.shuffle(edit coefficients)
    if rng.below(5) == 0 {
      row(coefficients, :below, 1)
    } else {
      row(coefficients, :at_most, rng.below(2))
    }
  })

  expect_nothing_lost(rules, 5)
}

// Each of these loses a limit unless parallel limits share their history, which about one random
// problem in 400 does. A row has four coefficients, and then what they add up to at most.
const tied_problems: List<List<[Int; 5]>> = [
  [
    [1, 1, 1, -1, 0],
    [-1, -1, -1, 1, 1],
    [-1, -1, 1, 1, 0],
    [1, -1, 0, 1, 0],
    [0, 1, -1, -1, 0],
    [1, -1, 1, -1, 0],
    [1, 0, 1, 1, 0],
    [-1, 1, -1, -1, 0],
  ],
  [
    [1, 0, 1, -1, 1],
    [1, -1, -1, 1, 0],
    [-1, 1, -1, 1, 1],
    [-1, 1, 1, 1, 1],
    [1, 1, 1, 1, 1],
    [-1, -1, -1, 1, 1],
    [-1, 1, 1, -1, 1],
    [-1, -1, 0, -1, 1],
    [1, -1, -1, 0, 1],
  ],
  [
    [-1, -1, -1, 1, 0],
    [1, 1, -1, 1, 0],
    [1, -1, -1, -1, 1],
    [1, 0, -1, -1, 0],
    [-1, -1, 1, -1, 1],
    [1, -1, 1, -1, 0],
    [-1, 1, 1, 0, 0],
    [-1, 0, 1, 1, 0],
    [-1, 1, 0, 1, 1],
  ],
]

// Reordering, stretching and shifting keep the ties, so this doesn't rest on which field goes
// first.
test "tied parallel limits lose nothing, in any order and any units" (seed: u64) {
  var rng = random.new(seed), order: List<Size> = [0, 1, 2, 3]
  rng.shuffle(edit order)
  units = List.filled_by(4, _ => [-3, -1, 1, 2][rng.below(4)])
  shifts = List.filled_by(4, _ => rng.below(7) - 3)

  for problem in tied_problems {
    var rules = problem.map(given => {
      coefficients = order.map(field => given[field] * units[field])
      row(coefficients, :at_most, given[4] + order.sum(field => given[field] * shifts[field]))
    })

    rng.shuffle(edit rules)
    expect_nothing_lost(rules, 4)
  }
}

test "elimination stops when the budget runs out" {
  var budget = Budget(5)
  draft = Draft { cells: numbers([0]), is_free: [true] }
  expect eliminate(
    [row([1], :at_most, 1), row([-1], :at_most, 1)],
    draft,
    edit budget,
  ) fails :out_of_work
}

// Each of 60 fields is at least 0, and together they make 1.
fn shares() -> List<Row> {
  List.filled_by(60, at => row(List.filled(at, 0) + [-1], :at_most, 0)) + [row([1; 60], :equal, 1)]
}

// The first field is above each of the others, so substituting for it makes every row long.
fn largest_share() -> List<Row> {
  List.filled_by(59, at => row([-1] + List.filled(at, 0) + [1], :below, 0))
    + [row([1; 60], :equal, 1)]
}

// In both problems, the rows that are held at once have over 1,700 terms of about 60 bytes.
test "elimination stops when its rows outgrow the room, and gives the room back when it's done" {
  rules = each(shares(), largest_share())
  draft = Draft { cells: numbers([0; 60]), is_free: [true; 60] }
  var cramped = Budget.of(steps: 100_000_000, bytes: 100_000)
  expect eliminate(rules, draft, edit cramped) fails :out_of_work

  var roomy = Budget.of(steps: 100_000_000, bytes: 1_000_000)
  expect eliminate(rules, draft, edit roomy).broken.is_empty() and roomy.bytes_left == 1_000_000
}

test "substitution alone can outgrow the room" {
  draft = Draft { cells: numbers([0; 60]), is_free: [true; 60] }
  var steps = List<Step>(), budget = Budget.of(steps: 100_000_000, bytes: 100_000)
  expect substitute_equalities(
    largest_share(),
    draft,
    none,
    edit steps,
    edit budget,
  ) fails :out_of_work
}

// Each field's turn goes through all the limits that are left, which makes 20,000 visits in all.
// A visit takes as long as about 6 steps do elsewhere.
test "going through the limits is paid for" {
  chain = List.filled_by(200, at => row(List.filled(at, 0) + [1, -1], :below, 0))
  var budget = Budget.of(steps: 6 * 20_000, bytes: 10_000_000)
  draft = Draft { cells: numbers([0; 201]), is_free: [true; 201] }
  expect eliminate(chain, draft, edit budget) fails :out_of_work
}

// The first equality has no free field, and its 4,000 terms are searched before each of 100 pivots.
test "looking through the equalities is paid for" {
  pins = List.filled_by(100, at => row(List.filled(at, 0) + [1], :equal, 0))
  rules = [row(List.filled(100, 0) + List.filled(4000, 1), :equal, 0)] + pins
  draft = Draft { cells: numbers([0; 4100]), is_free: List.filled_by(4100, at => at < 100) }
  var steps = List<Step>(), budget = Budget(50_000)
  expect substitute_equalities(rules, draft, none, edit steps, edit budget) fails :out_of_work
}

test "a long coefficient is paid for, even if its row is never added to another" {
  var rule = row([1, 1], :at_most, 0), budget = Budget(20_000)
  for edit term in rule.terms { term.coefficient = long_number().add_int(term.field) }
  draft = Draft { cells: numbers([0, 0]), is_free: [true, true] }
  expect eliminate([rule], draft, edit budget) fails :out_of_work
}
