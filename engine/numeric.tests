import random
import ./rows { Relation }
import ./samples { numbers, row }

fn eliminated(rules: [Row], values: [Int], is_free: [Bool]) -> Elimination {
  var budget = Budget { steps_left: 100_000_000 }
  eliminate(rules, Draft { cells: numbers(values), is_free }, edit budget)
}

test "an implied rule blames only the fields that don't cancel" {
  // a + b = c and a + b = d imply that c = d, whatever b is.
  rules = [row([1, 1, -1], :equal, 0), row([1, 1, 0, -1], :equal, 0)]
  elimination = eliminated(rules, [0, 1, 5, 6], [true, false, false, false])
  expect elimination.broken.map(each => each.fields()) == [[2, 3]]
}

test "bounds that touch leave room only if both include the point" {
  (upper, lower) = (each(Relation.at_most, :below), each(Relation.at_most, :below))
  elimination = eliminated([row([2], upper, 6), row([-1], lower, -3)], [0], [true])
  expect elimination.broken.is_empty() == (upper == :at_most and lower == :at_most)
}

test "a step gives its field's interval" {
  rules = [row([2, 1], :below, 8), row([1, 0], :at_most, 9), row([-1, 1], :at_most, 0)]
  [step] = eliminated(rules, [0, 1], [true, false]).steps else panic("one field is free")
  var budget = Budget { steps_left: 1000 }
  expect "{step.interval(numbers([0, 1]), edit budget)}" == "[1, 7/2)"
}

// If pruning dropped a limit that mattered, a field would be left with no value, or a rule broken.
fn expect_solvable(seed: u64) {
  var rng = random.new(seed), rules = List<Row>()
  hidden = List.filled_by(5, _ => rng.below(9) - 4)
  for _ in 0..12 {
    coefficients = List.filled_by(5, _ => rng.below(3) - 1)
    total = List.filled_by(5, i => coefficients[i] * hidden[i]).sum()
    rules.push(match rng.below(12) {
      0 => row(coefficients, :equal, total)
      1..=3 => row(coefficients, :below, total + 1)
      else => row(coefficients, :at_most, total + rng.below(3))
    })
  }

  elimination = eliminated(rules, [0; 5], [true; 5])
  expect elimination.broken.is_empty()

  var cells = numbers([0; 5]), budget = Budget { steps_left: 100_000_000 }
  for step in reverse elimination.steps {
    far_away = Rational(rng.below(2) * 200 - 100)
    number = step.interval(cells, edit budget).nearest(far_away) else panic("no value is left")
    cells[step.field] = :number(number)
  }

  expect rules.all(rule => rule.accepts(cells))
}

test "rules that a hidden record satisfies can be solved, step by step" (seed: u64) {
  expect_solvable(seed)
}

// Few problems show this. This one goes wrong if the tighter limit just keeps its own history.
test "a limit that replaces a parallel one stands in for both" {
  expect_solvable(12825673341288129370)
}

test "elimination stops when the budget runs out" {
  var budget = Budget { steps_left: 5 }
  draft = Draft { cells: numbers([0]), is_free: [true] }
  expect eliminate(
    [row([1], :at_most, 1), row([-1], :at_most, 1)],
    draft,
    edit budget,
  ) fails :out_of_work
}
