import random { Rng }
import ../rational { Rational }
import ./rows { Relation }
import ./samples { categories, clause, numbers, row }

fn either(rows: [Row]) -> Disjunction { Disjunction { clause: clause([]), rows } }

fn turn_of(field: Size, rules: [Disjunction], cells: [Cell], edit budget: Budget) -> Turn {
  Turn(field, rules, List.filled_by(rules.size, at => at), cells, edit budget)
}

test "a number is left what each rule allows, unless another field meets that rule" {
  // x = 0 or x >= y, and x <= 9 or y <= 3.
  rules = [
    either([row([1], :equal, 0), row([-1, 1], :at_most, 0)]),
    either([row([1], :at_most, 9), row([0, 1], :at_most, 3)]),
  ]

  var budget = Budget(100_000)
  (y, expected) = each((3, "[0, 0] or [3, inf)"), (4, "[0, 0] or [4, 9]"), (10, "[0, 0]"))
  cells = numbers([0, y])
  expect "{turn_of(0, rules, cells, edit budget).numbers([], cells, edit budget)}" == expected
}

test "when no category is left, the rules that exclude them give a rule about the numbers" {
  rules = [
    Disjunction { clause: clause([[1, 2]]), rows: [row([0, 1], :at_most, 20)] },
    Disjunction { clause: clause([[0, 1]]), rows: [row([0, 1], :at_most, 99)] },
    Disjunction { clause: clause([[0]]), rows: [row([0, -1], :at_most, -35)] },
  ]

  var budget = Budget(100_000)
  expect turn_of(0, rules, categories([0]) + numbers([10]), edit budget)
      .categories(3, edit budget)
      .list()
    == [0]

  turn = turn_of(0, rules, categories([0]) + numbers([30]), edit budget)
  expect turn.categories(3, edit budget).is_empty()
  expect turn.without_category(edit budget)
    == either([row([0, -1], :at_most, -35), row([0, 1], :at_most, 20)])
}

fn random_row(edit rng: Rng) -> Row {
  row([rng.below(2) * 2 - 1, rng.below(3) - 1], Relation.all[rng.below(3)], 2 * rng.below(5) - 4)
}

// With an even y every bound on x is even, so the whole numbers show every gap.
test "when no number is left, the implied rule is broken, and excludes no valid record" (
  seed: u64,
) {
  var rng = random.new(seed), budget = Budget(100_000_000)
  rules =
    List.filled_by(6, _ => either(List.filled_by(1 + rng.below(3), _ => random_row(edit rng))))
  for y in -4..=4 by 2 {
    cells = numbers([0, y])
    turn = turn_of(0, rules, cells, edit budget)
    left = turn.numbers([], cells, edit budget)
    for x in -9..=9 {
      expect left.has(Rational(x)) == rules.all(rule => rule.accepts(numbers([x, y])))
    }

    if not left.intervals.is_empty() { continue }
    implied = turn.without_number(cells, edit budget)
    expect not implied.accepts(cells) and not implied.fields().has(0)
    for at in 0..19 * 9 {
      other = numbers([at % 19 - 9, at / 19 - 4])
      expect implied.accepts(other) or not rules.all(rule => rule.accepts(other))
    }
  }
}
