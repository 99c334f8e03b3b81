// Compares the package with a plain model, on small linear problems.
import random { Rng }
import repairs { Admissible, Contradiction, Field, Interval, Rational, Record, Rules, Sum, Value }
import ./answers { changed, edge_values }
import ./plain { Comparison, PlainRule, fractions, is_solvable, least_weight, written }

const names: List<Text> = ["a", "b", "c", "d"]

fn random_rule(edit rng: Rng) -> PlainRule {
  var coefficients: List<i128> = List.filled(4, 0)
  for _ in 0..1 + rng.below(4) {
    coefficients[rng.below(4)] = [-2, -1, -1, 1, 1, 3][rng.below(6)]
  }

  PlainRule { coefficients, comparison: Comparison.all[rng.below(3)], limit: rng.below(9) - 3 }
}

fn only_interval(admissible: Admissible) -> Interval {
  :numbers(ranges) = admissible else panic("every field is numeric")
  [interval] = ranges.intervals else panic("linear rules leave no gaps")
  interval
}

test "repairs and admissible values agree with the plain model" (seed: u64) {
  var rng = random.new(seed), record = Record()
  linear = List.filled_by(1 + rng.below(5), _ => random_rule(edit rng))
  weights = List.filled_by(4, _ => 1 + rng.below(4))
  rules = Rules(
    List.filled_by(4, i => Field.number(names[i], weights[i])),
    linear.map(rule => written(rule, names, 1 + rng.below(6))),
  )

  for name in names {
    if rng.below(4) > 0 {
      record[name] = :number(Rational(rng.below(9) - 4, 1 + rng.below(2)))
    }
  }

  least = least_weight(linear, fractions(record, names), weights)
  var repair = rules.repair(record) catch Contradiction(contradiction) {
    expect least is none and not is_solvable(contradiction.rules.map(at => linear[at]), [none; 4])
    return
  }

  repaired = repair.record()
  expect repaired.size == 4 and is_solvable(linear, fractions(repaired, names))
  expect repair.missing == names.filter(name => not record.has(name))
  expect repair.blamed == changed(names, record, repaired)
  expect repair.weight == least
  expect repair.weight
    == List.filled_by(4, i => Int(repair.blamed.has(names[i])) * weights[i]).sum()

  var settled = copy record
  settled.retain((name, _) => not repair.blamed.has(name))
  while rng.choice(repair.open_fields()) is some(name) {
    admissible = repair.admissible(name)
    expect admissible is :numbers(ranges) and ranges.intervals.size == 1

    candidates = [repair.record()[name]] + edge_values(admissible)
    for candidate in candidates {
      settled[name] = candidate
      expect admissible.has(candidate) == is_solvable(linear, fractions(settled, names))
    }

    settled[name] = rng.choice(candidates.filter(value => admissible.has(value)))
      else panic("the suggested value is admissible")
    repair.choose(name, settled[name])
  }

  expect repair.record() == settled and is_solvable(linear, fractions(settled, names))
}

// These problems are too large for the plain model, and large enough for elimination to prune. If
// it pruned too much, an interval would be too wide, and `choose` would refuse one of its ends.
test "whichever end of an interval is chosen, the other fields can be filled" (seed: u64) {
  var rng = random.new(seed)
  fields = List.filled_by(6, at => Field.number("{at}"))
  hidden = List.filled_by(6, _ => rng.below(7) - 3)
  rules = List.filled_by(8 + rng.below(10), _ => {
    var sum = Sum.of([]), total = 0
    for _ in 0..2 + rng.below(3) {
      (at, coefficient) = (rng.below(6), [-2, -1, -1, 1, 1, 2][rng.below(6)])
      sum = sum.plus(Sum.field("{at}").times(Rational(coefficient)))
      total += coefficient * hidden[at]
    }

    match rng.below(16) {
      0 => sum.equals(Sum.constant(Rational(total)))
      1..=3 => sum.below(Sum.constant(Rational(total + 1)))
      else => sum.at_most(Sum.constant(Rational(total + rng.below(4))))
    }
  })

  var repair = Rules(fields, rules).repair(Record())
  while rng.choice(repair.open_fields()) is some(name) {
    interval = only_interval(repair.admissible(name))
    far_away = Rational(rng.below(2) * 2000 - 1000)
    choice = Value.number(interval.nearest(far_away) else panic("some value is admissible"))
    repair.choose(name, choice)
    expect repair.record()[name] == choice
  }
}

// The small numbers make many limits parallel, and every end is tried with all the others open.
test "both ends of every field's interval can be chosen, where many limits tie" (seed: u64) {
  var rng = random.new(seed)
  fields = List.filled_by(5, at => Field.number("{at}"))
  rules = List.filled_by(14, _ => {
    var sum = Sum.of([])
    for field in rng.sample(fields, 3) {
      sum = sum.plus(Sum.field(field.name).times(Rational(rng.below(2) * 2 - 1)))
    }

    sum.at_most(Sum.constant(Rational(1)))
  })

  repair = Rules(fields, rules).repair(Record())
  for field in fields {
    interval = only_interval(repair.admissible(field.name))
    for far_away in [-1000, 1000] {
      var attempt = copy repair
      end = interval.nearest(Rational(far_away)) else panic("0 is admissible")
      expect attempt.choose(field.name, :number(end)) succeeds
    }
  }
}
