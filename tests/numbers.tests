// Compares the package with a plain model, on small linear problems. The model tries every set of
// fields, with textbook elimination that prunes nothing, and uses none of the package's arithmetic.
import random { Rng }
import repairs { Contradiction, Field, Rational, Record, Rule, Rules, Sum, Value }

const names: List<Text> = ["a", "b", "c", "d"]

type Comparison = equal | at_most | below

// The fields times their coefficients, compared with the limit.
data PlainRule { coefficients: [i128; 4], comparison: Comparison, limit: i128 }

data Fraction { top: i128, bottom: i128 }

// Whether the fields that are none can be given values that satisfy the rules.
fn is_solvable(rules: [PlainRule], values: [Fraction?]) -> Bool {
  var bounds = List<PlainRule>()
  for rule in rules {
    if rule.comparison == :equal {
      upper = PlainRule { ..rule, comparison: :at_most }
      bounds.append([upper, added(upper, -1, upper, 0)])
    } else {
      bounds.push(rule)
    }
  }

  for field, value in values {
    fraction = value else continue
    var pin = PlainRule { coefficients: [0; 4], comparison: :at_most, limit: fraction.top }
    pin.coefficients[field] = fraction.bottom
    bounds = bounds.map(bound => added(bound, fraction.bottom, pin, -bound.coefficients[field]))
  }

  for field in 0..4 {
    var next = bounds.filter(bound => bound.coefficients[field] == 0)
    for upper in bounds.filter(bound => bound.coefficients[field] > 0) {
      for lower in bounds.filter(bound => bound.coefficients[field] < 0) {
        next.push_unique(added(upper, -lower.coefficients[field], lower, upper.coefficients[field]))
      }
    }

    bounds = next
  }

  bounds.all(bound => if bound.comparison == :below { 0 < bound.limit } else { 0 <= bound.limit })
}

fn added(x: PlainRule, x_times: i128, y: PlainRule, y_times: i128) -> PlainRule {
  var sum = PlainRule { ..x, limit: x.limit * x_times + y.limit * y_times }
  for i in 0..4 {
    sum.coefficients[i] = x.coefficients[i] * x_times + y.coefficients[i] * y_times
  }

  if y.comparison == :below { sum.comparison = :below }
  sum
}

// Returns none if no set of fields will do.
fn least_weight(rules: [PlainRule], values: [Fraction?], weights: [Int]) -> Int? {
  var totals = List<Int>()
  for changed in 0..16 {
    var kept = copy values, total = 0
    for field in 0..4 {
      if (changed >> field) % 2 == 1 and kept[field].take() is not none { total += weights[field] }
    }

    if is_solvable(rules, kept) { totals.push(total) }
  }

  totals.min()
}

fn random_rule(edit rng: Rng) -> PlainRule {
  var coefficients: [i128; 4] = [0; 4]
  for _ in 0..1 + rng.below(4) {
    coefficients[rng.below(4)] = [-2, -1, -1, 1, 1, 3][rng.below(6)]
  }

  PlainRule { coefficients, comparison: Comparison.all[rng.below(3)], limit: rng.below(9) - 3 }
}

// Divides the rule by `divisor`, so that the package is given fractions.
fn written(rule: PlainRule, divisor: Int) -> Rule {
  var left = Sum.of([])
  for field, name in names {
    left = left.plus(Sum.field(name).times(Rational(Int(rule.coefficients[field]), divisor)))
  }

  right = Sum.constant(Rational(Int(rule.limit), divisor))
  match rule.comparison {
    :equal => left.equals(right)
    :at_most => left.at_most(right)
    :below => left.below(right)
  }
}

fn fraction(value: Value) -> Fraction {
  :number(number) = value else panic("every field is numeric")
  Fraction {
    top: number.numerator.to_i128() else panic("the problems are small"),
    bottom: number.denominator.to_i128() else panic("the problems are small"),
  }
}

fn fractions(record: Record) -> List<Fraction?> {
  names.map(name => record.get(name).map(fraction))
}

test "repairs and admissible values agree with the plain model" (seed: u64) {
  var rng = random.new(seed), record = Record()
  plain = List.filled_by(1 + rng.below(5), _ => random_rule(edit rng))
  weights = List.filled_by(4, _ => 1 + rng.below(4))
  rules = Rules(
    List.filled_by(4, i => Field.number(names[i], weights[i])),
    plain.map(rule => written(rule, 1 + rng.below(6))),
  )

  for name in names {
    if rng.below(4) > 0 {
      record[name] = :number(Rational(rng.below(9) - 4, 1 + rng.below(2)))
    }
  }

  least = least_weight(plain, fractions(record), weights)
  var repair = rules.repair(record) catch Contradiction(contradiction) {
    expect least is none and not is_solvable(contradiction.rules.map(at => plain[at]), [none; 4])
    return
  }

  repaired = repair.record()
  expect repaired.size == 4 and is_solvable(plain, fractions(repaired))
  expect repair.missing == names.filter(name => not record.has(name))
  expect repair.blamed == names.filter(name => record.has(name) and record[name] != repaired[name])
  expect repair.weight == least
  expect repair.weight
    == List.filled_by(4, i => Int(repair.blamed.has(names[i])) * weights[i]).sum()

  var settled = copy record
  settled.retain((name, _) => not repair.blamed.has(name))
  while rng.choice(repair.open_fields()) is some(name) {
    admissible = repair.admissible(name)
    :numbers(interval) = admissible else panic("every field is numeric")

    // Just the ends decide an interval, so these are each end and a number on either side of it.
    var candidates: List<Value> = [
      repair.record()[name],
      :number(Rational(-999)),
      :number(Rational(999)),
    ]
    for end in [interval.lower, interval.upper] {
      bound = end else continue
      for nudge in -1..=1 {
        candidates.push(:number(bound.value.add(Rational(nudge, 100))))
      }
    }

    for candidate in candidates {
      settled[name] = candidate
      expect admissible.has(candidate) == is_solvable(plain, fractions(settled))
    }

    settled[name] = rng.choice(candidates.filter(value => admissible.has(value)))
      else panic("the suggested value is admissible")
    repair.choose(name, settled[name])
  }

  expect repair.record() == settled and is_solvable(plain, fractions(settled))
}

// These problems are too large for the plain model, and large enough for elimination to prune. If
// it pruned too much, an interval would be too wide, and `choose` would refuse one of its ends.
test "whichever end of an interval is chosen, the other fields can be filled" (seed: u64) {
  var rng = random.new(seed)
  fields = List.filled_by(6, at => Field.number("{at}"))
  hidden = List.filled_by(6, _ => rng.below(7) - 3)
  rules = List.filled_by(8 + rng.below(10), _ => {
    var sum = Sum.of([]), total = 0
    for _ in 0..2 + rng.below(3) {
      (at, coefficient) = (rng.below(6), [-2, -1, -1, 1, 1, 2][rng.below(6)])
      sum = sum.plus(Sum.field("{at}").times(Rational(coefficient)))
      total += coefficient * hidden[at]
    }

    match rng.below(16) {
      0 => sum.equals(Sum.constant(Rational(total)))
      1..=3 => sum.below(Sum.constant(Rational(total + 1)))
      else => sum.at_most(Sum.constant(Rational(total + rng.below(4))))
    }
  })

  var repair = Rules(fields, rules).repair(Record())
  while rng.choice(repair.open_fields()) is some(name) {
    :numbers(interval) = repair.admissible(name) else panic("every field is numeric")
    far_away = Rational(rng.below(2) * 2000 - 1000)
    choice = Value.number(interval.nearest(far_away) else panic("some value is admissible"))
    repair.choose(name, choice)
    expect repair.record()[name] == choice
  }
}
