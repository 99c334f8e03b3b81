// A plain model of linear rules, for the tests to compare the package with. It uses textbook
// elimination, which keeps no history, and none of the package's arithmetic.
import repairs { Rational, Record, Rule, Sum, Value }

pub type Comparison = equal | at_most | below

// The fields times their coefficients, compared with the limit.
pub data PlainRule { coefficients: List<i128>, comparison: Comparison, limit: i128 }

pub data Fraction { top: i128, bottom: i128 }

// Whether the fields that are none can be given values that satisfy the rules.
pub fn is_solvable(rules: [PlainRule], values: [Fraction?]) -> Bool {
  var bounds = List<PlainRule>()
  for rule in rules {
    if rule.comparison == :equal {
      upper = PlainRule { ..rule, comparison: :at_most }
      bounds.append([upper, added(upper, -1, upper, 0)])
    } else {
      bounds.push(rule)
    }
  }

  for field, value in values {
    fraction = value else continue
    var pin = PlainRule {
      coefficients: List.filled(values.size, 0),
      comparison: :at_most,
      limit: fraction.top,
    }

    pin.coefficients[field] = fraction.bottom
    bounds = bounds.map(bound => added(bound, fraction.bottom, pin, -bound.coefficients[field]))
  }

  for field in 0..values.size { bounds = without_field(bounds, field) }

  bounds.all(bound => if bound.comparison == :below { 0 < bound.limit } else { 0 <= bound.limit })
}

// Pairs every upper bound on the field with every lower one.
fn without_field(bounds: [PlainRule], field: Size) -> List<PlainRule> {
  var next = Set.of(bounds.filter(bound => bound.coefficients[field] == 0))
  for upper in bounds.filter(bound => bound.coefficients[field] > 0) {
    for lower in bounds.filter(bound => bound.coefficients[field] < 0) {
      next.add(added(upper, -lower.coefficients[field], lower, upper.coefficients[field]))
    }
  }

  next.keys()
}

fn added(x: PlainRule, x_times: i128, y: PlainRule, y_times: i128) -> PlainRule {
  in_lowest_terms(PlainRule {
    coefficients: List.filled_by(
      x.coefficients.size,
      at => x.coefficients[at] * x_times + y.coefficients[at] * y_times,
    ),
    comparison: if y.comparison == :below { :below } else { x.comparison },
    limit: x.limit * x_times + y.limit * y_times,
  })
}

// Without this, each sum would double the numbers' length, and they'd outgrow an i128.
fn in_lowest_terms(rule: PlainRule) -> PlainRule {
  var divisor = rule.limit
  for coefficient in rule.coefficients {
    var rest = coefficient
    while rest != 0 { (divisor, rest) = (rest, divisor % rest) }
  }

  if divisor == 0 { return rule }
  PlainRule {
    coefficients: rule.coefficients.map(coefficient => coefficient / divisor.abs()),
    comparison: rule.comparison,
    limit: rule.limit / divisor.abs(),
  }
}

// Tries every set of fields, and returns none if no set will do.
pub fn least_weight(rules: [PlainRule], values: [Fraction?], weights: [Int]) -> Int? {
  var totals = List<Int>()
  for changed in 0..(1 << values.size) {
    var kept = copy values, total = 0
    for field in 0..values.size {
      if (changed >> field) % 2 == 1 and kept[field].take() is not none { total += weights[field] }
    }

    if is_solvable(rules, kept) { totals.push(total) }
  }

  totals.min()
}

// Divides the rule by `divisor`, so that the package is given fractions.
pub fn written(rule: PlainRule, names: [Text], divisor: Int) -> Rule {
  var left = Sum.of([])
  for field, name in names {
    left = left.plus(Sum.field(name).times(Rational(Int(rule.coefficients[field]), divisor)))
  }

  right = Sum.constant(Rational(Int(rule.limit), divisor))
  match rule.comparison {
    :equal => left.equals(right)
    :at_most => left.at_most(right)
    :below => left.below(right)
  }
}

pub fn fractions(record: Record, names: [Text]) -> List<Fraction?> {
  names.map(name => record.get(name).map(fraction))
}

fn fraction(value: Value) -> Fraction {
  :number(number) = value else panic("the field is numeric")
  Fraction {
    top: number.numerator.to_i128() else panic("the problems are small"),
    bottom: number.denominator.to_i128() else panic("the problems are small"),
  }
}
