import random
import ../rational { Rational }
import ./samples { numbers, row }

test "a row is tested exactly, where floats would round" {
  tenths = [Cell.number(Rational(1, 10)), :number(Rational(2, 10)), :number(Rational(3, 10))]
  expect row([1, 1, -1], :equal, 0).accepts(tenths)
  expect row([1, 1, -1], :at_most, 0).accepts(tenths)
  expect not row([1, 1, -1], :below, 0).accepts(tenths)
}

test "a row agrees with plain arithmetic" (a: i8, b: i8, x: i8, y: i8, relation: Relation) {
  slack = each(-1, 0, 1)
  limit = Int(a) * x + Int(b) * y + slack
  expected = slack == 0 and relation != :below or slack == 1 and relation != :equal
  expect row([Int(a), Int(b)], relation, limit).accepts(numbers([Int(x), Int(y)])) == expected
}

// Half of the denominators are shared, and the others soon make the total too long to reduce.
test "a long row's total is exact" (seed: u64) {
  var rng = random.new(seed), total = Rational(0)
  coefficients = List.filled_by(rng.below(120), _ => rng.below(7) - 3)
  values = coefficients.map(
    _ => Rational(
      rng.below(201) - 100,
      if rng.below(2) == 0 { 100 } else { 1 + rng.below(1 << 62) },
    )
  )
  for at, value in values { total = total.add(value.mul(Rational(coefficients[at]))) }

  for slack in -1..=1 {
    cells = (values + [total.add(Rational(slack, 1 << 62))]).map(value => Cell.number(value))
    expect row(coefficients + [-1], :at_most, 0).accepts(cells) == (slack >= 0)
    expect row(coefficients + [-1], :below, 0).accepts(cells) == (slack > 0)
  }
}

test "an equality is substituted, whichever its sign" {
  sign = each(1, -1)
  balance = row([sign, sign, -sign], :equal, 0)
  expect row([0, 0, 1], :below, 9).cancel(balance, 2) == row([1, 1, 0], :below, 9)
  expect row([1, 1, 0, -1], :equal, 0).cancel(balance, 0) == row([0, 0, 1, -1], :equal, 0)
}

test "two bounds combine in lowest terms, and strictly if either is strict" {
  (upper, lower) = (each(Relation.at_most, :below), each(Relation.at_most, :below))
  relation = if upper == :below or lower == :below { Relation.below } else { :at_most }
  expect row([2, 4], upper, 6).cancel(row([-2, 0, 2], lower, 2), 0) == row([0, 2, 1], relation, 4)
}
