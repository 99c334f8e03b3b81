test "a fraction is kept in lowest terms, with its sign on top" {
  expect "{Rational(6, -4)}" == "-3/2" and "{Rational(-6, -3)}" == "2"
  expect Rational(0, -7) == Rational(0)
}

test "decimals and fractions are read exactly" {
  expect Rational.parse("-3") == Rational(-3) and Rational.parse("+22/8") == Rational(11, 4)
  expect Rational.parse("2.75") == Rational(11, 4) and Rational.parse("-0.1") == Rational(-1, 10)
  expect Rational.parse("-.5") == Rational(-1, 2)
}

test "other text isn't a number" {
  expect Rational.parse(each("", ".", "-", "1/0", "1/-2", "1/", "1.2.3", ".-5", "1e3", " 1"))
    is none
}

test "what's printed reads back" (numerator: Int, denominator: Int) {
  if denominator == 0 { return }
  number = Rational(numerator, denominator)
  expect Rational.parse("{number}") == number
}

test "arithmetic agrees with the school formulas" (a: i16, b: u8, c: i16, d: u8) {
  (p, q, r, s) = (Int(a), Int(b) + 1, Int(c), Int(d) + 1)
  (x, y) = (Rational(p, q), Rational(r, s))
  expect x.add(y) == Rational(p * s + r * q, q * s)
  expect x.sub(y) == Rational(p * s - r * q, q * s)
  expect x.mul(y) == Rational(p * r, q * s)
  expect x.compare(y) == (p * s - r * q).sign()
  expect x.floor().to_int() == p.floor_div(q)
  expect x.to_int() == if p % q == 0 { some(p / q) } else { none }
}

test "numbers outgrow 64 bits without overflowing" {
  largest = Rational(Int.max_value())
  expect "{largest.mul(largest)}" == "85070591730234615847396907784232501249"
  expect "{Rational(Int.min_value(), -1)}" == "9223372036854775808"
  expect largest.add(Rational(1)).to_int() is none
}

test "a number of any length reads back" {
  digits = "7".repeat(6000)
  text = each("{digits}", "1/{digits}")
  expect Rational.parse(text).map(number => "{number}") == text
}

test "rounding takes halves away from zero" {
  sign = each(1, -1)
  expect Rational(sign * 5, 2).rounded(0) == Rational(sign * 3)
  expect Rational(sign * 249, 100).rounded(0) == Rational(sign * 2)
  expect Rational(sign, 8).rounded(2) == Rational(sign * 13, 100)
  expect Rational(sign, 3).rounded(0) == Rational(0)
  expect Rational(200, 3).rounded(18) == Rational.parse("66.666666666666666667")
}

test "a number fits its places just when rounding leaves it alone" (
  top: Int,
  bottom: u8,
  places: Places,
) {
  number = Rational(top, Int(bottom) + 1)
  rounded = number.rounded(places)
  expect rounded.fits(places) and number.fits(places) == (rounded == number)
  expect rounded.distance(number).compare(Rational(1, 2 * Int(10).pow(places))) <= 0
}
