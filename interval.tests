fn closed(halves: Int) -> Bound { Bound { value: Rational(halves, 2), is_included: true } }
fn open(halves: Int) -> Bound { Bound { value: Rational(halves, 2), is_included: false } }

test "an interval is printed with the usual brackets" {
  expect "{Interval {}}" == "(-inf, inf)"
  expect "{Interval { lower: closed(1), upper: open(6) }}" == "[1/2, 3)"
  expect "{Interval { lower: open(1), upper: closed(6) }}" == "(1/2, 3]"
}

test "the nearest member is the target, or the end on its side" {
  interval = Interval { lower: closed(1), upper: closed(9) }
  expect interval.nearest(Rational(3)) == Rational(3)
  expect interval.nearest(Rational(-7)) == Rational(1, 2)
  expect interval.nearest(Rational(70)) == Rational(9, 2)
}

test "beside an excluded end it's a whole number, or else the midpoint" {
  expect Interval { lower: open(4) }.nearest(Rational(0)) == Rational(3)
  expect Interval { upper: open(-4) }.nearest(Rational(0)) == Rational(-3)
  expect Interval { upper: open(-3) }.nearest(Rational(0)) == Rational(-2)
  expect Interval { lower: open(0), upper: open(2) }.nearest(Rational(each(0, 5))) == Rational(1, 2)
}

type Halves = Int where -3 <= it <= 3

test "narrowing keeps just what every bound allows" (bounds: List<(Bool, Halves, Bool)>) {
  var interval = Interval {}, quarters = List.filled_by(17, i => i - 8)
  for (is_lower, halves, is_included) in bounds {
    bound = Bound { value: Rational(halves, 2), is_included }
    if is_lower { interval.raise_lower(bound) } else { interval.reduce_upper(bound) }
    quarters.retain(n => if n == 2 * halves { is_included } else { (n > 2 * halves) == is_lower })

    for n in -8..=8 { expect interval.has(Rational(n, 4)) == quarters.has(n) }
    expect (interval.nearest(Rational(halves)) is none) == quarters.is_empty()
  }
}
