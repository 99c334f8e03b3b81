fn closed(value: Int) -> Bound { Bound { value: Rational(value), is_included: true } }
fn open(value: Int) -> Bound { Bound { value: Rational(value), is_included: false } }
fn between(lower: Bound?, upper: Bound?) -> Interval { Interval { lower, upper } }

test "ranges are printed in rising order" {
  ranges = Ranges.of([between(closed(35), none), between(closed(0), open(20))])
  expect "{ranges}" == "[0, 20) or [35, inf)"
}

test "ranges that meet are joined, unless a number is left out between them" {
  (end, start) = (each(closed(5), open(5)), each(closed(5), open(5)))
  expect "{Ranges.of([between(none, end), between(start, none)])}"
    == if end.is_included or start.is_included { "(-inf, inf)" } else { "(-inf, 5) or (5, inf)" }
}

test "the nearest number is the nearest of each range's own, or the lower on a tie" {
  hours = Ranges.of([between(closed(0), closed(20)), between(closed(35), closed(60))])
  expect hours.nearest(Rational(30)) == Rational(35)
  expect hours.nearest(Rational(55, 2)) == Rational(20)
  expect hours.nearest(Rational(40)) == Rational(40)

  // The excluded end is nearer, but the first whole number inside it isn't.
  mixed = Ranges.of([between(none, closed(0)), between(open(1), none)])
  expect mixed.nearest(Rational(3, 4)) == Rational(0)
  expect Ranges.of([]).nearest(Rational(0)) is none
}

type Small = Int where -3 <= it <= 3
type End = (Small, Bool)?

fn bound(end: End, unit: Rational = Rational(1)) -> Bound? {
  end.map(((value, is_included)) => Bound { value: Rational(value).mul(unit), is_included })
}

// The ends are whole, so the halves have a number at each end and between any two.
test "ranges hold just the intervals' numbers, in as few intervals as can be" (
  ends: List<(End, End)>,
) {
  intervals = ends.map(((lower, upper)) => between(bound(lower), bound(upper)))
  ranges = Ranges.of(intervals)
  var runs = 0, was_inside = false
  for halves in -7..=7 {
    number = Rational(halves, 2)
    is_inside = intervals.any(interval => interval.has(number))
    if is_inside and not was_inside { runs += 1 }
    was_inside = is_inside

    expect ranges.has(number) == is_inside
    expect ranges.gaps().any(gap => gap.has(number)) == not is_inside
    if is_inside { expect ranges.intervals[runs - 1].has(number) }
  }

  expect ranges.intervals.size == runs
}

// The ends and the number are in quarters of the last place, so there are halves, ties, and
// intervals with no member that fits.
test "rounding gives the nearest member with those places" (
  ends: List<(End, End)>,
  spacing: Small,
  places: Places,
) {
  scale = Int(10).pow(places)
  unit = Rational(spacing + 4, 4 * scale)
  ranges = Ranges.of(ends.map(((lower, upper)) => between(bound(lower, unit), bound(upper, unit))))
  members = List.filled_by(15, at => at - 7).filter(units => ranges.has(Rational(units, scale)))
  for number in -24..=24 {
    nearest =
      members.min_by(units => ((4 * units - number).abs(), if number < 0 { units } else { -units }))
    expect ranges.rounded(Rational(number, 4 * scale), places)
      == nearest.map(units => Rational(units, scale))
  }
}
