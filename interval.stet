// The numbers that a numeric field may take.
import ./rational { Places, Rational }

pub data Bound { value: Rational, is_included: Bool }

// An end that's none is unlimited.
pub data Interval { lower: Bound? = none, upper: Bound? = none }

pub Interval is Shown {
  fn text(self) -> Text {
    lower = @lower.map(bound => "{if bound.is_included { "[" } else { "(" }}{bound.value}")
    upper = @upper.map(bound => "{bound.value}{if bound.is_included { "]" } else { ")" }}")
    "{lower else "(-inf"}, {upper else "inf)"}"
  }
}

pub fn Interval.has(self, number: Rational) -> Bool {
  lets_in(@lower, number, 1) and lets_in(@upper, number, -1)
}

// Returns the member that's nearest to `target`, or none if the interval is empty. No member is
// nearest beside an excluded end, so there it's the first whole number, or else the midpoint.
pub fn Interval.nearest(self, target: Rational) -> Rational? {
  claim if result is some(number) { @has(number) }

  if @has(target) { return target }
  (near, far, inward) = if lets_in(@lower, target, 1) {
    (@upper, @lower, -1)
  } else {
    (@lower, @upper, 1)
  }

  end = near else panic("only a bound keeps a number out")
  if @has(end.value) { return end.value }

  whole = if inward > 0 { next_whole(end.value) } else { next_whole(end.value.neg()).neg() }
  if @has(whole) { return whole }

  midpoint = end.value.add((try far).value).mul(Rational(1, 2))
  if @has(midpoint) { midpoint } else { none }
}

// Returns the member with those places that's nearest to `number`, if any member has them.
internal fn Interval.rounded(self, number: Rational, places: Places) -> Rational? {
  claim if result is some(member) { @has(member) }

  plain = number.rounded(places)
  if @has(plain) { return plain }
  (near, inward) = if lets_in(@lower, plain, 1) { (@upper, -1) } else { (@lower, 1) }

  end = (near else panic("only a bound keeps a number out")).value.rounded(places)
  if @has(end) { return end }

  next = end.add(Rational(inward, Int(10).pow(places)))
  if @has(next) { next } else { none }
}

// Drops the members that are below the bound.
internal fn Interval.raise_lower(edit self, take bound: Bound) {
  if lets_in(@lower, bound.value, 1) { @lower = bound }
}

// Drops the members that are above the bound.
internal fn Interval.reduce_upper(edit self, take bound: Bound) {
  if lets_in(@upper, bound.value, -1) { @upper = bound }
}

internal fn Interval.is_empty(self) -> Bool { compare_ends(@lower, 1, @upper, -1) >= 0 }

internal fn Interval.starts_before(self, other: Interval) -> Bool {
  compare_ends(@lower, 1, other.lower, 1) < 0
}

internal fn Interval.ends_before(self, other: Interval) -> Bool {
  compare_ends(@upper, -1, other.upper, -1) < 0
}

internal fn Interval.ends_before_start_of(self, other: Interval) -> Bool {
  compare_ends(@upper, -1, other.lower, 1) <= 0
}

// Whether it has the other's lowest numbers.
internal fn Interval.has_start_of(self, other: Interval) -> Bool {
  not other.starts_before(self) and not @ends_before_start_of(other)
}

// Whether some number is above all of this interval, and below all of the other.
internal fn Interval.leaves_gap_before(self, other: Interval) -> Bool {
  compare_ends(@upper, -1, other.lower, 1) < 0
}

// An end lies just outside its value if it includes it, and otherwise just inside.
fn compare_ends(left: Bound?, left_inward: Int, right: Bound?, right_inward: Int) -> Int {
  ours = left else return if right is none { right_inward - left_inward } else { -left_inward }
  theirs = right else return right_inward
  order = ours.value.compare(theirs.value)
  if order != 0 { order } else { ours.side(left_inward) - theirs.side(right_inward) }
}

fn Bound.side(self, inward: Int) -> Int {
  if @is_included { -inward } else { inward }
}

// `inward` is 1 for a lower bound, and -1 for an upper one.
fn lets_in(end: Bound?, number: Rational, inward: Int) -> Bool {
  bound = end else return true
  order = number.compare(bound.value)
  order == inward or (order == 0 and bound.is_included)
}

fn next_whole(number: Rational) -> Rational { number.floor().add(Rational(1)) }
