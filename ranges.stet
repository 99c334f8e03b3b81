// Sets of numbers that may have gaps.
import ./interval { Bound, Interval }
import ./rational { Places, Rational }

// The intervals are in rising order. None is empty, and some number lies between any two.
pub type Ranges { pub readonly intervals: List<Interval> }

pub Ranges is Equal

pub Ranges is Shown {
  fn text(self) -> Text { @intervals.map(interval => "{interval}").join(" or ") }
}

// Returns the numbers that are in any of the intervals.
internal fn Ranges.of(take intervals: List<Interval>) -> Ranges {
  intervals.retain(interval => not interval.is_empty())
  intervals.sort_with((a, b) => a.starts_before(b))

  var joined = List<Interval>()
  for interval in take intervals {
    if joined.last() is some(last) and not last.leaves_gap_before(interval) {
      if last.ends_before(interval) { joined[joined.size - 1].upper = interval.upper }
    } else {
      joined.push(interval)
    }
  }

  Ranges { intervals: joined }
}

pub fn Ranges.has(self, number: Rational) -> Bool {
  @intervals.any(interval => interval.has(number))
}

// Takes each interval's nearest member, and returns the nearest of those, or the lower on a tie.
// Returns none if there are no intervals.
pub fn Ranges.nearest(self, target: Rational) -> Rational? {
  claim if result is some(number) { @has(number) }

  var best: Rational? = none
  for interval in @intervals {
    number = interval.nearest(target) else panic("no interval is empty")
    if best is some(lower) and lower.distance(target).compare(number.distance(target)) <= 0 {
      break
    }

    best = number
  }

  best
}

// Returns the member with those places that's nearest to `number`, if any member has them. A tie
// goes up from a positive number, and down from a negative one.
internal fn Ranges.rounded(self, number: Rational, places: Places) -> Rational? {
  claim if result is some(member) { @has(member) }

  var best: Rational? = none
  for interval in @intervals {
    member = interval.rounded(number, places) else continue
    if best is some(lower) {
      order = lower.distance(number).compare(member.distance(number))
      if order < 0 or (order == 0 and number.numerator.negative) { break }
    }

    best = member
  }

  best
}

// Whether some interval has an end that's less than `distance` from the target.
internal fn Ranges.has_end_within(self, distance: Rational, target: Rational) -> Bool {
  @intervals.any(interval => [interval.lower, interval.upper].any(end => {
    end is some(bound) and bound.value.distance(target).compare(distance) < 0
  }))
}

// Returns the intervals that hold all the other numbers.
internal fn Ranges.gaps(self) -> List<Interval> {
  var gaps = List<Interval>(), lower: Bound? = none
  for interval in @intervals {
    if interval.lower is some(end) { gaps.push(Interval { lower, upper: other_side(end) }) }
    lower = other_side(interval.upper else return gaps)
  }

  gaps.push(Interval { lower })
  gaps
}

fn other_side(end: Bound) -> Bound { Bound { value: end.value, is_included: not end.is_included } }
