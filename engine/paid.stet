// Arithmetic on rows and ranges that pays the budget first, so that no long number is worked on for
// free. Each operation has the name of the one that it pays for, where there is one.
import big { Integer }
import ../budget { Budget }
import ../interval { Bound, Interval }
import ../ranges { Ranges }
import ../rational { Places, Rational }
import ./cells { Cell, number_at }
import ./prices { arithmetic_steps, digits, end_digits, fraction_digits }
import ./rows { Row }

pub fn breaks(row: Row, cells: [Cell], edit budget: Budget) -> Bool {
  _ = partial_total(row, cells, _ => true, edit budget)  // This pays for the test.
  not row.accepts(cells)
}

pub fn cancel(row: Row, other: Row, field: Size, edit budget: Budget) -> Row {
  claim if succeeds {
    every cells: List<Cell> {
      if row.holds(cells) and other.holds(cells) { result.holds(cells) }
    }
  }

  claim if succeeds {
    every rules: List<Row> {
      if row.follows_from(rules) and other.follows_from(rules) { result.follows_from(rules) }
    }
  }

  ours = row.coefficient(field) else panic("the row mentions the field")
  theirs = other.coefficient(field) else panic("the other row mentions the field")
  pay_to_multiply(row, theirs, edit budget)
  pay_to_multiply(other, ours, edit budget)
  row.cancel(other, field)
}

fn pay_to_multiply(row: Row, factor: Integer, edit budget: Budget) {
  budget.spend(row.sources.size + arithmetic_steps(max(digits(row.constant), digits(factor))))
  for term in row.terms {
    budget.spend(arithmetic_steps(max(digits(term.coefficient), digits(factor))))
  }
}

// Adds up the row's constant and its terms for some of the fields.
pub fn partial_total(
  row: Row,
  cells: [Cell],
  counts: fn(Size) -> Bool,
  edit budget: Budget,
) -> Rational {
  var total = Rational.whole(row.constant)
  for term in row.terms {
    if not counts(term.field) { continue }
    number = number_at(cells, term.field)
    top = max(digits(total.numerator), max(digits(number.numerator), digits(term.coefficient)))
    bottom = max(digits(total.denominator), digits(number.denominator))
    budget.spend(arithmetic_steps(top) + arithmetic_steps(bottom))
    total = total.add(number.mul_integer(term.coefficient))
  }

  total
}

// Returns the numbers for a field that satisfy the row, or none if it doesn't mention the field.
pub fn interval_of(row: Row, field: Size, cells: [Cell], edit budget: Budget) -> Interval? {
  budget.spend(arithmetic_steps(max(digits(try row.coefficient(field)), digits(row.constant))))
  var interval = Interval {}
  narrow(edit interval, row, field, cells, edit budget)
  interval
}

// Narrows the interval to the numbers for a field that satisfy a row that mentions it.
pub fn narrow(edit interval: Interval, row: Row, field: Size, cells: [Cell], edit budget: Budget) {
  coefficient = row.coefficient(field) else panic("the row mentions the field")
  rest = partial_total(row, cells, other => other != field, edit budget)
  bound = Bound { value: rest.neg().div_integer(coefficient), is_included: row.relation != :below }
  if row.relation == :equal or coefficient.sign() < 0 { interval.raise_lower(bound) }
  if row.relation == :equal or coefficient.sign() > 0 { interval.reduce_upper(bound) }
}

// Returns the numbers that are in any of the intervals.
pub fn joined(take intervals: List<Interval>, edit budget: Budget) -> Ranges {
  // Each pass of the sort compares each interval about once.
  var unsorted = intervals.size
  while unsorted > 0 {
    pay_to_compare(intervals, edit budget)
    unsorted /= 2
  }

  Ranges.of(intervals)
}

pub fn nearest(ranges: Ranges, target: Rational, edit budget: Budget) -> Rational? {
  pay_to_compare(ranges.intervals, edit budget)
  for _ in ranges.intervals { budget.spend(arithmetic_steps(fraction_digits(target))) }
  ranges.nearest(target)
}

// Returns the member with those places that's nearest to `number`, if any member has them.
pub fn rounded(ranges: Ranges, number: Rational, places: Places, edit budget: Budget) -> Rational? {
  pay_to_compare(ranges.intervals, edit budget)
  for _ in ranges.intervals { budget.spend(arithmetic_steps(fraction_digits(number))) }
  ranges.rounded(number, places)
}

pub fn pay_to_compare(intervals: [Interval], edit budget: Budget) {
  for interval in intervals {
    budget.spend(arithmetic_steps(end_digits(interval.lower) + end_digits(interval.upper)))
  }
}
