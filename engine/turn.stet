// One field's turn to be filled: the values that its rules leave it, given the fields before it.
// If they leave none, eliminating the field from just those rules says what was wrong before.
import bitset { BitSet }
import ../budget { Budget }
import ../interval { Interval }
import ../ranges { Ranges }
import ./categorical
import ./cells { Cell }
import ./disjunctions { Disjunction, all_follow }
import ./paid
import ./rows { Row }

// The rules are those that only this field can still meet.
pub data Turn { field: Size, rules: List<Disjunction> }

// Looks at the rules at the chosen positions. Each has to mention the field, or be met without it.
pub fn Turn.new(
  field: Size,
  rules: [Disjunction],
  chosen: [Size],
  cells: [Cell],
  edit budget: Budget,
) -> Turn {
  claim if succeeds { result.field == field }
  claim if succeeds {
    every given: List<Disjunction> {
      if all_follow(rules, given) { all_follow(result.rules, given) }
    }
  }

  var unmet = List<Disjunction>()
  for at in chosen {
    if rules[at].is_met_without(other => other == field, cells, edit budget) { continue }
    budget.spend(10 + rules[at].words())
    unmet.push(rules[at])
  }

  Turn { field, rules: unmet }
}

// Returns the categories that are left for a categorical field.
pub fn Turn.categories(self, category_count: Size, edit budget: Budget) -> BitSet {
  claim if succeeds {
    every category: Int {
      if result.has(category) { category < category_count }
    }
  }

  budget.spend(10 + category_count / 64)
  var allowed = BitSet.new().complement(category_count)
  for rule in @rules { allowed.retain_all(@option_of(rule)) }
  allowed
}

// Returns the numbers that are left for a numeric field, apart from the unwanted ones.
pub fn Turn.numbers(self, unwanted: [Interval], cells: [Cell], edit budget: Budget) -> Ranges {
  gaps = @rules.flat_map(rule => @ranges_of(rule, cells, edit budget).gaps())
  Ranges.of(paid.joined(gaps + unwanted, edit budget).gaps())
}

// Returns an implied rule without the field, which the cells break. No category may be left.
pub fn Turn.without_category(self, edit budget: Budget) -> Disjunction {
  claim if succeeds {
    every given: List<Disjunction> {
      if all_follow(@rules, given) { result.follows_from(given) }
    }
  }

  var implied = copy (@rules.min_by(rule => @option_of(rule).count()) else panic("it has rules"))
  while implied.clause.categories(@field)?.first_from(0) is some(category) {
    budget.spend(@rules.sum(rule => 1 + rule.clause.options.size))
    other = @shortest(at => not @option_of(@rules[at]).has(category))
      else panic("some rule excludes each category")
    implied = implied.resolve(@rules[other], @field, edit budget)
  }

  implied
}

// Returns an implied rule without the field, which the cells break. No number may be left.
// It starts from a rule that bounds the field from below, and works upward: whichever of its rows
// lets in the lowest numbers is cancelled against a rule that excludes those.
pub fn Turn.without_number(self, cells: [Cell], edit budget: Budget) -> Disjunction {
  claim if succeeds {
    every given: List<Disjunction> {
      if all_follow(@rules, given) { result.follows_from(given) }
    }
  }

  allowed = @rules.map(rule => @ranges_of(rule, cells, edit budget))
  var implied = copy @rules[@starting_rule(allowed)]
  while @lowest_row(implied, cells, edit budget) is some((at, lowest)) {
    for ranges in allowed {
      paid.pay_to_compare(ranges.intervals + [copy lowest], edit budget)
    }

    // A rule that excludes all the higher numbers too adds no row with the field.
    other = @shortest(each => allowed[each].intervals.all(own => own.ends_before_start_of(lowest)))
      else @shortest(each => not allowed[each].intervals.any(own => own.has_start_of(lowest)))
      else panic("some rule excludes each number")

    is_point = implied.rows[at].relation == :equal
    clashes = @rules[other].rows.map(row => {
      @interval_of(row, cells, edit budget) is some(own)
        and (is_point or not lowest.starts_before(own))
    })

    implied = implied.cancel(at, @rules[other], @field, clashes, edit budget)
  }

  implied
}

// An equality is best, since substituting it loses nothing. Otherwise it's the highest lower bound.
fn Turn.starting_rule(self, allowed: [Ranges]) -> Size {
  if @shortest(at => @is_equality(@rules[at])) is some(at) { return at }

  var highest: Size = 0
  for at, ranges in allowed {
    if allowed[highest].intervals[0].starts_before(ranges.intervals[0]) { highest = at }
  }

  highest
}

fn Turn.is_equality(self, rule: Disjunction) -> Bool {
  rule.rows.count(row => row.coefficient(@field) is not none) == 1
    and rule.rows.any(row => row.relation == :equal and row.coefficient(@field) is not none)
}

// Of the rules that will do, returns the position of the shortest, which blames the fewest fields.
fn Turn.shortest(self, will_do: fn(Size) -> Bool) -> Size? {
  var best: Size? = none
  for at, rule in @rules {
    if will_do(at) and not (best is some(other) and @rules[other].length() <= rule.length()) {
      best = at
    }
  }

  best
}

// Returns the position of the row that lets in the lowest numbers, and its interval.
fn Turn.lowest_row(
  self,
  rule: Disjunction,
  cells: [Cell],
  edit budget: Budget,
) -> (Size, Interval)? {
  var lowest: (Size, Interval)? = none
  for at, row in rule.rows {
    interval = @interval_of(row, cells, edit budget) else continue
    if lowest is some((_, best)) and not interval.starts_before(best) { continue }
    lowest = (at, interval)
  }

  lowest
}

fn Turn.option_of(self, rule: Disjunction) -> read BitSet {
  from rule

  rule.clause.categories(@field) else panic("a turn's rules mention its field")
}

fn Turn.ranges_of(self, rule: Disjunction, cells: [Cell], edit budget: Budget) -> Ranges {
  paid.joined(rule.rows.filter_map(row => @interval_of(row, cells, edit budget)), edit budget)
}

// Returns none if the row doesn't mention the field.
fn Turn.interval_of(self, row: Row, cells: [Cell], edit budget: Budget) -> Interval? {
  paid.interval_of(row, @field, cells, edit budget)
}
