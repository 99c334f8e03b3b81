// Eliminates numeric fields from linear rules: by substitution where there's an equality, and
// otherwise by Fourier-Motzkin, which pairs each upper bound on a field with each lower bound.
import big { Integer }
import ../budget { Budget }
import ../interval { Interval }
import ../rational { Rational }
import ./cells { Cell, Draft }
import ./paid
import ./positions
import ./prices { digits, product_steps, row_bytes, term_bytes }
import ./rows { Row, Term, common_factor, divide_terms }

// A field, and the rows that mentioned it when it was eliminated.
pub data Step { field: Size, rows: List<Row> }

// If nothing is broken, the free fields can be filled by going through the steps in reverse.
pub data Elimination {
  steps: List<Step> = [],
  broken: List<Row> = [],     // Implied rows that have no free field, and that the record breaks.
  remaining: List<Row> = [],  // Implied rows whose only free field is the spared one.
}

// An inequality, as "direction + offset <= 0" once the record's fixed values are put in.
data Limit {
  row: Row,
  offset: Rational,
  history: List<Size>,  // The first limits that were added up to make it.
}

// The limits by their directions, which are their free terms in lowest terms. Of the limits that
// share a direction, only the tightest matters.
type Limits = Map<List<Term>, Limit>

spec fn all_follow(limits: Limits, rules: [Row]) -> Bool {
  every _, limit in limits { limit.row.follows_from(rules) }
}

spec fn are_free(limits: Limits, draft: Draft) -> Bool {
  every direction, _ in limits {
    every term in direction { draft.frees(term.field) }
  }
}

// Pruning by history is right because every sum of limits follows from those that can't be split
// into shorter sums, and each of those adds up at most `pairings + 1` first limits. For each
// such sum there has to be a limit that's as tight, and whose history is within the sum's. So a
// limit may only be dropped for a parallel one that stands in for it in both ways.
spec fn Limit.stands_in_for(self, other: Limit) -> Bool {
  (every first in @history { other.history.has(first) })
    and (other.offset.as_ratio().is_below(@offset.as_ratio())
      or (@offset.as_ratio().equals(other.offset.as_ratio())
        and (@row.relation == :below or other.row.relation != :below)))
}

// The rules imply each of the rows, and the draft's fixed fields break each.
pub spec fn are_evidence(rows: [Row], rules: [Row], draft: Draft) -> Bool {
  every row in rows {
    row.follows_from(rules)
      and not row.holds(draft.cells)
      and every term in row.terms { not draft.frees(term.field) }
  }
}

// Eliminates the free fields other than `spared`, and stops early once a row is broken.
pub fn eliminate(
  rules: [Row],
  draft: Draft,
  edit budget: Budget,
  spared: Size? = none,
) -> Elimination {
  claim if succeeds { are_evidence(result.broken, rules, draft) }
  claim if succeeds {
    every step in result.steps { draft.frees(step.field) }
  }

  // This pays for copying the rules' numbers, and for dividing them by their common factors.
  for rule in rules {
    budget.spend(product_steps(digits(rule.constant)))
    for term in rule.terms { budget.spend(product_steps(digits(term.coefficient))) }
  }

  mark = budget.mark_room()
  var elimination = Elimination {}, limits = Limits()
  rows = substitute_equalities(rules, draft, spared, edit elimination.steps, edit budget)
  for row in take rows {
    invariant all_follow(limits, rules), are_evidence(elimination.broken, rules, draft)

    if not has_free_field(row, draft) {
      if paid.breaks(row, draft.cells, edit budget) { elimination.broken.push(row) }
    } else if row.relation == :equal {
      elimination.remaining.push(row)
    } else {
      add_limit(edit limits, row, [], draft, edit budget)
    }
  }

  var count = 0
  for _, edit limit in limits {
    limit.history = [count]
    count += 1
  }

  var pairings = 0
  while elimination.broken.is_empty()
      and easiest_field(limits, spared, edit budget) is some(field) {
    invariant all_follow(limits, rules), are_evidence(elimination.broken, rules, draft)
    invariant are_free(limits, draft), every step in elimination.steps { draft.frees(step.field) }

    (uppers, lowers) = remove_limits_on(edit limits, field)
    budget.hold(
      -uppers.sum(limit => limit_bytes(limit.row, draft))
        - lowers.sum(limit => limit_bytes(limit.row, draft))
    )
    if not uppers.is_empty() and not lowers.is_empty() { pairings += 1 }
    for upper in uppers {
      for lower in lowers {
        // By Chernikov's rule, a sum of more limits than this follows from the shorter sums.
        history = positions.union(upper.history, lower.history)
        budget.spend(1 + history.size)
        if history.size > pairings + 1 { continue }

        row = paid.cancel(upper.row, lower.row, field, edit budget)
        if has_free_field(row, draft) {
          add_limit(edit limits, row, history, draft, edit budget)
        } else if paid.breaks(row, draft.cells, edit budget) {
          budget.hold(row_bytes(row))
          elimination.broken.push(row)
        }
      }
    }

    elimination.steps.push(Step { field, rows: (uppers + lowers).map(limit => limit.row) })
  }

  for _, limit in limits { elimination.remaining.push(limit.row) }
  budget.release_to(mark)
  elimination
}

// Returns the numbers for a free field that let the others be filled. There have to be some.
pub fn admissible(rules: [Row], draft: Draft, field: Size, edit budget: Budget) -> Interval {
  elimination = eliminate(rules, draft, edit budget, spared: field)
  if not elimination.broken.is_empty() { panic("the draft can be completed") }
  Step { field, rows: elimination.remaining }.interval(draft.cells, edit budget)
}

// Returns the numbers that the step's field may take, with every other field as it is in `cells`.
pub fn Step.interval(self, cells: [Cell], edit budget: Budget) -> Interval {
  var interval = Interval {}
  for row in @rows { paid.narrow(edit interval, row, @field, cells, edit budget) }
  interval
}

// Uses each equality to eliminate a field, and returns the rows that are left. Taking the shortest
// first keeps the others short.
fn substitute_equalities(
  rules: [Row],
  draft: Draft,
  spared: Size?,
  edit steps: List<Step>,
  edit budget: Budget,
) -> List<Row> {
  claim if succeeds {
    every row in result { row.follows_from(rules) }
  }

  claim if every step in old steps { draft.frees(step.field) } {
    every step in steps { draft.frees(step.field) }
  }

  var rows = copy rules
  loop {
    invariant every row in rows { row.follows_from(rules) }

    budget.spend(rows.size)
    (at, field) = next_pivot(rows, draft, spared, edit budget) else return rows
    equality = rows.swap_remove(at)
    for edit row in rows {
      if row.coefficient(field) is none { continue }
      before = row_bytes(row)
      row = paid.cancel(row, equality, field, edit budget)
      budget.hold(row_bytes(row) - before)
    }

    steps.push(Step { field, rows: [equality] })
  }
}

// Returns the position of the shortest equality that has a field to eliminate, and that field.
fn next_pivot(rows: [Row], draft: Draft, spared: Size?, edit budget: Budget) -> (Size, Size)? {
  claim if succeeds and result is some((_, field)) { draft.frees(field) }

  var pivot: (Size, Size)? = none
  for at, row in rows {
    if row.relation != :equal { continue }
    if pivot is some((best, _)) and rows[best].terms.size <= row.terms.size { continue }
    budget.spend(row.terms.size / 4)
    if row.terms.first_where(term => draft.is_free[term.field] and term.field != spared)
        is some(term) {
      pivot = (at, term.field)
    }
  }

  pivot
}

// Returns the field whose elimination adds the fewest limits.
fn easiest_field(limits: Limits, spared: Size?, edit budget: Budget) -> Size? {
  claim if succeeds and result is some(field) {
    any direction, _ in limits {
      any term in direction { term.field == field }
    }
  }

  var counts = Map<Size, (Int, Int)>()
  for direction, _ in limits {
    budget.spend(4 + direction.size)  // This also pays for `remove_limits_on` to go through them.
    for term in direction {
      if term.field == spared { continue }
      edit count = counts.get_or_insert(term.field, (0, 0))
      if term.coefficient.negative { count.0 += 1 } else { count.1 += 1 }
    }
  }

  counts.entry_list().min_by(entry => (entry.value.0 - 1) * (entry.value.1 - 1))?.key
}

// Removes the upper and the lower limits on a field, and returns them in that order.
fn remove_limits_on(edit limits: Limits, field: Size) -> (List<Limit>, List<Limit>) {
  claim every rules: List<Row> {
    if all_follow(old limits, rules) {
      all_follow(limits, rules)
        and every limit in result.0 + result.1 { limit.row.follows_from(rules) }
    }
  }

  claim every direction, _ in limits { (old limits).has(direction) }

  var uppers = List<Limit>(), lowers = List<Limit>()
  for _, limit in limits {
    coefficient = limit.row.coefficient(field) else continue
    if coefficient.negative { lowers.push(limit) } else { uppers.push(limit) }
  }

  limits.retain((_, limit) => limit.row.coefficient(field) is none)
  (uppers, lowers)
}

fn add_limit(
  edit limits: Limits,
  take row: Row,
  take history: List<Size>,
  draft: Draft,
  edit budget: Budget,
) {
  claim every rules: List<Row> {
    if all_follow(old limits, rules) and (old row).follows_from(rules) { all_follow(limits, rules) }
  }

  claim if are_free(old limits, draft) { are_free(limits, draft) }

  free_terms = row.terms.filter(term => draft.is_free[term.field])
  factor = common_factor(free_terms, Integer.from_int(0))
  direction = divide_terms(free_terms, factor)
  fixed = paid.partial_total(row, draft.cells, field => not draft.is_free[field], edit budget)
  keep_limit(
    edit limits,
    direction,
    Limit { row, offset: fixed.div_integer(factor), history },
    draft,
    edit budget,
  )
}

// Stores the limit, or merges it with a parallel one.
fn keep_limit(
  edit limits: Limits,
  take direction: List<Term>,
  take limit: Limit,
  draft: Draft,
  edit budget: Budget,
) {
  claim if succeeds {
    limits.get(old direction) is some(kept) and kept.stands_in_for(old limit)
  }

  claim if succeeds {
    every each, before in old limits {
      limits.get(each) is some(kept) and kept.stands_in_for(before)
    }
  }

  if edit limits.get(direction) is some(rival) {
    shared = positions.intersection(limit.history, rival.history)
    if limit.is_tighter_than(rival) {
      budget.hold(row_bytes(limit.row) - row_bytes(rival.row))
      rival = limit
    }

    rival.history = shared
  } else {
    budget.hold(row_bytes(limit.row) + limit_bytes(limit.row, draft))
    limits[direction] = limit
  }
}

// On a tie it prefers the shorter row, which blames fewer fields.
fn Limit.is_tighter_than(self, other: Limit) -> Bool {
  order = @offset.compare(other.offset)
  if order != 0 { return order > 0 }
  if (@row.relation == :below) != (other.row.relation == :below) { return @row.relation == :below }
  @row.terms.size < other.row.terms.size
}

pub fn has_free_field(row: Row, draft: Draft) -> Bool {
  row.terms.any(term => draft.is_free[term.field])
}

// What a limit takes besides its row, which stays in a step once the limit is removed.
fn limit_bytes(row: Row, draft: Draft) -> Int {
  400 + row.terms.sum(term => if draft.is_free[term.field] { term_bytes(term) } else { 0 })
}
