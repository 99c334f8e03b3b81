// Rules that mix numbers and categories, and how two of them imply a third.
import ../budget { Budget }
import ./cells { Cell, changes_at }
import ./clauses { Clause }
import ./paid
import ./positions
import ./prices { clause_bytes, resolving_steps, row_bytes }
import ./rows { Row }

// The rule that the clause or one of the rows is met. So a conditional rule has its consequence,
// and the opposite of each of its conditions. The clause lists the sources for all of it.
pub data Disjunction { clause: Clause, rows: List<Row> = [] }

// What it means for a record to satisfy a disjunction.
pub spec fn Disjunction.holds(self, cells: [Cell]) -> Bool {
  @clause.holds(cells) or any row in @rows { row.holds(cells) }
}

pub spec fn Disjunction.mentions(self, field: Int) -> Bool {
  (any option in @clause.options { option.field == field }) or any row in @rows {
    any term in row.terms { term.field == field }
  }
}

// Every record that satisfies the rules satisfies this disjunction.
pub spec fn Disjunction.follows_from(self, rules: [Disjunction]) -> Bool {
  opaque

  every cells: List<Cell> {
    if every rule in rules { rule.holds(cells) } { @holds(cells) }
  }
}

pub spec fn all_follow(implied: [Disjunction], rules: [Disjunction]) -> Bool {
  every each in implied { each.follows_from(rules) }
}

pub fn Disjunction.of_row(row: Row) -> Disjunction {
  claim every cells: List<Cell> { result.holds(cells) == row.holds(cells) }

  Disjunction {
    clause: Clause { options: [], sources: row.sources },
    rows: [Row { ..row, sources: [] }],
  }
}

pub fn Disjunction.accepts(self, cells: [Cell]) -> Bool {
  claim result == @holds(cells)

  @clause.accepts(cells) or @rows.any(row => row.accepts(cells))
}

// Whether the cells meet it in a way that involves no undecided field.
pub fn Disjunction.is_met_without(
  self,
  is_undecided: fn(Size) -> Bool,
  cells: [Cell],
  edit budget: Budget,
) -> Bool {
  budget.spend(2 + @length())
  @clause.options.any(option => not is_undecided(option.field) and option.is_met(cells))
    or @rows.any(row => {
      not row.terms.any(term => is_undecided(term.field))
        and not paid.breaks(row, cells, edit budget)
    })
}

pub fn Disjunction.fields(self) -> List<Size> {
  claim every field: Int {
    @mentions(field) == any own in result { own == field }
  }

  positions.union(@clause.fields(), @rows.flat_map(row => row.fields()))
}

// How many options and terms it has.
pub fn Disjunction.length(self) -> Size { @clause.options.size + @rows.sum(row => row.terms.size) }

// How many 64-bit words its numbers, its sources and its sets of categories take.
pub fn Disjunction.words(self) -> Size { @clause.words() + @rows.sum(row => row.words()) }

// An estimate of its memory.
pub fn Disjunction.bytes(self) -> Int { clause_bytes(@clause) + @rows.sum(row_bytes) }

// Returns a disjunction that the two imply: either a categorical field satisfies both, or something
// else satisfies one. Both have to mention the field.
pub fn Disjunction.resolve(
  self,
  other: Disjunction,
  field: Size,
  edit budget: Budget,
) -> Disjunction {
  claim if succeeds {
    every cells: List<Cell> {
      if @holds(cells) and other.holds(cells) { result.holds(cells) }
    }
  }

  budget.spend(resolving_steps(@clause, other.clause))
  mark = budget.mark_room()
  var resolved = Disjunction { clause: @clause.resolve(other.clause, field) }
  for row in @rows { resolved.allow(row, edit budget) }
  for row in other.rows { resolved.allow(row, edit budget) }
  budget.release_to(mark)
  resolved
}

// Returns a disjunction that the two imply, without this one's row at `at`. If that row is met, so
// is some part of `other`. Where that's one of the rows that clash with it, `field` is cancelled
// between the two.
pub fn Disjunction.cancel(
  self,
  at: Size,
  other: Disjunction,
  field: Size,
  clashes: [Bool],
  edit budget: Budget,
) -> Disjunction {
  claim if succeeds {
    every cells: List<Cell> {
      if @holds(cells) and other.holds(cells) { result.holds(cells) }
    }
  }

  budget.spend(resolving_steps(@clause, other.clause))
  mark = budget.mark_room()
  var cancelled = Disjunction { clause: @clause.either(other.clause) }
  for position, row in @rows {
    invariant every cells: List<Cell> {
      every done in 0..position {
        if done != at and @rows[done].holds(cells) { cancelled.holds(cells) }
      }
    }

    if position != at { cancelled.allow(row, edit budget) }
  }

  ours = @rows[at]
  for position, theirs in other.rows {
    invariant every cells: List<Cell> {
      if other.clause.holds(cells) or (@holds(cells) and not ours.holds(cells)) {
        cancelled.holds(cells)
      }
    }

    invariant every cells: List<Cell> {
      every done in 0..position {
        if ours.holds(cells) and other.rows[done].holds(cells) { cancelled.holds(cells) }
      }
    }

    row = if not clashes[position] {
      copy theirs
    } else if ours.relation == :equal {
      paid.cancel(theirs, ours, field, edit budget)
    } else {
      paid.cancel(ours, theirs, field, edit budget)
    }

    cancelled.allow(row, edit budget)
  }

  budget.release_to(mark)
  cancelled
}

// Turns each equality into the inequality that `cells` are on the wrong side of. Parallel
// equalities would each be kept, where one inequality stands for all those on its side.
pub fn Disjunction.loosened(self, cells: [Cell], edit budget: Budget) -> Disjunction {
  claim if succeeds {
    every other: List<Cell> {
      if @holds(other) { result.holds(other) }
    }
  }

  mark = budget.mark_room()
  var loose = Disjunction { clause: copy @clause }
  for row in @rows {
    if row.relation != :equal {
      loose.allow(row, edit budget)
      continue
    }

    var half = copy row
    half.relation = :at_most
    loose.allow(
      if paid.breaks(half, cells, edit budget) { half } else { row.flipped(:at_most) },
      edit budget,
    )
  }

  budget.release_to(mark)
  loose
}

// Adds another way to satisfy it. Of two rows where one implies the other, only the looser matters.
fn Disjunction.allow(edit self, row: Row, edit budget: Budget) {
  claim if succeeds {
    every cells: List<Cell> {
      @holds(cells) == ((old self).holds(cells) or row.holds(cells))
    }
  }

  budget.spend((10 + @rows.size) * row.words())
  if @rows.any(own => row.implies(own)) { return }
  @rows.retain(own => not own.implies(row))

  // The disjunction that this one is derived from is still held too.
  budget.hold(2 * row_bytes(row))
  @rows.push(row)
}

// Only a change to one of a disjunction's own fields can mend it.
pub proof fn mending_changes_a_field(rule: Disjunction, broken: [Cell], mended: [Cell]) {
  require not rule.holds(broken), rule.holds(mended)

  claim any field: Int { rule.mentions(field) and changes_at(broken, mended, field) }

  if rule.rows.first_where(row => row.holds(mended)) is some(row) {
    rows.mending_changes_a_term(row, broken, mended)
  }
}
