// A whole set of rules, and how to fill a record's free fields so that it satisfies them.
import bitset { BitSet }
import ../budget { Budget }
import ../interval { Interval }
import ../ranges { Ranges }
import ./categorical
import ./cells { Cell, Draft, all_fit, changes_at, number_at }
import ./clauses { Clause }
import ./disjunctions { Disjunction }
import ./mixed
import ./numeric
import ./paid
import ./positions
import ./precision { Precision }
import ./rows { Row, mending_changes_a_term }

pub data Model {
  category_counts: List<Size>,  // For each field, and 0 for a numeric one.
  rows: List<Row>,
  clauses: List<Clause>,
  disjunctions: List<Disjunction> = [],
}

// Rules that free fields link, by their positions in the model's lists. No block affects another.
data Block { rows: List<Size> = [], clauses: List<Size> = [], disjunctions: List<Size> = [] }

// An implied rule that a record breaks. Every repair has to change one of its fields, so if it has
// none, its sources contradict each other.
pub data Conflict { fields: List<Size>, sources: List<Size> }

// There's at least one conflict, and none of their fields is free.
pub type Completion = filled(List<Cell>) | blocked(List<Conflict>)

// What it means for a record to satisfy every rule.
pub spec fn Model.holds(self, cells: [Cell]) -> Bool {
  (every row in @rows { row.holds(cells) })
    and (every clause in @clauses { clause.holds(cells) })
    and every rule in @disjunctions { rule.holds(cells) }
}

// Each field has a cell of its own kind.
pub spec fn Model.fits(self, cells: [Cell]) -> Bool { all_fit(cells, @category_counts) }

// Both are records of these fields, and the other satisfies the rules.
pub spec fn Model.can_repair(self, cells: [Cell], other: [Cell]) -> Bool {
  @fits(cells) and @fits(other) and @holds(other)
}

// Every record that satisfies the rules differs from `cells` in one of these fields.
pub spec fn Model.needs_change(self, cells: [Cell], fields: [Size]) -> Bool {
  opaque

  every other: List<Cell> {
    if @holds(other) {
      any field in fields { changes_at(cells, other, field) }
    }
  }
}

pub spec fn Model.implies(self, rules: [Disjunction]) -> Bool {
  every cells: List<Cell> {
    if @holds(cells) {
      every rule in rules { rule.holds(cells) }
    }
  }
}

pub spec fn Model.are_conflicts(self, draft: Draft, conflicts: [Conflict]) -> Bool {
  every conflict in conflicts {
    @needs_change(draft.cells, conflict.fields)
      and every field in conflict.fields { not draft.frees(field) }
  }
}

// The cells differ from the draft only in its free fields, and those keep their kinds.
pub spec fn Model.is_filling(self, cells: [Cell], draft: Draft) -> Bool {
  draft.is_filled_by(cells, @category_counts)
}

pub fn Model.accepts(self, cells: [Cell]) -> Bool {
  claim result == @holds(cells)

  @rows.all(row => row.accepts(cells))
    and @clauses.all(clause => clause.accepts(cells))
    and @disjunctions.all(rule => rule.accepts(cells))
}

// Gives each free field an admissible value near its present one, or says why that can't be done.
// Each number is rounded to its places in its turn, if the fields filled before it allow that.
pub fn Model.complete(
  self,
  draft: Draft,
  edit budget: Budget,
  precision: Precision = Precision {},
) -> Completion {
  claim if succeeds and result is :filled(cells) { @holds(cells) and @is_filling(cells, draft) }

  claim if succeeds and result is :blocked(conflicts) { @are_conflicts(draft, conflicts) }
  claim if succeeds and result is :blocked(_) {
    every cells: List<Cell> { not (draft.allows(cells) and @holds(cells)) }
  }

  var cells = copy draft.cells, conflicts = List<Conflict>()
  budget.spend(cells.size)

  // A field that may be any number can go without a turn, so it has to start out rounded.
  for field in precision.misfits(cells, draft.is_free) {
    rounded = paid.rounded(
      Ranges.of([Interval {}]),
      number_at(cells, field),
      precision.places[field],
      edit budget,
    )
    cells[field] = :number(rounded else panic("no number is ruled out"))
  }

  for block in @blocks(draft, edit budget) {
    invariant @is_filling(cells, draft), @are_conflicts(draft, conflicts)

    // A full elimination has to pick its own order, or its rows multiply.
    conflicts.append(
      if not block.disjunctions.is_empty() or @has_early_field(block, precision) {
        @fill_mixed(block, draft, precision, edit cells, edit budget)
      } else if not block.rows.is_empty() {
        @fill_numbers(block.rows, draft, precision, edit cells, edit budget)
      } else {
        @fill_categories(block, draft, edit cells, edit budget)
      }
    )
  }

  if not conflicts.is_empty() { return :blocked(conflicts) }
  if not @accepts(cells) {
    panic("elimination leaves only values that satisfy the rules")
  }

  :filled(cells)
}

// Returns the numbers for a free field that let the others be filled. There have to be some.
pub fn Model.admissible_numbers(self, draft: Draft, field: Size, edit budget: Budget) -> Ranges {
  block = @block_of(field, draft, edit budget)
  if block.disjunctions.is_empty() {
    return Ranges.of([
      numeric.admissible(block.rows.map(at => @rows[at]), draft, field, edit budget),
    ])
  }

  rules = @as_disjunctions(block, draft, edit budget)
  mixed.admissible_numbers(rules, draft, @category_counts, field, edit budget)
}

// Returns the categories for a free field that let the others be filled. There have to be some.
pub fn Model.admissible_categories(self, draft: Draft, field: Size, edit budget: Budget) -> BitSet {
  block = @block_of(field, draft, edit budget)
  if block.disjunctions.is_empty() {
    clauses = @clauses_in(block.clauses, edit budget)
    found = categorical.admissible(clauses, draft, @category_counts, field, edit budget)
    if found is some(categories) { return categories }
  }

  rules = @as_disjunctions(block, draft, edit budget)
  mixed.admissible_categories(rules, draft, @category_counts, field, edit budget)
}

// It leaves out the disjunctions that the fixed fields meet, so that those link nothing.
fn Model.blocks(self, draft: Draft, edit budget: Budget) -> List<Block> {
  var fields = @rows.map(row => row.fields()), unmet = List<Size>()
  for clause in @clauses { fields.push(clause.fields()) }
  for at, rule in @disjunctions {
    if rule.is_met_without(field => draft.is_free[field], draft.cells, edit budget) { continue }
    unmet.push(at)
    fields.push(rule.fields())
  }

  budget.spend(fields.sum(of_rule => 10 * (1 + of_rule.size)))
  for edit of_rule in fields { of_rule.retain(field => draft.is_free[field]) }

  // A group is in rising order, so its rows come first.
  var blocks = List<Block>()
  for group in take positions.linked_groups(fields) {
    var block = Block { rows: group }
    for at in block.rows.split_off(block.rows.partition_point(each => each < @rows.size)) {
      if at < @rows.size + @clauses.size {
        block.clauses.push(at - @rows.size)
      } else {
        block.disjunctions.push(unmet[at - @rows.size - @clauses.size])
      }
    }

    blocks.push(block)
  }

  blocks
}

fn Model.has_early_field(self, block: Block, precision: Precision) -> Bool {
  not precision.early.is_empty()
    and block.rows.any(at => @rows[at].terms.any(term => precision.early.has(term.field)))
}

// It's empty if no block mentions the free field.
fn Model.block_of(self, field: Size, draft: Draft, edit budget: Budget) -> Block {
  @blocks(draft, edit budget).first_where(block => {
    block.rows.any(at => @rows[at].fields().has(field))
      or block.clauses.any(at => @clauses[at].fields().has(field))
      or block.disjunctions.any(at => @disjunctions[at].fields().has(field))
  }) else Block {}
}

// Returns all the rules in one form.
pub fn Model.all_rules(self, cells: [Cell], edit budget: Budget) -> List<Disjunction> {
  claim if succeeds { @implies(result) }

  whole = Block {
    rows: List.filled_by(@rows.size, at => at),
    clauses: List.filled_by(@clauses.size, at => at),
    disjunctions: List.filled_by(@disjunctions.size, at => at),
  }

  @as_disjunctions(whole, Draft { cells, is_free: List.filled(cells.size, true) }, edit budget)
}

// Returns all of a block's rules in one form, apart from the clauses that the fixed fields meet.
fn Model.as_disjunctions(
  self,
  block: Block,
  draft: Draft,
  edit budget: Budget,
) -> List<Disjunction> {
  claim if succeeds { @implies(result) }

  budget.spend(
    block.rows.sum(at => @rows[at].words())
      + block.disjunctions.sum(at => @disjunctions[at].words())
  )
  clauses = @clauses_in(block.clauses, edit budget)
    .filter(clause => not categorical.is_met_by_fixed_field(clause, draft))
  block.rows.map(at => Disjunction.of_row(@rows[at]))
    + clauses.map(clause => Disjunction { clause })
    + block.disjunctions.map(at => @disjunctions[at])
}

// A clause has a bit for each category of its fields, so it can be far longer than the user's rule.
fn Model.clauses_in(self, block: [Size], edit budget: Budget) -> List<Clause> {
  budget.spend(block.sum(at => @clauses[at].words()))
  block.map(at => @clauses[at])
}

// Fills the block's free fields in `cells`, or else returns its conflicts.
fn Model.fill_numbers(
  self,
  block: [Size],
  draft: Draft,
  precision: Precision,
  edit cells: List<Cell>,
  edit budget: Budget,
) -> List<Conflict> {
  claim if succeeds { @are_conflicts(draft, result) }
  claim if succeeds and @is_filling(old cells, draft) { @is_filling(cells, draft) }

  rules = block.map(at => @rows[at])
  elimination = numeric.eliminate(rules, draft, edit budget)
  if not elimination.broken.is_empty() {
    prove every row in elimination.broken { @needs_change(draft.cells, row.fields()) } by {
      row_is_conflict(self, rules, row, draft.cells)
    }

    return elimination.broken.map(row => Conflict { fields: row.fields(), sources: row.sources })
  }

  for step in reverse elimination.steps {
    interval = step.interval(cells, edit budget)
    var number = interval.nearest(number_at(draft.cells, step.field))
      else panic("elimination leaves each field a number")
    if precision.places.get(step.field) is some(places) and not number.fits(places) {
      number = paid.rounded(Ranges.of([interval]), number, places, edit budget) else number
    }

    cells[step.field] = :number(number)
  }

  []
}

// Fills the block's free fields in `cells`, or else returns its conflicts.
fn Model.fill_categories(
  self,
  block: Block,
  draft: Draft,
  edit cells: List<Cell>,
  edit budget: Budget,
) -> List<Conflict> {
  proved require @is_filling(cells, draft)

  claim if succeeds { @are_conflicts(draft, result) and @is_filling(cells, draft) }

  rules = @clauses_in(block.clauses, edit budget)
  elimination = categorical.try_to_eliminate(rules, draft, @category_counts, edit budget)
    else return @fill_mixed(block, draft, Precision {}, edit cells, edit budget)
  if not elimination.broken.is_empty() {
    prove every clause in elimination.broken { @needs_change(draft.cells, clause.fields()) } by {
      clause_is_conflict(self, rules, clause, draft.cells)
    }

    return elimination.broken.map(clause => Conflict {
      fields: clause.fields(),
      sources: clause.sources,
    })
  }

  for step in reverse elimination.steps {
    allowed = step.categories(cells, @category_counts[step.field])
    if cells[step.field] is :category(present) and allowed.has(present) { continue }
    cells[step.field] =
      :category(allowed.first_from(0) else panic("elimination leaves each field a category"))
  }

  []
}

// Fills the block's free fields in `cells`, or else returns a conflict.
fn Model.fill_mixed(
  self,
  block: Block,
  draft: Draft,
  precision: Precision,
  edit cells: List<Cell>,
  edit budget: Budget,
) -> List<Conflict> {
  proved require @is_filling(cells, draft)

  claim if succeeds { @are_conflicts(draft, result) and @is_filling(cells, draft) }

  rules = @as_disjunctions(block, draft, edit budget)
  broken =
    mixed.fill(rules, draft, @category_counts, edit cells, edit budget, precision) else return []
  fields = broken.fields()
  proof disjunction_is_conflict(self, rules, broken, fields, draft.cells)
  [Conflict { fields, sources: broken.clause.sources }]
}

proof fn row_is_conflict(model: Model, rules: [Row], row: Row, cells: [Cell]) {
  require every rule in rules {
    any own in model.rows { identical(own, rule) }
  }

  require row.follows_from(rules), not row.holds(cells)

  claim model.needs_change(cells, row.fields())

  prove every other: List<Cell> {
    if model.holds(other) {
      any field in row.fields() { changes_at(cells, other, field) }
    }
  } by {
    mending_changes_a_term(row, cells, other)
  }
}

proof fn clause_is_conflict(model: Model, rules: [Clause], clause: Clause, cells: [Cell]) {
  require every rule in rules {
    any own in model.clauses { identical(own, rule) }
  }

  require clause.follows_from(rules), not clause.holds(cells)

  claim model.needs_change(cells, clause.fields())
}

proof fn disjunction_is_conflict(
  model: Model,
  rules: [Disjunction],
  broken: Disjunction,
  fields: [Size],
  cells: [Cell],
) {
  require model.implies(rules), broken.follows_from(rules), not broken.holds(cells)
  require every field: Int {
    if broken.mentions(field) {
      any own in fields { own == field }
    }
  }

  claim model.needs_change(cells, fields)

  prove every other: List<Cell> {
    if model.holds(other) {
      any field in fields { changes_at(cells, other, field) }
    }
  } by {
    disjunctions.mending_changes_a_field(broken, cells, other)
  }
}
