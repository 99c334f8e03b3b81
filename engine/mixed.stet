// Fills free fields under rules that mix numbers and categories. Eliminating fields from those in
// full would multiply out every combination of their cases, so it's done only where it's needed.
// The fields are filled in turn. When one has no value left, it's eliminated from just the rules in
// its way. That gives an implied rule about earlier fields, and the last of them is filled again.
// If the implied rule has no free field, the draft can't be completed.
import bitset { BitSet }
import ../budget { Budget }
import ./cells { Cell, Draft, number_at }
import ./disjunctions { Disjunction, all_follow }
import ./numeric
import ./positions
import ./turn { Turn }

// A free field's place in the order of filling.
data Level {
  field: Size,
  rules: List<Size> = [],         // The rules whose last free field it is.
  dependents: Set<Size> = Set(),  // The later levels whose rules mention it.
}

type Solver {
  draft: read Draft,
  category_counts: [Size],
  given: [Disjunction],
  rules: List<Disjunction> = [],  // The given ones, and then those that they were found to imply.
  levels: List<Level>,
  level_of: Map<Size, Size>,  // For each of the rules' free fields.
  stale: BitSet,              // The levels whose rules or earlier fields changed since their turn.
}
  claim all_follow(@rules, @given)
  claim every level in @levels { @draft.frees(level.field) }

// Fills the rules' free fields in `cells`. If that can't be done, it returns an implied rule that
// has no free field, and that the draft breaks.
pub fn fill(
  rules: [Disjunction],
  draft: Draft,
  category_counts: [Size],
  edit cells: List<Cell>,
  edit budget: Budget,
) -> Disjunction? {
  claim if succeeds and result is some(broken) { broken.follows_from(rules) }

  if rules.first_where(rule => free_fields(rule, draft).is_empty() and not rule.accepts(cells))
      is some(broken) {
    return broken
  }

  room = budget.bytes_left
  var solver = Solver(rules, draft, category_counts, edit budget)
  broken = solver.fill_from(0, edit cells, edit budget)
  budget.bytes_left = room
  broken
}

fn Solver.new(
  given: [Disjunction],
  draft: Draft,
  category_counts: [Size],
  edit budget: Budget,
) -> Solver {
  order = filling_order(given.map(rule => free_fields(rule, draft)), category_counts, edit budget)
  var solver = Solver {
    draft,
    category_counts,
    given,
    levels: order.map(field => Level { field }),
    level_of: Map.of_pairs(List.filled_by(order.size, at => (order[at], Size(at)))),
    stale: BitSet.new().complement(order.size),
  }

  for rule in given { _ = solver.add(rule, edit budget) }
  solver
}

// Numbers come before categories. Within each kind it's the reverse of an elimination that always
// takes the field with the least to do with others, which keeps the implied rules short.
fn filling_order(
  take links: List<List<Size>>,
  category_counts: [Size],
  edit budget: Budget,
) -> List<Size> {
  var order = List<Size>()
  loop {
    var reach = Map<Size, Int>()
    for fields in links {
      budget.spend(2 + 2 * fields.size)
      for field in fields { reach.get_or_insert(field, 0) += fields.size }
    }

    field = reach.entry_list().min_by(entry => (category_counts[entry.key] == 0, entry.value))?.key
      else return order.reversed()
    linked = positions.union(links.filter(fields => fields.has(field)).join([]), [])
    links.retain(fields => not fields.has(field))
    links.push(linked.filter(other => other != field))
    order.push(field)
  }
}

// Gives a rule to the level of its last free field, and returns that level, if it has one.
fn Solver.add(edit self, rule: Disjunction, edit budget: Budget) -> Size? {
  budget.spend(40 + 4 * rule.length() + rule.words())
  levels = free_fields(rule, @draft).map(field => @level_of[field])
  last = try levels.max()

  budget.hold(rule.bytes() + 48 * levels.size)
  for level in levels {
    if level != last { @levels[level].dependents.add(last) }
  }

  @levels[last].rules.push(@rules.size)
  @rules.push(rule)
  @stale.add(last)
  last
}

// Fills the levels from `first` on, and leaves the earlier ones as they are. If that can't be done,
// it returns an implied rule that those and the fixed fields break.
fn Solver.fill_from(
  edit self,
  first: Size,
  edit cells: List<Cell>,
  edit budget: Budget,
) -> Disjunction? {
  while @stale.first_from(first) is some(at) {
    var implied = @take_turn(at, edit cells, edit budget) else continue

    // An equality is kept whole only if it's the one row that can still be met, and so can be
    // substituted.
    if implied.rows.count(row => numeric.has_free_field(row, @draft)) > 1 {
      implied = implied.loosened(cells, edit budget)
    }

    level = @add(implied, edit budget) else return implied
    if level < first { return implied }
  }

  none
}

// Gives a level's field a value, or else returns an implied rule that the fields before it break.
fn Solver.take_turn(
  edit self,
  at: Size,
  edit cells: List<Cell>,
  edit budget: Budget,
) -> Disjunction? {
  turn = @turn(at, cells, edit budget)
  cell = match @draft.cells[turn.field] {
    :number(recorded) => {
      nearest = numeric.nearest(turn.numbers([], cells, edit budget), recorded, edit budget)
      Cell.number(nearest else return turn.without_number(cells, edit budget))
    }
    :category(present) => {
      allowed = turn.categories(@category_counts[turn.field], edit budget)
      first = allowed.first_from(0) else return turn.without_category(edit budget)
      :category(if allowed.has(present) { present } else { first })
    }
  }

  @set(at, cell, edit cells, edit budget)
  none
}

fn Solver.turn(self, at: Size, cells: [Cell], edit budget: Budget) -> Turn {
  Turn(@levels[at].field, @rules, @levels[at].rules, cells, edit budget)
}

fn Solver.set(edit self, at: Size, take cell: Cell, edit cells: List<Cell>, edit budget: Budget) {
  level = @levels[at]
  budget.spend(10 + level.dependents.size)
  @stale.remove(at)
  if cells[level.field] == cell { return }

  cells[level.field] = cell
  for later in level.dependents { @stale.add(later) }
}

fn free_fields(rule: Disjunction, draft: Draft) -> List<Size> {
  rule.fields().filter(field => draft.is_free[field])
}
