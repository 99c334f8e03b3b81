// Fills free fields under rules that mix numbers and categories. Eliminating fields from those in
// full would multiply out every combination of their cases, so it's done only where it's needed.
// The fields are filled in turn. When one has no value left, it's eliminated from just the rules in
// its way. That gives an implied rule about earlier fields, and the last of them is filled again.
// If the implied rule has no free field, the draft can't be completed.
import bitset { BitSet }
import ../budget { Budget }
import ../interval { Bound, Interval }
import ../ranges { Ranges }
import ../rational { Places, Rational }
import ./cells { Cell, Draft, all_fit, number_at }
import ./disjunctions { Disjunction, all_follow }
import ./nearby
import ./numeric
import ./paid
import ./positions
import ./precision { Precision }
import ./rows { Row }
import ./turn { Turn }

// A free field's place in the order of filling.
data Level {
  field: Size,
  rules: List<Size> = [],         // The rules whose last free field it is.
  dependents: Set<Size> = Set(),  // The later levels whose rules mention it.
}

type Solver {
  draft: read Draft,
  category_counts: [Size],
  given: [Disjunction],
  rules: List<Disjunction> = [],  // The given ones, and then those that they were found to imply.
  cells: List<Cell>,
  levels: List<Level>,
  level_of: Map<Size, Size>,  // For each of the rules' free fields.
  stale: BitSet,              // The levels whose rules or earlier fields changed since their turn.
}
  claim all_follow(@rules, @given)
  claim @draft.is_filled_by(@cells, @category_counts)

spec fn Solver.solves(self, given: [Disjunction], draft: Draft, category_counts: [Size]) -> Bool {
  identical(@given, given) and identical(@draft, draft) and @category_counts == category_counts
}

pub spec fn is_fixed(rule: Disjunction, draft: Draft) -> Bool {
  every field: Int { not (rule.mentions(field) and draft.frees(field)) }
}

// Gives each of the rules' free fields an admissible value near the draft's, in `cells`. If that
// can't be done, it returns an implied rule that has no free field, and that the draft breaks.
pub fn fill(
  rules: [Disjunction],
  draft: Draft,
  category_counts: [Size],
  edit cells: List<Cell>,
  edit budget: Budget,
  precision: Precision = Precision {},
) -> Disjunction? {
  proved require draft.is_filled_by(cells, category_counts)

  claim if succeeds { draft.is_filled_by(cells, category_counts) }
  claim if succeeds and result is some(broken) {
    broken.follows_from(rules) and not broken.holds(draft.cells) and is_fixed(broken, draft)
  }

  for rule in rules {
    if free_fields(rule, draft).is_empty() and not rule.accepts(draft.cells) { return rule }
  }

  mark = budget.mark_room()
  var solver =
    Solver(rules, draft, category_counts, replace(edit cells, []), none, edit budget, precision)
  implied = solver.fill_from(0, edit budget)
  if implied is some(broken) {
    if broken.accepts(draft.cells) { panic("the fields before a turn break what it implies") }
  } else {
    for at in 0..solver.levels.size {
      solver.make_nearest(at, edit budget)
      places = precision.places.get(solver.levels[at].field) else continue
      solver.round(at, places, precision.most_tries, edit budget)
    }
  }

  budget.release_to(mark)
  cells = take solver.cells
  implied
}

// Returns the numbers for a free field that let the others be filled. There have to be some.
pub fn admissible_numbers(
  rules: [Disjunction],
  draft: Draft,
  category_counts: [Size],
  field: Size,
  edit budget: Budget,
) -> Ranges {
  var solver = Solver(rules, draft, category_counts, draft.cells, field, edit budget)
  solver.explore(0, Interval {}, edit budget)
}

// Returns the categories for a free field that let the others be filled. There have to be some.
pub fn admissible_categories(
  rules: [Disjunction],
  draft: Draft,
  category_counts: [Size],
  field: Size,
  edit budget: Budget,
) -> BitSet {
  var solver = Solver(rules, draft, category_counts, draft.cells, field, edit budget)
  var found = BitSet.new()
  every_rule: List<Size> = List.filled_by(rules.size, at => at)
  loop {
    turn = solver.turn(0, edit budget)
    var untried = turn.categories(category_counts[turn.field], edit budget)
    untried.remove_all(found)
    category = untried.first_from(0) else return found
    if solver.works(0, :category(category), edit budget) {
      // So does each category that the other fields' values allow as they now are.
      last_turn = Turn(field, rules, every_rule, solver.cells, edit budget)
      found.add_all(last_turn.categories(category_counts[field], edit budget))
    }
  }
}

fn Solver.new(
  given: [Disjunction],
  draft: Draft,
  category_counts: [Size],
  take cells: List<Cell>,
  first: Size?,
  edit budget: Budget,
  precision: Precision = Precision {},
) -> Solver {
  proved require draft.is_filled_by(cells, category_counts)

  claim if succeeds { result.solves(given, draft, category_counts) }

  links = given.map(rule => free_fields(rule, draft).filter(field => field != first))
  var order = filling_order(links, category_counts, precision, edit budget)
  if first is some(field) { order.insert(0, field) }

  var solver = Solver {
    draft,
    category_counts,
    given,
    cells,
    levels: order.map(field => Level { field }),
    level_of: Map.of_pairs(List.filled_by(order.size, at => (order[at], Size(at)))),
    stale: BitSet.new().complement(order.size),
  }

  for rule in given { _ = solver.add(rule, edit budget) }
  solver
}

// Numbers come before categories, in order of priority. Otherwise it's the reverse of an
// elimination that always takes the field with the least to do with others, which keeps the implied
// rules short.
fn filling_order(
  take links: List<List<Size>>,
  category_counts: [Size],
  precision: Precision,
  edit budget: Budget,
) -> List<Size> {
  var order = List<Size>()
  loop {
    var reach = Map<Size, Int>()
    for fields in links {
      budget.spend(2 + 4 * fields.size)
      for field in fields { reach.get_or_insert(field, 0) += fields.size }
    }

    field = reach.entry_list()
        .min_by(
          entry => (category_counts[entry.key] == 0, precision.priority(entry.key), entry.value)
        )?.key
      else return order.reversed()
    linked = positions.union(links.filter(fields => fields.has(field)).join([]), [])
    links.retain(fields => not fields.has(field))
    links.push(linked.filter(other => other != field))
    order.push(field)
  }
}

// Gives a rule to the level of its last free field, and returns that level, if it has one.
fn Solver.add(edit self, rule: Disjunction, edit budget: Budget) -> Size? {
  proved require rule.follows_from(@given)

  claim if succeeds and result is none { is_fixed(rule, @draft) }

  budget.spend(40 + 4 * rule.length() + rule.words())
  levels = free_fields(rule, @draft).map(field => @level_of[field])
  last = try levels.max()

  budget.hold(rule.bytes() + 48 * levels.size)
  for level in levels {
    if level != last { @levels[level].dependents.add(last) }
  }

  @levels[last].rules.push(@rules.size)
  @rules.push(rule)
  @stale.add(last)
  last
}

// Fills the levels from `first` on, and leaves the earlier ones as they are. If that can't be done,
// it returns an implied rule that those and the fixed fields break.
fn Solver.fill_from(edit self, first: Size, edit budget: Budget) -> Disjunction? {
  claim if succeeds and result is some(implied) {
    implied.follows_from(@given) and (first > 0 or is_fixed(implied, @draft))
  }

  while @stale.first_from(first) is some(at) {
    implied = @take_turn(at, edit budget) else continue
    level = @add(implied, edit budget) else return implied
    if level < first { return implied }
  }

  none
}

// Gives a level's field a value, or else returns an implied rule that the fields before it break.
fn Solver.take_turn(edit self, at: Size, edit budget: Budget) -> Disjunction? {
  claim if succeeds and result is some(implied) { implied.follows_from(@given) }

  turn = @turn(at, edit budget)
  cell = match @draft.cells[turn.field] {
    :number(recorded) => {
      nearest = paid.nearest(turn.numbers([], @cells, edit budget), recorded, edit budget)
      Cell.number(
        nearest else return @tidied(turn.without_number(@cells, edit budget), edit budget)
      )
    }
    :category(present) => {
      allowed = turn.categories(@category_counts[turn.field], edit budget)
      first = allowed.first_from(0) else return turn.without_category(edit budget)
      :category(if allowed.has(present) { present } else { first })
    }
  }

  @set(at, cell, edit budget)
  none
}

// Eliminating numbers would multiply a rule's equalities. So one is kept whole only if it's the one
// row that can still be met, and can therefore be substituted.
fn Solver.tidied(self, implied: Disjunction, edit budget: Budget) -> Disjunction {
  claim if succeeds and implied.follows_from(@given) { result.follows_from(@given) }

  if implied.rows.count(row => numeric.has_free_field(row, @draft)) <= 1 { return implied }
  implied.loosened(@cells, edit budget)
}

// The levels have to be filled. A turn knows only the implied rules that have been needed so far,
// and beside a strict bound, the number to suggest depends on just where its range ends.
fn Solver.make_nearest(edit self, at: Size, edit budget: Budget) {
  field = @levels[at].field
  :number(target) = @draft.cells[field] else return
  distance = number_at(@cells, field).distance(target)
  if distance.numerator.is_zero() { return }
  if not @turn(at, edit budget).numbers([], @cells, edit budget).has_end_within(distance, target) {
    return
  }

  // What a range suggests depends only on the numbers up to 1 from its near end. So the answer is
  // at most 1 further away than the present number, and nothing 2 further away can affect it.
  radius = distance.add(Rational(2))
  window = Interval {
    lower: Bound { value: target.sub(radius), is_included: true },
    upper: Bound { value: target.add(radius), is_included: true },
  }

  nearest = paid.nearest(@explore(at, window, edit budget), target, edit budget)
    else panic("the present number is admissible")
  if not @works(at, :number(nearest), edit budget) {
    panic("an admissible number lets the later fields be filled")
  }
}

// The levels have to be filled. Moves a level's number to the nearest one with those places that
// lets the later levels be filled, if there is one. An implied rule excludes each one that fails.
fn Solver.round(edit self, at: Size, places: Places, most_tries: Size?, edit budget: Budget) {
  exact = copy number_at(@cells, @levels[at].field)
  if exact.fits(places) { return }

  var tries: Size = 0
  while tries != most_tries {
    tries += 1
    untried = @turn(at, edit budget).numbers([], @cells, edit budget)
    number = paid.rounded(untried, exact, places, edit budget) else break
    if @works(at, :number(number), edit budget) { return }
  }

  if not @works(at, :number(exact), edit budget) { panic("the exact number worked before") }
}

// Returns numbers for a level that let the later ones be filled, among them all such numbers in the
// window. Each number that it tries either adds an interval, or is excluded by an implied rule.
fn Solver.explore(edit self, at: Size, window: Interval, edit budget: Budget) -> Ranges {
  target = number_at(@draft.cells, @levels[at].field)
  outside = Ranges.of([window]).gaps()
  var found = Ranges.of([])
  loop {
    untried =
      @turn(at, edit budget).numbers(copy found.intervals + copy outside, @cells, edit budget)
    number = paid.nearest(untried, target, edit budget) else return found
    if @works(at, :number(number), edit budget) {
      found = paid.joined(found.intervals + [@interval_around(at, edit budget)], edit budget)
    }
  }
}

// Gives a level's field this value, and returns whether the later ones could then be filled.
fn Solver.works(edit self, at: Size, take cell: Cell, edit budget: Budget) -> Bool {
  proved require @can_hold(at, cell)

  @set(at, cell, edit budget)
  @fill_from(at + 1, edit budget) is none
}

// The cells satisfy the rules. Returns an interval around a level's number, all through which the
// later numbers can move so that each rule stays met in the same way.
fn Solver.interval_around(self, at: Size, edit budget: Budget) -> Interval {
  var rows = List<Row>()
  for rule in @given {
    if rule.is_met_without(field => @is_number_from(at, field), @cells, edit budget) { continue }
    rows.push(
      rule.rows.first_where(row => not paid.breaks(row, @cells, edit budget))
        else panic("the cells satisfy each rule")
    )
  }

  later = @levels[at + 1..].map(level => level.field)
  nearby.interval(rows, @levels[at].field, later.reversed(), @cells, edit budget)
}

fn Solver.is_number_from(self, first: Size, field: Size) -> Bool {
  @category_counts[field] == 0 and @level_of.get(field) is some(level) and level >= first
}

fn Solver.turn(self, at: Size, edit budget: Budget) -> Turn {
  Turn(@levels[at].field, @rules, @levels[at].rules, @cells, edit budget)
}

// The cell is of the same kind as the draft's for the level's field.
spec fn Solver.can_hold(self, at: Int, cell: Cell) -> Bool {
  if @levels.get(at) is some(level) and all_fit(@draft.cells, @category_counts) {
    @category_counts.get(level.field) is some(count) and cell.fits(count)
  }
}

fn Solver.set(edit self, at: Size, take cell: Cell, edit budget: Budget) {
  require at < @levels.size, @draft.is_free.get(@levels[at].field) == true
  proved require @can_hold(at, cell)

  level = @levels[at]
  budget.spend(10 + level.dependents.size)
  @stale.remove(at)
  if @cells[level.field] == cell { return }

  @cells[level.field] = cell
  for later in level.dependents { @stale.add(later) }
}

fn free_fields(rule: Disjunction, draft: Draft) -> List<Size> {
  claim if result.is_empty() { is_fixed(rule, draft) }

  rule.fields().filter(field => draft.is_free[field])
}
