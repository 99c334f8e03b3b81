// Fellegi-Holt error localisation. A set of fields can repair a record exactly when it covers every
// implied rule that the record breaks. There are far too many of those to list, so the search takes
// the lightest cover of the ones that it knows. Eliminating that cover's fields either fills them,
// or derives a broken rule that the cover missed. It ends when no cover is lighter than the best
// repair so far.
//
// It has three ways to pick the next cover to try:
// - `lightest_cover` is the usual one, and is exact.
// - `extend_cover` is greedy, and stands in while exact covers take most of the steps.
// - `walked_cover` takes over once totals have given it many covers that each fail.
import ../budget { Budget, Undecided }
import ./cells { Cell, Draft, differ_at }
import ./contradiction { Contradiction, note_conflicts }
import ./costs { cost, costs_at_least }
import ./cover { Cover, Fields, Weight }
import ./model { Model }
import ./tuning { RuleKind }
import ./walk

// `draft` satisfies the rules. Its free fields are the missing ones and those that it changes.
pub data Solution { draft: Draft, weight: Weight }

// The solution satisfies the rules, and says truly what it changes and what that weighs.
pub spec fn Solution.repairs(self, model: Model, cells: [Cell], weights: [Weight]) -> Bool {
  model.holds(@draft.cells)
    and @describes(cells, weights)
    and if model.fits(cells) { model.fits(@draft.cells) }
}

pub spec fn Solution.describes(self, cells: [Cell], weights: [Weight]) -> Bool {
  @weight == cost(cells, @draft.cells, weights)
    and @draft.cells.size == weights.size
    and @draft.is_free.size == weights.size
    and every field, is_free in @draft.is_free {
      is_free == (weights[field] == 0 or differ_at(cells, @draft.cells, field))
    }
}

// Its values are the ones that the record is filled with when just its open fields may change. So
// they don't depend on what else the search tried.
spec fn Solution.fills_only_open_fields(self, cells: [Cell]) -> Bool {
  any Model.complete(_, attempt, _) returned :filled(filled) {
    attempt.cells == cells and attempt.is_free == @draft.is_free and filled == @draft.cells
  }
}

type Search {
  model: read Model,
  cells: [Cell],
  weights: [Weight],
  conflicts: List<Fields> = [],
  floor: i128 = 0,  // What the walk has shown that every repair weighs at least.
  best: Solution? = none,
  eliminating_steps: Int = 0,
  covering_steps: Int = 0,
}
  claim @cells.size == @weights.size
  // The conflicts and the floor bound the weight from below,
  claim every fields in @conflicts { @model.needs_change(@cells, fields) }
  claim costs_at_least(@floor, @model, @cells, @weights)
  // and the best repair so far bounds it from above.
  claim if @best is some(solution) { solution.repairs(@model, @cells, @weights) }

// What came of trying a cover. If it repairs the record with some of its fields unchanged, those
// that it needs are marked.
type Trial = blocked | filled | needs_only(List<Bool>)

// A missing field has a weight of 0, and any cell of its kind.
pub fn cheapest_repair(
  model: Model,
  cells: [Cell],
  weights: [Weight],
  edit budget: Budget,
) -> Solution {
  require cells.size == weights.size

  claim if succeeds { result.repairs(model, cells, weights) }
  claim if succeeds { costs_at_least(result.weight, model, cells, weights) }
  claim if model.holds(cells) {
    succeeds and result.draft.cells == cells and result.weight == 0
  }

  claim if fails Contradiction(_) {
    every other: List<Cell> { not model.holds(other) }
  }

  claim if succeeds and not model.holds(cells) { result.fills_only_open_fields(cells) }

  // This takes nothing from the budget, so a valid record is never undecided.
  if model.accepts(cells) {
    return Solution { draft: Draft { cells, is_free: missing_or([], weights) }, weight: 0 }
  }

  var search = Search { model, cells, weights }
  var attempt = Draft { cells: copy cells, is_free: missing_or([], weights) }
  loop {
    invariant if search.best is some(solution) { solution.fills_only_open_fields(cells) }

    match take search.try_cover(attempt, edit budget) {
      :needs_only(is_needed) => attempt.is_free = is_needed
      :blocked if search.is_covering_slow() =>
        search.extend_cover(edit attempt.is_free, edit budget)
      :blocked | :filled => attempt.is_free = search.next_cover(edit budget) else break
    }
  }

  search.best else fail Undecided.overflow
}

// Eliminates the attempt's free fields, and keeps the conflicts or the better repair that it gives.
fn Search.try_cover(edit self, attempt: Draft, edit budget: Budget) -> Trial {
  proved require attempt.cells == @cells

  claim identical(@model, old @model) and @cells == old @cells and @weights == old @weights
  claim @best == old @best or (@best is some(solution) and solution.fills_only_open_fields(@cells))
  claim if fails Contradiction(_) {
    every other: List<Cell> { not @model.holds(other) }
  }

  before = budget.steps_left
  completion = @model.complete(attempt, edit budget)
  @eliminating_steps += before - budget.steps_left

  match take completion {
    :blocked(found) => {
      note_conflicts(edit @conflicts, found)
      :blocked
    }
    :filled(filled) => {
      solution = solution_of(filled, @cells, @weights) else return :filled
      if solution.weight >= limit_of(@best) { return :filled }

      // A greedy cover can free a field that needn't change. The others' values were then picked
      // as if it could, so they have to be picked again with that field fixed.
      if solution.draft.is_free != attempt.is_free { return :needs_only(solution.draft.is_free) }

      @best = solution
      :filled
    }
  }
}

// Any cover leads to a new conflict or to a repair, so while the exact ones are the larger part of
// the work, a greedy one will do.
fn Search.is_covering_slow(self) -> Bool { @covering_steps > @eliminating_steps }

fn Search.extend_cover(self, edit is_free: [Bool], edit budget: Budget) {
  cover.extend(edit is_free, @conflicts, @weights, edit budget)
}

// Marks the fields to try next, or returns none if no repair is lighter than the best so far.
fn Search.next_cover(edit self, edit budget: Budget) -> List<Bool>? {
  claim identical(self, Search { ..old self, floor: @floor, covering_steps: @covering_steps })
  claim if succeeds and result is none { costs_at_least(limit_of(@best), @model, @cells, @weights) }
  claim if fails Contradiction(_) {
    every other: List<Cell> { not @model.holds(other) }
  }

  if @floor >= limit_of(@best) { return none }

  lightest = try @lightest_cover(edit budget)
  if tuning.is_walk_due(RuleKind.of(@model), @conflicts, lightest) {
    @walked_cover(lightest.weight, edit budget)
  } else {
    missing_or(lightest.fields, @weights)
  }
}

// Returns the lightest cover of the known conflicts, if it's lighter than the best repair so far.
fn Search.lightest_cover(edit self, edit budget: Budget) -> Cover? {
  claim identical(self, Search { ..old self, covering_steps: @covering_steps })
  claim if succeeds {
    costs_at_least(cover.floor_of(result, limit_of(@best)), @model, @cells, @weights)
  }

  (before, limit) = (budget.steps_left, limit_of(@best))
  lighter = cover.lightest(@conflicts, @weights, limit, edit budget) catch TooDeep(_) {
    fail Undecided.too_deep
  }

  @covering_steps += before - budget.steps_left
  proof floor_bounds_cost(cover.floor_of(lighter, limit), @conflicts, @model, @cells, @weights)
  lighter
}

// Marks the lightest fields that repair the record, or returns none if the best repair so far is as
// light. No repair weighs less than `least`.
fn Search.walked_cover(edit self, least: i128, edit budget: Budget) -> List<Bool>? {
  proved require costs_at_least(least, @model, @cells, @weights)

  claim identical(self, Search { ..old self, floor: @floor })
  claim if succeeds and result is none { costs_at_least(limit_of(@best), @model, @cells, @weights) }
  claim if fails Contradiction(_) {
    every other: List<Cell> { not @model.holds(other) }
  }

  limit = limit_of(@best)
  repairing = walk.lightest(@model, @cells, @weights, @conflicts, least, limit, edit budget)
  @floor = repairing?.weight else limit
  match repairing {
    some(found) => missing_or(found.fields, @weights)
    none if @best is not none => none
    // This finds the rules that contradict each other, unless the weights have only overflowed.
    none => List.filled(@weights.size, true)
  }
}

// A repair is only of use if it weighs less than this.
fn limit_of(best: Solution?) -> i128 {
  if best is some(solution) { solution.weight } else { i128(Int.max_value()) + 1 }
}

// Marks the missing fields and the chosen ones.
fn missing_or(chosen: [Size], weights: [Weight]) -> List<Bool> {
  claim result.size == weights.size
  claim if chosen.size == 0 {
    every field, is_marked in result { is_marked == (weights[field] == 0) }
  }

  var is_marked = weights.map(weight => weight == 0)
  for field in chosen { is_marked[field] = true }
  is_marked
}

// Returns none if the weight of the changed fields doesn't fit in an Int.
fn solution_of(filled: [Cell], original: [Cell], weights: [Weight]) -> Solution? {
  require filled.size == weights.size, original.size == weights.size

  claim if result is some(solution) {
    solution.draft.cells == filled and solution.describes(original, weights)
  }

  is_free =
    List.filled_by(weights.size, field => weights[field] == 0 or filled[field] != original[field])
  var weight = 0
  for field in 0..weights.size {
    if is_free[field] { weight = try weight.checked_add(weights[field]) }
  }

  Solution { draft: Draft { cells: filled, is_free }, weight }
}

// The fields that a valid record changes are a cover, so it costs at least what covers weigh.
proof fn floor_bounds_cost(
  least: Int,
  conflicts: [Fields],
  model: Model,
  cells: [Cell],
  weights: [Weight],
) {
  require cells.size == weights.size,
    cells.size <= Size.max_items(),
    cover.is_floor(least, conflicts, weights)
  require every fields in conflicts { model.needs_change(cells, fields) }

  claim costs_at_least(least, model, cells, weights)

  prove every other: List<Cell> {
    if model.can_repair(cells, other) { cost(cells, other, weights) >= least }
  } by {
    spec is_changed = range_list(0, cells.size).map(field => differ_at(cells, other, field))

    prove cover.covers(is_changed, conflicts)
    prove cover.share(conflicts, weights, is_changed) >= least
  }
}
