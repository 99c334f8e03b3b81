// Fellegi-Holt error localisation. A set of fields can repair a record exactly when it covers every
// implied rule that the record breaks. There are far too many of those to list, so the search takes
// the lightest cover of the ones that it knows. Eliminating that cover's fields either fills them,
// or derives a broken rule that the cover missed. It ends when no cover is lighter than the best
// repair so far.
import ../budget { Budget, Undecided }
import ./cells { Cell, Draft }
import ./cover { Fields, Weight }
import ./model { Model }

// No record can satisfy the rules at these positions.
pub data Contradiction { rules: List<Size> }

Contradiction is Shown {
  fn text(self) -> Text { "no record can satisfy the rules at positions {@rules}" }
}

// `draft` satisfies the rules. Its free fields are the missing ones and those that it changes.
pub data Solution { draft: Draft, weight: Weight }

// A missing field has a weight of 0, and any cell of its kind.
pub fn cheapest_repair(
  model: Model,
  cells: [Cell],
  weights: [Weight],
  edit budget: Budget,
) -> Solution {
  // This takes nothing from the budget, so a valid record is never undecided.
  if model.accepts(cells) {
    return Solution { draft: Draft { cells, is_free: missing_or([], weights) }, weight: 0 }
  }

  var attempt = Draft { cells: copy cells, is_free: missing_or([], weights) }
  var conflicts = List<Fields>(), best: Solution? = none
  var eliminating_steps = 0, covering_steps = 0
  loop {
    before_eliminating = budget.steps_left
    completion = model.complete(attempt, edit budget)
    eliminating_steps += before_eliminating - budget.steps_left

    match take completion {
      :filled(filled) => if solution_of(filled, cells, weights) is some(solution) {
        if solution.weight < limit_of(best) { best = solution }
      }
      :blocked(found) => {
        for conflict in take found {
          if conflict.fields.is_empty() { fail Contradiction { rules: conflict.sources } }
          conflicts.push(conflict.fields)
        }

        // Any cover leads to a new conflict or to a repair, so while the exact ones are the larger
        // part of the work, it makes do with a quick one.
        if covering_steps > eliminating_steps {
          cover.extend(edit attempt.is_free, conflicts, weights, edit budget)
          continue
        }
      }
    }

    before_covering = budget.steps_left
    lighter = cover.lightest(conflicts, weights, limit_of(best), edit budget) catch TooDeep(_) {
      fail Undecided.too_deep
    }

    covering_steps += before_covering - budget.steps_left

    chosen = lighter else { return best else fail Undecided.overflow }
    attempt.is_free = missing_or(chosen.fields, weights)
  }
}

// A repair is only of use if it weighs less than this.
fn limit_of(best: Solution?) -> i128 {
  if best is some(solution) { solution.weight } else { i128(Int.max_value()) + 1 }
}

// Marks the missing fields and the chosen ones.
fn missing_or(chosen: [Size], weights: [Weight]) -> List<Bool> {
  var is_marked = weights.map(weight => weight == 0)
  for field in chosen { is_marked[field] = true }
  is_marked
}

// Returns none if the weight of the changed fields doesn't fit in an Int.
fn solution_of(filled: [Cell], original: [Cell], weights: [Weight]) -> Solution? {
  is_free =
    List.filled_by(weights.size, field => weights[field] == 0 or filled[field] != original[field])
  var weight = 0
  for field in 0..weights.size {
    if is_free[field] { weight = try weight.checked_add(weights[field]) }
  }

  Solution { draft: Draft { cells: filled, is_free }, weight }
}
