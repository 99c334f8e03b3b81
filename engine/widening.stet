// A total that's far off has a long conflict for each light set of fields. Freeing many fields at
// once can find a short one that stands for them all.
import ../budget { Budget }
import ./cells { Cell, Draft }
import ./cover { Weight }
import ./model { Conflict, Model }

// Returns the draft's conflicts, and those that come of freeing their lightest fields, twice as
// many each time but no more than half. If a draft is hard, it goes on without the disjunctions.
// It stops once the draft can be filled, or is hard even so.
//
// A draft is hard if it takes over `most_work`. The search can do without it, and many free fields
// can make a very hard problem of an easy record. If each is 0, 4 or 8 hours, their cases have to
// be tried to see that no sum of them is odd.
pub fn widen(
  model: Model,
  take draft: Draft,
  take conflicts: List<Conflict>,
  weights: [Weight],
  most_work: Size,
  edit budget: Budget,
) -> List<Conflict> {
  proved require every conflict in conflicts { model.needs_change(draft.cells, conflict.fields) }

  claim if succeeds {
    every conflict in result { model.needs_change((old draft).cells, conflict.fields) }
  }

  var rules = copy model, first_new = 0, stride = 1
  while conflicts[first_new..].all(conflict => not conflict.fields.is_empty()) {
    invariant every other: List<Cell> {
      if model.holds(other) { rules.holds(other) }
    }

    for conflict in conflicts[first_new..] {
      budget.spend(10 * conflict.fields.size)
      count = min(stride, conflict.fields.size.ceil_div(2))
      for field in conflict.fields.sorted_by(field => weights[field]).first_items(count) {
        draft.is_free[field] = true
      }
    }

    completion = budget.try_with(most_work, (edit share) => rules.complete(draft, edit share))
    if completion is none and not rules.disjunctions.is_empty() {
      rules.disjunctions = []
      continue
    }

    some(:blocked(found)) = completion else break
    (first_new, stride) = (conflicts.size, min(2 * stride, weights.size))
    conflicts.extend(found)
  }

  conflicts
}
