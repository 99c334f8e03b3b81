// A total that's far off has a long conflict for each light set of fields. Freeing many fields at
// once can find a short one that stands for them all.
import ../budget { Budget }
import ./cells { Cell, Draft }
import ./contradiction { Contradiction, note_conflicts }
import ./cover { Fields, Weight }
import ./model { Conflict, Model }
import ./tuning { RuleKind, is_total }

// It next widens once there are `due` conflicts.
pub type Schedule { due: Size }

pub fn Schedule.new() -> Schedule { Schedule { due: tuning.conflicts_before_widening } }

// Adds the conflicts that were found for a draft, and if it's time, those that widening finds too.
pub fn Schedule.note(
  edit self,
  edit conflicts: List<Fields>,
  take found: List<Conflict>,
  model: Model,
  draft: Draft,
  weights: [Weight],
  edit budget: Budget,
) {
  proved require every fields in conflicts { model.needs_change(draft.cells, fields) }
  proved require every conflict in found { model.needs_change(draft.cells, conflict.fields) }

  claim every fields in conflicts { model.needs_change(draft.cells, fields) }
  claim if fails Contradiction(_) {
    every other: List<Cell> { not model.holds(other) }
  }

  if conflicts.size < @due {
    note_conflicts(edit conflicts, found)
    return
  }

  work = tuning.widening_work(conflicts.size)
  note_conflicts(edit conflicts, widen(model, draft, found, weights, work, edit budget))
  if RuleKind.of(model).widens_each_total {
    note_conflicts(edit conflicts, widen_each_total(model, draft, weights, work, edit budget))
  }

  @due = tuning.conflicts_before_next_widening(conflicts.size)
}

// Returns the draft's conflicts, and those that come of freeing their lightest fields, twice as
// many each time but no more than half. If a draft is hard, it goes on without the disjunctions.
// It stops once the draft can be filled, or is hard even so.
//
// A draft is hard if it takes over `most_work`. The search can do without it, and many free fields
// can make a very hard problem of an easy record. If each is 0, 4 or 8 hours, their cases have to
// be tried to see that no sum of them is odd.
fn widen(
  model: Model,
  take draft: Draft,
  take conflicts: List<Conflict>,
  weights: [Weight],
  most_work: Size,
  edit budget: Budget,
) -> List<Conflict> {
  proved require every conflict in conflicts { model.needs_change(draft.cells, conflict.fields) }

  claim if succeeds {
    every conflict in result { model.needs_change((old draft).cells, conflict.fields) }
  }

  var rules = copy model, first_new = 0, stride = 1
  while conflicts[first_new..].all(conflict => not conflict.fields.is_empty()) {
    invariant every other: List<Cell> {
      if model.holds(other) { rules.holds(other) }
    }

    for conflict in conflicts[first_new..] {
      budget.spend(10 * conflict.fields.size)
      count = min(stride, conflict.fields.size.ceil_div(2))
      for field in conflict.fields.sorted_by(field => weights[field]).first_items(count) {
        draft.is_free[field] = true
      }
    }

    completion = budget.try_with(most_work, (edit share) => rules.complete(draft, edit share))
    if completion is none and not rules.disjunctions.is_empty() {
      rules.disjunctions = []
      continue
    }

    some(:blocked(found)) = completion else break
    (first_new, stride) = (conflicts.size, min(2 * stride, weights.size))
    conflicts.extend(found)
  }

  conflicts
}

// Returns short conflicts for each total of a model that has only plain rules. Eliminating many
// fields is slow under several totals, so each is widened with just the narrow rules beside it.
//
// It then frees the light fields of that total's shortest conflict, and widens again. Conflicts
// that share only the total show at once that it's cheaper to change than an entry from each. It
// starts no more once it has spent `most_work`.
fn widen_each_total(
  model: Model,
  draft: Draft,
  weights: [Weight],
  most_work: Size,
  edit budget: Budget,
) -> List<Conflict> {
  claim if succeeds {
    every conflict in result { model.needs_change(draft.cells, conflict.fields) }
  }

  reserve = budget.steps_left - most_work
  var rules = copy model, conflicts = List<Conflict>()
  for total in model.rows {
    invariant every conflict in conflicts { model.needs_change(draft.cells, conflict.fields) }
    invariant every other: List<Cell> {
      if model.holds(other) { rules.holds(other) }
    }

    if not is_total(total.terms.size) { continue }

    rules.rows.retain(row => not is_total(row.terms.size))
    rules.rows.push(total)
    var rest = copy draft
    loop {
      if budget.steps_left <= reserve { return conflicts }
      completion = budget.try_with(most_work, (edit share) => rules.complete(rest, edit share))
      some(:blocked(found)) = completion else break
      widened = widen(rules, rest, found, weights, most_work, edit budget)
      shortest = widened.min_by(conflict => conflict.fields.size) else panic("it was blocked")
      conflicts.push(shortest)

      heaviest = shortest.fields.map(field => weights[field]).max() else return conflicts
      light = shortest.fields.filter(field => weights[field] < heaviest)
      if light.is_empty() { break }
      for field in light { rest.is_free[field] = true }
    }
  }

  conflicts
}
