// Finds the lightest set of fields that has a field from every conflict, by branch and bound.
import ../budget { Budget }
import ./positions

// A conflict's fields.
pub type Fields = List<Size>

pub type Weight = Int where it >= 0

pub data Cover { fields: List<Size>, weight: i128 }

// Returns the lightest cover, or none if every cover weighs at least `limit`.
pub fn lightest(
  conflicts: [Fields],
  weights: [Weight],
  limit: i128,
  edit budget: Budget,
) -> Cover? {
  max_depth 4096

  budget.spend(conflicts.sum(fields => 10 * (1 + fields.size)))
  if conflicts.any(fields => fields.is_empty()) { return none }
  if lower_bound(conflicts, weights) >= limit { return none }
  if conflicts.is_empty() { return Cover { fields: [], weight: 0 } }

  groups = positions.linked_groups(conflicts)
  if groups.size > 1 {
    var on_left = Set<Size>()
    for group in groups[..groups.size / 2] {
      for at in group { on_left.extend(conflicts[at]) }
    }

    left = conflicts.filter(fields => fields.all(field => on_left.has(field)))
    right = conflicts.filter(fields => not fields.any(field => on_left.has(field)))
    first = try lightest(left, weights, limit - lower_bound(right, weights), edit budget)
    second = try lightest(right, weights, limit - first.weight, edit budget)
    return Cover { fields: first.fields + second.fields, weight: first.weight + second.weight }
  }

  field = most_promising(conflicts, weights)
  uncovered = conflicts.filter(fields => not fields.has(field))
  rest = lightest(uncovered, weights, limit - weights[field], edit budget)
  with_field = rest.map(cover => Cover {
    fields: cover.fields + [field],
    weight: cover.weight + weights[field],
  })

  narrowed = conflicts.map(fields => fields.filter(other => other != field))
  lightest(narrowed, weights, with_field?.weight else limit, edit budget) else with_field
}

// Each conflict in turn takes as much weight as all of its fields have left, from each of them. A
// cover has a field from every conflict, so it weighs at least what they took.
fn lower_bound(conflicts: [Fields], weights: [Weight]) -> i128 {
  var weight_left = Map<Size, Int>(), bound: i128 = 0
  for fields in conflicts {
    least = fields.map(field => weight_left.get(field) else weights[field]).min() else continue
    for field in fields { weight_left.get_or_insert(field, weights[field]) -= least }
    bound += least
  }

  bound
}

// Of the shortest conflict's fields, returns the one that covers the most conflicts for its weight.
fn most_promising(conflicts: [Fields], weights: [Weight]) -> Size {
  var counts = Map<Size, Int>()
  for fields in conflicts {
    for field in fields { counts.increment(field) }
  }

  shortest = conflicts.min_by(fields => fields.size) else panic("there is a conflict")
  shortest.min_by(field => F64(weights[field]) / F64(counts[field])) else panic("it has a field")
}
