// Finds the lightest set of fields that has a field from every conflict, by branch and bound.
import ../budget { Budget }
import ./positions

// A conflict's fields.
pub type Fields = List<Size>

pub type Weight = Int where it >= 0

pub data Cover { fields: List<Size>, weight: i128 }

// Every cover weighs at least `total`, plus the spare weight of each of its fields.
data LowerBound { total: i128, spare: List<Weight> }

// Returns the lightest cover, or none if every cover weighs at least `limit`.
pub fn lightest(
  conflicts: [Fields],
  weights: [Weight],
  limit: i128,
  edit budget: Budget,
) -> Cover? {
  max_depth 4096

  budget.spend(weights.size / 4 + conflicts.sum(fields => 10 * (1 + fields.size)))
  bound = lower_bound(conflicts, weights)
  if bound.total >= limit { return none }
  if conflicts.is_empty() { return Cover { fields: [], weight: 0 } }

  affordable = without_fields(conflicts, field => bound.total + bound.spare[field] >= limit)
  if affordable.any(fields => fields.is_empty()) { return none }

  // Conflicts that share no field are covered apart.
  if split(affordable, weights.size) is some((left, right)) {
    first = try lightest(left, weights, limit - lower_bound(right, weights).total, edit budget)
    second = try lightest(right, weights, limit - first.weight, edit budget)
    return Cover { fields: first.fields + second.fields, weight: first.weight + second.weight }
  }

  // Otherwise a field is either in the cover or not.
  field = most_promising(affordable, weights)
  uncovered = affordable.filter(fields => not fields.has(field))
  rest = lightest(uncovered, weights, limit - weights[field], edit budget)
  with_field = rest.map(cover => Cover {
    fields: cover.fields + [field],
    weight: cover.weight + weights[field],
  })

  narrowed = without_fields(affordable, other => other == field)
  lightest(narrowed, weights, with_field?.weight else limit, edit budget) else with_field
}

// Each conflict in turn takes as much weight as all of its fields can spare, from each of them. A
// cover has a field from every conflict, so it weighs at least what they took.
fn lower_bound(conflicts: [Fields], weights: [Weight]) -> LowerBound {
  var spare = copy weights, total: i128 = 0
  for fields in conflicts {
    least = fields.map(field => spare[field]).min() else continue
    for field in fields { spare[field] -= least }
    total += least
  }

  LowerBound { total, spare }
}

// The shortest conflicts come first in the result, since that gives a better lower bound.
fn without_fields(conflicts: [Fields], is_left_out: fn(Size) -> Bool) -> List<Fields> {
  var narrowed = conflicts.map(fields => fields.filter(field => not is_left_out(field)))
  narrowed.sort_by(fields => fields.size)
  narrowed
}

// Divides the conflicts in two so that no field is on both sides, if that can be done.
fn split(conflicts: [Fields], field_count: Size) -> (List<Fields>, List<Fields>)? {
  groups = positions.linked_groups(conflicts)
  if groups.size < 2 { return none }

  var is_left = List.filled(field_count, false)
  for group in groups[..groups.size / 2] {
    for at in group {
      for field in conflicts[at] { is_left[field] = true }
    }
  }

  left = conflicts.filter(fields => fields.all(field => is_left[field]))
  right = conflicts.filter(fields => fields.all(field => not is_left[field]))
  (left, right)
}

// Of the first conflict's fields, returns the one that covers the most conflicts for its weight.
fn most_promising(conflicts: [Fields], weights: [Weight]) -> Size {
  var counts = List.filled(weights.size, 0)
  for fields in conflicts {
    for field in fields { counts[field] += 1 }
  }

  conflicts[0].min_by(field => F64(weights[field]) / F64(counts[field]))
    else panic("it has a field")
}
