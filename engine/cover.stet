// Finds the lightest set of fields that has a field from every conflict, by branch and bound.
import ../budget { Budget }
import ./positions

// A conflict's fields.
pub type Fields = List<Size>

pub type Weight = Int where it >= 0

pub data Cover { fields: List<Size>, weight: i128 }

// Every cover weighs at least `total`, plus the spare weight of each of its fields.
data LowerBound { total: i128, spare: List<Weight> }

// Returns the lightest cover, or none if every cover weighs at least `limit`.
pub fn lightest(
  conflicts: [Fields],
  weights: [Weight],
  limit: i128,
  edit budget: Budget,
) -> Cover? {
  max_depth 4096

  budget.spend(steps_to_scan(conflicts, weights.size))
  bound = lower_bound(conflicts, weights)
  if bound.total >= limit { return none }
  if conflicts.is_empty() { return Cover { fields: [], weight: 0 } }

  affordable = without_fields(conflicts, field => bound.total + bound.spare[field] >= limit)
  if affordable.any(fields => fields.is_empty()) { return none }

  // Conflicts that share no field are covered apart.
  if split(affordable, weights.size) is some((left, right)) {
    first = try lightest(left, weights, limit - lower_bound(right, weights).total, edit budget)
    second = try lightest(right, weights, limit - first.weight, edit budget)
    return Cover { fields: first.fields + second.fields, weight: first.weight + second.weight }
  }

  // Otherwise a field is either in the cover or not.
  field = most_promising(affordable[0], weights, conflict_counts(affordable, weights.size))
  uncovered = affordable.filter(fields => not fields.has(field))
  rest = lightest(uncovered, weights, limit - weights[field], edit budget)
  with_field = rest.map(cover => Cover {
    fields: cover.fields + [field],
    weight: cover.weight + weights[field],
  })

  narrowed = without_fields(affordable, other => other == field)
  lightest(narrowed, weights, with_field?.weight else limit, edit budget) else with_field
}

// Chooses more fields, greedily, until the chosen ones are a cover. No conflict may be empty.
pub fn extend(edit is_chosen: [Bool], conflicts: [Fields], weights: [Weight], edit budget: Budget) {
  budget.spend(steps_to_scan(conflicts, weights.size))
  counts = conflict_counts(conflicts, weights.size)
  for fields in conflicts {
    if not fields.any(field => is_chosen[field]) {
      is_chosen[most_promising(fields, weights, counts)] = true
    }
  }
}

// Each conflict in turn takes as much weight as all of its fields can spare, from each of them. A
// cover has a field from every conflict, so it weighs at least what they took.
fn lower_bound(conflicts: [Fields], weights: [Weight]) -> LowerBound {
  var spare = copy weights, total: i128 = 0
  for fields in conflicts {
    least = fields.map(field => spare[field]).min() else continue
    for field in fields { spare[field] -= least }
    total += least
  }

  LowerBound { total, spare }
}

// The shortest conflicts come first in the result, since that gives a better lower bound.
fn without_fields(conflicts: [Fields], is_left_out: fn(Size) -> Bool) -> List<Fields> {
  var narrowed = conflicts.map(fields => fields.filter(field => not is_left_out(field)))
  narrowed.sort_by(fields => fields.size)
  narrowed
}

// Divides the conflicts in two so that no field is on both sides, if that can be done.
fn split(conflicts: [Fields], field_count: Size) -> (List<Fields>, List<Fields>)? {
  groups = positions.linked_groups(conflicts)
  if groups.size < 2 { return none }

  var is_left = List.filled(field_count, false)
  for group in groups[..groups.size / 2] {
    for at in group {
      for field in conflicts[at] { is_left[field] = true }
    }
  }

  left = conflicts.filter(fields => fields.all(field => is_left[field]))
  right = conflicts.filter(fields => fields.all(field => not is_left[field]))
  (left, right)
}

// Returns the field that covers the most conflicts for its weight.
fn most_promising(fields: Fields, weights: [Weight], counts: [Int]) -> Size {
  fields.min_by(field => F64(weights[field]) / F64(counts[field])) else panic("it has a field")
}

// How many conflicts have each field.
fn conflict_counts(conflicts: [Fields], field_count: Size) -> List<Int> {
  var counts = List.filled(field_count, 0)
  for fields in conflicts {
    for field in fields { counts[field] += 1 }
  }

  counts
}

fn steps_to_scan(conflicts: [Fields], field_count: Size) -> Size {
  field_count / 4 + conflicts.sum(fields => 10 * (1 + fields.size))
}
