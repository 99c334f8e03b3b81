// Finds the lightest set of fields that has a field from every conflict, by branch and bound.
import ../budget { Budget }
import ./positions

part proofs/cover

// A conflict's fields.
pub type Fields = List<Size>

pub type Weight = Int where it >= 0

pub data Cover { fields: List<Size>, weight: i128 }

// Every cover weighs at least `total`, plus the spare weight of each of its fields.
data LowerBound { total: i128, spare: List<Weight> }

pub spec fn is_marked(is_chosen: [Bool], field: Int) -> Bool {
  0 <= field < is_chosen.size and is_chosen[field]
}

pub spec fn hits(is_chosen: [Bool], fields: [Size]) -> Bool {
  any field in fields { is_marked(is_chosen, field) }
}

pub spec fn covers(is_chosen: [Bool], conflicts: [Fields]) -> Bool {
  every fields in conflicts { hits(is_chosen, fields) }
}

pub spec fn mentions(conflicts: [Fields], field: Int) -> Bool {
  any fields in conflicts {
    any each in fields { each == field }
  }
}

// The weight of the chosen fields that are in some conflict.
pub spec fn share(conflicts: [Fields], weights: [Weight], is_chosen: [Bool]) -> Int {
  claim result >= 0

  range_list(0, weights.size)
    .sum(field => if is_marked(is_chosen, field) and mentions(conflicts, field) {
      weights[field]
    } else {
      0
    })
}

// No cover weighs less than `least`.
pub spec fn is_floor(least: Int, conflicts: [Fields], weights: [Weight]) -> Bool {
  opaque

  every is_chosen: List<Bool> {
    if covers(is_chosen, conflicts) { share(conflicts, weights, is_chosen) >= least }
  }
}

// What a search's answer says that every cover weighs at least.
pub spec fn floor_of(answer: Cover?, limit: Int) -> Int {
  if answer is some(cover) { cover.weight } else { limit }
}

// Returns the lightest cover, or none if every cover weighs at least `limit`.
pub fn lightest(
  conflicts: [Fields],
  weights: [Weight],
  limit: i128,
  edit budget: Budget,
) -> Cover? {
  max_depth 1999  // This is as deep as is proved to fit on the stack.

  claim if succeeds { is_floor(floor_of(result, limit), conflicts, weights) }
  claim if succeeds and result is some(cover) { cover.weight < limit }

  steps = steps_to_scan(conflicts, weights.size)
  budget.spend(steps)
  bound = lower_bound(conflicts, weights)
  if bound.total >= limit { return none }
  if conflicts.is_empty() { return Cover { fields: [], weight: 0 } }

  // Each level of the search holds its own copies of the conflicts and the weights.
  mark = budget.mark_room()
  budget.hold(4 * steps + 8 * weights.size)
  affordable = without_fields(conflicts, field => bound.rules_out(field, limit))
  answer = if affordable.any(fields => fields.is_empty()) {
    none
  } else if split(affordable, weights.size) is some((left, right)) {
    sides = lightest_of_both(left, right, weights, limit, edit budget)
    proof floors_add_up(affordable, left, right, weights, floor_of(sides, limit))
    sides
  } else {
    lightest_by_branching(affordable, weights, limit, edit budget)
  }

  budget.release_to(mark)
  proof pruning_keeps_floor(conflicts, affordable, weights, bound, limit, floor_of(answer, limit))
  answer
}

// Covers two sets of conflicts that share no field.
fn lightest_of_both(
  left: [Fields],
  right: [Fields],
  weights: [Weight],
  limit: i128,
  edit budget: Budget,
) -> Cover? {
  claim if succeeds {
    is_joint_floor(floor_of(result, limit), left, right, weights)
  }

  claim if succeeds and result is some(cover) { cover.weight < limit }

  right_bound = lower_bound(right, weights)
  first = try lightest(left, weights, limit - right_bound.total, edit budget)
  second = try lightest(right, weights, limit - first.weight, edit budget)
  Cover { fields: first.fields + second.fields, weight: first.weight + second.weight }
}

// Tries a field in the cover, and then looks for a lighter cover without it.
fn lightest_by_branching(
  conflicts: [Fields],
  weights: [Weight],
  limit: i128,
  edit budget: Budget,
) -> Cover? {
  claim if succeeds { is_floor(floor_of(result, limit), conflicts, weights) }
  claim if succeeds and result is some(cover) { cover.weight < limit }

  field = most_promising(conflicts[0], weights, conflict_counts(conflicts, weights.size))
  uncovered = conflicts.filter(fields => not fields.has(field))
  rest = lightest(uncovered, weights, limit - weights[field], edit budget)
  with_field = rest.map(cover => Cover {
    fields: cover.fields + [field],
    weight: cover.weight + weights[field],
  })

  narrowed = without_fields(conflicts, other => other == field)
  answer = lightest(narrowed, weights, with_field?.weight else limit, edit budget) else with_field
  proof branches_give_floor(
    conflicts,
    uncovered,
    narrowed,
    weights,
    field,
    floor_of(rest, limit - weights[field]),
    floor_of(answer, limit),
  )
  answer
}

// A field, and what a cover that has it weighs at least.
pub data Branch { field: Size, floor: i128 }

pub spec fn are_branches(branches: [Branch], conflicts: [Fields], weights: [Weight]) -> Bool {
  every is_chosen: List<Bool> {
    if covers(is_chosen, conflicts) {
      (any branch in branches { is_marked(is_chosen, branch.field) }) and every branch in branches {
        if is_marked(is_chosen, branch.field) {
          share(conflicts, weights, is_chosen) >= branch.floor
        }
      }
    }
  }
}

// Returns fields of which every cover has one. They're those of the conflict with the fewest that a
// cover of weight `most` could have. The heaviest come first, since one such as a total can do the
// work of many light ones. There has to be a conflict.
pub fn branches(
  conflicts: [Fields],
  weights: [Weight],
  most: i128,
  edit budget: Budget,
) -> List<Branch> {
  claim if succeeds { are_branches(result, conflicts, weights) }

  budget.spend(weights.size / 2 + conflicts.sum(fields => 10 + 3 * fields.size))
  bound = lower_bound(conflicts, weights)
  proof bound_holds_for_each_field(bound, conflicts, weights)
  counts = conflict_counts(conflicts, weights.size)
  narrowest = conflicts.min_by(
    fields => fields.count(field => not bound.rules_out(field, most + 1))
  ) else panic("there's a conflict")
  narrowest
    .sorted_by(field => (-weights[field], -counts[field]))
    .map(field => Branch { field, floor: bound.total + bound.spare[field] })
}

// Chooses more fields, greedily, until the chosen ones are a cover. No conflict may be empty.
pub fn extend(edit is_chosen: [Bool], conflicts: [Fields], weights: [Weight], edit budget: Budget) {
  budget.spend(steps_to_scan(conflicts, weights.size))
  counts = conflict_counts(conflicts, weights.size)
  for fields in conflicts {
    if not fields.any(field => is_chosen[field]) {
      is_chosen[most_promising(fields, weights, counts)] = true
    }
  }
}

// Each conflict in turn takes as much weight as all of its fields can spare, from each of them. A
// cover has a field from every conflict, so it weighs at least what they took.
fn lower_bound(conflicts: [Fields], weights: [Weight]) -> LowerBound {
  claim result.is_sound(conflicts, weights)

  var bound = LowerBound { total: 0, spare: copy weights }
  for fields in conflicts {
    least = fields.map(field => bound.spare[field]).min() else continue
    spec before = bound
    bound.take_from(fields, least)
    proof taking_is_sound(before, bound, fields, least, conflicts, weights)
  }

  bound
}

fn LowerBound.take_from(edit self, fields: [Size], amount: Weight) {
  claim @total == old @total + amount and @spare.size == old @spare.size
  claim every at in 0..@spare.size { @spare[at] <= (old @spare)[at] }
  claim every field in fields {
    field < @spare.size and @spare[field] <= (old @spare)[field] - amount
  }

  for field in fields { @spare[field] -= amount }
  @total += amount
}

// Whether every cover that has this field weighs at least `limit`.
fn LowerBound.rules_out(self, field: Size, limit: i128) -> Bool {
  @spare.get(field) is some(spare) and @total + spare >= limit
}

// The shortest conflicts come first in the result, since that gives a better lower bound.
fn without_fields(conflicts: [Fields], is_left_out: fn(Size) -> Bool) -> List<Fields> {
  claim stays_within(result, conflicts)
  claim every kept in result {
    any fields in conflicts {
      every field in fields { is_left_out(field) or kept.has(field) }
    }
  }

  var narrowed = conflicts.map(fields => fields.filter(field => not is_left_out(field)))
  narrowed.sort_by(fields => fields.size)
  narrowed
}

// Divides the conflicts in two so that no field is on both sides, if that can be done.
fn split(conflicts: [Fields], field_count: Size) -> (List<Fields>, List<Fields>)? {
  claim if result is some((left, right)) { are_sides(left, right, conflicts) }

  groups = positions.linked_groups(conflicts)
  if groups.size < 2 { return none }

  var is_left = List.filled(field_count, false)
  for group in groups[..groups.size / 2] {
    for at in group {
      for field in conflicts[at] { is_left[field] = true }
    }
  }

  left = conflicts.filter(fields => fields.all(field => is_left[field]))
  right = conflicts.filter(fields => fields.all(field => not is_left[field]))
  (left, right)
}

// Returns the field that covers the most conflicts for its weight.
fn most_promising(fields: Fields, weights: [Weight], counts: [Int]) -> Size {
  claim fields.has(result)

  fields.min_by(field => F64(weights[field]) / F64(counts[field])) else panic("it has a field")
}

// How many conflicts have each field.
fn conflict_counts(conflicts: [Fields], field_count: Size) -> List<Int> {
  var counts = List.filled(field_count, 0)
  for fields in conflicts {
    for field in fields { counts[field] += 1 }
  }

  counts
}

fn steps_to_scan(conflicts: [Fields], field_count: Size) -> Size {
  field_count / 4 + conflicts.sum(fields => 10 * (1 + fields.size))
}
