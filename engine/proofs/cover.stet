// Lemmas for the lower bounds on covers.
part of cover

// Every field that `part` mentions is in `whole` too.
spec fn stays_within(part: [Fields], whole: [Fields]) -> Bool {
  every fields in part {
    every field in fields { mentions(whole, field) }
  }
}

spec fn are_apart(left: [Fields], right: [Fields]) -> Bool {
  every fields in left {
    every field in fields { not mentions(right, field) }
  }
}

proof fn share_grows(part: [Fields], whole: [Fields], weights: [Weight], is_chosen: [Bool]) {
  require stays_within(part, whole)

  claim share(part, weights, is_chosen) <= share(whole, weights, is_chosen)
}

// If a chosen field of the conflicts gets lighter and none gets heavier, the share falls as much.
proof fn share_falls(
  conflicts: [Fields],
  before: [Weight],
  after: [Weight],
  is_chosen: [Bool],
  field: Int,
) {
  require before.size == after.size, every at in 0..before.size { after[at] <= before[at] }
  require 0 <= field < before.size, is_marked(is_chosen, field), mentions(conflicts, field)

  claim share(conflicts, after, is_chosen) + before[field] - after[field]
    <= share(conflicts, before, is_chosen)
}

proof fn share_has_field(
  part: [Fields],
  whole: [Fields],
  weights: [Weight],
  is_chosen: [Bool],
  field: Int,
) {
  require stays_within(part, whole), not mentions(part, field)
  require 0 <= field < weights.size, is_marked(is_chosen, field), mentions(whole, field)

  claim share(part, weights, is_chosen) + weights[field] <= share(whole, weights, is_chosen)
}

spec fn are_sides(left: [Fields], right: [Fields], whole: [Fields]) -> Bool {
  whole_has(left, whole) and whole_has(right, whole) and are_apart(left, right)
}

spec fn whole_has(part: [Fields], whole: [Fields]) -> Bool {
  every fields in part { whole.has(fields) }
}

spec fn LowerBound.is_sound(self, conflicts: [Fields], weights: [Weight]) -> Bool {
  @spare.size == weights.size and every is_chosen: List<Bool> {
    if covers(is_chosen, conflicts) {
      share(conflicts, weights, is_chosen) >= @total + share(conflicts, @spare, is_chosen)
    }
  }
}

spec fn is_joint_floor(least: Int, left: [Fields], right: [Fields], weights: [Weight]) -> Bool {
  every is_chosen: List<Bool> {
    if covers(is_chosen, left) and covers(is_chosen, right) {
      share(left, weights, is_chosen) + share(right, weights, is_chosen) >= least
    }
  }
}

proof fn taking_is_sound(
  before: LowerBound,
  after: LowerBound,
  fields: Fields,
  amount: Int,
  conflicts: [Fields],
  weights: [Weight],
) {
  require before.is_sound(conflicts, weights), conflicts.has(fields)
  require after.total == before.total + amount, after.spare.size == before.spare.size
  require every at in 0..after.spare.size { after.spare[at] <= before.spare[at] }
  require every field in fields {
    field < after.spare.size and after.spare[field] <= before.spare[field] - amount
  }

  claim after.is_sound(conflicts, weights)

  prove every is_chosen: List<Bool> {
    if covers(is_chosen, conflicts) {
      share(conflicts, after.spare, is_chosen) + amount <= share(conflicts, before.spare, is_chosen)
    }
  } by {
    // The cover has one of this conflict's fields, and that field gave up the amount.
    prove hits(is_chosen, fields)
    if fields.first_where(each => is_marked(is_chosen, each)) is some(field) {
      share_falls(conflicts, before.spare, after.spare, is_chosen, field)
    }
  }
}

proof fn bound_holds_for_each_field(bound: LowerBound, conflicts: [Fields], weights: [Weight]) {
  require bound.is_sound(conflicts, weights)

  claim every is_chosen: List<Bool>, field: Int {
    if covers(is_chosen, conflicts)
        and is_marked(is_chosen, field)
        and mentions(conflicts, field)
        and field < weights.size {
      share(conflicts, weights, is_chosen) >= bound.total + bound.spare[field]
    }
  }
}

proof fn floors_add_up(
  whole: [Fields],
  left: [Fields],
  right: [Fields],
  weights: [Weight],
  least: Int,
) {
  require are_sides(left, right, whole), is_joint_floor(least, left, right, weights)

  claim is_floor(least, whole, weights)

  prove stays_within(left, whole) and stays_within(right, whole)
}

// A cover either has a field that was pruned, and so reaches the limit, or covers what's left.
proof fn pruning_keeps_floor(
  conflicts: [Fields],
  affordable: [Fields],
  weights: [Weight],
  bound: LowerBound,
  limit: Int,
  least: Int,
) {
  require bound.is_sound(conflicts, weights), stays_within(affordable, conflicts)
  require is_floor(least, affordable, weights), least <= limit
  require every kept in affordable {
    any fields in conflicts {
      every field in fields {
        (field < bound.spare.size and bound.total + bound.spare[field] >= limit) or kept.has(field)
      }
    }
  }

  claim is_floor(least, conflicts, weights)

  prove every is_chosen: List<Bool> {
    if covers(is_chosen, conflicts) { share(conflicts, weights, is_chosen) >= least }
  } by {
    share_grows(affordable, conflicts, weights, is_chosen)
    prove every field in 0..weights.size {
      if is_marked(is_chosen, field) and mentions(conflicts, field) {
        bound.spare[field] <= share(conflicts, bound.spare, is_chosen)
      }
    }

    // These are the two cases: the cover has a pruned field, or it has none.
    prove share(conflicts, weights, is_chosen) >= limit or covers(is_chosen, affordable)
  }
}

proof fn branches_give_floor(
  conflicts: [Fields],
  uncovered: [Fields],
  narrowed: [Fields],
  weights: [Weight],
  field: Int,
  rest: Int,
  least: Int,
) {
  require 0 <= field < weights.size, mentions(conflicts, field)
  require whole_has(uncovered, conflicts), not mentions(uncovered, field)
  require stays_within(narrowed, conflicts)
  require every kept in narrowed {
    any fields in conflicts {
      every other in fields { other == field or kept.has(other) }
    }
  }

  require is_floor(rest, uncovered, weights), least <= rest + weights[field]
  require is_floor(least, narrowed, weights)

  claim is_floor(least, conflicts, weights)

  prove every is_chosen: List<Bool> {
    if covers(is_chosen, conflicts) { share(conflicts, weights, is_chosen) >= least }
  } by {
    if is_marked(is_chosen, field) {
      prove covers(is_chosen, uncovered)
      share_has_field(uncovered, conflicts, weights, is_chosen, field)
    } else {
      prove covers(is_chosen, narrowed)
      share_grows(narrowed, conflicts, weights, is_chosen)
    }
  }
}
