// Finds the lightest set of fields that repairs a record, when totals link its rules.
//
// A total has hundreds of equally light covers that each fail, and a new search for a cover after
// each would use up the budget. The walk goes through them depth first, and tries each as it's
// reached. It passes over those that leave out something that one of their fields needs.
import bitset { BitSet }
import ../budget { Budget, Undecided }
import ./cells { Cell, Draft, changes_at }
import ./contradiction { Contradiction }
import ./costs { cost, costs_at_least }
import ./cover { Cover, Fields, Weight }
import ./model { Model }
import ./needs { Needs }
import ./positions
import ./widening

part proofs/walk

type Walk {
  model: read Model,
  cells: [Cell],
  conflicts: List<Fields>,
  needs: Needs,
  schedule: widening.Schedule = widening.Schedule(),
}
  claim every fields in @conflicts { @model.needs_change(@cells, fields) }
  claim identical(@needs.model, @model) and @needs.cells == @cells

// The repairs that change all of the chosen fields, and none of the passed ones.
data Node {
  chosen: Fields = [],
  passed: BitSet = BitSet.new(),
  weights: List<Weight>,  // What's still to pay, so it's 0 for a chosen or a missing field.
}

spec fn Node.has(self, other: [Cell], model: Model, cells: [Cell]) -> Bool {
  model.can_repair(cells, other)
    and (every field in @chosen { changes_at(cells, other, field) })
    and every field: Int { not (@passed.has(field) and changes_at(cells, other, field)) }
}

// Each of the node's repairs adds at least this much to its chosen fields' weight.
spec fn Node.adds_at_least(self, least: Int, model: Model, cells: [Cell]) -> Bool {
  every other: List<Cell> {
    if @has(other, model, cells) { cost(cells, other, @weights) >= least }
  }
}

// Each of the node's repairs changes one of the fields.
spec fn Node.needs_change(self, fields: [Size], model: Model, cells: [Cell]) -> Bool {
  every other: List<Cell> {
    if @has(other, model, cells) {
      any field in fields { changes_at(cells, other, field) }
    }
  }
}

// Some fields that repair the record, or else what a node's repairs weigh at least.
type Outcome = repaired(Fields) | floor(i128)

// This is more than any repair weighs.
const no_repair = i128(1) << 120

// Returns the lightest fields that repair the record, or none if those weigh at least `limit`.
pub fn lightest(
  model: Model,
  cells: [Cell],
  weights: [Weight],
  conflicts: [Fields],
  floor: i128,
  limit: i128,
  edit budget: Budget,
) -> Cover? {
  proved require cells.size == weights.size, costs_at_least(floor, model, cells, weights)
  proved require every fields in conflicts { model.needs_change(cells, fields) }

  claim if succeeds {
    costs_at_least(cover.floor_of(result, limit), model, cells, weights)
  }

  claim if fails Contradiction(_) {
    every other: List<Cell> { not model.holds(other) }
  }

  var walk = Walk { model, cells, conflicts, needs: Needs(model, cells, edit budget) }
  root = Node { weights }
  var least = floor, best: Cover? = none
  while least < (best?.weight else limit) {
    invariant costs_at_least(least, model, cells, weights)

    // Weights such as 1,001 and 1,002 would otherwise take a walk for each of their sums.
    most = min(least + least / 16, (best?.weight else limit) - 1)
    outcome = walk.explore(root, most, edit budget) catch TooDeep(_) { fail Undecided.too_deep }
    match take outcome {
      :repaired(fields) => best = Cover {
        weight: fields.sum(field => i128(weights[field])),
        fields,
      }
      :floor(higher) => least = higher
    }
  }

  best
}

// Looks for one of the node's repairs that adds at most `spare` to its chosen fields' weight.
fn Walk.explore(edit self, node: Node, spare: i128, edit budget: Budget) -> Outcome {
  max_depth 1999  // This is as deep as the search for covers goes.

  proved require node.weights.size == @cells.size

  claim identical(@model, old @model) and @cells == old @cells
  claim if succeeds and result is :floor(least) { node.adds_at_least(least, @model, @cells) }
  claim if fails Contradiction(_) {
    every other: List<Cell> { not @model.holds(other) }
  }

  var unmet = @unmet(node, edit budget)
  while unmet.is_empty() {
    if @can_fill(node, edit budget) { return :repaired(node.chosen) }
    unmet = @unmet(node, edit budget)
  }

  branches = cover.branches(unmet, node.weights, spare, edit budget)
  proof branches_divide_node(node, branches, unmet, @model, @cells)

  // Each level holds its unmet sets, its branches and two copies of the weights.
  mark = budget.mark_room()
  budget.hold(48 * node.weights.size + unmet.sum(fields => 64 + 16 * fields.size))

  var floor = no_repair, rest = copy node
  for at, branch in branches {
    invariant every done in branches[..at] { rest.passed.has(done.field) }
    invariant every other: List<Cell> {
      if node.has(other, @model, @cells) {
        rest.has(other, @model, @cells) or cost(@cells, other, node.weights) >= floor
      }
    }

    if branch.floor > spare {
      floor = min(floor, branch.floor)
    } else {
      (child, weight) = (rest.choosing(branch.field, edit budget), node.weights[branch.field])
      outcome = @explore(child, spare - weight, edit budget)
      :floor(least) = outcome else {
        budget.release_to(mark)
        return outcome
      }

      proof child_bounds_branch(rest, child, branch.field, least, @model, @cells)
      floor = min(floor, weight + least)
    }

    rest.passed.add(branch.field)
  }

  budget.release_to(mark)
  :floor(floor)
}

fn Node.choosing(self, field: Size, edit budget: Budget) -> Node {
  budget.spend(20 + @weights.size / 4)
  var node = copy self
  node.chosen.push(field)
  node.weights[field] = 0
  node
}

// Returns sets of fields of which each of the node's repairs changes one more. They're the chosen
// fields' unmet needs if there are any, since those are few and short, or else the unmet conflicts.
fn Walk.unmet(self, node: Node, edit budget: Budget) -> List<Fields> {
  claim if succeeds {
    every fields in result { node.needs_change(fields, @model, @cells) }
  }

  var unmet = List<Fields>()
  for field in node.chosen {
    invariant every fields in unmet { node.needs_change(fields, @model, @cells) }

    unmet.append(node.unmet(@needs.of(field), edit budget))
  }

  if unmet.is_empty() { unmet = node.unmet(@conflicts, edit budget) }
  unmet.sort_by(fields => fields.size)
  unmet
}

// Returns the sets that have no chosen field, without their passed fields.
fn Node.unmet(self, sets: [Fields], edit budget: Budget) -> List<Fields> {
  claim if succeeds {
    every open in result {
      any fields in sets {
        every field in fields { @passed.has(field) or open.has(field) }
      }
    }
  }

  budget.spend((1 + sets.size) * (1 + @chosen.size))
  var unmet = List<Fields>()
  for fields in sets {
    if @chosen.any(field => positions.contains(fields, field)) { continue }
    budget.spend(10 + fields.size)
    unmet.push(fields.filter(field => not @passed.has(field)))
  }

  unmet
}

// Whether the node's chosen fields repair the record. If not, it learns a need or a conflict that
// they don't meet.
fn Walk.can_fill(edit self, node: Node, edit budget: Budget) -> Bool {
  claim if fails Contradiction(_) {
    every other: List<Cell> { not @model.holds(other) }
  }

  is_free = node.weights.map(weight => weight == 0)
  if node.chosen.any(field => @needs.learn(field, is_free, edit budget)) { return false }

  draft = Draft { cells: @cells, is_free }
  :blocked(found) = @model.complete(draft, edit budget) else return true
  @schedule.note(edit @conflicts, found, @model, draft, node.weights, edit budget)
  false
}
