// Lemmas for the lower bounds that the walk finds.
part of walk

// The fields that one of the node's repairs changes are a cover of its unmet conflicts.
proof fn branches_divide_node(
  node: Node,
  branches: [cover.Branch],
  unmet: [Fields],
  model: Model,
  cells: [Cell],
) {
  require node.weights.size == cells.size, cells.size <= Size.max_items()
  require cover.are_branches(branches, unmet, node.weights)
  require every fields in unmet { node.needs_change(fields, model, cells) }

  claim every other: List<Cell> {
    if node.has(other, model, cells) {
      (any branch in branches { changes_at(cells, other, branch.field) })
        and every branch in branches {
          if changes_at(cells, other, branch.field) {
            cost(cells, other, node.weights) >= branch.floor
          }
        }
    }
  } by {
    spec is_changed = range_list(0, cells.size).map(field => changes_at(cells, other, field))

    prove if node.has(other, model, cells) { cover.covers(is_changed, unmet) }
    prove cover.share(unmet, node.weights, is_changed) <= cost(cells, other, node.weights)
  }
}

// A repair that changes the field pays for it, and is one of the child's.
proof fn child_bounds_branch(
  node: Node,
  child: Node,
  field: Size,
  least: Int,
  model: Model,
  cells: [Cell],
) {
  require field < node.weights.size, child.weights == node.weights.with_item_at(field, 0)
  require child.chosen == node.chosen + [field], identical(child.passed, node.passed)
  require child.adds_at_least(least, model, cells)

  claim every other: List<Cell> {
    if node.has(other, model, cells) and changes_at(cells, other, field) {
      cost(cells, other, node.weights) >= node.weights[field] + least
    }
  }
}
