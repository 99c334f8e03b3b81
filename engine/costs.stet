// What a repair costs. The search and the walk both state their claims in these terms.
import ./cells { Cell, differ_at }
import ./cover { Weight }
import ./model { Model }

// The total weight of the fields in which two records differ.
pub spec fn cost(cells: [Cell], other: [Cell], weights: [Weight]) -> Int {
  claim result >= 0

  range_list(0, weights.size)
    .sum(field => if differ_at(cells, other, field) { weights[field] } else { 0 })
}

// No record that satisfies the rules can be reached for less than `least`.
pub spec fn costs_at_least(least: Int, model: Model, cells: [Cell], weights: [Weight]) -> Bool {
  every other: List<Cell> {
    if model.can_repair(cells, other) { cost(cells, other, weights) >= least }
  }
}
