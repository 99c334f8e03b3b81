// Walks through the covers that weigh the same as a lightest one, while new conflicts come in.
//
// A total over conditional rules can have hundreds of those that each fail, and an exact search for
// each would use up the budget. The walk picks up where it left off instead. Nothing depends on its
// finding them all, since the search only ends on an exact cover.
import ../budget { Budget }
import ./cover { Fields, Weight }
import ./positions

pub type Ties {
  weight: i128,
  patience: Size,  // The most steps to spend on the next cover. An exact search would be quicker.
  choices: List<Choice> = [],
  // Fields whose covers have been walked, given the choices before them.
  passed: Set<Size> = Set(),
}

// One of a conflict's fields is in the cover. Those before it are passed.
data Choice { fields: Fields, at: Size = 0 }

// No cover may weigh less than `weight`.
pub fn Ties.new(weight: i128, patience: Size) -> Ties { Ties { weight, patience } }

// Returns the next cover, or none if there are no more, or it has lost patience. The conflicts have
// to include those of the last call, and each has to be in rising order.
pub fn Ties.next(
  edit self,
  conflicts: [Fields],
  weights: [Weight],
  edit budget: Budget,
) -> Fields? {
  start = budget.steps_left
  while start - budget.steps_left <= @patience {
    chosen = @choices.map(choice => choice.fields[choice.at])
    var fields = @narrowest(conflicts, chosen, weights, edit budget) else return chosen
    if not fields.is_empty() {
      // A heavy field, such as the total itself, can do the work of many light ones.
      budget.spend(10 * fields.size)
      fields.sort_by(field => -weights[field])
      @choices.push(Choice { fields })
    } else if not @advance() {
      return none
    }
  }

  none
}

// Of the conflicts that the chosen fields miss, takes the one with the fewest fields that could
// still be chosen, and returns those. Returns none if they miss no conflict.
fn Ties.narrowest(
  self,
  conflicts: [Fields],
  chosen: [Size],
  weights: [Weight],
  edit budget: Budget,
) -> Fields? {
  budget.spend(10 + chosen.size)
  spare = @weight - chosen.sum(field => i128(weights[field]))
  var narrowest: Fields? = none
  for fields in conflicts {
    budget.spend(1 + chosen.size)
    if chosen.any(field => positions.contains(fields, field)) { continue }

    budget.spend(10 + 2 * fields.size)
    open = fields.filter(field => weights[field] <= spare and not @passed.has(field))
    if open.is_empty() { return open }
    if narrowest is some(other) and other.size <= open.size { continue }
    narrowest = open
  }

  narrowest
}

// Moves the last choice on to its next field, or else an earlier one. Returns false at the end.
fn Ties.advance(edit self) -> Bool {
  while @choices.pop() is some(choice) {
    if choice.at + 1 < choice.fields.size {
      @passed.add(choice.fields[choice.at])
      @choices.push(Choice { ..choice, at: choice.at + 1 })
      return true
    }

    for field in choice.fields { _ = @passed.swap_remove(field) }
  }

  false
}
