// Fellegi-Holt error localisation. A set of fields can repair a record exactly when it covers every
// implied rule that the record breaks. There are far too many of those to list, so the search takes
// the lightest cover of the ones that it knows. Eliminating that cover's fields either fills them,
// or derives a broken rule that the cover missed.
import ../budget { Budget, Undecided }
import ./cells { Cell, Draft }
import ./cover { Cover, Weight }
import ./model { Model }

// No record can satisfy the rules at these positions.
pub data Contradiction { rules: List<Size> }

Contradiction is Shown {
  fn text(self) -> Text { "no record can satisfy the rules at positions {@rules}" }
}

// `draft` satisfies the rules, and its free fields are the ones to change.
pub data Solution { draft: Draft, weight: Weight }

// A missing field has a weight of 0, and any cell of its kind. It's always free.
pub fn cheapest_repair(
  model: Model,
  cells: [Cell],
  weights: [Weight],
  edit budget: Budget,
) -> Solution {
  is_missing = weights.map(weight => weight == 0)

  // This takes nothing from the budget, so a valid record is never undecided.
  if model.accepts(cells) {
    return Solution { draft: Draft { cells, is_free: is_missing }, weight: 0 }
  }

  var conflicts = List<cover.Fields>(), chosen = Cover { fields: [], weight: 0 }
  loop {
    var is_free = copy is_missing
    for field in chosen.fields { is_free[field] = true }

    match take model.complete(Draft { cells: copy cells, is_free }, edit budget) {
      :filled(filled) => return Solution {
        draft: Draft { cells: filled, is_free },
        weight: Weight(chosen.weight),
      }
      :blocked(found) => for conflict in take found {
        if conflict.fields.is_empty() { fail Contradiction { rules: conflict.sources } }
        conflicts.push(conflict.fields)
      }
    }

    lightest = cover.lightest(
      conflicts,
      weights,
      i128(Int.max_value()) + 1,
      edit budget,
    ) catch TooDeep(_) {
      fail Undecided.too_deep
    }

    chosen = lightest else fail Undecided.overflow
  }
}
