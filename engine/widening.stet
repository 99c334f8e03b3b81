// Now and then, frees more and more fields until the record can be filled. A total that's far off
// has a long conflict for each light set of fields, and this finds a short one that covers them
// all.
import ../budget { Budget }
import ./cover { Fields, Weight }

pub type Widening {
  due: Int = 32,     // It next starts once there are this many conflicts.
  stride: Size = 0,  // How many fields of each conflict it last freed, or 0 if it has stopped.
}

pub fn Widening.new() -> Widening { Widening {} }

// Frees the lightest fields of the conflicts from `first_new` on, twice as many as the last time
// but no more than half. Returns false, and frees nothing, if it's neither under way nor due.
pub fn Widening.widen(
  edit self,
  edit is_free: [Bool],
  conflicts: [Fields],
  first_new: Size,
  weights: [Weight],
  edit budget: Budget,
) -> Bool {
  if @stride == 0 and conflicts.size < @due { return false }

  @due = 2 * conflicts.size
  @stride = min(max(1, 2 * @stride), weights.size)
  for fields in conflicts[first_new..] {
    budget.spend(10 * fields.size)
    count = min(@stride, fields.size.ceil_div(2))
    for field in fields.sorted_by(field => weights[field]).first_items(count) {
      is_free[field] = true
    }
  }

  true
}

pub fn Widening.stop(edit self) { @stride = 0 }
