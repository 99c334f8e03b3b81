// Limits the work of a call, since the search can take exponential time or worse.

// The call gave up, and says nothing about whether a repair exists.
pub type Undecided = out_of_work | overflow | too_deep

Undecided is Shown {
  fn text(self) -> Text {
    match self {
      :out_of_work => "undecided: the work budget ran out, and a larger `work` may settle it"
      :overflow => "undecided: the fields to change weigh more than an Int holds"
      :too_deep => "undecided: the search went too deep for the stack"
    }
  }
}

// A step is about one look at a term of a rule, or one product of two 64-bit digits.
pub data Budget { steps_left: Size }

pub fn Budget.spend(edit self, steps: Size) fails Undecided {
  claim fails == (steps > old @steps_left)
  claim if succeeds { @steps_left == old @steps_left - steps }

  if steps > @steps_left { fail :out_of_work }
  @steps_left -= steps
}
