// Limits the work of a call, since the search can take exponential time or worse.

// The call gave up, and says nothing about whether a repair exists.
pub type Undecided = out_of_work | overflow | too_deep

Undecided is Shown {
  fn text(self) -> Text {
    match self {
      :out_of_work => "undecided: the work budget ran out, and a larger `work` may settle it"
      :overflow => "undecided: the fields to change weigh more than an Int holds"
      :too_deep => "undecided: the search went too deep for the stack"
    }
  }
}

// A step is about one look at a term of a rule, or one product of two 64-bit digits.
// Steps alone would bound memory only loosely, since a single one can keep several bytes. So the
// budget also has room for what the search holds at one time, which it gets back afterward.
//
// A function that holds bytes starts with `mark_room`, and calls `release_to` before it returns. If
// it fails, it releases nothing. The failure either ends the user's call, whose budget is then
// dropped, or is caught by `attempt`, which gives back all the room that its job held. So don't
// catch an Undecided anywhere else and then go on with the same budget.
pub type Budget { pub readonly steps_left: Size, pub readonly bytes_left: Int }

// How much room a budget had at some point.
pub type RoomMark { bytes_left: Int }

const bytes_per_step = 2

pub fn Budget.new(work: Size) -> Budget { Budget.of(steps: work, bytes: work * bytes_per_step) }

pub fn Budget.of(steps: Size, bytes: Int) -> Budget {
  Budget { steps_left: steps, bytes_left: bytes }
}

pub fn Budget.spend(edit self, steps: Size) fails Undecided {
  claim fails == (steps > old @steps_left)
  claim if succeeds { @steps_left == old @steps_left - steps }

  if steps > @steps_left { fail :out_of_work }
  @steps_left -= steps
}

// Takes room for some more bytes, or gives it back if `bytes` is negative.
pub fn Budget.hold(edit self, bytes: Int) fails Undecided {
  claim fails == (bytes > old @bytes_left)
  claim if succeeds { @bytes_left == old @bytes_left - bytes }
  claim @steps_left == old @steps_left

  if bytes > @bytes_left { fail :out_of_work }
  @bytes_left -= bytes
}

pub fn Budget.mark_room(self) -> RoomMark { RoomMark { bytes_left: @bytes_left } }

// Gives back all the bytes that have been held since the mark.
pub fn Budget.release_to(edit self, mark: RoomMark) { @bytes_left = mark.bytes_left }

// Runs a job on what's left of this budget, or on at most `most_work` of it. Returns none if that
// isn't enough, so a smaller budget may give a different answer. Only rounding is allowed that.
pub fn Budget.attempt<T: Owned>(
  edit self,
  most_work: Size?,
  job: fn(edit Budget) -> T fails Undecided,
) -> T? {
  granted = @share(most_work)
  var left = copy granted
  outcome = some(job(edit left)) catch _ { none }
  @steps_left -= granted.steps_left - left.steps_left
  outcome
}

// For work that a search can do without. Returns none if the job needs more than `work`. It fails
// if this budget runs out first, so that a small budget never gives a different answer.
pub fn Budget.try_with<T: Owned>(
  edit self,
  work: Size,
  job: fn(edit Budget) -> T fails Undecided,
) -> T? fails Undecided {
  is_short = @share(work) != Budget(work)
  outcome = @attempt(work, job)
  if outcome is none and is_short { fail :out_of_work }
  outcome
}

fn Budget.share(self, most_work: Size?) -> Budget {
  wanted = Budget(most_work else return self)
  Budget {
    steps_left: min(@steps_left, wanted.steps_left),
    bytes_left: min(@bytes_left, wanted.bytes_left),
  }
}
