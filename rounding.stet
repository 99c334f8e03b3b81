// Rounds the open fields to their decimal places, once the search has filled them exactly. The
// search itself never rounds, so that places can't affect what it blames or whether it's decided.
//
// A part is rounded by filling its open fields again, in these tries:
// 1. A full try rounds each number in its turn, however many roundings that takes.
// 2. If the full try runs out, a quick one allows each number two roundings.
// 3. If the quick try runs out too, the part stays exact.
// Either try ends with a second pass if some numbers still have too many places.
import ./budget { Budget }
import ./engine/cells { Cell, Draft }
import ./engine/model { Model }
import ./engine/precision { Precision }
import ./filling { Filling }
import ./parts { Part }
import ./readings { Reading, draft_describes }

// What one call may spend on rounding.
data Allowance {
  // The parts share this in turn. It's as much again as the call's `work`, so that a search that
  // takes nearly all of that is still rounded.
  for_full_tries: Budget,
  // One number can use up the above. So each part also has its own share of what the search left.
  for_each_quick_try: Budget,
}

fn Allowance.new(work: Size, leftover: Budget, part_count: Size) -> Allowance {
  Allowance {
    for_full_tries: Budget(work),
    for_each_quick_try: Budget.of(leftover.steps_left / part_count, leftover.bytes_left),
  }
}

const roundings_in_a_quick_try = 2

// A valid repair is at hand by then, so a second pass mustn't use up the other parts' steps.
const second_pass_work = 5_000_000

// Rounds each part of a new repair that needs it, starting from the recorded values.
pub fn round_repair(
  parts: [Part],
  edit fillings: List<Filling>,
  readings: [Reading],
  work: Size,
  leftover: Budget,
) {
  proved require fillings.size == parts.size and readings.size == parts.size
  proved require every at, part in parts {
    part.agrees_on_kinds()
      and is_sound(part, fillings[at])
      and part.schema.fits(readings[at].cells)
      and draft_describes(fillings[at].exact, part.model, readings[at])
  }

  // Only the open fields' values change.
  claim fillings.size == parts.size and every at, part in parts {
    is_sound(part, fillings[at]) and fillings[at].exact == (old fillings)[at].exact
  }

  var unrounded = List<Size>()
  for at, part in parts {
    if has_misfits(part, fillings[at].exact) { unrounded.push(at) }
  }

  if unrounded.is_empty() { return }

  var allowance = Allowance(work, leftover, unrounded.size)
  for at in unrounded {
    recorded = Draft { cells: readings[at].cells, is_free: fillings[at].exact.is_free }
    cells = rounded(parts[at], recorded, edit allowance) else continue
    fillings[at].round_to(cells)
  }
}

// Rounds the fields that a choice has adjusted, starting from the values that were shown before it.
// `start` has those values with the choice, and `exact_start` is what the search began from.
pub fn round_choice(
  part: Part,
  edit filling: Filling,
  start: Draft,
  exact_start: Draft,
  work: Size,
  leftover: Budget,
) {
  proved require part.agrees_on_kinds() and is_sound(part, filling)
  proved require part.schema.fits(start.cells) and start.is_like(filling.exact)

  claim is_sound(part, filling) and filling.exact == old filling.exact

  if start == exact_start and not has_misfits(part, filling.exact) { return }

  var allowance = Allowance(work, leftover, part_count: 1)
  cells = rounded(part, start, edit allowance) else return
  filling.round_to(cells)
}

// What's shown has a value of the right kind for each field, and satisfies the part's rules.
pub spec fn is_sound(part: Part, filling: Filling) -> Bool {
  part.schema.fits(filling.rounded.cells) and part.model.holds(filling.rounded.cells)
}

fn has_misfits(part: Part, draft: Draft) -> Bool {
  not part.schema.precision.misfits(draft.cells, draft.is_free).is_empty()
}

// Fills a draft that's known to be solvable, with rounding. Returns none if both tries run out.
fn rounded(part: Part, start: Draft, edit allowance: Allowance) -> List<Cell>? {
  claim if result is some(cells) {
    part.model.holds(cells) and part.model.is_filling(cells, start)
  }

  full = part.schema.precision
  if one_try(part.model, start, full, edit allowance.for_full_tries) is some(cells) { return cells }

  quick = Precision { ..full, most_tries: roundings_in_a_quick_try }
  var share = copy allowance.for_each_quick_try
  one_try(part.model, start, quick, edit share)
}

// The fields filled before a number can pin it to a value with too many places. So a second pass
// starts from the first one's values, with such numbers filled first, and is kept if it leaves
// fewer. Returns none if the first pass runs out.
fn one_try(model: Model, start: Draft, precision: Precision, edit budget: Budget) -> List<Cell>? {
  claim if result is some(cells) { model.holds(cells) and model.is_filling(cells, start) }

  first = try one_pass(model, start, precision, most_work: none, edit budget)
  pinned = precision.misfits(first, start.is_free)
  if pinned.is_empty() { return first }

  (again, reordered) =
    (Draft { ..start, cells: first }, Precision { ..precision, early: Set.of(pinned) })
  second = one_pass(model, again, reordered, second_pass_work, edit budget) else return first
  if precision.misfits(second, start.is_free).size < pinned.size { second } else { first }
}

// Returns none if it runs out of work or room.
fn one_pass(
  model: Model,
  start: Draft,
  precision: Precision,
  most_work: Size?,
  edit budget: Budget,
) -> List<Cell>? {
  claim if result is some(cells) { model.holds(cells) and model.is_filling(cells, start) }

  completion =
    try budget.attempt(most_work, (edit share) => model.complete(start, edit share, precision))
  :filled(cells) = completion else panic("these fields have been filled before")
  cells
}
