// Settles one of a repair's open fields, and fills the others in its part again to fit.
import ./budget { Budget }
import ./engine/cells { Draft }
import ./filling { Filling, exact_drafts, rounded_drafts }
import ./parts { Partition }
import ./rounding
import ./schema { Record, Value }

// Settles an open field with this value, and returns its part's new filling. Returns none if the
// other open fields can't then be filled.
pub fn chosen(
  whole: Partition,
  fillings: [Filling],
  name: Str,
  value: Value,
  work: Size,
) -> Filling? {
  proved require whole.fits(rounded_drafts(fillings))
    and whole.frees(rounded_drafts(fillings), name)
  proved require whole.fits(exact_drafts(fillings))

  spec drafts = rounded_drafts(fillings)
  claim if succeeds and result is some(filling) {
    settles(
      whole,
      rounded_drafts(fillings.with_item_at(whole.locations[name].part, filling)),
      drafts,
      name,
      value,
    ) and whole.fits(exact_drafts(fillings.with_item_at(whole.locations[name].part, filling)))
  }

  claim if succeeds and result is none {
    every other: Record {
      not (other.get(name) == value and completes(whole, drafts, other))
    }
  }

  location = whole.locations[name]
  part = whole.parts[location.part]
  cell = part.schema.cell(location.position, value) catch _ { return none }
  start = fillings[location.part].rounded.settling(location.position, cell)
  exact_start = fillings[location.part].exact.settling(location.position, cell)

  var budget = Budget(work)
  :filled(cells) = part.model.complete(exact_start, edit budget) else {
    prove every other: Record {
      not (other.get(name) == value and completes(whole, drafts, other))
    } by {
      if other.get(name) == value and completes(whole, drafts, other) {
        completion_is_allowed(whole, drafts, location.part, other)
      }
    }

    return none
  }

  var filling = Filling.unrounded(Draft { cells, is_free: start.is_free })
  rounding.round_choice(part, edit filling, start, exact_start, work, leftover: budget)
  filling
}

// After the choice, the field has the value and isn't open, and the settled fields are as before.
pub spec fn settles(
  whole: Partition,
  after: [Draft],
  before: [Draft],
  name: Str,
  value: Value,
) -> Bool {
  whole.fits(after)
    and (if whole.holds(before) { whole.holds(after) })
    and whole.gives(after, name, value)
    and (every other: Text {
      whole.frees(after, other) == (whole.frees(before, other) and other != name)
    })
    and every other: Text, kept: Value {
      whole.frees(before, other)
        or whole.gives(after, other, kept) == whole.gives(before, other, kept)
    }
}

// The record is valid, and has the drafts' value for each field that they don't leave open.
pub spec fn completes(whole: Partition, drafts: [Draft], record: Record) -> Bool {
  whole.is_valid(record) and every name, _ in whole.locations {
    whole.frees(drafts, name)
      or (record.get(name) is some(value) and whole.gives(drafts, name, value))
  }
}

// A record that completes the drafts is one way to fill each part's draft.
proof fn completion_is_allowed(whole: Partition, drafts: [Draft], at: Int, record: Record) {
  require whole.fits(drafts), completes(whole, drafts, record), 0 <= at < drafts.size

  spec part = whole.parts[at]
  claim part.schema.encodes(part.schema.cells_of(record), record)
  claim part.model.holds(part.schema.cells_of(record))
  claim drafts[at].allows(part.schema.cells_of(record))

  parts.drafts_of_valid_record_hold(whole, record)
}
