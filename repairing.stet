// Repairs a whole record: it searches each part, lists the fields to blame, and then rounds.
import ./budget { Budget, Undecided }
import ./engine/cells { Cell, Draft, differ_at }
import ./engine/contradiction { Contradiction }
import ./engine/costs { cost }
import ./engine/model { Model }
import ./engine/search
import ./filling { Filling, exact_drafts, rounded_drafts, unrounded_fillings }
import ./parts { Partition }
import ./readings { Reading, draft_describes, read_record, were_read_from }
import ./rounding
import ./schema { InvalidInput, Record, Schema, is_readable, weight_of }

part proofs/repairing

// A filling for each part, and the fields that they change, with their total weight.
pub data Suggestion { fillings: List<Filling>, blamed: List<Text>, weight: Int }

// Returns a cheapest repair of the record.
pub fn cheapest(whole: Partition, record: Record, work: Size) -> Suggestion {
  claim if succeeds {
    whole.holds(rounded_drafts(result.fillings))
      and whole.fits(rounded_drafts(result.fillings))
      and blames(whole, rounded_drafts(result.fillings), result.blamed, record)
  }

  claim if succeeds { whole.fits(exact_drafts(result.fillings)) }

  claim if succeeds {
    result.weight == weight_of(result.blamed, whole.fields)
      and whole.needs_weight(result.weight, record)
  }

  claim (fails InvalidInput(_)) == not is_readable(record, whole.fields)
  claim if is_readable(record, whole.fields) and whole.is_valid(record) {
    succeeds and result.weight == 0 and result.blamed.is_empty()
  }

  claim if fails Contradiction(_) {
    every other: Record { not whole.is_valid(other) }
  }

  // Only the search can be undecided, so rounding never loses a repair.
  claim if fails Undecided(_) {
    not any repair_parts(_, _, _) returned _ { true }
  }

  // The open fields, the weight and the exact values are the search's, which is never given places.
  claim if succeeds {
    any repair_parts(_, _, _) returned found {
      result.weight == found.1
        and exact_drafts(result.fillings) == found.0
        and every at, filling in result.fillings {
          found.0.get(at)?.is_free == filling.rounded.is_free
        }
    }
  }

  var budget = Budget(work)
  readings = read_record(whole, record)
  proof valid_record_holds_already(whole, record, readings)
  proof valid_records_have_drafts(whole)
  (drafts, weight) = repair_parts(whole, readings, edit budget)
  spec exact = drafts
  var fillings = unrounded_fillings(drafts)
  blamed = whole.free_fields(fillings).filter(name => record.has(name))
  proof changed_fields_are_blamed(whole, record, readings, exact, blamed)
  proof cheapest_drafts_bound_records(whole, record, readings, weight)
  rounding.round_repair(whole.parts, edit fillings, readings, work, leftover: budget)
  Suggestion { fillings, blamed, weight }
}

// Returns the cheapest repair of each part, and their total weight.
fn repair_parts(whole: Partition, readings: [Reading], edit budget: Budget) -> (List<Draft>, Int) {
  require readings.size == whole.parts.size

  claim if succeeds {
    whole.holds(result.0) and result.1 == total_cost(readings, result.0)
  }

  claim if succeeds { costs_at_least(whole, result.1, readings) }
  claim if succeeds {
    every at, draft in result.0 { draft_describes(draft, whole.parts[at].model, readings[at]) }
  }

  claim if holds_already(whole, readings) {
    succeeds and are_untouched(result.0, readings) and result.1 == 0
  }

  claim if fails Contradiction(_) {
    every drafts: List<Draft> { not whole.holds(drafts) }
  }

  var drafts = List<Draft>(), weight = 0
  for at, reading in readings {
    invariant drafts.size == at, weight == total_cost(readings, drafts)
    invariant every done, draft in drafts {
      whole.parts[done].model.holds(draft.cells)
        and is_cheapest(draft, whole.parts[done].model, readings[done])
        and draft_describes(draft, whole.parts[done].model, readings[done])
    }

    invariant if holds_already(whole, readings) {
      weight == 0 and every done, draft in drafts { draft.cells == readings[done].cells }
    }

    solution =
      search.cheapest_repair(whole.parts[at].model, reading.cells, reading.weights, edit budget)
    weight = weight.checked_add(solution.weight) else fail Undecided.overflow
    drafts.push(solution.draft)
  }

  proof cheapest_parts_are_cheapest(whole, readings, drafts)
  (drafts, weight)
}

spec fn is_cheapest(draft: Draft, model: Model, reading: Reading) -> Bool {
  opaque

  costs.costs_at_least(
    cost(reading.cells, draft.cells, reading.weights),
    model,
    reading.cells,
    reading.weights,
  )
}

// The record that was read satisfies every rule as it is.
spec fn holds_already(whole: Partition, readings: [Reading]) -> Bool {
  readings.size == whole.parts.size
    and every at, part in whole.parts { part.model.holds(readings[at].cells) }
}

// The total weight of the fields in which the drafts differ from the record.
spec fn total_cost(readings: [Reading], drafts: [Draft]) -> Int {
  range_list(0, min(readings.size, drafts.size))
    .sum(at => cost(readings[at].cells, drafts[at].cells, readings[at].weights))
}

// The rivals give each field that was read a value of its own kind, and satisfy every rule.
spec fn can_repair(whole: Partition, readings: [Reading], rivals: [Draft]) -> Bool {
  readings.size == whole.parts.size
    and rivals.size == whole.parts.size
    and every at, part in whole.parts {
      part.model.can_repair(readings[at].cells, rivals[at].cells)
    }
}

// No values for the record's fields satisfy every rule for less than `least`.
spec fn costs_at_least(whole: Partition, least: Int, readings: [Reading]) -> Bool {
  every rivals: List<Draft> {
    if can_repair(whole, readings, rivals) { total_cost(readings, rivals) >= least }
  }
}

spec fn are_untouched(drafts: [Draft], readings: [Reading]) -> Bool {
  drafts.size == readings.size and every at, draft in drafts { draft.cells == readings[at].cells }
}

// The drafts' free fields are the missing ones and the blamed ones. The others keep their values.
pub spec fn blames(whole: Partition, drafts: [Draft], blamed: [Text], record: Record) -> Bool {
  (every name, _ in whole.locations {
    whole.frees(drafts, name) == (blamed.has(name) or not record.has(name))
  })
    and (every name in blamed { record.has(name) })
    and every name, value in record { blamed.has(name) or whole.gives(drafts, name, value) }
}
