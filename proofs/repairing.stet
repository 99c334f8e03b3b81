// Lemmas that carry the search's bounds on each part over to the user's whole record.
part of repairing

proof fn valid_record_holds_already(whole: Partition, record: Record, readings: [Reading]) {
  require were_read_from(readings, record, whole.parts)

  claim if whole.is_valid(record) { holds_already(whole, readings) }

  if whole.is_valid(record) { parts.valid_record_holds(whole, record) }
}

proof fn valid_records_have_drafts(whole: Partition) {
  claim every record: Record {
    if whole.is_valid(record) {
      any drafts: List<Draft> { whole.holds(drafts) }
    }
  } by {
    parts.drafts_of_valid_record_hold(whole, record)
  }
}

// Cells cost what the named fields weigh, if those are the recorded fields in which they differ.
proof fn cost_is_weight(
  reading: Reading,
  cells: [Cell],
  record: Record,
  named: Schema,
  names: [Text],
) {
  require reading.is_of(record, named)
  require every at, field in named.fields {
    if record.has(field.name) and differ_at(reading.cells, cells, at) { names.has(field.name) }
  }

  claim cost(reading.cells, cells, reading.weights) <= weight_of(names, named.fields)
  claim if every at, field in named.fields {
    if names.has(field.name) {
      record.has(field.name) and differ_at(reading.cells, cells, at)
    }
  } {
    cost(reading.cells, cells, reading.weights) == weight_of(names, named.fields)
  }
}

proof fn changed_fields_are_blamed(
  whole: Partition,
  record: Record,
  readings: [Reading],
  drafts: [Draft],
  blamed: List<Text>,
) {
  require is_readable(record, whole.fields),
    were_read_from(readings, record, whole.parts),
    drafts.size == whole.parts.size
  require every at, draft in drafts { draft_describes(draft, whole.parts[at].model, readings[at]) }
  require every name: Text {
    blamed.has(name) == (whole.frees(drafts, name) and record.has(name))
  }

  claim whole.fits(drafts), blames(whole, drafts, blamed, record)
  claim total_cost(readings, drafts) == weight_of(blamed, whole.fields)
  claim if are_untouched(drafts, readings) { blamed.size == 0 }

  prove every at, part in whole.parts {
    every position, field in part.schema.fields {
      blamed.has(field.name)
        == (record.has(field.name) and differ_at(readings[at].cells, drafts[at].cells, position))
    }
  }

  prove every at, part in whole.parts {
    cost(readings[at].cells, drafts[at].cells, readings[at].weights)
      == weight_of(blamed, part.schema.fields)
  } by {
    cost_is_weight(readings[at], drafts[at].cells, record, part.schema, blamed)
  }
}

proof fn cheapest_drafts_bound_records(
  whole: Partition,
  record: Record,
  readings: [Reading],
  least: Int,
) {
  require were_read_from(readings, record, whole.parts), costs_at_least(whole, least, readings)

  claim whole.needs_weight(least, record)

  prove every changed: List<Text>, other: Record {
    if whole.is_valid(other) and parts.keeps_all_but(changed, record, other) {
      weight_of(changed, whole.fields) >= least
    }
  } by {
    parts.drafts_of_valid_record_hold(whole, other)
    spec rivals = parts.drafts_of(whole, other)
    prove can_repair(whole, readings, rivals)
    prove total_cost(readings, rivals) >= least
    prove every at, part in whole.parts {
      cost(readings[at].cells, rivals[at].cells, readings[at].weights)
        <= weight_of(changed, part.schema.fields)
    } by {
      cost_is_weight(readings[at], rivals[at].cells, record, part.schema, changed)
    }
  }
}

proof fn cheapest_parts_are_cheapest(whole: Partition, readings: [Reading], drafts: [Draft]) {
  require readings.size == whole.parts.size, drafts.size == readings.size
  require every at, draft in drafts { is_cheapest(draft, whole.parts[at].model, readings[at]) }

  claim costs_at_least(whole, total_cost(readings, drafts), readings)

  prove every rivals: List<Draft> {
    if can_repair(whole, readings, rivals) {
      total_cost(readings, rivals) >= total_cost(readings, drafts)
    }
  } by {
    prove every at, reading in readings {
      cost(reading.cells, rivals[at].cells, reading.weights)
        >= cost(reading.cells, drafts[at].cells, reading.weights)
    }
  }
}
