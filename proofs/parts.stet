// Lemmas that carry facts about the drafts over to the user's records.
part of parts

proof fn shown_record_is_encoded(whole: Partition, drafts: [Draft], record: Record) {
  require whole.fits(drafts), whole.shows(drafts, record)

  claim every at, part in whole.parts { part.schema.encodes(drafts[at].cells, record) }
}

proof fn shown_record_is_valid(whole: Partition, drafts: [Draft], record: Record) {
  require whole.fits(drafts), whole.shows(drafts, record)

  claim if whole.holds(drafts) { whole.is_valid(record) }

  shown_record_is_encoded(whole, drafts, record)
  prove is_complete(record, whole.fields)
  prove every part in whole.parts {
    if whole.holds(drafts) { rule.all_hold(whole.rules, part.rules, record) }
  }
}

// A valid record satisfies each part's model, however it's encoded.
proof fn valid_record_holds(whole: Partition, record: Record) {
  require whole.is_valid(record)

  claim every part in whole.parts { is_complete(record, part.schema.fields) }
  claim every part in whole.parts {
    every cells: List<Cell> {
      if part.schema.encodes(cells, record) { part.model.holds(cells) }
    }
  }
}

proof fn valid_record_holds_already(whole: Partition, record: Record, readings: [Reading]) {
  require were_read_from(readings, record, whole.parts)

  claim if whole.is_valid(record) { whole.holds_already(readings) }

  if whole.is_valid(record) { valid_record_holds(whole, record) }
}

pub spec fn drafts_of(whole: Partition, record: Record) -> [Draft] {
  claim result.size == whole.parts.size
  claim every at, draft in result { draft.cells == whole.parts[at].schema.cells_of(record) }

  whole.parts.map(part => Draft { cells: part.schema.cells_of(record), is_free: [] })
}

pub proof fn drafts_of_valid_record_hold(whole: Partition, record: Record) {
  require whole.is_valid(record)

  claim whole.holds(drafts_of(whole, record))
  claim every at, part in whole.parts {
    part.schema.encodes(drafts_of(whole, record)[at].cells, record)
  }

  valid_record_holds(whole, record)
}

proof fn valid_records_have_drafts(whole: Partition) {
  claim every record: Record {
    if whole.is_valid(record) {
      any drafts: List<Draft> { whole.holds(drafts) }
    }
  } by {
    drafts_of_valid_record_hold(whole, record)
  }
}

// Cells cost what the named fields weigh, if those are the recorded fields in which they differ.
proof fn cost_is_weight(
  reading: Reading,
  cells: [Cell],
  record: Record,
  named: Schema,
  names: [Text],
) {
  require reading.is_of(record, named)
  require every at, field in named.fields {
    if record.has(field.name) and differ_at(reading.cells, cells, at) { names.has(field.name) }
  }

  claim search.cost(reading.cells, cells, reading.weights) <= weight_of(names, named.fields)
  claim if every at, field in named.fields {
    if names.has(field.name) {
      record.has(field.name) and differ_at(reading.cells, cells, at)
    }
  } {
    search.cost(reading.cells, cells, reading.weights) == weight_of(names, named.fields)
  }
}

proof fn changed_fields_are_blamed(
  whole: Partition,
  record: Record,
  readings: [Reading],
  drafts: [Draft],
  blamed: List<Text>,
) {
  require is_readable(record, whole.fields),
    were_read_from(readings, record, whole.parts),
    drafts.size == whole.parts.size
  require every at, draft in drafts { draft_describes(draft, whole.parts[at].model, readings[at]) }
  require every name: Text {
    blamed.has(name) == (whole.frees(drafts, name) and record.has(name))
  }

  claim whole.fits(drafts), whole.blames(drafts, blamed, record)
  claim total_cost(readings, drafts) == weight_of(blamed, whole.fields)
  claim if are_untouched(drafts, readings) { blamed.size == 0 }

  prove every at, part in whole.parts {
    every position, field in part.schema.fields {
      blamed.has(field.name)
        == (record.has(field.name) and differ_at(readings[at].cells, drafts[at].cells, position))
    }
  }

  prove every at, part in whole.parts {
    search.cost(readings[at].cells, drafts[at].cells, readings[at].weights)
      == weight_of(blamed, part.schema.fields)
  } by {
    cost_is_weight(readings[at], drafts[at].cells, record, part.schema, blamed)
  }
}

proof fn cheapest_drafts_bound_records(
  whole: Partition,
  record: Record,
  readings: [Reading],
  least: Int,
) {
  require were_read_from(readings, record, whole.parts), whole.costs_at_least(least, readings)

  claim whole.needs_weight(least, record)

  prove every changed: List<Text>, other: Record {
    if whole.is_valid(other) and keeps_all_but(changed, record, other) {
      weight_of(changed, whole.fields) >= least
    }
  } by {
    drafts_of_valid_record_hold(whole, other)
    spec rivals = drafts_of(whole, other)
    prove whole.can_repair(readings, rivals)
    prove total_cost(readings, rivals) >= least
    prove every at, part in whole.parts {
      search.cost(readings[at].cells, rivals[at].cells, readings[at].weights)
        <= weight_of(changed, part.schema.fields)
    } by {
      cost_is_weight(readings[at], rivals[at].cells, record, part.schema, changed)
    }
  }
}

// If a blamed field had its recorded value, the other blamed fields would be a lighter repair.
pub proof fn blamed_fields_differ(
  whole: Partition,
  record: Record,
  blamed: List<Text>,
  repaired: Record,
) {
  require whole.is_valid(repaired), keeps_all_but(blamed, record, repaired)
  require whole.needs_weight(weight_of(blamed, whole.fields), record)
  require every name in blamed { whole.locations.has(name) }

  claim every name in blamed { repaired.get(name) != record.get(name) } by {
    spec others = blamed.filter(other => other != name)
    dropping_lightens(whole.fields, blamed, others, name)
    prove not keeps_all_but(others, record, repaired)
  }
}

proof fn dropping_lightens(fields: [Field], names: [Text], others: [Text], dropped: Text) {
  require every field in fields {
    field.weight > 0 and others.has(field.name) == (names.has(field.name) and field.name != dropped)
  }

  require names.has(dropped), any field in fields { field.name == dropped }

  claim weight_of(others, fields) < weight_of(names, fields)
}
