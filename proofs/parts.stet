// Lemmas that carry facts about the drafts over to the user's records.
part of parts

proof fn shown_record_is_encoded(whole: Partition, drafts: [Draft], record: Record) {
  require whole.fits(drafts), whole.shows(drafts, record)

  claim every at, part in whole.parts { part.schema.encodes(drafts[at].cells, record) }
}

proof fn shown_record_is_valid(whole: Partition, drafts: [Draft], record: Record) {
  require whole.fits(drafts), whole.shows(drafts, record)

  claim if whole.holds(drafts) { whole.is_valid(record) }

  shown_record_is_encoded(whole, drafts, record)
  prove is_complete(record, whole.fields)
  prove every part in whole.parts {
    if whole.holds(drafts) { rule.all_hold(whole.rules, part.rules, record) }
  }
}

// A valid record satisfies each part's model, however it's encoded.
pub proof fn valid_record_holds(whole: Partition, record: Record) {
  require whole.is_valid(record)

  claim every part in whole.parts { is_complete(record, part.schema.fields) }
  claim every part in whole.parts {
    every cells: List<Cell> {
      if part.schema.encodes(cells, record) { part.model.holds(cells) }
    }
  }
}

pub spec fn drafts_of(whole: Partition, record: Record) -> [Draft] {
  claim result.size == whole.parts.size
  claim every at, draft in result { draft.cells == whole.parts[at].schema.cells_of(record) }

  whole.parts.map(part => Draft { cells: part.schema.cells_of(record), is_free: [] })
}

pub proof fn drafts_of_valid_record_hold(whole: Partition, record: Record) {
  require whole.is_valid(record)

  claim whole.holds(drafts_of(whole, record))
  claim every at, part in whole.parts {
    part.schema.encodes(drafts_of(whole, record)[at].cells, record)
  }

  valid_record_holds(whole, record)
}

// If a blamed field had its recorded value, the other blamed fields would be a lighter repair.
pub proof fn blamed_fields_differ(
  whole: Partition,
  record: Record,
  blamed: List<Text>,
  repaired: Record,
) {
  require whole.is_valid(repaired), keeps_all_but(blamed, record, repaired)
  require whole.needs_weight(weight_of(blamed, whole.fields), record)
  require every name in blamed { whole.locations.has(name) }

  claim every name in blamed { repaired.get(name) != record.get(name) } by {
    spec others = blamed.filter(other => other != name)
    dropping_lightens(whole.fields, blamed, others, name)
    prove not keeps_all_but(others, record, repaired)
  }
}

proof fn dropping_lightens(fields: [Field], names: [Text], others: [Text], dropped: Text) {
  require every field in fields {
    field.weight > 0 and others.has(field.name) == (names.has(field.name) and field.name != dropped)
  }

  require names.has(dropped), any field in fields { field.name == dropped }

  claim weight_of(others, fields) < weight_of(names, fields)
}
