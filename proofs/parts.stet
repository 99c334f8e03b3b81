// Lemmas that carry facts about the drafts over to the user's records.
part of parts

proof fn shown_record_is_encoded(whole: Partition, drafts: [Draft], record: Record) {
  require whole.fits(drafts), whole.shows(drafts, record)

  claim every at, part in whole.parts { part.schema.encodes(drafts[at].cells, record) }
}

proof fn shown_record_is_valid(whole: Partition, drafts: [Draft], record: Record) {
  require whole.fits(drafts), whole.shows(drafts, record)

  claim if whole.holds(drafts) { whole.is_valid(record) }

  shown_record_is_encoded(whole, drafts, record)
  prove is_complete(record, whole.fields)
  prove every part in whole.parts {
    if whole.holds(drafts) { rule.all_hold(whole.rules, part.rules, record) }
  }
}
