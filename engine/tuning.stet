// The numbers that steer the search, which were found by timing forms such as those in test/ and
// tests/. They can't make an answer wrong. But changing one changes which of several equally light
// repairs is given, and which calls are undecided.
import ./cover { Cover, Fields }
import ./model { Model }

// A rule with more fields than this counts as a total, and any other is narrow.
const most_narrow_fields = 8

pub fn is_total(field_count: Size) -> Bool { field_count > most_narrow_fields }

// This is all that the search does differently when a model has only plain rules.
//
// Eliminating fields from plain rules gives many conflicts at a time, so enough unrelated errors
// pile them up even with no wrong total. There the walk also waits for some length of them for each
// field of the lightest cover. With no such wait, long surveys with 30 errors were undecided. With
// twice as long, so were payrolls with a wrong total and eight wrong entries.
//
// Widening each total by itself only made forms with conditional rules slower.
pub table RuleKind | length_for_each_cover_field: Int | widens_each_total: Bool {
  plain            | 64                               | true
  conditional      | 0                                | false
}

pub fn RuleKind.of(model: Model) -> RuleKind {
  if model.disjunctions.is_empty() { :plain } else { :conditional }
}

// A small rule, such as opening + received = shipped + closing, gives conflicts of up to this many
// fields. Counting those would start the walk on forms that only have many unrelated errors. It's
// less than a total's fields, since the walk also helps a payroll of six people.
const most_short_conflict_fields = 4

// At an eighth of this, large surveys with unrelated errors were undecided more often. At eight
// times, small payrolls with wrong totals took several times as many steps.
const least_length_for_walk = 256

// Until long conflicts pile up, a search for covers is better, as it takes unrelated errors apart.
pub fn is_walk_due(kind: RuleKind, conflicts: [Fields], lightest: Cover) -> Bool {
  length =
    conflicts.sum(fields => if fields.size > most_short_conflict_fields { fields.size } else { 0 })
  length >= max(least_length_for_walk, kind.length_for_each_cover_field * lightest.fields.size)
}

// Widening is costly, so the walk does without it until it has this many conflicts. After each
// time, it waits until they've doubled.
pub const conflicts_before_widening = 32

pub fn conflicts_before_next_widening(conflict_count: Size) -> Size { 2 * conflict_count }

// The longer a walk goes on, the more it's worth to cut it short. But widening may well find
// nothing, so it never gets most of the default budget.
pub fn widening_work(conflict_count: Size) -> Size { min(50_000 * conflict_count, 20_000_000) }
