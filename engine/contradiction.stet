// A conflict that has no field can't be mended, so it shows that the rules contradict each other.
import ./cover { Fields }
import ./model { Conflict }

// No record can satisfy the rules at these positions.
pub data Contradiction { rules: List<Size> }

Contradiction is Shown {
  fn text(self) -> Text { "no record can satisfy the rules at positions {@rules}" }
}

// Adds the fields of each conflict that was found.
pub fn note_conflicts(edit conflicts: List<Fields>, found: [Conflict]) fails Contradiction {
  for conflict in found {
    if conflict.fields.is_empty() { fail Contradiction { rules: conflict.sources } }
    conflicts.push(conflict.fields)
  }
}
