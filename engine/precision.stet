// The decimal places that free fields are rounded to as they're filled.
import ../rational { Places }
import ./cells { Cell, number_at }

// A field that has no places is never rounded.
pub data Precision {
  places: Map<Size, Places> = Map(),
  early: Set<Size> = Set(),  // Fields with places that are to be filled before the others.
  most_tries: Size? = none,  // For each number. It stays exact if that many roundings don't work.
}

// A field of higher priority is filled sooner, so it's eliminated later. Of the early fields, those
// with the fewest places go first, since a finer field can make up for their rounding.
pub fn Precision.priority(self, field: Size) -> Int {
  if @early.has(field) { -@places[field] } else { Int.min_value() }
}

// Returns the free fields whose numbers have too many places.
pub fn Precision.misfits(self, cells: [Cell], is_free: [Bool]) -> List<Size> {
  claim every field in result {
    is_free.get(field) == true and cells.get(field) is some(:number(_))
  }

  var fields = List<Size>()
  for field, places in @places {
    if is_free[field] and not number_at(cells, field).fits(places) { fields.push(field) }
  }

  fields
}
