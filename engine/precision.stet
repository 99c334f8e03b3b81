// The decimal places that free fields are rounded to as they're filled.
import ../rational { Places }
import ./cells { Cell, number_at }

// A field that has no places is never rounded.
pub data Precision { places: Map<Size, Places> = Map() }

// Returns the free fields whose numbers have too many places.
pub fn Precision.misfits(self, cells: [Cell], is_free: [Bool]) -> List<Size> {
  var fields = List<Size>()
  for field, places in @places {
    if is_free[field] and not number_at(cells, field).fits(places) { fields.push(field) }
  }

  fields
}
