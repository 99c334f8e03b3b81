// The engine knows fields and categories by their positions, so a record is a list of cells.
import ../rational { Rational }

pub type Cell = number(Rational) | category(Size)

// A record in which the free fields may be given any value, and the others are fixed.
pub data Draft { cells: List<Cell>, is_free: List<Bool> }

pub spec fn Draft.frees(self, field: Int) -> Bool { 0 <= field < @is_free.size and @is_free[field] }

// The cells have the draft's values in all of its fixed fields.
pub spec fn Draft.allows(self, cells: [Cell]) -> Bool {
  cells.size == @cells.size
    and every field, cell in cells { @frees(field) or cell == @cells[field] }
}

// The two have the same free fields, and differ only in those.
pub spec fn Draft.is_like(self, other: Draft) -> Bool {
  @is_free == other.is_free and other.allows(@cells)
}

// Returns the draft with a field fixed at this value.
pub fn Draft.settling(take self, field: Size, cell: Cell) -> Draft {
  @cells[field] = cell
  @is_free[field] = false
  self
}

// A field with no categories holds a number, and any other holds one of its categories.
pub spec fn Cell.fits(self, category_count: Int) -> Bool {
  match self {
    :number(_) => category_count == 0
    :category(category) => category < category_count
  }
}

pub spec fn all_fit(cells: [Cell], category_counts: [Size]) -> Bool {
  cells.size == category_counts.size
    and every field, cell in cells { cell.fits(category_counts[field]) }
}

// The cells differ from the draft only in its free fields, and those keep their kinds.
pub spec fn Draft.is_filled_by(self, cells: [Cell], category_counts: [Size]) -> Bool {
  @allows(cells) and if all_fit(@cells, category_counts) { all_fit(cells, category_counts) }
}

pub fn number_at(cells: [Cell], field: Size) -> read Rational {
  claim cells.get(field) is some(:number(_))
  claim result.numerator.value() == numerator_at(cells, field)
  claim result.denominator.value() == denominator_at(cells, field)

  :number(number) = cells[field] else panic("a linear rule only has numeric fields")
  number
}

pub spec fn differ_at(left: [Cell], right: [Cell], field: Int) -> Bool {
  left.get(field) != right.get(field)
}

// The field has another value. Fractions aren't proved to be in lowest terms, so to the prover this
// says more than `differ_at` does.
pub spec fn changes_at(left: [Cell], right: [Cell], field: Int) -> Bool {
  differ_at(left, right, field)
    and if left.get(field) is some(:number(_)) and right.get(field) is some(:number(_)) {
      numerator_at(left, field) * denominator_at(right, field)
        != numerator_at(right, field) * denominator_at(left, field)
    }
}

// Proofs have no fractions, so they multiply a record through by this common denominator.
pub spec fn scale(cells: [Cell]) -> Int {
  claim result > 0

  if cells.size == 0 { return 1 }
  scale(cells[..cells.size - 1]) * denominator_at(cells, cells.size - 1)
}

// A field's number times the record's scale.
pub spec fn scaled(cells: [Cell], field: Int) -> Int {
  claim result * denominator_at(cells, field) == numerator_at(cells, field) * scale(cells)

  if not 0 <= field < cells.size { return 0 }
  last = cells.size - 1
  if field == last { return numerator_at(cells, last) * scale(cells[..last]) }
  scaled(cells[..last], field) * denominator_at(cells, last)
}

pub spec fn numerator_at(cells: [Cell], field: Int) -> Int {
  if cells.get(field) is some(:number(number)) { number.numerator.value() } else { 0 }
}

pub spec fn denominator_at(cells: [Cell], field: Int) -> Int {
  claim result > 0

  if cells.get(field) is some(:number(number)) { number.denominator.value() } else { 1 }
}
