// Categorical rules, and how two of them imply a third.
import bitset { BitSet }
import ./cells { Cell }
import ./positions

// That a field has one of these categories.
pub data Option { field: Size, categories: BitSet }

// The rule that at least one option is met. So a forbidden combination has an option for each of
// its fields, with the categories that the combination doesn't list. No two options have the same
// field, and none is empty.
pub data Clause {
  options: List<Option>,
  sources: List<Size> = [],  // The positions of the user's rules that it follows from.
}

pub fn Option.is_met(self, cells: [Cell]) -> Bool {
  cells.get(@field) is some(:category(category)) and @categories.has(category)
}

// What it means for a record to satisfy a clause.
pub spec fn Clause.holds(self, cells: [Cell]) -> Bool {
  any option in @options { option.is_met(cells) }
}

pub fn Clause.accepts(self, cells: [Cell]) -> Bool {
  claim result == @holds(cells)

  @options.any(option => option.is_met(cells))
}

pub fn Clause.fields(self) -> List<Size> { @options.map(option => option.field) }

// Returns the categories of a field that satisfy the clause, or none if it has no such option.
pub fn Clause.categories(self, field: Size) -> read BitSet? {
  (try @options.first_where(option => option.field == field)).categories
}

// Returns a clause that the two imply: either `field` satisfies both, or another field satisfies
// one.
pub fn Clause.resolve(self, other: Clause, field: Size) -> Clause {
  var clause = Clause { options: [], sources: positions.union(@sources, other.sources) }
  for option in @options {
    if option.field != field {
      clause.allow(option)
    } else if other.categories(field) is some(theirs) {
      var shared = copy option
      shared.categories.retain_all(theirs)
      if not shared.categories.is_empty() { clause.allow(shared) }
    }
  }

  for option in other.options {
    if option.field != field { clause.allow(option) }
  }

  clause
}

// Adds another way to satisfy the clause.
pub fn Clause.allow(edit self, option: Option) {
  if @options.find_where(each => each.field == option.field) is some(at) {
    @options[at].categories.add_all(option.categories)
  } else {
    @options.push(option)
  }
}
