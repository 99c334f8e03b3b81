// Categorical rules, and how two of them imply a third.
import bitset { BitSet }
import ./cells { Cell }
import ./positions

// That a field has one of these categories.
pub data Option { field: Size, categories: BitSet }

// The rule that at least one option is met. So a forbidden combination has an option for each of
// its fields, with the categories that the combination doesn't list. No two options have the same
// field, and none is empty.
pub data Clause {
  options: List<Option>,
  sources: List<Size> = [],  // The positions of the user's rules that it follows from.
}

pub fn Option.is_met(self, cells: [Cell]) -> Bool {
  cells.get(@field) is some(:category(category)) and @categories.has(category)
}

// What it means for a record to satisfy a clause.
pub spec fn Clause.holds(self, cells: [Cell]) -> Bool {
  any option in @options { option.is_met(cells) }
}

// Every record that satisfies the rules satisfies this clause.
pub spec fn Clause.follows_from(self, rules: [Clause]) -> Bool {
  opaque

  every cells: List<Cell> {
    if every rule in rules { rule.holds(cells) } { @holds(cells) }
  }
}

pub fn Clause.accepts(self, cells: [Cell]) -> Bool {
  claim result == @holds(cells)

  @options.any(option => option.is_met(cells))
}

pub fn Clause.fields(self) -> List<Size> { @options.map(option => option.field) }

// How many 64-bit words its sources and its sets of categories take.
pub fn Clause.words(self) -> Size {
  @sources.size + @options.sum(option => option.categories.key().size)
}

// Returns the categories of a field that satisfy the clause, or none if it has no such option.
pub fn Clause.categories(self, field: Size) -> read BitSet? {
  (try @options.first_where(option => option.field == field)).categories
}

// Returns a clause that the two imply: either `field` satisfies both, or another field satisfies
// one. Both have to mention the field.
pub fn Clause.resolve(self, other: Clause, field: Size) -> Clause {
  claim every cells: List<Cell> {
    if @holds(cells) and other.holds(cells) { result.holds(cells) }
  }

  var clause = Clause { options: [], sources: positions.union(@sources, other.sources) }
  for theirs in other.options {
    if theirs.field != field { clause.allow(theirs) } else { clause.allow_together(self, theirs) }
  }

  clause
}

// Returns the clause that this one or the other is met.
pub fn Clause.either(self, other: Clause) -> Clause {
  claim every cells: List<Cell> { result.holds(cells) == (@holds(cells) or other.holds(cells)) }

  var clause = Clause { options: copy @options, sources: positions.union(@sources, other.sources) }
  for theirs in other.options { clause.allow(theirs) }
  clause
}

// Adds the ways to satisfy `other` while `option` is met.
fn Clause.allow_together(edit self, other: Clause, option: Option) {
  claim every cells: List<Cell> {
    if (old self).holds(cells) or (other.holds(cells) and option.is_met(cells)) { @holds(cells) }
  }

  for each in other.options {
    var narrowed = copy each
    if each.field == option.field { narrowed.categories.retain_all(option.categories) }
    if narrowed.categories.first_from(0) is not none { @allow(narrowed) }
  }
}

// Adds another way to satisfy the clause.
pub fn Clause.allow(edit self, option: Option) {
  claim every cells: List<Cell> {
    @holds(cells) == ((old self).holds(cells) or option.is_met(cells))
  }

  if @options.find_where(each => each.field == option.field) is some(at) {
    @options[at].categories.add_all(option.categories)
  } else {
    @options.push(option)
  }
}
