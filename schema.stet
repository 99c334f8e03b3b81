// Fields and records by name, and their translation to the engine's positions.
import ./engine/cells { Cell }
import ./engine/precision { Precision }
import ./rational { Places, Rational }

pub type Kind = number | category(List<Text>)

// The weight has to be positive. The more a field is trusted, the more it should weigh.
// A numeric field may give from 0 to 18 decimal places, to which its suggestions are rounded.
pub data Field { name: Text, kind: Kind, weight: Int, places: Int? = none }

pub fn Field.number(name: Str, weight: Int = 1, places: Int? = none) -> Field {
  Field { name, kind: :number, weight, places }
}

pub fn Field.category(name: Str, categories: [Text], weight: Int = 1) -> Field {
  Field { name, kind: :category(categories), weight }
}

pub type Value = number(Rational) | category(Text)

pub Value is Shown {
  fn text(self) -> Text {
    match self {
      :number(number) => "{number}"
      :category(category) => category
    }
  }
}

// The values by their fields' names. A field that isn't there is missing.
pub type Record = Map<Text, Value>

internal spec fn Field.allows(self, value: Value) -> Bool {
  match value {
    :number(_) => @kind is :number
    :category(category) => @kind is :category(listed) and listed.has(category)
  }
}

// The value is a number that can't be written exactly with the field's places.
internal spec fn Field.lacks_places_for(self, value: Value) -> Bool {
  @places is some(places)
    and 0 <= places <= 18
    and value is :number(number)
    and Int(10).pow(places) % number.denominator.value() != 0
}

internal fn Field.has_too_many_places(self, cell: Cell) -> Bool {
  @places is some(places) and cell is :number(number) and not number.fits(places)
}

// The record has a value for each field, and it's one that the field allows.
pub spec fn is_complete(record: Record, fields: [Field]) -> Bool {
  every field in fields {
    record.get(field.name) is some(value) and field.allows(value)
  }
}

// Each field allows whatever value the record has for it.
pub spec fn allows_values(fields: [Field], record: Record) -> Bool {
  every field in fields {
    if record.get(field.name) is some(value) { field.allows(value) }
  }
}

// Each of the record's values belongs to a field that allows it. Fields may be missing.
pub spec fn is_readable(record: Record, fields: [Field]) -> Bool {
  every name, value in record {
    any field in fields { field.name == name and field.allows(value) }
  }
}

// The total weight of the named fields.
pub spec fn weight_of(names: [Text], fields: [Field]) -> Int {
  fields.sum(field => if names.has(field.name) { field.weight } else { 0 })
}

// Each case starts with a field's name.
pub type InvalidInput =
  | duplicate_field(Text)
  | weight_not_positive(Text)
  | no_categories(Text)
  | unknown_field(Text)
  | not_numeric(Text)
  | not_categorical(Text)
  | unknown_category(Text, Text)
  | places_out_of_range(Text)

InvalidInput is Shown {
  fn text(self) -> Text {
    match self {
      :duplicate_field(name) => "two fields are named {name}"
      :weight_not_positive(name) => "the weight of {name} isn't positive"
      :no_categories(name) => "{name} has no categories"
      :unknown_field(name) => "no field is named {name}"
      :not_numeric(name) => "{name} takes a category, not a number"
      :not_categorical(name) => "{name} takes a number, not a category"
      :unknown_category(name, category) => "{name} has no category {category}"
      :places_out_of_range(name) => "the decimal places of {name} aren't from 0 to 18"
    }
  }
}

pub type Schema {
  pub readonly fields: List<Field> = [],
  pub readonly precision: Precision = Precision {},
  positions: Map<Text, Size> = Map(),
  categories: List<Set<Text>> = [],  // For each field, and empty for a numeric one.
}
  claim every at, field in @fields { field.weight > 0 and @positions.get(field.name) == at }
  claim every name, at in @positions { at < @fields.size and @fields[at].name == name }
  claim @categories.size == @fields.size
    and every at, field in @fields { field.has_categories(@categories[at]) }

spec fn Field.has_categories(self, categories: Set<Text>) -> Bool {
  match @kind {
    :number => categories.size == 0
    :category(listed) => categories.size > 0
      and every category: Text { categories.has(category) == listed.has(category) }
  }
}

// It's 0 for a numeric field.
pub fn Schema.category_count(self, field: Size) -> Size { @categories[field].size }

// The cell is how the engine writes this value of the field.
pub spec fn Schema.stands_for(self, field: Int, cell: Cell, value: Value) -> Bool {
  0 <= field < @fields.size and match cell {
    :number(number) =>
      @fields[field].kind is :number and value is :number(given) and given == number
    :category(at) => value is :category(category) and @categories[field].position(category) == at
  }
}

// The cells are how the engine writes the record's values for these fields.
pub spec fn Schema.encodes(self, cells: [Cell], record: Record) -> Bool {
  cells.size == @fields.size and every at, field in @fields {
    record.get(field.name) is some(value) and @stands_for(at, cells[at], value)
  }
}

// Each cell stands for some value of its field.
pub spec fn Schema.fits(self, cells: [Cell]) -> Bool {
  cells.size == @fields.size and every at, cell in cells { cell.fits(@categories[at].size) }
}

pub fn Schema.new(fields: [Field]) -> Schema fails InvalidInput {
  claim if succeeds { result.fields == fields }

  var schema = Schema {}
  for field in fields { schema.add(field) }

  schema
}

fn Schema.add(edit self, field: Field) fails InvalidInput {
  claim if succeeds { @fields == old @fields + [field] }

  if @positions.has(field.name) { fail :duplicate_field(field.name) }
  if field.weight <= 0 { fail :weight_not_positive(field.name) }
  if field.kind == :category([]) { fail :no_categories(field.name) }
  if field.places is some(places) {
    if field.kind is not :number { fail :not_numeric(field.name) }
    @precision.places[@fields.size] = Places.of(places) else fail :places_out_of_range(field.name)
  }

  // A category that's listed twice is still one category.
  categories = if field.kind is :category(listed) { Set.of(listed) } else { Set<Text>() }
  @positions[field.name] = @fields.size
  @fields.push(field)
  @categories.push(categories)
}

pub fn Schema.position(self, name: Str) -> Size fails InvalidInput {
  claim if succeeds { result < @fields.size and @fields[result].name == name }

  @positions.get(name) else fail :unknown_field(name)
}

pub fn Schema.category_position(self, field: Size, category: Str) -> Size fails InvalidInput {
  require field < @fields.size

  claim succeeds == @fields[field].allows(:category(category))
  claim if succeeds { @stands_for(field, :category(result), :category(category)) }

  name = @fields[field].name
  if @fields[field].kind is :number { fail :not_categorical(name) }
  @categories[field].position(category) else fail :unknown_category(name, category)
}

pub fn Schema.category_name(self, field: Size, position: Size) -> Text {
  @categories[field].key_at(position)
}

pub fn Schema.cell(self, field: Size, value: Value) -> Cell fails InvalidInput {
  require field < @fields.size

  claim succeeds == @fields[field].allows(value)
  claim if succeeds { @stands_for(field, result, value) }

  match value {
    :number(number) if @fields[field].kind is :number => :number(number)
    :number(_) => fail :not_numeric(@fields[field].name)
    :category(category) => :category(@category_position(field, category))
  }
}

pub fn Schema.value(self, field: Size, cell: Cell) -> Value {
  require field < @fields.size

  claim if cell.fits(@category_count(field)) { @stands_for(field, cell, result) }

  match cell {
    :number(number) => :number(number)
    :category(position) => :category(@category_name(field, position))
  }
}

// The cells fit, and stand for whatever values the record has for these fields.
pub spec fn Schema.reads(self, cells: [Cell], record: Record) -> Bool {
  @fits(cells) and every at, field in @fields {
    if record.get(field.name) is some(value) { @stands_for(at, cells[at], value) }
  }
}

// Returns the record's values for these fields. A missing one starts as 0, or as its first
// category.
pub fn Schema.cells(self, record: Record) -> List<Cell> fails InvalidInput {
  claim succeeds == allows_values(@fields, record)
  claim if succeeds { @reads(result, record) }

  var cells = List<Cell>()
  for at, field in @fields {
    invariant cells.size == at
    invariant every done, cell in cells {
      cell.fits(@categories[done].size)
        and if record.get(@fields[done].name) is some(value) {
          @stands_for(done, cell, value) and @fields[done].allows(value)
        }
    }

    cells.push(
      if record.get(field.name) is some(value) {
        @cell(at, value)
      } else if field.kind is :number {
        :number(Rational(0))
      } else {
        :category(0)
      }
    )
  }

  cells
}

// A value has just one cell, and a cell has just one value, which its field allows.
pub proof fn cells_match_values(
  schema: Schema,
  field: Int,
  cell: Cell,
  value: Value,
  other_cell: Cell,
  other_value: Value,
) {
  require schema.stands_for(field, cell, value), schema.stands_for(field, other_cell, other_value)

  claim (cell == other_cell) == (value == other_value)
  claim schema.fields[field].allows(value)
}

// The cells for a complete record.
pub spec fn Schema.cells_of(self, record: Record) -> [Cell] {
  claim result.size == @fields.size
  claim if is_complete(record, @fields) { @encodes(result, record) }

  range_list(0, @fields.size).map(at => match record.get(@fields[at].name) {
    some(:number(number)) => Cell.number(number)
    some(:category(category)) => Cell.category(@categories[at].position(category) else 0)
    none => Cell.category(0)
  })
}
