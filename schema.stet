// Fields and records by name, and their translation to the engine's positions.
import ./engine/cells { Cell }
import ./rational { Rational }

pub type Kind = number | category(List<Text>)

// The weight has to be positive. The more a field is trusted, the more it should weigh.
pub data Field { name: Text, kind: Kind, weight: Int }

pub fn Field.number(name: Str, weight: Int = 1) -> Field { Field { name, kind: :number, weight } }

pub fn Field.category(name: Str, categories: [Text], weight: Int = 1) -> Field {
  Field { name, kind: :category(categories), weight }
}

pub type Value = number(Rational) | category(Text)

pub Value is Shown {
  fn text(self) -> Text {
    match self {
      :number(number) => "{number}"
      :category(category) => category
    }
  }
}

// The values by their fields' names. A field that isn't there is missing.
pub type Record = Map<Text, Value>

// Each case starts with a field's name.
pub type InvalidInput =
  | duplicate_field(Text)
  | weight_not_positive(Text)
  | no_categories(Text)
  | unknown_field(Text)
  | not_numeric(Text)
  | not_categorical(Text)
  | unknown_category(Text, Text)

InvalidInput is Shown {
  fn text(self) -> Text {
    match self {
      :duplicate_field(name) => "two fields are named {name}"
      :weight_not_positive(name) => "the weight of {name} isn't positive"
      :no_categories(name) => "{name} has no categories"
      :unknown_field(name) => "no field is named {name}"
      :not_numeric(name) => "{name} takes a category, not a number"
      :not_categorical(name) => "{name} takes a number, not a category"
      :unknown_category(name, category) => "{name} has no category {category}"
    }
  }
}

pub type Schema {
  pub readonly fields: List<Field>,
  positions: Map<Text, Size>,
  category_positions: List<Map<Text, Size>>,  // For each field, and empty for a numeric one.
}
  claim every field in @fields { field.weight > 0 }

pub fn Schema.new(fields: [Field]) -> Schema fails InvalidInput {
  var schema = Schema { fields: [], positions: Map(), category_positions: [] }
  for field in fields {
    if schema.positions.has(field.name) { fail :duplicate_field(field.name) }
    if field.weight <= 0 { fail :weight_not_positive(field.name) }
    if field.kind == :category([]) { fail :no_categories(field.name) }

    // A category that's listed twice is still one category.
    var categories = Map<Text, Size>()
    if field.kind is :category(listed) {
      for category in listed {
        next = categories.size
        _ = categories.get_or_insert(category, next)
      }
    }

    kind: Kind = if field.kind is :number { :number } else { :category(categories.keys()) }
    schema.positions[field.name] = schema.fields.size
    schema.fields.push(Field { ..field, kind })
    schema.category_positions.push(categories)
  }

  schema
}

pub fn Schema.position(self, name: Str) -> Size fails InvalidInput {
  @positions.get(name) else fail :unknown_field(name)
}

// It's 0 for a numeric field.
pub fn Schema.category_count(self, field: Size) -> Size { @category_positions[field].size }

pub fn Schema.category_position(self, field: Size, category: Str) -> Size fails InvalidInput {
  name = @fields[field].name
  if @fields[field].kind is :number { fail :not_categorical(name) }
  @category_positions[field].get(category) else fail :unknown_category(name, category)
}

pub fn Schema.category_name(self, field: Size, position: Size) -> Text {
  :category(categories) = @fields[field].kind else panic("only a categorical field has a category")
  categories[position]
}

pub fn Schema.cell(self, field: Size, value: Value) -> Cell fails InvalidInput {
  match value {
    :number(number) if @fields[field].kind is :number => :number(number)
    :number(_) => fail :not_numeric(@fields[field].name)
    :category(category) => :category(@category_position(field, category))
  }
}

pub fn Schema.value(self, field: Size, cell: Cell) -> Value {
  match cell {
    :number(number) => :number(number)
    :category(position) => :category(@category_name(field, position))
  }
}

// Returns the record's values for these fields. A missing one starts as 0, or as its first
// category.
pub fn Schema.cells(self, record: Record) -> List<Cell> fails InvalidInput {
  claim if succeeds { result.size == @fields.size }

  List.filled_by(@fields.size, field => {
    if record.get(@fields[field].name) is some(value) { return @cell(field, value) }
    if @fields[field].kind is :number { Cell.number(Rational(0)) } else { :category(0) }
  })
}
