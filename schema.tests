fn household() -> Schema {
  Schema([Field.number("rooms"), Field.category("tenure", ["own", "rent", "own", "free"])])
}

test "a record comes back from its cells" {
  record = Record.of_pairs([("rooms", :number(Rational(7, 2))), ("tenure", :category("free"))])
  expect household().cells(record) == [Cell.number(Rational(7, 2)), :category(2)]
  expect household().value(1, :category(2)) == record["tenure"]
}

test "fields that make no sense are refused" {
  expect Schema([Field.number("a"), Field.category("a", ["x"])]) fails :duplicate_field("a")
  expect Schema([Field.number("a", each(0, -1))]) fails :weight_not_positive("a")
  expect Schema([Field.category("a", [])]) fails :no_categories("a")
}

fn cells_of(name: Text, value: Value) -> List<Cell> {
  household().cells(Record.of_pairs([(name, value)]))
}

test "a record that doesn't fit the fields is refused" {
  expect cells_of("tenure", :number(Rational(1))) fails :not_numeric("tenure")
  expect cells_of("rooms", :category("own")) fails :not_categorical("rooms")
  expect cells_of("tenure", :category("Own")) fails :unknown_category("tenure", "Own")
}
