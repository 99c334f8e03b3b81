fn number(value: Int) -> Value { :number(Rational(value)) }

fn numbers(values: [(Text, Int)]) -> Record {
  Map.of(values, ((name, value)) => (name, number(value)))
}

fn invoice_rules() -> Rules {
  Rules(
    [Field.number("parts", 2), Field.number("labor", 1), Field.number("total", 3)],
    [
      Sum.of(["parts", "labor"]).equals(Sum.field("total")),
      Sum.field("parts").at_least(Sum.constant(Rational(0))),
      Sum.field("labor").at_least(Sum.constant(Rational(0))),
    ],
  )
}

fn census_rules() -> Rules {
  fields = [
    Field.category("age", ["child", "adult"], 5),
    Field.category("status", ["single", "married", "widowed"], 2),
    Field.category("relation", ["head", "spouse", "other"], 2),
  ]

  Rules(fields, [
    Rule.forbid([("age", ["child"]), ("status", ["married", "widowed"])]),
    Rule.forbid([("relation", ["spouse"]), ("status", ["single", "widowed"])]),
  ])
}

fn person(age: Text, status: Text, relation: Text) -> Record {
  Record.of_pairs([
    ("age", :category(age)),
    ("status", :category(status)),
    ("relation", :category(relation)),
  ])
}

test "the least trusted field is blamed" {
  repair = invoice_rules().repair(numbers([("parts", 30), ("labor", 20), ("total", 70)]))
  expect repair.blamed == ["labor"] and repair.missing == [] and repair.weight == 1
  expect repair.record() == numbers([("parts", 30), ("labor", 40), ("total", 70)])
}

test "a complete, valid record comes back untouched, even with no budget" {
  record = numbers([("parts", 30), ("labor", 40), ("total", 70)])
  repair = invoice_rules().repair(record, work: 0)
  expect repair.record() == record and repair.blamed == [] and repair.missing == []
  expect repair.weight == 0
}

test "a missing field is filled, and others change if that takes it" {
  repair = invoice_rules().repair(numbers([("parts", 90), ("total", 70)]))
  expect repair.blamed == ["parts"] and repair.missing == ["labor"] and repair.weight == 2
  expect repair.record() == numbers([("parts", 70), ("labor", 0), ("total", 70)])
}

test "a field that no rule mentions is filled too" {
  repair = Rules([Field.number("n"), Field.category("c", ["x", "y"])], []).repair(Record())
  expect repair.record() == Record.of_pairs([("n", number(0)), ("c", :category("x"))])
  expect Rules([], []).repair(Record()).record().is_empty()
}

// This is Fellegi and Holt's example. Making the child single would break the other rule.
test "a married child who is a spouse needs more than a new status" {
  repair = census_rules().repair(person("child", "married", "spouse"))
  expect repair.blamed == ["status", "relation"] and repair.weight == 4
  expect repair.record() == person("child", "single", "head")
}

// On its way here, the search tries changing e too, which would let a be anything above 0.
test "a field that isn't blamed doesn't push a suggestion further from the record" {
  (a, b, c) = (Sum.field("a"), Sum.field("b"), Sum.field("c"))
  (d, e, one) = (Sum.field("d"), Sum.field("e"), Sum.constant(Rational(1)))
  fields =
    ["a", "b", "c", "d", "e"].map(name => Field.number(name, if name == "a" { 2 } else { 1 }))
  rules = Rules(fields, [
    b.plus(c).plus(one).equals(Sum.of([])),
    c.plus(one).at_most(e),
    b.equals(one),
    a.plus(a).plus(e).at_least(one),
    c.below(d),
    d.below(Sum.of([])),
    e.below(one),
  ])

  repair = rules.repair(Map.of(fields, field => (field.name, number(0))))
  expect repair.blamed == ["a", "b", "c", "d"] and "{repair.admissible("a")}" == "[1/2, inf)"
  expect repair.record()["a"] == :number(Rational(1, 2))
}

test "contradictory rules are reported, whatever the record" {
  (x, y) = (Sum.field("x"), Sum.field("y"))
  rules =
    Rules([Field.number("x"), Field.number("y")], [x.at_most(y), x.above(Sum.of([])), y.below(x)])
  expect rules.check() fails Contradiction { rules: [0, 2] }
  expect rules.repair(numbers([("x", each(1, 2)), ("y", 1)])) fails Contradiction { rules: [0, 2] }

  no_color = Rules(
    [Field.category("c", ["red", "blue"])],
    [Rule.forbid([("c", ["red"])]), Rule.forbid([("c", ["blue"])])],
  )
  expect no_color.check() fails Contradiction { rules: [0, 1] }
  expect invoice_rules().check() succeeds
}

test "a rule with no fields can be a contradiction by itself" {
  impossible = each(Rule.forbid([]), Sum.constant(Rational(1)).equals(Sum.of([])))
  expect Rules([], [impossible]).repair(Record()) fails Contradiction { rules: [0] }
}

test "too small a budget gives no answer, and never a different one" {
  record = numbers([("parts", 90), ("labor", 20), ("total", 70)])
  var decided = 0
  for work in 0..3000 by 7 {
    repair = invoice_rules().repair(record, work) catch :out_of_work {
      expect decided == 0
      continue
    }

    expect work > 0 and repair.blamed == ["parts"]
    decided += 1
  }

  expect decided > 0
}

test "a repair is exact far beyond 64 bits" {
  names = List.filled_by(5, i => "x{i}")
  factor = Rational(Int.max_value(), 7)
  rules = Rules(
    names.map(name => Field.number(name)),
    List.filled_by(4, i => Sum.field(names[i + 1]).equals(Sum.field(names[i]).times(factor))),
  )
  square = factor.mul(factor)
  expect rules.repair(numbers([("x0", 1)])).record()["x4"] == :number(square.mul(square))
}

test "each choice narrows what the next field may take" {
  var repair = invoice_rules().repair(numbers([("total", 70)]))
  expect repair.open_fields() == ["parts", "labor"]
  expect "{repair.admissible(each("parts", "labor"))}" == "[0, 70]"

  repair.choose("labor", :number(Rational(51, 2)))
  expect repair.open_fields() == ["parts"] and "{repair.admissible("parts")}" == "[89/2, 89/2]"
  expect repair.record()["parts"] == :number(Rational(89, 2))
}

test "a category is offered only if the other open fields can follow" {
  var repair = census_rules().repair(Record.of_pairs([("age", :category("child"))]))
  expect repair.admissible("relation") == :categories(["head", "other"])
  expect repair.choose("relation", :category("spouse")) fails :not_admissible("relation")
  repair.choose("relation", :category("other"))
  expect repair.record() == person("child", "single", "other")
}

test "a field that no rule mentions may take any value" {
  repair = Rules([Field.number("n"), Field.category("c", ["x", "y"])], []).repair(Record())
  expect "{repair.admissible("n")}; {repair.admissible("c")}" == "(-inf, inf); x or y"
}

test "a choice that's refused or undecided changes nothing" {
  var repair = invoice_rules().repair(numbers([("total", 70)]))
  before = repair.record()
  expect repair.choose("parts", each(number(71), :category("x"))) fails :not_admissible("parts")
  expect repair.choose("total", number(70)) fails :not_open("total")
  expect repair.admissible("tax") fails :not_open("tax")
  expect repair.choose("parts", number(5), work: 1) fails :out_of_work
  expect repair.admissible("parts", work: 1) fails :out_of_work
  expect repair.record() == before and repair.open_fields() == ["parts", "labor"]
}

test "fields that no rule links are repaired apart, and listed in the order given" {
  fields = [Field.number("a", 2), Field.category("c", ["x", "y"], 3), Field.number("b", 1)]
  rules = Rules(fields, [Rule.forbid([("c", ["x"])]), Sum.field("b").equals(Sum.field("a"))])
  repair =
    rules.repair(Record.of_pairs([("b", number(1)), ("c", :category("x")), ("a", number(2))]))
  expect repair.blamed == ["c", "b"] and repair.weight == 4
  expect repair.record().keys() == ["a", "c", "b"] and repair.record()["b"] == number(2)
}

test "weights that overflow only when the parts are added are undecided" {
  fields = [Field.number("a", Int.max_value()), Field.number("b", 1)]
  rules = Rules(fields, fields.map(field => Sum.field(field.name).above(Sum.of([]))))
  expect rules.repair(numbers([("a", 0), ("b", 1)])).weight == Int.max_value()
  expect rules.repair(numbers([("a", 0), ("b", 0)])) fails :overflow
}

test "bad input is refused, even with no budget" {
  expect invoice_rules().repair(numbers([("tax", 1)]), work: 0) fails :unknown_field("tax")
  expect census_rules().repair(person("child", "wed", "head"), work: 0) fails :unknown_category(
    "status",
    "wed",
  )
  expect Rules([], [Sum.field("x").above(Sum.of([]))]) fails :unknown_field("x")
}

test "a field may have tens of thousands of categories" {
  codes = List.filled_by(20_000, n => "{n}")
  fields = [Field.category("postcode", codes), Field.category("region", ["north", "south"], 2)]
  rules = Rules(fields, [Rule.forbid([("postcode", codes[..19_998]), ("region", ["south"])])])
  repair =
    rules.repair(Record.of_pairs([("postcode", :category("7")), ("region", :category("south"))]))
  expect repair.admissible("postcode") == :categories(["19998", "19999"])
}

test "each failure says what went wrong" {
  expect "{Contradiction { rules: [0, 2] }}"
    == "no record can satisfy the rules at positions [0, 2]"
  expect "{Undecided.out_of_work}".contains("`work`")
  expect "{each(Undecided.all)}".starts_with("undecided: ")
  expect "{InvalidInput.unknown_category("status", "wed")}" == "status has no category wed"
  expect "{InvalidChoice.not_admissible("age")}" == "that value isn't admissible for age"
}
