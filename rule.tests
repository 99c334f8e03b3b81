import ./engine/samples { categories, numbers, row }
import ./schema { Field }

fn translated(rule: Rule) -> Model {
  fields = [
    Field.category("age", ["child", "adult"]),
    Field.category("status", ["single", "married", "widowed"]),
    Field.number("x"),
    Field.number("y"),
  ]
  translate([rule], [0], Schema(fields))
}

test "a linear rule becomes a row of whole numbers" {
  // y/4 + x + x <= x/2 + 5/6
  left = Sum.field("y").times(Rational(1, 4)).plus(Sum.of(["x", "x"]))
  right = Sum.field("x").times(Rational(1, 2)).plus(Sum.constant(Rational(5, 6)))
  expect translated(left.at_most(right)).rows
    == [Row { ..row([0, 0, 18, 3], :at_most, 10), sources: [0] }]
}

test "a field that cancels out isn't in the row" {
  expect translated(Sum.of(["x", "y"]).equals(Sum.field("x"))).rows[0].fields() == [3]
}

test "each comparison means what it says" {
  (x, y, value) = (Sum.field("x"), Sum.field("y"), each(4, 5, 6))
  cells = categories([0, 0]) + numbers([value, 5])
  rules = [x.below(y), x.at_most(y), x.equals(y), x.at_least(y), x.above(y)]
  expect rules.map(rule => translated(rule).accepts(cells))
    == [value < 5, value <= 5, value == 5, value >= 5, value > 5]
}

test "a combination is forbidden only if all of its fields match" {
  (age, status) = (each(0..2), each(0..3))
  cells = categories([age, status]) + numbers([0, 0])
  rule = Rule.forbid([("age", ["child"]), ("status", ["married", "widowed"])])
  expect translated(rule).accepts(cells) == not (age == 0 and status > 0)

  twice = Rule.forbid([("status", ["single", "married"]), ("status", ["married", "widowed"])])
  expect translated(twice).accepts(cells) == (status != 1)
  expect translated(Rule.forbid([("age", [])])).accepts(cells)
  expect not translated(Rule.forbid([("age", ["child", "adult"])])).accepts(cells)
}

test "a rule that doesn't fit the fields is refused" {
  expect translated(Sum.field("z").equals(Sum.field("z"))) fails :unknown_field("z")
  expect translated(Sum.field("age").equals(Sum.field("x"))) fails :not_numeric("age")
  expect translated(Rule.forbid([("x", [])])) fails :not_categorical("x")
  expect translated(Rule.forbid([("age", ["baby"])])) fails :unknown_category("age", "baby")
}

test "each test means what it says, as a condition and as a consequence" {
  (x, y, value, age) = (Sum.field("x"), Sum.field("y"), each(4, 5, 6), each(0..2))
  cells = categories([age, 0]) + numbers([value, 5])
  tests = [
    (Test.below(x, y), value < 5),
    (Test.at_most(x, y), value <= 5),
    (Test.equals(x, y), value == 5),
    (Test.at_least(x, y), value >= 5),
    (Test.above(x, y), value > 5),
    (Test.one_of("age", ["adult"]), age == 1),
    (Test.one_of("age", ["child", "adult"]), true),
    (Test.one_of("age", []), false),
  ]

  for (consequence, is_met) in tests {
    expect translated(Rule.when([], consequence)).accepts(cells) == is_met
    for (first, is_first_true) in tests {
      for (second, is_second_true) in tests {
        expect translated(Rule.when([first, second], consequence)).accepts(cells)
          == (is_met or not is_first_true or not is_second_true)
      }
    }
  }
}

test "a test that doesn't fit the fields is refused, wherever it stands" {
  (unfit, problem) = each(
    (Test.equals(Sum.field("z"), Sum.field("z")), InvalidInput.unknown_field("z")),
    (Test.one_of("z", []), InvalidInput.unknown_field("z")),
    (Test.above(Sum.field("age"), Sum.field("x")), InvalidInput.not_numeric("age")),
    (Test.one_of("x", []), InvalidInput.not_categorical("x")),
    (Test.one_of("age", ["baby"]), InvalidInput.unknown_category("age", "baby")),
  )

  never_true = Test.one_of("age", [])
  rule = each(Rule.when([never_true, unfit], never_true), Rule.when([never_true], unfit))
  expect translated(rule) fails problem
}
