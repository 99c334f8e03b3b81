// Worked examples of choosing values one field at a time.
import repairs { Field, Record, Repair, Rule, Rules, Sum, Test }
import ./shorthand { constant, has, number, offered, record }

fn bill_of_70() -> Repair {
  Rules(["parts", "labor", "total"].map(name => Field.number(name)), [
    Sum.of(["parts", "labor"]).equals(Sum.field("total")),
    Sum.field("parts").at_least(constant(0)),
    Sum.field("labor").at_least(constant(0)),
  ]).repair(record("total=70"))
}

test "a field that has been chosen can't be chosen again, even with the same value" {
  var repair = bill_of_70()
  repair.choose("parts", number(30))
  expect repair.record()["labor"] == number(40) and repair.open_fields() == ["labor"]
  expect repair.choose("parts", number(30)) fails :not_open("parts")
}

test "a copy of a repair goes on from where it was made" {
  var repair = bill_of_70()
  var earlier = copy repair
  repair.choose("parts", number(30))
  expect earlier.open_fields() == ["parts", "labor"] and offered(earlier, "parts") == "[0, 70]"

  earlier.choose("parts", number(50))
  expect earlier.record() == record("parts=50 labor=20 total=70")
  expect repair.record() == record("parts=30 labor=40 total=70")
}

test "a category stays as it is after a choice, though an earlier one is now offered" {
  rules = Rules(
    [Field.number("price"), Field.category("size", ["large", "small"])],
    [Rule.when([has("size", "large")], Test.at_least(Sum.field("price"), constant(10)))],
  )

  var repair = rules.repair(Record())
  expect repair.record() == record("price=0 size=small")

  repair.choose("price", number(20))
  expect repair.record() == record("price=20 size=small")
  expect offered(repair, "size") == "large or small"
}

test "a category that's listed twice is offered once" {
  repair = Rules([Field.category("size", ["small", "large", "small"])], []).repair(Record())
  expect repair.record() == record("size=small")
  expect repair.admissible("size") == :categories(["small", "large"])
}
