// Worked examples of conditional rules.
import repairs { Contradiction, Field, Rational, Record, Repair, Rule, Rules, Sum, Test, Value }
import ./shorthand { constant, has, number, offered, record }

fn marriage_rules(age_weight: Int = 1, marital_weight: Int = 2, more: [Rule] = []) -> Rules {
  age = Sum.field("age")
  rules: List<Rule> = [
    age.at_least(constant(0)),
    age.at_most(constant(120)),
    Rule.when(
      [Test.one_of("marital", ["married", "widowed"])],
      then: Test.at_least(age, constant(16)),
    ),
  ]

  Rules(
    [
      Field.number("age", age_weight),
      Field.category("marital", ["married", "widowed", "single"], marital_weight),
    ],
    rules + more,
  )
}

test "a repair changes the condition or the consequence, whichever weighs less" {
  older = marriage_rules().repair(record("age=7 marital=married"))
  expect older.blamed == ["age"] and offered(older, "age") == "[16, 120]"
  expect older.record() == record("age=16 marital=married")

  single = marriage_rules(2, 1).repair(record("age=7 marital=married"))
  expect single.blamed == ["marital"] and single.record() == record("age=7 marital=single")
}

test "a record whose condition is false comes back untouched, even with no budget" {
  repair = marriage_rules().repair(record("age=7 marital=single"), work: 0)
  expect repair.record() == record("age=7 marital=single") and repair.open_fields() == []
}

test "a test of an unknown category or field, or of the wrong kind, is invalid input" {
  adult = Test.at_least(Sum.field("age"), constant(16))
  expect marriage_rules(more: [
    Rule.when([has("marital", "engaged")], adult),
  ]) fails :unknown_category("marital", "engaged")
  expect marriage_rules(more: [Rule.when([has("age", "married")], adult)]) fails :not_categorical(
    "age"
  )
  expect marriage_rules(more: [Rule.when([adult], has("job", "none"))]) fails :unknown_field("job")
}

test "a missing field is filled so that the rule is kept" {
  child = marriage_rules().repair(record("age=7"))
  expect child.record() == record("age=7 marital=single") and child.weight == 0

  var blank = marriage_rules().repair(Record())
  expect offered(blank, "age") == "[0, 120]"
  expect blank.admissible("marital") == :categories(["married", "widowed", "single"])
  expect blank.record() == record("age=0 marital=single")

  blank.choose("marital", :category("widowed"))
  expect blank.record() == record("age=16 marital=widowed") and offered(blank, "age") == "[16, 120]"
}

test "a consequence that can't be met only rules out its conditions" {
  young = Sum.field("age").at_most(constant(15))
  expect marriage_rules(more: [young]).check() succeeds
  repair = marriage_rules(more: [young]).repair(record("age=7 marital=married"))
  expect repair.blamed == ["marital"] and repair.weight == 2

  impossible = marriage_rules(more: [young, Rule.forbid([("marital", ["single"])])])
  expect impossible.check() fails Contradiction { rules: [2, 3, 4] }
  expect impossible.repair(record("age=7 marital=married")) fails Contradiction { rules: [2, 3, 4] }
}

fn contract_rules(full_time: Test) -> Rules {
  hours = Sum.field("hours")
  Rules(
    [Field.category("contract", ["part", "full"]), Field.number("hours")],
    [
      hours.at_least(constant(0)),
      hours.at_most(constant(60)),
      Rule.when([has("contract", "part")], Test.at_most(hours, constant(20))),
      Rule.when([has("contract", "full")], full_time),
    ],
  )
}

test "a number may be offered several ranges, and a value in a gap is refused" {
  rules = contract_rules(Test.at_least(Sum.field("hours"), constant(35)))
  var repair = rules.repair(record("hours=30"))
  expect repair.blamed == ["hours"] and offered(repair, "hours") == "[0, 20] or [35, 60]"
  expect not repair.admissible("hours").has(number(25))
  expect repair.choose("hours", number(25)) fails :not_admissible("hours")
  expect repair.record() == record("hours=35 contract=full")

  repair.choose("hours", number(10))
  expect repair.record() == record("hours=10 contract=part")
  expect rules.repair(record("hours=55/2")).record() == record("hours=20 contract=part")
}

test "ranges with no number between them are joined" {
  rules = contract_rules(Test.above(Sum.field("hours"), constant(20)))
  expect offered(rules.repair(record("hours=70")), "hours") == "[0, 60]"
}

test "an equality as a condition leaves out one number" {
  rule =
    Rule.when([Test.equals(Sum.field("x"), constant(5))], Test.above(Sum.field("y"), constant(0)))
  repair = Rules([Field.number("x", 1), Field.number("y", 2)], [rule]).repair(record("x=5 y=0"))
  expect repair.blamed == ["x"] and offered(repair, "x") == "(-inf, 5) or (5, inf)"
  expect repair.record() == record("x=4 y=0")
}

fn school_rules(wage_weight: Int) -> Rules {
  fields = [
    Field.number("age", 3),
    Field.category("area", ["town", "farm"], 4),
    Field.category("activity", ["job", "school"], 1),
    Field.number("wage", wage_weight),
  ]

  Rules(fields, [
    Rule.when(
      [Test.below(Sum.field("age"), constant(16)), has("area", "town")],
      has("activity", "school"),
    ),
    Rule.when([has("activity", "school")], Test.equals(Sum.field("wage"), constant(0))),
  ])
}

test "rules that a missing field links are repaired together" {
  unpaid = school_rules(2).repair(record("age=14 area=town wage=900"))
  expect unpaid.blamed == ["wage"]
  expect unpaid.record() == record("age=14 area=town activity=school wage=0")

  older = school_rules(5).repair(record("age=14 area=town wage=900"))
  expect older.blamed == ["age"]
  expect older.record() == record("age=16 area=town activity=job wage=900")

  farmhand = school_rules(each(2, 5)).repair(record("age=14 area=farm wage=900"))
  expect farmhand.blamed == []
  expect farmhand.record() == record("age=14 area=farm activity=job wage=900")
}

fn payroll_rules(people: Size, total_weight: Int = 5) -> Rules {
  var fields = List<Field>(), rules = List<Rule>()
  for person in 0..people {
    (status, wage) = ("status{person}", "wage{person}")
    fields.append([Field.category(status, ["idle", "employed"], 1), Field.number(wage, 2)])
    rules.push(Rule.when([has(status, "employed")], Test.at_least(Sum.field(wage), constant(100))))
    rules.push(Rule.when([has(status, "idle")], Test.equals(Sum.field(wage), constant(0))))
  }

  rules.push(Sum.field("total").equals(Sum.of(List.filled_by(people, person => "wage{person}"))))
  Rules(fields + [Field.number("total", total_weight)], rules)
}

test "a total leaves gaps in each wage, and the wages leave one in the total" {
  people = each(3, 30)
  enough = payroll_rules(people).repair(record("total=600"))
  expect offered(enough, "wage{each(0..3)}") == "[0, 0] or [100, 500] or [600, 600]"

  too_little = payroll_rules(people).repair(record("total=50"))
  expect too_little.blamed == ["total"] and offered(too_little, "total") == "[0, 0] or [100, inf)"
}

test "the default budget decides a payroll of 30 people" {
  rules = payroll_rules(30)
  expect rules.check() succeeds

  wages = "total=6000 " + List.filled_by(30, person => "wage{person}=200").join(" ")
  employed = record(wages + " " + List.filled_by(30, person => "status{person}=employed").join(" "))
  filled = rules.repair(record(wages))
  expect filled.record() == employed and filled.weight == 0

  idle: List<Text> = ["status3", "status17", "status29"]
  var spoiled = copy employed
  for name in idle { spoiled[name] = :category("idle") }
  repair = rules.repair(spoiled)
  expect repair.blamed == idle and repair.weight == 3 and repair.record() == employed
}

// Any one or two wages weigh less than the total, and none of those 465 sets will do.
test "the default budget decides a payroll of 30 people whose total is wrong" {
  people = List.filled_by(30, person => "wage{person}=200 status{person}=employed")
  var spoiled = record("total={each(50, 5000)} {people.join(" ")}")
  spoiled["status8"] = :category("idle")
  repair = payroll_rules(30).repair(spoiled)
  expect repair.blamed == ["status8", "total"] and repair.record()["total"] == number(6000)
}

test "a total that no wages could make is blamed, however much it's trusted" {
  people = List.filled_by(30, person => "wage{person}=200 status{person}=employed")
  repair = payroll_rules(30, total_weight: 50).repair(record("total=50 {people.join(" ")}"))
  expect repair.blamed == ["total"]
}

// Each amount is 0 or its own power of 2, so their total may be any of a billion whole numbers.
test "a number with too many ranges to list is undecided" {
  names = List.filled_by(30, at => "amount{at}")
  var rules: List<Rule> = [Sum.of(names).equals(Sum.field("total"))]
  for at, name in names {
    amount = Sum.field(name)
    rules.push(amount.at_least(constant(0)))
    rules.push(Rule.when([Test.above(amount, constant(0))], Test.equals(amount, constant(1 << at))))
  }

  repair =
    Rules(names.map(name => Field.number(name)) + [Field.number("total")], rules).repair(Record())
  expect repair.admissible("total", work: 1_000_000) fails :out_of_work
}

test "a test that a field has one of no categories is never true" {
  fields = [Field.category("size", ["small", "large"]), Field.number("price")]
  (no_size, price) = (Test.one_of("size", []), Sum.field("price"))
  recorded = record("size=large price=9")

  kept = Rules(fields, [Rule.when([no_size], Test.equals(price, constant(5)))]).repair(recorded)
  expect kept.record() == recorded and kept.blamed == []

  lowered = Rules(fields, [Rule.when([Test.above(price, constant(5))], no_size)]).repair(recorded)
  expect lowered.blamed == ["price"] and lowered.weight == 1
  expect lowered.record() == record("size=large price=5")
}

// README.md suggests this, since the same limits as plain rules can leave `check` undecided.
test "ratio limits on every pair of eight numbers are decided as rules with no conditions" {
  var limits = List<Test>()
  for a in 1..=8 {
    limits.push(Test.above(Sum.field("{a}"), constant(0)))
    for b in 1..=8 {
      if a != b {
        limits.push(Test.at_most(Sum.field("{a}"), Sum.field("{b}").times(Rational(a + b))))
      }
    }
  }

  fields = List.filled_by(8, at => Field.number("{at + 1}"))
  expect Rules(fields, limits.map(limit => Rule.when([], then: limit))).check() succeeds
}
