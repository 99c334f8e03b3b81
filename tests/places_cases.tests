// Worked examples of fields with decimal places.
import repairs { Field, Rational, Record, Rule, Rules, Sum, Test }
import ./shorthand { constant, has, number, offered, record }

fn wage_rules() -> List<Rule> {
  (hours, wage) = (Sum.field("hours"), Sum.field("wage"))
  [wage.at_least(hours.times(Rational(12))), wage.at_most(hours.times(Rational(90)))]
}

fn timesheet(places: Int?) -> Rules {
  Rules([Field.number("hours", 1, places), Field.number("wage", 3)], wage_rules())
}

test "a numeric field may give from 0 to 18 places" {
  expect timesheet(each(0, 18)) succeeds
  expect timesheet(each(-1, 19, Int.min_value(), Int.max_value())) fails :places_out_of_range(
    "hours"
  )

  contract = Field { ..Field.category("contract", ["part"]), places: 0 }
  expect Rules([contract], []) fails :not_numeric("contract")
}

test "a recorded value with too many places is kept and listed, even with no budget" {
  recorded = record("hours=37.5 wage=2500")
  repair = timesheet(0).repair(recorded, work: 0)
  expect repair.record() == recorded and repair.too_many_places() == ["hours"]
  expect timesheet(each(some(1), none)).repair(recorded, work: 0).too_many_places() == []
}

test "a chosen value with too many places is kept and listed" {
  var repair = timesheet(0).repair(record("hours=4 wage=2500"))
  repair.choose("hours", :number(Rational(100, 3)))
  expect repair.record() == record("hours=100/3 wage=2500")
  expect repair.too_many_places() == ["hours"]
}

test "fields with too many places are listed in the order that they were given" {
  fields = ["d", "c", "b", "a"].map(name => Field.number(name, places: 18))
  rules = Rules(fields, [Sum.field("a").at_most(Sum.field("d"))])
  repair = rules.repair(record("a=-1/3 b=0.000000000000000001 c=0.0000000000000000001 d=1/524288"))
  expect repair.too_many_places() == ["d", "c", "a"]
}

test "a blamed number is rounded to its field's places" {
  cases: List<(Int?, Text)> = [(0, "28"), (1, "139/5"), (2, "1389/50"), (none, "250/9")]
  for (places, hours) in cases {
    repair = timesheet(places).repair(record("hours=4 wage=2500"))
    expect repair.blamed == ["hours"] and repair.weight == 1
    expect offered(repair, "hours") == "[250/9, 625/3]"
    expect "{repair.record()["hours"]}" == hours and repair.too_many_places() == []
  }

  expect timesheet(0).repair(record("hours=400 wage=2500")).record()
    == record("hours=208 wage=2500")
  expect timesheet(2).repair(record("hours=400 wage=2500")).record()
    == record("hours=20833/100 wage=2500")
}

fn times_x(factor: Int) -> Sum { Sum.field("x").times(Rational(factor)) }
fn whole_x(rules: [Rule]) -> Rules { Rules([Field.number("x", places: 0)], rules) }

test "a missing number is rounded, with halves going away from zero" {
  expect whole_x([times_x(2).at_least(constant(5))]).repair(Record()).record() == record("x=3")
  expect whole_x([times_x(2).at_most(constant(-5))]).repair(Record()).record() == record("x=-3")
}

test "a number that a choice adjusts is rounded" {
  var repair = timesheet(0).repair(Record())
  expect repair.record() == record("hours=0 wage=0")

  repair.choose("wage", number(2500))
  expect repair.record() == record("hours=28 wage=2500")
  expect offered(repair, "hours") == "[250/9, 625/3]"
}

fn contract_timesheet(places: Int?) -> Rules {
  Rules(
    [
      Field.number("hours", 1, places),
      Field.number("wage", 3),
      Field.category("contract", ["part", "full"]),
    ],
    wage_rules()
      + [Rule.when([has("contract", "part")], Test.below(Sum.field("hours"), constant(28)))],
  )
}

test "the fields filled after a rounded number are fitted to it" {
  recorded = record("hours=4 wage=2500")
  expect contract_timesheet(0).repair(recorded).record()
    == record("hours=28 wage=2500 contract=full")
  expect contract_timesheet(none).repair(recorded).record()
    == record("hours=250/9 wage=2500 contract=part")
}

test "a number is rounded the other way if the usual way would break a rule" {
  rules = if each(false, true) { contract_timesheet(0) } else { timesheet(0) }
  expect rules.repair(record("hours=4 wage=2450")).record()["hours"] == number(28)  // From 27.2.

  // From 208.8.
  expect rules.repair(record("hours=400 wage=2506")).record()["hours"] == number(208)
}

test "a number stays exact and is listed if none with its places is admissible" {
  third = whole_x([times_x(3).equals(constant(1))]).repair(record("x=0"))
  expect third.blamed == ["x"] and third.record() == record("x=1/3")
  expect third.too_many_places() == ["x"]

  between = whole_x([times_x(1).above(constant(2)), times_x(1).below(constant(3))]).repair(Record())
  expect between.record() == record("x=5/2") and between.too_many_places() == ["x"]
}

// Whichever of the two is filled first pins the other.
test "a number that an earlier field would pin is rounded, and that field is fitted to it" {
  fields = [
    Field.number("hours", places: 0),
    Field.number("wage", places: each(none, some(0), some(2))),
  ]
  wage = Sum.field("wage")
  rules = Rules(if each(false, true) { fields.reversed() } else { fields }, [
    wage.equals(Sum.field("hours").times(Rational(90))),
    wage.at_least(constant(2500)),
  ])

  expect rules.repair(Record()).record() == record("hours=28 wage=2520")
}

test "a record is still repaired when a second try at rounding would take too long" {
  names = List.filled_by(10_000, at => "{at}")
  rules = Rules(names.map(name => Field.number(name, places: 0)) + [Field.number("total")], [
    Sum.of(names).equals(Sum.field("total")),
  ])

  repair = rules.repair(record("total=1/2"))
  expect repair.blamed == [] and repair.too_many_places().size == 1
}

test "a number goes to another range if its own has none with its places" {
  rules = whole_x([
    Rule.when([Test.below(times_x(1), constant(5))], Test.equals(times_x(3), constant(1))),
  ])
  repair = rules.repair(Record())
  expect offered(repair, "x") == "[1/3, 1/3] or [5, inf)" and repair.record() == record("x=5")
}

test "a search that takes the whole budget is still rounded" {
  var work: Size = 0
  recorded = record("hours=4 wage=2500")
  while (some(timesheet(none).repair(recorded, work)) catch :out_of_work { none }) is none {
    work += 1
  }

  expect timesheet(0).repair(recorded, work).record() == record("hours=28 wage=2500")
}

test "a midpoint is listed only if it has more places than its field gives" {
  rules = [times_x(1).above(constant(2)), times_x(1).below(constant(3))]
  places = each(none, some(0), some(1))
  repair = Rules([Field.number("x", places: places)], rules).repair(Record())
  expect repair.record() == record("x=5/2")
  expect repair.too_many_places() == if places == 0 { ["x"] } else { [] }
}

// README.md gives this as a limit of rounding.
test "two linked fields can leave a fraction, though whole values exist" {
  wage = Sum.field("wage")
  rules = Rules(
    [Field.number("hours", places: 0), Field.number("wage", places: 0)],
    [wage.equals(Sum.field("hours").times(Rational(25, 2))), wage.at_least(constant(330))],
  )

  var repair = rules.repair(Record())
  expect repair.record() == record("hours=132/5 wage=330") and repair.too_many_places() == ["hours"]

  repair.choose("hours", number(28))
  expect repair.record() == record("hours=28 wage=350") and repair.too_many_places() == []
}
