// Worked examples of fields with decimal places.
import repairs { Field, Rational, Record, Rule, Rules, Sum, Test }
import ./shorthand { record }

fn wage_rules() -> List<Rule> {
  (hours, wage) = (Sum.field("hours"), Sum.field("wage"))
  [wage.at_least(hours.times(Rational(12))), wage.at_most(hours.times(Rational(90)))]
}

fn timesheet(places: Int?) -> Rules {
  Rules([Field.number("hours", 1, places), Field.number("wage", 3)], wage_rules())
}

test "a numeric field may give from 0 to 18 places" {
  expect timesheet(each(0, 18)) succeeds
  expect timesheet(each(-1, 19, Int.min_value(), Int.max_value())) fails :places_out_of_range(
    "hours"
  )

  contract = Field { ..Field.category("contract", ["part"]), places: 0 }
  expect Rules([contract], []) fails :not_numeric("contract")
}

test "a recorded value with too many places is kept and listed, even with no budget" {
  recorded = record("hours=37.5 wage=2500")
  repair = timesheet(0).repair(recorded, work: 0)
  expect repair.record() == recorded and repair.too_many_places() == ["hours"]
  expect timesheet(each(some(1), none)).repair(recorded, work: 0).too_many_places() == []
}

test "a chosen value with too many places is kept and listed" {
  var repair = timesheet(0).repair(record("hours=4 wage=2500"))
  repair.choose("hours", :number(Rational(100, 3)))
  expect repair.record() == record("hours=100/3 wage=2500")
  expect repair.too_many_places() == ["hours"]
}

test "fields with too many places are listed in the order that they were given" {
  fields = ["d", "c", "b", "a"].map(name => Field.number(name, places: 18))
  rules = Rules(fields, [Sum.field("a").at_most(Sum.field("d"))])
  repair = rules.repair(record("a=-1/3 b=0.000000000000000001 c=0.0000000000000000001 d=1/524288"))
  expect repair.too_many_places() == ["d", "c", "a"]
}
