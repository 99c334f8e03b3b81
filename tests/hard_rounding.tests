// Worked examples in which rounding takes more work than the repair does.
import repairs { Field, Rational, Record, Repair, Rule, Rules, Sum, Test }
import ./shorthand { constant, has, number, record }

const extras: List<Text> = List.filled_by(9, at => "extra{at + 1}")

// The total can be any of 512 sums, and each has as many places as the base.
fn invoice(more_fields: [Field] = [], more_rules: [Rule] = []) -> Rules {
  var fields: List<Field> = [Field.number("base", 3, places: 2)], rules = List<Rule>()
  for i in 1..=9 {
    (extra, price) = (Sum.field("extra{i}"), Sum.constant(Rational(1000 * i + i * i, 100)))
    fields.append([Field.category("has{i}", ["no", "yes"]), Field.number("extra{i}", places: 2)])
    rules.push(Rule.when([has("has{i}", "no")], Test.equals(extra, constant(0))))
    rules.push(Rule.when([has("has{i}", "yes")], Test.equals(extra, price)))
  }

  total = Sum.field("total")
  rules.push(Sum.field("base").plus(Sum.of(extras)).equals(total))
  for extra in extras { rules.push(Sum.field(extra).at_most(total)) }
  Rules(fields + [Field.number("total", places: 2)] + more_fields, rules + more_rules)
}

fn expect_no_extras(repair: Repair) {
  others = List.filled_by(9, at => "has{at + 1}=no extra{at + 1}=0").join(" ")
  expect repair.record() == record("base=100.125 {others} total=801/8")
  expect repair.blamed == [] and repair.too_many_places() == ["base", "total"]
}

test "an invoice is repaired though its total can't be rounded" {
  set_time_limit(120s)
  expect_no_extras(invoice().repair(record("base=100.125"), each(repairs.default_work, 1_000_000)))
}

test "a base can be chosen though the total then can't be rounded" {
  set_time_limit(120s)
  var repair = invoice().repair(Record())
  repair.choose("base", :number(Rational(801, 8)))
  expect_no_extras(repair)
}

// The deposit is linked to the total, and the days aren't.
test "a number that takes too long to round doesn't keep the others exact" {
  set_time_limit(120s)
  rules = invoice(
    [Field.number("deposit", places: 0), Field.number("days", places: 0)],
    [
      Sum.field("deposit").times(Rational(3)).at_least(Sum.field("total")),
      Sum.field("days").times(Rational(2)).at_least(constant(5)),
    ],
  )

  var repair = rules.repair(record(each("base=100.125", "")), work: 5_000_000)
  if repair.missing.has("base") {
    repair.choose("base", :number(Rational(801, 8)), work: 5_000_000)
  }

  expect repair.record()["deposit"] == number(34) and repair.record()["days"] == number(3)
  expect repair.too_many_places() == ["base", "total"]
}

test "a warehouse is repaired though there's too much of it to round" {
  set_time_limit(120s)
  var fields = List<Field>(), rules = List<Rule>(), totals = Record()
  for aisle in 0..600 {
    items = List.filled_by(40, item => "units{aisle}.{item}")
    for item in items {
      units = Sum.field(item)
      fields.append([Field.number(item, places: 0), Field.number("boxes of {item}", places: 0)])
      rules.push(units.equals(Sum.field("boxes of {item}").times(Rational(12))))
      rules.append([units.at_least(constant(0)), units.at_most(constant(100))])
    }

    fields.push(Field.number("total{aisle}", places: 0))
    rules.push(Sum.of(items).equals(Sum.field("total{aisle}")))
    totals["total{aisle}"] = :number(Rational(2400))
  }

  repair = Rules(fields, rules).repair(totals)
  fractions = repair.record().filter((_, value) => value is :number(each) and not each.is_whole())
  expect repair.blamed == [] and repair.too_many_places() == fractions.keys()
}
