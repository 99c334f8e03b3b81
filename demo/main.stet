// Reconciles a stock count, cleans a census form one field at a time, and then repairs a timesheet
// under conditional rules.
import repairs { Field, Rational, Record, Rule, Rules, Sum, Test, Undecided, Value }

fn stock_rules() -> Rules {
  fields = [
    Field.number("opening", weight: 5),  // This one was audited.
    Field.number("received", weight: 3),
    Field.number("shipped", weight: 2),
    Field.number("damaged", weight: 1),
    Field.number("closing", weight: 4),
  ]

  var rules = fields.map(field => Sum.field(field.name).at_least(Sum.constant(Rational(0))))
  rules.push(Sum.of(["opening", "received"]).equals(Sum.of(["shipped", "damaged", "closing"])))
  rules.push(Sum.field("damaged").at_most(Sum.field("received").times(Rational(1, 10))))
  Rules(fields, rules)
}

fn reconcile(rules: Rules, counts: [(Text, Int)]) {
  record = Map.of(counts, ((name, count)) => (name, Value.number(Rational(count))))
  repair = rules.repair(record) catch Undecided(reason) {
    Console.print("Set aside for a person: {reason}")
    return
  }

  repaired = repair.record()
  for name in repair.blamed {
    Console.print("Change {name} from {record[name]} to {repaired[name]}")
  }

  for name in repair.missing { Console.print("Fill {name} with {repaired[name]}") }
}

fn census_rules() -> Rules {
  fields = [
    Field.category("age", ["child", "adult", "senior"], weight: 1),
    Field.category("status", ["single", "married", "widowed"], weight: 2),
    Field.category("work", ["school", "employed", "retired"], weight: 2),
  ]

  Rules(fields, [
    Rule.forbid([("age", ["child"]), ("status", ["married", "widowed"])]),
    Rule.forbid([("age", ["child", "adult"]), ("work", ["retired"])]),
    Rule.forbid([("age", ["senior"]), ("work", ["school"])]),
  ])
}

fn clean_form(rules: Rules) {
  form = Record.of_pairs([("age", :category("child")), ("status", :category("widowed"))])
  var repair = rules.repair(form)
  for (name, answer) in [("age", "senior"), ("work", "retired")] {
    Console.print("{name} may be {repair.admissible(name)}, and we choose {answer}")
    repair.choose(name, :category(answer))
  }

  for name, value in repair.record() { Console.print("  {name}: {value}") }
}

fn timesheet_rules() -> Rules {
  hours = Sum.field("hours")
  Rules(
    [Field.category("contract", ["part", "full"]), Field.number("hours")],
    [
      hours.at_least(Sum.constant(Rational(0))),
      hours.at_most(Sum.constant(Rational(60))),
      Rule.when(
        [Test.one_of("contract", ["part"])],
        then: Test.at_most(hours, Sum.constant(Rational(20))),
      ),
      Rule.when(
        [Test.one_of("contract", ["full"])],
        then: Test.at_least(hours, Sum.constant(Rational(35))),
      ),
    ],
  )
}

// The contract is missing, and neither kind allows 30 hours.
fn repair_timesheet(rules: Rules) {
  repair = rules.repair(Record.of_pairs([("hours", :number(Rational(30)))]))
  Console.print("hours may be {repair.admissible("hours")}, and we take the suggestion")
  for name, value in repair.record() { Console.print("  {name}: {value}") }
}

fn main() {
  stock = stock_rules()
  stock.check()

  // Damage could explain 5 lost items, but not 50.
  reconcile(stock, [
    ("opening", 100),
    ("received", 80),
    ("shipped", 60),
    ("damaged", 0),
    ("closing", 115),
  ])
  reconcile(stock, [("opening", 100), ("received", 80), ("shipped", 60), ("closing", 70)])
  clean_form(census_rules())
  repair_timesheet(timesheet_rules())
}
