// Checks that a call's time stays in proportion to its budget and its input. The problems are all
// of about the same length, which they spend in every combination of some extreme ways.
import big { Integer }
import random { Rng }
import repairs { Field, InvalidInput, Rational, Record, Rule, Rules, Sum, Value }
import tasks

// This is ten times what the slowest problem takes, to leave room for a slow machine.
const limits = tasks.Limits { cpu: :total(1s) }

const field_count = 20_000

// A group of rules, each with `width` fields. The length of its numbers is in 64-bit digits.
table Shape   | rules: Size | width: Size | digits: Size {
  one_wide    | 1           | 20_000      | 1
  many_narrow | 20_000      | 1           | 1
  square      | 140         | 140         | 1
  few_long    | 10          | 2           | 700
  one_long    | 1           | 1           | 2000
}

// The first `count` fields have fractions of their own, and the others are 0.
table Values | count: Size | digits: Size {
  whole      | 0           | 1
  short      | 6000        | 1
  long       | 60          | 100
}

fn long_number(digits: Size, edit rng: Rng) -> Integer {
  big.Nat.from_limbs(List.filled_by(digits, _ => u64(1 + rng.below(1 << 62)))).to_integer()
}

fn Shape.coefficient(self, edit rng: Rng) -> Rational {
  if @digits == 1 { Rational(1) } else { Rational.whole(long_number(@digits, edit rng)) }
}

fn Shape.fields(self, rule: Size) -> List<Text> { List.filled_by(@width, at => "{rule + at}") }

// Each rule compares the hub with a sum of other fields, so they're all linked.
fn Shape.linear_rules(self, edit rng: Rng, compare: fn(Sum, Sum) -> Rule) -> List<Rule> {
  List.filled_by(@rules, rule => {
    hub = Sum.field("hub").times(@coefficient(edit rng))
    var sum = Sum.constant(Rational(@rules))
    for name in @fields(rule) {
      sum = sum.plus(Sum.field(name).times(@coefficient(edit rng)))
    }

    compare(hub, sum)
  })
}

// The hub is missing.
fn Values.record(self, edit rng: Rng) -> Record {
  Record.of_pairs(List.filled_by(field_count, at => {
    fraction = Rational(Int(at < @count)).div_integer(long_number(@digits, edit rng))
    ("{at}", Value.number(fraction))
  }))
}

fn numeric_rules(rules: [Rule]) -> Rules {
  Rules(List.filled_by(field_count, at => Field.number("{at}")) + [Field.number("hub")], rules)
}

// Any answer will do. It prints a problem that goes over a limit.
fn is_in_proportion(title: Str, rules: Rules, record: Record, work: Size) -> Bool {
  tasks.isolated(limits, () => {
    _ = rules.repair(record, work) catch e {
      if e is InvalidInput(_) { panic("the record fits the fields") }
    }
  }) catch tasks.StopReport(report) {
    Console.print("{title}, with a budget of {work}: {report}")
    return false
  }

  true
}

fn main() -> u8 {
  var rng = random.new(1), results = List<Bool>()
  for shape in Shape.all {
    rules = numeric_rules(shape.linear_rules(edit rng, (hub, sum) => hub.equals(sum)))
    for values in Values.all {
      title = "{shape.name} rules and {values.name} values"
      results.push(is_in_proportion(title, rules, values.record(edit rng), work: 0))
    }
  }

  if results.has(false) { 1 } else { 0 }
}
