// Problems that are all of about the same length, which they spend in some extreme ways, and a
// check that a call's time and memory stay in proportion to its budget and its input.
import big { Integer }
import random { Rng }
import repairs { Field, InvalidInput, Rational, Record, Rule, Rules, Sum, Value }
import tasks
import ./sums { constant }

pub const budget = 5_000_000
pub const field_count = 20_000

// The time is ten times what the slowest problem takes, to leave room for a slow machine. The
// memory is the budget's, and enough for a few copies of the rules and the record.
const limits = tasks.Limits { cpu: :total(1.5s), memory: 2 * budget + 50_000_000 }

// A group of rules, each with `width` fields. The length of its numbers is in 64-bit digits.
pub table Shape | rules: Size | width: Size | digits: Size {
  one_wide      | 1           | 20_000      | 1
  many_narrow   | 20_000      | 1           | 1
  square        | 140         | 140         | 1
  few_long      | 10          | 2           | 700
  one_long      | 1           | 1           | 2000
}

// The first `count` fields have fractions of their own, and the others are 0.
pub table Values | count: Size | digits: Size {
  whole          | 0           | 1
  short          | 6000        | 1
  long           | 60          | 100
}

fn long_number(digits: Size, edit rng: Rng) -> Integer {
  big.Nat.from_limbs(List.filled_by(digits, _ => u64(1 + rng.below(1 << 62)))).to_integer()
}

fn Shape.coefficient(self, edit rng: Rng) -> Rational {
  if @digits == 1 { Rational(1) } else { Rational.whole(long_number(@digits, edit rng)) }
}

pub fn Shape.fields(self, rule: Size) -> List<Text> { List.filled_by(@width, at => "{rule + at}") }

// Each rule compares the hub with a sum of other fields, so they're all linked.
pub fn Shape.linear_rules(self, edit rng: Rng, compare: fn(Sum, Sum) -> Rule) -> List<Rule> {
  List.filled_by(@rules, rule => {
    hub = Sum.field("hub").times(@coefficient(edit rng))
    var sum = constant(@rules)
    for name in @fields(rule) {
      sum = sum.plus(Sum.field(name).times(@coefficient(edit rng)))
    }

    compare(hub, sum)
  })
}

// The hub is missing.
pub fn Values.record(self, edit rng: Rng) -> Record {
  Record.of_pairs(List.filled_by(field_count, at => {
    fraction = Rational(Int(at < @count)).div_integer(long_number(@digits, edit rng))
    ("{at}", Value.number(fraction))
  }))
}

pub fn numeric_rules(rules: [Rule], places: Int? = none) -> Rules {
  names = List.filled_by(field_count, at => "{at}") + ["hub"]
  Rules(names.map(name => Field.number(name, places: places)), rules)
}

// Any answer will do. It prints a problem that goes over a limit.
pub fn is_in_proportion(title: Str, rules: Rules, record: Record, work: Size) -> Bool {
  tasks.isolated(limits, () => {
    _ = rules.repair(record, work) catch e {
      if e is InvalidInput(_) { panic("the record fits the fields") }
    }
  }) catch tasks.StopReport(report) {
    Console.print("{title}, with a budget of {work}: {report}")
    return false
  }

  true
}

// Returns the exit code.
pub fn report(results: [Bool]) -> u8 {
  Console.print("{results.count(is_good => is_good)} of {results.size} calls kept to the limits")
  if results.has(false) { 1 } else { 0 }
}
