// Checks that a call's time and memory stay in proportion to its budget and its input. The problems
// are all of about the same length, which they spend in every combination of some extreme ways.
import big { Integer }
import random { Rng }
import repairs { Field, InvalidInput, Rational, Record, Rule, Rules, Sum, Test, Value }
import tasks

const budget = 5_000_000
const field_count = 20_000

// The time is ten times what the slowest problem takes, to leave room for a slow machine. The
// memory is the budget's, and enough for a few copies of the rules and the record.
const limits = tasks.Limits { cpu: :total(1.5s), memory: 2 * budget + 50_000_000 }

// A group of rules, each with `width` fields. The length of its numbers is in 64-bit digits.
table Shape   | rules: Size | width: Size | digits: Size {
  one_wide    | 1           | 20_000      | 1
  many_narrow | 20_000      | 1           | 1
  square      | 140         | 140         | 1
  few_long    | 10          | 2           | 700
  one_long    | 1           | 1           | 2000
}

// The first `count` fields have fractions of their own, and the others are 0.
table Values | count: Size | digits: Size {
  whole      | 0           | 1
  short      | 6000        | 1
  long       | 60          | 100
}

fn constant(number: Int) -> Sum { Sum.constant(Rational(number)) }

fn long_number(digits: Size, edit rng: Rng) -> Integer {
  big.Nat.from_limbs(List.filled_by(digits, _ => u64(1 + rng.below(1 << 62)))).to_integer()
}

fn Shape.coefficient(self, edit rng: Rng) -> Rational {
  if @digits == 1 { Rational(1) } else { Rational.whole(long_number(@digits, edit rng)) }
}

fn Shape.fields(self, rule: Size) -> List<Text> { List.filled_by(@width, at => "{rule + at}") }

// Each rule compares the hub with a sum of other fields, so they're all linked.
fn Shape.linear_rules(self, edit rng: Rng, compare: fn(Sum, Sum) -> Rule) -> List<Rule> {
  List.filled_by(@rules, rule => {
    hub = Sum.field("hub").times(@coefficient(edit rng))
    var sum = constant(@rules)
    for name in @fields(rule) {
      sum = sum.plus(Sum.field(name).times(@coefficient(edit rng)))
    }

    compare(hub, sum)
  })
}

// The hub is missing.
fn Values.record(self, edit rng: Rng) -> Record {
  Record.of_pairs(List.filled_by(field_count, at => {
    fraction = Rational(Int(at < @count)).div_integer(long_number(@digits, edit rng))
    ("{at}", Value.number(fraction))
  }))
}

fn numeric_rules(rules: [Rule]) -> Rules {
  Rules(List.filled_by(field_count, at => Field.number("{at}")) + [Field.number("hub")], rules)
}

// Between them, the rules forbid each of the hub's codes while the other fields are "a".
fn Shape.combinations(self, codes: [Text]) -> List<Rule> {
  share = codes.size.ceil_div(@rules)
  List.filled_by(@rules, rule => {
    listed = copy codes[rule * share % codes.size..].first_items(share)
    others: List<(Text, List<Text>)> = @fields(rule).map(name => (name, ["a"]))
    Rule.forbid(others + [("hub", listed)])
  })
}

// Any answer will do. It prints a problem that goes over a limit.
fn is_in_proportion(title: Str, rules: Rules, record: Record, work: Size) -> Bool {
  tasks.isolated(limits, () => {
    _ = rules.repair(record, work) catch e {
      if e is InvalidInput(_) { panic("the record fits the fields") }
    }
  }) catch tasks.StopReport(report) {
    Console.print("{title}, with a budget of {work}: {report}")
    return false
  }

  true
}

// The budget doesn't cover the first test of whether a record is valid.
fn try_first_tests(edit results: List<Bool>, edit rng: Rng) {
  for shape in Shape.all {
    rules = numeric_rules(shape.linear_rules(edit rng, (hub, sum) => hub.equals(sum)))
    for values in Values.all {
      title = "{shape.name} rules and {values.name} values"
      results.push(is_in_proportion(title, rules, values.record(edit rng), work: 0))
    }
  }
}

// The first group of rules bounds the hub from either side, or fixes it. The second has lower
// bounds.
fn try_numbers(first: Shape, second: Shape, edit results: List<Bool>, edit rng: Rng) {
  lower_bounds = second.linear_rules(edit rng, (hub, sum) => hub.above(sum))
  groups = [
    ("above", first.linear_rules(edit rng, (hub, sum) => hub.above(sum.plus(constant(99_999))))),
    ("below", first.linear_rules(edit rng, (hub, sum) => hub.below(sum))),
    ("equal", first.linear_rules(edit rng, (hub, sum) => hub.equals(sum))),
  ]

  for (relation, group) in groups {
    rules = numeric_rules(group + copy lower_bounds)
    title = "{first.name} {relation} and {second.name} above"
    results.push(is_in_proportion("{title}, all missing", rules, Record(), budget))
    results.push(is_in_proportion(title, rules, Values.whole.record(edit rng), budget))
  }
}

// The first group of rules forbids all but one of the hub's codes, and the second forbids that one.
fn try_categories(first: Shape, second: Shape, code_count: Size, edit results: List<Bool>) {
  codes = List.filled_by(code_count, at => "{at}")
  fields = List.filled_by(field_count, at => Field.category("{at}", ["a", "b"]))
  rules = Rules(
    fields + [Field.category("hub", codes)],
    first.combinations(codes[..code_count - 1]) + second.combinations(codes[code_count - 1..]),
  )

  title = "{first.name} and {second.name} combinations of {code_count} codes"
  record = Map.of(fields, field => (field.name, Value.category("a")))
  results.push(is_in_proportion("{title}, all missing", rules, Record(), budget))
  results.push(is_in_proportion(title, rules, record, budget))
}

// The first group of rules has conditions on the hub. The second has lower bounds for it.
fn try_conditionals(first: Shape, second: Shape, edit results: List<Bool>, edit rng: Rng) {
  lower_bounds = second.linear_rules(edit rng, (hub, sum) => hub.above(sum))
  groups = [
    (
      "gaps",
      first.linear_rules(
        edit rng,
        (hub, sum) => Rule.when(
          [Test.above(hub, constant(0))],
          Test.above(hub, sum.plus(constant(99_999))),
        ),
      ),
    ),
    (
      "holes",
      first.linear_rules(
        edit rng,
        (hub, sum) => Rule.when([Test.equals(hub, sum)], Test.below(hub, constant(0))),
      ),
    ),
    (
      "points",
      first.linear_rules(
        edit rng,
        (hub, sum) => Rule.when([Test.above(hub, constant(0))], Test.equals(hub, sum)),
      ),
    ),
  ]

  for (kind, group) in groups {
    rules = numeric_rules(group + copy lower_bounds)
    title = "{first.name} {kind} and {second.name} above"
    results.push(is_in_proportion("{title}, all missing", rules, Record(), budget))
    for values in Values.all {
      results.push(
        is_in_proportion("{title}, {values.name} values", rules, values.record(edit rng), budget)
      )
    }
  }
}

// Each rule has a condition for each of its fields, and a share of the missing codes. Between them,
// they say that the hub is negative whatever the code.
fn try_many_conditions(shape: Shape, code_count: Size, edit results: List<Bool>, edit rng: Rng) {
  codes = List.filled_by(code_count, at => "{at}")
  share = code_count.ceil_div(shape.rules)
  conditionals = List.filled_by(shape.rules, rule => {
    listed = Test.one_of("code", codes[rule * share % code_count..].first_items(share))
    zeros = shape.fields(rule).map(name => Test.at_most(Sum.field(name), constant(0)))
    Rule.when(zeros + [listed], Test.below(Sum.field("hub"), constant(0)))
  })

  rules = Rules(
    List.filled_by(field_count, at => Field.number("{at}"))
      + [Field.number("hub"), Field.category("code", codes)],
    conditionals + [Sum.field("hub").at_least(constant(0))],
  )

  title = "{shape.name} conditions on {code_count} codes"
  results.push(is_in_proportion("{title}, all missing", rules, Record(), budget))
  results.push(is_in_proportion(title, rules, Values.whole.record(edit rng), budget))
}

fn main() -> u8 {
  var rng = random.new(1), results = List<Bool>()
  try_first_tests(edit results, edit rng)
  for first in Shape.all {
    for second in Shape.all {
      try_numbers(first, second, edit results, edit rng)
      if first.digits == 1 and second.digits == 1 {
        for code_count in [2, 30_000] { try_categories(first, second, code_count, edit results) }
      }
    }
  }

  for first in Shape.all {
    for second in Shape.all { try_conditionals(first, second, edit results, edit rng) }
    if first.digits == 1 {
      for code_count in [2, 30_000] {
        try_many_conditions(first, code_count, edit results, edit rng)
      }
    }
  }

  Console.print("{results.count(is_good => is_good)} of {results.size} calls kept to the limits")
  if results.has(false) { 1 } else { 0 }
}
