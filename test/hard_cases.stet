// Gives the default budget problems that are hard for it, each in a different way, and exits
// with 1 unless each ends as expected within the limits. It prints the time that each took, for
// README.md. To measure one case's memory, give its name as the argument and run it under
// /usr/bin/time.
import random { Rng }
import repairs { Field, Rational, Record, Rule, Rules, Sum, Test, Undecided, Value }
import tasks
import ./sums { constant }

// The time is ten times what the slowest case takes, to leave room for a slow machine.
const limits = tasks.Limits { cpu: :total(25s), memory: 300_000_000 }

type Case =
  | dense
  | large_numbers
  | pigeons
  | many_pigeons
  | chain
  | shares
  | largest_share
  | ratios
  | differences
  | zeros
  | category_chain
  | denominators
  | small_total
  | long_total
  | cross_table
  | wide_combinations
  | long_derivations
  | long_eliminations
  | subset_sum
  | crowded_numbers
  | dense_conditionals
  | conditional_chain
  | conditional_shares
  | conditional_total
  | long_conditional_total

fn Case.rules(self) -> Rules {
  var rng = random.new(1)
  match self {
    :dense => dense(20, 9, edit rng)
    :large_numbers => dense(20, 1 << 60, edit rng)
    :pigeons => pigeons(14)
    :many_pigeons => pigeons(65)
    :chain => Rules(numbers(20_000), List.filled_by(19_999, at => x(at).below(x(at + 1))))
    :shares => under_one_sum(20_000, at => x(at).at_least(constant(0)))
    :largest_share => under_one_sum(5000, at => x(at).at_most(x(0)))
    :ratios => linked_pairs(300, edit rng, (other, n) => other.times(Rational(n, 7)))
    :differences => linked_pairs(300, edit rng, (other, n) => other.plus(constant(n)))
    :zeros =>
      Rules(numbers(20_000), List.filled_by(19_999, at => x(at).plus(x(at + 1)).above(constant(0))))
    :category_chain => category_chain(20_000)
    :wide_combinations => wide_combinations(10_000, 100_000)
    :long_derivations => long_derivations(field_count: 60, code_count: 400)
    :long_eliminations => long_derivations(field_count: 64, code_count: 64)
    :denominators => under_one_sum(10_000, at => x(at).at_least(constant(0)))
    :small_total => under_one_sum(20, at => x(at).at_least(constant(0)))
    :long_total => under_one_sum(20_000, at => x(at).at_least(constant(0)))
    :cross_table => cross_table(100)
    :subset_sum => subset_sum(60, edit rng)
    :crowded_numbers => crowded_numbers(14)
    :dense_conditionals => dense_conditionals(20, edit rng)
    :conditional_chain => Rules(
      numbers(20_000),
      List.filled_by(
        19_999,
        at => Rule.when([Test.at_least(x(at), constant(0))], Test.below(x(at), x(at + 1))),
      ),
    )
    :conditional_shares => under_one_sum(1000, at => zero_or_at_least(x(at), 2))
    :conditional_total => under_one_sum(60, at => zero_or_at_least(x(at), 1))
    :long_conditional_total => under_one_sum(20_000, at => zero_or_at_least(x(at), 2))
  }
}

// These two are only hard for a full elimination, which their long lists of codes are spared.
fn Case.expected(self) -> Str {
  if self is :wide_combinations | :long_derivations { "decided" } else { "out_of_work" }
}

fn Case.record(self) -> Record {
  match self {
    :zeros => recorded(20_000, _ => :number(Rational(0)))
    :denominators => recorded(10_000, at => :number(Rational(1, (1 << 60) + at)))
    :small_total => recorded(20, _ => :number(Rational(5, 7)))
    :long_total => recorded(20_000, _ => :number(Rational(2)))
    :cross_table => recorded(10_000, _ => :number(Rational(2)))
    :wide_combinations => recorded(10_000, _ => :category("a"))
    :conditional_total => recorded(60, at => :number(Rational(if at % 2 == 0 { 2 } else { 0 })))
    :long_conditional_total => recorded(20_000, _ => :number(Rational(2)))
    else => Record()
  }
}

fn recorded(count: Size, value_of: fn(Int) -> Value) -> Record {
  Record.of_pairs(List.filled_by(count, at => ("{at}", value_of(at))))
}

fn numbers(count: Size) -> List<Field> { List.filled_by(count, at => Field.number("{at}")) }
fn x(at: Int) -> Sum { Sum.field("{at}") }

// Every inequality has every field, which is the worst case for elimination.
fn dense(size: Size, largest: Int, edit rng: Rng) -> Rules {
  fields = List.filled_by(size, at => Field.number("{at}"))
  Rules(fields, List.filled_by(3 * size, _ => {
    var sum = Sum.constant(Rational(1))
    for field in fields {
      sum = sum.plus(Sum.field(field.name).times(Rational(rng.below(2 * largest) - largest)))
    }

    sum.at_most(Sum.of([]))
  }))
}

// No two pigeons share a hole, and there's one hole too few. Resolution needs exponential time.
fn pigeons(holes: Size) -> Rules {
  names = List.filled_by(holes, hole => "{hole}")
  var rules = List<Rule>()
  for a in 0..=holes {
    for b in 0..a {
      for hole in names { rules.push(Rule.forbid([("{a}", [hole]), ("{b}", [hole])])) }
    }
  }

  Rules(List.filled_by(holes + 1, pigeon => Field.category("{pigeon}", names)), rules)
}

// The fields add up to 1, and each has a rule of its own.
fn under_one_sum(count: Size, rule_for: fn(Int) -> Rule) -> Rules {
  total = Sum.of(List.filled_by(count, at => "{at}")).equals(constant(1))
  Rules(numbers(count), List.filled_by(count, at => rule_for(at)) + [total])
}

// No field is negative, and each row and each column adds up to 1.
fn cross_table(side: Size) -> Rules {
  var rules = List.filled_by(side * side, at => x(at).at_least(constant(0)))
  for line in 0..side {
    rules.push(Sum.of(List.filled_by(side, at => "{line * side + at}")).equals(constant(1)))
    rules.push(Sum.of(List.filled_by(side, at => "{at * side + line}")).equals(constant(1)))
  }

  Rules(numbers(side * side), rules)
}

// Each field is positive, and is limited by about 20 others.
fn linked_pairs(count: Size, edit rng: Rng, limit: fn(Sum, Int) -> Sum) -> Rules {
  var rules = List.filled_by(count, at => x(at).above(constant(0)))
  for _ in 0..20 * count {
    rules.push(x(rng.below(count)).at_most(limit(x(rng.below(count)), 7 + rng.below(50))))
  }

  Rules(numbers(count), rules)
}

fn category_chain(count: Size) -> Rules {
  Rules(
    List.filled_by(count, at => Field.category("{at}", ["a", "b", "c"])),
    List.filled_by(count - 1, at => Rule.forbid([("{at}", ["a"]), ("{at + 1}", ["a", "b"])])),
  )
}

// Each rule names every field, and forbids all but the last of a missing field's many codes.
fn wide_combinations(width: Size, code_count: Size) -> Rules {
  codes = List.filled_by(code_count, at => "{at}")
  fields = List.filled_by(width, at => Field.category("{at}", ["a", "b"]))
  combination: List<(Text, List<Text>)> = fields.map(field => (field.name, ["a"]))
  rule = Rule.forbid(combination + [("code", copy codes[..code_count - 1])])
  Rules(fields + [Field.category("code", codes)], List.filled(40, rule))
}

// It takes a rule for each field and code to rule out y = a. That's then resolved with 1,600
// others, and each result lists all of those rules as its sources.
fn long_derivations(field_count: Size, code_count: Size) -> Rules {
  codes = List.filled_by(code_count, at => "{at}")
  var fields = codes[..field_count].map(name => Field.category(name, codes)), rules = List<Rule>()
  fields.push(Field.category("y", ["a", "b"]))
  for name in ["which", "u", "v"] { fields.push(Field.category(name, codes[..field_count])) }

  for name in codes[..field_count] {
    for code in codes {
      rules.push(Rule.forbid([(name, [code]), ("which", [name]), ("y", ["a"])]))
    }
  }

  for u in codes[..40] {
    rules.push(Rule.forbid([("u", [u]), ("v", ["50"])]))  // With these, y goes before u and v.
    for v in codes[..40] {
      rules.push(Rule.forbid([("y", ["b"]), ("u", [u]), ("v", [v])]))
    }
  }

  Rules(fields, rules)
}

fn zero_or_at_least(sum: Sum, least: Int) -> Rule {
  Rule.when([Test.below(sum, constant(least))], Test.equals(sum, constant(0)))
}

// Each field is 0 or a large even price of its own, and they add up to an odd number.
fn subset_sum(count: Size, edit rng: Rng) -> Rules {
  var rules = List<Rule>()
  for at in 0..count {
    price = 2 * rng.below(1 << 40)
    rules.append([x(at).at_most(constant(price)), zero_or_at_least(x(at), price)])
  }

  rules.push(Sum.of(List.filled_by(count, at => "{at}")).equals(constant((count << 39) + 1)))
  Rules(numbers(count), rules)
}

// Any two fields are at least 1 apart, and there's room for one too few.
fn crowded_numbers(count: Size) -> Rules {
  var rules = List<Rule>()
  for a in 0..count {
    rules.append([x(a).above(constant(1)), x(a).below(constant(count))])
    for b in 0..a {
      rules.push(
        Rule.when(
          [Test.below(x(a), x(b).plus(constant(1)))],
          Test.at_most(x(a).plus(constant(1)), x(b)),
        )
      )
    }
  }

  Rules(numbers(count), rules)
}

// Every test has every field, with long coefficients.
fn dense_conditionals(size: Size, edit rng: Rng) -> Rules {
  tests = List.filled_by(12 * size, _ => {
    var sum = constant(1)
    for at in 0..size {
      sum = sum.plus(x(at).times(Rational(rng.below(1 << 61) - (1 << 60))))
    }

    sum
  })

  Rules(
    numbers(size),
    tests.chunks(2)
      .map(pair => Rule.when([Test.above(pair[0], constant(0))], Test.below(pair[1], constant(0)))),
  )
}

fn Case.ends_as_expected(self) -> Bool {
  (rules, record) = (@rules(), @record())
  start = Clock.monotonic()
  outcome = tasks.isolated(limits, () => {
    _ = rules.repair(record) catch Undecided(reason) { return "{reason.name}" }
    "decided"
  }) catch tasks.StopReport(report) {
    "{report}"
  }

  Console.print("{@name}: {outcome} after {Clock.monotonic() - start}")
  outcome == @expected()
}

fn main() -> u8 {
  chosen = Case.all.filter(case => Env.args().all(name => name.utf8_lossy() == case.name))
  if chosen.is_empty() or chosen.map(case => case.ends_as_expected()).has(false) { 1 } else { 0 }
}
