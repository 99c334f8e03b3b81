// Checks that a call's time and memory stay in proportion to its budget and its input, on
// conditional rules of the extreme shapes.
import random { Rng }
import repairs { Field, Record, Rule, Rules, Sum, Test }
import ./extremes { Shape, Values, budget, field_count, is_in_proportion, numeric_rules, report }
import ./sums { constant }

// The first group of rules has conditions on the hub. The second has lower bounds for it.
fn try_conditionals(first: Shape, second: Shape, edit results: List<Bool>, edit rng: Rng) {
  lower_bounds = second.linear_rules(edit rng, (hub, sum) => hub.above(sum))
  groups = [
    (
      "gaps",
      first.linear_rules(
        edit rng,
        (hub, sum) => Rule.when(
          [Test.above(hub, constant(0))],
          Test.above(hub, sum.plus(constant(99_999))),
        ),
      ),
    ),
    (
      "holes",
      first.linear_rules(
        edit rng,
        (hub, sum) => Rule.when([Test.equals(hub, sum)], Test.below(hub, constant(0))),
      ),
    ),
    (
      "points",
      first.linear_rules(
        edit rng,
        (hub, sum) => Rule.when([Test.above(hub, constant(0))], Test.equals(hub, sum)),
      ),
    ),
  ]

  for (kind, group) in groups {
    rules = numeric_rules(group + copy lower_bounds)
    title = "{first.name} {kind} and {second.name} above"
    results.push(is_in_proportion("{title}, all missing", rules, Record(), budget))
    for values in Values.all {
      results.push(
        is_in_proportion("{title}, {values.name} values", rules, values.record(edit rng), budget)
      )
    }
  }
}

// Each rule has a condition for each of its fields, and a share of the missing codes. Between them,
// they say that the hub is negative whatever the code.
fn try_many_conditions(shape: Shape, code_count: Size, edit results: List<Bool>, edit rng: Rng) {
  codes = List.filled_by(code_count, at => "{at}")
  share = code_count.ceil_div(shape.rules)
  conditionals = List.filled_by(shape.rules, rule => {
    listed = Test.one_of("code", codes[rule * share % code_count..].first_items(share))
    zeros = shape.fields(rule).map(name => Test.at_most(Sum.field(name), constant(0)))
    Rule.when(zeros + [listed], Test.below(Sum.field("hub"), constant(0)))
  })

  rules = Rules(
    List.filled_by(field_count, at => Field.number("{at}"))
      + [Field.number("hub"), Field.category("code", codes)],
    conditionals + [Sum.field("hub").at_least(constant(0))],
  )

  title = "{shape.name} conditions on {code_count} codes"
  results.push(is_in_proportion("{title}, all missing", rules, Record(), budget))
  results.push(is_in_proportion(title, rules, Values.whole.record(edit rng), budget))
}

fn main() -> u8 {
  var rng = random.new(1), results = List<Bool>()
  for first in Shape.all {
    for second in Shape.all { try_conditionals(first, second, edit results, edit rng) }
    if first.digits == 1 {
      for code_count in [2, 30_000] {
        try_many_conditions(first, code_count, edit results, edit rng)
      }
    }
  }

  report(results)
}
