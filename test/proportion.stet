// Checks that a call's time and memory stay in proportion to its budget and its input, on linear
// rules and forbidden combinations in every pair of the extreme shapes.
import random { Rng }
import repairs { Field, Record, Rule, Rules, Value }
import ./extremes { Shape, Values, budget, field_count, is_in_proportion, numeric_rules, report }
import ./sums { constant }

// Between them, the rules forbid each of the hub's codes while the other fields are "a".
fn combinations(shape: Shape, codes: [Text]) -> List<Rule> {
  share = codes.size.ceil_div(shape.rules)
  List.filled_by(shape.rules, rule => {
    listed = copy codes[rule * share % codes.size..].first_items(share)
    others: List<(Text, List<Text>)> = shape.fields(rule).map(name => (name, ["a"]))
    Rule.forbid(others + [("hub", listed)])
  })
}

// The budget doesn't cover the first test of whether a record is valid.
fn try_first_tests(edit results: List<Bool>, edit rng: Rng) {
  for shape in Shape.all {
    rules = numeric_rules(shape.linear_rules(edit rng, (hub, sum) => hub.equals(sum)))
    for values in Values.all {
      title = "{shape.name} rules and {values.name} values"
      results.push(is_in_proportion(title, rules, values.record(edit rng), work: 0))
    }
  }
}

// The first group of rules bounds the hub from either side, or fixes it. The second has lower
// bounds.
fn try_numbers(first: Shape, second: Shape, edit results: List<Bool>, edit rng: Rng) {
  lower_bounds = second.linear_rules(edit rng, (hub, sum) => hub.above(sum))
  groups = [
    ("above", first.linear_rules(edit rng, (hub, sum) => hub.above(sum.plus(constant(99_999))))),
    ("below", first.linear_rules(edit rng, (hub, sum) => hub.below(sum))),
    ("equal", first.linear_rules(edit rng, (hub, sum) => hub.equals(sum))),
  ]

  for (relation, group) in groups {
    rules = numeric_rules(group + copy lower_bounds)
    title = "{first.name} {relation} and {second.name} above"
    results.push(is_in_proportion("{title}, all missing", rules, Record(), budget))
    results.push(is_in_proportion(title, rules, Values.whole.record(edit rng), budget))
  }
}

// The first group of rules forbids all but one of the hub's codes, and the second forbids that one.
fn try_categories(first: Shape, second: Shape, code_count: Size, edit results: List<Bool>) {
  codes = List.filled_by(code_count, at => "{at}")
  fields = List.filled_by(field_count, at => Field.category("{at}", ["a", "b"]))
  rules = Rules(
    fields + [Field.category("hub", codes)],
    combinations(first, codes[..code_count - 1]) + combinations(second, codes[code_count - 1..]),
  )

  title = "{first.name} and {second.name} combinations of {code_count} codes"
  record = Map.of(fields, field => (field.name, Value.category("a")))
  results.push(is_in_proportion("{title}, all missing", rules, Record(), budget))
  results.push(is_in_proportion(title, rules, record, budget))
}

fn main() -> u8 {
  var rng = random.new(1), results = List<Bool>()
  try_first_tests(edit results, edit rng)
  for first in Shape.all {
    for second in Shape.all {
      try_numbers(first, second, edit results, edit rng)
      if first.digits == 1 and second.digits == 1 {
        for code_count in [2, 30_000] { try_categories(first, second, code_count, edit results) }
      }
    }
  }

  report(results)
}
