// Checks that a call's time and memory stay in proportion to its budget and its input, when fields
// with places are rounded under rules of the extreme shapes.
import random { Rng }
import repairs { Rational, Record, Rule, Sum, Test }
import ./extremes { Shape, Values, budget, is_in_proportion, numeric_rules, report }
import ./sums { constant }

type Relation = above | equal | conditional

// Sevenths fit no count of places.
fn Relation.rule(self, hub: Sum, sum: Sum) -> Rule {
  seventh = sum.plus(constant(1)).times(Rational(1, 7))
  match self {
    :above => hub.at_least(seventh)
    :equal => hub.equals(seventh)
    :conditional =>
      Rule.when([Test.below(hub, seventh)], Test.equals(hub.plus(seventh), constant(0)))
  }
}

fn try_rounding(shape: Shape, relation: Relation, edit results: List<Bool>, edit rng: Rng) {
  rules =
    numeric_rules(shape.linear_rules(edit rng, (hub, sum) => relation.rule(hub, sum)), places: 18)
  title = "{shape.name} {relation.name}"
  results.push(is_in_proportion("{title}, all missing", rules, Record(), budget))
  for values in Values.all {
    results.push(
      is_in_proportion("{title}, {values.name} values", rules, values.record(edit rng), budget)
    )
  }
}

fn main() -> u8 {
  var rng = random.new(1), results = List<Bool>()
  for shape in Shape.all {
    for relation in Relation.all { try_rounding(shape, relation, edit results, edit rng) }
  }

  report(results)
}
