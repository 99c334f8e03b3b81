// Draws small problems with conditional rules, and has a plain model of them. The model tries every
// way to answer the questions, and every way for each rule to be kept.
import random { Rng }
import repairs { Field, Rational, Record, Rule, Rules, Sum, Test, Value }
import ./answers { letters, weight_of }
import ./plain { Comparison, PlainRule, fractions, is_solvable, written }

const amounts: List<Text> = ["a", "b", "c"]
const questions: List<Text> = ["u", "v"]

pub type PlainTest = linear(PlainRule) | among(Text, List<Text>)

pub data Conditional { conditions: List<PlainTest>, consequence: PlainTest }
pub data Problem { fields: List<Field>, rules: List<Conditional> }

fn random_test(edit rng: Rng) -> PlainTest {
  if rng.below(5) < 2 {
    return :among(
      questions[rng.below(2)],
      rng.sample(letters, [0, 1, 1, 1, 1, 2, 2, 2, 2, 3][rng.below(10)]),
    )
  }

  var coefficients: List<i128> = List.filled(amounts.size, 0)
  for _ in 0..1 + rng.below(2) {
    coefficients[rng.below(3)] = [-2, -1, -1, 1, 1, 3][rng.below(6)]
  }

  :linear(PlainRule {
    coefficients,
    comparison: Comparison.all[rng.below(3)],
    limit: rng.below(7) - 3,
  })
}

pub fn random_problem(edit rng: Rng) -> Problem {
  var fields = amounts.map(name => Field.number(name, 1 + rng.below(4)))
  for name in questions {
    fields.push(Field.category(name, rng.sample(letters, 3), 1 + rng.below(4)))
  }

  rng.shuffle(edit fields)

  rules = List.filled_by(2 + rng.below(8), _ => Conditional {
    conditions: List.filled_by([0, 1, 1, 1, 1, 2][rng.below(6)], _ => random_test(edit rng)),
    consequence: random_test(edit rng),
  })

  Problem { fields, rules }
}

pub fn random_record(edit rng: Rng) -> Record {
  Map.of(rng.sample(amounts + questions, rng.below(6)), name => {
    number = Value.number(Rational(rng.below(9) - 4, 1 + rng.below(3)))
    (name, if amounts.has(name) { number } else { :category(letters[rng.below(3)]) })
  })
}

fn PlainTest.written(self, edit rng: Rng) -> Test {
  rule = match self {
    :linear(linear) => linear
    :among(name, listed) => return Test.one_of(name, listed)
  }

  divisor = 1 + rng.below(3)
  var left = Sum.of([])
  for at, coefficient in rule.coefficients {
    if coefficient != 0 {
      left = left.plus(Sum.field(amounts[at]).times(Rational(Int(coefficient), divisor)))
    }
  }

  (right, is_reversed) = (Sum.constant(Rational(Int(rule.limit), divisor)), rng.below(2) == 0)
  match rule.comparison {
    :equal => if is_reversed { Test.equals(right, left) } else { Test.equals(left, right) }
    :at_most => if is_reversed { Test.at_least(right, left) } else { Test.at_most(left, right) }
    :below => if is_reversed { Test.above(right, left) } else { Test.below(left, right) }
  }
}

// A rule that could be a linear rule or a forbidden combination is often written as one.
pub fn Conditional.written(self, edit rng: Rng) -> Rule {
  if rng.below(3) > 0 {
    if @conditions.is_empty() and @consequence is :linear(rule) { return written(rule, amounts, 1) }
    if @conditions is [:among(first, listed)] and @consequence is :among(second, wanted) {
      return Rule.forbid([(first, listed), (second, letters.filter(each => not wanted.has(each)))])
    }
  }

  Rule.when(@conditions.map(each => each.written(edit rng)), @consequence.written(edit rng))
}

pub fn Problem.written(self, edit rng: Rng) -> Rules {
  Rules(@fields, @rules.map(rule => rule.written(edit rng)))
}

fn ways_to_fail(rule: PlainRule) -> List<PlainRule> {
  above = PlainRule {
    coefficients: rule.coefficients.map(each => -each),
    comparison: :below,
    limit: -rule.limit,
  }

  match rule.comparison {
    :equal => [above, PlainRule { ..rule, comparison: :below }]
    :at_most => [above]
    :below => [PlainRule { ..above, comparison: :at_most }]
  }
}

// Returns the linear rules of which one has to be met, or none if the answers keep the rule.
fn Conditional.ways_to_keep(self, answers: Record) -> List<PlainRule>? {
  var ways = List<PlainRule>()
  for condition in @conditions {
    match condition {
      :linear(rule) => ways.append(ways_to_fail(rule))
      :among(name, listed) => if not listed.has("{answers[name]}") { return none }
    }
  }

  match @consequence {
    :linear(rule) => ways.push(rule)
    :among(name, listed) => if listed.has("{answers[name]}") { return none }
  }

  ways
}

fn can_meet_one_of_each(
  choices: [List<PlainRule>],
  chosen: List<PlainRule>,
  settled: Record,
) -> Bool {
  if not is_solvable(chosen, fractions(settled, amounts)) { return false }
  ways = choices.first() else return true
  ways.any(way => can_meet_one_of_each(choices[1..], chosen + [way], settled))
}

// Whether the fields that `settled` lacks can be filled.
pub fn Problem.is_solvable(self, settled: Record) -> Bool {
  letters.any(u => letters.any(v => {
    answers = Record.of_pairs([("u", :category(u)), ("v", :category(v))])
    choices = @rules.filter_map(rule => rule.ways_to_keep(answers)).sorted_by(ways => ways.size)
    answers.all((name, value) => (settled.get(name) else value) == value)
      and can_meet_one_of_each(choices, [], settled)
  }))
}

pub fn Problem.has_repair_under(self, weight: Int, record: Record) -> Bool {
  for bits in 0..(1 << record.size) {
    changed = record.keys()
      .filter(name => (bits >> (record.keys().find(name) else panic("it's a key"))) % 2 == 1)
    if weight_of(changed, @fields) < weight
        and @is_solvable(record.filter((name, _) => not changed.has(name))) {
      return true
    }
  }

  false
}

// Gives some of the numbers places. Half of the problems keep only a few linear consequences.
pub fn Problem.with_places(self, edit rng: Rng) -> Problem {
  counts: List<Int?> = [none, 0, 0, 0, 1, 2]
  fields = @fields.map(field => Field {
    ..field,
    places: if field.kind is :number { counts[rng.below(6)] } else { none },
  })

  if rng.below(2) == 0 { return Problem { fields, rules: @rules } }

  linear = @rules.filter(rule => rule.consequence is :linear(_))
  Problem {
    fields,
    rules: linear.first_items(4).map(rule => Conditional { ..rule, conditions: [] }),
  }
}

// How many of the field's last place make 1, or none if it has no places.
pub fn Problem.scale(self, name: Str) -> Int? {
  @fields.first_where(field => field.name == name)?.places.map(places => Int(10).pow(places))
}

pub fn Problem.too_many_places(self, record: Record) -> List<Text> {
  @fields.map(field => field.name).filter(name => {
    @scale(name) is some(scale)
      and record[name] is :number(number)
      and not number.mul(Rational(scale)).is_whole()
  })
}
