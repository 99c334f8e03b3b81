// Compares the package with a plain model on records that have both numbers and categories. The
// fields and the rules are shuffled, and a rule names only a few fields, so the parts interleave.
import random { Rng }
import repairs { Contradiction, Field, Rational, Record, Repair, Rule, Rules, Sum, Value }
import ./answers { changed, edge_values, expect_same_answers_or_none, letters, weight_of }
import ./plain { Comparison, PlainRule, fractions, is_solvable, least_weight }

const amounts: List<Text> = ["a", "b", "c", "d", "e", "f"]
const questions: List<Text> = ["u", "v", "w", "x"]

type Combination = List<(Text, List<Text>)>
type Constraint = linear(PlainRule) | forbidden(Combination)

data Problem { fields: List<Field>, constraints: List<Constraint> }

fn random_problem(edit rng: Rng) -> Problem {
  // The categories come in any order, and one may be listed twice.
  domains =
    Map.of(questions, name => (name, List.filled_by(2 + rng.below(3), _ => letters[rng.below(3)])))

  var fields = amounts.map(name => Field.number(name, 1 + rng.below(5)))
  for name, domain in domains { fields.push(Field.category(name, domain, 1 + rng.below(5))) }

  var constraints = List<Constraint>()
  for _ in 0..1 + rng.below(6) {
    var coefficients: List<i128> = List.filled(amounts.size, 0)
    for _ in 0..1 + rng.below(3) { coefficients[rng.below(6)] = [-2, -1, 1, 3][rng.below(4)] }
    comparison = Comparison.all[rng.below(3)]
    constraints.push(:linear(PlainRule { coefficients, comparison, limit: rng.below(9) - 3 }))
  }

  for _ in 0..1 + rng.below(4) {
    constraints.push(:forbidden(List.filled_by(2 + rng.below(2), _ => {
      name = questions[rng.below(4)]
      (name, rng.sample(domains[name], 1 + rng.below(4) / 3))
    })))
  }

  rng.shuffle(edit fields)
  rng.shuffle(edit constraints)
  Problem { fields, constraints }
}

// Writes a rule in one of the many ways that a user could: scaled by a fraction, with terms on
// either side, with a field on both sides, and facing either way.
fn written(constraint: Constraint, edit rng: Rng) -> Rule {
  rule = match constraint {
    :linear(linear) => linear
    :forbidden(combination) => return Rule.forbid(combination)
  }

  var left = Sum.of([]), right = Sum.constant(Rational(Int(rule.limit)))
  for at, coefficient in rule.coefficients {
    if coefficient == 0 and rng.below(12) > 0 { continue }
    (field, moved) = (Sum.field(amounts[at]), Rational(rng.below(5) - 2, 1 + rng.below(4)))
    left = left.plus(field.times(Rational(Int(coefficient)).sub(moved)))
    right = right.minus(field.times(moved))
  }

  factor = Rational(1 + rng.below(4), 1 + rng.below(6))
  (less, more, is_reversed) = (left.times(factor), right.times(factor), rng.below(2) == 0)
  match rule.comparison {
    :equal => if is_reversed { more.equals(less) } else { less.equals(more) }
    :at_most => if is_reversed { more.at_least(less) } else { less.at_most(more) }
    :below => if is_reversed { more.above(less) } else { less.below(more) }
  }
}

fn Problem.linear_rules(self) -> List<PlainRule> {
  @constraints.filter_map(constraint => if constraint is :linear(rule) { rule } else { none })
}

// Returns every way to answer the questions that no combination forbids.
fn Problem.valid_answers(self) -> List<Record> {
  var records: List<Record> = [Record()]
  for field in @fields {
    :category(domain) = field.kind else continue
    records = records.flat_map(record => Set.of(domain).map(category => {
      var longer = copy record
      longer[field.name] = :category(category)
      longer
    }))
  }

  records.filter(record => not @constraints.any(constraint => {
    constraint is :forbidden(combination)
      and combination.all(((name, listed)) => listed.any(each => record[name] == :category(each)))
  }))
}

// Whether the fields that `settled` lacks can be filled.
fn Problem.is_solvable(self, settled: Record) -> Bool {
  is_solvable(@linear_rules(), fractions(settled, amounts))
    and @valid_answers()
      .any(answers => answers.all((name, value) => (settled.get(name) else value) == value))
}

// No rule has both kinds of field, so the least weights of the two kinds add up.
fn Problem.least_weight(self, record: Record) -> Int? {
  weights = amounts.map(name => weight_of([name], @fields))
  for_numbers = try least_weight(@linear_rules(), fractions(record, amounts), weights)
  for_categories = try @valid_answers()
    .map(answers => weight_of(changed(questions, record, answers), @fields))
    .min()
  for_numbers + for_categories
}

fn random_record(fields: [Field], edit rng: Rng) -> Record {
  Map.of(
    rng.sample(fields, 5 + rng.below(6)),
    field => (
      field.name,
      match field.kind {
        :number => Value.number(Rational(rng.below(9) - 4, 1 + rng.below(2)))
        :category(domain) => :category(domain[rng.below(domain.size)])
      },
    ),
  )
}

fn expect_cheapest(repair: Repair, problem: Problem, record: Record, least: Int?) {
  (names, repaired) = (problem.fields.map(field => field.name), repair.record())
  expect repaired.keys() == names and problem.is_solvable(repaired)
  expect repair.blamed == changed(names, record, repaired)
  expect repair.missing == names.filter(name => not record.has(name))
  expect repair.weight == weight_of(repair.blamed, problem.fields) and repair.weight == least
}

fn expect_agreement(seed: u64) {
  var rng = random.new(seed)
  problem = random_problem(edit rng)
  rules =
    Rules(problem.fields, problem.constraints.map(constraint => written(constraint, edit rng)))
  record = random_record(problem.fields, edit rng)

  var repair = rules.repair(record) catch Contradiction(contradiction) {
    named = Problem {
      ..problem,
      constraints: contradiction.rules.map(at => problem.constraints[at]),
    }

    expect not named.is_solvable(Record())
    expect rules.check() fails Contradiction { .. }
    return
  }

  least = problem.least_weight(record)
  expect rules.check() succeeds
  expect_cheapest(repair, problem, record, least)

  var settled = record.filter((name, _) => not repair.blamed.has(name))
  while rng.choice(repair.open_fields()) is some(name) {
    admissible = repair.admissible(name)
    if admissible is :numbers(ranges) { expect ranges.intervals.size == 1 }

    candidates = edge_values(admissible) + [repair.record()[name]]
    for candidate in candidates {
      settled[name] = candidate
      expect admissible.has(candidate) == problem.is_solvable(settled)
      if not admissible.has(candidate) {
        expect repair.choose(name, candidate) fails :not_admissible(name)
      }
    }

    settled[name] = rng.choice(candidates.filter(value => admissible.has(value)))
      else panic("the suggested value is admissible")
    repair.choose(name, settled[name])
    expect_cheapest(repair, problem, record, least)
    expect settled.all((each, value) => repair.record()[each] == value)
    expect repair.open_fields() == repair.record().keys().filter(each => not settled.has(each))
  }

  again = rules.repair(settled, work: 0)
  expect again.record() == settled and again.open_fields().is_empty() and again.weight == 0
}

test "a record of both kinds gets a cheapest repair, which stays one after each choice" (
  seed: u64,
) {
  expect_agreement(seed)
}

test "the plain model follows choices that build up long fractions" {
  expect_agreement(1068223090132383787)
}

test "a budget of any size gives the same answers, or none" (seed: u64) {
  var rng = random.new(seed)
  problem = random_problem(edit rng)
  rules =
    Rules(problem.fields, problem.constraints.map(constraint => written(constraint, edit rng)))
  expect_same_answers_or_none(rules, random_record(problem.fields, edit rng), edit rng)
}
