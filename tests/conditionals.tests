// Compares the package with a plain model of conditional rules. The model tries every way to answer
// the questions, and every way for each rule to be kept.
import random { Rng }
import repairs {
  Admissible, Contradiction, Field, Rational, Record, Repair, Rule, Rules, Sum, Test, Value,
}
import ./answers {
  described_value, expect_same_answers_or_none, grow_budget, is_as_described, letters, next_fields,
  values_to_try, weight_of,
}
import ./plain { Comparison, PlainRule, fractions, is_solvable, written }

const amounts: List<Text> = ["a", "b", "c"]
const questions: List<Text> = ["u", "v"]

type PlainTest = linear(PlainRule) | among(Text, List<Text>)

data Conditional { conditions: List<PlainTest>, consequence: PlainTest }
data Problem { fields: List<Field>, rules: List<Conditional> }

fn random_test(edit rng: Rng) -> PlainTest {
  if rng.below(5) < 2 {
    return :among(
      questions[rng.below(2)],
      rng.sample(letters, [0, 1, 1, 1, 1, 2, 2, 2, 2, 3][rng.below(10)]),
    )
  }

  var coefficients: List<i128> = List.filled(amounts.size, 0)
  for _ in 0..1 + rng.below(2) {
    coefficients[rng.below(3)] = [-2, -1, -1, 1, 1, 3][rng.below(6)]
  }

  :linear(PlainRule {
    coefficients,
    comparison: Comparison.all[rng.below(3)],
    limit: rng.below(7) - 3,
  })
}

fn random_problem(edit rng: Rng) -> Problem {
  var fields = amounts.map(name => Field.number(name, 1 + rng.below(4)))
  for name in questions {
    fields.push(Field.category(name, rng.sample(letters, 3), 1 + rng.below(4)))
  }

  rng.shuffle(edit fields)

  rules = List.filled_by(2 + rng.below(8), _ => Conditional {
    conditions: List.filled_by([0, 1, 1, 1, 1, 2][rng.below(6)], _ => random_test(edit rng)),
    consequence: random_test(edit rng),
  })

  Problem { fields, rules }
}

fn random_record(edit rng: Rng) -> Record {
  Map.of(rng.sample(amounts + questions, rng.below(6)), name => {
    number = Value.number(Rational(rng.below(9) - 4, 1 + rng.below(3)))
    (name, if amounts.has(name) { number } else { :category(letters[rng.below(3)]) })
  })
}

fn PlainTest.written(self, edit rng: Rng) -> Test {
  rule = match self {
    :linear(linear) => linear
    :among(name, listed) => return Test.one_of(name, listed)
  }

  divisor = 1 + rng.below(3)
  var left = Sum.of([])
  for at, coefficient in rule.coefficients {
    if coefficient != 0 {
      left = left.plus(Sum.field(amounts[at]).times(Rational(Int(coefficient), divisor)))
    }
  }

  (right, is_reversed) = (Sum.constant(Rational(Int(rule.limit), divisor)), rng.below(2) == 0)
  match rule.comparison {
    :equal => if is_reversed { Test.equals(right, left) } else { Test.equals(left, right) }
    :at_most => if is_reversed { Test.at_least(right, left) } else { Test.at_most(left, right) }
    :below => if is_reversed { Test.above(right, left) } else { Test.below(left, right) }
  }
}

// A rule that could be a linear rule or a forbidden combination is often written as one.
fn Conditional.written(self, edit rng: Rng) -> Rule {
  if rng.below(3) > 0 {
    if @conditions.is_empty() and @consequence is :linear(rule) { return written(rule, amounts, 1) }
    if @conditions is [:among(first, listed)] and @consequence is :among(second, wanted) {
      return Rule.forbid([(first, listed), (second, letters.filter(each => not wanted.has(each)))])
    }
  }

  Rule.when(@conditions.map(each => each.written(edit rng)), @consequence.written(edit rng))
}

fn Problem.written(self, edit rng: Rng) -> Rules {
  Rules(@fields, @rules.map(rule => rule.written(edit rng)))
}

fn ways_to_fail(rule: PlainRule) -> List<PlainRule> {
  above = PlainRule {
    coefficients: rule.coefficients.map(each => -each),
    comparison: :below,
    limit: -rule.limit,
  }

  match rule.comparison {
    :equal => [above, PlainRule { ..rule, comparison: :below }]
    :at_most => [above]
    :below => [PlainRule { ..above, comparison: :at_most }]
  }
}

// Returns the linear rules of which one has to be met, or none if the answers keep the rule.
fn Conditional.ways_to_keep(self, answers: Record) -> List<PlainRule>? {
  var ways = List<PlainRule>()
  for condition in @conditions {
    match condition {
      :linear(rule) => ways.append(ways_to_fail(rule))
      :among(name, listed) => if not listed.has("{answers[name]}") { return none }
    }
  }

  match @consequence {
    :linear(rule) => ways.push(rule)
    :among(name, listed) => if listed.has("{answers[name]}") { return none }
  }

  ways
}

fn can_meet_one_of_each(
  choices: [List<PlainRule>],
  chosen: List<PlainRule>,
  settled: Record,
) -> Bool {
  if not is_solvable(chosen, fractions(settled, amounts)) { return false }
  ways = choices.first() else return true
  ways.any(way => can_meet_one_of_each(choices[1..], chosen + [way], settled))
}

// Whether the fields that `settled` lacks can be filled.
fn Problem.is_solvable(self, settled: Record) -> Bool {
  letters.any(u => letters.any(v => {
    answers = Record.of_pairs([("u", :category(u)), ("v", :category(v))])
    choices = @rules.filter_map(rule => rule.ways_to_keep(answers)).sorted_by(ways => ways.size)
    answers.all((name, value) => (settled.get(name) else value) == value)
      and can_meet_one_of_each(choices, [], settled)
  }))
}

fn Problem.has_repair_under(self, weight: Int, record: Record) -> Bool {
  for bits in 0..(1 << record.size) {
    changed = record.keys()
      .filter(name => (bits >> (record.keys().find(name) else panic("it's a key"))) % 2 == 1)
    if weight_of(changed, @fields) < weight
        and @is_solvable(record.filter((name, _) => not changed.has(name))) {
      return true
    }
  }

  false
}

// Each range has a number, and a number is left out between it and the next.
fn expect_tidy(admissible: Admissible) {
  :numbers(ranges) = admissible else return
  for at, interval in ranges.intervals {
    expect interval.nearest(Rational(0)) is not none
    next = ranges.intervals.get(at + 1) else return
    (some(end), some(start)) =
      (interval.upper, next.lower) else panic("only the outer ends are unlimited")
    order = end.value.compare(start.value)
    expect order < 0 or (order == 0 and not end.is_included and not start.is_included)
  }
}

fn expect_agreement(seed: u64) {
  var rng = random.new(seed)
  problem = random_problem(edit rng)
  (rules, record) = (problem.written(edit rng), random_record(edit rng))
  var repair = rules.repair(record) catch Contradiction(contradiction) {
    named = Problem { ..problem, rules: contradiction.rules.map(at => problem.rules[at]) }
    expect not named.is_solvable(Record()) and rules.check() fails Contradiction { .. }
    return
  }

  expect rules.check() succeeds
  expect repair.record().size == 5 and problem.is_solvable(repair.record())
  expect record.all((name, value) => repair.blamed.has(name) == (repair.record()[name] != value))
  expect repair.weight == weight_of(repair.blamed, problem.fields)
  expect not problem.has_repair_under(repair.weight, record)
  expect is_as_described(repair, repair.record(), record)

  var settled = record.filter((name, _) => not repair.blamed.has(name))
  while rng.choice(repair.open_fields()) is some(name) {
    (admissible, before) = (repair.admissible(name), repair.record())
    expect_tidy(admissible)
    candidates = values_to_try(admissible) + [before[name]]
    for candidate in candidates {
      settled[name] = candidate
      expect admissible.has(candidate) == problem.is_solvable(settled)
      if not admissible.has(candidate) {
        expect repair.choose(name, candidate) fails :not_admissible(name)
      }
    }

    settled[name] = rng.choice(candidates.filter(value => admissible.has(value)))
      else panic("the suggested value is admissible")
    repair.choose(name, settled[name])
    expect settled.all((each, value) => repair.record()[each] == value)
    expect problem.is_solvable(repair.record()) and is_as_described(repair, repair.record(), before)
  }

  expect rules.repair(settled, work: 0).record() == settled
}

test "repairs, ranges, suggestions and contradictions agree with the plain model" (seed: u64) {
  expect_agreement(seed)
}

// Gives some of the numbers places. Half of the problems keep only a few linear consequences.
fn Problem.with_places(self, edit rng: Rng) -> Problem {
  counts: List<Int?> = [none, 0, 0, 0, 1, 2]
  fields = @fields.map(field => Field {
    ..field,
    places: if field.kind is :number { counts[rng.below(6)] } else { none },
  })

  if rng.below(2) == 0 { return Problem { fields, rules: @rules } }

  linear = @rules.filter(rule => rule.consequence is :linear(_))
  Problem {
    fields,
    rules: linear.first_items(4).map(rule => Conditional { ..rule, conditions: [] }),
  }
}

// How many of the field's last place make 1, or none if it has no places.
fn Problem.scale(self, name: Str) -> Int? {
  @fields.first_where(field => field.name == name)?.places.map(places => Int(10).pow(places))
}

fn Problem.too_many_places(self, record: Record) -> List<Text> {
  @fields.map(field => field.name).filter(name => {
    @scale(name) is some(scale)
      and record[name] is :number(number)
      and not number.mul(Rational(scale)).is_whole()
  })
}

// Tries the numbers with the field's places that lie around the value, or around a range's end.
fn Problem.rounded(self, name: Str, value: Value, admissible: Admissible) -> Value {
  scale = @scale(name) else return value
  :number(exact) = value else panic("only numbers have places")
  var candidates = List<Rational>()
  for near in values_to_try(admissible) + [value] {
    :number(number) = near else panic("the field is numeric")
    for step in -1..=1 {
      candidates.push(
        number.mul(Rational(scale)).floor().add(Rational(step)).mul(Rational(1, scale))
      )
    }
  }

  candidates.retain(number => admissible.has(:number(number)))
  candidates.sort_with((a, b) => square(a).compare(square(b)) > 0)
  candidates.sort_with((a, b) => square(a.sub(exact)).compare(square(b.sub(exact))) < 0)
  candidates.first().map(number => Value.number(number)) else value
}

fn square(number: Rational) -> Rational { number.mul(number) }

// The records that come of choosing the described values, rounded, in each order with numbers
// first.
fn Problem.fillings(self, repair: Repair, before: Record) -> List<Record> {
  if repair.open_fields().is_empty() { return [repair.record()] }

  next_fields(repair).flat_map(name => {
    admissible = repair.admissible(name)
    var chosen = copy repair
    chosen.choose(name, @rounded(name, described_value(admissible, before.get(name)), admissible))
    @fillings(chosen, before)
  })
}

// The suggestion is one of the fillings, or a second one that improves on it.
fn Problem.is_rounded_as_described(self, repair: Repair, before: Record) -> Bool {
  suggested = repair.record()
  firsts = @fillings(repair, before)
  firsts.has(suggested) or firsts.any(first => {
    @too_many_places(suggested).size < @too_many_places(first).size
      and @fillings(repair, first).has(suggested)
  })
}

fn expect_only_suggestions_change(seed: u64) {
  var rng = random.new(seed)
  problem = random_problem(edit rng).with_places(edit rng)
  (rules, record) = (problem.rules.map(rule => rule.written(edit rng)), random_record(edit rng))
  var exact = Rules(problem.fields.map(field => Field { ..field, places: none }), rules)
      .repair(record) catch Contradiction(_) {
    expect Rules(problem.fields, rules).repair(record) fails Contradiction { .. }
    return
  }

  var repair = Rules(problem.fields, rules).repair(record), before = copy record
  var settled = record.filter((name, _) => not exact.blamed.has(name))
  loop {
    expect repair.blamed == exact.blamed and repair.weight == exact.weight
    expect repair.open_fields() == exact.open_fields()
    expect repair.open_fields().all(name => repair.admissible(name) == exact.admissible(name))
    expect settled.all((name, value) => repair.record()[name] == value)
    expect problem.is_solvable(repair.record()) and problem.is_rounded_as_described(repair, before)
    expect repair.too_many_places() == problem.too_many_places(repair.record())

    name = rng.choice(repair.open_fields()) else return
    admissible = repair.admissible(name)
    candidates =
      values_to_try(admissible).filter(value => admissible.has(value)) + [exact.record()[name]]
    before = repair.record()
    settled[name] = candidates[rng.below(candidates.size)]
    repair.choose(name, settled[name])
    exact.choose(name, settled[name])
  }
}

test "places round the suggestions, and change nothing else" (seed: u64) {
  expect_only_suggestions_change(seed)
}

test "a budget of any size gives the same answers, or none" (seed: u64) {
  var rng = random.new(seed)
  rules = random_problem(edit rng).written(edit rng)
  expect_same_answers_or_none(rules, random_record(edit rng), edit rng)
}

// The budget grows until the record is the one that the default gives. Returns whether a smaller
// one left a number exact.
fn expect_same_answers_or_less_rounding(problem: Problem, edit rng: Rng) -> Bool {
  (rules, record) = (problem.written(edit rng), random_record(edit rng))
  expected = rules.repair(record) catch Contradiction(_) {
    expect_same_answers_or_none(rules, record, edit rng)
    return false
  }

  var has_rounded_less = false
  grow_budget(edit rng, work => {
    repair = rules.repair(record, work) catch :out_of_work { return false }
    expect repair.blamed == expected.blamed and problem.is_solvable(repair.record())
    expect repair.too_many_places() == problem.too_many_places(repair.record())
    for name in repair.open_fields() {
      offer = repair.admissible(name, work) catch :out_of_work { continue }
      expect offer == expected.admissible(name)
    }

    if repair.record() == expected.record() { return true }
    expect repair.too_many_places().any(name => repair.open_fields().has(name))
    has_rounded_less = true
    false
  })

  has_rounded_less
}

test "a budget of any size gives the same answers or none, but may leave numbers exact" (
  seed: u64,
) {
  var rng = random.new(seed)
  _ = expect_same_answers_or_less_rounding(random_problem(edit rng).with_places(edit rng), edit rng)
}

test "a small budget leaves a number exact, and lists it" {
  var rng = random.new(9780491436568557257)
  expect expect_same_answers_or_less_rounding(
    random_problem(edit rng).with_places(edit rng),
    edit rng,
  )
}

// Returns the least budget on which the call doesn't fail.
fn least_work<E>(call: fn(Size) -> Bool fails E) -> Size {
  var low: Size = 0, high: Size = repairs.default_work
  while low < high {
    middle = (low + high) / 2
    if (call(middle) catch _ { false }) { high = middle } else { low = middle + 1 }
  }

  low
}

// Each call with places gets just the budget that it needs without them.
fn expect_places_to_need_no_work(seed: u64) {
  var rng = random.new(seed)
  problem = random_problem(edit rng).with_places(edit rng)
  (rules, record) = (problem.rules.map(rule => rule.written(edit rng)), random_record(edit rng))
  plain = Rules(problem.fields.map(field => Field { ..field, places: none }), rules)
  var exact = plain.repair(record) catch Contradiction(_) { return }
  work = least_work(each => plain.repair(record, each).weight >= 0)
  var repair = Rules(problem.fields, rules).repair(record, work)
  loop {
    expect repair.blamed == exact.blamed and repair.weight == exact.weight
    expect problem.is_solvable(repair.record())
    expect repair.too_many_places() == problem.too_many_places(repair.record())

    name = rng.choice(exact.open_fields()) else return
    admissible = exact.admissible(name)
    expect repair.admissible(name, least_work(each => exact.admissible(name, each) == admissible))
      == admissible

    value = rng.choice(values_to_try(admissible).filter(each => admissible.has(each)))
      else exact.record()[name]
    repair.choose(name, value, least_work(each => {
      var attempt = copy exact
      attempt.choose(name, value, each)
      true
    }))

    exact.choose(name, value)
  }
}

test "a budget that decides a repair, an offer or a choice with no places does so with them" (
  seed: u64,
) {
  expect_places_to_need_no_work(seed)
}

// Returns a comparison of a few of the numbers, and whether it's true of the hidden ones.
fn wide_test(hidden: [Int], edit rng: Rng) -> (Test, Bool) {
  var sum = Sum.of([]), total = 0
  for _ in 0..1 + rng.below(3) {
    (at, coefficient) = (rng.below(hidden.size), [-2, -1, 1, 1][rng.below(4)])
    sum = sum.plus(Sum.field("{at}").times(Rational(coefficient)))
    total += coefficient * hidden[at]
  }

  slack = rng.below(5) - 2
  limit = Sum.constant(Rational(total + slack))
  match rng.below(3) {
    0 => (Test.equals(sum, limit), slack == 0)
    1 => (Test.at_most(sum, limit), slack >= 0)
    else => (Test.below(sum, limit), slack > 0)
  }
}

// These problems are too large for the plain model. But `choose` is proved to take a value just
// when the rest can be filled, so it can judge what's offered.
test "a number is offered just when it can be chosen, with many numbers open" (seed: u64) {
  var rng = random.new(seed), rules = List<Rule>()
  hidden = List.filled_by(6, _ => rng.below(5) - 2)
  while rules.size < 20 {
    conditions = List.filled_by(rng.below(3), _ => wide_test(hidden, edit rng))
    (consequence, is_met) = wide_test(hidden, edit rng)
    if is_met or conditions.any(condition => not condition.1) {
      rules.push(Rule.when(conditions.map(condition => condition.0), consequence))
    }
  }

  repair = Rules(List.filled_by(6, at => Field.number("{at}")), rules).repair(Record())
  admissible = repair.admissible("0")
  expect_tidy(admissible)
  expect admissible.has(:number(Rational(hidden[0])))
  for candidate in values_to_try(admissible) {
    var attempt = copy repair
    if admissible.has(candidate) {
      expect attempt.choose("0", candidate) succeeds
    } else {
      expect attempt.choose("0", candidate) fails :not_admissible("0")
    }
  }
}
