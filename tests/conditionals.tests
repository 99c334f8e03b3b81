// Compares the package with a plain model of conditional rules.
import random { Rng }
import repairs { Admissible, Contradiction, Field, Rational, Record, Rule, Rules, Sum, Test }
import ./answers { is_as_described, values_to_try, weight_of }
import ./plain_conditionals { Problem, random_problem, random_record }

// Each range has a number, and a number is left out between it and the next.
fn expect_tidy(admissible: Admissible) {
  :numbers(ranges) = admissible else return
  for at, interval in ranges.intervals {
    expect interval.nearest(Rational(0)) is not none
    next = ranges.intervals.get(at + 1) else return
    (some(end), some(start)) =
      (interval.upper, next.lower) else panic("only the outer ends are unlimited")
    order = end.value.compare(start.value)
    expect order < 0 or (order == 0 and not end.is_included and not start.is_included)
  }
}

fn expect_agreement(seed: u64) {
  var rng = random.new(seed)
  problem = random_problem(edit rng)
  (rules, record) = (problem.written(edit rng), random_record(edit rng))
  var repair = rules.repair(record) catch Contradiction(contradiction) {
    named = Problem { ..problem, rules: contradiction.rules.map(at => problem.rules[at]) }
    expect not named.is_solvable(Record()) and rules.check() fails Contradiction { .. }
    return
  }

  expect rules.check() succeeds
  expect repair.record().size == 5 and problem.is_solvable(repair.record())
  expect record.all((name, value) => repair.blamed.has(name) == (repair.record()[name] != value))
  expect repair.weight == weight_of(repair.blamed, problem.fields)
  expect not problem.has_repair_under(repair.weight, record)
  expect is_as_described(repair, repair.record(), record)

  var settled = record.filter((name, _) => not repair.blamed.has(name))
  while rng.choice(repair.open_fields()) is some(name) {
    (admissible, before) = (repair.admissible(name), repair.record())
    expect_tidy(admissible)
    candidates = values_to_try(admissible) + [before[name]]
    for candidate in candidates {
      settled[name] = candidate
      expect admissible.has(candidate) == problem.is_solvable(settled)
      if not admissible.has(candidate) {
        expect repair.choose(name, candidate) fails :not_admissible(name)
      }
    }

    settled[name] = rng.choice(candidates.filter(value => admissible.has(value)))
      else panic("the suggested value is admissible")
    repair.choose(name, settled[name])
    expect settled.all((each, value) => repair.record()[each] == value)
    expect problem.is_solvable(repair.record()) and is_as_described(repair, repair.record(), before)
  }

  expect rules.repair(settled, work: 0).record() == settled
}

test "repairs, ranges, suggestions and contradictions agree with the plain model" (seed: u64) {
  expect_agreement(seed)
}

// Returns a comparison of a few of the numbers, and whether it's true of the hidden ones.
fn wide_test(hidden: [Int], edit rng: Rng) -> (Test, Bool) {
  var sum = Sum.of([]), total = 0
  for _ in 0..1 + rng.below(3) {
    (at, coefficient) = (rng.below(hidden.size), [-2, -1, 1, 1][rng.below(4)])
    sum = sum.plus(Sum.field("{at}").times(Rational(coefficient)))
    total += coefficient * hidden[at]
  }

  slack = rng.below(5) - 2
  limit = Sum.constant(Rational(total + slack))
  match rng.below(3) {
    0 => (Test.equals(sum, limit), slack == 0)
    1 => (Test.at_most(sum, limit), slack >= 0)
    else => (Test.below(sum, limit), slack > 0)
  }
}

// These problems are too large for the plain model. But `choose` is proved to take a value just
// when the rest can be filled, so it can judge what's offered.
test "a number is offered just when it can be chosen, with many numbers open" (seed: u64) {
  var rng = random.new(seed), rules = List<Rule>()
  hidden = List.filled_by(6, _ => rng.below(5) - 2)
  while rules.size < 20 {
    conditions = List.filled_by(rng.below(3), _ => wide_test(hidden, edit rng))
    (consequence, is_met) = wide_test(hidden, edit rng)
    if is_met or conditions.any(condition => not condition.1) {
      rules.push(Rule.when(conditions.map(condition => condition.0), consequence))
    }
  }

  repair = Rules(List.filled_by(6, at => Field.number("{at}")), rules).repair(Record())
  admissible = repair.admissible("0")
  expect_tidy(admissible)
  expect admissible.has(:number(Rational(hidden[0])))
  for candidate in values_to_try(admissible) {
    var attempt = copy repair
    if admissible.has(candidate) {
      expect attempt.choose("0", candidate) succeeds
    } else {
      expect attempt.choose("0", candidate) fails :not_admissible("0")
    }
  }
}
