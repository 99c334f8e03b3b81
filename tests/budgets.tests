// Checks what a smaller budget may change, on drawn problems with and without places.
import random { Rng }
import repairs { Contradiction, Field, Rules }
import ./answers { expect_same_answers_or_none, grow_budget, values_to_try }
import ./plain_conditionals { Problem, random_problem, random_record }

test "a budget of any size gives the same answers, or none" (seed: u64) {
  var rng = random.new(seed)
  rules = random_problem(edit rng).written(edit rng)
  expect_same_answers_or_none(rules, random_record(edit rng), edit rng)
}

// The budget grows until the record is the one that the default gives. Returns whether a smaller
// one left a number exact.
fn expect_same_answers_or_less_rounding(problem: Problem, edit rng: Rng) -> Bool {
  (rules, record) = (problem.written(edit rng), random_record(edit rng))
  expected = rules.repair(record) catch Contradiction(_) {
    expect_same_answers_or_none(rules, record, edit rng)
    return false
  }

  var has_rounded_less = false
  grow_budget(edit rng, work => {
    repair = rules.repair(record, work) catch :out_of_work { return false }
    expect repair.blamed == expected.blamed and problem.is_solvable(repair.record())
    expect repair.too_many_places() == problem.too_many_places(repair.record())
    for name in repair.open_fields() {
      offer = repair.admissible(name, work) catch :out_of_work { continue }
      expect offer == expected.admissible(name)
    }

    if repair.record() == expected.record() { return true }
    expect repair.too_many_places().any(name => repair.open_fields().has(name))
    has_rounded_less = true
    false
  })

  has_rounded_less
}

test "a budget of any size gives the same answers or none, but may leave numbers exact" (
  seed: u64,
) {
  var rng = random.new(seed)
  _ = expect_same_answers_or_less_rounding(random_problem(edit rng).with_places(edit rng), edit rng)
}

test "a small budget leaves a number exact, and lists it" {
  var rng = random.new(9780491436568557257)
  expect expect_same_answers_or_less_rounding(
    random_problem(edit rng).with_places(edit rng),
    edit rng,
  )
}

// Returns the least budget on which the call doesn't fail.
fn least_work<E>(call: fn(Size) -> Bool fails E) -> Size {
  var low: Size = 0, high: Size = repairs.default_work
  while low < high {
    middle = (low + high) / 2
    if (call(middle) catch _ { false }) { high = middle } else { low = middle + 1 }
  }

  low
}

// Each call with places gets just the budget that it needs without them.
fn expect_places_to_need_no_work(seed: u64) {
  var rng = random.new(seed)
  problem = random_problem(edit rng).with_places(edit rng)
  (rules, record) = (problem.rules.map(rule => rule.written(edit rng)), random_record(edit rng))
  plain = Rules(problem.fields.map(field => Field { ..field, places: none }), rules)
  var exact = plain.repair(record) catch Contradiction(_) { return }
  work = least_work(each => plain.repair(record, each).weight >= 0)
  var repair = Rules(problem.fields, rules).repair(record, work)
  loop {
    expect repair.blamed == exact.blamed and repair.weight == exact.weight
    expect problem.is_solvable(repair.record())
    expect repair.too_many_places() == problem.too_many_places(repair.record())

    name = rng.choice(exact.open_fields()) else return
    admissible = exact.admissible(name)
    expect repair.admissible(name, least_work(each => exact.admissible(name, each) == admissible))
      == admissible

    value = rng.choice(values_to_try(admissible).filter(each => admissible.has(each)))
      else exact.record()[name]
    repair.choose(name, value, least_work(each => {
      var attempt = copy exact
      attempt.choose(name, value, each)
      true
    }))

    exact.choose(name, value)
  }
}

test "a budget that decides a repair, an offer or a choice with no places does so with them" (
  seed: u64,
) {
  expect_places_to_need_no_work(seed)
}
