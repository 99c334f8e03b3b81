// Helpers for the tests that probe and judge the package's answers on drawn problems.
import random { Rng }
import repairs { Admissible, Contradiction, Field, Rational, Record, Repair, Rules, Value }

// The categories that those problems use.
pub const letters: List<Text> = ["p", "q", "r"]

pub fn weight_of(names: [Text], fields: [Field]) -> Int {
  fields.sum(field => if names.has(field.name) { field.weight } else { 0 })
}

pub fn changed(names: [Text], before: Record, after: Record) -> List<Text> {
  names.filter(name => before.has(name) and before[name] != after[name])
}

// Returns every category, or else two numbers that are far away, and each range's ends with a
// number on either side. Those are enough to judge the one interval that linear rules leave.
pub fn edge_values(admissible: Admissible) -> List<Value> {
  :numbers(ranges) = admissible else return letters.map(letter => Value.category(letter))
  var numbers: List<Rational> = [Rational(-999), Rational(999)]
  for interval in ranges.intervals {
    for end in [interval.lower, interval.upper] {
      bound = end else continue
      for nudge in -1..=1 { numbers.push(bound.value.add(Rational(nudge, 100))) }
    }
  }

  numbers.map(number => Value.number(number))
}

// With conditional rules, a whole range or gap could be left out. So this adds a spread of numbers.
pub fn values_to_try(admissible: Admissible) -> List<Value> {
  if admissible is :categories(_) { return edge_values(admissible) }
  List.filled_by(13, at => Value.number(Rational(at - 6, 2))) + edge_values(admissible)
}

// The admissible number that's nearest the present one, or else the present or the first category.
pub fn described_value(admissible: Admissible, present: Value?) -> Value {
  match admissible {
    :categories(listed) => if present is some(value) and admissible.has(value) {
      value
    } else {
      :category(listed[0])
    }
    :numbers(ranges) => {
      target = if present is some(:number(number)) { number } else { Rational(0) }
      :number(ranges.nearest(target) else panic("some value is admissible"))
    }
  }
}

// Returns the open fields that may be filled next. Numbers come before categories.
pub fn next_fields(repair: Repair) -> List<Text> {
  values = repair.record()
  numbers = repair.open_fields().filter(name => values[name] is :number(_))
  if numbers.is_empty() { repair.open_fields() } else { numbers }
}

// Whether choosing the described values gives the suggested ones, in some order with numbers first.
pub fn is_as_described(repair: Repair, suggested: Record, before: Record) -> Bool {
  repair.open_fields().is_empty() or next_fields(repair).any(name => {
    if described_value(repair.admissible(name), before.get(name)) != suggested[name] {
      return false
    }

    var chosen = copy repair
    chosen.choose(name, suggested[name])
    is_as_described(chosen, suggested, before)
  })
}

// Tries larger and larger budgets, from 0, until one is enough.
pub fn grow_budget<E>(edit rng: Rng, is_enough: fn(Size) -> Bool fails E) fails E {
  var work: Size = 0
  while not is_enough(work) { work += 1 + rng.below(50 + work / 4) }
}

pub fn expect_same_answers_or_none(rules: Rules, record: Record, edit rng: Rng) {
  expected = answers_within(rules, record, repairs.default_work)
  expect expected.last() == "done"

  grow_budget(edit rng, work => {
    answers = answers_within(rules, record, work)
    expect answers == expected.first_items(answers.size)
    answers.size == expected.size
  })
}

// Repairs the record, asks what's offered, and chooses a value for each open field. It describes
// every answer on the way, until it's done or a call runs out of work.
fn answers_within(rules: Rules, record: Record, work: Size) -> List<Text> {
  var answers = List<Text>()
  {
    var repair = rules.repair(record, work) catch Contradiction(contradiction) {
      return ["{contradiction}", "done"]
    }

    answers.push("{repair.blamed} {repair.record()}")
    for name in repair.open_fields() { answers.push("{repair.admissible(name, work)}") }
    for name in repair.open_fields() {
      admissible = repair.admissible(name, work)
      choice = edge_values(admissible).first_where(value => admissible.has(value))
        else repair.record()[name]
      repair.choose(name, choice, work)
      answers.push("{admissible} {repair.record()}")
    }

    answers.push("done")
  } catch :out_of_work {}

  answers
}
