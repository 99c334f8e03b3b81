// Compares rounded suggestions with a plain model of rounding, and checks that places change
// nothing else.
import random
import repairs { Admissible, Contradiction, Field, Rational, Record, Repair, Rules, Value }
import ./answers { described_value, next_fields, values_to_try }
import ./plain_conditionals { Problem, random_problem, random_record }

// Tries the numbers with the field's places that lie around the value, or around a range's end.
fn Problem.rounded(self, name: Str, value: Value, admissible: Admissible) -> Value {
  scale = @scale(name) else return value
  :number(exact) = value else panic("only numbers have places")
  var candidates = List<Rational>()
  for near in values_to_try(admissible) + [value] {
    :number(number) = near else panic("the field is numeric")
    for step in -1..=1 {
      candidates.push(
        number.mul(Rational(scale)).floor().add(Rational(step)).mul(Rational(1, scale))
      )
    }
  }

  candidates.retain(number => admissible.has(:number(number)))
  candidates.sort_with((a, b) => square(a).compare(square(b)) > 0)
  candidates.sort_with((a, b) => square(a.sub(exact)).compare(square(b.sub(exact))) < 0)
  candidates.first().map(number => Value.number(number)) else value
}

fn square(number: Rational) -> Rational { number.mul(number) }

// The records that come of choosing the described values, rounded, in each order with numbers
// first.
fn Problem.fillings(self, repair: Repair, before: Record) -> List<Record> {
  if repair.open_fields().is_empty() { return [repair.record()] }

  next_fields(repair).flat_map(name => {
    admissible = repair.admissible(name)
    var chosen = copy repair
    chosen.choose(name, @rounded(name, described_value(admissible, before.get(name)), admissible))
    @fillings(chosen, before)
  })
}

// The suggestion is one of the fillings, or a second one that improves on it.
fn Problem.is_rounded_as_described(self, repair: Repair, before: Record) -> Bool {
  suggested = repair.record()
  firsts = @fillings(repair, before)
  firsts.has(suggested) or firsts.any(first => {
    @too_many_places(suggested).size < @too_many_places(first).size
      and @fillings(repair, first).has(suggested)
  })
}

fn expect_only_suggestions_change(seed: u64) {
  var rng = random.new(seed)
  problem = random_problem(edit rng).with_places(edit rng)
  (rules, record) = (problem.rules.map(rule => rule.written(edit rng)), random_record(edit rng))
  var exact = Rules(problem.fields.map(field => Field { ..field, places: none }), rules)
      .repair(record) catch Contradiction(_) {
    expect Rules(problem.fields, rules).repair(record) fails Contradiction { .. }
    return
  }

  var repair = Rules(problem.fields, rules).repair(record), before = copy record
  var settled = record.filter((name, _) => not exact.blamed.has(name))
  loop {
    expect repair.blamed == exact.blamed and repair.weight == exact.weight
    expect repair.open_fields() == exact.open_fields()
    expect repair.open_fields().all(name => repair.admissible(name) == exact.admissible(name))
    expect settled.all((name, value) => repair.record()[name] == value)
    expect problem.is_solvable(repair.record()) and problem.is_rounded_as_described(repair, before)
    expect repair.too_many_places() == problem.too_many_places(repair.record())

    name = rng.choice(repair.open_fields()) else return
    admissible = repair.admissible(name)
    candidates =
      values_to_try(admissible).filter(value => admissible.has(value)) + [exact.record()[name]]
    before = repair.record()
    settled[name] = candidates[rng.below(candidates.size)]
    repair.choose(name, settled[name])
    exact.choose(name, settled[name])
  }
}

test "places round the suggestions, and change nothing else" (seed: u64) {
  expect_only_suggestions_change(seed)
}
