// Times repairs of records that were valid until a few of their fields were spoiled or removed.
// It exits with 1 if a repair weighs more than undoing the damage would, or if an ordinary form
// is undecided.
import random { Rng }
import repairs { Field, Rational, Record, Rule, Rules, Sum, Test, Undecided, Value }
import ./sums { constant }

// Some rules, and a record that satisfies them.
data World { fields: List<Field> = [], rules: List<Rule> = [], truth: Record = Record() }

fn World.add_amount(edit self, name: Text, amount: Int, edit rng: Rng) {
  @fields.push(Field.number(name, 1 + rng.below(5)))
  @rules.push(Sum.field(name).at_least(Sum.constant(Rational(0))))
  @truth[name] = :number(Rational(amount))
}

// Each item has a balance, and each aisle has a total that links its items.
fn warehouse(aisles: Int, items: Size, edit rng: Rng) -> World {
  var world = World {}
  for aisle in 0..aisles {
    var total = 0
    names = List.filled_by(items, item => "{aisle}.{item}")
    for item in names {
      (opening, received, shipped) = (100 + rng.below(900), rng.below(500), rng.below(100))
      world.add_amount("opening {item}", opening, edit rng)
      world.add_amount("received {item}", received, edit rng)
      world.add_amount("shipped {item}", shipped, edit rng)
      world.add_amount("closing {item}", opening + received - shipped, edit rng)
      total += opening + received - shipped
      inflow = Sum.of(["opening {item}", "received {item}"])
      world.rules.push(inflow.equals(Sum.of(["shipped {item}", "closing {item}"])))
    }

    world.add_amount("total {aisle}", total, edit rng)
    world.rules.push(Sum.of(names.map(item => "closing {item}")).equals(Sum.field("total {aisle}")))
  }

  world
}

// Accounts that are each the sum of three others, with limits on the ratios of some pairs.
fn survey(accounts: Size, edit rng: Rng) -> World {
  var world = World {}, amounts = List.filled(accounts, 0)
  for at in reverse 0..accounts {
    parts = [3 * at + 1, 3 * at + 2, 3 * at + 3].filter(part => part < accounts)
    amounts[at] = if parts.is_empty() {
      1 + rng.below(1000)
    } else {
      parts.sum(part => amounts[part])
    }

    world.add_amount("{at}", amounts[at], edit rng)
    if not parts.is_empty() {
      world.rules.push(Sum.of(parts.map(part => "{part}")).equals(Sum.field("{at}")))
    }
  }

  for _ in 0..accounts / 2 {
    (a, b) = (rng.below(accounts), rng.below(accounts))
    ratio = Rational(amounts[a] * 15 / amounts[b] + 1, 10)
    world.rules.push(Sum.field("{a}").at_most(Sum.field("{b}").times(ratio)))
  }

  world
}

const answers: List<Text> = ["a", "b", "c", "d", "e"]

// Each question forbids some combinations with the few questions that follow it.
fn census(questions: Int, edit rng: Rng) -> World {
  var world = World {}
  for at in 0..questions {
    world.fields.push(Field.category("{at}", answers, 1 + rng.below(5)))
    world.truth["{at}"] = :category(answers[rng.below(5)])
  }

  while world.rules.size < 5 * questions {
    first = rng.below(questions - 8)
    combination = List.filled_by(
      2 + rng.below(2),
      _ => ("{first + rng.below(8)}", answers.filter(_ => rng.below(2) == 0)),
    )
    if not combination.all(((name, listed)) => listed.has("{world.truth[name]}")) {
      world.rules.push(Rule.forbid(combination))
    }
  }

  world
}

// Each person is idle and unpaid, or is employed for at least 100. A total links the wages.
fn payroll(people: Size, edit rng: Rng) -> World {
  var world = World {}, total = 0
  for person in 0..people {
    (status, wage) = ("status {person}", "wage {person}")
    amount = if rng.below(4) == 0 { 0 } else { 100 + rng.below(400) }
    world.fields.append([Field.category(status, ["idle", "employed"], 1), Field.number(wage, 2)])
    world.truth[status] = :category(if amount == 0 { "idle" } else { "employed" })
    world.truth[wage] = :number(Rational(amount))
    world.rules.append([
      Rule.when([Test.one_of(status, ["employed"])], Test.at_least(Sum.field(wage), constant(100))),
      Rule.when([Test.one_of(status, ["idle"])], Test.equals(Sum.field(wage), constant(0))),
    ])
    total += amount
  }

  world.fields.push(Field.number("total", 5))
  world.truth["total"] = :number(Rational(total))
  world.rules.push(
    Sum.of(List.filled_by(people, person => "wage {person}")).equals(Sum.field("total"))
  )
  world
}

// Returns a test of one of the fields, and whether it's true of the world's record.
fn World.random_test(self, edit rng: Rng) -> (Test, Bool) {
  field = @fields[rng.below(@fields.size)]
  :number(number) = @truth[field.name] else {
    listed = rng.sample(answers, 2)
    return (Test.one_of(field.name, listed), listed.has("{@truth[field.name]}"))
  }

  limit = Rational(rng.below(1000))
  (sum, order) = (Sum.field(field.name), number.compare(limit))
  if rng.below(2) == 0 {
    (Test.above(sum, Sum.constant(limit)), order > 0)
  } else {
    (Test.at_most(sum, Sum.constant(limit)), order <= 0)
  }
}

// A survey with some questions too, and conditional rules between fields of either kind.
fn mixed_survey(accounts: Size, questions: Int, conditionals: Int, edit rng: Rng) -> World {
  var world = survey(accounts, edit rng)
  for at in 0..questions {
    world.fields.push(Field.category("question {at}", answers, 1 + rng.below(5)))
    world.truth["question {at}"] = :category(answers[rng.below(5)])
  }

  wanted = world.rules.size + conditionals
  while world.rules.size < wanted {
    conditions = List.filled_by(1 + rng.below(2), _ => world.random_test(edit rng))
    (consequence, is_met) = world.random_test(edit rng)
    if is_met or conditions.any(condition => not condition.1) {
      world.rules.push(Rule.when(conditions.map(condition => condition.0), consequence))
    }
  }

  world
}

fn World.in_whole_numbers(take self) -> World {
  for edit field in @fields {
    if field.kind is :number { field.places = 0 }
  }

  self
}

// Returns false if a repair is heavier than the damage, or if an ordinary record is undecided.
fn time(
  title: Str,
  world: World,
  records: Int,
  errors: Int,
  gaps: Int,
  edit rng: Rng,
  is_ordinary: Bool = false,
) -> Bool {
  rules = Rules(world.fields, world.rules)
  start = Clock.monotonic()
  var undecided = 0, is_sound = true
  for _ in 0..records {
    var record = copy world.truth, damage = 0
    for _ in 0..errors {
      field = world.fields[rng.below(world.fields.size)]
      damage += field.weight
      record[field.name] = match field.kind {
        :number => Value.number(Rational(rng.below(3000) - 200))
        :category(listed) => :category(listed[rng.below(listed.size)])
      }
    }

    for _ in 0..gaps {
      _ = record.swap_remove(world.fields[rng.below(world.fields.size)].name)
    }

    repair = rules.repair(record) catch Undecided(_) {
      undecided += 1
      continue
    }

    if repair.weight > damage { is_sound = false }
  }

  each = (Clock.monotonic() - start) / records
  Console.print(
    "{title}: {world.fields.size} fields, {world.rules.size} rules, {errors} errors, {gaps} gaps: {each} a record, {undecided} of {records} undecided"
  )
  is_sound and not (is_ordinary and undecided > 0)
}

// Starts from one field, and chooses the true value for each of the others. Returns false if one of
// those isn't offered.
fn time_choices(title: Str, world: World, given: Text) -> Bool {
  start = Clock.monotonic()
  var repair =
    Rules(world.fields, world.rules).repair(Record.of_pairs([(given, world.truth[given])]))
  for name in repair.open_fields() {
    if not repair.admissible(name).has(world.truth[name]) { return false }
    repair.choose(name, world.truth[name])
  }

  Console.print(
    "{title}: {(Clock.monotonic() - start) / world.fields.size} to offer and choose a field"
  )
  repair.record() == world.truth
}

// Each field or the next has to change, which makes the search as deep as the chain is long.
fn is_long_chain_too_deep() -> Bool {
  fields = List.filled_by(4500, at => Field.number("{at}"))
  rules = List.filled_by(4499, at => Sum.of(["{at}", "{at + 1}"]).above(Sum.of([])))
  zeros = Map.of(fields, field => (field.name, Value.number(Rational(0))))
  _ = Rules(fields, rules).repair(zeros, work: 10_000_000_000) catch Undecided(reason) {
    return reason == :too_deep
  }

  false
}

fn main() -> u8 {
  var rng = random.new(1)
  results = [
    time("census", census(60, edit rng), 200, 5, 5, edit rng),
    time("census", census(60, edit rng), 20, 20, 30, edit rng),
    time("survey", survey(100, edit rng), 100, 3, 5, edit rng),
    time("survey", survey(100, edit rng), 20, 10, 10, edit rng),
    time("survey", survey(100, edit rng), 20, 20, 10, edit rng),
    time("warehouse, 1 aisle", warehouse(1, 50, edit rng), 20, 5, 5, edit rng, is_ordinary: true),
    time("warehouse, 1 aisle", warehouse(1, 200, edit rng), 10, 5, 5, edit rng, is_ordinary: true),
    time("warehouse, 500 aisles", warehouse(500, 20, edit rng), 3, 200, 200, edit rng),
    is_long_chain_too_deep(),
    time("payroll", payroll(30, edit rng), 100, 3, 0, edit rng, is_ordinary: true),
    time("payroll", payroll(30, edit rng), 50, 5, 20, edit rng, is_ordinary: true),
    time("mixed", mixed_survey(40, 20, 60, edit rng), 50, 5, 5, edit rng, is_ordinary: true),
    time("mixed", mixed_survey(100, 50, 150, edit rng), 20, 10, 10, edit rng),
    time_choices("payroll", payroll(30, edit rng), "total"),
    time_choices("mixed", mixed_survey(40, 20, 60, edit rng), "0"),
    time("whole survey", survey(100, edit rng).in_whole_numbers(), 100, 3, 20, edit rng),
    time(
      "whole mixed",
      mixed_survey(40, 20, 60, edit rng).in_whole_numbers(),
      50,
      5,
      20,
      edit rng,
      is_ordinary: true,
    ),
    time_choices("whole mixed", mixed_survey(40, 20, 60, edit rng).in_whole_numbers(), "0"),
    // These errors have little to do with each other, so the walk mustn't take over too soon.
    time("long survey", survey(1000, edit rng), 20, 30, 10, edit rng, is_ordinary: true),
  ]

  if results.has(false) { 1 } else { 0 }
}
