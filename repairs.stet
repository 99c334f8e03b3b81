// Minimal repairs for records that break their consistency rules, by the Fellegi-Holt method.
//
//     rules = Rules(
//       [Field.number("parts", 2), Field.number("labor", 1), Field.number("total", 3)],
//       [Sum.of(["parts", "labor"]).equals(Sum.field("total"))],
//     )
//     repair = rules.repair(record)
//     Console.print("change {repair.blamed}, to get {repair.record()}")

pub module

import ./budget { Budget }
import ./engine/cells { Draft }
import ./engine/search
import ./interval
import ./parts { Partition, Place }
import ./rational
import ./rule
import ./schema

pub type Rational = rational.Rational
pub type Field = schema.Field
pub type Kind = schema.Kind
pub type Value = schema.Value
pub type Record = schema.Record
pub type Sum = rule.Sum
pub type Rule = rule.Rule
pub type Interval = interval.Interval
pub type Bound = interval.Bound

pub type InvalidInput = schema.InvalidInput
pub type Contradiction = search.Contradiction
pub type Undecided = budget.Undecided

// The steps of work that a call may take, unless it's given another `work`.
pub const default_work = 100_000_000

// Some fields and their rules, ready to repair any number of records.
pub type Rules { partition: Frozen<Partition> }

// This doesn't look for contradictions, since that can take exponential time. `check` does.
pub fn Rules.new(fields: [Field], rules: [Rule]) -> Rules fails InvalidInput {
  claim if succeeds {
    result.partition.fields == fields and result.partition.rules == rules
  }

  Rules { partition: Frozen.of(parts.partition(fields, rules)) }
}

// Succeeds if some record can satisfy all the rules.
pub fn Rules.check(self, work: Size = default_work) fails Contradiction | Undecided {
  claim if succeeds {
    any drafts: List<Draft> { @partition.holds(drafts) }
  }

  claim if fails Contradiction(_) {
    every drafts: List<Draft> { not @partition.holds(drafts) }
  }

  _ = @repair(Record(), work) catch InvalidInput(_) { panic("an empty record fits any fields") }
}

// Finds the fields of least total weight whose change makes the record satisfy every rule, and
// values for them and for the missing fields.
pub fn Rules.repair(self, record: Record, work: Size = default_work) -> Repair
    fails InvalidInput | Contradiction | Undecided {
  // No repair weighs less. That this one satisfies the rules is a claim of every Repair.
  claim if succeeds and @partition.readings(record) returns readings {
    result.weight == parts.total_cost(readings, result.drafts)
      and @partition.costs_at_least(result.weight, readings)
  }

  claim if succeeds { identical(result.partition, @partition) }

  // A valid record comes back untouched, whatever the budget.
  claim if @partition.readings(record) returns readings and @partition.holds_already(readings) {
    succeeds and parts.are_untouched(result.drafts, readings) and result.weight == 0
  }

  // Rules that some record satisfies are never called contradictory.
  claim if fails Contradiction(_) {
    every drafts: List<Draft> { not @partition.holds(drafts) }
  }

  var allowance = Budget(work)
  (drafts, weight) = @partition.repair(@partition.readings(record), edit allowance)
  open = free_fields(@partition, drafts)
  blamed = open.filter(name => record.has(name))
  missing = open.filter(name => not record.has(name))
  Repair { blamed, missing, weight, partition: @partition, drafts }
}

// A complete repair, in which the user may choose other values for the blamed and missing fields.
// Lists of fields are in the order that `Rules.new` was given them.
pub type Repair {
  pub readonly blamed: List<Text>,  // The fields whose recorded values change.
  pub readonly missing: List<Text>,
  pub readonly weight: Int,  // The total for the blamed fields.
  partition: Frozen<Partition>,
  drafts: List<Draft>,  // One for each part.
}
  // It satisfies every rule when it's suggested, and after each choice.
  claim @partition.holds(@drafts) and @partition.fits(@drafts)

// Returns the repaired record, which has every field and satisfies every rule.
pub fn Repair.record(self) -> Record {
  claim @partition.is_valid(result) and @partition.shows(@drafts, result)

  @partition.record(@drafts)
}

// Returns the blamed and missing fields that haven't been given a value by `choose`.
pub fn Repair.open_fields(self) -> List<Text> { free_fields(@partition, @drafts) }

// Returns every value of an open field that lets the other open fields be filled. A choice can
// narrow what's admissible for the others, so ask again after each one.
pub fn Repair.admissible(self, name: Str, work: Size = default_work) -> Admissible
    fails InvalidChoice | Undecided {
  var allowance = Budget(work)
  place = @open_place(name)
  part = @partition.parts[place.part]
  draft = @drafts[place.part]
  if part.schema.fields[place.position].kind is :number {
    return :numbers(part.model.admissible_numbers(draft, place.position, edit allowance))
  }

  categories = part.model.admissible_categories(draft, place.position, edit allowance)
  :categories(
    categories.list().map(category => part.schema.category_name(place.position, category))
  )
}

// Settles an open field, and adjusts the other open fields to fit. If it fails, nothing changes.
pub fn Repair.choose(edit self, name: Str, value: Value, work: Size = default_work)
    fails InvalidChoice | Undecided {
  claim if fails { identical(self, old self) }

  var allowance = Budget(work)
  place = @open_place(name)
  cell = @partition.schema(place).cell(place.position, value) catch _ {
    fail InvalidChoice.not_admissible(name)
  }

  var draft = copy @drafts[place.part]
  draft.cells[place.position] = cell
  draft.is_free[place.position] = false
  completion = @partition.parts[place.part].model.complete(draft, edit allowance)
  :filled(cells) = completion else fail InvalidChoice.not_admissible(name)
  @drafts[place.part] = Draft { cells, is_free: draft.is_free }
}

fn Repair.open_place(self, name: Str) -> Place fails InvalidChoice {
  place = @partition.places.get(name) else fail :not_open(name)
  if @drafts[place.part].is_free[place.position] { place } else { fail :not_open(name) }
}

fn free_fields(partition: Partition, drafts: [Draft]) -> List<Text> {
  var names = List<Text>()
  for name, place in partition.places {
    if drafts[place.part].is_free[place.position] { names.push(name) }
  }

  names
}

// It's never empty.
pub type Admissible = numbers(Interval) | categories(List<Text>)

pub Admissible is Shown {
  fn text(self) -> Text {
    match self {
      :numbers(numbers) => "{numbers}"
      :categories(categories) => categories.join(" or ")
    }
  }
}

pub fn Admissible.has(self, value: Value) -> Bool {
  match self {
    :numbers(numbers) => value is :number(number) and numbers.has(number)
    :categories(categories) => value is :category(category) and categories.has(category)
  }
}

// Each case holds the field's name.
pub type InvalidChoice = not_open(Text) | not_admissible(Text)

InvalidChoice is Shown {
  fn text(self) -> Text {
    match self {
      :not_open(name) => "{name} isn't one of the repair's open fields"
      :not_admissible(name) => "that value isn't admissible for {name}"
    }
  }
}
