// Minimal repairs for records that break their consistency rules, by the Fellegi-Holt method.
//
//     rules = Rules(
//       [Field.number("parts", 2), Field.number("labor", 1), Field.number("total", 3)],
//       [Sum.of(["parts", "labor"]).equals(Sum.field("total"))],
//     )
//     repair = rules.repair(record)
//     Console.print("change {repair.blamed}, to get {repair.record()}")

pub module

import ./budget { Budget }
import ./engine/cells { Draft }
import ./engine/cover { Weight }
import ./engine/model { Model }
import ./engine/search
import ./interval
import ./rational
import ./rule
import ./schema { Schema }

pub type Rational = rational.Rational
pub type Field = schema.Field
pub type Kind = schema.Kind
pub type Value = schema.Value
pub type Record = schema.Record
pub type Sum = rule.Sum
pub type Rule = rule.Rule
pub type Interval = interval.Interval
pub type Bound = interval.Bound

pub type InvalidInput = schema.InvalidInput
pub type Contradiction = search.Contradiction
pub type Undecided = budget.Undecided

// The steps of work that a call may take, unless it's given another `work`.
pub const default_work = 100_000_000

// Some fields and their rules, ready to repair any number of records.
pub type Rules { schema: Frozen<Schema>, model: Frozen<Model> }

// This doesn't look for contradictions, since that can take exponential time. `check` does.
pub fn Rules.new(fields: [Field], rules: [Rule]) -> Rules fails InvalidInput {
  named = Schema(fields)
  model = rule.translate(rules, named)
  Rules { schema: Frozen.of(named), model: Frozen.of(model) }
}

// Succeeds if some record can satisfy all the rules.
pub fn Rules.check(self, work: Size = default_work) fails Contradiction | Undecided {
  var allowance = Budget { steps_left: work }
  nothing_known: List<Weight> = List.filled(@schema.fields.size, 0)
  _ = search.cheapest_repair(@model, @schema.blank_cells(), nothing_known, edit allowance)
}

// Finds the fields of least total weight whose change makes the record satisfy every rule, and
// values for them and for the missing fields.
pub fn Rules.repair(self, record: Record, work: Size = default_work) -> Repair
    fails InvalidInput | Contradiction | Undecided {
  var allowance = Budget { steps_left: work }
  weights = @weights(record)
  solution = search.cheapest_repair(@model, @schema.cells(record), weights, edit allowance)

  var blamed = List<Text>(), missing = List<Text>()
  for position, field in @schema.fields {
    if weights[position] == 0 {
      missing.push(field.name)
    } else if solution.draft.is_free[position] {
      blamed.push(field.name)
    }
  }

  Repair { blamed, missing, weight: solution.weight, rules: self, draft: solution.draft }
}

// What it costs to change each field. Every repair fills the missing ones, so those cost nothing.
fn Rules.weights(self, record: Record) -> List<Weight> {
  @schema.fields.map(field => if record.has(field.name) { Weight(field.weight) } else { 0 })
}

// A complete repair, in which the user may choose other values for the blamed and missing fields.
// Lists of fields are in the order that `Rules.new` was given them.
pub type Repair {
  pub readonly blamed: List<Text>,  // The fields whose recorded values change.
  pub readonly missing: List<Text>,
  pub readonly weight: Int,  // The total for the blamed fields.
  rules: Rules,
  draft: Draft,
}

// Returns the repaired record, which has every field and satisfies every rule.
pub fn Repair.record(self) -> Record { @rules.schema.record(@draft.cells) }

// Returns the blamed and missing fields that haven't been given a value by `choose`.
pub fn Repair.open_fields(self) -> List<Text> {
  var names = List<Text>()
  for position, field in @rules.schema.fields {
    if @draft.is_free[position] { names.push(field.name) }
  }

  names
}

// Returns every value of an open field that lets the other open fields be filled. A choice can
// narrow what's admissible for the others, so ask again after each one.
pub fn Repair.admissible(self, name: Str, work: Size = default_work) -> Admissible
    fails InvalidChoice | Undecided {
  var allowance = Budget { steps_left: work }
  position = @open_position(name)
  field = @rules.schema.fields[position]
  if field.kind is :number {
    return :numbers(@rules.model.admissible_numbers(@draft, position, edit allowance))
  }

  categories = @rules.model.admissible_categories(@draft, position, edit allowance)
  :categories(categories.list().map(category => field.category_name(category)))
}

// Settles an open field, and adjusts the other open fields to fit. If it fails, nothing changes.
pub fn Repair.choose(edit self, name: Str, value: Value, work: Size = default_work)
    fails InvalidChoice | Undecided {
  var allowance = Budget { steps_left: work }
  position = @open_position(name)

  var draft = copy @draft
  draft.cells[position] = @rules.schema.fields[position].cell(value) catch _ {
    fail InvalidChoice.not_admissible(name)
  }

  draft.is_free[position] = false
  :filled(filled) =
    @rules.model.complete(draft, edit allowance) else fail InvalidChoice.not_admissible(name)
  @draft = Draft { cells: filled, is_free: draft.is_free }
}

fn Repair.open_position(self, name: Str) -> Size fails InvalidChoice {
  position = @rules.schema.position(name) catch _ { fail :not_open(name) }
  if @draft.is_free[position] { position } else { fail :not_open(name) }
}

// It's never empty.
pub type Admissible = numbers(Interval) | categories(List<Text>)

pub Admissible is Shown {
  fn text(self) -> Text {
    match self {
      :numbers(numbers) => "{numbers}"
      :categories(categories) => categories.join(" or ")
    }
  }
}

pub fn Admissible.has(self, value: Value) -> Bool {
  match self {
    :numbers(numbers) => value is :number(number) and numbers.has(number)
    :categories(categories) => value is :category(category) and categories.has(category)
  }
}

// Each case holds the field's name.
pub type InvalidChoice = not_open(Text) | not_admissible(Text)

InvalidChoice is Shown {
  fn text(self) -> Text {
    match self {
      :not_open(name) => "{name} isn't one of the repair's open fields"
      :not_admissible(name) => "that value isn't admissible for {name}"
    }
  }
}
