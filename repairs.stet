// Minimal repairs for records that break their consistency rules, by the Fellegi-Holt method.
//
//     rules = Rules(
//       [Field.number("parts", 2), Field.number("labor", 1), Field.number("total", 3)],
//       [Sum.of(["parts", "labor"]).equals(Sum.field("total"))],
//     )
//     repair = rules.repair(record)
//     Console.print("change {repair.blamed}, to get {repair.record()}")

pub module

import ./budget { Budget }
import ./choosing
import ./engine/contradiction
import ./filling { Filling, exact_drafts, rounded_drafts }
import ./interval
import ./parts { Partition, Location }
import ./ranges
import ./rational
import ./repairing { Suggestion }
import ./rule
import ./schema { is_readable, weight_of }

pub type Rational = rational.Rational
pub type Field = schema.Field
pub type Kind = schema.Kind
pub type Value = schema.Value
pub type Record = schema.Record
pub type Sum = rule.Sum
pub type Test = rule.Test
pub type Rule = rule.Rule
pub type Ranges = ranges.Ranges
pub type Interval = interval.Interval
pub type Bound = interval.Bound

pub type InvalidInput = schema.InvalidInput
pub type Contradiction = contradiction.Contradiction
pub type Undecided = budget.Undecided

// The steps of work that a call may take, unless it's given another `work`.
pub const default_work = 100_000_000

// Some fields and their rules, ready to repair any number of records.
pub type Rules { partition: Frozen<Partition> }

// This doesn't look for contradictions, since that can take exponential time. `check` does.
pub fn Rules.new(fields: [Field], rules: [Rule]) -> Rules fails InvalidInput {
  claim if succeeds {
    result.partition.fields == fields and result.partition.rules == rules
  }

  Rules { partition: Frozen.of(parts.partition(fields, rules)) }
}

// Succeeds if some record can satisfy all the rules.
pub fn Rules.check(self, work: Size = default_work) fails Contradiction | Undecided {
  claim if succeeds {
    any record: Record { @partition.is_valid(record) }
  }

  claim if fails Contradiction(_) {
    every record: Record { not @partition.is_valid(record) }
  }

  repair = @repair(Record(), work) catch InvalidInput(_) {
    panic("an empty record fits any fields")
  }

  _ = repair.record()  // This is the record that the first claim says exists.
}

// Finds the fields of least total weight whose change makes the record satisfy every rule, and
// values for them and for the missing fields.
pub fn Rules.repair(self, record: Record, work: Size = default_work) -> Repair
    fails InvalidInput | Contradiction | Undecided {
  // The claims of Repair and of `record` then say that it's a cheapest repair of this record.
  claim if succeeds {
    identical(result.partition, @partition) and identical(result.recorded, record)
  }

  claim if succeeds {
    every name: Text {
      result.is_open(name) == (result.blamed.has(name) or result.missing.has(name))
    }
  }

  // A valid record comes back untouched, whatever the budget.
  claim if is_readable(record, @partition.fields) and @partition.is_valid(record) {
    succeeds
      and result.record() == record
      and result.weight == 0
      and result.blamed.is_empty()
      and result.missing.is_empty()
  }

  // A record is refused only for a value that no field allows, and rules are called contradictory
  // only if no record satisfies them.
  claim (fails InvalidInput(_)) == not is_readable(record, @partition.fields)
  claim if fails Contradiction(_) {
    every other: Record { not @partition.is_valid(other) }
  }

  Suggestion { fillings, blamed, weight } = repairing.cheapest(@partition, record, work)
  missing = @partition.free_fields(fillings).filter(name => not record.has(name))
  prove if @partition.is_valid(record) {
    every name, _ in @partition.locations { record.has(name) }
  }

  prove if @partition.is_valid(record) { missing.is_empty() }
  Repair { blamed, missing, weight, partition: @partition, fillings, recorded: proof_only(record) }
}

// A complete repair, in which the user may choose other values for the blamed and missing fields.
// Lists of fields are in the order that `Rules.new` was given them.
pub type Repair {
  pub readonly blamed: List<Text>,  // The fields whose recorded values change.
  pub readonly missing: List<Text>,
  pub readonly weight: Int,  // The total for the blamed fields.
  partition: Frozen<Partition>,
  fillings: List<Filling>,      // One for each part.
  recorded: ProofOnly<Record>,  // The record that was given.
}
  // These hold when it's suggested, and after each choice. It satisfies every rule,
  claim @partition.holds(rounded_drafts(@fillings)) and @partition.fits(rounded_drafts(@fillings))
  // no set of fields that weighs less than the blamed ones could have repaired the record,
  claim @weight == weight_of(@blamed, @partition.fields)
    and @partition.needs_weight(@weight, @recorded)
  // the other recorded values are kept and can't be chosen,
  claim every name, value in @recorded {
    @blamed.has(name)
      or (@partition.gives(rounded_drafts(@fillings), name, value)
        and not @partition.frees(rounded_drafts(@fillings), name))
  }

  // and the missing fields are just those that the record lacked.
  claim every name in @blamed { @partition.locations.has(name) and @recorded.has(name) }
  claim every name: Text {
    @missing.has(name) == (@partition.locations.has(name) and not @recorded.has(name))
  }

  claim @partition.fits(exact_drafts(@fillings))

spec fn Repair.is_open(self, name: Str) -> Bool {
  @partition.frees(rounded_drafts(@fillings), name)
}

// Some valid record has this value in the named field, and this repair's in each settled field.
spec fn Repair.can_take(self, name: Str, value: Value) -> Bool {
  any other: Record {
    other.get(name) == value and choosing.completes(@partition, rounded_drafts(@fillings), other)
  }
}

// Returns the repaired record, which has every field and satisfies every rule.
pub fn Repair.record(self) -> Record {
  claim @partition.is_valid(result) and @partition.shows(rounded_drafts(@fillings), result)
  claim every name, value in @recorded { @blamed.has(name) == (result.get(name) != value) }
  claim if @blamed.is_empty() and @missing.is_empty() { result == @recorded }

  repaired = @partition.record(@fillings)
  prove every name, value in @recorded { @blamed.has(name) or repaired.get(name) == value }
  prove every name: Text {
    if @blamed.is_empty() and @missing.is_empty() { repaired.get(name) == @recorded.get(name) }
  }

  proof parts.blamed_fields_differ(@partition, @recorded, @blamed, repaired)
  repaired
}

// Returns the blamed and missing fields that haven't been given a value by `choose`.
pub fn Repair.open_fields(self) -> List<Text> {
  claim every name: Text { result.has(name) == @is_open(name) }

  @partition.free_fields(@fillings)
}

// Returns the fields whose present values have more decimal places than they give. Such a value was
// recorded or chosen, or else couldn't be rounded without breaking a rule or running out of work.
pub fn Repair.too_many_places(self) -> List<Text> {
  claim every name: Text {
    result.has(name) == any field in @partition.fields {
      field.name == name and @record().get(name) is some(value) and field.lacks_places_for(value)
    }
  }

  var names = List<Text>()
  for name, location in @partition.locations {
    field = @partition.schema(location).fields[location.position]
    if field.has_too_many_places(@fillings[location.part].rounded.cells[location.position]) {
      names.push(name)
    }
  }

  // Without this step, the claim takes the prover's longest search.
  prove every name, location in @partition.locations {
    @partition.schema(location).fields.get(location.position) is some(field)
      and @partition.fields.has(field)
      and field.name == name
      and @record().get(name) is some(value)
      and names.has(name) == field.lacks_places_for(value)
  }

  names
}

// Returns every value of an open field that lets the other open fields be filled. A choice can
// narrow what's admissible for the others, so ask again after each one.
pub fn Repair.admissible(self, name: Str, work: Size = default_work) -> Admissible
    fails InvalidChoice | Undecided {
  var allowance = Budget(work)
  location = @open_location(name)
  part = @partition.parts[location.part]
  draft = @fillings[location.part].exact
  if part.schema.fields[location.position].kind is :number {
    return :numbers(part.model.admissible_numbers(draft, location.position, edit allowance))
  }

  categories = part.model.admissible_categories(draft, location.position, edit allowance)
  :categories(
    categories.list().map(category => part.schema.category_name(location.position, category))
  )
}

// Settles an open field, and adjusts the other open fields to fit. If it fails, nothing changes.
pub fn Repair.choose(edit self, name: Str, value: Value, work: Size = default_work)
    fails InvalidChoice | Undecided {
  claim if fails { identical(self, old self) }

  // The field gets the value, and only the other open fields may change with it.
  claim if succeeds { @record().get(name) == value }
  claim if succeeds {
    every other: Text {
      (old self).is_open(other) or @record().get(other) == (old self).record().get(other)
    }
  }

  claim if succeeds {
    every other: Text {
      @is_open(other) == ((old self).is_open(other) and other != name)
    }
  }

  // So by Repair's claims, it's still a cheapest repair of the same record.
  claim identical(self, Repair { ..old self, fillings: @fillings })

  // A choice is only refused if it has to be.
  claim (fails InvalidChoice.not_open(_)) == not (old self).is_open(name)
  claim if fails InvalidChoice.not_admissible(_) { not (old self).can_take(name, value) }

  location = @open_location(name)
  @fillings[location.part] = choosing.chosen(@partition, @fillings, name, value, work)
    else fail InvalidChoice.not_admissible(name)
}

fn Repair.open_location(self, name: Str) -> Location fails InvalidChoice {
  claim if @is_open(name) {
    succeeds and @partition.locations.get(name) == result
  } else {
    fails :not_open(_)
  }

  location = @partition.locations.get(name) else fail :not_open(name)
  if @fillings[location.part].is_open(location.position) { location } else { fail :not_open(name) }
}

// It's never empty.
pub type Admissible = numbers(Ranges) | categories(List<Text>)

pub Admissible is Shown {
  fn text(self) -> Text {
    match self {
      :numbers(numbers) => "{numbers}"
      :categories(categories) => categories.join(" or ")
    }
  }
}

pub fn Admissible.has(self, value: Value) -> Bool {
  match self {
    :numbers(numbers) => value is :number(number) and numbers.has(number)
    :categories(categories) => value is :category(category) and categories.has(category)
  }
}

// Each case holds the field's name.
pub type InvalidChoice = not_open(Text) | not_admissible(Text)

InvalidChoice is Shown {
  fn text(self) -> Text {
    match self {
      :not_open(name) => "{name} isn't one of the repair's open fields"
      :not_admissible(name) => "that value isn't admissible for {name}"
    }
  }
}
