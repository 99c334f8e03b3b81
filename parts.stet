// Sorts fields and rules into parts that no rule links, and puts the parts' values back together as
// a record. Each part is repaired by itself, so the work adds up where it would otherwise multiply.
import ./engine/cells { Cell, Draft }
import ./engine/model { Model }
import ./engine/positions
import ./filling { Filling, rounded_drafts }
import ./rule { Rule }
import ./schema { Field, InvalidInput, Record, Schema, Value, is_complete, weight_of }

part proofs/parts

pub data Part {
  schema: Schema,
  model: Model,
  rules: List<Size>,  // The positions of the user's rules that the model was made from.
}

// Which part has a field, and where it is in that part.
pub data Location { part: Size, position: Size }

// The locations are in the order that the user gave the fields.
pub type Partition {
  pub readonly parts: List<Part>,
  pub readonly locations: Map<Text, Location>,
  // What the user gave.
  pub readonly fields: ProofOnly<List<Field>>,
  pub readonly rules: ProofOnly<List<Rule>>,
}
  // No field is dropped, changed or added.
  claim are_located(@fields, @parts.map(part => part.schema.fields), @locations)
  // Nor is any rule.
  claim every at in 0..@rules.size {
    any part in @parts {
      any own in part.rules { own == at }
    }
  }
  claim every part in @parts { part.is_translated(@rules) }

// Each field is among the members of just one part, and `locations` says where.
spec fn are_located(
  fields: [Field],
  members: [List<Field>],
  locations: Map<Text, Location>,
) -> Bool {
  (every name, location in locations {
    location.part < members.size
      and location.position < members[location.part].size
      and members[location.part][location.position].name == name
  })
    and (every field in fields {
      locations.get(field.name) is some(location)
        and members[location.part][location.position] == field
    })
    and (every part, own in members {
      every position, field in own {
        fields.has(field)
          and locations.get(field.name) is some(location)
          and location.part == part
          and location.position == position
      }
    })
    and every names: List<Text> {
      members.sum(own => weight_of(names, own)) == weight_of(names, fields)
    }
}

spec fn Part.is_translated(self, rules: [Rule]) -> Bool {
  rule.translates(@model, rules, @rules, @schema)
    and (every at in @rules { at < rules.size })
    and @agrees_on_kinds()
}

// The model and the schema allow the same cells for each field.
pub spec fn Part.agrees_on_kinds(self) -> Bool {
  every cells: List<Cell> { @model.fits(cells) == @schema.fits(cells) }
}

pub fn partition(fields: [Field], rules: [Rule]) -> Partition fails InvalidInput {
  claim if succeeds { result.fields == fields and result.rules == rules }

  whole = Schema(fields)
  (part_of, count) = part_numbers(whole, rules)
  (members, locations) = locate_fields(whole, part_of[..fields.size], count)

  var chosen = List.filled(count, List<Size>())
  for at in 0..rules.size {
    invariant every done in 0..at {
      any own in chosen[part_of[fields.size + done]] { own == done }
    }

    invariant every own in chosen {
      every each in own { each < at }
    }

    chosen[part_of[fields.size + at]].push(at)
  }

  var parts = List<Part>()
  for at, own in chosen {
    invariant parts.size == at
    invariant every done, part in parts {
      part.schema.fields == members[done]
        and part.rules == chosen[done]
        and part.is_translated(rules)
    }

    named = Schema(members[at])
    model = rule.translate(rules, own, named)
    parts.push(Part { schema: named, model, rules: own })
  }

  prove parts.map(part => part.schema.fields) == members
  Partition { parts, locations: locations, fields: proof_only(fields), rules: proof_only(rules) }
}

// Returns the part for each field and then for each rule, and the number of parts. No claim relies
// on this: a rule that was put apart from one of its fields would be refused as it's translated.
fn part_numbers(whole: Schema, rules: [Rule]) -> (List<Size>, Size) fails InvalidInput {
  var sets: List<List<Size>> = List.filled_by(whole.fields.size, position => [position])
  for each in rules {
    sets.push(each.field_names().map(name => whole.position(name)))
  }

  groups = positions.linked_groups(sets)
  var part_of: List<Size> = List.filled(sets.size, 0)
  for part, group in groups {
    for at in group { part_of[at] = part }
  }

  (part_of, groups.size)
}

// Returns each part's fields, and the location of each field.
fn locate_fields(
  whole: Schema,
  part_of: [Size],
  count: Size,
) -> (List<List<Field>>, Map<Text, Location>) {
  claim result.0.size == count and are_located(whole.fields, result.0, result.1)

  var members = List.filled(count, List<Field>()), locations = Map<Text, Location>()
  for at, field in whole.fields {
    invariant members.size == count, are_located(whole.fields[..at], members, locations)

    part = part_of[at]
    prove not locations.has(field.name)
    locations[field.name] = Location { part, position: members[part].size }
    members[part].push(field)
  }

  (members, locations)
}

pub fn Partition.schema(self, location: Location) -> read Schema { @parts[location.part].schema }

// The record is complete, and satisfies every rule that the user gave.
pub spec fn Partition.is_valid(self, record: Record) -> Bool {
  is_complete(record, @fields) and every each in @rules { each.holds(record) }
}

// The other record has each of this one's values, except in the changed fields.
pub spec fn keeps_all_but(changed: [Text], record: Record, other: Record) -> Bool {
  every name, value in record { changed.has(name) or other.get(name) == value }
}

// No set of fields that weighs less than `least` can be changed to make the record valid.
pub spec fn Partition.needs_weight(self, least: Int, record: Record) -> Bool {
  opaque

  every changed: List<Text>, other: Record {
    if @is_valid(other) and keeps_all_but(changed, record, other) {
      weight_of(changed, @fields) >= least
    }
  }
}

// The drafts, one for each part, satisfy every rule.
pub spec fn Partition.holds(self, drafts: [Draft]) -> Bool {
  drafts.size == @parts.size and every at, part in @parts { part.model.holds(drafts[at].cells) }
}

// Each draft has a cell of the right kind for each of its part's fields.
pub spec fn Partition.fits(self, drafts: [Draft]) -> Bool {
  drafts.size == @parts.size and every at, part in @parts {
    part.schema.fits(drafts[at].cells) and drafts[at].is_free.size == drafts[at].cells.size
  }
}

// The drafts give the named field this value.
pub spec fn Partition.gives(self, drafts: [Draft], name: Str, value: Value) -> Bool {
  @locations.get(name) is some(location)
    and location.part < drafts.size
    and drafts[location.part].cells.get(location.position) is some(cell)
    and @parts[location.part].schema.stands_for(location.position, cell, value)
}

// The drafts leave the named field open.
pub spec fn Partition.frees(self, drafts: [Draft], name: Str) -> Bool {
  @locations.get(name) is some(location)
    and location.part < drafts.size
    and drafts[location.part].frees(location.position)
}

// The record has the drafts' value for each field, and nothing else.
pub spec fn Partition.shows(self, drafts: [Draft], record: Record) -> Bool {
  (every name, _ in @locations { record.has(name) })
    and every name, value in record { @gives(drafts, name, value) }
}

// Puts the rounded drafts together as one record.
pub fn Partition.record(self, fillings: [Filling]) -> Record {
  proved require @fits(rounded_drafts(fillings))

  spec drafts = rounded_drafts(fillings)
  claim @shows(drafts, result)
  claim if @holds(drafts) { @is_valid(result) }

  var record = Record()
  for name, location in @locations {
    invariant every done, value in record { @gives(drafts, done, value) }

    cell = fillings[location.part].rounded.cells[location.position]
    record[name] = @schema(location).value(location.position, cell)
  }

  proof shown_record_is_valid(self, drafts, record)
  record
}

// Returns the fields that the fillings leave open.
pub fn Partition.free_fields(self, fillings: [Filling]) -> List<Text> {
  claim every name: Text { result.has(name) == @frees(rounded_drafts(fillings), name) }

  var names = List<Text>()
  for name, location in @locations {
    if fillings[location.part].is_open(location.position) { names.push(name) }
  }

  names
}
