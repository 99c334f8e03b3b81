// Sorts fields and rules into parts that no rule links. Each part is repaired by itself, so the
// work adds up over the parts where it would otherwise multiply.
import ./engine/cover { Weight }
import ./engine/model { Model }
import ./engine/positions
import ./rule { Rule }
import ./schema { Field, InvalidInput, Record, Schema }

pub data Part { schema: Schema, model: Model }

// Which part has a field, and where it is in that part.
pub data Place { part: Size, position: Size }

// The places are in the order that the user gave the fields.
pub data Partition { parts: List<Part>, places: Map<Text, Place> }

pub fn partition(fields: [Field], rules: [Rule]) -> Partition fails InvalidInput {
  whole = Schema(fields)

  // A set for each field, followed by a set for each rule.
  var sets: List<List<Size>> = List.filled_by(fields.size, position => [position])
  for each in rules {
    sets.push(each.field_names().map(name => whole.position(name)))
  }

  var parts = List<Part>(), places = List.filled(fields.size, Place { part: 0, position: 0 })
  for group in positions.linked_groups(sets) {
    members = group.filter(at => at < fields.size)
    for position, at in members { places[at] = Place { part: parts.size, position } }

    named = Schema(members.map(at => fields[at]))
    chosen: List<Size> = group[members.size..].map(at => at - fields.size)
    model = rule.translate(rules, chosen, named)
    parts.push(Part { schema: named, model })
  }

  Partition {
    parts,
    places: Map.of_pairs(List.filled_by(fields.size, at => (fields[at].name, places[at]))),
  }
}

pub fn Partition.schema(self, place: Place) -> read Schema { @parts[place.part].schema }

// What it costs to change each field. Every repair fills the missing ones, so those cost nothing.
pub fn Part.weights(self, record: Record) -> List<Weight> {
  @schema.fields.map(field => if record.has(field.name) { Weight(field.weight) } else { 0 })
}
