// Reads the user's record into cells and weights, one part at a time.
import ./engine/cells { Cell, Draft, differ_at }
import ./engine/cover { Weight }
import ./engine/model { Model }
import ./parts { Part, Partition }
import ./schema { InvalidInput, Record, Schema, allows_values, is_readable }

// One part of a record, with what it costs to change each field.
pub data Reading { cells: List<Cell>, weights: List<Weight> } where cells.size == weights.size

// The readings have the record's values, and the weights of the fields that it has.
pub spec fn were_read_from(readings: [Reading], record: Record, parts: [Part]) -> Bool {
  readings.size == parts.size
    and every at, part in parts { readings[at].is_of(record, part.schema) }
}

pub spec fn Reading.is_of(self, record: Record, schema: Schema) -> Bool {
  schema.reads(@cells, record) and every position, field in schema.fields {
    @weights[position] == if record.has(field.name) { field.weight } else { 0 }
  }
}

// Returns a reading for each part.
pub fn read_record(whole: Partition, record: Record) -> List<Reading> fails InvalidInput {
  claim succeeds == is_readable(record, whole.fields)
  claim if succeeds { were_read_from(result, record, whole.parts) }

  for name, _ in record {
    if not whole.locations.has(name) { fail :unknown_field(name) }
  }

  var readings = List<Reading>()
  for at, part in whole.parts {
    invariant every done in 0..at { allows_values(whole.parts[done].schema.fields, record) }

    readings.push(Reading(record, part.schema))
  }

  readings
}

fn Reading.new(record: Record, named: Schema) -> Reading fails InvalidInput {
  claim succeeds == allows_values(named.fields, record)
  claim if succeeds { result.is_of(record, named) }

  Reading {
    cells: named.cells(record),
    // Every repair fills the missing fields, so those cost nothing.
    weights: named.fields.map(field => if record.has(field.name) {
      Weight(field.weight)
    } else {
      0
    }),
  }
}

// The draft's cells keep their kinds, and its free fields are the missing and the changed ones.
pub spec fn draft_describes(draft: Draft, model: Model, reading: Reading) -> Bool {
  (if model.fits(reading.cells) { model.fits(draft.cells) })
    and draft.is_free.size == reading.cells.size
    and every field, is_free in draft.is_free {
      is_free == (reading.weights[field] == 0 or differ_at(reading.cells, draft.cells, field))
    }
}
