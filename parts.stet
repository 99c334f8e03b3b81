// Sorts fields and rules into parts that no rule links. Each part is repaired by itself, so the
// work adds up over the parts where it would otherwise multiply.
import ./budget { Budget, Undecided }
import ./engine/cells { Cell, Draft }
import ./engine/cover { Weight }
import ./engine/model { Model }
import ./engine/positions
import ./engine/search { Contradiction }
import ./rule { Rule }
import ./schema { Field, InvalidInput, Record, Schema }

pub data Part { schema: Schema, model: Model }

// Which part has a field, and where it is in that part.
pub data Place { part: Size, position: Size }

// The places are in the order that the user gave the fields.
pub data Partition { parts: List<Part>, places: Map<Text, Place> }

pub fn partition(fields: [Field], rules: [Rule]) -> Partition fails InvalidInput {
  whole = Schema(fields)

  // A set for each field, followed by a set for each rule.
  var sets: List<List<Size>> = List.filled_by(fields.size, position => [position])
  for each in rules {
    sets.push(each.field_names().map(name => whole.position(name)))
  }

  var parts = List<Part>(), places = List.filled(fields.size, Place { part: 0, position: 0 })
  for group in positions.linked_groups(sets) {
    members = group.filter(at => at < fields.size)
    for position, at in members { places[at] = Place { part: parts.size, position } }

    named = Schema(members.map(at => fields[at]))
    chosen: List<Size> = group[members.size..].map(at => at - fields.size)
    model = rule.translate(rules, chosen, named)
    parts.push(Part { schema: named, model })
  }

  Partition {
    parts,
    places: Map.of_pairs(List.filled_by(fields.size, at => (fields[at].name, places[at]))),
  }
}

pub fn Partition.schema(self, place: Place) -> read Schema { @parts[place.part].schema }

// One part of a record, with what it costs to change each field.
pub data Reading { cells: List<Cell>, weights: List<Weight> } where cells.size == weights.size

// Returns a reading for each part.
pub fn Partition.readings(self, record: Record) -> List<Reading> fails InvalidInput {
  claim if succeeds { result.size == @parts.size }

  for name, _ in record {
    if not @places.has(name) { fail :unknown_field(name) }
  }

  @parts.map(part => Reading {
    cells: part.schema.cells(record),
    // Every repair fills the missing fields, so those cost nothing.
    weights: part.schema.fields.map(field => if record.has(field.name) {
      Weight(field.weight)
    } else {
      0
    }),
  })
}

// The drafts, one for each part, satisfy every rule.
pub spec fn Partition.holds(self, drafts: [Draft]) -> Bool {
  drafts.size == @parts.size and every at, part in @parts { part.model.holds(drafts[at].cells) }
}

// The record that was read satisfies every rule as it is.
pub spec fn Partition.holds_already(self, readings: [Reading]) -> Bool {
  readings.size == @parts.size and every at, part in @parts { part.model.holds(readings[at].cells) }
}

// The total weight of the fields in which the drafts differ from the record.
pub spec fn total_cost(readings: [Reading], drafts: [Draft]) -> Int {
  range_list(0, min(readings.size, drafts.size))
    .sum(at => search.cost(readings[at].cells, drafts[at].cells, readings[at].weights))
}

// No values for the record's fields satisfy every rule for less than `least`.
pub spec fn Partition.costs_at_least(self, least: Int, readings: [Reading]) -> Bool {
  every rivals: List<Draft> {
    if @holds(rivals)
        and rivals.size == readings.size
        and every at, rival in rivals { rival.cells.size == readings[at].cells.size } {
      total_cost(readings, rivals) >= least
    }
  }
}

pub spec fn are_untouched(drafts: [Draft], readings: [Reading]) -> Bool {
  drafts.size == readings.size and every at, draft in drafts { draft.cells == readings[at].cells }
}

// Returns the cheapest repair of each part, and their total weight.
pub fn Partition.repair(self, readings: [Reading], edit budget: Budget) -> (List<Draft>, Int) {
  require readings.size == @parts.size

  claim if succeeds {
    @holds(result.0) and result.1 == total_cost(readings, result.0)
  }

  claim if succeeds { @costs_at_least(result.1, readings) }
  claim if @holds_already(readings) {
    succeeds and are_untouched(result.0, readings) and result.1 == 0
  }

  claim if fails Contradiction(_) {
    every drafts: List<Draft> { not @holds(drafts) }
  }

  var drafts = List<Draft>(), weight = 0
  for at, reading in readings {
    invariant drafts.size == at, weight == total_cost(readings, drafts)
    invariant every done, draft in drafts {
      @parts[done].model.holds(draft.cells)
        and is_cheapest(draft, @parts[done].model, readings[done])
    }

    invariant if @holds_already(readings) {
      weight == 0 and every done, draft in drafts { draft.cells == readings[done].cells }
    }

    solution = search.cheapest_repair(@parts[at].model, reading.cells, reading.weights, edit budget)
    weight = weight.checked_add(solution.weight) else fail Undecided.overflow
    drafts.push(solution.draft)
  }

  proof cheapest_parts_are_cheapest(self, readings, drafts)
  (drafts, weight)
}

spec fn is_cheapest(draft: Draft, model: Model, reading: Reading) -> Bool {
  opaque

  search.costs_at_least(
    search.cost(reading.cells, draft.cells, reading.weights),
    model,
    reading.cells,
    reading.weights,
  )
}

proof fn cheapest_parts_are_cheapest(whole: Partition, readings: [Reading], drafts: [Draft]) {
  require readings.size == whole.parts.size, drafts.size == readings.size
  require every at, draft in drafts { is_cheapest(draft, whole.parts[at].model, readings[at]) }

  claim whole.costs_at_least(total_cost(readings, drafts), readings)

  prove every rivals: List<Draft> {
    if whole.holds(rivals)
        and rivals.size == readings.size
        and every at, rival in rivals { rival.cells.size == readings[at].cells.size } {
      total_cost(readings, rivals) >= total_cost(readings, drafts)
    }
  } by {
    prove every at, reading in readings {
      search.cost(reading.cells, rivals[at].cells, reading.weights)
        >= search.cost(reading.cells, drafts[at].cells, reading.weights)
    }
  }
}
