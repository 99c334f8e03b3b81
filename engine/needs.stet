// Learns which fields can't change by themselves. A day's hours can't unless its shift does, and a
// wage can't unless its tax does. So an entry in a total often costs more to change than it weighs.
import ../budget { Budget }
import ./cells { Cell, Draft, changes_at, number_at }
import ./clauses { Clause }
import ./cover { Fields }
import ./disjunctions { Disjunction }
import ./mixed
import ./model { Model }
import ./positions
import ./rows { Row, Term }
import ./tuning { is_total }

pub type Needs {
  pub readonly model: read Model,
  pub readonly cells: [Cell],
  rules: List<Disjunction>,
  surroundings: Map<Size, Surroundings>,
  tested: Set<(Size, Fields)> = Set(),  // A field, and those around it that were free.
  known: Map<Size, List<Fields>> = Map(),
}
  claim @model.implies(@rules)
  claim every field, needs in @known {
    every fields in needs { is_need(field, fields, @model, @cells) }
  }

// The positions of the narrow rules that mention a field, and all the fields of those.
data Surroundings { rules: List<Size> = [], fields: Fields = [] }

// Every repair that changes the field changes one of the others too.
pub spec fn is_need(field: Int, others: [Size], model: Model, cells: [Cell]) -> Bool {
  opaque

  every other: List<Cell> {
    if model.can_repair(cells, other) and changes_at(cells, other, field) {
      any each in others { changes_at(cells, other, each) }
    }
  }
}

pub fn Needs.new(model: Model, cells: [Cell], edit budget: Budget) -> Needs {
  claim if succeeds { identical(result.model, model) and result.cells == cells }

  rules = model.all_rules(cells, edit budget)
  var surroundings = Map<Size, Surroundings>()
  for at, rule in rules {
    fields = rule.fields()
    if is_total(fields.size) { continue }  // It would only give needs that are too long to help.

    budget.spend(10 * fields.size * fields.size)
    for field in fields {
      edit own = surroundings.get_or_insert(field, Surroundings {})
      own.rules.push(at)
      own.fields.extend(fields)
    }
  }

  for _, edit own in surroundings { own.fields = positions.union(own.fields, []) }
  Needs { model, cells, rules, surroundings }
}

// Returns the sets of which a repair has to change a field each, if it changes this one.
pub fn Needs.of(self, field: Size) -> [Fields] {
  claim every fields in result { is_need(field, fields, @model, @cells) }

  @known.get(field) else []
}

// Tests whether its narrow rules let a free number change, while the fixed fields stay as they are.
// Returns true if it has found a new need.
pub fn Needs.learn(edit self, field: Size, is_free: [Bool], edit budget: Budget) -> Bool {
  if @cells[field] is not :number(_) { return false }
  own = @surroundings.get(field) else return false
  budget.spend(40 + own.fields.size)
  if not @tested.add((field, own.fields.filter(other => is_free[other]))) { return false }

  budget.spend(@cells.size + own.rules.sum(at => 10 + @rules[at].words()))
  rules = own.rules.map(at => @rules[at]) + [other_than(@cells, field)]
  draft = Draft { cells: @cells, is_free }
  var cells = copy @cells
  broken =
    mixed.fill(rules, draft, @model.category_counts, edit cells, edit budget) else return false
  fields = broken.fields()
  proof disjunction_is_need(@model, rules, broken, field, fields, @cells)
  @known.get_or_insert(field, []).push(fields)
  true
}

// Returns the rule that the field has any other number.
fn other_than(cells: [Cell], field: Size) -> Disjunction {
  claim every other: List<Cell> {
    if other.get(field) is some(:number(_)) and changes_at(cells, other, field) {
      result.holds(other)
    }
  }

  number = number_at(cells, field)
  same = Row {
    terms: [Term { field, coefficient: number.denominator }],
    constant: number.numerator.neg(),
    relation: :equal,
  }

  Disjunction { clause: Clause { options: [] }, rows: same.opposites() }
}

proof fn disjunction_is_need(
  model: Model,
  rules: [Disjunction],
  broken: Disjunction,
  field: Int,
  fields: [Size],
  cells: [Cell],
) {
  require every other: List<Cell> {
    if model.can_repair(cells, other) and changes_at(cells, other, field) {
      every rule in rules { rule.holds(other) }
    }
  }

  require broken.follows_from(rules), not broken.holds(cells)
  require every each: Int {
    if broken.mentions(each) {
      any own in fields { own == each }
    }
  }

  claim is_need(field, fields, model, cells)

  prove every other: List<Cell> {
    if model.can_repair(cells, other) and changes_at(cells, other, field) {
      any each in fields { changes_at(cells, other, each) }
    }
  } by {
    disjunctions.mending_changes_a_field(broken, cells, other)
  }
}
