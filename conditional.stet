// Conditional rules, the tests that they're made of, and their translation to disjunctions.
part of rule

// Something that's true or false of a record: a rule's condition, or its consequence.
pub type Test { form: TestForm }

// A comparison is of its sum with zero.
type TestForm = comparison(Sum, Relation) | membership(Text, List<Text>)

pub spec fn Test.is_true(self, record: Record) -> Bool {
  match @form {
    :comparison(sum, relation) => is_met(relation, sum.value(record).top)
    :membership(name, listed) => has_one_of(record, name, listed)
  }
}

// The field has one of these categories. With none listed, it's never true.
pub fn Test.one_of(name: Text, categories: [Text]) -> Test {
  claim every record: Record {
    result.is_true(record) == has_one_of(record, name, categories)
  }

  Test { form: :membership(name, categories) }
}

pub fn Test.equals(left: Sum, right: Sum) -> Test {
  claim every record: Record {
    result.is_true(record) == left.value(record).equals(right.value(record))
  }

  Test { form: :comparison(left.minus(right), :equal) }
}

pub fn Test.at_most(left: Sum, right: Sum) -> Test {
  claim every record: Record {
    result.is_true(record) == not right.value(record).is_below(left.value(record))
  }

  Test { form: :comparison(left.minus(right), :at_most) }
}

pub fn Test.below(left: Sum, right: Sum) -> Test {
  claim every record: Record {
    result.is_true(record) == left.value(record).is_below(right.value(record))
  }

  Test { form: :comparison(left.minus(right), :below) }
}

pub fn Test.at_least(left: Sum, right: Sum) -> Test {
  claim every record: Record {
    result.is_true(record) == not left.value(record).is_below(right.value(record))
  }

  Test.at_most(right, left)
}

pub fn Test.above(left: Sum, right: Sum) -> Test {
  claim every record: Record {
    result.is_true(record) == right.value(record).is_below(left.value(record))
  }

  Test.below(right, left)
}

// A record breaks this rule if every condition is true and the consequence is false.
pub fn Rule.when(conditions: [Test], then: Test) -> Rule {
  claim every record: Record {
    result.holds(record) == (then.is_true(record) or not are_true(conditions, record))
  }

  Rule { form: :conditional(conditions, then) }
}

spec fn are_true(tests: [Test], record: Record) -> Bool {
  every each in tests { each.is_true(record) }
}

fn Test.field_names(self) -> List<Text> {
  match @form {
    :comparison(sum, _) => sum.terms.map(term => term.0)
    :membership(name, _) => [name]
  }
}

fn to_disjunction(conditions: [Test], consequence: Test, schema: Schema) -> Disjunction
    fails InvalidInput {
  claim if succeeds {
    every cells: List<Cell>, record: Record {
      if schema.encodes(cells, record) {
        result.holds(cells) == (consequence.is_true(record) or not are_true(conditions, record))
      }
    }
  }

  var rule = Disjunction { clause: Clause { options: [] } }
  for done, condition in conditions {
    invariant every cells: List<Cell>, record: Record {
      if schema.encodes(cells, record) {
        rule.holds(cells) == not are_true(conditions[..done], record)
      }
    }

    match condition.form {
      :comparison(sum, relation) => rule.rows.append(to_row(sum, relation, schema).opposites())
      :membership(name, listed) =>
        allow_unless_empty(edit rule.clause, other_than(name, listed, schema))
    }
  }

  match consequence.form {
    :comparison(sum, relation) => rule.rows.push(to_row(sum, relation, schema))
    :membership(name, listed) => allow_unless_empty(edit rule.clause, among(name, listed, schema))
  }

  rule
}
