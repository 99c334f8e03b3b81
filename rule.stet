// Rules as the user writes them, and their translation to the engine's rows and clauses.
import big { Integer }
import bitset { BitSet }
import ./engine/clauses { Clause, Option }
import ./engine/model { Model }
import ./engine/rows { Relation, Row, Term }
import ./rational { Rational, divide_exactly }
import ./schema { InvalidInput, Schema }

// One side of a linear rule: multiples of numeric fields, and a constant.
pub type Sum { terms: List<(Text, Rational)>, offset: Rational }

pub fn Sum.of(fields: [Text]) -> Sum {
  Sum { terms: fields.map(name => (name, Rational(1))), offset: Rational(0) }
}

pub fn Sum.field(name: Text) -> Sum { Sum.of([name]) }

pub fn Sum.constant(number: Rational) -> Sum { Sum { terms: [], offset: number } }

pub fn Sum.plus(take self, other: Sum) -> Sum {
  @terms.extend(other.terms)
  @offset = @offset.add(other.offset)
  self
}

pub fn Sum.minus(take self, other: Sum) -> Sum { @plus(other.times(Rational(-1))) }

pub fn Sum.times(self, factor: Rational) -> Sum {
  Sum {
    terms: @terms.map(((name, coefficient)) => (name, coefficient.mul(factor))),
    offset: @offset.mul(factor),
  }
}

pub fn Sum.equals(self, other: Sum) -> Rule { Rule { form: :linear(@minus(other), :equal) } }
pub fn Sum.at_most(self, other: Sum) -> Rule { Rule { form: :linear(@minus(other), :at_most) } }
pub fn Sum.below(self, other: Sum) -> Rule { Rule { form: :linear(@minus(other), :below) } }
pub fn Sum.at_least(self, other: Sum) -> Rule { other.at_most(self) }
pub fn Sum.above(self, other: Sum) -> Rule { other.below(self) }

pub type Rule { form: Form }

// A linear rule compares its sum with zero.
type Form = linear(Sum, Relation) | forbidden(List<(Text, List<Text>)>)

// A record breaks this rule if every one of these fields has one of the categories beside it.
pub fn Rule.forbid(combination: [(Text, List<Text>)]) -> Rule {
  Rule { form: :forbidden(combination) }
}

internal fn Rule.field_names(self) -> List<Text> {
  match @form {
    :linear(sum, _) => sum.terms.map(term => term.0)
    :forbidden(combination) => combination.map(condition => condition.0)
  }
}

// Translates the rules at the chosen positions.
pub fn translate(rules: [Rule], chosen: [Size], schema: Schema) -> Model fails InvalidInput {
  category_counts: List<Size> =
    List.filled_by(schema.fields.size, field => schema.category_count(field))
  var model = Model { category_counts, rows: [], clauses: [] }
  for position in chosen {
    match rules[position].form {
      :linear(sum, relation) =>
        model.rows.push(Row { ..to_row(sum, relation, schema), sources: [position] })
      :forbidden(combination) =>
        model.clauses.push(Clause { ..to_clause(combination, schema), sources: [position] })
    }
  }

  model
}

// Gathers each field's terms, and multiplies through by a common denominator.
fn to_row(sum: Sum, relation: Relation, schema: Schema) -> Row fails InvalidInput {
  var coefficients = Map<Size, Rational>()
  for (name, coefficient) in sum.terms {
    field = schema.position(name)
    if schema.fields[field].kind is not :number { fail :not_numeric(name) }
    edit total = coefficients.get_or_insert(field, Rational(0))
    total = total.add(coefficient)
  }

  var common = copy sum.offset.denominator
  for _, coefficient in coefficients {
    common = common.mul(coefficient.mul_integer(common).denominator)
  }

  var terms = coefficients.map((field, coefficient) => Term {
    field,
    coefficient: whole_multiple(coefficient, common),
  })

  terms.retain(term => not term.coefficient.is_zero())
  terms.sort_by(term => term.field)
  Row { terms, constant: whole_multiple(sum.offset, common), relation }
}

fn whole_multiple(number: Rational, common_denominator: Integer) -> Integer {
  divide_exactly(number.numerator.mul(common_denominator), number.denominator)
}

fn to_clause(combination: [(Text, List<Text>)], schema: Schema) -> Clause fails InvalidInput {
  var clause = Clause { options: [] }
  for (name, listed) in combination {
    field = schema.position(name)
    if schema.fields[field].kind is :number { fail :not_categorical(name) }

    forbidden = BitSet.of(listed.map(category => schema.category_position(field, category)))
    others = forbidden.complement(schema.category_count(field))
    if not others.is_empty() { clause.allow(Option { field, categories: others }) }
  }

  clause
}
