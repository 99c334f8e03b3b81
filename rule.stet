// Rules as the user writes them, and their translation to the engine's rows, clauses and
// disjunctions.
import big { Integer }
import bitset { BitSet }
import ./engine/cells { Cell, scale, scaled }
import ./engine/clauses { Clause, Option }
import ./engine/disjunctions { Disjunction }
import ./engine/model { Model }
import ./engine/rows { Relation, Row, Term, is_met, scaled_sum }
import ./ratio { Ratio }
import ./rational { Rational, divide_exactly }
import ./schema { InvalidInput, Record, Schema }

part conditional, proofs/rule

// One side of a linear rule: multiples of numeric fields, and a constant.
pub type Sum { terms: List<(Text, Rational)>, offset: Rational }

// What the sum comes to in a record.
internal spec fn Sum.value(self, record: Record) -> Ratio {
  claim result.bottom > 0

  total(@terms, record).plus(@offset.as_ratio())
}

spec fn total(terms: [(Text, Rational)], record: Record) -> Ratio {
  claim result.bottom > 0

  (name, coefficient) = terms.last() else return Ratio { top: 0, bottom: 1 }
  total(terms[..terms.size - 1], record).plus(coefficient.as_ratio().times(number_in(record, name)))
}

// A rule is only accepted if its fields are numeric, so the 0 never counts in a complete record.
spec fn number_in(record: Record, name: Str) -> Ratio {
  claim result.bottom > 0

  if record.get(name) is some(:number(number)) {
    number.as_ratio()
  } else {
    Ratio { top: 0, bottom: 1 }
  }
}

pub fn Sum.of(fields: [Text]) -> Sum {
  // Each field counts once for each time that it's listed, and nothing else is added.
  claim result.offset.as_ratio().top == 0 and result.terms.size == fields.size
  claim every at, term in result.terms { term.0 == fields[at] and term.1.equals_ratio(1, 1) }

  one = Rational(1)
  Sum { terms: fields.map(name => (name, one)), offset: Rational(0) }
}

pub fn Sum.field(name: Text) -> Sum {
  claim every record: Record { result.value(record).equals(number_in(record, name)) }

  Sum.of([name])
}

pub fn Sum.constant(number: Rational) -> Sum {
  claim every record: Record { result.value(record).equals(number.as_ratio()) }

  Sum { terms: [], offset: number }
}

pub fn Sum.plus(take self, other: Sum) -> Sum {
  claim every record: Record {
    result.value(record).equals((old self).value(record).plus(other.value(record)))
  }

  spec before = self
  @terms.extend(other.terms)
  @offset = @offset.add(other.offset)
  prove every record: Record {
    @value(record).equals(before.value(record).plus(other.value(record)))
  } by {
    totals_add_up(before.terms, other.terms, record)
    ratio.sums_regroup(
      total(before.terms, record),
      before.offset.as_ratio(),
      total(other.terms, record),
      other.offset.as_ratio(),
      total(@terms, record),
      @offset.as_ratio(),
    )
  }

  self
}

pub fn Sum.minus(take self, other: Sum) -> Sum {
  claim every record: Record {
    result.value(record).equals((old self).value(record).plus(other.value(record).neg()))
  }

  opposite = other.times(Rational(-1))
  prove every record: Record { opposite.value(record).equals(other.value(record).neg()) }
  spec before = self
  difference = @plus(opposite)
  prove every record: Record {
    difference.value(record).equals(before.value(record).plus(other.value(record).neg()))
  } by {
    ratio.addend_swaps(
      difference.value(record),
      before.value(record),
      opposite.value(record),
      other.value(record).neg(),
    )
  }

  difference
}

pub fn Sum.times(self, factor: Rational) -> Sum {
  claim every record: Record {
    result.value(record).equals(@value(record).times(factor.as_ratio()))
  }

  product = Sum {
    terms: @terms.map(((name, coefficient)) => (name, coefficient.mul(factor))),
    offset: @offset.mul(factor),
  }

  prove every record: Record {
    product.value(record).equals(@value(record).times(factor.as_ratio()))
  } by {
    totals_multiply(@terms, product.terms, factor.as_ratio(), record)
    ratio.factor_distributes(
      total(@terms, record),
      @offset.as_ratio(),
      factor.as_ratio(),
      total(product.terms, record),
      product.offset.as_ratio(),
    )
  }

  product
}

pub fn Sum.equals(self, other: Sum) -> Rule {
  claim every record: Record {
    result.holds(record) == @value(record).equals(other.value(record))
  }

  Rule { form: :linear(@minus(other), :equal) }
}

pub fn Sum.at_most(self, other: Sum) -> Rule {
  claim every record: Record {
    result.holds(record) == not other.value(record).is_below(@value(record))
  }

  Rule { form: :linear(@minus(other), :at_most) }
}

pub fn Sum.below(self, other: Sum) -> Rule {
  claim every record: Record {
    result.holds(record) == @value(record).is_below(other.value(record))
  }

  Rule { form: :linear(@minus(other), :below) }
}

pub fn Sum.at_least(self, other: Sum) -> Rule {
  claim every record: Record {
    result.holds(record) == not @value(record).is_below(other.value(record))
  }

  other.at_most(self)
}

pub fn Sum.above(self, other: Sum) -> Rule {
  claim every record: Record {
    result.holds(record) == other.value(record).is_below(@value(record))
  }

  other.below(self)
}

pub type Rule { form: Form }

// A linear rule compares its sum with zero.
type Form =
  | linear(Sum, Relation)
  | forbidden(List<(Text, List<Text>)>)
  | conditional(List<Test>, Test)

// What it means for a record to satisfy a rule.
pub spec fn Rule.holds(self, record: Record) -> Bool {
  match @form {
    :linear(sum, relation) => is_met(relation, sum.value(record).top)
    :forbidden(combination) => not has_combination(record, combination)
    :conditional(conditions, consequence) =>
      consequence.is_true(record) or not are_true(conditions, record)
  }
}

spec fn has_combination(record: Record, combination: [(Text, List<Text>)]) -> Bool {
  every condition in combination { has_one_of(record, condition.0, condition.1) }
}

spec fn has_one_of(record: Record, name: Str, listed: [Text]) -> Bool {
  record.get(name) is some(:category(category)) and listed.has(category)
}

// A record breaks this rule if every one of these fields has one of the categories beside it.
pub fn Rule.forbid(combination: [(Text, List<Text>)]) -> Rule {
  claim every record: Record {
    result.holds(record) == not has_combination(record, combination)
  }

  Rule { form: :forbidden(combination) }
}

internal fn Rule.field_names(self) -> List<Text> {
  match @form {
    :linear(sum, _) => sum.terms.map(term => term.0)
    :forbidden(combination) => combination.map(condition => condition.0)
    :conditional(conditions, consequence) =>
      conditions.flat_map(each => each.field_names()) + consequence.field_names()
  }
}

// A record satisfies the rules at the chosen positions.
pub spec fn all_hold(rules: [Rule], chosen: [Size], record: Record) -> Bool {
  every at in chosen { at < rules.size and rules[at].holds(record) }
}

// The model accepts just the records that the chosen rules do.
pub spec fn translates(model: Model, rules: [Rule], chosen: [Size], schema: Schema) -> Bool {
  opaque

  every cells: List<Cell>, record: Record {
    if schema.encodes(cells, record) { model.holds(cells) == all_hold(rules, chosen, record) }
  }
}

// Translates the rules at the chosen positions.
pub fn translate(rules: [Rule], chosen: [Size], schema: Schema) -> Model fails InvalidInput {
  claim if succeeds { translates(result, rules, chosen, schema) }
  claim if succeeds {
    every cells: List<Cell> { result.fits(cells) == schema.fits(cells) }
  }

  category_counts: List<Size> =
    List.filled_by(schema.fields.size, field => schema.category_count(field))
  var model = Model { category_counts, rows: [], clauses: [] }
  for done, position in chosen {
    invariant translates(model, rules, chosen[..done], schema)

    match rules[position].form {
      :linear(sum, relation) =>
        model.rows.push(Row { ..to_row(sum, relation, schema), sources: [position] })
      :forbidden(combination) =>
        model.clauses.push(Clause { ..to_clause(combination, schema), sources: [position] })
      :conditional(conditions, consequence) => {
        var disjunction = to_disjunction(conditions, consequence, schema)
        disjunction.clause.sources = [position]
        model.disjunctions.push(disjunction)
      }
    }
  }

  model
}

// Multiplies through by a common denominator, and gathers each field's terms.
fn to_row(sum: Sum, relation: Relation, schema: Schema) -> Row fails InvalidInput {
  claim if succeeds {
    every cells: List<Cell>, record: Record {
      if schema.encodes(cells, record) {
        result.holds(cells) == is_met(relation, sum.value(record).top)
      }
    }
  }

  common = common_denominator(sum)
  row = Row {
    terms: gathered(whole_terms(sum.terms, common, schema)),
    constant: whole_multiple(sum.offset, common),
    relation,
  }

  prove every cells: List<Cell>, record: Record {
    if schema.encodes(cells, record) { row.holds(cells) == is_met(relation, sum.value(record).top) }
  } by {
    multiple_keeps_sign(
      total(sum.terms, record),
      sum.offset.as_ratio(),
      scaled_sum(row.terms, cells),
      row.constant.value(),
      common.value(),
      scale(cells),
    )
  }

  row
}

fn common_denominator(sum: Sum) -> Integer {
  claim result.value() > 0

  var common = copy sum.offset.denominator
  for (_, coefficient) in sum.terms {
    common = common.mul(coefficient.mul_integer(common).denominator)
  }

  common
}

fn whole_terms(named: [(Text, Rational)], common: Integer, schema: Schema) -> List<Term>
    fails InvalidInput {
  claim if succeeds { are_multiples(result, named, common.value(), schema) }

  var terms = List<Term>()
  for done, (name, coefficient) in named {
    field = schema.position(name)
    if schema.fields[field].kind is not :number { fail :not_numeric(name) }
    term = Term { field, coefficient: whole_multiple(coefficient, common) }
    proof multiples_extend(terms, term, named[..done + 1], common.value(), schema)
    terms.push(term)
  }

  terms
}

// Returns a term for each field whose coefficients don't cancel, in the order of the fields.
fn gathered(take terms: List<Term>) -> List<Term> {
  claim every cells: List<Cell> { scaled_sum(result, cells) == scaled_sum(old terms, cells) }

  terms.sort_by(term => term.field)
  var totals = List<Term>()
  for done, term in terms {
    invariant every cells: List<Cell> {
      scaled_sum(totals, cells) == scaled_sum(terms[..done], cells)
    }

    var coefficient = copy term.coefficient
    if totals.last() is some(last) and last.field == term.field {
      coefficient = coefficient.add(last.coefficient)
      _ = totals.pop()
    }

    if not coefficient.is_zero() { totals.push(Term { field: term.field, coefficient }) }
  }

  totals
}

fn whole_multiple(number: Rational, common: Integer) -> Integer {
  claim result.value() * number.denominator.value() == number.numerator.value() * common.value()

  divide_exactly(number.numerator.mul(common), number.denominator)
}

fn to_clause(combination: [(Text, List<Text>)], schema: Schema) -> Clause fails InvalidInput {
  claim if succeeds {
    every cells: List<Cell>, record: Record {
      if schema.encodes(cells, record) {
        result.holds(cells) == not has_combination(record, combination)
      }
    }
  }

  var clause = Clause { options: [] }
  for (name, listed) in combination {
    allow_unless_empty(edit clause, other_than(name, listed, schema))
  }

  clause
}

fn allow_unless_empty(edit clause: Clause, option: Option) {
  claim every cells: List<Cell> {
    clause.holds(cells) == ((old clause).holds(cells) or option.is_met(cells))
  }

  if option.categories.first_from(0) is not none { clause.allow(option) }
}

// Returns the option that the field has a category that isn't listed.
fn other_than(name: Text, listed: [Text], schema: Schema) -> Option fails InvalidInput {
  claim if succeeds {
    every cells: List<Cell>, record: Record {
      if schema.encodes(cells, record) {
        result.is_met(cells) == not has_one_of(record, name, listed)
      }
    }
  }

  Option { field, categories } = among(name, listed, schema)
  Option { field, categories: categories.complement(schema.category_count(field)) }
}

// Returns the option that the field has a category that's listed.
fn among(name: Text, listed: [Text], schema: Schema) -> Option fails InvalidInput {
  claim if succeeds {
    every cells: List<Cell>, record: Record {
      if schema.encodes(cells, record) { result.is_met(cells) == has_one_of(record, name, listed) }
    }
  }

  field = schema.position(name)
  if schema.fields[field].kind is :number { fail :not_categorical(name) }

  Option {
    field,
    categories: BitSet.of(listed.map(category => schema.category_position(field, category))),
  }
}
