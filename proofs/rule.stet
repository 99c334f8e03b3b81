// Lemmas for the arithmetic of sums, and of their translation to rows.
part of rule

proof fn totals_add_up(left: [(Text, Rational)], right: [(Text, Rational)], record: Record) {
  claim total(left + right, record).equals(total(left, record).plus(total(right, record)))

  if right.last() is some((name, coefficient)) {
    rest = right[..right.size - 1]
    totals_add_up(left, rest, record)
    ratio.sum_extends(
      total(left, record),
      total(rest, record),
      total(left + rest, record),
      coefficient.as_ratio().times(number_in(record, name)),
    )
  }
}

proof fn totals_multiply(
  terms: [(Text, Rational)],
  products: [(Text, Rational)],
  factor: Ratio,
  record: Record,
) {
  require terms.size == products.size, factor.bottom > 0
  require every at, term in terms {
    products[at].0 == term.0 and products[at].1.as_ratio().equals(term.1.as_ratio().times(factor))
  }

  claim total(products, record).equals(total(terms, record).times(factor))

  if terms.last() is some((name, coefficient)) {
    last = terms.size - 1
    number = number_in(record, name)
    totals_multiply(terms[..last], products[..last], factor, record)
    ratio.factor_distributes(
      total(terms[..last], record),
      coefficient.as_ratio().times(number),
      factor,
      total(products[..last], record),
      products[last].1.as_ratio().times(number),
    )
  }
}

// The terms add up to `common` times what the named ones do, in the units of the record's scale.
spec fn are_multiples(
  terms: [Term],
  named: [(Text, Rational)],
  common: Int,
  schema: Schema,
) -> Bool {
  opaque

  every cells: List<Cell>, record: Record {
    if schema.encodes(cells, record) {
      scaled_sum(terms, cells) * total(named, record).bottom
        == total(named, record).top * (common * scale(cells))
    }
  }
}

proof fn multiples_extend(
  terms: [Term],
  term: Term,
  named: [(Text, Rational)],
  common: Int,
  schema: Schema,
) {
  require named.size > 0, are_multiples(terms, named[..named.size - 1], common, schema)
  require term.field < schema.fields.size, schema.fields[term.field].kind is :number
  require named.last() is some((name, coefficient))
    and schema.fields[term.field].name == name
    and term.coefficient.value() * coefficient.denominator.value()
      == coefficient.numerator.value() * common

  claim are_multiples(terms + [term], named, common, schema)

  (name, coefficient) = named[named.size - 1]
  prove every cells: List<Cell>, record: Record {
    if schema.encodes(cells, record) {
      scaled_sum(terms + [term], cells) * total(named, record).bottom
        == total(named, record).top * (common * scale(cells))
    }
  } by {
    prove scaled(cells, term.field) * number_in(record, name).bottom
      == number_in(record, name).top * scale(cells)
    product_adds(
      total(named[..named.size - 1], record),
      coefficient.as_ratio(),
      number_in(record, name),
      scaled_sum(terms, cells),
      term.coefficient.value(),
      scaled(cells, term.field),
      common,
      scale(cells),
    )
  }
}

proof fn product_adds(
  sum: Ratio,
  a: Ratio,
  b: Ratio,
  whole_sum: Int,
  whole_a: Int,
  whole_b: Int,
  a_scale: Int,
  b_scale: Int,
) {
  require whole_sum * sum.bottom == sum.top * (a_scale * b_scale)
  require whole_a * a.bottom == a.top * a_scale, whole_b * b.bottom == b.top * b_scale

  claim (whole_sum + whole_a * whole_b) * sum.plus(a.times(b)).bottom
    == sum.plus(a.times(b)).top * (a_scale * b_scale)
}

proof fn multiple_keeps_sign(
  sum: Ratio,
  offset: Ratio,
  whole_sum: Int,
  whole_offset: Int,
  common: Int,
  unit: Int,
) {
  require sum.bottom > 0, offset.bottom > 0, common > 0, unit > 0
  require whole_sum * sum.bottom == sum.top * (common * unit)
  require whole_offset * offset.bottom == offset.top * common

  claim (whole_sum + whole_offset * unit < 0) == (sum.plus(offset).top < 0)
  claim (whole_sum + whole_offset * unit == 0) == (sum.plus(offset).top == 0)

  rows.signs_agree(
    whole_sum + whole_offset * unit,
    sum.plus(offset).top,
    common * unit,
    sum.plus(offset).bottom,
  )
}
