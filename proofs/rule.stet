// Lemmas for the arithmetic of sums.
part of rule

proof fn totals_add_up(left: [(Text, Rational)], right: [(Text, Rational)], record: Record) {
  claim total(left + right, record).equals(total(left, record).plus(total(right, record)))

  if right.last() is some((name, coefficient)) {
    rest = right[..right.size - 1]
    totals_add_up(left, rest, record)
    prove (left + right)[..left.size + rest.size] == left + rest
    ratio.sum_extends(
      total(left, record),
      total(rest, record),
      total(left + rest, record),
      coefficient.as_ratio().times(number_in(record, name)),
    )
  }
}

proof fn totals_multiply(
  terms: [(Text, Rational)],
  products: [(Text, Rational)],
  factor: Ratio,
  record: Record,
) {
  require terms.size == products.size, factor.bottom > 0
  require every at, term in terms {
    products[at].0 == term.0 and products[at].1.as_ratio().equals(term.1.as_ratio().times(factor))
  }

  claim total(products, record).equals(total(terms, record).times(factor))

  if terms.last() is some((name, coefficient)) {
    last = terms.size - 1
    number = number_in(record, name)
    totals_multiply(terms[..last], products[..last], factor, record)
    ratio.factor_distributes(
      total(terms[..last], record),
      coefficient.as_ratio().times(number),
      factor,
      total(products[..last], record),
      products[last].1.as_ratio().times(number),
    )
  }
}
