// Linear rules with whole coefficients, and how two of them imply a third.
import big { Integer }
import ../rational { divide_exactly }
import ./cells { Cell, changes_at, denominator_at, number_at, numerator_at, scale, scaled }
import ./fraction { Fraction }
import ./positions

// How a row's total compares with zero.
pub type Relation = equal | at_most | below

pub data Term { field: Size, coefficient: Integer }

// The rule that the terms and the constant add up to zero, to at most zero or to less. The terms
// are in order of their fields, and none has a coefficient of zero.
pub data Row {
  terms: List<Term>,
  constant: Integer,
  relation: Relation,
  sources: List<Size> = [],  // The positions of the user's rules that it follows from.
}

// What it means for a record to satisfy a row.
pub spec fn Row.holds(self, cells: [Cell]) -> Bool {
  is_met(@relation, scaled_sum(@terms, cells) + @constant.value() * scale(cells))
}

pub spec fn is_met(relation: Relation, total: Int) -> Bool {
  match relation {
    :equal => total == 0
    :at_most => total <= 0
    :below => total < 0
  }
}

pub spec fn scaled_sum(terms: [Term], cells: [Cell]) -> Int {
  terms.sum(term => term.coefficient.value() * scaled(cells, term.field))
}

// Every record that satisfies the rules satisfies this row.
pub spec fn Row.follows_from(self, rules: [Row]) -> Bool {
  opaque

  every cells: List<Cell> {
    if every rule in rules { rule.holds(cells) } { @holds(cells) }
  }
}

pub fn Row.accepts(self, cells: [Cell]) -> Bool {
  claim result == @holds(cells)

  (sum, constant) = (total_of(@terms, cells), Fraction.whole(@constant))
  total = sum.plus(constant)
  spec scaled_constant = @constant.value() * scale(cells)
  proof scales_sum(sum, constant, total, scaled_sum(@terms, cells), scaled_constant, scale(cells))
  sign = total.top.sign()
  match @relation {
    :equal => sign == 0
    :at_most => sign <= 0
    :below => sign < 0
  }
}

// Adding by halves keeps most of the fractions short.
fn total_of(terms: [Term], cells: [Cell]) -> Fraction {
  claim result.equals(scaled_sum(terms, cells), scale(cells))
  decreases terms.size

  if terms.is_empty() { return Fraction.whole(Integer.from_int(0)) }
  if terms is [term] {
    return Fraction.product(number_at(cells, term.field), term.coefficient)
  }

  half = terms.size / 2
  (left, right) = (total_of(terms[..half], cells), total_of(terms[half..], cells))
  total = left.plus(right)
  proof scales_sum(
    left,
    right,
    total,
    scaled_sum(terms[..half], cells),
    scaled_sum(terms[half..], cells),
    scale(cells),
  )
  total
}

pub fn Row.fields(self) -> List<Size> { @terms.map(term => term.field) }

// How many 64-bit words its numbers take.
pub fn Row.words(self) -> Size {
  1 + @constant.magnitude.limbs.size + @terms.sum(term => term.coefficient.magnitude.limbs.size)
}

// Returns the row that compares the negative of this one's total with zero.
pub fn Row.flipped(self, relation: Relation) -> Row {
  claim every cells: List<Cell> {
    result.holds(cells)
      == is_met(relation, -(scaled_sum(@terms, cells) + @constant.value() * scale(cells)))
  }

  Row {
    terms: @terms.map(term => Term { field: term.field, coefficient: term.coefficient.neg() }),
    constant: @constant.neg(),
    relation,
    sources: @sources,
  }
}

// Returns rows of which one is met just when this one isn't.
pub fn Row.opposites(self) -> List<Row> {
  claim every cells: List<Cell> {
    @holds(cells) != any row in result { row.holds(cells) }
  }

  match @relation {
    :equal => [Row { ..self, relation: :below }, @flipped(:below)]
    :at_most => [@flipped(:below)]
    :below => [@flipped(:at_most)]
  }
}

// Whether `other` has the same terms, and is at least as loose.
pub fn Row.implies(self, other: Row) -> Bool {
  claim every cells: List<Cell> {
    if result and @holds(cells) { other.holds(cells) }
  }

  if @terms != other.terms { return false }
  order = @constant.compare(other.constant)
  match other.relation {
    :equal => order == 0 and @relation == :equal
    :at_most => order >= 0
    :below => order > 0 or (order == 0 and @relation == :below)
  }
}

// Returns none if the row doesn't mention the field.
pub fn Row.coefficient(self, field: Size) -> read Integer? {
  term = try @terms.get(@terms.partition_point(each => each.field < field))
  if term.field == field { term.coefficient } else { none }
}

// Returns the row without `field` that this one and `other` imply. Both have to mention the field,
// and with opposite signs unless `other` is an equality.
pub fn Row.cancel(self, other: Row, field: Size) -> Row {
  claim every cells: List<Cell> {
    if @holds(cells) and other.holds(cells) { result.holds(cells) }
  }

  ours = @coefficient(field) else panic("the row mentions the field")
  theirs = other.coefficient(field) else panic("the other row mentions the field")
  our_factor = theirs.abs()
  their_factor = if theirs.sign() < 0 { copy ours } else { ours.neg() }
  if our_factor.is_zero() or (their_factor.sign() <= 0 and other.relation != :equal) {
    panic("an inequality can only be multiplied by a positive number")
  }

  relation = if other.relation == :equal or @relation == :below {
    @relation
  } else {
    other.relation
  }

  sum = Row {
    terms: add_multiples(@terms, our_factor, other.terms, their_factor),
    constant: @constant.mul(our_factor).add(other.constant.mul(their_factor)),
    relation,
    sources: positions.union(@sources, other.sources),
  }

  sum.reduced()
}

fn add_multiples(
  left: [Term],
  left_factor: Integer,
  right: [Term],
  right_factor: Integer,
) -> List<Term> {
  claim every cells: List<Cell> {
    scaled_sum(result, cells)
      == left_factor.value() * scaled_sum(left, cells)
        + right_factor.value() * scaled_sum(right, cells)
  }

  var terms = List<Term>(), i = 0, j = 0
  while i < left.size or j < right.size {
    invariant 0 <= i <= left.size, 0 <= j <= right.size
    invariant every cells: List<Cell> {
      scaled_sum(terms, cells)
        == left_factor.value() * scaled_sum(left[..i], cells)
          + right_factor.value() * scaled_sum(right[..j], cells)
    }

    if j == right.size or (i < left.size and left[i].field < right[j].field) {
      terms.push(Term { field: left[i].field, coefficient: left[i].coefficient.mul(left_factor) })
      i += 1
    } else if i == left.size or right[j].field < left[i].field {
      terms.push(Term {
        field: right[j].field,
        coefficient: right[j].coefficient.mul(right_factor),
      })

      j += 1
    } else {
      coefficient = left[i].coefficient.mul(left_factor).add(right[j].coefficient.mul(right_factor))
      if not coefficient.is_zero() { terms.push(Term { field: left[i].field, coefficient }) }
      i += 1
      j += 1
    }
  }

  terms
}

// Divides the row by its numbers' common factor, which would otherwise grow with each elimination.
fn Row.reduced(take self) -> Row {
  claim every cells: List<Cell> { result.holds(cells) == (old self).holds(cells) }

  divisor = common_factor(@terms, @constant)
  if divisor.to_int() is some(0 | 1) { return self }
  Row {
    terms: divide_terms(@terms, divisor),
    constant: divide_exactly(@constant, divisor),
    relation: @relation,
    sources: @sources,
  }
}

// Returns the greatest common divisor of `start` and the coefficients.
pub fn common_factor(terms: [Term], start: Integer) -> Integer {
  claim result.value() >= 0

  var factor = copy start.magnitude
  for term in terms {
    if factor.to_u64() == 1 { break }
    factor = factor.gcd(term.coefficient.magnitude)
  }

  factor.to_integer()
}

pub fn divide_terms(terms: [Term], divisor: Integer) -> List<Term> {
  claim every cells: List<Cell> {
    scaled_sum(result, cells) * divisor.value() == scaled_sum(terms, cells)
  }

  claim result.size == terms.size and every at, term in result { term.field == terms[at].field }

  var divided = List<Term>()
  for done, term in terms {
    invariant every cells: List<Cell> {
      scaled_sum(divided, cells) * divisor.value() == scaled_sum(terms[..done], cells)
    }

    divided.push(Term { field: term.field, coefficient: divide_exactly(term.coefficient, divisor) })
  }

  divided
}

proof fn scales_sum(x: Fraction, y: Fraction, sum: Fraction, a: Int, b: Int, common: Int) {
  require x.equals(a, common), y.equals(b, common)
  require sum.equals(
    x.top.value() * y.bottom.value() + y.top.value() * x.bottom.value(),
    x.bottom.value() * y.bottom.value(),
  )

  claim sum.equals(a + b, common)
}

// Only a change to one of a row's own fields can mend it.
pub proof fn mending_changes_a_term(row: Row, broken: [Cell], mended: [Cell]) {
  require not row.holds(broken), row.holds(mended)

  claim any term in row.terms { changes_at(broken, mended, term.field) }

  if every term in row.terms { not changes_at(broken, mended, term.field) } {
    sums_scale_alike(row.terms, broken, mended)
    signs_agree(
      scaled_sum(row.terms, broken) + row.constant.value() * scale(broken),
      scaled_sum(row.terms, mended) + row.constant.value() * scale(mended),
      scale(broken),
      scale(mended),
    )
  }
}

proof fn sums_scale_alike(terms: [Term], left: [Cell], right: [Cell]) {
  require every term in terms { not changes_at(left, right, term.field) }

  claim scaled_sum(terms, left) * scale(right) == scaled_sum(terms, right) * scale(left)

  if terms.last() is some(last) {
    sums_scale_alike(terms[..terms.size - 1], left, right)
    fields_scale_alike(left, right, last.field)
  }
}

proof fn fields_scale_alike(left: [Cell], right: [Cell], field: Int) {
  require not changes_at(left, right, field)

  claim scaled(left, field) * scale(right) == scaled(right, field) * scale(left)
}

pub proof fn signs_agree(a: Int, b: Int, a_scale: Int, b_scale: Int) {
  require a * b_scale == b * a_scale, a_scale > 0, b_scale > 0

  claim (a < 0) == (b < 0), (a == 0) == (b == 0)
}
