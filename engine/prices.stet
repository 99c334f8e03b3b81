// What the engine's work costs, in the steps and the bytes of a Budget. A change to a price changes
// which calls are undecided.
import big { Integer }
import ../interval { Bound }
import ../rational { Rational }
import ./clauses { Clause }
import ./rows { Row, Term }

// Numbers can't overflow, so the budget is what stops them from growing without end. Arithmetic is
// priced by the length of its longest operand, in 64-bit digits.
pub fn arithmetic_steps(length: Size) -> Size { 10 + product_steps(length) }

pub fn product_steps(length: Size) -> Size { length * length }

pub fn digits(number: Integer) -> Size { number.magnitude.limbs.size }

pub fn fraction_digits(number: Rational) -> Size {
  max(digits(number.numerator), digits(number.denominator))
}

pub fn end_digits(end: Bound?) -> Size { end.map(bound => fraction_digits(bound.value)) else 0 }

pub fn comparing_steps(clause: Clause, other: Clause) -> Size {
  1 + clause.options.sum(option => other.options.size + option.categories.key().size)
}

// For finding a field's option in each clause.
pub fn searching_steps(clauses: [Clause]) -> Size {
  clauses.sum(clause => 1 + clause.options.size / 4)
}

// Each option that's added to the new clause is compared with those before it.
pub fn resolving_steps(clause: Clause, other: Clause) -> Size {
  width = clause.options.size + other.options.size
  10 * comparing_steps(clause, other) + width * width / 16 + clause.words() + other.words()
}

// These three estimate memory, with a share for the allocator and for lists that have room to grow.
pub fn row_bytes(row: Row) -> Int { 160 + 16 * row.sources.size + row.terms.sum(term_bytes) }

pub fn term_bytes(term: Term) -> Int { 64 + 8 * digits(term.coefficient) }

pub fn clause_bytes(clause: Clause) -> Int { 80 + 64 * clause.options.size + 16 * clause.words() }
