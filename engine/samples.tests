// Short ways for the engine's tests to write rules and records.
import big { Integer }
import bitset { BitSet }
import ../rational { Rational }
import ./cells { Cell }
import ./clauses { Clause, Option }
import ./rows { Relation, Row, Term }

// The rule that the fields, times these coefficients, compare so with `limit`.
pub fn row(coefficients: [Int], relation: Relation, limit: Int) -> Row {
  var terms = List<Term>()
  for field, number in coefficients {
    if number != 0 {
      terms.push(Term { field, coefficient: Integer.from_int(number) })
    }
  }

  Row { terms, constant: Integer.from_int(-limit), relation }
}

pub fn numbers(values: [Int]) -> List<Cell> { values.map(value => Cell.number(Rational(value))) }

// The rule that some field has one of its listed categories.
pub fn clause(allowed: [List<Size>]) -> Clause {
  var options = List<Option>()
  for field, listed in allowed {
    if not listed.is_empty() {
      options.push(Option { field, categories: BitSet.of(listed) })
    }
  }

  Clause { options }
}

pub fn categories(values: [Size]) -> List<Cell> { values.map(value => Cell.category(value)) }

// It has 200 digits of 64 bits, so a product or a common divisor takes about 40,000 steps.
pub fn long_number() -> Integer { Integer.from_int(3).pow(8000) }
