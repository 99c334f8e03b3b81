// Short ways for the engine's tests to write rules and records.
import big { Integer }
import ../rational { Rational }
import ./cells { Cell }
import ./rows { Relation, Row, Term }

// The rule that the fields, times these coefficients, compare so with `limit`.
pub fn row(coefficients: [Int], relation: Relation, limit: Int) -> Row {
  var terms = List<Term>()
  for field, number in coefficients {
    if number != 0 {
      terms.push(Term { field, coefficient: Integer.from_int(number) })
    }
  }

  Row { terms, constant: Integer.from_int(-limit), relation }
}

pub fn numbers(values: [Int]) -> List<Cell> { values.map(value => Cell.number(Rational(value))) }
