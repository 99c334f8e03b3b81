// Eliminates numeric fields near one solution of some linear rules. Each field is set to the bound
// that's tightest in that solution, so the rows never multiply as they do in a full elimination.
// The price is that it finds only some of the other solutions.
import ../budget { Budget }
import ../interval { Interval }
import ./cells { Cell }
import ./numeric { Step }
import ./paid
import ./prices { row_bytes }
import ./rows { Row }

// The cells satisfy the rows. Returns an interval that has their number for `field`, and in which
// every number lets the `moving` fields be filled, with the rest as they are.
pub fn interval(
  take rows: List<Row>,
  field: Size,
  moving: [Size],
  cells: [Cell],
  edit budget: Budget,
) -> Interval {
  mark = budget.mark_room()
  for other in moving {
    budget.spend(2 * rows.size)
    bounds = rows.filter(row => row.coefficient(other) is not none)
    rows.retain(row => row.coefficient(other) is none)
    implied = without_field(bounds, other, cells, edit budget)
    budget.hold(implied.sum(row_bytes) - bounds.sum(row_bytes))
    rows.append(implied)
  }

  budget.release_to(mark)
  rows.retain(row => row.coefficient(field) is not none)
  Step { field, rows }.interval(cells, edit budget)
}

// Each row mentions the field. Returns rows that the cells satisfy, and that leave it a number.
fn without_field(rows: [Row], field: Size, cells: [Cell], edit budget: Budget) -> List<Row> {
  // With bounds on just one side, the field can always go far enough the other way.
  budget.spend(rows.sum(row => 10 + row.words()))
  if rows.all(row => is_lower_bound(row, field)) { return [] }
  pivot = pivot_of(rows, field, cells, edit budget) else return []

  is_strict = rows[pivot].relation == :below
  equality = Row { ..rows[pivot], relation: :equal }
  mark = budget.mark_room()
  var implied = List<Row>()
  for at, row in rows {
    if at == pivot { continue }
    var substituted = paid.cancel(row, equality, field, edit budget)

    // The field then goes just above its bound.
    if is_strict {
      substituted.relation = if is_lower_bound(row, field) { :at_most } else { :below }
    }

    budget.hold(row_bytes(substituted))
    implied.push(substituted)
  }

  budget.release_to(mark)
  implied
}

// Returns the position of an equality, or else of the highest lower bound, if there is one.
fn pivot_of(rows: [Row], field: Size, cells: [Cell], edit budget: Budget) -> Size? {
  shortest = rows.find_min_by(row => (row.relation != :equal, row.terms.size))
  if shortest is some(at) and rows[at].relation == :equal { return at }

  var highest: Size? = none, tightest = Interval {}
  for at, row in rows {
    if not is_lower_bound(row, field) { continue }
    allowed = paid.interval_of(row, field, cells, edit budget) else panic("it mentions the field")
    paid.pay_to_compare([copy tightest, copy allowed], edit budget)
    if tightest.starts_before(allowed) { (highest, tightest) = (at, allowed) }
  }

  highest
}

fn is_lower_bound(row: Row, field: Size) -> Bool {
  row.relation != :equal and row.coefficient(field)?.negative == true
}
