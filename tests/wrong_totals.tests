// The default budget decides everyday forms whose totals are wrong. The seeds are fixed, since no
// search is quick on every form.
import random { Rng }
import repairs { Rational, Record, Value }
import ./forms { Form, payroll, timesheet }

type Kind = month | long_month | payroll
type Slip = slight | decimal_point

fn Kind.drawn(self, total_weight: Int, edit rng: Rng) -> Form {
  match self {
    :month => timesheet(List.filled_by(28 + rng.below(4), _ => 4 * rng.below(3)), total_weight)
    :long_month => timesheet(List.filled_by(52, _ => 4 * rng.below(3)), total_weight)
    :payroll =>
      payroll(List.filled_by(8 + rng.below(23), _ => 5000 + rng.below(150_000)), total_weight)
  }
}

fn Slip.spoil(self, number: Rational, edit rng: Rng) -> Rational {
  is_high = rng.below(2) == 0
  match self {
    :slight => number.add(Rational((1 + rng.below(20)) * if is_high { 1 } else { -1 }))
    :decimal_point => number.mul(if is_high { Rational(10) } else { Rational(1, 10) })
  }
}

fn Slip.in_totals(self, form: Form, count: Size, edit rng: Rng) -> Record {
  Map.of(
    rng.sample(form.totals, count),
    name => (name, Value.number(@spoil(form.number(name), edit rng))),
  )
}

// A repair is proved to be a cheapest one, so what's left to see is that there is one.
fn expect_repaired(form: Form, slips: Record) {
  damage = form.fields.sum(field => if slips.has(field.name) { field.weight } else { 0 })
  expect form.repair(form.with_slips(slips)).weight <= damage
}

test "one wrong total of up to three times its entries' weight is decided" {
  set_time_limit(120s)
  var rng = random.new(u64(each(0..4)))
  form = each(Kind.all).drawn(total_weight: each(1, 2, 3), edit rng)
  expect_repaired(form, each(Slip.all).in_totals(form, 1, edit rng))
}

test "a payroll with two wrong totals is decided" {
  set_time_limit(120s)
  var rng = random.new(u64(each(0..12)))
  form = Kind.payroll.drawn(total_weight: 1, edit rng)
  expect_repaired(form, each(Slip.all).in_totals(form, 2, edit rng))
}
