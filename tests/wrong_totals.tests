// The default budget decides everyday forms whose totals are wrong, with conditional rules or with
// only plain ones. The seeds are fixed, since no search is quick on every form.
import random { Rng }
import repairs { Rational, Record, Value }
import ./forms { Form, Pay, payroll, plain_payroll, plain_timesheet, timesheet, vat_invoice }

type Kind =
  | month
  | long_month
  | payroll
  | invoice
  | plain_month
  | plain_long_month
  | flat_tax_payroll
  | any_tax_payroll

const with_three_totals: List<Kind> = [:payroll, :invoice, :flat_tax_payroll, :any_tax_payroll]

type Slip = slight | decimal_point

fn Kind.drawn(self, total_weight: Int, edit rng: Rng) -> Form {
  match self {
    :month => timesheet(List.filled_by(28 + rng.below(4), _ => 4 * rng.below(3)), total_weight)
    :long_month => timesheet(List.filled_by(52, _ => 4 * rng.below(3)), total_weight)
    :payroll =>
      payroll(List.filled_by(8 + rng.below(23), _ => 5000 + rng.below(150_000)), total_weight)
    :invoice => vat_invoice(List.filled_by(20, _ => 10 + rng.below(500)), total_weight)
    :plain_month => drawn_plain_timesheet(28 + rng.below(4), total_weight, edit rng)
    :plain_long_month => drawn_plain_timesheet(52, total_weight, edit rng)
    :flat_tax_payroll => drawn_plain_payroll(has_flat_tax: true, total_weight, edit rng)
    :any_tax_payroll => drawn_plain_payroll(has_flat_tax: false, total_weight, edit rng)
  }
}

fn drawn_plain_timesheet(day_count: Size, total_weight: Int, edit rng: Rng) -> Form {
  days = List.filled_by(day_count, _ => rng.below(11))
  plain_timesheet(days, daily_limit: [10, 24][rng.below(2)], total_weight)
}

fn drawn_plain_payroll(has_flat_tax: Bool, total_weight: Int, edit rng: Rng) -> Form {
  people = List.filled_by(20 + rng.below(11), _ => {
    (gross, percent) = (5000 + rng.below(150_000), if has_flat_tax { 20 } else { rng.below(46) })
    Pay { gross, tax: Rational(gross * percent, 100) }
  })

  plain_payroll(people, has_flat_tax, total_weight)
}

fn Slip.spoil(self, number: Rational, edit rng: Rng) -> Rational {
  is_high = rng.below(2) == 0
  match self {
    :slight => number.add(Rational((1 + rng.below(20)) * if is_high { 1 } else { -1 }))
    :decimal_point => number.mul(if is_high { Rational(10) } else { Rational(1, 10) })
  }
}

fn Slip.in_totals(self, form: Form, count: Size, edit rng: Rng) -> Record {
  Map.of(
    rng.sample(form.totals, count),
    name => (name, Value.number(@spoil(form.number(name), edit rng))),
  )
}

// A repair is proved to be a cheapest one, so what's left to see is that there is one.
fn expect_repaired(form: Form, slips: Record) {
  damage = form.fields.sum(field => if slips.has(field.name) { field.weight } else { 0 })
  expect form.repair(form.with_slips(slips)).weight <= damage
}

test "one wrong total of up to three times its entries' weight is decided" {
  set_time_limit(120s)
  var rng = random.new(u64(each(0..4)))
  form = each(Kind.all).drawn(total_weight: each(1, 2, 3), edit rng)
  expect_repaired(form, each(Slip.all).in_totals(form, 1, edit rng))
}

test "two wrong totals of up to three times their entries' weight are decided" {
  set_time_limit(120s)
  var rng = random.new(u64(each(0..12)))
  form = each(with_three_totals).drawn(total_weight: each(1, 3), edit rng)
  expect_repaired(form, each(Slip.all).in_totals(form, 2, edit rng))
}

test "three such totals are decided" {
  set_time_limit(120s)
  var rng = random.new(u64(each(0..6)))
  form = each(with_three_totals).drawn(total_weight: each(1, 3), edit rng)
  expect_repaired(form, Slip.slight.in_totals(form, 3, edit rng))
}

test "a plain payroll is decided whichever of its totals have a misplaced decimal point" {
  set_time_limit(120s)
  var rng = random.new(u64(each(0..2))), slips = Record()
  form = each(Kind.flat_tax_payroll, Kind.any_tax_payroll).drawn(total_weight: 3, edit rng)
  for name in form.totals {
    factor = each(Rational(1), Rational(10), Rational(1, 10))
    if factor != Rational(1) { slips[name] = :number(form.number(name).mul(factor)) }
  }

  expect_repaired(form, slips)
}

test "three such totals are decided on a payroll of just a few people" {
  set_time_limit(120s)
  var rng = random.new(u64(each(0..3)))
  form = payroll(List.filled_by(each(3..8), _ => 5000 + rng.below(150_000)), total_weight: 3)
  expect_repaired(form, Slip.slight.in_totals(form, 3, edit rng))
}

test "such a total is decided when two entries are wrong as well" {
  set_time_limit(120s)
  var rng = random.new(u64(each(0..4)))
  (form, slip) = (each(Kind.all).drawn(total_weight: each(1, 3), edit rng), each(Slip.all))
  var slips = slip.in_totals(form, 1, edit rng)
  entries = form.fields.filter(field => field.kind is :number and not form.totals.has(field.name))
  for entry in rng.sample(entries, 2) {
    slips[entry.name] = :number(slip.spoil(form.number(entry.name), edit rng))
  }

  expect_repaired(form, slips)
}
