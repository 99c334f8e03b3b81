// Everyday forms in which totals link the other rules, each with a record that's right.
import repairs { Field, Rational, Record, Repair, Rule, Rules, Sum, Test }
import ./shorthand { constant, has }

pub data Form {
  fields: List<Field> = [],
  rules: List<Rule> = [],
  truth: Record = Record(),
  totals: List<Text> = [],
}

pub fn Form.repair(self, record: Record) -> Repair { Rules(@fields, @rules).repair(record) }

// Returns the right record, but for these values.
pub fn Form.with_slips(self, slips: Record) -> Record {
  var record = copy @truth
  for name, value in slips { record[name] = value }
  record
}

pub fn Form.number(self, name: Str) -> Rational {
  :number(number) = @truth[name] else panic("the field is numeric")
  number
}

fn Form.add_number(edit self, name: Text, number: Rational, weight: Int = 1) {
  @fields.push(Field.number(name, weight))
  @truth[name] = :number(number)
}

// Adds a total for the fields from `column`0 on.
fn Form.add_total(edit self, column: Str, count: Size, weight: Int) {
  (name, entries) = ("{column}_total", List.filled_by(count, at => "{column}{at}"))
  var total = Rational(0)
  for entry in entries { total = total.add(@number(entry)) }
  @add_number(name, total, weight)
  @rules.push(Sum.of(entries).equals(Sum.field(name)))
  @totals.push(name)
}

const shifts: List<Text> = ["off", "half", "full"]

// Each day has 0, 4 or 8 hours.
pub fn timesheet(days: [Int], total_weight: Int = 1) -> Form {
  var form = Form {}
  for day, worked in days {
    (shift, hours) = ("shift{day}", "hours{day}")
    form.fields.push(Field.category(shift, shifts))
    form.truth[shift] = :category(shifts[worked / 4])
    form.add_number(hours, Rational(worked))
    for at, each in shifts {
      form.rules.push(
        Rule.when([has(shift, each)], Test.equals(Sum.field(hours), constant(4 * at)))
      )
    }
  }

  form.add_total("hours", days.size, total_weight)
  form
}

// Each day has any hours up to the limit, and no rule is conditional.
pub fn plain_timesheet(days: [Int], daily_limit: Int, total_weight: Int) -> Form {
  var form = Form {}
  for day, worked in days {
    form.add_number("hours{day}", Rational(worked))
    hours = Sum.field("hours{day}")
    form.rules.append([hours.at_least(constant(0)), hours.at_most(constant(daily_limit))])
  }

  form.add_total("hours", days.size, total_weight)
  form
}

// The tax is `base`, and a percentage of what's earned above `from`.
table Band | from: Int | to: Int? | base: Int | percent: Int {
  exempt   | 0         | 12_000   | 0         | 0
  basic    | 12_000    | 50_000   | 0         | 20
  higher   | 50_000    | 125_000  | 7600      | 40
  top      | 125_000   | none     | 37_600    | 45
}

fn Band.rule(self, gross: Sum, tax: Sum) -> Rule {
  var conditions: List<Test> = [Test.at_least(gross, constant(@from))]
  if @to is some(to) { conditions.push(Test.below(gross, constant(to))) }
  due = constant(@base).plus(gross.minus(constant(@from)).times(Rational(@percent, 100)))
  Rule.when(conditions, Test.equals(tax, due))
}

pub fn payroll(salaries: [Int], total_weight: Int = 1) -> Form {
  var form = Form {}
  for person, salary in salaries {
    own = Band.all.last_where(band => band.from <= salary) else panic("no salary is negative")
    due = Rational(100 * own.base + own.percent * (salary - own.from), 100)
    form.add_number("gross{person}", Rational(salary))
    form.add_number("tax{person}", due)
    form.add_number("net{person}", Rational(salary).sub(due))

    (gross, tax) = (Sum.field("gross{person}"), Sum.field("tax{person}"))
    form.rules.push(gross.at_least(constant(0)))
    for band in Band.all { form.rules.push(band.rule(gross, tax)) }
    form.rules.push(gross.equals(tax.plus(Sum.field("net{person}"))))
  }

  for column in ["gross", "tax", "net"] { form.add_total(column, salaries.size, total_weight) }
  form
}

pub data Pay { gross: Int, tax: Rational }

// No rule is conditional. A flat tax is a fifth of the gross, and otherwise it may be any part.
pub fn plain_payroll(people: [Pay], has_flat_tax: Bool, total_weight: Int) -> Form {
  var form = Form {}
  for person, pay in people {
    form.add_number("gross{person}", Rational(pay.gross))
    form.add_number("tax{person}", pay.tax)
    form.add_number("net{person}", Rational(pay.gross).sub(pay.tax))

    (gross, tax) = (Sum.field("gross{person}"), Sum.field("tax{person}"))
    net = Sum.field("net{person}")
    for amount in [gross, tax, net] { form.rules.push(amount.at_least(constant(0))) }
    if has_flat_tax { form.rules.push(tax.times(Rational(5)).equals(gross)) }
    form.rules.push(tax.plus(net).equals(gross))
  }

  for column in ["gross", "tax", "net"] { form.add_total(column, people.size, total_weight) }
  form
}

table Rate | percent: Int {
  zero     | 0
  reduced  | 5
  standard | 20
}

// Each line has a rate, an amount, its VAT and the two together.
pub fn vat_invoice(amounts: [Int], total_weight: Int = 1) -> Form {
  var form = Form {}
  for line, amount in amounts {
    own = Rate.all[amount % 3]
    form.fields.push(Field.category("rate{line}", Rate.all.map(rate => "{rate.name}")))
    form.truth["rate{line}"] = :category(own.name)
    form.add_number("net{line}", Rational(amount))
    form.add_number("vat{line}", Rational(amount * own.percent, 100))
    form.add_number("gross{line}", Rational(amount * (100 + own.percent), 100))

    (net, vat) = (Sum.field("net{line}"), Sum.field("vat{line}"))
    form.rules.append([net.at_least(constant(0)), Sum.field("gross{line}").equals(net.plus(vat))])
    for rate in Rate.all {
      due = net.times(Rational(rate.percent, 100))
      form.rules.push(Rule.when([has("rate{line}", rate.name)], Test.equals(vat, due)))
    }
  }

  for column in ["net", "vat", "gross"] { form.add_total(column, amounts.size, total_weight) }
  form
}
