// Addresses of coded fields, whose rules are forbidden combinations of thousands of categories.
import random
import repairs { Field, Record, Rule, Rules }
import ./shorthand { record }

// Each region in turn has the next few districts, and each district the next few towns.
data Country { regions: Size, districts_each: Size, towns_each: Size }

// Returns the codes that come after the first `skipped`.
fn codes(letter: Str, skipped: Int, count: Size) -> List<Text> {
  List.filled_by(count, at => "{letter}{skipped + at + 1}")
}

// Rules out the members with any other of the groups.
fn only_in(members: (Text, List<Text>), field: Text, groups: [Text], own: Text) -> Rule {
  Rule.forbid([members, (field, groups.filter(group => group != own))])
}

fn is_urban(town: Str) -> Bool { town[1..].to_int() is some(number) and number % 5 == 1 }

fn Country.rules(self) -> Rules {
  regions = codes("r", 0, @regions)
  districts = codes("d", 0, @regions * @districts_each)
  towns = codes("t", 0, districts.size * @towns_each)
  types: List<Text> = ["urban", "rural"]

  var rules = List<Rule>()
  for at, region in regions {
    members = codes("d", at * @districts_each, @districts_each)
    rules.push(only_in(("district", members), "region", regions, region))
  }

  for at, district in districts {
    members = codes("t", at * @towns_each, @towns_each)
    rules.push(only_in(("town", members), "district", districts, district))
  }

  for own in types {
    members = towns.filter(town => is_urban(town) == (own == "urban"))
    rules.push(only_in(("town", members), "type", types, own))
  }

  fields = [
    Field.category("region", regions),
    Field.category("district", districts),
    Field.category("town", towns),
    Field.category("type", types),
  ]

  Rules(fields, rules)
}

const large = Country { regions: 16, districts_each: 25, towns_each: 25 }

test "an address with only its type is filled in" {
  repair = large.rules().repair(record("type=rural"))
  expect repair.blamed == []
  expect repair.record() == record("region=r1 district=d1 town=t2 type=rural")
}

test "an address with its region is offered that region's towns" {
  (rules, towns) = (large.rules(), codes("t", 625, 625))
  expect rules.repair(record("region=r2")).admissible("town") == :categories(towns)

  rural = towns.filter(town => not is_urban(town))
  expect rules.repair(record("region=r2 type=rural")).admissible("town") == :categories(rural)
  expect rural.size == 500
}

// Each town has just one valid address.
fn Country.addresses(self) -> List<Record> {
  List.filled_by(@regions * @districts_each * @towns_each, at => {
    (town, district) = ("t{at + 1}", at / @towns_each)
    kind = if is_urban(town) { "urban" } else { "rural" }
    record(
      "region=r{district / @districts_each + 1} district=d{district + 1} town={town} type={kind}"
    )
  })
}

fn expect_agreement(rules: Rules, addresses: [Record], recorded: Record) {
  repair = rules.repair(recorded)
  expect addresses.has(repair.record())
  expect repair.weight
    == addresses.map(address => recorded.count((name, value) => address[name] != value)).min()

  kept = recorded.filter((name, _) => not repair.blamed.has(name))
  possible = addresses.filter(address => kept.all((name, value) => address[name] == value))
  for name in repair.open_fields() {
    :categories(offered) = repair.admissible(name) else panic("the field is categorical")
    expect Set.of(offered) == Set.of(possible.map(address => "{address[name]}"))

    var chosen = copy repair
    chosen.choose(name, :category(offered[offered.size - 1]))
    expect possible.has(chosen.record())
  }
}

// Each recorded code comes from an address of its own, so most of them clash.
test "any address is repaired and offered just what's possible, whichever codes it has" {
  set_time_limit(120s)
  country = each(
    Country { regions: 4, districts_each: 4, towns_each: 4 },
    Country { regions: 30, districts_each: 4, towns_each: 10 },
    Country { regions: 5, districts_each: 10, towns_each: 200 },
    large,
  )

  var rng = random.new(1)
  (rules, addresses) = (country.rules(), country.addresses())
  for bits in 0..16 {
    var recorded = Record()
    for at, name in addresses[0].keys() {
      if (bits >> at) % 2 == 1 { recorded[name] = addresses[rng.below(addresses.size)][name] }
    }

    expect_agreement(rules, addresses, recorded)
  }
}
