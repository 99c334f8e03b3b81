// Addresses of coded fields, whose rules are forbidden combinations of thousands of categories.
import repairs { Field, Rule, Rules }
import ./shorthand { record }

// Each region in turn has the next few districts, and each district the next few towns.
data Country { regions: Size, districts_each: Size, towns_each: Size }

// Returns the codes that come after the first `skipped`.
fn codes(letter: Str, skipped: Int, count: Size) -> List<Text> {
  List.filled_by(count, at => "{letter}{skipped + at + 1}")
}

// Rules out the members with any other of the groups.
fn only_in(members: (Text, List<Text>), field: Text, groups: [Text], own: Text) -> Rule {
  Rule.forbid([members, (field, groups.filter(group => group != own))])
}

fn is_urban(town: Str) -> Bool { town[1..].to_int() is some(number) and number % 5 == 1 }

fn Country.rules(self) -> Rules {
  regions = codes("r", 0, @regions)
  districts = codes("d", 0, @regions * @districts_each)
  towns = codes("t", 0, districts.size * @towns_each)
  types: List<Text> = ["urban", "rural"]

  var rules = List<Rule>()
  for at, region in regions {
    members = codes("d", at * @districts_each, @districts_each)
    rules.push(only_in(("district", members), "region", regions, region))
  }

  for at, district in districts {
    members = codes("t", at * @towns_each, @towns_each)
    rules.push(only_in(("town", members), "district", districts, district))
  }

  for own in types {
    members = towns.filter(town => is_urban(town) == (own == "urban"))
    rules.push(only_in(("town", members), "type", types, own))
  }

  fields = [
    Field.category("region", regions),
    Field.category("district", districts),
    Field.category("town", towns),
    Field.category("type", types),
  ]

  Rules(fields, rules)
}

const large = Country { regions: 16, districts_each: 25, towns_each: 25 }

test "an address with only its type is filled in" {
  repair = large.rules().repair(record("type=rural"))
  expect repair.blamed == []
  expect repair.record() == record("region=r1 district=d1 town=t2 type=rural")
}

test "an address with its region is offered that region's towns" {
  (rules, towns) = (large.rules(), codes("t", 625, 625))
  expect rules.repair(record("region=r2")).admissible("town") == :categories(towns)

  rural = towns.filter(town => not is_urban(town))
  expect rules.repair(record("region=r2 type=rural")).admissible("town") == :categories(rural)
  expect rural.size == 500
}
