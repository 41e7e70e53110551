import error
import ./samples { valley, valley_json }

// Returns the field that's blamed once the sample's `right` is replaced with `wrong`.
fn field_at_fault(right: Str, wrong: Str) -> Text {
  json.decode<Scenario>(valley_json.replace(right, wrong)).validate("s") catch error.Error(e) {
    return error.field_of(e)
  }

  "nothing"
}

test "the sample can be played" { valley().validate("s") }

test "a kit is made of items, and doesn't share a name with one" {
  expect field_at_fault(`{"water": 2`, `{"soap": 2`) == "s.world.kits.family.soap"
  expect field_at_fault(`{"water": 2`, `{"family": 2`) == "s.world.kits.family.family"
  expect field_at_fault(`{"family": {`, `{"tarp": {`) == "s.world.kits.tarp"
}

test "a road is the only one between two different depots" {
  ends = each(`["capital", "moon"]`, `["moon", "hill"]`, `["hill", "hill"]`, `["delta", "hill"]`)
  expect field_at_fault(`["capital", "hill"]`, ends) == "s.world.roads.highway.between"
}

test "budgets, stock and the script refer to what's in the world" {
  expect field_at_fault(`"capital": 100`, `"hill": 100`) == "s.budgets.hill"
  expect field_at_fault(`"depot": "hill"`, `"depot": "moon"`) == "s.stock[1].depot"
  expect field_at_fault(`"item": "tarp"`, `"item": "family"`) == "s.stock[0].item"
  expect field_at_fault(`"delta", "supply"`, `"moon", "supply"`) == "s.script[0].needs[0].depot"
  expect field_at_fault(`"supply": "family"`, `"supply": "x"`) == "s.script[2].needs[0].supply"
  expect field_at_fault(`["causeway"]`, `["ford"]`) == "s.script[2].closed_roads[0]"
}

test "an empty kit, a part of 0 and a name that won't fit in a path can't be read" {
  (right, wrong) =
    each((`{"water": 2, "tarp": 1}`, `{}`), (`"water": 2`, `"water": 0`), (`"hill"`, `"hill/top"`))

  expect json.try_decode<Scenario>(valley_json.replace(right, wrong)) is none
}
