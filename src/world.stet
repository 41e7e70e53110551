// What everyone in an exercise knows: the catalog and the map. It never changes.
import json { Json }
import ./input { check_input }
import ./kits { PartCount, Parts }
import ./ledger { Route }

const name_characters = ascii_set_where(c => c is 'a'..='z' | '0'..='9' | '-' | '_')

// The name of an item, a kit, a depot or a road.
pub type Name = Text
  where 1 <= it.size <= 32 and it.bytes.all(c => name_characters.has(c)),
    "must be 1 to 32 of a-z, 0-9, - and _"

// The most units in one opening lot, need or line of orders.
pub const max_quantity = 1_000_000_000
pub type Quantity = Int where 1 <= it <= max_quantity
pub type Price = Int where 0 <= it <= 1_000_000

// These are in months.
pub type Delay = Int where 0 <= it <= 12
pub type ShelfLife = Int where 1 <= it <= 120

// `lead_time` is how long the supplier's truck takes.
pub data Item is Json { shelf_life: ShelfLife, price: Price = 1, lead_time: Delay = 1 }

pub type Kit = Map<Name, PartCount> where 1 <= it.size <= 10, "must have 1 to 10 parts"

pub type Tier = national | regional | district

// A road runs both ways. On one of 0 months, a truck arrives in the month that it leaves.
pub data Road is Json { between: (Name, Name), months: Delay }

pub type Items = Map<Name, Item> where 1 <= it.size <= 30, "must have 1 to 30 items"
pub type Kits = Map<Name, Kit> where it.size <= 30, "must have at most 30 kits"
pub type Depots = Map<Name, Tier> where 1 <= it.size <= 30, "must have 1 to 30 depots"
pub type Roads = Map<Name, Road> where it.size <= 60, "must have at most 60 roads"

// A truck that leaves in an emergency takes `emergency_delay` months longer.
pub data World is Json {
  items: Items,
  kits: Kits = Map(),
  depots: Depots,
  roads: Roads = Map(),
  emergency_delay: Delay = 1,
}

pub fn World.check_item(self, name: Str, field: Str) {
  claim succeeds == @items.has(name)

  check_input(@items.has(name), field, "there's no such item")
}

pub fn World.check_depot(self, name: Str, field: Str) {
  check_input(@depots.has(name), field, "there's no such depot")
}

pub fn World.check_has_budget(self, depot: Str, field: Str) {
  claim succeeds == (@depots.get(depot) == :national)

  check_input(@depots.get(depot) == :national, field, "only a national depot has a budget")
}

// Fails unless every name refers to just one thing. `path` is where the world is in the request.
pub fn World.validate(self, path: Str) {
  for name, kit in @kits {
    check_input(not @items.has(name), "{path}.kits.{name}", "an item has the same name")
    for part, _ in kit { @check_item(part, "{path}.kits.{name}.{part}") }
  }

  for name, road in @roads {
    (one, other) = road.between
    field = "{path}.roads.{name}.between"
    @check_depot(one, field)
    @check_depot(other, field)
    check_input(one != other, field, "a road joins two different depots")
    is_only_road = @roads.count((_, rival) => rival.joins(one, other)) == 1
    check_input(is_only_road, field, "another road joins the same depots")
  }
}

fn Road.joins(self, one: Str, other: Str) -> Bool {
  (@between.0 == one and @between.1 == other) or (@between.0 == other and @between.1 == one)
}

pub fn Road.routes(self) -> List<Route> {
  [Route { from: @between.0, to: @between.1 }, Route { from: @between.1, to: @between.0 }]
}

pub spec fn World.has_road(self, one: Str, other: Str) -> Bool {
  any _, road in @roads {
    (road.between.0 == one and road.between.1 == other)
      or (road.between.0 == other and road.between.1 == one)
  }
}

// Returns how many months the road between two depots takes, or none if there's no such road.
pub fn World.travel_time(self, from: Str, to: Str) -> Delay? {
  claim (result is not none) == @has_road(from, to)

  for _, road in @roads {
    if road.joins(from, to) { return road.months }
  }

  none
}

// How many of `item` one unit of a supply takes.
pub spec fn World.recipe(self, supply: Str, item: Str) -> Int {
  if @items.has(supply) {
    return if item == supply { 1 } else { 0 }
  }

  if @kits.get(supply) is some(kit) and kit.get(item) is some(count) { Int(count) } else { 0 }
}

// Returns what one unit of a supply takes. A supply is an item or a kit.
pub fn World.parts_of(self, supply: Str) -> Parts? {
  claim (result is not none) == (@items.has(supply) or @kits.has(supply))
  claim if result is some(found) {
    every item: Text { (found.get(item) else 0) == @recipe(supply, item) }
  }

  if @items.has(supply) { return Map.of_pairs([(copy supply, 1)]) }
  var parts: Parts = Map()
  for item, count in try @kits.get(supply) { parts[item] = count }
  parts
}
