// What a facilitator writes: the world, what each depot starts with, and what each month brings.
import json { Json }
import ./budgets { Budget }
import ./input { check_input, field_in }
import ./world { Name, Quantity, ShelfLife, World }

pub data OpeningLot is Json { depot: Name, item: Name, quantity: Quantity, good_through: ShelfLife }

// `supply` is an item or a kit.
pub data Need is Json { depot: Name, supply: Name, quantity: Quantity }

pub type Needs = List<Need> where it.size <= 120, "must have at most 120 needs"
pub type Closures = List<Name> where it.size <= 60, "must have at most 60 roads"

// One month of the script. Its needs are met in the order that they're listed.
pub data Events is Json { needs: Needs = [], closed_roads: Closures = [], emergency: Bool = false }

// A change to one month of the script. A field that's none was left out, since null is refused.
pub data Revision { needs: Needs?, closed_roads: Closures?, emergency: Bool? }
pub Revision is Json { null_is_none = false }

pub const max_opening_lots = 2_000

pub type OpeningStock = List<OpeningLot>
  where it.size <= max_opening_lots, "must have at most 2,000 lots"

pub const max_months = 36
pub type Script = List<Events> where 1 <= it.size <= max_months, "must have 1 to 36 months"

pub data Scenario is Json {
  world: World,
  budgets: Map<Name, Budget> = Map(),
  stock: OpeningStock = [],
  script: Script,
}

// Fails unless the scenario can be played. The failure names a field under `path`.
pub fn Scenario.validate(self, path: Str) {
  @world.validate("{path}.world")
  for depot, _ in @budgets { @world.check_has_budget(depot, "{path}.budgets.{depot}") }

  for at, lot in @stock {
    @world.check_depot(lot.depot, "{path}.stock[{at}].depot")
    @world.check_item(lot.item, "{path}.stock[{at}].item")
  }

  for at, events in @script { events.validate(@world, "{path}.script[{at}]") }
}

// The failure names a field under `path`, which is empty if these events are the whole body.
pub fn Events.validate(self, world: World, path: Str) {
  (needs, closed_roads) = (field_in(path, "needs"), field_in(path, "closed_roads"))
  for at, need in @needs {
    world.check_depot(need.depot, "{needs}[{at}].depot")
    is_known = world.parts_of(need.supply) is not none
    check_input(is_known, "{needs}[{at}].supply", "there's no such item or kit")
  }

  for at, road in @closed_roads {
    check_input(world.roads.has(road), "{closed_roads}[{at}]", "there's no such road")
  }
}
