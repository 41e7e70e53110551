// Draws scenarios, orders and members at random. Names and quantities are few, so they often meet.
import random { Rng }
import ./budgets { Budget }
import ./orders { RequestLine, Orders, Purchase, Shipment }
import ./scenario { Events, Need, OpeningLot, Scenario }
import ./world { Delay, Item, Kit, Name, Road, Tier, World }

const item_names: List<Name> = ["water", "tarp", "salts"]
const kit_names: List<Name> = ["family", "clinic"]
const depot_names: List<Name> = ["capital", "hill", "delta", "coast"]

fn one_of<T: Copy>(edit rng: Rng, choices: [T]) -> T {
  rng.choice(choices) else panic("there's something to choose from")
}

// Most are short, so that trucks arrive before the script runs out.
fn delay(edit rng: Rng) -> Delay {
  if rng.chance(0.1) { rng.below(13) } else { rng.below(4) }
}

fn few(edit rng: Rng) -> Int { 1 + rng.below(6) }

fn kit(edit rng: Rng) -> Kit {
  parts = rng.sample(item_names, 1 + rng.below(item_names.size))
  Map.of(parts, part => (part, 1 + rng.below(3)))
}

pub fn any_world(edit rng: Rng) -> World {
  var roads = Map<Name, Road>()
  for at, one in depot_names {
    for other in depot_names[..at] {
      between = if rng.chance(0.5) { (one, other) } else { (other, one) }
      if rng.chance(0.7) {
        roads["{one}-{other}"] = Road { between, months: delay(edit rng) }
      }
    }
  }

  World {
    items: Map.of(
      item_names,
      name => (
        name,
        Item { shelf_life: few(edit rng), price: rng.below(4), lead_time: delay(edit rng) },
      ),
    ),
    kits: Map.of(kit_names, name => (name, kit(edit rng))),
    depots: Map.of(depot_names, name => (name, one_of(edit rng, Tier.all))),
    roads,
    emergency_delay: delay(edit rng),
  }
}

pub fn any_events(edit rng: Rng, world: World) -> Events {
  Events {
    needs: List.filled_by(rng.below(6), _ => Need {
      depot: one_of(edit rng, world.depots.keys()),
      supply: one_of(edit rng, world.items.keys() + world.kits.keys()),
      quantity: few(edit rng),
    }),
    closed_roads: world.roads.keys().filter(_ => rng.chance(0.25)),
    emergency: rng.chance(0.3),
  }
}

pub fn any_scenario(edit rng: Rng, world: World) -> Scenario {
  national = world.depots.keys().filter(depot => world.depots[depot] is :national)
  Scenario {
    world,
    budgets: Map.of(national, depot => (depot, rng.below(120))),
    stock: List.filled_by(rng.below(50), _ => OpeningLot {
      depot: one_of(edit rng, world.depots.keys()),
      item: one_of(edit rng, world.items.keys()),
      quantity: few(edit rng),
      good_through: 1 + rng.below(10),
    }),
    script: List.filled_by(1 + rng.below(12), _ => any_events(edit rng, world)),
  }
}

// Half are close to what a month's orders cost.
pub fn any_budget(edit rng: Rng) -> Budget {
  rng.below(if rng.chance(0.5) { 12 } else { 120 })
}

// These may well be refused, and now and then they name a kit in place of an item.
pub fn any_orders(edit rng: Rng, world: World, month: Int) -> Orders {
  depots = world.depots.keys()
  Orders {
    buy: List.filled_by(rng.below(3), _ => Purchase {
      item: mostly_item(edit rng, world),
      quantity: few(edit rng),
    }),
    send: List.filled_by(rng.below(4), _ => Shipment {
      to: one_of(edit rng, depots),
      item: mostly_item(edit rng, world),
      quantity: few(edit rng),
    }),
    request: List.filled_by(rng.below(5), _ => RequestLine {
      to: one_of(edit rng, depots),
      item: mostly_item(edit rng, world),
      quantity: few(edit rng),
    }),
    decline: any_ids(edit rng, world, month),
    withdraw: any_ids(edit rng, world, month),
  }
}

// Many of these were never opened, and now and then one is repeated.
fn any_ids(edit rng: Rng, world: World, month: Int) -> List<Text> {
  ids = List.filled_by(rng.below(4), _ => {
    "{one_of(edit rng, world.depots.keys())}-{max(month - rng.below(4), 1)}-{1 + rng.below(3)}"
  })

  if rng.chance(0.1) { ids + ids } else { ids }
}

fn mostly_item(edit rng: Rng, world: World) -> Name {
  one_of(edit rng, if rng.chance(0.05) { world.kits.keys() } else { world.items.keys() })
}

// Some of these can't be joined with, and some differ only in case or look alike.
pub fn any_member_name(edit rng: Rng) -> Text {
  letters: List<Text> = ["bo", "Bo", "b\u{43e}", "\u{e9}", "e\u{301}", "北", "7"]
  marks: List<Text> = ["@", "@example.org", " ", ".", "+", "%40", "/", "\""]
  List
    .filled_by(1 + rng.below(4), _ => {
      one_of(edit rng, if rng.chance(0.6) { letters } else { marks })
    })
    .join("")
}
