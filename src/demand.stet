// Compares what an exercise has called for so far with what was bought.
import json { Json }
import ./game { Game }
import ./scenario { Events, Need }
import ./world { World }

pub data Demand is Json { needed: Int, underbought: Int }

spec fn called_for(needs: [Need], world: World, item: Str) -> Int {
  needs.sum(need => need.quantity * world.recipe(need.supply, item))
}

// Returns each item's demand in the months that have been resolved, whose script can't change.
pub fn by_item(game: Game) -> Map<Text, Demand> {
  // Every need of every resolved month counts once, and a kit counts as its parts.
  claim every item, _ in game.world.items {
    result.get(item) is some(demand)
      and demand.needed
        == game.script[..game.month - 1].sum(it => called_for(it.needs, game.world, item))
      and demand.underbought == max(demand.needed - game.stock[item].bought, 0)
  }

  var totals = Map<Text, Int>()
  for events in game.script[..game.month - 1] { add_needs(edit totals, events.needs, game.world) }

  var demand = Map<Text, Demand>()
  for item, _ in game.world.items {
    needed = totals.get(item) else 0
    demand[item] = Demand { needed, underbought: max(needed - game.stock[item].bought, 0) }
  }

  demand
}

fn add_needs(edit totals: Map<Text, Int>, needs: [Need], world: World) {
  claim every item: Text {
    (totals.get(item) else 0) == ((old totals).get(item) else 0) + called_for(needs, world, item)
  }

  for need in needs {
    parts = world.parts_of(need.supply) else panic("a checked script needs only known supplies")
    for item, count in parts { totals.get_or_insert(item, 0) += need.quantity * count }
  }
}
