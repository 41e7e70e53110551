// Compares what an exercise has called for so far with what was bought.
import json { Json }
import ./game { Game }
import ./scenario { Events, Need }
import ./world { World }

pub data Demand is Json { needed: Int, underbought: Int }

spec fn called_for(needs: [Need], world: World, item: Str) -> Int {
  needs.sum(need => need.quantity * world.recipe(need.supply, item))
}

// Returns each item's demand in the months that have been resolved, whose script can't change.
pub fn by_item(game: Game) -> Map<Text, Demand> {
  // Every need of every resolved month counts once, and a kit counts as its parts.
  claim every item, _ in game.world.items {
    result.get(item) is some(demand)
      and demand.needed
        == game.script[..game.month - 1].sum(it => called_for(it.needs, game.world, item))
      and demand.underbought == max(demand.needed - game.stock[item].bought, 0)
  }

  var totals = Map<Text, Int>()
  resolved = game.script[..game.month - 1]
  for at, events in resolved {
    invariant every item: Text {
      (totals.get(item) else 0) == resolved[..at].sum(it => called_for(it.needs, game.world, item))
    }

    add_needs(edit totals, events.needs, game.world)
  }

  var demand = Map<Text, Demand>()
  for item, _ in game.world.items {
    needed = totals.get(item) else 0
    demand[item] = Demand { needed, underbought: max(needed - game.stock[item].bought, 0) }
  }

  demand
}

fn add_needs(edit totals: Map<Text, Int>, needs: [Need], world: World) {
  claim every item: Text {
    (totals.get(item) else 0) == ((old totals).get(item) else 0) + called_for(needs, world, item)
  }

  for at, need in needs {
    invariant every item: Text {
      (totals.get(item) else 0)
        == ((old totals).get(item) else 0) + called_for(needs[..at], world, item)
    }

    parts = world.parts_of(need.supply) else panic("a checked script needs only known supplies")
    spec before = totals
    for item, count in parts {
      invariant every name: Text {
        (totals.get(name) else 0)
          == (before.get(name) else 0)
            + if _rest.has(name) { 0 } else { need.quantity * (parts.get(name) else 0) }
      }

      totals.get_or_insert(item, 0) += need.quantity * count
    }
  }
}
