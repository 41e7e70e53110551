// The true state of an exercise, which no keeper sees whole.
import server/store
import ./kits { Stock }
import ./ledger { Ledger }
import ./scenario { Budget, Events, Scenario, Script }
import ./shelf { Lot, Month }
import ./world { World }

// `month` is the one that's being planned. Once the script has run out, it's one past the last.
pub type Game {
  pub readonly world: World,
  pub readonly script: Script,
  pub readonly month: Month,
  pub readonly budgets: Map<Text, Budget>,
  pub readonly stock: Stock,
}

pub Game is store.Row
pub Game is Equal

// The scenario has to have passed `validate`.
pub fn Game.new(scenario: Scenario) -> Game {
  var stock: Stock = Map.of(scenario.world.items.keys(), item => (item, Ledger()))
  for opening in scenario.stock {
    lot = Lot { quantity: opening.quantity, good_through: opening.good_through }
    stock[opening.item].add_opening_stock(opening.depot, lot)
  }

  var budgets = Map<Text, Budget>()
  for depot, _ in scenario.world.depots { budgets[depot] = scenario.budgets.get(depot) else 0 }
  Game { world: scenario.world, script: scenario.script, month: 1, budgets, stock }
}

pub fn Game.is_over(self) -> Bool { @month > @script.size }

pub fn Game.is_emergency(self) -> Bool { not @is_over() and @script[@month - 1].emergency }
