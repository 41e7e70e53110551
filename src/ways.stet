// How far apart depots are, in a quiet month with every road open.
import graph
import ./world { World }

// The months that the quickest way takes, by the depot at its end and then by the one at its start.
// Depots that no way joins are left out.
pub type Ways = Map<Text, Map<Text, Int>>

pub fn quickest(world: World) -> Ways {
  depots = world.depots.keys()
  roads = world.roads.values()
  numbers = Map.of(List.filled_by(depots.size, at => at), at => (depots[at], at))
  ends = roads.map(road => (numbers[road.between.0], numbers[road.between.1]))
  network = graph.Network.undirected(depots.size, ends) else panic("a road joins known depots")

  // Stock can't be passed on in the month that it arrives, so each road but the last costs a month
  // more than it takes.
  costs = roads.map(road => u32(road.months + 1))
  var ways: Ways = Map()
  for end, to in depots {
    paths = network.shortest_paths([end], costs)
    var months = Map<Text, Int>()
    for start, from in depots {
      if start != end and paths.cost(start) is some(cost) { months[from] = cost - 1 }
    }

    ways[to] = months
  }

  ways
}
