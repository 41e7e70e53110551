import ./samples { crossroads, valley }
import ./world { Road }

test "a way takes its roads' months, and one for each depot that it passes through" {
  expect quickest(crossroads().world)["town"]
    == Map.of_pairs([("hub", 0), ("hill", 1), ("port", 1), ("ridge", 2)])
  expect quickest(crossroads().world)["island"].is_empty()
}

test "a way round is taken if it's quicker than the direct road" {
  var world = valley().world
  months = each(1, 2, 3)
  world.roads["track"] = Road { between: ("delta", "capital"), months }
  ways = quickest(world)
  expect ways["delta"]["capital"] == min(months, 2) and ways["capital"]["delta"] == min(months, 2)
}
