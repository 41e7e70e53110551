import error
import ./samples { valley }

// Returns the field that's blamed if `depot` gives these orders in the sample's first month.
fn field_at_fault(depot: Str, orders: Str) -> Text {
  json.decode<Orders>(orders).validate(Game(valley()), depot) catch error.Error(e) {
    return error.field_of(e)
  }

  "nothing"
}

fn buying(water: Int, tarps: Int) -> Text {
  json.encode(Orders {
    buy: [Purchase { item: "water", quantity: water }, Purchase { item: "tarp", quantity: tarps }],
  })
}

fn sending_water(to_delta: Int, to_capital: Int) -> Text {
  json.encode(Orders {
    send: [
      Shipment { to: "delta", item: "water", quantity: to_delta },
      Shipment { to: "capital", item: "water", quantity: to_capital },
    ],
  })
}

test "only a national depot buys, and all of its lines together stay within its budget" {
  expect field_at_fault("capital", buying(50, 10)) == "nothing"
  expect field_at_fault("capital", buying(51, 10)) == "buy"
  expect field_at_fault("capital", `{"buy":[{"item":"family","quantity":1}]}`) == "buy[0].item"

  var free = valley()
  free.world.items["water"].price = 0
  orders = Orders { buy: [Purchase { item: "water", quantity: 1 }] }
  expect orders.validate(Game(free), "hill") fails error.Error { status: 400, .. }
}

test "the same stock can't be sent twice" {
  expect field_at_fault("hill", sending_water(6, 4)) == "nothing"
  expect field_at_fault("hill", sending_water(6, 5)) == "send[1].quantity"
}

test "shipments and requests are for items, and follow a road" {
  kind = each("send", "request")
  for (to, item, field) in [
    ("hill", "tarp", "nothing"),
    ("delta", "tarp", "{kind}[0].to"),
    ("capital", "tarp", "{kind}[0].to"),
    ("moon", "tarp", "{kind}[0].to"),
    ("hill", "family", "{kind}[0].item"),
  ] {
    orders = "\{\"{kind}\":[\{\"to\":\"{to}\",\"item\":\"{item}\",\"quantity\":1}]}"
    expect field_at_fault("capital", orders) == field
  }
}
