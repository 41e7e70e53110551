// The requests for one item, and what has become of each unit that was asked for.
import json { Json }
import server/store
import ./ledger { Route }
import ./shelf { Month }

// The units of one request, or of several together.
pub type Tally {
  pub readonly quantity: Size = 0,
  pub readonly owed: Size = 0,
  pub readonly on_the_way: Size = 0,
  pub readonly received: Size = 0,
  pub readonly spoiled: Size = 0,
  pub readonly declined: Size = 0,
  pub readonly withdrawn: Size = 0,
}
  // Every unit that was asked for is in exactly one of the six counts.
  claim @quantity == @owed + @on_the_way + @received + @spoiled + @declined + @withdrawn

pub Tally is Json
pub Tally is store.Row
pub Tally is Equal

pub fn Tally.new(quantity: Size) -> Tally { Tally { quantity, owed: quantity } }

pub fn Tally.awaited(self) -> Int { @owed + @on_the_way }

// `line` is its position in the asker's orders, from 1.
pub data Request { id: Text, month: Month, line: Int, tally: Tally }

// A name may have digits and dashes, but the last two numbers say where it ends.
pub fn id_of(asker: Str, month: Month, line: Int) -> Text { "{asker}-{month}-{line}" }

pub fn Request.new(asker: Str, month: Month, line: Int, quantity: Size) -> Request {
  Request { id: id_of(asker, month, line), month, line, tally: Tally(quantity) }
}

// They're kept by the route that would fill them, which leads to the asker. Each list is oldest
// first, and is only ever added to.
pub type Requests = Map<Route, List<Request>>
