# The Stockpile Exercise

An HTTP service for a turn-based exercise. Depot keepers rotate expiring supplies through quiet months, and then face an emergency with slow trucks, seeing only their own shelves and incoming requests. A facilitator scripts demand and road closures. The debrief traces each shortage to stock that was late, out of date or sitting elsewhere.

## Run it

    stet build
    tmp/main    # serves http://127.0.0.1:8080, and saves in data/. HOST, PORT and DATA change those.

In another shell, Ann sets up [the example flood](examples/flood.json), and Bo keeps the north store for a month:

```sh
api=http://127.0.0.1:8080
field() { sed "s/.*\"$1\":\"\([^\"]*\)\".*/\1/"; }
ANN=$(curl -s $api/join --json '{"name":"ann","password":"a long password"}' | field token)
BO=$(curl -s $api/join --json '{"name":"bo","password":"another long one"}' | field token)
ann() { curl -s -w '\n' -H "Authorization: Bearer $ANN" "$@"; }
bo() { curl -s -w '\n' -H "Authorization: Bearer $BO" "$@"; }

flood=$api/exercises/$(ann $api/exercises --json @examples/flood.json | field id)
ann -X PUT $flood/depots/north/keeper --json '{"name":"bo"}'

bo $flood/depots/north
bo -X PUT $flood/depots/north/orders/1 --json '{
  "send": [{"to": "upland", "item": "water", "quantity": 60}],
  "request": [{"to": "capital", "item": "tarp", "quantity": 40}]}'

ann -X POST $flood/months/1/resolve    # or `ann -X PUT $flood/clock`, for a month each day
bo $flood/depots/north/reports/1
ann -X POST $flood/months/2/resolve
ann $flood/debrief                     # delta ran short of salts that were sitting elsewhere
```

## A month
Keepers give orders, and may change them until the month is resolved. Then, in this order:
1. **Trucks are loaded.** A depot can `send` items along its roads, oldest usable lots first, and a national one can `buy` from its budget. A `request` reaches a neighbor's keeper next month, and moves nothing.
2. **Trucks drive.** One that leaves in month 3 on a road of 1 month arrives in month 4. Leaving in an emergency adds `emergency_delay` months, and each month that its road is closed adds one more.
3. **Needs are met** from the depot's own shelves, in the script's order. A need is for an item or a kit. Only complete kits are issued, and what isn't met is a shortage, which doesn't carry over.
4. **Stock expires.** A lot can be used in its `good_through` month, and is then discarded, even from a truck.

For each item that a shortage lacked, the debrief blames these in turn, and names the place:

| Cause | The stock was |
|-|-|
| `late` | on a truck to that depot |
| `out_of_date` | discarded earlier at that depot, or on the way to it |
| `elsewhere` | on another depot's shelf, or on a truck to another |
| `out_of_date` | discarded earlier anywhere else |
| `never_bought` | nowhere: there wasn't enough |

## Routes
`POST /join` and `POST /login` take a `name` and a `password`, and return the `token` that the rest need. There are also `POST /logout`, `DELETE /me` and `GET /healthz`. A refusal has an `error` code and a `message`, and names the `field` at fault if there is one.

| Route | Who | What |
|-|-|-|
| `POST /exercises` | any member | Creates one from a `title` and a `scenario`. The caller is its facilitator |
| `GET /exercises` | any member | Lists the caller's. Pass a page's `next` as `?from=` |
| `GET /exercises/:id` | all who take part | The month, deadline, keepers, catalog and map |
| `DELETE /exercises/:id` | facilitator | Deletes it |
| `PUT …/depots/:depot/keeper` | facilitator | Appoints a member by `name` |
| `DELETE …/depots/:depot/keeper` | facilitator, its keeper | Frees the depot |
| `GET …/depots/:depot` | facilitator, its keeper * | Shelves, budget, incoming requests and this month's orders |
| `PUT …/depots/:depot/orders/:month` | its keeper | Sets `buy` (`item`, `quantity`), and `send` and `request` (`to`, `item`, `quantity`) |
| `GET …/depots/:depot/reports/:month` | facilitator, its keeper * | What was delivered, issued and discarded there, and which of its roads were closed |
| `PUT …/clock`, `DELETE …/clock` | facilitator | Starts or stops the clock, which resolves a month every 24 hours |
| `POST …/months/:month/resolve` | facilitator | Resolves the current month now |
| `GET …/overview` | facilitator * | Every shelf and truck, and the depots without orders |
| `GET …/script` | facilitator * | The script |
| `PUT …/script/:month` | facilitator | Replaces the `needs`, `closed_roads` and `emergency` of a month that isn't resolved |
| `GET …/debrief` | facilitator * | Totals, and each shortage's causes so far. Pass `next` as `?from=` |

\* and every keeper, once the last month has been resolved.

A scenario may have 36 months of 120 needs each, 30 depots, 60 roads, 30 items, 30 kits of 10 parts, and 2,000 opening lots. A month's orders may have 60 lines of each kind, and a member may run 100 exercises.

## What's proved, and what's tested
Proved:
- A lot that leaves a shelf, for use or for a truck, hasn't expired in the month being resolved, and no usable lot with an earlier date stays on that shelf.
- Assembling kits uses up every part of each kit that counts and nothing else, and stops short only when a part runs out. Looking up a kit's parts and reporting the count are only tested.
- For each item, the units bought equal those on shelves, on trucks, used and discarded. That a keeper's orders buy and move the right amounts is only tested.
- For each item that a shortage lacked, its causes and `never_bought` add up to what was missing. Working out what was missing, and which stock to blame, is only tested.
- Until the exercise is over, reading a depot's shelves, orders or reports is refused to all but its keeper and the facilitator, and reading the whole game to all but the facilitator. This trusts sign-in and the store. That what a keeper is then sent gives away nothing of other depots, or of the script, is only tested.

Checked on every change, before it's saved: only a depot's keeper gives its orders, only the facilitator or their clock changes a game, and months are reported in order and never rewritten.

Only tested: travel times, closures, expiry dates, budgets and the debrief's causes, against a model that follows every unit; requests and the debrief's totals; the daily clock; races, crashes and disk faults while a month is resolved; and the largest exercise, on the built server.
