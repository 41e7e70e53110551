# The Stockpile Exercise

An HTTP service for a turn-based exercise. Depot keepers rotate expiring supplies through quiet months, and then face an emergency with slow trucks, seeing only their own shelves and requests. A facilitator scripts demand and road closures, and can change budgets. The debrief traces each shortage to stock that was late, out of date or sitting elsewhere.

## Run it

    stet build
    tmp/main    # serves http://127.0.0.1:8080, and saves in data/. HOST, PORT and DATA change those.

**If you open the server to a network, set `JOIN_CODE`,** and give it to those who take part. Without one anyone may join, and a single stranger can fill the server and stop everyone's orders. Guesses aren't limited, so make the code long and random, as `openssl rand -hex 16` does. Those who have already joined keep their accounts.

In another shell, Ann sets up [the example flood](examples/flood.json), and Bo keeps the north store for a month:

```sh
api=http://127.0.0.1:8080
field() { sed "s/.*\"$1\":\"\([^\"]*\)\".*/\1/"; }
ANN=$(curl -s $api/join --json '{"name":"ann","password":"a long password"}' | field token)
BO=$(curl -s $api/join --json '{"name":"bo","password":"another long one"}' | field token)
ann() { curl -s -w '\n' -H "Authorization: Bearer $ANN" "$@"; }
bo() { curl -s -w '\n' -H "Authorization: Bearer $BO" "$@"; }

flood=$api/exercises/$(ann $api/exercises --json @examples/flood.json | field id)
ann -X PUT $flood/depots/north/keeper --json '{"name":"bo"}'

bo $flood/depots/north
bo -X PUT $flood/depots/north/orders/1 --json '{
  "send": [{"to": "upland", "item": "water", "quantity": 60}],
  "request": [{"to": "capital", "item": "tarp", "quantity": 40}]}'

ann -X POST $flood/months/1/resolve    # or `ann -X PUT $flood/clock`, for a month each day
bo $flood/depots/north/reports/1
bo $flood/depots/north/requests        # north-1-1, with 40 owed
ann -X POST $flood/months/2/resolve
ann $flood/debrief                     # delta ran short of salts that were sitting elsewhere
```

## A month
Keepers give orders, and may change them until the month is resolved. Then, in this order:
1. **Trucks are loaded.** A depot can `send` items along its roads, oldest usable lots first, and a national one can `buy` from its budget. What it sends fills what it owes. Requests are then closed, and the month's new ones are opened.
2. **Trucks drive.** One that leaves in month 3 on a road of 1 month arrives in month 4. Leaving in an emergency adds `emergency_delay` months, and each month that its road is closed adds one more.
3. **Needs are met** from the depot's own shelves, in the script's order. A need is for an item or a kit. Only complete kits are issued, and what isn't met is a shortage, which doesn't carry over.
4. **Stock expires.** A lot can be used in its `good_through` month, and is then discarded, even from a truck.

While the clock runs, a month is resolved every 24 hours. If the clock finds a deadline more than an hour past, as after an outage, it resolves nothing: the saved orders stand, and the deadline is 24 hours from then. An outage that ends before the deadline, or up to an hour after it, earns no extra time, however long it lasted.

## Budgets
The facilitator can set what a national depot has left to spend, with a body such as `{"budget": 500}`. It's a whole number from 0 to 1,000,000,000,000, and it replaces the old one at once. Earlier months aren't charged again, and this month's saved orders are paid for from it when the month is resolved. The path names the current month. Any other gets 409 with `wrong_month`, or `over` once the exercise has finished.

Orders that were accepted are always carried out, so **a cut below what the depot's saved orders cost gets 409 with `committed`,** and the message gives that cost. Cut to that cost, have the orders changed first, or cut next month. If the depot has no keeper, the facilitator can appoint themselves and change them.

## Requests
Each `request` line opens a request to a neighbor when its month is resolved. Its `id` is the asker, the month and the line's position, as in `town-3-1`. It moves nothing, and never lapses. Both ends see its `from`, `to`, `item`, `month` and `quantity`, and each unit is in one of six counts, which change only when a month is resolved:

| Count | The units |
|-|-|
| `owed` | haven't been sent |
| `on_the_way` | are on a truck |
| `received` | were unloaded |
| `spoiled` | expired on the truck, and aren't owed again |
| `declined` | were still owed when the depot that was asked listed the id in `decline` |
| `withdrawn` | were still owed when the asker listed the id in `withdraw`, even if it was declined in the same month |

A shipment fills what its sender owes its receiver of that item, oldest request first, and any surplus fills nothing. Oldest means by month, then the asker's name, then position. Orders are refused if they close a request twice, or one that has nothing owed or isn't theirs to close in that way.

A depot's view has two totals by item. `owes` is what it owes others, and `awaits` is what's `owed` or `on_the_way` on its own requests.

Exercises that were saved before requests stayed open still work, but their resolved months open none. Back up before upgrading, since the earlier build can't read what this one saves.

## The debrief
For each item that a shortage lacked, the debrief blames these in turn, and names the place. Each is tried for all of the month's shortages before the next:

| Cause | The stock was |
|-|-|
| `late` | on a truck to that depot |
| `out_of_date` | discarded earlier at that depot, or on the way to it |
| `elsewhere` | on another depot's shelf, the nearest first |
| `elsewhere` | on a truck to another depot |
| `out_of_date` | discarded earlier anywhere else |
| `elsewhere` | `waiting` at another depot for a kit that it couldn't complete, the nearest first |
| `never_bought` | none of those |

The nearest depot has the quickest way to the one that was short. A way takes its roads' `months`, plus one for each depot that it passes through, whatever the closures and emergencies. Depots with no way come last, and in a tie the fullest is first.

Each gap's `asked` has an entry for each neighbor that the depot had asked for that item in an earlier month. It adds up those requests' `quantity` and six counts, as they stood when the shortage's month ended.

The totals add up each month's findings. Stock that stays late or elsewhere is counted again each month, so they can come to more than was bought. To see whether enough was bought, read `demand`, which every page has for each item in the catalog:
- `needed` is the units that the needs of all resolved months called for, met or not. A kit counts as its parts.
- `underbought` is `needed` less the item's `bought`, or 0 if that's negative.

## Routes
`POST /join` and `POST /login` take a `name` and a `password`, and return the `token` that the rest need. If the server has a `JOIN_CODE` that isn't empty, joining also takes it as `code`, and gets 403 without it. There are also `POST /logout`, `DELETE /me` and `GET /healthz`. A refusal has an `error` code and a `message`, and names the `field` at fault if there is one.

| Route | Who | What |
|-|-|-|
| `POST /exercises` | any member | Creates one from a `title` and a `scenario`. The caller is its facilitator |
| `GET /exercises` | any member | Lists the caller's. Pass a page's `next` as `?from=` |
| `GET /exercises/:id` | all who take part | The month, deadline, keepers, catalog and map |
| `DELETE /exercises/:id` | facilitator | Deletes it |
| `PUT …/depots/:depot/keeper` | facilitator | Appoints a member by `name` |
| `DELETE …/depots/:depot/keeper` | facilitator, its keeper | Frees the depot |
| `GET …/depots/:depot` | facilitator, its keeper * | Shelves, budget, last month's incoming requests, `owes`, `awaits` and this month's orders |
| `GET …/depots/:depot/requests` | facilitator, its keeper * | The requests made by or to it, oldest first and 100 to a page. Pass `next` as `?from=`. `?open=true` lists only those with something `owed` or `on_the_way` |
| `PUT …/depots/:depot/orders/:month` | its keeper | Sets `buy` (`item`, `quantity`), `send` and `request` (`to`, `item`, `quantity`), and `decline` and `withdraw` (ids) |
| `GET …/depots/:depot/reports/:month` | facilitator, its keeper * | What was delivered, issued and discarded there, and which of its roads were closed |
| `PUT …/depots/:depot/budget/:month` | facilitator | Sets the `budget` that a national depot has left |
| `PUT …/clock`, `DELETE …/clock` | facilitator | Starts or stops the clock, which resolves a month every 24 hours |
| `POST …/months/:month/resolve` | facilitator | Resolves the current month now |
| `GET …/overview` | facilitator * | Every shelf and truck, and the depots without orders |
| `GET …/script` | facilitator * | The script |
| `PUT …/script/:month` | facilitator | Replaces the `needs`, `closed_roads` and `emergency` of a month that isn't resolved |
| `GET …/debrief` | facilitator * | Totals, demand, and each shortage's causes so far. Pass `next` as `?from=` |

\* and every keeper, once the last month has been resolved.

A scenario may have 36 months of 120 needs each, 30 depots, 60 roads, 30 items, 30 kits of 10 parts, and 2,000 opening lots. A month's orders may have 60 lines of each kind, and a member may run 100 exercises. All are kept in memory, where one played at these limits takes up to about 210 MB.

## What's proved, and what's tested
The proofs trust sign-in, the store and the server library. They're about a month that does resolve: only loading its trucks is proved never to fail.

| Rule | Proved | Where the proof stops |
|-|-|-|
| Expiry | A lot that leaves a shelf, for use or for a truck, hasn't expired in the month being resolved, and no usable lot with an earlier date stays on that shelf. Units keep their dates when they're loaded, driven, unloaded and shelved. | The date that a bought or opening lot starts with is only tested, and so is that expired stock gets discarded. |
| Kits | For each need in the script, the depot's report lists exactly the catalog's parts for the kits that it says were issued, and none had expired. Assembly uses up those parts and nothing else, and a need falls short only if the depot has run out of one of them. | That earlier needs get the stock first is only tested. |
| The balance | For each item, the units bought equal those on shelves, on trucks, used and discarded. | That a purchase adds the right amount is only tested. |
| Reports | Date by date, what a depot had, less the oldest units that its orders sent, plus `delivered`, equals its needs' `lots`, plus `discarded`, plus what it has now. Nothing in `discarded` could have been used next month. | Where a truck goes and when it arrives, a delivery's `from`, closures and incoming requests are only tested. |
| Requests | A request's six counts always add up to its `quantity`, which never changes. Its `on_the_way` is just what the trucks from the asked depot to the asker carry for it, and no truck carries more for requests than its load. Its `received` grows only when those trucks are unloaded, and by just their share. Units that are put toward a list of requests fill the earliest first, and are left over only once nothing in it is owed. Closing a set of ids moves all that's owed on those requests, and nothing else. | Only tested: that each line opens its request, with the right `id` and in order; that every shipped lot is put toward its road's list; the order of loading, withdrawing, declining and opening; that the ids closed are those in the orders; the list, `owes` and `awaits`; and the debrief's `asked`. |
| Orders | The check of a month's orders passes just when they follow roads, name items, buy only for a national depot, fit the budget and the shelves, and close only requests that have something owed, once each and from the right end. No route or job can leave saved orders that wouldn't pass it, and loading the trucks for them can't fail. A month is played with just the orders that are saved. Each depot pays exactly for its own purchases, and no budget goes below 0. | That the orders a keeper sends are saved, and stay saved until then, is only tested. |
| Budgets | Only the facilitator can set a budget. The game accepts one just when the depot is national, the month is the current one and the number covers the orders that it's given, and no route can leave a budget too small for its saved orders. That depot's budget becomes the number, and nothing else in the game changes, including other depots' budgets. A refusal changes nothing. | Only tested: that the route passes on the request's depot, month and number, and saves the result; each refusal's status and code; and that the deadline and saved orders stay as they were. |
| Shortages | There's one for each need that wasn't met in full, and its `short` is the difference. For each depot and item, `missing` adds up to what those would have taken, less what the depot had left. Each gap's causes and `never_bought` add up to its `missing`. | How `missing` is split among one depot's shortages is only tested. |
| Blame | Each cause is true of the place that it names. In a month, no shelf or truck is blamed for more than it holds, counting a depot's spare and waiting units together. No more is blamed as `waiting` than that depot's unmet needs would have taken, and none for its own shortage. No unit is ever blamed twice as `out_of_date`. The debrief's sums count each outcome and finding that they're given once, under its own supply or cause. | Only tested: that the tracing is given the month's real stock, closures and waste; the order of causes, and which depot is nearest; that `never_bought` is the last resort; and that the debrief covers every month. |
| Demand | An item's `needed` counts each need in the script's resolved months once, with a kit as its parts, and `underbought` is what that exceeds `bought` by, if anything. Resolving a month or rewriting the script leaves the needs of earlier months as they were. | That every page of the debrief sends those numbers is only tested. |
| Secrecy | Until the exercise is over, reading a depot's shelves, orders, requests or reports is refused to all but its keeper and the facilitator, and reading the whole game to all but the facilitator. What a keeper reads, and the answer to their orders or to their setting a budget, including a refusal's words, don't depend on other depots' stock, budgets, orders or reports, on requests between other depots, on trucks, or on the script, apart from whether this month is an emergency and what their own requests show. Setting the budget of a depot that they don't keep changes none of those answers. | It covers the questions listed in src/secrecy.stet, and not timing. That the handlers send only those answers, and that a depot's own reports and requests give nothing else away, is only tested. An `id` does show how many lines came before it in the asker's orders, which is allowed. |
| Months | Whichever route or job changes it, a game has one report for each month that it has played. Resolving a month saves that month's own report. The clock never resolves a month whose deadline is more than an hour past. | That the clock does resolve the others, and the deadline that it then sets, are only tested. |
| Joining | `POST /join` signs someone up only after checking the code, and nothing else signs up or adds a member by name and password. The check passes just when the server has no code, or the request's `code` is exactly that one. | Only tested: that the code comes from `JOIN_CODE`, that every refusal is the same 403, and that the code is in no reply or log. |

Checked on every change, before it's saved: only a depot's keeper gives its orders, only the facilitator or their clock changes a game, months are reported in order and never rewritten, and no change is to more than one exercise. Saved orders are also checked again when their month is resolved.

The tests:
- A model that follows every unit plays drawn exercises, with any lead times, delays, shelf lives, prices, kits and roads among four depots. Budgets are set before and after orders are given. It checks which orders and budgets are refused, every shelf, truck, budget, report and request, each gap's `asked`, each finding's place and cause, the order in which shelves and waiting parts are blamed, and the demand.
- A drawn exercise is played twice on the server, for four months, with different secrets, including changes to other depots' budgets. One keeper reads their exercise and gives orders, and has to get the same replies both times.
- Others cover the daily clock and its outages; data saved before there was `demand`, and before requests stayed open; closings, cuts and purchases that race the month's end; crashes and disk faults while a budget is set; races, crashes and disk faults while a month is resolved; crashes and disk faults while an account is deleted; and the largest exercise, on the built server.
