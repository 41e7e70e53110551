# The Stockpile Exercise

An HTTP service for a turn-based exercise. Depot keepers rotate expiring supplies through quiet months, and then face an emergency with slow trucks, seeing only their own shelves and requests. A facilitator scripts demand and road closures, and can change budgets. The debrief traces each shortage to stock that was late, out of date or sitting elsewhere.

## Run it

    stet build
    tmp/main    # serves http://127.0.0.1:8080, and saves in data/. HOST, PORT and DATA change those.

**If you open the server to a network, set `JOIN_CODE`,** and give it to those who take part. Without one anyone may join, and a single stranger can fill the server and stop everyone's orders. Guesses aren't limited, so make the code long and random, as `openssl rand -hex 16` does. Those who have already joined keep their accounts.

**Members are trusted.** Anyone who has the join code can still fill the server, since they can make any number of accounts. And a facilitator who deletes their account deletes their exercises, with everyone's debrief.

In another shell, Ann sets up [the example flood](examples/flood.json), and Bo keeps the north store for a month:

```sh
api=http://127.0.0.1:8080
field() { sed "s/.*\"$1\":\"\([^\"]*\)\".*/\1/"; }
ANN=$(curl -s $api/join --json '{"name":"ann","password":"a long password"}' | field token)
BO=$(curl -s $api/join --json '{"name":"bo","password":"another long one"}' | field token)
ann() { curl -s -w '\n' -H "Authorization: Bearer $ANN" "$@"; }
bo() { curl -s -w '\n' -H "Authorization: Bearer $BO" "$@"; }

flood=$api/exercises/$(ann $api/exercises --json @examples/flood.json | field id)
ann -X PUT $flood/depots/north/keeper --json '{"name":"bo"}'

bo $flood/depots/north
bo -X PUT $flood/depots/north/orders/1 --json '{
  "send": [{"to": "upland", "item": "water", "quantity": 60}],
  "request": [{"to": "capital", "item": "tarp", "quantity": 40}]}'

ann -X POST $flood/months/1/resolve    # or `ann -X PUT $flood/clock`, for a month each day
bo $flood/depots/north/reports/1
bo $flood/depots/north/requests        # north-1-1, with 40 owed
ann -X POST $flood/months/2/resolve
ann $flood/debrief                     # delta ran short of salts that were sitting elsewhere
```

## Backups
After a crash, **data that's been cut short, as by a failing disk, still opens, with its last months missing.** At most a `journal:` line in the log says that bytes were removed. So after a crash, check each exercise's month, and restore a backup if you need to.

To take one, stop the server with Ctrl-C or SIGTERM, and wait for it to exit. Then copy the whole data folder to a new name, and start the server again:

    cp -Rp data backup-2027-01-07
    DATA_THERE=1 tmp/main    # With DATA_THERE, it refuses to start if the data is missing.

Keep the copy on another machine, and keep it private, since it holds every exercise's secrets and the members' password hashes. To restore it, stop the server, and set the old folder aside under a new name:

    mv data data.damaged
    cp -Rp backup-2027-01-07 data
    DATA_THERE=1 tmp/main

Each time, start it with your usual settings too, such as `JOIN_CODE`. A restore undoes all that happened after the backup, so deleted accounts come back, and so do sessions that were logged out. A clock that was running goes on as after an outage.

## A month
Keepers give orders, and may change them until the month is resolved. Then, in this order:
1. **Trucks are loaded.** A depot can `send` items along its roads, oldest usable lots first, and a national one can `buy` from its budget. What it sends fills what it owes. Requests are then closed, and the month's new ones are opened.
2. **Trucks drive.** One that leaves in month 3 on a road of 1 month arrives in month 4. Leaving in an emergency adds `emergency_delay` months, and each month that its road is closed adds one more.
3. **Needs are met** from the depot's own shelves, in the script's order. A need is for an item or a kit. Only complete kits are issued, and what isn't met is a shortage, which doesn't carry over.
4. **Stock expires.** A lot can be used in its `good_through` month, and is then discarded, even from a truck.

While the clock runs, a month is resolved every 24 hours. If the clock finds a deadline more than an hour past, as after an outage, it resolves nothing: the saved orders stand, and the deadline is 24 hours from then. An outage that ends before the deadline, or up to an hour after it, earns no extra time, however long it lasted.

## Budgets
The facilitator can set what a national depot has left to spend, with a body such as `{"budget": 500}`. It's a whole number from 0 to 1,000,000,000,000, and it replaces the old one at once. Earlier months aren't charged again, and this month's saved orders are paid for from it when the month is resolved. The path names the current month. Any other gets 409 with `wrong_month`, or `over` once the exercise has finished.

Orders that were accepted are always carried out, so **a cut below what the depot's saved orders cost gets 409 with `committed`,** and the message gives that cost. Cut to that cost, have the orders changed first, or cut next month. If the depot has no keeper, the facilitator can appoint themselves and change them.

## Requests
Each `request` line opens a request to a neighbor when its month is resolved. Its `id` is the asker, the month and the line's position, as in `town-3-1`. It moves nothing, and never lapses. Both ends see its `from`, `to`, `item`, `month` and `quantity`, and each unit is in one of six counts, which change only when a month is resolved:

| Count | The units |
|-|-|
| `owed` | haven't been sent |
| `on_the_way` | are on a truck |
| `received` | were unloaded |
| `spoiled` | expired on the truck, and aren't owed again |
| `declined` | were still owed when the depot that was asked listed the id in `decline` |
| `withdrawn` | were still owed when the asker listed the id in `withdraw`, even if it was declined in the same month |

A shipment fills what its sender owes its receiver of that item, oldest request first, and any surplus fills nothing. Oldest means by month, then the asker's name, then position. Orders are refused if they close a request twice, or one that has nothing owed or isn't theirs to close in that way.

A depot's view has two totals by item. `owes` is what it owes others, and `awaits` is what's `owed` or `on_the_way` on its own requests.

Exercises that were saved before requests stayed open still work, but their resolved months open none. [Back up](#backups) before upgrading, since the earlier build can't read what this one saves.

## The debrief
For each item that a shortage lacked, the debrief blames these in turn, and names the place. Each is tried for all of the month's shortages before the next:

| Cause | The stock was |
|-|-|
| `late` | on a truck to that depot |
| `out_of_date` | discarded earlier at that depot, or on the way to it |
| `elsewhere` | on another depot's shelf, the nearest first |
| `elsewhere` | on a truck to another depot |
| `out_of_date` | discarded earlier anywhere else |
| `elsewhere` | `waiting` at another depot for a kit that it couldn't complete, the nearest first |
| `never_bought` | none of those |

The nearest depot has the quickest way to the one that was short. A way takes its roads' `months`, plus one for each depot that it passes through, whatever the closures and emergencies. Depots with no way come last, and in a tie the fullest is first.

Each gap's `asked` has an entry for each neighbor that the depot had asked for that item in an earlier month. It adds up those requests' `quantity` and six counts, as they stood when the shortage's month ended.

The totals add up each month's findings. Stock that stays late or elsewhere is counted again each month, so they can come to more than was bought. To see whether enough was bought, read `demand`, which every page has for each item in the catalog:
- `needed` is the units that the needs of all resolved months called for, met or not. A kit counts as its parts.
- `underbought` is `needed` less the item's `bought`, or 0 if that's negative.

## Routes
`POST /join` and `POST /login` take a `name` and a `password`, and return the `token` that the rest need. If the server has a `JOIN_CODE` that isn't empty, joining also takes it as `code`, and gets 403 without it. There are also `POST /logout`, `DELETE /me` and `GET /healthz`. A refusal has an `error` code and a `message`, and names the `field` at fault if there is one.

**A name is only a label.** It may be an email address, but nobody checks that an address belongs to whoever typed it, or that two names don't look alike. So ask people what name they joined with before you appoint them.

| Route | Who | What |
|-|-|-|
| `POST /exercises` | any member | Creates one from a `title` and a `scenario`. The caller is its facilitator |
| `GET /exercises` | any member | Lists the caller's. Pass a page's `next` as `?from=` |
| `GET /exercises/:id` | all who take part | The month, deadline, keepers, catalog and map |
| `DELETE /exercises/:id` | facilitator | Deletes it |
| `PUT …/depots/:depot/keeper` | facilitator | Appoints any member by the `name` that they joined with, ignoring case |
| `DELETE …/depots/:depot/keeper` | facilitator, its keeper | Frees the depot |
| `GET …/depots/:depot` | facilitator, its keeper * | Shelves, budget, last month's incoming requests, `owes`, `awaits` and this month's orders |
| `GET …/depots/:depot/requests` | facilitator, its keeper * | The requests made by or to it, oldest first and 100 to a page. Pass `next` as `?from=`. `?open=true` lists only those with something `owed` or `on_the_way` |
| `PUT …/depots/:depot/orders/:month` | its keeper | Sets `buy` (`item`, `quantity`), `send` and `request` (`to`, `item`, `quantity`), and `decline` and `withdraw` (ids) |
| `GET …/depots/:depot/reports/:month` | facilitator, its keeper * | What was delivered, issued and discarded there, and which of its roads were closed |
| `PUT …/depots/:depot/budget/:month` | facilitator | Sets the `budget` that a national depot has left |
| `PUT …/clock`, `DELETE …/clock` | facilitator | Starts or stops the clock, which resolves a month every 24 hours |
| `POST …/months/:month/resolve` | facilitator | Resolves the current month now |
| `GET …/overview` | facilitator * | Every shelf and truck, and the depots without orders |
| `GET …/script` | facilitator * | The script |
| `PUT …/script/:month` | facilitator | Changes the `needs`, `closed_roads` or `emergency` of a month that isn't resolved. One that's left out stays as it was. One that's sent replaces the old one whole, so `[]` or `false` clears it, and `null` is refused |
| `GET …/debrief` | facilitator * | Totals, demand, and each shortage's causes so far. Pass `next` as `?from=` |

\* and every keeper, once the last month has been resolved.

A change to an exercise gets 400 if its body has a field that the route doesn't know, and nothing changes. Starting and stopping the clock, resolving a month, freeing a depot and deleting an exercise take no body, or `{}`, and refuse any other. There are no dry runs, and **a change's query string is ignored,** so `DELETE /exercises/:id?dry_run=true` does delete the exercise.

`DELETE /me` refuses any field but `password`. **Within ten minutes of logging in, it checks no password, even one that's sent.** After that it needs the right one.

A scenario may have 36 months of 120 needs each, 30 depots, 60 roads, 30 items, 30 kits of 10 parts, and 2,000 opening lots. A month's orders may have 60 lines of each kind, and a member may run 100 exercises. All are kept in memory, where one played at these limits takes up to about 210 MB.

## What's proved, and what's tested
These limits apply to every rule below:
- The proofs trust sign-in, the store and the server library.
- They say what's true once a month has resolved. That resolving never fails is only tested, apart from loading the trucks.
- Unless a row says otherwise, it's only tested that a route accepts what it should, passes on what they sent, saves the result and replies with it. The same goes for each refusal's status and code.

| Rule | Proved | Only tested |
|-|-|-|
| Expiry | Expired stock is never issued or shipped, and the oldest usable lots leave a shelf first. Units keep their dates wherever they go. | That a bought or opening lot starts with the right date, and that expired stock gets discarded. |
| Kits | A kit that's reported as issued used up just the catalog's parts for it, and none had expired. A need falls short only if, after the month's needs, the depot has too little of some part for one more. | That earlier needs get the stock first. |
| The balance | For each item, the units bought equal those on shelves, on trucks, used and discarded. | That purchases and opening lots add the right amounts, at the right depots. |
| Reports | A depot's report explains its shelves, for each expiry date: what it had, plus `delivered`, less what it sent, issued and `discarded`, is what it has now. Nothing in `discarded` could have been used next month. | Where a truck goes and when it arrives, a delivery's `from`, closures and incoming requests. |
| Requests | A request's six counts add up to its `quantity`, which never changes. What's `on_the_way` is on trucks between those two depots, what's `received` was unloaded from them, and no unit fills two requests. When units fill requests, the first that was opened is filled first. Closing a request moves all that it's owed, and nothing else. | That orders open and close the requests that they name, with the right ids and in the right order. That every shipment fills what's owed, and does so before closings. The list of requests, `owes`, `awaits` and the debrief's `asked`. |
| Orders | Orders pass the check just when they follow roads, name known items, buy only for a national depot, and fit the budget and the shelves. Each request that they close has to be theirs to close, have something owed and be listed once. Saved orders always pass that check, and a month is played with just the saved orders. Each depot pays exactly for its own purchases, and no budget goes below 0. | That a keeper's orders stay saved until the month is resolved. |
| Budgets | Only the facilitator can set a budget, and only for a national depot in the current month. A budget is never too small for its depot's saved orders. Setting one changes no other budget and no stock, and a refusal changes nothing. | That the deadline and the saved orders stay as they were. |
| Shortages | There's one for each need that wasn't met in full, and its `short` is the difference. For each depot and item, `missing` adds up to what those shortages would have taken, less what the depot had left. Each gap's causes and `never_bought` add up to its `missing`. | How `missing` is split among one depot's shortages. |
| Blame | Each cause suits its place, so `late` always names a truck to that depot. In a month, no shelf, truck or discarded lot is blamed for more than it holds. Parts are blamed as `waiting` only if their depot's unmet needs would have taken them, and never for its own shortage. The debrief's totals put each need and finding under its own supply or cause. | That blame starts from the month's real trucks, closures and waste. That a unit blamed as `out_of_date` isn't blamed again in a later month. The order of causes, which depot is nearest, and that `never_bought` is the last resort. That the debrief covers every month and depot, once. |
| Demand | An item's `needed` counts each need of the resolved months once, with a kit as its parts. `underbought` is what that exceeds `bought` by, if anything. Resolving a month or rewriting the script never changes an earlier month's needs. | |
| Rewrites | Rewriting a month replaces the fields that were sent, and keeps the others. It changes no other month and nothing else in the game, and a refusal changes nothing. | That a field that's left out is told from one that's empty or `null`, and which rewrites are refused. |
| Secrecy | Until the exercise is over, only a depot's keeper and the facilitator can read its shelves, orders, requests or reports, and only the facilitator can read the whole game. A keeper's answers, even refusals, show nothing of the game but the map, the catalog, the month, whether it's an emergency, and their own depots' shelves, budgets, orders, requests and reports. So setting another depot's budget changes none of those answers. | That resolving a month puts no secret into a depot's own shelves, reports or requests. They do show its deliveries, past needs and closed roads, and an `id` shows how many lines came before it in the asker's orders. The proof covers the questions in src/secrecy.stet. Timing is neither proved nor tested. |
| Months | A game has one report for each month that it has played, and resolving a month saves that month's own. The clock never resolves a month whose deadline is more than an hour past. | That the clock does resolve the others, and the deadline that it then sets. |
| Joining | `POST /join` is the only way to sign up by name and password, and it checks the code first. The check passes just when the server has no code, or the request's `code` is exactly that one. | That the code comes from `JOIN_CODE`, and is in no reply or log. |

Checked on every change, before it's saved: only a depot's keeper gives its orders, only the facilitator or their clock changes a game, months are reported in order and never rewritten, and no change is to more than one exercise. Saved orders are also checked again when their month is resolved.

The tests:
- A model that follows every unit plays drawn exercises, with any lead times, delays, shelf lives, prices, kits and roads among four depots. Budgets are set before and after orders are given. It checks which orders and budgets are refused, every shelf, truck, budget, report and request, each gap's `asked`, each finding's place and cause, the order in which shelves and waiting parts are blamed, and the demand.
- A drawn exercise is played twice on the server, for four months, with different secrets, including changes to other depots' budgets. One keeper reads their exercise and gives orders, and has to get the same replies both times.
- Members join with drawn names, and each has to be appointed by theirs. A drawn script is rewritten with any mix of fields. Every route that can change an exercise is sent unknown fields and bodies of the wrong kind, and has to refuse them and save nothing. That any member can be appointed, and that no field is ignored, are only tested.
- Others cover the daily clock and its outages; data saved before there was `demand`, before requests stayed open, and before a name with an @ could be appointed; rewrites that race each other; closings, cuts and purchases that race the month's end; crashes and disk faults while a budget is set; races, crashes and disk faults while a month is resolved; crashes and disk faults while an account is deleted; and the largest exercise, on the built server.
