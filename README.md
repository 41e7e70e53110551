# The Stockpile Exercise

This is an HTTP service on which staff who manage emergency supplies can practice before a real flood.

A *facilitator* writes a scenario, which has a map of depots and a script of what each month brings. Each *keeper* runs a depot, and sees only its own shelves and requests. The keepers rotate expiring supplies through the quiet months, and then face an emergency with slow trucks. A *debrief* traces each shortage to stock that was late, out of date or sitting elsewhere.

## Try it
Build the server and start it. It serves http://127.0.0.1:8080, and saves its data in data/. Read [Running a server](#running-a-server) before you let others use it.

    stet build
    tmp/main

Open another shell in the same folder. Here Ann sets up [the example flood](examples/flood.json), and Bo keeps the north store for a month:

```sh
api=http://127.0.0.1:8080
field() { sed "s/.*\"$1\":\"\([^\"]*\)\".*/\1/"; }
ANN=$(curl -s $api/join --json '{"name":"ann","password":"a long password"}' | field token)
BO=$(curl -s $api/join --json '{"name":"bo","password":"another long one"}' | field token)
ann() { curl -s -w '\n' -H "Authorization: Bearer $ANN" "$@"; }
bo() { curl -s -w '\n' -H "Authorization: Bearer $BO" "$@"; }

flood=$api/exercises/$(ann $api/exercises --json @examples/flood.json | field id)
ann -X PUT $flood/depots/north/keeper --json '{"name":"bo"}'

bo $flood/depots/north
bo -X PUT $flood/depots/north/orders/1 --json '{
  "send": [{"to": "upland", "item": "water", "quantity": 60}],
  "request": [{"to": "capital", "item": "tarp", "quantity": 40}]}'

ann -X POST $flood/months/1/resolve    # or `ann -X PUT $flood/clock`, for a month each day
bo $flood/depots/north/reports/1
bo $flood/depots/north/requests        # north-1-1, with 40 owed
ann -X POST $flood/months/2/resolve
ann $flood/debrief                     # delta ran short of salts that were sitting elsewhere
```

## Writing a scenario
An exercise is created from a `title` of 1 to 120 characters and a `scenario`, which has the fields below. A field is required unless it has a default. Time is counted in months, and the first is month 1.

| Field | Default | Meaning |
|-|-|-|
| `world.items` | | The items that can be stocked, by name |
| `world.kits` | `{}` | The kits, by name. Each says how many of each item it takes, as in `{"water": 6, "tarp": 1}` |
| `world.depots` | | Each depot's tier, by name: `national`, `regional` or `district` |
| `world.roads` | `{}` | The roads, by name |
| `world.emergency_delay` | 1 | The months that are added to the trip of a truck that leaves in an emergency |
| `budgets` | 0 for each | What each national depot may spend in the whole exercise, by name |
| `stock` | `[]` | The opening lots, which are on the shelves at the start |
| `script` | | One entry for each month, in order. The exercise is over when the last is resolved |

**An item** has a `shelf_life`, a `price` for each unit and a `lead_time`, and the last two are 1 by default. The lead time is how long the supplier's truck takes. The shelf life counts from the month in which a bought lot would arrive with no delay. So with a lead time of 1 and a shelf life of 3, a lot that's bought in month 1 is good through month 4.

**A kit** is never stocked, bought or shipped. It's assembled from its items at the depot that needs it, in the month of the need. It can't have the same name as an item.

**A depot's tier** decides only who may buy, which is the national depots. Any depot may have needs, and any amount of stock.

**A road** is `between` two depots and takes some `months`, as in `{"between": ["capital", "north"], "months": 1}`. It runs both ways, and on one of 0 months a truck arrives in the month that it leaves. Any two depots may have a road, but only one.

**An opening lot** has a `depot`, an `item`, a `quantity` and `good_through`, which is the last month in which it can be used. It counts as bought, and costs nothing.

**A month of the script** may have `needs`, the names of its `closed_roads`, and `"emergency": true`, so `{}` is a quiet month. A need has a `depot`, a `quantity` and a `supply`, which is an item or a kit.

The facilitator can rewrite a month until it's resolved. A field that's left out of the rewrite stays as it was. One that's sent replaces the old one whole, so `[]` or `false` clears it, and `null` is refused.

| What | Limit |
|-|-|
| The name of an item, a kit, a depot or a road | 1 to 32 of `a-z`, `0-9`, `-` and `_` |
| Items, depots | 1 to 30 of each |
| Kits | 30, each with 1 to 10 items, and 1 to 1,000 of each item |
| Roads | 60 |
| Opening lots | 2,000 |
| Months in the script | 1 to 36, each with up to 120 needs and 60 closed roads |
| `quantity` | 1 to 1,000,000,000 |
| `price` | 0 to 1,000,000 |
| A budget | 0 to 1,000,000,000,000 |
| `shelf_life`, `good_through` | 1 to 120 |
| `lead_time`, a road's `months`, `emergency_delay` | 0 to 12 |

## Playing
### Orders
Each month, a keeper may give their depot's orders, and may replace them until the month is resolved. Orders have up to five lists, of at most 60 lines each:

| List | Each line has | What it does |
|-|-|-|
| `buy` | `item`, `quantity` | Buys from the supplier, for a national depot |
| `send` | `to`, `item`, `quantity` | Ships stock to a neighbor, which is a depot at the other end of a road |
| `request` | `to`, `item`, `quantity` | Asks a neighbor for stock |
| `decline` | a request's id | Closes a request that was made to this depot |
| `withdraw` | a request's id | Closes a request that this depot made |

Orders are refused whole if they send more than is on the shelf now, or cost more than the budget has left. So stock can't be passed on in the month that it arrives.

A keeper sees the map, the catalog of items and kits, and whether this month is an emergency. They also see their own depot's shelves, budget, orders, requests and past months. The rest is hidden from them until the exercise is over.

### A month
When a month is resolved, these happen in order:
1. **Trucks are loaded.** Purchases are paid for, and shipments take the oldest usable lots first. What a depot sends fills what it owes. Requests are then closed, and the month's new ones are opened.
2. **Trucks drive.** One that leaves in month 3 on a road of 1 month arrives in month 4. Leaving in an emergency adds `emergency_delay` months, even for the supplier's trucks. Each month that a truck's road is closed adds one more, but no closure stops the supplier.
3. **Needs are met** from the depot's own shelves, in the script's order. Only complete kits are issued. What isn't met is a shortage, which doesn't carry over.
4. **Stock expires.** A lot can be used in its `good_through` month, and is then discarded, even from a truck.

### The clock
The facilitator can resolve each month by hand, or start the clock, which resolves one every 24 hours. An exercise begins with its clock stopped. Starting it, or resolving a month early while it runs, gives keepers a full 24 hours.

If the clock finds a deadline more than an hour past, as after an outage, it resolves nothing. The saved orders stand, and the new deadline is 24 hours from then. **An outage that ends before the deadline, or up to an hour after it, earns no extra time,** however long it lasted. That month is resolved, and the next deadline is 24 hours after the last.

### Requests
Each `request` line opens a request to a neighbor when its month is resolved. Its `id` is the asker, the month and the line's position, as in `town-3-1`. It moves nothing, and never lapses. Both ends see its `from`, `to`, `item`, `month` and `quantity`, and each unit is in one of six counts, which change only when a month is resolved:

| Count | The units |
|-|-|
| `owed` | haven't been sent |
| `on_the_way` | are on a truck |
| `received` | were unloaded |
| `spoiled` | expired on the truck, and aren't owed again |
| `declined` | were still owed when the depot that was asked listed the id in `decline` |
| `withdrawn` | were still owed when the asker listed the id in `withdraw`, even if it was declined in the same month |

A shipment fills what its sender owes its receiver of that item, oldest request first, and any surplus fills nothing. Oldest means by month, then the asker's name, then position. Orders are refused if they close a request twice, or one that has nothing owed or isn't theirs to close in that way.

A depot's view has two totals by item. `owes` is what it owes others, and `awaits` is what's `owed` or `on_the_way` on its own requests.

### Budgets
The facilitator can set what a national depot has left to spend, with a body such as `{"budget": 500}`. That replaces the old budget at once. Earlier months aren't charged again, and this month's saved orders are paid for from it when the month is resolved. The path names the current month. Any other gets 409 with `wrong_month`, or `over` once the exercise has finished.

Orders that were accepted are always carried out, so **a cut below what the depot's saved orders cost gets 409 with `committed`,** and the message gives that cost. Cut to that cost, have the orders changed first, or cut next month. If the depot has no keeper, the facilitator can appoint themselves and change them.

### The debrief
The debrief lists each month's shortages. A shortage has a *gap* for each item that it lacked, and the gap's `missing` units are blamed on these causes in turn, with the place named. Each cause is tried for all of the month's shortages before the next:

| Cause | The stock was |
|-|-|
| `late` | on a truck to that depot |
| `out_of_date` | discarded earlier at that depot, or on the way to it |
| `elsewhere` | on another depot's shelf, the nearest first |
| `elsewhere` | on a truck to another depot |
| `out_of_date` | discarded earlier anywhere else |
| `elsewhere` | `waiting` at another depot for a kit that it couldn't complete, the nearest first |
| `never_bought` | none of those |

The nearest depot has the quickest way to the one that was short. A way takes its roads' `months`, plus one for each depot that it passes through, whatever the closures and emergencies. Depots with no way come last, and in a tie the fullest is first.

Each gap's `asked` has an entry for each neighbor that the depot had asked for that item in an earlier month. It adds up those requests' `quantity` and six counts, even for those that were filled or closed long before, as they stood when the shortage's month ended.

The totals add up each month's findings. Stock that stays late or elsewhere is counted again each month, so they can come to more than was bought. A unit is blamed as `out_of_date` only once in the whole exercise. To see whether enough was bought, read `demand`, which every page has for each item in the catalog:
- `needed` is the units that the needs of all resolved months called for, met or not. A kit counts as its parts.
- `underbought` is `needed` less the item's `bought`, or 0 if that's negative. That counts all that was bought, even what expired or is still on a truck.

## Routes
`POST /join` and `POST /login` take a `name` and a `password`, and return the `token` that the routes below need. If the server has a `JOIN_CODE` that isn't empty, joining also takes it as `code`, and gets 403 without it. `POST /logout` ends the session, and `GET /healthz` needs no token. A refusal has an `error` code and a `message`, and names the `field` at fault if there is one.

`DELETE /me` deletes the caller's account, and refuses any field but `password`. **Within ten minutes of logging in, it checks no password, even one that's sent.** After that it needs the right one.

**A name is only a label.** It may be an email address, but nobody checks that an address belongs to whoever typed it, or that two names don't look alike. So ask people what name they joined with before you appoint them.

| Route | Who | What |
|-|-|-|
| `POST /exercises` | any member | Creates one from a `title` and a `scenario`. The caller is its facilitator |
| `GET /exercises` | any member | Lists those that the caller runs or keeps a depot in |
| `GET /exercises/:id` | all who take part | The month, deadline, keepers, catalog and map |
| `DELETE /exercises/:id` | facilitator | Deletes it |
| `PUT …/depots/:depot/keeper` | facilitator | Appoints any member by the `name` that they joined with, ignoring case |
| `DELETE …/depots/:depot/keeper` | facilitator, its keeper | Frees the depot |
| `GET …/depots/:depot` | facilitator, its keeper * | Shelves, budget, last month's incoming requests, `owes`, `awaits` and this month's orders |
| `GET …/depots/:depot/requests` | facilitator, its keeper * | The requests made by or to it, oldest first. `?open=true` lists only those with something `owed` or `on_the_way` |
| `PUT …/depots/:depot/orders/:month` | its keeper | Sets the month's [orders](#orders) |
| `GET …/depots/:depot/reports/:month` | facilitator, its keeper * | What was delivered, issued and discarded there, and which of its roads were closed |
| `PUT …/depots/:depot/budget/:month` | facilitator | Sets the `budget` that a national depot has left |
| `PUT …/clock`, `DELETE …/clock` | facilitator | Starts or stops the clock, which resolves a month every 24 hours |
| `POST …/months/:month/resolve` | facilitator | Resolves the current month now |
| `GET …/overview` | facilitator * | Every shelf and truck, and the depots without orders |
| `GET …/script` | facilitator * | The script |
| `PUT …/script/:month` | facilitator | Changes the `needs`, `closed_roads` or `emergency` of a month that isn't resolved |
| `GET …/debrief` | facilitator * | Totals, demand, and each shortage's causes so far |

\* and every keeper, once the last month has been resolved.

Three lists come in pages. To get the next page, pass this one's `next` as `?from=`, until it's null. A page of exercises has 50, unless you pass a `?limit=` from 1 to 200. A page of requests has 100, and a page of the debrief ends with the month that brings it to 100 shortages.

A change to an exercise gets 400 if its body has a field that the route doesn't know, and nothing changes. Starting and stopping the clock, resolving a month, freeing a depot and deleting an exercise take no body, or `{}`, and refuse any other. There are no dry runs, and **a change's query string is ignored,** so `DELETE /exercises/:id?dry_run=true` does delete the exercise.

## Running a server
The settings `HOST`, `PORT` and `DATA` change the server's address and its data folder. A member may run 100 exercises. All of them are kept in memory, where one that's played at the limits takes up to about 210 MB.

**If you open the server to a network, set `JOIN_CODE`,** and give it to those who take part. Without one anyone may join, and a single stranger can fill the server and stop everyone's orders. Guesses aren't limited, so make the code long and random, as `openssl rand -hex 16` does. Those who have already joined keep their accounts.

**Members are trusted.** Anyone who has the join code can still fill the server, since they can make any number of accounts. And a facilitator who deletes their account deletes their exercises, with everyone's debrief.

**[Back up](#backups) before upgrading,** since a build from before requests stayed open can't read what this one saves. Exercises that such a build saved still work, but their resolved months open no requests.

### Backups
After a crash, **data that's been cut short, as by a failing disk, still opens, with its last months missing.** At most a `journal:` line in the log says that bytes were removed. So after a crash, check each exercise's month, and restore a backup if you need to.

To take one, stop the server with Ctrl-C or SIGTERM, and wait for it to exit. Then copy the whole data folder to a new name, and start the server again:

    cp -Rp data backup-2027-01-07
    DATA_THERE=1 tmp/main    # With DATA_THERE, it refuses to start if the data is missing.

Keep the copy on another machine, and keep it private, since it holds every exercise's secrets and the members' password hashes. To restore it, stop the server, and set the old folder aside under a new name:

    mv data data.damaged
    cp -Rp backup-2027-01-07 data
    DATA_THERE=1 tmp/main

Each time, start it with your usual settings too, such as `JOIN_CODE`. A restore undoes all that happened after the backup, so deleted accounts come back, and so do sessions that were logged out. A clock that was running goes on as after an outage.

## What's proved, and what's tested
`stet prove --thorough` runs the proofs, and `stet test --thorough --scripts` runs the tests. Three limits apply to every proof:
- It trusts sign-in, the store and the server library.
- It says what's true once a month has resolved. That resolving never fails is only tested, apart from loading the trucks.
- Unless it says otherwise, it's only tested that a route accepts what it should, passes on what was sent, saves the result and replies with it. The same goes for each refusal's status and code.

### Stock
**Expiry.** It's proved that expired stock is never issued or shipped, that the oldest usable lots leave a shelf first, and that units keep their dates wherever they go. It's only tested that a bought or opening lot starts with the right date, and that expired stock gets discarded.

**Kits.** It's proved that a kit that's reported as issued used up just the catalog's parts for it, and that none had expired. It's also proved that a need falls short only if, after the month's needs, the depot has too little of some part for one more. It's only tested that earlier needs get the stock first.

**The balance.** It's proved that the units of an item that were bought equal those on shelves, on trucks, used and discarded. It's only tested that purchases and opening lots add the right amounts, at the right depots.

**Reports.** It's proved that a depot's report explains its shelves, for each expiry date: what it had, plus `delivered`, less what it sent, issued and `discarded`, is what it has now. It's also proved that nothing in `discarded` could have been used next month. Where a truck goes and when it arrives are only tested, as are a delivery's `from`, closures and incoming requests.

### Orders and requests
These are proved:
- Orders pass the check just when they follow roads, name known items, buy only for a national depot, and fit the budget and the shelves. Each request that they close also has to be theirs to close, have something owed and be listed once.
- Saved orders always pass that check, and a month is played with just the saved orders.
- Each depot pays exactly for its own purchases, and no budget goes below 0.
- A request's six counts add up to its `quantity`, which never changes.
- What's `on_the_way` is on trucks between those two depots, and what's `received` was unloaded from them.
- No unit fills two requests. When units fill requests, the first that was opened is filled first.
- Closing a request moves all that it's owed, and nothing else.

These are only tested:
- A keeper's orders stay saved until the month is resolved.
- Orders open and close the requests that they name, with the right ids and in the right order.
- Every shipment fills what's owed, and does so before closings.
- The list of requests, `owes`, `awaits` and the debrief's `asked` are right.

### Shortages and their causes
These are proved:
- There's one shortage for each need that wasn't met in full, and its `short` is the difference.
- For each depot and item, `missing` adds up to what those shortages would have taken, less what the depot had left.
- Each gap's causes and `never_bought` add up to its `missing`.
- Each cause suits its place, so `late` always names a truck to that depot.
- In a month, no shelf, truck or discarded lot is blamed for more than it holds.
- Parts are blamed as `waiting` only if their depot's unmet needs would have taken them, and never for its own shortage.
- The debrief's totals put each need and finding under its own supply or cause.
- An item's `needed` counts each need of the resolved months once, with a kit as its parts. `underbought` is what that exceeds `bought` by, if anything.
- Resolving a month or rewriting the script never changes an earlier month's needs.

These are only tested:
- `missing` is split rightly among one depot's shortages.
- Blame starts from the month's real trucks, closures and waste.
- A unit that's blamed as `out_of_date` isn't blamed again in a later month.
- The causes are tried in order, the nearest depot is first, and `never_bought` is the last resort.
- The debrief covers every month and depot, once.

### The facilitator's changes
**Budgets.** It's proved that only the facilitator can set a budget, only for a national depot in the current month, and never to less than its saved orders cost. It's also proved that setting one changes no other budget and no stock, and that a refusal changes nothing. It's only tested that the deadline and the saved orders stay as they were.

**Rewrites.** It's proved that rewriting a month replaces the fields that were sent, and keeps the others. It's also proved that it changes no other month and nothing else in the game, and that a refusal changes nothing. Telling a field that's left out from one that's empty or `null` is only tested, as is which rewrites are refused.

**Months.** It's proved that a game has one report for each month that it has played, and that resolving a month saves that month's own. It's also proved that the clock never resolves a month whose deadline is more than an hour past. It's only tested that the clock does resolve the others, and sets the right deadline.

### Secrecy and joining
These are proved, for as long as the exercise isn't over:
- Only a depot's keeper and the facilitator can read its shelves, orders, requests or reports, and only the facilitator can read the whole game.
- A keeper's answers, even refusals, show nothing of the game but the map, the catalog, the month, whether it's an emergency, and their own depots' shelves, budgets, orders, requests and reports. So setting another depot's budget changes none of those answers. This proof covers the questions in src/secrecy.stet.

It's only tested that resolving a month puts no secret into a depot's own shelves, reports or requests. They do show its deliveries, past needs and closed roads, and an `id` shows how many lines came before it in the asker's orders. Whether timing gives anything away is neither proved nor tested.

It's proved that `POST /join` is the only way to sign up by name and password, and that it checks the code first. That check is proved to pass just when the server has no code, or the request's `code` is exactly that one. It's only tested that the code comes from `JOIN_CODE`, and is in no reply or log.

That any member can be appointed is only tested. So is the rule that a change ignores no field of its body.

### Checked as it runs
Every change is checked against these rules before it's saved:
- Only a depot's keeper gives its orders.
- Only the facilitator or their clock changes a game.
- Months are reported in order, and a report is never rewritten.
- No change is to more than one exercise.

Saved orders are also checked again when their month is resolved.

### The tests
- **Each module's tests** are beside it in src/.
- **A slow model,** in src/model.tests, follows every unit through exercises that are drawn at random, on four depots. The game has to agree with it on each refusal of orders or a budget, each shelf, truck, budget, report and request, and the debrief's findings, `asked` and demand.
- **Scenes** run the real server on a simulated network, disk and clock, and src/scenes/ has a file for each subject. They include races, crashes, disk faults and outages. One plays a drawn exercise twice, for four months and with different secrets, and a keeper has to get the same replies both times.
- **Three tests find every route by themselves.** They check that exercises are kept apart, that generated requests break no rule, and that a change refuses a body that it would ignore.
- **Scripts** in test/ run the built server. They play the largest exercise that the limits allow, and open data that earlier builds saved.
