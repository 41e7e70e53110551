# Notes

## Rules that must always hold
1. Expired stock is never issued or shipped.
2. Usable lots leave a shelf in order of expiry.
3. A kit counts only if every component is present, and an incomplete kit uses nothing up.
4. Every unit bought is on a shelf, on a truck, used or discarded.
5. Until the exercise is over, I see only my own depot, and nobody else gives its orders.
6. The debrief accounts for every missing unit, and blames only stock that really existed.
7. A month is resolved once, and what happened in it never changes.
8. Orders that were accepted are carried out, and no budget goes below 0.
9. A change is to one exercise at most, so nobody waits long for another member's work.
10. An item's `needed` counts every need of every resolved month exactly once.
11. Within a month, no unit is blamed for two shortages, waiting or not.
12. On a server with a join code, nobody gets an account without it.
13. Every unit that I asked for is in exactly one of its request's six counts.
14. What's `on_the_way` is really on a truck between those depots, and what's `received` was really delivered. No unit fills two requests.
15. Until the exercise is over, I learn nothing of requests between depots that I don't keep, but that an `id` may show how many lines came before it in the asker's orders.
16. Only the facilitator can set a budget, and setting one changes no other depot's.
17. Until the exercise is over, I learn nothing of a change to the budget of a depot that I don't keep.
18. Any member can be appointed, by the name that they joined with.
19. Rewriting a month changes only the fields that I sent, and only in that month.
20. A change to an exercise never goes ahead while ignoring a field that I sent in its body.

## Other rules
- Kits aren't stocked. Only items are bought and shipped, and a kit is assembled at the depot that needs it, in the month of the need.
- All that a keeper learns of trucks is the counts of their own depot's requests, which both ends see alike: no arrival months, no dates of lots on the way, and nothing of a surplus until it arrives. They do see the map, the catalog, their own budget, orders and past months, and whether this month is an emergency.
- A depot with no keeper, or no orders, does nothing that month. Orders don't repeat, and they stand if the keeper is replaced.
- Orders are refused whole if they send more than is on the shelf now, or cost more than the budget has left. So stock can't be passed on in the month that it arrives.
- Shipments are loaded before the depot's own needs are met, and in the order listed. They take the oldest lots even if those will expire on the way.
- A shipment onto a closed road isn't refused: the truck waits. The depots at both ends learn of a closure in that month's report.
- The supplier's trucks take the item's `lead_time`, plus `emergency_delay` in an emergency, and no closure stops them. A bought lot's `shelf_life` counts from the month in which it would arrive with no delay.
- Left out of a scenario, `price`, `lead_time` and `emergency_delay` are 1, and a budget is 0. A budget is for the rest of the exercise, unless the facilitator sets another. Opening stock counts as bought, and costs nothing.
- A budget that's set is what the depot has left before this month's saved orders are paid for. No report or debrief records the change.
- A change of budget is checked for its body, the caller, the depot, the month and then the saved orders. The 400 for a depot that isn't national has the field `depot`.
- A tier decides only who may buy. Any two depots may have one road between them, and any depot may have needs and any amount of stock.
- A load that's still good in the month of a shortage is `late`, even if it will expire before it arrives. Sent sooner, it would have met the need.
- A unit is blamed as `out_of_date` only once in the whole exercise.
- Other depots' shelves are blamed by the quickest way to the depot that was short, and of two as near, the fuller goes first. That's judged by what each had to spare before any of the month's shortages was blamed on it.
- Parts that wait for an incomplete kit are blamed last, and never for their own depot's shortage. Of two depots as near, the one with more of that item waiting goes first.
- A month keeps the findings that it was resolved with, even if the rules of blame have changed since.
- `underbought` is an item's `needed` less all that was bought, even what expired or is still on a truck, and is never below 0.
- No keeper is told of a lot that expires on a truck, even one that they paid for, except as a request's `spoiled`.
- A request never lapses, reserves no stock and forces nobody to send any. Those made in the last month are opened too, and stay `owed`.
- A shipment's oldest lots fill the oldest requests, so any surplus is its newest. A surplus fills nothing, then or later, and nor does a truck that left before there were requests. Spoiled units aren't owed again.
- Closing is checked against what's owed when the orders are given. So a depot may fill a request and decline it in the same month, and just the rest is declined. If both ends close it, the rest is `withdrawn`.
- An id that can't be closed gets the same refusal whether it's unknown, another pair's, the wrong way round or has nothing owed.
- The `next` of a list of requests is the `id` that the following page starts from. A `from` that isn't one of that depot's requests gets 400.
- A gap's `asked` never changes once its month is resolved, and counts requests that were closed or filled long before.
- Months that were resolved before requests stayed open have opened none. Their incoming requests have no `id`, and their gaps have no `asked`.
- An exercise starts with its clock stopped. Starting the clock, or resolving a month early while it runs, gives a full 24 hours. Orders are taken until the month is actually resolved.
- When the clock finds a deadline over an hour past, it resolves nothing, and the deadline is 24 hours from then. If it's up to an hour late, it resolves the month, and the next deadline is 24 hours from the one that it missed.
- The join code has to match exactly, and is checked before the name and the password. So a request with no code that can be read gets the same 403, whatever else is wrong with it. The code is in no reply or log, and guesses at it aren't limited.
- A facilitator may appoint any member, without asking them, and a keeper may leave. One member may keep several depots. The facilitator gives orders only for a depot that they've appointed themselves to.
- A body that a route doesn't take gets its 400 before the caller's role, the exercise or the month is checked. One of only spaces isn't JSON, and is refused.
- Deleting an account deletes the exercises that it ran, and frees the depots that it kept. That follows the reply, one exercise at a time.
