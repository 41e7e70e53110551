# Notes

## Open questions
SPEC.md is a short brief, so these were decided here. The owner may want another answer.
- **Is a kit ever stocked?** Here it isn't. Only items are bought and shipped, and a kit is assembled at the depot that needs it, in the month of the need. That keeps every unit in one of the spec's four places.
- **What if a shortage has none of the three causes?** The debrief says `never_bought` for what no stock explains in that month.
- **May the same stock explain a shortage month after month?** Here it may, until it's been discarded and blamed once more. So the totals can hide that too little was bought. If nobody gives orders in the example flood, they say that 140 tarps were `elsewhere` and none `never_bought`, though only 100 existed. Blaming each unit just once would fix the totals, but would call a shortage `never_bought` while a full truck is still stuck on its way there.
- **Should stock that no truck could bring be blamed?** Here roads are ignored, and the fullest shelf is blamed first. So a depot with 11 units and no road is named ahead of a neighbor with 10. The debrief could name the nearest instead.
- **Are parts that wait for an incomplete kit "sitting elsewhere"?** Here they aren't. If one depot holds 10 water for kits that have no tarps, another's lack of 10 water is `never_bought`, though sending it would have helped. They could be blamed as `elsewhere`.
- **Who may join, and how much may they store?** Here anyone may join and run 100 exercises, all kept in memory. One member filled a 512 MB server in 18 seconds, and other members' orders then got 507. They can also put their exercises in anyone's list, by appointing them. A quota wouldn't stop someone with several accounts, so a server that strangers can reach would need invitations.
- **Should a month be resolved if its keepers couldn't give orders?** Here it is, even if the server was down for all of that day, and it can't be undone. The clock could give them another day instead.
- **How little does a keeper see?** Not even the trucks on their way to them. They do see the map, the catalog, their own budget, orders and past months, and whether this month is an emergency. Once the exercise is over they see everything.
- **Is "each day" a real day?** Here it's 24 hours on a clock that the facilitator starts and stops. The facilitator may also resolve a month early, to play in one sitting.

## Rules that must always hold
1. Expired stock is never issued or shipped.
2. Usable lots leave a shelf in order of expiry.
3. A kit counts only if every component is present, and an incomplete kit uses nothing up.
4. Every unit bought is on a shelf, on a truck, used or discarded.
5. Until the exercise is over, I see only my own depot, and nobody else gives its orders.
6. The debrief accounts for every missing unit, and blames only stock that really existed.
7. A month is resolved once, and what happened in it never changes.
8. Orders that were accepted are carried out, and no budget goes below 0.
9. A change is to one exercise at most, so nobody waits long for another member's work.

## Other rules
- A depot with no keeper, or no orders, does nothing that month. Orders don't repeat, and they stand if the keeper is replaced.
- Orders are refused whole if they send more than is on the shelf now, or cost more than the budget has left. So stock can't be passed on in the month that it arrives.
- Shipments are loaded before the depot's own needs are met, and in the order listed. They take the oldest lots even if those will expire on the way.
- A shipment onto a closed road isn't refused: the truck waits. The depots at both ends learn of a closure in that month's report.
- The supplier's trucks take the item's `lead_time`, plus `emergency_delay` in an emergency, and no closure stops them. A bought lot's `shelf_life` counts from the month in which it would arrive with no delay.
- Left out of a scenario, `price`, `lead_time` and `emergency_delay` are 1, and a budget is 0. A budget is for the whole exercise. Opening stock counts as bought, and costs nothing.
- A tier decides only who may buy. Any two depots may have one road between them, and any depot may have needs and any amount of stock.
- Within a month, no unit is blamed for two shortages. A unit is blamed as `out_of_date` only once in the whole exercise.
- No keeper is told of a lot that expires on a truck, even one that they paid for.
- An exercise starts with its clock stopped. Starting the clock, or resolving a month early while it runs, gives a full 24 hours. Orders are taken until the month is actually resolved.
- If the server was down at a deadline, it resolves one month when it's back. If that's over an hour late, the next deadline is 24 hours from then.
- A facilitator may appoint any member, without asking them, and a keeper may leave. One member may keep several depots. The facilitator gives orders only for a depot that they've appointed themselves to.
- Deleting an account deletes the exercises that it ran, and frees the depots that it kept. That follows the reply, one exercise at a time.
