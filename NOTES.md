# Notes

## Rules that must always hold
1. Expired stock is never issued or shipped, and usable lots leave a shelf in order of expiry.
2. A kit counts only if every component is present, and an incomplete kit uses nothing up.
3. Every unit bought is on a shelf, on a truck, used or discarded.
4. Until the exercise is over, a keeper sees only their own depots. They learn nothing of another's budget, or of requests between others, except that an `id` may show how many lines came before it in the asker's orders.
5. Only a depot's keeper gives its orders. Orders that were accepted are carried out, and no budget goes below 0.
6. Only the facilitator can set a budget, and setting one changes no other depot's.
7. Every unit that was asked for is in exactly one of its request's six counts. What's `on_the_way` is really on a truck between those depots, what's `received` was really delivered, and no unit fills two requests.
8. The debrief accounts for every missing unit, and blames only stock that really existed. Within a month, no unit is blamed for two shortages, waiting or not.
9. An item's `needed` counts every need of every resolved month exactly once.
10. A month is resolved once. What happened in it never changes, and nor do its findings, even if the rules of blame do.
11. Rewriting a month changes only the fields that were sent, and only in that month.
12. A change to an exercise never goes ahead while ignoring a field of its body.
13. A change is to one exercise at most, so nobody waits long for another member's work.
14. On a server with a join code, nobody gets an account without it.
15. Any member can be appointed, by the name that they joined with.

## Other rules
These are the ones that neither SPEC.md nor README.md gives.

### Orders and trucks
- A depot with no orders does nothing that month. Orders don't repeat, and they stand if the keeper leaves or is replaced.
- Orders are taken until the month is actually resolved, even past its deadline.
- Shipments are loaded in the order listed. They take the oldest lots even if those will expire on the way.
- A shipment onto a closed road isn't refused: the truck waits. The depots at both ends learn of a closure in that month's report.
- All that a keeper learns of trucks is the counts of their own depot's requests. They see no arrival months, no dates of lots on the way, and nothing of a surplus until it arrives. Nor are they told of a lot that expires on a truck, even one that they paid for, except as a request's `spoiled`.

### Requests
- A request reserves no stock, and forces nobody to send any. Those made in the last month are opened too, and stay `owed`.
- A shipment's oldest lots fill the oldest requests, so any surplus is its newest. A surplus doesn't fill a later request either.
- Closing is checked against what's owed when the orders are given. So a depot may fill a request and decline it in the same month, and just the rest is declined.
- In months that were resolved before requests stayed open, incoming requests have no `id`, and gaps have no `asked`. A truck that left then fills nothing.

### The debrief
- A load that's still good in the month of a shortage is `late`, even if it will expire before it arrives. Sent sooner, it would have met the need.
- Of two depots that are as near, the fuller is the one that had more of the item to spare before any of the month's shortages was blamed on it. For waiting parts, it's the one with more of the item waiting.
- No report or debrief records a change of budget.

### Members
- A facilitator appoints a member without asking them, and one member may keep several depots. The facilitator gives orders only for a depot that they've appointed themselves to.
- Deleting an account frees the depots that it kept. That follows the reply, one exercise at a time, as does deleting the exercises that it ran.

### Refusals
- The join code is checked before the name and the password. So a request with no code that can be read gets the same 403, whatever else is wrong with it.
- A body that a route doesn't take gets its 400 before the caller's role, the exercise or the month is checked. One of only spaces isn't JSON, and is refused.
- A change of budget is checked for its body, the caller, the depot, the month and then the saved orders. The 400 for a depot that isn't national has the field `depot`.
- An id that can't be closed gets the same refusal whether it's unknown, another pair's, the wrong way round or has nothing owed.
- The `next` of a list of requests is the `id` that the following page starts from. A `from` that isn't one of that depot's requests gets 400.
