# Notes

## Open questions
SPEC.md is a short brief, so these were decided here. The owner may want another answer.
- **Is a kit ever stocked?** Here it isn't. Only items are bought and shipped, and a kit is assembled at the depot that needs it, in the month of the need. That keeps every unit in one of the spec's four places.
- **What if a shortage has none of the three causes?** If too little ever existed, the debrief says `never_bought`, and doesn't blame stock that couldn't have helped.
- **How little does a keeper see?** Not even the trucks on their way to them. They do see the map, the catalog, their own budget, orders and past months, and whether this month is an emergency. Once the exercise is over they see everything.
- **Is "each day" a real day?** Here it's 24 hours on a clock that the facilitator starts and stops. The facilitator may also resolve a month early, to play in one sitting.

## Rules that must always hold
1. Expired stock is never issued or shipped.
2. Usable lots leave a shelf in order of expiry.
3. A kit counts only if every component is present, and an incomplete kit uses nothing up.
4. Every unit bought is on a shelf, on a truck, used or discarded.
5. Until the exercise is over, I see only my own depot, and nobody else gives its orders.
6. The debrief accounts for every missing unit, and blames only stock that really existed.
7. A month is resolved once, and what happened in it never changes.
