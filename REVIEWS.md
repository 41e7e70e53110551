# Reviews

## 2027-01-07, of 66c280c: no bug found

### What was tried
All on the built server, unless it says otherwise.
- **The rules.** A separate model, written for this review, played 600 drawn exercises (3,240 months, up to 7 depots), with kills and restarts. Every refusal's status, shelf, budget, report, request, finding, `asked` and `demand` agreed.
- **Callers.** The routes of an exercise as a keeper, a stranger and with no token, before and after the end. A deleted member's name taken again. Odd join codes, and repeated idempotency keys.
- **Input.** Odd numbers, months, names, titles and cursors, repeated keys and broken JSON. Paging while the next request is closed. The 101st exercise.
- **Races and crashes.** 300 races of a purchase, a cut and two resolves. Deleting an account while it's appointed or creates exercises. Kills during play, a second server on the same data, and playing both old data folders to the end.
- **Size.** Five other shapes of the largest exercise, such as one hub that everyone asks. No request that was timed took over 0.4 s. The whole process peaked at about 260 MB, and took about 160 MB after a restart. README.md says about 210 MB for the exercise.
- **Not tried by hand:** the daily clock. Its code and tests were read, and two of those tests were run.

### For the owner to decide
Each follows README.md, NOTES.md or the store's own rules, but could hurt a user. The first five were tried.
1. **A keeper can hold off a budget cut.** Capital has 100 and saves orders that cost 100. A cut to 30 gets 409 with `committed`, though the ticket says that it takes effect at once. It still does after that keeper has deleted their account. This is the open question in NOTES.md.
2. **A load that can never arrive is blamed as `late`.** In month 2, capital sends town 10 that are good through month 2, on a road of 3 months, and town needs 10. The gap says `late` 10, while its own `asked` says `spoiled` 10. Capital had 10 fresh ones, but a truck has to take the oldest, and the request isn't owed again. The debrief points to a slow truck, when the lesson is old stock.
3. **A join code doesn't keep members from filling the server.** Whoever has it can make more accounts, and each may run 100 exercises. With `STET_MEMORY=256M`, four accounts saved about 330 large scenarios in 7 seconds, and new exercises then got 507. A small exercise could still be played. Guesses aren't slowed either: 3,000 wrong codes took half a second.
4. **Anyone can be appointed unasked, and a facilitator's leaving takes everyone's debrief.** One member put 99 exercises in another's list. When the facilitator deleted their account, all of those went, and the keeper wasn't told.
5. **After a crash, data that's cut short opens with months missing.** With the journal cut in half after a kill, an exercise went from month 31 back to 9, and only a line in the log said that bytes were removed. After a clean stop, the same cut is refused. That's how the store works, and README.md doesn't say how to take a backup.
6. **A long outage can cost keepers their turn.** One that ends up to an hour after the deadline resolves the month, even if nobody could give orders all day. The project's tests show it for a shorter outage.
