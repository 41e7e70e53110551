# Reviews

## 2027-01-07, of 66c280c: no bug found

### What was tried
All on the built server, unless it says otherwise.
- **The rules.** A separate model, written for this review, played 600 drawn exercises (3,240 months, up to 7 depots), with kills and restarts. Every refusal's status, shelf, budget, report, request, finding, `asked` and `demand` agreed.
- **Callers.** The routes of an exercise as a keeper, a stranger and with no token, before and after the end. A deleted member's name taken again. Odd join codes, and repeated idempotency keys.
- **Input.** Odd numbers, months, names, titles and cursors, repeated keys and broken JSON. Paging while the next request is closed. The 101st exercise.
- **Races and crashes.** 300 races of a purchase, a cut and two resolves. Deleting an account while it's appointed or creates exercises. Kills during play, a second server on the same data, and playing both old data folders to the end.
- **Size.** Five other shapes of the largest exercise, such as one hub that everyone asks. No request that was timed took over 0.4 s. The whole process peaked at about 260 MB, and took about 160 MB after a restart. README.md says about 210 MB for the exercise.
- **Not tried by hand:** the daily clock. Its code and tests were read, and two of those tests were run.

### For the owner to decide
Each follows README.md, NOTES.md or the store's own rules, but could hurt a user. The first five were tried.
1. **A keeper can hold off a budget cut.** Capital has 100 and saves orders that cost 100. A cut to 30 gets 409 with `committed`, though the ticket says that it takes effect at once. It still does after that keeper has deleted their account. This is the open question in NOTES.md.
2. **A load that can never arrive is blamed as `late`.** In month 2, capital sends town 10 that are good through month 2, on a road of 3 months, and town needs 10. The gap says `late` 10, while its own `asked` says `spoiled` 10. Capital had 10 fresh ones, but a truck has to take the oldest, and the request isn't owed again. The debrief points to a slow truck, when the lesson is old stock.
3. **A join code doesn't keep members from filling the server.** Whoever has it can make more accounts, and each may run 100 exercises. With `STET_MEMORY=256M`, four accounts saved about 330 large scenarios in 7 seconds, and new exercises then got 507. A small exercise could still be played. Guesses aren't slowed either: 3,000 wrong codes took half a second.
4. **Anyone can be appointed unasked, and a facilitator's leaving takes everyone's debrief.** One member put 99 exercises in another's list. When the facilitator deleted their account, all of those went, and the keeper wasn't told.
5. **After a crash, data that's cut short opens with months missing.** With the journal cut in half after a kill, an exercise went from month 31 back to 9, and only a line in the log said that bytes were removed. After a clean stop, the same cut is refused. That's how the store works, and README.md doesn't say how to take a backup.
6. **A long outage can cost keepers their turn.** One that ends up to an hour after the deadline resolves the month, even if nobody could give orders all day. The project's tests show it for a shorter outage.

## 2027-01-07, of 47b927f: one bug

### Bug: a member who joins with an email address can never keep a depot
- **Input.** `POST /join` with `{"name":"bo@example.org","password":"a long password"}`. Ann then creates examples/flood.json, and sends `PUT …/depots/north/keeper` with `{"name":"bo@example.org"}`.
- **The right answer** is 204, with Bo as north's keeper. NOTES.md says that a facilitator may appoint any member, and README.md that the route appoints a member by `name`. Neither rules out such a name, and staff are likely to choose one.
- **What it did.** Joining and logging in get 200, but appointing gets 400, "name: nobody has that name". That's untrue, and joining again with the name gets 409 with `taken`. Bo gets 404 for the depot, and can't appoint themselves in an exercise that they run either. Their `id` doesn't work in place of the name, and no route changes a name, so they need another account to play.
- **Which names.** The same goes for `bo@north`, `bo@` and `bo @ north`, but not for `@bo`. It happens with or without a join code, and after a restart.

### What was tried
All on the built server, and chosen from what the review above left out.
- **Members' names.** About 30, with capitals, spaces, accents, other scripts and punctuation, through joining and appointing. Join codes that are blank, very long or not UTF-8 let nobody in without the code.
- **The daily clock.** A scratch copy of the program saved deadlines that were past or seconds away, and the committed program then ran on that data. Deadlines 59 minutes, 61 minutes and 3 days past, the last month, a stopped clock, and a deleted exercise, keeper or facilitator all followed README.md. So did 60 races of the clock with orders, a resolve or a stop, and nothing changed after a kill.
- **Other races.** 150 of a script's rewrite, a resolve, a new keeper and the old keeper's orders, and 150 of deleting an exercise that's being read and played. 130 exercises created by 12 callers at a time, and paging while they're deleted.
- **Input.** Empty, null and misnamed bodies left saved orders and the script alone. A script and a map that were read could be sent back. Odd paths and methods showed nothing hidden.
- **The data folder.** Writes that fail, a folder reached through a link, and one replaced while in use. Each write that couldn't be saved was refused, and no accepted one was lost.
- **Size.** The largest exercise with over 33,000 lots, all shipped every month. No month took over about 0.1 s, and the process peaked at about 250 MB. 600 reads of it, 60 at a time, all succeeded.
- **Timing.** A keeper's view took no longer, beyond the noise, when other depots had 11,520 requests among them. No other route was timed for secrets.

### For the owner to decide
The six above still stand. These were tried too, and break no written rule.
1. **Closing a road can erase a month's needs.** `PUT …/script/9` with just `{"closed_roads":["ferry"]}` gets 204, and that month of the flood loses its needs and its emergency. README.md says that all three are replaced, but nothing warns, and the old ones can't be read back.
2. **`PUT …/clock` ignores its body.** With `{"running":false}` it starts the clock, and a `deadline` that's sent is dropped. Orders and the script refuse a field that they don't know.
3. **Two members' names can look the same.** `bo` can join again with a Cyrillic о. A facilitator who copies the wrong one appoints someone else, and the list of keepers looks right.
