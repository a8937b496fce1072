# Reviews

## 2027-01-09, of 6e8f377 (extending a deadline for all)

**No bug was found.** Some gaps that README.md and NOTES.md name could hurt a user, and are listed below for the owner.

### What was tried, on the built broker
- 444 random runs of 220 steps, with 193 kills, against a model written for this review. They mixed calendars, rules, parties, hearings, withdrawals, following, and all of `extend`, `for_all`, `met` and `undo`. Every `show`, every record's refusal and about 110,000 messages matched.
- Four clerks racing to extend 700 notices for all, while a fifth moved their hearing and changed their rules, through 25 kills and stops. Each confirmed extension stayed, and three teams' 160,011 messages each had no gap or repeat, and led to the dates that `show` gave.
- Odd input: repeated, null and unknown fields, bad dates and numbers, odd Unicode, half a line, and counts at the ends of the years 0000 and 9999.
- Strangers, a team that sends a clerk's requests, bad token settings, 1,900 listeners, and one that's silent for over five minutes.
- Size: a new calendar for 150,000 notices took 3.5 s, and held up no clerk. With 100 extensions that each start 31 counts of 1,000 court days, a change took 0.7 s, and reading 100 revisions 7 s.
- The data folder: each file halved or removed after a clean stop, the folder linked or replaced while in use, a second broker on it, and data from the first landed build, killed during a recount. It either had every message or refused, to start or to save.

A full disk and a shortage of memory weren't tried.

### For the owner to decide, worst first
Each was seen. Unless it says otherwise, `acme` files on 03-01, and `bolt` and `cogs` owe `response` on 03-15. All dates are in 2027.

1. **A second order for all is `ok`, and changes nothing.** Extend for all to 04-30, and then to 03-30 by another order. The answer is `{"type":"ok","parties":[]}`, nobody is told, and both parties keep 04-30, a month too late. A clerk can't correct a mistyped `for_all` with another one either. This is NOTES.md's open question. Should it replace the first, or be refused when it leaves a party out?
2. **A late repeat isn't always safe,** though README.md says that a change is safe to repeat. Extend for all to 04-30, undo that for `cogs`, add the defendant `dyne`, and send the first request again, as a client that lost its answer would. `cogs` and `dyne` both go from 03-15 to 04-30, which no order gave them. In the same way, repeating the request that first set a hearing sets it again after it's vacated.
3. **Renaming a rule drops its records from every notice.** `bolt` is extended to 04-30, and `cogs` has met its deadline. Send the same rule under the name `opposition`. Both then owe it on 03-15. The teams get a revision, but the clerk gets a plain `ok`, and nothing is flagged.
4. **An extension can end up after the hearing, with no flag.** `response` is due 14 days before a hearing on 04-08, and is extended to 03-30. Move the hearing to 03-22. Teams are told of the move, but `response` stays on 03-30, and `flagged` doesn't list the notice.
5. **After a backup is restored, a team can miss a notice without knowing.** A team has heard `seq` 10, and the backup ends at 9. Listening after 10 is refused at first. But once two more notices are published it's accepted, and the first of them, the new `seq` 10, is never sent.
6. **An extension for 100 parties leaves no room for the filer.** With 100 defendants, a `for_all` of `response` is `ok`. After that, `met` and `extend` for the filer's `reply` are `over_quota`.
7. **One oversized notice leaves other cases' dates stale.** This is settled, and takes extreme input: the 100 extensions above, and then a calendar with one open day a week. The calendar was `ok`, but another case's `show` went on giving 03-16 for 03-22, with no sign but `is_recounting`. The broker used 3.3 GB, and moving that notice's hearing was `unavailable`. No answer names the notice. Withdrawing it mended everything.

## 2027-01-09, of fba257f (a second look at the same code)

**No bug was found.** This review looked where the one above didn't. It adds five gaps for the owner, and the seven above still stand.

### What was tried, on the built broker
- A full or failing disk, by injecting errors into writes, syncs and reads, and by a limit on file size: 56 spells, in about 13,000 requests, with kills. Every `ok` was kept, and no `unavailable` was saved. The 247,000 messages had no gap, and were the same after a restart. A repeat that raced a failing sync was `unconfirmed`, and nobody was told. No real disk was filled.
- Short memory. At a limit of 48 MB, publishing became `unavailable` at about 68,000 notices, and a hearing still moved. At 256 MB and 1 GB, 60 listeners that never read a 16 MB message held up no clerk, and another team got all of its revisions. At 128 MB, publishing that largest notice closed the clerk's connection and sent nothing.
- One flipped bit in the data folder, 160 times. The broker had every message, refused to start, or told the listener that the store can't be read. It never sent a wrong one.
- Recounts' batches and `flagged`'s pages, whose joins aren't proved: up to 3,000 notices with odd Unicode and 100-byte names, with kills, and withdrawals of the notices at a batch's edge. None was skipped.
- Many followers. Moving the hearing of 5,000 notices with 8 rules, 500 parties and 1,000 followers took 52 s, and no other clerk waited over 0.05 s. With 2,000 notices and 200 followers it took 3 s.
- Small messages from a huge schedule. 200 revisions of 400 bytes took 53 s to send, with 99 extensions that each start 30 counts of 1,000 court days. With 10 counts of 30 days, 300 took 0.2 s.
- 3,000 piped requests and then a half close, requests and half a line during a backlog, deeply nested JSON, dates around 1970-01-01 through a restart, a changed token, and README.md's example.

### For the owner to decide, worst first
Each was seen, and each follows README.md or NOTES.md. As above, `acme` files on 03-01, `bolt` and `cogs` owe `response` on 03-15, and `acme` owes `reply` 7 days later.

1. **One clerk's calendar silently undoes another's.** One adds a closure on 03-15, and `response` moves to 03-16. Another adds 07-05 to the copy that they had. That's `ok`, and `response` goes back to 03-15, when the court is closed. Teams get a revision, but neither clerk is warned, and no request reads a calendar back. Should a replacement name what it replaces, as a hearing's `was` does?
2. **A team that follows again is never told that a hearing was vacated.** It hears that `trial` is on 04-08, and unfollows. `trial` is vacated, and the team follows again. It's sent the case afresh, but the last word on `trial` in its inbox is still 04-08.
3. **A mistyped party or court can't be corrected.** Open a case with `blot` for `bolt`, and then add `bolt`. Removing `blot` is a `conflict`, so it owes every response for good. With `bolt`, the only real defendant, extended to 04-30, `reply` stays on 03-22. A case that's opened in `distrct` gets a plain `ok`. Its notices are then `missing_rule`, and moving it to `district` is a `conflict`.
4. **Correcting a notice drops its extensions.** An id can't be reused, so the clerk withdraws the notice and publishes it under a new one. `bolt` was extended to 04-30, and now owes `response` on 03-15. No answer says that the withdrawn notice had records, and a withdrawal can't be undone.
5. **Impossible dates have no flag,** in two more ways than in gap 4 above. With `reply` extended to 03-26, extending `response` for all to 04-30 leaves the reply due before the response. And a response that's due 14 days before a hearing on 03-08 is given as 02-22, a week before the motion was filed.

For whoever runs it: with a hard limit of 1,024 open files, the broker holds 448 connections. Five teams' listeners, each within its 100, then left a clerk with "the broker is full".
