# Reviews

## 2027-01-09, of 6e8f377 (extending a deadline for all)

**No bug was found.** Some gaps that README.md and NOTES.md name could hurt a user, and are listed below for the owner.

### What was tried, on the built broker
- 444 random runs of 220 steps, with 193 kills, against a model written for this review. They mixed calendars, rules, parties, hearings, withdrawals, following, and all of `extend`, `for_all`, `met` and `undo`. Every `show`, every record's refusal and about 110,000 messages matched.
- Four clerks racing to extend 700 notices for all, while a fifth moved their hearing and changed their rules, through 25 kills and stops. Each confirmed extension stayed, and three teams' 160,011 messages each had no gap or repeat, and led to the dates that `show` gave.
- Odd input: repeated, null and unknown fields, bad dates and numbers, odd Unicode, half a line, and counts at the ends of the years 0000 and 9999.
- Strangers, a team that sends a clerk's requests, bad token settings, 1,900 listeners, and one that's silent for over five minutes.
- Size: a new calendar for 150,000 notices took 3.5 s, and held up no clerk. With 100 extensions that each start 31 counts of 1,000 court days, a change took 0.7 s, and reading 100 revisions 7 s.
- The data folder: each file halved or removed after a clean stop, the folder linked or replaced while in use, a second broker on it, and data from the first landed build, killed during a recount. It either had every message or refused, to start or to save.

A full disk and a shortage of memory weren't tried.

### For the owner to decide, worst first
Each was seen. Unless it says otherwise, `acme` files on 03-01, and `bolt` and `cogs` owe `response` on 03-15. All dates are in 2027.

1. **A second order for all is `ok`, and changes nothing.** Extend for all to 04-30, and then to 03-30 by another order. The answer is `{"type":"ok","parties":[]}`, nobody is told, and both parties keep 04-30, a month too late. A clerk can't correct a mistyped `for_all` with another one either. This is NOTES.md's open question. Should it replace the first, or be refused when it leaves a party out?
2. **A late repeat isn't always safe,** though README.md says that a change is safe to repeat. Extend for all to 04-30, undo that for `cogs`, add the defendant `dyne`, and send the first request again, as a client that lost its answer would. `cogs` and `dyne` both go from 03-15 to 04-30, which no order gave them. In the same way, repeating the request that first set a hearing sets it again after it's vacated.
3. **Renaming a rule drops its records from every notice.** `bolt` is extended to 04-30, and `cogs` has met its deadline. Send the same rule under the name `opposition`. Both then owe it on 03-15. The teams get a revision, but the clerk gets a plain `ok`, and nothing is flagged.
4. **An extension can end up after the hearing, with no flag.** `response` is due 14 days before a hearing on 04-08, and is extended to 03-30. Move the hearing to 03-22. Teams are told of the move, but `response` stays on 03-30, and `flagged` doesn't list the notice.
5. **After a backup is restored, a team can miss a notice without knowing.** A team has heard `seq` 10, and the backup ends at 9. Listening after 10 is refused at first. But once two more notices are published it's accepted, and the first of them, the new `seq` 10, is never sent.
6. **An extension for 100 parties leaves no room for the filer.** With 100 defendants, a `for_all` of `response` is `ok`. After that, `met` and `extend` for the filer's `reply` are `over_quota`.
7. **One oversized notice leaves other cases' dates stale.** This is settled, and takes extreme input: the 100 extensions above, and then a calendar with one open day a week. The calendar was `ok`, but another case's `show` went on giving 03-16 for 03-22, with no sign but `is_recounting`. The broker used 3.3 GB, and moving that notice's hearing was `unavailable`. No answer names the notice. Withdrawing it mended everything.
