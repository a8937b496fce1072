# Notes

## Rules that must always hold
1. My date is the one that the clerk's rule and the court's calendar give, unless a clerk has extended it. It comes with that rule, and with either every day that was counted or skipped, or the authority that set it.
2. I'm never given a guess. If a rule is missing, or a calendar or a hearing's date that my count needs, I see a flag and no date. Once a vacated hearing's revisions are sent, none of my dates is counted from it, even through a chain or after a crash.
3. I get every deadline of the party that I represent, no other party's as mine, and nothing about a case that I don't follow.
4. When a hearing moves, I'm told each of my dates that changed, all the way down a chain, and none that didn't. While my team follows a case, our inbox's last word on each of its hearings is true.
5. Once a clerk is told that a notice is published, it reaches my inbox once and stays there, even if I'm offline or the broker crashes.
6. Only a clerk can change a rule, a calendar, a case, a notice or a hearing, or record an extension or that a deadline was met.
7. A refused request changes nothing and tells nobody. Whatever else moves, races or crashes, these go or change only when a clerk names them:
   - a hearing's date, by that hearing and that date
   - my confirmed extension or `met` day, by that notice, that deadline and my party
   - a saved rule or holiday, which has to be named in `drop` to go
8. A calendar is never accepted with a holiday that it doesn't cover.
9. Another party's record never changes my date, except through a chain from a deadline that I don't owe.
10. An extension for all never sends me a date from partway through it. Its `ok` names everybody who owes the deadline, once. At least one is in its `parties`, and each of those has that extension, even after a crash.

## Other rules that a user would notice

### Requests and names
- Names are compared exactly, so "Acme" isn't "acme". An unknown case or party is refused, and a notice's unknown kind or hearing is flagged.
- A name can't have a control character, or a space at either end. Beyond ASCII, that's only checked of a court, kind, case, party, hearing, notice or rule that's new. A rule is new if its name isn't saved for that court and kind.
- The letter or digit that a cite or an authority needs is one of Unicode's letters or decimal digits. "½" and the single character "Ⅶ" don't count, and nor does an invisible letter, such as a Hangul filler.
- A request is a `bad_request` if it has an unknown field, or a null `drop`, or is an `extend` with a null `party` or `for_all`. A bad first line or a line that's too long also closes the connection.
- An entry that's both in `drop` and kept is a `bad_request` even if it isn't saved. So is one that couldn't be a name or a date.
- A blank cite or authority that an earlier build saved stays in force, and so does a calendar with a holiday outside its range, which closes nothing. Sending any of them again is refused, and the calendar's correction has to drop that holiday.

### Cases, notices and dates
- A case can't change its court or lose a party. A party that's added owes the deadlines of earlier notices.
- A notice's id can't be used for a different notice, even after a withdrawal.
- `against` can't be empty or name the filer.
- The calendar has to cover every day of a count, even of calendar days, or the deadline is flagged.
- A period of 0 days gives its starting day, which can still roll. A chain continues from a counted date after any roll, and stays inside one notice.
- A hearing, an extension or a `met` day may be on a closed day or outside the calendar, and a `met` day may be in the future.
- An entry lists its parties in the order of the notice's `against`, or else of the case.

### Records
- If it can't be told who owes a deadline, every party is taken to owe it, so a record can replace that party's flag, and a chain continues from the record.
- A party's records count toward a notice's 100 even while it doesn't owe those deadlines, and can't be undone until it does. Undoing its last record frees its place.
- `extend`, `met` and `undo` are judged by all that clerks have supplied, even if a recount has yet to reach the notice. That recount's revision then goes out first, with its own cause.

### Recounts
- A change that affects many notices is confirmed after its first batch of revisions, and the rest follow, even after a crash. Until then `show` gives the dates that teams were last told, and `flagged` says `is_recounting`.
- If recounts overlap, the first to reach a notice brings it wholly up to date, and gives its own `cause`. So a hearing's revision can include a date that a new calendar moved.
- New rules and calendars reach old notices, even those whose deadlines have passed. For an amendment that only governs new filings, a clerk has to use a new kind.
- A recount that can't work a notice out, as when its row is damaged or its schedule would pass 64 MB, logs the failure and keeps trying that batch. Its later notices keep their old dates until that's mended, and other recounts carry on.

### Teams
- A party isn't told of a new cite, authority or skipped day while its date stays the same, or of an extension of a deadline that it has met. `show` has the current working.
- A team that follows two parties of a case gets a message for each.
- A team that stops following keeps what's in its inbox. If it follows again, it's sent the case afresh, including withdrawn notices.
- Listening after a `seq` that the inbox hasn't reached is refused.
- A listener that closes its sending side has hung up, even if some of its backlog hasn't been sent.
- A team that already has 100 connections is told `over_quota` at its next sign-in, and that connection is closed.
- A connection that's silent for five minutes is closed, unless it's listening.
