# Notes

## Open questions
- **Should a team that came back under an earlier build be told of the hearings that it missed?** Rule 16 says that its last word on them is true, but the ticket also says that saved inboxes open as they were. For now nothing is added, so such a team keeps a vacated hearing's old date until it unfollows and follows again.

Those that the owner has settled are at the end.

## Rules that must always hold
1. My date is the one that the clerk's rule and the court's calendar give, unless a clerk has extended it. It comes with that rule, and with either every day that was counted or skipped, or the authority that set it.
2. I'm never given a guess. If a rule is missing, or a calendar or a hearing's date that my count needs, I see a flag and no date.
3. I get every deadline of the party that I represent, and no other party's as mine.
4. When a hearing moves, I'm told each of my dates that changed, all the way down a chain, and none that didn't.
5. I'm sent nothing about a case that I don't follow.
6. Once a clerk is told that a notice is published, it reaches my inbox once and stays there, even if I'm offline or the broker crashes.
7. Only a clerk can change a rule, a calendar, a case, a notice or a hearing, or record an extension or that a deadline was met.
8. A hearing that has a date loses or changes it only when the clerk names that hearing and that date. A refused request changes nothing and tells nobody.
9. A calendar is never accepted with a holiday that it doesn't cover.
10. Once a vacated hearing's revisions are sent, none of my dates is counted from it, even through a chain or after a crash.
11. Once confirmed, my extension or `met` day changes only when a clerk names that notice, that deadline and my party, whatever else moves or crashes.
12. Another party's record never changes my date, except through a chain from a deadline that I don't owe.
13. The `ok` to an extension for all names everybody who owes the deadline, once. At least one is in its `parties`, and each of those has that extension, even after a crash.
14. An extension for all never sends me a date from partway through it.
15. A saved rule or holiday goes only when a clerk names it in `drop`, even if clerks race.
16. While my team follows a case, our inbox's last word on each of its hearings is true.

## Other rules that a user would notice
- Names are compared exactly, so "Acme" isn't "acme". An unknown case or party is refused, and a notice's unknown kind or hearing is flagged.
- A name can't have a control character, or a space at either end. Beyond ASCII, that's only checked of a court, kind, case, party, hearing, notice or rule that's new. A rule is new if its name isn't saved for that court and kind.
- A request with an unknown field is refused. A bad first line or a line that's too long also closes the connection.
- The calendar has to cover every day of a count, even of calendar days, or the deadline is flagged.
- A calendar that an earlier build saved with a holiday outside its range stays in force, and that holiday closes nothing. Sending it again is refused, and its correction has to drop that holiday.
- A chain continues from the earlier deadline's extended date, or its counted date after any roll, or with `{"met":…}` from the day that it was met. It stays inside one notice.
- A period of 0 days gives its starting day, which can still roll.
- If it can't be told who owes a deadline, every party gets its flag. Each is then taken to owe it, so a record can replace that flag, and a chain continues from the record. But nobody is known to owe it, so it can't be extended for all.
- An entry lists its parties in the order of the notice's `against`, or else of the case. A rule's entries are ordered by the first name in each list.
- An extension or a `met` day may be on a closed day or outside the calendar.
- The letter or digit that a cite or an authority needs is one of Unicode's letters or decimal digits. "½" and the single character "Ⅶ" don't count, and nor does an invisible letter, such as a Hangul filler.
- A blank cite or authority that an earlier build saved stays in force. Sending it again is refused.
- A new authority for the same date, or an extension of a deadline that's met, is saved without telling that party.
- An `extend` whose `party` or `for_all` is null is a `bad_request`.
- An entry that's both in `drop` and kept is a `bad_request` even if it isn't saved. So is a `drop` that's null, or that has an entry which couldn't be a name or a date.
- A party's records count toward a notice's 100 even while it doesn't owe those deadlines, and can't be undone until it does. Undoing its last record frees its place.
- `extend`, `met` and `undo` are judged by all that clerks have supplied, even if a recount has yet to reach the notice. That recount's revision then goes out first, with its own cause.
- A case can't change its court or lose a party. A notice's id can't be used for a different notice, even after a withdrawal.
- `against` can't be empty or name the filer. A party that it names twice owes each deadline once.
- A hearing can be set on any day, even a closed one.
- A change that affects many notices is confirmed after its first batch of revisions, and the rest follow, even after a crash. Until then `show` gives the dates that teams were last told, and `flagged` says `is_recounting`.
- A team that follows two parties of a case gets a message for each.
- A team that stops following keeps what's in its inbox. If it follows again, it's sent the case afresh, including withdrawn notices.
- Listening after a `seq` that the inbox hasn't reached is refused.
- A listener that closes its sending side has hung up, even if some of its backlog hasn't been sent.
- A team that already has 100 connections is told `over_quota` at its next sign-in, and that connection is closed.
- A connection that's silent for five minutes is closed, unless it's listening.

### Settled by the owner
- An opponent is every party on another side than the filer's, unless the clerk names the parties that a filing is against. With three sides, that may give a party a deadline too many, but never one too few.
- Any team may follow any case, once it has signed in. There are no ethical walls between teams.
- New rules and calendars reach old notices, even those whose deadlines have passed. For an amendment that only governs new filings, a clerk has to use a new kind.
- A party that's added to a case owes the deadlines of earlier notices.
- A team isn't told of a new cite or new skipped days when its date stays the same. `show` has the current working.
- If recounts overlap, the first to reach a notice brings it wholly up to date, and gives its own `cause`. So a hearing's revision can include a date that a new calendar moved.
- A recount that can't work a notice out, as when its row is damaged, logs the failure and keeps trying that batch. Its later notices keep their old dates until that's mended, and other recounts carry on.
- The limits of 100 connections a team, and 10 starts of a subscription a day, stay.
- A schedule's size has no limit of its own. A request that would pass the store's 64 MB is `unavailable`, and changes nothing. If a recount's later batch meets such a notice, it keeps failing until a clerk withdraws the notice or shortens its rules.
- A `met` day may be in the future.
- An extension for all never replaces one that a party has.
