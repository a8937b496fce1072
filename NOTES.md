# Notes

## Rules that must always hold
1. My date is the one that the clerk's rule and the court's calendar give, unless a clerk has extended it. It comes with that rule, and with either every day that was counted or skipped, or the authority that set it.
2. I'm never given a guess. If a rule is missing, or a calendar or a hearing's date that my count needs, I see a flag and no date. Once a vacated hearing's revisions are sent, none of my dates is counted from it, even through a chain or after a crash.
3. I get every deadline of the party that I represent, no other party's as mine, and nothing about a case that I don't follow.
4. When a hearing moves, I'm told each of my dates that changed, all the way down a chain, and none that didn't. While my team follows a case, our inbox's last word on each of its hearings is true.
5. Once a clerk is told that a notice is published, it reaches my inbox once and stays there, even if I'm offline or the broker crashes.
6. Only a clerk can change a rule, a calendar, a case, a notice or a hearing, or record an extension or that a deadline was met.
7. A refused request changes nothing and tells nobody. Whatever else moves, races or crashes, these go or change only when a clerk names them:
   - a hearing's date, by that hearing and that date
   - my confirmed extension or `met` day, by that notice, that deadline and my party
   - a saved rule or holiday, which has to be named in `drop` to go
8. A calendar is never accepted with a holiday that it doesn't cover.
9. Another party's record never changes my date, except through a chain from a deadline that I don't owe.
10. An extension for all never sends me a date from partway through it. Its `ok` names everybody who owes the deadline, once. At least one is in its `parties`, and each of those has that extension, even after a crash.

## Other rules that a user would notice

### Requests and names
- Names are compared exactly, so "Acme" isn't "acme". An unknown case or party is refused, and a notice's unknown kind or hearing is flagged.
- A name can't have a control character, or a space at either end. Beyond ASCII, that's only checked of a court, kind, case, party, hearing, notice or rule that's new. A rule is new if its name isn't saved for that court and kind.
- A cite or an authority needs one of Unicode's letters or decimal digits. "½" and the single character "Ⅶ" don't count, and nor does an invisible letter, such as a Hangul filler.
- A request is a `bad_request` if it has an unknown field, or a null `drop`, or is an `extend` with a null `party` or `for_all`. A bad first line or a line that's too long also closes the connection.
- Leaving out a saved rule or holiday that isn't in `drop` is a `conflict`, which lists each one, even a date outside the new range. Any `bad_request` comes first, such as for a holiday outside the range, which names the earliest. A holiday can be renamed without `drop`.
- An entry in `drop` that isn't saved is ignored, so a repeat is `ok`, with `is_new` false. One that's also kept, or that couldn't be a name or a date, is a `bad_request`.
- A blank cite or authority that an earlier build saved stays in force, and so does a calendar with a holiday outside its range, which closes nothing. Sending any of them again is refused, and the calendar's correction has to drop that holiday.

### Cases, notices and dates
- A party that's added to a case owes the deadlines of earlier notices.
- A notice's id can't be used for a different notice, even after a withdrawal.
- `against` can't be empty or name the filer.
- The calendar has to cover every day of a count, even of calendar days, or the deadline is flagged.
- A period of 0 days gives its starting day, which can still roll. An extended date never rolls, and may be earlier than the counted one or replace a flag.
- A chain stays inside one notice, and continues from an extended date, or a counted one after any roll. `{"deadline":…}` does so even once that's met. There's no earliest day while one of those who owe it has none, and if nobody owes it, its counted date serves.
- A hearing, an extension or a `met` day may be on a closed day or outside the calendar, and a `met` day may be in the future.
- A schedule has an entry for each group of parties whose deadline would read the same. An entry lists them in the order of the notice's `against`, or else of the case, and a rule's entries are ordered by their first names.

### Hearings
- A `hearing` that already has that `date` is `ok` whatever `was` says, and so is a `vacate` of one that's vacated. Nobody is told of either.
- Otherwise `was` has to be the hearing's date, or be left out if it has none. If not, the answer is `not_found` for a hearing that was never set, and else a `conflict` that gives its date or says that it's vacated.
- A vacated hearing can be set again, and still counts toward the case's 1,000. A new follower is sent it with neither `date` nor `was`.

### Records
- A party can have both records, and a second of either kind replaces the first. Undoing one that it doesn't have is `ok`. The revision's `cause` is `extension` or `met`, also for an `undo`.
- The first of these refuses a record: `not_found` if the notice doesn't now list that party for that deadline, `bad_request` for a day before the notice's date, and `over_quota`.
- An `extend` with both `party` and `for_all`, with neither, or with `"for_all":false` is a `bad_request`. One for all is `not_found` if nobody is known to owe the deadline, and a `conflict` if they all have another extension.
- An extension for all reaches parties that have met the deadline, but none that only come to owe it later. Its `parties` include any that already had the same `due` and `authority`, and both lists are in order of name.
- If it can't be told who owes a deadline, every party is taken to owe it, so a record can replace that party's flag, and a chain continues from the record. But nobody is known to owe it.
- A party's records apply again if it comes to owe a deadline of that name again. Until then they can't be undone, and still count toward the notice's 100.
- `extend`, `met` and `undo` are judged by all that clerks have supplied, even if a recount has yet to reach the notice. That recount's revision then goes out first, with its own cause.

### Recounts
- A change that affects many notices is confirmed after its first batch of revisions, and the rest follow, even after a crash. Until then `show` gives the dates that teams were last told, and `flagged` says `is_recounting`.
- If recounts overlap, the first to reach a notice brings it wholly up to date, and gives its own `cause`. So a hearing's revision can include a date that a new calendar moved.
- A recount that can't work a notice out, as when its row is damaged, logs the failure and keeps trying that batch, while other recounts carry on. A request whose own change would make a schedule of over 64 MB is `unavailable`.

### Teams
- A party isn't told of a new cite, authority or skipped day while its date stays the same, or of an extension of a deadline that it has met. `show` has the current working.
- A team that follows two parties of a case gets a message for each.
- A team that stops following keeps what's in its inbox. If it follows again, it's sent the case afresh, including withdrawn notices. Its 10 starts a day are counted by UTC.
- Listening after a `seq` that the inbox hasn't reached is refused.
- A listener that closes its sending side has hung up, even if some of its backlog hasn't been sent.
- A team that already has 100 connections is told `over_quota` at its next sign-in, and that connection is closed.
- The largest notice makes a message of 16 MB, and sending it takes about 25 MB. If memory runs short, that connection is dropped, and its team has to listen again.
- A connection that's silent for five minutes is closed, unless it's listening.
