# Court notices with deadlines

A broker that copies each court notice to the legal teams that follow its case, with the deadlines that it starts for their side. Docket clerks supply the calendars and counting rules. Every date comes with its rule, and the days that were counted or skipped or the order that extended it. When a hearing moves, teams are sent just the dates that changed. What hasn't been supplied is flagged, and never guessed.

## Try it

    stet build
    CLERK_TOKENS=dana:example-clerk-token TEAM_TOKENS=red:example-team-token \
      DATA=data tmp/main --listen 127.0.0.1:7400

Paste this into bash in another terminal. A clerk publishes a motion, a team follows its case, and the hearing moves.

    exec 3<>/dev/tcp/127.0.0.1/7400
    cat >&3 <<'END'
    {"op":"sign_in","role":"clerk","token":"example-clerk-token"}
    {"op":"calendar","court":"district","calendar":{"from":"2027-01-01","through":"2027-12-31","weekend":["saturday","sunday"],"holidays":{"2027-02-15":"Presidents Day"}}}
    {"op":"rules","court":"district","kind":"motion","rules":[{"name":"response","cite":"Local Rule 7(b)","owed_by":"opponents","from":"hearing","period":{"days":3,"unit":"court_days","direction":"before","if_closed":"earlier"}}]}
    {"op":"case","case":"cv-1","court":"district","parties":{"acme":"plaintiff","bolt":"defendant"}}
    {"op":"hearing","case":"cv-1","hearing":"dismissal","date":"2027-02-11"}
    {"op":"publish","case":"cv-1","id":"12","kind":"motion","date":"2027-01-08","by":"acme","hearing":"dismissal"}
    END
    timeout 1 cat <&3

    exec 4<>/dev/tcp/127.0.0.1/7400
    cat >&4 <<'END'
    {"op":"sign_in","role":"team","token":"example-team-token"}
    {"op":"follow","case":"cv-1","party":"bolt"}
    {"op":"listen","after":0}
    END
    timeout 1 cat <&4

    echo '{"op":"hearing","case":"cv-1","hearing":"dismissal","was":"2027-02-11","date":"2027-02-18"}' >&3
    timeout 1 cat <&4

The team that follows bolt is told of the move, and then gets this, on one line:

    {"type":"revision","seq":4,"case":"cv-1","party":"bolt","id":"12","cause":"hearing","status":"active",
     "changes":[{"name":"response","was":{"due":"2027-02-08"},"now":{"name":"response","due":"2027-02-12","parties":["bolt"],
       "rule":{"name":"response","cite":"Local Rule 7(b)","owed_by":"opponents","from":"hearing",
         "period":{"days":3,"unit":"court_days","direction":"before","if_closed":"earlier"}},
       "days":{"start":"2027-02-18","counted":["2027-02-17","2027-02-16","2027-02-12"],
         "skipped":[{"date":"2027-02-15","reason":"Presidents Day"},{"date":"2027-02-14","reason":"sunday"},{"date":"2027-02-13","reason":"saturday"}],
         "rolled_past":[]}}}]}

Each of the two token settings lists `name:token` pairs, with commas between them. Make real tokens from 16 random bytes. The broker speaks plain TCP, so put a TLS tunnel in front of it if it listens beyond its own machine. It keeps everything in the folder that DATA names, and never deletes its history. Data that an earlier build saved still opens, but that build may not open it afterward, so take a backup before you upgrade.

## The protocol

Each request is a line of JSON with an `op`, and gets one line with a `type` in reply. The first has to be `sign_in`, with a `role` and a `token`. An `error` has a `message`, and one of the `code`s in src/refusals.stet. A `?` marks an optional field.

A change is answered once it's on disk, and is safe to repeat if nothing else has changed. **But a repeat after later changes can take effect again,** since each request is judged by how things stand now. A repeated extension for all reaches a party that has since come to owe the deadline, or whose extension was undone. A repeated `hearing` sets one that has since been vacated, and a repeated `drop` removes what has since been put back.

| A clerk's `op` | Fields | What it does |
|-|-|-|
| `calendar` | `court`, `calendar`, `drop`? | Replaces a court's whole calendar, so keep the earlier years in it. A holiday before `from` or after `through` is a `bad_request` that names the earliest |
| `rules` | `court`, `kind`, `rules`, `drop`? | Replaces the rules for a kind of notice. `[]` says that it starts no deadlines |
| `case` | `case`, `court`, `parties` | Opens a case, adds parties or corrects their sides: `plaintiff`, `defendant` or `third_party` |
| `hearing` | `case`, `hearing`, `date`, `was`? | Sets a hearing, or moves it from the date that it `was` on |
| `vacate` | `case`, `hearing`, `was` | Takes a hearing off the calendar |
| `publish` | `case`, `id`, `kind`, `date`, `by`?, `against`?, `hearing`?, `text`? | Sends a notice to the case's followers, and returns its whole `schedule` |
| `withdraw` | `case`, `id` | Cancels a notice's deadlines for good |
| `extend` | `case`, `id`, `deadline`, `party` or `for_all`, `due`, `authority` | Sets one party's due date, or that of all who owe it, by the order or stipulation that `authority` names |
| `met` | `case`, `id`, `deadline`, `party`, `date` | Records the day that a party met its deadline |
| `undo` | `case`, `id`, `deadline`, `party`, `what` | Removes the party's `extension` or its `met`, if it has one |
| `show` | `case`, `id` | Returns a notice's current `schedule` |
| `flagged` | `after`? | Lists up to 1,000 flagged notices, each as `[case, id]`. Pass the last one to get more |

A misspelled court or kind can't be told from a new one, so it's accepted, and changes no date in the one that was meant. To show that, the `ok` to `calendar` and to `rules` has `is_new`, which is true just when there was nothing to replace. A repeat gives false, even if the first answer was lost.

| A team's `op` | Fields | What it does |
|-|-|-|
| `follow`, `unfollow` | `case`, `party` | Starts or ends a subscription. A new follower is sent the case's hearings, even vacated ones, and its notices so far |
| `listen` | `after` | Sends the team's messages whose `seq` is above that, and then each new one as it comes |
| `show` | `case`, `id` | Returns every party's deadlines for a notice in a case that the team follows |

A team's messages wait for it while it's offline. To resume, it listens after the last `seq` that it handled.

| Message | What it holds |
|-|-|
| `notice` | The notice, its `status`, and the party's `deadlines`, of which there may be none |
| `hearing` | A hearing's new `date`, and what it `was`. It has no `was` if it had no date, and no `date` if it's vacated. Every follower of the case gets this |
| `revision` | A notice's `status`, and the party's `changes` since it last heard, with their `cause`. A new deadline has no `was`, and a canceled one has no `now`. A `was` has `due`, `met` or `flag` |

### Hearings

In a known case, the first of these that fits answers a `hearing` request:

| If | The answer is |
|-|-|
| The hearing already has `date` | `ok`, and nobody is told, whatever `was` says |
| There's no `was`, and the hearing has no date | `ok`, and it's set |
| There's a `was`, and the hearing was never set | `not_found` |
| The hearing is on `was` | `ok`, and it moves |
| Anything else, such as a move with no `was` | `conflict`, which gives the hearing's present date or says that it's vacated |

So always give `was` for a move. Without it, a misspelled name sets a new hearing.

A `vacate` is `not_found` if the hearing was never set, `ok` with nobody told if it's already vacated, and a `conflict` if it's on another date than `was`. Otherwise its notices become as if it had never been set, and teams get revisions from their dates to flags. A new follower is sent a vacated hearing with neither `date` nor `was`. The hearing can be set again, with no `was`.

### Rules

A rule has no defaults. It needs a `name`, a `cite` that has a letter or a digit in any script, and all of these:

- `owed_by` is `filer`, `opponents`, `plaintiffs`, `defendants`, `third_parties` or `everyone`. The opponents are the notice's `against`, or else the parties on another side than `by`.
- `from` is `"notice"`, `"hearing"`, or names a rule that's listed earlier. `{"deadline":"response"}` continues from its due date, extended or counted, even after it's met. `{"met":"response"}` continues from the day that it was met, and until then from its due date.
- `period` has `days`, a `unit` of `calendar_days` or `court_days`, a `direction` of `after` or `before`, and `if_closed`. That's `later`, `earlier` or `stay`, for a deadline that lands on a day when the court is closed. The starting day is never counted.

A party that owes the earlier deadline too continues from its own day. Any other continues from the earliest day among the parties that owe it, or has `depends_on_flagged` if one of them has no day. **So a filer gets one reply date, however many respond,** and none for each later response. If nobody owes the earlier deadline, its counted date serves.

### Dropping a rule or a holiday

A `rules` request that leaves out a saved rule's name, or a `calendar` request that leaves out a saved holiday's date, is a `conflict` unless its `drop` lists that name or date. The message gives each one that's missing from both, even a date outside the new range. An entry in `drop` that isn't saved is ignored, so a repeat is `ok`, and one that the request also keeps is a `bad_request`. Any `bad_request` comes before the `conflict`.

**A renamed rule doesn't take its records with it.** To rename one is to drop it and add another, so its extensions and `met` days stop applying, and have to be entered again under the new name. They apply again if a rule of the old name comes back.

A holiday can be renamed without `drop`. **Only a lost holiday is caught.** An older copy of a calendar still gets `ok` if it has an old range or an old weekend, or puts back a holiday that was dropped.

### Extensions, and deadlines that were met

An extended deadline has its `due`, with `authority` in place of `days`. An authority needs a letter or a digit, as a cite does. The date may be earlier than the rule's date or replace a flag, and it never rolls. One that was met has `met` in place of `due`, `days`, `authority` and `flag`. Both stay when a hearing, a calendar or a period changes.

A party can have both records, and a second of either kind replaces the first. A party that stops owing a deadline loses it, but its records apply again if it comes to owe one of that name in that notice. The first of these that fits refuses an `extend`, a `met` or an `undo`:

| If | The answer is |
|-|-|
| The notice doesn't now list that party for that deadline, as when it's withdrawn | `not_found` |
| The `due` or `date` is before the notice's date | `bad_request` |
| The notice would have records for over 100 parties | `over_quota` |

Otherwise each party whose date, flag or `met` changed gets one revision, whose `cause` is `extension` or `met`, also for an `undo`. In a schedule, a rule has one entry for each group of parties whose entries are otherwise the same, ordered by the name of each group's first party.

### Extending a deadline for all

With `"for_all":true` in place of `party`, an `extend` goes to the parties that now owe the deadline, including any that have met it. It's one change, so each party gets one revision at most. Each extension can then be replaced or undone by name, and a party that only comes to owe the deadline later doesn't get one.

**A party that already has an extension of that deadline keeps it,** even if it came from an earlier `for_all`. The `ok` has `parties`, which lists those that owe the deadline and now have this `due` and `authority`, in order of name. If others owe it, the `ok` also has `left_out`, which lists them in the same order. Name each of those if the order covers it too.

An `extend` with both fields, with neither, or with `"for_all":false` is a `bad_request`. After that it's refused as in the table above, but is `not_found` if nobody is known to owe the deadline. That includes a notice that lacks the filer that would tell. Last, it's a `conflict` if `parties` would be empty, so a second order for the same deadline has to name each party.

### Flags

If a court has no rules for a notice's kind, its `status` is `missing_rule`. A deadline that can't be counted has a `flag` in place of `due`: `no_calendar`, `outside_calendar`, `no_hearing_date`, `no_filer`, `rolls_past_start` or `depends_on_flagged`. src/schedules.stet explains each. Once a clerk supplies what was missing, the teams get a revision.

### Limits

A name has up to 100 bytes, a cite or an authority 1,000, a notice's text 16 KB and a clerk's line 128 KB. A calendar has up to 500 holidays, a kind 32 rules and a period 1,000 days. A case has up to 500 parties, 1,000 followers, 1,000 hearings, counting vacated ones, and 10,000 notices. A team can have 100 connections open, and can start following one party of a case 10 times a day, by UTC.

A notice at all of those limits makes a message of 16 MB, and each connection that's being sent one takes about 25 MB. If memory runs short, such a connection is dropped, and its team has to listen again.

Parties whose chains start on different days each have their own counts, so records can make a schedule about 100 times as large. It has to fit in 64 MB, and a change that would pass that is `unavailable`. With a two-day weekend, 100 extensions that each start 31 counts of 1,000 court days fit, and one more change to that notice then takes about half a second. Where the court sits once a week and has 500 holidays, only 12 fit.

## What's proved

### Dates

- **A counted date follows its rule.** It has exactly the rule's number of days, and each day on the way is listed as counted or skipped. It rolls to the nearest open day on the side that the rule names, so it's only on a closed day if the rule says `stay`. It's never on the wrong side of its start. A day is closed exactly when the calendar has it as a holiday or a weekend day. An extended date isn't counted, so none of this applies to it.
- **No date is guessed.** A party sees the day that it met a deadline, or else its extension, or else a date counted on the supplied calendar, from the start that's described under Rules. It sees a flag only if what the flag says is true, so no flag hides a date that could be counted. A notice with no rules is flagged, and has no deadlines.
- **A deadline lists each party that owes it, once, and nobody else.** Parties with the same outcome share an entry, and the entries are in order. If it takes a filer to tell who owes it, and the notice names none, every party without a record gets a flag.
- **No date is left stale.** After every change, a notice that isn't withdrawn either has the dates that today's rules, calendar, parties, hearing and records give, or is waiting for a recount. While it waits, teams still see its old dates. A long recount runs in batches, and it's only tested that each starts where the last one ended, that the recount finishes, and that one which keeps failing holds up no other recount.

### Extensions, and deadlines that were met

A record is a party's extension or its `met` day.

- **A saved record changes only when a clerk names its notice, deadline and party.** Changing an extension leaves the `met` day alone, and the other way around. A refused request changes neither. But a record only shows while its party owes a deadline of that name, so dropping the rule or correcting the party's side can take it out of the schedule.
- **An extension for all goes to just the parties that are known to owe the deadline and have no extension of it yet.** The answer names everybody who owes it, once. Its `parties` are just those that now have this extension, and there's at least one. The rest are `left_out`, and both lists are in order of name. Those that get it do so in one new schedule, so there's no date from partway through to be sent.
- **Another party's record never changes my date or flag,** unless mine is counted through a deadline that I don't owe.

### Hearings, rules and calendars

- **A hearing only loses or changes its date if the clerk names that hearing and that date.** A request with `was` never makes a new hearing, and a refused `hearing` or `vacate` changes nothing. A clerk who gives the hearing's present date isn't refused, unless the store fails or a new schedule is too large for it.
- **No date is still counted from a vacated hearing once the recounts are done,** directly or through a chain. A record stays, and so does what's counted from one. This rests on "No date is left stale", and has the same gaps.
- **A saved rule or holiday only goes if the clerk names it in `drop`,** in the request that replaces those rules or that calendar.
- **A calendar is never accepted with a holiday that it doesn't cover.**

### Messages and access

- **Every change puts just what's owed in each inbox, once.** A case's followers get each new notice, and each hearing that's set, moved or vacated. They get a revision exactly when the notice's status changes, or their party gains or loses a deadline, or one has a new date, flag or `met`. A new follower gets the notices and the hearings as they stand, including vacated ones. Nobody else gets anything.
- **While a team follows a case, its inbox's last word on each of the case's hearings is true,** even if it has been away. This rests on the checks below, that no message is altered and that they're numbered with no gaps. A team that came back under an earlier build, which sent no vacated hearings, has to unfollow and follow again for this to hold.
- **A message says what its schedule does.** A notice has all of the party's deadlines and no others, each with its rule, and its flag, its `met` day or its due date. A due date has either every day that was counted or skipped, or its authority. A revision has each deadline that changed, once, with what it was and what it is.
- **Only a clerk's token leads to a clerk's changes.** A team can only change its own subscriptions and read its own inbox, and no clerk's change alters a subscription. A team's `show` only works in a case that it follows. That keeps no case private, since any team may follow any party of any case.

### Where the proofs stop

The proofs cover working out dates, changing the saved data and making up messages. These are only tested:

- **Getting from a request to the change that it asks for.** That includes reading it, passing on the right fields, saving the change before answering `ok`, and withdrawing no notice but the one that's named. It also includes the limits, the checks on names, cites and authorities, each refusal's `code` and message, and, except as said above, which requests are refused.
- **Getting from an inbox to its team.** Messages are sent in batches, and it's proved that one batch is in order and skips none. That the next starts where it ended, and that they're written as JSON and sent, isn't proved.
- **Races, crashes and disk faults,** including that a confirmed notice or extension outlasts a crash.
- The order of the messages that one change sends, that a waiting recount's revision goes out before a record's, listing the flagged notices, and reading the tokens from the settings.

The proofs trust Stet's libraries for the store, dates and checking a token, and they don't rule out a panic. They start from an empty store, so a schedule that an earlier build saved may list a party twice until it's next recounted.

Three rules are checked on every change, and nothing is saved if one is broken. No notice, schedule or message is ever altered or removed. A team's messages are numbered with no gaps. Its inbox only gains them for a case and party that it follows.

Four tests do random work in two courts, while teams keep diaries from their messages alone, and compare every date, flag, record, rule and day with a separate, plain model. test/largest.py runs the built broker at its limits.
