# Court notices with deadlines

This broker copies each court notice to the legal teams that follow its case, with the deadlines that it starts for their side. Docket clerks supply the calendars and the counting rules, and publish the notices. Every date comes with its rule and the days that were counted or skipped. When a hearing moves, teams are sent just the dates that changed. What hasn't been supplied is flagged, and never guessed.

This page uses three words of its own:
- A notice's **schedule** is all of its deadlines, for every party.
- A **record** is something that a clerk enters about one party's deadline. It's either an extension, or the day that the deadline was met.
- A **recount** works schedules out again after a calendar, rules, parties or a hearing changed. A long one finishes in the background.

## Try it

Build the broker and start it.

    stet build
    CLERK_TOKENS=dana:example-clerk-token TEAM_TOKENS=red:example-team-token \
      DATA=data tmp/main --listen 127.0.0.1:7400

Paste this into bash in another terminal. A clerk publishes a motion, a team follows its case, and the hearing moves.

    exec 3<>/dev/tcp/127.0.0.1/7400
    cat >&3 <<'END'
    {"op":"sign_in","role":"clerk","token":"example-clerk-token"}
    {"op":"calendar","court":"district","calendar":{"from":"2027-01-01","through":"2027-12-31","weekend":["saturday","sunday"],"holidays":{"2027-02-15":"Presidents Day"}}}
    {"op":"rules","court":"district","kind":"motion","rules":[{"name":"response","cite":"Local Rule 7(b)","owed_by":"opponents","from":"hearing","period":{"days":3,"unit":"court_days","direction":"before","if_closed":"earlier"}}]}
    {"op":"case","case":"cv-1","court":"district","parties":{"acme":"plaintiff","bolt":"defendant"}}
    {"op":"hearing","case":"cv-1","hearing":"dismissal","date":"2027-02-11"}
    {"op":"publish","case":"cv-1","id":"12","kind":"motion","date":"2027-01-08","by":"acme","hearing":"dismissal"}
    END
    timeout 1 cat <&3

    exec 4<>/dev/tcp/127.0.0.1/7400
    cat >&4 <<'END'
    {"op":"sign_in","role":"team","token":"example-team-token"}
    {"op":"follow","case":"cv-1","party":"bolt"}
    {"op":"listen","after":0}
    END
    timeout 1 cat <&4

    echo '{"op":"hearing","case":"cv-1","hearing":"dismissal","was":"2027-02-11","date":"2027-02-18"}' >&3
    timeout 1 cat <&4

The team that follows bolt is told of the move, and then gets this, on one line:

    {"type":"revision","seq":4,"case":"cv-1","party":"bolt","id":"12","cause":"hearing","status":"active",
     "changes":[{"name":"response","was":{"due":"2027-02-08"},"now":{"name":"response","due":"2027-02-12","parties":["bolt"],
       "rule":{"name":"response","cite":"Local Rule 7(b)","owed_by":"opponents","from":"hearing",
         "period":{"days":3,"unit":"court_days","direction":"before","if_closed":"earlier"}},
       "days":{"start":"2027-02-18","counted":["2027-02-17","2027-02-16","2027-02-12"],
         "skipped":[{"date":"2027-02-15","reason":"Presidents Day"},{"date":"2027-02-14","reason":"sunday"},{"date":"2027-02-13","reason":"saturday"}],
         "rolled_past":[]}}}]}

Each token setting lists `name:token` pairs, with commas between them. Make real tokens from 16 random bytes. The broker speaks plain TCP, so put a TLS tunnel in front of it if it listens beyond its own machine. It keeps everything in the folder that DATA names, and never deletes its history. Take a backup before you upgrade, since an earlier build may not open what a later one saved.

## The protocol

Each request is a line of JSON with an `op`, and gets one line with a `type` in reply. The first has to be `sign_in`, with a `role` and a `token`. A change is answered once it's on disk. A `?` below marks an optional field, and NOTES.md has the finer rules.

| A clerk's `op` | Fields | What it does |
|-|-|-|
| `calendar` | `court`, `calendar`, `drop`? | Replaces a court's whole calendar, so keep the earlier years in it |
| `rules` | `court`, `kind`, `rules`, `drop`? | Replaces the rules for a kind of notice. `[]` says that it starts no deadlines |
| `case` | `case`, `court`, `parties` | Opens a case, adds parties or corrects their sides: `plaintiff`, `defendant` or `third_party` |
| `hearing` | `case`, `hearing`, `date`, `was`? | Sets a hearing, or moves it from the date that it `was` on |
| `vacate` | `case`, `hearing`, `was` | Takes a hearing off the calendar, which turns its deadlines into flags |
| `publish` | `case`, `id`, `kind`, `date`, `by`?, `against`?, `hearing`?, `text`? | Sends a notice to the case's followers, and returns its schedule |
| `withdraw` | `case`, `id` | Cancels a notice's deadlines for good |
| `extend` | `case`, `id`, `deadline`, `party` or `"for_all":true`, `due`, `authority` | Sets a due date, by the order or stipulation that `authority` names |
| `met` | `case`, `id`, `deadline`, `party`, `date` | Records the day that a party met its deadline |
| `undo` | `case`, `id`, `deadline`, `party`, `what` | Removes the party's `extension` or its `met` |
| `show` | `case`, `id` | Returns a notice's schedule |
| `flagged` | `after`? | Lists up to 1,000 flagged notices, each as `[case, id]`. Pass the last one to get more |

To leave a saved rule or holiday out, list its name or date in `drop`. An extension for all goes to each party that now owes the deadline and has no extension of it yet. Its `ok` lists the `parties` that have it, and any that were `left_out`. Extend each of those by name if the order covers it too.

| A team's `op` | Fields | What it does |
|-|-|-|
| `follow`, `unfollow` | `case`, `party` | Starts or ends a subscription. A new follower is sent the case's hearings and notices so far |
| `listen` | `after` | Sends the team's messages whose `seq` is above that, and then each new one |
| `show` | `case`, `id` | Returns a notice's schedule, in a case that the team follows |

A team's messages wait for it while it's offline. To resume, it listens after the last `seq` that it handled.

| Message | What it holds |
|-|-|
| `notice` | The notice, its `status`, and the party's `deadlines`, if any |
| `hearing` | A hearing's `date` unless it's vacated, and any date that it `was` on |
| `revision` | A notice's `status`, and the party's `changes` with their `cause`. A new deadline has no `was`, and a canceled one has no `now` |

A deadline has a `due` date with its `days` or its `authority`, or else the day that it was `met`, or else a `flag`.

### Rules

A rule needs a `name`, a `cite` and all of these:

- `owed_by` is `filer`, `opponents`, `plaintiffs`, `defendants`, `third_parties` or `everyone`. The opponents are the notice's `against`, or else the parties on another side than `by`.
- `from` is `"notice"`, `"hearing"` or a rule that's listed earlier. `{"deadline":"response"}` continues from that rule's due date. `{"met":"response"}` continues from the day that it was met, and until then from its due date.
- `period` has `days`, a `unit` of `calendar_days` or `court_days`, a `direction` of `after` or `before`, and `if_closed`. That's `later`, `earlier` or `stay`, for a deadline that lands on a closed day. The starting day is never counted.

A party that owes the earlier deadline too continues from its own day. Any other continues from the earliest day among those who owe it, so a filer gets one reply date, however many respond.

### Flags

Once a clerk supplies what was missing, the teams get a revision.

| Flag | What it means |
|-|-|
| `missing_rule` | The court has no rules for this kind of notice. This one is the notice's `status` |
| `no_calendar` | The court has no calendar |
| `outside_calendar` | The count needs a day that the calendar doesn't cover |
| `no_hearing_date` | The notice names no hearing, or one that isn't set or was vacated |
| `no_filer` | The rule is for the filer or its opponents, and the notice doesn't say who they are |
| `rolls_past_start` | Rolling off a closed day would put the date on the wrong side of its start |
| `depends_on_flagged` | It counts from a deadline that has no date |

### Errors

An `error` has a `message` and a `code`.

| Code | What it means |
|-|-|
| `bad_request` | The request is malformed, or a value is out of range |
| `unauthorized` | The token is wrong |
| `not_found` | There's no such case, party, notice, hearing or deadline |
| `conflict` | The request contradicts what's saved |
| `over_quota` | It would pass a limit on a case, a notice or a team |
| `unavailable` | Nothing was changed, and it may work later |
| `unconfirmed` | The change may have been saved, so send it again |

## Limits, and what to do about them

### For a clerk
- **A case's mistyped court or party can't be corrected.** Open the case again under a new name, move its notices by withdrawing and publishing them, and have its teams follow the new one.
- **Other typos can look like something new.** The `ok` to `calendar` or `rules` has `is_new`, which is true if there was nothing to replace, so check it. Always give `was` when you move a hearing.
- **No flag marks a date before its own notice, an extension past its hearing, or a reply due before its response.** Check the schedule with `show` after you extend a deadline or move a hearing.
- **A notice that's withdrawn and published again leaves its records behind.** Read them with `show` before you withdraw it, and enter them under the new id.
- **A renamed rule leaves its records behind too.** Enter them again under the new name.
- **New rules and calendars reach old notices,** even those whose deadlines have passed. For rules that only govern new filings, use a new kind. For a calendar, keep the past days as they were.
- **An older copy of a calendar is only refused if it loses a holiday.** It can bring back an old range, an old weekend or a dropped holiday, so start from the latest copy.
- **A repeated request can take effect again after later changes,** as when it brings back an extension that was undone. So only repeat one whose answer you've just lost.
- **An extension for 100 parties leaves no room for the filer's records,** since a notice can have records for only 100. Undo one party's records to free its place, or publish such a filing as two notices, each `against` half of the parties.
- **One oversized notice keeps later ones stale until it's withdrawn,** even in other cases. A recount stops at a schedule that would pass 64 MB, which takes many extensions that each start very long counts. `flagged` then keeps saying `is_recounting`, but doesn't name the notice. Look for one with many extensions, and withdraw it or shorten its rules.

### For a team, and whoever runs the broker
- **After a backup is restored, a team that resumes from its old `seq` can miss a notice,** since the numbers are used again. Tell every team to listen after 0, and to rebuild its dates from those messages.
- **With a hard limit of 1,024 open files the broker holds 448 connections, so listeners can shut clerks out.** Raise the limit that `ulimit -Hn` shows before you start it.
- **A team that left a case and came back under an earlier build may still have a vacated hearing's old date.** It should unfollow, and follow again.
- **No case is private.** Any team that can sign in may follow any party, and no setting prevents that.

### Sizes
A name has up to 100 bytes, a cite or an authority 1,000, a notice's text 16 KB and a clerk's line 128 KB. A calendar has up to 500 holidays, a kind 32 rules and a period 1,000 days. A case has up to 500 parties, 1,000 followers, 1,000 hearings and 10,000 notices. A team can have 100 connections, and can start following one party of a case 10 times a day.

## What's proved

- **A counted date follows its rule.** It has exactly the rule's number of days, lists each day that was counted or skipped, and rolls only as the rule says.
- **No date is guessed.** A party sees the day that it met a deadline, or else its extension, or else a date counted on the supplied calendar. It sees a flag only if what the flag says is true.
- **A deadline lists each party that owes it, once, and nobody else.** If there's no telling who owes it, every party is listed.
- **No date is left stale.** After every change, a notice that isn't withdrawn either has today's dates or is waiting for a recount. So once the recounts are done, no date is counted from a vacated hearing.
- **A hearing's date or a record is only replaced or removed if a clerk names it,** and a rule or a holiday only goes if it's in `drop`. But a record only shows while its party owes that deadline.
- **A calendar is never accepted with a holiday that it doesn't cover.**
- **An extension for all goes, in one step, to just those who are known to owe the deadline and have no extension of it.** Its answer names everybody who's known to owe it, once.
- **Another party's record never changes my date,** unless mine is counted through a deadline that I don't owe.
- **Every change puts just what's owed in each inbox, once.** Followers get each new notice and each change to a hearing. They get a revision exactly when a notice's status changes, or their party gains or loses a deadline, or one has a new date, flag or `met`. Each message says what its schedule does, and a follower's last word on each hearing is true.
- **Only a clerk's token leads to a clerk's changes.** A team can only change its own subscriptions, read its own inbox, and be shown the cases that it follows.

The proofs trust Stet's libraries for the store, dates and tokens, and they don't rule out a panic. They start from an empty store, so they don't cover what an earlier build saved.

Three more rules are checked on every change, and the proof of a hearing's last word rests on them. No notice, schedule or message is ever altered or removed. A team's messages are numbered with no gaps. Its inbox only gains them for a case and party that it follows.

## What's only tested

- Getting from a request to its change is only tested. That includes reading it, saving before answering, withdrawing only the notice that's named, the limits, the checks on names, cites and authorities, and most of which requests are refused and with what code.
- So is getting from an inbox to its team, the order of one change's messages, listing the flagged notices and reading the settings.
- So is that a long recount resumes in the right place and finishes, which "No date is left stale" relies on.
- So are races, crashes and disk faults, including that a confirmed change outlasts a crash.

The tests in src/scenes/ run the real broker on a simulated network and disk. Those in src/model/ do random work, and compare every date and message with a separate, plain model. test/largest.py runs the built broker at its limits. To check everything, run `stet prove --thorough` and then `stet test --thorough --scripts`.
