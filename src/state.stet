// The stored data, and the rules that every change to it has to follow.
import time
import server/saved_state
import server/store
import ./calendars { Calendar }
import ./cases { Case }
import ./deliveries
import ./freshness { is_in_order }
import ./inputs { Cause, Input, InputKey }
import ./names { Name }
import ./notices { Notice }
import ./records { Records }
import ./recounts
import ./refusals { Refusal }
import ./rulebook { RuleSet }
import ./schedules { Schedule }
import ./teams

// A case, and the id of one of its notices.
pub type NoticeKey = (Name, Name)

// A notice's line on the docket.
pub data Entry {
  position: Int,  // The number of notices that its case had before it.
  version: Int,   // That of its current schedule, counting from 1.
  inputs: List<Input>,
  is_flagged: Bool,
}

// Withdrawing a notice clears its inputs, so that it's never recounted. Any other notice has some.
// Its schedule's status says the same, but that's a large row on disk.
pub fn Entry.is_withdrawn(self) -> Bool { @inputs.is_empty() }

// Work that's left after an input changed. Its notices are recounted in the order of their keys.
pub data Recount { input: Input, done_through: NoticeKey? }

pub data DocketIndexes { input: store.Index<InputKey>, standing: store.Index<Text> }

pub DocketIndexes is store.Indexes<NoticeKey, Entry> {
  fn add_keys(edit self, _key: NoticeKey, entry: Entry) {
    claim every key: InputKey {
      @input.has(key) == ((old @input).has(key) or entry.inputs.any(input => input.key() == key))
    }

    claim every key: Text {
      @standing.has(key) == ((old @standing).has(key) or (entry.is_flagged and key == "flagged"))
    }

    for input in entry.inputs { @input.add(input.key()) }
    if entry.is_flagged { @standing.add("flagged") }
  }
}

// One that's been vacated has no date.
pub data Hearing { date: time.Date? }

pub Hearing is store.Row {
  version = 2
  fn upgrade(take date: time.Date) -> Hearing { Hearing { date } }
}

// A team, and a party that it represents.
pub data Follower { team: Text, party: Name }
pub Follower is Ordered

// How many times a subscription was begun on a day, which is counted in UTC from 1970.
pub data Joins { day: Int, count: Int }

// An item in a team's inbox. It refers to a schedule, so many followers don't mean many copies.
pub data Delivery { case: Name, party: Name, news: News }

pub type News =
  | notice(id: Name, version: Int)
  | revision(id: Name, version: Int, cause: Cause)          // since the version before
  | hearing(name: Name, was: time.Date?, date: time.Date?)  // with no date, it was vacated

pub type State {
  pub calendars: store.Table<Name, Calendar> = store.Table(),         // by court
  pub rule_sets: store.Table<(Name, Name), RuleSet> = store.Table(),  // by court and kind
  pub cases: store.Table<Name, Case> = store.Table(),
  pub hearings: store.Table<(Name, Name), Hearing> = store.Table(),  // by case and name
  pub docket: store.Table<NoticeKey, Entry, store.InMemory, DocketIndexes> = store.Table(),
  pub recounts: store.Table<InputKey, Recount> = store.Table(),
  pub follows: store.Table<(Name, Follower), Bool> = store.Table(),  // a set, by case
  pub joins: store.Table<(Name, Follower), Joins> = store.Table(),
  pub latest_seqs: store.Table<Text, Int> = store.Table(),  // by team

  // These only grow, so they're kept on disk. A schedule's key is its notice's, and its version.
  pub notices: store.Table<NoticeKey, Notice, store.OnDisk> = store.Table(),
  pub schedules: store.Table<(Name, Name, Int), Schedule, store.OnDisk> = store.Table(),
  pub inboxes: store.Table<(Text, Int), Delivery, store.OnDisk> = store.Table(),  // by team and seq

  // These can be large, and are only read to work a schedule out.
  pub records: store.Table<NoticeKey, Records, store.OnDisk> = store.Table(),
}

pub State is store.Tables

pub const database = saved_state.Database<State>.new()

pub fn State.new() -> State { State {} }

pub State is saved_state.Stored {
  // This runs after every change, and nothing is saved if a rule is broken.
  fn rules(before: State, after: State, edit tx: saved_state.Tx) {
    history_is_fixed = after.notices.all_old_rows(before.notices, _ => false)
      and after.schedules.all_old_rows(before.schedules, _ => false)
      and after.docket.all_changes(before.docket, (_, _, entry) => entry is not none)
    tx.guard_rule("what was published is never changed or removed", history_is_fixed)

    only_followers_hear = after.inboxes.all_changes(before.inboxes, (key, earlier, delivery) => {
      earlier is none
        and delivery is some(it)
        and after.follows.has((it.case, Follower { team: key.0, party: it.party }))
    })

    tx.guard_rule(
      "an inbox only grows, and only by cases that its team follows",
      only_followers_hear,
    )

    // A team resumes by `seq`, so a gap would stop it, and one that's reused would hide a message.
    has_no_gaps = after.latest_seqs.all_changes(before.latest_seqs, (team, was, latest) => {
      first = (was else 0) + 1
      latest is some(last)
        and first <= last
        and every seq in first..=last { after.inboxes.has((team, seq)) }
    })
      and after.inboxes.all_changes(before.inboxes, (key, _, _) => {
        before.latest_seq(key.0) < key.1 <= after.latest_seq(key.0)
      })

    tx.guard_rule("a team's messages are numbered in order, with no gaps", has_no_gaps)

    // These never run. They're proved of every change, including any that's added later.
    if not tx.skips_proof {
      proved require any cause: Cause { deliveries.sends_what_is_owed(before, after, cause) }
      proved require if has_no_gaps { deliveries.only_appends(before, after) }
      proved require identical(after.follows, before.follows)
        or any own: (Name, Follower) { teams.changes_only_subscription(before, after, own) }
      proved require every court: Name {
        if after.calendars.row(court) is some(calendar) {
          calendar.covers_its_holidays() or identical(before.calendars.row(court), some(calendar))
        }
      }

      proved require if is_in_order(before)
          and every input: InputKey { recounts.resumes_in_place(before, input) } {
        is_in_order(after)
      }
    }
  }
}

pub fn State.case(self, name: Name) -> Case {
  @cases.get(name) else fail Refusal { code: :not_found, message: "there's no case {name}" }
}

pub fn State.notice(self, case: Name, id: Name) -> Notice {
  @notices.get((case, id)) else panic("every notice on the docket is kept")
}

pub fn State.records_of(self, case: Name, id: Name) -> Records {
  @records.get((case, id)) else Map()
}

pub fn State.schedule(self, case: Name, id: Name, version: Int) -> Schedule {
  @schedules.get((case, id, version)) else panic("every version of a schedule is kept")
}

pub fn State.current_schedule(self, case: Name, id: Name) -> Schedule {
  @schedule(case, id, @entry(case, id).version)
}

pub fn State.entry(self, case: Name, id: Name) -> Entry {
  @docket.get((case, id))
    else fail Refusal { code: :not_found, message: "there's no notice {id} in the case {case}" }
}

// A team's messages are numbered from 1, so this is 0 if it has none.
pub fn State.latest_seq(self, team: Str) -> Size { @latest_seqs.get(team) else 0 }
