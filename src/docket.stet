// Keeps each notice with the schedule that it has under the rules and dates supplied so far.
import ./calendars { Day }
import ./deliveries { copies, one_if }
import ./freshness { is_in_order }
import ./inputs { Cause }
import ./names { Name }
import ./notices { Notice }
import ./records { Amendment, Extension, Record, Records }
import ./refusals { Refusal }
import ./revisions
import ./schedules { Facts, Schedule }
import ./state { Delivery, Entry, Follower, NoticeKey, State }
import ./teams

const max_notices_per_case = 10_000

// Returns the notice's schedule. Publishing the same notice again changes nothing, so a clerk who
// got no reply can safely repeat it.
pub fn publish(edit state: State, notice: Notice) -> Schedule {
  claim if succeeds {
    every cause: Cause { deliveries.sends_what_is_owed(old state, state, cause) }
  }

  claim if succeeds and is_in_order(old state) { is_in_order(state) }
  claim identical(state.follows, (old state).follows)
  claim identical(state.calendars, (old state).calendars)
  claim identical(state.rule_sets, (old state).rule_sets)
  claim identical(state.hearings, (old state).hearings)
  claim identical(state.records, (old state).records)
  claim if succeeds {
    state.notices.row((notice.case, notice.id)) == notice
      and state.docket.row((notice.case, notice.id)) is some(entry)
      and state.schedules.row((notice.case, notice.id, entry.version)) == result
  }

  key = (notice.case, notice.id)
  if state.notices.get(key) is some(earlier) {
    if earlier == notice { return state.current_schedule(notice.case, notice.id) }
    fail Refusal { code: :conflict, message: "a different notice already has that id" }
  }

  check_parties(state, notice)
  check_new_names(state, notice)
  position = state.docket.count_under(notice.case)
  if position >= max_notices_per_case {
    fail Refusal { code: :over_quota, message: "a case can have 10,000 notices at most" }
  }

  schedule = schedules.work_out(facts_about(state, notice))
  state.notices.insert(key, notice)
  court = state.case(notice.case).court
  state.docket.insert(key, Entry {
    position,
    version: 1,
    inputs: inputs.of_notice(notice, court),
    is_flagged: schedule.is_flagged(),
  })

  state.schedules.insert((notice.case, notice.id, 1), schedule)
  teams.tell_followers(edit state, notice.case, :notice(notice.id, 1))
  schedule
}

fn check_parties(state: State, notice: Notice) {
  case = state.case(notice.case)
  if notice.by is some(filer) { case.check_has(filer) }

  opponents = notice.against else return
  for party in opponents { case.check_has(party) }

  // An empty list is more likely a client's default than a filing that nobody has to answer.
  if opponents.is_empty() or opponents.any(party => party == notice.by) {
    fail Refusal { code: :bad_request, message: "`against` has to name parties, but not the filer" }
  }
}

fn check_new_names(state: State, notice: Notice) {
  names.check_new(notice.id)
  court = state.case(notice.case).court
  if not state.rule_sets.has((court, notice.kind)) { names.check_new(notice.kind) }
  if notice.hearing is some(name) and not state.hearings.has((notice.case, name)) {
    names.check_new(name)
  }
}

// Cancels a notice's deadlines for good. To correct one, withdraw it and publish under a new id.
pub fn withdraw(edit state: State, case: Name, id: Name) {
  claim if succeeds { deliveries.sends_what_is_owed(old state, state, :withdrawal) }
  claim if succeeds and is_in_order(old state) { is_in_order(state) }
  claim identical(state.follows, (old state).follows)
  claim identical(state.calendars, (old state).calendars)
  claim identical(state.rule_sets, (old state).rule_sets)
  claim identical(state.hearings, (old state).hearings)
  claim identical(state.records, (old state).records)
  claim if succeeds {
    state.docket.row((case, id)) is some(entry)
      and state.schedules.row((case, id, entry.version))?.status == :withdrawn
  }

  // With no inputs, it's never recounted.
  state.docket.put((case, id), Entry { ..state.entry(case, id), inputs: [] })
  _ = revise(edit state, case, id, Schedule { status: :withdrawn, deadlines: [] }, :withdrawal)
}

// Changes one party's record for one deadline, and revises what follows from it.
//
// If a recount still owes the notice a revision, this sends just that and returns false, so call it
// again in a new change. Otherwise other parties would be told that this record moved their dates.
pub fn amend(edit state: State, case: Name, id: Name, amendment: Amendment) -> Bool {
  spec named = (case, id, amendment.deadline, amendment.party)
  claim keeps_other_records(old state, state, named)
  claim if succeeds and result {
    records.is_amended(record_of(old state, named), record_of(state, named), amendment.part)
      and deliveries.sends_what_is_owed(old state, state, amendment.cause())
  }

  claim if succeeds and not result {
    identical(state.records, (old state).records)
      and any cause: Cause { deliveries.sends_what_is_owed(old state, state, cause) }
  }

  claim if fails { identical(state, old state) }
  claim if succeeds and is_in_order(old state) { is_in_order(state) }
  claim identical(state.follows, (old state).follows)
  claim identical(state.calendars, (old state).calendars)
  claim identical(state.rule_sets, (old state).rule_sets)
  claim identical(state.hearings, (old state).hearings)

  is_withdrawn = state.entry(case, id).inputs.is_empty()
  facts = facts_about(state, state.notice(case, id))
  Amendment { deadline, party, .. } = amendment
  if is_withdrawn or not schedules.lists(facts, deadline, party) {
    fail Refusal { code: :not_found, message: "that notice has no deadline {deadline} for {party}" }
  }

  if amendment.day() is some(day) { check_day(facts.notice, day) }
  earlier = state.records_of(case, id)
  amended = records.amended(earlier, amendment)
  replace_records(edit state, (case, id), earlier, amended, amendment.cause())
}

// Of the parties that owe a deadline, those that have an extension for all, and those that kept
// another. Each list is in order of name.
pub data Reach { parties: List<Name>, left_out: List<Name> }

// Gives the extension to each party that owes the deadline and has none, all in one revision.
//
// Where `amend` would return false, this returns none, and has to be called again in the same way.
pub fn extend_for_all(
  edit state: State,
  case: Name,
  id: Name,
  deadline: Name,
  extension: Extension,
) -> Reach? {
  // Nobody was named, so nobody loses an extension or a `met` day.
  claim every key: (Name, Name, Name, Name) {
    (before, after) = (record_of(old state, key), record_of(state, key))
    after.met == before.met and (before.extension is none or after.extension == before.extension)
  }

  // The answer names everybody who owes the deadline, once, and lists at least one as extended.
  claim if succeeds and result is some(reach) {
    (every party: Name {
      one_if(reach.parties.has(party)) + one_if(reach.left_out.has(party))
        == one_if(is_known_to_owe(old state, (case, id, deadline, party)))
    })
      and reach.parties.all_distinct(party => party)
      and reach.left_out.all_distinct(party => party)
      and reach.parties.size > 0
  }

  claim if succeeds and result is some(reach) {
    (every key: (Name, Name, Name, Name) {
      before = record_of(old state, key)
      is_owed = (key.0, key.1, key.2) == (case, id, deadline) and is_known_to_owe(old state, key)
      record_of(state, key).extension
        == if is_owed and before.extension is none { some(extension) } else { before.extension }
    })
      and (every party: Name {
        key = (case, id, deadline, party)
        reach.parties.has(party)
          == (is_known_to_owe(old state, key) and record_of(state, key).extension == extension)
      })
      and reach.parties.is_sorted()
      and reach.left_out.is_sorted()
      and deliveries.sends_what_is_owed(old state, state, :extension)
  }

  claim if succeeds and result is none {
    identical(state.records, (old state).records)
      and any cause: Cause { deliveries.sends_what_is_owed(old state, state, cause) }
  }

  // There's no version from partway through, for anyone to be sent.
  claim adds_one_version_at_most(old state, state, (case, id))
  claim if fails { identical(state, old state) }
  claim if succeeds and is_in_order(old state) { is_in_order(state) }
  claim identical(state.follows, (old state).follows)
  claim identical(state.calendars, (old state).calendars)
  claim identical(state.rule_sets, (old state).rule_sets)
  claim identical(state.hearings, (old state).hearings)

  is_withdrawn = state.entry(case, id).inputs.is_empty()
  facts = facts_about(state, state.notice(case, id))
  owing = schedules.known_to_owe(facts, deadline)
  if is_withdrawn or owing.is_empty() {
    fail Refusal { code: :not_found, message: "nobody is known to owe {deadline} for that notice" }
  }

  check_day(facts.notice, extension.due)
  earlier = state.records_of(case, id)
  extended = records.extended_for_all(earlier, deadline, owing, extension)
  parties = owing.filter(party => records.find(extended, deadline, party).extension == extension)
  if parties.is_empty() {
    fail Refusal {
      code: :conflict,
      message: "all who owe {deadline} have another extension, so name each party to replace it",
    }
  }

  if not replace_records(edit state, (case, id), earlier, extended, :extension) { return none }
  left_out = owing.filter(party => not parties.has(party))
  Reach { parties: parties.sorted(), left_out: left_out.sorted() }
}

fn check_day(notice: Notice, day: Day) {
  if day < notice.date.day_number() {
    fail Refusal { code: :bad_request, message: "that's before the notice's date, {notice.date}" }
  }
}

// Saves a notice's new records, and revises it once. Returns false if a recount's revision had to
// go out in place of that.
fn replace_records(
  edit state: State,
  key: NoticeKey,
  earlier: Records,
  amended: Records,
  cause: Cause,
) -> Bool {
  proved require identical(earlier, state.records.row(key) else Map())
  claim if succeeds and result {
    (every other: NoticeKey {
      other == key or identical(state.records.row(other), (old state).records.row(other))
    })
      and (every duty: (Name, Name) { state.records.row(key)?.get(duty) == amended.get(duty) })
      and deliveries.sends_what_is_owed(old state, state, cause)
  }

  claim if succeeds and not result {
    identical(state.records, (old state).records)
      and any pending: Cause { deliveries.sends_what_is_owed(old state, state, pending) }
  }

  claim adds_one_version_at_most(old state, state, key)
  claim if fails { identical(state, old state) }
  claim if succeeds and is_in_order(old state) and (old state).docket.row(key)?.inputs != some([]) {
    is_in_order(state)
  }

  claim identical(state.follows, (old state).follows)
  claim identical(state.calendars, (old state).calendars)
  claim identical(state.rule_sets, (old state).rule_sets)
  claim identical(state.hearings, (old state).hearings)

  if amended == earlier { return true }
  records.check_quota(amended)

  (case, id) = key
  entry = state.entry(case, id)
  if pending_cause(state, key, entry) is some(pending) {
    schedule = schedules.work_out(facts_about(state, state.notice(case, id)))
    if schedule != state.schedule(case, id, entry.version) {
      _ = recount(edit state, case, id, pending)
      return false
    }
  }

  state.records.put(key, amended)
  _ = recount(edit state, case, id, cause)
  true
}

// Returns the cause of a recount that has yet to reach the notice, if there is one.
fn pending_cause(state: State, key: NoticeKey, entry: Entry) -> Cause? {
  for input in entry.inputs {
    pending = state.recounts.get(input.key()) else continue
    if pending.done_through is some(done) and key <= done { continue }
    return input.cause()
  }

  none
}

// Works a notice's schedule out again. Returns a rough measure of the work that it took.
pub fn recount(edit state: State, case: Name, id: Name, cause: Cause) -> Int {
  claim changes_only(old state, state, (case, id))
  claim if (old state).docket.row((case, id)) is some(earlier)
      and earlier.inputs.size > 0
      and freshness.is_filed(old state, (case, id), earlier) {
    state.docket.row((case, id)) is some(entry)
      and freshness.is_filed(state, (case, id), entry)
      and freshness.is_fresh(state, (case, id), entry)
  }

  claim adds_one_version_at_most(old state, state, (case, id))
  claim deliveries.revises(old state, state, cause)

  facts = facts_about(state, state.notice(case, id))
  schedule = schedules.work_out(facts)
  unlisted_days = if facts.calendar is some(calendar) {
    schedule.unlisted_days(calendar, has_records: not facts.records.is_empty())
  } else {
    0
  }

  revise(edit state, case, id, schedule, cause) + unlisted_days + facts.records.size
}

// Replaces a notice's schedule, and tells the followers that this concerns.
fn revise(edit state: State, case: Name, id: Name, after: Schedule, cause: Cause) -> Int {
  claim changes_only(old state, state, (case, id))
  claim state.docket.row((case, id)) is some(entry)
    and state.schedules.row((case, id, entry.version)) == after
  claim if (old state).docket.row((case, id)) is some(earlier)
      and (old state).schedules.row((case, id, earlier.version)) is some(was)
      and earlier.is_flagged == was.is_flagged() {
    state.docket.row((case, id))?.is_flagged == after.is_flagged()
  }

  claim adds_one_version_at_most(old state, state, (case, id))
  claim deliveries.revises(old state, state, cause)

  var entry = state.docket.get((case, id)) else panic("only a notice on the docket is revised")
  before = state.schedule(case, id, entry.version)
  work = before.size() + after.size()
  if after == before { return work }

  entry.version += 1
  entry.is_flagged = after.is_flagged()
  followers = teams.followers(state, case)
  for done, follower in followers {
    invariant every team: Text {
      every it: Delivery {
        is_told = followers[..done].has(Follower { team, party: it.party })
          and revisions.is_news(before, after, it.party)
        is_it = it.case == case and it.news == :revision(id, entry.version, cause)
        copies(state, team, it) == copies(old state, team, it) + one_if(is_it and is_told)
      }
    }

    if revisions.concerns(before, after, follower.party) {
      teams.deliver(edit state, case, follower, :revision(id, entry.version, cause))
    }
  }

  state.schedules.insert((case, id, entry.version), after)
  state.docket.put((case, id), entry)
  work + followers.size
}

fn facts_about(state: State, notice: Notice) -> Facts {
  claim state.cases.row(notice.case) is some(its_case)
    and identical(result, freshness.supplied(state, notice, its_case))

  case = state.cases.get(notice.case) else panic("a notice's case is never removed")
  Facts {
    notice,
    parties: case.parties,
    rules: state.rule_sets.get((case.court, notice.kind)),
    calendar: state.calendars.get(case.court),
    hearing_date: if notice.hearing is some(name) {
      state.hearings.get((notice.case, name))?.date
    } else {
      none
    },
    records: state.records_of(notice.case, notice.id),
  }
}

// No other notice's entry or schedules change, and this one keeps its inputs.
spec fn changes_only(before: State, after: State, key: NoticeKey) -> Bool {
  after.docket.row(key)?.inputs == before.docket.row(key)?.inputs
    and (every other: NoticeKey {
      other == key or after.docket.row(other) == before.docket.row(other)
    })
    and every version: (Name, Name, Int) {
      if before.schedules.row(version) is some(schedule) {
        after.schedules.row(version) == schedule
      }
    }
}

spec fn adds_one_version_at_most(before: State, after: State, key: NoticeKey) -> Bool {
  if before.docket.row(key) is some(earlier) {
    after.docket.row(key) is some(entry) and entry.version <= earlier.version + 1
  }
}

// A record only changes if the clerk named its case, its notice, its deadline and its party.
pub spec fn keeps_other_records(
  before: State,
  after: State,
  named: (Name, Name, Name, Name),
) -> Bool {
  every other: (Name, Name, Name, Name) {
    other == named or record_of(after, other) == record_of(before, other)
  }
}

spec fn record_of(state: State, key: (Name, Name, Name, Name)) -> Record {
  (case, id, deadline, party) = key
  state.records.row((case, id))?.get((deadline, party)) else Record {}
}

spec fn is_known_to_owe(state: State, key: (Name, Name, Name, Name)) -> Bool {
  (case, id, deadline, party) = key
  state.notices.row((case, id)) is some(notice)
    and state.cases.row(notice.case) is some(its_case)
    and schedules.is_known_to_owe(freshness.supplied(state, notice, its_case), deadline, party)
}
