// Changes a notice's records: its parties' extensions, and the days that they met their deadlines.
import ./calendars { Day }
import ./deliveries { one_if }
import ./freshness { is_in_order }
import ./inputs { Cause }
import ./names { Name }
import ./notices { Notice }
import ./records { Amendment, Extension, Record, Records }
import ./refusals { Refusal }
import ./schedules { Facts }
import ./scopes { edits_only }
import ./state { Entry, NoticeKey, State }
import ./versions { adds_one_version_at_most, facts_about }

// If a recount still owes the notice a revision, that has to go out first, or other parties would
// be told that the record moved their dates. All of a change's revisions have the same cause, so
// the attempt then sends only the recount's, records nothing, and has to be made again as a new
// change.
pub type Attempt<T> = done(T) | try_again

// Changes one party's record for one deadline, and revises what follows from it.
pub fn amend(edit state: State, case: Name, id: Name, amendment: Amendment) -> Attempt<()> {
  spec named = RecordKey { case, id, deadline: amendment.deadline, party: amendment.party }
  claim keeps_other_records(old state, state, named)
  claim if succeeds and result is :done(_) {
    records.is_amended(record_of(old state, named), record_of(state, named), amendment.part)
      and deliveries.sends_what_is_owed(old state, state, amendment.cause())
  }

  claim if succeeds and result is :try_again {
    identical(state.records, (old state).records)
      and any cause: Cause { deliveries.sends_what_is_owed(old state, state, cause) }
  }

  claim if fails { identical(state, old state) }
  claim if succeeds and is_in_order(old state) { is_in_order(state) }
  claim edits_only(old state, state, :records)

  Amendment { deadline, party, .. } = amendment
  facts = facts_unless_withdrawn(state, case, id) else fail not_owed_by(party, deadline)
  if not schedules.lists(facts, deadline, party) { fail not_owed_by(party, deadline) }

  if amendment.day() is some(day) { check_day(facts.notice, day) }
  earlier = state.records_of(case, id)
  amended = records.amended(earlier, amendment)
  replace_records(edit state, (case, id), earlier, amended, amendment.cause())
}

// Of the parties that owe a deadline, those that have an extension for all, and those that kept
// another. Each list is in order of name.
pub data Reach { parties: List<Name>, left_out: List<Name> }

// Gives the extension to each party that owes the deadline and has none, all in one revision.
pub fn extend_for_all(
  edit state: State,
  case: Name,
  id: Name,
  deadline: Name,
  extension: Extension,
) -> Attempt<Reach> {
  // Nobody was named, so nobody loses an extension or a `met` day.
  claim every key: RecordKey {
    (before, after) = (record_of(old state, key), record_of(state, key))
    after.met == before.met and (before.extension is none or after.extension == before.extension)
  }

  // The answer names everybody who owes the deadline, once, and lists at least one as extended.
  claim if succeeds and result is :done(reach) {
    (every party: Name {
      one_if(reach.parties.has(party)) + one_if(reach.left_out.has(party))
        == one_if(is_known_to_owe(old state, RecordKey { case, id, deadline, party }))
    })
      and reach.parties.all_distinct(party => party)
      and reach.left_out.all_distinct(party => party)
      and reach.parties.size > 0
  }

  claim if succeeds and result is :done(reach) {
    (every key: RecordKey {
      before = record_of(old state, key)
      is_owed =
        (key.case, key.id, key.deadline) == (case, id, deadline) and is_known_to_owe(old state, key)
      record_of(state, key).extension
        == if is_owed and before.extension is none { some(extension) } else { before.extension }
    })
      and (every party: Name {
        key = RecordKey { case, id, deadline, party }
        reach.parties.has(party)
          == (is_known_to_owe(old state, key) and record_of(state, key).extension == extension)
      })
      and reach.parties.is_sorted()
      and reach.left_out.is_sorted()
      and deliveries.sends_what_is_owed(old state, state, :extension)
  }

  claim if succeeds and result is :try_again {
    identical(state.records, (old state).records)
      and any cause: Cause { deliveries.sends_what_is_owed(old state, state, cause) }
  }

  // There's no version from partway through, for anyone to be sent.
  claim adds_one_version_at_most(old state, state, (case, id))
  claim if fails { identical(state, old state) }
  claim if succeeds and is_in_order(old state) { is_in_order(state) }
  claim edits_only(old state, state, :records)

  facts = facts_unless_withdrawn(state, case, id) else fail owed_by_nobody(deadline)
  owing = schedules.known_to_owe(facts, deadline)
  if owing.is_empty() { fail owed_by_nobody(deadline) }

  check_day(facts.notice, extension.due)
  earlier = state.records_of(case, id)
  extended = records.extended_for_all(earlier, deadline, owing, extension)
  parties = owing.filter(party => records.find(extended, deadline, party).extension == extension)
  if parties.is_empty() {
    fail Refusal {
      code: :conflict,
      message: "all who owe {deadline} have another extension, so name each party to replace it",
    }
  }

  :done(_) =
    replace_records(edit state, (case, id), earlier, extended, :extension) else return :try_again
  left_out = owing.filter(party => not parties.has(party))
  :done(Reach { parties: parties.sorted(), left_out: left_out.sorted() })
}

// These are today's facts, even if a recount has yet to bring the notice's schedule up to date.
fn facts_unless_withdrawn(state: State, case: Name, id: Name) -> Facts? {
  if state.entry(case, id).is_withdrawn() { return none }
  facts_about(state, state.notice(case, id))
}

fn not_owed_by(party: Name, deadline: Name) -> Refusal {
  Refusal { code: :not_found, message: "that notice has no deadline {deadline} for {party}" }
}

fn owed_by_nobody(deadline: Name) -> Refusal {
  Refusal { code: :not_found, message: "nobody is known to owe {deadline} for that notice" }
}

fn check_day(notice: Notice, day: Day) {
  if day < notice.date.day_number() {
    fail Refusal { code: :bad_request, message: "that's before the notice's date, {notice.date}" }
  }
}

// Saves a notice's new records, and revises it once.
fn replace_records(
  edit state: State,
  key: NoticeKey,
  earlier: Records,
  amended: Records,
  cause: Cause,
) -> Attempt<()> {
  proved require identical(earlier, state.records.row(key) else Map())
  claim if succeeds and result is :done(_) {
    (every other: NoticeKey {
      other == key or identical(state.records.row(other), (old state).records.row(other))
    })
      and (every duty: (Name, Name) { state.records.row(key)?.get(duty) == amended.get(duty) })
      and deliveries.sends_what_is_owed(old state, state, cause)
  }

  claim if succeeds and result is :try_again {
    identical(state.records, (old state).records)
      and any pending: Cause { deliveries.sends_what_is_owed(old state, state, pending) }
  }

  claim adds_one_version_at_most(old state, state, key)
  claim if fails { identical(state, old state) }
  claim if succeeds and is_in_order(old state) and (old state).docket.row(key)?.inputs != some([]) {
    is_in_order(state)
  }

  claim edits_only(old state, state, :records)

  if amended == earlier { return :done(()) }
  records.check_quota(amended)

  (case, id) = key
  entry = state.entry(case, id)
  if pending_cause(state, key, entry) is some(pending) {
    schedule = schedules.work_out(facts_about(state, state.notice(case, id)))
    if schedule != state.schedule(case, id, entry.version) {
      _ = versions.recount(edit state, case, id, pending)
      return :try_again
    }
  }

  state.records.put(key, amended)
  _ = versions.recount(edit state, case, id, cause)
  :done(())
}

// Returns the cause of a recount that has yet to reach the notice, if there is one.
fn pending_cause(state: State, key: NoticeKey, entry: Entry) -> Cause? {
  for input in entry.inputs {
    pending = state.recounts.get(input.key()) else continue
    if pending.done_through is some(done) and key <= done { continue }
    return input.cause()
  }

  none
}

// ## What the claims say of a record

data RecordKey { case: Name, id: Name, deadline: Name, party: Name }

// A record only changes if the clerk named its case, its notice, its deadline and its party.
spec fn keeps_other_records(before: State, after: State, named: RecordKey) -> Bool {
  every other: RecordKey {
    other == named or record_of(after, other) == record_of(before, other)
  }
}

spec fn record_of(state: State, key: RecordKey) -> Record {
  state.records.row((key.case, key.id))?.get((key.deadline, key.party)) else Record {}
}

spec fn is_known_to_owe(state: State, key: RecordKey) -> Bool {
  RecordKey { case, id, deadline, party } = key
  state.notices.row((case, id)) is some(notice)
    and state.cases.row(notice.case) is some(its_case)
    and schedules.is_known_to_owe(freshness.supplied(state, notice, its_case), deadline, party)
}
