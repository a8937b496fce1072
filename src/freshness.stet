// Says what it means for the stored schedules to be up to date. Only proofs use this.
import ./assurances
import ./cases { Case }
import ./inputs { Input, InputKey }
import ./names { Name }
import ./notices { Notice }
import ./schedules { Deadline, Facts }
import ./state { Entry, NoticeKey, State }

// Each notice has the schedule that today's rules, calendar, parties, hearing and records give, or
// else a recount has yet to reach it.
pub spec fn is_in_order(state: State) -> Bool { is_in_order_but_for(state, none) }

// `changed` is an input whose recount is about to begin.
pub spec fn is_in_order_but_for(state: State, changed: Input?) -> Bool {
  every key: NoticeKey {
    if state.docket.row(key) is some(entry) {
      is_filed(state, key, entry)
        and (is_fresh(state, key, entry)
          or awaits_recount(state, key, entry)
          or (changed is some(input) and entry.inputs.has(input)))
    }
  }
}

// State.rules has the proof that every change keeps it so.
pub proof fn a_new_store_is_in_order() { claim is_in_order(State {}) }

pub proof fn nothing_is_stale_once_recounts_are_done(state: State, key: NoticeKey) {
  require is_in_order(state), every input: InputKey { state.recounts.row(input) is none }
  claim if state.docket.row(key) is some(entry) { is_fresh(state, key, entry) }
}

// What's left is a flag, or the party's own record. It's the same for a hearing that was never set.
// With no party, this is about the entry for a deadline that nobody owes.
pub proof fn no_date_outlasts_a_vacated_hearing(
  state: State,
  key: NoticeKey,
  at: Int,
  party: Name?,
  entry: Deadline,
) {
  require is_in_order(state), every input: InputKey { state.recounts.row(input) is none }
  claim if state.notices.row(key) is some(notice)
      and notice.hearing is some(name)
      and state.hearings.row((key.0, name))?.date is none
      and state.cases.row(key.0) is some(case)
      and state.rule_sets.row((case.court, notice.kind)) is some(rules)
      and assurances.rests_on_hearing(supplied(state, notice, case), rules, at, party)
      and state.docket.row(key) is some(filed)
      and state.schedules.row((key.0, key.1, filed.version)) is some(schedule)
      and schedule.deadlines.has(entry)
      and entry.rule == rules[at]
      and (if party is some(own) { entry.parties.has(own) } else { entry.parties.size == 0 }) {
    entry.outcome is not :due(_)
  }

  if state.notices.row(key) is some(notice)
      and state.cases.row(key.0) is some(case)
      and state.docket.row(key) is some(filed)
      and state.schedules.row((key.0, key.1, filed.version)) is some(schedule) {
    assurances.nothing_is_counted_from_a_missing_hearing(
      supplied(state, notice, case),
      schedule,
      at,
      party,
      entry,
    )
  }
}

// The notice is indexed under its inputs unless it's withdrawn, and as flagged if it has a flag.
pub spec fn is_filed(state: State, key: NoticeKey, entry: Entry) -> Bool {
  state.notices.row(key) is some(notice)
    and (notice.case, notice.id) == key
    and state.cases.row(notice.case) is some(case)
    and state.schedules.row((key.0, key.1, entry.version)) is some(schedule)
    and entry.is_flagged == schedule.is_flagged()
    and if schedule.status is :withdrawn {
      entry.inputs.size == 0 and schedule.deadlines.size == 0
    } else {
      every input: Input {
        entry.inputs.has(input) == inputs.bears_on(input, notice, case.court)
      }
    }
}

pub spec fn is_fresh(state: State, key: NoticeKey, entry: Entry) -> Bool {
  state.notices.row(key) is some(notice)
    and state.cases.row(notice.case) is some(case)
    and state.schedules.row((key.0, key.1, entry.version)) is some(schedule)
    and (schedule.status is :withdrawn
      or schedules.is_right(supplied(state, notice, case), schedule))
}

// What the clerks have supplied that bears on a notice.
pub spec fn supplied(state: State, notice: Notice, case: Case) -> Facts {
  Facts {
    notice,
    parties: case.parties,
    rules: state.rule_sets.row((case.court, notice.kind)),
    calendar: state.calendars.row(case.court),
    hearing_date: match notice.hearing {
      some(name) => state.hearings.row((notice.case, name))?.date
      none => none
    },
    records: state.records.row((notice.case, notice.id)) else Map(),
  }
}

spec fn awaits_recount(state: State, key: NoticeKey, entry: Entry) -> Bool {
  any input in entry.inputs {
    state.recounts.row(input.key()) is some(recount) and is_after(key, recount.done_through)
  }
}

pub spec fn is_after(key: NoticeKey, last: NoticeKey?) -> Bool {
  if last is some(done) { done < key } else { true }
}

pub spec fn depends_on(state: State, key: NoticeKey, input: InputKey) -> Bool {
  state.docket.row(key) is some(entry) and entry.inputs.any(it => it.key() == input)
}
