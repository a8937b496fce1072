// Publishes a notice, and withdraws one.
import ./checks
import ./deliveries
import ./freshness { is_in_order }
import ./inputs { Cause }
import ./names { Name }
import ./notices { Notice }
import ./refusals { Refusal }
import ./schedules { Schedule }
import ./scopes { edits_only }
import ./state { Entry, State }
import ./teams
import ./versions

// Returns the notice's schedule. Publishing the same notice again changes nothing, so a clerk who
// got no reply can safely repeat it.
pub fn publish(edit state: State, notice: Notice) -> Schedule {
  claim if succeeds {
    every cause: Cause { deliveries.sends_what_is_owed(old state, state, cause) }
  }

  claim if succeeds and is_in_order(old state) { is_in_order(state) }
  claim edits_only(old state, state, :notices)
  claim if succeeds {
    state.notices.row((notice.case, notice.id)) == notice
      and state.docket.row((notice.case, notice.id)) is some(entry)
      and state.schedules.row((notice.case, notice.id, entry.version)) == result
  }

  key = (notice.case, notice.id)
  if state.notices.get(key) is some(earlier) {
    if earlier == notice { return state.current_schedule(notice.case, notice.id) }
    fail Refusal { code: :conflict, message: "a different notice already has that id" }
  }

  checks.check_notice(state, notice)
  schedule = schedules.work_out(versions.facts_about(state, notice))
  state.notices.insert(key, notice)
  court = state.case(notice.case).court
  state.docket.insert(key, Entry {
    position: state.docket.count_under(notice.case),
    version: 1,
    inputs: inputs.of_notice(notice, court),
    is_flagged: schedule.is_flagged(),
  })

  state.schedules.insert((notice.case, notice.id, 1), schedule)
  teams.tell_followers(edit state, notice.case, :notice(notice.id, 1))
  schedule
}

// Cancels a notice's deadlines for good. To correct one, withdraw it and publish under a new id.
pub fn withdraw(edit state: State, case: Name, id: Name) {
  claim if succeeds { deliveries.sends_what_is_owed(old state, state, :withdrawal) }
  claim if succeeds and is_in_order(old state) { is_in_order(state) }
  claim edits_only(old state, state, :schedules)
  claim if succeeds {
    state.docket.row((case, id)) is some(entry)
      and state.schedules.row((case, id, entry.version))?.status == :withdrawn
  }

  // With no inputs, it's never recounted. `Entry.is_withdrawn` relies on this too.
  state.docket.put((case, id), Entry { ..state.entry(case, id), inputs: [] })
  withdrawn = Schedule { status: :withdrawn, deadlines: [] }
  _ = versions.revise(edit state, case, id, withdrawn, :withdrawal)
}
