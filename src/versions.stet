// Gives a published notice a new version of its schedule, and tells the teams that this concerns.
import ./deliveries { copies, one_if }
import ./freshness
import ./inputs { Cause }
import ./names { Name }
import ./notices { Notice }
import ./revisions
import ./schedules { Facts, Schedule }
import ./state { Delivery, Follower, NoticeKey, State }
import ./teams
import ./workloads { Work }

// Works a notice's schedule out again. Returns the work that this took, for sizing a batch.
pub fn recount(edit state: State, case: Name, id: Name, cause: Cause) -> Work {
  claim revises_no_other_notice(old state, state, (case, id))
  claim if (old state).docket.row((case, id)) is some(earlier)
      and earlier.inputs.size > 0
      and freshness.is_filed(old state, (case, id), earlier) {
    state.docket.row((case, id)) is some(entry)
      and freshness.is_filed(state, (case, id), entry)
      and freshness.is_fresh(state, (case, id), entry)
  }

  claim adds_one_version_at_most(old state, state, (case, id))
  claim deliveries.revises(old state, state, cause)

  facts = facts_about(state, state.notice(case, id))
  schedule = schedules.work_out(facts)
  workloads.of_working_out(facts, schedule) + revise(edit state, case, id, schedule, cause)
}

// Replaces a notice's schedule, and tells the followers that this concerns. Returns the work of
// comparing the two schedules and, if they differ, of going through the followers.
pub fn revise(edit state: State, case: Name, id: Name, after: Schedule, cause: Cause) -> Work {
  claim revises_no_other_notice(old state, state, (case, id))
  claim state.docket.row((case, id)) is some(entry)
    and state.schedules.row((case, id, entry.version)) == after
  claim if (old state).docket.row((case, id)) is some(earlier)
      and (old state).schedules.row((case, id, earlier.version)) is some(was)
      and earlier.is_flagged == was.is_flagged() {
    state.docket.row((case, id))?.is_flagged == after.is_flagged()
  }

  claim adds_one_version_at_most(old state, state, (case, id))
  claim deliveries.revises(old state, state, cause)

  var entry = state.docket.get((case, id)) else panic("only a notice on the docket is revised")
  before = state.schedule(case, id, entry.version)
  work = workloads.of_comparing(before, after)
  if after == before { return work }

  entry.version += 1
  entry.is_flagged = after.is_flagged()
  followers = teams.followers(state, case)
  for done, follower in followers {
    invariant every team: Text {
      every it: Delivery {
        is_told = followers[..done].has(Follower { team, party: it.party })
          and revisions.is_news(before, after, it.party)
        is_it = it.case == case and it.news == :revision(id, entry.version, cause)
        copies(state, team, it) == copies(old state, team, it) + one_if(is_it and is_told)
      }
    }

    if revisions.concerns(before, after, follower.party) {
      teams.deliver(edit state, case, follower, :revision(id, entry.version, cause))
    }
  }

  state.schedules.insert((case, id, entry.version), after)
  state.docket.put((case, id), entry)
  work + followers.size
}

pub fn facts_about(state: State, notice: Notice) -> Facts {
  claim state.cases.row(notice.case) is some(its_case)
    and identical(result, freshness.supplied(state, notice, its_case))

  case = state.cases.get(notice.case) else panic("a notice's case is never removed")
  Facts {
    notice,
    parties: case.parties,
    rules: state.rule_sets.get((case.court, notice.kind)),
    calendar: state.calendars.get(case.court),
    hearing_date: if notice.hearing is some(name) {
      state.hearings.get((notice.case, name))?.date
    } else {
      none
    },
    records: state.records_of(notice.case, notice.id),
  }
}

// No other notice's entry or schedules change, and this one keeps its inputs.
spec fn revises_no_other_notice(before: State, after: State, key: NoticeKey) -> Bool {
  after.docket.row(key)?.inputs == before.docket.row(key)?.inputs
    and (every other: NoticeKey {
      other == key or after.docket.row(other) == before.docket.row(other)
    })
    and every version: (Name, Name, Int) {
      if before.schedules.row(version) is some(schedule) {
        after.schedules.row(version) == schedule
      }
    }
}

pub spec fn adds_one_version_at_most(before: State, after: State, key: NoticeKey) -> Bool {
  if before.docket.row(key) is some(earlier) {
    after.docket.row(key) is some(entry) and entry.version <= earlier.version + 1
  }
}
