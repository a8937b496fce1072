// Says which tables a clerk's change may edit. Only proofs use this.
import ./state { State }

pub type Subject = calendars | rule_sets | cases | hearings | notices | records | schedules

// A change edits its subject's table, and the ones that keep schedules up to date and tell the
// teams. Every other table stays as it was, including any that's added later.
pub spec fn edits_only(before: State, after: State, subject: Subject) -> Bool {
  State { docket, schedules, recounts, inboxes, latest_seqs, .. } = after
  revised = State { ..before, docket, schedules, recounts, inboxes, latest_seqs }
  match subject {
    :calendars => identical(after, State { ..revised, calendars: after.calendars })
    :rule_sets => identical(after, State { ..revised, rule_sets: after.rule_sets })
    :cases => identical(after, State { ..revised, cases: after.cases })
    :hearings => identical(after, State { ..revised, hearings: after.hearings })
    :notices => identical(after, State { ..revised, notices: after.notices })
    :records => identical(after, State { ..revised, records: after.records })
    :schedules => identical(after, revised)
  }
}
