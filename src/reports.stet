// What can be looked up without changing anything.
import ./names { Name }
import ./refusals { Refusal }
import ./schedules { Schedule }
import ./state { Follower, NoticeKey, State }
import ./teams

const page_size = 1_000

// A team may see the other sides' deadlines too, since its own can be counted from them.
pub fn schedule_for_team(state: State, team: Str, case: Name, id: Name) -> Schedule {
  claim if succeeds {
    any party: Name {
      state.follows.row((case, Follower { team, party })) is not none
    }
  }

  claim if succeeds {
    state.docket.row((case, id)) is some(entry)
      and state.schedules.row((case, id, entry.version)) == result
  }

  if not teams.followers(state, case).any(follower => follower.team == team) {
    fail Refusal { code: :not_found, message: "you don't follow a case {case}" }
  }

  state.current_schedule(case, id)
}

pub data FlaggedPage {
  notices: List<NoticeKey>,
  has_more: Bool,
  is_recounting: Bool,  // If so, some revisions haven't gone out yet, and the list may change.
}

// Lists the notices that are waiting for a clerk to supply something.
pub fn flagged(state: State, after: NoticeKey?) -> FlaggedPage {
  var rest = state.docket.all_with_key(it => it.standing, "flagged")
  if after is some(key) { rest = rest.after(key) }

  keys = rest.limit(page_size + 1).keys()
  FlaggedPage {
    notices: copy keys.first_items(page_size),
    has_more: keys.size > page_size,
    is_recounting: state.recounts.size() > 0,
  }
}
