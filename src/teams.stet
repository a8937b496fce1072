// Which teams follow a case, and what goes into their inboxes.
import ./names { Name }
import ./refusals { Refusal }
import ./state { Delivery, Follower, News, State }

const max_followers_per_case = 1_000

// A new follower is sent the case so far, so that no deadline is missed by joining late.
pub fn follow(edit state: State, case: Name, follower: Follower) {
  state.case(case).check_has(follower.party)
  if state.follows.has((case, follower)) { return }
  if state.follows.count_under(case) >= max_followers_per_case {
    fail Refusal { code: :over_quota, message: "a case can have 1,000 followers at most" }
  }

  state.follows.insert((case, follower), true)
  for (key, date) in state.hearings.all().under(case).to_list() {
    deliver(edit state, case, follower, :hearing(key.1, none, date))
  }

  for (key, entry) in state.docket.all().under(case).to_list().sorted_by(row => row.1.position) {
    deliver(edit state, case, follower, :notice(key.1, entry.version))
  }
}

// What's already in the team's inbox stays there.
pub fn unfollow(edit state: State, case: Name, follower: Follower) {
  state.case(case).check_has(follower.party)
  state.follows.remove((case, follower))
}

pub fn followers(state: State, case: Name) -> List<Follower> {
  state.follows.all().under(case).keys().map(key => key.1)
}

pub fn tell_followers(edit state: State, case: Name, news: News) {
  for follower in followers(state, case) { deliver(edit state, case, follower, news) }
}

pub fn deliver(edit state: State, case: Name, follower: Follower, news: News) {
  seq = state.latest_seq(follower.team) + 1
  state.latest_seqs.put(follower.team, seq)
  state.inboxes.insert((follower.team, seq), Delivery { case, party: follower.party, news })
}
