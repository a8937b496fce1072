// Which teams follow a case, and what goes into their inboxes.
import ./deliveries { copies, one_if }
import ./inputs { Cause }
import ./names { Name }
import ./refusals { Refusal }
import ./state { Delivery, Follower, Hearing, Joins, News, State }

const max_followers_per_case = 1_000
const max_joins_per_day = 10

// A new follower is sent the case so far, so that no deadline is missed by joining late.
pub fn follow(edit state: State, case: Name, follower: Follower, now: Moment) {
  claim if succeeds { state.follows.row((case, follower)) is not none }
  claim changes_only_subscription(old state, state, (case, follower))
  claim if succeeds {
    every cause: Cause { deliveries.sends_what_is_owed(old state, state, cause) }
  }

  state.case(case).check_has(follower.party)
  if state.follows.has((case, follower)) { return }
  if state.follows.count_under(case) >= max_followers_per_case {
    fail Refusal {
      code: :over_quota,
      message: "a case can have {max_followers_per_case.with_commas()} followers at most",
    }
  }

  count_join(edit state, (case, follower), now)
  state.follows.insert((case, follower), true)
  deliver_each(edit state, case, follower, hearings_so_far(state, case))
  deliver_each(edit state, case, follower, notices_so_far(state, case))
}

// Each join adds a whole docket to an inbox for good, so a team that kept leaving and coming back
// could fill the disk.
fn count_join(edit state: State, subscription: (Name, Follower), now: Moment) {
  day = now.seconds().floor_div(24h.seconds())
  earlier = if state.joins.get(subscription) is some(it) and it.day == day { it.count } else { 0 }
  if earlier >= max_joins_per_day {
    fail Refusal {
      code: :over_quota,
      message: "you can follow that party {max_joins_per_day} times a day at most",
    }
  }

  state.joins.put(subscription, Joins { day, count: earlier + 1 })
}

// This includes the vacated ones, whose old dates a returning team may still have.
fn hearings_so_far(state: State, case: Name) -> List<News> {
  claim result.all_distinct(news => news)
  claim every news: News {
    result.has(news)
      == (news is :hearing(name, none, date)
        and state.hearings.row((case, name)) == Hearing { date })
  }

  rows = state.hearings.all().under(case).to_list()
  rows.map(((key, hearing)) => :hearing(key.1, none, hearing.date))
}

fn notices_so_far(state: State, case: Name) -> List<News> {
  claim result.all_distinct(news => news)
  claim every news: News {
    result.has(news)
      == (news is :notice(id, version) and state.docket.row((case, id))?.version == version)
  }

  rows = state.docket.all().under(case).to_list().sorted_by(row => row.1.position)
  rows.map(((key, entry)) => :notice(key.1, entry.version))
}

fn deliver_each(edit state: State, case: Name, follower: Follower, items: [News]) {
  proved require items.all_distinct(news => news)
  claim every team: Text {
    every it: Delivery {
      is_theirs = team == follower.team and it.case == case and it.party == follower.party
      copies(state, team, it)
        == copies(old state, team, it) + one_if(is_theirs and items.has(it.news))
    }
  }

  for news in items { deliver(edit state, case, follower, news) }
}

// What's already in the team's inbox stays there.
pub fn unfollow(edit state: State, case: Name, follower: Follower) {
  claim if succeeds { state.follows.row((case, follower)) is none }
  claim changes_only_subscription(old state, state, (case, follower))

  state.case(case).check_has(follower.party)
  state.follows.remove((case, follower))
}

pub fn followers(state: State, case: Name) -> List<Follower> {
  claim every it: Follower {
    result.has(it) == (state.follows.row((case, it)) is not none)
  }

  claim result.all_distinct(it => it)

  state.follows.all().under(case).keys().map(key => key.1)
}

pub fn tell_followers(edit state: State, case: Name, news: News) {
  claim every team: Text {
    every it: Delivery {
      is_follower = state.follows.row((case, Follower { team, party: it.party })) is not none
      copies(state, team, it)
        == copies(old state, team, it) + one_if(it.case == case and it.news == news and is_follower)
    }
  }

  everyone = followers(state, case)
  for done, follower in everyone {
    invariant every team: Text {
      every it: Delivery {
        is_told = everyone[..done].has(Follower { team, party: it.party })
        copies(state, team, it)
          == copies(old state, team, it) + one_if(it.case == case and it.news == news and is_told)
      }
    }

    deliver(edit state, case, follower, news)
  }
}

pub fn deliver(edit state: State, case: Name, follower: Follower, news: News) {
  claim every team: Text {
    every it: Delivery {
      copies(state, team, it)
        == copies(old state, team, it)
          + one_if(team == follower.team and it == Delivery { case, party: follower.party, news })
    }
  }

  seq = state.latest_seq(follower.team) + 1
  state.latest_seqs.put(follower.team, seq)
  state.inboxes.insert((follower.team, seq), Delivery { case, party: follower.party, news })
}

// Nothing that a clerk supplied changes, and nor does anyone else's subscription.
pub spec fn changes_only_subscription(before: State, after: State, own: (Name, Follower)) -> Bool {
  State { follows, joins, latest_seqs, inboxes, .. } = after
  identical(after, State { ..before, follows, joins, latest_seqs, inboxes })
    and every other: (Name, Follower) {
      other == own
        or (follows.row(other) == before.follows.row(other)
          and joins.row(other) == before.joins.row(other))
    }
}
