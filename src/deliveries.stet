// Says which messages a change owes each team. Only proofs use this.
import ./inputs { Cause }
import ./names { Name }
import ./revisions
import ./state { Delivery, Follower, News, NoticeKey, State }

// Each inbox gains one copy of each message that it's owed, and nothing else.
pub spec fn sends_what_is_owed(before: State, after: State, cause: Cause) -> Bool {
  every team: Text {
    every delivery: Delivery {
      copies(after, team, delivery)
        == copies(before, team, delivery) + one_if(is_owed(before, after, cause, team, delivery))
    }
  }
}

// A follower is owed each new notice, each change to a hearing's date and each new version that's
// news to its party. A new follower is owed the notices as they stand, and the hearings that have a
// date.
spec fn is_owed(before: State, after: State, cause: Cause, team: Text, it: Delivery) -> Bool {
  subscription = (it.case, Follower { team, party: it.party })
  is_new_follower = before.follows.row(subscription) is none
  after.follows.row(subscription) is not none and match it.news {
    :notice(id, version) => after.docket.row((it.case, id))?.version == version
      and (is_new_follower or before.docket.row((it.case, id)) is none)
    :revision(id, version, why) => why == cause
      and not is_new_follower
      and is_new_version(before, after, (it.case, id), version)
      and after.schedules.row((it.case, id, version - 1)) is some(was)
      and after.schedules.row((it.case, id, version)) is some(now)
      and revisions.is_news(was, now, it.party)
    :hearing(name, was, date) => after.hearings.row((it.case, name))?.date == date
      and was != date
      and was == if is_new_follower { none } else { before.hearings.row((it.case, name))?.date }
  }
}

spec fn is_new_version(before: State, after: State, key: NoticeKey, version: Int) -> Bool {
  before.docket.row(key) is some(earlier)
    and after.docket.row(key) is some(entry)
    and earlier.version < version <= entry.version
}

// All that happens is that notices get new versions, and their followers are told.
pub spec fn revises(before: State, after: State, cause: Cause) -> Bool {
  opaque
  only_adds_versions(before, after) and sends_what_is_owed(before, after, cause)
}

spec fn only_adds_versions(before: State, after: State) -> Bool {
  identical(after.follows, before.follows)
    and identical(after.calendars, before.calendars)
    and identical(after.rule_sets, before.rule_sets)
    and identical(after.hearings, before.hearings)
    and identical(after.records, before.records)
    and (every key: (Name, Name, Int) {
      if before.schedules.row(key) is some(schedule) { after.schedules.row(key) == schedule }
    })
    and (every key: NoticeKey {
      match (before.docket.row(key), after.docket.row(key)) {
        (none, none) => true
        (some(earlier), some(entry)) => earlier.version <= entry.version
        else => false
      }
    })
    and every key: NoticeKey {
      every version: Int {
        if is_new_version(before, after, key, version) {
          after.schedules.row((key.0, key.1, version - 1)) is not none
            and after.schedules.row((key.0, key.1, version)) is not none
        }
      }
    }
}

// How many times a team that listens from the start is sent this.
pub spec fn copies(state: State, team: Text, delivery: Delivery) -> Int {
  copies_through(state.inboxes.contents(), team, delivery, state.latest_seqs.row(team) else 0)
}

spec fn copies_through(
  inboxes: SpecMap<(Text, Int), Delivery>,
  team: Text,
  delivery: Delivery,
  last: Int,
) -> Int {
  opaque
  if last <= 0 { return 0 }
  copies_through(inboxes, team, delivery, last - 1) + one_if(inboxes.get((team, last)) == delivery)
}

pub spec fn one_if(condition: Bool) -> Int {
  if condition { 1 } else { 0 }
}
