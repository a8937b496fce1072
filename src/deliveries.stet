// Says which messages a change owes each team. Only proofs use this.
import ./inputs { Cause }
import ./names { Name }
import ./revisions
import ./scopes
import ./state { Delivery, Follower, News, NoticeKey, State }

// Each inbox gains one copy of each message that it's owed, and nothing else.
pub spec fn sends_what_is_owed(before: State, after: State, cause: Cause) -> Bool {
  every team: Text {
    every delivery: Delivery {
      copies(after, team, delivery)
        == copies(before, team, delivery) + one_if(is_owed(before, after, cause, team, delivery))
    }
  }
}

// A follower is owed each new notice, each change to a hearing's date and each new version that's
// news to its party. A new follower is owed the notices and the hearings as they stand.
spec fn is_owed(before: State, after: State, cause: Cause, team: Text, it: Delivery) -> Bool {
  subscription = (it.case, Follower { team, party: it.party })
  is_new_follower = before.follows.row(subscription) is none
  after.follows.row(subscription) is not none and match it.news {
    :notice(id, version) => after.docket.row((it.case, id))?.version == version
      and (is_new_follower or before.docket.row((it.case, id)) is none)
    :revision(id, version, why) => why == cause
      and not is_new_follower
      and is_new_version(before, after, (it.case, id), version)
      and after.schedules.row((it.case, id, version - 1)) is some(was)
      and after.schedules.row((it.case, id, version)) is some(now)
      and revisions.is_news(was, now, it.party)
    :hearing(name, was, date) => {
      earlier = if is_new_follower { none } else { before.hearings.row((it.case, name)) }
      now = after.hearings.row((it.case, name))
      now != earlier and was == earlier?.date and date == now?.date
    }
  }
}

spec fn is_new_version(before: State, after: State, key: NoticeKey, version: Int) -> Bool {
  before.docket.row(key) is some(earlier)
    and after.docket.row(key) is some(entry)
    and earlier.version < version <= entry.version
}

// All that happens is that notices get new versions, and their followers are told.
pub spec fn revises(before: State, after: State, cause: Cause) -> Bool {
  opaque
  only_adds_versions(before, after) and sends_what_is_owed(before, after, cause)
}

spec fn only_adds_versions(before: State, after: State) -> Bool {
  scopes.edits_only(before, after, :schedules)
    and (every key: (Name, Name, Int) {
      if before.schedules.row(key) is some(schedule) { after.schedules.row(key) == schedule }
    })
    and (every key: NoticeKey {
      match (before.docket.row(key), after.docket.row(key)) {
        (none, none) => true
        (some(earlier), some(entry)) => earlier.version <= entry.version
        else => false
      }
    })
    and every key: NoticeKey {
      every version: Int {
        if is_new_version(before, after, key, version) {
          after.schedules.row((key.0, key.1, version - 1)) is not none
            and after.schedules.row((key.0, key.1, version)) is not none
        }
      }
    }
}

// How many times a team that listens from the start is sent this.
pub spec fn copies(state: State, team: Text, delivery: Delivery) -> Int {
  copies_through(state.inboxes.contents(), team, delivery, state.latest_seqs.row(team) else 0)
}

spec fn copies_through(
  inboxes: SpecMap<(Text, Int), Delivery>,
  team: Text,
  delivery: Delivery,
  last: Int,
) -> Int {
  opaque
  if last <= 0 { return 0 }
  copies_through(inboxes, team, delivery, last - 1) + one_if(inboxes.get((team, last)) == delivery)
}

pub spec fn one_if(condition: Bool) -> Int {
  if condition { 1 } else { 0 }
}

// ## The last word on a hearing

// A team that starts to follow a case has the true last word on each of its hearings, whatever it
// heard before, and keeps it for as long as it follows. State.rules holds every change to what this
// requires.
pub proof fn the_last_word_on_a_hearing_is_true(
  before: State,
  after: State,
  cause: Cause,
  follower: Follower,
  hearing: (Name, Name),
) {
  require sends_what_is_owed(before, after, cause), only_appends(before, after)
  require after.follows.row((hearing.0, follower)) is not none
  require before.follows.row((hearing.0, follower)) is none
    or has_heard(before, follower.team, hearing)
  claim has_heard(after, follower.team, hearing)

  team = follower.team
  (was_latest, latest) = (before.latest_seqs.row(team) else 0, after.latest_seqs.row(team) else 0)
  old_messages_read_the_same(
    before.inboxes.contents(),
    after.inboxes.contents(),
    team,
    hearing,
    was_latest,
  )
  a_new_message_is_the_last_word(after.inboxes.contents(), team, hearing, was_latest, latest)

  is_new_follower = before.follows.row((hearing.0, follower)) is none
  was = if is_new_follower { none } else { before.hearings.row(hearing)?.date }
  news = News.hearing(hearing.1, was, after.hearings.row(hearing)?.date)
  it = Delivery { case: hearing.0, party: follower.party, news }
  prove copies(after, team, it)
    == copies(before, team, it) + one_if(is_owed(before, after, cause, team, it))
}

// If the hearing was ever set, the team's latest message about it has its date, or none if it's
// vacated.
spec fn has_heard(state: State, team: Text, hearing: (Name, Name)) -> Bool {
  if state.hearings.row(hearing) is some(now) {
    last_word(state.inboxes.contents(), team, hearing, state.latest_seqs.row(team) else 0)
        is some(it)
      and it.news is :hearing(_, _, date)
      and date == now.date
  }
}

spec fn last_word(
  inboxes: SpecMap<(Text, Int), Delivery>,
  team: Text,
  hearing: (Name, Name),
  last: Int,
) -> Delivery? {
  if last <= 0 { return none }
  if inboxes.get((team, last)) is some(it) and is_about(it, hearing) { return it }
  last_word(inboxes, team, hearing, last - 1)
}

spec fn is_about(it: Delivery, hearing: (Name, Name)) -> Bool {
  it.news is :hearing(name, _, _) and (it.case, name) == hearing
}

pub spec fn only_appends(before: State, after: State) -> Bool {
  every team: Text {
    was_latest = before.latest_seqs.row(team) else 0
    was_latest <= (after.latest_seqs.row(team) else 0) and every seq in 1..=was_latest {
      after.inboxes.row((team, seq)) == before.inboxes.row((team, seq))
    }
  }
}

proof fn old_messages_read_the_same(
  before: SpecMap<(Text, Int), Delivery>,
  after: SpecMap<(Text, Int), Delivery>,
  team: Text,
  hearing: (Name, Name),
  last: Int,
) {
  require every seq in 1..=last { after.get((team, seq)) == before.get((team, seq)) }
  claim last_word(after, team, hearing, last) == last_word(before, team, hearing, last)
  claim every it: Delivery {
    copies_through(after, team, it, last) == copies_through(before, team, it, last)
  }

  if last > 0 {
    old_messages_read_the_same(before, after, team, hearing, last - 1)
  }
}

// The last word is a message that came after `from`, unless none of those is about the hearing.
proof fn a_new_message_is_the_last_word(
  inboxes: SpecMap<(Text, Int), Delivery>,
  team: Text,
  hearing: (Name, Name),
  from: Int,
  last: Int,
) {
  require from <= last
  decreases last - from
  claim every it: Delivery {
    copies_through(inboxes, team, it, from) <= copies_through(inboxes, team, it, last)
  }

  claim (last_word(inboxes, team, hearing, last) is some(word)
      and is_about(word, hearing)
      and copies_through(inboxes, team, word, from) < copies_through(inboxes, team, word, last))
    or (last_word(inboxes, team, hearing, last) == last_word(inboxes, team, hearing, from)
      and every it: Delivery {
        if is_about(it, hearing) {
          copies_through(inboxes, team, it, from) == copies_through(inboxes, team, it, last)
        }
      })

  if from < last {
    a_new_message_is_the_last_word(inboxes, team, hearing, from, last - 1)
  }
}
