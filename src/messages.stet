// Turns the items in a team's inbox into what the team is sent.
import json { Json }
import time
import ./explanations { Explanation }
import ./inputs { Cause }
import ./names { Name }
import ./notices { Notice }
import ./revisions
import ./schedules { Flag, Schedule, Status }
import ./state { Delivery, State }

// A batch ends once it's this large, so that a long backlog is sent a little at a time.
const batch_size = 64 << 10

pub type Message = notice(NoticeMessage) | revision(RevisionMessage) | hearing(HearingMessage)
pub Message is Json { tag = :member("type") }

pub data NoticeMessage {
  seq: Int,
  case: Name,
  party: Name,
  notice: Notice,
  status: Status,
  deadlines: List<Explanation>,
}

pub data RevisionMessage {
  seq: Int,
  case: Name,
  party: Name,
  id: Name,
  cause: Cause,
  status: Status,
  changes: List<Change>,
}

// A deadline that's new to the party has no `was`, and one that it no longer owes has no `now`.
pub data Change { name: Name, was: Superseded?, now: Explanation? }
pub data Superseded { due: time.Date? = none, flag: Flag? = none }

pub data HearingMessage {
  seq: Int,
  case: Name,
  party: Name,
  hearing: Name,
  was: time.Date?,
  date: time.Date,
}

pub fn message(state: State, team: Str, seq: Int) -> Message {
  Delivery { case, party, news } = state.inboxes.get((team, seq)) else panic("an inbox has no gaps")
  match news {
    :notice(id, version) => {
      schedule = state.schedule(case, id, version)
      deadlines = schedule.owed_by(party).map(deadline => explanations.explain(deadline))
      notice = state.notice(case, id)
      :notice(NoticeMessage { seq, case, party, notice, status: schedule.status, deadlines })
    }
    :revision(id, version, cause) => {
      after = state.schedule(case, id, version)
      changes = changes_between(state.schedule(case, id, version - 1), after, party)
      :revision(RevisionMessage { seq, case, party, id, cause, status: after.status, changes })
    }
    :hearing(hearing, was, date) =>
      :hearing(HearingMessage { seq, case, party, hearing, was, date })
  }
}

fn changes_between(before: Schedule, after: Schedule, party: Name) -> List<Change> {
  revisions.changed_deadlines(before, after, party).map(name => Change {
    name,
    was: revisions.verdict(before, party, name).map(verdict => match verdict {
      :due(day) => Superseded { due: time.Date.from_day_number(day) }
      :flagged(flag) => Superseded { flag }
    }),
    now: revisions.find_deadline(after, party, name).map(it => explanations.explain(it)),
  })
}

pub data Batch { lines: Text, last_seq: Int }

pub fn batch_after(state: State, team: Str, seq: Int) -> Batch {
  var batch = Batch { lines: "", last_seq: seq }
  while batch.last_seq < state.latest_seq(team) and batch.lines.size < batch_size {
    batch.last_seq += 1
    batch.lines.add("{json.encode(message(state, team, batch.last_seq))}\n")
  }

  batch
}
