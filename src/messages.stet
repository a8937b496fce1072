// Turns the items in a team's inbox into what the team is sent.
import json { Json }
import time
import ./explanations { Explanation }
import ./inputs { Cause }
import ./names { Name }
import ./notices { Notice }
import ./revisions
import ./schedules { Flag, Schedule, Status }
import ./state { Delivery, State }

// A batch ends once it's this large, so that a long backlog is sent a little at a time.
const batch_size = 64 << 10

pub type Message = notice(NoticeMessage) | revision(RevisionMessage) | hearing(HearingMessage)
pub Message is Json { tag = :member("type") }

pub data NoticeMessage {
  seq: Int,
  case: Name,
  party: Name,
  notice: Notice,
  status: Status,
  deadlines: List<Explanation>,
}

pub data RevisionMessage {
  seq: Int,
  case: Name,
  party: Name,
  id: Name,
  cause: Cause,
  status: Status,
  changes: List<Change>,
}

// A deadline that's new to the party has no `was`, and one that it no longer owes has no `now`.
pub data Change { name: Name, was: Superseded?, now: Explanation? }
pub data Superseded { due: time.Date? = none, met: time.Date? = none, flag: Flag? = none }

// A hearing that had no date has no `was`, and one that's vacated has no `date`.
pub data HearingMessage {
  seq: Int,
  case: Name,
  party: Name,
  hearing: Name,
  was: time.Date?,
  date: time.Date?,
}

pub fn message(state: State, team: Str, seq: Int) -> Message {
  claim state.inboxes.row((team, seq)) is some(delivery) and tells(result, state, seq, delivery)

  Delivery { case, party, news } = state.inboxes.get((team, seq)) else panic("an inbox has no gaps")
  match news {
    :notice(id, version) => {
      schedule = state.schedule(case, id, version)
      deadlines = schedule.owed_by(party).map(deadline => explanations.explain(deadline))
      notice = state.notice(case, id)
      :notice(NoticeMessage { seq, case, party, notice, status: schedule.status, deadlines })
    }
    :revision(id, version, cause) => {
      after = state.schedule(case, id, version)
      changes = changes_between(state.schedule(case, id, version - 1), after, party)
      :revision(RevisionMessage { seq, case, party, id, cause, status: after.status, changes })
    }
    :hearing(hearing, was, date) =>
      :hearing(HearingMessage { seq, case, party, hearing, was, date })
  }
}

fn changes_between(before: Schedule, after: Schedule, party: Name) -> List<Change> {
  claim lists_the_changes(result, before, after, party)

  revisions.changed_deadlines(before, after, party).map(name => Change {
    name,
    was: revisions.verdict(before, party, name).map(verdict => match verdict {
      :due(day) => Superseded { due: time.Date.from_day_number(day) }
      :flagged(flag) => Superseded { flag }
      :met(day) => Superseded { met: time.Date.from_day_number(day) }
    }),
    now: revisions.find_deadline(after, party, name).map(it => explanations.explain(it)),
  })
}

pub data Batch { lines: Text, last_seq: Int }

pub fn batch_after(state: State, team: Str, seq: Int) -> Batch {
  // It takes the team's own messages in order, skips none, and is only empty once it has caught up.
  claim before message(_, whose, next) { whose == team and next == seq + message.calls.size + 1 }
  claim result.last_seq == seq + message.calls.size
  spec latest = state.latest_seqs.row(team) else 0
  claim if seq < latest { seq < result.last_seq <= latest } else { result.last_seq == seq }

  var batch = Batch { lines: "", last_seq: seq }
  while batch.last_seq < state.latest_seq(team) and batch.lines.size < batch_size {
    batch.last_seq += 1
    batch.lines.add("{json.encode(message(state, team, batch.last_seq))}\n")
  }

  batch
}

// ## What a right message is

spec fn tells(message: Message, state: State, seq: Int, delivery: Delivery) -> Bool {
  Delivery { case, party, news } = delivery
  match (news, message) {
    (:notice(id, version), :notice(it)) => (it.seq, it.case, it.party) == (seq, case, party)
      and state.notices.row((case, id)) == it.notice
      and state.schedules.row((case, id, version)) is some(schedule)
      and it.status == schedule.status
      and explanations.explains_each(
        it.deadlines,
        schedule.deadlines.filter(deadline => deadline.parties.has(party)),
      )
    (:revision(id, version, cause), :revision(it)) => (it.seq, it.case, it.party, it.id, it.cause)
        == (seq, case, party, id, cause)
      and state.schedules.row((case, id, version - 1)) is some(before)
      and state.schedules.row((case, id, version)) is some(after)
      and it.status == after.status
      and lists_the_changes(it.changes, before, after, party)
    (:hearing(name, was, date), :hearing(it)) => (
      it.seq,
      it.case,
      it.party,
      it.hearing,
      it.was,
      it.date,
    ) == (seq, case, party, name, was, date)
    else => false
  }
}

// Each of the party's deadlines that changed is listed once, and no other is.
spec fn lists_the_changes(
  changes: [Change],
  before: Schedule,
  after: Schedule,
  party: Name,
) -> Bool {
  changes.all_distinct(change => change.name)
    and (every name: Name {
      changes.any(change => change.name == name)
        == (revisions.verdict(before, party, name) != revisions.verdict(after, party, name))
    })
    and every change in changes { describes_change(change, before, after, party) }
}

spec fn describes_change(change: Change, before: Schedule, after: Schedule, party: Name) -> Bool {
  has_old_verdict = match revisions.verdict(before, party, change.name) {
    none => change.was is none
    some(verdict) => change.was is some(was) and match verdict {
      :due(day) => was.due?.day_number() == day and was.met is none and was.flag is none
      :met(day) => was.met?.day_number() == day and was.due is none and was.flag is none
      :flagged(flag) => was.flag == flag and was.due is none and was.met is none
    }
  }

  has_old_verdict
    and match after.deadlines.find_where(
      it => it.rule.name == change.name and it.parties.has(party)
    ) {
      none => change.now is none
      some(at) => change.now is some(now) and explanations.explains(now, after.deadlines[at])
    }
}
