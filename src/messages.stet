// Turns the items in a team's inbox into what the team is sent.
import json { Json }
import ./explanations { Explanation }
import ./names { Name }
import ./notices { Notice }
import ./schedules { Status }
import ./state { Delivery, State }

// A batch ends once it's this large, so that a long backlog is sent a little at a time.
const batch_size = 64 << 10

pub type Message = notice(NoticeMessage)
pub Message is Json { tag = :member("type") }

pub data NoticeMessage {
  seq: Int,
  case: Name,
  party: Name,
  notice: Notice,
  status: Status,
  deadlines: List<Explanation>,
}

pub fn message(state: State, team: Str, seq: Int) -> Message {
  Delivery { case, party, news } = state.inboxes.get((team, seq)) else panic("an inbox has no gaps")
  match news {
    :notice(id, version) => {
      schedule = state.schedule(case, id, version)
      deadlines = schedule.owed_by(party).map(deadline => explanations.explain(deadline))
      notice = state.notice(case, id)
      :notice(NoticeMessage { seq, case, party, notice, status: schedule.status, deadlines })
    }
  }
}

pub data Batch { lines: Text, last_seq: Int }

pub fn batch_after(state: State, team: Str, seq: Int) -> Batch {
  var batch = Batch { lines: "", last_seq: seq }
  while batch.last_seq < state.latest_seq(team) and batch.lines.size < batch_size {
    batch.last_seq += 1
    batch.lines.add("{json.encode(message(state, team, batch.last_seq))}\n")
  }

  batch
}
