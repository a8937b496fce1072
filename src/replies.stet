// The line of JSON that answers each request.
import json { Json }
import server/listener
import ./explanations { Explanation }
import ./names { Name }
import ./refusals { Refusal }
import ./reports { FlaggedPage }
import ./schedules { Schedule, Status }

pub type Reply =
  | ok(Done)
  | welcome(Welcome)
  | schedule(ExplainedSchedule)
  | listening(Listening)
  | flagged(FlaggedPage)
  | error(Refusal)

pub Reply is Json { tag = :member("type") }

pub data Done {
  is_new: Bool? = none,          // only for a calendar or rules
  parties: List<Name>? = none,   // only for an extension for all
  left_out: List<Name>? = none,  // only for one that some parties didn't get
}

pub data Welcome { name: Text }
pub data Listening { latest: Int }
pub data ExplainedSchedule { status: Status, deadlines: List<Explanation> }

pub fn Reply.of_schedule(schedule: Schedule) -> Reply {
  claim result is :schedule(it)
    and it.status == schedule.status
    and explanations.explains_each(it.deadlines, schedule.deadlines)

  deadlines = schedule.deadlines.map(deadline => explanations.explain(deadline))
  :schedule(ExplainedSchedule { status: schedule.status, deadlines })
}

pub fn send(edit connection: listener.Connection, reply: Reply) {
  connection.send("{json.encode(reply)}\n")
}
