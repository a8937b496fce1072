// The line of JSON that answers each request.
import json { Json }
import ./explanations { Explanation }
import ./refusals { Refusal }
import ./schedules { Schedule, Status }

pub type Reply = ok | welcome(Welcome) | schedule(ExplainedSchedule) | error(Refusal)
pub Reply is Json { tag = :member("type") }

pub data Welcome { name: Text }
pub data ExplainedSchedule { status: Status, deadlines: List<Explanation> }

pub fn Reply.of_schedule(schedule: Schedule) -> Reply {
  deadlines = schedule.deadlines.map(deadline => explanations.explain(deadline))
  :schedule(ExplainedSchedule { status: schedule.status, deadlines })
}
