// The things that schedules are worked out from, and that a clerk can change later.
import ./names { Name }
import ./notices { Notice }

pub type Input =
  | calendar(court: Name)
  | rules(court: Name, kind: Name)
  | parties(case: Name)
  | hearing(case: Name, name: Name)

// What prompted a revision.
pub type Cause = calendar | rules | parties | hearing | withdrawal

pub type InputKey = (Text, Text, Text)

// These have to match what `docket.facts_about` reads, whether or not it has been supplied yet.
pub fn of_notice(notice: Notice, court: Name) -> List<Input> {
  var inputs: List<Input> = [:calendar(court), :rules(court, notice.kind), :parties(notice.case)]
  if notice.hearing is some(name) { inputs.push(:hearing(notice.case, name)) }
  inputs
}

pub fn Input.cause(self) -> Cause {
  match self {
    :calendar(_) => :calendar
    :rules(_, _) => :rules
    :parties(_) => :parties
    :hearing(_, _) => :hearing
  }
}

pub fn Input.key(self) -> InputKey {
  match self {
    :calendar(court) => ("calendar", court, "")
    :rules(court, kind) => ("rules", court, kind)
    :parties(case) => ("parties", case, "")
    :hearing(case, name) => ("hearing", case, name)
  }
}
