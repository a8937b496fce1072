// The things that schedules are worked out from, and that a clerk can change later.
import ./names { Name }
import ./notices { Notice }

pub type Input =
  | calendar(court: Name)
  | rules(court: Name, kind: Name)
  | parties(case: Name)
  | hearing(case: Name, name: Name)

// What prompted a revision.
pub type Cause = calendar | rules | parties | hearing | withdrawal | extension | met

pub type InputKey = (Text, Text, Text)

// Lists a notice's inputs, whether or not they've been supplied yet.
pub fn of_notice(notice: Notice, court: Name) -> List<Input> {
  claim every input: Input { result.has(input) == bears_on(input, notice, court) }

  var inputs: List<Input> = [:calendar(court), :rules(court, notice.kind), :parties(notice.case)]
  if notice.hearing is some(name) { inputs.push(:hearing(notice.case, name)) }
  inputs
}

pub spec fn bears_on(input: Input, notice: Notice, its_court: Name) -> Bool {
  match input {
    :calendar(court) => court == its_court
    :rules(court, kind) => court == its_court and kind == notice.kind
    :parties(case) => case == notice.case
    :hearing(case, name) => case == notice.case and name == notice.hearing
  }
}

pub fn Input.cause(self) -> Cause {
  match self {
    :calendar(_) => :calendar
    :rules(_, _) => :rules
    :parties(_) => :parties
    :hearing(_, _) => :hearing
  }
}

pub fn Input.key(self) -> InputKey {
  match self {
    :calendar(court) => ("calendar", court, "")
    :rules(court, kind) => ("rules", court, kind)
    :parties(case) => ("parties", case, "")
    :hearing(case, name) => ("hearing", case, name)
  }
}
