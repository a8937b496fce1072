// What a clerk can do. Each function edits a draft of the State, which is discarded if it fails.
import ./calendars { Calendar }
import ./cases { Case }
import ./names { Name }
import ./refusals { Refusal }
import ./rulebook { RuleSet }
import ./state { State }

pub fn set_calendar(edit state: State, court: Name, calendar: Calendar) {
  state.calendars.put(court, calendar)
}

pub fn set_rules(edit state: State, court: Name, kind: Name, rules: RuleSet) {
  state.rule_sets.put((court, kind), rules)
}

// Opens a case, adds parties to it or corrects their sides. Notices and teams refer to its parties,
// so none can be removed.
pub fn set_case(edit state: State, name: Name, case: Case) {
  if state.cases.get(name) is some(earlier) {
    if earlier.court != case.court {
      fail Refusal { code: :conflict, message: "that case is in the court {earlier.court}" }
    }

    for party, _ in earlier.parties {
      if not case.parties.has(party) {
        fail Refusal { code: :conflict, message: "the party {party} can't be removed" }
      }
    }
  }

  state.cases.put(name, case)
}
