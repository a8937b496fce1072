// Refuses a clerk's calendar, rules, case, hearing or notice if it doesn't fit what's saved. The
// first check that fails gives the answer, so clients can see their order.
//
// What's wrong with a request by itself was refused as it was read, by its types' `where` clauses.
// A record is judged by its notice's deadlines, in src/amendments.stet.
import time
import unicode
import ./calendars { Calendar }
import ./cases { Case }
import ./names { Name }
import ./notices { Notice }
import ./refusals { Refusal }
import ./rulebook { Rule }
import ./state { Hearing, State }

const max_hearings_per_case = 1_000
const max_notices_per_case = 10_000

// Every saved holiday has to be kept or dropped, even one that's outside the new calendar's range.
pub fn check_calendar(
  state: State,
  court: Name,
  calendar: Calendar,
  saved: [time.Date],
  drop: [time.Date],
) {
  claim if succeeds {
    every date in saved { drop.has(date) or calendar.holidays.has(date) }
  }

  check_holidays(calendar)
  check_name(state, court, :court)
  check_drop(saved, calendar.holidays.keys(), drop, missing => {
    dates = missing.sorted().map(date => date.text())
    "this leaves out {dates.join(", ")}. Keep each holiday, or list it in `drop`"
  })
}

// A holiday outside the range is likely mistyped, and would leave the court open on the day that
// was meant. This isn't a `where`, since calendars that were saved with one still have to open.
fn check_holidays(calendar: Calendar) {
  claim succeeds == calendar.covers_its_holidays()

  outside = calendar.holidays.keys().filter(date => date < calendar.from or date > calendar.through)
  if outside.min() is some(earliest) {
    fail Refusal {
      code: :bad_request,
      message: "the calendar doesn't cover the holiday {earliest}",
    }
  }
}

// Records are kept by a rule's name, so even renaming a rule has to be asked for in `drop`.
pub fn check_rules(
  state: State,
  court: Name,
  kind: Name,
  rules: [Rule],
  saved: [Rule],
  drop: [Name],
) {
  claim if succeeds {
    every it in saved { drop.has(it.name) or rules.any(rule => rule.name == it.name) }
  }

  check_name(state, court, :court_of_rules(kind))
  check_name(state, kind, :kind(court))
  for rule in rules { check_name(state, rule.name, :rule(court, kind)) }

  check_drop(saved.map(rule => rule.name), rules.map(rule => rule.name), drop, missing => {
    "this leaves out {missing.join(", ")}. Keep each, or list it in `drop`, "
      + "and its extensions and `met` days would stop applying"
  })
}

// A clerk replaces a kind's rules, or a court's calendar, whole. So that an old copy or a slip
// loses nothing, the request has to list in `drop` whatever it means to leave out. `drop` may also
// list what isn't saved, so that a request can be repeated.
fn check_drop<T: Equal + Copy + Shown>(saved: [T], kept: [T], drop: [T], explain: fn([T]) -> Text) {
  if drop.first_where(it => kept.has(it)) is some(both) {
    fail Refusal { code: :bad_request, message: "{both} can't be both kept and dropped" }
  }

  missing = saved.filter(it => not kept.has(it) and not drop.has(it))
  if not missing.is_empty() { fail Refusal { code: :conflict, message: explain(missing) } }
}

// Notices and teams refer to a case's parties, so none can be removed.
pub fn check_case(state: State, name: Name, case: Case, saved: Case?) {
  if saved is some(earlier) {
    if earlier.court != case.court {
      fail Refusal { code: :conflict, message: "that case is in the court {earlier.court}" }
    }

    for party, _ in earlier.parties {
      if not case.parties.has(party) {
        fail Refusal { code: :conflict, message: "the party {party} can't be removed" }
      }
    }
  }

  check_name(state, name, :case)
  check_name(state, case.court, :court_of_case(name))
  for party, _ in case.parties { check_name(state, party, :party(name)) }
}

// The clerk has to give any date that the hearing `was` on, so that a misspelled name isn't taken
// for a new hearing.
pub fn check_hearing(
  state: State,
  case: Name,
  name: Name,
  was: time.Date?,
  date: time.Date?,
  saved: Hearing?,
) {
  if saved is some(hearing) {
    if hearing.date == was { return }
    day = hearing.date else fail Refusal { code: :conflict, message: "that hearing is vacated" }
    fail Refusal { code: :conflict, message: "that hearing is on {day}" }
  }

  if was is not none or date is none {
    fail Refusal { code: :not_found, message: "there's no hearing {name} in the case {case}" }
  }

  check_name(state, name, :hearing(case))
  if state.hearings.count_under(case) >= max_hearings_per_case {
    fail Refusal {
      code: :over_quota,
      message: "a case can have {max_hearings_per_case.with_commas()} hearings at most",
    }
  }
}

// This is for a notice whose id isn't taken.
pub fn check_notice(state: State, notice: Notice) {
  case = state.case(notice.case)
  check_parties(case, notice)
  check_name(state, notice.id, :notice(notice.case))
  check_name(state, notice.kind, :kind(case.court))
  if notice.hearing is some(name) { check_name(state, name, :hearing(notice.case)) }
  if state.docket.count_under(notice.case) >= max_notices_per_case {
    fail Refusal {
      code: :over_quota,
      message: "a case can have {max_notices_per_case.with_commas()} notices at most",
    }
  }
}

fn check_parties(case: Case, notice: Notice) {
  if notice.by is some(filer) { case.check_has(filer) }

  opponents = notice.against else return
  for party in opponents { case.check_has(party) }

  // An empty list is more likely a client's default than a filing that nobody has to answer.
  if opponents.is_empty() or opponents.any(party => party == notice.by) {
    fail Refusal { code: :bad_request, message: "`against` has to name parties, but not the filer" }
  }
}

// ## New names

// What a request gives a name to.
type Named =
  | court
  | court_of_rules(kind: Name)
  | court_of_case(case: Name)
  | kind(court: Name)
  | rule(court: Name, kind: Name)
  | case
  | party(case: Name)
  | hearing(case: Name)
  | notice(case: Name)

// A Name only rules out ASCII's spaces and controls, and can't be narrowed, since it's saved. So
// the rest of Unicode's are refused here, but not in a name that an earlier build saved.
fn check_name(state: State, name: Name, named: Named) {
  if (unicode.trim(name) != name or name.has_controls()) and not is_saved(state, name, named) {
    fail Refusal {
      code: :bad_request,
      message: "a name can't have a control character, or a space at either end",
    }
  }
}

fn is_saved(state: State, name: Name, named: Named) -> Bool {
  match named {
    :court => state.calendars.has(name)
    :court_of_rules(kind) => state.calendars.has(name) or state.rule_sets.has((name, kind))
    :court_of_case(case) => state.calendars.has(name) or state.cases.get(case)?.court == name
    :kind(court) => state.rule_sets.has((court, name))
    :rule(court, kind) =>
      (state.rule_sets.get((court, kind)) else []).any(rule => rule.name == name)
    :case => state.cases.has(name)
    :party(case) => state.cases.read(case, it => it.parties.has(name)) == true
    :hearing(case) => state.hearings.has((case, name))
    :notice(case) => state.docket.has((case, name))
  }
}
