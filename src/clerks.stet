// What a clerk can do. Each function edits a draft of the State, which is discarded if it fails.
import time
import ./calendars { Calendar }
import ./cases { Case }
import ./checks
import ./deliveries { sends_what_is_owed }
import ./freshness { is_in_order }
import ./names { Name }
import ./recounts
import ./rulebook { RuleSet }
import ./scopes { edits_only }
import ./state { Hearing, State }
import ./teams

// Returns true if the court had no calendar, which is the only sign of a misspelled name.
pub fn set_calendar(
  edit state: State,
  court: Name,
  calendar: Calendar,
  drop: [time.Date] = [],
) -> Bool {
  claim if succeeds { result == ((old state).calendars.row(court) is none) }
  claim if succeeds { state.calendars.row(court) == calendar }
  claim if succeeds { calendar.covers_its_holidays() }
  claim keeps_other_holidays(old state, state, court, drop)
  claim if fails { identical(state, old state) }
  claim if succeeds { sends_what_is_owed(old state, state, :calendar) }
  claim if succeeds and is_in_order(old state) { is_in_order(state) }
  claim edits_only(old state, state, :calendars)

  earlier = state.calendars.get(court)
  checks.check_calendar(state, court, calendar, saved: earlier?.holidays.keys() else [], drop: drop)
  if earlier == calendar { return false }
  state.calendars.put(court, calendar)
  recounts.begin(edit state, :calendar(court))
  earlier is none
}

// Returns true if the court had no rules for that kind.
pub fn set_rules(
  edit state: State,
  court: Name,
  kind: Name,
  rules: RuleSet,
  drop: [Name] = [],
) -> Bool {
  claim if succeeds { result == ((old state).rule_sets.row((court, kind)) is none) }
  claim if succeeds { state.rule_sets.row((court, kind)) == rules }
  claim keeps_other_rules(old state, state, (court, kind), drop)
  claim if succeeds { sends_what_is_owed(old state, state, :rules) }
  claim if succeeds and is_in_order(old state) { is_in_order(state) }
  claim edits_only(old state, state, :rule_sets)

  earlier = state.rule_sets.get((court, kind))
  checks.check_rules(state, court, kind, rules, saved: earlier else [], drop: drop)
  if earlier == rules { return false }
  state.rule_sets.put((court, kind), rules)
  recounts.begin(edit state, :rules(court, kind))
  earlier is none
}

// Opens a case, adds parties to it or corrects their sides.
pub fn set_case(edit state: State, name: Name, case: Case) {
  claim if succeeds { state.cases.row(name) == case }
  claim if succeeds { sends_what_is_owed(old state, state, :parties) }
  claim if succeeds and is_in_order(old state) { is_in_order(state) }
  claim edits_only(old state, state, :cases)

  earlier = state.cases.get(name)
  if earlier == case { return }
  checks.check_case(state, name, case, saved: earlier)
  state.cases.put(name, case)
  recounts.begin(edit state, :parties(name))
}

// Sets a hearing, moves it or, with no `date`, vacates it.
pub fn set_hearing(edit state: State, case: Name, name: Name, was: time.Date?, date: time.Date?) {
  claim if succeeds { state.hearings.row((case, name)) == Hearing { date } }
  claim keeps_other_dates(old state, state, (case, name), was)
  claim if fails { identical(state, old state) }

  // A move never makes a hearing, and a clerk who's right about one is never refused.
  claim if (old state).hearings.row((case, name)) is some(earlier) {
    succeeds
      == (state.cases.row(case) is not none and (earlier.date == was or earlier.date == date))
  } else {
    if succeeds { was is none and date is not none }
  }

  claim if succeeds { sends_what_is_owed(old state, state, :hearing) }
  claim if succeeds and is_in_order(old state) { is_in_order(state) }
  claim edits_only(old state, state, :hearings)

  _ = state.case(case)
  earlier = state.hearings.get((case, name))
  if earlier == Hearing { date } { return }
  checks.check_hearing(state, case, name, was, date, saved: earlier)
  state.hearings.put((case, name), Hearing { date })
  teams.tell_followers(edit state, case, :hearing(name, was, date))
  recounts.begin(edit state, :hearing(case, name))
}

// A saved holiday only goes if the clerk named its court, and dropped it by date.
pub spec fn keeps_other_holidays(
  before: State,
  after: State,
  named: Name,
  drop: [time.Date],
) -> Bool {
  every court: Name {
    every date: time.Date {
      if has_holiday(before, court, date) and not has_holiday(after, court, date) {
        court == named and drop.has(date)
      }
    }
  }
}

spec fn has_holiday(state: State, court: Name, date: time.Date) -> Bool {
  state.calendars.row(court) is some(calendar) and calendar.holidays.has(date)
}

// A saved rule only goes if the clerk named its court and its kind, and dropped it by name.
pub spec fn keeps_other_rules(
  before: State,
  after: State,
  named: (Name, Name),
  drop: [Name],
) -> Bool {
  every key: (Name, Name) {
    every name: Name {
      if has_rule(before, key, name) and not has_rule(after, key, name) {
        key == named and drop.has(name)
      }
    }
  }
}

spec fn has_rule(state: State, key: (Name, Name), name: Name) -> Bool {
  state.rule_sets.row(key) is some(rules) and any rule in rules { rule.name == name }
}

// A hearing only loses or changes its date if the clerk named that hearing and that date.
pub spec fn keeps_other_dates(
  before: State,
  after: State,
  named: (Name, Name),
  was: time.Date?,
) -> Bool {
  every key: (Name, Name) {
    if before.hearings.row(key)?.date is some(date) and after.hearings.row(key)?.date != date {
      key == named and was == date
    }
  }
}
