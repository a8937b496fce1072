// The states that scenes start from. A setup only supplies things, and tells no story of its own.
import json
import ../samples
import ./clients { ask, entries, is_schedule, join, ok, ok_new }
import ./requests {
  days_after, days_before, move_hearing, publish, Rule, set_calendar, set_case, set_hearing,
  set_rules,
}

// ## The motion, in cv-1

pub const district_calendar = set_calendar("district", ["2027-01-18", "2027-02-15"])

// The opponents' `response` counts from the notice, and the filer's `reply` from that. The filer's
// `exhibits` count back from the hearing, and its `confer` from those.
pub fn motion_rules() -> List<Rule> {
  json.try_decode<List<Rule>>(samples.motion_rules_json) else panic("no rules")
}

pub const the_motion =
  publish("cv-1", "12", "motion", "2027-01-08", by: "acme", hearing: "dismissal")

// The plaintiff is acme, the defendant is bolt, and cole is a third party.
pub fn open_cv_1() {
  expect ask(district_calendar) == ok_new
  expect ask(set_rules("district", "motion", motion_rules())) == ok_new
  expect ask(set_case("cv-1", "district", ["acme"], ["bolt"], third_parties: ["cole"])) == ok
}

// Leaves the motion published, and its hearing on February 18. Red follows acme and blue follows
// bolt, and each has read two messages.
pub fn brief_the_motion() {
  open_cv_1()
  expect ask(set_hearing("cv-1", "dismissal", "2027-02-18")) == ok
  expect is_schedule(ask(the_motion))
  _ = join("red", "cv-1", "acme")
  _ = join("blue", "cv-1", "bolt")
}

pub const postpone = move_hearing("cv-1", "dismissal", "2027-02-18", "2027-03-04")

pub const red_hears_of_the_postponement: List<Text> = [
  "3. dismissal 2027-02-18 -> 2027-03-04",
  "4. hearing revised 12, active: exhibits 2027-02-12 -> 2027-03-01, "
    + "confer 2027-02-10 -> 2027-02-25",
]

// ## The same motion, with a response that's due before its hearing

pub const response_rules: List<Rule> = [
  Rule {
    name: "response",
    cite: "Local Rule 7(b)",
    owed_by: "opponents",
    from: :hearing,
    period: days_before(3, "court_days"),
  },
  Rule {
    name: "copies",
    cite: "Local Rule 7(d)",
    owed_by: "opponents",
    from: :deadline("response"),
    period: days_after(1, "court_days"),
  },
  Rule {
    name: "disclosure",
    cite: "Local Rule 7.1",
    owed_by: "opponents",
    from: :notice,
    period: days_after(14, "calendar_days"),
  },
]

// Red follows bolt, and has read two messages.
pub fn await_a_response(hearing_date: Str) {
  expect ask(set_calendar("district", ["2027-02-15"])) == ok_new
  expect ask(set_rules("district", "motion", response_rules)) == ok_new
  expect ask(set_case("cv-1", "district", ["acme"], ["bolt"])) == ok
  expect ask(set_hearing("cv-1", "dismissal", hearing_date)) == ok
  expect is_schedule(ask(the_motion))
  _ = join("red", "cv-1", "bolt")
}

// ## Motions for summary judgment, in cv-2

pub const summary_rules: List<Rule> = [
  Rule {
    name: "response",
    cite: "Local Rule 56(b)",
    owed_by: "opponents",
    from: :hearing,
    period: days_before(10, "court_days"),
  },
  Rule {
    name: "copies",
    cite: "Local Rule 56(c)",
    owed_by: "opponents",
    from: :deadline("response"),
    period: days_after(1, "court_days"),
  },
  Rule {
    name: "reply",
    cite: "Local Rule 56(d)",
    owed_by: "filer",
    from: :met("response"),
    period: days_after(7, "calendar_days"),
  },
]

// The plaintiff is acme, and the defendants are bolt and cogs. The hearing is called "argument".
pub fn open_cv_2(hearing_date: Str) {
  expect ask(set_calendar("district", ["2027-01-01", "2027-02-15", "2027-12-31"])) == ok_new
  expect ask(set_rules("district", "summary", summary_rules)) == ok_new
  expect ask(set_case("cv-2", "district", ["acme"], ["bolt", "cogs"])) == ok
  expect ask(set_hearing("cv-2", "argument", hearing_date)) == ok
}

// This has cv-2 recounted, and moves none of its dates.
pub const drop_the_new_year =
  set_calendar("district", ["2027-02-15"], drop: ["2027-01-01", "2027-12-31"])

// ## Two motions in the county's court, in cv-4

pub const county_response = Rule {
  name: "response",
  cite: "Local Rule 7(b)",
  owed_by: "opponents",
  from: :notice,
  period: days_after(14, "calendar_days"),
}

pub const county_reply = Rule {
  name: "reply",
  cite: "Local Rule 7(c)",
  owed_by: "filer",
  from: :deadline("response"),
  period: days_after(7, "calendar_days"),
}

// The plaintiff, acme, files the motions 40 and 41 against bolt and cogs on March 1. Each has its
// response on March 15, and its reply on March 22.
pub fn file_in_the_county() {
  expect ask(set_calendar("county", ["2027-01-18", "2027-02-15"])) == ok_new
  expect ask(set_rules("county", "motion", [county_response, county_reply])) == ok_new
  expect ask(set_case("cv-4", "county", ["acme"], ["bolt", "cogs"])) == ok
  for id in ["40", "41"] {
    expect is_schedule(ask(publish("cv-4", id, "motion", "2027-03-01", by: "acme")))
    expect entries("cv-4", id) == ["response bolt+cogs 2027-03-15", "reply acme 2027-03-22"]
  }
}
