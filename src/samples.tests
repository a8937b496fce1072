// Values that several modules' tests share.
import json
import time
import ./calendars { Calendar, Day }
import ./cases { Case }
import ./notices { Notice }
import ./rulebook { RuleSet }
import ./schedules { Facts }
import ./state { News, State }

pub fn date(text: Str) -> time.Date { time.Date.parse(text) else panic("not a date") }

pub fn day(text: Str) -> Day { date(text).day_number() }

// January 1, 2027 is a Friday.
pub const calendar_json = `{"from":"2027-01-01","through":"2027-12-31",`
  + `"weekend":["saturday","sunday"],`
  + `"holidays":{"2027-01-18":"King Day","2027-02-15":"Presidents Day"}}`

pub fn calendar() -> Calendar {
  json.try_decode<Calendar>(calendar_json) else panic("no calendar")
}

pub const parties_json = `{"acme":"plaintiff","bolt":"defendant","cole":"third_party"}`

pub fn case() -> Case {
  json.try_decode<Case>(`{"court":"district","parties":` + parties_json + "}") else panic("no case")
}

// One chain runs forward from the notice, and another runs backward from the hearing.
pub const motion_rules_json = "["
  + `{"name":"response","cite":"Local Rule 7(b)","owed_by":"opponents","from":"notice",`
  + `"period":{"days":14,"unit":"calendar_days","direction":"after","if_closed":"later"}},`
  + `{"name":"reply","cite":"Local Rule 7(c)","owed_by":"filer","from":{"deadline":"response"},`
  + `"period":{"days":5,"unit":"court_days","direction":"after","if_closed":"later"}},`
  + `{"name":"exhibits","cite":"Local Rule 9(a)","owed_by":"filer","from":"hearing",`
  + `"period":{"days":3,"unit":"calendar_days","direction":"before","if_closed":"earlier"}},`
  + `{"name":"confer","cite":"Local Rule 9(b)","owed_by":"filer","from":{"deadline":"exhibits"},`
  + `"period":{"days":2,"unit":"court_days","direction":"before","if_closed":"earlier"}}`
  + "]"

pub fn motion_rules() -> RuleSet {
  json.try_decode<RuleSet>(motion_rules_json) else panic("no rules")
}

pub fn motion() -> Notice {
  Notice {
    case: "cv-1",
    id: "12",
    kind: "motion",
    date: date("2027-01-08"),
    by: "acme",
    against: none,
    hearing: "dismissal",
  }
}

// Has the calendar, the rules for a motion and the case cv-1.
pub fn supplied_state() -> State {
  var state = State.new()
  state.calendars.put("district", calendar())
  state.rule_sets.put(("district", "motion"), motion_rules())
  state.cases.put("cv-1", case())
  state
}

pub fn news_for(state: State, team: Str) -> List<News> {
  state.inboxes.all().under(team).values().map(delivery => delivery.news)
}

pub fn motion_facts() -> Facts {
  Facts {
    notice: motion(),
    parties: case().parties,
    rules: motion_rules(),
    calendar: calendar(),
    hearing_date: date("2027-02-18"),
  }
}
