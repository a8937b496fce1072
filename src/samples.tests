// Values that several modules' tests share.
import json
import time
import ./calendars { Calendar, Day }

pub fn date(text: Str) -> time.Date { time.Date.parse(text) else panic("not a date") }

pub fn day(text: Str) -> Day { date(text).day_number() }

// January 1, 2027 is a Friday.
pub const calendar_json = `{"from":"2027-01-01","through":"2027-12-31",`
  + `"weekend":["saturday","sunday"],`
  + `"holidays":{"2027-01-18":"King Day","2027-02-15":"Presidents Day"}}`

pub fn calendar() -> Calendar {
  json.try_decode<Calendar>(calendar_json) else panic("no calendar")
}
