// A court's calendar, which says on which days it's closed. It knows nothing outside its range.
import json { Json }
import time
import ./names { Name }

const max_holidays = 500  // The message below repeats this, since a `where` can't fill one in.

// Days are numbered, so that counting is plain arithmetic.
pub type Day = time.DayNumber

pub type Weekday = monday | tuesday | wednesday | thursday | friday | saturday | sunday

pub data Calendar is Json {
  from: time.Date,
  through: time.Date,
  weekend: List<Weekday>,
  holidays: Map<time.Date, Name>,
}
  where from <= through, "`through` can't be before `from`",
    weekend.size < 7, "the court has to open on some day of the week",
    holidays.size <= max_holidays, "a calendar can have 500 holidays at most"

pub fn Calendar.covers(self, day: Int) -> Bool {
  claim every date: time.Date {
    if date.day_number() == day { result == (@from <= date and date <= @through) }
  }

  @from.day_number() <= day <= @through.day_number()
}

// Returns why the court is closed that day, or none if it's open.
pub fn Calendar.closure(self, day: Day) -> Text? {
  proved require @covers(day)

  // The counting and its claims both ask this, so only this claim would notice a mistake in it.
  claim every date: time.Date {
    if date.day_number() == day {
      if @holidays.get(date) is some(holiday) {
        result == holiday
      } else if @weekend.has(weekday_of(day)) {
        result == weekday_of(day).name
      } else {
        result is none
      }
    }
  }

  date = time.Date.from_day_number(day)
  if @holidays.get(date) is some(holiday) { return holiday }
  weekday = Weekday.all[date.weekday() - 1]
  if @weekend.has(weekday) { weekday.name } else { none }
}

pub spec fn Calendar.covers_its_holidays(self) -> Bool {
  every date, _ in @holidays { @from <= date and date <= @through }
}

// Day 0 is January 1, 1970, which was a Thursday.
spec fn weekday_of(day: Int) -> Weekday {
  match day.floor_mod(7) {
    0 => :thursday
    1 => :friday
    2 => :saturday
    3 => :sunday
    4 => :monday
    5 => :tuesday
    else => :wednesday
  }
}
