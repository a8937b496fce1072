// A court's calendar, which says on which days it's closed. It knows nothing outside its range.
import json { Json }
import time
import ./drops
import ./names { Name }
import ./refusals { Refusal }

const max_holidays = 500

// Days are numbered, so that counting is plain arithmetic.
pub type Day = time.DayNumber

pub type Weekday = monday | tuesday | wednesday | thursday | friday | saturday | sunday

pub data Calendar is Json {
  from: time.Date,
  through: time.Date,
  weekend: List<Weekday>,
  holidays: Map<time.Date, Name>,
}
  where from <= through, "`through` can't be before `from`",
    weekend.size < 7, "the court has to open on some day of the week",
    holidays.size <= max_holidays, "a calendar can have 500 holidays at most"

pub fn Calendar.covers(self, day: Int) -> Bool {
  claim every date: time.Date {
    if date.day_number() == day { result == (@from <= date and date <= @through) }
  }

  @from.day_number() <= day <= @through.day_number()
}

// Returns why the court is closed that day, or none if it's open.
pub fn Calendar.closure(self, day: Day) -> Text? {
  proved require @covers(day)

  // The counting and its claims both ask this, so only this claim would notice a mistake in it.
  claim every date: time.Date {
    if date.day_number() == day {
      if @holidays.get(date) is some(holiday) {
        result == holiday
      } else if @weekend.has(weekday_of(day)) {
        result == weekday_of(day).name
      } else {
        result is none
      }
    }
  }

  date = time.Date.from_day_number(day)
  if @holidays.get(date) is some(holiday) { return holiday }
  weekday = Weekday.all[date.weekday() - 1]
  if @weekend.has(weekday) { weekday.name } else { none }
}

// A holiday outside the range is likely mistyped, and would leave the court open on the day that
// was meant. This isn't a `where`, since calendars that were saved with one still have to open.
pub fn Calendar.check_holidays(self) {
  claim succeeds == @covers_its_holidays()

  if @holidays.keys().filter(date => date < @from or date > @through).min() is some(earliest) {
    fail Refusal {
      code: :bad_request,
      message: "the calendar doesn't cover the holiday {earliest}",
    }
  }
}

// Every saved holiday counts, even one that's outside this calendar's range.
pub fn Calendar.check_replacement(self, saved: [time.Date], drop: [time.Date]) {
  missing = drops.missing(saved, @holidays.keys(), drop).sorted().map(date => date.text())
  if not missing.is_empty() {
    fail Refusal {
      code: :conflict,
      message: "this leaves out {missing.join(", ")}. Keep each holiday, or list it in `drop`",
    }
  }
}

pub spec fn Calendar.covers_its_holidays(self) -> Bool {
  every date, _ in @holidays { @from <= date and date <= @through }
}

// Day 0 is January 1, 1970, which was a Thursday.
spec fn weekday_of(day: Int) -> Weekday {
  match day.floor_mod(7) {
    0 => :thursday
    1 => :friday
    2 => :saturday
    3 => :sunday
    4 => :monday
    5 => :tuesday
    else => :wednesday
  }
}
