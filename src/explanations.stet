// Deadlines as clients see them, each with its rule and its days written as dates.
import time
import ./calendars { Day }
import ./counting { ClosedDay, Count }
import ./names { Name }
import ./rulebook { Rule }
import ./schedules { Deadline, Flag }

// It has either `due` and `days`, or else `flag`.
pub data Explanation {
  name: Name,
  due: time.Date? = none,
  flag: Flag? = none,
  parties: List<Name>,
  rule: Rule,
  days: Days? = none,
}

pub data Days {
  start: time.Date,
  counted: List<time.Date>,
  skipped: List<ClosedDate>,
  rolled_past: List<ClosedDate>,
}

pub data ClosedDate { date: time.Date, reason: Text }

pub fn explain(deadline: Deadline) -> Explanation {
  Deadline { rule, parties, outcome } = deadline
  match outcome {
    :due(count) => Explanation {
      name: rule.name,
      due: date_of(count.due),
      parties,
      rule,
      days: days_of(count),
    }
    :flagged(flag) => Explanation { name: rule.name, flag, parties, rule }
  }
}

fn days_of(count: Count) -> Days {
  Days {
    start: date_of(count.start),
    counted: count.counted.map(day => date_of(day)),
    skipped: closed_dates(count.skipped),
    rolled_past: closed_dates(count.rolled_past),
  }
}

fn closed_dates(days: [ClosedDay]) -> List<ClosedDate> {
  days.map(closed => ClosedDate { date: date_of(closed.day), reason: closed.reason })
}

fn date_of(day: Day) -> time.Date { time.Date.from_day_number(day) }
