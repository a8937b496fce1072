// Deadlines as clients see them, each with its rule and its days written as dates.
import time
import ./calendars { Day }
import ./counting { ClosedDay, Count }
import ./names { Name }
import ./records { Authority }
import ./rulebook { Rule }
import ./schedules { Deadline, Flag }

// It has `due` with either `days` or `authority`, or else just `met` or just `flag`.
pub data Explanation {
  name: Name,
  due: time.Date? = none,
  met: time.Date? = none,
  flag: Flag? = none,
  parties: List<Name>,
  rule: Rule,
  days: Working? = none,
  authority: Authority? = none,
}

// How a due date was counted.
pub data Working {
  start: time.Date,
  counted: List<time.Date>,
  skipped: List<ClosedDate>,
  rolled_past: List<ClosedDate>,
}

pub data ClosedDate { date: time.Date, reason: Text }

pub fn explain(deadline: Deadline) -> Explanation {
  claim explains(result, deadline)

  Deadline { rule, parties, outcome } = deadline
  match outcome {
    :due(count) => Explanation {
      name: rule.name,
      due: date_of(count.due),
      parties,
      rule,
      days: working_of(count),
    }
    :flagged(flag) => Explanation { name: rule.name, flag, parties, rule }
    :extended(it) => Explanation {
      name: rule.name,
      due: date_of(it.due),
      parties,
      rule,
      authority: it.authority,
    }
    :met(day) => Explanation { name: rule.name, met: date_of(day), parties, rule }
  }
}

fn working_of(count: Count) -> Working {
  Working {
    start: date_of(count.start),
    counted: count.counted.map(day => date_of(day)),
    skipped: closed_dates(count.skipped),
    rolled_past: closed_dates(count.rolled_past),
  }
}

fn closed_dates(days: [ClosedDay]) -> List<ClosedDate> {
  days.map(closed => ClosedDate { date: date_of(closed.day), reason: closed.reason })
}

fn date_of(day: Day) -> time.Date {
  claim result.day_number() == day

  time.Date.from_day_number(day)
}

// ## What a right explanation is

// It has the deadline's rule and parties, and just one of its flag, its due date and the day that
// it was met. A due date has all of its days, or else its authority.
pub spec fn explains(it: Explanation, deadline: Deadline) -> Bool {
  Deadline { rule, parties, outcome } = deadline
  it.name == rule.name
    and it.rule == rule
    and it.parties == parties
    and (it.flag == if outcome is :flagged(flag) { some(flag) } else { none })
    and (it.met?.day_number() == if outcome is :met(day) { some(day) } else { none })
    and match outcome {
      :due(count) => it.due?.day_number() == count.due
        and it.days is some(days)
        and lists_each_day(days, count)
        and it.authority is none
      :extended(extension) => it.due?.day_number() == extension.due
        and it.days is none
        and it.authority == extension.authority
      :flagged(_) | :met(_) => it.due is none and it.days is none and it.authority is none
    }
}

pub spec fn explains_each(explained: [Explanation], deadlines: [Deadline]) -> Bool {
  explained.size == deadlines.size and every i, it in explained { explains(it, deadlines[i]) }
}

spec fn lists_each_day(days: Working, count: Count) -> Bool {
  days.start.day_number() == count.start
    and days.counted.size == count.counted.size
    and (every i, date in days.counted { date.day_number() == count.counted[i] })
    and lists_each_closure(days.skipped, count.skipped)
    and lists_each_closure(days.rolled_past, count.rolled_past)
}

spec fn lists_each_closure(dates: [ClosedDate], days: [ClosedDay]) -> Bool {
  dates.size == days.size and every i, it in dates {
    it.date.day_number() == days[i].day and it.reason == days[i].reason
  }
}
