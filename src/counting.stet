// Counts a period on a court's calendar, and keeps every day that it counted or skipped.
import json { Json }
import ./calendars { Calendar, Day }

pub type Days = Int where 0 <= it <= 1_000
pub type Unit = calendar_days | court_days
pub type Direction = after | before

// Where a deadline goes if it lands on a day when the court is closed.
pub type Roll = later | earlier | stay

// No field has a default, since courts differ on each of them.
pub data Period is Json { days: Days, unit: Unit, direction: Direction, if_closed: Roll }

pub data ClosedDay { day: Day, reason: Text }

// Each list is in the order of counting. The start itself is never counted.
pub data Count {
  start: Day,
  counted: List<Day>,
  skipped: List<ClosedDay>,      // These came before the last counted day, and didn't count.
  rolled_past: List<ClosedDay>,  // The deadline would have been on these, had the court been open.
  due: Day,
}

pub type Uncountable = outside_calendar | rolls_past_start

pub fn count(calendar: Calendar, start: Day, period: Period) -> Count fails Uncountable {
  claim if succeeds {
    result.start == start and follows_period(calendar, period, result)
  }

  // It gives a date whenever there is one, and otherwise the true reason why not.
  claim match due_day(calendar, start, period) {
    none => fails :outside_calendar
    some(due) => if distance(start, due, period.direction) < 0 {
      fails :rolls_past_start
    } else {
      succeeds and result.due == due
    }
  }

  // Nobody is sent to a closed courthouse, unless the rule says so.
  claim if succeeds and period.if_closed is not :stay { is_open(calendar, result.due) }

  // A deadline before a hearing is never after it, and one after a filing is never before it.
  claim if succeeds { distance(start, result.due, period.direction) >= 0 }

  first = period.direction.next(start)
  counting = walk(calendar, first, period.direction, period.unit, period.days)
  if counting.counted.size < period.days { fail Uncountable.outside_calendar }

  landing = counting.counted.last() else start
  rolling = match period.if_closed {
    :later => walk(calendar, landing, :after, :court_days, 1)
    :earlier => walk(calendar, landing, :before, :court_days, 1)
    :stay => walk(calendar, landing, :after, :calendar_days, 1)
  }

  due = rolling.counted.first() else fail Uncountable.outside_calendar
  is_past_start = match period.direction {
    :after => due < start
    :before => due > start
  }

  if is_past_start { fail Uncountable.rolls_past_start }
  Count {
    start,
    counted: counting.counted,
    skipped: counting.skipped,
    rolled_past: rolling.skipped,
    due,
  }
}

data Walk { counted: List<Day>, skipped: List<ClosedDay> }

// Goes a day at a time from `first`, until it has counted `days` days or the calendar runs out.
fn walk(calendar: Calendar, first: Int, direction: Direction, unit: Unit, days: Days) -> Walk {
  claim accounts_for_each_day(calendar, first, direction, unit, result.counted, result.skipped)
  claim result.counted.size <= days
  claim if result.counted.size == days {
    ends_on_counted_day(first, direction, result.counted, result.skipped)
  } else {
    not calendar.covers(moved(first, result.counted.size + result.skipped.size, direction))
  }

  spec start = moved(first, -1, direction)
  claim landing_day(calendar, start, direction, unit, days)
    == if result.counted.size == days {
      some(moved(start, result.counted.size + result.skipped.size, direction))
    } else {
      none
    }

  var counted = List<Day>(), skipped = List<ClosedDay>(), day = first
  while counted.size < days and calendar.covers(day) {
    invariant counted.size <= days and day == moved(first, counted.size + skipped.size, direction)
    invariant landing_day(calendar, start, direction, unit, days)
      == landing_day(calendar, moved(day, -1, direction), direction, unit, days - counted.size)

    if unit is :court_days and calendar.closure(day) is some(reason) {
      skipped.push(ClosedDay { day, reason })
    } else {
      counted.push(day)
    }

    day = direction.next(day)
  }

  Walk { counted, skipped }
}

fn Direction.next(self, day: Day) -> Int {
  match self {
    :after => day + 1
    :before => day - 1
  }
}

// ## What a right count is

// The day that a period ends on, after any roll. It's none if the calendar runs out on the way.
pub spec fn due_day(calendar: Calendar, start: Int, period: Period) -> Int? {
  landing = try landing_day(calendar, start, period.direction, period.unit, period.days)
  match period.if_closed {
    :later => landing_day(calendar, landing - 1, :after, :court_days, 1)
    :earlier => landing_day(calendar, landing + 1, :before, :court_days, 1)
    :stay => if is_covered(calendar, landing) { landing } else { none }
  }
}

spec fn landing_day(
  calendar: Calendar,
  start: Int,
  direction: Direction,
  unit: Unit,
  days: Int,
) -> Int? {
  decreases max(0, distance(start, last_day(calendar, direction), direction))

  if days <= 0 { return start }
  day = moved(start, 1, direction)
  if not is_covered(calendar, day) { return none }
  counts = unit is :calendar_days or is_open(calendar, day)
  landing_day(calendar, day, direction, unit, if counts { days - 1 } else { days })
}

spec fn last_day(calendar: Calendar, direction: Direction) -> Int {
  if direction is :after { calendar.through.day_number() } else { calendar.from.day_number() }
}

spec fn is_covered(calendar: Calendar, day: Int) -> Bool {
  calendar.from.day_number() <= day <= calendar.through.day_number()
}

// The count has just as many days as the period, leaves out no day on its way, and then rolls to
// the nearest open day on the side that the period names.
pub spec fn follows_period(calendar: Calendar, period: Period, it: Count) -> Bool {
  first = moved(it.start, 1, period.direction)
  landing = moved(it.start, it.counted.size + it.skipped.size, period.direction)
  it.counted.size == period.days
    and accounts_for_each_day(
      calendar, first, period.direction, period.unit, it.counted, it.skipped,
    )
    and ends_on_counted_day(first, period.direction, it.counted, it.skipped)
    and match period.if_closed {
      :later => rolls_to_open_day(calendar, landing, :after, it)
      :earlier => rolls_to_open_day(calendar, landing, :before, it)
      :stay => it.due == landing and it.rolled_past.size == 0
    }
}

spec fn rolls_to_open_day(
  calendar: Calendar,
  landing: Int,
  direction: Direction,
  it: Count,
) -> Bool {
  it.due == moved(landing, it.rolled_past.size, direction)
    and accounts_for_each_day(calendar, landing, direction, :court_days, [it.due], it.rolled_past)
}

// The two lists share out a run of days that begins at `first`. Each list is in order and inside
// the run, no day can be in both, and the run is as long as the two together, so none is missing.
spec fn accounts_for_each_day(
  calendar: Calendar,
  first: Int,
  direction: Direction,
  unit: Unit,
  counted: [Day],
  skipped: [ClosedDay],
) -> Bool {
  length = counted.size + skipped.size
  (every day in counted {
    0 <= distance(first, day, direction) < length
      and calendar.covers(day)
      and (unit is :calendar_days or is_open(calendar, day))
  })
    and (every closed in skipped {
      0 <= distance(first, closed.day, direction) < length
        and unit is :court_days
        and calendar.covers(closed.day)
        and calendar.closure(closed.day) == closed.reason
    })
    and (every i in 1..counted.size { distance(counted[i - 1], counted[i], direction) > 0 })
    and (every i in 1..skipped.size { distance(skipped[i - 1].day, skipped[i].day, direction) > 0 })
}

spec fn ends_on_counted_day(
  first: Int,
  direction: Direction,
  counted: [Day],
  skipped: [ClosedDay],
) -> Bool {
  last = counted.last() else return skipped.size == 0
  distance(first, last, direction) == counted.size + skipped.size - 1
}

spec fn is_open(calendar: Calendar, day: Day) -> Bool {
  calendar.covers(day) and calendar.closure(day) is none
}

spec fn moved(day: Int, by: Int, direction: Direction) -> Int {
  if direction is :after { day + by } else { day - by }
}

pub spec fn distance(from: Int, to: Int, direction: Direction) -> Int {
  if direction is :after { to - from } else { from - to }
}
