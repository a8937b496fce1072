import ./samples { calendar, day }

fn count_from(start: Str, days: Days, unit: Unit, direction: Direction, if_closed: Roll) -> Count {
  count(calendar(), day(start), Period { days, unit, direction, if_closed })
}

fn days_of(dates: [Str]) -> List<Day> { dates.map(date => day(date)) }

fn reasons(closed: [ClosedDay]) -> List<Text> { closed.map(it => it.reason) }

test "calendar days begin the day after the start, and include closed days" {
  it = count_from("2027-01-08", 14, :calendar_days, :after, :later)
  expect it.due == day("2027-01-22")
  expect it.counted.size == 14 and it.counted[0] == day("2027-01-09")
  expect it.skipped.is_empty() and it.rolled_past.is_empty()
}

test "court days skip a weekend and a holiday, going either way" {
  forward = count_from("2027-01-14", 2, :court_days, :after, :later)
  expect forward.counted == days_of(["2027-01-15", "2027-01-19"])
  expect reasons(forward.skipped) == ["saturday", "sunday", "King Day"]

  backward = count_from("2027-01-20", 2, :court_days, :before, :earlier)
  expect backward.counted == days_of(["2027-01-19", "2027-01-15"])
  expect reasons(backward.skipped) == ["King Day", "sunday", "saturday"]
  expect backward.due == day("2027-01-15")
}

test "a deadline that lands on a Sunday rolls the way that its rule says" {
  (start, direction) = each(("2027-01-10", Direction.after), ("2027-01-24", Direction.before))
  (roll, due, passed) = each(
    (Roll.later, "2027-01-19", "sunday, King Day"),
    (Roll.earlier, "2027-01-15", "sunday, saturday"),
    (Roll.stay, "2027-01-17", ""),
  )
  it = count_from(start, 7, :calendar_days, direction, roll)
  expect it.due == day(due) and reasons(it.rolled_past).join(", ") == passed
}

test "no days at all means the start itself, which can still roll" {
  expect count_from("2027-01-08", 0, :court_days, :after, :later).due == day("2027-01-08")
  expect count_from("2027-01-09", 0, :court_days, :after, :later).due == day("2027-01-11")
}

test "a count that leaves the calendar has no date" {
  expect count_from("2027-12-30", 1, :court_days, :after, :later).due == day("2027-12-31")
  expect count_from("2027-12-30", 2, :calendar_days, :after, :stay) fails :outside_calendar
  expect count_from("2027-01-04", 2, :court_days, :before, :earlier) fails :outside_calendar
  expect count_from(
    each("0000-01-01", "9999-12-31"),
    1,
    :court_days,
    each(Direction.all),
    :stay,
  ) fails :outside_calendar
}

test "a roll that leaves the calendar has no date" {
  short = Calendar { ..calendar(), through: samples.date("2027-01-17") }
  period = Period { days: 1, unit: :calendar_days, direction: :after, if_closed: :later }
  expect count(short, day("2027-01-15"), period) fails :outside_calendar
}

test "a deadline can't roll to the wrong side of its start" {
  expect count_from("2027-01-17", 1, :calendar_days, :before, :later) fails :rolls_past_start
  expect count_from("2027-01-16", 1, :calendar_days, :after, :earlier) fails :rolls_past_start
  expect count_from("2027-01-19", 1, :calendar_days, :before, :later).due == day("2027-01-19")
}
