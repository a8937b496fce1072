import ./samples { calendar, calendar_json, day }

fn closure_on(date: Str) -> Text? {
  year = calendar()
  if not year.covers(day(date)) { panic("the calendar doesn't cover that day") }
  year.closure(day(date))
}

expect closure_on("2027-01-15") is none
expect closure_on("2027-01-16") == "saturday"
expect closure_on("2027-01-17") == "sunday"
expect closure_on("2027-01-18") == "King Day"

test "a holiday on a weekend goes by its own name, and weekdays are right in any year" {
  var always = Calendar {
    ..calendar(),
    from: samples.date("0000-01-01"),
    through: samples.date("9999-12-31"),
    weekend: [:friday, :saturday],
  }

  always.holidays[samples.date("2027-12-25")] = "Christmas"
  (date, reason) = each(
    ("2027-12-25", "Christmas"),
    ("2027-12-26", "open"),
    ("0000-01-01", "saturday"),
    ("1969-12-26", "friday"),
    ("9999-12-31", "friday"),
  )
  expect always.covers(day(date)) and (always.closure(day(date)) else "open") == reason
}

test "a calendar covers its first and last days, and none beyond them" {
  expect calendar().covers(day(each("2027-01-01", "2027-12-31")))
  expect not calendar().covers(day(each("2026-12-31", "2028-01-01")))
}

test "a calendar that makes no sense is refused" {
  (part, mistake) = each(
    ("2027-12-31", "2026-12-31"),
    ("2027-02-15", "2027-02-30"),
    ("2027-02-15", "2027-01-18"),
    (`"sunday"`, `"sunday","monday","tuesday","wednesday","thursday","friday"`),
    (`"weekend":["saturday","sunday"],`, ""),
  )
  expect json.decode_strict<Calendar>(calendar_json.replace(part, mistake)) fails json.Error { .. }
}
