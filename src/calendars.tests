import ./samples { calendar, calendar_json, day }

fn closure_on(date: Str) -> Text? {
  year = calendar()
  if not year.covers(day(date)) { panic("the calendar doesn't cover that day") }
  year.closure(day(date))
}

expect closure_on("2027-01-15") is none
expect closure_on("2027-01-16") == "saturday"
expect closure_on("2027-01-17") == "sunday"
expect closure_on("2027-01-18") == "King Day"

test "a calendar covers its first and last days, and none beyond them" {
  expect calendar().covers(day(each("2027-01-01", "2027-12-31")))
  expect not calendar().covers(day(each("2026-12-31", "2028-01-01")))
}

test "a calendar that makes no sense is refused" {
  (part, mistake) = each(
    ("2027-12-31", "2026-12-31"),
    ("2027-02-15", "2027-02-30"),
    ("2027-02-15", "2027-01-18"),
    (`"sunday"`, `"sunday","monday","tuesday","wednesday","thursday","friday"`),
    (`"weekend":["saturday","sunday"],`, ""),
  )
  expect json.decode_strict<Calendar>(calendar_json.replace(part, mistake)) fails json.Error { .. }
}
