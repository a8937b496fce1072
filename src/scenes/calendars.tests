// Replacing a court's calendar, and dropping a holiday.
import tasks
import server/scenarios
import ../main { with_server }
import ./clients {
  ask, entries, expect_news, expect_no_news, flagged_notices, is_conflict, is_error,
  join_every_team, ok_for_both, ok_new, ok_replaced, receive, restart, resume_every_team, send,
  sign_in,
}
import ./requests { extend_for_all, set_calendar, set_rules }
import ./setups { await_a_response, brief_the_motion, file_in_the_county, response_rules }

with scenarios

test "an emergency closure moves a deadline, and the other side's that follows from it" {
  with_server(() => {
    brief_the_motion()
    expect ask(set_calendar("district", ["2027-01-22", "2027-01-18", "2027-02-15"])) == ok_replaced
    expect receive("blue") == ["3. calendar revised 12, active: response 2027-01-22 -> 2027-01-25"]
    expect receive("red") == ["3. calendar revised 12, active: reply 2027-01-29 -> 2027-02-01"]
  })
}

// ## A clerk's slips

test "a calendar is refused if a holiday has the wrong year, and the earliest is named" {
  with_server(() => {
    await_a_response(hearing_date: "2027-02-18")
    reply = ask(set_calendar("district", ["2028-01-01", "2026-02-15"]))
    expect is_error(reply, "bad_request") and reply.contains("2026-02-15")
    expect entries("cv-1", "12")[0] == "response bolt 2027-02-12"

    expect ask(set_calendar("district", ["2027-01-01", "2027-02-15", "2027-12-31"])) == ok_replaced
    expect receive("red").is_empty()
  })
}

test "a misspelled court or kind is answered as new, and revises nothing" {
  with_server(() => {
    await_a_response(hearing_date: "2027-02-18")
    holidays: [Str] = ["2027-01-01", "2027-02-15", "2027-12-31"]
    for _ in 0..2 {
      expect ask(set_calendar("district", holidays)) == ok_replaced
    }

    expect ask(set_calendar("distrct", holidays)) == ok_new
    expect ask(set_rules("district", "motion", response_rules)) == ok_replaced
    expect ask(set_rules("district", "moton", response_rules)) == ok_new
    expect ask(set_rules("distrct", "motion", response_rules)) == ok_new
    expect receive("red").is_empty()
  })
}

// ## Leaving out a holiday

// Adds a closure to the county's two holidays.
fn county_closed_on(date: Str, drop: [Str] = []) -> Text {
  set_calendar("county", ["2027-01-18", "2027-02-15", date], drop)
}

// Only motion 41 still has its response on March 15.
fn file_and_extend_motion_40() {
  file_in_the_county()
  expect ask(extend_for_all("cv-4", "40", "response", "2027-03-30", "Order, ECF 51")) == ok_for_both
}

test "a calendar that leaves out a saved holiday is refused, even after a crash" {
  with_server(() => {
    file_and_extend_motion_40()
    join_every_team("cv-4", expected_messages: 2)
    expect ask(county_closed_on("2027-03-15")) == ok_replaced
    moved = "3. calendar revised 41, active: response 2027-03-15 -> 2027-03-16"
    expect_news(bolt: [moved], cogs: [moved], acme: [
      "3. calendar revised 41, active: reply 2027-03-22 -> 2027-03-23",
    ])

    restart(after: :kill)
    resume_every_team(bolt: 3, cogs: 3, acme: 3)

    reply = ask(county_closed_on("2027-07-05"))
    expect is_conflict(reply, "2027-03-15") and not reply.contains("2027-02-15")
    next_year = set_calendar("county", [], from: "2028-01-01", through: "2028-12-31")
    expect is_conflict(ask(next_year), "2027-01-18, 2027-02-15, 2027-03-15")
    expect entries("cv-4", "41")[0] == "response bolt+cogs 2027-03-16"
    expect_no_news()
  })
}

test "a holiday that's dropped goes, and one can be renamed without that" {
  with_server(() => {
    file_and_extend_motion_40()
    expect ask(county_closed_on("2027-03-15")) == ok_replaced
    join_every_team("cv-4", expected_messages: 2)

    keeps_what_it_drops = county_closed_on("2027-07-05", drop: ["2027-03-15", "2027-02-15"])
    expect is_error(ask(keeps_what_it_drops), "bad_request")
    for _ in 0..2 {
      expect ask(county_closed_on("2027-07-05", drop: ["2027-03-15"])) == ok_replaced
    }

    renamed = `{"op":"calendar","court":"county","calendar":{"from":"2027-01-01",`
      + `"through":"2027-12-31","weekend":["saturday","sunday"],"holidays":{`
      + `"2027-01-18":"a holiday","2027-02-15":"a holiday","2027-07-05":"Independence Day"}}}`
    expect ask(renamed) == ok_replaced

    moved = "3. calendar revised 41, active: response 2027-03-16 -> 2027-03-15"
    expect_news(bolt: [moved], cogs: [moved], acme: [
      "3. calendar revised 41, active: reply 2027-03-23 -> 2027-03-22",
    ])
  })
}

test "a calendar that's cut short flags the dates beyond it, until the whole year is sent again" {
  with_server(() => {
    file_and_extend_motion_40()
    whole_year = county_closed_on("2027-07-05")
    expect ask(whole_year) == ok_replaced
    join_every_team("cv-4", expected_messages: 2)

    holidays: [Str] = ["2027-01-18", "2027-02-15"]
    short = set_calendar("county", holidays, drop: ["2027-07-05"], through: "2027-03-19")
    expect ask(short) == ok_replaced
    expect_news(acme: [
      "3. calendar revised 40, active: reply 2027-04-06 -> outside_calendar",
      "4. calendar revised 41, active: reply 2027-03-22 -> outside_calendar",
    ])
    expect flagged_notices() == ["cv-4 40", "cv-4 41"]

    expect ask(whole_year) == ok_replaced
    expect_news(acme: [
      "5. calendar revised 40, active: reply outside_calendar -> 2027-04-06",
      "6. calendar revised 41, active: reply outside_calendar -> 2027-03-22",
    ])
  })
}

test "a calendar can't drop a date that doesn't exist" {
  with_server(() => {
    file_in_the_county()
    expect is_error(ask(county_closed_on("2027-07-05", drop: ["2027-02-30"])), "bad_request")
  })
}

test "when two clerks each add a closure at once, one is refused, and the other's closure stays" {
  with_server(() => {
    file_in_the_county()
    join_every_team("cv-4", expected_messages: 2)
    sign_in("clerk", "deputy")
    (first, second) = simulate(
      only: [],
      () => tasks.all(
        () => send("clerk", county_closed_on("2027-03-15")),
        () => send("deputy", county_closed_on("2027-03-22")),
      ),
    )

    if first == ok_replaced {
      expect is_conflict(second, "2027-03-15")
      expect entries("cv-4", "40") == ["response bolt+cogs 2027-03-16", "reply acme 2027-03-23"]
    } else {
      expect is_conflict(first, "2027-03-22") and second == ok_replaced
      expect entries("cv-4", "40") == ["response bolt+cogs 2027-03-15", "reply acme 2027-03-23"]
    }
  })
}
