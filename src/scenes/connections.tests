// Signing in, what each role may send, and how many connections a team can have.
import server/scenarios { close, wait, write_bytes }
import ../main { with_server }
import ./clients { ask, is_error, listen, ok_new, send, sign_in }
import ./requests { greeting, list_flagged, set_case, set_hearing, set_rules, vacate, withdraw }
import ./setups { district_calendar, motion_rules, the_motion }

with scenarios

test "nothing runs for a caller who hasn't signed in with a token for that role" {
  (first_line, code) = each(
    (district_calendar, "bad_request"),
    (greeting("clerk", "stranger"), "unauthorized"),
    (greeting("clerk", "red"), "unauthorized"),
    (greeting("team", "clerk"), "unauthorized"),
  )
  with_server(() => {
    reply = write_bytes("stranger", "{first_line}\n{district_calendar}\n", 1s)
    lines = reply.bytes().utf8_lossy()
    expect is_error(lines, code) and lines.lines().size == 1 and reply.is_closed()
  })
}

test "a team can't do a clerk's work" {
  request = each(
    district_calendar,
    set_rules("district", "motion", motion_rules()),
    set_case("cv-1", "district", ["acme"], ["bolt"]),
    the_motion,
    withdraw("cv-1", "12"),
    set_hearing("cv-1", "dismissal", "2027-03-04"),
    vacate("cv-1", "dismissal", "2027-02-18"),
    list_flagged,
  )
  with_server(() => {
    sign_in("team", "red")
    expect is_error(send("red", request), "bad_request")
  })
}

test "a malformed request is refused with its reason, and the connection stays open" {
  with_server(() => {
    reply = ask(
      `{"op":"calendar","court":"district","calendar":{"from":"2027-01-01","through":"2027-12-31",`
        + `"weekends":["saturday","sunday"],"holidays":{}}}`
    )
    expect is_error(reply, "bad_request") and reply.contains("weekends")
    expect ask(district_calendar) == ok_new
  })
}

test "a line that's too long ends the connection" {
  with_server(() => {
    reply = write_bytes("clerk", "x".repeat(200_000), 10s)
    expect is_error(reply.bytes().utf8_lossy(), "bad_request") and reply.is_closed()
  })
}

test "a team that keeps opening connections is refused after a hundred" {
  with_server(() => {
    for i in 0..100 {
      expect send("blue {i}", greeting("team", "blue")).contains("welcome")
    }

    expect is_error(send("one too many", greeting("team", "blue")), "over_quota")
    sign_in("team", "red")
    sign_in("clerk", "deputy")
  })
}

type Crowd = Int where 1 <= it <= 110
type Ending = hanging_up | hanging_up_while_listening | a_long_line | silence

test "a team has a hundred connections to itself, however its earlier ones ended" (
  earlier: Crowd,
  ended: Crowd,
  ending: Ending,
) {
  set_time_limit(120s)
  with_server(() => {
    for i in 0..earlier {
      reply = send("old {i}", greeting("team", "blue"))
      expect if i < 100 { reply.contains("welcome") } else { is_error(reply, "over_quota") }
    }

    open = min(earlier, 100)
    gone = min(ended, open)
    for i in gone..open { _ = listen("old {i}", 0) }
    for i in 0..gone {
      match ending {
        :hanging_up => close("old {i}")
        :hanging_up_while_listening => {
          _ = listen("old {i}", 0)
          close("old {i}")
        }
        :a_long_line => _ = send("old {i}", "x".repeat(5_000))
        :silence => {}
      }
    }

    wait(if ending is :silence { 6m } else { 1s }, jumps: 2)
    for i in open - gone..100 {
      expect send("new {i}", greeting("team", "blue")).contains("welcome")
    }

    expect is_error(send("one too many", greeting("team", "blue")), "over_quota")
    sign_in("team", "red")
  })
}
