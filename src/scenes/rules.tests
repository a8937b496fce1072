// Supplying a kind's rules, replacing them and dropping one.
import json
import tasks
import server/scenarios
import ../main { with_server }
import ./clients {
  ask, entries, expect_news, expect_no_news, is_conflict, is_error, is_schedule, join,
  join_every_team, message, ok_for_both, ok_new, ok_replaced, receive, send, sign_in,
}
import ./requests { days_after, extend_for_all, publish, Rule, set_rules, show }
import ./setups {
  county_reply, county_response, file_in_the_county, motion_rules, open_cv_1, open_cv_2,
  summary_rules,
}

with scenarios

test "a rule that's supplied late reaches the teams that saw its flag" {
  with_server(() => {
    open_cv_1()
    _ = ask(publish("cv-1", "12", "appeal", "2027-01-08", by: "acme"))
    _ = join("blue", "cv-1", "bolt")
    expect ask(set_rules("district", "appeal", motion_rules())) == ok_new
    expect receive("blue") == ["2. rules revised 12, active: response none -> 2027-01-22"]
  })
}

test "a rule can't come before the deadline whose `met` day it counts from" {
  with_server(() => {
    open_cv_2(hearing_date: "2027-03-04")
    before = ask(publish("cv-2", "20", "summary", "2027-01-08", by: "acme", hearing: "argument"))
    join_every_team("cv-2", expected_messages: 2)

    [response, copies, reply] = summary_rules else panic("there are three")
    expect is_error(ask(set_rules("district", "summary", [reply, response, copies])), "bad_request")
    expect is_schedule(before) and ask(show("cv-2", "20")) == before
    expect_no_news()
  })
}

// ## Leaving one out

// The county's response goes by another name in these.
const renamed: List<Rule> = [
  Rule { ..county_response, name: "opposition" },
  Rule { ..county_reply, from: :deadline("opposition") },
]

// Motion 40's response is extended to March 30, and each team has read two messages.
fn file_and_extend() {
  file_in_the_county()
  expect ask(extend_for_all("cv-4", "40", "response", "2027-03-30", "Order, ECF 51")) == ok_for_both
  join_every_team("cv-4", expected_messages: 2)
}

test "rules that leave out a saved one are refused, and change nothing" {
  with_server(() => {
    file_and_extend()
    before = ask(show("cv-4", "40"))
    for request in [
      set_rules("county", "motion", renamed),
      set_rules("county", "motion", renamed, drop: ["respnse"]),
    ] {
      reply = ask(request)
      expect is_conflict(reply, "response") and not reply.contains("reply")
      expect reply.contains("extensions and `met` days would stop applying")
    }

    keeps_what_it_drops = set_rules("county", "motion", renamed, drop: ["response", "reply"])
    expect is_error(ask(keeps_what_it_drops), "bad_request")
    expect is_conflict(ask(set_rules("county", "motion", [])), "response, reply")
    expect ask(show("cv-4", "40")) == before
    expect_no_news()
  })
}

test "a rule that's dropped goes, and its records apply again if it comes back" {
  with_server(() => {
    file_and_extend()
    for _ in 0..2 {
      expect ask(set_rules("county", "motion", renamed, drop: ["response"])) == ok_replaced
    }

    gone: [Str] = [
      "3. rules revised 40, active: opposition none -> 2027-03-15, response 2027-03-30 -> none",
      "4. rules revised 41, active: opposition none -> 2027-03-15, response 2027-03-15 -> none",
    ]
    expect_news(bolt: gone, cogs: gone, acme: [
      "3. rules revised 40, active: reply 2027-04-06 -> 2027-03-22",
    ])

    original = [county_response, county_reply]
    expect ask(set_rules("county", "motion", original, drop: ["opposition"])) == ok_replaced
    back: [Str] = [
      "5. rules revised 40, active: response none -> 2027-03-30, opposition 2027-03-15 -> none",
      "6. rules revised 41, active: response none -> 2027-03-15, opposition 2027-03-15 -> none",
    ]
    expect_news(bolt: back, cogs: back, acme: [
      "4. rules revised 40, active: reply 2027-03-22 -> 2027-04-06",
    ])
    for team in ["red", "blue"] {
      expect message(team, 5).contains(`"authority":"Order, ECF 51"`)
    }
  })
}

test "a `drop` that's null, or has an empty name, is refused" {
  drop = each("null", `[""]`)
  with_server(() => {
    file_in_the_county()
    rules = json.encode([county_response, county_reply])
    request = `{"op":"rules","court":"county","kind":"motion","rules":` + rules + `,"drop":`
    expect is_error(ask(request + drop + "}"), "bad_request")
    expect ask(request + "[]}") == ok_replaced
  })
}

// The new one is for the filer, on the day after the notice.
fn add_a_rule(name: Str) -> Text {
  period = days_after(1, "calendar_days")
  added = Rule { name, cite: "Local Rule 7(d)", owed_by: "filer", from: :notice, period }
  set_rules("county", "motion", [county_response, county_reply, added])
}

test "when two clerks each add a rule at once, one is refused, and the other's rule stays" {
  with_server(() => {
    file_in_the_county()
    join_every_team("cv-4", expected_messages: 2)
    sign_in("clerk", "deputy")
    (first, second) = simulate(
      only: [],
      () => tasks.all(
        () => send("clerk", add_a_rule("copies")),
        () => send("deputy", add_a_rule("exhibits")),
      ),
    )

    (refusal, added) = if first == ok_replaced { (second, "copies") } else { (first, "exhibits") }
    expect [first, second].has(ok_replaced) and is_conflict(refusal, added)
    expect entries("cv-4", "40")[2..] == ["{added} acme 2027-03-02"]
  })
}
