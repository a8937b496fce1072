// Supplying a kind's rules, replacing them and dropping one.
import server/scenarios
import ../main { with_server }
import ./clients {
  ask, expect_no_news, is_error, is_schedule, join, join_every_team, ok_new, receive,
}
import ./requests { publish, set_rules, show }
import ./setups { motion_rules, open_cv_1, open_cv_2, summary_rules }

with scenarios

test "a rule that's supplied late reaches the teams that saw its flag" {
  with_server(() => {
    open_cv_1()
    _ = ask(publish("cv-1", "12", "appeal", "2027-01-08", by: "acme"))
    _ = join("blue", "cv-1", "bolt")
    expect ask(set_rules("district", "appeal", motion_rules())) == ok_new
    expect receive("blue") == ["2. rules revised 12, active: response none -> 2027-01-22"]
  })
}

test "a rule can't come before the deadline whose `met` day it counts from" {
  with_server(() => {
    open_cv_2(hearing_date: "2027-03-04")
    before = ask(publish("cv-2", "20", "summary", "2027-01-08", by: "acme", hearing: "argument"))
    join_every_team("cv-2", expected_messages: 2)

    [response, copies, reply] = summary_rules else panic("there are three")
    expect is_error(ask(set_rules("district", "summary", [reply, response, copies])), "bad_request")
    expect is_schedule(before) and ask(show("cv-2", "20")) == before
    expect_no_news()
  })
}
