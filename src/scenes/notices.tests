// Publishing a notice, withdrawing it and looking it up.
import tasks
import server/scenarios
import ../main { with_server }
import ./clients {
  ask, expect_news, expect_no_news, is_error, is_schedule, join, join_every_team, listen, ok,
  ok_for_both, ok_replaced, receive, resume, send, sign_in,
}
import ./requests {
  extend, extend_for_all, follow, publish, set_calendar, show, unfollow, withdraw,
}
import ./setups { brief_the_motion, file_in_the_county, open_cv_1, the_motion }

with scenarios

// ## Publishing

test "a published notice's dates come with their rules and their days" {
  with_server(() => {
    open_cv_1()
    reply = ask(the_motion)
    expect reply.starts_with(`{"type":"schedule","status":"active","deadlines":[`)
    expect reply.contains(
      `{"name":"reply","due":"2027-01-29","parties":["acme"],"rule":{"name":"reply",`
        + `"cite":"Local Rule 7(c)","owed_by":"filer","from":{"deadline":"response"},`
        + `"period":{"days":5,"unit":"court_days","direction":"after","if_closed":"later"}},`
        + `"days":{"start":"2027-01-22",`
        + `"counted":["2027-01-25","2027-01-26","2027-01-27","2027-01-28","2027-01-29"],`
        + `"skipped":[{"date":"2027-01-23","reason":"saturday"},`
        + `{"date":"2027-01-24","reason":"sunday"}],"rolled_past":[]}}`
    )
    expect reply.contains(`{"name":"exhibits","flag":"no_hearing_date","parties":["acme"],"rule":`)
  })
}

test "a party that a notice names twice owes its deadline once" {
  with_server(() => {
    open_cv_1()
    against: [Str] = ["cole", "bolt", "cole"]
    reply = ask(publish("cv-1", "12", "motion", "2027-01-08", by: "acme", against: against))
    expect reply.contains(`{"name":"response","due":"2027-01-22","parties":["cole","bolt"],`)
  })
}

test "a kind that has no rules is published with a flag" {
  with_server(() => {
    open_cv_1()
    expect ask(publish("cv-1", "12", "appeal", "2027-01-08", by: "acme"))
      == `{"type":"schedule","status":"missing_rule","deadlines":[]}`
  })
}

test "one filing gives each side its own deadlines, and one party none" {
  with_server(() => {
    open_cv_1()
    _ = join("red", "cv-1", "acme")
    _ = join("blue", "cv-1", "bolt")
    _ = join("green", "cv-1", "cole")
    _ = ask(publish("cv-1", "12", "motion", "2027-01-08", by: "acme", against: ["bolt"]))

    expect receive("red") == [
      "1. notice 12, active: reply 2027-01-29, exhibits no_hearing_date, confer depends_on_flagged",
    ]
    expect receive("blue") == ["1. notice 12, active: response 2027-01-22"]
    expect receive("green") == ["1. notice 12, active: "]
  })
}

test "when two clerks publish the same notice as a team joins, the team gets it once" {
  with_server(() => {
    open_cv_1()
    sign_in("clerk", "deputy")
    sign_in("team", "blue")
    simulate(only: [], () => {
      _ = tasks.all(
        () => send("clerk", the_motion),
        () => send("deputy", the_motion),
        () => send("blue", follow("cv-1", "bolt")),
      )
    })

    expect listen("blue", 0) == ["1. notice 12, active: response 2027-01-22"]
  })
}

// This runs many times, with a crash, a power loss, a full disk or a failed sync at each step.
test "whatever fails, a confirmed notice is delivered, and a repeated one only once" {
  with_server(() => {
    open_cv_1()
    _ = join("blue", "cv-1", "bolt")
    reply = simulate(() => ask(the_motion))

    delivered = resume("blue", after: 0)
    once: List<Text> = ["1. notice 12, active: response 2027-01-22"]
    expect delivered == once or (delivered.is_empty() and not reply.contains("schedule"))

    sign_in("clerk", "deputy")
    expect send("deputy", the_motion).contains("active")
    expect delivered + receive("blue") == once
  })
}

// ## Withdrawing

test "a withdrawn notice's deadlines are canceled once, and nothing brings them back" {
  with_server(() => {
    brief_the_motion()
    for _ in 0..2 { expect ask(withdraw("cv-1", "12")) == ok }
    expect ask(set_calendar("district", ["2027-01-22", "2027-01-18", "2027-02-15"])) == ok_replaced
    expect ask(the_motion).contains("withdrawn")
    expect receive("blue") == ["3. withdrawal revised 12, withdrawn: response 2027-01-22 -> none"]
    expect is_error(ask(withdraw("cv-1", "13")), "not_found")
  })
}

test "a notice that's withdrawn and published under a new id leaves its records behind" {
  with_server(() => {
    file_in_the_county()
    order = extend_for_all("cv-4", "41", "response", "2027-04-30", "Order, ECF 60")
    expect ask(order) == ok_for_both
    expect ask(extend("cv-4", "41", "reply", "acme", "2027-03-26", "Order, ECF 61")) == ok
    join_every_team("cv-4", expected_messages: 2)

    expect ask(withdraw("cv-4", "41")) == ok
    lost = "3. withdrawal revised 41, withdrawn: response 2027-04-30 -> none"
    expect_news(bolt: [lost], cogs: [lost], acme: [
      "3. withdrawal revised 41, withdrawn: reply 2027-03-26 -> none",
    ])

    schedule = ask(publish("cv-4", "42", "motion", "2027-03-01", by: "acme"))
    owed = "4. notice 42, active: response 2027-03-15"
    expect_news(bolt: [owed], cogs: [owed], acme: ["4. notice 42, active: reply 2027-03-22"])

    with_nulls = `{"op":"publish","case":"cv-4","id":"42","kind":"motion","date":"2027-03-01",`
      + `"by":"acme","hearing":null,"against":null}`
    expect is_schedule(schedule) and ask(with_nulls) == schedule
    expect_no_news()
  })
}

// ## Looking things up

test "a notice's whole schedule is shown to clerks and to its case's followers only" {
  with_server(() => {
    brief_the_motion()
    schedule = ask(the_motion)
    expect send(each("clerk", "blue"), show("cv-1", "12")) == schedule
    expect is_error(ask(show("cv-1", "13")), "not_found")

    expect send("blue", unfollow("cv-1", "bolt")) == ok
    expect is_error(send("blue", show("cv-1", "12")), "not_found")
  })
}

test "a clerk can list the notices that are flagged" {
  with_server(() => {
    open_cv_1()
    for id in ["12", "13"] {
      expect is_schedule(ask(publish("cv-1", id, "motion", "2027-01-08", by: "acme")))
    }

    expect ask(`{"op":"flagged","after":["cv-1","12"]}`)
      == `{"type":"flagged","notices":[["cv-1","13"]],"has_more":false,"is_recounting":false}`
  })
}
