// Extending a deadline for every party that owes it.
import json
import tasks
import server/scenarios
import ../main { with_server }
import ./clients {
  ask, deadlines, entries, expect_news, expect_no_news, is_conflict, is_error, is_schedule,
  join_every_team, message, ok, ok_for_both, ok_replaced, receive, restart, resume,
  resume_every_team, send, sign_in,
}
import ./requests { extend, extend_for_all, met, publish, set_case, show, undo, withdraw }
import ./setups { drop_the_new_year, file_in_the_county, open_cv_2 }

with scenarios

const ok_but_for_bolt = `{"type":"ok","parties":["cogs"],"left_out":["bolt"]}`

// Publishes acme's motions 22 and 23 on March 1, for a hearing on April 8. Each team has then read
// three messages.
fn brief_two_summaries() {
  open_cv_2(hearing_date: "2027-04-08")
  for id in ["22", "23"] {
    _ = ask(publish("cv-2", id, "summary", "2027-03-01", by: "acme", hearing: "argument"))
    expect entries("cv-2", id)
      == ["response bolt+cogs 2027-03-25", "copies bolt+cogs 2027-03-26", "reply acme 2027-04-01"]
  }

  join_every_team("cv-2", expected_messages: 3)
}

const the_order = extend_for_all("cv-2", "22", "response", "2027-03-30", "Order, ECF 40")

const both_dates_move = "4. extension revised 22, active: response 2027-03-25 -> 2027-03-30, "
  + "copies 2027-03-26 -> 2027-03-31"

const the_reply_moves = "4. extension revised 22, active: reply 2027-04-01 -> 2027-04-06"

// ## Who gets one

test "an extension for all sends each party one revision, and a repeat sends none" {
  with_server(() => {
    brief_two_summaries()
    for _ in 0..2 { expect ask(the_order) == ok_for_both }
    expect_news(bolt: [both_dates_move], cogs: [both_dates_move], acme: [the_reply_moves])
    for team in ["red", "gold", "blue"] {
      expect message(team, 4).contains(`"if_closed":"earlier"}},"authority":"Order, ECF 40"}}`)
    }

    expect message("green", 4).contains(`"days":{"start":"2027-03-30",`)
    expect entries("cv-2", "22")
      == ["response bolt+cogs 2027-03-30", "copies bolt+cogs 2027-03-31", "reply acme 2027-04-06"]
  })
}

test "one party's share of an extension for all can be undone by name" {
  with_server(() => {
    brief_two_summaries()
    expect ask(the_order) == ok_for_both
    expect_news(bolt: [both_dates_move], cogs: [both_dates_move], acme: [the_reply_moves])

    expect ask(undo("cv-2", "22", "response", "cogs", "extension")) == ok
    moved_back = "response 2027-03-30 -> 2027-03-25, copies 2027-03-31 -> 2027-03-26"
    expect_news(cogs: ["5. extension revised 22, active: {moved_back}"], acme: [
      "5. extension revised 22, active: reply 2027-04-06 -> 2027-04-01",
    ])
    expect entries("cv-2", "22").has("response bolt 2027-03-30")
  })
}

test "a party that has met the deadline gets the extension for all, and still shows that it's met" {
  with_server(() => {
    brief_two_summaries()
    expect ask(met("cv-2", "22", "response", "cogs", "2027-03-10")) == ok
    expect_news(cogs: ["4. met revised 22, active: response 2027-03-25 -> met 2027-03-10"], acme: [
      "4. met revised 22, active: reply 2027-04-01 -> 2027-03-17",
    ])

    expect ask(the_order) == ok_for_both
    expect_news(bolt: [both_dates_move], cogs: [
      "5. extension revised 22, active: copies 2027-03-26 -> 2027-03-31",
    ])
  })
}

test "an extension for all outlasts a crash, and a party that's added later doesn't get it" {
  with_server(() => {
    brief_two_summaries()
    expect ask(met("cv-2", "22", "response", "cogs", "2027-03-10")) == ok
    expect ask(the_order) == ok_for_both
    restart(after: :kill)

    expect ask(set_case("cv-2", "district", ["acme"], ["bolt", "cogs", "dyne"])) == ok
    expect entries("cv-2", "22").filter(it => it.starts_with("response"))
      == ["response bolt 2027-03-30", "response cogs met 2027-03-10", "response dyne 2027-03-25"]
    shown = deadlines("cv-2", "22")
    expect shown[0].authority == "Order, ECF 40" and shown[2].days is not none
    resume_every_team(bolt: 4, cogs: 5, acme: 4)
  })
}

test "a party keeps the extension that it already has, and is left out unless it's the same" {
  (due, authority, answer) = each(
    ("2027-04-05", "Stipulation, ECF 38", ok_but_for_bolt),
    ("2027-03-29", "Order, ECF 40", ok_but_for_bolt),
    ("2027-03-30", "Stipulation, ECF 38", ok_but_for_bolt),
    ("2027-03-30", "Order, ECF 40", ok_for_both),
  )
  with_server(() => {
    brief_two_summaries()
    expect ask(extend("cv-2", "22", "response", "bolt", due, authority)) == ok
    expect receive("red").size == 1

    expect ask(the_order) == answer
    expect receive("red").is_empty() and receive("blue") == [both_dates_move]
    own = deadlines("cv-2", "22")[0]
    expect own.due?.text() == due and own.authority == authority
  })
}

// ## Refusals

// Has these fields in place of `"for_all":true`.
fn order_with(fields: Str, id: Str = "22") -> Text {
  `{"op":"extend","case":"cv-2","id":"`
    + id
    + `","deadline":"response",`
    + fields
    + `"due":"2027-03-30","authority":"Order, ECF 40"}`
}

test "a mistaken extension for all is refused, and changes nothing" {
  with_server(() => {
    brief_two_summaries()
    expect ask(withdraw("cv-2", "23")) == ok
    with_no_filer = publish("cv-2", "24", "summary", "2027-03-01", hearing: "argument")
    expect is_schedule(ask(with_no_filer))
    for team in ["red", "gold", "blue", "green"] { expect receive(team).size == 2 }
    before = (ask(show("cv-2", "22")), ask(show("cv-2", "24")))

    for_all = `"case":"cv-2","id":"22","deadline":"response","for_all":true`
    for request in [
      order_with(`"for_all":true,"party":"bolt",`),
      order_with(`"for_all":false,"party":"bolt",`),
      order_with(`"for_all":null,"party":"bolt",`),
      order_with(`"for_all":true,"party":null,`),
      order_with(`"for_all":false,`),
      order_with(`"for_all":false,`, id: "23"),
      order_with(""),
      extend_for_all("cv-2", "22", "response", "2027-02-26", "Order, ECF 40"),
      extend_for_all("cv-2", "22", "response", "2027-03-30", " "),
      `{"op":"met",` + for_all + `,"date":"2027-03-10"}`,
      `{"op":"undo",` + for_all + `,"what":"extension"}`,
    ] {
      expect is_error(ask(request), "bad_request")
    }

    for request in [
      extend_for_all("cv-2", "22", "respnse", "2027-03-30", "Order, ECF 40"),
      extend_for_all("cv-2", "23", "response", "2027-03-30", "Order, ECF 40"),
      extend_for_all("cv-2", "24", "response", "2027-03-30", "Order, ECF 40"),
      extend_for_all("cv-2", "24", "response", "2027-02-26", "Order, ECF 40"),
      extend_for_all("cv-2", "25", "response", "2027-03-30", "Order, ECF 40"),
    ] {
      expect is_error(ask(request), "not_found")
    }

    expect is_error(send("red", the_order), "bad_request")
    expect (ask(show("cv-2", "22")), ask(show("cv-2", "24"))) == before
    expect_no_news()
  })
}

test "an extension for all is for 100 parties at most, which it lists in order of name" {
  with_server(() => {
    brief_two_summaries()
    names = List.filled_by(101, i => "d{(i + 1).zero_pad(3)}")
    defendants = names.map(name => name[..])
    expect ask(set_case("cv-3", "district", ["acme"], defendants)) == ok

    expect is_schedule(ask(publish("cv-3", "30", "summary", "2027-03-01", by: "acme")))
    for (due, code) in [("2027-02-26", "bad_request"), ("2027-03-30", "over_quota")] {
      expect is_error(ask(extend_for_all("cv-3", "30", "response", due, "Order, ECF 40")), code)
    }

    expect entries("cv-3", "30")[0] == "response {defendants.join("+")} no_hearing_date"

    named = defendants[..100].reversed()
    _ = ask(publish("cv-3", "31", "summary", "2027-03-01", by: "acme", against: named))
    expect ask(extend_for_all("cv-3", "31", "response", "2027-03-30", "Order, ECF 40"))
      == `{"type":"ok","parties":` + json.encode(names[..100]) + "}"
    expect entries("cv-3", "31") == [
      "response {named.join("+")} 2027-03-30",
      "copies {named.join("+")} 2027-03-31",
      "reply acme 2027-04-06",
    ]
    expect_no_news()
  })
}

// ## A second order for the same deadline

test "a second extension for all is refused, and replaces none of the first" {
  with_server(() => {
    brief_two_summaries()
    expect ask(the_order) == ok_for_both
    expect_news(bolt: [both_dates_move], cogs: [both_dates_move], acme: [the_reply_moves])

    before = ask(show("cv-2", "22"))
    reply = ask(extend_for_all("cv-2", "22", "response", "2027-04-02", "Order, ECF 40"))
    expect is_error(reply, "conflict") and ask(show("cv-2", "22")) == before
    expect_no_news()
  })
}

const first_order = extend_for_all("cv-4", "40", "response", "2027-04-30", "Order, ECF 50")
const second_order = extend_for_all("cv-4", "40", "response", "2027-03-30", "Order, ECF 51")

test "an order for all that would reach nobody is refused" {
  with_server(() => {
    file_in_the_county()
    join_every_team("cv-4", expected_messages: 2)
    expect ask(first_order) == ok_for_both
    extended = "3. extension revised 40, active: response 2027-03-15 -> 2027-04-30"
    reply = "3. extension revised 40, active: reply 2027-03-22 -> 2027-05-07"
    expect_news(bolt: [extended], cogs: [extended], acme: [reply])

    for_the_same_day = extend_for_all("cv-4", "40", "response", "2027-04-30", "Order, ECF 51")
    for order in [second_order, for_the_same_day] {
      expect is_conflict(ask(order), "name each party")
    }

    too_early = extend_for_all("cv-4", "40", "response", "2027-02-26", "Order, ECF 51")
    expect is_error(ask(too_early), "bad_request")
    expect ask(first_order) == ok_for_both
    expect_no_news()
  })
}

test "an order for all that reaches only some says whom it left out" {
  with_server(() => {
    file_in_the_county()
    expect ask(first_order) == ok_for_both
    join_every_team("cv-4", expected_messages: 2)

    expect ask(undo("cv-4", "40", "response", "cogs", "extension")) == ok
    expect_news(
      cogs: ["3. extension revised 40, active: response 2027-04-30 -> 2027-03-15"],
      acme: ["3. extension revised 40, active: reply 2027-05-07 -> 2027-03-22"],
    )

    expect ask(second_order) == ok_but_for_bolt
    expect_news(
      cogs: ["4. extension revised 40, active: response 2027-03-15 -> 2027-03-30"],
      acme: ["4. extension revised 40, active: reply 2027-03-22 -> 2027-04-06"],
    )

    expect ask(extend("cv-4", "40", "response", "bolt", "2027-03-30", "Order, ECF 51")) == ok
    expect ask(second_order) == ok_for_both
    expect_news(bolt: ["3. extension revised 40, active: response 2027-04-30 -> 2027-03-30"])
  })
}

test "an order that's sent again reaches a party whose share of it was undone" {
  with_server(() => {
    file_in_the_county()
    join_every_team("cv-4", expected_messages: 2)
    order = extend_for_all("cv-4", "41", "response", "2027-04-30", "Order, ECF 60")
    response = "extension revised 41, active: response 2027-03-15 -> 2027-04-30"
    reply = "extension revised 41, active: reply 2027-03-22 -> 2027-05-07"
    expect ask(order) == ok_for_both
    expect_news(bolt: ["3. {response}"], cogs: ["3. {response}"], acme: ["3. {reply}"])

    expect ask(undo("cv-4", "41", "response", "cogs", "extension")) == ok
    expect_news(
      cogs: ["4. extension revised 41, active: response 2027-04-30 -> 2027-03-15"],
      acme: ["4. extension revised 41, active: reply 2027-05-07 -> 2027-03-22"],
    )

    expect ask(order) == ok_for_both
    expect_news(cogs: ["5. {response}"], acme: ["5. {reply}"])
  })
}

// ## Races and faults

test "when one clerk extends for all as another does for one party, that party has its own" {
  with_server(() => {
    brief_two_summaries()
    sign_in("clerk", "deputy")
    (for_all, for_bolt) = simulate(
      only: [],
      () => tasks.all(
        () => send("clerk", the_order),
        () => send("deputy", extend("cv-2", "22", "response", "bolt", "2027-04-05", "ECF 41")),
      ),
    )

    expect for_bolt == ok
    expect entries("cv-2", "22")[..2] == ["response bolt 2027-04-05", "response cogs 2027-03-30"]
    if receive("red").size == 2 {
      expect for_all == ok_for_both
    } else {
      expect for_all == ok_but_for_bolt
    }

    expect receive("green") == [the_reply_moves]
  })
}

test "when two clerks enter different orders for all at once, one is refused" {
  with_server(() => {
    file_in_the_county()
    join_every_team("cv-4", expected_messages: 2)
    sign_in("clerk", "deputy")
    (first, second) = simulate(
      only: [],
      () => tasks.all(() => send("clerk", first_order), () => send("deputy", second_order)),
    )

    if first == ok_for_both {
      expect is_error(second, "conflict")
      expect entries("cv-4", "40")[0] == "response bolt+cogs 2027-04-30"
    } else {
      expect is_error(first, "conflict") and second == ok_for_both
      expect entries("cv-4", "40")[0] == "response bolt+cogs 2027-03-30"
    }
  })
}

test "whatever fails, an extension for all reaches every party or none, and is sent once" {
  with_server(() => {
    brief_two_summaries()
    reply = simulate(() => ask(the_order))

    teams: [Str] = ["red", "blue", "green"]
    news = teams.flat_map(team => resume(team, after: 3))
    once: List<Text> = [both_dates_move, both_dates_move, the_reply_moves]
    expect news == once or (news.is_empty() and reply != ok_for_both)

    // A recount would drop an extension that had only reached the schedule.
    sign_in("clerk", "deputy")
    expect send("deputy", drop_the_new_year) == ok_replaced
    for team in teams { expect receive(team).is_empty() }
    expect send("deputy", the_order) == ok_for_both
    expect news + teams.flat_map(team => receive(team)) == once
  })
}
