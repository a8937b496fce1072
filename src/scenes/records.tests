// One party's extension, and the day that it met a deadline.
import tasks
import server/scenarios
import ../main { with_server }
import ./clients {
  ask, entries, expect_news, expect_no_news, flagged_notices, is_error, is_schedule, join,
  join_every_team, message, ok, ok_for_both, ok_replaced, receive, restart, resume,
  resume_every_team, send, sign_in,
}
import ./requests {
  extend, extend_for_all, greeting, met, move_hearing, publish, set_case, show, undo, vacate,
  withdraw,
}
import ./setups { drop_the_new_year, file_in_the_county, open_cv_2 }

with scenarios

// Publishes acme's motion 20, for a hearing on March 4. The response is due on February 18, copies
// on the 19th and the reply on the 25th. The teams join after any further requests, and each has
// then read two messages.
fn brief_the_summary(then: [Text] = []) {
  open_cv_2(hearing_date: "2027-03-04")
  motion = publish("cv-2", "20", "summary", "2027-01-08", by: "acme", hearing: "argument")
  expect is_schedule(ask(motion))
  for request in then { expect ask(request) == ok }
  join_every_team("cv-2", expected_messages: 2)
}

const extend_for_bolt = extend("cv-2", "20", "response", "bolt", "2027-02-26", "Order, ECF 23")

const bolt_is_extended = "3. extension revised 20, active: response 2027-02-18 -> 2027-02-26, "
  + "copies 2027-02-19 -> 2027-03-01"

// ## Entering a record

test "an extension moves one party's deadline and its chain, and is told only to its followers" {
  with_server(() => {
    brief_the_summary()
    expect entries("cv-2", "20")
      == ["response bolt+cogs 2027-02-18", "copies bolt+cogs 2027-02-19", "reply acme 2027-02-25"]

    for _ in 0..2 { expect ask(extend_for_bolt) == ok }
    expect_news(bolt: [bolt_is_extended])
    revision = message("red", 3)
    expect revision.contains(
      `"cause":"extension","status":"active","changes":[{"name":"response",`
        + `"was":{"due":"2027-02-18"},"now":{"name":"response","due":"2027-02-26",`
        + `"parties":["bolt"],"rule":{"name":"response","cite":"Local Rule 56(b)",`
        + `"owed_by":"opponents","from":"hearing","period":{"days":10,"unit":"court_days",`
        + `"direction":"before","if_closed":"earlier"}},"authority":"Order, ECF 23"}}`
    )
    expect revision.contains(`"days":{"start":"2027-02-26",`)
    expect entries("cv-2", "20") == [
      "response bolt 2027-02-26",
      "response cogs 2027-02-18",
      "copies bolt 2027-03-01",
      "copies cogs 2027-02-19",
      "reply acme 2027-02-25",
    ]
  })
}

test "a new authority for the same date is shown, and tells nobody" {
  with_server(() => {
    brief_the_summary()
    longest = "é".repeat(500)
    for authority in ["Order, ECF 23", longest] {
      expect ask(extend("cv-2", "20", "response", "bolt", "2027-02-18", authority)) == ok
    }

    expect ask(show("cv-2", "20")).contains(longest)
    expect_no_news()
  })
}

test "a reply counts from the day that the first response was filed" {
  with_server(() => {
    brief_the_summary(then: [extend_for_bolt])
    for _ in 0..2 {
      expect ask(met("cv-2", "20", "response", "cogs", "2027-02-08")) == ok
    }

    expect_news(cogs: ["3. met revised 20, active: response 2027-02-18 -> met 2027-02-08"], acme: [
      "3. met revised 20, active: reply 2027-02-25 -> 2027-02-16",
    ])

    (to_cogs, to_acme) = (message("blue", 3), message("green", 3))
    expect to_cogs.contains(
      `"now":{"name":"response","met":"2027-02-08","parties":["cogs"],"rule":`
    )
    expect to_cogs.ends_with(`"if_closed":"earlier"}}}}]}`)
    expect to_acme.contains(`"days":{"start":"2027-02-08",`)
    expect to_acme.contains(`"rolled_past":[{"date":"2027-02-15",`)
  })
}

test "a reply can be extended to a day before its response, and isn't flagged" {
  with_server(() => {
    file_in_the_county()
    order = extend_for_all("cv-4", "41", "response", "2027-04-30", "Order, ECF 60")
    expect ask(order) == ok_for_both
    join_every_team("cv-4", expected_messages: 2)

    expect ask(extend("cv-4", "41", "reply", "acme", "2027-03-26", "Order, ECF 61")) == ok
    expect_news(acme: ["3. extension revised 41, active: reply 2027-05-07 -> 2027-03-26"])
    expect flagged_notices().is_empty()
  })
}

test "a deadline can be met on a Saturday that's outside the calendar" {
  with_server(() => {
    file_in_the_county()
    join_every_team("cv-4", expected_messages: 2)
    expect ask(met("cv-4", "41", "response", "bolt", "2028-01-01")) == ok
    expect_news(bolt: ["3. met revised 41, active: response 2027-03-15 -> met 2028-01-01"])
  })
}

test "a mistaken record is refused, and changes nothing" {
  with_server(() => {
    brief_the_summary(then: [extend_for_bolt])
    before = ask(show("cv-2", "20"))
    for request in [
      extend("cv-2", "20", "respnse", "bolt", "2027-02-26", "Order, ECF 23"),
      extend("cv-2", "20", "response", "acme", "2027-02-26", "Order, ECF 23"),
      extend("cv-2", "20", "response", "dale", "2027-02-26", "Order, ECF 23"),
      extend("cv-2", "21", "response", "bolt", "2027-02-26", "Order, ECF 23"),
      extend("cv-3", "20", "response", "bolt", "2027-02-26", "Order, ECF 23"),
      met("cv-2", "20", "response", "acme", "2027-01-07"),
      undo("cv-2", "20", "response", "acme", "extension"),
    ] {
      expect is_error(ask(request), "not_found")
    }

    for request in [
      extend("cv-2", "20", "response", "bolt", "2026-02-26", "Order, ECF 23"),
      extend("cv-2", "20", "response", "bolt", "2027-02-26", " "),
      extend("cv-2", "20", "response", "bolt", "2027-02-26", ""),
      extend("cv-2", "20", "response", "bolt", "2027-02-26", "\u{a0}\u{3000}"),
      extend("cv-2", "20", "response", "bolt", "2027-02-26", "é".repeat(500) + "."),
      `{"op":"extend","case":"cv-2","id":"20","deadline":"response","party":"bolt",`
        + `"due":"2027-02-26"}`,
      met("cv-2", "20", "response", "cogs", "2027-01-07"),
      undo("cv-2", "20", "response", "bolt", "extend"),
    ] {
      expect is_error(ask(request), "bad_request")
    }

    for (team, request) in [
      ("red", extend_for_bolt),
      ("blue", met("cv-2", "20", "response", "cogs", "2027-02-08")),
      ("red", undo("cv-2", "20", "response", "bolt", "extension")),
    ] {
      expect is_error(send(team, request), "bad_request")
    }

    // There's no such record, so there's nothing to undo.
    expect ask(undo("cv-2", "20", "response", "bolt", "met")) == ok
    expect ask(show("cv-2", "20")) == before
    expect_no_news()
  })
}

// ## Undoing one

test "undoing one of a party's two records leaves the other" {
  with_server(() => {
    brief_the_summary()
    expect ask(extend_for_bolt) == ok
    expect ask(met("cv-2", "20", "response", "bolt", "2027-02-19")) == ok
    expect_news(bolt: [
      bolt_is_extended,
      "4. met revised 20, active: response 2027-02-26 -> met 2027-02-19",
    ])

    (what, news) = each(
      ("extension", "copies 2027-03-01 -> 2027-02-19"),
      ("met", "response met 2027-02-19 -> 2027-02-26"),
    )
    expect ask(undo("cv-2", "20", "response", "bolt", what)) == ok
    expect_news(bolt: ["5. {what} revised 20, active: {news}"])
  })
}

test "undoing a record brings back the flag under it, which an extension can replace" {
  with_server(() => {
    brief_the_summary(then: [
      extend_for_bolt,
      met("cv-2", "20", "response", "cogs", "2027-02-08"),
      met("cv-2", "20", "copies", "cogs", "2027-02-09"),
      vacate("cv-2", "argument", "2027-03-04"),
    ])

    // The records are then read back from the disk.
    restart(after: :kill)
    resume_every_team(bolt: 2, cogs: 2, acme: 2)

    for _ in 0..2 {
      expect ask(undo("cv-2", "20", "response", "cogs", "met")) == ok
    }

    expect_news(
      cogs: ["3. met revised 20, active: response met 2027-02-08 -> no_hearing_date"],
      acme: ["3. met revised 20, active: reply 2027-02-16 -> depends_on_flagged"],
    )
    expect message("blue", 3).contains(`"was":{"met":"2027-02-08"},`)

    expect ask(extend("cv-2", "20", "response", "cogs", "2027-02-27", "Stipulation, ECF 31")) == ok
    expect_news(
      cogs: ["4. extension revised 20, active: response no_hearing_date -> 2027-02-27"],
      acme: ["4. extension revised 20, active: reply depends_on_flagged -> 2027-03-05"],
    )
    expect message("green", 4).contains(`"days":{"start":"2027-02-26",`)
  })
}

// ## What a record outlasts

test "records outlast a hearing that moves or is vacated, and a crash" {
  with_server(() => {
    brief_the_summary(then: [extend_for_bolt, met("cv-2", "20", "response", "cogs", "2027-02-08")])
    expect ask(move_hearing("cv-2", "argument", "2027-03-04", "2027-03-11")) == ok
    moved = "3. argument 2027-03-04 -> 2027-03-11"
    expect_news(
      bolt: [moved],
      cogs: [moved, "4. hearing revised 20, active: copies 2027-02-19 -> 2027-02-26"],
      acme: [moved],
    )

    expect ask(vacate("cv-2", "argument", "2027-03-11")) == ok
    expect_news(
      bolt: ["4. argument 2027-03-11 -> none"],
      cogs: [
        "5. argument 2027-03-11 -> none",
        "6. hearing revised 20, active: copies 2027-02-26 -> depends_on_flagged",
      ],
      acme: ["4. argument 2027-03-11 -> none"],
    )
    expect flagged_notices() == ["cv-2 20"]

    expect ask(met("cv-2", "20", "copies", "cogs", "2027-02-09")) == ok
    expect_news(cogs: ["7. met revised 20, active: copies depends_on_flagged -> met 2027-02-09"])
    expect flagged_notices().is_empty()

    restart(after: :kill)
    resume_every_team(bolt: 4, cogs: 7, acme: 4)
    expect join("gray", "cv-2", "bolt") == [
      "1. argument none -> none",
      "2. notice 20, active: response 2027-02-26, copies 2027-03-01",
    ]
    expect message("gray", 2).contains(`"authority":"Order, ECF 23"`)
  })
}

// After these, every date rests on a record.
const records_for_both: List<Text> = [
  extend_for_bolt,
  extend("cv-2", "20", "response", "cogs", "2027-02-27", "Stipulation, ECF 31"),
  met("cv-2", "20", "copies", "cogs", "2027-02-09"),
  vacate("cv-2", "argument", "2027-03-04"),
]

test "a party's records apply again when it comes to owe their deadlines again" {
  with_server(() => {
    brief_the_summary(then: records_for_both)
    expect ask(set_case("cv-2", "district", ["acme", "bolt"], ["cogs"])) == ok
    expect_news(
      bolt: [
        "3. parties revised 20, active: response 2027-02-26 -> none, copies 2027-03-01 -> none",
      ],
      acme: ["3. parties revised 20, active: reply 2027-03-05 -> 2027-03-08"],
    )
    expect message("green", 3).contains(`"days":{"start":"2027-02-27",`)
    expect is_error(ask(undo("cv-2", "20", "response", "bolt", "extension")), "not_found")

    expect ask(set_case("cv-2", "district", ["acme"], ["bolt", "cogs"])) == ok
    expect_news(
      bolt: [
        "4. parties revised 20, active: response none -> 2027-02-26, copies none -> 2027-03-01",
      ],
      acme: ["4. parties revised 20, active: reply 2027-03-08 -> 2027-03-05"],
    )
    for team in ["red", "gold"] {
      expect message(team, 4).contains(`"authority":"Order, ECF 23"`)
    }
  })
}

test "parties with the same extension share an entry, and a withdrawal cancels even what's met" {
  with_server(() => {
    brief_the_summary(then: records_for_both)
    expect ask(extend("cv-2", "20", "response", "cogs", "2027-02-26", "Order, ECF 23")) == ok
    expect_news(cogs: ["3. extension revised 20, active: response 2027-02-27 -> 2027-02-26"])
    expect entries("cv-2", "20") == [
      "response bolt+cogs 2027-02-26",
      "copies bolt 2027-03-01",
      "copies cogs met 2027-02-09",
      "reply acme 2027-03-05",
    ]

    expect ask(withdraw("cv-2", "20")) == ok
    canceled = "withdrawal revised 20, withdrawn: response 2027-02-26 -> none"
    expect_news(
      bolt: ["3. {canceled}, copies 2027-03-01 -> none"],
      cogs: ["4. {canceled}, copies met 2027-02-09 -> none"],
      acme: ["3. withdrawal revised 20, withdrawn: reply 2027-03-05 -> none"],
    )
    expect is_error(ask(extend_for_bolt), "not_found")
  })
}

// ## Races and faults

test "when clerks record things for both opponents as the hearing moves, nothing is lost" {
  with_server(() => {
    brief_the_summary()
    sign_in("clerk", "deputy")
    expect send("other", greeting("clerk", "deputy")).contains("welcome")
    replies = simulate(
      only: [],
      () => tasks.all(
        () => send("clerk", extend_for_bolt),
        () => send("deputy", met("cv-2", "20", "response", "cogs", "2027-02-08")),
        () => send("other", move_hearing("cv-2", "argument", "2027-03-04", "2027-03-11")),
      ),
    )

    expect replies == (ok, ok, ok)
    expect entries("cv-2", "20") == [
      "response bolt 2027-02-26",
      "response cogs met 2027-02-08",
      "copies bolt 2027-03-01",
      "copies cogs 2027-02-26",
      "reply acme 2027-02-16",
    ]
    expect not receive("red").any(it => it.contains("met revised"))
    expect not receive("blue").any(it => it.contains("extension revised"))
  })
}

test "whatever fails, a confirmed extension is kept, and its revision is sent once" {
  with_server(() => {
    brief_the_summary()
    reply = simulate(() => ask(extend_for_bolt))

    news = resume("red", after: 2)
    expect news == [bolt_is_extended] or (news.is_empty() and reply != ok)

    // A recount would drop an extension that had only reached the schedule.
    sign_in("clerk", "deputy")
    expect send("deputy", drop_the_new_year) == ok_replaced
    expect receive("red").is_empty()
    expect send("deputy", extend_for_bolt) == ok
    expect news + receive("red") == [bolt_is_extended]
  })
}
