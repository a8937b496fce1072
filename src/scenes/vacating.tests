// Taking a hearing off the calendar.
import tasks
import server/scenarios
import ../main { with_server }
import ./clients {
  ask, flagged_notices, is_conflict, is_error, join, message, ok, receive, restart, resume, send,
  sign_in,
}
import ./requests { move_hearing, set_hearing, vacate }
import ./setups { await_a_response, brief_the_motion, postpone, red_hears_of_the_postponement }

with scenarios

const vacate_it = vacate("cv-1", "dismissal", "2027-02-18")

test "a hearing isn't vacated unless a clerk names it and the date that it's on" {
  with_server(() => {
    await_a_response(hearing_date: "2027-02-18")
    expect is_conflict(ask(vacate("cv-1", "dismissal", "2027-02-25")), "2027-02-18")
    for (request, code) in [
      (vacate("cv-1", "trial", "2027-02-18"), "not_found"),
      (vacate("cv-2", "dismissal", "2027-02-18"), "not_found"),
      (`{"op":"vacate","case":"cv-1","hearing":"dismissal"}`, "bad_request"),
      (`{"op":"vacate","case":"cv-1","hearing":"dismissal","was":null}`, "bad_request"),
      (`{"op":"hearing","case":"cv-1","hearing":"dismissal","was":"2027-02-18"}`, "bad_request"),
    ] {
      expect is_error(ask(request), code)
    }

    expect is_error(send("red", vacate_it), "bad_request")
    expect receive("red").is_empty()
  })
}

test "a vacated hearing's dates turn into flags, which last until it's set again" {
  with_server(() => {
    await_a_response(hearing_date: "2027-02-18")
    expect ask(vacate_it) == ok
    expect receive("red") == [
      "3. dismissal 2027-02-18 -> none",
      "4. hearing revised 12, active: response 2027-02-12 -> no_hearing_date, "
        + "copies 2027-02-16 -> depends_on_flagged",
    ]
    expect message("red", 3)
      == `{"type":"hearing","seq":3,"case":"cv-1","party":"bolt","hearing":"dismissal",`
        + `"was":"2027-02-18"}`
    expect flagged_notices() == ["cv-1 12"]

    restart(after: :power_loss)
    for was in ["2027-02-18", "2027-02-25"] { expect ask(vacate("cv-1", "dismissal", was)) == ok }
    expect resume("red", after: 4).is_empty()
    expect join("blue", "cv-1", "bolt") == [
      "1. dismissal none -> none",
      "2. notice 12, active: response no_hearing_date, copies depends_on_flagged, "
        + "disclosure 2027-01-22",
    ]

    expect is_conflict(ask(postpone), "vacated")
    expect ask(set_hearing("cv-1", "dismissal", "2027-03-04")) == ok
    for (team, seq) in [("red", 5), ("blue", 3)] {
      expect receive(team) == [
        "{seq}. dismissal none -> 2027-03-04",
        "{seq + 1}. hearing revised 12, active: response no_hearing_date -> 2027-03-01, "
          + "copies depends_on_flagged -> 2027-03-02",
      ]
    }

    expect flagged_notices().is_empty()
    for stale in [move_hearing("cv-1", "dismissal", "2027-02-25", "2027-02-18"), vacate_it] {
      expect is_conflict(ask(stale), "2027-03-04")
    }
  })
}

// ## Races and faults

const red_hears_that_it_is_vacated: List<Text> = [
  "3. dismissal 2027-02-18 -> none",
  "4. hearing revised 12, active: exhibits 2027-02-12 -> no_hearing_date, "
    + "confer 2027-02-10 -> depends_on_flagged",
]

test "when one clerk moves a hearing as another vacates it, only one of them does" {
  with_server(() => {
    brief_the_motion()
    sign_in("clerk", "deputy")
    (moved, vacated) = simulate(
      only: [],
      () => tasks.all(() => send("clerk", postpone), () => send("deputy", vacate_it)),
    )

    if moved == ok {
      expect is_conflict(vacated, "2027-03-04") and receive("red") == red_hears_of_the_postponement
    } else {
      expect is_conflict(moved, "vacated") and vacated == ok
      expect receive("red") == red_hears_that_it_is_vacated
    }
  })
}

test "whatever fails, a hearing is never vacated without its deadlines" {
  with_server(() => {
    brief_the_motion()
    reply = simulate(() => ask(vacate_it))

    news = resume("red", after: 2)
    expect news == red_hears_that_it_is_vacated or (news.is_empty() and reply != ok)

    sign_in("clerk", "deputy")
    expect send("deputy", vacate_it) == ok
    expect news + receive("red") == red_hears_that_it_is_vacated
  })
}
