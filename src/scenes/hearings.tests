// Setting a hearing, and moving it.
import tasks
import server/scenarios
import ../main { with_server }
import ./clients { ask, is_conflict, is_error, join, ok, receive, resume, send, sign_in }
import ./requests { follow, move_hearing, set_case, set_hearing, vacate }
import ./setups {
  await_a_response, brief_the_motion, open_cv_1, postpone, red_hears_of_the_postponement,
  the_motion,
}

with scenarios

test "setting a hearing turns its flags into dates, and a late follower gets those" {
  with_server(() => {
    open_cv_1()
    _ = ask(the_motion)
    _ = join("red", "cv-1", "acme")
    expect ask(set_hearing("cv-1", "dismissal", "2027-02-18")) == ok
    expect receive("red") == [
      "2. dismissal none -> 2027-02-18",
      "3. hearing revised 12, active: exhibits no_hearing_date -> 2027-02-12, "
        + "confer depends_on_flagged -> 2027-02-10",
    ]

    expect join("green", "cv-1", "acme") == [
      "1. dismissal none -> 2027-02-18",
      "2. notice 12, active: reply 2027-01-29, exhibits 2027-02-12, confer 2027-02-10",
    ]
  })
}

test "a moved hearing goes only to the case's followers, with just the dates that changed" {
  with_server(() => {
    brief_the_motion()
    expect ask(set_case("cv-2", "district", ["acme"], ["bolt"])) == ok
    _ = join("green", "cv-2", "acme")

    for _ in 0..2 { expect ask(postpone) == ok }
    expect receive("red") == red_hears_of_the_postponement
    expect receive("blue") == ["3. dismissal 2027-02-18 -> 2027-03-04"]
    expect receive("green").is_empty()
  })
}

test "a move is refused if the hearing's name ends in a no-break space, as with a plain one" {
  with_server(() => {
    brief_the_motion()
    pasted = each("dismissal ", "dismissal\u{a0}")
    expect is_error(ask(set_hearing("cv-1", pasted, "2027-03-04")), "bad_request")
    expect receive("red").is_empty()
  })
}

test "a move is refused unless it names the hearing and the date that it's on" {
  with_server(() => {
    await_a_response(hearing_date: "2027-02-25")
    without_was = set_hearing("cv-1", "dismissal", "2027-02-18")
    misspelled = move_hearing("cv-1", "dismisal", "2027-02-25", "2027-02-18")
    from_another_day = move_hearing("cv-1", "dismissal", "2027-02-24", "2027-02-18")
    expect is_conflict(ask(without_was), "2027-02-25")
    expect is_error(ask(misspelled), "not_found")
    expect is_conflict(ask(from_another_day), "2027-02-25")
    expect receive("red").is_empty()

    move = move_hearing("cv-1", "dismissal", "2027-02-25", "2027-02-18")
    expect ask(move) == ok
    expect receive("red") == [
      "3. dismissal 2027-02-25 -> 2027-02-18",
      "4. hearing revised 12, active: response 2027-02-22 -> 2027-02-12, "
        + "copies 2027-02-23 -> 2027-02-16",
    ]

    expect ask(move) == ok
    expect receive("red").is_empty()
  })
}

// ## Races and faults

test "when two clerks move a hearing at once, one is refused, and can move it on from there" {
  with_server(() => {
    brief_the_motion()
    sign_in("clerk", "deputy")
    (first, second) = simulate(
      only: [],
      () => tasks.all(
        () => send("clerk", move_hearing("cv-1", "dismissal", "2027-02-18", "2027-03-04")),
        () => send("deputy", move_hearing("cv-1", "dismissal", "2027-02-18", "2027-03-11")),
      ),
    )

    if first == ok {
      expect is_conflict(second, "2027-03-04")
      expect send("deputy", move_hearing("cv-1", "dismissal", "2027-03-04", "2027-03-11")) == ok
    } else {
      expect is_conflict(first, "2027-03-11") and second == ok
      expect send("clerk", move_hearing("cv-1", "dismissal", "2027-03-11", "2027-03-04")) == ok
    }

    [_, _, move, revision] = receive("red") else panic("there weren't two moves")
    if first == ok {
      expect move == "5. dismissal 2027-03-04 -> 2027-03-11"
      expect revision.contains("exhibits 2027-03-01 -> 2027-03-08")
    } else {
      expect move == "5. dismissal 2027-03-11 -> 2027-03-04"
      expect revision.contains("exhibits 2027-03-08 -> 2027-03-01")
    }
  })
}

test "whatever fails, a hearing never moves without its deadlines" {
  with_server(() => {
    brief_the_motion()
    reply = simulate(() => ask(postpone))

    news = resume("red", after: 2)
    expect news == red_hears_of_the_postponement or (news.is_empty() and reply != ok)
  })
}

// ## Any run of requests

type Docketed = dismissal | misspelled | in_another_case

table Sitting | date: Str {
  early       | "2027-02-18"
  middle      | "2027-02-25"
  late        | "2027-03-04"
}

type HearingRequest = set(Sitting) | move(Sitting, Sitting) | vacate(Sitting)

fn Docketed.case(self) -> Text {
  if self is :in_another_case { "cv-2" } else { "cv-1" }
}

fn Docketed.spelling(self) -> Text {
  if self is :misspelled { "dismisal" } else { "dismissal" }
}

fn HearingRequest.line(self, hearing: Docketed) -> Text {
  (case, name) = (hearing.case(), hearing.spelling())
  match self {
    :set(to) => set_hearing(case, name, to.date)
    :move(from, to) => move_hearing(case, name, from.date, to.date)
    :vacate(from) => vacate(case, name, from.date)
  }
}

type Standing = never_set | on(Sitting) | vacated

// Returns what the team should hear, if anything.
fn expect_answer(request: HearingRequest, reply: Str, edit standing: Standing) -> Text? {
  (after, news): (Standing, Text?) = match (request, standing) {
    (:set(to) | :move(_, to), :on(present)) if to == present => (standing, none)
    (:vacate(_), :vacated) => (standing, none)
    (:set(to), :never_set | :vacated) => (:on(to), "none -> {to.date}")
    (:move(from, to), :on(present)) if from == present => (:on(to), "{from.date} -> {to.date}")
    (:vacate(from), :on(present)) if from == present => (:vacated, "{from.date} -> none")
    else => {
      expect match standing {
        :never_set => is_error(reply, "not_found")
        :on(present) => is_conflict(reply, present.date)
        :vacated => is_conflict(reply, "vacated")
      }

      return none
    }
  }

  expect reply == ok
  standing = after
  news
}

test "whatever a clerk sends, a hearing only leaves a date that the clerk named" (
  requests: List<(Docketed, HearingRequest)>,
) {
  set_time_limit(120s)
  with_server(() => {
    open_cv_1()
    expect ask(set_case("cv-2", "district", ["acme"], ["bolt"])) == ok
    _ = join("red", "cv-1", "bolt")
    expect send("red", follow("cv-2", "bolt")) == ok

    var standings = Map<Docketed, Standing>(), seq = 0
    for (hearing, request) in requests.first_items(20) {
      edit standing = standings.get_or_insert(hearing, :never_set)
      if expect_answer(request, ask(request.line(hearing)), edit standing) is some(news) {
        seq += 1
        expect receive("red") == ["{seq}. {hearing.spelling()} {news}"]
      } else {
        expect receive("red").is_empty()
      }
    }
  })
}
