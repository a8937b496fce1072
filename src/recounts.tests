import system { FakeDisk }
import time
import server/saved_state
import server/saved_state_disk
import ./amendments
import ./calendars { Calendar, Weekday }
import ./cases { Case }
import ./clerks
import ./counting
import ./docket
import ./inputs { Cause }
import ./notices { Notice }
import ./records { Amendment, Extension }
import ./refusals { Refusal }
import ./samples { date, motion, news_for, supplied_state }
import ./state { Follower }
import ./teams
import ./names { Name }

// The blue team follows an opponent of this many motions.
fn state_with_motions(count: Int) -> State {
  var state = supplied_state()
  teams.follow(edit state, "cv-1", Follower { team: "blue", party: "bolt" }, Moment.epoch())
  for i in 0..count {
    _ = docket.publish(edit state, Notice { ..motion(), id: i.zero_pad(3) })
  }

  state
}

fn close_court(edit state: State, days: [Str]) {
  var calendar = samples.calendar()
  for day in days { calendar.holidays[date(day)] = "snow" }
  _ = clerks.set_calendar(edit state, "district", calendar)
}

fn finish(edit state: State) {
  while state.recounts.all().keys().first() is some(key) { run_batch(edit state, key) }
}

fn revised_ids(state: State) -> List<Text> {
  news_for(state, "blue").filter_map(news => if news is :revision(id, _, _) { id } else { none })
}

test "every notice is revised once, wherever the batches end" {
  count = each(0, 1, 100, 101, 201)
  var state = state_with_motions(count)
  close_court(edit state, ["2027-01-22"])
  expect (state.recounts.size() > 0) == (count > max_batch_notices)

  finish(edit state)
  expect revised_ids(state) == List.filled_by(count, i => i.zero_pad(3))
}

test "a second change during a recount starts it again" {
  var state = state_with_motions(150)
  close_court(edit state, ["2027-01-22"])
  _ = clerks.set_calendar(edit state, "district", samples.calendar(), drop: [date("2027-01-22")])
  finish(edit state)

  // Only the first batch heard of the closure, so only it has to be put back.
  first_batch = List.filled_by(max_batch_notices, i => i.zero_pad(3))
  expect revised_ids(state) == first_batch + first_batch
}

test "long counts make for short batches" {
  var state = state_with_motions(100), rules = samples.motion_rules()
  rules[0].period.days = 300
  _ = clerks.set_rules(edit state, "district", "motion", rules)
  expect 0 < revised_ids(state).size < 100

  finish(edit state)
  expect revised_ids(state).size == 100
}

test "long counts that run off the calendar make for short batches too" {
  var state = state_with_motions(100), rules = samples.motion_rules()
  rules[0].period.days = 1_000
  _ = clerks.set_rules(edit state, "district", "motion", rules)
  expect 0 < revised_ids(state).size < 100

  finish(edit state)
  expect revised_ids(state).size == 100
}

test "long counts make for short batches even once their deadlines are met" {
  var state = state_with_motions(100), rules = samples.motion_rules()
  for i in 0..100 {
    for party in ["bolt", "cole"] {
      expect amendments.amend(edit state, "cv-1", i.zero_pad(3), met_by(party)) is :done(_)
    }
  }

  rules[0].period.days = 300
  _ = clerks.set_rules(edit state, "district", "motion", rules)
  expect state.recounts.size() == 1
}

type Span = Int where 0 <= it <= 2_000
type Weekend = Int where 0 <= it <= 6
type Holidays = Int where 0 <= it <= 500

test "a batch goes through a bounded number of days, however its counts end" (
  days: counting.Days,
  unit: counting.Unit,
  span: Span,
  weekend: Weekend,
  holidays: Holidays,
) {
  set_time_limit(120s)
  start = motion().date
  var calendar = Calendar {
    from: start,
    through: time.Date.from_day_number(start.day_number() + span),
    weekend: copy Weekday.all[..weekend],
    holidays: Map(),
  }

  for i in 0..holidays {
    calendar.holidays[time.Date.from_day_number(start.day_number() + i)] = "strike"
  }

  var rule = samples.motion_rules()[0]
  rule.period = counting.Period { days, unit, direction: :after, if_closed: :later }

  var state = State.new()
  clerks.set_case(edit state, "cv-1", samples.case())
  state.calendars.put("district", calendar)  // An earlier build let holidays run past the end.
  for i in 0..max_batch_notices {
    _ = docket.publish(edit state, Notice { ..motion(), id: "{i}" })
  }

  _ = clerks.set_rules(edit state, "district", "motion", [rule])

  // The first notice is in the batch. With no date, its count went to the end of the calendar.
  days_each = match state.current_schedule("cv-1", "0").deadlines[0].outcome {
    :due(count) => count.due - count.start
    :flagged(_) => span
    :extended(_) | :met(_) => panic("nothing was recorded")
  }

  recounted = state.docket.all().values().count(entry => entry.version == 2)
  expect (recounted - 1) * days_each <= max_batch_work
}

test "a closure that moves no date is sent to nobody" {
  var state = state_with_motions(1)
  close_court(edit state, ["2027-01-21"])
  expect revised_ids(state).is_empty()
}

fn met_by(party: Name) -> Amendment {
  Amendment { deadline: "response", party, part: :met(samples.day("2027-01-11")) }
}

test "a record for a notice that a recount has yet to reach isn't blamed for that recount's news" {
  var state = state_with_motions(150)
  close_court(edit state, ["2027-01-22"])
  expect amendments.amend(edit state, "cv-1", "149", met_by("cole")) is :try_again
  expect amendments.amend(edit state, "cv-1", "149", met_by("cole")) is :done(_)

  finish(edit state)
  expect news_for(state, "blue").filter(news => news is :revision("149", _, _))
    == [:revision("149", 2, :calendar)]
}

test "a record is judged by the parties' new sides, even before their recount reaches it" {
  var state = state_with_motions(150), case = samples.case()
  case.parties["bolt"] = :plaintiff
  case.parties["dale"] = :defendant
  clerks.set_case(edit state, "cv-1", case)
  expect amendments.amend(edit state, "cv-1", "149", met_by("bolt")) fails Refusal {
    code: :not_found,
    ..,
  }

  expect amendments.amend(edit state, "cv-1", "149", met_by("dale")) is :try_again
  expect amendments.amend(edit state, "cv-1", "149", met_by("dale")) is :done(_)
}

test "an extension for all goes to those who now owe it, even before their recount reaches it" {
  var state = state_with_motions(150), case = samples.case()
  case.parties["bolt"] = :plaintiff
  case.parties["dale"] = :defendant
  clerks.set_case(edit state, "cv-1", case)
  order = Extension { due: samples.day("2027-02-01"), authority: "Order" }
  expect amendments.extend_for_all(edit state, "cv-1", "149", "response", order) is :try_again
  expect amendments.extend_for_all(edit state, "cv-1", "149", "response", order) is :done(reach)
    and reach.parties == ["cole", "dale"]
}

// The proof that no schedule stays stale assumes this. See `resumes_in_place`.
test "a batch starts just after the last one, wherever that ended" {
  var state = supplied_state(), motions = List<NoticeKey>()
  for case in ["cv-10", "cv-1 b", "cv-1", "é"] {
    state.cases.put(case, samples.case())
    for i in 0..50 {
      notice = Notice {
        ..motion(),
        case,
        id: "{i}",
        kind: if i % 5 == 0 { "order" } else { "motion" },
      }

      _ = docket.publish(edit state, notice)
      if notice.kind == "motion" { motions.push((notice.case, notice.id)) }
    }
  }

  // A batch may have ended at a notice that has since left the index, as a withdrawn one does.
  for last in state.docket.all().keys() {
    rest = motions.sorted().filter(key => key > last)
    expect next_batch(state, Input.rules("district", "motion").key(), last) == rest.first_items(101)
  }
}

// ## The background task

with Fs, Disk, FileInfo, FileControl = FakeDisk.new()

// Opens a case in a court of its own, with more motions than a batch can take.
fn open_busy_case(edit state: State, case: Text) {
  _ = clerks.set_calendar(edit state, case, samples.calendar())
  _ = clerks.set_rules(edit state, case, "motion", samples.motion_rules())
  clerks.set_case(edit state, case, Case { ..samples.case(), court: case })
  for i in 0..=2 * max_batch_notices {
    _ = docket.publish(edit state, Notice { ..motion(), case, id: "{i}" })
  }
}

// Runs the background task for a minute, in which the rows of this case can't be read. Returns the
// recounts that it leaves.
fn left_undone(edit opened: saved_state_disk.OpenStore<State>, unreadable: Str) -> List<InputKey> {
  opened.fail_reads(unreadable)
  with saved_state.Store = edit opened {
    _ = tasks.within(1m, () => run_in_background())
    database.state().recounts.all().keys()
  }
}

test "a moved hearing's revisions go out while another court's recount keeps failing" {
  var opened = saved_state_disk.open_in(database, "data")
  with saved_state.Store = edit opened {
    saving.change(state => {
      for case in ["damaged", "healthy"] { open_busy_case(edit state, case) }
      _ = clerks.set_calendar(edit state, "damaged", Calendar { ..samples.calendar(), weekend: [] })
      clerks.set_hearing(edit state, "healthy", "dismissal", none, date("2027-02-18"))
    })
  }

  expect left_undone(edit opened, unreadable: "damaged") == [Input.calendar("damaged").key()]
}

// Changes one of a busy case's inputs, and returns the key of the recount that this starts.
fn start_recount(edit state: State, case: Text, cause: Cause) -> InputKey {
  match cause {
    :calendar => {
      _ = clerks.set_calendar(edit state, case, Calendar { ..samples.calendar(), weekend: [] })
      Input.calendar(case).key()
    }
    :rules => {
      names = samples.motion_rules().map(rule => rule.name)
      _ = clerks.set_rules(edit state, case, "motion", [], drop: names)
      Input.rules(case, "motion").key()
    }
    :parties => {
      var larger = state.case(case)
      larger.parties["dale"] = :defendant
      clerks.set_case(edit state, case, larger)
      Input.parties(case).key()
    }
    :hearing => {
      clerks.set_hearing(edit state, case, "dismissal", none, date("2027-02-18"))
      Input.hearing(case, "dismissal").key()
    }
    :withdrawal | :extension | :met => panic("that starts no recount")
  }
}

test "every recount that can finish does, whichever other one can't" {
  set_time_limit(120s)
  causes = Cause.all.filter(cause => cause is not :withdrawal | :extension | :met)
  (damaged, healthy) = each(("east", "west"), ("west", "east"))
  stuck_on = each(causes)

  var opened = saved_state_disk.open_in(database, "data")
  stuck = with saved_state.Store = edit opened {
    saving.change(state => {
      for case in [damaged, healthy] { open_busy_case(edit state, case) }
      for cause in causes { _ = start_recount(edit state, healthy, cause) }
      start_recount(edit state, damaged, stuck_on)
    })
  }

  expect left_undone(edit opened, unreadable: damaged) == [stuck]
}
