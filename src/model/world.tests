// Does random work on the real State and on the model alike, and compares them.
import random
import time
import ../amendments
import ../cases { Case, Side }
import ../clerks
import ../docket
import ../names { Name }
import ../notices { Notice }
import ../records { Amendment, Extension, Part }
import ../recounts
import ../refusals { Code, Refusal }
import ../replies { ExplainedSchedule, Reply }
import ../reports
import ../state { Follower, NoticeKey, State }
import ../teams
import ./diaries { Reader }
import ./draws {
  case_names, court_of, days_later, hearing_names, kinds, party_names, pick, rule_names,
  some_calendar, some_date, some_notice, some_of, some_rules, team_names,
}
import ./model { Duty, Model }

pub data World {
  rng: random.Rng,
  state: State = State.new(),
  model: Model = Model {},
  readers: List<Reader>,
}

pub fn World.new(seed: u64) -> World {
  var world = World { rng: random.new(seed), readers: team_names.map(team => Reader { team }) }
  for case in case_names { world.set_parties(case) }
  world
}

pub type Work =
  | calendar
  | rules
  | parties
  | hearing
  | vacate
  | publish
  | repeat
  | withdraw
  | extend
  | extend_for_all
  | meet
  | undo
  | follow
  | unfollow

// Makes one change, after which the teams read what it sent them.
pub fn World.work(edit self, work: Work) {
  case = pick(edit @rng, case_names)
  court = court_of(case)
  notices = @model.notices.filter(notice => notice.case == case)
  match work {
    :calendar => @set_calendar(court)
    :rules => @set_rules(court, pick(edit @rng, kinds))
    :parties => @set_parties(case)
    :hearing => {
      (name, date) = (pick(edit @rng, hearing_names), some_date(edit @rng))
      clerks.set_hearing(edit @state, case, name, @model.hearings.get((case, name)), date)
      @model.hearings[(case, name)] = date
    }
    :vacate => @vacate(case, pick(edit @rng, hearing_names))
    :publish => @publish(some_notice(edit @rng, case, "{notices.size}", @model.parties(case)))
    :repeat => if notices.last() is some(notice) { _ = docket.publish(edit @state, notice) }
    :withdraw => if notices.get(@rng.below(6)) is some(notice) {
      @model.withdrawn.add((case, notice.id))
      docket.withdraw(edit @state, case, notice.id)
    }
    :extend | :meet => for _ in 0..8 { @amend(work) }
    :extend_for_all => for _ in 0..3 { @extend_for_all() }
    :undo => @undo()
    :follow => {
      party = pick(edit @rng, @model.parties(case))
      edit reader = @readers[@rng.below(team_names.size)]
      _ = reader.diaries.get_or_insert((case, party), Map())
      teams.follow(edit @state, case, Follower { team: reader.team, party }, Moment.epoch())
    }
    :unfollow => {
      party = pick(edit @rng, @model.parties(case))
      edit reader = @readers[@rng.below(team_names.size)]
      _ = reader.diaries.swap_remove((case, party))
      teams.unfollow(edit @state, case, Follower { team: reader.team, party })
    }
  }

  @let_teams_read()
}

pub fn World.let_teams_read(edit self) {
  for edit reader in @readers { reader.catch_up(@state, @model) }
}

// Runs a batch of one of the recounts, as the background task does. Returns false if there are
// none.
fn World.run_a_batch(edit self) -> Bool {
  pending = @state.recounts.all().keys()
  if pending.is_empty() { return false }
  recounts.run_batch(edit @state, pick(edit @rng, pending))
  @let_teams_read()
  true
}

// Finishes the recounts, with other changes among their batches.
pub fn World.work_between_batches(edit self) {
  for _ in 0..12 {
    @work(pick(edit @rng, Work.all))
    if @rng.below(4) == 0 { _ = @run_a_batch() }
  }

  while @run_a_batch() {}
}

pub fn World.publish(edit self, notice: Notice) {
  @model.notices.push(notice)
  _ = docket.publish(edit @state, notice)
}

// It may name a deadline that the party doesn't have, or a day that's too early.
fn World.amend(edit self, work: Work) {
  if @model.notices.is_empty() { return }
  notice = pick(edit @rng, @model.notices)
  (deadline, party) = (pick(edit @rng, rule_names), pick(edit @rng, party_names))

  // There are few days and authorities, so that parties often have the same.
  date = days_later(notice.date, pick(edit @rng, [-1, 0, 3, 3, 4, 30]))
  change: RecordChange = if work is :extend {
    :extend(date, "Order {@rng.below(2)}")
  } else {
    :meet(date)
  }

  @change_record(Duty(notice, deadline, party), change)
  @let_teams_read()
}

// Nobody may owe the deadline, and some who do may have an extension already.
fn World.extend_for_all(edit self) {
  if @model.notices.is_empty() { return }
  (notice, deadline) = (pick(edit @rng, @model.notices), pick(edit @rng, rule_names))
  (case, id) = (notice.case, notice.id)
  date = days_later(notice.date, pick(edit @rng, [-1, 0, 3, 3, 4, 30]))
  authority = "Order {@rng.below(2)}"
  owing = @model.parties(case).filter(party => {
    @model.deadlines_of(notice, party)
      .any(it => it.name == deadline and @model.owes(notice, it.rule, party) == true)
  })

  left_out = owing.filter(party => {
    @model.extensions.get(Duty(notice, deadline, party)) is some(own) and own != (date, authority)
  })

  expected: Code? = if owing.is_empty() {
    :not_found
  } else if date < notice.date {
    :bad_request
  } else if left_out == owing {
    :conflict
  } else {
    none
  }

  extension = Extension { due: date.day_number(), authority }
  var attempt = amendments.extend_for_all(
    edit @state,
    case,
    id,
    deadline,
    extension,
  ) catch refusal {
    expect refusal.code == expected
    return
  }

  expect expected is none
  if attempt is :try_again {
    @let_teams_read()
    attempt = amendments.extend_for_all(edit @state, case, id, deadline, extension)
  }

  for party in owing {
    _ = @model.extensions.get_or_insert(Duty(notice, deadline, party), (date, authority))
  }

  :done(reach) = attempt else panic("a second attempt is the last")
  expect reach.parties
    == owing
      .filter(it => @model.extensions[Duty(notice, deadline, it)] == (date, authority))
      .sorted()
  expect reach.left_out == left_out.sorted()

  // A revision from partway through would differ from the model, which is already at the end.
  @let_teams_read()
}

// The party may have no record of that kind, or may no longer owe the deadline.
fn World.undo(edit self) {
  duties = @model.extensions.keys() + @model.met.keys()
  if duties.is_empty() { return }
  duty = pick(edit @rng, duties)
  @change_record(duty, if @rng.below(2) == 0 { :undo_extension } else { :undo_met })
}

type RecordChange = extend(time.Date, Text) | meet(time.Date) | undo_extension | undo_met

// Changes a record in the State, and checks the answer. If it's accepted, the model gets it too.
fn World.change_record(edit self, duty: Duty, change: RecordChange) {
  Duty { case, id, deadline, party } = duty
  (part, date): (Part, time.Date?) = match change {
    :extend(due, authority) => (:extension(Extension { due: due.day_number(), authority }), due)
    :meet(day) => (:met(day.day_number()), day)
    :undo_extension => (:extension(none), none)
    :undo_met => (:met(none), none)
  }

  notice = @model.notice(case, id)
  expected: Code? = if not @model.deadlines_of(notice, party).any(it => it.name == deadline) {
    :not_found
  } else if date is some(day) and day < notice.date {
    :bad_request
  } else {
    none
  }

  amendment = Amendment { deadline, party, part }
  attempt = amendments.amend(edit @state, case, id, amendment) catch refusal {
    expect refusal.code == expected
    return
  }

  expect expected is none
  if attempt is :try_again {
    @let_teams_read()
    expect amendments.amend(edit @state, case, id, amendment) is :done(_)
  }

  match change {
    :extend(due, authority) => @model.extensions[duty] = (due, authority)
    :meet(day) => @model.met[duty] = day
    :undo_extension => _ = @model.extensions.swap_remove(duty)
    :undo_met => _ = @model.met.swap_remove(duty)
  }
}

// To the model's deadlines, it's as if the hearing had never been set.
pub fn World.vacate(edit self, case: Name, name: Name) {
  was = @model.hearings.swap_remove((case, name)) else return
  @model.ever_vacated.add((case, name))
  clerks.set_hearing(edit @state, case, name, was, none)
}

// If the calendar has holidays that it doesn't cover, the clerk is refused, and leaves them out.
// It then drops dates as `set_rules` drops names.
fn World.set_calendar(edit self, court: Name) {
  drawn = some_calendar(edit @rng)
  var calendar = copy drawn
  calendar.holidays.retain((date, _) => drawn.from <= date and date <= drawn.through)
  if calendar != drawn {
    expect clerks.set_calendar(edit @state, court, drawn) fails Refusal { code: :bad_request, .. }
  }

  kept = calendar.holidays.keys()
  saved = @model.calendars.get(court)?.holidays.keys() else []
  var drop = some_of(edit @rng, saved + [some_date(edit @rng)])
  if refusal_of_drop(saved, kept, drop) is some(code) {
    expect clerks.set_calendar(edit @state, court, calendar, drop) fails Refusal(it)
      and it.code == code
    drop = saved.filter(date => not kept.has(date))
  }

  expect clerks.set_calendar(edit @state, court, calendar, drop) != @model.calendars.has(court)
  @model.calendars[court] = calendar
}

// The clerk first drops names at random. If that's refused, it drops just the rules that it left
// out.
fn World.set_rules(edit self, court: Name, kind: Name) {
  rules = some_rules(edit @rng)
  kept = rules.map(rule => rule.name)
  saved = (@model.rules.get((court, kind)) else []).map(rule => rule.name)
  var drop = some_of(edit @rng, rule_names)
  if refusal_of_drop(saved, kept, drop) is some(code) {
    expect clerks.set_rules(edit @state, court, kind, rules, drop) fails Refusal(it)
      and it.code == code
    drop = saved.filter(name => not kept.has(name))
  }

  expect clerks.set_rules(edit @state, court, kind, rules, drop) != @model.rules.has((court, kind))
  @model.rules[(court, kind)] = rules
}

fn refusal_of_drop<T: Equal>(saved: [T], kept: [T], drop: [T]) -> Code? {
  if kept.any(it => drop.has(it)) { return :bad_request }
  if saved.all(it => kept.has(it) or drop.has(it)) { none } else { :conflict }
}

// Gives the case's parties new sides, and may add one.
fn World.set_parties(edit self, case: Name) {
  count = max(@model.parties(case).size + @rng.below(2), 2)
  var parties = Map<Name, Side>()
  for party in party_names.first_items(count) { parties[party] = pick(edit @rng, Side.all) }
  for party, side in parties { @model.sides[(case, party)] = side }
  clerks.set_case(edit @state, case, Case { court: court_of(case), parties })
}

// Compares the teams' diaries, and all that a clerk can look up, with the model.
pub fn World.check(self) {
  for reader in @readers {
    for (case, party), diary in reader.diaries {
      expect diary == @model.diary(case, party)
      for name in hearing_names {
        expect reader.hearings.get((case, name)) == @model.hearings.get((case, name))
      }
    }
  }

  var flagged = List<NoticeKey>()
  for notice in @model.notices {
    (status, deadlines) = (@model.status(notice), @model.deadlines(notice))
    expect Reply.of_schedule(@state.current_schedule(notice.case, notice.id))
      == :schedule(ExplainedSchedule { status, deadlines })
    if status is :missing_rule or deadlines.any(it => it.flag is not none) {
      flagged.push((notice.case, notice.id))
    }
  }

  expect reports.flagged(@state, none).notices == flagged.sorted()
}
