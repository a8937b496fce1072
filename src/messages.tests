// Runs random work on the real State and on a plain model, which is written from the spec and calls
// none of the broker's code. Each team keeps a diary from its messages alone, and after every step
// the diary has to say what the model does.
import random
import ./calendars { Calendar, Weekday }
import ./cases { Case, Side }
import ./clerks
import ./counting { Days, Direction, Period, Roll, Unit }
import ./docket
import ./rulebook { Anchor, OwedBy, Rule, RuleSet }
import ./samples
import ./state { Follower }
import ./teams

// ## The model

type Model {
  calendar: Calendar? = none,
  rules: Map<Name, RuleSet> = Map(),
  sides: Map<(Name, Name), Side> = Map(),
  hearings: Map<(Name, Name), time.Date> = Map(),
  notices: List<Notice> = [],
  withdrawn: Set<Name> = Set(),
}

// By a notice's id and a deadline's name, a date or "flagged". Under the name "" is its status.
type Diary = Map<(Text, Text), Text>

fn Model.diary(self, case: Name, party: Name) -> Diary {
  var diary: Diary = Map()
  for notice in @notices.filter(notice => notice.case == case) {
    key: (Text, Text) = (notice.id, "")
    if @withdrawn.has(notice.id) {
      diary[key] = "withdrawn"
      continue
    }

    diary[key] = if @rules.has(notice.kind) { "active" } else { "missing_rule" }
    for rule in @rules.get(notice.kind) else [] {
      if @owes(notice, rule, party) != false {
        diary[(notice.id, rule.name)] = @due(notice, rule)?.text() else "flagged"
      }
    }
  }

  diary
}

fn Model.owes(self, notice: Notice, rule: Rule, party: Name) -> Bool? {
  side = @sides.get((notice.case, party))
  match rule.owed_by {
    :filer => party == try notice.by
    :opponents if notice.against is some(named) => named.has(party)
    :opponents => side != @sides.get((notice.case, try notice.by))
    :plaintiffs => side == :plaintiff
    :defendants => side == :defendant
    :third_parties => side == :third_party
    :everyone => true
  }
}

fn Model.due(self, notice: Notice, rule: Rule) -> time.Date? {
  _ = try @owes(notice, rule, "acme")
  start = try match rule.from {
    :notice => notice.date
    :hearing => @hearings.get((notice.case, try notice.hearing))
    :deadline(name) =>
      @due(notice, try (try @rules.get(notice.kind)).first_where(it => it.name == name))
  }

  Period { days, unit, direction, if_closed } = rule.period
  step = if direction is :after { 1 } else { -1 }
  var date = start, left = days
  while left > 0 {
    date = try date.plus_days(step)
    if try @is_open(date) or unit is :calendar_days { left -= 1 }
  }

  while not (try @is_open(date)) and if_closed is not :stay {
    date = try date.plus_days(if if_closed is :later { 1 } else { -1 })
  }

  if time.days_between(start, date) * step < 0 { none } else { date }
}

fn Model.is_open(self, date: time.Date) -> Bool? {
  calendar = try @calendar
  if date < calendar.from or date > calendar.through { return none }
  week = ["monday", "tuesday", "wednesday", "thursday", "friday", "saturday", "sunday"]
  weekday = week[time.days_between(samples.date("2024-01-01"), date) % 7]
  not calendar.holidays.has(date) and not calendar.weekend.any(day => day.name == weekday)
}

// ## Random work

const case_names: List<Name> = ["cv-1", "cv-10"]
const party_names: List<Name> = ["acme", "bolt", "cole"]
const kinds: List<Name> = ["motion", "order"]
const hearing_names: List<Name> = ["trial", "dismissal"]

fn pick<T: Copy + Owned>(edit rng: random.Rng, choices: [T]) -> T {
  choices[rng.below(choices.size)]
}

fn pick_or_none(edit rng: random.Rng, names: [Name]) -> Name? {
  names.get(rng.below(names.size + 1))
}

// These span a new year and a leap day.
fn some_date(edit rng: random.Rng) -> time.Date {
  samples.date("2027-12-15").plus_days(rng.below(90)) else panic("it's in range")
}

fn some_calendar(edit rng: random.Rng) -> Calendar {
  var holidays = Map<time.Date, Name>(), weekend = List<Weekday>()
  for _ in 0..rng.below(20) { holidays[some_date(edit rng)] = "holiday" }
  for _ in 0..rng.below(4) { weekend.push(pick(edit rng, Weekday.all)) }
  Calendar {
    from: samples.date("2027-12-18"),
    through: samples.date("2028-03-10"),
    weekend,
    holidays,
  }
}

fn some_rules(edit rng: random.Rng) -> RuleSet {
  var rules = List<Rule>(), anchors: List<Anchor> = [:notice, :hearing]
  var names: List<Name> = ["a", "b", "c", "d"]
  rng.shuffle(edit names)
  for name in names[..rng.below(5)] {
    period = Period {
      days: rng.below(12),
      unit: pick(edit rng, Unit.all),
      direction: pick(edit rng, Direction.all),
      if_closed: pick(edit rng, Roll.all),
    }

    owed_by = pick(edit rng, OwedBy.all)
    rules.push(Rule { name, cite: "Rule 6", owed_by, from: pick(edit rng, anchors), period })
    anchors.push(:deadline(name))
  }

  rules
}

fn some_notice(edit rng: random.Rng, case: Name, id: Name) -> Notice {
  by = pick_or_none(edit rng, party_names)
  target = pick(edit rng, party_names)
  against: List<Name>? = if target != by and rng.below(2) == 0 { [target] } else { none }
  hearing = pick_or_none(edit rng, hearing_names)
  Notice { case, id, kind: pick(edit rng, kinds), date: some_date(edit rng), by, against, hearing }
}

fn set_parties(edit rng: random.Rng, edit state: State, edit model: Model, case: Name) {
  var parties = Map<Name, Side>()
  for party in party_names { parties[party] = pick(edit rng, Side.all) }
  for party, side in parties { model.sides[(case, party)] = side }
  clerks.set_case(edit state, case, Case { court: "district", parties })
}

type Work = calendar | rules | parties | hearing | publish | withdraw

fn do_some_work(edit rng: random.Rng, edit state: State, edit model: Model) {
  case = pick(edit rng, case_names)
  match pick(edit rng, Work.all) {
    :calendar => {
      calendar = some_calendar(edit rng)
      model.calendar = calendar
      clerks.set_calendar(edit state, "district", calendar)
    }
    :rules => {
      (kind, rules) = (pick(edit rng, kinds), some_rules(edit rng))
      model.rules[kind] = rules
      clerks.set_rules(edit state, "district", kind, rules)
    }
    :parties => set_parties(edit rng, edit state, edit model, case)
    :hearing => {
      (name, date) = (pick(edit rng, hearing_names), some_date(edit rng))
      model.hearings[(case, name)] = date
      clerks.set_hearing(edit state, case, name, date)
    }
    :publish => {
      notice = some_notice(edit rng, case, "{model.notices.size}")
      model.notices.push(notice)
      _ = docket.publish(edit state, notice)
    }
    :withdraw => if model.notices.get(rng.below(20)) is some(notice) {
      model.withdrawn.add(notice.id)
      docket.withdraw(edit state, notice.case, notice.id)
    }
  }
}

// ## A team's side

type Reader { team: Text, case: Name, party: Name, seq: Int = 0, diary: Diary = Map() }

fn Reader.catch_up(edit self, state: State) {
  while @seq < state.latest_seq(@team) {
    @seq += 1
    match message(state, @team, @seq) {
      :notice(it) => {
        expect it.case == @case and not @diary.has((it.notice.id, ""))
        @diary[(it.notice.id, "")] = it.status.name
        for deadline in it.deadlines { @diary[(it.notice.id, deadline.name)] = shown(deadline.due) }
      }
      :revision(it) => @revise(it)
      :hearing(it) => expect it.case == @case and it.was != it.date
    }
  }
}

fn Reader.revise(edit self, revision: RevisionMessage) {
  RevisionMessage { case, id, status, changes, .. } = revision
  expect case == @case and (not changes.is_empty() or @diary.get((id, "")) != status.name)
  @diary[(id, "")] = status.name
  for change in changes {
    expect change.was.map(was => shown(was.due)) == @diary.get((id, change.name))
    expect (change.was?.due, change.was?.flag) != (change.now?.due, change.now?.flag)
    _ = @diary.swap_remove((id, change.name))
    if change.now is some(now) { @diary[(id, change.name)] = shown(now.due) }
  }
}

fn shown(due: time.Date?) -> Text { due?.text() else "flagged" }

test "each team's diary agrees with the model after every step" (seed: u64) {
  var rng = random.new(seed), state = State.new(), model = Model {}, readers = List<Reader>()
  for case in case_names { set_parties(edit rng, edit state, edit model, case) }

  for step in 0..40 {
    do_some_work(edit rng, edit state, edit model)
    if step % 8 == 0 {
      (case, party) = (pick(edit rng, case_names), pick(edit rng, party_names))
      teams.follow(edit state, case, Follower { team: "team {step}", party })
      readers.push(Reader { team: "team {step}", case, party })
    }

    for edit reader in readers {
      reader.catch_up(state)
      expect reader.diary == model.diary(reader.case, reader.party)
    }
  }
}
