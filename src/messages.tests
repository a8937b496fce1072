// Runs random work on the real State and on a plain model, which is written from the spec and calls
// none of the broker's code. Each team keeps a diary from its messages alone, and after every step
// the diary has to say what the model does. So does each deadline's rule and working as it arrives.
import random
import ./calendars { Calendar, Weekday }
import ./cases { Case, Side }
import ./clerks
import ./counting { Direction, Period, Roll, Unit }
import ./docket
import ./explanations { ClosedDate }
import ./rulebook { Anchor, OwedBy, Rule, RuleSet }
import ./samples
import ./state { Follower }
import ./teams

// ## The model

type Model {
  calendar: Calendar? = none,
  rules: Map<Name, RuleSet> = Map(),
  sides: Map<(Name, Name), Side> = Map(),
  hearings: Map<(Name, Name), time.Date> = Map(),
  notices: List<Notice> = [],
  withdrawn: Set<Name> = Set(),
}

// By a notice's id and a deadline's name, its date or flag. Under the name "" is its status.
type Diary = Map<(Text, Text), Text>

fn Model.diary(self, case: Name, party: Name) -> Diary {
  var diary: Diary = Map()
  for notice in @notices.filter(notice => notice.case == case) {
    diary[(notice.id, "")] = @status(notice).name
    for deadline in @deadlines_of(notice, party) {
      diary[(notice.id, deadline.name)] = shown(deadline.due, deadline.flag)
    }
  }

  diary
}

fn Model.notice(self, case: Name, id: Name) -> Notice {
  @notices.first_where(it => it.case == case and it.id == id) else panic("it wasn't published")
}

fn Model.status(self, notice: Notice) -> Status {
  if @withdrawn.has(notice.id) { return :withdrawn }
  if @rules_for(notice) is none { :missing_rule } else { :active }
}

fn Model.rules_for(self, notice: Notice) -> RuleSet? { @rules.get(notice.kind) }

fn Model.deadlines_of(self, notice: Notice, party: Name) -> List<Explanation> {
  @deadlines(notice).filter(deadline => deadline.parties.has(party))
}

fn Model.deadlines(self, notice: Notice) -> List<Explanation> {
  var deadlines = List<Explanation>()
  if @status(notice) is not :active { return deadlines }
  for rule in @rules_for(notice) else [] {
    parties = party_names.filter(party => @owes(notice, rule, party) != false)
    var deadline = Explanation { name: rule.name, parties, rule }
    @fill_in(edit deadline, notice, deadlines) catch flag { deadline.flag = flag }
    deadlines.push(deadline)
  }

  deadlines
}

fn Model.owes(self, notice: Notice, rule: Rule, party: Name) -> Bool? {
  side = @sides.get((notice.case, party))
  match rule.owed_by {
    :filer => party == try notice.by
    :opponents if notice.against is some(named) => named.has(party)
    :opponents => side != @sides.get((notice.case, try notice.by))
    :plaintiffs => side == :plaintiff
    :defendants => side == :defendant
    :third_parties => side == :third_party
    :everyone => true
  }
}

fn Model.fill_in(self, edit deadline: Explanation, notice: Notice, earlier: [Explanation]) {
  if @owes(notice, deadline.rule, "acme") is none { fail Flag.no_filer }
  start = match deadline.rule.from {
    :notice => notice.date
    :hearing => @hearings.get((notice.case, notice.hearing else fail Flag.no_hearing_date))
      else fail Flag.no_hearing_date
    :deadline(name) =>
      earlier.first_where(it => it.name == name)?.due else fail Flag.depends_on_flagged
  }

  calendar = @calendar else fail Flag.no_calendar
  Period { days, unit, direction, if_closed } = deadline.rule.period
  step = if direction is :after { 1 } else { -1 }
  var date = start
  var working = explanations.Days { start, counted: [], skipped: [], rolled_past: [] }
  while working.counted.size < days {
    date = days_later(date, step)
    if why_closed(calendar, date) is some(reason) and unit is :court_days {
      working.skipped.push(ClosedDate { date, reason })
    } else {
      working.counted.push(date)
    }
  }

  while why_closed(calendar, date) is some(reason) and if_closed is not :stay {
    working.rolled_past.push(ClosedDate { date, reason })
    date = days_later(date, if if_closed is :later { 1 } else { -1 })
  }

  if time.days_between(start, date) * step < 0 { fail Flag.rolls_past_start }
  deadline.due = date
  deadline.days = working
}

fn why_closed(calendar: Calendar, date: time.Date) -> Text? {
  if date < calendar.from or date > calendar.through { fail Flag.outside_calendar }
  if calendar.holidays.get(date) is some(holiday) { return holiday }
  week: [Str] = ["monday", "tuesday", "wednesday", "thursday", "friday", "saturday", "sunday"]
  weekday = week[time.days_between(samples.date("2024-01-01"), date) % 7]
  if calendar.weekend.any(day => day.name == weekday) { weekday } else { none }
}

fn days_later(date: time.Date, days: Int) -> time.Date {
  date.plus_days(days) else panic("it's in range")
}

// ## Random work

const case_names: List<Name> = ["cv-1", "cv-10"]
const party_names: List<Name> = ["acme", "bolt", "cole"]
const kinds: List<Name> = ["motion", "order"]
const hearing_names: List<Name> = ["trial", "dismissal"]

fn pick<T: Copy + Owned>(edit rng: random.Rng, choices: [T]) -> T {
  choices[rng.below(choices.size)]
}

fn pick_or_none(edit rng: random.Rng, names: [Name]) -> Name? {
  names.get(rng.below(names.size + 1))
}

// These span a new year and a leap day.
fn some_date(edit rng: random.Rng) -> time.Date {
  days_later(samples.date("2027-12-15"), rng.below(90))
}

fn some_calendar(edit rng: random.Rng) -> Calendar {
  var holidays = Map<time.Date, Name>(), weekend = List<Weekday>()
  for _ in 0..rng.below(20) { holidays[some_date(edit rng)] = "holiday {rng.below(3)}" }
  for _ in 0..rng.below(4) { weekend.push(pick(edit rng, Weekday.all)) }
  Calendar {
    from: samples.date("2027-12-18"),
    through: samples.date("2028-03-10"),
    weekend,
    holidays,
  }
}

fn some_rules(edit rng: random.Rng) -> RuleSet {
  var rules = List<Rule>(), anchors: List<Anchor> = [:notice, :hearing]
  var names: List<Name> = ["a", "b", "c", "d"]
  rng.shuffle(edit names)
  for name in names[..rng.below(5)] {
    period = Period {
      days: rng.below(12),
      unit: pick(edit rng, Unit.all),
      direction: pick(edit rng, Direction.all),
      if_closed: pick(edit rng, Roll.all),
    }

    owed_by = pick(edit rng, OwedBy.all)
    rules.push(Rule {
      name,
      cite: "Rule {rng.below(3)}",
      owed_by,
      from: pick(edit rng, anchors),
      period,
    })

    anchors.push(:deadline(name))
  }

  rules
}

fn some_notice(edit rng: random.Rng, case: Name, id: Name) -> Notice {
  by = pick_or_none(edit rng, party_names)
  target = pick(edit rng, party_names)
  against: List<Name>? = if target != by and rng.below(2) == 0 { [target] } else { none }
  hearing = pick_or_none(edit rng, hearing_names)
  Notice { case, id, kind: pick(edit rng, kinds), date: some_date(edit rng), by, against, hearing }
}

fn set_parties(edit rng: random.Rng, edit state: State, edit model: Model, case: Name) {
  var parties = Map<Name, Side>()
  for party in party_names { parties[party] = pick(edit rng, Side.all) }
  for party, side in parties { model.sides[(case, party)] = side }
  clerks.set_case(edit state, case, Case { court: "district", parties })
}

type Work = calendar | rules | parties | hearing | publish | withdraw

fn do_some_work(edit rng: random.Rng, edit state: State, edit model: Model) {
  case = pick(edit rng, case_names)
  match pick(edit rng, Work.all) {
    :calendar => {
      calendar = some_calendar(edit rng)
      model.calendar = calendar
      clerks.set_calendar(edit state, "district", calendar)
    }
    :rules => {
      (kind, rules) = (pick(edit rng, kinds), some_rules(edit rng))
      model.rules[kind] = rules
      clerks.set_rules(edit state, "district", kind, rules)
    }
    :parties => set_parties(edit rng, edit state, edit model, case)
    :hearing => {
      (name, date) = (pick(edit rng, hearing_names), some_date(edit rng))
      model.hearings[(case, name)] = date
      clerks.set_hearing(edit state, case, name, date)
    }
    :publish => {
      notice = some_notice(edit rng, case, "{model.notices.size}")
      model.notices.push(notice)
      _ = docket.publish(edit state, notice)
    }
    :withdraw => if model.notices.get(rng.below(20)) is some(notice) {
      model.withdrawn.add(notice.id)
      docket.withdraw(edit state, notice.case, notice.id)
    }
  }
}

// ## A team's side

type Reader { team: Text, case: Name, party: Name, seq: Int = 0, diary: Diary = Map() }

fn Reader.catch_up(edit self, state: State, model: Model) {
  while @seq < state.latest_seq(@team) {
    @seq += 1
    match message(state, @team, @seq) {
      :notice(it) => @note(it, model)
      :revision(it) => @revise(it, model)
      :hearing(it) => expect it.case == @case and it.was != it.date
    }
  }
}

fn Reader.note(edit self, news: NoticeMessage, model: Model) {
  NoticeMessage { case, party, notice, status, deadlines, .. } = news
  expect case == @case and notice == model.notice(case, notice.id)
  expect deadlines == model.deadlines_of(notice, party)
  expect not @diary.has((notice.id, ""))
  @diary[(notice.id, "")] = status.name
  for it in deadlines { @diary[(notice.id, it.name)] = shown(it.due, it.flag) }
}

fn Reader.revise(edit self, revision: RevisionMessage, model: Model) {
  RevisionMessage { case, party, id, status, changes, .. } = revision
  expect case == @case and (not changes.is_empty() or @diary.get((id, "")) != status.name)
  @diary[(id, "")] = status.name

  deadlines = model.deadlines_of(model.notice(case, id), party)
  for change in changes {
    expect change.was.map(was => shown(was.due, was.flag)) == @diary.get((id, change.name))
    expect change.now == deadlines.first_where(it => it.name == change.name)
    expect (change.was?.due, change.was?.flag) != (change.now?.due, change.now?.flag)
    _ = @diary.swap_remove((id, change.name))
    if change.now is some(now) { @diary[(id, change.name)] = shown(now.due, now.flag) }
  }
}

fn shown(due: time.Date?, flag: Flag?) -> Text { "{due?.text() else ""}{flag?.name else ""}" }

test "each team's diary agrees with the model after every step" (seed: u64) {
  var rng = random.new(seed), state = State.new(), model = Model {}, readers = List<Reader>()
  for case in case_names { set_parties(edit rng, edit state, edit model, case) }

  for step in 0..40 {
    do_some_work(edit rng, edit state, edit model)
    if step % 8 == 0 {
      (case, party) = (pick(edit rng, case_names), pick(edit rng, party_names))
      teams.follow(edit state, case, Follower { team: "team {step}", party })
      readers.push(Reader { team: "team {step}", case, party })
    }

    for edit reader in readers {
      reader.catch_up(state, model)
      expect reader.diary == model.diary(reader.case, reader.party)
    }
  }
}
