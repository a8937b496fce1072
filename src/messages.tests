// Runs random work on the real State and on a plain model, which is written from the spec and calls
// none of the broker's code. Each team keeps a diary from its messages alone, and after every step
// the diary has to say what the model does. So does each deadline's rule and working as it arrives.
import random
import ./amendments
import ./calendars { Calendar, Weekday }
import ./cases { Case, Side }
import ./clerks
import ./counting { Direction, Period, Roll, Unit }
import ./docket
import ./explanations { ClosedDate }
import ./records { Amendment, Extension, Part }
import ./recounts
import ./refusals { Code, Refusal }
import ./replies { ExplainedSchedule, Reply }
import ./reports
import ./rulebook { Anchor, OwedBy, Rule, RuleSet }
import ./samples
import ./state { Follower, NoticeKey }
import ./teams

// ## The model

type Model {
  calendars: Map<Name, Calendar> = Map(),
  rules: Map<(Name, Name), RuleSet> = Map(),
  sides: Map<(Name, Name), Side> = Map(),
  hearings: Map<(Name, Name), time.Date> = Map(),
  ever_vacated: Set<(Name, Name)> = Set(),
  notices: List<Notice> = [],
  withdrawn: Set<(Name, Name)> = Set(),
  extensions: Map<Duty, (time.Date, Text)> = Map(),
  met: Map<Duty, time.Date> = Map(),
}

// A case, a notice's id, a deadline's name and a party.
type Duty = (Name, Name, Name, Name)

// By a notice's id and a deadline's name, its date or flag. Under the name "" is its status.
// Under the id "" are the hearings.
type Diary = Map<(Text, Text), Text>

fn Model.diary(self, case: Name, party: Name) -> Diary {
  var diary: Diary = Map()
  for (its_case, hearing) in @ever_vacated {
    if its_case == case { diary[("", hearing)] = "vacated" }
  }

  for (its_case, hearing), date in @hearings {
    if its_case == case { diary[("", hearing)] = date.text() }
  }

  for notice in @notices.filter(notice => notice.case == case) {
    diary[(notice.id, "")] = @status(notice).name
    for deadline in @deadlines_of(notice, party) {
      diary[(notice.id, deadline.name)] = shown(deadline.due, deadline.met, deadline.flag)
    }
  }

  diary
}

fn Model.notice(self, case: Name, id: Name) -> Notice {
  @notices.first_where(it => it.case == case and it.id == id) else panic("it wasn't published")
}

fn Model.status(self, notice: Notice) -> Status {
  if @withdrawn.has((notice.case, notice.id)) { return :withdrawn }
  if @rules_for(notice) is none { :missing_rule } else { :active }
}

fn Model.rules_for(self, notice: Notice) -> RuleSet? {
  @rules.get((court_of(notice.case), notice.kind))
}

fn Model.parties(self, case: Name) -> List<Name> {
  party_names.filter(party => @sides.has((case, party)))
}

fn Model.deadlines_of(self, notice: Notice, party: Name) -> List<Explanation> {
  @deadlines(notice).filter(deadline => deadline.parties.has(party))
}

fn Model.deadlines(self, notice: Notice) -> List<Explanation> {
  var deadlines = List<Explanation>()
  if @status(notice) is not :active { return deadlines }
  for rule in @rules_for(notice) else [] {
    var groups = List<Explanation>()
    for party in @listed(notice, rule) {
      entry = if @met.get((notice.case, notice.id, rule.name, party)) is some(met) {
        Explanation { name: rule.name, met, parties: [], rule }
      } else {
        @due(notice, rule, party)
      }

      if not groups.any(group => is_alike(group, entry)) { groups.push(entry) }
      for edit group in groups {
        if is_alike(group, entry) { group.parties.push(party) }
      }
    }

    if groups.is_empty() { groups.push(@due(notice, rule, nobody)) }
    deadlines += groups.sorted_by(group => group.parties.first() else nobody)
  }

  deadlines
}

const nobody: Name = "a stranger"

fn is_alike(group: Explanation, entry: Explanation) -> Bool {
  Explanation { ..group, parties: [] } == entry
}

fn Model.listed(self, notice: Notice, rule: Rule) -> List<Name> {
  @parties(notice.case).filter(party => @owes(notice, rule, party) != false)
}

// Works out one party's due date from scratch, as an entry that lists no parties.
fn Model.due(self, notice: Notice, rule: Rule, party: Name) -> Explanation {
  var entry = Explanation { name: rule.name, parties: [], rule }
  if @extensions.get((notice.case, notice.id, rule.name, party)) is some((due, authority)) {
    entry.due = due
    entry.authority = authority
  } else {
    @fill_in(edit entry, notice, party) catch flag { entry.flag = flag }
  }

  entry
}

fn Model.chained(self, notice: Notice, name: Name, party: Name, is_from_met: Bool) -> time.Date {
  rules = @rules_for(notice) else []
  earlier = rules.first_where(it => it.name == name) else panic("it's listed")
  var sources = @listed(notice, earlier), days = List<time.Date>()
  if sources.has(party) { sources = [party] }
  if sources.is_empty() { sources = [nobody] }
  for source in sources {
    if is_from_met and @met.get((notice.case, notice.id, name, source)) is some(met) {
      days.push(met)
    } else {
      days.push(@due(notice, earlier, source).due else fail Flag.depends_on_flagged)
    }
  }

  days.sorted()[0]
}

fn Model.owes(self, notice: Notice, rule: Rule, party: Name) -> Bool? {
  side = @sides.get((notice.case, party))
  match rule.owed_by {
    :filer => party == try notice.by
    :opponents if notice.against is some(named) => named.has(party)
    :opponents => side != @sides.get((notice.case, try notice.by))
    :plaintiffs => side == :plaintiff
    :defendants => side == :defendant
    :third_parties => side == :third_party
    :everyone => true
  }
}

fn Model.fill_in(self, edit deadline: Explanation, notice: Notice, party: Name) {
  if @owes(notice, deadline.rule, "acme") is none { fail Flag.no_filer }
  start = match deadline.rule.from {
    :notice => notice.date
    :hearing => @hearings.get((notice.case, notice.hearing else fail Flag.no_hearing_date))
      else fail Flag.no_hearing_date
    :deadline(name) => @chained(notice, name, party, is_from_met: false)
    :met(name) => @chained(notice, name, party, is_from_met: true)
  }

  calendar = @calendars.get(court_of(notice.case)) else fail Flag.no_calendar
  Period { days, unit, direction, if_closed } = deadline.rule.period
  step = if direction is :after { 1 } else { -1 }
  var date = start
  var working = explanations.Working { start, counted: [], skipped: [], rolled_past: [] }
  while working.counted.size < days {
    date = days_later(date, step)
    if why_closed(calendar, date) is some(reason) and unit is :court_days {
      working.skipped.push(ClosedDate { date, reason })
    } else {
      working.counted.push(date)
    }
  }

  while why_closed(calendar, date) is some(reason) and if_closed is not :stay {
    working.rolled_past.push(ClosedDate { date, reason })
    date = days_later(date, if if_closed is :later { 1 } else { -1 })
  }

  if time.days_between(start, date) * step < 0 { fail Flag.rolls_past_start }
  deadline.due = date
  deadline.days = working
}

fn why_closed(calendar: Calendar, date: time.Date) -> Text? {
  if date < calendar.from or date > calendar.through { fail Flag.outside_calendar }
  if calendar.holidays.get(date) is some(holiday) { return holiday }
  week: [Str] = ["monday", "tuesday", "wednesday", "thursday", "friday", "saturday", "sunday"]
  weekday = week[time.days_between(samples.date("2024-01-01"), date) % 7]
  if calendar.weekend.any(day => day.name == weekday) { weekday } else { none }
}

fn days_later(date: time.Date, days: Int) -> time.Date {
  date.plus_days(days) else panic("it's in range")
}

// ## Random work

// Some names begin with others, so that a lookup by a prefix would go wrong.
const courts: List<Name> = ["district", "district 2"]
const case_names: List<Name> = ["cv-1", "cv-10", "cv-2"]
const party_names: List<Name> = ["acme", "acme 2", "bolt", "cole"]
const team_names: List<Text> = ["red", "reds"]
const kinds: List<Name> = ["motion", "order"]
const rule_names: List<Name> = ["a", "b", "c", "d"]
const hearing_names: List<Name> = ["trial", "dismissal"]

fn court_of(case: Name) -> Name {
  if case == "cv-2" { courts[1] } else { courts[0] }
}

fn pick<T: Copy + Owned>(edit rng: random.Rng, choices: [T]) -> T {
  choices[rng.below(choices.size)]
}

fn pick_or_none(edit rng: random.Rng, names: [Name]) -> Name? {
  names.get(rng.below(names.size + 1))
}

// It may have a choice twice.
fn some_of<T: Copy + Owned>(edit rng: random.Rng, choices: [T]) -> List<T> {
  List.filled_by(rng.below(choices.size + 1), _ => pick(edit rng, choices))
}

// These span a new year and a leap day.
fn some_date(edit rng: random.Rng) -> time.Date {
  days_later(samples.date("2027-12-15"), rng.below(90))
}

fn some_calendar(edit rng: random.Rng) -> Calendar {
  var holidays = Map<time.Date, Name>(), weekend = List<Weekday>()
  for _ in 0..rng.below(20) { holidays[some_date(edit rng)] = "holiday {rng.below(3)}" }
  for _ in 0..rng.below(4) { weekend.push(pick(edit rng, Weekday.all)) }
  Calendar {
    from: days_later(samples.date("2027-12-01"), rng.below(45)),
    through: days_later(samples.date("2028-02-10"), rng.below(45)),
    weekend,
    holidays,
  }
}

fn some_rules(edit rng: random.Rng) -> RuleSet {
  var rules = List<Rule>(), anchors: List<Anchor> = [:notice, :hearing]
  var names = copy rule_names
  rng.shuffle(edit names)
  for name in names[..rng.below(5)] {
    period = Period {
      days: rng.below(12),
      unit: pick(edit rng, Unit.all),
      direction: pick(edit rng, Direction.all),
      if_closed: pick(edit rng, Roll.all),
    }

    owed_by = pick(edit rng, OwedBy.all)
    rules.push(Rule {
      name,
      cite: "Rule {rng.below(3)}",
      owed_by,
      from: pick(edit rng, anchors),
      period,
    })

    anchors += [Anchor.deadline(name), Anchor.met(name)]
  }

  rules
}

// It may name an opponent twice.
fn some_notice(edit rng: random.Rng, case: Name, id: Name, parties: [Name]) -> Notice {
  by = pick_or_none(edit rng, parties)
  var named = List<Name>()
  for party in parties.filter(party => party != by) {
    for _ in 0..rng.below(3) { named.push(party) }
  }

  against: List<Name>? = if named.is_empty() or rng.below(2) == 0 { none } else { named }
  hearing = pick_or_none(edit rng, hearing_names)
  Notice { case, id, kind: pick(edit rng, kinds), date: some_date(edit rng), by, against, hearing }
}

type World {
  rng: random.Rng,
  state: State = State.new(),
  model: Model = Model {},
  readers: List<Reader>,
}

fn World.new(seed: u64) -> World {
  var world = World { rng: random.new(seed), readers: team_names.map(team => Reader { team }) }
  for case in case_names { world.set_parties(case) }
  world
}

type Work =
  | calendar
  | rules
  | parties
  | hearing
  | vacate
  | publish
  | repeat
  | withdraw
  | extend
  | extend_for_all
  | meet
  | undo
  | follow
  | unfollow

// Makes one change, after which the teams read what it sent them.
fn World.work(edit self, work: Work) {
  case = pick(edit @rng, case_names)
  court = court_of(case)
  notices = @model.notices.filter(notice => notice.case == case)
  match work {
    :calendar => @set_calendar(court)
    :rules => @set_rules(court, pick(edit @rng, kinds))
    :parties => @set_parties(case)
    :hearing => {
      (name, date) = (pick(edit @rng, hearing_names), some_date(edit @rng))
      clerks.set_hearing(edit @state, case, name, @model.hearings.get((case, name)), date)
      @model.hearings[(case, name)] = date
    }
    :vacate => @vacate(case, pick(edit @rng, hearing_names))
    :publish => @publish(some_notice(edit @rng, case, "{notices.size}", @model.parties(case)))
    :repeat => if notices.last() is some(notice) { _ = docket.publish(edit @state, notice) }
    :withdraw => if notices.get(@rng.below(6)) is some(notice) {
      @model.withdrawn.add((case, notice.id))
      docket.withdraw(edit @state, case, notice.id)
    }
    :extend | :meet => for _ in 0..8 { @amend(work) }
    :extend_for_all => for _ in 0..3 { @extend_for_all() }
    :undo => @undo()
    :follow => {
      party = pick(edit @rng, @model.parties(case))
      edit reader = @readers[@rng.below(team_names.size)]
      _ = reader.diaries.get_or_insert((case, party), Map())
      teams.follow(edit @state, case, Follower { team: reader.team, party }, Moment.epoch())
    }
    :unfollow => {
      party = pick(edit @rng, @model.parties(case))
      edit reader = @readers[@rng.below(team_names.size)]
      _ = reader.diaries.swap_remove((case, party))
      teams.unfollow(edit @state, case, Follower { team: reader.team, party })
    }
  }

  @let_teams_read()
}

fn World.let_teams_read(edit self) {
  for edit reader in @readers { reader.catch_up(@state, @model) }
}

// Runs a batch of one of the recounts, as the background task does. Returns false if there are
// none.
fn World.run_a_batch(edit self) -> Bool {
  pending = @state.recounts.all().keys()
  if pending.is_empty() { return false }
  recounts.run_batch(edit @state, pick(edit @rng, pending))
  @let_teams_read()
  true
}

// Finishes the recounts, with other changes among their batches.
fn World.work_between_batches(edit self) {
  for _ in 0..12 {
    @work(pick(edit @rng, Work.all))
    if @rng.below(4) == 0 { _ = @run_a_batch() }
  }

  while @run_a_batch() {}
}

fn World.publish(edit self, notice: Notice) {
  @model.notices.push(notice)
  _ = docket.publish(edit @state, notice)
}

// It may name a deadline that the party doesn't have, or a day that's too early.
fn World.amend(edit self, work: Work) {
  if @model.notices.is_empty() { return }
  notice = pick(edit @rng, @model.notices)
  duty = (notice.case, notice.id, pick(edit @rng, rule_names), pick(edit @rng, party_names))

  // There are few days and authorities, so that parties often have the same.
  date = days_later(notice.date, pick(edit @rng, [-1, 0, 3, 3, 4, 30]))
  if work is :extend {
    authority = "Order {@rng.below(2)}"
    if @is_accepted(duty, :extension(Extension { due: date.day_number(), authority }), date) {
      @model.extensions[duty] = (date, authority)
    }
  } else if @is_accepted(duty, :met(date.day_number()), date) {
    @model.met[duty] = date
  }

  @let_teams_read()
}

// Nobody may owe the deadline, and some who do may have an extension already.
fn World.extend_for_all(edit self) {
  if @model.notices.is_empty() { return }
  (notice, deadline) = (pick(edit @rng, @model.notices), pick(edit @rng, rule_names))
  (case, id) = (notice.case, notice.id)
  date = days_later(notice.date, pick(edit @rng, [-1, 0, 3, 3, 4, 30]))
  authority = "Order {@rng.below(2)}"
  owing = @model.parties(case).filter(party => {
    @model.deadlines_of(notice, party)
      .any(it => it.name == deadline and @model.owes(notice, it.rule, party) == true)
  })

  left_out = owing.filter(party => {
    @model.extensions.get((case, id, deadline, party)) is some(own) and own != (date, authority)
  })

  expected: Code? = if owing.is_empty() {
    :not_found
  } else if date < notice.date {
    :bad_request
  } else if left_out == owing {
    :conflict
  } else {
    none
  }

  extension = Extension { due: date.day_number(), authority }
  var attempt = amendments.extend_for_all(
    edit @state,
    case,
    id,
    deadline,
    extension,
  ) catch refusal {
    expect refusal.code == expected
    return
  }

  expect expected is none
  if attempt is :try_again {
    @let_teams_read()
    attempt = amendments.extend_for_all(edit @state, case, id, deadline, extension)
  }

  for party in owing {
    _ = @model.extensions.get_or_insert((case, id, deadline, party), (date, authority))
  }

  :done(reach) = attempt else panic("a second attempt is the last")
  expect reach.parties
    == owing.filter(it => @model.extensions[(case, id, deadline, it)] == (date, authority)).sorted()
  expect reach.left_out == left_out.sorted()

  // A revision from partway through would differ from the model, which is already at the end.
  @let_teams_read()
}

// The party may have no record of that kind, or may no longer owe the deadline.
fn World.undo(edit self) {
  duties = @model.extensions.keys() + @model.met.keys()
  if duties.is_empty() { return }
  duty = pick(edit @rng, duties)
  if @rng.below(2) == 0 {
    if @is_accepted(duty, :extension(none), none) { _ = @model.extensions.swap_remove(duty) }
  } else if @is_accepted(duty, :met(none), none) {
    _ = @model.met.swap_remove(duty)
  }
}

// Sends the request, and checks its answer.
fn World.is_accepted(edit self, duty: Duty, part: Part, date: time.Date?) -> Bool {
  (case, id, deadline, party) = duty
  notice = @model.notice(case, id)
  expected: Code? = if not @model.deadlines_of(notice, party).any(it => it.name == deadline) {
    :not_found
  } else if date is some(day) and day < notice.date {
    :bad_request
  } else {
    none
  }

  amendment = Amendment { deadline, party, part }
  attempt = amendments.amend(edit @state, case, id, amendment) catch refusal {
    expect refusal.code == expected
    return false
  }

  expect expected is none
  if attempt is :try_again {
    @let_teams_read()
    expect amendments.amend(edit @state, case, id, amendment) is :done(_)
  }

  true
}

// To the model's deadlines, it's as if the hearing had never been set.
fn World.vacate(edit self, case: Name, name: Name) {
  was = @model.hearings.swap_remove((case, name)) else return
  @model.ever_vacated.add((case, name))
  clerks.set_hearing(edit @state, case, name, was, none)
}

// If the calendar has holidays that it doesn't cover, the clerk is refused, and leaves them out.
// It then drops dates as `set_rules` drops names.
fn World.set_calendar(edit self, court: Name) {
  drawn = some_calendar(edit @rng)
  var calendar = copy drawn
  calendar.holidays.retain((date, _) => drawn.from <= date and date <= drawn.through)
  if calendar != drawn {
    expect clerks.set_calendar(edit @state, court, drawn) fails Refusal { code: :bad_request, .. }
  }

  kept = calendar.holidays.keys()
  saved = @model.calendars.get(court)?.holidays.keys() else []
  var drop = some_of(edit @rng, saved + [some_date(edit @rng)])
  if refusal_of_drop(saved, kept, drop) is some(code) {
    expect clerks.set_calendar(edit @state, court, calendar, drop) fails Refusal(it)
      and it.code == code
    drop = saved.filter(date => not kept.has(date))
  }

  expect clerks.set_calendar(edit @state, court, calendar, drop) != @model.calendars.has(court)
  @model.calendars[court] = calendar
}

// The clerk first drops names at random. If that's refused, it drops just the rules that it left
// out.
fn World.set_rules(edit self, court: Name, kind: Name) {
  rules = some_rules(edit @rng)
  kept = rules.map(rule => rule.name)
  saved = (@model.rules.get((court, kind)) else []).map(rule => rule.name)
  var drop = some_of(edit @rng, rule_names)
  if refusal_of_drop(saved, kept, drop) is some(code) {
    expect clerks.set_rules(edit @state, court, kind, rules, drop) fails Refusal(it)
      and it.code == code
    drop = saved.filter(name => not kept.has(name))
  }

  expect clerks.set_rules(edit @state, court, kind, rules, drop) != @model.rules.has((court, kind))
  @model.rules[(court, kind)] = rules
}

fn refusal_of_drop<T: Equal>(saved: [T], kept: [T], drop: [T]) -> Code? {
  if kept.any(it => drop.has(it)) { return :bad_request }
  if saved.all(it => kept.has(it) or drop.has(it)) { none } else { :conflict }
}

// Gives the case's parties new sides, and may add one.
fn World.set_parties(edit self, case: Name) {
  count = max(@model.parties(case).size + @rng.below(2), 2)
  var parties = Map<Name, Side>()
  for party in party_names.first_items(count) { parties[party] = pick(edit @rng, Side.all) }
  for party, side in parties { @model.sides[(case, party)] = side }
  clerks.set_case(edit @state, case, Case { court: court_of(case), parties })
}

// Compares the teams' diaries, and all that a clerk can look up, with the model.
fn World.check(self) {
  for reader in @readers {
    for (case, party), diary in reader.diaries {
      expect diary == @model.diary(case, party)
      for name in hearing_names {
        expect reader.hearings.get((case, name)) == @model.hearings.get((case, name))
      }
    }
  }

  var flagged = List<NoticeKey>()
  for notice in @model.notices {
    (status, deadlines) = (@model.status(notice), @model.deadlines(notice))
    expect Reply.of_schedule(@state.current_schedule(notice.case, notice.id))
      == :schedule(ExplainedSchedule { status, deadlines })
    if status is :missing_rule or deadlines.any(it => it.flag is not none) {
      flagged.push((notice.case, notice.id))
    }
  }

  expect reports.flagged(@state, none).notices == flagged.sorted()
}

// ## A team's side

// It has a diary for each case and party that it follows. It also keeps the last date that it heard
// for each hearing, even in a case that it has left.
type Reader {
  team: Text,
  seq: Int = 0,
  diaries: Map<(Name, Name), Diary> = Map(),
  hearings: Map<(Name, Name), time.Date> = Map(),
}

fn Reader.catch_up(edit self, state: State, model: Model) {
  while @seq < state.latest_seq(@team) {
    @seq += 1
    news = message(state, @team, @seq)
    (seq, case, party) = match news {
      :notice(it) => (it.seq, it.case, it.party)
      :revision(it) => (it.seq, it.case, it.party)
      :hearing(it) => (it.seq, it.case, it.party)
    }

    expect seq == @seq
    edit diary = @diaries.get((case, party)) else panic("the team doesn't follow that")
    match news {
      :notice(it) => {
        // While a recount is under way, a new follower gets the dates that the others last heard.
        if state.recounts.size() == 0 {
          expect it.deadlines == model.deadlines_of(it.notice, party)
        }

        enter_notice(edit diary, it, model)
      }
      :revision(it) => enter_revision(edit diary, it, model)
      :hearing(it) => {
        (earlier, now) = (diary.get(("", it.hearing)), it.date?.text() else "vacated")
        expect earlier != now and (it.was?.text() else "vacated") == (earlier else "vacated")
        diary[("", it.hearing)] = now
        _ = @hearings.swap_remove((case, it.hearing))
        if it.date is some(date) { @hearings[(case, it.hearing)] = date }
      }
    }
  }
}

fn enter_notice(edit diary: Diary, news: NoticeMessage, model: Model) {
  NoticeMessage { case, notice, status, deadlines, .. } = news
  expect notice == model.notice(case, notice.id) and not diary.has((notice.id, ""))
  diary[(notice.id, "")] = status.name
  for it in deadlines { diary[(notice.id, it.name)] = shown(it.due, it.met, it.flag) }
}

fn enter_revision(edit diary: Diary, revision: RevisionMessage, model: Model) {
  RevisionMessage { case, party, id, status, changes, .. } = revision
  expect diary.has((id, "")) and (not changes.is_empty() or diary.get((id, "")) != status.name)
  diary[(id, "")] = status.name

  deadlines = model.deadlines_of(model.notice(case, id), party)
  for change in changes {
    expect change.was.map(was => shown(was.due, was.met, was.flag)) == diary.get((id, change.name))
    expect change.now == deadlines.first_where(it => it.name == change.name)
    expect (change.was?.due, change.was?.met, change.was?.flag)
      != (change.now?.due, change.now?.met, change.now?.flag)
    _ = diary.swap_remove((id, change.name))
    if change.now is some(now) { diary[(id, change.name)] = shown(now.due, now.met, now.flag) }
  }
}

fn shown(due: time.Date?, met: time.Date?, flag: Flag?) -> Text {
  "{due?.text() else ""}{met.map(date => "met {date}") else ""}{flag?.name else ""}"
}

test "each team's diary agrees with the model after every step" (seed: u64) {
  var world = World.new(seed)
  for _ in 0..80 {
    world.work(pick(edit world.rng, Work.all))
    world.check()
  }
}

test "a team that comes and goes has the true last word on each hearing while it follows" (
  seed: u64,
) {
  var world = World.new(seed)
  for _ in 0..80 {
    world.work(pick(edit world.rng, [Work.hearing, :vacate, :follow, :unfollow]))
    world.check()
  }
}

test "the diaries agree once the recounts are done, whatever happens between batches" (seed: u64) {
  set_time_limit(120s)
  var world = World.new(seed)
  for _ in 0..4 { world.work(:rules) }
  for _ in 0..330 { world.work(:publish) }
  for _ in 0..3 { world.work(:follow) }
  while world.state.recounts.size() == 0 { world.work(:calendar) }
  world.work_between_batches()
  world.check()
}

test "the diaries agree once a busy hearing is vacated, whatever happens between batches" (
  seed: u64,
) {
  set_time_limit(120s)
  var world = World.new(seed)
  for _ in 0..4 { world.work(:rules) }
  for _ in 0..4 { world.work(:calendar) }
  for _ in 0..6 { world.work(:follow) }
  date = some_date(edit world.rng)
  clerks.set_hearing(edit world.state, "cv-1", "trial", none, date)
  world.model.hearings[("cv-1", "trial")] = date
  for i in 0..120 {
    notice = some_notice(edit world.rng, "cv-1", "{i}", world.model.parties("cv-1"))
    world.publish(Notice { ..notice, hearing: "trial" })
    world.let_teams_read()
  }

  world.vacate("cv-1", "trial")
  world.let_teams_read()
  expect world.state.recounts.size() == 1
  world.work_between_batches()
  world.check()
}

// Without this, the tests above could stop reaching a case and still pass.
test "the random work sends the teams every flag and every cause of a revision" {
  var flags = Set<Text>(), causes = Set<Text>()
  for seed in 0..60 {
    var world = World.new(u64(seed))
    for _ in 0..80 {
      world.work(pick(edit world.rng, Work.all))
      for reader in world.readers {
        for _, diary in reader.diaries { flags.extend(diary.values()) }
      }
    }

    for delivery in world.state.inboxes.all().values() {
      if delivery.news is :revision(_, _, cause) { causes.add(cause.name) }
    }
  }

  expect Flag.all.filter(flag => not flags.has(flag.name)) == []
  expect Cause.all.filter(cause => not causes.has(cause.name)) == []
}

test "the random work gives parties different counts for one rule, by both kinds of chain" {
  set_time_limit(120s)
  var has_deadline_chain = false, has_met_chain = false

  // About one seed in 40 reaches each.
  for seed in 0..300 {
    var world = World.new(u64(seed))
    for _ in 0..80 { world.work(pick(edit world.rng, Work.all)) }
    for schedule in world.state.schedules.all().values() {
      counted = schedule.deadlines.filter(it => it.outcome is :due(_))
      for it in counted {
        if counted.count(other => other.rule == it.rule) == 1 { continue }
        if it.rule.from is :met(_) { has_met_chain = true } else { has_deadline_chain = true }
      }
    }
  }

  expect has_deadline_chain and has_met_chain
}
