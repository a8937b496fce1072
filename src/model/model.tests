// A plain model of the broker, which works each date out from scratch. It's written from the spec,
// and must call none of the broker's code, or one slip would be in both.
import time
import ../calendars { Calendar }
import ../cases { Side }
import ../counting { Period }
import ../explanations { ClosedDate, Explanation }
import ../names { Name }
import ../notices { Notice }
import ../rulebook { Rule, RuleSet }
import ../samples
import ../schedules { Flag, Status }
import ./draws { court_of, days_later, party_names }

pub data Model {
  calendars: Map<Name, Calendar> = Map(),
  rules: Map<(Name, Name), RuleSet> = Map(),
  sides: Map<(Name, Name), Side> = Map(),
  hearings: Map<(Name, Name), time.Date> = Map(),
  ever_vacated: Set<(Name, Name)> = Set(),
  notices: List<Notice> = [],
  withdrawn: Set<(Name, Name)> = Set(),
  extensions: Map<Duty, (time.Date, Text)> = Map(),
  met: Map<Duty, time.Date> = Map(),
}

pub data Duty { case: Name, id: Name, deadline: Name, party: Name }

pub fn Duty.new(notice: Notice, deadline: Name, party: Name) -> Duty {
  Duty { case: notice.case, id: notice.id, deadline, party }
}

// By a notice's id and a deadline's name, its date or flag. Under the name "" is its status.
// Under the id "" are the hearings.
pub type Diary = Map<(Text, Text), Text>

pub fn Model.diary(self, case: Name, party: Name) -> Diary {
  var diary: Diary = Map()
  for (its_case, hearing) in @ever_vacated {
    if its_case == case { diary[("", hearing)] = "vacated" }
  }

  for (its_case, hearing), date in @hearings {
    if its_case == case { diary[("", hearing)] = date.text() }
  }

  for notice in @notices.filter(notice => notice.case == case) {
    diary[(notice.id, "")] = @status(notice).name
    for deadline in @deadlines_of(notice, party) {
      diary[(notice.id, deadline.name)] = shown(deadline.due, deadline.met, deadline.flag)
    }
  }

  diary
}

pub fn shown(due: time.Date?, met: time.Date?, flag: Flag?) -> Text {
  "{due?.text() else ""}{met.map(date => "met {date}") else ""}{flag?.name else ""}"
}

pub fn Model.notice(self, case: Name, id: Name) -> Notice {
  @notices.first_where(it => it.case == case and it.id == id) else panic("it wasn't published")
}

pub fn Model.status(self, notice: Notice) -> Status {
  if @withdrawn.has((notice.case, notice.id)) { return :withdrawn }
  if @rules_for(notice) is none { :missing_rule } else { :active }
}

fn Model.rules_for(self, notice: Notice) -> RuleSet? {
  @rules.get((court_of(notice.case), notice.kind))
}

pub fn Model.parties(self, case: Name) -> List<Name> {
  party_names.filter(party => @sides.has((case, party)))
}

pub fn Model.deadlines_of(self, notice: Notice, party: Name) -> List<Explanation> {
  @deadlines(notice).filter(deadline => deadline.parties.has(party))
}

pub fn Model.deadlines(self, notice: Notice) -> List<Explanation> {
  var deadlines = List<Explanation>()
  if @status(notice) is not :active { return deadlines }
  for rule in @rules_for(notice) else [] {
    var groups = List<Explanation>()
    for party in @listed(notice, rule) {
      entry = if @met.get(Duty(notice, rule.name, party)) is some(met) {
        Explanation { name: rule.name, met, parties: [], rule }
      } else {
        @due(notice, rule, party)
      }

      if not groups.any(group => is_alike(group, entry)) { groups.push(entry) }
      for edit group in groups {
        if is_alike(group, entry) { group.parties.push(party) }
      }
    }

    if groups.is_empty() { groups.push(@due(notice, rule, nobody)) }
    deadlines += groups.sorted_by(group => group.parties.first() else nobody)
  }

  deadlines
}

const nobody: Name = "a stranger"

fn is_alike(group: Explanation, entry: Explanation) -> Bool {
  Explanation { ..group, parties: [] } == entry
}

fn Model.listed(self, notice: Notice, rule: Rule) -> List<Name> {
  @parties(notice.case).filter(party => @owes(notice, rule, party) != false)
}

// Works out one party's due date from scratch, as an entry that lists no parties.
fn Model.due(self, notice: Notice, rule: Rule, party: Name) -> Explanation {
  var entry = Explanation { name: rule.name, parties: [], rule }
  if @extensions.get(Duty(notice, rule.name, party)) is some((due, authority)) {
    entry.due = due
    entry.authority = authority
  } else {
    @fill_in(edit entry, notice, party) catch flag { entry.flag = flag }
  }

  entry
}

fn Model.chained(self, notice: Notice, name: Name, party: Name, is_from_met: Bool) -> time.Date {
  rules = @rules_for(notice) else []
  earlier = rules.first_where(it => it.name == name) else panic("it's listed")
  var sources = @listed(notice, earlier), days = List<time.Date>()
  if sources.has(party) { sources = [party] }
  if sources.is_empty() { sources = [nobody] }
  for source in sources {
    if is_from_met and @met.get(Duty(notice, name, source)) is some(met) {
      days.push(met)
    } else {
      days.push(@due(notice, earlier, source).due else fail Flag.depends_on_flagged)
    }
  }

  days.sorted()[0]
}

pub fn Model.owes(self, notice: Notice, rule: Rule, party: Name) -> Bool? {
  side = @sides.get((notice.case, party))
  match rule.owed_by {
    :filer => party == try notice.by
    :opponents if notice.against is some(named) => named.has(party)
    :opponents => side != @sides.get((notice.case, try notice.by))
    :plaintiffs => side == :plaintiff
    :defendants => side == :defendant
    :third_parties => side == :third_party
    :everyone => true
  }
}

fn Model.fill_in(self, edit deadline: Explanation, notice: Notice, party: Name) {
  if @owes(notice, deadline.rule, "acme") is none { fail Flag.no_filer }
  start = match deadline.rule.from {
    :notice => notice.date
    :hearing => @hearings.get((notice.case, notice.hearing else fail Flag.no_hearing_date))
      else fail Flag.no_hearing_date
    :deadline(name) => @chained(notice, name, party, is_from_met: false)
    :met(name) => @chained(notice, name, party, is_from_met: true)
  }

  calendar = @calendars.get(court_of(notice.case)) else fail Flag.no_calendar
  Period { days, unit, direction, if_closed } = deadline.rule.period
  step = if direction is :after { 1 } else { -1 }
  var date = start
  var working = explanations.Working { start, counted: [], skipped: [], rolled_past: [] }
  while working.counted.size < days {
    date = days_later(date, step)
    if why_closed(calendar, date) is some(reason) and unit is :court_days {
      working.skipped.push(ClosedDate { date, reason })
    } else {
      working.counted.push(date)
    }
  }

  while why_closed(calendar, date) is some(reason) and if_closed is not :stay {
    working.rolled_past.push(ClosedDate { date, reason })
    date = days_later(date, if if_closed is :later { 1 } else { -1 })
  }

  if time.days_between(start, date) * step < 0 { fail Flag.rolls_past_start }
  deadline.due = date
  deadline.days = working
}

fn why_closed(calendar: Calendar, date: time.Date) -> Text? {
  if date < calendar.from or date > calendar.through { fail Flag.outside_calendar }
  if calendar.holidays.get(date) is some(holiday) { return holiday }
  week: [Str] = ["monday", "tuesday", "wednesday", "thursday", "friday", "saturday", "sunday"]
  weekday = week[time.days_between(samples.date("2024-01-01"), date) % 7]
  if calendar.weekend.any(day => day.name == weekday) { weekday } else { none }
}
