// Draws the names, dates, calendars, rules and notices that the random work uses.
import random
import time
import ../calendars { Calendar, Weekday }
import ../counting { Direction, Period, Roll, Unit }
import ../names { Name }
import ../notices { Notice }
import ../rulebook { Anchor, OwedBy, Rule, RuleSet }
import ../samples

// Some names begin with others, so that a lookup by a prefix would go wrong.
const courts: List<Name> = ["district", "district 2"]
pub const case_names: List<Name> = ["cv-1", "cv-10", "cv-2"]
pub const party_names: List<Name> = ["acme", "acme 2", "bolt", "cole"]
pub const team_names: List<Text> = ["red", "reds"]
pub const kinds: List<Name> = ["motion", "order"]
pub const rule_names: List<Name> = ["a", "b", "c", "d"]
pub const hearing_names: List<Name> = ["trial", "dismissal"]

pub fn court_of(case: Name) -> Name {
  if case == "cv-2" { courts[1] } else { courts[0] }
}

pub fn pick<T: Copy + Owned>(edit rng: random.Rng, choices: [T]) -> T {
  choices[rng.below(choices.size)]
}

fn pick_or_none(edit rng: random.Rng, names: [Name]) -> Name? {
  names.get(rng.below(names.size + 1))
}

// It may have a choice twice.
pub fn some_of<T: Copy + Owned>(edit rng: random.Rng, choices: [T]) -> List<T> {
  List.filled_by(rng.below(choices.size + 1), _ => pick(edit rng, choices))
}

pub fn days_later(date: time.Date, days: Int) -> time.Date {
  date.plus_days(days) else panic("it's in range")
}

// These span a new year and a leap day.
pub fn some_date(edit rng: random.Rng) -> time.Date {
  days_later(samples.date("2027-12-15"), rng.below(90))
}

pub fn some_calendar(edit rng: random.Rng) -> Calendar {
  var holidays = Map<time.Date, Name>(), weekend = List<Weekday>()
  for _ in 0..rng.below(20) { holidays[some_date(edit rng)] = "holiday {rng.below(3)}" }
  for _ in 0..rng.below(4) { weekend.push(pick(edit rng, Weekday.all)) }
  Calendar {
    from: days_later(samples.date("2027-12-01"), rng.below(45)),
    through: days_later(samples.date("2028-02-10"), rng.below(45)),
    weekend,
    holidays,
  }
}

pub fn some_rules(edit rng: random.Rng) -> RuleSet {
  var rules = List<Rule>(), anchors: List<Anchor> = [:notice, :hearing]
  var names = copy rule_names
  rng.shuffle(edit names)
  for name in names[..rng.below(5)] {
    period = Period {
      days: rng.below(12),
      unit: pick(edit rng, Unit.all),
      direction: pick(edit rng, Direction.all),
      if_closed: pick(edit rng, Roll.all),
    }

    owed_by = pick(edit rng, OwedBy.all)
    rules.push(Rule {
      name,
      cite: "Rule {rng.below(3)}",
      owed_by,
      from: pick(edit rng, anchors),
      period,
    })

    anchors += [Anchor.deadline(name), Anchor.met(name)]
  }

  rules
}

// It may name an opponent twice.
pub fn some_notice(edit rng: random.Rng, case: Name, id: Name, parties: [Name]) -> Notice {
  by = pick_or_none(edit rng, parties)
  var named = List<Name>()
  for party in parties.filter(party => party != by) {
    for _ in 0..rng.below(3) { named.push(party) }
  }

  against: List<Name>? = if named.is_empty() or rng.below(2) == 0 { none } else { named }
  hearing = pick_or_none(edit rng, hearing_names)
  Notice { case, id, kind: pick(edit rng, kinds), date: some_date(edit rng), by, against, hearing }
}
