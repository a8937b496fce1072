// Finds the day that each party counts a rule from, which may be its own day for an earlier one.
import ./assurances
import ./calendars { Day }
import ./names { Name }
import ./records
import ./rulebook { Rule }
import ./schedules { Facts, is_listed }

// A deadline's due dates, for later rules to continue from. One that's flagged is none.
pub data Link { name: Name, dues: Dues }

// `schedules.apply_rule` says why there are two shapes.
pub type Dues =
  | common(Day?)               // its counted date, if the notice has no records or nobody owes it
  | by_party(Map<Name, Day?>)  // for each party that owes it, of which there's at least one

pub data Starts { own: Map<Name, Day?> = Map(), others: Day? }

pub fn Starts.of(self, party: Name) -> Day? {
  if @own.get(party) is some(day) { day } else { @others }
}

// `earlier` has a link for each rule before this one.
pub fn starts(facts: Facts, rules: [Rule], at: Int, earlier: [Link]) -> Starts {
  proved require 0 <= at < rules.size and earlier.size == at and are_links(facts, rules, earlier)
  claim are_starts(facts, rules, at, result)

  anchor = rules[at].from
  match anchor {
    :notice => Starts { others: facts.notice.date.day_number() }
    :hearing => Starts { others: facts.hearing_date?.day_number() }
    :deadline(name) | :met(name) => {
      from = rules[..at].find_where(it => it.name == name)
        else panic("a rule set's chains only lead to earlier rules")
      link = earlier[from]
      prove is_link(facts, rules, from, link)
      dues = match link.dues {
        :by_party(each_due) => each_due
        :common(due) => {
          proof if facts.records.size == 0 {
            assurances.without_records_all_start_together(facts, rules, at)
          }

          return Starts { others: due }
        }
      }

      own = if anchor is :met(_) { met_or_due(facts, link.name, dues) } else { dues }
      others = earliest(own.values())

      spec owing = facts.parties.keys().filter(it => is_listed(facts, rules[from], it))
      prove every party: Name { own.has(party) == is_listed(facts, rules[from], party) }
      prove every party: Name { own.has(party) == owing.has(party) }
      prove every party, day in own { day == day_for(facts, rules, from, party, anchor is :met(_)) }
      prove own.is_empty() == (owing.size == 0)
      prove if owing.size > 0 {
        others == earliest_among(facts, rules, from, owing, anchor is :met(_))
      } by {
        is_earliest(facts, rules, from, owing, anchor is :met(_))
        prove every party in owing {
          own.values().has(day_for(facts, rules, from, party, anchor is :met(_)))
        }

        prove every day in own.values() {
          any party in owing { day == day_for(facts, rules, from, party, anchor is :met(_)) }
        }
      }

      prove others == start_for(facts, rules, at, none)
      Starts { own, others }
    }
  }
}

fn met_or_due(facts: Facts, deadline: Name, dues: Map<Name, Day?>) -> Map<Name, Day?> {
  claim every party: Name {
    result.get(party)
      == if dues.get(party) is some(due) {
        some(facts.records.get((deadline, party))?.met else due)
      } else {
        none
      }
  }

  Map.of(
    dues.keys(),
    party => (party, records.find(facts.records, deadline, party).met else dues[party]),
  )
}

// There's no telling which is first if one is missing.
fn earliest(days: [Day?]) -> Day? {
  claim (result is none) == (days.size == 0 or days.has(none))
  claim if result is some(first) {
    days.has(first) and every day in days { day is some(it) and first <= it }
  }

  if days.any(day => day is none) { return none }
  days.filter_map(day => day).min()
}

// ## What a right start is

// The day that a party counts a rule from, if it has one. With no party, it's the day for anyone
// who doesn't owe the earlier deadline.
pub spec fn start_for(facts: Facts, rules: [Rule], at: Int, party: Name?) -> Int? {
  opaque

  decreases (at, 0)

  if not 0 <= at < rules.size { return none }
  anchor = rules[at].from
  match anchor {
    :notice => facts.notice.date.day_number()
    :hearing => (try facts.hearing_date).day_number()
    :deadline(name) | :met(name) => {
      link = try rules[..at].find_where(it => it.name == name)
      if party is some(own) and is_listed(facts, rules[link], own) {
        return day_for(facts, rules, link, own, anchor is :met(_))
      }

      owing = facts.parties.keys().filter(it => is_listed(facts, rules[link], it))
      if owing.size == 0 {
        return schedules.counted_day(facts, rules[link], start_for(facts, rules, link, none))
      }

      earliest_among(facts, rules, link, owing, anchor is :met(_))
    }
  }
}

// A party's own day for a deadline that it owes.
pub spec fn day_for(facts: Facts, rules: [Rule], at: Int, party: Name, is_from_met: Bool) -> Int? {
  decreases (at, 1)

  rule = try rules.get(at)
  if is_from_met and facts.records.get((rule.name, party))?.met is some(day) { return day }
  schedules.due_day(facts, rule, party, start_for(facts, rules, at, party))
}

spec fn earliest_among(
  facts: Facts,
  rules: [Rule],
  at: Int,
  parties: [Name],
  is_from_met: Bool,
) -> Int? {
  decreases (at, 2 + parties.size)

  day = try day_for(facts, rules, at, try parties.last(), is_from_met)
  if parties.size == 1 { return day }
  min(day, try earliest_among(facts, rules, at, parties[..parties.size - 1], is_from_met))
}

// ## Steps of the proof

pub proof fn is_earliest(facts: Facts, rules: [Rule], at: Int, parties: [Name], is_from_met: Bool) {
  require parties.size > 0

  spec first = earliest_among(facts, rules, at, parties, is_from_met)
  claim any party in parties { day_for(facts, rules, at, party, is_from_met) == first }
  claim if first is some(day) {
    every party in parties {
      day_for(facts, rules, at, party, is_from_met) is some(it) and day <= it
    }
  }

  if parties.size > 1 {
    is_earliest(facts, rules, at, parties[..parties.size - 1], is_from_met)
  }
}

pub spec fn is_link(facts: Facts, rules: [Rule], at: Int, it: Link) -> Bool {
  opaque
  0 <= at < rules.size and it.name == rules[at].name and match it.dues {
    :common(due) => (facts.records.size == 0
        or every party: Name { not is_listed(facts, rules[at], party) })
      and due == schedules.counted_day(facts, rules[at], start_for(facts, rules, at, none))
    :by_party(dues) => facts.records.size > 0
      and dues.size > 0
      and (every party: Name { dues.has(party) == is_listed(facts, rules[at], party) })
      and every party, due in dues { due == day_for(facts, rules, at, party, false) }
  }
}

pub spec fn are_links(facts: Facts, rules: [Rule], links: [Link]) -> Bool {
  every at, it in links { is_link(facts, rules, at, it) }
}

pub spec fn are_starts(facts: Facts, rules: [Rule], at: Int, it: Starts) -> Bool {
  it.others == start_for(facts, rules, at, none)
    and every party: Name { it.of(party) == start_for(facts, rules, at, party) }
}
