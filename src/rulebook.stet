// The counting rules that a clerk supplies for one kind of notice in one court.
import json { Json }
import ./counting { Period }
import ./names { Name }

const max_rules = 32  // The message below repeats this, since a `where` can't fill one in.

pub type Citation = Text where 1 <= it.size <= 1_000

// Which parties have to meet a deadline. The first two depend on the notice.
pub type OwedBy = filer | opponents | plaintiffs | defendants | third_parties | everyone

// What a period runs from: the notice's date, its hearing's date or another rule's deadline. With
// `met`, it's the day that deadline was met, and until then its due date.
pub type Anchor = notice | hearing | deadline(Name) | met(Name)

pub data Rule is Json { name: Name, cite: Citation, owed_by: OwedBy, from: Anchor, period: Period }

// An empty set says that the kind starts no deadlines, which isn't the same as having no set.
// Chains can only lead to earlier rules, so they have no loose ends and no cycles.
pub type RuleSet = List<Rule>
  where it.size <= max_rules, "a kind can have 32 rules at most",
    has_unique_names(it), "two rules have the same name",
    has_ordered_chains(it), "a rule can only count from a deadline that's listed before it"

fn has_unique_names(rules: [Rule]) -> Bool {
  every i in 0..rules.size {
    every j in 0..i { rules[j].name != rules[i].name }
  }
}

fn has_ordered_chains(rules: [Rule]) -> Bool {
  every i in 0..rules.size {
    match rules[i].from {
      :deadline(name) | :met(name) => rules[..i].any(earlier => earlier.name == name)
      :notice | :hearing => true
    }
  }
}
