// The counting rules that a clerk supplies for one kind of notice in one court.
import json { Json }
import ./counting { Period }
import ./drops
import ./names { Name }
import ./refusals { Refusal }

const max_rules = 32

pub type Citation = Text where 1 <= it.size <= 1_000

// Which parties have to meet a deadline. The first two depend on the notice.
pub type OwedBy = filer | opponents | plaintiffs | defendants | third_parties | everyone

// What a period runs from: the notice's date, its hearing's date or another rule's deadline. With
// `met`, it's the day that deadline was met, and until then its due date.
pub type Anchor = notice | hearing | deadline(Name) | met(Name)

pub data Rule is Json { name: Name, cite: Citation, owed_by: OwedBy, from: Anchor, period: Period }

// An empty set says that the kind starts no deadlines, which isn't the same as having no set.
// Chains can only lead to earlier rules, so they have no loose ends and no cycles.
pub type RuleSet = List<Rule>
  where it.size <= max_rules, "a kind can have 32 rules at most",
    has_unique_names(it), "two rules have the same name",
    has_ordered_chains(it), "a rule can only count from a deadline that's listed before it"

// Records are kept by a rule's name, so even renaming a rule has to be asked for in `drop`.
pub fn check_replacement(saved: [Rule], rules: [Rule], drop: [Name]) {
  claim if succeeds {
    every it in saved { drop.has(it.name) or rules.any(rule => rule.name == it.name) }
  }

  (saved_names, kept) = (saved.map(rule => rule.name), rules.map(rule => rule.name))
  for name in kept {
    if not saved_names.has(name) { names.check_new(name) }
  }

  missing = drops.missing(saved_names, kept, drop)
  if not missing.is_empty() {
    fail Refusal {
      code: :conflict,
      message: "this leaves out {missing.join(", ")}. Keep each, or list it in `drop`, "
        + "and its extensions and `met` days would stop applying",
    }
  }
}

fn has_unique_names(rules: [Rule]) -> Bool {
  every i in 0..rules.size {
    every j in 0..i { rules[j].name != rules[i].name }
  }
}

fn has_ordered_chains(rules: [Rule]) -> Bool {
  every i in 0..rules.size {
    match rules[i].from {
      :deadline(name) | :met(name) => rules[..i].any(earlier => earlier.name == name)
      :notice | :hearing => true
    }
  }
}
