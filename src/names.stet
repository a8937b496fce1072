// The names that clerks give things.

// What a clerk calls a court, a case, a party, a notice, a hearing or a rule. Two names are the
// same only if they're spelled exactly alike. src/checks.stet asks more of one that's new.
pub type Name = Text
  where is_name(it), "must be 1 to 100 bytes, with no control character or space at either end"

fn is_name(text: Str) -> Bool {
  1 <= text.size <= 100 and text.trim() == text and text.bytes.all(c => c >= ' ' and c != 127)
}
