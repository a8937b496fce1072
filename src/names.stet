// The names that clerks give things.
import unicode
import ./refusals { Refusal }

// What a clerk calls a court, a case, a party, a notice, a hearing or a rule. Two names are the
// same only if they're spelled exactly alike.
pub type Name = Text
  where is_name(it), "must be 1 to 100 bytes, with no control character or space at either end"

fn is_name(text: Str) -> Bool {
  1 <= text.size <= 100 and text.trim() == text and text.bytes.all(c => c >= ' ' and c != 127)
}

// A Name only rules out ASCII's spaces and controls, and can't be narrowed, since it's saved. So
// call this before a name is first used to look something up.
pub fn check_new(name: Name) {
  if unicode.trim(name) != name or name.has_controls() {
    fail Refusal {
      code: :bad_request,
      message: "a name can't have a control character, or a space at either end",
    }
  }
}
