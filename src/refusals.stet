// Why a request wasn't carried out.
pub type Code =
  | bad_request   // It's malformed, or a value is out of range.
  | unauthorized  // The token is wrong.
  | not_found     // There's no such case, party, notice, hearing or deadline.
  | conflict      // It contradicts what was supplied before.
  | over_quota    // It would pass a limit on a case, a notice or a team.
  | unavailable   // Nothing was changed, and it may work later.
  | unconfirmed   // The store failed, and the change may have been saved. It's safe to repeat.

pub data Refusal { code: Code, message: Text }
