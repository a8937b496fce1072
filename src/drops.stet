// A clerk replaces a kind's rules, or a court's calendar, whole. So that an old copy or a slip
// loses nothing, the request has to list in `drop` whatever it means to leave out.
import ./refusals { Refusal }

// Returns what's saved, and is neither kept nor dropped. `drop` may list what isn't saved, so that
// a request can be repeated.
pub fn missing<T: Equal + Copy + Shown>(saved: [T], kept: [T], drop: [T]) -> List<T> {
  if drop.first_where(it => kept.has(it)) is some(both) {
    fail Refusal { code: :bad_request, message: "{both} can't be both kept and dropped" }
  }

  saved.filter(it => not kept.has(it) and not drop.has(it))
}
