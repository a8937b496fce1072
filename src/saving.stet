// The ways to reach the store from a connection. They turn its failures into refusals.
import error
import server/marks
import server/rules
import server/store
import ./refusals { Refusal }
import ./state { database, State }

// Runs `apply` on a draft of the State, and waits until its edits are on disk. If `apply` fails,
// they're discarded.
pub fn change<T: Copy + Owned>(
  apply: pure fn(edit State) -> T fails Refusal allowing marks.Rows,
) -> T {
  database.change(rules.no_caller(), (state, _) => apply(edit state)) catch error.Error(failure) {
    Log.line("can't save a change: {failure}")
    if failure.had_no_effect() {
      fail Refusal { code: :unavailable, message: "nothing was saved" }
    }

    fail Refusal { code: :unconfirmed, message: "it may have been saved, so send it again" }
  }
}

// This only sees what's safely on disk.
pub fn read<T: Copy + Owned>(query: pure fn(State) -> T fails Refusal allowing marks.Rows) -> T {
  store.read_state(database.state(), state => query(state)) catch error.Error(failure) {
    Log.line("can't read the store: {failure}")
    fail Refusal { code: :unavailable, message: "the store can't be read" }
  }
}
