// Recounts the notices that depend on something a clerk changed. A new calendar can affect a whole
// court, so that's done in batches, and the place to resume from is saved with each one.
import tasks
import ./deliveries
import ./docket
import ./inputs { Input, InputKey }
import ./saving
import ./state { database, Recount, State }

// A batch ends at whichever limit it reaches first. `docket.recount` measures the work.
const max_batch_notices = 100
const max_batch_work = 20_000

const retry_delay = 5s

// Call this in the change that edits the input. It does the first batch, which is usually all.
pub fn begin(edit state: State, input: Input) {
  claim deliveries.revises(old state, state, input.cause())

  state.recounts.put(input.key(), Recount { input, done_through: none })
  run_batch(edit state, input.key())
}

pub fn run_batch(edit state: State, key: InputKey) {
  claim if (old state).recounts.row(key) is some(pending) {
    deliveries.revises(old state, state, pending.input.cause())
  } else {
    identical(state, old state)
  }

  // A clerk's change may have finished it in the meantime.
  var recount = state.recounts.get(key) else return
  var affected = state.docket.all_with_key(it => it.input, key)
  if recount.done_through is some(last) { affected = affected.after(last) }

  var work = 0
  for done, (case, id) in affected.limit(max_batch_notices + 1).keys() {
    invariant deliveries.revises(old state, state, recount.input.cause())

    if done == max_batch_notices or work >= max_batch_work {
      return state.recounts.put(key, recount)
    }

    spec earlier = state
    work += docket.recount(edit state, case, id, recount.input.cause())
    proof deliveries.revisions_add_up(old state, earlier, state, recount.input.cause())
    recount.done_through = (case, id)
  }

  state.recounts.remove(key)
}

// Finishes the recounts that need more batches, including any that a crash interrupted. They take
// turns, so that a hearing doesn't wait for a whole court.
pub fn run_in_background() {
  while not tasks.is_canceled() {
    tasks.isolated(() => run_round()) catch failure {
      if tasks.is_canceled() { return }
      Log.line("a recount failed, and will be tried again: {failure}")
      _ = tasks.sleep(retry_delay)
    }
  }
}

fn run_round() {
  news = database.watch(state => state.recounts.size() > 0)
  if not news.key.wait_until(() => news.is_due()) { return }

  for key in database.state().recounts.all().keys() {
    saving.change(state => run_batch(edit state, key))
  }
}
