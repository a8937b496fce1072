// Recounts the notices that depend on something a clerk changed. A new calendar can affect a whole
// court, so that's done in batches, and the place to resume from is saved with each one.
import tasks
import ./deliveries
import ./freshness { depends_on, is_after, is_in_order }
import ./inputs { Input, InputKey }
import ./saving
import ./state { database, NoticeKey, Recount, State }
import ./versions
import ./workloads { Work }

// A batch ends at whichever limit it reaches first.
const max_batch_notices = 100
const max_batch_work: Work = 20_000

const retry_delay = 5s

// Call this in the change that edits the input. It does the first batch, which is usually all.
pub fn begin(edit state: State, input: Input) {
  claim deliveries.revises(old state, state, input.cause())
  claim if freshness.is_in_order_but_for(old state, input) { is_in_order(state) }

  state.recounts.put(input.key(), Recount { input, done_through: none })
  run_batch(edit state, input.key())
}

pub fn run_batch(edit state: State, key: InputKey) {
  claim if (old state).recounts.row(key) is some(pending) {
    deliveries.revises(old state, state, pending.input.cause())
  } else {
    identical(state, old state)
  }

  claim if is_in_order(old state) and resumes_in_place(old state, key) { is_in_order(state) }

  // A clerk's change may have finished it in the meantime.
  var recount = state.recounts.get(key) else return

  batch = next_batch(state, key, recount.done_through)
  var work = 0
  for done, (case, id) in batch {
    invariant recount.done_through
      == if done == 0 { (old state).recounts.row(key)?.done_through } else { some(batch[done - 1]) }
    invariant done <= max_batch_notices
    invariant every other: NoticeKey {
      state.docket.row(other)?.inputs == (old state).docket.row(other)?.inputs
    }

    invariant if is_in_order(old state) { is_in_order(state) }
    invariant if is_in_order(old state) {
      every i in 0..done {
        state.docket.row(batch[i]) is some(entry) and freshness.is_fresh(state, batch[i], entry)
      }
    }

    invariant deliveries.revises(old state, state, recount.input.cause())

    if done == max_batch_notices or work >= max_batch_work {
      return state.recounts.put(key, recount)
    }

    work += versions.recount(edit state, case, id, recount.input.cause())
    recount.done_through = (case, id)
  }

  state.recounts.remove(key)
}

// This has one notice more than a batch can take, if there are that many.
fn next_batch(state: State, input: InputKey, last: NoticeKey?) -> List<NoticeKey> {
  claim every key in result { depends_on(state, key, input) }
  claim every i in 0..result.size {
    every j in 0..i { result[j] < result[i] }
  }

  claim if last is none { skips_none(state, input, last, result) }

  var affected = state.docket.all_with_key(it => it.input, input)
  if last is some(done) { affected = affected.after(done) }
  affected.limit(max_batch_notices + 1).keys()
}

spec fn skips_none(state: State, input: InputKey, last: NoticeKey?, batch: [NoticeKey]) -> Bool {
  every key: NoticeKey {
    if depends_on(state, key, input) and is_after(key, last) {
      batch.has(key) or (batch.size > max_batch_notices and batch[max_batch_notices] < key)
    }
  }
}

// A recount's later batches start just after its earlier ones. This is assumed, and only tested,
// since the store's claims don't say what `after` does to a walk through an index.
pub spec fn resumes_in_place(state: State, input: InputKey) -> Bool {
  last = state.recounts.row(input)?.done_through else return true
  if next_batch(state, input, last) returns batch { skips_none(state, input, last, batch) }
}

// Finishes the recounts that need more batches, including any that a crash interrupted. They take
// turns, so that a hearing doesn't wait for a whole court, or for a recount that keeps failing.
pub fn run_in_background() {
  while not tasks.is_canceled() {
    is_stuck = tasks.isolated(() => run_round()) catch failure {
      if tasks.is_canceled() { return }
      Log.line("can't look for recounts, and will try again: {failure}")
      true
    }

    if is_stuck { _ = tasks.sleep(retry_delay) }
  }
}

// Waits for recounts, and runs a batch of each. Returns true if there were some, and all failed.
fn run_round() -> Bool {
  news = database.watch(state => state.recounts.size() > 0)
  if not news.key.wait_until(() => news.is_due()) { return false }

  pending = database.state().recounts.all().keys()
  var failures = 0
  for key in pending {
    tasks.isolated(() => saving.change(state => run_batch(edit state, key))) catch failure {
      if tasks.is_canceled() { return false }
      Log.line("a recount failed, and will be tried again: {failure}")
      failures += 1
    }
  }

  failures > 0 and failures == pending.size
}
