// Tests that the whole broker agrees with a plain model, over random work in two courts. After each
// step, every team's diary has to say what the model does.
import ../clerks
import ../inputs { Cause }
import ../notices { Notice }
import ../schedules { Flag }
import ./draws { pick, some_date, some_notice }
import ./world { Work, World }

test "each team's diary agrees with the model after every step" (seed: u64) {
  var world = World.new(seed)
  for _ in 0..80 {
    world.work(pick(edit world.rng, Work.all))
    world.check()
  }
}

test "a team that comes and goes has the true last word on each hearing while it follows" (
  seed: u64,
) {
  var world = World.new(seed)
  for _ in 0..80 {
    world.work(pick(edit world.rng, [Work.hearing, :vacate, :follow, :unfollow]))
    world.check()
  }
}

test "the diaries agree once the recounts are done, whatever happens between batches" (seed: u64) {
  set_time_limit(120s)
  var world = World.new(seed)
  for _ in 0..4 { world.work(:rules) }
  for _ in 0..330 { world.work(:publish) }
  for _ in 0..3 { world.work(:follow) }
  while world.state.recounts.size() == 0 { world.work(:calendar) }
  world.work_between_batches()
  world.check()
}

test "the diaries agree once a busy hearing is vacated, whatever happens between batches" (
  seed: u64,
) {
  set_time_limit(120s)
  var world = World.new(seed)
  for _ in 0..4 { world.work(:rules) }
  for _ in 0..4 { world.work(:calendar) }
  for _ in 0..6 { world.work(:follow) }
  date = some_date(edit world.rng)
  clerks.set_hearing(edit world.state, "cv-1", "trial", none, date)
  world.model.hearings[("cv-1", "trial")] = date
  for i in 0..120 {
    notice = some_notice(edit world.rng, "cv-1", "{i}", world.model.parties("cv-1"))
    world.publish(Notice { ..notice, hearing: "trial" })
    world.let_teams_read()
  }

  world.vacate("cv-1", "trial")
  world.let_teams_read()
  expect world.state.recounts.size() == 1
  world.work_between_batches()
  world.check()
}

// Without this, the tests above could stop reaching a case and still pass.
test "the random work sends the teams every flag and every cause of a revision" {
  var flags = Set<Text>(), causes = Set<Text>()
  for seed in 0..60 {
    var world = World.new(u64(seed))
    for _ in 0..80 {
      world.work(pick(edit world.rng, Work.all))
      for reader in world.readers {
        for _, diary in reader.diaries { flags.extend(diary.values()) }
      }
    }

    for delivery in world.state.inboxes.all().values() {
      if delivery.news is :revision(_, _, cause) { causes.add(cause.name) }
    }
  }

  expect Flag.all.filter(flag => not flags.has(flag.name)) == []
  expect Cause.all.filter(cause => not causes.has(cause.name)) == []
}

test "the random work gives parties different counts for one rule, by both kinds of chain" {
  set_time_limit(120s)
  var has_deadline_chain = false, has_met_chain = false

  // About one seed in 40 reaches each.
  for seed in 0..300 {
    var world = World.new(u64(seed))
    for _ in 0..80 { world.work(pick(edit world.rng, Work.all)) }
    for schedule in world.state.schedules.all().values() {
      counted = schedule.deadlines.filter(it => it.outcome is :due(_))
      for it in counted {
        if counted.count(other => other.rule == it.rule) == 1 { continue }
        if it.rule.from is :met(_) { has_met_chain = true } else { has_deadline_chain = true }
      }
    }
  }

  expect has_deadline_chain and has_met_chain
}
