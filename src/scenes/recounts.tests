// Changes that reach more notices than one batch of a recount can.
import server/scenarios { close, set_disk_fault, wait }
import ../main { with_server }
import ./clients { ask, listen, ok, ok_replaced, restart, send, sign_in }
import ./requests {
  extend, extend_for_all, follow, list_flagged, publish, set_calendar, set_hearing, vacate,
}
import ./setups { open_cv_1 }

with scenarios

// This is three batches' worth.
const motions = 210

fn publish_many_motions() {
  open_cv_1()
  for i in 0..motions {
    _ = ask(publish("cv-1", "{i}", "motion", "2027-01-08", by: "acme", hearing: "dismissal"))
  }
}

fn follow_and_leave(team: Str, party: Str) {
  sign_in("team", team)
  expect send(team, follow("cv-1", party)) == ok
  close(team)
}

fn come_back(team: Str, after: Int) -> List<Text> {
  sign_in("team", team)
  listen(team, after)
}

const close_for_snow = set_calendar("district", ["2027-01-22", "2027-01-18", "2027-02-15"])

fn expect_each_to_be_snowed_out() {
  revisions = come_back("blue", after: motions)
  expect revisions.size == motions
  expect revisions.all(it => it.ends_with("response 2027-01-22 -> 2027-01-25"))
}

test "a long recount is finished in the background, even if the power fails partway" {
  with_server(() => {
    publish_many_motions()
    follow_and_leave("blue", "bolt")
    set_disk_fault(:slow(1s))
    expect ask(close_for_snow) == ok_replaced
    restart(after: :power_loss)
    wait(1s)
    expect_each_to_be_snowed_out()
  })
}

test "a recount that meets a full disk carries on once there's room" {
  with_server(() => {
    publish_many_motions()
    follow_and_leave("blue", "bolt")
    set_disk_fault(:slow(1s))
    expect ask(close_for_snow) == ok_replaced
    set_disk_fault(:full)
    wait(12s)
    expect ask(list_flagged).ends_with(`"is_recounting":true}`)

    set_disk_fault(:ok)
    wait(12s)
    expect ask(list_flagged).ends_with(`"is_recounting":false}`)
    expect_each_to_be_snowed_out()
  })
}

test "every notice of a vacated hearing is flagged, even if the power fails partway" {
  with_server(() => {
    publish_many_motions()
    follow_and_leave("blue", "bolt")
    expect ask(set_hearing("cv-1", "dismissal", "2027-02-18")) == ok
    wait(1s)
    follow_and_leave("red", "acme")

    set_disk_fault(:slow(1s))
    expect ask(vacate("cv-1", "dismissal", "2027-02-18")) == ok
    restart(after: :power_loss)
    wait(1s)

    // Red was first sent the hearing and the motions, and then that the hearing is vacated.
    revisions = come_back("red", after: motions + 2)
    flags = "exhibits 2027-02-12 -> no_hearing_date, confer 2027-02-10 -> depends_on_flagged"
    expect revisions.size == motions and revisions.all(it => it.ends_with(flags))
  })
}

// Notices are recounted in the order of their ids, so 99 is the last.
test "an extension that overtakes a long recount is sent after that recount's revision" {
  extension = each(
    extend("cv-1", "99", "response", "bolt", "2027-02-26", "Order, ECF 23"),
    extend_for_all("cv-1", "99", "response", "2027-02-26", "Order, ECF 23"),
  )
  with_server(() => {
    publish_many_motions()
    follow_and_leave("blue", "bolt")
    set_disk_fault(:slow(1s))
    expect ask("{close_for_snow}\n{extension}").starts_with(ok_replaced)
    set_disk_fault(:ok)
    wait(10s)

    about_it = come_back("blue", after: motions).filter(it => it.contains("revised 99,"))
    expect about_it.map(it => Text(it.cut(' ').1 else "")) == [
      "calendar revised 99, active: response 2027-01-22 -> 2027-01-25",
      "extension revised 99, active: response 2027-01-25 -> 2027-02-26",
    ]
  })
}
