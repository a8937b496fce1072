// Opening a case, and changing its parties.
import server/scenarios
import ../main { with_server }
import ./clients { ask, is_error, ok, receive, restart }
import ./requests { set_case }
import ./setups { brief_the_motion, open_cv_1 }

with scenarios

test "a case is still there after a power failure" {
  with_server(() => {
    open_cv_1()
    restart(after: :power_loss)
    reply = ask(set_case("cv-1", "appeals", ["acme"], ["bolt"], third_parties: ["cole"]))
    expect is_error(reply, "conflict")
  })
}

test "a party that turns out to be on the filer's side is let off its response" {
  with_server(() => {
    brief_the_motion()
    expect ask(set_case("cv-1", "district", ["acme", "bolt"], [], third_parties: ["cole"])) == ok
    expect receive("blue") == ["3. parties revised 12, active: response 2027-01-22 -> none"]
    expect receive("red").is_empty()
  })
}
