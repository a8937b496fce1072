// A scene runs the real main on a simulated network, disk and clock. The ones here are about
// starting and stopping, and src/scenes/ has a file for each other subject.
import server/scenarios { checkpoint, send_sigterm, set_disk_fault, start, wait }
import ./scenes/clients { ask, is_error, join, ok_new, receive, send, sign_in }
import ./scenes/requests { token_of }
import ./scenes/setups { district_calendar, open_cv_1, the_motion }

with scenarios

fn tokens_of(names: [Str]) -> Text { names.map(name => "{name}:{token_of(name)}").join(",") }

// Starts the broker, with a clerk signed in on the connection "clerk".
pub fn with_server(scenario: fn()) {
  clerks = "CLERK_TOKENS={tokens_of(["clerk", "deputy"])}"
  teams = "TEAM_TOKENS={tokens_of(["red", "blue", "green", "gold", "gray"])}"
  scenarios.run(main, settings: ["--listen", "127.0.0.1:8090", clerks, teams], () => {
    sign_in("clerk", "clerk")
    scenario()
  })
}

test "the broker won't start if a team's token is also a clerk's" {
  with_server(() => {
    send_sigterm()
    since = checkpoint()
    start(["TEAM_TOKENS=red:{token_of("clerk")}"])
    expect since.exit_codes() == [2]
  })
}

test "a clerk is told when a change can't be saved" {
  with_server(() => {
    set_disk_fault(:full)
    expect is_error(ask(district_calendar), "unavailable")
    set_disk_fault(:ok)
    expect ask(district_calendar) == ok_new
  })
}

test "a team that only listens stays connected, and doesn't hold up a shutdown" {
  with_server(() => {
    open_cv_1()
    _ = join("blue", "cv-1", "bolt")
    wait(20m, jumps: 10)
    sign_in("clerk", "deputy")
    _ = send("deputy", the_motion)
    expect receive("blue").size == 1

    since = checkpoint()
    send_sigterm()
    expect since.exit_codes() == [0] and checkpoint().at - since.at < 1000
  })
}
