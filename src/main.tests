// These tests run the real main on a simulated network, disk and clock.
import server/scenarios { set_disk_fault, write_bytes }
import ./samples

with scenarios

const ok = `{"type":"ok"}`
const set_calendar = `{"op":"calendar","court":"district","calendar":` + samples.calendar_json + "}"

fn with_server(scenario: fn()) {
  scenarios.run(main, settings: ["--listen", "127.0.0.1:8090"], scenario)
}

// Sends a line on the named connection, which stays open, and returns what comes back.
fn send(connection: Str, request: Str) -> Text {
  write_bytes(connection, "{request}\n", 10s).bytes().utf8_lossy().trim_end()
}

fn is_error(reply: Str, code: Str) -> Bool {
  reply.starts_with(`{"type":"error","code":"` + code + `"`)
}

test "a malformed request is refused with its reason, and the connection stays open" {
  with_server(() => {
    reply = send("clerk", set_calendar.replace("weekend", "weekends"))
    expect is_error(reply, "bad_request") and reply.contains("weekends")
    expect send("clerk", set_calendar) == ok
  })
}

test "a line that's too long ends the connection" {
  with_server(() => {
    reply = write_bytes("clerk", "x".repeat(200_000), 10s)
    expect is_error(reply.bytes().utf8_lossy(), "bad_request") and reply.is_closed()
  })
}

test "a clerk is told when a change can't be saved" {
  with_server(() => {
    set_disk_fault(:full)
    expect is_error(send("clerk", set_calendar), "unavailable")
    set_disk_fault(:ok)
    expect send("clerk", set_calendar) == ok
  })
}
