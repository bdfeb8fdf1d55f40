// These tests run the real main on a simulated network, disk and clock. The clock starts on Monday
// 2027-03-01, just after 09:00 UTC.
import server/scenarios { checkpoint, send_sigterm, udp_connect_to, write_bytes }

with scenarios

fn with_server(scenario: fn()) {
  scenarios.run(main, settings: ["--listen", "127.0.0.1:8090"], scenario)
}

fn send(action: Str) -> Text {
  udp_connect_to("console", 8090)
  body = `{"id":"1","customer":"ann","action":` + action + "}"
  write_bytes("console", body, 10s).bytes().utf8_lossy()
}

test "consent is recorded, unless it's a grant from the future" {
  with_server(() => {
    expect send(`{"type":"grant","purpose":"sales","at":"2027-02-01T00:00:00Z"}`)
      == `{"result":"recorded"}`
    expect send(`{"type":"withdraw","at":"2099-01-01T00:00:00Z"}`) == `{"result":"recorded"}`
    expect send(`{"type":"grant","purpose":"sales","at":"2099-01-01T00:00:00Z"}`)
      .contains("future_time")
    expect send(`{"type":"grant"}`).contains("malformed")
  })
}

test "the server stops cleanly" {
  with_server(() => {
    since = checkpoint()
    send_sigterm()
    expect since.exit_codes() == [0]
  })
}
