// These tests run the real main on a simulated network, disk and clock.
import server/scenarios { checkpoint, send_sigterm }
import ./console { Desk, error_in, grant, key_of, recorded, sign, withdraw }

with scenarios

const desk = Desk {}

fn with_server(scenario: fn()) { console.with_server(main, scenario) }

test "consent is recorded, unless it's a grant from the future" {
  with_server(() => {
    expect desk.send("1", grant("sales")) == recorded
    expect desk.send("2", withdraw("2099-01-01T00:00:00Z")) == recorded
    expect error_in(desk.send("3", grant("sales", at: "2099-01-01T00:00:00Z"))) == "future_time"
    expect error_in(desk.send("4", `{"type":"grant"}`)) == "malformed"
  })
}

test "a datagram that its client didn't sign gets no reply" {
  with_server(() => {
    body = `{"id":"1","customer":"ann","action":` + grant("sales") + "}"
    expect desk.send_datagram(body) == ""
    expect desk.send_datagram("acme {sign(key_of("globex"), "request acme {body}")} {body}") == ""
    expect Desk { client: "stranger" }.send_body(body) == ""
    expect desk.send_body(body) == recorded
  })
}

test "the server stops cleanly" {
  with_server(() => {
    since = checkpoint()
    send_sigterm()
    expect since.exit_codes() == [0]
  })
}
