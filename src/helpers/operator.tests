// Plays the operator, who runs the real main on a simulated network, disk and clock. The clock
// starts on Monday 2027-03-01, just after 09:00 UTC.
import server/scenarios { move_clock, send_sigterm, start, start_command, write_file }
import ../main

const arguments = ["--listen", "127.0.0.1:8090", "--policies", "policies.json"]

pub fn key_of(client: Str) -> Text { "the key that {client} signs its requests with" }

fn keys_of(clients: [Str]) -> Text { clients.map(name => "{name}={key_of(name)}").join(",") }

pub fn with_server(policies: Str, scenario: fn()) {
  keys = "CLIENT_KEYS={keys_of(["acme", "globex"])}"
  scenarios.run(
    main.main,
    settings: arguments + [keys],
    files: [("policies.json", policies)],
    scenario,
  )
}

pub fn restart_with(policies: Str, key_holders: [Str] = ["acme"]) {
  write_file("policies.json", policies)
  start(["CLIENT_KEYS={keys_of(key_holders)}"])
}

// Stops the server, expects it to refuse to start with these policies, and returns its error.
pub fn refusal_of(policies: Str, key_holder: Str = "acme") -> Text {
  send_sigterm()
  write_file("policies.json", policies)
  server = start_command("CLIENT_KEYS='{keys_of([key_holder])}' {arguments.join(" ")}")
  expect server.wait_for_exit(10s) == 2
  expect server.stdout() == ""
  server.stderr()
}

// The simulated clock moves by whole milliseconds, so it ends up less than one past that moment.
pub fn set_clock(to: Moment) {
  move_clock((to - Clock.now()).micros().ceil_div(1_000) * 1ms)
}
