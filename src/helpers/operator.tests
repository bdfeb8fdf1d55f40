// Plays the operator, who runs the real main on a simulated network, disk and clock. The clock
// starts on Monday 2027-03-01, just after 09:00 UTC.
import server/scenarios

pub fn key_of(client: Str) -> Text { "the key that {client} signs its requests with" }

pub fn with_server(main: concurrent fn() -> u8, policy_json: Str, scenario: fn()) {
  keys = "CLIENT_KEYS=acme={key_of("acme")},globex={key_of("globex")}"
  scenarios.run(
    main,
    settings: ["--listen", "127.0.0.1:8090", "--policies", "policies.json", keys],
    files: [("policies.json", policy_json)],
    scenario,
  )
}
