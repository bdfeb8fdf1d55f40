// The operator renames, removes or retires a purpose or a client, and restarts the real main.
import server/scenarios { send_sigterm, start, start_command, write_file }
import ./console { Desk, dial, grant, key_of, new_york, recorded, summary, withdraw, withdraw_for }
import ./main

with scenarios

const desk = Desk {}
const at = "2027-03-01T09:00:00Z"
const hour_before = "2027-03-01T08:00:00Z"

fn object(members: [Text]) -> Text { `{` + members.join(",") + "}" }

// One member of a policy file. Only calls about sales need consent.
fn client(name: Str, purposes: [Str]) -> Text {
  terms = purposes.map(purpose => {
    needs_consent = "consent\": {purpose == "sales"}"
    "\"{purpose}\":" + console.open_terms(1).replace(`consent": false`, needs_consent)
  })

  "\"{name}\":" + console.new_york_policy(object(terms))
}

// Globex keeps both purposes, whatever acme has.
fn acme_with(purposes: [Str]) -> Text {
  object([client("acme", purposes), client("globex", ["survey", "sales"])])
}

fn first_policies() -> Text { acme_with(["survey", "sales"]) }

fn with_server(scenario: fn()) { console.with_server(main.main, first_policies(), scenario) }

fn key_for(name: Str) -> Text { "CLIENT_KEYS={name}={key_of(name)}" }

fn restart(policies: Str, key_holder: Str = "acme") {
  write_file("policies.json", policies)
  start([key_for(key_holder)])
}

// Expects the server to refuse to start, and returns its error.
fn refusal_of(policies: Str, key_holder: Str = "acme") -> Text {
  send_sigterm()
  write_file("policies.json", policies)
  keys = "CLIENT_KEYS='{key_holder}={key_of(key_holder)}'"
  server = start_command("{keys} --listen 127.0.0.1:8090 --policies policies.json")
  expect server.wait_for_exit(10s) == 2
  expect server.stdout() == ""
  server.stderr()
}

test "the server won't start once a purpose that has a withdrawal is renamed" {
  with_server(() => {
    expect desk.send("1", withdraw_for("survey", at)) == recorded
    refusal = refusal_of(acme_with(["surveys", "sales"]))
    expect refusal.contains("missing purpose survey of client acme\n")
    expect not refusal.contains(desk.customer) and not refusal.contains("globex")

    restart(first_policies())
    expect summary(desk.send("2", dial(new_york, "survey"))) == "consent_withdrawn, never"
  })
}

test "the server won't start once a client that has a withdrawal is renamed" {
  with_server(() => {
    expect desk.send("1", withdraw(at)) == recorded
    renamed = client("Acme", ["survey", "sales"])
    expect refusal_of(object([renamed]), key_holder: "Acme").contains("missing client acme\n")

    restart(object([renamed, client("acme", ["survey", "sales"])]), key_holder: "Acme")
    expect desk.send("2", dial(new_york, "survey")) == ""
  })
}

test "a withdrawal of all purposes names none, and covers one that's renamed" {
  with_server(() => {
    expect desk.send("1", withdraw(at)) == recorded
    restart(acme_with(["surveys", "sales"]))
    expect summary(desk.send("2", dial(new_york, "surveys"))) == "consent_withdrawn, never"
  })
}

test "the server won't start once a purpose that has a grant is removed" {
  with_server(() => {
    expect desk.send("1", grant("sales", hour_before)) == recorded
    expect refusal_of(acme_with(["survey"])).contains("missing purpose sales of client acme\n")
  })
}
