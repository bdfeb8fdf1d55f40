// The operator renames, removes or retires a purpose or a client, and restarts the real main.
import random
import server/scenarios
import ./helpers/desks { Desk, desk }
import ./helpers/messages {
  dial, error_in, grant, new_york, recorded, still_granted, summary, withdraw, withdraw_for, zones,
}
import ./helpers/operator { refusal_of, restart_with, with_server }
import ./helpers/policy_files { Limit, Policy, Terms, for_both_clients, policy_file }

with scenarios

const at = "2027-03-01T09:00:00Z"
const hour_before = "2027-03-01T08:00:00Z"

// One member of a policy file. Only calls about sales need consent.
fn client(name: Str, purposes: [Str]) -> (Text, Policy) {
  terms = Map.of(purposes, purpose => (Text(purpose), Terms { needs_consent: purpose == "sales" }))
  (name, Policy { purposes: terms })
}

// Globex keeps both purposes, whatever acme has.
fn acme_with(purposes: [Str]) -> Text {
  policy_file([client("acme", purposes), client("globex", ["survey", "sales"])])
}

fn first_policies() -> Text { acme_with(["survey", "sales"]) }

test "the server won't start once a purpose that has a withdrawal is renamed" {
  with_server(first_policies(), () => {
    expect desk.send("1", withdraw_for("survey", at)) == recorded
    refusal = refusal_of(acme_with(["surveys", "sales"]))
    expect refusal.contains("missing purpose survey of client acme\n")
    expect not refusal.contains(desk.customer) and not refusal.contains("globex")

    restart_with(first_policies())
    expect summary(desk.send("2", dial(new_york, "survey"))) == "consent_withdrawn, never"
  })
}

test "the server won't start once a client that has a withdrawal is renamed" {
  with_server(first_policies(), () => {
    expect desk.send("1", withdraw(at)) == recorded
    renamed = client("Acme", ["survey", "sales"])
    expect refusal_of(policy_file([renamed]), key_holder: "Acme").contains("missing client acme\n")

    restart_with(policy_file([renamed, client("acme", ["survey", "sales"])]), key_holders: ["Acme"])
    expect desk.send("2", dial(new_york, "survey")) == ""
  })
}

test "a withdrawal of all purposes names none, and covers one that's renamed" {
  with_server(first_policies(), () => {
    expect desk.send("1", withdraw(at)) == recorded
    restart_with(acme_with(["surveys", "sales"]))
    expect summary(desk.send("2", dial(new_york, "surveys"))) == "consent_withdrawn, never"
  })
}

test "the server won't start once a purpose that has a grant is removed" {
  with_server(first_policies(), () => {
    expect desk.send("1", grant("sales", hour_before)) == recorded
    expect refusal_of(acme_with(["survey"])).contains("missing purpose sales of client acme\n")
  })
}

test "a retired purpose permits no call, and still takes withdrawals" {
  with_server(first_policies(), () => {
    expect desk.send("1", grant("sales", hour_before)) == recorded
    restart_with(for_both_clients([("sales", Terms { hours: [] })]))
    expect summary(desk.send("2", dial(new_york, "sales"))) == "outside_hours, never"
    expect desk.send("3", withdraw_for("sales", at)) == recorded
    expect error_in(desk.send("4", withdraw_for("sale", at))) == "unknown_purpose"

    restart_with(first_policies())
    expect summary(desk.send("5", dial(new_york, "sales"))) == "consent_withdrawn, never"
  })
}

test "a grant for a retired purpose still outranks an older withdrawal, and the agent is told" {
  with_server(first_policies(), () => {
    expect desk.send("1", grant("sales", hour_before)) == recorded
    retired = Terms { needs_consent: true, hours: [] }
    restart_with(for_both_clients([("survey", Terms {}), ("sales", retired)]))
    expect desk.send("2", withdraw("2027-03-01T07:00:00Z")) == still_granted
    expect summary(desk.look("survey")) == "consent_withdrawn, never"
    expect desk.send("3", withdraw(at)) == recorded
  })
}

test "a dial whose purpose is removed isn't permitted again, but can still be given back" {
  survey = Terms { attempt_limits: [Limit { attempts: 2, minutes: 120 }] }
  with_survey = for_both_clients([("survey", survey)])
  with_server(with_survey, () => {
    _ = desk.allowed_dial("a", "survey")
    restart_with(acme_with(["sales"]))
    expect error_in(desk.send("a", dial(new_york, "survey"))) == "unknown_purpose"
    desk.report_outcome("a", "not_dialed")

    restart_with(with_survey)
    for id in ["b", "c"] { _ = desk.allowed_dial(id, "survey") }
    expect summary(desk.send("d", dial(new_york, "survey"))) == "attempt_limit, 03-01T11:00"
  })
}

const client_names = ["acme", "Acme", "globex"]
const purpose_names = ["survey", "surveys", "sales"]

// A grant or a withdrawal. One with no purpose withdraws them all.
data Said { by: Desk, purpose: Text?, action: Text }

fn draw_said(edit rng: random.Rng) -> Said {
  by = Desk { client: client_names[rng.below(3)], customer: "customer-{rng.below(2)}" }
  purpose = purpose_names[rng.below(3)]
  match rng.below(3) {
    0 => Said { by, purpose, action: grant(purpose, hour_before) }
    1 => Said { by, purpose, action: withdraw_for(purpose, at) }
    else => Said { by, purpose: none, action: withdraw(at) }
  }
}

fn verdicts_on(history: [Said]) -> List<Text> {
  history.map(said => summary(said.by.look(said.purpose else "support")))
}

test "under any new policy, what customers said still holds or the server won't start" (seed: u64) {
  with_server(first_policies(), () => {
    var rng = random.new(seed)
    whole = policy_file(client_names.map(name => client(name, purpose_names + ["support"])))
    restart_with(whole, client_names)
    history = List.filled_by(rng.below(6), _ => draw_said(edit rng))
    for id, said in history { expect said.by.send("{id}", said.action) == recorded }
    verdicts = verdicts_on(history)

    // No other kind of record keeps a name in the policy.
    for name in client_names {
      bystander = Desk { client: name }
      expect bystander.send("zones", zones(["UTC"], at)) == recorded
      expect summary(bystander.send("dial", dial(new_york, "survey"))) == "allowed"
    }

    var kept = Map<Text, List<Str>>()
    kept["newcomer"] = purpose_names.map(it => it)
    for name in client_names.filter(_ => rng.below(4) > 0) {
      kept[name] = purpose_names.filter(_ => rng.below(3) > 0) + ["support"]
    }

    var missing = Set<Text>()
    for said in history {
      name = said.by.client
      if not kept.has(name) { missing.add("missing client {name}") }
      if said.purpose is some(purpose) and kept.get(name)?.has(purpose) != true {
        missing.add("missing purpose {purpose} of client {name}")
      }
    }

    changed = policy_file(kept.map((name, purposes) => client(name, purposes)))
    if missing.is_empty() {
      restart_with(changed, client_names.filter(name => kept.has(name)) + ["newcomer"])
    } else {
      refusal = refusal_of(changed, key_holder: "newcomer")
      named = refusal.lines().filter(line => line.starts_with("missing "))
      expect named.sorted().join("\n") == missing.keys().sorted().join("\n")
      expect not refusal.contains("customer-")
      restart_with(whole, client_names)
    }

    expect verdicts_on(history) == verdicts
  })
}
