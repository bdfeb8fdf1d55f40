// Helpers for scenario tests, which play the clients' consoles. The simulated clock starts on
// Monday 2027-03-01, just after 09:00 UTC.
import codec
import json
import sha256
import server/scenarios { udp_connect_to, write_bytes }

pub fn key_of(client: Str) -> Text { "the key that {client} signs its requests with" }

const support = """
  \{
    "needs_consent": true,
    "may_call_after_requested_time": false,
    "rest_minutes": 180,
    "attempt_limits": [\{"attempts": 1, "minutes": 120}, \{"attempts": 3, "minutes": 1440}],
    "hours": [\{"days": ["mon", "tue", "wed", "thu", "fri"], "from": "09:00", "until": "20:00"}]
  }
  """

const fraud = """
  \{
    "needs_consent": false,
    "may_call_after_requested_time": true,
    "attempt_limits": [\{"attempts": 2, "minutes": 60}],
    "hours": [\{"days": ["mon", "tue"], "from": "00:00", "until": "24:00"}]
  }
  """

const zones_by_prefix = """
  \{"+44": ["Europe/London"], "+1": ["US/Eastern", "US/Pacific"], "+1212": ["US/Eastern"]}
  """

pub const london = "+442079460000"
pub const new_york = "+12125550100"
pub const either_coast = "+15555550100"
pub const nowhere = "+999555010"

fn policy(support_terms: Str, fraud_terms: Str) -> Text {
  purposes = `{"support":` + support_terms + `,"fraud":` + fraud_terms + "}"
  `{"zones_by_prefix":` + zones_by_prefix + `,"purposes":` + purposes + "}"
}

const calls_back = `"may_call_back_during_rest": true,`

// Globex allows only one call about fraud in an hour, so that a test can tell whose policy is used.
// It has a rest for both purposes, and may call back during either.
pub fn policies() -> Text {
  stricter = fraud.replace(`"attempts": 2`, `"attempts": 1`)
  globex = policy(
    with_fields(support, calls_back),
    with_fields(stricter, `"rest_minutes": 360,` + calls_back),
  )

  `{"acme":` + policy(support, fraud) + `,"globex":` + globex + "}"
}

// Calls need no consent, and may be made at any hour.
pub fn open_terms(attempts: Int, minutes: Int = 120) -> Text {
  days = `["mon", "tue", "wed", "thu", "fri", "sat", "sun"]`
  """
    \{
      "needs_consent": false,
      "may_call_after_requested_time": true,
      "attempt_limits": [\{"attempts": {attempts}, "minutes": {minutes}}],
      "hours": [\{"days": {days}, "from": "00:00", "until": "24:00"}]
    }
    """
}

pub fn open_policies() -> Text {
  open_policies_for(`{"support":` + open_terms(1) + `,"billing":` + open_terms(2) + "}")
}

// As above, but calls about support may not come after a requested time, or for a day after the
// customer is reached. Five calls about fraud are allowed in an hour.
pub fn outcome_policies() -> Text {
  punctual = open_terms(1).replace(`_time": true`, `_time": false, "rest_minutes": 1440`)
  open_policies_for(`{"support":` + punctual + `,"fraud":` + open_terms(5, minutes: 60) + "}")
}

// Calls about support and surveys have a day's rest, and only those about support may call back
// during it. `survey_fields` are added to the terms for surveys.
pub fn rest_policies(survey_fields: Str = "") -> Text {
  rest = `"rest_minutes": 1440,`
  open_policies_for(
    `{"support":`
      + with_fields(open_terms(1), rest + calls_back)
      + `,"survey":`
      + with_fields(open_terms(1), rest + survey_fields)
      + "}"
  )
}

// Each of the fields ends with a comma.
fn with_fields(terms: Str, fields: Str) -> Text { `{` + fields + terms.trim_prefix(`{`) }

pub fn new_york_policy(purposes: Str) -> Text {
  `{"zones_by_prefix":{"+1":["America/New_York"]},"purposes":` + purposes + "}"
}

pub fn open_policies_for(purposes: Str) -> Text {
  open = new_york_policy(purposes)
  `{"acme":` + open + `,"globex":` + open + "}"
}

pub fn with_server(main: concurrent fn() -> u8, policy_json: Str, scenario: fn()) {
  keys = "CLIENT_KEYS=acme={key_of("acme")},globex={key_of("globex")}"
  scenarios.run(
    main,
    settings: ["--listen", "127.0.0.1:8090", "--policies", "policies.json", keys],
    files: [("policies.json", policy_json)],
    scenario,
  )
}

pub data Desk { name: Text = "desk", client: Text = "acme", customer: Text = "ann" }

pub fn sign(key: Str, message: Str) -> Text { codec.hex(sha256.hmac(key, message).to_send()) }

// Returns the datagram that comes back, which is empty if there's none.
pub fn Desk.send_datagram(self, datagram: Str) -> Text {
  udp_connect_to(@name, 8090)
  write_bytes(@name, datagram, 6s).bytes().utf8_lossy()
}

// Returns the body of the reply, which is empty if there's none.
pub fn Desk.send_body(self, body: Str) -> Text {
  signature = sign(key_of(@client), "request {@client} {body}")
  datagram = @send_datagram("{@client} {signature} {body}")
  (reply_signature, rest) = datagram.cut(' ')
  reply = rest else return ""
  expect reply_signature == sign(key_of(@client), "reply {signature} {reply}")
  reply
}

pub fn Desk.send(self, id: Str, action: Str) -> Text {
  @send_body("\{\"id\":{json.quote(id)},\"customer\":{json.quote(@customer)},\"action\":{action}}")
}

pub const recorded = `{"result":"recorded"}`
pub const still_granted = `{"result":"recorded","still_granted":true}`

pub fn grant(purpose: Str, at: Str = "2027-02-01T00:00:00Z") -> Text {
  json.object().put("type", "grant").put("purpose", purpose).put("at", at).finish()
}

pub fn withdraw(at: Str) -> Text { json.object().put("type", "withdraw").put("at", at).finish() }

pub fn withdraw_for(purpose: Str, at: Str) -> Text {
  json.object().put("type", "withdraw").put("purpose", purpose).put("at", at).finish()
}

pub fn attempt(number: Str, at: Str) -> Text {
  json.object().put("type", "attempt").put("number", number).put("at", at).finish()
}

pub fn zones(names: [Text], at: Str, confirmed: Bool = false) -> Text {
  report = json.object().put("type", "zones").put("zones", names)
  report.put("confirmed", confirmed).put("at", at).finish()
}

// `from` and `until` are days and minutes of 2027, as in a summary.
pub fn callback(from: Str, until: Str, at: Str = "2027-02-01T00:00:00Z") -> Text {
  request = json.object().put("type", "callback").put("at", at)
  request.put("from", "2027-{from}:00Z").put("until", "2027-{until}:00Z").finish()
}

pub fn cancel_callback(at: Str) -> Text {
  json.object().put("type", "cancel_callback").put("at", at).finish()
}

pub fn outcome(call_id: Str, word: Str) -> Text {
  json.object().put("type", "outcome").put("call", call_id).put("outcome", word).finish()
}

pub fn confirm_number(number: Str, at: Str) -> Text {
  json.object().put("type", "confirm_number").put("number", number).put("at", at).finish()
}

pub fn error_in(reply: Str) -> Text { json.parse(reply).at("error").text() }

pub fn next_in(reply: Str) -> Moment { json.parse(reply).at("next").decode<Moment>() }

fn call(type: Str, number: Str, purpose: Str) -> Text {
  json.object().put("type", type).put("number", number).put("purpose", purpose).finish()
}

pub fn dial(number: Str, purpose: Str = "support") -> Text { call("dial", number, purpose) }

pub fn check(number: Str, purpose: Str = "support") -> Text { call("check", number, purpose) }

// Shortens a reply to its result, its reasons and, if it's blocked, its next day and minute.
pub fn summary(reply: Str) -> Text {
  if reply == still_granted { return "still_granted" }
  answer = json.parse(reply)
  result = answer.at("result").text()
  if result != "blocked" { return result }
  reasons = answer.at("reasons").decode<List<Text>>().join(" ")
  next = answer.at("next").opt_text() else return "{reasons}, never"
  "{reasons}, {next[5..16]}"
}
