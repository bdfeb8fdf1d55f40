// The policies that the tests give to the server.

const support = """
  \{
    "needs_consent": true,
    "may_call_after_requested_time": false,
    "rest_minutes": 180,
    "attempt_limits": [\{"attempts": 1, "minutes": 120}, \{"attempts": 3, "minutes": 1440}],
    "hours": [\{"days": ["mon", "tue", "wed", "thu", "fri"], "from": "09:00", "until": "20:00"}]
  }
  """

const fraud = """
  \{
    "needs_consent": false,
    "may_call_after_requested_time": true,
    "attempt_limits": [\{"attempts": 2, "minutes": 60}],
    "hours": [\{"days": ["mon", "tue"], "from": "00:00", "until": "24:00"}]
  }
  """

const zones_by_prefix = """
  \{"+44": ["Europe/London"], "+1": ["US/Eastern", "US/Pacific"], "+1212": ["US/Eastern"]}
  """

fn policy(support_terms: Str, fraud_terms: Str) -> Text {
  purposes = `{"support":` + support_terms + `,"fraud":` + fraud_terms + "}"
  `{"zones_by_prefix":` + zones_by_prefix + `,"purposes":` + purposes + "}"
}

const calls_back = `"may_call_back_during_rest": true,`

// Globex allows only one call about fraud in an hour, so that a test can tell whose policy is used.
// It has a rest for both purposes, and may call back during either.
pub fn policies() -> Text {
  stricter = fraud.replace(`"attempts": 2`, `"attempts": 1`)
  globex = policy(
    with_fields(support, calls_back),
    with_fields(stricter, `"rest_minutes": 360,` + calls_back),
  )

  `{"acme":` + policy(support, fraud) + `,"globex":` + globex + "}"
}

// Calls need no consent, and may be made at any hour.
pub fn open_terms(attempts: Int, minutes: Int = 120) -> Text {
  days = `["mon", "tue", "wed", "thu", "fri", "sat", "sun"]`
  """
    \{
      "needs_consent": false,
      "may_call_after_requested_time": true,
      "attempt_limits": [\{"attempts": {attempts}, "minutes": {minutes}}],
      "hours": [\{"days": {days}, "from": "00:00", "until": "24:00"}]
    }
    """
}

pub fn open_policies() -> Text {
  open_policies_for(`{"support":` + open_terms(1) + `,"billing":` + open_terms(2) + "}")
}

// As above, but calls about support may not come after a requested time, or for a day after the
// customer is reached. Five calls about fraud are allowed in an hour.
pub fn outcome_policies() -> Text {
  punctual = open_terms(1).replace(`_time": true`, `_time": false, "rest_minutes": 1440`)
  open_policies_for(`{"support":` + punctual + `,"fraud":` + open_terms(5, minutes: 60) + "}")
}

// Calls about support and surveys have a day's rest, and only those about support may call back
// during it. `survey_fields` are added to the terms for surveys.
pub fn rest_policies(survey_fields: Str = "") -> Text {
  rest = `"rest_minutes": 1440,`
  open_policies_for(
    `{"support":`
      + with_fields(open_terms(1), rest + calls_back)
      + `,"survey":`
      + with_fields(open_terms(1), rest + survey_fields)
      + "}"
  )
}

// Each of the fields ends with a comma.
fn with_fields(terms: Str, fields: Str) -> Text { `{` + fields + terms.trim_prefix(`{`) }

pub fn new_york_policy(purposes: Str) -> Text {
  `{"zones_by_prefix":{"+1":["America/New_York"]},"purposes":` + purposes + "}"
}

pub fn open_policies_for(purposes: Str) -> Text {
  open = new_york_policy(purposes)
  `{"acme":` + open + `,"globex":` + open + "}"
}
