// Writes policy files. It has its own types, so that the tests notice if the format changes.
import json { Json }

pub data Hours { days: List<Text>, from: Text, until: Text }
pub data Limit { attempts: Int, minutes: Int }

// A test gives only the terms that matter to it. A none is left out of the file.
pub data Terms {
  needs_consent: Bool = false,
  hours: List<Hours> = daily("00:00", "24:00"),
  attempt_limits: List<Limit> = [Limit { attempts: 1, minutes: 120 }],
  may_call_after_requested_time: Bool = true,
  rest_minutes: Int? = none,
  may_call_back_during_rest: Bool? = none,
}

pub data Policy is Json {
  zones_by_prefix: Map<Text, List<Text>> = Map.of_pairs([("+1", ["America/New_York"])]),
  purposes: Map<Text, Terms>,
}

pub fn daily(from: Str, until: Str) -> List<Hours> {
  [Hours { days: ["mon", "tue", "wed", "thu", "fri", "sat", "sun"], from, until }]
}

pub fn policy_file(clients: [(Text, Policy)]) -> Text { json.encode(Map.of_pairs(clients)) }

pub fn for_both_clients(purposes: [(Text, Terms)]) -> Text {
  policy = Policy { purposes: Map.of_pairs(purposes) }
  policy_file([("acme", policy), ("globex", policy)])
}

// ## Policies that several files of tests use

// At any hour, this allows one call about support in two hours, or two about billing.
pub fn open_policies() -> Text {
  for_both_clients([
    ("support", Terms {}),
    ("billing", Terms { attempt_limits: [Limit { attempts: 2, minutes: 120 }] }),
  ])
}

// The plain model has these terms written into it.
pub fn office_policies() -> Text {
  support = Terms {
    needs_consent: true,
    hours: [Hours { days: ["mon", "tue", "wed", "thu", "fri"], from: "09:00", until: "20:00" }],
    attempt_limits: [Limit { attempts: 1, minutes: 120 }, Limit { attempts: 3, minutes: 1440 }],
    may_call_after_requested_time: false,
    rest_minutes: 180,
  }

  fraud = Terms {
    hours: [Hours { days: ["mon", "tue"], from: "00:00", until: "24:00" }],
    attempt_limits: [Limit { attempts: 2, minutes: 60 }],
  }

  // Globex's differ, so that a test can tell whose policy is used.
  globex_support = Terms { ..support, may_call_back_during_rest: true }
  globex_fraud = Terms {
    ..fraud,
    attempt_limits: [Limit { attempts: 1, minutes: 60 }],
    rest_minutes: 360,
    may_call_back_during_rest: true,
  }

  policy_file([
    ("acme", office_policy(support, fraud)),
    ("globex", office_policy(globex_support, globex_fraud)),
  ])
}

fn office_policy(support: Terms, fraud: Terms) -> Policy {
  Policy {
    zones_by_prefix: Map.of_pairs([
      ("+44", ["Europe/London"]),
      ("+1", ["US/Eastern", "US/Pacific"]),
      ("+1212", ["US/Eastern"]),
    ]),
    purposes: Map.of_pairs([("support", support), ("fraud", fraud)]),
  }
}
