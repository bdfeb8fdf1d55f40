import ./helpers/messages
import ./helpers/policy_files
import ./policy { Policy }
import ./protocol { Blockage, Call }

// The time of a first call, which falls between two milliseconds.
const began = Moment.from_seconds(1_800_000_000) + 7us

const call = Call { number: "+12125550100", purpose: "support" }

fn with_client(support: policy_files.Terms, scenario: fn(Client)) {
  written = json.encode(policy_files.Policy { purposes: Map.of_pairs([("support", support)]) })
  scenario(Client { id: "acme", policy: json.decode_strict<Policy>(written) })
}

// Carries out each action at its time. Its position is its id.
fn state_after(client: Client, history: [(protocol.Action, Moment)]) -> State {
  var saved = State()
  for id, (action, now) in history {
    _ = apply_once(edit saved, client, Request { id: "{id}", customer: "ann", action }, now)
  }

  saved
}

test "a rest ends exactly that long after the permission" {
  terms = policy_files.Terms { may_call_after_requested_time: false, rest_minutes: 1440 }
  with_client(terms, client => {
    saved = state_after(client, [
      (:dial(call), began),
      (:outcome(protocol.OutcomeReport { call: "0", outcome: :reached }), began + 10m),
    ])

    expect calls.check(saved, client, "ann", call, began + 24h - 1us)
      == :blocked(Blockage { reasons: [:recently_reached], next: began + 24h })
    expect calls.check(saved, client, "ann", call, began + 24h) is :clear(_)
  })
}

test "a requested time lifts a rest from exactly its start until exactly its end" {
  terms = policy_files.Terms { rest_minutes: 1440, may_call_back_during_rest: true }
  with_client(terms, client => {
    saved = state_after(client, [
      (:dial(call), began),
      (:outcome(protocol.OutcomeReport { call: "0", outcome: :reached }), began + 5m),
      (:callback(protocol.Callback { from: began + 3h, until: began + 6h, at: began }), began + 5m),
    ])

    expect calls.check(saved, client, "ann", call, began + 3h - 1us) == :blocked(Blockage {
      reasons: [:before_requested_time, :recently_reached],
      next: began + 3h,
    })

    expect calls.check(saved, client, "ann", call, began + each(3h, 6h - 1us)) is :clear(_)
    expect calls.check(saved, client, "ann", call, began + 6h)
      == :blocked(Blockage { reasons: [:recently_reached], next: began + 24h })
  })
}

// West of Greenwich, the end of 9999 is already the year 10000 in UTC.
test "a withdrawal in any year and at any offset is read, recorded and blocks calls" {
  with_client(policy_files.Terms {}, client => {
    now = Moment.from_seconds(1_800_000_000)
    rest_of_date = each("01-01T00:00:00+23:59", "12-31T23:59:59.999999Z", "12-31T23:59:59-23:59")

    for year in 1971..=9999 {
      at = "{year}-{rest_of_date}"
      for action in [messages.withdraw(at), messages.withdraw_for("support", at)] {
        request = protocol.parse(`{"id":"w","customer":"ann","action":` + action + "}")
        var saved = State()
        for _ in 0..2 {
          expect apply_once(edit saved, client, request, now) is :recorded
        }

        expect calls.check(saved, client, "ann", call, now)
          == :blocked(Blockage { reasons: [:consent_withdrawn], next: none })
      }
    }
  })
}
