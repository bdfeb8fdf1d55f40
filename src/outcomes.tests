// How calls end, through the real main.
import tasks
import server/scenarios { move_clock, power_loss, set_disk_fault, start, wait }
import ./helpers/desks { Desk, desk }
import ./helpers/messages {
  attempt, blocked, confirm_number, dial, error_in, grant, new_york, outcome, recorded, summary,
  zones,
}
import ./helpers/operator { restart_with, set_clock, with_server }
import ./helpers/policy_files { Limit, Terms, for_both_clients }

with scenarios

const other_number = "+12125550101"

fn policies() -> Text {
  for_both_clients([
    ("support", Terms { may_call_after_requested_time: false, rest_minutes: 1440 }),
    ("fraud", Terms { attempt_limits: [Limit { attempts: 5, minutes: 60 }] }),
  ])
}

test "a permission that wasn't used is given back, and a call that wasn't answered isn't" {
  with_server(policies(), () => {
    began = desk.allowed_dial("a")
    desk.report_outcome("a", "not_dialed")
    set_clock(began + 5s)
    expect error_in(desk.send("a", dial(new_york))) == "expired"

    set_clock(began + 10s)
    second = desk.allowed_dial("b")
    desk.report_outcome("b", "no_answer")
    expect desk.look() == blocked(["attempt_limit"], second + 120m)
  })
}

test "not_dialed gives back only its own attempt, however often it's sent" {
  with_server(policies(), () => {
    began = desk.allowed_dial("a")
    expect desk.send("x", attempt(new_york, "{began}")) == recorded
    for id in ["1", "1", "2"] { expect desk.send(id, outcome("a", "not_dialed")) == recorded }
    expect desk.look() == blocked(["attempt_limit"], began + 120m)

    for id in ["b", "c", "d", "e"] { _ = desk.allowed_dial(id, "fraud") }
    expect desk.look("fraud") == blocked(["attempt_limit"], began + 60m)
  })
}

test "an outcome needs one of the customer's own calls, and a known word" {
  with_server(policies(), () => {
    began = desk.allowed_dial("a")
    expect desk.send("b", dial(new_york)) == blocked(["attempt_limit"], began + 120m)
    expect desk.send("x", attempt(new_york, "{began}")) == recorded
    expect desk.send("g", grant("support")) == recorded
    for call in ["b", "unused", "g", "1"] {
      expect error_in(desk.send("1", outcome(call, "no_answer"))) == "unknown_call"
    }

    for other in [Desk { customer: "bo" }, Desk { client: "globex" }] {
      expect error_in(other.send("1", outcome("a", "no_answer"))) == "unknown_call"
    }

    expect error_in(desk.send("1", outcome("x", "not_dialed"))) == "unknown_call"
    expect error_in(desk.send("1", outcome("a", "busy"))) == "malformed"
    expect desk.send("1", outcome("x", "no_answer")) == recorded

    // That refusal comes before a conflict.
    expect error_in(desk.send("2", outcome("x", "not_dialed"))) == "unknown_call"
  })
}

test "a call has one outcome" {
  with_server(policies(), () => {
    began = desk.allowed_dial("a")
    for id in ["1", "2"] { expect desk.send(id, outcome("a", "no_answer")) == recorded }
    expect error_in(desk.send("3", outcome("a", "not_dialed"))) == "outcome_conflict"
    expect error_in(desk.send("2", outcome("a", "not_dialed"))) == "id_reused"
    expect desk.look() == blocked(["attempt_limit"], began + 120m)
  })
}

test "a dial that has any outcome isn't permitted again, even after a power failure" {
  with_server(policies(), () => {
    began = desk.allowed_dial("a")
    desk.report_outcome("a", each(protocol.Outcome.all).name)
    power_loss()
    start([])
    set_clock(began + 5s)
    expect error_in(desk.send("a", dial(new_york))) == "expired"
  })
}

test "a call takes an outcome however old it is" {
  with_server(policies(), () => {
    _ = desk.allowed_dial("a")
    expect desk.send("x", attempt(new_york, "1970-01-01T00:00:00Z")) == recorded
    move_clock(800 * 24h)
    desk.report_outcome("a", "not_dialed")
    desk.report_outcome("x", "no_answer")
  })
}

test "a receipt for a zone that has left the database isn't a call" {
  action = zones(["Asia/Atlantis"], "2027-01-01T00:00:00Z")
  request_json = `{"id":"1","customer":"ann","action":` + action + "}"
  expect call_in(Receipt { request_json, at: Moment.epoch(), answer: :recorded }, "ann") is none
}

test "a customer who was reached gets a rest on every number, from purposes that have one" {
  with_server(policies(), () => {
    began = desk.allowed_dial("a")
    set_clock(began + 10m)
    desk.report_outcome("a", "reached")
    expect desk.look("support", other_number)
      == blocked(["attempt_limit", "recently_reached"], began + 24h)
    expect summary(desk.look("fraud")) == "clear"
    for other in [Desk { customer: "bo" }, Desk { client: "globex" }] {
      expect summary(other.look()) == "clear"
    }

    power_loss()
    start([])
    set_clock(began + 23h)
    expect desk.look() == blocked(["recently_reached"], began + 24h)
    set_clock(began + 24h)
    expect summary(desk.look()) == "clear"
  })
}

test "the rest runs from the latest reached call for any purpose, whichever is reported first" {
  with_server(policies(), () => {
    began = desk.allowed_dial("a", "fraud")
    expect desk.send("x", attempt(other_number, "{began - 3h}")) == recorded
    for call in each(["a", "x"], ["x", "a"]) { desk.report_outcome(call, "reached") }
    expect desk.look() == blocked(["attempt_limit", "recently_reached"], began + 24h)
  })
}

test "the policy in force gives the length of the rest, even after an older call" {
  with_server(for_both_clients([("survey", Terms {})]), () => {
    now = Clock.now()
    expect desk.send("x", attempt(new_york, "{now - 3h}")) == recorded
    desk.report_outcome("x", "reached")
    expect summary(desk.look("survey")) == "clear"

    restart_with(for_both_clients([("survey", Terms { rest_minutes: 240 })]))
    expect desk.look("survey") == blocked(["recently_reached"], now + 1h)
    restart_with(for_both_clients([("survey", Terms { rest_minutes: 120 })]))
    expect summary(desk.look("survey")) == "clear"
  })
}

test "a permission isn't repeated during a rest" {
  with_server(policies(), () => {
    began = desk.allowed_dial("a")
    expect desk.send("x", attempt(other_number, "{began - 3h}")) == recorded
    desk.report_outcome("x", "reached")
    expect desk.send("a", dial(new_york))
      == blocked(["attempt_limit", "recently_reached"], began + 21h)
  })
}

test "a callback that was kept no longer blocks calls, but one asked for during the call does" {
  with_server(policies(), () => {
    now = Clock.now()
    desk.ask_for_time("1", now - 30h, now - 29h, at: now - 40h)
    expect desk.send("x", attempt(new_york, "{now - 30h}")) == recorded
    expect desk.look() == blocked(["after_requested_time"], none)
    desk.report_outcome("x", "reached")
    expect summary(desk.look()) == "clear"

    desk.ask_for_time("2", now - 3h, now - 2h, at: now - 29h - 55m)
    expect desk.look() == blocked(["after_requested_time"], none)
  })
}

test "only a reached call that's no earlier than from, and later than at, fulfills a time" {
  with_server(policies(), () => {
    called = Clock.now() - 30h
    word = each("reached", "no_answer")
    from = called + each(0s, 1us)
    at = called - each(0s, 1us)
    expect desk.send("x", attempt(other_number, "{called}")) == recorded
    desk.report_outcome("x", word)
    desk.ask_for_time("1", from, called + 1h, at)

    is_fulfilled = word == "reached" and from == called and at != called
    expect summary(desk.look())
      == if is_fulfilled { "clear" } else { "after_requested_time, never" }
  })
}

test "a fulfilled time still holds off earlier calls, and the next moment may come after its end" {
  with_server(policies(), () => {
    now = Clock.now()
    desk.ask_for_time("1", now + 3m, now + 1h, at: now - 1h)
    expect desk.send("x", attempt(new_york, "{now + 4m}")) == recorded
    desk.report_outcome("x", "reached")
    expect desk.look("fraud") == blocked(["before_requested_time"], now + 3m)
    reasons: List<Text> = ["attempt_limit", "before_requested_time", "recently_reached"]
    expect desk.look() == blocked(reasons, now + 4m + 24h)
  })
}

const wrong_number = `{"result":"blocked","reasons":["wrong_number"],"next":null}`

test "a wrong number is blocked for that customer until it's confirmed after the call" {
  with_server(policies(), () => {
    began = desk.allowed_dial("a", "fraud")
    desk.report_outcome("a", "wrong_number")
    set_clock(began + 1m)
    expect desk.look("fraud") == wrong_number
    expect summary(desk.look("fraud", other_number)) == "clear"
    expect desk.look("support", other_number) == blocked(["attempt_limit"], began + 120m)
    for other in [Desk { customer: "bo" }, Desk { client: "globex" }] {
      expect summary(other.look("fraud")) == "clear"
    }

    expect error_in(desk.send("1", confirm_number(new_york, "{began + 2m}"))) == "future_time"
    expect desk.send("2", confirm_number(new_york, "{began}")) == recorded
    expect desk.look("fraud") == wrong_number
    expect desk.send("3", confirm_number(new_york, "{began + 30s}")) == recorded
    expect summary(desk.look("fraud")) == "clear"

    expect desk.send("x", attempt(new_york, "{began - 3h}")) == recorded
    desk.report_outcome("x", "wrong_number")
    expect summary(desk.look("fraud")) == "clear"
  })
}

test "the latest wrong call and the latest confirmation decide, in whatever order they arrive" {
  with_server(policies(), () => {
    called = Clock.now() - 3h
    lead = each(0s, 1us)
    expect desk.send("x", attempt(new_york, "{called}")) == recorded
    expect desk.send("y", attempt(new_york, "{called - 2h}")) == recorded
    reports = [
      outcome("y", "wrong_number"),
      confirm_number(new_york, "{called - 1h}"),
      outcome("x", "wrong_number"),
      confirm_number(new_york, "{called + lead}"),
    ]

    for i in each([0, 1, 2, 3], [3, 2, 1, 0], [2, 0, 3, 1]) {
      expect desk.send("{i}", reports[i]) == recorded
    }

    expect summary(desk.look("fraud")) == if lead > 0s { "clear" } else { "wrong_number, never" }
  })
}

test "nothing else lifts a wrong number, and its reason comes just before that of a rest" {
  with_server(policies(), () => {
    now = "{Clock.now()}"
    expect desk.send("x", attempt(new_york, "1970-01-01T00:00:00Z")) == recorded
    desk.report_outcome("x", "wrong_number")

    expect desk.send("y", attempt(new_york, now)) == recorded
    desk.report_outcome("y", "reached")
    expect desk.send("1", grant("support", now)) == recorded
    expect desk.send("2", confirm_number(other_number, now)) == recorded
    for other in [Desk { customer: "bo" }, Desk { client: "globex" }] {
      expect other.send("3", confirm_number(new_york, now)) == recorded
    }

    expect desk.send("a", dial(new_york))
      == blocked(["attempt_limit", "wrong_number", "recently_reached"], none)
  })
}

test "a permission isn't repeated once another call finds that the number is wrong" {
  with_server(policies(), () => {
    began = desk.allowed_dial("a", "fraud")
    _ = desk.allowed_dial("b", "fraud")
    desk.report_outcome("b", "wrong_number")
    set_clock(began + 5s)
    expect error_in(desk.send("b", dial(new_york, "fraud"))) == "expired"
    expect desk.send("a", dial(new_york, "fraud")) == wrong_number
    desk.report_outcome("a", "not_dialed")
  })
}

test "when agents report different outcomes for a call at once, only one takes effect" {
  with_server(policies(), () => {
    _ = desk.allowed_dial("a")
    words = ["no_answer", "not_dialed", "reached", "wrong_number"]
    verdicts = [
      "attempt_limit, 03-01T11:00",
      "clear",
      "attempt_limit recently_reached, 03-02T09:00",
      "attempt_limit wrong_number, never",
    ]

    replies = simulate(only: [], () => tasks.map(words, word => {
      Desk { name: word }.send(word, outcome("a", word))
    }))

    winner = replies.find(recorded) else panic("no outcome was recorded")
    expect replies.count(reply => reply.contains("outcome_conflict")) == 3
    expect summary(desk.look()) == verdicts[winner]
  })
}

test "an attempt that's still being given back goes to one new dial, and not to its own" {
  with_server(policies(), () => {
    _ = desk.allowed_dial("a")
    set_disk_fault(:slow(1s))
    (_, replies) = tasks.all(
      () => desk.report_outcome("a", "not_dialed"),
      () => {
        wait(100ms)
        tasks.map(["a", "b", "c"], id => Desk { name: id }.send(id, dial(new_york)))
      },
    )

    expect error_in(replies[0]) == "expired"
    expect replies[1..].map(reply => summary(reply)).sorted()
      == ["allowed", "attempt_limit, 03-01T11:00"]
  })
}

fn record_despite_faults(action: Str) {
  if simulate(() => desk.send("1", action)) != recorded {
    expect Desk { name: "retry" }.send("1", action) == recorded
  }

  power_loss()
  start([])
}

const later_desk = Desk { name: "later" }

test "whatever fails, an attempt that was given back stays so, and its dial stays expired" {
  with_server(policies(), () => {
    began = desk.allowed_dial("a")
    record_despite_faults(outcome("a", "not_dialed"))
    set_clock(began + 5s)
    expect error_in(later_desk.send("a", dial(new_york))) == "expired"
    expect summary(later_desk.send("b", dial(new_york))) == "allowed"
  })
}

test "whatever fails, a wrong number that was recorded blocks calls" {
  with_server(policies(), () => {
    _ = desk.allowed_dial("a")
    record_despite_faults(outcome("a", "wrong_number"))
    expect later_desk.send("b", dial(new_york, "fraud")) == wrong_number
  })
}

test "whatever fails, a confirmation that was recorded lifts a wrong number" {
  with_server(policies(), () => {
    expect desk.send("x", attempt(new_york, "2020-01-01T00:00:00Z")) == recorded
    desk.report_outcome("x", "wrong_number")
    record_despite_faults(confirm_number(new_york, "2020-01-02T00:00:00Z"))
    expect summary(later_desk.send("a", dial(new_york))) == "allowed"
  })
}
