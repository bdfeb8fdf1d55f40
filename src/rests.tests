// Calling back during a rest, through the real main.
import tasks
import server/scenarios { power_loss, start }
import ./helpers/desks { Desk, desk }
import ./helpers/messages {
  attempt, blocked, cancel_callback, dial, new_york, recorded, summary, utc, withdraw,
}
import ./helpers/operator { refusal_of, set_clock, with_server }
import ./helpers/policy_files { Terms, daily, for_both_clients }

with scenarios

const calls_back = Terms { rest_minutes: 1440, may_call_back_during_rest: true }

fn policies(support: Terms = calls_back, survey: Terms = Terms { rest_minutes: 1440 }) -> Text {
  for_both_clients([("support", support), ("survey", survey)])
}

// The customer is reached, and asks to be called three to six hours later. Returns the call's time.
fn promise_a_call() -> Moment {
  began = desk.allowed_dial("a")
  desk.report_outcome("a", "reached")
  set_clock(began + 5m)
  desk.ask_for_time("promise", began + 3h, began + 6h, at: began + 5m)
  began
}

fn reach(id: Str, at: Moment) {
  expect desk.send(id, attempt(new_york, "{at}")) == recorded
  desk.report_outcome(id, "reached")
}

test "a promised call may be made during a rest, even after a restart" {
  with_server(policies(), () => {
    began = promise_a_call()
    set_clock(began + 150m)
    expect desk.look() == blocked(["before_requested_time", "recently_reached"], began + 3h)

    power_loss()
    start([])
    set_clock(began + 3h)
    expect summary(desk.look()) == "clear"
  })
}

test "a purpose keeps its rest if the setting is left out, or is false" {
  survey = Terms { rest_minutes: 1440, may_call_back_during_rest: each(none, false) }
  with_server(policies(calls_back, survey), () => {
    began = promise_a_call()
    set_clock(began + 3h)
    expect desk.look("survey") == blocked(["recently_reached"], began + 24h)
  })
}

test "a promised call that isn't answered may be tried again, until the requested time ends" {
  with_server(policies(), () => {
    began = promise_a_call()
    set_clock(began + 3h)
    second = desk.allowed_dial("b")
    set_clock(second + 5s)
    expect desk.allowed_dial("b") == second

    desk.report_outcome("b", "no_answer")
    expect desk.look() == blocked(["attempt_limit"], second + 2h)
    set_clock(second + 2h)
    expect summary(desk.look()) == "clear"
    set_clock(began + 6h)
    expect desk.look() == blocked(["recently_reached"], began + 24h)
  })
}

test "a promised call that reaches the customer starts a rest that the promise doesn't lift" {
  with_server(policies(), () => {
    began = promise_a_call()
    set_clock(began + 3h)
    second = desk.allowed_dial("b")
    desk.report_outcome("b", "reached")
    set_clock(second + 2h)
    expect desk.look() == blocked(["recently_reached"], second + 24h)
  })
}

test "a time lifts the rest if it was asked for no earlier than the call, until it's canceled" {
  with_server(policies(), () => {
    now = Clock.now()
    resting = blocked(["recently_reached"], now + 21h)
    reach("x", now - 3h)
    desk.ask_for_time("1", now - 1h, none, at: now - 3h - each(1s, 1us))
    expect desk.look() == resting
    desk.ask_for_time("2", now - 1h, none, at: now - 3h)
    expect summary(desk.look()) == "clear"
    expect desk.send("3", cancel_callback("{now - 1m}")) == recorded
    expect desk.look() == resting
  })
}

test "the time that stands and the latest reached call decide, in whatever order they arrive" {
  with_server(policies(), () => {
    now = Clock.now()
    latest_call = now - 3h + each(0s, 1us)
    for step in each([0, 1, 2, 3], [3, 2, 1, 0], [2, 0, 3, 1]) {
      match step {
        0 => reach("x", now - 5h)
        1 => desk.ask_for_time("replaced", now - 1h, none, at: now - 4h)
        2 => reach("y", latest_call)
        else => desk.ask_for_time("stands", now + 1h, now + 2h, at: now - 3h)
      }
    }

    next = if latest_call == now - 3h { now + 1h } else { latest_call + 24h }
    expect desk.look() == blocked(["before_requested_time", "recently_reached"], next)
  })
}

test "a permission isn't repeated once the requested time has ended, or been canceled" {
  with_server(policies(), () => {
    began = promise_a_call()
    set_clock(began + 6h - 30s)
    _ = desk.allowed_dial("b")
    if each(true, false) {
      set_clock(began + 6h)
    } else {
      expect desk.send("1", cancel_callback("{began + 5h}")) == recorded
    }

    expect desk.send("b", dial(new_york))
      == blocked(["attempt_limit", "recently_reached"], began + 24h)
  })
}

test "the next moment waits out the rest only if the hours stay closed for the requested time" {
  // New York is open from 14:00 until 22:00 UTC, and the rest ends at 06:00 on the 2nd.
  support = Terms { ..calls_back, hours: daily("09:00", "17:00") }
  with_server(policies(support), () => {
    reach("x", Clock.now() - 3h)
    (until, next) = each(("03-01T14:01", "03-01T14:00"), ("03-01T14:00", "03-02T14:00"))
    desk.ask_for_time("1", utc("2027-03-01T08:00"), utc("2027-{until}"), at: Clock.now())
    expect summary(desk.look()) == "outside_hours, {next}"
  })
}

test "a promise lifts neither a withdrawal nor a wrong number" {
  with_server(policies(), () => {
    began = promise_a_call()
    set_clock(began + 3h)
    expect desk.send("x", attempt(new_york, "{began}")) == recorded
    desk.report_outcome("x", "wrong_number")
    expect desk.send("1", withdraw("{began}")) == recorded
    expect desk.look() == blocked(["consent_withdrawn", "wrong_number"], none)
  })
}

test "when agents make the promised call at once, only one is allowed" {
  with_server(policies(), () => {
    set_clock(promise_a_call() + 3h)
    replies = simulate(only: [], () => tasks.map(["b", "c", "d"], id => {
      summary(Desk { name: id }.send(id, dial(new_york)))
    }))

    expect replies.sorted()
      == ["allowed", "attempt_limit, 03-01T14:00", "attempt_limit, 03-01T14:00"]
  })
}

test "without a rest, the setting is accepted and does nothing" {
  restless = policies(support: Terms { may_call_back_during_rest: true }, survey: Terms {})
  with_server(restless, () => {
    began = promise_a_call()
    purpose = each("support", "survey")
    expect desk.look(purpose) == blocked(["attempt_limit", "before_requested_time"], began + 3h)
    set_clock(began + each(3h, 6h))
    expect summary(desk.look(purpose)) == "clear"
  })
}

test "a setting that isn't true or false stops the server, with an error that names it" {
  misfit = """
    \{"acme": \{"zones_by_prefix": \{}, "purposes": \{"support": \{
      "needs_consent": false,
      "hours": [],
      "attempt_limits": [],
      "may_call_after_requested_time": true,
      "rest_minutes": 1440,
      "may_call_back_during_rest": {each(`"yes"`, `"true"`, "1", "null")}
    }}}}
    """

  with_server(policies(), () => {
    expect refusal_of(misfit).contains("may_call_back_during_rest")
  })
}
