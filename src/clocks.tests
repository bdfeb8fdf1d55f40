// Consoles whose clocks are a little fast or slow, through the real main.
import tasks
import server/scenarios { move_clock, power_loss, set_disk_fault, start, wait }
import ./helpers/desks { Desk, desk }
import ./helpers/messages {
  attempt, callback, cancel_callback, confirm_number, dial, error_in, grant, new_york, next_in,
  recorded, still_granted, summary, utc, withdraw, withdraw_for, zones,
}
import ./helpers/operator { with_server }
import ./helpers/policy_files { open_policies }

with scenarios

test "a requested time from a fast console blocks calls at once" {
  with_server(open_policies(), () => {
    now = Clock.now()
    expect desk.send("1", callback(now + 1h, none, at: now + each(2s, 5m))) == recorded
    reply = desk.send("2", dial(new_york))
    expect summary(reply) == "before_requested_time, 03-01T10:00" and next_in(reply) == now + 1h
  })
}

test "an attempt from a fast console counts at once, and keeps its date" {
  with_server(open_policies(), () => {
    now = Clock.now()
    expect desk.send("1", attempt(new_york, "{now + 4m}")) == recorded
    reply = desk.send("2", dial(new_york))
    expect summary(reply) == "attempt_limit, 03-01T11:04" and next_in(reply) == now + 124m
  })
}

test "zones from a fast console apply at once" {
  with_server(open_policies(), () => {
    expect desk.send("1", zones(["Europe/London"], "{Clock.now() + 5m}")) == recorded
    expect summary(desk.send("2", dial("+442071234567"))) == "allowed"
  })
}

test "a report may be only five minutes ahead, and a grant or a cancellation not at all" {
  with_server(open_policies(), () => {
    now = Clock.now()
    far = now + 5m + 1s
    refused = [
      zones(["Europe/London"], "{far}"),
      attempt(new_york, "{far}"),
      callback(now + 1h, none, at: far),
      grant("support", "{now + 2s}"),
      cancel_callback("{now + 2s}"),
    ]

    for report in refused { expect error_in(desk.send("1", report)) == "future_time" }
  })
}

test "a fast console's report outranks one that's made just after it elsewhere" {
  with_server(open_policies(), () => {
    now = Clock.now()
    expect desk.send("1", callback(now + 1h, none, at: now + 4m)) == recorded
    expect desk.send("2", each(callback(now + 2h, none, at: now), cancel_callback("{now}")))
      == recorded
    expect next_in(desk.send("3", dial(new_york))) == now + 1h
  })
}

test "a withdrawal from a slow console says that consent still stands, and says so if it's resent" {
  with_server(open_policies(), () => {
    now = Clock.now()
    expect desk.send("1", grant("support", "{now - 1m}")) == recorded
    expect desk.send("w", withdraw("{now - 3m}")) == still_granted
    expect summary(desk.look("support")) == "clear"
    expect summary(desk.look("billing")) == "consent_withdrawn, never"

    expect desk.send("2", withdraw("{now - 1m}")) == recorded
    expect summary(desk.look("support")) == "consent_withdrawn, never"

    power_loss()
    start([])
    expect desk.send("w", withdraw("{now - 3m}")) == still_granted
  })
}

test "a withdrawal only warns of a grant that it covers, and that still stands" {
  with_server(open_policies(), () => {
    now = Clock.now()
    expect desk.send("1", grant("support", "{now - 1m}")) == recorded
    expect desk.send("2", withdraw_for("billing", "{now - 3m}")) == recorded
    expect desk.send("3", withdraw_for("support", "{now - 3m}")) == still_granted
    expect desk.send("4", withdraw_for("support", "{now - 4m}")) == still_granted
    expect desk.send("5", withdraw_for("support", "{now}")) == recorded
    expect desk.send("6", withdraw("{now - 3m}")) == recorded
  })
}

test "a withdrawal that worked gets the same answer after consent is renewed" {
  with_server(open_policies(), () => {
    now = Clock.now()
    expect desk.send("w", withdraw("{now - 3m}")) == recorded
    expect desk.send("1", grant("support", "{now - 1m}")) == recorded
    expect desk.send("w", withdraw("{now - 3m}")) == recorded
  })
}

test "a withdrawal warns of a grant that's still being saved" {
  with_server(open_policies(), () => {
    now = Clock.now()
    set_disk_fault(:slow(1s))
    (granted, withdrawn) = tasks.all(
      () => desk.send("1", grant("support", "{now}")),
      () => {
        wait(100ms)
        Desk { name: "slow desk" }.send("2", withdraw("{now - 3m}"))
      },
    )
    expect granted == recorded and withdrawn == still_granted
  })
}

test "a withdrawal whose year is mistyped is recorded, and its date is cut" {
  with_server(open_policies(), () => {
    now = Clock.now()
    mistyped = withdraw(each("3027-01-08T00:00:00Z", "9999-12-31T23:59:59Z"))
    for _ in 0..2 { expect desk.send("w", mistyped) == recorded }
    expect summary(desk.look("support")) == "consent_withdrawn, never"

    move_clock(6m)
    start([])
    expect desk.send("1", grant("support", "{now + 4m}")) == recorded
    expect summary(desk.look("support")) == "consent_withdrawn, never"
    expect desk.send("2", grant("support", "{now + 6m}")) == recorded
    expect summary(desk.look("support")) == "clear"
  })
}

test "no other report may be dated after 2999, and no withdrawal before 1970" {
  with_server(open_policies(), () => {
    far = "3027-01-08T00:00:00Z"
    refused = [
      grant("support", far),
      callback(utc("2027-03-01T11:00"), utc("2027-03-01T12:00"), at: utc("3027-01-08T00:00")),
      cancel_callback(far),
      attempt(new_york, far),
      zones(["Europe/London"], far),
      confirm_number(new_york, far),
      withdraw("1969-12-31T23:59:59Z"),
    ]

    for report in refused { expect error_in(desk.send("1", report)) == "malformed" }
  })
}
