// Permission to dial, through the real main: retransmissions, races, crashes and a bad disk.
import tasks
import server/scenarios { move_clock, power_loss, send_sigterm, set_disk_fault, start, wait }
import ./helpers/desks { Desk, desk }
import ./helpers/messages {
  attempt, check, dial, error_in, grant, london, new_york, next_in, recorded, summary, withdraw,
}
import ./helpers/operator { set_clock, with_server }
import ./helpers/policy_files { office_policies, open_policies }

with scenarios

// The policy allows two of these an hour.
fn dial_about_fraud(from: Desk, id: Str, number: Str = london) -> Text {
  from.send(id, dial(number, "fraud"))
}

test "a dial counts as an attempt, and a check or a blocked dial doesn't" {
  with_server(office_policies(), () => {
    expect summary(desk.send("1", dial(london))) == "consent_missing, never"
    expect desk.send("2", grant("support")) == recorded
    expect summary(desk.send("3", check(london))) == "clear"
    expect summary(desk.send("4", dial(london))) == "allowed"
    expect summary(desk.send("5", dial(london))) == "attempt_limit, 03-01T11:00"

    move_clock(119m)
    expect summary(desk.send("6", dial(london))) == "attempt_limit, 03-01T11:00"
    move_clock(1m)
    expect summary(desk.send("7", dial(london))) == "allowed"
  })
}

test "attempts for one purpose count toward the limits of another" {
  with_server(office_policies(), () => {
    expect desk.send("1", grant("support")) == recorded
    expect summary(dial_about_fraud(desk, "2", new_york)) == "allowed"
    expect summary(desk.send("3", dial(london))) == "attempt_limit, 03-01T11:00"
  })
}

test "a retransmitted dial gets the same permission and counts once, even after a power failure" {
  with_server(office_policies(), () => {
    first = dial_about_fraud(desk, "1")
    expect summary(first) == "allowed"
    expect dial_about_fraud(Desk { name: "another socket" }, "1") == first

    power_loss()
    start([])
    expect dial_about_fraud(desk, "1") == first
    expect summary(dial_about_fraud(desk, "2", new_york)) == "allowed"
    expect summary(dial_about_fraud(desk, "3")) == "attempt_limit, 03-01T10:00"
    expect dial_about_fraud(desk, "1") == first
  })
}

test "a permission isn't repeated once consent is withdrawn" {
  with_server(office_policies(), () => {
    expect summary(dial_about_fraud(desk, "1")) == "allowed"
    expect desk.send("2", withdraw("2027-03-01T09:00:00Z")) == recorded
    expect summary(dial_about_fraud(desk, "1")) == "consent_withdrawn, never"
  })
}

test "a permission isn't repeated once other attempts fill the limit" {
  with_server(open_policies(), () => {
    first = desk.send("a", dial(new_york))
    expect summary(first) == "allowed"
    expect desk.send("1", attempt(new_york, "{next_in(first) - 10m}")) == recorded

    move_clock(5s)
    again = desk.send("a", dial(new_york))
    expect summary(again) == "attempt_limit, 03-01T11:00"
    expect next_in(again) == next_in(first) + 120m
  })
}

test "permissions that fill the limit between them are each repeated" {
  with_server(open_policies(), () => {
    billing = dial(new_york, "billing")
    b = desk.send("b", billing)
    c = desk.send("c", billing)
    expect summary(b) == "allowed" and summary(c) == "allowed"

    move_clock(5s)
    expect desk.send("b", billing) == b and desk.send("c", billing) == c
    d = desk.send("d", billing)
    expect summary(d) == "attempt_limit, 03-01T11:00" and next_in(d) == next_in(b) + 120m
  })
}

test "another attempt blocks a repeat whether it's older, newer or from the very same moment" {
  with_server(open_policies(), () => {
    given = next_in(desk.send("a", dial(new_york)))
    expect desk.send(each("1", "z"), attempt(london, "{given + each(-1us, 0s, 4m)}")) == recorded
    expect summary(desk.send("a", dial(new_york))).starts_with("attempt_limit, ")
  })
}

test "a permission is repeated once the attempt that blocked it is too old to count" {
  with_server(open_policies(), () => {
    first = desk.send("a", dial(new_york))
    expect desk.send("1", attempt(new_york, "{next_in(first) - 120m + 30s}")) == recorded
    expect summary(desk.send("a", dial(new_york))) == "attempt_limit, 03-01T11:00"

    move_clock(30s)
    expect desk.send("a", dial(new_york)) == first

    // It has counted once.
    expect summary(desk.send("b", dial(new_york, "billing"))) == "allowed"
    expect summary(desk.send("c", dial(new_york, "billing"))) == "attempt_limit, 03-01T11:00"
  })
}

test "an old id can't be used for a second call" {
  with_server(office_policies(), () => {
    expect summary(dial_about_fraud(desk, "1")) == "allowed"
    move_clock(each(61s, 24h, -2h))
    expect error_in(dial_about_fraud(desk, "1")) == "expired"
  })
}

test "a late copy of a blocked dial doesn't use up an attempt" {
  with_server(office_policies(), () => {
    expect summary(desk.send("1", dial(london))) == "consent_missing, never"
    expect desk.send("2", grant("support")) == recorded
    expect summary(desk.send("1", dial(london))) == "consent_missing, never"
    expect summary(desk.send("3", dial(london))) == "allowed"
  })
}

test "setting the server's clock back doesn't free any attempts" {
  with_server(office_policies(), () => {
    for id in ["1", "2"] { expect summary(dial_about_fraud(desk, id)) == "allowed" }
    move_clock(-3h)
    expect summary(dial_about_fraud(desk, "3")) == "attempt_limit, 03-01T10:00"
  })
}

test "a dial at the very moment that it was told to wait for is allowed" {
  with_server(office_policies(), () => {
    for id in ["1", "2"] {
      expect desk.send(id, attempt(london, "2027-03-01T08:30:00.000001Z")) == recorded
    }

    next = next_in(dial_about_fraud(desk, "3"))
    set_clock(next)
    expect next <= Clock.now() and Clock.now().ms() == next.ms()
    expect summary(dial_about_fraud(desk, "4")) == "allowed"
  })
}

test "a dial keeps to the hours as a check does, just after the clock is set back a little" {
  with_server(office_policies(), () => {
    expect desk.send("1", grant("support")) == recorded
    move_clock(-50s)
    expect summary(desk.send("2", check(london))) == "outside_hours, 03-01T09:00"
    expect summary(desk.send("3", dial(london))) == "outside_hours, 03-01T09:00"
  })
}

test "when four agents dial different numbers at once, only two are allowed" {
  with_server(office_policies(), () => {
    replies = simulate(only: [], () => tasks.map_index(4, i => {
      summary(dial_about_fraud(Desk { name: "desk-{i}" }, "{i}", "+44207946000{i}"))
    }))

    blocked = "attempt_limit, 03-01T10:00"
    expect replies.sorted() == ["allowed", "allowed", blocked, blocked]
  })
}

test "copies of one dial that arrive together count once" {
  with_server(office_policies(), () => {
    replies = simulate(only: [], () => {
      tasks.map_index(3, i => dial_about_fraud(Desk { name: "desk-{i}" }, "1"))
    })

    expect summary(replies[0]) == "allowed" and replies.all(reply => reply == replies[0])
    expect summary(dial_about_fraud(desk, "2")) == "allowed"
  })
}

test "a copy of a dial isn't allowed while the first is still being saved" {
  with_server(office_policies(), () => {
    set_disk_fault(:slow(2s))
    began = Clock.now()
    waits = tasks.map_index(2, i => {
      wait(i * 500ms)
      expect summary(dial_about_fraud(Desk { name: "desk-{i}" }, "1")) == "allowed"
      Clock.now() - began
    })

    expect waits.all(waited => waited >= 2s)
  })
}

test "a dial is blocked by a withdrawal that's still being saved" {
  with_server(office_policies(), () => {
    set_disk_fault(:slow(1s))
    (withdrawn, dialed) = tasks.all(
      () => desk.send("1", withdraw("2027-03-01T09:00:00Z")),
      () => {
        wait(100ms)
        dial_about_fraud(Desk { name: "another desk" }, "2")
      },
    )
    expect withdrawn == recorded and summary(dialed) == "consent_withdrawn, never"
  })
}

test "a repeat is blocked by another system's attempt that's still being saved" {
  with_server(open_policies(), () => {
    expect summary(desk.send("a", dial(new_york))) == "allowed"
    set_disk_fault(:slow(1s))
    (reported, repeated) = tasks.all(
      () => Desk { name: "another system" }.send("1", attempt(new_york, "2027-03-01T08:50:00Z")),
      () => {
        wait(100ms)
        desk.send("a", dial(new_york))
      },
    )
    expect reported == recorded and summary(repeated) == "attempt_limit, 03-01T11:00"
  })
}

test "no permission is given while the attempt can't be saved" {
  with_server(office_policies(), () => {
    expect summary(dial_about_fraud(desk, "1")) == "allowed"
    set_disk_fault(:full)
    expect error_in(dial_about_fraud(desk, "2")) == "unavailable"
    set_disk_fault(:ok)
    expect summary(dial_about_fraud(desk, "2")) == "allowed"
  })
}

test "a shutdown waits for a write that has begun" {
  with_server(office_policies(), () => {
    set_disk_fault(:slow(1s))
    (reply, _) = tasks.all(
      () => dial_about_fraud(desk, "1"),
      () => {
        wait(100ms)
        send_sigterm()
      },
    )
    expect summary(reply) == "allowed"
  })
}

test "whatever fails, a permission that was given is counted, and its retransmission isn't" {
  with_server(office_policies(), () => {
    began = Clock.now()
    var reply = simulate(() => dial_about_fraud(desk, "1"))

    // The simulation lets a minute pass as it ends a fault, but a console would retransmit sooner.
    set_clock(began)
    if reply == "" or summary(reply) == "error" {
      reply = dial_about_fraud(Desk { name: "retry" }, "1")
    }

    expect summary(reply) == "allowed"

    power_loss()
    start([])
    later = Desk { name: "later" }
    second = dial_about_fraud(later, "2")
    expect summary(second) == "allowed"

    // A fault may move the clock, so the hour is counted from the times in the permissions.
    third = dial_about_fraud(later, "3")
    expect summary(third).starts_with("attempt_limit, ")
    expect next_in(third) == min(next_in(reply), next_in(second)) + 1h
  })
}

test "whatever fails, a withdrawal that was confirmed blocks calls" {
  with_server(office_policies(), () => {
    withdrawal = withdraw("2027-03-01T09:00:00Z")
    reply = simulate(() => desk.send("1", withdrawal))
    if reply != recorded {
      expect Desk { name: "retry" }.send("1", withdrawal) == recorded
    }

    power_loss()
    start([])
    expect summary(dial_about_fraud(Desk { name: "later" }, "2")) == "consent_withdrawn, never"
  })
}
