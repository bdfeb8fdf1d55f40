// These tests run the real main on a simulated network, disk and clock.
import server/scenarios { checkpoint, move_clock, send_sigterm }
import ./helpers/desks { Desk, desk, sign }
import ./helpers/messages {
  attempt, callback, cancel_callback, check, either_coast, error_in, grant, london, new_york,
  nowhere, recorded, summary, utc, withdraw, zones,
}
import ./helpers/operator { key_of, set_clock, with_server }
import ./helpers/policy_files { Terms, for_both_clients, office_policies, open_policies }

with scenarios

test "consent is recorded, unless it's a grant from the future" {
  with_server(office_policies(), () => {
    expect desk.send("1", grant("support")) == recorded
    expect desk.send("2", withdraw("2099-01-01T00:00:00Z")) == recorded
    expect error_in(desk.send("3", grant("support", at: "2099-01-01T00:00:00Z"))) == "future_time"
    expect error_in(desk.send("4", `{"type":"grant"}`)) == "malformed"
  })
}

test "a call needs consent, and a withdrawal blocks it until newer consent is recorded" {
  with_server(office_policies(), () => {
    expect desk.send("1", check(london))
      == `{"result":"blocked","reasons":["consent_missing"],"next":null}`
    expect summary(desk.send("2", check(london, "fraud"))) == "clear"
    expect desk.send("3", grant("support")) == recorded
    expect summary(desk.send("4", check(london))) == "clear"

    expect desk.send("5", withdraw("2027-02-10T00:00:00Z")) == recorded
    expect desk.send("6", grant("support", at: "2027-02-09T00:00:00Z")) == recorded
    expect summary(desk.send("7", check(london))) == "consent_withdrawn, never"

    expect desk.send("8", grant("support", at: "2027-02-11T00:00:00Z")) == recorded
    expect summary(desk.send("9", check(london))) == "clear"
    expect summary(desk.send("10", check(london, "fraud"))) == "consent_withdrawn, never"
  })
}

test "a withdrawal with a misspelled field is refused, and one whose purpose is null covers all" {
  policies = for_both_clients([("survey", Terms {}), ("sales", Terms { needs_consent: true })])
  with_server(policies, () => {
    misspelled = `{"type":"withdraw","purpos":"survey","at":"2027-03-01T09:00:00Z"}`
    expect error_in(desk.send("w", misspelled)) == "malformed"
    expect summary(desk.look("survey")) == "clear"

    of_all = `{"type":"withdraw","purpose":null,"at":"2027-03-01T09:00:00Z"}`
    expect desk.send("w", of_all) == recorded
    expect summary(desk.look(each("survey", "sales"))) == "consent_withdrawn, never"
  })
}

test "a withdrawal from a clock that's far ahead blocks at once, but not for good" {
  with_server(office_policies(), () => {
    expect desk.send("1", withdraw("2099-01-01T00:00:00Z")) == recorded
    expect summary(desk.send("2", check(london))) == "consent_withdrawn, never"
    move_clock(1h)
    expect desk.send("3", grant("support", at: "2027-03-01T09:04:00Z")) == recorded
    expect summary(desk.send("4", check(london))) == "consent_withdrawn, never"
    expect desk.send("5", grant("support", at: "2027-03-01T09:10:00Z")) == recorded
    expect summary(desk.send("6", check(london))) == "clear"
  })
}

test "a withdrawal outranks an earlier grant, even if the server's clock has been set back" {
  with_server(office_policies(), () => {
    expect desk.send("1", grant("fraud", at: "2027-03-01T08:50:00Z")) == recorded
    move_clock(-3h)
    expect desk.send("2", withdraw("2027-03-01T09:00:00Z")) == recorded
    expect summary(desk.send("3", check(london, "fraud"))) == "consent_withdrawn, never"
  })
}

test "a grant that's sent again doesn't lift the withdrawal that followed it" {
  with_server(office_policies(), () => {
    // The console's clock is ahead, or the server's is behind.
    granted = Clock.now() + each(10m, 8h, 26h)
    consent = grant("fraud", at: "{granted}")
    expect error_in(desk.send("1", consent)) == "future_time"
    expect desk.send("2", withdraw("{granted + 1m}")) == recorded

    set_clock(granted)
    expect desk.send("1", consent) == recorded
    expect summary(desk.send("3", check(london, "fraud"))) == "consent_withdrawn, never"
  })
}

test "the hour has to suit every zone that the number might be in" {
  with_server(office_policies(), () => {
    expect desk.send("1", grant("support")) == recorded
    expect desk.send("2", check(new_york))
      == `{"result":"blocked","reasons":["outside_hours"],"next":"2027-03-01T14:00:00.000Z"}`
    expect summary(desk.send("3", check(either_coast))) == "outside_hours, 03-01T17:00"
    expect summary(desk.send("4", check(nowhere))) == "zone_unknown, never"
  })
}

test "a customer's recorded zones add to the number's, or replace them once they're confirmed" {
  with_server(office_policies(), () => {
    expect desk.send("1", grant("support")) == recorded
    expect desk.send("2", zones(["America/Chicago"], "2027-02-01T00:00:00Z")) == recorded
    expect summary(desk.send("3", check(new_york))) == "outside_hours, 03-01T15:00"
    expect summary(desk.send("4", check(either_coast))) == "outside_hours, 03-01T17:00"
    expect summary(desk.send("5", check(nowhere))) == "outside_hours, 03-01T15:00"

    expect desk.send("6", zones(["Asia/Manila"], "2027-02-03T00:00:00Z", confirmed: true))
      == recorded
    expect desk.send("7", zones(["America/Denver"], "2027-02-02T00:00:00Z")) == recorded
    expect summary(desk.send("8", check(either_coast))) == "clear"

    // New York's working day and Manila's never meet.
    expect desk.send("9", zones(["Asia/Manila"], "2027-02-04T00:00:00Z")) == recorded
    expect summary(desk.send("10", check(new_york))) == "outside_hours, never"

    expect desk.send("11", zones([], "2027-02-05T00:00:00Z")) == recorded
    expect summary(desk.send("12", check(new_york))) == "outside_hours, 03-01T14:00"
  })
}

test "a report of zones is refused if it can't be right" {
  with_server(office_policies(), () => {
    at = "2027-02-01T00:00:00Z"
    expect error_in(desk.send("1", zones(["Asia/Atlantis"], at))) == "malformed"
    expect error_in(desk.send("1", zones(List.filled(101, Text("UTC")), at))) == "malformed"
    expect error_in(desk.send("1", zones([], at, confirmed: true))) == "malformed"
    expect error_in(desk.send("1", zones(["UTC"], "2027-03-02T00:00:00Z"))) == "future_time"
  })
}

test "consent belongs to one customer of one client" {
  with_server(office_policies(), () => {
    expect desk.send("1", grant("support")) == recorded
    other = each(Desk { client: "globex" }, Desk { customer: "an" })
    expect summary(other.send("2", check(london))) == "consent_missing, never"
  })
}

test "attempts on all of a customer's numbers are counted, in whatever order they're reported" {
  with_server(office_policies(), () => {
    expect desk.send("1", grant("support")) == recorded
    expect desk.send("2", attempt(new_york, "2027-03-01T08:30:00Z")) == recorded
    expect summary(desk.send("3", check(london))) == "attempt_limit, 03-01T10:30"

    expect desk.send("4", attempt(either_coast, "2027-02-28T21:00:00Z")) == recorded
    expect desk.send("5", attempt(london, "2027-02-27T12:00:00Z")) == recorded
    expect desk.send("6", attempt(london, "2027-03-01T07:00:00+08:00")) == recorded

    // There's room at 21:00, but by then London has closed.
    expect summary(desk.send("7", check(london))) == "attempt_limit, 03-02T09:00"
    expect summary(desk.send("8", check(new_york))) == "outside_hours attempt_limit, 03-01T21:00"
    expect error_in(desk.send("9", attempt(london, "2027-03-02T00:00:00Z"))) == "future_time"
  })
}

test "a retransmitted attempt is counted once, and only for its own client and customer" {
  with_server(office_policies(), () => {
    report = attempt(london, "2027-03-01T08:30:00Z")
    for _ in 0..3 { expect desk.send("1", report) == recorded }
    expect summary(desk.send("2", check(london, "fraud"))) == "clear"
    expect desk.send("3", report) == recorded
    expect summary(desk.send("4", check(london, "fraud"))) == "attempt_limit, 03-01T09:30"

    other = each(Desk { client: "globex" }, Desk { customer: "an" })
    expect summary(other.send("5", check(london, "fraud"))) == "clear"
  })
}

test "a copy is known by what it says, and not by how its JSON is written" {
  with_server(open_policies(), () => {
    expect desk.send("x", attempt(new_york, "2027-03-01T08:50:00Z")) == recorded
    action = `{ "at" : "2027-03-01T16:50:00+08:00", "number": "+12125550100",  "type": "attempt" }`
    expect desk.send_body(`{ "action": ` + action + `, "customer": "ann", "id": "x" }`) == recorded
    expect summary(desk.look("billing")) == "clear"
    expect error_in(desk.send("x", attempt(new_york, "2027-03-01T08:50:01Z"))) == "id_reused"
  })
}

test "a client can't use one id for two requests, but another client can use it" {
  with_server(office_policies(), () => {
    expect desk.send("1", grant("support")) == recorded
    expect error_in(desk.send("1", grant("fraud"))) == "id_reused"
    expect error_in(Desk { customer: "bo" }.send("1", grant("support"))) == "id_reused"
    expect Desk { client: "globex" }.send("1", grant("fraud")) == recorded
  })
}

test "a call waits for the requested time, and the policy says whether it may come later" {
  with_server(office_policies(), () => {
    expect desk.send("1", grant("support")) == recorded
    expect desk.send("2", callback(utc("2027-03-01T11:00"), utc("2027-03-01T12:00"))) == recorded
    expect summary(desk.send("3", check(london))) == "before_requested_time, 03-01T11:00"
    expect summary(desk.send("4", check(london, "fraud"))) == "before_requested_time, 03-01T11:00"

    move_clock(2h)
    expect summary(desk.send("5", check(london))) == "clear"

    move_clock(1h)
    expect summary(desk.send("6", check(london))) == "after_requested_time, never"
    expect summary(desk.send("7", check(london, "fraud"))) == "clear"
  })
}

test "a requested time doesn't override the hours or the limits" {
  with_server(office_policies(), () => {
    expect desk.send("1", grant("support")) == recorded
    expect desk.send("2", callback(utc("2027-03-01T21:00"), utc("2027-03-01T22:00"))) == recorded
    expect summary(desk.send("3", check(london))) == "before_requested_time, never"

    expect desk.send("4", callback(utc("2027-03-01T09:30"), utc("2027-03-01T11:00"))) == recorded
    expect desk.send("5", attempt(london, "2027-03-01T08:15:00Z")) == recorded
    expect summary(desk.send("6", check(london)))
      == "attempt_limit before_requested_time, 03-01T10:15"
  })
}

test "the newest request or cancellation stands, in whatever order they arrive" {
  with_server(office_policies(), () => {
    fraud = check(london, "fraud")
    newer = callback(utc("2027-03-02T11:00"), utc("2027-03-02T12:00"), at: utc("2027-02-10T00:00"))
    expect desk.send("1", newer) == recorded
    expect desk.send("2", callback(utc("2027-03-01T11:00"), utc("2027-03-01T12:00"))) == recorded
    expect desk.send("3", cancel_callback("2027-02-09T00:00:00Z")) == recorded
    expect summary(desk.send("4", fraud)) == "before_requested_time, 03-02T11:00"

    expect desk.send("5", cancel_callback("2027-02-11T00:00:00Z")) == recorded
    expect desk.send("6", newer) == recorded
    expect summary(desk.send("7", fraud)) == "clear"
  })
}

test "a requested time may be centuries away, but not empty or reported from the future" {
  with_server(office_policies(), () => {
    far = utc("2999-12-31T23:00")
    expect desk.send("1", callback(far, none)) == recorded
    expect desk.send("2", check(london, "fraud")).contains(`"next":"2999-12-31T23:00:00.000Z"`)
    expect error_in(desk.send("3", callback(utc("9999-12-31T23:00"), none))) == "malformed"
    expect error_in(desk.send("3", callback(utc("2027-03-01T11:00"), utc("2027-03-01T11:00"))))
      == "malformed"
    expect error_in(desk.send("3", callback(far, none, at: utc("2028-02-01T00:00"))))
      == "future_time"
    expect error_in(desk.send("3", cancel_callback("2028-01-01T00:00:00Z"))) == "future_time"
  })
}

test "a requested time whose end is null has no end" {
  with_server(office_policies(), () => {
    expect desk.send("1", grant("support")) == recorded
    times = `"from":"2027-03-01T11:00:00Z","until":null,"at":"2027-02-01T00:00:00Z"`
    expect desk.send("2", `{"type":"callback",` + times + "}") == recorded
    expect summary(desk.send("3", check(london))) == "before_requested_time, 03-01T11:00"
    move_clock(7 * 24h + 2h)
    expect summary(desk.send("4", check(london))) == "clear"
  })
}

test "a purpose that the policy doesn't have is an error" {
  with_server(office_policies(), () => {
    misspelled = `{"type":"withdraw","purpose":"sales","at":"2027-02-01T00:00:00Z"}`
    for action in [check(london, "sales"), grant("sales"), misspelled] {
      expect error_in(desk.send("1", action)) == "unknown_purpose"
    }
  })
}

test "a datagram that its client didn't sign gets no reply" {
  with_server(office_policies(), () => {
    body = `{"id":"1","customer":"ann","action":` + grant("support") + "}"
    expect desk.send_datagram(body) == ""
    expect desk.send_datagram("acme {sign(key_of("globex"), "request acme {body}")} {body}") == ""
    expect Desk { client: "stranger" }.send_body(body) == ""
    expect desk.send_body(body) == recorded
  })
}

test "a signature in upper case gets no reply, and its request isn't carried out" {
  with_server(office_policies(), () => {
    body = `{"id":"1","customer":"ann","action":` + grant("support") + "}"
    signature = sign(key_of("acme"), "request acme {body}").upper_ascii()
    expect desk.send_datagram("acme {signature} {body}") == ""
    expect summary(desk.send("2", check(london))) == "consent_missing, never"
  })
}

test "a datagram may have 8,192 bytes, and a longer one gets no reply and changes nothing" {
  with_server(office_policies(), () => {
    body = `{"id":"1","customer":"ann","action":` + grant("support") + "}"
    room = 8_192 - "acme {sign("any key", "")} ".size
    expect desk.send_body(body.pad_end(room + 1)) == ""
    expect summary(desk.send("2", check(london))) == "consent_missing, never"
    expect desk.send_body(body.pad_end(room)) == recorded
  })
}

test "the server stops cleanly" {
  with_server(office_policies(), () => {
    since = checkpoint()
    send_sigterm()
    expect since.exit_codes() == [0]
  })
}
