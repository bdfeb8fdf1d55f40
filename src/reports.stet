// Records what a console reports of a customer, apart from how a call ended.
import ./consent
import ./decision { RequestedTime }
import ./names { RequestId }
import ./outcomes
import ./policy { Client }
import ./protocol {
  Answer, Attempt, Callback, Cancellation, Confirmation, Grant, Problem, Withdrawal, Zones,
}
import ./state { CustomerKey, State }
import ./whereabouts { Whereabouts }

// How far ahead of the server's clock an attempt, a requested time or zones may be dated.
const max_report_lead = 5m

pub fn grant(edit state: State, client: Client, key: CustomerKey, report: Grant, now: Moment) {
  _ = client.terms(report.purpose)
  check_is_past(report.at, now)
  statement = consent.Statement.grant(report.purpose, report.at)
  state.edit_customer(key, it => consent.record(edit it.consent, statement))
}

pub fn withdraw(
  edit state: State,
  client: Client,
  key: CustomerKey,
  report: Withdrawal,
  now: Moment,
) -> Answer {
  // A misspelled purpose would otherwise be confirmed, and stop no calls.
  if report.purpose is some(purpose) { _ = client.terms(purpose) }

  state.edit_customer(key, it => {
    at = consent.withdrawal_time(it.consent, report.at, now)
    consent.record(edit it.consent, :withdrawal(report.purpose, at))
  })

  is_still_granted = consent.is_any_granted(state.customer(key).consent, report.purpose)
  if is_still_granted { :still_granted } else { :recorded }
}

pub fn count_attempt(
  edit state: State,
  key: CustomerKey,
  id: RequestId,
  report: Attempt,
  now: Moment,
) {
  check_is_not_far_ahead(report.at, now)
  state.add_attempt(key, id, report.number, report.at)
}

pub fn set_zones(edit state: State, key: CustomerKey, report: Zones, now: Moment) {
  check_is_not_far_ahead(report.at, now)
  known = Whereabouts {
    zones: report.zones.map(name => Text(name)),
    is_confirmed: report.confirmed,
  }

  state.edit_customer(key, it => it.whereabouts.report(known, report.at))
}

pub fn request_time(edit state: State, key: CustomerKey, report: Callback, now: Moment) {
  check_is_not_far_ahead(report.at, now)
  requested = RequestedTime { from: report.from, until: report.until }
  state.edit_customer(key, it => it.requested_time.report(requested, report.at))
}

pub fn cancel_time(edit state: State, key: CustomerKey, report: Cancellation, now: Moment) {
  check_is_past(report.at, now)
  state.edit_customer(key, it => it.requested_time.report(none, report.at))
}

pub fn confirm_number(edit state: State, key: CustomerKey, report: Confirmation, now: Moment) {
  check_is_past(report.at, now)
  outcomes.confirm(edit state, key, report)
}

// A grant, a cancellation or a confirmation from the future would outrank what's reported next, and
// they only permit calls, so they can wait. A console may round `at` up to the millisecond.
fn check_is_past(at: Moment, now: Moment) fails Problem {
  if at >= now + 1ms { fail future_time(now) }
}

// A report that may block calls can't wait for a fast clock, since another agent could dial first.
fn check_is_not_far_ahead(at: Moment, now: Moment) fails Problem {
  if at > now + max_report_lead { fail future_time(now) }
}

fn future_time(now: Moment) -> Problem {
  Problem { error: :future_time, detail: "the server's clock reads {now}" }
}
