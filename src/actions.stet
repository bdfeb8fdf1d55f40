// Carries out each request once, however often it's sent. Nothing here waits, or reads the clock.
import json
import ./call_spec { facts_of }
import ./calls
import ./names { ClientId }
import ./outcome_spec
import ./outcomes
import ./policy { Client }
import ./protocol { Answer, Problem, Request }
import ./receipt_spec
import ./report_spec
import ./reports
import ./state { CustomerKey, Receipt, State }

// Carries out a request, unless it's a retransmission of one that has been carried out already.
pub fn apply_once(edit state: State, client: Client, request: Request, now: Moment) -> Answer {
  spec key = (client.id, request.customer)
  spec earlier = (old state).receipts.row((client.id, request.id))
  spec is_new = earlier is none
  spec was = (old state).saved_customer(key)

  // ## How each kind of request is answered

  // A new dial is allowed exactly when no reason applies, and only then saves an attempt.
  claim if is_new and request.action is :dial(call) {
    if facts_of(old state, client.policy, key, call) is some(facts) {
      succeeds
        and facts.justify_dial(result, now)
        and call_spec.counts_if_allowed(old state, state, key, request.id, result)
    } else {
      fails Problem { error: :unknown_purpose, .. }
    }
  }

  // A new report is recorded unless there's cause to refuse it. Only an attempt counts as one.
  claim if is_new and request.action is not :dial(_) | :check(_) | :outcome(_) {
    if report_spec.refusal(client.policy, request.action, now) is some(code) {
      fails problem and problem.error == code
    } else {
      succeeds and report_spec.is_recorded(old state, state, key, request, result)
    }
  }

  // So is a new outcome. Only a call's first `not_dialed` changes the attempts.
  claim if is_new and request.action is :outcome(report) {
    if outcome_spec.refusal(old state, key, report) is some(code) {
      fails problem and problem.error == code
    } else {
      succeeds
        and result is :recorded
        and outcome_spec.gives_back_if_not_dialed(old state, state, key, report)
    }
  }

  // A retransmission gets the first answer, unless it's a dial that's too old, has an outcome or is
  // no longer welcome.
  claim if earlier is some(first) {
    if receipt_spec.refusal(old state, client, request, first, now) is some(code) {
      fails problem and problem.error == code
    } else {
      succeeds and receipt_spec.justifies_answer(old state, client, request, first, result, now)
    }
  }

  // ## What a request changes

  // One that's refused changes nothing, and nor does one whose id has been used.
  claim if fails or not is_new { identical(state, old state) }

  // Any other uses up its id. Each part of the customer's records is set by its own kind of report,
  // and by no other request.
  claim if succeeds and is_new {
    receipt_spec.uses_up_id(old state, state, client, request, result, now)
      and report_spec.sets_consent(was, state.saved_customer(key), request.action, now)
      and report_spec.sets_zones(was, state.saved_customer(key), request.action)
      and report_spec.sets_requested_time(was, state.saved_customer(key), request.action)
      and outcome_spec.sets_outcomes(old state, state, key, request.action)
      and outcome_spec.sets_last_reached(old state, state, key, request.action)
      and outcome_spec.sets_wrong_numbers(old state, state, key, request.action)
      and outcome_spec.sets_confirmations(old state, state, key, request.action)
  }

  // It leaves alone every other customer, and all that belongs to another client.
  claim every other: CustomerKey { other == key or state.agrees_on_customer(old state, other) }
  claim every other: ClientId { other == client.id or state.agrees_with(old state, other) }

  // ## What the customer can count on

  // No reply, first or repeated, permits a call over a limit, to a wrong number, during my rest, or
  // by a zone whose name would now be refused.
  claim if succeeds and result is :allowed(_) and request.action is :dial(call) {
    call_spec.others_leave_room(old state, client.policy, key, call, request.id, now)
      and not outcome_spec.rings_a_stranger(old state, key, call)
      and not outcome_spec.breaks_a_rest(old state, client.policy, key, call, now)
      and not call_spec.trusts_a_refused_zone(old state, client.policy, key, call)
  }

  // My withdrawal stops calls unless I gave consent after it, and the agent is told if it doesn't.
  claim if succeeds and is_new and request.action is :withdraw(withdrawal) {
    report_spec.stops_calls(was, state.saved_customer(key), withdrawal)
      and report_spec.tells_of_consent(result, state.saved_customer(key), withdrawal.purpose)
      and report_spec.keeps_date(state.saved_customer(key), withdrawal, now)
  }

  // Even if the console is five minutes fast, the time that I asked for holds off every earlier
  // call at once, unless a report with a later date stands.
  claim if is_new and request.action is :callback(callback) and callback.at <= now + 5m {
    succeeds
      and (callback.at < was.requested_time.at
        or call_spec.holds_off_calls(state, client.policy, key, until: callback.from))
  }

  // And a call that it reports is at once among those that the limits count.
  claim if is_new and request.action is :attempt(attempt) and attempt.at <= now + 5m {
    succeeds and state.attempt_times(key).has(attempt.at)
  }

  // An attempt is given back only by `not_dialed` for that very dial.
  claim outcome_spec.loses_only_unused_dials(old state, state, key, request.action)

  proof call_spec.permissions_heed_outcomes(state, client.policy, key, now)
  proof call_spec.permissions_leave_room(
    state,
    client.policy,
    key,
    request.id,
    earlier?.at else now,
    now,
  )

  request_json = json.encode(request)
  if state.receipts.get((client.id, request.id)) is some(receipt) {
    if receipt.request_json != request_json {
      fail Problem { error: :id_reused, detail: "a different request has had this id" }
    }

    :dial(call) = request.action else return receipt.answer
    return calls.repeat_dial(state, client, request, call, receipt, now)
  }

  answer = apply(edit state, client, request, now)
  state.receipts.insert((client.id, request.id), Receipt { request_json, at: now, answer })
  answer
}

fn apply(edit state: State, client: Client, request: Request, now: Moment) -> Answer {
  key = (client.id, request.customer)
  match request.action {
    :dial(call) => return calls.dial(edit state, client, request, call, now)
    :check(call) => return calls.check(state, client, request.customer, call, now)
    :withdraw(withdrawal) => return reports.withdraw(edit state, client, key, withdrawal, now)
    :grant(grant) => reports.grant(edit state, client, key, grant, now)
    :attempt(attempt) => reports.count_attempt(edit state, key, request.id, attempt, now)
    :zones(report) => reports.set_zones(edit state, key, report, now)
    :callback(callback) => reports.request_time(edit state, key, callback, now)
    :cancel_callback(cancellation) => reports.cancel_time(edit state, key, cancellation, now)
    :confirm_number(confirmation) => reports.confirm_number(edit state, key, confirmation, now)
    :outcome(report) => outcomes.record(edit state, key, report)
  }

  :recorded
}
