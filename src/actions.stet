// Carries out each request once, however often it's sent. Nothing here waits, or reads the clock.
import json
import ./call_spec { facts_of }
import ./calls
import ./consent
import ./names { ClientId, Purpose, RequestId }
import ./outcome_spec
import ./outcomes
import ./policy { Client }
import ./protocol { Answer, Call, Problem, Request }
import ./report_spec
import ./reports
import ./state { CustomerKey, Receipt, State }

// Carries out a request, unless it's a retransmission of one that has been carried out already.
pub fn apply_once(edit state: State, client: Client, request: Request, now: Moment) -> Answer {
  spec key = (client.id, request.customer)
  spec earlier = (old state).receipts.row((client.id, request.id))

  // A request that's refused changes nothing, and nor does one whose id has been used.
  claim if fails or earlier is not none { identical(state, old state) }

  // Any other uses up its id.
  claim if succeeds and earlier is none {
    state.receipts.differs_only_at(old state.receipts, (client.id, request.id))
      and state.receipts.row((client.id, request.id)) is some(saved)
      and saved.request_json == json.encode(request)
      and saved.at == now
      and saved.answer == result
  }

  // It leaves alone every other customer, and all that belongs to another client.
  claim every other: CustomerKey { other == key or state.agrees_on_customer(old state, other) }
  claim every other: ClientId { other == client.id or state.agrees_with(old state, other) }

  // A new dial is allowed exactly when no reason applies, and only then saves an attempt.
  claim if earlier is none and request.action is :dial(call) {
    if facts_of(old state, client.policy, key, call) is some(facts) {
      succeeds
        and facts.justify_dial(result, now)
        and call_spec.counts_if_allowed(old state, state, key, request.id, result)
    } else {
      fails Problem { error: :unknown_purpose, .. }
    }
  }

  // A new report is recorded unless there's cause to refuse it. Only an attempt counts as one.
  claim if earlier is none and request.action is not :dial(_) | :check(_) | :outcome(_) {
    if report_spec.refusal(client.policy, request.action, now) is some(code) {
      fails problem and problem.error == code
    } else if request.action is :attempt(attempt) {
      succeeds
        and result is :recorded
        and state.has_one_more_attempt(old state, key, request.id, attempt.at)
    } else {
      succeeds
        and (result is :recorded or (result is :still_granted and request.action is :withdraw(_)))
        and state.has_attempts_of(old state)
    }
  }

  // So is a new outcome. Only a call's first `not_dialed` changes the attempts.
  claim if earlier is none and request.action is :outcome(report) {
    if outcome_spec.refusal(old state, key, report) is some(code) {
      fails problem and problem.error == code
    } else {
      succeeds
        and result is :recorded
        and outcome_spec.gives_back_if_not_dialed(old state, state, key, report)
    }
  }

  // Each part of the customer's record is set by its own kind of report, and by no other request.
  spec was = (old state).saved_customer(key)
  claim if succeeds and earlier is none {
    report_spec.sets_consent(was, state.saved_customer(key), request.action, now)
      and report_spec.sets_zones(was, state.saved_customer(key), request.action)
      and report_spec.sets_requested_time(was, state.saved_customer(key), request.action)
  }

  claim if succeeds and earlier is none {
    outcome_spec.sets_outcomes(old state, state, key, request.action)
      and outcome_spec.sets_last_reached(old state, state, key, request.action)
      and outcome_spec.sets_wrong_numbers(old state, state, key, request.action)
      and outcome_spec.sets_confirmations(old state, state, key, request.action)
  }

  // Whatever the server's clock reads, my withdrawal stops calls unless I gave consent after it.
  claim if succeeds and earlier is none and request.action is :withdraw(withdrawal) {
    every purpose: Purpose {
      if (withdrawal.purpose else purpose) == purpose {
        consent.standing(state.saved_customer(key).consent, purpose) is :withdrawn
          or any said in was.consent {
            said is :grant(named, at) and named == purpose and at > withdrawal.at
          }
      }
    }
  }

  // A plain `recorded` means that every purpose that it covers is blocked. Otherwise the agent is
  // told that one of them is still granted, and it is.
  claim if succeeds and earlier is none and request.action is :withdraw(withdrawal) {
    report_spec.tells_of_consent(result, state.saved_customer(key), withdrawal.purpose)
  }

  // It keeps its date if the clocks are within two days, so an earlier grant that arrives late
  // can't lift it either.
  claim if succeeds and earlier is none and request.action is :withdraw(withdrawal) {
    if withdrawal.at <= now + 48h {
      said = consent.Statement.withdrawal(withdrawal.purpose, withdrawal.at)
      consent.remembers(state.saved_customer(key).consent, said)
    }
  }

  // Even if the console is five minutes fast, the time that I asked for holds off every earlier
  // call at once, unless a report with a later date stands.
  claim if earlier is none and request.action is :callback(callback) and callback.at <= now + 5m {
    succeeds
      and (callback.at < was.requested_time.at or every call: Call {
        if facts_of(state, client.policy, key, call) is some(facts) {
          every at: Moment {
            callback.from <= at or facts.has_reason(:before_requested_time, at)
          }
        }
      })
  }

  // And a call that it reports is at once among those that the limits count.
  claim if earlier is none and request.action is :attempt(attempt) and attempt.at <= now + 5m {
    succeeds and state.attempt_times(key).has(attempt.at)
  }

  // A retransmission gets the first answer, unless it's a dial that's too old, has an outcome or is
  // no longer welcome.
  claim if earlier is some(first) {
    if first.request_json != json.encode(request) {
      fails Problem { error: :id_reused, .. }
    } else if request.action is :dial(_) and not (first.at - 1m <= now <= first.at + 1m) {
      fails Problem { error: :expired, .. }
    } else if request.action is :dial(_)
        and (old state).saved_outcome(key, request.id) is not none {
      fails Problem { error: :expired, .. }
    } else if request.action is :dial(call) and first.answer is :allowed(_) {
      if facts_of(old state, client.policy, key, call) is some(facts) {
        others = (old state).other_attempt_times(key, request.id, first.at)
        succeeds and facts.justify_repeat(others, result, first.answer, now)
      } else {
        fails Problem { error: :unknown_purpose, .. }
      }
    } else {
      succeeds and result == first.answer
    }
  }

  // No reply, first or repeated, permits a call when my other attempts already fill a limit.
  claim if succeeds and result is :allowed(_) and request.action is :dial(call) {
    call_spec.others_leave_room(old state, client.policy, key, call, request.id, now)
  }

  // Nor does one permit a call to a wrong number, or one that breaks my rest.
  claim if succeeds and result is :allowed(_) and request.action is :dial(call) {
    not outcome_spec.rings_a_stranger(old state, key, call)
      and not outcome_spec.breaks_a_rest(old state, client.policy, key, call, now)
  }

  // Nor does one go by a zone whose name would now be refused, whichever build saved it.
  claim if succeeds and result is :allowed(_) and request.action is :dial(call) {
    not call_spec.trusts_a_refused_zone(old state, client.policy, key, call)
  }

  // An attempt is given back only by `not_dialed` for that very dial. It then has an outcome for
  // good, so every copy of it is expired.
  claim every id: RequestId {
    if state.has_lost_attempt(old state, key, id) {
      request.action is :outcome(report)
        and report.call == id
        and report.outcome is :not_dialed
        and outcome_spec.named_call(old state, key, id)?.was_permitted == true
        and state.saved_outcome(key, id) is not none
    }
  }

  proof call_spec.permissions_heed_outcomes(state, client.policy, key, now)
  proof call_spec.permissions_leave_room(
    state,
    client.policy,
    key,
    request.id,
    earlier?.at else now,
    now,
  )

  request_json = json.encode(request)
  if state.receipts.get((client.id, request.id)) is some(receipt) {
    if receipt.request_json != request_json {
      fail Problem { error: :id_reused, detail: "a different request has had this id" }
    }

    :dial(call) = request.action else return receipt.answer
    return calls.repeat_dial(state, client, request, call, receipt, now)
  }

  answer = apply(edit state, client, request, now)
  state.receipts.insert((client.id, request.id), Receipt { request_json, at: now, answer })
  answer
}

fn apply(edit state: State, client: Client, request: Request, now: Moment) -> Answer {
  key = (client.id, request.customer)
  match request.action {
    :dial(call) => return calls.dial(edit state, client, request, call, now)
    :check(call) => return calls.check(state, client, request.customer, call, now)
    :withdraw(withdrawal) => return reports.withdraw(edit state, client, key, withdrawal, now)
    :grant(grant) => reports.grant(edit state, client, key, grant, now)
    :attempt(attempt) => reports.count_attempt(edit state, key, request.id, attempt, now)
    :zones(report) => reports.set_zones(edit state, key, report, now)
    :callback(callback) => reports.request_time(edit state, key, callback, now)
    :cancel_callback(cancellation) => reports.cancel_time(edit state, key, cancellation, now)
    :confirm_number(confirmation) => reports.confirm_number(edit state, key, confirmation, now)
    :outcome(report) => outcomes.record(edit state, key, report)
  }

  :recorded
}
