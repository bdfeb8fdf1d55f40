// Carries out requests on the State. Nothing here waits, or reads the clock.
import json
import tzdata
import zone { Zone }
import ./attempts { NewestFirst }
import ./call_spec { facts_of }
import ./consent
import ./decision { Case, Reason, RequestedTime, Verdict }
import ./outcome_spec
import ./names { ClientId, CustomerId, Purpose, RequestId }
import ./numbers { NumberReports }
import ./outcomes
import ./policy { Policy, Terms }
import ./protocol { Answer, Blockage, Call, Clearance, Problem, Request }
import ./report_spec
import ./state { Customer, CustomerKey, Receipt, State }
import ./whereabouts { Whereabouts }
import ./zone_names

// How long a dial may be retransmitted. A later copy could be a second call under the old id.
const repeat_period = 1m

// How far ahead of the server's clock an attempt, a requested time or zones may be dated.
const max_report_lead = 5m

pub data Client { id: ClientId, policy: read Policy }

fn Client.terms(self, purpose: Purpose) -> Terms fails Problem {
  @policy.purposes.get(purpose)
    else fail Problem { error: :unknown_purpose, detail: "the policy has no purpose {purpose}" }
}

// Carries out a request, unless it's a retransmission of one that has been carried out already.
pub fn apply_once(edit state: State, client: Client, request: Request, now: Moment) -> Answer {
  spec key = (client.id, request.customer)
  spec earlier = (old state).receipts.row((client.id, request.id))

  // A request that's refused changes nothing, and nor does one whose id has been used.
  claim if fails or earlier is not none { identical(state, old state) }

  // Any other uses up its id.
  claim if succeeds and earlier is none {
    state.receipts.differs_only_at(old state.receipts, (client.id, request.id))
      and state.receipts.row((client.id, request.id)) is some(saved)
      and saved.request_json == json.encode(request)
      and saved.at == now
      and saved.answer == result
  }

  // It leaves alone every other customer, and all that belongs to another client.
  claim every other: CustomerKey { other == key or state.agrees_on_customer(old state, other) }
  claim every other: ClientId { other == client.id or state.agrees_with(old state, other) }

  // A new dial is allowed exactly when no reason applies, and only then saves an attempt.
  claim if earlier is none and request.action is :dial(call) {
    if facts_of(old state, client.policy, key, call) is some(facts) {
      succeeds
        and facts.justify_dial(result, now)
        and counts_if_allowed(old state, state, key, request.id, result)
    } else {
      fails Problem { error: :unknown_purpose, .. }
    }
  }

  // A new report is recorded unless there's cause to refuse it. Only an attempt counts as one.
  claim if earlier is none and request.action is not :dial(_) | :check(_) | :outcome(_) {
    if report_spec.refusal(client.policy, request.action, now) is some(code) {
      fails problem and problem.error == code
    } else if request.action is :attempt(attempt) {
      succeeds
        and result is :recorded
        and state.has_one_more_attempt(old state, key, request.id, attempt.at)
    } else {
      succeeds
        and (result is :recorded or (result is :still_granted and request.action is :withdraw(_)))
        and state.has_attempts_of(old state)
    }
  }

  // So is a new outcome. Only a call's first `not_dialed` changes the attempts.
  claim if earlier is none and request.action is :outcome(report) {
    if outcome_spec.refusal(old state, key, report) is some(code) {
      fails problem and problem.error == code
    } else {
      succeeds
        and result is :recorded
        and outcome_spec.gives_back_if_not_dialed(old state, state, key, report)
    }
  }

  // Each part of the customer's record is set by its own kind of report, and by no other request.
  spec was = (old state).saved_customer(key)
  claim if succeeds and earlier is none {
    report_spec.sets_consent(was, state.saved_customer(key), request.action, now)
      and report_spec.sets_zones(was, state.saved_customer(key), request.action)
      and report_spec.sets_requested_time(was, state.saved_customer(key), request.action)
  }

  claim if succeeds and earlier is none {
    outcome_spec.sets_outcomes(old state, state, key, request.action)
      and outcome_spec.sets_last_reached(old state, state, key, request.action)
      and outcome_spec.sets_wrong_numbers(old state, state, key, request.action)
      and outcome_spec.sets_confirmations(old state, state, key, request.action)
  }

  // Whatever the server's clock reads, my withdrawal stops calls unless I gave consent after it.
  claim if succeeds and earlier is none and request.action is :withdraw(withdrawal) {
    every purpose: Purpose {
      if (withdrawal.purpose else purpose) == purpose {
        consent.standing(state.saved_customer(key).consent, purpose) is :withdrawn
          or any said in was.consent {
            said is :grant(named, at) and named == purpose and at > withdrawal.at
          }
      }
    }
  }

  // A plain `recorded` means that every purpose that it covers is blocked. Otherwise the agent is
  // told that one of them is still granted, and it is.
  claim if succeeds and earlier is none and request.action is :withdraw(withdrawal) {
    report_spec.tells_of_consent(result, state.saved_customer(key), withdrawal.purpose)
  }

  // It keeps its date if the clocks are within two days, so an earlier grant that arrives late
  // can't lift it either.
  claim if succeeds and earlier is none and request.action is :withdraw(withdrawal) {
    if withdrawal.at <= now + 48h {
      said = consent.Statement.withdrawal(withdrawal.purpose, withdrawal.at)
      consent.remembers(state.saved_customer(key).consent, said)
    }
  }

  // Even if the console is five minutes fast, the time that I asked for holds off every earlier
  // call at once, unless a report with a later date stands.
  claim if earlier is none and request.action is :callback(callback) and callback.at <= now + 5m {
    succeeds
      and (callback.at < was.requested_time.at or every call: Call {
        if facts_of(state, client.policy, key, call) is some(facts) {
          every at: Moment {
            callback.from <= at or facts.has_reason(:before_requested_time, at)
          }
        }
      })
  }

  // And a call that it reports is at once among those that the limits count.
  claim if earlier is none and request.action is :attempt(attempt) and attempt.at <= now + 5m {
    succeeds and state.attempt_times(key).has(attempt.at)
  }

  // A retransmission gets the first answer, unless it's a dial that's too old, has an outcome or is
  // no longer welcome.
  claim if earlier is some(first) {
    if first.request_json != json.encode(request) {
      fails Problem { error: :id_reused, .. }
    } else if request.action is :dial(_) and not (first.at - 1m <= now <= first.at + 1m) {
      fails Problem { error: :expired, .. }
    } else if request.action is :dial(_)
        and (old state).saved_outcome(key, request.id) is not none {
      fails Problem { error: :expired, .. }
    } else if request.action is :dial(call) and first.answer is :allowed(_) {
      if facts_of(old state, client.policy, key, call) is some(facts) {
        others = (old state).other_attempt_times(key, request.id, first.at)
        succeeds and facts.justify_repeat(others, result, first.answer, now)
      } else {
        fails Problem { error: :unknown_purpose, .. }
      }
    } else {
      succeeds and result == first.answer
    }
  }

  // No reply, first or repeated, permits a call when my other attempts already fill a limit.
  claim if succeeds and result is :allowed(_) and request.action is :dial(call) {
    call_spec.others_leave_room(old state, client.policy, key, call, request.id, now)
  }

  // Nor does one permit a call to a wrong number, or one that breaks my rest.
  claim if succeeds and result is :allowed(_) and request.action is :dial(call) {
    not outcome_spec.rings_a_stranger(old state, key, call)
      and not outcome_spec.breaks_a_rest(old state, client.policy, key, call, now)
  }

  // Nor does one go by a zone whose name would now be refused, whichever build saved it.
  claim if succeeds and result is :allowed(_) and request.action is :dial(call) {
    not call_spec.trusts_a_refused_zone(old state, client.policy, key, call)
  }

  // An attempt is given back only by `not_dialed` for that very dial. It then has an outcome for
  // good, so every copy of it is expired.
  claim every id: RequestId {
    if state.has_lost_attempt(old state, key, id) {
      request.action is :outcome(report)
        and report.call == id
        and report.outcome is :not_dialed
        and outcome_spec.named_call(old state, key, id)?.was_permitted == true
        and state.saved_outcome(key, id) is not none
    }
  }

  proof call_spec.permissions_heed_outcomes(state, client.policy, key, now)
  proof call_spec.permissions_leave_room(
    state,
    client.policy,
    key,
    request.id,
    earlier?.at else now,
    now,
  )

  request_json = json.encode(request)
  if state.receipts.get((client.id, request.id)) is some(receipt) {
    if receipt.request_json != request_json {
      fail Problem { error: :id_reused, detail: "a different request has had this id" }
    }

    :dial(call) = request.action else return receipt.answer
    return repeat_dial(state, client, request, call, receipt, now)
  }

  answer = apply(edit state, client, request, now)
  state.receipts.insert((client.id, request.id), Receipt { request_json, at: now, answer })
  answer
}

fn apply(edit state: State, client: Client, request: Request, now: Moment) -> Answer {
  key = (client.id, request.customer)
  match request.action {
    :dial(call) => return dial(edit state, client, request, call, now)
    :check(call) => return check(state, client, request.customer, call, now)
    :grant(grant) => {
      _ = client.terms(grant.purpose)
      check_is_past(grant.at, now)
      statement = consent.Statement.grant(grant.purpose, grant.at)
      state.edit_customer(key, it => consent.record(edit it.consent, statement))
    }
    :withdraw(withdrawal) => {
      // A misspelled purpose would otherwise be confirmed, and stop no calls.
      if withdrawal.purpose is some(purpose) { _ = client.terms(purpose) }

      state.edit_customer(key, it => {
        at = consent.withdrawal_time(it.consent, withdrawal.at, now)
        consent.record(edit it.consent, :withdrawal(withdrawal.purpose, at))
      })

      if consent.is_any_granted(state.customer(key).consent, withdrawal.purpose) {
        return :still_granted
      }
    }
    :attempt(attempt) => {
      check_is_not_far_ahead(attempt.at, now)
      state.add_attempt(key, request.id, attempt.number, attempt.at)
    }
    :zones(report) => {
      check_is_not_far_ahead(report.at, now)
      known = Whereabouts {
        zones: report.zones.map(name => Text(name)),
        is_confirmed: report.confirmed,
      }

      state.edit_customer(key, it => it.whereabouts.report(known, report.at))
    }
    :callback(callback) => {
      check_is_not_far_ahead(callback.at, now)
      requested = RequestedTime { from: callback.from, until: callback.until }
      state.edit_customer(key, it => it.requested_time.report(requested, callback.at))
    }
    :cancel_callback(cancellation) => {
      check_is_past(cancellation.at, now)
      state.edit_customer(key, it => it.requested_time.report(none, cancellation.at))
    }
    :outcome(report) => outcomes.record(edit state, key, report)
    :confirm_number(confirmation) => {
      check_is_past(confirmation.at, now)
      outcomes.confirm(edit state, key, confirmation)
    }
  }

  :recorded
}

// A grant, a cancellation or a confirmation from the future would outrank what's reported next, and
// they only permit calls, so they can wait. A console may round `at` up to the millisecond.
fn check_is_past(at: Moment, now: Moment) fails Problem {
  if at >= now + 1ms { fail future_time(now) }
}

// A report that may block calls can't wait for a fast clock, since another agent could dial first.
fn check_is_not_far_ahead(at: Moment, now: Moment) fails Problem {
  if at > now + max_report_lead { fail future_time(now) }
}

fn future_time(now: Moment) -> Problem {
  Problem { error: :future_time, detail: "the server's clock reads {now}" }
}

fn dial(edit state: State, client: Client, request: Request, call: Call, now: Moment) -> Answer {
  spec key = (client.id, request.customer)
  claim if facts_of(old state, client.policy, key, call) is some(facts) {
    succeeds
      and facts.justify_dial(result, now)
      and counts_if_allowed(old state, state, key, request.id, result)
  }

  verdict = decision.decide(gather_case(state, client, request.customer, call), now)
  if not verdict.reasons.is_empty() { return blocked(verdict) }
  state.add_attempt((client.id, request.customer), request.id, call.number, now)
  :allowed(Clearance { next: now })
}

spec fn counts_if_allowed(
  before: State,
  after: State,
  key: CustomerKey,
  id: RequestId,
  answer: Answer,
) -> Bool {
  if answer is :allowed(clearance) {
    after.has_one_more_attempt(before, key, id, clearance.next)
  } else {
    after.has_attempts_of(before)
  }
}

pub fn check(
  state: State,
  client: Client,
  customer: CustomerId,
  call: Call,
  now: Moment,
) -> Answer {
  claim if facts_of(state, client.policy, (client.id, customer), call) is some(facts) {
    succeeds and match result {
      :clear(clearance) => facts.allow(now) and clearance.next == now
      :blocked(blockage) => facts.explain(blockage, now)
      else => false
    }
  } else {
    fails Problem { error: :unknown_purpose, .. }
  }

  claim if succeeds and result is :clear(_) {
    not outcome_spec.rings_a_stranger(state, (client.id, customer), call)
      and not outcome_spec.breaks_a_rest(state, client.policy, (client.id, customer), call, now)
      and not call_spec.trusts_a_refused_zone(state, client.policy, (client.id, customer), call)
  }

  proof call_spec.permissions_heed_outcomes(state, client.policy, (client.id, customer), now)
  verdict = decision.decide(gather_case(state, client, customer, call), now)
  if verdict.reasons.is_empty() { :clear(Clearance { next: now }) } else { blocked(verdict) }
}

// A dial that was blocked stays blocked, so a stray copy of it can't use up an attempt. One that
// was allowed is checked again, with every attempt but its own, since the customer may have
// withdrawn consent or been called while the reply was lost.
fn repeat_dial(
  state: State,
  client: Client,
  request: Request,
  call: Call,
  receipt: Receipt,
  now: Moment,
) -> Answer {
  claim if not (receipt.at - 1m <= now <= receipt.at + 1m) {
    fails Problem { error: :expired, .. }
  } else if state.saved_outcome((client.id, request.customer), request.id) is not none {
    fails Problem { error: :expired, .. }
  } else if receipt.answer is not :allowed(_) {
    succeeds and result == receipt.answer
  } else if facts_of(state, client.policy, (client.id, request.customer), call) is some(facts) {
    others = state.other_attempt_times((client.id, request.customer), request.id, receipt.at)
    succeeds and facts.justify_repeat(others, result, receipt.answer, now)
  } else {
    fails Problem { error: :unknown_purpose, .. }
  }

  key = (client.id, request.customer)
  if (now - receipt.at).abs() > repeat_period or state.outcome(key, request.id) is not none {
    fail Problem { error: :expired, detail: "ask again with a new id" }
  }

  if receipt.answer is not :allowed(_) { return receipt.answer }

  case = gather_case(state, client, request.customer, call)

  // The case has as many attempts as the limits need, so an older one takes the place of its own.
  others = state.newest_other_attempts(key, case.past_attempts.size, request.id, receipt.at)
  without_own = Case { ..case, past_attempts: others }

  spec facts = facts_of(state, client.policy, key, call) else never
  spec all_others = state.other_attempt_times(key, request.id, receipt.at)
  proof call_spec.verdicts_agree(facts, case)
  proof call_spec.others_fill_no_more(state, facts, key, request.id, receipt.at, now)
  proof call_spec.others_agree(facts, case, all_others, without_own)

  if decision.allows(without_own, now) { return receipt.answer }
  blocked(decision.decide(case, now))
}

fn blocked(verdict: Verdict) -> Answer {
  :blocked(Blockage { reasons: verdict.reasons, next: verdict.next })
}

fn gather_case(state: State, client: Client, customer_id: CustomerId, call: Call) -> Case {
  claim if facts_of(state, client.policy, (client.id, customer_id), call) is some(facts) {
    succeeds and every reason: Reason {
      every at: Moment {
        decision.applies(reason, result, at) == facts.has_reason(reason, at)
      }
    }
  } else {
    fails Problem { error: :unknown_purpose, .. }
  }

  // It depends on no rows but this customer's.
  claim if client.terms(call.purpose) fails problem { fails problem }
  claim if client.terms(call.purpose) returns terms {
    succeeds
      and identical(
        result,
        build_case(
          client.policy,
          terms,
          state.saved_customer((client.id, customer_id)),
          state.saved_number((client.id, customer_id), call.number),
          call,
          result.past_attempts,
        ),
      )
      and result.past_attempts == state.attempt_times((client.id, customer_id))
        .first_items(attempts.needed_for(terms.limits()))
  }

  terms = client.terms(call.purpose)
  key = (client.id, customer_id)
  customer = state.customer(key)
  past = state.newest_attempts(key, attempts.needed_for(terms.limits()))
  case = build_case(client.policy, terms, customer, state.number(key, call.number), call, past)

  spec facts = facts_of(state, client.policy, key, call) else never
  proof call_spec.zones_agree(
    facts,
    case,
    customer.whereabouts.value.candidates(client.policy.zones_of_number(call.number)),
  )
  proof call_spec.limits_agree(facts, case)
  case
}

fn build_case(
  policy: Policy,
  terms: Terms,
  customer: Customer,
  number: NumberReports,
  call: Call,
  take past_attempts: NewestFirst,
) -> Case {
  zone_names = customer.whereabouts.value.candidates(policy.zones_of_number(call.number))
  Case {
    needs_consent: terms.needs_consent,
    standing: consent.standing(customer.consent, call.purpose),
    windows: terms.windows(),
    zones: load_zones(zone_names),
    limits: terms.limits(),
    past_attempts,
    requested: customer.requested_time.value,
    is_deadline_waived: terms.may_call_after_requested_time
      or customer.is_requested_time_fulfilled(),
    is_wrong_number: number.is_wrong(),
    end_of_rest: terms.end_of_rest(customer.last_reached),
    requested_time_lifts_rest: terms.may_call_back_during_rest
      and customer.has_asked_since_reached(),
  }
}

// A saved name may be one that only an earlier build, or its zone database, accepted. The
// customer's zone is then unknown, so this returns no zones at all, and not just the others.
fn load_zones(names: Set<Text>) -> List<Zone> {
  claim call_spec.are_loaded(names, result)

  var zones = List<Zone>()
  for name in names {
    if not zone_names.is_fit_for_input(name) { return [] }
    zones.push(tzdata.load(name) else return [])
  }

  zones
}
