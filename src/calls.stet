// Answers a dial, a check, or a copy of a dial.
import ./call_spec { facts_of }
import ./cases
import ./decision { Case, Verdict }
import ./names { CustomerId }
import ./outcome_spec
import ./policy { Client }
import ./protocol { Answer, Blockage, Call, Clearance, Problem, Request }
import ./state { Receipt, State }

// How long a dial may be retransmitted. A later copy could be a second call under the old id.
const repeat_period = 1m

pub fn dial(
  edit state: State,
  client: Client,
  request: Request,
  call: Call,
  now: Moment,
) -> Answer {
  spec key = (client.id, request.customer)
  claim if facts_of(old state, client.policy, key, call) is some(facts) {
    succeeds
      and facts.justify_dial(result, now)
      and call_spec.counts_if_allowed(old state, state, key, request.id, result)
  }

  verdict = decision.decide(cases.gather(state, client, request.customer, call), now)
  if not verdict.reasons.is_empty() { return blocked(verdict) }
  state.add_attempt((client.id, request.customer), request.id, call.number, now)
  :allowed(Clearance { next: now })
}

pub fn check(
  state: State,
  client: Client,
  customer: CustomerId,
  call: Call,
  now: Moment,
) -> Answer {
  claim if facts_of(state, client.policy, (client.id, customer), call) is some(facts) {
    succeeds and match result {
      :clear(clearance) => facts.allow(now) and clearance.next == now
      :blocked(blockage) => facts.explain(blockage, now)
      else => false
    }
  } else {
    fails Problem { error: :unknown_purpose, .. }
  }

  claim if succeeds and result is :clear(_) {
    not outcome_spec.rings_a_stranger(state, (client.id, customer), call)
      and not outcome_spec.breaks_a_rest(state, client.policy, (client.id, customer), call, now)
      and not call_spec.trusts_a_refused_zone(state, client.policy, (client.id, customer), call)
  }

  proof call_spec.permissions_heed_outcomes(state, client.policy, (client.id, customer), now)
  verdict = decision.decide(cases.gather(state, client, customer, call), now)
  if verdict.reasons.is_empty() { :clear(Clearance { next: now }) } else { blocked(verdict) }
}

// A dial that was blocked stays blocked, so a stray copy of it can't use up an attempt. One that
// was allowed is checked again, with every attempt but its own, since the customer may have
// withdrawn consent or been called while the reply was lost.
pub fn repeat_dial(
  state: State,
  client: Client,
  request: Request,
  call: Call,
  receipt: Receipt,
  now: Moment,
) -> Answer {
  claim if not (receipt.at - 1m <= now <= receipt.at + 1m) {
    fails Problem { error: :expired, .. }
  } else if state.saved_outcome((client.id, request.customer), request.id) is not none {
    fails Problem { error: :expired, .. }
  } else if receipt.answer is not :allowed(_) {
    succeeds and result == receipt.answer
  } else if facts_of(state, client.policy, (client.id, request.customer), call) is some(facts) {
    others = state.other_attempt_times((client.id, request.customer), request.id, receipt.at)
    succeeds and facts.justify_repeat(others, result, receipt.answer, now)
  } else {
    fails Problem { error: :unknown_purpose, .. }
  }

  key = (client.id, request.customer)
  if (now - receipt.at).abs() > repeat_period or state.outcome(key, request.id) is not none {
    fail Problem { error: :expired, detail: "ask again with a new id" }
  }

  if receipt.answer is not :allowed(_) { return receipt.answer }

  case = cases.gather(state, client, request.customer, call)

  // The case has as many attempts as the limits need, so an older one takes the place of its own.
  others = state.newest_other_attempts(key, case.past_attempts.size, request.id, receipt.at)
  without_own = Case { ..case, past_attempts: others }

  spec facts = facts_of(state, client.policy, key, call) else never
  spec all_others = state.other_attempt_times(key, request.id, receipt.at)
  proof call_spec.verdicts_agree(facts, case)
  proof call_spec.others_fill_no_more(state, facts, key, request.id, receipt.at, now)
  proof call_spec.others_agree(facts, case, all_others, without_own)

  if decision.allows(without_own, now) { return receipt.answer }
  blocked(decision.decide(case, now))
}

fn blocked(verdict: Verdict) -> Answer {
  :blocked(Blockage { reasons: verdict.reasons, next: verdict.next })
}
