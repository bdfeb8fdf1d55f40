// Gathers all that bears on one call, from the policy and the saved records.
import tzdata
import zone { Zone }
import ./attempts { NewestFirst }
import ./call_spec { facts_of }
import ./consent
import ./decision { Case, Reason }
import ./names { CustomerId }
import ./numbers { NumberReports }
import ./policy { Client, Policy, Terms }
import ./protocol { Call, Problem }
import ./state { Customer, State }
import ./zone_names

pub fn gather(state: State, client: Client, customer_id: CustomerId, call: Call) -> Case {
  claim if facts_of(state, client.policy, (client.id, customer_id), call) is some(facts) {
    succeeds and every reason: Reason {
      every at: Moment {
        decision.applies(reason, result, at) == facts.has_reason(reason, at)
      }
    }
  } else {
    fails Problem { error: :unknown_purpose, .. }
  }

  // It depends on no rows but this customer's.
  claim if client.terms(call.purpose) fails problem { fails problem }
  claim if client.terms(call.purpose) returns terms {
    succeeds
      and identical(
        result,
        build(
          client.policy,
          terms,
          state.saved_customer((client.id, customer_id)),
          state.saved_number((client.id, customer_id), call.number),
          call,
          result.past_attempts,
        ),
      )
      and result.past_attempts == state.attempt_times((client.id, customer_id))
        .first_items(attempts.needed_for(terms.limits()))
  }

  terms = client.terms(call.purpose)
  key = (client.id, customer_id)
  customer = state.customer(key)
  past = state.newest_attempts(key, attempts.needed_for(terms.limits()))
  case = build(client.policy, terms, customer, state.number(key, call.number), call, past)

  spec facts = facts_of(state, client.policy, key, call) else never
  proof call_spec.zones_agree(
    facts,
    case,
    customer.whereabouts.value.candidates(client.policy.zones_of_number(call.number)),
  )
  proof call_spec.limits_agree(facts, case)
  case
}

fn build(
  policy: Policy,
  terms: Terms,
  customer: Customer,
  number: NumberReports,
  call: Call,
  take past_attempts: NewestFirst,
) -> Case {
  candidates = customer.whereabouts.value.candidates(policy.zones_of_number(call.number))
  Case {
    needs_consent: terms.needs_consent,
    standing: consent.standing(customer.consent, call.purpose),
    windows: terms.windows(),
    zones: load_zones(candidates),
    limits: terms.limits(),
    past_attempts,
    requested: customer.requested_time.value,
    is_deadline_waived: terms.may_call_after_requested_time
      or customer.is_requested_time_fulfilled(),
    is_wrong_number: number.is_wrong(),
    end_of_rest: terms.end_of_rest(customer.last_reached),
    requested_time_lifts_rest: terms.may_call_back_during_rest
      and customer.has_asked_since_reached(),
  }
}

// A saved name may be one that only an earlier build, or its zone database, accepted. The
// customer's zone is then unknown, so this returns no zones at all, and not just the others.
fn load_zones(names: Set<Text>) -> List<Zone> {
  claim call_spec.are_loaded(names, result)

  var zones = List<Zone>()
  for name in names {
    if not zone_names.is_fit_for_input(name) { return [] }
    zones.push(tzdata.load(name) else return [])
  }

  zones
}
