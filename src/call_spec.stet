// The conditions for a call, in terms of the saved records and the policy as its client wrote it.
// Only claims use this, so keep it apart from the code that gathers the facts and decides.
import tzdata
import zone { Zone }
import ./attempts
import ./consent
import ./decision { Case, Reason }
import ./hours
import ./names { RequestId }
import ./numbers { NumberReports }
import ./outcome_spec
import ./policy { AttemptLimit, Policy, Terms }
import ./protocol { Answer, Blockage, Call }
import ./state { Customer, CustomerKey, State, counts_are_in_order }
import ./zone_names { InputZoneNames, ReceiptZoneNames }

pub spec data Facts {
  terms: Terms,
  customer: Customer,
  standing: consent.Standing,
  number: NumberReports,
  zones_of_number: List<Text>,
  attempts: List<Moment>,  // every one that's saved
}

// Returns none if the policy doesn't have the call's purpose.
pub spec fn facts_of(state: State, policy: Policy, key: CustomerKey, call: Call) -> Facts? {
  customer = state.saved_customer(key)
  Facts {
    terms: try policy.purposes.get(call.purpose),
    customer,
    standing: consent.standing(customer.consent, call.purpose),
    number: state.saved_number(key, call.number),
    zones_of_number: policy.zones_of_number(call.number),
    attempts: state.attempt_times(key),
  }
}

pub spec fn Facts.has_reason(self, reason: Reason, at: Moment) -> Bool {
  requested = @customer.requested_time.value
  match reason {
    :consent_withdrawn => @standing is :withdrawn
    :consent_missing => @standing is :unknown and @terms.needs_consent
    :zone_unknown => not @has_known_zones()
    :outside_hours => @has_known_zones() and any name: Text {
      @might_be_in(name)
        and tzdata.load(name) is some(zone)
        and not @terms.is_within_hours(zone, at)
    }
    :attempt_limit => any limit in @terms.attempt_limits {
      @attempts.count(attempt => at < attempt + limit.minutes * 1m) >= limit.attempts
    }
    :before_requested_time => requested?.from is some(start) and at < start
    :after_requested_time => {
      not @terms.may_call_after_requested_time
        and requested?.until is some(end)
        and end <= at
        and not @was_called_back()
    }
    :wrong_number => {
      @number.wrong_call_at is some(call)
        and not (@number.confirmed_at is some(confirmed) and call < confirmed)
    }
    :recently_reached => {
      @customer.last_reached is some(reached)
        and @terms.rest_minutes is some(minutes)
        and at < reached + minutes * 1m
        and not (@terms.may_call_back_during_rest and @was_asked_for(at, since: reached))
    }
  }
}

spec fn Facts.was_asked_for(self, at: Moment, since: Moment) -> Bool {
  asked = @customer.requested_time
  asked.value is some(time)
    and since <= asked.at
    and time.from <= at
    and not (time.until is some(end) and end <= at)
}

spec fn Facts.was_called_back(self) -> Bool {
  asked = @customer.requested_time
  @customer.last_reached is some(call)
    and asked.value?.from is some(start)
    and start <= call
    and asked.at < call
}

spec fn Facts.might_be_in(self, zone_name: Text) -> Bool {
  known = @customer.whereabouts.value
  known.zones.has(zone_name) or (not known.is_confirmed and @zones_of_number.has(zone_name))
}

spec fn Facts.has_known_zones(self) -> Bool {
  opaque
  any name: Text { @might_be_in(name) } and every name: Text {
    if @might_be_in(name) { is_accepted_zone(name) }
  }
}

spec fn is_accepted_zone(name: Text) -> Bool {
  tzdata.load(name) is not none and (name.has('/') or name == "UTC")
}

// No name that's refused gets in by way of a request or a policy, and no other is kept out.
pub proof fn just_those_names_are_read(names: ReceiptZoneNames) {
  claim (InputZoneNames.of(names) is not none) == every name in names { is_accepted_zone(name) }
}

// Whether one of the call's candidate zones has a name that a request couldn't give today.
pub spec fn trusts_a_refused_zone(
  state: State,
  policy: Policy,
  key: CustomerKey,
  call: Call,
) -> Bool {
  opaque
  facts_of(state, policy, key, call) is some(facts)
    and any name: Text { facts.might_be_in(name) and not is_accepted_zone(name) }
}

pub spec fn Facts.allow(self, at: Moment) -> Bool {
  every reason: Reason { not @has_reason(reason, at) }
}

// It names each reason that applies, once. Its `next` is the first moment at which none does.
pub spec fn Facts.explain(self, blockage: Blockage, now: Moment) -> Bool {
  not @allow(now)
    and every reason: Reason {
      blockage.reasons.count_of(reason) == Int(@has_reason(reason, now))
    }
    and (blockage.next is not some(next) or (now < next and @allow(next)))
    and every at: Moment {
      if now <= at < (blockage.next else now + 400 * 24h) { not @allow(at) }
    }
}

pub spec fn Facts.justify_dial(self, answer: Answer, now: Moment) -> Bool {
  match answer {
    :allowed(clearance) => @allow(now) and clearance.next == now
    :blocked(blockage) => @explain(blockage, now)
    else => false
  }
}

pub spec fn counts_if_allowed(
  before: State,
  after: State,
  key: CustomerKey,
  id: RequestId,
  answer: Answer,
) -> Bool {
  if answer is :allowed(clearance) {
    after.has_one_more_attempt(before, key, id, clearance.next)
  } else {
    after.has_attempts_of(before)
  }
}

// A permission is repeated if the customer's other attempts, and all else, allow the call. If not,
// it's blocked as a new dial would be.
pub spec fn Facts.justify_repeat(
  self,
  others: [Moment],
  answer: Answer,
  permission: Answer,
  now: Moment,
) -> Bool {
  if Facts { ..self, attempts: others }.allow(now) {
    answer == permission
  } else {
    answer is :blocked(blockage) and @explain(blockage, now)
  }
}

// Every call to the customer is blocked before that moment, whatever its number and purpose.
pub spec fn holds_off_calls(state: State, policy: Policy, key: CustomerKey, until: Moment) -> Bool {
  every call: Call {
    if facts_of(state, policy, key, call) is some(facts) {
      every at: Moment { until <= at or facts.has_reason(:before_requested_time, at) }
    }
  }
}

// No limit for the call's purpose is filled by the attempts of requests other than `id`.
pub spec fn others_leave_room(
  state: State,
  policy: Policy,
  key: CustomerKey,
  call: Call,
  id: RequestId,
  now: Moment,
) -> Bool {
  policy.purposes.get(call.purpose) is some(terms) and every limit in terms.attempt_limits {
    state.count_of_others(key, id, limit.minutes * 1m, now) < limit.attempts
  }
}

// Whatever justifies a permission, or the repeat of one from the time `given`, implies that.
pub proof fn permissions_leave_room(
  state: State,
  policy: Policy,
  key: CustomerKey,
  id: RequestId,
  given: Moment,
  now: Moment,
) {
  claim every call: Call {
    if facts_of(state, policy, key, call) is some(facts)
        and (facts.allow(now)
          or Facts { ..facts, attempts: state.other_attempt_times(key, id, given) }.allow(now)) {
      others_leave_room(state, policy, key, call, id, now)
    }
  }

  spec others = state.other_attempt_times(key, id, given)
  prove every limit: AttemptLimit {
    state.count_of_others(key, id, limit.minutes * 1m, now)
      <= others.count(attempt => now < attempt + limit.minutes * 1m)
      <= state.attempt_times(key).count(attempt => now < attempt + limit.minutes * 1m)
  } by {
    counts_are_in_order(state, key, id, given, limit.minutes * 1m, now)
  }

  prove every facts: Facts {
    if facts.allow(now) { not facts.has_reason(:attempt_limit, now) }
  }
}

pub proof fn permissions_heed_outcomes(
  state: State,
  policy: Policy,
  key: CustomerKey,
  now: Moment,
) {
  claim every call: Call {
    if facts_of(state, policy, key, call) is some(facts) {
      facts.has_reason(:wrong_number, now) == outcome_spec.rings_a_stranger(state, key, call)
        and facts.has_reason(:recently_reached, now)
          == outcome_spec.breaks_a_rest(state, policy, key, call, now)
    }
  }
}

pub proof fn others_fill_no_more(
  state: State,
  facts: Facts,
  key: CustomerKey,
  id: RequestId,
  given: Moment,
  now: Moment,
) {
  require facts.attempts == state.attempt_times(key)

  spec others = state.other_attempt_times(key, id, given)
  claim if facts.allow(now) { Facts { ..facts, attempts: others }.allow(now) }
}

// ## Why a gathered Case has the same reasons

pub spec fn are_loaded(names: Set<Text>, zones: [Zone]) -> Bool {
  if every name in names { is_accepted_zone(name) } {
    every name in names {
      any zone in zones { identical(tzdata.load(name), some(zone)) }
    }
      and every zone in zones {
        any name in names { identical(tzdata.load(name), some(zone)) }
      }
  } else {
    zones.size == 0
  }
}

pub proof fn zones_agree(facts: Facts, case: Case, names: Set<Text>) {
  require are_loaded(names, case.zones)
  require every name: Text { names.has(name) == facts.might_be_in(name) }
  require every zone: Zone {
    every at: Moment {
      hours.is_open(case.windows, zone, at) == facts.terms.is_within_hours(zone, at)
    }
  }

  claim (case.zones.size > 0) == facts.has_known_zones()
  claim every at: Moment {
    decision.applies(:outside_hours, case, at) == facts.has_reason(:outside_hours, at)
  }
}

pub proof fn limits_agree(facts: Facts, case: Case) {
  require case.limits == facts.terms.limits()
  require attempts.is_newest_first(facts.attempts), case.past_attempts.is_prefix_of(facts.attempts)
  require every limit in case.limits {
    case.past_attempts.size >= min(limit.attempts, facts.attempts.size)
  }

  claim every at: Moment {
    decision.applies(:attempt_limit, case, at) == facts.has_reason(:attempt_limit, at)
  }
}

spec fn have_same_reasons(facts: Facts, case: Case) -> Bool {
  every reason: Reason {
    every at: Moment {
      decision.applies(reason, case, at) == facts.has_reason(reason, at)
    }
  }
}

pub proof fn verdicts_agree(facts: Facts, case: Case) {
  require have_same_reasons(facts, case)
  claim every at: Moment { decision.may_call(case, at) == facts.allow(at) }
}

pub proof fn others_agree(facts: Facts, case: Case, others: [Moment], without_own: Case) {
  require have_same_reasons(facts, case), case.limits == facts.terms.limits()
  require identical(without_own, Case { ..case, past_attempts: without_own.past_attempts })
  require attempts.is_newest_first(others), without_own.past_attempts.is_prefix_of(others)
  require every limit in case.limits {
    without_own.past_attempts.size >= min(limit.attempts, others.size)
  }

  claim every at: Moment {
    decision.may_call(without_own, at) == Facts { ..facts, attempts: others }.allow(at)
  }

  limits_agree(Facts { ..facts, attempts: others }, without_own)
}
