// When an outcome is refused, and what outcomes and confirmations do to the records. Only claims
// use this, so keep it apart from the code in `outcomes`.
import json
import ./names { PhoneNumber, RequestId }
import ./policy { Policy }
import ./protocol { Action, Call, OutcomeReport, ErrorCode, Outcome, Request }
import ./state { CustomerKey, Receipt, State }

pub spec data NamedCall { number: PhoneNumber, at: Moment, was_permitted: Bool }

// The customer's allowed dial or recorded attempt that has this id.
pub spec fn named_call(state: State, key: CustomerKey, id: RequestId) -> NamedCall? {
  receipt = try state.receipts.row((key.0, id))
  request = try json.try_decode<Request>(receipt.request_json)
  if request.customer != key.1 {
    none
  } else if request.action is :attempt(attempt) {
    NamedCall { number: attempt.number, at: attempt.at, was_permitted: false }
  } else if request.action is :dial(call) and receipt.answer is :allowed(_) {
    NamedCall { number: call.number, at: receipt.at, was_permitted: true }
  } else {
    none
  }
}

// That's the very call that the receipt was saved for, though the receipt only has its JSON.
pub proof fn a_receipt_names_its_call(
  state: State,
  key: CustomerKey,
  request: Request,
  receipt: Receipt,
) {
  require identical(state.receipts.row((key.0, request.id)), some(receipt))

  claim if receipt.request_json == json.encode(request) {
    named = named_call(state, key, request.id)
    json.try_decode<Request>(receipt.request_json) == request and match request.action {
      :dial(call) if request.customer == key.1 and receipt.answer is :allowed(_) => {
        named == NamedCall { number: call.number, at: receipt.at, was_permitted: true }
      }
      :attempt(attempt) if request.customer == key.1 => {
        named == NamedCall { number: attempt.number, at: attempt.at, was_permitted: false }
      }
      else => named is none
    }
  }
}

pub spec fn refusal(state: State, key: CustomerKey, report: OutcomeReport) -> ErrorCode? {
  call = named_call(state, key, report.call) else return :unknown_call
  if report.outcome is :not_dialed and not call.was_permitted {
    :unknown_call
  } else if (state.saved_outcome(key, report.call) else report.outcome) != report.outcome {
    :outcome_conflict
  } else {
    none
  }
}

// The call to which the action gives this outcome, if it had none before.
spec fn call_newly_given(
  before: State,
  key: CustomerKey,
  action: Action,
  outcome: Outcome,
) -> NamedCall? {
  if action is :outcome(report)
      and report.outcome == outcome
      and before.saved_outcome(key, report.call) is none {
    named_call(before, key, report.call)
  } else {
    none
  }
}

pub spec fn gives_back_if_not_dialed(
  before: State,
  after: State,
  key: CustomerKey,
  report: OutcomeReport,
) -> Bool {
  opaque
  if call_newly_given(before, key, :outcome(report), :not_dialed) is some(call) {
    after.has_given_back(before, key, report.call, call.at)
  } else {
    after.has_attempts_of(before)
  }
}

pub spec fn sets_outcomes(before: State, after: State, key: CustomerKey, action: Action) -> Bool {
  opaque
  every id: RequestId {
    if action is :outcome(report) and report.call == id {
      after.saved_outcome(key, id) == report.outcome
    } else {
      after.saved_outcome(key, id) == before.saved_outcome(key, id)
    }
  }
}

pub spec fn sets_last_reached(
  before: State,
  after: State,
  key: CustomerKey,
  action: Action,
) -> Bool {
  opaque
  was = before.saved_customer(key).last_reached
  saved = after.saved_customer(key).last_reached
  if call_newly_given(before, key, action, :reached) is some(call) {
    is_latest(saved, was, call.at)
  } else {
    saved == was
  }
}

pub spec fn sets_wrong_numbers(
  before: State,
  after: State,
  key: CustomerKey,
  action: Action,
) -> Bool {
  opaque
  wrong_call = call_newly_given(before, key, action, :wrong_number)
  every number: PhoneNumber {
    was = before.saved_number(key, number).wrong_call_at
    saved = after.saved_number(key, number).wrong_call_at
    if wrong_call is some(call) and call.number == number {
      is_latest(saved, was, call.at)
    } else {
      saved == was
    }
  }
}

pub spec fn sets_confirmations(
  before: State,
  after: State,
  key: CustomerKey,
  action: Action,
) -> Bool {
  opaque
  every number: PhoneNumber {
    was = before.saved_number(key, number).confirmed_at
    saved = after.saved_number(key, number).confirmed_at
    if action is :confirm_number(confirmation) and confirmation.number == number {
      is_latest(saved, was, confirmation.at)
    } else {
      saved == was
    }
  }
}

spec fn is_latest(saved: Moment?, was: Moment?, reported: Moment) -> Bool {
  if was is some(at) and at > reported { saved == at } else { saved == reported }
}

// ## What must never happen

// Any attempt that's gone is a dial that the action reports `not_dialed`. It then has an outcome
// for good, so every copy of it is expired.
pub spec fn loses_only_unused_dials(
  before: State,
  after: State,
  key: CustomerKey,
  action: Action,
) -> Bool {
  every id: RequestId {
    if after.has_lost_attempt(before, key, id) {
      action is :outcome(report)
        and report.call == id
        and report.outcome is :not_dialed
        and named_call(before, key, id)?.was_permitted == true
        and after.saved_outcome(key, id) is not none
    }
  }
}

pub spec fn rings_a_stranger(state: State, key: CustomerKey, call: Call) -> Bool {
  opaque
  reports = state.saved_number(key, call.number)
  reports.wrong_call_at is some(called) and (reports.confirmed_at else called) <= called
}

// A call during my rest breaks it if its purpose may not call back, if I've asked for no time in or
// since the latest call that reached me, or if it's outside that time.
pub spec fn breaks_a_rest(
  state: State,
  policy: Policy,
  key: CustomerKey,
  call: Call,
  now: Moment,
) -> Bool {
  opaque
  asked = state.saved_customer(key).requested_time
  state.saved_customer(key).last_reached is some(reached)
    and policy.purposes.get(call.purpose) is some(terms)
    and terms.rest_minutes is some(minutes)
    and now < reached + minutes * 1m
    and (not terms.may_call_back_during_rest
      or asked.value is none
      or asked.at < reached
      or (asked.value?.from is some(start) and now < start)
      or (asked.value?.until is some(end) and end <= now))
}
