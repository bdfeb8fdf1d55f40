// What a receipt saves, and how a request is answered once its id has one. Only claims use this, so
// keep it apart from the code in `actions` and `calls`.
import json
import ./call_spec { facts_of }
import ./policy { Client }
import ./protocol { Answer, ErrorCode, Request }
import ./state { Receipt, State }

pub spec fn uses_up_id(
  before: State,
  after: State,
  client: Client,
  request: Request,
  answer: Answer,
  now: Moment,
) -> Bool {
  after.receipts.differs_only_at(before.receipts, (client.id, request.id))
    and after.receipts.row((client.id, request.id)) is some(saved)
    and saved.request_json == json.encode(request)
    and saved.at == now
    and saved.answer == answer
}

pub spec fn refusal(
  state: State,
  client: Client,
  request: Request,
  first: Receipt,
  now: Moment,
) -> ErrorCode? {
  if first.request_json != json.encode(request) { return :id_reused }
  :dial(call) = request.action else return none
  if not (first.at - 1m <= now <= first.at + 1m) {
    :expired
  } else if state.saved_outcome((client.id, request.customer), request.id) is not none {
    :expired
  } else if first.answer is :allowed(_) and not client.policy.purposes.has(call.purpose) {
    :unknown_purpose
  } else {
    none
  }
}

// A copy gets the first answer, except that a permission has to be justified again.
pub spec fn justifies_answer(
  state: State,
  client: Client,
  request: Request,
  first: Receipt,
  answer: Answer,
  now: Moment,
) -> Bool {
  key = (client.id, request.customer)
  if request.action is :dial(call) and first.answer is :allowed(_) {
    others = state.other_attempt_times(key, request.id, first.at)
    facts_of(state, client.policy, key, call) is some(facts)
      and facts.justify_repeat(others, answer, first.answer, now)
  } else {
    answer == first.answer
  }
}
