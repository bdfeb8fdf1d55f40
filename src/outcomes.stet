// Records how a call ended, and that a number is the customer's after all.
import json
import ./names { CustomerId, PhoneNumber }
import ./protocol { Confirmation, OutcomeReport, Problem, Request }
import ./state { CustomerKey, Receipt, State }

data PastCall { number: PhoneNumber, at: Moment, is_dial: Bool }

pub fn record(edit state: State, key: CustomerKey, report: OutcomeReport) fails Problem {
  receipt = state.receipts.get((key.0, report.call)) else fail unknown_call()
  call = call_in(receipt, key.1) else fail unknown_call()
  if report.outcome is :not_dialed and not call.is_dial { fail unknown_call() }

  if state.outcome(key, report.call) is some(earlier) {
    if earlier == report.outcome { return }
    fail Problem { error: :outcome_conflict, detail: "the call's outcome is {earlier.name}" }
  }

  state.add_outcome(key, report.call, report.outcome)
  match report.outcome {
    :no_answer => {}
    :not_dialed => state.remove_attempt(key, report.call, call.at)
    :reached => state.edit_customer(key, it => it.last_reached = later(it.last_reached, call.at))
    :wrong_number => {
      state.edit_number(key, call.number, it => it.wrong_call_at = later(it.wrong_call_at, call.at))
    }
  }
}

// It's kept even if it lifts nothing, since an earlier call may yet be reported wrong.
pub fn confirm(edit state: State, key: CustomerKey, confirmation: Confirmation) {
  state.edit_number(key, confirmation.number, it => {
    it.confirmed_at = later(it.confirmed_at, confirmation.at)
  })
}

fn later(saved: Moment?, at: Moment) -> Moment { max(saved else at, at) }

// Attempts are kept in order of time, so a call is found from its id by way of its receipt.
fn call_in(receipt: Receipt, customer: CustomerId) -> PastCall? {
  // A report of a zone that has since left the database no longer reads, but it isn't a call.
  request = try json.try_decode<Request>(receipt.request_json)
  if request.customer != customer { return none }
  match request.action {
    :dial(call) if receipt.answer is :allowed(_) => {
      PastCall { number: call.number, at: receipt.at, is_dial: true }
    }
    :attempt(attempt) => PastCall { number: attempt.number, at: attempt.at, is_dial: false }
    else => none
  }
}

fn unknown_call() -> Problem {
  Problem { error: :unknown_call, detail: "the customer has no such call to take this outcome" }
}
