// The JSON of requests and replies. README.md describes it.
import json { Json }
import ./decision { Reason }
import ./names { CustomerId, PhoneNumber, Purpose, RequestId, Time, WithdrawalTime }
import ./zone_names { InputZoneNames, ReceiptZoneNames }

pub data Request { id: RequestId, customer: CustomerId, action: Action }

// Receipts save this JSON, and an outcome reads its call back from there.
pub Request is Json { is_saved = true }

pub type Action =
  | dial(Call)
  | check(Call)
  | grant(Grant)
  | withdraw(Withdrawal)
  | attempt(Attempt)
  | zones(Zones)
  | callback(Callback)
  | cancel_callback(Cancellation)
  | outcome(OutcomeReport)
  | confirm_number(Confirmation)

pub Action is Json { tag = :member("type") }

pub data Call { number: PhoneNumber, purpose: Purpose }
pub data Grant { purpose: Purpose, at: Time }
pub data Withdrawal { purpose: Purpose? = none, at: WithdrawalTime }
pub data Attempt { number: PhoneNumber, at: Time }

// Receipts are read as this type too, so it's `parse` that holds a new request to `InputZoneNames`.
pub data Zones { zones: ReceiptZoneNames, confirmed: Bool = false, at: Time }
  where not (confirmed and zones.is_empty()), "needs a zone if it's confirmed"

pub data Callback { from: Time, until: Time? = none, at: Time }
  where (until is not some(end) or from < end), "must end after it begins"

pub data Cancellation { at: Time }
pub data OutcomeReport { call: RequestId, outcome: Outcome }
pub data Confirmation { number: PhoneNumber, at: Time }

pub type Outcome = no_answer | not_dialed | reached | wrong_number

pub type Answer =
  | allowed(Clearance)  // The agent may dial, and the attempt has been counted.
  | clear(Clearance)    // A check found nothing in the way, which isn't permission.
  | blocked(Blockage)
  | recorded
  | error(Problem)
  | still_granted  // A withdrawal was recorded, but a newer grant that it covers stands.

pub Answer is Json { tag = :member("result") }

// On the wire, `still_granted` is a field of `recorded`. It's a case of its own here because
// receipts have saved `recorded` with no fields.
pub fn Answer.reply_json(self) -> Text {
  if self is :still_granted {
    `{"result":"recorded","still_granted":true}`
  } else {
    json.encode(self)
  }
}

pub data Clearance { next: Moment }
pub data Blockage { reasons: List<Reason>, next: Moment? }

pub Blockage is Json { writes_null = true }

pub data Problem { error: ErrorCode, detail: Text }

pub type ErrorCode =
  | malformed  // The JSON isn't a request.
  | unknown_purpose  // The client's policy doesn't have it.
  | future_time  // Its date is too far ahead of the server's clock.
  | id_reused  // A different request has had its id.
  | expired  // It repeats a dial that was answered too long ago, or has an outcome.
  | unavailable  // The store failed. The request may have been saved, and should be sent again.
  | unknown_call  // The customer has no call with that id which can take the outcome.
  | outcome_conflict  // The call has a different outcome already.

pub fn parse(body: [u8]) -> Request fails Problem {
  claim if succeeds and result.action is :zones(report) {
    InputZoneNames.of(report.zones) is not none
  }

  request = json.decode_strict<Request>(body) catch e { fail malformed("{e}") }
  if request.action is :zones(report) and InputZoneNames.of(report.zones) is none {
    fail malformed(`"action.zones": ` + zone_names.input_rule)
  }

  request
}

fn malformed(detail: Str) -> Problem { Problem { error: :malformed, detail } }
