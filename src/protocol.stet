// The JSON of requests and replies. README.md describes it.
import json { Json }
import ./names { CustomerId, Purpose, RequestId, Time }

pub data Request is Json { id: RequestId, customer: CustomerId, action: Action }

pub type Action = grant(Grant) | withdraw(Withdrawal)

pub Action is Json { tag = :member("type") }

pub data Grant { purpose: Purpose, at: Time }
pub data Withdrawal { purpose: Purpose? = none, at: Time }

pub type Answer = recorded | error(Problem)

pub Answer is Json { tag = :member("result") }

pub data Problem { error: ErrorCode, detail: Text }

pub type ErrorCode =
  | malformed    // The JSON isn't a request.
  | future_time  // It reports something that hasn't happened yet.
  | unavailable  // The store failed. The request may have been saved, and should be sent again.

pub fn parse(body: [u8]) -> Request fails Problem {
  json.decode_strict<Request>(body) catch e { fail Problem { error: :malformed, detail: "{e}" } }
}
