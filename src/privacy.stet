// Proves that a client's answers don't depend on any other client's records. Nothing calls this
// code. Each function answers one request twice, from States that share only that client's rows.
import ./actions
import ./calls
import ./names { CustomerId }
import ./policy { Client }
import ./protocol { Answer, Call, Request }
import ./state { State, same_rows_give_same_others, same_rows_give_same_times }

pub fn a_check_reveals_nothing(
  a: State,
  b: State,
  client: Client,
  customer: CustomerId,
  call: Call,
  now: Moment,
) -> Bool fails nothing {
  proved require a.agrees_with(b, client.id)
  claim result

  // A check reads only the customer's attempts, their record and the reports on that number.
  spec key = (client.id, customer)
  proof same_rows_give_same_times(a, b, key)
  first = calls.check(a, client, customer, call, now) catch problem { Answer.error(problem) }
  second = calls.check(b, client, customer, call, now) catch problem { Answer.error(problem) }
  first == second
}

// The two still agree afterward, so nothing of another client's is copied for a later answer to
// show.
pub fn a_write_reveals_nothing(
  edit a: State,
  edit b: State,
  client: Client,
  request: Request,
  now: Moment,
) -> ProofOnly<Bool> fails nothing {
  proved require a.agrees_with(b, client.id)
  claim result

  if a.receipts.has((client.id, request.id)) {
    used_id_reveals_nothing(edit a, edit b, client, request, now)
  } else if request.action is :dial(_) | :check(_) {
    new_dial_reveals_nothing(edit a, edit b, client, request, now)
  } else if request.action is :outcome(_) {
    new_outcome_reveals_nothing(edit a, edit b, client, request, now)
  } else {
    new_report_reveals_nothing(edit a, edit b, client, request, now)
  }
}

// ## One proof for each kind of request
// The prover needs the four apart, each with its own two runs and the steps that compare them. As
// one function, even with a branch for each, the search runs out.

// Nothing is saved, and only a dial that was allowed is judged again.
fn used_id_reveals_nothing(
  edit a: State,
  edit b: State,
  client: Client,
  request: Request,
  now: Moment,
) -> ProofOnly<Bool> fails nothing {
  proved require a.agrees_with(b, client.id)
  proved require a.receipts.row((client.id, request.id)) is not none
  claim result

  spec earlier = a.receipts.row((client.id, request.id)) else never
  proof request_reads_same_rows(a, b, client, request)
  (first, second) = answer_both(edit a, edit b, client, request, now)
  prove if request.action is not :dial(_) { first == second }
  prove if request.action is :dial(_) { first == second } by { cases earlier.answer is :allowed(_) }
  proof_only(first == second and a.agrees_with(b, client.id))
}

// Both reach the same verdict, and save the same receipt and any attempt.
fn new_dial_reveals_nothing(
  edit a: State,
  edit b: State,
  client: Client,
  request: Request,
  now: Moment,
) -> ProofOnly<Bool> fails nothing {
  proved require a.agrees_with(b, client.id)
  proved require a.receipts.row((client.id, request.id)) is none
  proved require request.action is :dial(_) | :check(_)
  claim result

  proof request_reads_same_rows(a, b, client, request)
  (first, second) = answer_both(edit a, edit b, client, request, now)
  prove first == second by { cases request.action }
  prove identical(a.receipts.row((client.id, request.id)), b.receipts.row((client.id, request.id)))
  prove a.agrees_on_customer(b, (client.id, request.customer)) by { cases request.action }
  proof_only(first == second and a.agrees_with(b, client.id))
}

// Which rows change depends on the outcome.
fn new_outcome_reveals_nothing(
  edit a: State,
  edit b: State,
  client: Client,
  request: Request,
  now: Moment,
) -> ProofOnly<Bool> fails nothing {
  proved require a.agrees_with(b, client.id)
  proved require a.receipts.row((client.id, request.id)) is none
  proved require request.action is :outcome(_)
  claim result

  spec report = if request.action is :outcome(it) { it } else { never }
  proof request_reads_same_rows(a, b, client, request)
  (first, second) = answer_both(edit a, edit b, client, request, now)
  prove first == second
  prove identical(a.receipts.row((client.id, request.id)), b.receipts.row((client.id, request.id)))
  prove a.agrees_on_customer(b, (client.id, request.customer)) by { cases report.outcome }
  proof_only(first == second and a.agrees_with(b, client.id))
}

// These steps are those of a new dial. They're repeated since the search can't cover both at once.
fn new_report_reveals_nothing(
  edit a: State,
  edit b: State,
  client: Client,
  request: Request,
  now: Moment,
) -> ProofOnly<Bool> fails nothing {
  proved require a.agrees_with(b, client.id)
  proved require a.receipts.row((client.id, request.id)) is none
  proved require request.action is not :dial(_) | :check(_) | :outcome(_)
  claim result

  proof request_reads_same_rows(a, b, client, request)
  (first, second) = answer_both(edit a, edit b, client, request, now)
  prove first == second by { cases request.action }
  prove identical(a.receipts.row((client.id, request.id)), b.receipts.row((client.id, request.id)))
  prove a.agrees_on_customer(b, (client.id, request.customer)) by { cases request.action }
  proof_only(first == second and a.agrees_with(b, client.id))
}

// ## What those proofs share

fn answer_both(
  edit a: State,
  edit b: State,
  client: Client,
  request: Request,
  now: Moment,
) -> (Answer, Answer) {
  (answer(edit a, client, request, now), answer(edit b, client, request, now))
}

fn answer(edit state: State, client: Client, request: Request, now: Moment) -> Answer {
  actions.apply_once(edit state, client, request, now) catch problem { Answer.error(problem) }
}

// All that a request reads is the same in both.
proof fn request_reads_same_rows(a: State, b: State, client: Client, request: Request) {
  require a.agrees_with(b, client.id)

  spec key = (client.id, request.customer)
  claim a.agrees_on_customer(b, key)
  claim identical(a.receipts.row((client.id, request.id)), b.receipts.row((client.id, request.id)))
  claim identical(a.saved_customer(key), b.saved_customer(key))
  claim a.attempt_times(key) == b.attempt_times(key)
  claim if request.action is :dial(call) | :check(call) {
    identical(a.saved_number(key, call.number), b.saved_number(key, call.number))
  }

  claim if a.receipts.row((client.id, request.id)) is some(earlier) {
    a.saved_outcome(key, request.id) == b.saved_outcome(key, request.id)
      and a.other_attempt_times(key, request.id, earlier.at)
        == b.other_attempt_times(key, request.id, earlier.at)
  }

  claim if request.action is :outcome(report) {
    identical(a.receipts.row((client.id, report.call)), b.receipts.row((client.id, report.call)))
      and a.saved_outcome(key, report.call) == b.saved_outcome(key, report.call)
  }

  same_rows_give_same_times(a, b, key)
  if a.receipts.row((client.id, request.id)) is some(earlier) {
    same_rows_give_same_others(a, b, key, request.id, earlier.at)
  }
}
