// Proves that a client's answers don't depend on any other client's records. Nothing calls this
// code. Each function answers one request twice, from States that share only that client's rows.
import ./actions
import ./calls
import ./names { CustomerId }
import ./policy { Client }
import ./protocol { Answer, Call, Request }
import ./state { State, same_rows_give_same_others, same_rows_give_same_times }

pub fn a_check_reveals_nothing(
  a: State,
  b: State,
  client: Client,
  customer: CustomerId,
  call: Call,
  now: Moment,
) -> Bool fails nothing {
  proved require a.agrees_with(b, client.id)
  claim result

  // A check reads only the customer's attempts, their record and the reports on that number.
  spec key = (client.id, customer)
  proof same_rows_give_same_times(a, b, key)
  prove identical(a.saved_customer(key), b.saved_customer(key))
  prove identical(a.saved_number(key, call.number), b.saved_number(key, call.number))
  first = calls.check(a, client, customer, call, now) catch problem { Answer.error(problem) }
  second = calls.check(b, client, customer, call, now) catch problem { Answer.error(problem) }
  first == second
}

// The two still agree afterward, so nothing of another client's is copied for a later answer to
// show.
pub fn a_write_reveals_nothing(
  edit a: State,
  edit b: State,
  client: Client,
  request: Request,
  now: Moment,
) -> ProofOnly<Bool> fails nothing {
  proved require a.agrees_with(b, client.id)
  claim result

  // One proof of every kind of request would be too long a search.
  if a.receipts.has((client.id, request.id)) {
    used_id_reveals_nothing(edit a, edit b, client, request, now)
  } else if request.action is :dial(_) | :check(_) {
    new_dial_reveals_nothing(edit a, edit b, client, request, now)
  } else if request.action is :outcome(_) {
    new_outcome_reveals_nothing(edit a, edit b, client, request, now)
  } else {
    new_report_reveals_nothing(edit a, edit b, client, request, now)
  }
}

fn answer(edit state: State, client: Client, request: Request, now: Moment) -> Answer {
  actions.apply_once(edit state, client, request, now) catch problem { Answer.error(problem) }
}

fn used_id_reveals_nothing(
  edit a: State,
  edit b: State,
  client: Client,
  request: Request,
  now: Moment,
) -> ProofOnly<Bool> fails nothing {
  proved require a.agrees_with(b, client.id)
  proved require a.receipts.row((client.id, request.id)) is not none
  claim result

  spec key = (client.id, request.customer)
  prove a.agrees_on_customer(b, key)
  prove identical(a.receipts.row((client.id, request.id)), b.receipts.row((client.id, request.id)))
  prove identical(a.saved_customer(key), b.saved_customer(key))
  proof same_rows_give_same_times(a, b, key)
  prove if request.action is :dial(call) | :check(call) {
    identical(a.saved_number(key, call.number), b.saved_number(key, call.number))
  }

  spec earlier = a.receipts.row((client.id, request.id)) else never
  prove a.saved_outcome(key, request.id) == b.saved_outcome(key, request.id)
  proof same_rows_give_same_others(a, b, key, request.id, earlier.at)

  first = answer(edit a, client, request, now)
  second = answer(edit b, client, request, now)
  prove if request.action is not :dial(_) { first == second }
  prove if request.action is :dial(_) { first == second } by { cases earlier.answer is :allowed(_) }
  proof_only(first == second and a.agrees_with(b, client.id))
}

fn new_dial_reveals_nothing(
  edit a: State,
  edit b: State,
  client: Client,
  request: Request,
  now: Moment,
) -> ProofOnly<Bool> fails nothing {
  proved require a.agrees_with(b, client.id)
  proved require a.receipts.row((client.id, request.id)) is none
  proved require request.action is :dial(_) | :check(_)
  claim result

  spec key = (client.id, request.customer)
  prove a.agrees_on_customer(b, key)
  prove identical(a.receipts.row((client.id, request.id)), b.receipts.row((client.id, request.id)))
  prove identical(a.saved_customer(key), b.saved_customer(key))
  proof same_rows_give_same_times(a, b, key)
  prove if request.action is :dial(call) | :check(call) {
    identical(a.saved_number(key, call.number), b.saved_number(key, call.number))
  }

  first = answer(edit a, client, request, now)
  second = answer(edit b, client, request, now)
  prove first == second by { cases request.action }
  prove identical(a.receipts.row((client.id, request.id)), b.receipts.row((client.id, request.id)))
  prove a.agrees_on_customer(b, key) by { cases request.action }
  proof_only(first == second and a.agrees_with(b, client.id))
}

fn new_outcome_reveals_nothing(
  edit a: State,
  edit b: State,
  client: Client,
  request: Request,
  now: Moment,
) -> ProofOnly<Bool> fails nothing {
  proved require a.agrees_with(b, client.id)
  proved require a.receipts.row((client.id, request.id)) is none
  proved require request.action is :outcome(_)
  claim result

  spec key = (client.id, request.customer)
  prove a.agrees_on_customer(b, key)
  prove identical(a.receipts.row((client.id, request.id)), b.receipts.row((client.id, request.id)))
  prove identical(a.saved_customer(key), b.saved_customer(key))
  spec report = if request.action is :outcome(it) { it } else { never }
  prove identical(
    a.receipts.row((client.id, report.call)),
    b.receipts.row((client.id, report.call)),
  )
  prove a.saved_outcome(key, report.call) == b.saved_outcome(key, report.call)

  first = answer(edit a, client, request, now)
  second = answer(edit b, client, request, now)
  prove first == second
  prove identical(a.receipts.row((client.id, request.id)), b.receipts.row((client.id, request.id)))
  prove a.agrees_on_customer(b, key) by { cases report.outcome }
  proof_only(first == second and a.agrees_with(b, client.id))
}

fn new_report_reveals_nothing(
  edit a: State,
  edit b: State,
  client: Client,
  request: Request,
  now: Moment,
) -> ProofOnly<Bool> fails nothing {
  proved require a.agrees_with(b, client.id)
  proved require a.receipts.row((client.id, request.id)) is none
  proved require request.action is not :dial(_) | :check(_) | :outcome(_)
  claim result

  spec key = (client.id, request.customer)
  prove a.agrees_on_customer(b, key)
  prove identical(a.receipts.row((client.id, request.id)), b.receipts.row((client.id, request.id)))
  prove identical(a.saved_customer(key), b.saved_customer(key))

  first = answer(edit a, client, request, now)
  second = answer(edit b, client, request, now)
  prove first == second by { cases request.action }
  prove identical(a.receipts.row((client.id, request.id)), b.receipts.row((client.id, request.id)))
  prove a.agrees_on_customer(b, key) by { cases request.action }
  proof_only(first == second and a.agrees_with(b, client.id))
}
