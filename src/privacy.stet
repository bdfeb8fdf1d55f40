// Proves that a client's answers don't depend on any other client's records. Nothing calls this
// code. Each function answers one request twice, from States that share only that client's rows.
import ./actions { Client }
import ./names { CustomerId }
import ./protocol { Answer, Call, Request }
import ./state { State, same_rows_give_same_others, same_rows_give_same_times }

pub fn a_check_reveals_nothing(
  a: State,
  b: State,
  client: Client,
  customer: CustomerId,
  call: Call,
  now: Moment,
) -> Bool fails nothing {
  proved require a.agrees_with(b, client.id)
  claim result

  proof same_rows_give_same_times(a, b, (client.id, customer))
  prove identical(a.saved_customer((client.id, customer)), b.saved_customer((client.id, customer)))
  first = actions.check(a, client, customer, call, now) catch problem { Answer.error(problem) }
  second = actions.check(b, client, customer, call, now) catch problem { Answer.error(problem) }
  first == second
}

// The two still agree afterward, so nothing of another client's is copied for a later answer to
// show.
pub fn a_write_reveals_nothing(
  edit a: State,
  edit b: State,
  client: Client,
  request: Request,
  now: Moment,
) -> ProofOnly<Bool> fails nothing {
  proved require a.agrees_with(b, client.id)
  claim result

  spec key = (client.id, request.customer)
  spec earlier = a.receipts.row((client.id, request.id))
  proof same_rows_give_same_times(a, b, key)
  proof same_rows_give_same_others(a, b, key, request.id, earlier?.at else now)
  prove identical(earlier, b.receipts.row((client.id, request.id)))
  prove identical(a.saved_customer(key), b.saved_customer(key))

  first = actions.apply_once(edit a, client, request, now) catch problem { Answer.error(problem) }
  second = actions.apply_once(edit b, client, request, now) catch problem { Answer.error(problem) }

  // The answers are compared for one kind of request at a time, and then the rows that were saved.
  prove if earlier is not none and request.action is not :dial(_) { first == second }
  prove if earlier is not none and request.action is :dial(_) { first == second } by {
    cases earlier?.answer is some(:allowed(_))
  }

  prove if earlier is none and request.action is :dial(_) { first == second }
  prove if earlier is none and request.action is :check(_) { first == second }
  prove if earlier is none and request.action is not :dial(_) | :check(_) { first == second }
  prove first == second
  prove identical(a.receipts.row((client.id, request.id)), b.receipts.row((client.id, request.id)))
  prove a.agrees_on_customer(b, key) by { cases request.action }
  proof_only(first == second and a.agrees_with(b, client.id))
}
