// The saved data. It keeps growing, so its tables are on disk.
part past_attempts

import server/saved_state
import server/store
import ./attempts { NewestFirst, is_newest_first }
import ./consent { Statement }
import ./decision { RequestedTime }
import ./names { ClientId, CustomerId, PhoneNumber, Purpose, RequestId }
import ./numbers { NumberReports }
import ./protocol { Answer, Outcome }
import ./whereabouts { Whereabouts }

// Each client has its own customers, even where two use the same id.
pub type CustomerKey = (ClientId, CustomerId)

pub data Customer {
  consent: List<Statement> = [],
  whereabouts: Newest<Whereabouts> = Newest { value: Whereabouts {} },
  requested_time: Newest<RequestedTime?> = Newest { value: none },
  last_reached: Moment? = none,  // the time of the latest call in which an agent spoke to them
}

// A call that began before the customer asked doesn't fulfill the time that they asked for. If any
// reached call is late enough, then the latest one is.
pub fn Customer.is_requested_time_fulfilled(self) -> Bool {
  @requested_time.value is some(requested)
    and @last_reached is some(reached)
    and reached >= requested.from
    and reached > @requested_time.at
}

// Whether the requested time that stands was asked for in or after the latest reached call.
pub fn Customer.has_asked_since_reached(self) -> Bool {
  @requested_time.value is not none
    and @last_reached is some(reached)
    and @requested_time.at >= reached
}

// The newest of several reports, which may have arrived in any order.
pub data Newest<T> { value: T, at: Moment = Moment.epoch() }

pub fn Newest.report(edit self, take value: T, at: Moment) {
  // The latest stands, and of two that tie, the one that arrived last.
  claim @at == max(old @at, at)
  claim identical(@value, if at < old @at { old @value } else { old value })

  if at >= @at { self = Newest { value, at } }
}

// A request that was carried out. Receipts tell a retransmission from a new request, and they're
// also the full history of what each client has recorded.
pub data Receipt { request_json: Text, at: Moment, answer: Answer }

data Attempt { number: PhoneNumber }

pub type State {
  customers: store.Table<CustomerKey, Customer, store.OnDisk> = store.Table(),
  // The number isn't in the key, so a customer's attempts on all their numbers are in one run.
  attempts: store.Table<(ClientId, CustomerId, Moment, RequestId), Attempt, store.OnDisk> =
    store.Table(),
  pub receipts: store.Table<(ClientId, RequestId), Receipt, store.OnDisk> = store.Table(),
  outcomes: store.Table<(ClientId, CustomerId, RequestId), Outcome, store.OnDisk> = store.Table(),
  numbers: store.Table<(ClientId, CustomerId, PhoneNumber), NumberReports, store.OnDisk> =
    store.Table(),
}

pub fn State.new() -> State { State {} }

pub State is store.Tables

pub State is saved_state.Stored {
  // These are proved for every request, and checked on every write too.
  fn rules(before: State, after: State, edit tx: saved_state.Tx) {
    attempts_are_kept = after.attempts.all_changes(before.attempts, (key, old_row, new_row) => {
      (client, customer, _, id) = key
      old_row is none
        or (new_row is none and after.outcomes.get((client, customer, id)) is some(:not_dialed))
    })

    kept_attempts = tx.keeps_rule(
      "an attempt is never changed, and is removed only if it wasn't dialed",
      attempts_are_kept,
    )
    proved require kept_attempts

    outcomes_are_kept = after.outcomes.all_old_rows(before.outcomes, _ => false)
    kept_outcomes = tx.keeps_rule("an outcome is never changed or removed", outcomes_are_kept)
    proved require kept_outcomes

    receipts_are_kept = after.receipts.all_old_rows(before.receipts, _ => false)
    kept_receipts = tx.keeps_rule("a receipt is never changed or removed", receipts_are_kept)
    proved require kept_receipts

    is_counted_once = after.attempts.all_changes(before.attempts, (key, _, new_row) => {
      (client, _, _, id) = key
      new_row is none
        or (after.receipts.has((client, id)) and not before.receipts.has((client, id)))
    })

    kept_count =
      tx.keeps_rule("an attempt is counted only along with its request's receipt", is_counted_once)
    proved require kept_count

    consent_is_kept = after.customers.all_changes(before.customers, (_, old_row, new_row) => {
      was = old_row else return true
      new_row is some(row) and was.consent.all(said => consent.remembers(row.consent, said))
    })

    kept_consent = tx.keeps_rule(
      "a grant or a withdrawal is only replaced by a later one like it",
      consent_is_kept,
    )
    proved require kept_consent

    reports_move_on = after.customers.all_changes(before.customers, (_, old_row, new_row) => {
      was = old_row else return true
      new_row is some(row)
        and was.whereabouts.at <= row.whereabouts.at
        and was.requested_time.at <= row.requested_time.at
    })

    kept_reports =
      tx.keeps_rule("zones and requested times never give way to older ones", reports_move_on)
    proved require kept_reports

    reached_moves_on = after.customers.all_changes(before.customers, (_, old_row, new_row) => {
      is_kept_or_later(old_row?.last_reached, new_row?.last_reached)
    })

    kept_reached = tx.keeps_rule("a reached call only gives way to a later one", reached_moves_on)
    proved require kept_reached

    numbers_move_on = after.numbers.all_changes(before.numbers, (_, old_row, new_row) => {
      is_kept_or_later(old_row?.wrong_call_at, new_row?.wrong_call_at)
        and is_kept_or_later(old_row?.confirmed_at, new_row?.confirmed_at)
    })

    kept_numbers =
      tx.keeps_rule("a report on a number only gives way to a later one like it", numbers_move_on)
    proved require kept_numbers
  }
}

fn is_kept_or_later(before: Moment?, after: Moment?) -> Bool {
  was = before else return true
  after is some(at) and was <= at
}

pub const database = saved_state.Database<State>.new()

// A customer who has never been mentioned has an empty record.
pub fn State.customer(self, key: CustomerKey) -> Customer { @customers.get(key) else Customer {} }

// The same for a claim, which can't read the disk.
pub spec fn State.saved_customer(self, key: CustomerKey) -> Customer {
  @customers.row(key) else Customer {}
}

pub fn State.edit_customer(edit self, key: CustomerKey, change: fn(edit Customer)) {
  var customer = @customer(key)
  change(edit customer)
  @customers.put(key, customer)
}

// The client and the purpose of every saved grant and withdrawal.
pub fn State.names_in_consent(self) -> Set<(ClientId, Purpose?)> {
  claim every key: CustomerKey {
    every said in @saved_customer(key).consent { result.has((key.0, said.purpose())) }
  }

  claim every found in result {
    any key: CustomerKey {
      any said in @saved_customer(key).consent { found == (key.0, said.purpose()) }
    }
  }

  var found = Set<(ClientId, Purpose?)>()
  for row in @customers.all() {
    client = row.key().0
    for said in row.value().consent { found.add((client, said.purpose())) }
  }

  found
}

pub fn State.add_attempt(
  edit self,
  key: CustomerKey,
  id: RequestId,
  number: PhoneNumber,
  at: Moment,
) {
  @attempts.insert((key.0, key.1, at, id), Attempt { number })
}

pub fn State.remove_attempt(edit self, key: CustomerKey, id: RequestId, at: Moment) {
  @attempts.remove((key.0, key.1, at, id))
}

pub fn State.outcome(self, key: CustomerKey, call: RequestId) -> Outcome? {
  @outcomes.get((key.0, key.1, call))
}

pub spec fn State.saved_outcome(self, key: CustomerKey, call: RequestId) -> Outcome? {
  @outcomes.row((key.0, key.1, call))
}

pub fn State.add_outcome(edit self, key: CustomerKey, call: RequestId, outcome: Outcome) {
  @outcomes.insert((key.0, key.1, call), outcome)
}

pub fn State.number(self, key: CustomerKey, number: PhoneNumber) -> NumberReports {
  @numbers.get((key.0, key.1, number)) else NumberReports {}
}

pub spec fn State.saved_number(self, key: CustomerKey, number: PhoneNumber) -> NumberReports {
  @numbers.row((key.0, key.1, number)) else NumberReports {}
}

pub fn State.edit_number(
  edit self,
  key: CustomerKey,
  number: PhoneNumber,
  change: fn(edit NumberReports),
) {
  var reports = @number(key, number)
  change(edit reports)
  @numbers.put((key.0, key.1, number), reports)
}

// ## How a claim says what a request has changed

pub spec fn State.has_attempts_of(self, was: State) -> Bool { identical(@attempts, was.attempts) }

pub spec fn State.has_one_more_attempt(
  self,
  was: State,
  key: CustomerKey,
  id: RequestId,
  at: Moment,
) -> Bool {
  added = (key.0, key.1, at, id)
  @attempts.differs_only_at(was.attempts, added)
    and was.attempts.row(added) is none
    and @attempts.row(added) is not none
}

pub spec fn State.has_given_back(
  self,
  was: State,
  key: CustomerKey,
  id: RequestId,
  at: Moment,
) -> Bool {
  removed = (key.0, key.1, at, id)
  @attempts.differs_only_at(was.attempts, removed) and @attempts.row(removed) is none
}

pub spec fn State.has_lost_attempt(self, was: State, key: CustomerKey, id: RequestId) -> Bool {
  any at: Moment {
    was.attempts.row((key.0, key.1, at, id)) is not none
      and @attempts.row((key.0, key.1, at, id)) is none
  }
}

// Whether one client's rows are the same in both. A new table has to be added here.
pub spec fn State.agrees_with(self, other: State, client: ClientId) -> Bool {
  every customer: CustomerId { @agrees_on_customer(other, (client, customer)) }
    and every id: RequestId {
      identical(@receipts.row((client, id)), other.receipts.row((client, id)))
    }
}

pub spec fn State.agrees_on_customer(self, other: State, key: CustomerKey) -> Bool {
  identical(@customers.row(key), other.customers.row(key))
    and every attempt: AttemptKey {
      if attempt.0 == key.0 and attempt.1 == key.1 {
        identical(@attempts.row(attempt), other.attempts.row(attempt))
      }
    }
    and every call: RequestId { @saved_outcome(key, call) == other.saved_outcome(key, call) }
    and every number: PhoneNumber {
      identical(@numbers.row((key.0, key.1, number)), other.numbers.row((key.0, key.1, number)))
    }
}
