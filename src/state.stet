// The saved data. It keeps growing, so its tables are on disk.
part past_attempts, write_rules

import server/saved_state
import server/store
import ./attempts { NewestFirst, is_newest_first }
import ./consent { Statement }
import ./decision { RequestedTime }
import ./names { ClientId, CustomerId, PhoneNumber, Purpose, RequestId }
import ./numbers { NumberReports }
import ./protocol { Answer, Outcome }
import ./whereabouts { Whereabouts }

// Each client has its own customers, even where two use the same id.
pub type CustomerKey = (ClientId, CustomerId)

pub data Customer {
  consent: List<Statement> = [],
  whereabouts: Newest<Whereabouts> = Newest { value: Whereabouts {} },
  requested_time: Newest<RequestedTime?> = Newest { value: none },
  last_reached: Moment? = none,  // the time of the latest call in which an agent spoke to them
}

// A call that began before the customer asked doesn't fulfill the time that they asked for. If any
// reached call is late enough, then the latest one is.
pub fn Customer.is_requested_time_fulfilled(self) -> Bool {
  @requested_time.value is some(requested)
    and @last_reached is some(reached)
    and reached >= requested.from
    and reached > @requested_time.at
}

// Whether the requested time that stands was asked for in or after the latest reached call.
pub fn Customer.has_asked_since_reached(self) -> Bool {
  @requested_time.value is not none
    and @last_reached is some(reached)
    and @requested_time.at >= reached
}

// The newest of several reports, which may have arrived in any order.
pub data Newest<T> { value: T, at: Moment = Moment.epoch() }

pub fn Newest.report(edit self, take value: T, at: Moment) {
  // The latest stands, and of two that tie, the one that arrived last.
  claim @at == max(old @at, at)
  claim identical(@value, if at < old @at { old @value } else { old value })

  if at >= @at { self = Newest { value, at } }
}

// A request that was carried out. Receipts tell a retransmission from a new request, and they're
// also the full history of what each client has recorded.
pub data Receipt { request_json: Text, at: Moment, answer: Answer }

data Attempt { number: PhoneNumber }

// The proofs that clients are kept apart only cover the tables that `agrees_with` compares.
pub type State {
  customers: store.Table<CustomerKey, Customer, store.OnDisk> = store.Table(),
  // The number isn't in the key, so a customer's attempts on all their numbers are in one run.
  attempts: store.Table<(ClientId, CustomerId, Moment, RequestId), Attempt, store.OnDisk> =
    store.Table(),
  pub receipts: store.Table<(ClientId, RequestId), Receipt, store.OnDisk> = store.Table(),
  outcomes: store.Table<(ClientId, CustomerId, RequestId), Outcome, store.OnDisk> = store.Table(),
  numbers: store.Table<(ClientId, CustomerId, PhoneNumber), NumberReports, store.OnDisk> =
    store.Table(),
}

pub fn State.new() -> State { State {} }

pub State is store.Tables

pub const database = saved_state.Database<State>.new()

// A customer who has never been mentioned has an empty record.
pub fn State.customer(self, key: CustomerKey) -> Customer { @customers.get(key) else Customer {} }

// The same for a claim, which can't read the disk.
pub spec fn State.saved_customer(self, key: CustomerKey) -> Customer {
  @customers.row(key) else Customer {}
}

pub fn State.edit_customer(edit self, key: CustomerKey, change: fn(edit Customer)) {
  var customer = @customer(key)
  change(edit customer)
  @customers.put(key, customer)
}

// The client and the purpose of every saved grant and withdrawal.
pub fn State.names_in_consent(self) -> Set<(ClientId, Purpose?)> {
  claim every key: CustomerKey {
    every said in @saved_customer(key).consent { result.has((key.0, said.purpose())) }
  }

  claim every found in result {
    any key: CustomerKey {
      any said in @saved_customer(key).consent { found == (key.0, said.purpose()) }
    }
  }

  var found = Set<(ClientId, Purpose?)>()
  for row in @customers.all() {
    client = row.key().0
    for said in row.value().consent { found.add((client, said.purpose())) }
  }

  found
}

pub fn State.add_attempt(
  edit self,
  key: CustomerKey,
  id: RequestId,
  number: PhoneNumber,
  at: Moment,
) {
  @attempts.insert((key.0, key.1, at, id), Attempt { number })
}

pub fn State.remove_attempt(edit self, key: CustomerKey, id: RequestId, at: Moment) {
  @attempts.remove((key.0, key.1, at, id))
}

pub fn State.outcome(self, key: CustomerKey, call: RequestId) -> Outcome? {
  @outcomes.get((key.0, key.1, call))
}

pub spec fn State.saved_outcome(self, key: CustomerKey, call: RequestId) -> Outcome? {
  @outcomes.row((key.0, key.1, call))
}

pub fn State.add_outcome(edit self, key: CustomerKey, call: RequestId, outcome: Outcome) {
  @outcomes.insert((key.0, key.1, call), outcome)
}

pub fn State.number(self, key: CustomerKey, number: PhoneNumber) -> NumberReports {
  @numbers.get((key.0, key.1, number)) else NumberReports {}
}

pub spec fn State.saved_number(self, key: CustomerKey, number: PhoneNumber) -> NumberReports {
  @numbers.row((key.0, key.1, number)) else NumberReports {}
}

pub fn State.edit_number(
  edit self,
  key: CustomerKey,
  number: PhoneNumber,
  change: fn(edit NumberReports),
) {
  var reports = @number(key, number)
  change(edit reports)
  @numbers.put((key.0, key.1, number), reports)
}

// ## How a claim says what a request has changed

pub spec fn State.has_attempts_of(self, was: State) -> Bool { identical(@attempts, was.attempts) }

pub spec fn State.has_one_more_attempt(
  self,
  was: State,
  key: CustomerKey,
  id: RequestId,
  at: Moment,
) -> Bool {
  added = (key.0, key.1, at, id)
  @attempts.differs_only_at(was.attempts, added)
    and was.attempts.row(added) is none
    and @attempts.row(added) is not none
}

pub spec fn State.has_given_back(
  self,
  was: State,
  key: CustomerKey,
  id: RequestId,
  at: Moment,
) -> Bool {
  removed = (key.0, key.1, at, id)
  @attempts.differs_only_at(was.attempts, removed) and @attempts.row(removed) is none
}

pub spec fn State.has_lost_attempt(self, was: State, key: CustomerKey, id: RequestId) -> Bool {
  any at: Moment {
    was.attempts.row((key.0, key.1, at, id)) is not none
      and @attempts.row((key.0, key.1, at, id)) is none
  }
}

// Whether one client's rows are the same in both. A new table has to be added here if its key has
// no customer, as that of receipts doesn't, and otherwise to `agrees_on_customer`.
pub spec fn State.agrees_with(self, other: State, client: ClientId) -> Bool {
  every customer: CustomerId { @agrees_on_customer(other, (client, customer)) }
    and every id: RequestId {
      identical(@receipts.row((client, id)), other.receipts.row((client, id)))
    }
}

pub spec fn State.agrees_on_customer(self, other: State, key: CustomerKey) -> Bool {
  identical(@customers.row(key), other.customers.row(key))
    and every attempt: AttemptKey {
      if attempt.0 == key.0 and attempt.1 == key.1 {
        identical(@attempts.row(attempt), other.attempts.row(attempt))
      }
    }
    and every call: RequestId { @saved_outcome(key, call) == other.saved_outcome(key, call) }
    and every number: PhoneNumber {
      identical(@numbers.row((key.0, key.1, number)), other.numbers.row((key.0, key.1, number)))
    }
}
