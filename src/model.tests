// A slow, plain version of the server, written from README.md and NOTES.md, for the terms in
// `office_policies`. It keeps every request, and reads them all again for each answer. It must
// share no code with the server.
import tzdata

pub type Client = acme | globex
pub type Purpose = support | fraud

pub table Place | zone_name: Str {
  london        | "Europe/London"
  eastern       | "US/Eastern"
  pacific       | "US/Pacific"
  manila        | "Asia/Manila"
}

pub type Number = london | london_mobile | new_york | either_coast | nowhere

pub type Outcome = no_answer | not_dialed | reached | wrong_number

pub data Call { number: Number, purpose: Purpose }

pub type Action =
  | dial(Call)
  | check(Call)
  | grant(purpose: Purpose, at: Moment)
  | withdraw(purpose: Purpose?, at: Moment)
  | attempt(number: Number, at: Moment)
  | zones(places: List<Place>, confirmed: Bool, at: Moment)
  | callback(from: Moment, until: Moment?, at: Moment)
  | cancel_callback(at: Moment)
  | outcome(call: Int, outcome: Outcome)
  | confirm_number(number: Number, at: Moment)

pub data Request { client: Client, id: Int, customer: Text, action: Action }

data Entry { request: Request, received: Moment, reply: Text }

pub type Model { log: List<Entry> = [] }

pub fn Model.new() -> Model { Model {} }

// Returns the reply as `messages.summary` shortens it, or the name of its error.
pub fn Model.answer(edit self, request: Request, now: Moment) -> Text {
  if request.action.is_malformed() { return "malformed" }

  own = @log.filter(entry => entry.request.client == request.client)
  history = History {
    client: request.client,
    entries: own.filter(entry => entry.request.customer == request.customer),
  }

  if request.action is :check(call) { return history.blockage(call, now) else "clear" }
  if own.first_where(entry => entry.request.id == request.id) is some(first) {
    return if first.request == request { history.repeat(first, now) } else { "id_reused" }
  }

  reply: Text = match request.action {
    :dial(call) => history.blockage(call, now) else "allowed"
    :withdraw(named, _) => {
      entry = Entry { request, received: now, reply: "" }
      after = History { ..history, entries: history.entries + [entry] }
      covered = Purpose.all.filter(purpose => (named else purpose) == purpose)
      if covered.any(it => after.consents(it) == true) { "still_granted" } else { "recorded" }
    }
    :grant(_, at) | :cancel_callback(at) | :confirm_number(_, at) => {
      if at > now { return "future_time" } else { "recorded" }
    }
    :outcome(id, outcome) => {
      call = history.calls().first_where(it => it.id == id) else return "unknown_call"
      if outcome is :not_dialed and not call.was_permitted { return "unknown_call" }
      if (call.outcome else outcome) != outcome { return "outcome_conflict" }
      "recorded"
    }
    else => if request.action.at() > now + 5m { return "future_time" } else { "recorded" }
  }

  @log.push(Entry { request, received: now, reply })
  reply
}

fn Action.is_malformed(self) -> Bool {
  match self {
    :dial(_) | :check(_) | :outcome(_, _) | :withdraw(_, _) => false
    else => "{@at()}" >= "3000"
  }
}

fn Action.at(self) -> Moment {
  match self {
    :grant(_, at) | :withdraw(_, at) | :attempt(_, at) | :cancel_callback(at) => at
    :zones(_, _, at) | :callback(_, _, at) | :confirm_number(_, at) => at
    :dial(_) | :check(_) | :outcome(_, _) => panic("this action has no time")
  }
}

// One customer's entries, in the order that they arrived.
data History { client: Client, entries: List<Entry> }

fn History.repeat(self, first: Entry, now: Moment) -> Text {
  :dial(call) = first.request.action else return first.reply
  if (now - first.received).abs() > 1m or @outcome_of(first.request.id) is not none {
    return "expired"
  }

  others = History { ..self, entries: @entries.filter(it => it.request.id != first.request.id) }
  if first.reply != "allowed" or others.reasons(call, now).is_empty() { return first.reply }
  @blockage(call, now) else panic("one more attempt can't lift a block")
}

// Every wait in a run ends on the hour, or five minutes past it. Its zones share an hour every week
// or never, and its other waits are under a week, so a call that isn't allowed within two weeks
// never is.
fn History.blockage(self, call: Call, now: Moment) -> Text? {
  reasons = @reasons(call, now).join(" ")
  if reasons == "" { return none }
  if not ["consent", "zone_unknown", "wrong_number"].any(word => reasons.contains(word)) {
    for hours in 0..14 * 24 {
      for at in [now + hours * 1h, now + hours * 1h + 5m] {
        if @reasons(call, at).is_empty() { return "{reasons}, {"{at}"[5..16]}" }
      }
    }
  }

  "{reasons}, never"
}

fn History.reasons(self, call: Call, at: Moment) -> List<Text> {
  var reasons = List<Text>()
  is_support = call.purpose is :support
  consents = @consents(call.purpose)
  if consents == false { reasons.push("consent_withdrawn") }
  if consents is none and is_support { reasons.push("consent_missing") }

  places = @places(call.number)
  if places.is_empty() { reasons.push("zone_unknown") }
  if not places.all(place => is_open(call.purpose, place, at)) { reasons.push("outside_hours") }

  calls = @calls()
  is_full = if is_support {
    attempts_since(calls, at - 2h) >= 1 or attempts_since(calls, at - 24h) >= 3
  } else {
    attempts_since(calls, at - 1h) >= if @client is :acme { 2 } else { 1 }
  }

  if is_full { reasons.push("attempt_limit") }

  reached = calls.filter(it => it.outcome is some(:reached))
  requested = @latest(action => action is :callback(_, _, _) | :cancel_callback(_))
  var is_promised = false
  if requested is some(:callback(from, until, asked)) {
    has_ended = until is some(end) and at >= end
    is_promised = at >= from and not has_ended and not reached.any(it => it.is_later_than(asked))
    is_fulfilled = reached.any(it => it.at >= from and it.is_later_than(asked))
    if at < from { reasons.push("before_requested_time") }
    if is_support and has_ended and not is_fulfilled { reasons.push("after_requested_time") }
  }

  wrong = calls.filter(it => it.outcome is some(:wrong_number) and it.number == call.number)
  if wrong.any(it => not @is_confirmed_after(it)) { reasons.push("wrong_number") }

  rest: Duration? = if is_support { 3h } else if @client is :globex { 6h } else { none }
  is_resting = rest is some(length) and reached.any(it => at < it.at + length)
  if is_resting and not (@client is :globex and is_promised) { reasons.push("recently_reached") }

  reasons
}

// Returns none if the customer has said nothing about this purpose.
fn History.consents(self, purpose: Purpose) -> Bool? {
  var grants = List<Moment>(), withdrawals = List<Moment>(), newest_grant = Moment.epoch()
  for entry in @entries {
    match entry.request.action {
      :grant(named, at) => {
        newest_grant = max(newest_grant, at)
        if named == purpose { grants.push(at) }
      }
      :withdraw(named, at) if (named else purpose) == purpose => {
        is_misdated = at > entry.received + 48h
        withdrawals.push(
          if is_misdated { min(at, max(entry.received + 5m, newest_grant)) } else { at }
        )
      }
      else => {}
    }
  }

  if grants.is_empty() and withdrawals.is_empty() { return none }
  grants.any(granted => withdrawals.all(withdrawn => granted > withdrawn))
}

fn History.places(self, number: Number) -> List<Place> {
  of_number: List<Place> = match number {
    :london | :london_mobile => [:london]
    :new_york => [:eastern]
    :either_coast => [:eastern, :pacific]
    :nowhere => []
  }

  match @latest(action => action is :zones(_, _, _)) {
    some(:zones(places, confirmed, _)) => if confirmed { places } else { places + of_number }
    else => of_number
  }
}

// The sort is stable, so a tie goes to the one that arrived last.
fn History.latest(self, is_wanted: fn(Action) -> Bool) -> Action? {
  reports = @entries.map(entry => entry.request.action).filter(action => is_wanted(action))
  reports.sorted_by(action => action.at()).last()
}

data PastCall { id: Int, number: Number, at: Moment, was_permitted: Bool, outcome: Outcome? }

// In a run, the server's clock is a little past the model's, so a permission never ties with a
// date.
fn PastCall.is_later_than(self, date: Moment) -> Bool {
  @at > date or (@at == date and @was_permitted)
}

fn History.calls(self) -> List<PastCall> {
  var calls = List<PastCall>()
  for entry in @entries {
    was_permitted = entry.reply == "allowed"
    (number, at) = match entry.request.action {
      :attempt(called, dated) => (called, dated)
      :dial(call) if was_permitted => (call.number, entry.received)
      else => continue
    }

    id = entry.request.id
    calls.push(PastCall { id, number, at, was_permitted, outcome: @outcome_of(id) })
  }

  calls
}

fn History.outcome_of(self, call: Int) -> Outcome? {
  for entry in @entries {
    if entry.request.action is :outcome(id, outcome) and id == call { return outcome }
  }

  none
}

fn History.is_confirmed_after(self, call: PastCall) -> Bool {
  @entries.any(entry => {
    entry.request.action is :confirm_number(number, at) and number == call.number and at > call.at
  })
}

fn attempts_since(calls: [PastCall], start: Moment) -> Int {
  calls.count(call => call.at > start and call.outcome is not some(:not_dialed))
}

fn is_open(purpose: Purpose, place: Place, at: Moment) -> Bool {
  local = (tzdata.load(place.zone_name) else panic("no such zone")).to_local(at)
  match purpose {
    :support => local.date.weekday() <= 5 and 9 <= local.time.hour < 20
    :fraud => local.date.weekday() <= 2
  }
}
