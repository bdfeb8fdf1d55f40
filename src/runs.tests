// Drawn runs of mixed requests, with retransmissions, restarts and a clock that jumps. The real
// main has to give each request the same reply as the plain model does.
import random
import server/scenarios { kill, power_loss, send_sigterm, start }
import ./helpers/desks { Desk }
import ./helpers/messages { error_in, summary }
import ./helpers/operator { set_clock, with_server }
import ./helpers/policy_files { office_policies }
import ./model { Action, Call, Model, Number, Place, Purpose, Request }

with scenarios

const steps_in_run = 100
const millennium = 1_000 * 365 * 24h

// Monday 2027-03-01, at 10:00 UTC.
const first_hour = Moment.from_seconds(1_803_895_200)

fn pick<T: Copy + Owned>(edit rng: random.Rng, choices: [T]) -> T {
  choices[rng.below(choices.size)]
}

// The choices are weighted so that many dials are allowed, and many reports' times tie.
fn draw_action(edit rng: random.Rng, now: Moment) -> Action {
  purpose = pick(edit rng, Purpose.all)
  number = if rng.below(2) == 0 { Number.london } else { pick(edit rng, Number.all) }
  at = now + pick(edit rng, [0h, 0h, 0h, -1h, -1h, -2h, -23h, 5m, 5m, 6m, 1h, 3h, 72h, millennium])
  match rng.below(16) {
    0..=5 => :dial(Call { number, purpose })
    6..=7 => :check(Call { number, purpose })
    8..=10 => :grant(purpose, at)
    11 => :withdraw(if rng.below(2) == 0 { none } else { purpose }, at)
    12 => :attempt(number, at)
    13 => {
      places = Place.all.filter(_ => rng.below(4) == 0)
      :zones(places, not places.is_empty() and rng.below(2) == 0, at)
    }
    14 => {
      from = now + pick(edit rng, [-2h, 0h, 1h, 3h])
      :callback(from, if rng.below(3) == 0 { none } else { from + 2h }, at)
    }
    else => :cancel_callback(at)
  }
}

// Both clients have customers with the same ids, and use some of the same ids for their requests.
fn draw_request(edit rng: random.Rng, sent: [Request], now: Moment) -> Request {
  fresh = Request {
    client: if rng.below(4) == 0 { :globex } else { :acme },
    id: sent.size,
    customer: if rng.below(6) == 0 { "an" } else { "ann" },
    action: draw_action(edit rng, now),
  }

  if sent.is_empty() { return fresh }
  match rng.below(16) {
    0..=2 => pick(edit rng, sent.last_items(4))
    3 => pick(edit rng, sent)
    4 => Request { ..fresh, id: pick(edit rng, sent).id }
    5 => Request { ..pick(edit rng, sent.last_items(4)), client: fresh.client }
    else => fresh
  }
}

// In a mixed run, an attempt seldom comes between a permission and its repeat. Here it often does.
fn draw_near_limit(edit rng: random.Rng, sent: [Request], now: Moment) -> Request {
  if not sent.is_empty() and rng.below(5) < 2 { return pick(edit rng, sent.last_items(4)) }
  action: Action = match rng.below(6) {
    0..=2 => :dial(Call { number: :london, purpose: pick(edit rng, Purpose.all) })
    3..=4 => :attempt(:london_mobile, now + pick(edit rng, [0h, 0h, 5m, -1h, -2h, -23h]))
    else => :grant(:support, now)
  }

  client: model.Client = if sent.size < steps_in_run / 2 { :acme } else { :globex }
  Request { client, id: sent.size, customer: "customer-{sent.size / 10}", action }
}

// Most outcomes here name one of the last few calls, and a new customer comes before the old one's
// numbers are all blocked.
fn draw_with_outcomes(edit rng: random.Rng, sent: [Request], now: Moment) -> Request {
  if not sent.is_empty() and rng.below(6) == 0 { return pick(edit rng, sent.last_items(4)) }
  calls = sent.filter(request => request.action is :dial(_) | :attempt(_, _))
  number = pick(edit rng, [Number.london, :london, :london_mobile])
  at = now + pick(edit rng, [0h, 0h, 5m, -1h, -2h, -3h, -23h])
  action: Action = match rng.below(16) {
    0..=4 if not calls.is_empty() => {
      named = pick(edit rng, if rng.below(8) == 0 { sent } else { calls.last_items(2) })
      :outcome(named.id, pick(edit rng, model.Outcome.all))
    }
    0..=8 => :dial(Call { number, purpose: pick(edit rng, Purpose.all) })
    9..=10 => :attempt(number, at)
    11 => :confirm_number(number, at)
    12 => :callback(at - 1h, at, at - pick(edit rng, [0h, 1h, 2h]))
    13 => :grant(:support, at)
    else => draw_action(edit rng, now)
  }

  client: model.Client = if rng.below(8) == 0 { :globex } else { :acme }
  Request { client, id: sent.size, customer: "customer-{sent.size / 25}", action }
}

// Here customers are often reached, and ask for times that begin or end during the rest.
fn draw_during_rests(edit rng: random.Rng, sent: [Request], now: Moment) -> Request {
  if not sent.is_empty() and rng.below(8) == 0 { return pick(edit rng, sent.last_items(4)) }
  calls = sent.filter(request => request.action is :dial(_) | :attempt(_, _))
  call = Call {
    number: pick(edit rng, [Number.london, :new_york]),
    purpose: pick(edit rng, Purpose.all),
  }

  at = now + pick(edit rng, [0h, 0h, 5m, -1h, -2h])
  action: Action = match rng.below(16) {
    0..=3 if not calls.is_empty() => :outcome(pick(edit rng, calls.last_items(2)).id, :reached)
    0..=5 => :attempt(:london, at - pick(edit rng, [0h, 1h, 2h]))
    6..=8 => {
      from = now + pick(edit rng, [-1h, 0h, 1h, 3h])
      :callback(
        from,
        if rng.below(4) == 0 { none } else { from + pick(edit rng, [1h, 2h, 6h]) },
        at,
      )
    }
    9 => :cancel_callback(at)
    10 => :grant(:support, at)
    11..=12 => :dial(call)
    else => :check(call)
  }

  client: model.Client = if sent.size < 75 { :globex } else { :acme }
  Request { client, id: sent.size, customer: "customer-{sent.size / 25}", action }
}

table digits(number: Number) -> Str {
  :london        => messages.london
  :london_mobile => "+447700900000"
  :new_york      => messages.new_york
  :either_coast  => messages.either_coast
  :nowhere       => messages.nowhere
}

fn encode(action: Action) -> Text {
  match action {
    :dial(call) => messages.dial(digits(call.number), call.purpose.name)
    :check(call) => messages.check(digits(call.number), call.purpose.name)
    :grant(purpose, at) => messages.grant(purpose.name, "{at}")
    :withdraw(none, at) => messages.withdraw("{at}")
    :withdraw(some(purpose), at) => messages.withdraw_for(purpose.name, "{at}")
    :attempt(number, at) => messages.attempt(digits(number), "{at}")
    :zones(places, confirmed, at) => {
      messages.zones(places.map(place => Text(place.zone_name)), "{at}", confirmed)
    }
    :callback(from, until, at) => messages.callback(from, until, at)
    :cancel_callback(at) => messages.cancel_callback("{at}")
    :outcome(call, outcome) => messages.outcome("{call}", outcome.name)
    :confirm_number(number, at) => messages.confirm_number(digits(number), "{at}")
  }
}

fn ask_server(request: Request) -> Text {
  sender = Desk { client: request.client.name, customer: request.customer }
  reply = sender.send("{request.id}", encode(request.action))
  if summary(reply) == "error" { error_in(reply) } else { summary(reply) }
}

fn restart(edit rng: random.Rng) {
  match rng.below(3) {
    0 => kill()
    1 => power_loss()
    else => send_sigterm()
  }

  start([])
}

fn compare_run(seed: u64, draw: fn(edit random.Rng, [Request], Moment) -> Request) {
  with_server(office_policies(), () => {
    var rng = random.new(seed), plain = Model(), sent = List<Request>(), hour = first_hour
    for step in 0..steps_in_run {
      if rng.below(8) == 0 { hour += pick(edit rng, [1h, 1h, 1h, 2h, 2h, 3h, 15h, -2h]) }
      if rng.below(40) == 0 { restart(edit rng) }

      // The server's clock creeps on, but stays within the minute that the model's is at.
      set_clock(hour + step * 500ms)
      request = draw(edit rng, sent, hour)
      expect ask_server(request) == plain.answer(request, hour)
      sent.push(request)
    }
  })
}

test "the server agrees with the plain model" (seed: u64) { compare_run(seed, draw_request) }

test "the server agrees with the plain model on dials that are resent near a limit" (seed: u64) {
  compare_run(seed, draw_near_limit)
}

test "the server agrees with the plain model on calls that have outcomes" (seed: u64) {
  compare_run(seed, draw_with_outcomes)
}

test "the server agrees with the plain model on calling back during a rest" (seed: u64) {
  compare_run(seed, draw_during_rests)
}
