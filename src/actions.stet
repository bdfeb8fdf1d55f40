// Carries out requests on the State. Nothing here waits, or reads the clock.
import tzdata
import ./consent
import ./decision { Case, Verdict }
import ./names { ClientId, CustomerId, Purpose }
import ./policy { Policy, Terms }
import ./protocol { Answer, Blockage, Call, Clearance, Problem, Request }
import ./state { State }

// How far ahead of the server's clock a console's is expected to be, at worst.
const max_clock_lead = 5m

pub data Client { id: ClientId, policy: read Policy }

fn Client.terms(self, purpose: Purpose) -> Terms fails Problem {
  @policy.purposes.get(purpose)
    else fail Problem { error: :unknown_purpose, detail: "the policy has no purpose {purpose}" }
}

pub fn apply(edit state: State, client: Client, request: Request, now: Moment) -> Answer {
  key = (client.id, request.customer)
  match request.action {
    :check(call) => return check(state, client, request.customer, call, now)
    :grant(grant) => {
      _ = client.terms(grant.purpose)
      check_is_past(grant.at, now)
      statement = consent.Statement.grant(grant.purpose, grant.at)
      state.edit_customer(key, it => consent.record(edit it.consent, statement))
    }
    :withdraw(withdrawal) => {
      // A misspelled purpose would otherwise be confirmed, and stop no calls.
      if withdrawal.purpose is some(purpose) { _ = client.terms(purpose) }

      // A wrong clock mustn't get a withdrawal refused, or let it outrank years of later consent.
      at = min(withdrawal.at, now + max_clock_lead)
      statement = consent.Statement.withdrawal(withdrawal.purpose, at)
      state.edit_customer(key, it => consent.record(edit it.consent, statement))
    }
  }

  :recorded
}

// The newest statement wins, so one from the future would outrank what the customer says next.
fn check_is_past(at: Moment, now: Moment) fails Problem {
  if at > now {
    fail Problem { error: :future_time, detail: "the server's clock reads {now}" }
  }
}

pub fn check(
  state: State,
  client: Client,
  customer: CustomerId,
  call: Call,
  now: Moment,
) -> Answer {
  verdict = decision.decide(gather_case(state, client, customer, call), now)
  if verdict.reasons.is_empty() { :clear(Clearance { next: now }) } else { blocked(verdict) }
}

fn blocked(verdict: Verdict) -> Answer {
  :blocked(Blockage { reasons: verdict.reasons, next: verdict.next })
}

fn gather_case(state: State, client: Client, customer_id: CustomerId, call: Call) -> Case {
  terms = client.terms(call.purpose)
  customer = state.customer((client.id, customer_id))
  zone_names = client.policy.zones_of_number(call.number)
  Case {
    needs_consent: terms.needs_consent,
    standing: consent.standing(customer.consent, call.purpose),
    windows: terms.windows(),
    zones: zone_names.map(name => tzdata.load(name) else panic("a zone's name was checked")),
  }
}
