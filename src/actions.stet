// Carries out requests on the State. Nothing here waits, or reads the clock.
import ./consent
import ./names { ClientId }
import ./protocol { Answer, Problem, Request }
import ./state { State }

// How far ahead of the server's clock a console's is expected to be, at worst.
const max_clock_lead = 5m

pub fn apply(edit state: State, client: ClientId, request: Request, now: Moment) -> Answer
    fails Problem {
  key = (client, request.customer)
  match request.action {
    :grant(grant) => {
      check_is_past(grant.at, now)
      statement = consent.Statement.grant(grant.purpose, grant.at)
      state.edit_customer(key, it => consent.record(edit it.consent, statement))
    }
    :withdraw(withdrawal) => {
      // A wrong clock mustn't get a withdrawal refused, or let it outrank years of later consent.
      at = min(withdrawal.at, now + max_clock_lead)
      statement = consent.Statement.withdrawal(withdrawal.purpose, at)
      state.edit_customer(key, it => consent.record(edit it.consent, statement))
    }
  }

  :recorded
}

// The newest statement wins, so one from the future would outrank what the customer says next.
fn check_is_past(at: Moment, now: Moment) fails Problem {
  if at > now {
    fail Problem { error: :future_time, detail: "the server's clock reads {now}" }
  }
}
