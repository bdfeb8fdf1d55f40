// When each kind of report is refused, and what it does to a customer's record. Only claims use
// this, so keep it apart from the code in `reports`.
import ./consent { Statement }
import ./names { Purpose }
import ./policy { Policy }
import ./protocol { Action, Answer, ErrorCode, Request, Withdrawal }
import ./state { Customer, CustomerKey, State }

pub spec fn refusal(policy: Policy, action: Action, now: Moment) -> ErrorCode? {
  match action {
    :grant(grant) => if policy.purposes.has(grant.purpose) {
      refusal_if_ahead(grant.at, now)
    } else {
      :unknown_purpose
    }
    :withdraw(withdrawal) => {
      if withdrawal.purpose is some(purpose) and not policy.purposes.has(purpose) {
        :unknown_purpose
      } else {
        none
      }
    }
    :attempt(attempt) => refusal_if_far_ahead(attempt.at, now)
    :zones(report) => refusal_if_far_ahead(report.at, now)
    :callback(callback) => refusal_if_far_ahead(callback.at, now)
    :cancel_callback(cancellation) => refusal_if_ahead(cancellation.at, now)
    :confirm_number(confirmation) => refusal_if_ahead(confirmation.at, now)
    :dial(_) | :check(_) => none
    :outcome(_) => none  // That depends on the records, so it's in `outcome_spec.refusal`.
  }
}

spec fn refusal_if_ahead(at: Moment, now: Moment) -> ErrorCode? {
  if at >= now + 1ms { :future_time } else { none }
}

spec fn refusal_if_far_ahead(at: Moment, now: Moment) -> ErrorCode? {
  if at > now + 5m { :future_time } else { none }
}

pub spec fn is_recorded(
  before: State,
  after: State,
  key: CustomerKey,
  request: Request,
  answer: Answer,
) -> Bool {
  if request.action is :attempt(attempt) {
    answer is :recorded and after.has_one_more_attempt(before, key, request.id, attempt.at)
  } else {
    (answer is :recorded or (answer is :still_granted and request.action is :withdraw(_)))
      and after.has_attempts_of(before)
  }
}

pub spec fn sets_consent(before: Customer, after: Customer, action: Action, now: Moment) -> Bool {
  match action {
    :grant(grant) =>
      consent.summarizes(after.consent, before.consent + [Statement.grant(grant.purpose, grant.at)])
    :withdraw(withdrawal) => {
      at = consent.withdrawal_time(before.consent, withdrawal.at, now)
      consent.summarizes(
        after.consent,
        before.consent + [Statement.withdrawal(withdrawal.purpose, at)],
      )
    }
    else => after.consent == before.consent
  }
}

pub spec fn sets_zones(before: Customer, after: Customer, action: Action) -> Bool {
  saved = after.whereabouts
  if action is :zones(report) and before.whereabouts.at <= report.at {
    saved.at == report.at
      and saved.value.zones == report.zones
      and saved.value.is_confirmed == report.confirmed
  } else {
    saved == before.whereabouts
  }
}

pub spec fn sets_requested_time(before: Customer, after: Customer, action: Action) -> Bool {
  saved = after.requested_time
  match action {
    :callback(callback) if before.requested_time.at <= callback.at => {
      saved.at == callback.at
        and saved.value is some(time)
        and time.from == callback.from
        and time.until == callback.until
    }
    :cancel_callback(cancellation) if before.requested_time.at <= cancellation.at => {
      saved.at == cancellation.at and saved.value is none
    }
    else => saved == before.requested_time
  }
}

// ## What a withdrawal has to do

// Whatever the server's clock reads, it stops calls unless a grant is dated after it.
pub spec fn stops_calls(before: Customer, after: Customer, withdrawal: Withdrawal) -> Bool {
  every purpose: Purpose {
    if (withdrawal.purpose else purpose) == purpose {
      consent.standing(after.consent, purpose) is :withdrawn or any said in before.consent {
        said is :grant(named, at) and named == purpose and at > withdrawal.at
      }
    }
  }
}

// A plain `recorded` means that every purpose that it covers is blocked. Otherwise the agent is
// told that one of them is still granted, and it is.
pub spec fn tells_of_consent(answer: Answer, after: Customer, scope: Purpose?) -> Bool {
  match answer {
    :recorded => every purpose: Purpose {
      if (scope else purpose) == purpose { consent.standing(after.consent, purpose) is :withdrawn }
    }
    :still_granted => any purpose: Purpose {
      (scope else purpose) == purpose and consent.standing(after.consent, purpose) is :granted
    }
    else => false
  }
}

// It keeps its date if the clocks are within two days, so an earlier grant that arrives late can't
// lift it either.
pub spec fn keeps_date(after: Customer, withdrawal: Withdrawal, now: Moment) -> Bool {
  withdrawal.at > now + 48h
    or consent.remembers(after.consent, Statement.withdrawal(withdrawal.purpose, withdrawal.at))
}
