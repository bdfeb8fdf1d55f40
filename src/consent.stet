// What a customer has said about being called, and what follows from it.
import ./names { Purpose }

// How far ahead of the server's clock a console's may be, as when one is set to the wrong zone.
const max_clock_lead = 48h

// How far ahead of the server's clock a misdated withdrawal is put.
const misdated_lead = 5m

// Each has the time at which the customer said it, so the order of arrival doesn't matter.
pub type Statement =
  | grant(purpose: Purpose, at: Moment)
  | withdrawal(purpose: Purpose?, at: Moment)  // With no purpose, it covers them all.

pub type Standing = granted | withdrawn | unknown

fn Statement.at(self) -> Moment {
  match self {
    :grant(_, at) | :withdrawal(_, at) => at
  }
}

// Returns none for a withdrawal of all purposes.
pub fn Statement.purpose(self) -> Purpose? {
  match self {
    :grant(purpose, _) => purpose
    :withdrawal(scope, _) => scope
  }
}

fn Statement.grants(self, purpose: Purpose) -> Bool {
  self is :grant(named, _) and named == purpose
}

fn Statement.withdraws(self, purpose: Purpose) -> Bool {
  self is :withdrawal(named, _) and (named is none or named == some(purpose))
}

pub fn standing(history: [Statement], purpose: Purpose) -> Standing {
  // Consent stands withdrawn exactly when some withdrawal has no strictly newer grant.
  claim (result is :withdrawn) == any said in history {
    said is :withdrawal(scope, withdrawn_at)
      and (scope is none or scope == some(purpose))
      and every other in history {
        if other is :grant(named, granted_at) and named == purpose { granted_at <= withdrawn_at }
      }
  }

  // Silence is never taken for consent.
  claim if result is not :withdrawn {
    (result is :granted) == any said in history { said is :grant(named, _) and named == purpose }
  }

  is_withdrawn = history.any(said => {
    said.withdraws(purpose)
      and history.all(other => not other.grants(purpose) or other.at() <= said.at())
  })

  if is_withdrawn { return :withdrawn }
  if history.any(said => said.grants(purpose)) { :granted } else { :unknown }
}

// Whether consent stands granted for this purpose or, if there's none, for any.
pub fn is_any_granted(history: [Statement], scope: Purpose?) -> Bool {
  claim result == any purpose: Purpose {
    (scope else purpose) == purpose and standing(history, purpose) is :granted
  }

  history.any(said => {
    said is :grant(purpose, _)
      and (scope else purpose) == purpose
      and standing(history, purpose) is :granted
  })
}

// The time to record for a withdrawal that's dated `stated`. A grant from the same console may
// still be on its way, so the date is kept if a clock could be that far ahead. Any later one is a
// mistake, which mustn't outrank years of new consent. It's brought back, but never past a grant.
pub fn withdrawal_time(history: [Statement], stated: Moment, now: Moment) -> Moment {
  claim if stated <= now + 48h {
    result == stated
  } else {
    now + 5m <= result <= stated
      and (result == now + 5m or any said in history { said is :grant(_, at) and result <= at })
  }

  // No clock lets a saved grant outrank a withdrawal that came after it.
  claim every said in history {
    if said is :grant(_, at) and at <= stated { at <= result }
  }

  if stated <= now + max_clock_lead { return stated }

  var latest = now + misdated_lead
  for said in history {
    if said is :grant(_, at) { latest = max(latest, at) }
  }

  min(stated, latest)
}

// Whether this says the same as `other`, and no earlier, so that `other` can't affect any standing.
fn Statement.supersedes(self, other: Statement) -> Bool {
  match (self, other) {
    (:grant(a, at), :grant(b, other_at)) => a == b and other_at <= at
    (:withdrawal(a, at), :withdrawal(b, other_at)) => a == b and other_at <= at
    else => false
  }
}

// Whether a history has this statement, or one that says the same and no earlier. It's what checks
// `record`, so it mustn't call `supersedes`.
pub fn remembers(history: [Statement], said: Statement) -> Bool {
  match said {
    :grant(purpose, at) =>
      history.any(kept => kept is :grant(named, time) and named == purpose and time >= at)
    :withdrawal(scope, at) =>
      history.any(kept => kept is :withdrawal(named, time) and named == scope and time >= at)
  }
}

// Nothing is made up, and a statement is dropped only for one that says the same, no earlier.
pub spec fn summarizes(kept: [Statement], whole: [Statement]) -> Bool {
  every said in kept { whole.has(said) } and every said in whole { remembers(kept, said) }
}

pub proof fn a_summary_has_the_same_standing(
  kept: [Statement],
  whole: [Statement],
  purpose: Purpose,
) {
  require summarizes(kept, whole)
  claim standing(kept, purpose) == standing(whole, purpose)
}

// Adds a statement, and keeps only the newest grant and withdrawal for each purpose. A history then
// needs no quota, which could refuse a withdrawal.
pub fn record(edit history: List<Statement>, take statement: Statement) {
  claim summarizes(history, old history + [statement])

  // Once I withdraw, only a newer grant for that purpose lets anyone call me.
  claim every purpose: Purpose {
    if statement.withdraws(purpose) and standing(history, purpose) is not :withdrawn {
      any said in old history { said.grants(purpose) and said.at() > statement.at() }
    }
  }

  claim every purpose: Purpose {
    if standing(old history, purpose) is :withdrawn
        and standing(history, purpose) is not :withdrawn {
      statement.grants(purpose) and every said in old history {
        if said.withdraws(purpose) { said.at() < statement.at() }
      }
    }
  }

  if history.any(kept => kept.supersedes(statement)) { return }
  history.retain(kept => not statement.supersedes(kept))
  history.push(statement)
}
