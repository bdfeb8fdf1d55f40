// What no write may do to the saved data. Each rule is proved for every request, and checked on
// every write too.
part of state

pub State is saved_state.Stored {
  // Each rule needs its own `proved require`, just below it and in this very function. In a helper,
  // it would have to hold of any two States, and not just across a request.
  fn rules(before: State, after: State, edit tx: saved_state.Tx) {
    attempts = tx.keeps_rule(
      "an attempt is never changed, and is removed only if it wasn't dialed",
      keeps_attempts(before, after),
    )
    proved require attempts

    outcomes =
      tx.keeps_rule("an outcome is never changed or removed", keeps_outcomes(before, after))
    proved require outcomes

    receipts = tx.keeps_rule("a receipt is never changed or removed", keeps_receipts(before, after))
    proved require receipts

    counting = tx.keeps_rule(
      "an attempt is counted only along with its request's receipt",
      counts_attempts_once(before, after),
    )
    proved require counting

    statements = tx.keeps_rule(
      "a grant or a withdrawal is only replaced by a later one like it",
      keeps_consent(before, after),
    )
    proved require statements

    zones_and_times = tx.keeps_rule(
      "zones and requested times never give way to older ones",
      keeps_zones_and_requested_times(before, after),
    )
    proved require zones_and_times

    last_reached = tx.keeps_rule(
      "a reached call only gives way to a later one",
      keeps_last_reached(before, after),
    )
    proved require last_reached

    number_reports = tx.keeps_rule(
      "a report on a number only gives way to a later one like it",
      keeps_number_reports(before, after),
    )
    proved require number_reports
  }
}

fn keeps_attempts(before: State, after: State) -> Bool {
  after.attempts.all_changes(before.attempts, (key, old_row, new_row) => {
    (client, customer, _, id) = key
    old_row is none
      or (new_row is none and after.outcomes.get((client, customer, id)) is some(:not_dialed))
  })
}

fn keeps_outcomes(before: State, after: State) -> Bool {
  after.outcomes.all_old_rows(before.outcomes, _ => false)
}

fn keeps_receipts(before: State, after: State) -> Bool {
  after.receipts.all_old_rows(before.receipts, _ => false)
}

fn counts_attempts_once(before: State, after: State) -> Bool {
  after.attempts.all_changes(before.attempts, (key, _, new_row) => {
    (client, _, _, id) = key
    new_row is none or (after.receipts.has((client, id)) and not before.receipts.has((client, id)))
  })
}

fn keeps_consent(before: State, after: State) -> Bool {
  after.customers.all_changes(before.customers, (_, old_row, new_row) => {
    was = old_row else return true
    new_row is some(row) and was.consent.all(said => consent.remembers(row.consent, said))
  })
}

fn keeps_zones_and_requested_times(before: State, after: State) -> Bool {
  after.customers.all_changes(before.customers, (_, old_row, new_row) => {
    was = old_row else return true
    new_row is some(row)
      and was.whereabouts.at <= row.whereabouts.at
      and was.requested_time.at <= row.requested_time.at
  })
}

fn keeps_last_reached(before: State, after: State) -> Bool {
  after.customers.all_changes(before.customers, (_, old_row, new_row) => {
    is_kept_or_later(old_row?.last_reached, new_row?.last_reached)
  })
}

fn keeps_number_reports(before: State, after: State) -> Bool {
  after.numbers.all_changes(before.numbers, (_, old_row, new_row) => {
    is_kept_or_later(old_row?.wrong_call_at, new_row?.wrong_call_at)
      and is_kept_or_later(old_row?.confirmed_at, new_row?.confirmed_at)
  })
}

fn is_kept_or_later(before: Moment?, after: Moment?) -> Bool {
  was = before else return true
  after is some(at) and was <= at
}
