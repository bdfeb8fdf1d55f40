// No request breaks a rule in `State.rules`, so only these tests would notice if one were weakened.

const ann: CustomerKey = ("acme", "ann")
const number: PhoneNumber = "+442079460000"

fn at(seconds: Int) -> Moment { Moment.from_seconds(seconds) }

fn receipt(seconds: Int) -> Receipt {
  Receipt { request_json: "", at: at(seconds), answer: :recorded }
}

// Makes a change to a State that has one of everything, and returns the rule that refuses it.
fn rule_broken_by(change: fn(edit State)) -> Text? {
  var before = State {}
  before.receipts.put(("acme", "1"), receipt(5))
  before.add_attempt(ann, "1", number, at(5))
  before.add_outcome(ann, "0", :no_answer)
  before.edit_number(ann, number, it => it = NumberReports {
    wrong_call_at: at(5),
    confirmed_at: at(4),
  })

  before.edit_customer(ann, it => {
    it.consent = [:grant("sales", at(4)), :withdrawal(none, at(5))]
    it.whereabouts.at = at(5)
    it.requested_time.at = at(5)
    it.last_reached = at(5)
  })

  var after = copy before, tx = saved_state.fake_tx("", at(9))
  change(edit after)
  saved_state.run_rules(before, after, edit tx)
  "{(try tx.broken_rule).text()}"
}

fn rule_broken_by_edit(change: fn(edit Customer)) -> Text? {
  rule_broken_by(state => state.edit_customer(ann, it => change(edit it)))
}

fn rule_broken_by_number_edit(change: fn(edit NumberReports)) -> Text? {
  rule_broken_by(state => state.edit_number(ann, number, it => change(edit it)))
}

test "a withdrawal can't be lost, backdated, narrowed or turned into a grant" {
  rule = "a grant or a withdrawal is only replaced by a later one like it"
  expect rule_broken_by(state => state.customers.remove(ann)) == rule
  expect rule_broken_by_edit(it => it.consent.truncate(1)) == rule
  expect rule_broken_by_edit(it => it.consent[1] = :withdrawal(none, at(3))) == rule
  expect rule_broken_by_edit(it => it.consent[1] = :withdrawal("sales", at(6))) == rule
  expect rule_broken_by_edit(it => it.consent[1] = :grant("sales", at(6))) == rule
  expect rule_broken_by_edit(it => it.consent[1] = :withdrawal(none, at(6))) is none
}

test "a grant can't be backdated or moved to another purpose" {
  rule = "a grant or a withdrawal is only replaced by a later one like it"
  expect rule_broken_by_edit(it => it.consent[0] = :grant("sales", at(3))) == rule
  expect rule_broken_by_edit(it => it.consent[0] = :grant("support", at(6))) == rule
  expect rule_broken_by_edit(it => it.consent[0] = :grant("sales", at(6))) is none
}

test "a report can't be replaced by an older one" {
  rule = "zones and requested times never give way to older ones"
  expect rule_broken_by_edit(it => it.whereabouts.at = at(4)) == rule
  expect rule_broken_by_edit(it => it.requested_time.at = at(4)) == rule
  expect rule_broken_by_edit(it => it.requested_time.at = at(6)) is none
}

test "a reached call can't be forgotten or backdated" {
  rule = "a reached call only gives way to a later one"
  expect rule_broken_by_edit(it => it.last_reached = none) == rule
  expect rule_broken_by_edit(it => it.last_reached = at(4)) == rule
  expect rule_broken_by_edit(it => it.last_reached = at(6)) is none
}

test "a wrong number or a confirmation can't be forgotten or backdated" {
  rule = "a report on a number only gives way to a later one like it"
  expect rule_broken_by(state => state.numbers.remove(("acme", "ann", number))) == rule
  expect rule_broken_by_number_edit(it => it.wrong_call_at = none) == rule
  expect rule_broken_by_number_edit(it => it.wrong_call_at = at(4)) == rule
  expect rule_broken_by_number_edit(it => it.confirmed_at = at(3)) == rule
  expect rule_broken_by_number_edit(it => it.confirmed_at = at(6)) is none
}

test "an attempt can't be changed, or removed unless that very call wasn't dialed" {
  rule = "an attempt is never changed, and is removed only if it wasn't dialed"
  key: AttemptKey = ("acme", "ann", at(5), "1")
  expect rule_broken_by(state => state.attempts.remove(key)) == rule
  expect rule_broken_by(state => state.attempts.put(key, Attempt { number: "+12125550100" }))
    == rule

  owner: CustomerKey = each(ann, ("acme", "bo"), ("globex", "ann"))
  call: RequestId = each("1", "2")
  outcome = each(Outcome.all)
  broken = rule_broken_by(state => {
    state.add_outcome(owner, call, outcome)
    state.attempts.remove(key)
  })

  expect broken == if owner == ann and call == "1" and outcome is :not_dialed { none } else { rule }
}

test "an outcome can't be changed or removed" {
  rule = "an outcome is never changed or removed"
  expect rule_broken_by(state => state.outcomes.remove(("acme", "ann", "0"))) == rule
  expect rule_broken_by(state => state.outcomes.put(("acme", "ann", "0"), :not_dialed)) == rule
}

test "a receipt can't be changed or removed" {
  rule = "a receipt is never changed or removed"
  expect rule_broken_by(state => state.receipts.remove(("acme", "1"))) == rule
  expect rule_broken_by(state => state.receipts.put(("acme", "1"), receipt(6))) == rule
}

test "an attempt needs a new receipt of its own client's" {
  rule = "an attempt is counted only along with its request's receipt"
  expect rule_broken_by(state => state.add_attempt(ann, "1", number, at(6))) == rule
  for client in ["acme", "globex"] {
    broken = rule_broken_by(state => {
      state.add_attempt(ann, "2", number, at(6))
      state.receipts.put((client, "2"), receipt(6))
    })

    expect broken == if client == "acme" { none } else { rule }
  }
}
