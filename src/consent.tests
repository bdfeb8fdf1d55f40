fn at(seconds: Int) -> Moment { Moment.from_seconds(seconds) }

test "a withdrawal holds until a newer grant for the same purpose" {
  var history: List<Statement> = [:grant("sales", at(1)), :grant("support", at(1))]
  record(edit history, :withdrawal(none, at(5)))
  record(edit history, :grant("sales", at(4)))
  record(edit history, :grant("sales", at(5)))
  expect standing(history, "sales") == :withdrawn

  record(edit history, :grant("sales", at(6)))
  expect standing(history, "sales") == :granted
  expect standing(history, "support") == :withdrawn
}

expect standing([], "sales") == :unknown
expect standing([:withdrawal("support", at(1)), :grant("billing", at(1))], "sales") == :unknown

type Topic = sales | support
type Second = Int where 0 <= it <= 3
type Step = grant(Topic, Second) | withdraw(Topic?, Second)

test "recording keeps a short history that gives the same standings as the whole one" (
  steps: List<Step>,
) {
  var kept = List<Statement>(), whole = List<Statement>()
  for step in steps {
    statement: Statement = match step {
      :grant(topic, second) => :grant(topic.name, at(second))
      :withdraw(some(topic), second) => :withdrawal(topic.name, at(second))
      :withdraw(none, second) => :withdrawal(none, at(second))
    }

    record(edit kept, statement)
    whole.push(statement)
    for topic in Topic.all {
      expect standing(kept, topic.name) == standing(whole, topic.name)
    }

    expect kept.size <= 5
  }
}
