fn hour(n: Int) -> Moment { Moment.epoch() + n * 1h }

const limits = [Limit { attempts: 1, span: 2h }, Limit { attempts: 3, span: 24h }]

expect first_room(limits, [], hour(10)) == hour(10)
expect first_room([], [hour(10)], hour(10)) == hour(10)
expect first_room(limits, [hour(9)], hour(10)) == hour(11)
expect first_room(limits, [hour(8)], hour(10)) == hour(10)
expect first_room(limits, [hour(8), hour(5), hour(2), hour(0)], hour(10)) == hour(26)
expect first_room(limits, [hour(5), hour(5), hour(5)], hour(10)) == hour(29)

// The clock has been set back since this attempt.
expect first_room(limits, [hour(15)], hour(10)) == hour(17)

type Pause = Int where 0 <= it <= 5

test "an agent who calls as soon as there's room never exceeds a limit" (pauses: List<Pause>) {
  var made = List<Moment>(), now = hour(0)
  for pause in pauses {
    now = first_room(limits, copy made.first_items(needed_for(limits)), now + pause * 1h)
    made.insert(0, now)
  }

  for limit in limits {
    for start in made {
      expect made.count(at => start <= at < start + limit.span) <= limit.attempts
    }
  }
}

expect needed_for([]) == 0
