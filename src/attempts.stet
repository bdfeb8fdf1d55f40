// Limits on how often a customer is called.

// At most `attempts` in any stretch of time as long as `span`.
pub data Limit { attempts: Int, span: Duration } where attempts >= 1

// The `where` is tested on every dial, so it mustn't compare every pair, as `is_newest_first` does.
pub type NewestFirst = List<Moment> where it.reversed().is_sorted()

pub spec fn is_newest_first(past: [Moment]) -> Bool {
  every i in 0..past.size {
    every j in i..past.size { past[j] <= past[i] }
  }
}

proof fn is_in_order_throughout(past: [Moment]) {
  require every i in 1..past.size { past[i] <= past[i - 1] }
  claim is_newest_first(past)
  decreases past.size

  if past.size > 0 { is_in_order_throughout(past[1..]) }
}

// An attempt counts until it's `span` old. So one that's dated after `at`, as when the clock has
// been set back, counts too.
pub spec fn has_room(limit: Limit, past: [Moment], at: Moment) -> Bool {
  past.count(attempt => at < attempt + limit.span) < limit.attempts
}

// Returns the first moment, from `now` on, at which every limit has room for another attempt.
pub fn first_room(limits: [Limit], past: NewestFirst, now: Moment) -> Moment {
  claim now <= result
  claim every at: Moment {
    if now <= at {
      (result <= at) == every limit in limits { has_room(limit, past, at) }
    }
  }

  var first = now
  for limit in limits { first = max(first, first_room_under(limit, past, now)) }

  first
}

fn first_room_under(limit: Limit, past: NewestFirst, now: Moment) -> Moment {
  claim now <= result
  claim every at: Moment {
    if now <= at { (result <= at) == has_room(limit, past, at) }
  }

  proof is_in_order_throughout(past)
  oldest_that_fills = past.get(limit.attempts - 1) else return now
  max(now, oldest_that_fills + limit.span)
}

// How many of the newest attempts `first_room` needs.
pub fn needed_for(limits: [Limit]) -> Int {
  claim every limit in limits { limit.attempts <= result }

  limits.map(limit => limit.attempts).max() else 0
}

// A limit has room among that many of the newest attempts exactly when it has among them all.
pub proof fn older_ones_change_nothing(limit: Limit, newest: [Moment], past: [Moment], at: Moment) {
  require is_newest_first(past)
  require newest.is_prefix_of(past), newest.size >= min(limit.attempts, past.size)
  claim has_room(limit, newest, at) == has_room(limit, past, at)
}

// Whichever stretch of time the customer looks at, a call that had room doesn't take it over the
// limit.
pub proof fn no_stretch_is_overfilled(limit: Limit, past: [Moment], call: Moment, start: Moment) {
  require has_room(limit, past, call)
  require start <= call < start + limit.span
  claim (past + [call]).count(at => start <= at < start + limit.span) <= limit.attempts
}
