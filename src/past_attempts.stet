// Reads a customer's newest attempts, and proves that none is skipped.
part of state

type AttemptKey = (ClientId, CustomerId, Moment, RequestId)

spec fn State.has_attempt(self, key: CustomerKey, attempt: AttemptKey) -> Bool {
  attempt.0 == key.0 and attempt.1 == key.1 and @attempts.row(attempt) is not none
}

spec fn State.attempt_keys(self, key: CustomerKey) -> [AttemptKey] {
  claim every attempt: AttemptKey { result.has(attempt) == @has_attempt(key, attempt) }
  claim is_descending(result)

  @attempts.entries().map(entry => entry.0).filter(it => it.0 == key.0 and it.1 == key.1).reversed()
}

// The times of all a customer's attempts, on any number, newest first.
pub spec fn State.attempt_times(self, key: CustomerKey) -> [Moment] {
  claim is_newest_first(result)

  @attempt_keys(key).map(it => it.2)
}

// The same, without the one that the request `id` made at `at`.
pub spec fn State.other_attempt_times(
  self,
  key: CustomerKey,
  id: RequestId,
  at: Moment,
) -> [Moment] {
  claim is_newest_first(result)

  @attempt_keys(key).filter(it => it.2 != at or it.3 != id).map(it => it.2)
}

// How many of a customer's attempts are less than `span` old, and weren't made by the request `id`.
pub spec fn State.count_of_others(
  self,
  key: CustomerKey,
  id: RequestId,
  span: Duration,
  now: Moment,
) -> Int {
  @attempt_keys(key).count(it => now < it.2 + span and it.3 != id)
}

pub fn State.newest_attempts(self, key: CustomerKey, count: Int) -> NewestFirst {
  claim result.is_prefix_of(@attempt_times(key))
  claim result.size == min(max(count, 0), @attempt_times(key).size)

  // allow(slow-guard): It takes one pass over the times, as reading them did.
  @newest_keys(key, count).map(((_, _, at, _)) => at)
}

// The same, without the one that the request `id` made at `at`.
pub fn State.newest_other_attempts(
  self,
  key: CustomerKey,
  count: Size,
  id: RequestId,
  at: Moment,
) -> NewestFirst {
  claim result.is_prefix_of(@other_attempt_times(key, id, at))
  claim result.size >= min(count, @other_attempt_times(key, id, at).size)

  keys = @newest_keys(key, count + 1)
  proof leaves_out_at_most_one(keys, @attempt_keys(key), key, id, at)

  // allow(slow-guard): It takes one pass over the times, as reading them did.
  keys.filter(it => it.2 != at or it.3 != id).map(it => it.2)
}

fn State.newest_keys(self, key: CustomerKey, count: Int) -> List<AttemptKey> {
  claim result.is_prefix_of(@attempt_keys(key))
  claim result.size == min(max(count, 0), @attempt_keys(key).size)

  keys = @attempts.all().under(key).reversed().limit(count).keys()

  // The walk has only this customer's rows, in order. It leaves one out only when it's full, and
  // then it's an older one.
  prove is_descending(keys) and every found in keys { @has_attempt(key, found) }
  prove every other: AttemptKey {
    if @has_attempt(key, other) and not keys.has(other) {
      keys.size >= count and every found in keys { other < found }
    }
  }

  proof is_prefix_if_none_is_skipped(keys, @attempt_keys(key))
  keys
}

pub proof fn same_rows_give_same_times(a: State, b: State, key: CustomerKey) {
  require a.agrees_on_customer(b, key)
  claim a.attempt_times(key) == b.attempt_times(key)

  is_prefix_if_none_is_skipped(a.attempt_keys(key), b.attempt_keys(key))
}

pub proof fn same_rows_give_same_others(
  a: State,
  b: State,
  key: CustomerKey,
  id: RequestId,
  at: Moment,
) {
  require a.agrees_on_customer(b, key)
  claim a.other_attempt_times(key, id, at) == b.other_attempt_times(key, id, at)

  is_prefix_if_none_is_skipped(a.attempt_keys(key), b.attempt_keys(key))
}

// Leaving out a request's own attempt leaves in those of every other request.
pub proof fn counts_are_in_order(
  state: State,
  key: CustomerKey,
  id: RequestId,
  at: Moment,
  span: Duration,
  now: Moment,
) {
  claim state.count_of_others(key, id, span, now)
    <= state.other_attempt_times(key, id, at).count(attempt => now < attempt + span)
    <= state.attempt_times(key).count(attempt => now < attempt + span)

  counts_of_keys_are_in_order(state.attempt_keys(key), id, at, span, now)
}

proof fn counts_of_keys_are_in_order(
  keys: [AttemptKey],
  id: RequestId,
  at: Moment,
  span: Duration,
  now: Moment,
) {
  claim keys.count(it => now < it.2 + span and it.3 != id)
    <= keys
      .filter(it => it.2 != at or it.3 != id)
      .map(it => it.2)
      .count(attempt => now < attempt + span)
    <= keys.map(it => it.2).count(attempt => now < attempt + span)
  decreases keys.size

  if keys.size > 0 {
    counts_of_keys_are_in_order(keys[..keys.size - 1], id, at, span, now)
  }
}

spec fn is_descending(keys: [AttemptKey]) -> Bool {
  every j in 0..keys.size {
    every i in 0..j { keys[j] < keys[i] }
  }
}

proof fn is_prefix_if_none_is_skipped(part: [AttemptKey], whole: [AttemptKey]) {
  require is_descending(part), is_descending(whole), every key in part { whole.has(key) }
  require every key in whole {
    part.has(key) or every other in part { key < other }
  }

  claim part.is_prefix_of(whole)
  claim if part.size < whole.size { not part.has(whole[part.size]) }
  decreases part.size

  if part.size > 0 { is_prefix_if_none_is_skipped(part[1..], whole[1..]) }
}

proof fn leaves_out_at_most_one(
  part: [AttemptKey],
  whole: [AttemptKey],
  key: CustomerKey,
  id: RequestId,
  at: Moment,
) {
  require is_descending(whole), part.is_prefix_of(whole)
  require every found in whole { found.0 == key.0 and found.1 == key.1 }

  spec others = part.filter(it => it.2 != at or it.3 != id)
  claim others.is_prefix_of(whole.filter(it => it.2 != at or it.3 != id))
  claim others.size >= part.size - 1

  is_there_at_most_once(part, (key.0, key.1, at, id))
  count_same(part, it => it.2 == at and it.3 == id, it => it == (key.0, key.1, at, id))
}

proof fn is_there_at_most_once(keys: [AttemptKey], key: AttemptKey) {
  require is_descending(keys)
  claim keys.count(it => it == key) <= 1
  decreases keys.size

  if keys.size > 0 { is_there_at_most_once(keys[1..], key) }
}
