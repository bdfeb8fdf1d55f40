// The hours of the week in which calls are acceptable, by the clocks of each of several zones.
import time
import zone { Zone }

pub const day = 24h
const week = 7 * day

// Both ends are times on a local clock, counted from the start of Monday. `closes` isn't included.
pub data Window { opens: Duration, closes: Duration } where 0s <= opens < closes <= week

// What a zone's calendar and clock show, in the words that claims use. Monday is 1.
pub spec fn weekday(zone: Zone, at: Moment) -> Int {
  (local_micros(zone, at).floor_div(24h.micros()) + 3).floor_mod(7) + 1
}

pub spec fn since_midnight(zone: Zone, at: Moment) -> Duration {
  local_micros(zone, at).floor_mod(24h.micros()) * 1us
}

spec fn local_micros(zone: Zone, at: Moment) -> Int {
  at.micros() + zone.offset_at(at).seconds * 1_000_000
}

// They agree with the library's calendar, from 1970 until it ends in the year 9999.
pub proof fn matches_the_calendar(zone: Zone, at: Moment) {
  require 0 <= at.ms() <= time.max_millis - (8 * 24h).ms()
  claim weekday(zone, at) == zone.to_local(at).date.weekday()
  claim since_midnight(zone, at).ms() == zone.to_local(at).time.ms_since_midnight()
}

fn time_in_week(zone: Zone, at: Moment) -> Duration {
  claim result == (weekday(zone, at) - 1) * 24h + since_midnight(zone, at)

  local = at.micros() + 1_000_000 * zone.offset_at(at).seconds
  since_a_monday = local + (3 * day).micros()  // 1970 began on a Thursday.
  since_a_monday.floor_mod(week.micros()) * 1us
}

pub fn is_open(windows: [Window], zone: Zone, at: Moment) -> Bool {
  local = time_in_week(zone, at)
  windows.any(window => window.opens <= local < window.closes)
}

// How long a clock that shows `local` has to run before a window next opens, up to a week.
fn wait_for_window(windows: [Window], local: Duration) -> Duration {
  claim 0s < result <= week
  claim every window in windows {
    local + result <= window.opens + week
      and (window.opens <= local or local + result <= window.opens)
  }

  require 0s <= local < week

  var wait = week
  for window in windows {
    opens = if window.opens > local { window.opens } else { window.opens + week }
    wait = min(wait, opens - local)
  }

  wait
}

// For a zone that's closed at `at`, returns the next moment at which it might be open. That's when
// a window opens, or sooner if the clocks change, since they can jump into the middle of one.
fn closed_until(windows: [Window], zone: Zone, at: Moment) -> Moment {
  proved require not is_open(windows, zone, at)
  claim at <= result
  claim every moment: Moment {
    if at <= moment < result { not is_open(windows, zone, moment) }
  }

  opening = at + wait_for_window(windows, time_in_week(zone, at))
  if zone.next_change(at) is some(change) { min(opening, change) } else { opening }
}

// Returns the first moment in `from..until` at which every zone is open.
pub fn first_open(windows: [Window], zones: [Zone], from: Moment, until: Moment) -> Moment? {
  claim if result is some(found) {
    from <= found < until and every zone in zones { is_open(windows, zone, found) }
  }

  claim every moment: Moment {
    if from <= moment < (result else until) {
      any zone in zones { not is_open(windows, zone, moment) }
    }
  }

  var at = from
  while at < until {
    closed = zones.first_where(zone => not is_open(windows, zone, at)) else return at
    at = closed_until(windows, closed, at)
  }

  none
}
