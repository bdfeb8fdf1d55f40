// What each client allows, as read from the policy file. README.md describes that file.
import json { Json }
import time
import zone { Zone }
import ./attempts { Limit }
import ./hours { Window }
import ./names { ClientId, PhoneNumber, Prefix, Purpose }
import ./protocol { Problem }
import ./zone_names { InputZoneNames }

pub type Policies = Map<ClientId, Policy>

pub data Policy is Json {
  zones_by_prefix: Map<Prefix, InputZoneNames>,
  purposes: Map<Purpose, Terms>,
}

// The terms for calls with one purpose. Only `rest_minutes` and `may_call_back_during_rest` are
// optional, so that leaving out any other can't permit a call.
pub data Terms is Json {
  needs_consent: Bool,
  hours: Schedule,
  attempt_limits: List<AttemptLimit>,
  may_call_after_requested_time: Bool,
  rest_minutes: Minutes? = none,
  may_call_back_during_rest: Bool = false,
}

type Count = Int where it >= 1
type Minutes = Int where 1 <= it <= 100 * 365 * 24 * 60

pub data AttemptLimit { attempts: Count, minutes: Minutes }

pub type Weekday = mon | tue | wed | thu | fri | sat | sun

// These sizes keep the search for the next moment short, since every write waits for it.
type Schedule = List<Hours> where it.size <= 24, "must have at most 24 entries"
type Days = List<Weekday> where it.size <= 7, "must have at most 7 days"

pub data Hours { days: Days, from: ClockTime, until: ClockTime }
  where from.since_midnight < until.since_midnight, "must end after they begin, on the same day"

// A time such as 09:30. It may be 24:00, for hours that run to the end of the day.
pub data ClockTime { since_midnight: Duration } where 0s <= since_midnight <= hours.day

pub ClockTime is Shown {
  fn text(self) -> Text {
    minutes = @since_midnight / 1m
    "{(minutes / 60).zero_pad(2)}:{(minutes % 60).zero_pad(2)}"
  }
}

pub ClockTime is FromText {
  misfit = "must be a time from 00:00 to 24:00"

  fn read(text: Str) -> ClockTime? {
    if text == "24:00" { return ClockTime { since_midnight: hours.day } }
    if text.size != 5 { return none }
    ClockTime { since_midnight: (try time.TimeOfDay.parse(text)).ms_since_midnight() * 1ms }
  }
}

// Whether the hours, as the client wrote them, cover what a zone's calendar and clock show.
pub spec fn Terms.is_within_hours(self, zone: Zone, at: Moment) -> Bool {
  any span in @hours { span.covers(span.days, zone, at) }
}

spec fn Hours.covers(self, days: [Weekday], zone: Zone, at: Moment) -> Bool {
  @from.since_midnight <= hours.since_midnight(zone, at) < @until.since_midnight
    and any day in days { day_number(day) == hours.weekday(zone, at) }
}

spec fn day_number(day: Weekday) -> Int {
  match day {
    :mon => 1
    :tue => 2
    :wed => 3
    :thu => 4
    :fri => 5
    :sat => 6
    :sun => 7
  }
}

pub fn Terms.windows(self) -> List<Window> {
  claim every zone: Zone {
    every at: Moment {
      hours.is_open(result, zone, at) == @is_within_hours(zone, at)
    }
  }

  var windows = List<Window>()
  for i, span in @hours {
    invariant every zone: Zone {
      every at: Moment {
        hours.is_open(windows, zone, at)
          == any done in @hours[..i] { done.covers(done.days, zone, at) }
      }
    }

    spec earlier = windows
    for j, weekday in span.days {
      invariant every zone: Zone {
        every at: Moment {
          hours.is_open(windows, zone, at)
            == (hours.is_open(earlier, zone, at) or span.covers(span.days[..j], zone, at))
        }
      }

      midnight = Int(weekday) * hours.day
      windows.push(Window {
        opens: midnight + span.from.since_midnight,
        closes: midnight + span.until.since_midnight,
      })
    }
  }

  windows
}

pub fn Terms.limits(self) -> List<Limit> {
  @attempt_limits.map(limit => Limit { attempts: limit.attempts, span: limit.minutes * 1m })
}

// Returns none if these terms have no rest, or the customer has never been reached.
pub fn Terms.end_of_rest(self, last_reached: Moment?) -> Moment? {
  (try last_reached) + (try @rest_minutes) * 1m
}

spec fn Policy.is_longest_match(self, prefix: Prefix, number: PhoneNumber) -> Bool {
  number.starts_with(prefix) and every other, _ in @zones_by_prefix {
    if number.starts_with(other) { other.size <= prefix.size }
  }
}

// The longest prefix decides. A number that matches none has no zones.
pub fn Policy.zones_of_number(self, number: PhoneNumber) -> InputZoneNames {
  claim every prefix, zones in @zones_by_prefix {
    if @is_longest_match(prefix, number) { result == zones }
  }

  claim result.is_empty() or any prefix, _ in @zones_by_prefix { number.starts_with(prefix) }

  for size in reverse 1..=number.size {
    if @zones_by_prefix.get(number[..size]) is some(zones) { return zones }
  }

  []
}

// The client that a request came from.
pub data Client { id: ClientId, policy: read Policy }

pub fn Client.terms(self, purpose: Purpose) -> Terms fails Problem {
  @policy.purposes.get(purpose)
    else fail Problem { error: :unknown_purpose, detail: "the policy has no purpose {purpose}" }
}
