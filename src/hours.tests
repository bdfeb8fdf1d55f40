import tzdata
import ./helpers/messages { utc }

fn named(name: Str) -> Zone { tzdata.load(name) else panic("no such zone") }

fn daily(opens: Duration, closes: Duration) -> List<Window> {
  List.filled_by(7, i => Window { opens: i * day + opens, closes: i * day + closes })
}

fn next_in(windows: [Window], names: [Str], from: Str) -> Moment? {
  first_open(windows, names.map(name => named(name)), utc(from), utc(from) + 400 * day)
}

test "the hours of several zones are cut down to what they share" {
  coasts = ["America/New_York", "America/Los_Angeles"]
  expect next_in(daily(9h, 20h), coasts, "2027-01-07T14:00") == utc("2027-01-07T17:00")
  expect next_in(daily(9h, 20h), coasts, "2027-01-08T00:59") == utc("2027-01-08T00:59")
  expect next_in(daily(9h, 20h), coasts, "2027-01-08T01:00") == utc("2027-01-08T17:00")
  expect next_in(daily(9h, 12h), coasts, "2027-01-07T14:00") is none
  expect next_in([], coasts, "2027-01-07T14:00") is none
}

test "a window opens when the clocks jump into it, and again when they go back into it" {
  york = ["America/New_York"]
  expect next_in(daily(150m, 4h), york, "2027-03-14T05:00") == utc("2027-03-14T07:00")
  expect next_in(daily(2h, 3h), york, "2027-03-14T05:00") == utc("2027-03-15T06:00")
  expect next_in(daily(0h, 90m), york, "2027-11-07T05:30") == utc("2027-11-07T06:00")
}

test "two zones may share an hour only in the weeks when one has changed its clocks" {
  zones = ["America/New_York", "Europe/London"]
  expect next_in(daily(9h, 14h), zones, "2027-04-01T00:00") == utc("2027-10-31T13:00")
}

const odd_zones = [
  "America/New_York",
  "Asia/Kathmandu",
  "Australia/Lord_Howe",
  "Pacific/Kiritimati",
  "Pacific/Pago_Pago",
]

type Quarter = Int where 0 <= it < 96
type Weekday = Int where 1 <= it <= 7
type DayOfYear = Int where 0 <= it < 365
data Slot { weekday: Weekday, first: Quarter, last: Quarter } where first <= last

// This reads the local calendar and clock, and shares no arithmetic with `time_in_week`.
fn is_in_slot(slots: [Slot], zone: Zone, at: Moment) -> Bool {
  local = zone.to_local(at)
  quarter = local.time.hour * 4 + local.time.minute / 15
  slots.any(slot => slot.weekday == local.date.weekday() and slot.first <= quarter <= slot.last)
}

test "the search agrees with trying every quarter of an hour" (
  slots: List<Slot>,
  picks: (u8, u8),
  start: DayOfYear,
) {
  zones = [picks.0, picks.1].map(pick => named(odd_zones[Int(pick) % odd_zones.size]))
  windows = slots.map(slot => {
    midnight = (slot.weekday - 1) * day
    Window { opens: midnight + slot.first * 15m, closes: midnight + (slot.last + 1) * 15m }
  })

  from = utc("2027-01-01T00:00") + start * day
  moments = List.filled_by(8 * 96, i => from + i * 15m)
  expected = moments.first_where(at => zones.all(zone => is_in_slot(slots, zone, at)))
  expect first_open(windows, zones, from, from + 8 * day) == expected
}
