// Which names may stand for a time zone. New input, in a policy or a request, is held to a stricter
// rule than the requests that earlier builds saved in receipts.
import json
import tzdata

// ## Old receipts

pub type ReceiptZoneName = Text
  where tzdata.load(it) is not none, "must be an IANA time zone, such as America/New_York"

// Every write waits while a dial searches for the next moment, and that takes longer with each
// zone.
pub type ReceiptZoneNames = List<ReceiptZoneName>
  where it.size <= 100, "must have at most 100 zones"

// ## New input

// The database's other names can mislead. EST, for one, is an hour behind New York in summer.
pub fn is_fit_for_input(name: Str) -> Bool { name.has('/') or name == "UTC" }

pub type InputZoneNames = ReceiptZoneNames
  where it.all(name => is_fit_for_input(name)),
    "must each be UTC or have a /, as in America/New_York"

// That type's message. A `where` can't name a constant, so the build reads it from a refusal.
pub const input_rule: Text =
  json.find_read_error<InputZoneNames>(`["EST"]`)?.reason else panic("EST has to be refused")
