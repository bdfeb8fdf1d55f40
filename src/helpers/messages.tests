// Writes the JSON of actions, and reads that of replies.
import json
import time

pub const london = "+442079460000"
pub const new_york = "+12125550100"
pub const either_coast = "+15555550100"
pub const nowhere = "+999555010"

// Reads a day and a minute, as in 2027-03-01T09:00.
pub fn utc(minute: Str) -> Moment { time.parse("{minute}:00Z") else panic("no such time") }

// ## Actions

fn call(type: Str, number: Str, purpose: Str) -> Text {
  json.object().put("type", type).put("number", number).put("purpose", purpose).finish()
}

pub fn dial(number: Str, purpose: Str = "support") -> Text { call("dial", number, purpose) }

pub fn check(number: Str, purpose: Str = "support") -> Text { call("check", number, purpose) }

pub fn grant(purpose: Str, at: Str = "2027-02-01T00:00:00Z") -> Text {
  json.object().put("type", "grant").put("purpose", purpose).put("at", at).finish()
}

pub fn withdraw(at: Str) -> Text { json.object().put("type", "withdraw").put("at", at).finish() }

pub fn withdraw_for(purpose: Str, at: Str) -> Text {
  json.object().put("type", "withdraw").put("purpose", purpose).put("at", at).finish()
}

pub fn attempt(number: Str, at: Str) -> Text {
  json.object().put("type", "attempt").put("number", number).put("at", at).finish()
}

pub fn zones(names: [Text], at: Str, confirmed: Bool = false) -> Text {
  report = json.object().put("type", "zones").put("zones", names)
  report.put("confirmed", confirmed).put("at", at).finish()
}

pub fn callback(from: Moment, until: Moment?, at: Moment = utc("2027-02-01T00:00")) -> Text {
  fields = json.object().put("type", "callback").put("from", from).put("at", at)
  if until is some(end) { fields.put("until", end).finish() } else { fields.finish() }
}

pub fn cancel_callback(at: Str) -> Text {
  json.object().put("type", "cancel_callback").put("at", at).finish()
}

pub fn outcome(call_id: Str, word: Str) -> Text {
  json.object().put("type", "outcome").put("call", call_id).put("outcome", word).finish()
}

pub fn confirm_number(number: Str, at: Str) -> Text {
  json.object().put("type", "confirm_number").put("number", number).put("at", at).finish()
}

// ## Replies

pub const recorded = `{"result":"recorded"}`
pub const still_granted = `{"result":"recorded","still_granted":true}`

pub fn blocked(reasons: [Text], next: Moment?) -> Text {
  json.object().put("result", "blocked").put("reasons", reasons).put("next", next).finish()
}

pub fn error_in(reply: Str) -> Text { json.parse(reply).at("error").text() }

pub fn next_in(reply: Str) -> Moment { json.parse(reply).at("next").decode<Moment>() }

// Shortens a reply to its result, its reasons and, if it's blocked, its next day and minute.
pub fn summary(reply: Str) -> Text {
  if reply == still_granted { return "still_granted" }
  answer = json.parse(reply)
  result = answer.at("result").text()
  if result != "blocked" { return result }
  reasons = answer.at("reasons").decode<List<Text>>().join(" ")
  next = answer.at("next").opt_text() else return "{reasons}, never"
  "{reasons}, {next[5..16]}"
}
