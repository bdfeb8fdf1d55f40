import json

fn read_hours(from: Str, until: Str, copies: Size = 1) -> List<Window> {
  span = json.object().put("days", ["mon", "sun"]).put("from", from).put("until", until).finish()
  others = `"needs_consent":true,"attempt_limits":[],"may_call_after_requested_time":true`
  json.decode_strict<Terms>(
    `{` + others + `,"hours":[` + List.filled(copies, span).join(",") + "]}"
  ).windows()
}

expect read_hours("09:30", "24:00")
  == [Window { opens: 570m, closes: 24h }, Window { opens: 6 * 24h + 570m, closes: 7 * 24h }]

test "hours that are empty, backward or misspelled are refused" {
  expect read_hours("09:00", each("09:00", "08:00", "24:01", "9:30", "10:00:30", "")) fails _
}

expect read_hours("09:00", "09:01", copies: 24).size == 48
expect read_hours("09:00", "09:01", copies: each(25, 720)) fails _

fn read_rest(minutes: Str) -> Terms {
  others = `"needs_consent":true,"attempt_limits":[],"may_call_after_requested_time":true`
  json.decode_strict<Terms>(`{` + others + `,"hours":[],"rest_minutes":` + minutes + "}")
}

expect read_rest(each("1", "52560000")) succeeds
expect read_rest(each("0", "-1", "1.5", "52560001")) fails _

fn read_zones(table: Str) -> Policy {
  json.decode_strict<Policy>(`{"purposes":{},"zones_by_prefix":` + table + "}")
}

test "a number has the zones of its longest prefix" {
  policy = read_zones(`{"+1212":["America/New_York"],"+1":["US/Eastern","US/Pacific"],"+1800":[]}`)
  expect policy.zones_of_number("+12125550100") == ["America/New_York"]
  expect policy.zones_of_number("+12135550100") == ["US/Eastern", "US/Pacific"]
  expect policy.zones_of_number("+18005550100") == []
  expect policy.zones_of_number("+442079460000") == []
}

expect read_zones(`{"+1":["America/Gotham"]}`) fails _
expect read_zones(`{"1":["UTC"]}`) fails _
