const samples = [
  `{"type":"dial","number":"+12125550100","purpose":"support"}`,
  `{"type":"check","number":"+12125550100","purpose":"support"}`,
  `{"type":"grant","purpose":"support","at":"2027-01-01T10:00:00.123456-05:00"}`,
  `{"type":"withdraw","purpose":"support","at":"2027-01-01T10:00:00Z"}`,
  `{"type":"attempt","number":"+12125550100","at":"1970-01-01T00:00:00Z"}`,
  `{"type":"zones","zones":["Asia/Manila"],"confirmed":true,"at":"2027-01-01T10:00:00Z"}`,
  `{"type":"callback","from":"2999-12-31T23:59:59Z","at":"2027-01-01T10:00:00Z"}`,
  `{"type":"cancel_callback","at":"2027-01-01T10:00:00+08:00"}`,
  `{"type":"outcome","call":"a","outcome":"no_answer"}`,
  `{"type":"confirm_number","number":"+12125550100","at":"2027-01-01T10:00:00Z"}`,
]

fn request_with(action: Str) -> Text { `{"id":"1","customer":"ann","action":` + action + "}" }

test "each kind of request is read" { expect parse(request_with(each(samples))) succeeds }

// A receipt holds the request's JSON, so if that lost anything, two requests could pass for one.
test "a damaged request is refused, or else its JSON loses nothing" {
  for sample in samples {
    whole = request_with(sample)
    for at in 0..whole.size {
      for bit in 0..8 {
        var body = copy whole.bytes
        body[at] ^= u8(1 << bit)
        request = parse(body) catch Problem { error: :malformed, .. } { continue }
        expect parse(json.encode(request)) == request
      }
    }
  }
}
