const key = "0123456789abcdef0123456789abcdef"
const other_key = "fedcba9876543210fedcba9876543210"

// The signatures here were made with Python's hmac module.
const datagram = "acme f8a9fe9ef8935a0407143b7585328f9eabd651a93b22ca40d026cd415658a976 hello"

fn keyring() -> Keyring { Keyring.parse("acme={key},globex={other_key}") }

test "a signed request is opened, and its reply is signed" {
  signed = keyring().open(datagram) else panic("it was refused")
  expect signed.client == "acme" and signed.body == "hello"
  expect signed.reply("bye")
    == "d7d1211241c5cf3181cf28db479c0877474f6fe039ac4b6b2d204df717d944c5 bye"
}

test "a request is refused if it's cut short or any bit is changed" {
  at = each(0..datagram.size)
  var changed = copy datagram.bytes
  changed[at] ^= u8(1 << each(0..8))
  expect keyring().open(changed) is none
  expect keyring().open(datagram.bytes[..at]) is none
}

expect keyring().open(datagram.replace("acme", "globex")) is none
expect keyring().open("acme  hello") is none

test "arbitrary bytes are refused" (bytes: List<u8>) { expect keyring().open(bytes) is none }

test "keys have to be long, and belong to one client each" {
  pairs = each("", "acme", "acme=short", "={key}", "a={key},b={key}", "a={key},a={other_key}")
  expect Keyring.parse(pairs) fails _
}
