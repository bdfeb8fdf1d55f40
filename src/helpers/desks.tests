// Plays an agent's desk, which signs requests and sends them to the server.
import codec
import json
import sha256
import server/scenarios { udp_connect_to, write_bytes }
import ./messages { callback, check, dial, new_york, next_in, outcome, recorded, summary }
import ./operator { key_of }

pub data Desk { name: Text = "desk", client: Text = "acme", customer: Text = "ann" }

pub const desk = Desk {}

pub fn sign(key: Str, message: Str) -> Text { codec.hex(sha256.hmac(key, message).to_send()) }

// Returns the datagram that comes back, which is empty if there's none.
pub fn Desk.send_datagram(self, datagram: Str) -> Text {
  udp_connect_to(@name, 8090)
  write_bytes(@name, datagram, 6s).bytes().utf8_lossy()
}

// Returns the body of the reply, which is empty if there's none.
pub fn Desk.send_body(self, body: Str) -> Text {
  signature = sign(key_of(@client), "request {@client} {body}")
  datagram = @send_datagram("{@client} {signature} {body}")
  (reply_signature, rest) = datagram.cut(' ')
  reply = rest else return ""
  expect reply_signature == sign(key_of(@client), "reply {signature} {reply}")
  reply
}

pub fn Desk.send(self, id: Str, action: Str) -> Text {
  @send_body("\{\"id\":{json.quote(id)},\"customer\":{json.quote(@customer)},\"action\":{action}}")
}

// ## Steps that many tests take

pub fn Desk.look(self, purpose: Str = "support", number: Str = new_york) -> Text {
  @send("look", check(number, purpose))
}

// Returns the moment of the permission.
pub fn Desk.allowed_dial(self, id: Str, purpose: Str = "support") -> Moment {
  reply = @send(id, dial(new_york, purpose))
  expect summary(reply) == "allowed"
  next_in(reply)
}

pub fn Desk.report_outcome(self, call: Str, word: Str) {
  expect @send("{call}-{word}", outcome(call, word)) == recorded
}

pub fn Desk.ask_for_time(self, id: Str, from: Moment, until: Moment?, at: Moment) {
  expect @send(id, callback(from, until, at)) == recorded
}
