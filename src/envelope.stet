// The signatures around requests and replies. A datagram's sender can be forged, so a signature is
// all that says which client it's from.
//
//     request: CLIENT SIGNATURE BODY    signs "request CLIENT BODY"
//     reply:   SIGNATURE BODY           signs "reply REQUEST-SIGNATURE BODY"
import codec
import settings
import sha256
import ./names { ClientId }

type Key = Text where it.size >= 32

pub type Keyring { keys: Map<ClientId, Key> }

// Reads pairs such as "acme=KEY,globex=KEY". A failure never quotes them.
pub fn Keyring.parse(pairs: Str) -> Keyring fails settings.Invalid {
  var keys = Map<ClientId, Key>()
  for pair in pairs.split(',') {
    (name, rest) = pair.cut('=')
    client = ClientId.of(name) else fail invalid("a client's name is malformed")
    key = Key.of(rest else "") else fail invalid("each client needs a key of at least 32 bytes")
    if keys.any((other_client, other_key) => other_client == client or other_key == key) {
      fail invalid("a name or a key is repeated")
    }

    keys[client] = key
  }

  Keyring { keys }
}

pub fn Keyring.clients(self) -> List<ClientId> { @keys.keys() }

fn invalid(reason: LogLine) -> settings.Invalid { settings.invalid("CLIENT_KEYS", reason) }

// A request whose signature is right. Only `open` makes one.
pub type Signed {
  pub readonly client: ClientId,
  pub readonly body: List<u8>,
  key: Key,
  signature: List<u8>,
}

// The signature is spelled as it is in what the reply signs.
spec fn carries(datagram: [u8], signed: Signed) -> Bool {
  datagram == signed.client.bytes + [' '] + codec.hex(signed.signature).bytes + [' '] + signed.body
}

pub fn Keyring.open(self, datagram: [u8]) -> Signed? {
  // The body that's let in was signed with the key of the client that it's let in for.
  claim if result is some(signed) {
    @keys.get(signed.client) is some(key)
      and signed.key == key
      and carries(datagram, signed)
      and sha256.hmac(key, concat(["request {signed.client} ", signed.body]))
        .matches(signed.signature)
  }

  (name, rest) = datagram.cut(' ')
  (hex, after_signature) = (try rest).cut(' ')
  body = try after_signature
  client = try ClientId.of(try name.utf8())
  key = try @keys.get(client)
  signature = try codec.from_hex(hex)
  if codec.hex(signature).bytes != hex { return none }
  if not sha256.hmac(key, concat(["request {client} ", body])).matches(signature) { return none }
  Signed { client, body, key, signature }
}

// The reply's signature covers the request's, so one call's permission can't pass for another's.
pub fn Signed.reply(self, body: Str) -> Text {
  signature = sha256.hmac(@key, "reply {codec.hex(@signature)} {body}").to_send()
  "{codec.hex(signature)} {body}"
}
