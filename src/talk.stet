// Receives datagrams and replies to them. A write gets its reply only once it's on disk.
import error
import json
import net
import tasks
import server/rules
import ./actions
import ./envelope { Keyring, Signed }
import ./names { ClientId }
import ./protocol { Answer, Problem, Request }
import ./state { database }

const max_datagram_size = 8_192
const max_requests_at_once = 256
const request_timeout = 4s

data Datagram { sender: net.Peer, bytes: List<u8> }

// Returns true if it was canceled, and false if the socket failed.
pub fn serve(socket: net.Socket, keyring: Keyring) -> Bool {
  tasks.workers<Datagram>(
    max_tasks: max_requests_at_once,
    limits: tasks.request_limits,
    () => next_datagram(socket),
    // A shutdown waits for the requests that have begun.
    datagram => tasks.uncanceled(request_timeout, () => handle_datagram(socket, keyring, datagram)),
  )
  tasks.is_canceled()
}

fn next_datagram(socket: net.Socket) -> tasks.Next<Datagram> {
  var bytes = List<u8>()
  match Udp.receive(socket, edit bytes, max_datagram_size) {
    :ok(_, sender) => :ok(Datagram { sender, bytes })
    :refused | :timed_out => :not_yet
    :closed | :canceled | :malformed => :done
  }
}

fn handle_datagram(socket: net.Socket, keyring: Keyring, datagram: Datagram) {
  // A stranger gets no reply, so the server can't be made to flood a forged sender with errors.
  signed = keyring.open(datagram.bytes) else return
  answer = respond(signed)

  // If the reply is lost, the console sends its request again.
  _ = Udp.reply(socket, datagram.sender, signed.reply(json.encode(answer)))
}

fn respond(signed: Signed) -> Answer {
  run(signed.client, protocol.parse(signed.body)) catch e {
    match e {
      Problem(problem) => :error(problem)
      error.Error(failure) => {
        Log.line("the store failed: {failure}")
        :error(Problem { error: :unavailable, detail: "send the same request again" })
      }
    }
  }
}

fn run(client: ClientId, request: Request) -> Answer {
  database.change(rules.no_caller(), (state, tx) => {
    if request.action is :withdraw(_) { tx.allow_when_full() }
    actions.apply(edit state, client, request, tx.now)
  })
}
