// Receives datagrams and replies to them. A write gets its reply only once it's on disk.
import error
import json
import net
import tasks
import server/rules
import ./actions
import ./protocol { Answer, Problem, Request }
import ./state { database }

const max_datagram_size = 8_192
const max_requests_at_once = 256
const request_timeout = 4s

data Datagram { sender: net.Peer, bytes: List<u8> }

// Returns true if it was canceled, and false if the socket failed.
pub fn serve(socket: net.Socket) -> Bool {
  tasks.workers<Datagram>(
    max_tasks: max_requests_at_once,
    limits: tasks.request_limits,
    () => next_datagram(socket),
    // A shutdown waits for the requests that have begun.
    datagram => tasks.uncanceled(request_timeout, () => handle_datagram(socket, datagram)),
  )
  tasks.is_canceled()
}

fn next_datagram(socket: net.Socket) -> tasks.Next<Datagram> {
  var bytes = List<u8>()
  match Udp.receive(socket, edit bytes, max_datagram_size) {
    :ok(_, sender) => :ok(Datagram { sender, bytes })
    :refused | :timed_out => :not_yet
    :closed | :canceled | :malformed => :done
  }
}

fn handle_datagram(socket: net.Socket, datagram: Datagram) {
  answer = respond(datagram.bytes)

  // If the reply is lost, the console sends its request again.
  _ = Udp.reply(socket, datagram.sender, json.encode(answer))
}

fn respond(body: [u8]) -> Answer {
  run(protocol.parse(body)) catch e {
    match e {
      Problem(problem) => :error(problem)
      error.Error(failure) => {
        Log.line("the store failed: {failure}")
        :error(Problem { error: :unavailable, detail: "send the same request again" })
      }
    }
  }
}

fn run(request: Request) -> Answer {
  database.change(rules.no_caller(), (state, tx) => {
    if request.action is :withdraw(_) { tx.allow_when_full() }
    actions.apply(edit state, request, tx.now)
  })
}
