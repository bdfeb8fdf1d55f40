// Receives datagrams and replies to them. A write gets its reply only once it's on disk.
import error
import net
import tasks
import server/rules
import server/saved_state
import server/store
import ./actions
import ./calls
import ./envelope { Keyring }
import ./names { CustomerId }
import ./policy { Client, Policies }
import ./protocol { Answer, Call, Problem, Request }
import ./state { State, database }

const max_datagram_size = 8_192
const max_requests_at_once = 256
const request_timeout = 4s

// Every client that has a key has a policy.
pub data Clients { keyring: Keyring, policies: Policies }

data Datagram { sender: net.Peer, bytes: List<u8> }

// Returns true if it was canceled, and false if the socket failed.
pub fn serve(socket: net.Socket, clients: Clients) -> Bool {
  tasks.workers<Datagram>(
    max_tasks: max_requests_at_once,
    limits: tasks.request_limits,
    () => next_datagram(socket),
    // A shutdown waits for the requests that have begun.
    datagram => tasks.uncanceled(request_timeout, () => handle_datagram(socket, clients, datagram)),
  )
  tasks.is_canceled()
}

fn next_datagram(socket: net.Socket) -> tasks.Next<Datagram> {
  var bytes = List<u8>()
  match Udp.receive(socket, edit bytes, max_datagram_size) {
    :ok(_, sender) => :ok(Datagram { sender, bytes })
    :refused | :timed_out => :not_yet
    :closed | :canceled | :malformed => :done
  }
}

fn handle_datagram(socket: net.Socket, clients: Clients, datagram: Datagram) {
  // A request is answered only as the client that signed it, and under that client's policy.
  claim before run(client, request) {
    last Keyring.open(keyring, bytes) returned some(signed)
      and identical(keyring, clients.keyring)
      and bytes == datagram.bytes
      and client.id == signed.client
      and clients.policies.get(signed.client) is some(policy)
      and identical(client.policy, policy)
      and last protocol.parse(body) returned parsed
      and body == signed.body
      and identical(parsed, request)
  }

  claim before Udp.reply(_, _, _) { last Keyring.open returned some(_) }

  // A stranger gets no reply, so the server can't be made to flood a forged sender with errors.
  signed = clients.keyring.open(datagram.bytes) else return
  policy = clients.policies.get(signed.client) else panic("a client has no policy")
  answer = respond(Client { id: signed.client, policy }, signed.body)

  // If the reply is lost, the console sends its request again.
  _ = Udp.reply(socket, datagram.sender, signed.reply(answer.reply_json()))
}

fn respond(client: Client, body: [u8]) -> Answer {
  run(client, protocol.parse(body)) catch e {
    match e {
      Problem(problem) => :error(problem)
      error.Error(failure) => {
        Log.line("the store failed: {failure}")
        :error(Problem { error: :unavailable, detail: "send the same request again" })
      }
    }
  }
}

fn run(client: Client, request: Request) -> Answer {
  claim before actions.apply_once(_, by, asked, _) {
    identical(by, client) and identical(asked, request)
  }

  claim before calls.check(_, by, customer, asked, _) {
    identical(by, client) and customer == request.customer and request.action == :check(asked)
  }

  // A write is only answered with the result of a change that the store has confirmed.
  claim if succeeds and request.action is not :check(_) {
    any saved_state.Database<State>.change<Answer>(_, _, _) returned saved { saved == result }
  }

  // A check saves nothing, so it needn't wait in line with the writes.
  if request.action is :check(call) {
    return check_now(database.state(), client, request.customer, call)
  }

  database.change(rules.no_caller(), (state, tx) => {
    if request.action is :withdraw(_) { tx.allow_when_full() }
    apply_now(edit state, client, request)
  })
}

fn check_now(saved: Frozen<State>, client: Client, customer: CustomerId, call: Call) -> Answer {
  claim before calls.check(_, _, _, _, at) { last Clock.now returned time and time == at }

  now = Clock.now()
  store.read_state(saved, state => calls.check(state, client, customer, call, now))
}

// A change's own `tx.now` won't do, since it's rounded down, and pauses if the clock is set back.
fn apply_now(edit state: State, client: Client, request: Request) -> Answer {
  claim before actions.apply_once(_, _, _, at) { last Clock.now returned time and time == at }
  claim never uses calls.check except [actions.apply_once]

  actions.apply_once(edit state, client, request, Clock.now())
}
