// CLIENT_KEYS=NAME=KEY,… callback-check --listen HOST:PORT --policies FILE [--data DIR]
//
// A UDP server that decides whether an agent may call a customer now. README.md has the protocol.
import cli
import net
import serving
import settings
import system
import tasks
import server/config
import server/saved_state
import server/saved_state_disk
import server/store
import ./actions
import ./calls
import ./envelope { Keyring }
import ./permanence
import ./policy { Policies }
import ./privacy
import ./state { database }
import ./talk { Clients }

// Apart from the check at startup, the records are only reached by way of a datagram whose
// signature has been checked.
claim never uses saved_state.Database.change except [talk.run]
claim never uses store.read_state except [talk.run, check_saved_names]
claim never uses talk.run except [talk.handle_datagram]
claim never uses talk.serve except [serve_until_stopped]

// Every request is judged at exactly the time that the clock shows.
claim never uses actions.apply_once except [talk.apply_now]
claim never uses calls.check except [talk.apply_now, talk.check_now]

data Options is cli.Cli {
  listen: net.Address,  // where consoles send their requests
  policies: cli.File,   // the JSON file that has each client's policy
  data: cli.File?,      // the folder that holds the records (data by default)
}

fn read_clients(policy_file: Path) -> Clients {
  keys = settings.secret("CLIENT_KEYS") else fail settings.invalid("CLIENT_KEYS", "it isn't set")
  keyring = Keyring.parse(keys.expose())
  policies = settings.json_file<Policies>(policy_file)
  if not keyring.clients().all(client => policies.has(client)) {
    fail settings.invalid("CLIENT_KEYS", "it has a client that isn't in the policy file")
  }

  Clients { keyring, policies }
}

fn check_saved_names(policies: Policies) {
  missing = store.read_state(database.state(), state => permanence.missing_names(policies, state))
  if missing.is_empty() { return }

  // A server's log drops lines if its reader is slow, so these don't go through it.
  for name in missing {
    _ = Stderr.write(match name {
      :client(client) => "missing client {client}\n"
      :purpose(client, purpose) => "missing purpose {purpose} of client {client}\n"
    })
  }

  fail settings.invalid(
    "--policies",
    "put back the missing names, since saved grants or withdrawals use them",
  )
}

fn serve_until_stopped(address: net.Address, clients: Clients) {
  claim before talk.serve(_, served) {
    last check_saved_names(policies) returned _ and identical(policies, served.policies)
  }

  check_saved_names(clients.policies)
  socket = net.listen_udp(address.host, address.port)
  Console.line("listening on {address}")
  was_told_to_stop =
    tasks.cancel_when(() => talk.serve(socket, clients), () => { _ = Signal.wait_for_term() })
  if not was_told_to_stop { fail config.exit_error(1, "the socket failed") }
}

// The exit code is 2 for a bad setting, 3 if the data is in use, 4 if it's damaged, and 1 for any
// other failure.
fn main() {
  system.private_file_modes()
  options = cli.read<Options>("callback-check")
  clients = read_clients(options.policies.path())
  data: Path = options.data?.path() else "data"
  _serving = serving.begin()
  with saved_state.Store = saved_state_disk.open_in(database, data) {
    database.upkeep().run(() => serve_until_stopped(options.listen, clients))
  }
}
