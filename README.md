# Courteous Callback Check

This is a UDP server that decides whether an agent may call a customer now. It's for a call center that
returns calls to people many time zones away, on behalf of several clients. Before dialing, the agent's
console asks the server. The server either permits the call, or says what blocks it and when it will next
be allowed. Consoles also report what customers have said and how calls ended, which decides later answers.

These pages use a few words in a fixed sense:
- A **client** is a business on whose behalf the agents call. Each has its own customers and its own key.
- A **console** is the program that sends an agent's requests to the server.
- A **purpose** is what a call is about, such as `support`. A client's **policy** sets terms for each one.
- A customer gives consent to a purpose by a **grant**, and takes it back by a **withdrawal**.
- The **candidate zones** are the time zones that a customer might be in, going by the number and by what
  consoles have reported.
- An **attempt** is a call that counts toward the policy's limits, whether or not anyone answers.
- A **requested time** is when a customer has asked to be called.
- An **outcome** is how a call ended. The customer was **reached** if the agent spoke to them.
- A **rest** is a period after a customer has been reached, during which they're left in peace.

A call is allowed only when all of these hold:
- The customer hasn't withdrawn consent since they last gave it, and has given it if the purpose needs it.
- There's at least one candidate zone, and it's within the purpose's hours in every one.
- The customer's attempts, on all their numbers and for all purposes, leave room under each limit.
- It isn't before a requested time. If that time has passed without a call that reached the customer, the
  policy has to allow late calls.
- The number hasn't been reported wrong, unless it has been confirmed since.
- Any rest is over, or the policy lets a time that they asked for interrupt it.

## Try it
You need Stet and Python 3. Build the server, and start it with the example policy and no records:

    stet build
    export KEY=$(python3 -c 'import secrets; print(secrets.token_hex(32))')
    CLIENT_KEYS="acme=$KEY" tmp/main --listen 127.0.0.1:9000 \
      --policies examples/policies.json --data "$(mktemp -d)" &
    ask() { python3 examples/console.py 127.0.0.1:9000 acme ann "$@"; }

The server logs that it has no data and no backup, which is as expected here, and says that it's listening.

`ask` sends a request about acme's customer Ann, and prints the reply, which is shown below after `#`. Your
times will differ. Its last argument is the request's id. If you leave that out, the console makes one.
Either way, it first writes `id: ID` to standard error.

The example policy allows two calls about `fraud` in an hour, at any time of day and without a grant. Ask
for permission to call Ann, and then use that request's id to report that nobody answered:

    ask '{"type":"dial","number":"+12125550100","purpose":"fraud"}' call-1
    # {"result": "allowed", "next": "2027-01-08T06:48:03.226370Z"}
    ask '{"type":"outcome","call":"call-1","outcome":"no_answer"}'
    # {"result": "recorded"}

The second call reaches her. A third is blocked until an hour after the first, though it's to another number:

    ask '{"type":"dial","number":"+12125550100","purpose":"fraud"}' call-2
    # {"result": "allowed", "next": "2027-01-08T06:48:03.517370Z"}
    ask '{"type":"outcome","call":"call-2","outcome":"reached"}'
    # {"result": "recorded"}
    ask '{"type":"dial","number":"+18505550100","purpose":"fraud"}'
    # {"result": "blocked", "reasons": ["attempt_limit"], "next": "2027-01-08T07:48:03.226370Z"}

Once Ann withdraws her consent, no amount of waiting will help:

    ask '{"type":"withdraw","at":"'$(date -u +%FT%TZ)'"}'
    # {"result": "recorded"}
    ask '{"type":"dial","number":"+12125550100","purpose":"fraud"}'
    # {"result": "blocked", "reasons": ["consent_withdrawn", "attempt_limit"], "next": null}

Stop the server with `kill $!`.

## The protocol
A request is one datagram of up to 8,192 bytes, and so is its reply:

    CLIENT SIGNATURE {"id":"…","customer":"…","action":{"type":"…",…}}
    SIGNATURE {"result":"…",…}

A signature is the HMAC-SHA-256 under the client's key, in lower-case hex. A request signs
`request CLIENT JSON`, and its reply signs `reply REQUEST-SIGNATURE JSON`. A datagram that's too long
or wrongly signed gets no reply. [examples/console.py](examples/console.py) is a whole console.

Give each request an `id` that its client has never used, such as a UUID. If no reply comes, send the
same request again. Ids, customers, purposes and clients' names have 1 to 64 letters, digits or `-_.:`.
A number is `+` and 7 to 15 digits. Times are RFC 3339, in the years 1970 to 2999, or up to 9999 for a
`withdraw`. Fields in brackets are optional.

`at` is when the thing happened, and those dates decide which report is newer, whatever order they arrive in.
If a grant and a withdrawal have the same date, the withdrawal wins.

| `type` | Fields | What it does |
|-|-|-|
| `dial` | `number`, `purpose` | Asks permission to call. If it's `allowed`, that counts as an attempt |
| `check` | `number`, `purpose` | Asks the same, but only to look. It's `clear` or `blocked`, and saves nothing |
| `grant` | `purpose`, `at` | Records consent |
| `withdraw` | [`purpose`], `at` | Withdraws consent for one purpose, or all of them |
| `zones` | `zones`, [`confirmed`], `at` | Sets the customer's zones, up to 100. They add to the number's, or replace them if `confirmed` |
| `callback` | `from`, [`until`], `at` | Sets the time that the customer asked to be called |
| `cancel_callback` | `at` | Clears that time |
| `attempt` | `number`, `at` | Counts a call that was made without a `dial`, as by another system |
| `outcome` | `call`, `outcome` | Says how a call ended (see below) |
| `confirm_number` | `number`, `at` | Says that the number is the customer's. It's `recorded` even if it lifts nothing |

| `result` | Fields | What it means |
|-|-|-|
| `allowed` | `next` | Dial now. `next` is the moment of the decision |
| `clear` | `next` | A `dial` would have been allowed at that moment |
| `blocked` | `reasons`, `next` | Don't dial. `next` is the first moment when all the conditions will be met, if nothing more is recorded. It's null if waiting 400 days wouldn't help |
| `recorded` | [`still_granted`] | It's on disk. If a withdrawal gets `still_granted`, calls haven't all stopped (see below) |
| `error` | `error`, `detail` | Don't dial. Nothing was saved, unless it's `unavailable` |

The reasons are `consent_withdrawn`, `consent_missing`, `zone_unknown`, `outside_hours`,
`attempt_limit`, `before_requested_time`, `after_requested_time`, `wrong_number` and `recently_reached`.
All that apply are listed.

The errors are `malformed`, `unknown_purpose`, `future_time` (`at` is too far ahead of the server's
clock; see below), `id_reused` (by a different request), `expired` (a `dial` was repeated over a minute
after it was decided, or after its outcome, so ask with a new id), `unknown_call`, `outcome_conflict` and
`unavailable` (the store failed, so send the same request again).

An error only speaks for the copy that it answers, and a later copy may be saved. So **a console should show
an error only if it's the reply to its last copy.** If that gets no reply, the request may have been saved.
The example console tells the replies apart by sending each copy from a new socket.

### How a call ended
`call` is the id of this customer's allowed `dial` or recorded `attempt`, however old. Anything else gets
`unknown_call`. The rules go by the call's time, which is the moment of the permission or the attempt's
`at`, whatever order the reports arrive in.

| `outcome` | What it does |
|-|-|
| `no_answer` | Changes no decision |
| `not_dialed` | Gives back the attempt, as no other outcome does. For an `attempt`, it's `unknown_call` |
| `reached` | Starts a rest for each purpose that has one, on all the customer's numbers. It fulfills a requested time if the call is no earlier than its `from`, and later than its `at`. That time then never gives `after_requested_time` |
| `wrong_number` | Blocks the call's number for this customer and every purpose, until a `confirm_number` is dated later than every such call |

A call has one outcome. Under a new id, the same word is `recorded` and changes nothing, and a different
one gets `outcome_conflict`. So **a mistaken outcome can't be replaced,** but an agent can do this:
- After a mistaken `wrong_number`, send `confirm_number`, dated after the call.
- After a mistaken `not_dialed`, report an `attempt` with the call's number and time at once, so that it
  counts again. Give that attempt the true outcome.
- If a call with any other outcome was really `reached` or `wrong_number`, do the same. The call then
  counts twice toward the limits.
- A mistaken `reached` can't be undone, and its rest has to run out. If it fulfilled a requested time,
  send that `callback` again with a new id, dated after the call. A purpose that may call back during a
  rest can then be called at that time.
- If a call with another outcome was never dialed, its attempt counts until it's too old.

### Promising a call
A `callback` doesn't override the policy. A customer who asks for 23:00 isn't called then if the hours end at
20:00. Likewise, a requested time is `recorded` even if the attempt limits leave no room in it. So **send a
`check` after recording it, and before promising the call,** and see that its `next` is within that time.

A customer who's reached may say "call me back in three hours". Report `reached`, and record the
`callback`. For a purpose with `may_call_back_during_rest`, `recently_reached` then doesn't block calls
from its `from` up to, but not including, its `until`. With no `until`, it has no end.
- The time has to be asked for in or after the latest reached call, so its `at` is no earlier than that
  call's time. Once a later call reaches the customer, the new rest holds unless they ask again.
- Only the requested time that stands counts, and not one that was replaced or canceled. The dates
  decide, whatever order the reports arrive in.
- It lifts the rest on every number, for every purpose that has the setting, and for as many calls as the
  limits allow.
- Every other reason still applies, including the attempt limits. If they leave no moment in the
  requested time, the call has to wait out the rest.

It's the same for a `check`, a new `dial` and a resent permission.

### When a console's clock is wrong
A `callback`, an `attempt` or a `zones` may be dated up to five minutes ahead of the server's clock. It
keeps that date, and takes effect at once. A `grant`, a `cancel_callback` or a `confirm_number` may not
be ahead at all, and a `withdraw` is never refused for being ahead.

After `future_time`, send the same request again only if the console is no more than a few seconds fast.
**If it's faster than that, have its clock put right, and then send the report with its true time.**

The report with the latest `at` stands. So a fast console's requested time or zones can outrank a report
or a cancellation that's made elsewhere up to five minutes later, though that one is `recorded` too.
Likewise, its requested time can lift the rest after a call that really came up to five minutes later.

**A slow console's cancellation or new time can be `recorded` and change nothing,** if it's dated before the
time that stands was asked for. Its requested time may also be dated before the call that it was asked for
in, and then lifts no rest.

A withdrawal from a slow console may be dated before a grant that it really followed, and the dates
decide. If consent still stands granted for any purpose that a withdrawal covers, its reply is
`{"result":"recorded","still_granted":true}`. **The agent must not then promise that calls will stop.**
- If the customer is asking now, send a new withdrawal, with a new `id` and the true time as `at`.
  Promise only once that gets a plain `recorded`, and have the console's clock put right. If in doubt,
  date it a few minutes late, which only delays new consent by as much.
- If it's an old withdrawal that was entered late, the customer has agreed since, and that stands.

Sending the same withdrawal again only gets its first answer, whatever has been recorded since.

## Running the server
`--listen` gives the server's address, and `--policies` names the policy file. `CLIENT_KEYS` holds
`name=key` pairs, separated by commas. Each client needs its own random key of at least 32 bytes. Records are
kept in the folder that `--data` names, or in `data`.

**After the first start, set `DATA_THERE=1`.** Without it, a wrong path or an unmounted disk starts the
server with no records, and so with no withdrawals.

SIGTERM stops the server cleanly, and it exits with 0. It exits with 2 for a bad setting, 3 if another server
is using the folder, 4 if the data is damaged, and 1 for any other failure. Each start reads every
customer's record, which takes about a second for two million of them, so **a damaged record stops
startup.**

### Backups
**To back up, stop the server cleanly and copy the whole folder.** After a crash, a log that's been cut
short is taken as whole, so a bad copy that's made then can lose withdrawals with no error. Back up before
an upgrade too. Once this build has saved a request, one from before outcomes existed may refuse to start on
the data.

### Policies
The policy file is read at startup, and maps each client's name to its policy.
[examples/policies.json](examples/policies.json) is a whole one. Only `rest_minutes` and
`may_call_back_during_rest` are optional.

- `zones_by_prefix` lists the IANA zones, up to 100, that a number with each prefix might be in. The
  longest prefix that matches is used.
- `purposes` has the terms for each purpose of a call:
  - `needs_consent`: whether the customer has to have agreed. A withdrawal blocks calls either way.
  - `hours`: up to 24 spans of the customer's local time. `until` isn't included, and may be `24:00`.
    Write a span that crosses midnight as two.
  - `attempt_limits`: each allows at most `attempts` in any `minutes`. One attempt in 120 minutes
    keeps calls two hours apart.
  - `may_call_after_requested_time`: whether calls resume once a requested time has ended. If not,
    they're blocked until it's replaced, canceled or fulfilled.
  - `rest_minutes`: how long calls are blocked after the latest one that reached the customer. Like a
    limit's `minutes`, it's 1 to 52,560,000. Without it, there's no rest.
  - `may_call_back_during_rest`: whether a rest gives way to a time that the customer asked for (see
    "Promising a call"). It's false if it's left out, and does nothing without `rest_minutes`.

### Time zones
A zone's name is an IANA name that contains `/`, such as `America/New_York`, or is `UTC`. Any other, such
as `EST`, stops the server at startup if it's in a policy, and is `malformed` in a `zones`. A customer for
whom an earlier build saved one is blocked with `zone_unknown` until their zones are replaced.
Nothing lists the customers whom a saved zone now blocks.

**`UTC` and the `Etc/` zones have no daylight saving time.** In July, `Etc/GMT+5` is an hour behind New
York, so name the customer's own region.

### Names are permanent
Grants and withdrawals are saved under the names of their client and purpose, so **never rename or remove
either.** Retire it instead:
- For a purpose, keep it with empty `hours`. No call for it is allowed, and withdrawals are still recorded.
- For a client, keep its policy, but remove its key from `CLIENT_KEYS`. Its consoles then get no reply.

If a saved grant or withdrawal has a name that the policy file lacks, the server exits with 2. It answers
no request and changes no record, and it lists each name to put back on standard error:

    missing client globex
    missing purpose survey of client acme

Putting back an old name doesn't move its withdrawals to the new one. If a name was changed in the past, they
have to be recorded again under the new name.

## What's proved, and what's tested
In short, the decision is proved, and the way that requests and replies travel is mostly only tested. For any
policy, records and time, it's proved that a new dial is allowed exactly when the conditions at the top of
this page hold, that the reasons and the next moment are right, that a request counts once however often it's
sent, and that no decision for one client depends on another's records. Reading JSON, sending the reply,
agents who act at once and surviving a crash are only tested.

`stet prove --thorough` checks the proofs, and `stet test --thorough --scripts` runs the tests.

### Proved
These are **proved** of the answer to one request, for any policy, saved records and time:
- **Permission.** A new `dial` is `allowed`, and a `check` is `clear`, exactly when consent is in order,
  there's a candidate zone, every candidate has an accepted name and is within hours, every limit has
  room, the requested time permits the call, the number isn't blocked as wrong and any rest is over or
  lifted. Otherwise every reason that applies is named once, and no other is.
- **The next moment** meets all those conditions, and no earlier one does, even across clock changes.
  If none is given, no moment in the next 400 days meets them.
- **The time** that a request is judged at is exactly what the server's clock gave for it.
- **Consent** changes only by a grant or a withdrawal, and silence never counts as consent.
  - It stands withdrawn exactly when a withdrawal has no strictly newer grant for that purpose.
  - Whatever the server's clock reads, a withdrawal blocks calls when it's recorded, unless a grant is
    dated after it. If it's dated no more than two days ahead of that clock, only such a grant ever lifts it.
  - A new withdrawal gets `still_granted` exactly when a purpose that it covers still stands granted.
    Otherwise all of them are blocked.
- **Hours** are the policy's days and times, by each zone's own calendar and clock. The candidates are
  the customer's recorded zones and, unless those are confirmed, those of the number's longest prefix.
  No reply, first or repeated, permits a call when a candidate's name would now be refused.
- **Attempts.** An allowed dial or a reported attempt saves exactly one, and nothing else saves any.
  A new permission never takes a customer over its purpose's limits, counting their attempts on every
  number and for every purpose. A reported attempt can, and so can a dial for a purpose with looser limits.
- **Outcomes.** A new one is recorded exactly when it names a call of this customer's that can take it,
  and that has no different outcome. It goes by that call's own number and time.
  - Once `wrong_number` is recorded, no reply permits calling that number for that customer until it has
    a confirmation dated after that call. Nothing else blocks a number that way, or lifts the block.
  - Once `reached` is recorded, no reply permits a call before its purpose's rest is over, unless the rest
    is lifted. The latest reached call starts the rest, and decides whether a requested time is fulfilled.
  - A rest is lifted exactly when the purpose has `may_call_back_during_rest`, the moment is within the
    requested time that stands, and that time's `at` is no earlier than the latest reached call.
  - An attempt is given back only by `not_dialed` for that very dial, and that dial is never permitted
    again.
- **Other reports** are recorded unless their purpose is unknown, their id has been used, or they're dated
  further ahead than their kind may be. Of the reports of zones, or of a requested time, the one with the
  latest `at` stands. Even from five minutes ahead, an attempt counts at once, and a requested time that
  stands blocks every earlier call at once.
- **Refusals.** A request that gets any error but `unavailable` changes nothing. It doesn't use up its id,
  so **it's judged afresh if it's sent again,** and may then take effect. A `check` is always judged afresh.
- **Retransmissions** of any other request change nothing, and get the first answer, with the reasons and
  `next` of that time. There are two exceptions, both for a dial:
  - It expires after a minute, or once it has an outcome.
  - If it was allowed, it's checked again, counting every attempt but its own. If any reason then applies,
    it's blocked as a new dial would be. So no reply, first or repeated, permits a call when the
    customer's other attempts fill one of its purpose's limits.
- **Clients are kept apart.** No answer or refusal depends on another client's records, and no request
  changes them. A request is only carried out, or replied to, if its client's key signed it, and then
  as that client and under its policy. This says nothing of who sent it. Nor does it cover timing, or
  `unavailable`: clients share a disk and a queue.

These are **proved of the check at startup**:
- It finds nothing missing exactly when the policies have the client and any purpose of every saved grant
  and withdrawal. No request under those policies can then make that false.
- No request is read until the check has returned, for the very policies that are then used.

These are **proved of every write, and also checked as it's made**:
- An outcome, or the saved copy of a request and its answer, is never changed or removed.
- Nor is an attempt, unless it's removed as `not_dialed`. It's counted only when its request is first saved.
- A grant or a withdrawal is only replaced by a later one like it, and no report gives way to an older one.

The proofs cover requests that finish without a panic. They go by the dates that consoles give, which
may not be the order in which things happened (see "When a console's clock is wrong"). They take the word
of Stet's libraries for the store, the calendar, the zones' offsets and HMAC. Two requests count as the
same if they encode to the same JSON.

### Only tested
Everything else is **only tested**. That includes:
- reading keys, policies and requests, and what a field means when it's left out
- that the check at startup is given the saved records, lists each name that's missing, and then exits
- accepting a rightly signed datagram, and giving a `check` the latest saved records
- that the reply carries the proved answer, is rightly signed and has its reasons in order
- that a withdrawal can be read whatever its year, up to 9999
- the example console
- refusing a folder that's in use or missing, and starting on a backup
- agents who dial or report at once, and that what's confirmed survives a crash

Tests crash the server, cut its power and break its disk during a dial, a withdrawal, an outcome and a
confirmation. They also compare it with a plain model, over drawn runs of every kind of request from two
clients, with retransmissions, restarts and a clock that jumps both ways. Others restart it under drawn
changes of policy.

## Limits
- Datagrams are signed but not encrypted, so run it on a private network that's trusted not to replay
  them. A captured `check` can be sent again by anyone, and gets the current answer.
- A withdrawal's date is cut if it's over two days ahead of the server's clock, so that a mistyped year
  doesn't block a customer for good. An earlier grant that arrives later can then lift it.
- The dates decide even for a grant or a cancellation that's sent again after `future_time`. It keeps
  its fast console's date, so it can undo a withdrawal or a requested time that really came after it,
  and no agent is told. A resent `confirm_number` can lift a later wrong number in the same way.
- An outcome is taken at the agent's word. A false `not_dialed` lets a customer be called over the limit.
- A write that takes over four seconds gets no reply, logs nothing, and may still use an attempt. Once the
  disk is quick again, a copy of it is answered.
- A mistake in the server's own clock can't always be undone. A dial that's made while the clock is a year
  fast can block its customer for a year. If the clock is set back just after a `confirm_number`, a new
  `wrong_number` can be `recorded` and block nothing.
- Clients share a queue, and have no quotas. With the most zones and hours that are allowed, ten dials
  a second delay everyone's writes by seconds.
- Zone rules are built in (IANA 2026f), so a change to a country's clocks needs a build with newer ones.
- No request is ever erased, so watch the disk.
- The server doesn't know about holidays.

## The code
A request passes through these modules in src/:
- `talk`, `envelope` and `protocol` handle datagrams, and `names` and `zone_names` check the values in them.
- `actions` carries out each request once. It leaves dials and checks to `calls`, outcomes to `outcomes`, and
  all other reports to `reports`.
- For a call, `cases` gathers the facts from `policy`, `whereabouts`, `numbers` and `state`. `decision` then
  combines the rules in `consent`, `hours` and `attempts`.
- `state` holds the saved tables, and its part `write_rules` says what no write may do to them.

At startup, `permanence` finds the saved names that the policies lack.

The main claims are on `actions.apply_once` and `calls.check`. Their terms are defined in the modules whose
names end in `_spec`, which never run. `privacy` proves that answers reveal nothing of other clients.

The tests share the helpers in src/helpers/. model.tests is the plain model, and runs.tests compares the
server with it. The scripts in test/ run the built server on real sockets.
