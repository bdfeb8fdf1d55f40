# Courteous Callback Check

A UDP server that decides whether an agent may call a customer now. It checks the client's policy
against the customer's consent, possible time zones, recent attempts and requested callback time. It
replies with permission or the blocking reasons, and the next moment when the call would be allowed.

## Try it

    stet build
    export KEY=$(python3 -c 'import secrets; print(secrets.token_hex(32))')
    CLIENT_KEYS="acme=$KEY" tmp/main --listen 127.0.0.1:9000 --policies examples/policies.json &

    ask() { python3 examples/console.py 127.0.0.1:9000 acme ann "$1"; }
    ask '{"type":"grant","purpose":"support","at":"2026-12-01T10:00:00-05:00"}'
    ask '{"type":"dial","number":"+18505550100","purpose":"support"}'
    ask '{"type":"withdraw","at":"2026-12-02T10:00:00-05:00"}'
    ask '{"type":"dial","number":"+18505550100","purpose":"support"}'
    kill $!

The first dial is `allowed` if it's calling hours in both New York and Chicago, and otherwise says
when it will be. The second is `blocked`, with `consent_withdrawn`.

`CLIENT_KEYS` holds `name=key` pairs, separated by commas. Each client needs its own random key of at
least 32 bytes. Records are kept in the folder that `--data` names, or `data`. SIGTERM stops the server.
After the first start, set `DATA_THERE=1`. Without it, a wrong path or an unmounted disk starts the server
with no records, and so with no withdrawals. Once a withdrawal has been answered with `still_granted`, a
build from before that reply existed won't start on the data.

## Policies
The policy file is read at startup, and maps each client's name to its policy.
[examples/policies.json](examples/policies.json) is a whole one. Every field is required.

- `zones_by_prefix` lists the IANA zones, up to 100, that a number with each prefix might be in. The
  longest prefix that matches is used.
- `purposes` has the terms for each purpose of a call:
  - `needs_consent`: whether the customer has to have agreed. A withdrawal blocks calls either way.
  - `hours`: up to 24 spans of the customer's local time. `until` isn't included, and may be `24:00`.
    Write a span that crosses midnight as two.
  - `attempt_limits`: each allows at most `attempts` in any `minutes`. One attempt in 120 minutes
    keeps calls two hours apart.
  - `may_call_after_requested_time`: whether calls resume once a requested time has ended. If not,
    they're blocked until it's replaced or canceled.

## The protocol
A request is one datagram of up to 8,192 bytes, and so is its reply:

    CLIENT SIGNATURE {"id":"…","customer":"…","action":{"type":"…",…}}
    SIGNATURE {"result":"…",…}

A signature is the HMAC-SHA-256 under the client's key, in lower-case hex. A request signs
`request CLIENT JSON`, and its reply signs `reply REQUEST-SIGNATURE JSON`. A datagram that's too long
or wrongly signed gets no reply. [examples/console.py](examples/console.py) is a whole console.

Give each request an `id` that its client has never used, such as a UUID. If no reply comes, send the
same request again. Ids, customers, purposes and clients' names have 1 to 64 letters, digits or `-_.:`.
A number is `+` and 7 to 15 digits. Times are RFC 3339, in the years 1970 to 2999, and `at` is when
the thing happened. Fields in brackets are optional.

| `type` | Fields | What it does |
|-|-|-|
| `dial` | `number`, `purpose` | Asks permission to call. If it's `allowed`, that counts as an attempt |
| `check` | `number`, `purpose` | Asks the same, but only to look. It's `clear` or `blocked`, and counts nothing |
| `grant` | `purpose`, `at` | Records consent |
| `withdraw` | [`purpose`], `at` | Withdraws consent for one purpose, or all of them |
| `zones` | `zones`, [`confirmed`], `at` | Sets the customer's zones, up to 100. They add to the number's, or replace them if `confirmed` |
| `callback` | `from`, [`until`], `at` | Sets the time that the customer asked to be called |
| `cancel_callback` | `at` | Clears that time |
| `attempt` | `number`, `at` | Counts a call that was made without a `dial`, as by another system |

| `result` | Fields | What it means |
|-|-|-|
| `allowed` | `next` | Dial now. `next` is the moment of the decision |
| `clear` | `next` | A `dial` would have been allowed at that moment |
| `blocked` | `reasons`, `next` | Don't dial. `next` is the first moment when all the conditions will be met, if nothing more is recorded. It's null if waiting 400 days wouldn't help |
| `recorded` | [`still_granted`] | It's on disk. If a withdrawal gets `still_granted`, calls haven't all stopped (see below) |
| `error` | `error`, `detail` | Don't dial. Nothing was saved, unless it's `unavailable` |

The reasons are `consent_withdrawn`, `consent_missing`, `zone_unknown`, `outside_hours`,
`attempt_limit`, `before_requested_time` and `after_requested_time`. All that apply are listed.

The errors are `malformed`, `unknown_purpose`, `future_time` (`at` is too far ahead of the server's
clock; see below), `id_reused` (by a different request), `expired` (a `dial` was repeated over a minute
after it was decided, so ask with a new id) and `unavailable` (the store failed, so send the same
request again).

### When a console's clock is wrong
A `callback`, an `attempt` or a `zones` may be dated up to five minutes ahead of the server's clock. It
keeps that date, and takes effect at once. A `grant` or a `cancel_callback` may not be ahead at all, and
a `withdraw` is never refused for being ahead.

After `future_time`, send the same request again only if the console is no more than a few seconds fast.
**If it's faster than that, have its clock put right, and then send the report with its true time.**

The report with the latest `at` stands. So a fast console's requested time or zones can outrank a report
or a cancellation that's made elsewhere up to five minutes later, though that one is `recorded` too.

A withdrawal from a slow console may be dated before a grant that it really followed, and the dates
decide. If consent still stands granted for any purpose that a withdrawal covers, its reply is
`{"result":"recorded","still_granted":true}`. **The agent must not then promise that calls will stop.**
- If the customer is asking now, send a new withdrawal, with a new `id` and the true time as `at`.
  Promise only once that gets a plain `recorded`, and have the console's clock put right. If in doubt,
  date it a few minutes late, which only delays new consent by as much.
- If it's an old withdrawal that was entered late, the customer has agreed since, and that stands.

Sending the same withdrawal again only gets its first answer, whatever has been recorded since.

## What's proved, and what's tested
These are **proved** of the answer to one request, for any policy, saved records and time:
- **Permission.** A new `dial` is `allowed`, and a `check` is `clear`, exactly when consent is in order,
  there's a candidate zone, every candidate is within hours, every limit has room, and the requested
  time permits the call. Otherwise every reason that applies is named once, and no other is.
- **The next moment** meets all those conditions, and no earlier one does, even across clock changes.
  If none is given, no moment in the next 400 days meets them.
- **The time** that a request is judged at is exactly what the server's clock gave for it.
- **Consent** stands withdrawn exactly when a withdrawal has no strictly newer grant for that purpose,
  and silence never counts as consent. Whatever the server's clock reads, a withdrawal blocks calls
  when it's recorded, unless a grant is dated after it. If it's dated no more than two days ahead of
  that clock, only such a grant ever lifts it. No other kind of request changes consent. A new withdrawal
  gets `still_granted` exactly when a purpose that it covers still stands granted. Otherwise all of
  them are blocked.
- **Hours** are the policy's days and times, by each zone's own calendar and clock. The candidates are
  the customer's recorded zones and, unless those are confirmed, those of the number's longest prefix.
- **Attempts.** An allowed dial or a reported attempt saves exactly one, and nothing else saves any.
  The limits hold over all of a customer's saved attempts, on any number, though only the newest are
  read. A call that has room under a limit takes no stretch of that length over the limit.
- **Reports** are recorded unless their purpose is unknown, their id has been used, or they're dated
  further ahead than their kind may be. The latest report of zones, or of a requested time, stands.
  Even from five minutes ahead, an attempt counts at once, and a requested time blocks every earlier
  call at once, unless a report with a later date stands.
- **Retransmissions** and refused requests change nothing. A retransmission gets the first answer, with
  the reasons and `next` of that time, except that a dial expires after a minute, and one that was
  allowed is checked again, counting every attempt but its own. If any reason then applies, it's blocked
  as a new dial would be. So no reply, first or repeated, permits a call when the customer's other
  attempts fill a limit.
- **Clients are kept apart.** No answer or refusal depends on another client's records, and no request
  changes them. A request is only carried out, or replied to, if its client's key signed it, and then
  as that client and under its policy. This says nothing of who sent it. Nor does it cover timing, or
  `unavailable`: clients share a disk and a queue.

These are **proved of every write, and also checked as it's made**: an attempt or a request's receipt
is never changed or removed, an attempt is counted only with the first copy of its request, a grant or
a withdrawal is only replaced by a later one like it, and no report gives way to an older one.

The proofs cover requests that finish without a panic. They take the word of Stet's libraries for the
store, the calendar, the zones' offsets and HMAC. Two requests count as the same if they encode to the
same JSON.

The rest is **only tested**. That includes reading keys, policies and requests, accepting a rightly
signed datagram, writing and signing the reply, agents who dial at once, and
that what's confirmed survives a crash. Tests crash the server, cut its power and break its disk during
a dial and a withdrawal. They also compare it with a plain model, over drawn runs of every kind of
request from two clients, with retransmissions, restarts and a clock that jumps both ways.

## What it leaves out
- Datagrams are signed but not encrypted, so run it on a private network that's trusted not to replay
  them. A captured `check` can be sent again by anyone, and gets the current answer.
- A withdrawal's date is cut if it's over two days ahead of the server's clock, so that a mistyped year
  doesn't block a customer for good. An earlier grant that arrives later can then lift it.
- The dates decide even for a grant or a cancellation that's sent again after `future_time`. It keeps
  its fast console's date, so it can undo a withdrawal or a requested time that really came after it,
  and no agent is told.
- Clients share a queue, and have no quotas. With the most zones and hours that are allowed, ten dials
  a second delay everyone's writes by seconds.
- Zone rules are built in (IANA 2026f), so a change to a country's clocks needs a build with newer ones.
- Nothing is ever erased, so watch the disk. It doesn't know about holidays.

## The code
In src/, `decision` combines the rules in `consent`, `hours` and `attempts`. `actions` gathers the
facts from `policy`, `whereabouts` and `state`, and carries out each request. `talk`, `envelope` and
`protocol` handle datagrams, and `names` checks the values in them.

The main claims are on `actions.apply_once` and `actions.check`, in terms that `conditions` and
`reports` define. `privacy` proves that answers reveal nothing of other clients. model.tests is the
plain model, and runs.tests compares the server with it.
