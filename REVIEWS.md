# Reviews

## 2027-01-08, at 17114da
**No bug was found.**

### What was tried
All of it ran on the built server, over real sockets.
- 191,000 drawn requests from two clients, under drawn policies, with dates that tie or differ by a
  microsecond, and 765 kills. Every permission, reason and `next` matched a model written for this review.
- A requested time that lifts a rest and then ends, in real time, with a resent permission, and with
  `may_call_back_during_rest` turned off and on across restarts.
- Odd dates, 30,000 damaged requests, deep and long JSON, unsigned datagrams, and policies with wrong or
  missing fields. None caused a panic.
- 40 agents making one promised call at once, for each of 100 customers. Exactly one was allowed.
- Kills and stops during 109,000 confirmed withdrawals. None was lost.
- A data folder with 400,000 customers, one from the first finished build (20b1355), one reached by a
  link, one replaced while in use, and one that couldn't grow. Also a second server on the same folder,
  and files that were cut short, changed or removed. Only gap 7 below lost anything that was confirmed.
- Ten dates in each of 598 zones, against IANA 2025b. 15 names differed, all in Canada, Cuba, Moldova,
  Morocco or Western Sahara. That looks like the newer rules in 2026f, but there was no copy to check.

Moving the server's own clock and cutting its power weren't tried.

### Gaps for the owner to decide
Each was seen, and could hurt a customer. Earlier tickets accepted gaps 1 and 8, and part of 2.
1. **A resent grant undoes a later withdrawal.** examples/console.py sends a grant from a clock that's
   five seconds fast. Two seconds later, another agent's withdrawal gets a plain `recorded`, so that agent
   may promise no more calls. The console resends the grant by itself, and a dial is then `allowed`. A
   resent cancellation undoes a requested time in the same way, and a confirmation a wrong number.
2. **A console's clock can open a rest, or keep it shut, and no agent is told.**
   - A `callback` has `from` an hour ago and `at` four minutes ahead. A dial is then reported `reached`.
     If the limits have room, the next dial is `allowed` at once.
   - During a rest, a customer asks for a call now, and a minute later cancels it, or moves it by two days,
     on a console that's three minutes slow. That gets a plain `recorded`, and a dial is still `allowed`.
   - A `callback` that's dated a minute before its own call is `recorded`, and the promised call is blocked.
3. **A promise can be `recorded` that the policy can't keep.** With one attempt in 120 minutes and a day's
   rest, as in the example, a customer who's reached asks for a call in 60 to 90 minutes. `next` is in 24 hours.
4. **One promise lifts the rest for every purpose that has the setting,** on every number, and for as many
   calls as the limits allow. With no `until`, that lasts until a call reaches the customer again.
5. **A mistaken outcome stands.** After `not_dialed` for a call that was made, `reached` gets
   `outcome_conflict`, and a dial over the limit is `allowed`. So is a dial to a wrong number that was
   first reported `no_answer`. The agent has to know README.md's way round it.
6. **A withdrawal that's dated three days ahead is cut to five minutes ahead.** A grant dated just after
   that lifts it. That's wrong if the server's clock is the one at fault, and the grant came first.
7. **After a crash, a log that's been cut short is taken as whole.** 200 withdrawals were `recorded`, the
   server was killed, and half of data/state.1's records were cut off, as a bad copy might do. It started,
   even with `DATA_THERE=1`, and 112 of those customers were `clear`. It logged only that it had removed
   118 bytes. After a clean stop, it refuses such a file. This is the store library's way of starting, but
   README.md says to back up without saying how.
8. **One client can delay another's withdrawal.** With the most zones and hours, 30 dials a second held
   it up by as much as 5.5 seconds. Each was recorded in the end.

## 2027-01-08, again, at 7ba3ffd
**One bug was found, in the example console.** None was found in the server.

That bug, and gaps 9, 10, 11 and 13, have since been fixed.

### Bug: examples/console.py says that a report was refused when it was saved
It takes a clock that's about five seconds fast, and one reply that's over half a second late.

**Input.** Start the server and define `ask` as in README.md's "Try it". The pause stands for a busy server.

    server=$!
    ask '{"type":"callback","from":"2030-02-01T15:00:00Z","at":"2027-01-01T00:00:00Z"}'
    kill -STOP $server; (sleep 0.8; kill -CONT $server) &
    ask '{"type":"cancel_callback","at":"'$(date -u -d '+5 sec' +%FT%TZ)'"}'
    ask '{"type":"dial","number":"+12125550100","purpose":"fraud"}'

**Right answer.** The cancellation prints `recorded`, which is the server's reply to the console's last
copy of it. README.md says that after any error but `unavailable`, "nothing was saved".

**What it did.** It printed `future_time`, so the agent would think that the requested time still stood.
But the dial was `allowed`. A `grant` did the same when a relay held its first reply for 0.6 seconds: it
printed `future_time`, and consent stood granted. With no late reply, that grant printed `recorded`.

### What was tried
All of it ran on the built server, over real sockets. Cutting the power still wasn't tried.
- Moving the server's own clock: through a promised call, a weekend and the start of daylight saving time,
  forward and back by minutes and by a year, and across restarts in years from 1970 to 2106.
- Syncs that took up to 7 seconds, and syncs and writes that failed, during races and retransmissions.
  Nothing that was confirmed was lost, and no limit was passed.
- Two million writes under a 128 MB limit, with 25 kills and 800,000 attempts given back. All 200,000
  checks of limits were right, and all 50,000 withdrawals held.
- That store with its table files changed, swapped or cut short. No withdrawn customer was permitted.
  Of 100 slow copies that were made while it was busy, 99 were refused at startup, so that's no way to back up.
- Upgrading by way of 1ecb20f and 87290f0, and going back. Purposes and clients that were removed or renamed.
- The console with late and lost replies, IPv6, odd keys and zone names, datagrams of 0 to 65,507 bytes,
  signals, and a stranger's flood. Requests were dropped only in the heaviest flood, of about 3 GB a second.

### More gaps for the owner to decide
Each was seen. The worst come first.

9. **Renaming a purpose or a client drops its withdrawals, with no warning.** A customer withdraws from
   `survey`, which needs no consent. Once the policy calls it `surveys`, a dial is `allowed`. Renaming
   `acme` to `Acme` does the same to a withdrawal of all purposes, even with `DATA_THERE=1`.
10. **A withdrawal is refused while its purpose is out of the policy,** with `unknown_purpose`. When the
    purpose is put back, the old grant stands and a dial is `allowed`. One that's dated 3027 is refused too,
    as `malformed`, though README.md says that a withdrawal is never refused for being ahead.
11. **`EST` is accepted as a zone, and has no daylight saving time.** A New York customer who's confirmed in
    `EST` was `allowed` at 20:30 their time in July, under hours that end at 20:00. `Factory`, which is
    IANA's name for an unset zone, is taken as UTC, and allowed a call at 05:00 in New York.
12. **A write that takes over 4 seconds to save gets no reply, and nothing is logged.** With syncs of 5
    seconds and one dial a second, the console gave up on 59 of 60, and said to check the server's log. All
    59 had used up an attempt. With syncs of 3 seconds, it was 7 of 60. Once the disk is quick, a copy is answered.
13. **The console's command never shows the id that it made, and can't be given one.** So no outcome can be
    reported for its calls, and the attempt of a dial that got no reply can't be given back.
14. **A mistake in the server's own clock can't always be undone.** A dial is made while it's a year fast,
    and is reported `no_answer` or `reached`. Once it's put right, that customer is blocked for a year under
    the example's `support`. And if it's set back two minutes just after a `confirm_number`, a new
    `wrong_number` is `recorded` but blocks nothing.
