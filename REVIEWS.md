# Reviews

## 2027-01-08, at 17114da
**No bug was found.**

### What was tried
All of it ran on the built server, over real sockets.
- 191,000 drawn requests from two clients, under drawn policies, with dates that tie or differ by a
  microsecond, and 765 kills. Every permission, reason and `next` matched a model written for this review.
- A requested time that lifts a rest and then ends, in real time, with a resent permission, and with
  `may_call_back_during_rest` turned off and on across restarts.
- Odd dates, 30,000 damaged requests, deep and long JSON, unsigned datagrams, and policies with wrong or
  missing fields. None caused a panic.
- 40 agents making one promised call at once, for each of 100 customers. Exactly one was allowed.
- Kills and stops during 109,000 confirmed withdrawals. None was lost.
- A data folder with 400,000 customers, one from the first finished build (20b1355), one reached by a
  link, one replaced while in use, and one that couldn't grow. Also a second server on the same folder,
  and files that were cut short, changed or removed. Only gap 7 below lost anything that was confirmed.
- Ten dates in each of 598 zones, against IANA 2025b. 15 names differed, all in Canada, Cuba, Moldova,
  Morocco or Western Sahara. That looks like the newer rules in 2026f, but there was no copy to check.

Moving the server's own clock and cutting its power weren't tried.

### Gaps for the owner to decide
Each was seen, and could hurt a customer. Earlier tickets accepted gaps 1 and 8, and part of 2.
1. **A resent grant undoes a later withdrawal.** examples/console.py sends a grant from a clock that's
   five seconds fast. Two seconds later, another agent's withdrawal gets a plain `recorded`, so that agent
   may promise no more calls. The console resends the grant by itself, and a dial is then `allowed`. A
   resent cancellation undoes a requested time in the same way, and a confirmation a wrong number.
2. **A console's clock can open a rest, or keep it shut, and no agent is told.**
   - A `callback` has `from` an hour ago and `at` four minutes ahead. A dial is then reported `reached`.
     If the limits have room, the next dial is `allowed` at once.
   - During a rest, a customer asks for a call now, and a minute later cancels it, or moves it by two days,
     on a console that's three minutes slow. That gets a plain `recorded`, and a dial is still `allowed`.
   - A `callback` that's dated a minute before its own call is `recorded`, and the promised call is blocked.
3. **A promise can be `recorded` that the policy can't keep.** With one attempt in 120 minutes and a day's
   rest, as in the example, a customer who's reached asks for a call in 60 to 90 minutes. `next` is in 24 hours.
4. **One promise lifts the rest for every purpose that has the setting,** on every number, and for as many
   calls as the limits allow. With no `until`, that lasts until a call reaches the customer again.
5. **A mistaken outcome stands.** After `not_dialed` for a call that was made, `reached` gets
   `outcome_conflict`, and a dial over the limit is `allowed`. So is a dial to a wrong number that was
   first reported `no_answer`. The agent has to know README.md's way round it.
6. **A withdrawal that's dated three days ahead is cut to five minutes ahead.** A grant dated just after
   that lifts it. That's wrong if the server's clock is the one at fault, and the grant came first.
7. **After a crash, a log that's been cut short is taken as whole.** 200 withdrawals were `recorded`, the
   server was killed, and half of data/state.1's records were cut off, as a bad copy might do. It started,
   even with `DATA_THERE=1`, and 112 of those customers were `clear`. It logged only that it had removed
   118 bytes. After a clean stop, it refuses such a file. This is the store library's way of starting, but
   README.md says to back up without saying how.
8. **One client can delay another's withdrawal.** With the most zones and hours, 30 dials a second held
   it up by as much as 5.5 seconds. Each was recorded in the end.
