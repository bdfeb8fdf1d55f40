# Notes

## Open questions
None.

## Rules that must always hold
"I" am the customer. A rule about permission covers every reply, first or repeated.

1. Once I withdraw my consent, I'm not called until I give it again. My withdrawal is never refused for
   being dated ahead. When a new one is answered without `still_granted`, every purpose that it covers is
   blocked.
2. I'm called only at an hour that's acceptable everywhere I might be, and never when one of those zones
   has a name that would now be refused.
3. No call is permitted when my other attempts already fill a limit, whichever of my numbers is dialed, and
   however many agents try at once. An attempt is given back only by `not_dialed` for that very dial, and
   that dial is never permitted again.
4. If I asked to be called at a certain time, I'm not called before it. That time gives way only to a
   report that's dated no earlier.
5. A requested time or an attempt protects me from the moment that it's confirmed, even if its console is
   up to five minutes fast.
6. Once a number is reported wrong, no call to it is permitted for me until it has a confirmation dated
   after that call.
7. After I've been reached, no call is permitted before its purpose's rest is over, unless that purpose has
   `may_call_back_during_rest`, and it's a time that I asked for in or after the latest call that reached me.
8. A request that's sent twice counts once, and what the server has confirmed survives a crash.
9. The next moment that an agent is told is the first one at which the call would be allowed.
10. Nobody but a client's own consoles can read or change its customers' records. The network is private,
    and is trusted not to replay requests.
11. The server never answers a request while a saved grant or withdrawal names a client or a purpose that
    its policies lack.

## Other rules that a user would notice
- Consent covers all of a customer's numbers. A grant lifts a withdrawal of all purposes only for the
  purpose that it names.
- When a withdrawal's date is cut, it becomes five minutes ahead of the server's clock, or the date of the
  customer's newest grant if that's later.
- A withdrawal of all purposes gets `still_granted` even if the newer grant is for a retired purpose.
- A grant, a cancellation or a confirmation isn't from the future if its `at` is less than a millisecond
  ahead of the server's clock.
- If two reports of zones, or two of requested times and cancellations, have the same `at`, the one that
  arrived last stands.
- A customer whose saved zone is no longer in the database is blocked with `zone_unknown`.
- A `zones` that lists a refused name is `malformed` even if it's a copy of one that an earlier build
  recorded.
- An attempt stops counting when it's exactly as old as a limit's span. One that's ahead of the server's
  clock, as after that clock is set back, counts already.
- Two clients may each call the same person up to their own limits.
- A customer has one requested time, which applies to every purpose and isn't cleared by a call. Even once
  it's fulfilled, it blocks calls before its `from`.
- A reached call that's dated ahead of the server's clock blocks calls already. The policy in force gives
  the length of a rest, and says whether a requested time lifts it, even for older calls and times.
- When a copy of an allowed dial is blocked, its attempt stays counted. So its reasons may include
  `attempt_limit` for that alone, and the old id may be allowed again before its `next`.
- A dial can take an outcome if its first answer was `allowed`, even if a copy was blocked or expired.
- If a missing client stops the server, the purposes that its grants and withdrawals name are listed as
  missing too. No other kind of record keeps a name in the policy.
