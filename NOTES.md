# Notes

## Open questions
None.

## Rules that must always hold
1. Once I withdraw my consent, I'm not called until I give it again.
2. I'm called only at an hour that's acceptable everywhere I might be.
3. I'm never called more often than the policy allows, whichever of my numbers is dialed, and however
   many agents try at once.
4. If I asked to be called at a certain time, I'm not called before it.
5. A request that's sent twice counts once, and what the server has confirmed survives a crash.
6. The next moment that an agent is told is the first one at which the call would be allowed.
7. Nobody but a client's own consoles can read or change its customers' records. The network is
   private, and is trusted not to replay requests.
8. A requested time or an attempt from a console that's up to five minutes fast protects me from the
   moment that it's confirmed. A requested time gives way only to a report that's dated no earlier.
9. No reply, first or repeated, permits a call when my other attempts already fill a limit.
10. When my new withdrawal is answered without `still_granted`, every purpose that it covers is blocked.
11. Once a number is reported wrong, no reply permits calling it for that customer until it has a
    confirmation dated after that call.
12. After I've been reached, no reply permits a call before its purpose's rest is over, unless that
    purpose has `may_call_back_during_rest`, and it's a time that I asked for in or after the latest call
    that reached me.
13. An attempt is given back only by `not_dialed` for that very dial, and that dial is never permitted
    again.
14. The server never answers a request while a saved grant or withdrawal names a client or a purpose that
    its policies lack.
15. A withdrawal is never refused for being dated ahead.
16. No reply permits a call when a candidate zone's name would now be refused.

## Other rules that a user would notice
- A permission to dial counts as an attempt at the moment that it's given, and until it's reported
  `not_dialed`. Otherwise two agents could both be given the last attempt.
- The newer consent is the one that the customer gave later, and not the one whose datagram arrived
  later. If a grant and a withdrawal have the same time, the withdrawal wins.
- A requested time doesn't override the policy. A customer who asks for 23:00 isn't called then if
  the client's hours end at 20:00. Once that time has passed, the policy says whether calls resume.
- Consent, zones, attempts, requested times, outcomes and confirmations all belong to one client, so
  two clients may each call the same person up to their own limits.
- A client's policy is in a file that the operator gives the server at startup.
- If a missing client stops the server, the purposes that its grants and withdrawals name are listed as
  missing too. No other kind of record keeps a name in the policy.
- A withdrawal blocks calls as soon as it's recorded, even if it's dated in the future. It isn't
  refused for that. If it's up to two days ahead of the server's clock, it keeps its date, so consent
  can't be renewed before then. A later date is cut to five minutes ahead, or to that of the
  customer's newest grant if that's later.
- A withdrawal that's dated before the newest grant doesn't block calls for that grant's purpose. A
  withdrawal of all purposes gets `still_granted` even if that purpose has since been retired.
- Consent is for a customer and a purpose, on all their numbers. A grant lifts a withdrawal of all
  purposes only for the purpose that it names.
- Attempts for every purpose count toward the limits of the call that's being asked about.
- An attempt stops counting when it's exactly as old as a limit's span. One that's ahead of the
  server's clock counts already.
- A call with no candidate zone is blocked. So is one whose saved zone is no longer in the database.
- A `zones` that lists a refused name is `malformed` even if it's a copy of one that an earlier build
  recorded.
- A customer has one requested time, which applies to every purpose and isn't cleared by a call. It's
  fulfilled by a reached call that's no earlier than its `from`, and later than its `at`. It then never
  gives `after_requested_time`, but still blocks calls before its `from`.
- A call has one outcome, which goes by the time of the call and not that of the report.
- A rest runs from the latest reached call, on any number and for any purpose. One that's ahead of the
  server's clock blocks calls already. The policy in force gives its length, even for an older call.
  It also says whether a requested time lifts the rest, even for a time that was recorded earlier.
- Of several reports of zones, or of requested times and cancellations, the one with the latest `at`
  stands. If they tie, the one that arrived last does.
- A retransmitted dial that was blocked gets the same reply, and one that has an outcome gets
  `expired`. Any other is checked again, counting every attempt but its own. If that blocks it, its
  reasons and `next` are a new dial's. Its attempt stays counted, so those may include `attempt_limit`
  for that alone, and the old id may be allowed again before that `next`.
- A dial can take an outcome if its first answer was `allowed`, even if a copy was blocked or expired.
- A grant, a cancellation or a confirmation isn't from the future if its `at` is less than a
  millisecond ahead of the server's clock.
- A `check`, and a request that's refused with an error, doesn't use up its id.
