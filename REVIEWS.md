# Reviews

## 2027-01-09, at e19715e
One bug, in what a refused extension tells the manager to do. No wrong status, date or access was
found, and no panic or lost data.

### What was tried
All of it was on the built server, with its clock moved where a case needed that.
- 380 random histories of 70 steps, against a separate day-by-day model of NOTES.md. Every refusal,
  status, occupancy, open offer and deadline matched, and so did 11,000 reservations' `clear_on`.
- An agent, a stranger and a caller with no token on a property's routes. Repeated keys, 60 races of
  five callers, a kill and a restart, an outage, midnight in Chicago, and a clock set forward.
- Dates from the year 0 to 9999, odd suite names in bodies, queries and pages, and misspelled fields.
- The shapes in slow/, whose slowest write took 0.22 s, and a new one: 100 pending requests that each
  overlap 4,900 occupancies. That took 0.16 s to write and 0.24 s to report on. README.md's limit of
  near a million closed offers wasn't tried.

### Bug: doing what `has_renewal` says can cost the tenant their renewal
**Input.** On 2027-03-01, Acme occupies 400 from 2023-01-01 to 2027-12-31. That lease has a renewal
of 400 from 2028-01-01 to 2032-12-31, with notice until 2027-06-30.
1. Request 400 for Newco from 2028-07-01 to 2030-12-31. It's `pending`, behind the renewal.
2. Extend Acme's occupancy to 2028-03-31. That gets 409 `has_renewal`, "the renewal that comes next
   would be void, so waive it first".
3. Do as that and NOTES.md say: waive the renewal, extend, and record it again from 2028-04-01.
4. Exercise the new renewal.

**The right answer.** NOTES.md says that the manager "can waive the renewal, extend, and record it
and its later terms again with their new dates". Acme gave up nothing, so Newco should still be
waiting, and Acme should be able to renew. If those steps aren't safe, the refusal shouldn't send
the manager down them with no warning.

**What it did.** The waiver made Newco `firm` at once, and its reply didn't say so. The extension got
200, and the new renewal got 201 and is `live`, but step 4 got 409 `occupied`. So 400 is now promised
to both. Each call kept its own rule, and the fault is in the advice. It goes wrong in two more ways:
- If Newco's request begins on 2028-01-01, the extension gets `occupied` after the waiver. Acme has
  neither the renewal nor the extra months.
- If Acme's notice is waiting for a senior option, and `notice_until` has passed, the waiver gets
  `notice_pending`. Withdrawing the notice leaves the renewal `expired`, and its copy too.

### For the owner to decide
README.md or NOTES.md allows each of these. Each was tried, and could hurt someone. Worst first:
1. **An extension can end another tenant's option for good, with no warning.** Bolt gives notice to
   expand into 400 from 2028-01-01, on its last day for notice, and waits for a senior first offer.
   The next day, Acme's occupancy is extended by one day, to 2028-01-01. That gets 200, Bolt's notice
   is `lost`, and its option is `expired`. Moving Acme's last day back restores neither. Should this
   need consent, as `/end` does?
2. **An extension can block a live option, which still shows as `live`.** Acme's own renewal, if it
   was recorded with no `lease`, gets `occupied` once Acme is extended into it. And a junior who
   accepted a first offer of 410 for 2028 can be extended to 2032, over a senior's expansion from
   2029 that was never offered anything.
3. **A mistyped last day can't always be put right.** After an extension to 2082 in place of 2028,
   `/end` needs `?void_options=true`. That voids the lease's options, and a request that was waiting
   for them is `firm` before they can be recorded again. The other way round, a reservation that was
   ended too early gets `option_in_way` for its own old days, from a first offer that declined them.
4. **An outage or a wrong clock can use up a tenant's right.** If the service is down on the last day
   for notice, that notice can't be recorded later, and the waiting request is `firm`. One start with
   the clock 16 months ahead left a request `firm` over an option that's `live` again.
5. **A request that can't be met holds up its free suites.** One for 410 and 420 until 2032 loses 420
   to an expansion. A later request for 410 alone stays `pending` with no `clear_on`, until someone
   narrows or withdraws the first, which only its agent or a manager can do.
6. **An extension goes ahead of an earlier request.** 410 was `promisable` for 2029 to a pending
   request. A later reservation for 2028 was extended through 2029, and took it.
7. **One agent can take all 100 pending requests,** and then anyone else's that has to wait gets
   `over_quota`.
