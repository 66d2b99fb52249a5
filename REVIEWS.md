# Reviews

## 2027-01-09, at e19715e
One bug, in what a refused extension tells the manager to do. No wrong status, date or access was
found, and no panic or lost data.

### What was tried
All of it was on the built server, with its clock moved where a case needed that.
- 380 random histories of 70 steps, against a separate day-by-day model of NOTES.md. Every refusal,
  status, occupancy, open offer and deadline matched, and so did 11,000 reservations' `clear_on`.
- An agent, a stranger and a caller with no token on a property's routes. Repeated keys, 60 races of
  five callers, a kill and a restart, an outage, midnight in Chicago, and a clock set forward.
- Dates from the year 0 to 9999, odd suite names in bodies, queries and pages, and misspelled fields.
- The shapes in slow/, whose slowest write took 0.22 s, and a new one: 100 pending requests that each
  overlap 4,900 occupancies. That took 0.16 s to write and 0.24 s to report on. README.md's limit of
  near a million closed offers wasn't tried.

### Bug: doing what `has_renewal` says can cost the tenant their renewal
**Input.** On 2027-03-01, Acme occupies 400 from 2023-01-01 to 2027-12-31. That lease has a renewal
of 400 from 2028-01-01 to 2032-12-31, with notice until 2027-06-30.
1. Request 400 for Newco from 2028-07-01 to 2030-12-31. It's `pending`, behind the renewal.
2. Extend Acme's occupancy to 2028-03-31. That gets 409 `has_renewal`, "the renewal that comes next
   would be void, so waive it first".
3. Do as that and NOTES.md say: waive the renewal, extend, and record it again from 2028-04-01.
4. Exercise the new renewal.

**The right answer.** NOTES.md says that the manager "can waive the renewal, extend, and record it
and its later terms again with their new dates". Acme gave up nothing, so Newco should still be
waiting, and Acme should be able to renew. If those steps aren't safe, the refusal shouldn't send
the manager down them with no warning.

**What it did.** The waiver made Newco `firm` at once, and its reply didn't say so. The extension got
200, and the new renewal got 201 and is `live`, but step 4 got 409 `occupied`. So 400 is now promised
to both. Each call kept its own rule, and the fault is in the advice. It goes wrong in two more ways:
- If Newco's request begins on 2028-01-01, the extension gets `occupied` after the waiver. Acme has
  neither the renewal nor the extra months.
- If Acme's notice is waiting for a senior option, and `notice_until` has passed, the waiver gets
  `notice_pending`. Withdrawing the notice leaves the renewal `expired`, and its copy too.

### For the owner to decide
README.md or NOTES.md allows each of these. Each was tried, and could hurt someone. Worst first:
1. **An extension can end another tenant's option for good, with no warning.** Bolt gives notice to
   expand into 400 from 2028-01-01, on its last day for notice, and waits for a senior first offer.
   The next day, Acme's occupancy is extended by one day, to 2028-01-01. That gets 200, Bolt's notice
   is `lost`, and its option is `expired`. Moving Acme's last day back restores neither. Should this
   need consent, as `/end` does?
2. **An extension can block a live option, which still shows as `live`.** Acme's own renewal, if it
   was recorded with no `lease`, gets `occupied` once Acme is extended into it. And a junior who
   accepted a first offer of 410 for 2028 can be extended to 2032, over a senior's expansion from
   2029 that was never offered anything.
3. **A mistyped last day can't always be put right.** After an extension to 2082 in place of 2028,
   `/end` needs `?void_options=true`. That voids the lease's options, and a request that was waiting
   for them is `firm` before they can be recorded again. The other way round, a reservation that was
   ended too early gets `option_in_way` for its own old days, from a first offer that declined them.
4. **An outage or a wrong clock can use up a tenant's right.** If the service is down on the last day
   for notice, that notice can't be recorded later, and the waiting request is `firm`. One start with
   the clock 16 months ahead left a request `firm` over an option that's `live` again.
5. **A request that can't be met holds up its free suites.** One for 410 and 420 until 2032 loses 420
   to an expansion. A later request for 410 alone stays `pending` with no `clear_on`, until someone
   narrows or withdraws the first, which only its agent or a manager can do.
6. **An extension goes ahead of an earlier request.** 410 was `promisable` for 2029 to a pending
   request. A later reservation for 2028 was extended through 2029, and took it.
7. **One agent can take all 100 pending requests,** and then anyone else's that has to wait gets
   `over_quota`.

## 2027-01-09, a second review, at 3855866
No new bug was found. The code hasn't changed since the review above, so its bug is still open.

### What was tried
All of it was on the built server, with its clock moved where a case needed that.
- The rest of a report. In 550 random histories, 4,800 dates matched what then happened with only the
  midnight job acting: each suite's `clear_on`, `clear_alone_on` after really narrowing, and an
  inquiry's dates after really requesting. Narrowing to a `promisable` run was firm all 120 times.
- Upgrades. 300 of those histories began on the releases e663d61 and 53d6b94, and every list was the
  same afterwards. The older release refuses to start on data that has a lease's option.
- 14 midnights in 10 time zones, with daylight saving at midnight, and in 2040 and 2100. One was an
  hour off, in Havana, but only because the program's zone data is newer than what I compared it with.
- Each data file cut short, changed and removed, a linked folder, a second server on the same data,
  and a disk that refuses writes. See 6 below.
- Sign-ups and logins that repeat a key, ended sessions, an agent's pages among 3,000 reservations,
  odd cursors, spellings of `void_options`, and the largest `response_days`.
- Size. One lease with 100 notices that clear on different days took 0.11 s to write. So did 10,000
  occupancies of 100 suites, which exercising options can make in spite of the quotas. The closed
  offers that the last review left out are in 5 below.

### For the owner to decide
Nothing in SPEC.md, README.md or NOTES.md rules these out. Each was tried, and could hurt someone.
Worst first:
1. **`option_in_way` sends the manager back to the ticket's own problem.** Acme has renewed 400 for
   2028, its lease has an expansion with notice until 2029-06-30, and Bolt has a first offer on 400.
   Extending the renewed term through 2029 is refused: the added days "need their own request". That
   request is `firm` once Bolt declines, but isn't part of the lease. On 2029-01-01 the expansion is
   `void`, with no warning, though Acme stays all year. So one first offer on a suite keeps any tenant
   there who has renewed from being extended. This bears on the second open question in NOTES.md.
2. **An agent can get past a first offer by asking for too much.** Bolt is offered three suites for 30
   years, all or none, and declines. Another option keeps the request pending. The agent narrows it to
   one suite for three years, which is `firm` at once, and Bolt was never offered that. Or the agent
   adds a suite that has a senior expansion, and Bolt's option expires in the queue with no offer.
3. **An option that can't be used still holds up a timely renewal.** Bolt's senior expansion is for 400
   and 410, and gets `occupied`, since 410 is let until 2040. Acme's notice to renew 400 from
   2028-01-01 still waits until 2029-07-01, which is 18 months after its old term ends.
4. **Past occupancies use up the quota, and clearing them can void options.** With 5,000 that all ended
   years ago, a request gets `over_quota`. Removing a lease's first term, a year after it ended, needs
   `?void_options=true` and voids the renewed tenant's next term. Recording that again with the `lease`
   that it showed gets `unknown_lease`, though the later occupancy's id works.
5. **Closed offers stop a write at 418,000, and README.md expects near a million.** With 100 requests
   and 100 notices pending, each offered to 2,090 options in turn, recording a more senior option gets
   413 `over_memory`. Writes took about 0.2 s until then. Reads, smaller writes, the midnight job and
   other properties went on working. No real property is likely to get there.
6. **A journal that's cut short after a kill is taken as it is.** With half of it gone, the server
   started with 142 of 300 firm reservations, and only its log had a line on it. After a clean stop, the
   same damage keeps it from starting. That's the store's way. README.md says nothing of backups.
7. **`granted_on` may be in the future.** An option with 2201 in place of 2021 gets 201 and ranks last,
   so a junior's notice for its space is `firm` at once.
