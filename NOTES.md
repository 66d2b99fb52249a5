# Notes

## Rules that must always hold
1. No suite has two occupants on any day, whoever exercises an option.
2. A reservation becomes firm only after every conflicting right has expired, been waived or become
   void.
3. A senior right is offered before a junior one, and a junior can't take its space by giving notice
   first.
4. A tenant gets all of their time to answer, and can't claim space outside their dates.
5. Space that's reported as promisable has no occupant, right or earlier reservation in its way.
6. Only a property's own people can see it, and only its managers can record or give up a right.
7. An agent reads and changes only their own requests, and is never sent another tenant's name, or
   anyone else's account id.
8. Options that have ended never keep a manager from recording another.
9. An option that's `live` or `noticed` is honored, however many have ended.
10. A report never gives a date for an option whose tenant is going to occupy its space.
11. No option outlasts its lease or the loss of the term before it, except while a notice given in
    time is pending.
12. An option becomes void only in the three ways below, and never if it has no lease.
13. A report's dates are what really happens if nobody acts.
14. Extending changes nothing of an occupancy but its last day, and never makes that earlier.
15. An extension that's refused changes nothing.
16. An option's terms never change, except that extending its own lease moves a renewal's first day
    later.
17. An extension takes no day that a `live` or `noticed` option covers, apart from its own lease's
    renewals that move, and first offers that the manager names as declined.
18. An end or a removal with `?keep_options=true` either leaves its lease's options standing, or is
    refused and changes nothing.

## Other rules
**Options**
- The service contacts no tenant. Managers deliver the open offers and record the answers.
- A tenant is only a name, so an option also stands in the way of its own tenant's request.
- The earlier `granted_on` date is senior, and on a tie, the option that was recorded first.
- A new option's `granted_on` can't be after today at the property. One that's already stored with
  such a date keeps it, and its rank.
- A manager may record an occupancy on space that an option covers, or the reverse, since they
  record facts. It opens no offers, and the option can't take space that's occupied.
- An option ties up its space from when it's recorded until `notice_until`, even before
  `notice_from`, unless it ends sooner. `notice_until` can't be after its `last_day`.
- A renewal or an expansion is for all of its space or none. It's refused if any of that is occupied,
  and declining its offer waives it for good.
- An offer can't hurry a tenant who may renew or expand. They are asked in their turn and may waive
  early, but their deadline stays the last day for notice in their contract.
- Notice can't be backdated. It counts on the day that a manager records it, because the space may
  have been promised to somebody else since.
- Notice that's given in time keeps its place after `notice_until`, while it waits for senior options.
  If it's lost or withdrawn, the option isn't used up. It has to be withdrawn before a waiver.
- A first offer's deadline is `response_days` after it opens, or after `notice_from` if that's later,
  and never after `notice_until`. It can be declined before `notice_from`, but not accepted.
- Declining a first offer, or letting it lapse, waives the option for that reservation alone.
  Accepting takes the suites and days that the option and the reservation share, and keeps the option.
- An option can expire while it waits for its turn, and then gets no offer.

**Leases**
- A lease is an occupancy, plus each one made by exercising one of that lease's renewals. What an
  expansion or a first offer takes isn't part of it. It goes by its first occupancy's id, even once
  that's removed.
- A lease has run out once the last days of all its occupancies have passed, unless a notice to renew
  it is pending.
- A renewal follows on if it begins the day after the last day of one of its lease's occupancies, or
  of one of that lease's renewals that's `live` or `noticed`. Suites needn't match.
- An option that names a lease is refused with `unknown_lease`, `wrong_tenant`, `lease_ended` or
  `gap`, in that order, after the checks on its fields. That goes for one that has expired too.
- An option becomes `void`, for good, and then counts as ended:
  1. if it's `live` and its lease has run out,
  2. if it's a `live` renewal that no longer follows on, or
  3. if it's `live` or `noticed`, and one of its lease's occupancies is removed or has its last day
     moved earlier. Its pending notice is withdrawn. This needs `?void_options=true`.
- `has_options` lists all the `live` and `noticed` options of the occupancy's own lease, even if
  just one of them couldn't be kept. It lists no others, even if voiding those would go on to cost
  another lease its options.
- Options that are kept become void later if the lease runs out by its new date.
- One that expires at the moment when it would become void is `expired`. Its open offers are
  withdrawn when it becomes void, unless they lapse at that moment.
- An outage doesn't change which of those came first, except that a notice is pending until the
  service is back.
- A renewal that follows on only from another renewal can be waived or declined, but using it gets
  `needs_earlier_term`. That comes after the checks on its status and dates, and before `occupied`.

**Extensions**
- An extended occupancy stays in its lease, which then runs out by the new date. That holds even if
  the old last day has passed, but options that are already void stay so.
- A `live` or `noticed` renewal of its lease moves with it, if it began the day after the old last
  day and no other occupancy of that lease ends on that day too. The renewal and its pending notice
  then begin the day after the new last day, and keep everything else. An open offer that shrinks
  because of that is withdrawn, and made again if it's still needed.
- Giving the last day that it already has changes nothing, and an earlier one gets `not_later`. A
  later one is refused for the first of these that applies:
  1. `occupied`, if any of the added days is, even by the same tenant.
  2. `has_renewal`, if a renewal that moves would have no days left.
  3. `option_in_way`, if a `live` or `noticed` option that doesn't move covers any of the added days
     in one of its suites. That goes for an option of any rank, and for the tenant's own. A first
     offer that's in `declined` doesn't count, but one that only declined the old days does.
- Otherwise it takes the added days without offering them to anyone, and a pending request that
  wanted them waits or is lost. No quota refuses it.

**Reservations**
- A request can't begin before today. One for occupied space gets 409 `occupied`, with a report.
- Requests are served in the order that they came, after tenants' notices. One that's behind an
  overlapping reservation opens no offers.
- A reservation has one open offer at a time, strictly by seniority, so rights on different suites
  wait for each other. To clear suites apart, request them apart.
- A request that's narrowed keeps its waivers, or nothing could be promised early.
- If part of a request's space is taken, it opens no offers but keeps its place, until it's narrowed
  or withdrawn or the space is freed. It's `lost` once all of it is taken, and a notice once any is.
- A pending reservation can still become firm after its first day. It's `expired` after its last.
- An open offer is withdrawn if its reservation ends or has to wait, if a more senior option is
  recorded, if its option becomes void, or if the offered space shrinks. If it's made again, it has
  a fresh deadline.
- A deadline ends at midnight at the property. After an outage, the next offer counts from the day
  that it really opens.
- The machine's clock is trusted. README.md says what a wrong one does.
- A firm reservation makes an occupancy with the same id. Ending that early or extending it moves
  the reservation's last day too, and removing it withdraws the reservation. An option that was
  exercised stays used.

**People and limits**
- Anyone may sign up, and is trusted with the server's memory and disk.
- A report shows an agent the id and the space of whatever is in the way, even if that's another
  agent's request.
- A tenant's notice is for managers alone. A manager who is made an agent loses those they recorded.
- Once someone's role is set or they're removed, repeats of their old writes get 409 `already_done`.
- Someone who is removed leaves their reservations in place, for a manager to handle.
- Suite names are compared exactly. Suites, options and properties are never deleted.
- Past a quota in src/quotas.stet, a write gets 409 `over_quota`. A space has at most 100 suites.
- A property's agents share its quotas, since a manager chose them and can undo what they do. One
  agent can take all 100 pending requests, or fill the occupancies.
- A property may have 2,000 options that are `live` or `noticed`. One that has been waived or
  exercised, has expired or is void counts toward no quota, and any number of those are kept and
  listed. So no quota refuses one that has already expired.
- Live options can always have 10,000 mentions of suites, whatever else the property holds.
