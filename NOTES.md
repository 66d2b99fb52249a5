# Notes

## Rules that must always hold
1. No suite has two occupants on any day, whoever exercises an option.
2. A reservation becomes firm only after every conflicting right has expired, been waived or become
   void.
3. A senior right is offered before a junior one, and a junior can't take its space by giving notice
   first.
4. A tenant gets all of their time to answer, and can't claim space outside their dates.
5. A report is true. What it calls promisable has no occupant, right or earlier reservation in its
   way. Its dates are what really happens if nobody acts, so it gives none for an option whose
   tenant is going to occupy its space.
6. Only a property's own people can see it, and only its managers can record or give up a right.
7. An agent reads and changes only their own requests, and is never sent another tenant's name, or
   anyone else's account id.
8. Options that have ended, however many, never keep a manager from recording another, or a `live`
   or `noticed` one from being honored.
9. No option outlasts its lease or the loss of the term before it, except while a notice given in
   time is pending. It becomes void only in the three ways below, and never if it has no lease.
10. An option's terms never change, except that extending its own lease moves a renewal's first day
    later.
11. An extension changes nothing of its occupancy but the last day, and never makes that earlier. It
    takes no day that a `live` or `noticed` option covers, apart from its own lease's renewals that
    move, and first offers that the manager names as declined. If it's refused, it changes nothing.
12. An end or a removal with `?keep_options=true` either leaves its lease's options standing, or is
    refused and changes nothing.

## Other rules
These are the ones that neither SPEC.md nor README.md gives.

**Options**
- A tenant is only a name, so an option also stands in the way of its own tenant's request.
- A new option's `granted_on` can't be after today at the property, nor its `notice_until` after its
  `last_day`.
- A manager may record an occupancy on space that an option covers, or the reverse, since they
  record facts. It opens no offers, and the option can't take space that's occupied.
- An option ties up its space from when it's recorded until `notice_until`, even before
  `notice_from`, unless it ends sooner. If it expires while it waits for its turn, it gets no offer.
- A renewal or an expansion is refused if any of its space is occupied. Its tenant is asked in their
  turn, and declining that offer waives the option for good.
- Notice can't be backdated. It counts on the day that a manager records it, because the space may
  have been promised to somebody else since.
- Notice that's given in time keeps its place after `notice_until`, while it waits for senior
  options. If it's lost or withdrawn, the option isn't used up. It has to be withdrawn before a
  waiver.
- A first offer's deadline is `response_days` after it opens, or after `notice_from` if that's
  later, and never after `notice_until`. It can be declined before `notice_from`, but not accepted.
- A tenant who accepts a first offer keeps the option.

**Leases**
- A lease is an occupancy, plus each one made by exercising one of that lease's renewals. It goes by
  its first occupancy's id, even once that's removed. A new option names it by any occupancy that it
  still has.
- A lease has run out once the last days of all its occupancies have passed, as those now stand,
  unless a notice to renew it is pending.
- A renewal follows on if it begins the day after the last day of one of its lease's occupancies, or
  of one of that lease's renewals that's `live` or `noticed`. Suites needn't match.
- An option that names a lease, even an expired option, is refused with `unknown_lease`,
  `wrong_tenant`, `lease_ended` or `gap`, in that order, after the checks on its fields.
- An option becomes `void`, for good:
  1. if it's `live` and its lease has run out,
  2. if it's a `live` renewal that no longer follows on, or
  3. if it's `live` or `noticed`, and one of its lease's occupancies is removed or has its last day
     moved earlier, with `?void_options=true`.
- Voiding one lease's options may go on to cost another lease its own, and `has_options` doesn't
  list those.
- An option that expires at the moment when it would become void is `expired`. An offer that lapses
  at the moment when its option becomes void is `lapsed`. An outage doesn't change which came first,
  except that a notice is pending until the service is back.
- A renewal that follows on only from another renewal can be waived or declined, but using it gets
  `needs_earlier_term`. That comes after the checks on its status and dates, and before `occupied`.

**Extensions**
- An occupancy can be extended even after its last day has passed, and no quota refuses that.
- The renewals that move with it are the `live` and `noticed` ones of its lease that began the day
  after its old last day. None moves if another occupancy of that lease ends on that day too.
- A first offer that declined only the occupancy's old days is still in the way of the added ones.
- A pending request doesn't stop an extension. If it wanted the added days, it waits or is lost.

**Reservations**
- A request can't begin before today. One for occupied space gets 409 `occupied`, with a report.
- Requests are served in the order that they came, after tenants' notices. One that's behind an
  overlapping reservation opens no offers.
- Rights on different suites of one reservation wait for each other's offers. To clear suites apart,
  request them apart.
- A request that's narrowed keeps its waivers, or nothing could be promised early.
- If part of a request's space is taken, it opens no offers but keeps its place, until it's narrowed
  or withdrawn or the space is freed. It's `lost` once all of it is taken, and a notice once any is.
- A pending reservation can still become firm after its first day. It's `expired` after its last.
- An open offer is withdrawn if its reservation ends or has to wait, if a more senior option is
  recorded, if its option becomes void, or if narrowing or an extension shrinks the offered space.
  If it's still needed, it's made again with a fresh deadline.
- A deadline ends at midnight at the property. After an outage, the next offer counts from the day
  that it really opens.
- A firm reservation makes an occupancy with the same id. Ending that early or extending it moves
  the reservation's last day too, and removing it withdraws the reservation. An option that was
  exercised stays used.

**People and suites**
- A report shows an agent the id and the space of whatever is in the way, even if that's another
  agent's request.
- A tenant's notice is for managers alone. A manager who is made an agent loses those they recorded.
- Once someone's role is set or they're removed, repeats of their old writes get 409 `already_done`.
- Someone who is removed leaves their reservations in place, for a manager to handle.
- Suite names are compared exactly. Suites, options and properties are never deleted.
