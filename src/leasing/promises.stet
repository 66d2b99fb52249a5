// What a Book's claims mean. These are written apart from the code that they judge.
part of book

// No suite has two occupants on any day.
spec fn Book.has_single_occupants(self) -> Bool {
  every a, first in @occupancies {
    every b, second in @occupancies { a == b or not collide(first.space, second.space) }
  }
}

spec fn Book.is_vacant(self, space: Space) -> Bool {
  every _, occupancy in @occupancies { not collide(occupancy.space, space) }
}

// The right conflicts with the reservation, and has neither ended nor let it go by.
pub spec fn is_in_way(right_id: Text, right: Right, reservation: Reservation, today: Date) -> Bool {
  collide(right.space, reservation.space)
    and right.rank(right_id) < reservation.rank
    and right.standing is not :waived | :exercised | :void
    and today <= right.notice_until
    and not has_passed(right_id, reservation)
}

spec fn has_passed(right_id: Text, reservation: Reservation) -> Bool {
  reservation.closed_offers.get(right_id) is some(closed) and closed.outcome is :declined | :lapsed
}

spec fn Book.is_clear(self, reservation: Reservation) -> Bool {
  every right_id, right in @rights { not is_in_way(right_id, right, reservation, @today) }
}

spec fn Book.is_first_in_line(self, reservation: Reservation) -> Bool {
  every _, other in @reservations {
    not (other.status is :pending
      and other.rank < reservation.rank
      and collide(other.space, reservation.space))
  }
}

// `wanted` asks for this suite on these days, and no occupant, right or earlier reservation is in
// its way there.
pub spec fn Book.can_promise(self, wanted: Reservation, suite: Text, run: Days) -> Bool {
  wanted.space.suites.has(suite)
    and wanted.space.first_day <= run.first_day
    and run.last_day <= wanted.space.last_day
    and (every _, occupancy in @occupancies { not occupancy.space.touches(suite, run) })
    and (every right_id, right in @rights {
      not (is_in_way(right_id, right, wanted, @today) and right.space.touches(suite, run))
    })
    and every _, other in @reservations {
      not (other.status is :pending
        and other.rank < wanted.rank
        and other.space.touches(suite, run))
    }
}

spec fn Book.is_most_senior(self, offered: Text, reservation: Reservation) -> Bool {
  @rights.get(offered) is some(senior) and every right_id, right in @rights {
    if is_in_way(right_id, right, reservation, @today) {
      senior.rank(offered) <= right.rank(right_id)
    }
  }
}

// A reservation that has become firm since `before` has no right or earlier reservation in its way.
spec fn Book.confirmed_only_when_clear(self, before: Book) -> Bool {
  every id, reservation in @reservations {
    if reservation.status is :firm and before.reservations.get(id)?.status is not some(:firm) {
      @is_clear(reservation) and @is_first_in_line(reservation)
    }
  }
}

// An offer that has opened since `before` skips no senior right.
spec fn Book.offered_seniors_first(self, before: Book) -> Bool {
  every id, reservation in @reservations {
    if reservation.offer is some(offer)
        and before.reservations.get(id)?.offer?.right != offer.right {
      @is_most_senior(offer.right, reservation)
    }
  }
}

// Each open offer, however old, is to the most senior right in its reservation's way, and no
// reservation is ahead of that one.
spec fn Book.offers_in_turn(self) -> Bool {
  every _, reservation in @reservations {
    if reservation.status is :pending { @is_in_turn(reservation) }
  }
}

spec fn Book.is_in_turn(self, reservation: Reservation) -> Bool {
  if reservation.offer is some(offer) {
    @is_most_senior(offer.right, reservation) and @is_first_in_line(reservation)
  } else {
    true
  }
}

// Each open offer is for a pending reservation, to a right that ranks before it, and of just the
// space that they share.
spec fn Book.offers_what_is_shared(self) -> Bool {
  every _, reservation in @reservations {
    if reservation.offer is some(offer) {
      reservation.status is :pending and @is_of_shared_space(offer, reservation)
    }
  }
}

spec fn Book.is_of_shared_space(self, offer: Offer, reservation: Reservation) -> Bool {
  @rights.get(offer.right) is some(right)
    and right.rank(offer.right) < reservation.rank
    and is_shared_part(offer.space, reservation.space, right.space)
}

// The passing of days spoils neither, so both hold of a Book that's loaded as it was saved.
pub proof fn offers_stay_fair(book: Book, later: Date) {
  require book.today <= later
  claim if book.offers_in_turn() { Book { ..book, today: later }.offers_in_turn() }
  claim if book.offers_what_is_shared() { Book { ..book, today: later }.offers_what_is_shared() }
}

// Today is within the right's dates for notice, and it hasn't been waived or used.
spec fn Book.is_in_time(self, right_id: Text) -> Bool {
  @rights.get(right_id) is some(right)
    and right.standing is :held
    and right.notice_from <= @today <= right.notice_until
}

// If the right renews a lease, it begins on the day after one of that lease's occupancies ends.
spec fn Book.is_next_term(self, right: Right) -> Bool {
  lease = right.lease else return true
  right.kind is not :renewal or any id, occupancy in @occupancies {
    is_part_of(lease, id, occupancy) and comes_next(occupancy.space, right.space)
  }
}

pub spec fn is_part_of(lease: Text, id: Text, occupancy: Occupancy) -> Bool {
  occupancy.renews == lease or (occupancy.renews is none and id == lease)
}

pub spec fn is_renewal_of(lease: Text, right: Right) -> Bool {
  right.kind is :renewal and right.lease == lease
}

// The lease hasn't run out.
pub spec fn Book.is_running(self, lease: Text) -> Bool {
  (any id, it in @occupancies { is_part_of(lease, id, it) and @today <= it.space.last_day })
    or any _, it in @rights { it.standing is :noticed and is_renewal_of(lease, it) }
}

spec fn comes_next(earlier: Space, later: Space) -> Bool {
  later.first_day.day_number() - earlier.last_day.day_number() == 1
}

// Each reservation that has become firm since `before` occupies its space, for its tenant.
spec fn Book.houses_the_firm(self, before: Book) -> Bool {
  every id, reservation in @reservations {
    if @became_firm(before, id) {
      @occupancies.get(id) is some(made)
        and made.tenant == reservation.tenant
        and identical(made.space, reservation.space)
    }
  }
}

spec fn Book.became_firm(self, before: Book, id: Text) -> Bool {
  @reservations.get(id)?.status is some(:firm)
    and before.reservations.get(id)?.status is not some(:firm)
}

// Apart from the one that's `named`, no occupancy has been changed or removed since `before`, and
// each new one is a newly firm reservation's.
spec fn Book.spares_occupancies(self, before: Book, named: Text?) -> Bool {
  every id: Text {
    named == id
      or identical(@occupancies.get(id), before.occupancies.get(id))
      or (not before.occupancies.has(id) and @became_firm(before, id))
  }
}

// `taken` is just the space that a right shares with the reservation that it was offered for. Every
// senior right to any of it has ended or let that reservation go by, and no earlier reservation
// wants any of it. A senior tenant's notice is such a reservation.
spec fn Book.may_take(self, right_id: Text, id: Text, taken: Occupancy) -> Bool {
  right = @rights.get(right_id) else return false
  reservation = @reservations.get(id) else return false
  taken.tenant == right.tenant
    and is_shared_part(taken.space, reservation.space, right.space)
    and right.rank(right_id) < reservation.rank
    and (every senior_id, senior in @rights {
      if senior.rank(senior_id) < right.rank(right_id) and collide(senior.space, taken.space) {
        senior.standing is :waived | :exercised | :void
          or senior.notice_until < @today
          or has_passed(senior_id, reservation)
      }
    })
    and every _, other in @reservations {
      if other.status is :pending and other.rank < reservation.rank {
        not collide(other.space, taken.space)
      }
    }
}

// The right has the reservation's open offer, it's within the dates for notice and the deadline,
// and the space that the tenant would get is vacant.
spec fn Book.can_accept(self, right_id: Text, id: Text) -> Bool {
  right = @rights.get(right_id) else return false
  offer = @reservations.get(id)?.offer else return false
  offer.right == right_id
    and @today <= offer.deadline
    and @is_in_time(right_id)
    and @is_next_term(right)
    and @is_vacant(if right.kind is :first_offer(_) { offer.space } else { right.space })
}

// Every right that was in `before` still has the same terms, and none has come back once it ended.
spec fn Book.keeps_terms(self, before: Book) -> Bool {
  every id, was in before.rights { @rights.get(id) is some(now) and has_same_terms(was, now) }
}

spec fn has_same_terms(was: Right, now: Right) -> Bool {
  identical(now, Right { ..was, standing: now.standing })
    and (was.standing is :held | :noticed or now.standing == was.standing)
}

// No right has been waived since `before`, apart from the one that's `named`.
spec fn Book.waives_only(self, before: Book, named: Text?) -> Bool {
  every id, right in @rights {
    if right.standing is :waived {
      named == id or before.rights.get(id)?.standing is some(:waived)
    }
  }
}

// A right is used up only when its own notice becomes firm.
spec fn Book.uses_rights_by_notice(self, before: Book) -> Bool {
  every right_id, right in @rights {
    if right.standing is :exercised
        and before.rights.get(right_id)?.standing is not some(:exercised) {
      any id, notice in @reservations { notice.exercises == right_id and @became_firm(before, id) }
    }
  }
}

// Since `before`, no offer has been declined apart from the one that's `named`, by its reservation
// and its right. One has lapsed only if it was open then, and its deadline has passed.
spec fn Book.passes_fairly(self, before: Book, named: (Text, Text)?) -> Bool {
  every id, now in @reservations {
    every right_id: Text {
      named == (id, right_id) or is_fair_pass(right_id, before.reservations.get(id), now, @today)
    }
  }
}

spec fn is_fair_pass(right_id: Text, earlier: Reservation?, now: Reservation, today: Date) -> Bool {
  if not has_passed(right_id, now) { return true }
  was = earlier else return false
  outcome = now.closed_offers.get(right_id)?.outcome
  was.closed_offers.get(right_id)?.outcome == outcome
    or (outcome is some(:lapsed)
      and was.offer is some(open)
      and open.right == right_id
      and open.deadline < today)
}

// Each open offer is just as it was in `before`, or opens today with all of its tenant's time.
spec fn Book.gives_full_time(self, before: Book) -> Bool {
  every id, reservation in @reservations {
    if reservation.offer is some(offer) {
      identical(before.reservations.get(id)?.offer, offer) or @opens_today(offer)
    }
  }
}

spec fn Book.opens_today(self, offer: Offer) -> Bool {
  right = @rights.get(offer.right) else return false
  last_day = right.notice_until.day_number()
  due = match right.kind {
    :first_offer(days) => min(max(@today, right.notice_from).day_number() + days, last_day)
    :renewal | :expansion => last_day
  }

  offer.opened_on == @today and @today <= offer.deadline and offer.deadline.day_number() == due
}

// Every reservation that was in `before` is still the same person's, in the same place in line.
// Apart from the one that's `named`, each has the same space, and hasn't ended without a cause.
spec fn Book.spares_reservations(self, before: Book, named: Text?) -> Bool {
  every id, was in before.reservations {
    @reservations.get(id) is some(now)
      and is_same_request(was, now)
      and (named == id
        or (identical(now.space, was.space)
          and (now.status == was.status or (was.status is :pending and @has_cause_to_end(now)))))
  }
}

spec fn is_same_request(was: Reservation, now: Reservation) -> Bool {
  now.tenant == was.tenant
    and now.requested_by == was.requested_by
    and now.exercises == was.exercises
    and now.rank == was.rank
}

spec fn Book.has_cause_to_end(self, reservation: Reservation) -> Bool {
  match reservation.status {
    :firm => true  // `confirmed_only_when_clear` covers this.
    :lost => not @is_vacant(reservation.space)
    :expired => reservation.space.last_day < @today
    :pending | :withdrawn => false
  }
}

// Reservation `id` is a notice on that right, with its tenant, its rank and all of its space.
spec fn Book.has_notice(self, id: Text, right_id: Text) -> Bool {
  @reservations.get(id) is some(notice)
    and @rights.get(right_id) is some(right)
    and notice.exercises == right_id
    and notice.tenant == right.tenant
    and notice.rank == right.rank(right_id)
    and identical(notice.space, right.space)
}

// The right's lease hasn't run out, and if it's a renewal, it follows on.
spec fn Book.is_backed(self, lease: Text, right: Right) -> Bool {
  @is_running(lease) and (right.kind is not :renewal or @is_followed_on(lease, right.space))
}

spec fn Book.is_followed_on(self, lease: Text, term: Space) -> Bool {
  (any id, it in @occupancies { is_part_of(lease, id, it) and comes_next(it.space, term) })
    or any _, it in @rights {
      is_renewal_of(lease, it) and comes_next(it.space, term) and is_in_force(it, @today)
    }
}

// It's live or noticed.
pub spec fn is_in_force(right: Right, today: Date) -> Bool {
  right.standing is :noticed or (right.standing is :held and today <= right.notice_until)
}

// No right that's still live has outlasted its lease, or the term before it.
spec fn Book.backs_live_rights(self) -> Bool {
  every _, right in @rights {
    if right.standing is :held and @today <= right.notice_until and right.lease is some(lease) {
      @is_backed(lease, right)
    }
  }
}

// Each right that has become void since `before` has a lease. Unless that's the `cut_lease`,
// the right hadn't expired by the day `since`.
spec fn Book.voids_only_leased(self, before: Book, since: Date, cut_lease: Text?) -> Bool {
  every id, right in @rights {
    if right.standing is :void and before.rights.get(id)?.standing is not some(:void) {
      right.lease is not none
        and (since <= right.notice_until
          or (right.lease == cut_lease and before.rights.get(id)?.standing is some(:noticed)))
    }
  }
}

// Each right that has become void since `before` belongs to the `cut_lease`, or its
// lease has run out, or it's a renewal that no longer follows on.
spec fn Book.voids_with_cause(self, before: Book, cut_lease: Text?) -> Bool {
  every id, right in @rights {
    if right.standing is :void
        and before.rights.get(id)?.standing is not some(:void)
        and right.lease is some(lease) {
      cut_lease == lease or not @is_still_backed(before, lease, right)
    }
  }
}

// Like `is_backed`, but a lease's occupancies are those that it had `before`, and the terms that
// have been renewed since.
spec fn Book.is_still_backed(self, before: Book, lease: Text, right: Right) -> Bool {
  is_running = (any id, it in before.occupancies {
    is_part_of(lease, id, it) and @today <= it.space.last_day
  })
    or any id, it in @rights {
      is_renewal_of(lease, it) and (it.standing is :noticed or @became_exercised(before, id))
    }

  follows_on = (any id, it in before.occupancies {
    is_part_of(lease, id, it) and comes_next(it.space, right.space)
  })
    or any id, it in @rights {
      is_renewal_of(lease, it)
        and comes_next(it.space, right.space)
        and (is_in_force(it, @today) or @became_exercised(before, id))
    }

  is_running and (right.kind is not :renewal or follows_on)
}

spec fn Book.became_exercised(self, before: Book, id: Text) -> Bool {
  @rights.get(id)?.standing is some(:exercised)
    and before.rights.get(id)?.standing is not some(:exercised)
}

// Each pending notice is for just its right's space.
spec fn Book.has_whole_notices(self) -> Bool {
  every _, notice in @reservations {
    if notice.status is :pending and notice.exercises is some(right_id) {
      @rights.get(right_id) is some(right) and identical(notice.space, right.space)
    }
  }
}

// The id of the lease that this occupancy is part of.
spec fn Book.lease_of(self, id: Text) -> Text? { (try @occupancies.get(id)).renews else id }

// This right is live or noticed, and belongs to the lease that's being cut short.
spec fn Book.is_at_stake(self, right_id: Text, cut_lease: Text?) -> Bool {
  @rights.get(right_id) is some(right)
    and cut_lease is not none
    and right.lease == cut_lease
    and is_in_force(right, @today)
}

// The lease that this cut makes shorter. Ending on the same last day leaves it as it was.
spec fn Book.lease_cut_short(self, id: Text, cut: Cut) -> Text? {
  term = try @occupancies.get(id)?.space
  if cut is :end_on(day) and term.last_day <= day { none } else { @lease_of(id) }
}

// Any new last day is in the occupancy's term. Each option that's at stake is to be voided, or else
// is to be kept and would still be backed.
spec fn Book.can_cut(self, id: Text, cut: Cut, consent: Consent) -> Bool {
  term = @occupancies.get(id)?.space else return false
  if cut is :end_on(day) and not term.first_day <= day <= term.last_day { return false }
  lease = @lease_cut_short(id, cut) else return true
  consent is :void_options or every right_id, right in @rights {
    if @is_at_stake(right_id, lease) {
      consent is :keep_options
        and @is_running_after(id, cut, lease)
        and (right.kind is not :renewal
          or @is_followed_after(id, cut, lease, right.space.first_day.day_number()))
    }
  }
}

// Like `is_running`, but as if that occupancy of the lease had been cut.
spec fn Book.is_running_after(self, id: Text, cut: Cut, lease: Text) -> Bool {
  (cut is :end_on(day) and @today <= day)
    or (any key, it in @occupancies {
      key != id and is_part_of(lease, key, it) and @today <= it.space.last_day
    })
    or any _, it in @rights { it.standing is :noticed and is_renewal_of(lease, it) }
}

// The same for `is_followed_on`, of a term that begins on the day `first`.
spec fn Book.is_followed_after(self, id: Text, cut: Cut, lease: Text, first: Int) -> Bool {
  (cut is :end_on(day) and day.day_number() == first - 1)
    or (any key, it in @occupancies {
      key != id and is_part_of(lease, key, it) and it.space.last_day.day_number() == first - 1
    })
    or any _, it in @rights {
      is_renewal_of(lease, it)
        and is_in_force(it, @today)
        and it.space.last_day.day_number() == first - 1
    }
}

// The occupancy has the tenant, the suites and the first day that it had `before`, and ends on this
// day, which is no later.
spec fn Book.has_ended_early(self, before: Book, id: Text, last_day: Date) -> Bool {
  before.occupancies.get(id) is some(was)
    and @occupancies.get(id) is some(now)
    and now.tenant == was.tenant
    and now.space.last_day == last_day
    and now.space.first_day == was.space.first_day
    and identical(now.space.suites, was.space.suites)
    and last_day <= was.space.last_day
}

// Every right that was at stake still stands, or has been used. That's unless one of the lease's
// notices came to nothing, as it may in a Book that was due to be settled.
spec fn Book.keeps_options(self, before: Book, lease: Text?) -> Bool {
  @has_lost_notice(before, lease) or every id, right in @rights {
    if before.is_at_stake(id, lease) { is_in_force(right, @today) or right.standing is :exercised }
  }
}

spec fn Book.has_lost_notice(self, before: Book, lease: Text?) -> Bool {
  any id, was in before.rights {
    was.lease == lease
      and was.standing is :noticed
      and @rights.get(id)?.standing is not some(:noticed | :exercised)
  }
}

// Each right that was at stake is void, and its pending notice is withdrawn. Every other
// reservation is spared, as in `spares_reservations`.
spec fn Book.has_given_up_options(self, before: Book, cut_lease: Text?) -> Bool {
  (every id: Text {
    if before.is_at_stake(id, cut_lease) { @rights.get(id)?.standing is some(:void) }
  })
    and every id, was in before.reservations {
      @reservations.get(id) is some(now)
        and is_same_request(was, now)
        and identical(now.space, was.space)
        and if before.is_notice_at_stake(was, cut_lease) {
          now.status is :withdrawn
        } else {
          now.status == was.status or (was.status is :pending and @has_cause_to_end(now))
        }
    }
}

spec fn Book.is_notice_at_stake(self, reservation: Reservation, cut_lease: Text?) -> Bool {
  reservation.status is :pending
    and reservation.exercises is some(right_id)
    and @is_at_stake(right_id, cut_lease)
}

// The day is no earlier than the occupancy's last. If it's later, the added days are vacant, each
// renewal that rests on the occupancy ends later still, and no other right is in the way.
spec fn Book.can_extend(self, id: Text, last_day: Date, declined: Set<Text>) -> Bool {
  term = @occupancies.get(id)?.space else return false
  if last_day <= term.last_day { return last_day == term.last_day }
  (every _, other in @occupancies { not meets_added_days(other.space, term, last_day) })
    and (every right_id, right in @rights {
      if @rests_on(right_id, id) { last_day < right.space.last_day }
    })
    and every right_id, _ in @rights { not @stops_extension(right_id, id, last_day, declined) }
}

// The right is live or noticed, covers one of the added days, wouldn't move and hasn't declined.
spec fn Book.stops_extension(
  self,
  right_id: Text,
  id: Text,
  last_day: Date,
  declined: Set<Text>,
) -> Bool {
  right = @rights.get(right_id) else return false
  term = @occupancies.get(id)?.space else return false
  is_in_force(right, @today)
    and meets_added_days(right.space, term, last_day)
    and not @rests_on(right_id, id)
    and not has_declined(right_id, right, declined)
}

// Naming a renewal or an expansion counts for nothing.
spec fn has_declined(right_id: Text, right: Right, declined: Set<Text>) -> Bool {
  declined.has(right_id) and right.kind is not :renewal | :expansion
}

// `other` has one of the term's suites on a day that's after the term, and no later than
// `last_day`.
spec fn meets_added_days(other: Space, term: Space, last_day: Date) -> Bool {
  term.last_day < other.last_day
    and other.first_day <= last_day
    and any suite in other.suites { term.suites.has(suite) }
}

// The right is a live or noticed renewal that comes next after this occupancy of its lease, and
// after no other.
spec fn Book.rests_on(self, right_id: Text, id: Text) -> Bool {
  right = @rights.get(right_id) else return false
  term = @occupancies.get(id)?.space else return false
  lease = @lease_of(id) else return false
  is_renewal_of(lease, right)
    and is_in_force(right, @today)
    and comes_next(term, right.space)
    and every key, other in @occupancies {
      key == id or not (is_part_of(lease, key, other) and comes_next(other.space, right.space))
    }
}

// The occupancy is just as it was in `before`, except that it ends on this day, which is no
// earlier.
spec fn Book.has_extended(self, before: Book, id: Text, last_day: Date) -> Bool {
  before.occupancies.get(id) is some(was)
    and @occupancies.get(id) is some(now)
    and was.space.last_day <= last_day
    and identical(now, Occupancy { ..was, space: Space { ..was.space, last_day } })
}

// Like `keeps_terms`, but each renewal that rested on this occupancy now begins the day after
// `last_day`.
spec fn Book.has_moved_renewals(self, before: Book, id: Text, last_day: Date) -> Bool {
  every right_id, was in before.rights {
    @rights.get(right_id) is some(now)
      and has_same_terms(Right { ..was, space: now.space }, now)
      and if before.rests_on(right_id, id) {
        begins_after(last_day, was.space, now.space)
      } else {
        identical(now.space, was.space)
      }
  }
}

// `now` has the suites and the last day that `was` has, and begins the day after `day`.
spec fn begins_after(day: Date, was: Space, now: Space) -> Bool {
  identical(now.suites, was.suites)
    and identical(now.last_day, was.last_day)
    and now.first_day.day_number() == day.day_number() + 1
}

// Like `spares_reservations`, but a pending notice on a renewal that rested on this occupancy now
// begins the day after `last_day`.
spec fn Book.has_moved_notices(self, before: Book, id: Text, last_day: Date) -> Bool {
  every key, was in before.reservations {
    @reservations.get(key) is some(now)
      and is_same_request(was, now)
      and (now.status == was.status or (was.status is :pending and @has_cause_to_end(now)))
      and if was.status is :pending
          and was.exercises is some(right_id)
          and before.rests_on(right_id, id) {
            begins_after(last_day, was.space, now.space)
          } else {
            identical(now.space, was.space)
          }
  }
}

// Each live or noticed renewal that came next after one of its lease's occupancies still does.
spec fn Book.keeps_next_terms(self, before: Book) -> Bool {
  every id, was in before.rights {
    if is_in_force(was, before.today) and before.is_next_term(was) {
      @rights.get(id) is some(now) and @is_next_term(now)
    }
  }
}

// No renewal that rested on this occupancy has become void.
spec fn Book.spares_moved_renewals(self, before: Book, id: Text) -> Bool {
  every right_id, right in @rights {
    if before.rests_on(right_id, id) { right.standing is not :void }
  }
}

// If the occupancy has a suite on a day that it didn't `before`, no right that was live or noticed
// still covers that, unless it has declined.
spec fn Book.gains_no_claimed_day(self, before: Book, id: Text, declined: Set<Text>) -> Bool {
  was = before.occupancies.get(id) else return true
  now = @occupancies.get(id) else return true
  every right_id, right in before.rights {
    every suite: Text, day: Date {
      if is_in_force(right, before.today)
          and not has_declined(right_id, right, declined)
          and @rights.get(right_id)?.space is some(claimed)
          and claimed.includes(suite, day)
          and now.space.includes(suite, day) {
        was.space.includes(suite, day)
      }
    }
  }
}
