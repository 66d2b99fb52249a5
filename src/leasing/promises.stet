// What a Book's claims on occupancies, reservations, rights and offers mean. These are written
// apart from the code that they judge, and so are those in the other parts that end in _promises.
part of book

// Occupancies.

// No suite has two occupants on any day.
spec fn Book.has_single_occupants(self) -> Bool {
  every a, first in @occupancies {
    every b, second in @occupancies { a == b or not collide(first.space, second.space) }
  }
}

spec fn Book.is_vacant(self, space: Space) -> Bool {
  every _, occupancy in @occupancies { not collide(occupancy.space, space) }
}

// Each reservation that has become firm since `before` occupies its space, for its tenant.
spec fn Book.houses_the_firm(self, before: Book) -> Bool {
  every id, reservation in @reservations {
    if @became_firm(before, id) {
      @occupancies.get(id) is some(made)
        and made.tenant == reservation.tenant
        and identical(made.space, reservation.space)
    }
  }
}

spec fn Book.became_firm(self, before: Book, id: Text) -> Bool {
  @reservations.get(id)?.status is some(:firm)
    and before.reservations.get(id)?.status is not some(:firm)
}

// Apart from the one that's `named`, no occupancy has been changed or removed since `before`, and
// each new one is a newly firm reservation's.
spec fn Book.spares_occupancies(self, before: Book, named: Text?) -> Bool {
  every id: Text {
    named == id
      or identical(@occupancies.get(id), before.occupancies.get(id))
      or (not before.occupancies.has(id) and @became_firm(before, id))
  }
}

// Reservations, and what's in their way.

// The right conflicts with the reservation, and has neither ended nor let it go by.
pub spec fn is_in_way(right_id: Text, right: Right, reservation: Reservation, today: Date) -> Bool {
  collide(right.space, reservation.space)
    and right.rank(right_id) < reservation.rank
    and right.standing is not :waived | :exercised | :void
    and today <= right.notice_until
    and not has_passed(right_id, reservation)
}

spec fn has_passed(right_id: Text, reservation: Reservation) -> Bool {
  reservation.closed_offers.get(right_id) is some(closed) and closed.outcome is :declined | :lapsed
}

spec fn Book.is_clear(self, reservation: Reservation) -> Bool {
  every right_id, right in @rights { not is_in_way(right_id, right, reservation, @today) }
}

spec fn Book.is_first_in_line(self, reservation: Reservation) -> Bool {
  every _, other in @reservations {
    not (other.status is :pending
      and other.rank < reservation.rank
      and collide(other.space, reservation.space))
  }
}

// `wanted` asks for this suite on these days, and no occupant, right or earlier reservation is in
// its way there.
pub spec fn Book.can_promise(self, wanted: Reservation, suite: Text, run: Days) -> Bool {
  wanted.space.suites.has(suite)
    and wanted.space.first_day <= run.first_day
    and run.last_day <= wanted.space.last_day
    and (every _, occupancy in @occupancies { not occupancy.space.touches(suite, run) })
    and (every right_id, right in @rights {
      not (is_in_way(right_id, right, wanted, @today) and right.space.touches(suite, run))
    })
    and every _, other in @reservations {
      not (other.status is :pending
        and other.rank < wanted.rank
        and other.space.touches(suite, run))
    }
}

// A reservation that has become firm since `before` has no right or earlier reservation in its way.
spec fn Book.confirmed_only_when_clear(self, before: Book) -> Bool {
  every id, reservation in @reservations {
    if reservation.status is :firm and before.reservations.get(id)?.status is not some(:firm) {
      @is_clear(reservation) and @is_first_in_line(reservation)
    }
  }
}

// Every reservation that was in `before` is still the same person's, in the same place in line.
// Apart from the one that's `named`, each has the same space, and hasn't ended without a cause.
spec fn Book.spares_reservations(self, before: Book, named: Text?) -> Bool {
  every id, was in before.reservations {
    @reservations.get(id) is some(now)
      and is_same_request(was, now)
      and (named == id
        or (identical(now.space, was.space)
          and (now.status == was.status or (was.status is :pending and @has_cause_to_end(now)))))
  }
}

spec fn is_same_request(was: Reservation, now: Reservation) -> Bool {
  now.tenant == was.tenant
    and now.requested_by == was.requested_by
    and now.exercises == was.exercises
    and now.rank == was.rank
}

spec fn Book.has_cause_to_end(self, reservation: Reservation) -> Bool {
  match reservation.status {
    :firm => true  // `confirmed_only_when_clear` covers this.
    :lost => not @is_vacant(reservation.space)
    :expired => reservation.space.last_day < @today
    :pending | :withdrawn => false
  }
}

// Rights.

// It's live or noticed.
pub spec fn is_in_force(right: Right, today: Date) -> Bool {
  right.standing is :noticed or (right.standing is :held and today <= right.notice_until)
}

// Every right that was in `before` still has the same terms, and none has come back once it ended.
spec fn Book.keeps_terms(self, before: Book) -> Bool {
  every id, was in before.rights { @rights.get(id) is some(now) and has_same_terms(was, now) }
}

spec fn has_same_terms(was: Right, now: Right) -> Bool {
  identical(now, Right { ..was, standing: now.standing })
    and (was.standing is :held | :noticed or now.standing == was.standing)
}

// No right has been waived since `before`, apart from the one that's `named`.
spec fn Book.waives_only(self, before: Book, named: Text?) -> Bool {
  every id, right in @rights {
    if right.standing is :waived {
      named == id or before.rights.get(id)?.standing is some(:waived)
    }
  }
}

// Offers.

spec fn Book.is_most_senior(self, offered: Text, reservation: Reservation) -> Bool {
  @rights.get(offered) is some(senior) and every right_id, right in @rights {
    if is_in_way(right_id, right, reservation, @today) {
      senior.rank(offered) <= right.rank(right_id)
    }
  }
}

// An offer that has opened since `before` skips no senior right.
spec fn Book.offered_seniors_first(self, before: Book) -> Bool {
  every id, reservation in @reservations {
    if reservation.offer is some(offer)
        and before.reservations.get(id)?.offer?.right != offer.right {
      @is_most_senior(offer.right, reservation)
    }
  }
}

// Each open offer, however old, is to the most senior right in its reservation's way, and no
// reservation is ahead of that one.
spec fn Book.offers_in_turn(self) -> Bool {
  every _, reservation in @reservations {
    if reservation.status is :pending { @is_in_turn(reservation) }
  }
}

spec fn Book.is_in_turn(self, reservation: Reservation) -> Bool {
  if reservation.offer is some(offer) {
    @is_most_senior(offer.right, reservation) and @is_first_in_line(reservation)
  } else {
    true
  }
}

// Each open offer is for a pending reservation, to a right that ranks before it, and of just the
// space that they share.
spec fn Book.offers_what_is_shared(self) -> Bool {
  every _, reservation in @reservations {
    if reservation.offer is some(offer) {
      reservation.status is :pending and @is_of_shared_space(offer, reservation)
    }
  }
}

spec fn Book.is_of_shared_space(self, offer: Offer, reservation: Reservation) -> Bool {
  @rights.get(offer.right) is some(right)
    and right.rank(offer.right) < reservation.rank
    and is_shared_part(offer.space, reservation.space, right.space)
}

// The passing of days spoils neither, so both hold of a Book that's loaded as it was saved.
pub proof fn offers_stay_fair(book: Book, later: Date) {
  require book.today <= later
  claim if book.offers_in_turn() { Book { ..book, today: later }.offers_in_turn() }
  claim if book.offers_what_is_shared() { Book { ..book, today: later }.offers_what_is_shared() }
}

// Since `before`, no offer has been declined apart from the one that's `named`, by its reservation
// and its right. One has lapsed only if it was open then, and its deadline has passed.
spec fn Book.passes_fairly(self, before: Book, named: (Text, Text)?) -> Bool {
  every id, now in @reservations {
    every right_id: Text {
      named == (id, right_id) or is_fair_pass(right_id, before.reservations.get(id), now, @today)
    }
  }
}

spec fn is_fair_pass(right_id: Text, earlier: Reservation?, now: Reservation, today: Date) -> Bool {
  if not has_passed(right_id, now) { return true }
  was = earlier else return false
  outcome = now.closed_offers.get(right_id)?.outcome
  was.closed_offers.get(right_id)?.outcome == outcome
    or (outcome is some(:lapsed)
      and was.offer is some(open)
      and open.right == right_id
      and open.deadline < today)
}

// Each open offer is just as it was in `before`, or opens today with all of its tenant's time.
spec fn Book.gives_full_time(self, before: Book) -> Bool {
  every id, reservation in @reservations {
    if reservation.offer is some(offer) {
      identical(before.reservations.get(id)?.offer, offer) or @opens_today(offer)
    }
  }
}

spec fn Book.opens_today(self, offer: Offer) -> Bool {
  right = @rights.get(offer.right) else return false
  last_day = right.notice_until.day_number()
  due = match right.kind {
    :first_offer(days) => min(max(@today, right.notice_from).day_number() + days, last_day)
    :renewal | :expansion => last_day
  }

  offer.opened_on == @today and @today <= offer.deadline and offer.deadline.day_number() == due
}
