// What a Book's claims mean. These are written apart from the code that they judge.
part of book

// No suite has two occupants on any day.
spec fn Book.has_single_occupants(self) -> Bool {
  every a, first in @occupancies {
    every b, second in @occupancies { a == b or not collide(first.space, second.space) }
  }
}

spec fn Book.is_vacant(self, space: Space) -> Bool {
  every _, occupancy in @occupancies { not collide(occupancy.space, space) }
}

// The right conflicts with the reservation, and has neither ended nor let it go by.
pub spec fn is_in_way(right_id: Text, right: Right, reservation: Reservation, today: Date) -> Bool {
  collide(right.space, reservation.space)
    and right.rank(right_id) < reservation.rank
    and right.standing is not :waived | :exercised
    and today <= right.notice_until
    and not has_passed(right_id, reservation)
}

spec fn has_passed(right_id: Text, reservation: Reservation) -> Bool {
  reservation.closed_offers.get(right_id) is some(closed) and closed.outcome is :declined | :lapsed
}

spec fn Book.is_clear(self, reservation: Reservation) -> Bool {
  every right_id, right in @rights { not is_in_way(right_id, right, reservation, @today) }
}

spec fn Book.is_first_in_line(self, reservation: Reservation) -> Bool {
  every _, other in @reservations {
    not (other.status is :pending
      and other.rank < reservation.rank
      and collide(other.space, reservation.space))
  }
}

// `wanted` asks for this suite on these days, and no occupant, right or earlier reservation is in
// its way there.
pub spec fn Book.can_promise(self, wanted: Reservation, suite: Text, run: Days) -> Bool {
  wanted.space.suites.has(suite)
    and wanted.space.first_day <= run.first_day
    and run.last_day <= wanted.space.last_day
    and (every _, occupancy in @occupancies { not occupancy.space.touches(suite, run) })
    and (every right_id, right in @rights {
      not (is_in_way(right_id, right, wanted, @today) and right.space.touches(suite, run))
    })
    and every _, other in @reservations {
      not (other.status is :pending
        and other.rank < wanted.rank
        and other.space.touches(suite, run))
    }
}

spec fn Book.is_most_senior(self, offered: Text, reservation: Reservation) -> Bool {
  @rights.get(offered) is some(senior) and every right_id, right in @rights {
    if is_in_way(right_id, right, reservation, @today) {
      senior.rank(offered) <= right.rank(right_id)
    }
  }
}

// A reservation that has become firm since `before` has no right or earlier reservation in its way.
spec fn Book.confirmed_only_when_clear(self, before: Book) -> Bool {
  every id, reservation in @reservations {
    if reservation.status is :firm and before.reservations.get(id)?.status is not some(:firm) {
      @is_clear(reservation) and @is_first_in_line(reservation)
    }
  }
}

// An offer that has opened since `before` skips no senior right.
spec fn Book.offered_seniors_first(self, before: Book) -> Bool {
  every id, reservation in @reservations {
    if reservation.offer is some(offer)
        and before.reservations.get(id)?.offer?.right != offer.right {
      @is_most_senior(offer.right, reservation)
    }
  }
}

// Today is within the right's dates for notice, and it hasn't been waived or used.
spec fn Book.is_in_time(self, right_id: Text) -> Bool {
  @rights.get(right_id) is some(right)
    and right.standing is :held
    and right.notice_from <= @today <= right.notice_until
}

spec fn Book.keeps_ranks(self, before: Book) -> Bool {
  every id, was in before.reservations { @reservations.get(id)?.rank == was.rank }
}

// Nothing new has come into anyone's way since `before`. Each step of settling keeps to this, so
// what an earlier step made sure of is still true at the end.
spec fn Book.only_eases(self, before: Book) -> Bool {
  @today == before.today
    and (every id, _ in before.rights { @rights.has(id) })
    and (every id, right in @rights {
      before.rights.get(id) is some(was) and right_eases(was, right)
    })
    and every id, reservation in @reservations {
      before.reservations.get(id) is some(was) and reservation_eases(was, reservation)
    }
}

spec fn right_eases(was: Right, now: Right) -> Bool {
  identical(now.space, was.space)
    and now.granted_on == was.granted_on
    and now.notice_until == was.notice_until
    and (was.standing is :held | :noticed or now.standing == was.standing)
}

spec fn reservation_eases(was: Reservation, now: Reservation) -> Bool {
  identical(now.space, was.space)
    and now.rank == was.rank
    and (now.status is not :pending or was.status is :pending)
    and every right_id: Text {
      if has_passed(right_id, was) { has_passed(right_id, now) }
    }
}

proof fn stays_clear(first: Book, second: Book, third: Book) {
  require second.confirmed_only_when_clear(first), third.confirmed_only_when_clear(second)
  require third.only_eases(second)
  claim third.confirmed_only_when_clear(first)
}

proof fn stays_most_senior(first: Book, second: Book, third: Book) {
  require second.offered_seniors_first(first), third.offered_seniors_first(second)
  require third.only_eases(second)
  claim third.offered_seniors_first(first)
}
