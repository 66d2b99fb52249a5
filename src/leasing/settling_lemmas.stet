// Why settling keeps the promises. `advance` claims just what it does to one reservation, and these
// lemmas carry that over to the whole Book.
part of book

// What one step may change.

// Only reservation `id` has changed since `before`, along with the right that it gives notice on,
// and its occupancy if it has become firm.
spec fn Book.moves_only(self, before: Book, id: Text) -> Bool {
  @today == before.today
    and before.reservations.get(id) is some(was)
    and @reservations.get(id) is some(now)
    and reservation_eases(was, now)
    and (every right_id: Text { is_fair_pass(right_id, was, now, @today) })
    and (every other: Text {
      other == id or identical(@reservations.get(other), before.reservations.get(other))
    })
    and (every key, _ in before.rights { @rights.has(key) })
    and (every key, right in @rights {
      before.rights.get(key) is some(earlier)
        and right_eases(earlier, right)
        and (right.standing == earlier.standing
          or (now.exercises == key
            and was.status is :pending
            and now.status is not :pending
            and earlier.standing is :noticed
            and right.standing == if now.status is :firm { :exercised } else { :held }))
    })
    and every key: Text {
      if key == id and was.status is :pending and now.status is :firm {
        not before.occupancies.has(id)
          and @occupancies.get(id) is some(made)
          and made.tenant == now.tenant
          and identical(made.space, now.space)
          and (if now.exercises is some(right_id)
              and before.rights.get(right_id) is some(right)
              and right.kind is :renewal {
                made.renews == right.lease
              })
      } else {
        identical(@occupancies.get(key), before.occupancies.get(key))
      }
    }
}

// A reservation that was `was` in this Book may rightly have moved on to `now`.
spec fn Book.allows(self, was: Reservation, now: Reservation) -> Bool {
  if was.status is not :pending { return identical(now, was) }
  if now.status is :firm {
    return now.offer is none
      and @today <= now.space.last_day
      and @is_vacant(now.space)
      and @is_clear(now)
      and @is_first_in_line(now)
  }

  if now.status is not :pending { return now.offer is none and @has_cause_to_end(now) }
  offer = now.offer else return true
  @is_in_turn(now)
    and (identical(now.offer, was.offer)
      or (@is_of_shared_space(offer, now) and @opens_today(offer)))
}

spec fn Book.is_step(self, before: Book, id: Text) -> Bool {
  @moves_only(before, id)
    and before.reservations.get(id) is some(was)
    and @reservations.get(id) is some(now)
    and before.allows(was, now)
}

// Nothing new has come into anyone's way since `before`. Each step of settling keeps to this, so
// what an earlier step made sure of is still true at the end.
spec fn Book.only_eases(self, before: Book) -> Bool {
  @today == before.today
    and (every id, _ in before.rights { @rights.has(id) })
    and (every id, right in @rights {
      before.rights.get(id) is some(was) and right_eases(was, right)
    })
    and every id, reservation in @reservations {
      before.reservations.get(id) is some(was) and reservation_eases(was, reservation)
    }
}

spec fn right_eases(was: Right, now: Right) -> Bool {
  has_same_terms(was, now)
    and (now.standing == was.standing
      or (was.standing is :noticed and now.standing is not :waived)
      or (was.standing is :held and now.standing is :void))
}

spec fn reservation_eases(was: Reservation, now: Reservation) -> Bool {
  identical(now.space, was.space)
    and is_same_request(was, now)
    and (now.status is not :pending or was.status is :pending)
    and every right_id: Text {
      if has_passed(right_id, was) { has_passed(right_id, now) }
    }
}

spec fn Book.has_turn(self, id: Text) -> Bool {
  if @reservations.get(id) is some(it) and it.status is :pending { @is_in_turn(it) } else { true }
}

// What one step makes sure of.

proof fn eased_has_no_more_in_way(book: Book, was: Reservation, now: Reservation) {
  require reservation_eases(was, now)
  claim if book.is_clear(was) { book.is_clear(now) }
  claim if book.is_first_in_line(was) { book.is_first_in_line(now) }
  claim every right_id: Text {
    if book.is_most_senior(right_id, was) { book.is_most_senior(right_id, now) }
  }
}

proof fn lapse_then_step(first: Book, second: Book, third: Book, id: Text) {
  require second.moves_only(first, id), identical(second.rights, first.rights)
  require first.reservations[id].status is :pending, second.reservations[id].status is :pending
  require second.reservations[id].offer is none
    or identical(second.reservations[id].offer, first.reservations[id].offer)
  require third.is_step(second, id)
  claim third.is_step(first, id)

  now = third.reservations[id]
  prove third.moves_only(first, id)
  prove second.is_vacant(now.space) == first.is_vacant(now.space)
  prove if second.is_first_in_line(now) { first.is_first_in_line(now) }
  prove first.allows(first.reservations[id], now)
}

proof fn step_eases(before: Book, after: Book, id: Text) {
  require after.moves_only(before, id)
  claim after.only_eases(before)
}

proof fn step_keeps_single_occupants(before: Book, after: Book, id: Text) {
  require after.is_step(before, id)
  claim if before.has_single_occupants() { after.has_single_occupants() }
}

proof fn easing_keeps_turns(before: Book, after: Book, reservation: Reservation) {
  require after.only_eases(before)
  claim if before.is_clear(reservation) { after.is_clear(reservation) }
  claim if before.is_first_in_line(reservation) { after.is_first_in_line(reservation) }
  claim if before.is_in_turn(reservation) { after.is_in_turn(reservation) }
}

proof fn easing_keeps_whole_notices(before: Book, after: Book) {
  require after.only_eases(before)
  claim if before.has_whole_notices() { after.has_whole_notices() }
}

proof fn step_is_fair(before: Book, after: Book, id: Text) {
  require after.is_step(before, id)
  claim after.confirmed_only_when_clear(before)
  claim after.offered_seniors_first(before)
  claim after.has_turn(id)

  step_eases(before, after, id)
  easing_keeps_turns(before, after, after.reservations[id])
}

proof fn step_keeps_turns(before: Book, after: Book, id: Text) {
  require after.is_step(before, id)
  claim every key: Text {
    if key == id or before.has_turn(key) { after.has_turn(key) }
  }

  step_is_fair(before, after, id)
  prove every _, reservation in before.reservations {
    if before.is_in_turn(reservation) { after.is_in_turn(reservation) }
  } by {
    easing_keeps_turns(before, after, reservation)
  }
}

proof fn step_offers_what_is_shared(before: Book, after: Book, id: Text) {
  require after.is_step(before, id)
  claim if before.offers_what_is_shared() { after.offers_what_is_shared() }

  prove every key, now in after.reservations {
    if before.offers_what_is_shared() and now.offer is some(offer) {
      now.status is :pending and before.is_of_shared_space(offer, now)
    }
  } by {
    cases key == id
  }
}

// What stays true from one step to the next.

proof fn stays_clear(first: Book, second: Book, third: Book) {
  require second.confirmed_only_when_clear(first), third.confirmed_only_when_clear(second)
  require third.only_eases(second)
  claim third.confirmed_only_when_clear(first)
}

proof fn stays_most_senior(first: Book, second: Book, third: Book) {
  require second.offered_seniors_first(first), third.offered_seniors_first(second)
  require third.only_eases(second)
  claim third.offered_seniors_first(first)
}

proof fn step_spares_occupancies(first: Book, second: Book, third: Book, id: Text) {
  require second.houses_the_firm(first),
    second.spares_occupancies(first, none),
    second.only_eases(first)
  require third.is_step(second, id)
  claim third.houses_the_firm(first)
  claim third.spares_occupancies(first, none)
}

proof fn step_spares_reservations(first: Book, second: Book, third: Book, id: Text) {
  require second.spares_reservations(first, none), third.is_step(second, id)
  claim third.spares_reservations(first, none)
}

proof fn step_uses_rights_by_notice(first: Book, second: Book, third: Book, id: Text) {
  require second.uses_rights_by_notice(first), second.only_eases(first), third.is_step(second, id)
  claim third.uses_rights_by_notice(first)
}

proof fn step_gives_full_time(first: Book, second: Book, third: Book, id: Text) {
  require second.gives_full_time(first), third.is_step(second, id)
  claim third.gives_full_time(first)
}

// An offer that settling has just opened can't lapse in the same change, since it has time left.
proof fn step_passes_fairly(first: Book, second: Book, third: Book, id: Text) {
  require second.passes_fairly(first, none), second.gives_full_time(first)
  require third.moves_only(second, id)
  claim third.passes_fairly(first, none)
}

// All that `settle` has to keep true, from how the Book was at `first`.
spec fn Book.is_settling(self, first: Book) -> Bool {
  opaque

  @only_eases(first)
    and @spares_reservations(first, none)
    and (not first.has_single_occupants() or @has_single_occupants())
    and @confirmed_only_when_clear(first)
    and @offered_seniors_first(first)
    and (not first.offers_what_is_shared() or @offers_what_is_shared())
    and @houses_the_firm(first)
    and @spares_occupancies(first, none)
    and @uses_rights_by_notice(first)
    and @gives_full_time(first)
    and @passes_fairly(first, none)
    and @voids_only_leased(first, @today, none)
    and (not first.has_whole_notices()
      or (@houses_renewals(first) and @voids_with_cause(first, none)))
}

proof fn stays_eased(first: Book, second: Book, third: Book) {
  require second.only_eases(first), third.only_eases(second)
  claim third.only_eases(first)
}

proof fn keeps_settling(first: Book, second: Book, third: Book, id: Text) {
  require second.is_settling(first), third.is_step(second, id)
  claim third.is_settling(first)

  // The `stays` lemmas below rest on this.
  step_eases(second, third, id)
  step_keeps_single_occupants(second, third, id)
  step_is_fair(second, third, id)
  step_offers_what_is_shared(second, third, id)
  stays_eased(first, second, third)
  stays_clear(first, second, third)
  stays_most_senior(first, second, third)
  step_spares_occupancies(first, second, third, id)
  step_spares_reservations(first, second, third, id)
  step_uses_rights_by_notice(first, second, third, id)
  step_gives_full_time(first, second, third, id)
  step_passes_fairly(first, second, third, id)
  step_voids_nothing(first, second, third, id)
  if first.has_whole_notices() {
    easing_keeps_whole_notices(first, second)
    step_houses_renewals(first, second, third, id)
    stays_with_cause(first, second, third)
  }
}
