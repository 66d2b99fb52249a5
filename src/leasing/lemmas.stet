// Why settling keeps the promises. `advance` claims just what it does to one reservation, and these
// lemmas carry that over to the whole Book.
part of book

// Only reservation `id` has changed since `before`, along with the right that it gives notice on,
// and its occupancy if it has become firm.
spec fn Book.moves_only(self, before: Book, id: Text) -> Bool {
  @today == before.today
    and before.reservations.get(id) is some(was)
    and @reservations.get(id) is some(now)
    and reservation_eases(was, now)
    and (every right_id: Text { is_fair_pass(right_id, was, now, @today) })
    and (every other: Text {
      other == id or identical(@reservations.get(other), before.reservations.get(other))
    })
    and (every key, _ in before.rights { @rights.has(key) })
    and (every key, right in @rights {
      before.rights.get(key) is some(earlier)
        and right_eases(earlier, right)
        and (right.standing == earlier.standing
          or (now.exercises == key
            and was.status is :pending
            and now.status is not :pending
            and earlier.standing is :noticed
            and right.standing == if now.status is :firm { :exercised } else { :held }))
    })
    and every key: Text {
      if key == id and was.status is :pending and now.status is :firm {
        not before.occupancies.has(id)
          and @occupancies.get(id) is some(made)
          and made.tenant == now.tenant
          and identical(made.space, now.space)
          and (if now.exercises is some(right_id)
              and before.rights.get(right_id) is some(right)
              and right.kind is :renewal {
                made.renews == right.lease
              })
      } else {
        identical(@occupancies.get(key), before.occupancies.get(key))
      }
    }
}

// A reservation that was `was` in this Book may rightly have moved on to `now`.
spec fn Book.allows(self, was: Reservation, now: Reservation) -> Bool {
  if was.status is not :pending { return identical(now, was) }
  if now.status is :firm {
    return now.offer is none
      and @today <= now.space.last_day
      and @is_vacant(now.space)
      and @is_clear(now)
      and @is_first_in_line(now)
  }

  if now.status is not :pending { return now.offer is none and @has_cause_to_end(now) }
  offer = now.offer else return true
  @is_in_turn(now)
    and (identical(now.offer, was.offer)
      or (@is_of_shared_space(offer, now) and @opens_today(offer)))
}

spec fn Book.is_step(self, before: Book, id: Text) -> Bool {
  @moves_only(before, id)
    and before.reservations.get(id) is some(was)
    and @reservations.get(id) is some(now)
    and before.allows(was, now)
}

// Nothing new has come into anyone's way since `before`. Each step of settling keeps to this, so
// what an earlier step made sure of is still true at the end.
spec fn Book.only_eases(self, before: Book) -> Bool {
  @today == before.today
    and (every id, _ in before.rights { @rights.has(id) })
    and (every id, right in @rights {
      before.rights.get(id) is some(was) and right_eases(was, right)
    })
    and every id, reservation in @reservations {
      before.reservations.get(id) is some(was) and reservation_eases(was, reservation)
    }
}

spec fn right_eases(was: Right, now: Right) -> Bool {
  has_same_terms(was, now)
    and (now.standing == was.standing
      or (was.standing is :noticed and now.standing is not :waived)
      or (was.standing is :held and now.standing is :void))
}

spec fn reservation_eases(was: Reservation, now: Reservation) -> Bool {
  identical(now.space, was.space)
    and is_same_request(was, now)
    and (now.status is not :pending or was.status is :pending)
    and every right_id: Text {
      if has_passed(right_id, was) { has_passed(right_id, now) }
    }
}

proof fn eased_has_no_more_in_way(book: Book, was: Reservation, now: Reservation) {
  require reservation_eases(was, now)
  claim if book.is_clear(was) { book.is_clear(now) }
  claim if book.is_first_in_line(was) { book.is_first_in_line(now) }
  claim every right_id: Text {
    if book.is_most_senior(right_id, was) { book.is_most_senior(right_id, now) }
  }
}

proof fn lapse_then_step(first: Book, second: Book, third: Book, id: Text) {
  require second.moves_only(first, id), identical(second.rights, first.rights)
  require first.reservations[id].status is :pending, second.reservations[id].status is :pending
  require second.reservations[id].offer is none
    or identical(second.reservations[id].offer, first.reservations[id].offer)
  require third.is_step(second, id)
  claim third.is_step(first, id)

  now = third.reservations[id]
  prove third.moves_only(first, id)
  prove second.is_vacant(now.space) == first.is_vacant(now.space)
  prove if second.is_first_in_line(now) { first.is_first_in_line(now) }
  prove first.allows(first.reservations[id], now)
}

proof fn step_eases(before: Book, after: Book, id: Text) {
  require after.moves_only(before, id)
  claim after.only_eases(before)
}

proof fn step_keeps_single_occupants(before: Book, after: Book, id: Text) {
  require after.is_step(before, id)
  claim if before.has_single_occupants() { after.has_single_occupants() }
}

proof fn easing_keeps_turns(before: Book, after: Book, reservation: Reservation) {
  require after.only_eases(before)
  claim if before.is_clear(reservation) { after.is_clear(reservation) }
  claim if before.is_first_in_line(reservation) { after.is_first_in_line(reservation) }
  claim if before.is_in_turn(reservation) { after.is_in_turn(reservation) }
}

proof fn step_is_fair(before: Book, after: Book, id: Text) {
  require after.is_step(before, id)
  claim after.confirmed_only_when_clear(before)
  claim after.offered_seniors_first(before)
  claim after.has_turn(id)

  step_eases(before, after, id)
  easing_keeps_turns(before, after, after.reservations[id])
}

spec fn Book.has_turn(self, id: Text) -> Bool {
  if @reservations.get(id) is some(it) and it.status is :pending { @is_in_turn(it) } else { true }
}

proof fn step_keeps_turns(before: Book, after: Book, id: Text) {
  require after.is_step(before, id)
  claim every key: Text {
    if key == id or before.has_turn(key) { after.has_turn(key) }
  }

  step_is_fair(before, after, id)
  prove every _, reservation in before.reservations {
    if before.is_in_turn(reservation) { after.is_in_turn(reservation) }
  } by {
    easing_keeps_turns(before, after, reservation)
  }
}

proof fn step_offers_what_is_shared(before: Book, after: Book, id: Text) {
  require after.is_step(before, id)
  claim if before.offers_what_is_shared() { after.offers_what_is_shared() }

  prove every key, now in after.reservations {
    if before.offers_what_is_shared() and now.offer is some(offer) {
      now.status is :pending and before.is_of_shared_space(offer, now)
    }
  } by {
    cases key == id
  }
}

proof fn stays_clear(first: Book, second: Book, third: Book) {
  require second.confirmed_only_when_clear(first), third.confirmed_only_when_clear(second)
  require third.only_eases(second)
  claim third.confirmed_only_when_clear(first)
}

proof fn stays_most_senior(first: Book, second: Book, third: Book) {
  require second.offered_seniors_first(first), third.offered_seniors_first(second)
  require third.only_eases(second)
  claim third.offered_seniors_first(first)
}

proof fn step_spares_occupancies(first: Book, second: Book, third: Book, id: Text) {
  require second.houses_the_firm(first),
    second.spares_occupancies(first, none),
    second.only_eases(first)
  require third.is_step(second, id)
  claim third.houses_the_firm(first)
  claim third.spares_occupancies(first, none)
}

proof fn step_spares_reservations(first: Book, second: Book, third: Book, id: Text) {
  require second.spares_reservations(first, none), third.is_step(second, id)
  claim third.spares_reservations(first, none)
}

proof fn step_uses_rights_by_notice(first: Book, second: Book, third: Book, id: Text) {
  require second.uses_rights_by_notice(first), second.only_eases(first), third.is_step(second, id)
  claim third.uses_rights_by_notice(first)
}

proof fn step_gives_full_time(first: Book, second: Book, third: Book, id: Text) {
  require second.gives_full_time(first), third.is_step(second, id)
  claim third.gives_full_time(first)
}

// An offer that settling has just opened can't lapse in the same change, since it has time left.
proof fn step_passes_fairly(first: Book, second: Book, third: Book, id: Text) {
  require second.passes_fairly(first, none), second.gives_full_time(first)
  require third.moves_only(second, id)
  claim third.passes_fairly(first, none)
}

// All that `settle` has to keep true, from how the Book was at `first`.
spec fn Book.is_settling(self, first: Book) -> Bool {
  opaque

  @only_eases(first)
    and @spares_reservations(first, none)
    and (not first.has_single_occupants() or @has_single_occupants())
    and @confirmed_only_when_clear(first)
    and @offered_seniors_first(first)
    and (not first.offers_what_is_shared() or @offers_what_is_shared())
    and @houses_the_firm(first)
    and @spares_occupancies(first, none)
    and @uses_rights_by_notice(first)
    and @gives_full_time(first)
    and @passes_fairly(first, none)
    and @voids_only_leased(first, @today, none)
    and (not first.has_whole_notices()
      or (@houses_renewals(first) and @voids_with_cause(first, none)))
}

proof fn stays_eased(first: Book, second: Book, third: Book) {
  require second.only_eases(first), third.only_eases(second)
  claim third.only_eases(first)
}

proof fn keeps_settling(first: Book, second: Book, third: Book, id: Text) {
  require second.is_settling(first), third.is_step(second, id)
  claim third.is_settling(first)

  // The `stays` lemmas below rest on this.
  step_eases(second, third, id)
  step_keeps_single_occupants(second, third, id)
  step_is_fair(second, third, id)
  step_offers_what_is_shared(second, third, id)
  stays_eased(first, second, third)
  stays_clear(first, second, third)
  stays_most_senior(first, second, third)
  step_spares_occupancies(first, second, third, id)
  step_spares_reservations(first, second, third, id)
  step_uses_rights_by_notice(first, second, third, id)
  step_gives_full_time(first, second, third, id)
  step_passes_fairly(first, second, third, id)
  step_voids_nothing(first, second, third, id)
  if first.has_whole_notices() {
    easing_keeps_whole_notices(first, second)
    step_houses_renewals(first, second, third, id)
    stays_with_cause(first, second, third)
  }
}

// Each renewal that has been exercised since `before` is now an occupancy of its lease.
spec fn Book.houses_renewals(self, before: Book) -> Bool {
  every right_id, right in @rights {
    if @became_exercised(before, right_id)
        and right.kind is :renewal
        and right.lease is some(lease) {
      @today <= right.space.last_day and any _, it in @occupancies {
        it.renews == lease and it.space.last_day == right.space.last_day
      }
    }
  }
}

proof fn easing_keeps_whole_notices(before: Book, after: Book) {
  require after.only_eases(before)
  claim if before.has_whole_notices() { after.has_whole_notices() }
}

proof fn step_houses_renewals(first: Book, second: Book, third: Book, id: Text) {
  require second.houses_renewals(first), second.has_whole_notices(), third.is_step(second, id)
  claim third.houses_renewals(first)
}

proof fn step_voids_nothing(first: Book, second: Book, third: Book, id: Text) {
  require second.voids_only_leased(first, second.today, none), third.moves_only(second, id)
  claim third.voids_only_leased(first, third.today, none)
  claim third.voids_with_cause(second, none)
  claim every key, right in third.rights {
    if right.standing is :void { second.rights.get(key)?.standing is some(:void) }
  }
}

// Easing gives no right its backing back.
proof fn stays_unbacked(first: Book, second: Book, third: Book, lease: Text, right: Right) {
  require third.only_eases(second), second.only_eases(first)
  claim if third.is_still_backed(first, lease, right) {
    second.is_still_backed(first, lease, right)
  }
}

proof fn stays_with_cause(first: Book, second: Book, third: Book) {
  require second.voids_with_cause(first, none), third.only_eases(second), second.only_eases(first)
  require every id, right in third.rights {
    if right.standing is :void
        and second.rights.get(id)?.standing is not some(:void)
        and right.lease is some(lease) {
      not third.is_still_backed(first, lease, right)
    }
  }

  claim third.voids_with_cause(first, none)

  prove every id, right in third.rights {
    if right.standing is :void
        and second.rights.get(id)?.standing is some(:void)
        and first.rights.get(id)?.standing is not some(:void)
        and right.lease is some(lease) {
      not third.is_still_backed(first, lease, right)
    }
  } by {
    if right.lease is some(lease) {
      stays_unbacked(first, second, third, lease, second.rights[id])
    }
  }
}

// Nothing has changed since `before`, except that these rights are void if they're gone by today.
spec fn Book.has_voided(self, before: Book, last_days: Map<Text, DayNumber>) -> Bool {
  @today == before.today
    and identical(@occupancies, before.occupancies)
    and identical(@reservations, before.reservations)
    and (every id, _ in @rights { before.rights.has(id) })
    and every id, was in before.rights {
      if is_gone(last_days, id, @today) {
        was.standing is :held and identical(@rights.get(id), Right { ..was, standing: :void })
      } else {
        identical(@rights.get(id), was)
      }
    }
}

proof fn backed_once_voided(
  before: Book,
  after: Book,
  last_days: Map<Text, DayNumber>,
  lease: Text,
  right: Right,
) {
  require after.has_voided(before, last_days)
  claim after.is_backed(lease, right) == backing.is_backed_without(last_days, before, lease, right)

  prove after.is_running(lease) == before.is_running(lease)
}

// Nothing has changed since `before`, except that some rights of these leases are void, with cause.
spec fn Book.is_voiding(self, before: Book, leases: Set<Text>, since: Date) -> Bool {
  @today == before.today
    and identical(@occupancies, before.occupancies)
    and identical(@reservations, before.reservations)
    and (every id, _ in @rights { before.rights.has(id) })
    and every id, was in before.rights {
      identical(@rights.get(id), was)
        or (identical(@rights.get(id), Right { ..was, standing: :void })
          and was.standing is :held
          and since <= was.notice_until
          and was.lease is some(lease)
          and leases.has(lease)
          and not @is_backed(lease, was))
    }
}

// `backs_live_rights`, for just these leases.
spec fn Book.backs(self, leases: Set<Text>) -> Bool {
  every _, right in @rights {
    if right.standing is :held
        and @today <= right.notice_until
        and right.lease is some(lease)
        and leases.has(lease) {
      @is_backed(lease, right)
    }
  }
}

proof fn still_backed_is_backed(first: Book, book: Book, lease: Text, right: Right) {
  require book.houses_renewals(first), book.spares_occupancies(first, none)
  claim if book.is_still_backed(first, lease, right) { book.is_backed(lease, right) }
}

proof fn voiding_eases(before: Book, after: Book, leases: Set<Text>, since: Date) {
  require after.is_voiding(before, leases, since)
  claim after.only_eases(before)
  claim every id: Text {
    if before.has_turn(id) { after.has_turn(id) }
  }
}

proof fn voiding_has_cause(first: Book, second: Book, third: Book, leases: Set<Text>, since: Date) {
  require second.houses_renewals(first),
    second.spares_occupancies(first, none),
    second.only_eases(first)
  require second.voids_with_cause(first, none), third.is_voiding(second, leases, since)
  claim third.houses_renewals(first)
  claim third.voids_with_cause(first, none)

  voiding_eases(second, third, leases, since)
  prove third.houses_renewals(first)
  prove third.spares_occupancies(first, none)
  prove every id, right in third.rights {
    if right.standing is :void
        and second.rights.get(id)?.standing is not some(:void)
        and right.lease is some(lease) {
      not third.is_still_backed(first, lease, right)
    }
  } by {
    if right.lease is some(lease) { still_backed_is_backed(first, third, lease, right) }
  }

  stays_with_cause(first, second, third)
}

proof fn voiding_keeps_settling(first: Book, second: Book, third: Book, leases: Set<Text>) {
  require second.is_settling(first), third.is_voiding(second, leases, second.today)
  claim third.is_settling(first)

  voiding_eases(second, third, leases, second.today)
  stays_eased(first, second, third)
  stays_clear(first, second, third)
  stays_most_senior(first, second, third)
  if first.has_whole_notices() {
    voiding_has_cause(first, second, third, leases, second.today)
  }
}

// The lease of the right that reservation `id` gave notice on, if that notice has ended.
spec fn Book.lease_of_ended(self, id: Text) -> Text? {
  notice = try @reservations.get(id)
  if notice.status is :pending { none } else { @rights.get(try notice.exercises)?.lease }
}

// A lease's backing rests on its own rights and occupancies alone.
spec fn Book.leaves_lease_alone(self, before: Book, lease: Text) -> Bool {
  @today == before.today
    and (every id, it in before.occupancies { identical(@occupancies.get(id), it) })
    and (every id, it in before.rights {
      if it.lease == lease { identical(@rights.get(id), it) }
    })
    and every id, it in @rights {
      if it.lease == lease { identical(before.rights.get(id), it) }
    }
}

proof fn stays_backed(before: Book, after: Book, changed: Set<Text>) {
  require before.backs_live_rights(), after.backs(changed)
  require every lease: Text {
    changed.has(lease) or after.leaves_lease_alone(before, lease)
  }

  claim after.backs_live_rights()
}

proof fn step_spares_other_leases(before: Book, after: Book, id: Text) {
  require after.moves_only(before, id)
  claim every lease: Text {
    after.lease_of_ended(id) == lease or after.leaves_lease_alone(before, lease)
  }
}

proof fn step_keeps_backing(before: Book, after: Book, id: Text) {
  require before.backs_live_rights(), after.moves_only(before, id)
  claim if after.lease_of_ended(id) is none { after.backs_live_rights() }

  step_spares_other_leases(before, after, id)
  if after.lease_of_ended(id) is none { stays_backed(before, after, Set()) }
}

proof fn voiding_restores_backing(
  first: Book,
  second: Book,
  third: Book,
  id: Text,
  leases: Set<Text>,
) {
  require first.backs_live_rights(), second.moves_only(first, id)
  require second.lease_of_ended(id) is some(lease) and leases.has(lease)
  require third.is_voiding(second, leases, second.today), third.backs(leases)
  claim third.backs_live_rights()

  step_spares_other_leases(first, second, id)
  prove every lease: Text { leases.has(lease) or third.leaves_lease_alone(second, lease) }
  stays_backed(first, third, leases)
}

// No right or reservation has changed since `before`, except that the rights at stake are void, and
// their notices are withdrawn.
spec fn Book.is_giving_up(self, before: Book, cut_lease: Text?) -> Bool {
  @today == before.today
    and (every id, _ in @rights { before.rights.has(id) })
    and (every id, was in before.rights {
      identical(
        @rights.get(id),
        if before.is_at_stake(id, cut_lease) { Right { ..was, standing: :void } } else { was },
      )
    })
    and (every id, _ in @reservations { before.reservations.has(id) })
    and every id, was in before.reservations {
      @reservations.get(id) is some(now)
        and if before.is_notice_at_stake(was, cut_lease) {
          now.status is :withdrawn and now.offer is none and passes_the_same(was, now)
        } else {
          identical(now, was)
        }
    }
}

// Nothing has changed since `before`, except that this occupancy has been cut, and that its lease's
// options have been given up if the manager said so.
spec fn Book.is_cutting(self, before: Book, id: Text, cut: Cut, consent: Consent) -> Bool {
  @today == before.today
    and (every key: Text {
      key == id or identical(@occupancies.get(key), before.occupancies.get(key))
    })
    and (if cut is :end_on(day) {
      @has_ended_early(before, id, day)
        and @occupancies.get(id)?.renews == before.occupancies.get(id)?.renews
    })
    and if consent is :void_options {
      @is_giving_up(before, before.lease_cut_short(id, cut))
    } else {
      identical(@rights, before.rights) and identical(@reservations, before.reservations)
    }
}

spec fn passes_the_same(was: Reservation, now: Reservation) -> Bool {
  is_same_request(was, now) and identical(now.space, was.space) and every id: Text {
    if has_passed(id, was) or has_passed(id, now) {
      now.closed_offers.get(id) == was.closed_offers.get(id)
    }
  }
}

spec fn only_withdraws_offers(
  before: Map<Text, Reservation>,
  after: Map<Text, Reservation>,
) -> Bool {
  (every id, _ in before { after.has(id) }) and every id, now in after {
    before.get(id) is some(was)
      and now.status == was.status
      and passes_the_same(was, now)
      and (now.offer is none or identical(now.offer, was.offer))
  }
}

proof fn catching_up_has_cause(
  first: Book,
  voided: Book,
  withdrawn: Book,
  last: Book,
  leases: Set<Text>,
  since: Date,
) {
  require voided.is_voiding(first, leases, since),
    only_withdraws_offers(voided.reservations, withdrawn.reservations)
  require withdrawn.today == voided.today,
    identical(withdrawn.rights, voided.rights),
    identical(withdrawn.occupancies, voided.occupancies)
  require last.only_eases(withdrawn)
  require if withdrawn.has_whole_notices() { last.voids_with_cause(withdrawn, none) }
  claim if first.has_whole_notices() {
    withdrawn.has_whole_notices() and last.voids_with_cause(first, none)
  }

  voiding_eases(first, voided, leases, since)
  prove withdrawn.only_eases(first)
  easing_keeps_whole_notices(first, withdrawn)
  prove every id, right in withdrawn.rights {
    if right.standing is :void
        and first.rights.get(id)?.standing is not some(:void)
        and right.lease is some(lease) {
      not withdrawn.is_still_backed(first, lease, right)
    }
  } by {
    if right.lease is some(lease) { still_backed_is_backed(first, withdrawn, lease, right) }
  }

  prove every _, right in last.rights {
    if right.lease is some(lease) {
      last.is_still_backed(first, lease, right) == last.is_still_backed(withdrawn, lease, right)
    }
  }

  if first.has_whole_notices() { stays_with_cause(first, withdrawn, last) }
}

// Every occupancy of `before` is still there with the same last day, apart from those of one lease.
spec fn Book.cuts_only(self, before: Book, cut_lease: Text?) -> Bool {
  every id, was in before.occupancies {
    before.lease_of(id) == cut_lease
      or (@occupancies.get(id) is some(now)
        and now.renews == was.renews
        and now.space.last_day.day_number() == was.space.last_day.day_number())
  }
}

proof fn cutting_spares_other_leases(
  first: Book,
  cutting: Book,
  last: Book,
  id: Text,
  cut: Cut,
  consent: Consent,
  lease: Text,
  right: Right,
) {
  require cutting.is_cutting(first, id, cut, consent), first.lease_cut_short(id, cut) != lease
  claim if last.is_still_backed(first, lease, right) { last.is_still_backed(cutting, lease, right) }

  prove cutting.cuts_only(first, first.lease_cut_short(id, cut))
  prove every key: Text {
    last.became_exercised(first, key) == last.became_exercised(cutting, key)
  }
}

proof fn cutting_then_settling(
  first: Book,
  cutting: Book,
  last: Book,
  id: Text,
  cut: Cut,
  consent: Consent,
) {
  spec cut_lease = first.lease_cut_short(id, cut)

  require cutting.is_cutting(first, id, cut, consent)
  require last.only_eases(cutting),
    last.spares_reservations(cutting, none),
    last.voids_only_leased(cutting, last.today, none)
  require if cutting.has_whole_notices() { last.voids_with_cause(cutting, none) }

  claim last.keeps_terms(first)
  claim if consent is :void_options {
    last.has_given_up_options(first, cut_lease)
      and last.voids_only_leased(first, last.today, cut_lease)
  } else {
    last.spares_reservations(first, none) and last.voids_only_leased(first, last.today, none)
  }

  claim if first.has_whole_notices() {
    cutting.has_whole_notices() and last.voids_with_cause(first, cut_lease)
  }

  prove if first.has_whole_notices() { cutting.has_whole_notices() }
  prove every _, right in last.rights {
    if right.lease is some(lease)
        and cut_lease != lease
        and last.is_still_backed(first, lease, right) {
      last.is_still_backed(cutting, lease, right)
    }
  } by {
    if right.lease is some(lease) and cut_lease != lease {
      cutting_spares_other_leases(first, cutting, last, id, cut, consent, lease, right)
    }
  }
}

// The lease backs each of its live and noticed rights.
spec fn Book.backs_options(self, lease: Text) -> Bool {
  every id, right in @rights {
    if @is_at_stake(id, lease) { @is_backed(lease, right) }
  }
}

proof fn backed_once_cut(first: Book, cutting: Book, id: Text, cut: Cut, lease: Text) {
  require first.can_cut(id, cut, :keep_options), cutting.is_cutting(first, id, cut, :keep_options)
  require first.lease_cut_short(id, cut) == lease
  claim cutting.backs_options(lease)
}

// A term is backed by an earlier one, so this goes through them by their first days, up to `day`.
// Every date's number is between -1,000,000 and 3,000,000.
proof fn backed_terms_stay(first: Book, last: Book, lease: Text, day: Int) {
  require first.backs_options(lease), last.only_eases(first), last.voids_with_cause(first, none)
  require not last.has_lost_notice(first, lease)
  claim every id, right in last.rights {
    if first.is_at_stake(id, lease) and right.space.first_day.day_number() <= day {
      right.standing is not :void
    }
  }

  decreases day + 1_000_000

  if day >= -1_000_000 { backed_terms_stay(first, last, lease, day - 1) }
}

proof fn kept_options_stand(first: Book, cutting: Book, last: Book, id: Text, cut: Cut) {
  require first.can_cut(id, cut, :keep_options), cutting.is_cutting(first, id, cut, :keep_options)
  require last.only_eases(cutting), last.voids_with_cause(cutting, none)
  claim last.keeps_options(first, first.lease_cut_short(id, cut))

  if first.lease_cut_short(id, cut) is some(lease) {
    backed_once_cut(first, cutting, id, cut, lease)
    if not last.has_lost_notice(cutting, lease) {
      backed_terms_stay(cutting, last, lease, 3_000_000)
    }
  }
}

proof fn cause_survives_moving_in(first: Book, moved_in: Book, last: Book) {
  require identical(moved_in.rights, first.rights), moved_in.cuts_only(first, none)
  claim if last.voids_with_cause(moved_in, none) { last.voids_with_cause(first, none) }
}

// `now` is just `was`, except that if it `moves`, it begins the day after `last_day`.
spec fn is_moved_right(was: Right, now: Right, moves: Bool, last_day: Date) -> Bool {
  identical(now, Right { ..was, space: now.space })
    and if moves {
      begins_after(last_day, was.space, now.space)
    } else {
      identical(now.space, was.space)
    }
}

// `now` is just `was`, except that it has its right's first day if it's a notice on one that has
// `moved`, and that it has kept its offer only if that still begins on the first day that they
// share.
spec fn has_followed(
  was: Reservation,
  now: Reservation,
  rights: Map<Text, Right>,
  moved: Set<Text>,
) -> Bool {
  now.status == was.status
    and passes_the_same(Reservation { ..was, space: now.space }, now)
    and (if was.status is :pending and was.exercises is some(id) and moved.has(id) {
      identical(rights.get(id)?.space.first_day, now.space.first_day)
        and identical(now.space.last_day, was.space.last_day)
        and identical(now.space.suites, was.space.suites)
    } else {
      identical(now.space, was.space)
    })
    and if now.offer is some(offer) {
      identical(now.offer, was.offer)
        and rights.get(offer.right) is some(right)
        and offer.space.first_day == max(now.space.first_day, right.space.first_day)
    } else {
      true
    }
}

// Nothing has changed since `before`, except that this occupancy has been extended, and the
// renewals that rested on it have `moved`.
spec fn Book.is_extending(self, before: Book, id: Text, last_day: Date, moved: Set<Text>) -> Bool {
  @today == before.today
    and @has_extended(before, id, last_day)
    and (every key: Text {
      key == id or identical(@occupancies.get(key), before.occupancies.get(key))
    })
    and (every key: Text { moved.has(key) == before.rests_on(key, id) })
    and (every key, _ in @rights { before.rights.has(key) })
    and (every key, was in before.rights {
      @rights.get(key) is some(now) and is_moved_right(was, now, moved.has(key), last_day)
    })
    and (every key, _ in before.reservations { @reservations.has(key) })
    and every key, now in @reservations {
      before.reservations.get(key) is some(was) and has_followed(was, now, @rights, moved)
    }
}

proof fn extending_harms_nobody(
  before: Book,
  after: Book,
  id: Text,
  last_day: Date,
  declined: Set<Text>,
  moved: Set<Text>,
) {
  require before.can_extend(id, last_day, declined), after.is_extending(before, id, last_day, moved)
  claim if before.has_single_occupants() { after.has_single_occupants() }
  claim if before.offers_what_is_shared() { after.offers_what_is_shared() }
  claim if before.has_whole_notices() { after.has_whole_notices() }
  claim after.keeps_next_terms(before)
  claim after.gains_no_claimed_day(before, id, declined)
}

proof fn settling_keeps_extension(
  first: Book,
  extended: Book,
  last: Book,
  id: Text,
  last_day: Date,
  declined: Set<Text>,
  moved: Set<Text>,
) {
  require extended.is_extending(first, id, last_day, moved), last.only_eases(extended)
  require last.spares_occupancies(extended, none), last.spares_reservations(extended, none)
  claim last.has_moved_renewals(first, id, last_day)
  claim last.has_moved_notices(first, id, last_day)
  claim if last.passes_fairly(extended, none) { last.passes_fairly(first, none) }
  claim if extended.keeps_next_terms(first) { last.keeps_next_terms(first) }
  claim if extended.gains_no_claimed_day(first, id, declined) {
    last.gains_no_claimed_day(first, id, declined)
  }
}

// Whatever settling voids after an extension would have had no backing without it either.
proof fn cause_survives_extending(
  first: Book,
  extended: Book,
  last: Book,
  id: Text,
  last_day: Date,
  moved: Set<Text>,
) {
  require extended.is_extending(first, id, last_day, moved)
  require last.only_eases(extended), last.voids_only_leased(extended, last.today, none)
  claim if last.voids_with_cause(extended, none) { last.voids_with_cause(first, none) }
  claim if last.voids_with_cause(extended, none) and first.today <= last_day {
    last.spares_moved_renewals(first, id)
  }

  prove every key, right in last.rights {
    if right.standing is :void
        and first.rights.get(key)?.standing is not some(:void)
        and right.lease is some(lease)
        and last.is_still_backed(first, lease, right) {
      last.is_still_backed(extended, lease, right)
    }
  } by {
    if right.lease is some(lease) {
      still_backed_once_extended(first, extended, last, id, last_day, moved, key, lease)
    }
  }
}

proof fn still_backed_once_extended(
  first: Book,
  extended: Book,
  last: Book,
  id: Text,
  last_day: Date,
  moved: Set<Text>,
  key: Text,
  lease: Text,
) {
  require extended.is_extending(first, id, last_day, moved), last.only_eases(extended)
  require last.rights.get(key)?.lease == lease
  require first.rights.get(key) is some(was) and is_in_force(was, first.today)
  claim if last.is_still_backed(first, lease, last.rights[key]) {
    last.is_still_backed(extended, lease, last.rights[key])
  }

  prove every other: Text {
    last.became_exercised(first, other) == last.became_exercised(extended, other)
  }

  prove if first.is_next_term(last.rights[key]) { extended.is_next_term(last.rights[key]) } by {
    cases moved.has(key)
  }
}
