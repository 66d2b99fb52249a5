// Why a right becomes void just when its lease no longer backs it. backing_lemmas.stet shows that
// those rights are the ones that are found.
part of book

// What voiding may change.

// Nothing has changed since `before`, except that these rights are void if they're gone by today.
spec fn Book.has_voided(self, before: Book, last_days: Map<Text, DayNumber>) -> Bool {
  @today == before.today
    and identical(@occupancies, before.occupancies)
    and identical(@reservations, before.reservations)
    and (every id, _ in @rights { before.rights.has(id) })
    and every id, was in before.rights {
      if is_gone(last_days, id, @today) {
        was.standing is :held and identical(@rights.get(id), Right { ..was, standing: :void })
      } else {
        identical(@rights.get(id), was)
      }
    }
}

proof fn backed_once_voided(
  before: Book,
  after: Book,
  last_days: Map<Text, DayNumber>,
  lease: Text,
  right: Right,
) {
  require after.has_voided(before, last_days)
  claim after.is_backed(lease, right) == backing.is_backed_without(last_days, before, lease, right)

  prove after.is_running(lease) == before.is_running(lease)
}

// Nothing has changed since `before`, except that some rights of these leases are void, with cause.
spec fn Book.is_voiding(self, before: Book, leases: Set<Text>, since: Date) -> Bool {
  @today == before.today
    and identical(@occupancies, before.occupancies)
    and identical(@reservations, before.reservations)
    and (every id, _ in @rights { before.rights.has(id) })
    and every id, was in before.rights {
      identical(@rights.get(id), was)
        or (identical(@rights.get(id), Right { ..was, standing: :void })
          and was.standing is :held
          and since <= was.notice_until
          and was.lease is some(lease)
          and leases.has(lease)
          and not @is_backed(lease, was))
    }
}

proof fn voiding_eases(before: Book, after: Book, leases: Set<Text>, since: Date) {
  require after.is_voiding(before, leases, since)
  claim after.only_eases(before)
  claim every id: Text {
    if before.has_turn(id) { after.has_turn(id) }
  }
}

// No right becomes void without a cause.

// Each renewal that has been exercised since `before` is now an occupancy of its lease.
spec fn Book.houses_renewals(self, before: Book) -> Bool {
  every right_id, right in @rights {
    if @became_exercised(before, right_id)
        and right.kind is :renewal
        and right.lease is some(lease) {
      @today <= right.space.last_day and any _, it in @occupancies {
        it.renews == lease and it.space.last_day == right.space.last_day
      }
    }
  }
}

proof fn step_houses_renewals(first: Book, second: Book, third: Book, id: Text) {
  require second.houses_renewals(first), second.has_whole_notices(), third.is_step(second, id)
  claim third.houses_renewals(first)
}

proof fn step_voids_nothing(first: Book, second: Book, third: Book, id: Text) {
  require second.voids_only_leased(first, second.today, none), third.moves_only(second, id)
  claim third.voids_only_leased(first, third.today, none)
  claim third.voids_with_cause(second, none)
  claim every key, right in third.rights {
    if right.standing is :void { second.rights.get(key)?.standing is some(:void) }
  }
}

// Easing gives no right its backing back.
proof fn stays_unbacked(first: Book, second: Book, third: Book, lease: Text, right: Right) {
  require third.only_eases(second), second.only_eases(first)
  claim if third.is_still_backed(first, lease, right) {
    second.is_still_backed(first, lease, right)
  }
}

proof fn stays_with_cause(first: Book, second: Book, third: Book) {
  require second.voids_with_cause(first, none), third.only_eases(second), second.only_eases(first)
  require every id, right in third.rights {
    if right.standing is :void
        and second.rights.get(id)?.standing is not some(:void)
        and right.lease is some(lease) {
      not third.is_still_backed(first, lease, right)
    }
  }

  claim third.voids_with_cause(first, none)

  prove every id, right in third.rights {
    if right.standing is :void
        and second.rights.get(id)?.standing is some(:void)
        and first.rights.get(id)?.standing is not some(:void)
        and right.lease is some(lease) {
      not third.is_still_backed(first, lease, right)
    }
  } by {
    if right.lease is some(lease) {
      stays_unbacked(first, second, third, lease, second.rights[id])
    }
  }
}

proof fn still_backed_is_backed(first: Book, book: Book, lease: Text, right: Right) {
  require book.houses_renewals(first), book.spares_occupancies(first, none)
  claim if book.is_still_backed(first, lease, right) { book.is_backed(lease, right) }
}

proof fn voiding_has_cause(first: Book, second: Book, third: Book, leases: Set<Text>, since: Date) {
  require second.houses_renewals(first),
    second.spares_occupancies(first, none),
    second.only_eases(first)
  require second.voids_with_cause(first, none), third.is_voiding(second, leases, since)
  claim third.houses_renewals(first)
  claim third.voids_with_cause(first, none)

  voiding_eases(second, third, leases, since)
  prove third.houses_renewals(first)
  prove third.spares_occupancies(first, none)
  prove every id, right in third.rights {
    if right.standing is :void
        and second.rights.get(id)?.standing is not some(:void)
        and right.lease is some(lease) {
      not third.is_still_backed(first, lease, right)
    }
  } by {
    if right.lease is some(lease) { still_backed_is_backed(first, third, lease, right) }
  }

  stays_with_cause(first, second, third)
}

proof fn voiding_keeps_settling(first: Book, second: Book, third: Book, leases: Set<Text>) {
  require second.is_settling(first), third.is_voiding(second, leases, second.today)
  claim third.is_settling(first)

  voiding_eases(second, third, leases, second.today)
  stays_eased(first, second, third)
  stays_clear(first, second, third)
  stays_most_senior(first, second, third)
  if first.has_whole_notices() {
    voiding_has_cause(first, second, third, leases, second.today)
  }
}

// Every occupancy of `before` is still there with the same last day, apart from those of one lease.
spec fn Book.cuts_only(self, before: Book, cut_lease: Text?) -> Bool {
  every id, was in before.occupancies {
    before.lease_of(id) == cut_lease
      or (@occupancies.get(id) is some(now)
        and now.renews == was.renews
        and now.space.last_day.day_number() == was.space.last_day.day_number())
  }
}

// Accepting a first offer only adds an occupancy, so it takes no right's backing away.
proof fn cause_survives_moving_in(first: Book, moved_in: Book, last: Book) {
  require identical(moved_in.rights, first.rights), moved_in.cuts_only(first, none)
  claim if last.voids_with_cause(moved_in, none) { last.voids_with_cause(first, none) }
}

// No live right is left without its backing.

// `backs_live_rights`, for just these leases.
spec fn Book.backs(self, leases: Set<Text>) -> Bool {
  every _, right in @rights {
    if right.standing is :held
        and @today <= right.notice_until
        and right.lease is some(lease)
        and leases.has(lease) {
      @is_backed(lease, right)
    }
  }
}

// The lease of the right that reservation `id` gave notice on, if that notice has ended.
spec fn Book.lease_of_ended(self, id: Text) -> Text? {
  notice = try @reservations.get(id)
  if notice.status is :pending { none } else { @rights.get(try notice.exercises)?.lease }
}

// A lease's backing rests on its own rights and occupancies alone.
spec fn Book.leaves_lease_alone(self, before: Book, lease: Text) -> Bool {
  @today == before.today
    and (every id, it in before.occupancies { identical(@occupancies.get(id), it) })
    and (every id, it in before.rights {
      if it.lease == lease { identical(@rights.get(id), it) }
    })
    and every id, it in @rights {
      if it.lease == lease { identical(before.rights.get(id), it) }
    }
}

proof fn stays_backed(before: Book, after: Book, changed: Set<Text>) {
  require before.backs_live_rights(), after.backs(changed)
  require every lease: Text {
    changed.has(lease) or after.leaves_lease_alone(before, lease)
  }

  claim after.backs_live_rights()
}

proof fn step_spares_other_leases(before: Book, after: Book, id: Text) {
  require after.moves_only(before, id)
  claim every lease: Text {
    after.lease_of_ended(id) == lease or after.leaves_lease_alone(before, lease)
  }
}

proof fn step_keeps_backing(before: Book, after: Book, id: Text) {
  require before.backs_live_rights(), after.moves_only(before, id)
  claim if after.lease_of_ended(id) is none { after.backs_live_rights() }

  step_spares_other_leases(before, after, id)
  if after.lease_of_ended(id) is none { stays_backed(before, after, Set()) }
}

proof fn voiding_restores_backing(
  first: Book,
  second: Book,
  third: Book,
  id: Text,
  leases: Set<Text>,
) {
  require first.backs_live_rights(), second.moves_only(first, id)
  require second.lease_of_ended(id) is some(lease) and leases.has(lease)
  require third.is_voiding(second, leases, second.today), third.backs(leases)
  claim third.backs_live_rights()

  step_spares_other_leases(first, second, id)
  prove every lease: Text { leases.has(lease) or third.leaves_lease_alone(second, lease) }
  stays_backed(first, third, leases)
}

// Catching up after an outage.

// It's the same request for the same space, and the same rights have let it go by.
spec fn passes_the_same(was: Reservation, now: Reservation) -> Bool {
  is_same_request(was, now) and identical(now.space, was.space) and every id: Text {
    if has_passed(id, was) or has_passed(id, now) {
      now.closed_offers.get(id) == was.closed_offers.get(id)
    }
  }
}

spec fn only_withdraws_offers(
  before: Map<Text, Reservation>,
  after: Map<Text, Reservation>,
) -> Bool {
  (every id, _ in before { after.has(id) }) and every id, now in after {
    before.get(id) is some(was)
      and now.status == was.status
      and passes_the_same(was, now)
      and (now.offer is none or identical(now.offer, was.offer))
  }
}

proof fn catching_up_has_cause(
  first: Book,
  voided: Book,
  withdrawn: Book,
  last: Book,
  leases: Set<Text>,
  since: Date,
) {
  require voided.is_voiding(first, leases, since),
    only_withdraws_offers(voided.reservations, withdrawn.reservations)
  require withdrawn.today == voided.today,
    identical(withdrawn.rights, voided.rights),
    identical(withdrawn.occupancies, voided.occupancies)
  require last.only_eases(withdrawn)
  require if withdrawn.has_whole_notices() { last.voids_with_cause(withdrawn, none) }
  claim if first.has_whole_notices() {
    withdrawn.has_whole_notices() and last.voids_with_cause(first, none)
  }

  voiding_eases(first, voided, leases, since)
  prove withdrawn.only_eases(first)
  easing_keeps_whole_notices(first, withdrawn)
  prove every id, right in withdrawn.rights {
    if right.standing is :void
        and first.rights.get(id)?.standing is not some(:void)
        and right.lease is some(lease) {
      not withdrawn.is_still_backed(first, lease, right)
    }
  } by {
    if right.lease is some(lease) { still_backed_is_backed(first, withdrawn, lease, right) }
  }

  prove every _, right in last.rights {
    if right.lease is some(lease) {
      last.is_still_backed(first, lease, right) == last.is_still_backed(withdrawn, lease, right)
    }
  }

  if first.has_whole_notices() { stays_with_cause(first, withdrawn, last) }
}
