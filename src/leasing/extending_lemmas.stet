// Why extending an occupancy, and then settling, keeps the promises.
part of book

// `now` is just `was`, except that if it `moves`, it begins the day after `last_day`.
spec fn is_moved_right(was: Right, now: Right, moves: Bool, last_day: Date) -> Bool {
  identical(now, Right { ..was, space: now.space })
    and if moves {
      begins_after(last_day, was.space, now.space)
    } else {
      identical(now.space, was.space)
    }
}

// `now` is just `was`, except that it has its right's first day if it's a notice on one that has
// `moved`, and that it has kept its offer only if that still begins on the first day that they
// share.
spec fn has_followed(
  was: Reservation,
  now: Reservation,
  rights: Map<Text, Right>,
  moved: Set<Text>,
) -> Bool {
  now.status == was.status
    and passes_the_same(Reservation { ..was, space: now.space }, now)
    and (if was.status is :pending and was.exercises is some(id) and moved.has(id) {
      identical(rights.get(id)?.space.first_day, now.space.first_day)
        and identical(now.space.last_day, was.space.last_day)
        and identical(now.space.suites, was.space.suites)
    } else {
      identical(now.space, was.space)
    })
    and if now.offer is some(offer) {
      identical(now.offer, was.offer)
        and rights.get(offer.right) is some(right)
        and offer.space.first_day == max(now.space.first_day, right.space.first_day)
    } else {
      true
    }
}

// Nothing has changed since `before`, except that this occupancy has been extended, and the
// renewals that rested on it have `moved`.
spec fn Book.is_extending(self, before: Book, id: Text, last_day: Date, moved: Set<Text>) -> Bool {
  @today == before.today
    and @has_extended(before, id, last_day)
    and (every key: Text {
      key == id or identical(@occupancies.get(key), before.occupancies.get(key))
    })
    and (every key: Text { moved.has(key) == before.rests_on(key, id) })
    and (every key, _ in @rights { before.rights.has(key) })
    and (every key, was in before.rights {
      @rights.get(key) is some(now) and is_moved_right(was, now, moved.has(key), last_day)
    })
    and (every key, _ in before.reservations { @reservations.has(key) })
    and every key, now in @reservations {
      before.reservations.get(key) is some(was) and has_followed(was, now, @rights, moved)
    }
}

proof fn extending_harms_nobody(
  before: Book,
  after: Book,
  id: Text,
  last_day: Date,
  declined: Set<Text>,
  moved: Set<Text>,
) {
  require before.can_extend(id, last_day, declined), after.is_extending(before, id, last_day, moved)
  claim if before.has_single_occupants() { after.has_single_occupants() }
  claim if before.offers_what_is_shared() { after.offers_what_is_shared() }
  claim if before.has_whole_notices() { after.has_whole_notices() }
  claim after.keeps_next_terms(before)
  claim after.gains_no_claimed_day(before, id, declined)
}

proof fn settling_keeps_extension(
  first: Book,
  extended: Book,
  last: Book,
  id: Text,
  last_day: Date,
  declined: Set<Text>,
  moved: Set<Text>,
) {
  require extended.is_extending(first, id, last_day, moved), last.only_eases(extended)
  require last.spares_occupancies(extended, none), last.spares_reservations(extended, none)
  claim last.has_moved_renewals(first, id, last_day)
  claim last.has_moved_notices(first, id, last_day)
  claim if last.passes_fairly(extended, none) { last.passes_fairly(first, none) }
  claim if extended.keeps_next_terms(first) { last.keeps_next_terms(first) }
  claim if extended.gains_no_claimed_day(first, id, declined) {
    last.gains_no_claimed_day(first, id, declined)
  }
}

// Whatever settling voids after an extension would have had no backing without it either.
proof fn cause_survives_extending(
  first: Book,
  extended: Book,
  last: Book,
  id: Text,
  last_day: Date,
  moved: Set<Text>,
) {
  require extended.is_extending(first, id, last_day, moved)
  require last.only_eases(extended), last.voids_only_leased(extended, last.today, none)
  claim if last.voids_with_cause(extended, none) { last.voids_with_cause(first, none) }
  claim if last.voids_with_cause(extended, none) and first.today <= last_day {
    last.spares_moved_renewals(first, id)
  }

  prove every key, right in last.rights {
    if right.standing is :void
        and first.rights.get(key)?.standing is not some(:void)
        and right.lease is some(lease)
        and last.is_still_backed(first, lease, right) {
      last.is_still_backed(extended, lease, right)
    }
  } by {
    if right.lease is some(lease) {
      still_backed_once_extended(first, extended, last, id, last_day, moved, key, lease)
    }
  }
}

proof fn still_backed_once_extended(
  first: Book,
  extended: Book,
  last: Book,
  id: Text,
  last_day: Date,
  moved: Set<Text>,
  key: Text,
  lease: Text,
) {
  require extended.is_extending(first, id, last_day, moved), last.only_eases(extended)
  require last.rights.get(key)?.lease == lease
  require first.rights.get(key) is some(was) and is_in_force(was, first.today)
  claim if last.is_still_backed(first, lease, last.rights[key]) {
    last.is_still_backed(extended, lease, last.rights[key])
  }

  prove every other: Text {
    last.became_exercised(first, other) == last.became_exercised(extended, other)
  }

  prove if first.is_next_term(last.rights[key]) { extended.is_next_term(last.rights[key]) } by {
    cases moved.has(key)
  }
}
