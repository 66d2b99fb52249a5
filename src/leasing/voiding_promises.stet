// What the claims on leases, and on the rights that end with them, mean.
part of book

// When a lease backs a right.

// The id of the lease that this occupancy is part of.
spec fn Book.lease_of(self, id: Text) -> Text? { (try @occupancies.get(id)).renews else id }

pub spec fn is_part_of(lease: Text, id: Text, occupancy: Occupancy) -> Bool {
  occupancy.renews == lease or (occupancy.renews is none and id == lease)
}

pub spec fn is_renewal_of(lease: Text, right: Right) -> Bool {
  right.kind is :renewal and right.lease == lease
}

spec fn comes_next(earlier: Space, later: Space) -> Bool {
  later.first_day.day_number() - earlier.last_day.day_number() == 1
}

// The lease hasn't run out.
pub spec fn Book.is_running(self, lease: Text) -> Bool {
  (any id, it in @occupancies { is_part_of(lease, id, it) and @today <= it.space.last_day })
    or any _, it in @rights { it.standing is :noticed and is_renewal_of(lease, it) }
}

spec fn Book.is_followed_on(self, lease: Text, term: Space) -> Bool {
  (any id, it in @occupancies { is_part_of(lease, id, it) and comes_next(it.space, term) })
    or any _, it in @rights {
      is_renewal_of(lease, it) and comes_next(it.space, term) and is_in_force(it, @today)
    }
}

// The right's lease hasn't run out, and if it's a renewal, it follows on.
spec fn Book.is_backed(self, lease: Text, right: Right) -> Bool {
  @is_running(lease) and (right.kind is not :renewal or @is_followed_on(lease, right.space))
}

// No right that's still live has outlasted its lease, or the term before it.
spec fn Book.backs_live_rights(self) -> Bool {
  every _, right in @rights {
    if right.standing is :held and @today <= right.notice_until and right.lease is some(lease) {
      @is_backed(lease, right)
    }
  }
}

// When a right may become void.

// Each right that has become void since `before` has a lease. Unless that's the `cut_lease`, the
// right hadn't expired by the day `since`.
spec fn Book.voids_only_leased(self, before: Book, since: Date, cut_lease: Text?) -> Bool {
  every id, right in @rights {
    if right.standing is :void and before.rights.get(id)?.standing is not some(:void) {
      right.lease is not none
        and (since <= right.notice_until
          or (right.lease == cut_lease and before.rights.get(id)?.standing is some(:noticed)))
    }
  }
}

// Each right that has become void since `before` belongs to the `cut_lease`, or its lease has run
// out, or it's a renewal that no longer follows on.
spec fn Book.voids_with_cause(self, before: Book, cut_lease: Text?) -> Bool {
  every id, right in @rights {
    if right.standing is :void
        and before.rights.get(id)?.standing is not some(:void)
        and right.lease is some(lease) {
      cut_lease == lease or not @is_still_backed(before, lease, right)
    }
  }
}

// Like `is_backed`, but a lease's occupancies are those that it had `before`, and the terms that
// have been renewed since.
spec fn Book.is_still_backed(self, before: Book, lease: Text, right: Right) -> Bool {
  is_running = (any id, it in before.occupancies {
    is_part_of(lease, id, it) and @today <= it.space.last_day
  })
    or any id, it in @rights {
      is_renewal_of(lease, it) and (it.standing is :noticed or @became_exercised(before, id))
    }

  follows_on = (any id, it in before.occupancies {
    is_part_of(lease, id, it) and comes_next(it.space, right.space)
  })
    or any id, it in @rights {
      is_renewal_of(lease, it)
        and comes_next(it.space, right.space)
        and (is_in_force(it, @today) or @became_exercised(before, id))
    }

  is_running and (right.kind is not :renewal or follows_on)
}
