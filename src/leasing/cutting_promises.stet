// What the claims on ending or removing an occupancy mean.
part of book

// When a cut is allowed.

// The lease that this cut makes shorter. Ending on the same last day leaves it as it was.
spec fn Book.lease_cut_short(self, id: Text, cut: Cut) -> Text? {
  term = try @occupancies.get(id)?.space
  if cut is :end_on(day) and term.last_day <= day { none } else { @lease_of(id) }
}

// This right is live or noticed, and belongs to the lease that's being cut short.
spec fn Book.is_at_stake(self, right_id: Text, cut_lease: Text?) -> Bool {
  @rights.get(right_id) is some(right)
    and cut_lease is not none
    and right.lease == cut_lease
    and is_in_force(right, @today)
}

// Any new last day is in the occupancy's term. Each option that's at stake is to be voided, or else
// is to be kept and would still be backed.
spec fn Book.can_cut(self, id: Text, cut: Cut, consent: Consent) -> Bool {
  term = @occupancies.get(id)?.space else return false
  if cut is :end_on(day) and not term.first_day <= day <= term.last_day { return false }
  lease = @lease_cut_short(id, cut) else return true
  consent is :void_options or every right_id, right in @rights {
    if @is_at_stake(right_id, lease) {
      consent is :keep_options
        and @is_running_after(id, cut, lease)
        and (right.kind is not :renewal
          or @is_followed_after(id, cut, lease, right.space.first_day.day_number()))
    }
  }
}

// Like `is_running`, but as if that occupancy of the lease had been cut.
spec fn Book.is_running_after(self, id: Text, cut: Cut, lease: Text) -> Bool {
  (cut is :end_on(day) and @today <= day)
    or (any key, it in @occupancies {
      key != id and is_part_of(lease, key, it) and @today <= it.space.last_day
    })
    or any _, it in @rights { it.standing is :noticed and is_renewal_of(lease, it) }
}

// The same for `is_followed_on`, of a term that begins on the day `first`.
spec fn Book.is_followed_after(self, id: Text, cut: Cut, lease: Text, first: Int) -> Bool {
  (cut is :end_on(day) and day.day_number() == first - 1)
    or (any key, it in @occupancies {
      key != id and is_part_of(lease, key, it) and it.space.last_day.day_number() == first - 1
    })
    or any _, it in @rights {
      is_renewal_of(lease, it)
        and is_in_force(it, @today)
        and it.space.last_day.day_number() == first - 1
    }
}

// What it does.

// The occupancy has the tenant, the suites and the first day that it had `before`, and ends on this
// day, which is no later.
spec fn Book.has_ended_early(self, before: Book, id: Text, last_day: Date) -> Bool {
  before.occupancies.get(id) is some(was)
    and @occupancies.get(id) is some(now)
    and now.tenant == was.tenant
    and now.space.last_day == last_day
    and now.space.first_day == was.space.first_day
    and identical(now.space.suites, was.space.suites)
    and last_day <= was.space.last_day
}

// Each right that was at stake is void, and its pending notice is withdrawn. Every other
// reservation is spared, as in `spares_reservations`.
spec fn Book.has_given_up_options(self, before: Book, cut_lease: Text?) -> Bool {
  (every id: Text {
    if before.is_at_stake(id, cut_lease) { @rights.get(id)?.standing is some(:void) }
  })
    and every id, was in before.reservations {
      @reservations.get(id) is some(now)
        and is_same_request(was, now)
        and identical(now.space, was.space)
        and if before.is_notice_at_stake(was, cut_lease) {
          now.status is :withdrawn
        } else {
          now.status == was.status or (was.status is :pending and @has_cause_to_end(now))
        }
    }
}

spec fn Book.is_notice_at_stake(self, reservation: Reservation, cut_lease: Text?) -> Bool {
  reservation.status is :pending
    and reservation.exercises is some(right_id)
    and @is_at_stake(right_id, cut_lease)
}

// Every right that was at stake still stands, or has been used. That's unless one of the lease's
// notices came to nothing, as it may in a Book that was due to be settled.
spec fn Book.keeps_options(self, before: Book, lease: Text?) -> Bool {
  @has_lost_notice(before, lease) or every id, right in @rights {
    if before.is_at_stake(id, lease) { is_in_force(right, @today) or right.standing is :exercised }
  }
}

spec fn Book.has_lost_notice(self, before: Book, lease: Text?) -> Bool {
  any id, was in before.rights {
    was.lease == lease
      and was.standing is :noticed
      and @rights.get(id)?.standing is not some(:noticed | :exercised)
  }
}
