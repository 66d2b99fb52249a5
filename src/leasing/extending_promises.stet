// What the claims on extending an occupancy mean.
part of book

// When an extension is allowed.

// The day is no earlier than the occupancy's last. If it's later, the added days are vacant, each
// renewal that rests on the occupancy ends later still, and no other right is in the way.
spec fn Book.can_extend(self, id: Text, last_day: Date, declined: Set<Text>) -> Bool {
  term = @occupancies.get(id)?.space else return false
  if last_day <= term.last_day { return last_day == term.last_day }
  (every _, other in @occupancies { not meets_added_days(other.space, term, last_day) })
    and (every right_id, right in @rights {
      if @rests_on(right_id, id) { last_day < right.space.last_day }
    })
    and every right_id, _ in @rights { not @stops_extension(right_id, id, last_day, declined) }
}

// The right is live or noticed, covers one of the added days, wouldn't move and hasn't declined.
spec fn Book.stops_extension(
  self,
  right_id: Text,
  id: Text,
  last_day: Date,
  declined: Set<Text>,
) -> Bool {
  right = @rights.get(right_id) else return false
  term = @occupancies.get(id)?.space else return false
  is_in_force(right, @today)
    and meets_added_days(right.space, term, last_day)
    and not @rests_on(right_id, id)
    and not has_declined(right_id, right, declined)
}

// Naming a renewal or an expansion counts for nothing.
spec fn has_declined(right_id: Text, right: Right, declined: Set<Text>) -> Bool {
  declined.has(right_id) and right.kind is not :renewal | :expansion
}

// `other` has one of the term's suites on a day that's after the term, and no later than
// `last_day`.
spec fn meets_added_days(other: Space, term: Space, last_day: Date) -> Bool {
  term.last_day < other.last_day
    and other.first_day <= last_day
    and any suite in other.suites { term.suites.has(suite) }
}

// The right is a live or noticed renewal that comes next after this occupancy of its lease, and
// after no other.
spec fn Book.rests_on(self, right_id: Text, id: Text) -> Bool {
  right = @rights.get(right_id) else return false
  term = @occupancies.get(id)?.space else return false
  lease = @lease_of(id) else return false
  is_renewal_of(lease, right)
    and is_in_force(right, @today)
    and comes_next(term, right.space)
    and every key, other in @occupancies {
      key == id or not (is_part_of(lease, key, other) and comes_next(other.space, right.space))
    }
}

// What it does.

// The occupancy is just as it was in `before`, except that it ends on this day, which is no
// earlier.
spec fn Book.has_extended(self, before: Book, id: Text, last_day: Date) -> Bool {
  before.occupancies.get(id) is some(was)
    and @occupancies.get(id) is some(now)
    and was.space.last_day <= last_day
    and identical(now, Occupancy { ..was, space: Space { ..was.space, last_day } })
}

// Like `keeps_terms`, but each renewal that rested on this occupancy now begins the day after
// `last_day`.
spec fn Book.has_moved_renewals(self, before: Book, id: Text, last_day: Date) -> Bool {
  every right_id, was in before.rights {
    @rights.get(right_id) is some(now)
      and has_same_terms(Right { ..was, space: now.space }, now)
      and if before.rests_on(right_id, id) {
        begins_after(last_day, was.space, now.space)
      } else {
        identical(now.space, was.space)
      }
  }
}

// `now` has the suites and the last day that `was` has, and begins the day after `day`.
spec fn begins_after(day: Date, was: Space, now: Space) -> Bool {
  identical(now.suites, was.suites)
    and identical(now.last_day, was.last_day)
    and now.first_day.day_number() == day.day_number() + 1
}

// Like `spares_reservations`, but a pending notice on a renewal that rested on this occupancy now
// begins the day after `last_day`.
spec fn Book.has_moved_notices(self, before: Book, id: Text, last_day: Date) -> Bool {
  every key, was in before.reservations {
    @reservations.get(key) is some(now)
      and is_same_request(was, now)
      and (now.status == was.status or (was.status is :pending and @has_cause_to_end(now)))
      and if was.status is :pending
          and was.exercises is some(right_id)
          and before.rests_on(right_id, id) {
            begins_after(last_day, was.space, now.space)
          } else {
            identical(now.space, was.space)
          }
  }
}

// Whom it must not harm.

// Each live or noticed renewal that came next after one of its lease's occupancies still does.
spec fn Book.keeps_next_terms(self, before: Book) -> Bool {
  every id, was in before.rights {
    if is_in_force(was, before.today) and before.is_next_term(was) {
      @rights.get(id) is some(now) and @is_next_term(now)
    }
  }
}

// No renewal that rested on this occupancy has become void.
spec fn Book.spares_moved_renewals(self, before: Book, id: Text) -> Bool {
  every right_id, right in @rights {
    if before.rests_on(right_id, id) { right.standing is not :void }
  }
}

// If the occupancy has a suite on a day that it didn't `before`, no right that was live or noticed
// still covers that, unless it has declined.
spec fn Book.gains_no_claimed_day(self, before: Book, id: Text, declined: Set<Text>) -> Bool {
  was = before.occupancies.get(id) else return true
  now = @occupancies.get(id) else return true
  every right_id, right in before.rights {
    every suite: Text, day: Date {
      if is_in_force(right, before.today)
          and not has_declined(right_id, right, declined)
          and @rights.get(right_id)?.space is some(claimed)
          and claimed.includes(suite, day)
          and now.space.includes(suite, day) {
        was.space.includes(suite, day)
      }
    }
  }
}
