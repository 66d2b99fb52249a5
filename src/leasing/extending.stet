// How a tenant stays longer, in the same occupancy and so in the same lease.
part of book

// Moves an occupancy's last day later, along with the first day of each renewal that rests on it.
// `declined` names the first offers whose tenants have turned down the added days.
pub fn Book.extend_occupancy(edit self, id: Str, last_day: Date, declined: Set<Text> = Set()) {
  claim succeeds == (old self).can_extend(id, last_day, declined)
  claim @spares_occupancies(old self, id)
  claim if succeeds { @has_extended(old self, id, last_day) }
  claim if succeeds { @has_moved_renewals(old self, id, last_day) }
  claim if succeeds { @has_moved_notices(old self, id, last_day) }

  // No tenant's renewal is left without the occupancy that it follows, or lost by moving.
  claim @keeps_next_terms(old self)
  claim if (old @today) <= last_day and (old self).has_whole_notices() {
    @spares_moved_renewals(old self, id)
  }

  // The occupancy gains no suite on any day that a tenant has a right to, and hasn't declined.
  claim @gains_no_claimed_day(old self, id, declined)

  @check_extension(id, last_day, declined)
  moving = @renewals_resting_on(id)
  @occupancies[id].space.last_day = last_day
  move_renewals(edit @rights, moving, last_day)
  follow_renewals(edit @reservations, @rights, moving, @today)
  spec extended = self
  proof extending_harms_nobody(old self, extended, id, last_day, declined, moving)
  @settle()
  proof cause_survives_extending(old self, extended, self, id, last_day, moving)
  proof settling_keeps_extension(old self, extended, self, id, last_day, declined, moving)
}

fn Book.check_extension(self, id: Str, last_day: Date, declined: Set<Text>) {
  claim succeeds == @can_extend(id, last_day, declined)

  term = @occupancies.get(id)?.space else fail Refusal.not_found
  if last_day < term.last_day { fail Refusal.not_later }
  if last_day == term.last_day { return }
  if @is_occupied(added_days(term, last_day)) { fail Refusal.occupied }
  if @renewals_resting_on(id).any(key => @rights[key].space.last_day <= last_day) {
    fail Refusal.has_renewal
  }

  if not @options_in_way(id, last_day, declined).is_empty() { fail Refusal.option_in_way }
}

// The ids of the rights that keep an occupancy from being extended to this later day, in the order
// that they were recorded.
pub fn Book.options_in_way(
  self,
  id: Str,
  last_day: Date,
  declined: Set<Text> = Set(),
) -> List<Text> {
  claim every key: Text {
    result.has(key) == @stops_extension(key, id, last_day, declined)
  }

  (added, moving) = (added_days(@occupancies[id].space, last_day), @renewals_resting_on(id))
  @rights.filter_map<Text>((key, it) => {
    if it.kind is :first_offer(_) and declined.has(key) { return none }
    is_covering = it.space.overlaps(added) and it.is_live_or_noticed(@today)
    if is_covering and not moving.has(key) { key } else { none }
  }).sorted()
}

fn added_days(term: Space, last_day: Date) -> Space {
  require term.last_day < last_day
  claim every other: Space {
    collide(other, result) == meets_added_days(other, term, last_day)
  }

  first_day = term.last_day.plus_days(1) else panic("last_day is later")
  Space { suites: term.suites, first_day, last_day }
}

// The ids of the live and noticed renewals that begin the day after this occupancy ends, and after
// no other occupancy of its lease. They would no longer follow on if they didn't move with it.
fn Book.renewals_resting_on(self, id: Str) -> Set<Text> {
  claim every key: Text { result.has(key) == @rests_on(key, id) }

  (term, lease) = (@occupancies[id].space, @occupancies[id].lease(id))
  ends_with_another = @occupancies.any((key, it) => {
    key != id and it.space.last_day == term.last_day and it.lease(key) == lease
  })

  if ends_with_another { return Set() }
  Set.of(@rights.filter_map<Text>((key, it) => {
    is_next = it.space.follows(term) and it.renews() == lease
    if is_next and it.is_live_or_noticed(@today) { key } else { none }
  }))
}

// Has each of these renewals begin the day after `last_day`.
fn move_renewals(edit rights: Map<Text, Right>, ids: Set<Text>, last_day: Date) {
  claim every id, _ in rights { (old rights).has(id) }
  claim every id, was in old rights {
    rights.get(id) is some(now) and is_moved_right(was, now, ids.has(id), last_day)
  }

  for id in ids {
    invariant every key, _ in rights { (old rights).has(key) }
    invariant every key, was in old rights {
      rights.get(key) is some(now)
        and is_moved_right(was, now, ids.has(key) and not _rest.has(key), last_day)
    }

    rights[id].space.first_day = last_day.plus_days(1) else panic("the renewal ends later")
  }
}

// Brings every reservation into line with the renewals that have `moved`.
fn follow_renewals(
  edit reservations: Map<Text, Reservation>,
  rights: Map<Text, Right>,
  moved: Set<Text>,
  today: Date,
) {
  claim every id, _ in old reservations { reservations.has(id) }
  claim every id, now in reservations {
    (old reservations).get(id) is some(was) and has_followed(was, now, rights, moved)
  }

  for _, edit reservation in reservations {
    invariant every key, now in reservations {
      (old reservations).get(key) is some(was)
        and if _rest.has(key) { identical(now, was) } else { has_followed(was, now, rights, moved) }
    }

    follow(edit reservation, rights, moved, today)
  }
}

// A pending notice on a renewal that has `moved` gets its first day. A tenant who would now be
// offered less loses that offer, and settling makes a new one if it's still needed.
fn follow(edit reservation: Reservation, rights: Map<Text, Right>, moved: Set<Text>, today: Date) {
  claim has_followed(old reservation, reservation, rights, moved)

  if reservation.status is :pending and reservation.exercises is some(id) and moved.has(id) {
    reservation.space.first_day = rights[id].space.first_day
  }

  offer = reservation.offer else return
  shared_from = max(reservation.space.first_day, rights[offer.right].space.first_day)
  if offer.space.first_day != shared_from { reservation.close_offer(:withdrawn, today) }
}
