// How options are tied to the leases that granted them. A lease has its first occupancy's id.
part of book

// The id of the lease that occupancy `id` is part of.
pub fn Occupancy.lease(self, id: Str) -> Str {
  if @renews is some(lease) { lease } else { id }
}

// Returns the id of the lease that a new right belongs to. `named` is any of its occupancies.
fn Book.lease_for(self, right: Right, named: Str) -> Text {
  occupancy = @occupancies.get(named) else fail Refusal.unknown_lease
  lease = occupancy.lease(named)
  if occupancy.tenant != right.tenant { fail Refusal.wrong_tenant }
  if @has_run_out(lease) { fail Refusal.lease_ended }
  if right.kind is :renewal and not @follows_on(lease, right.space) { fail Refusal.gap }
  lease
}

fn Book.has_run_out(self, lease: Str) -> Bool {
  claim result == not @is_running(lease)

  not @occupancies.any((id, it) => @today <= it.space.last_day and it.lease(id) == lease)
    and not @rights.any((_, it) => it.standing is :noticed and it.renews() == lease)
}

fn Book.follows_on(self, lease: Str, term: Space) -> Bool {
  claim result == @is_followed_on(lease, term)

  @follows_occupancy(lease, term) or @rights.any((_, it) => {
    term.follows(it.space) and it.renews() == lease and not it.has_ended(@today)
  })
}

fn Book.follows_occupancy(self, lease: Str, term: Space) -> Bool {
  @occupancies.any((id, it) => term.follows(it.space) and it.lease(id) == lease)
}

// The ids of the leases that have a right which is held or noticed.
pub fn Book.leases(self) -> Set<Text> {
  claim every _, right in @rights {
    if right.standing is :held and right.lease is some(lease) { result.has(lease) }
  }

  Set.of(@rights.filter_map((_, it) => {
    if it.standing is :held | :noticed { it.lease } else { none }
  }))
}

// Voids each right of these leases that was live when its lease ran out, or when it stopped
// following on. That was on the day `since` at the earliest.
fn Book.void_unbacked(edit self, leases: Set<Text>, since: Date) {
  claim @is_voiding(old self, leases, since)
  claim if since <= @today { @backs(leases) }

  last_days = backing.last_days(self, leases, since)
  gone = last_days.filter((_, last_day) => last_day < @today.day_number())
  ids = Set.of(gone.keys())
  prove every id: Text { ids.has(id) == is_gone(last_days, id, @today) }
  make_void(edit @rights, ids)
  prove @has_voided(old self, last_days)
  prove every _, right in old @rights {
    if right.lease is some(lease) {
      @is_backed(lease, right) == backing.is_backed_without(last_days, old self, lease, right)
    }
  } by {
    if right.lease is some(lease) { backed_once_voided(old self, self, last_days, lease, right) }
  }
}

// Settles a Book that has been due since that day. After an outage, a right that became void before
// it would have expired is still void, and its offers were withdrawn before they could lapse.
pub fn Book.catch_up(edit self, since: Date) {
  claim @voids_only_leased(old self, min(since, @today), none)

  leases = @leases()
  last_days = backing.last_days(self, leases, since)
  @void_unbacked(leases, since)
  spec voided = self
  withdraw_offers(edit @reservations, last_days, @today)
  spec withdrawn = self
  @settle()
  proof catching_up_has_cause(old self, voided, withdrawn, self, leases, since)
}

// Withdraws each offer whose right became void before its deadline had passed.
fn withdraw_offers(
  edit reservations: Map<Text, Reservation>,
  last_days: Map<Text, DayNumber>,
  today: Date,
) {
  claim only_withdraws_offers(old reservations, reservations)

  for _, edit reservation in reservations {
    offer = reservation.offer else continue
    last_day = last_days.get(offer.right) else continue
    if last_day < min(offer.deadline, today).day_number() {
      reservation.close_offer(:withdrawn, today)
    }
  }
}

// The ids of the live and noticed rights of an occupancy's lease, in the order that they were
// recorded.
pub fn Book.options_of(self, occupancy_id: Str) -> List<Text> {
  claim every id: Text { result.has(id) == @is_at_stake(id, @lease_of(occupancy_id)) }

  lease = @occupancies[occupancy_id].lease(occupancy_id)
  @rights.filter_map<Text>((id, it) => {
    if it.lease == lease and not it.has_ended(@today) { id } else { none }
  }).sorted()
}

// Deals with a lease's rights before one of its occupancies ends on `last_day`, or is removed if
// that's none. If they're to be void, their notices are withdrawn.
fn Book.prepare_cut(edit self, occupancy_id: Str, last_day: Date?, consent: Consent) {
  spec voided = if consent is :keep_options { none } else { (old self).lease_of(occupancy_id) }
  claim succeeds == (old self).may_cut(occupancy_id, last_day, consent)
  claim identical(@occupancies, old @occupancies)
  claim if succeeds { @is_cutting(old self, voided) } else { identical(self, old self) }

  ids = Set.of(@options_of(occupancy_id))
  if ids.is_empty() { return }
  if consent is :keep_options and @would_back_options(occupancy_id, last_day) { return }
  if consent is not :void_options { fail Refusal.has_options }
  make_void(edit @rights, ids)
  withdraw_notices(edit @reservations, ids, @today)
}

// Whether its lease wouldn't have run out if this occupancy ended on `last_day`, or were removed,
// and each of that lease's live and noticed renewals would follow on.
fn Book.would_back_options(self, id: Str, last_day: Date?) -> Bool {
  claim if @lease_of(id) is some(its) {
    result
      == (@is_running_after(id, last_day, its) and every _, right in @rights {
        if is_renewal_of(its, right) and is_in_force(right, @today) {
          @is_followed_after(id, last_day, its, right.space.first_day.day_number())
        }
      })
  }

  lease = @occupancies[id].lease(id)
  occupied_until = @occupancies.filter_map<Int>((key, it) => {
    end = if key == id { try last_day } else { it.space.last_day }
    if it.lease(key) == lease { end.day_number() } else { none }
  })

  renewals = @rights.filter((_, it) => it.renews() == lease and not it.has_ended(@today))
  is_running = occupied_until.any(end => @today.day_number() <= end)
    or renewals.any((_, it) => it.standing is :noticed)
  prove is_running == @is_running_after(id, last_day, lease)
  (ends, renewal_ends) = (Set.of(occupied_until), last_days_of(renewals))
  prove every end: Int {
    (ends.has(end) or renewal_ends.has(end)) == @is_followed_after(id, last_day, lease, end + 1)
  }

  is_running and renewals.all((_, it) => {
    eve = it.space.first_day.day_number() - 1
    ends.has(eve) or renewal_ends.has(eve)
  })
}

fn last_days_of(rights: Map<Text, Right>) -> Set<Int> {
  claim every day: Int {
    result.has(day) == any _, it in rights { it.space.last_day.day_number() == day }
  }

  Set.of(rights.map<Int>((_, it) => it.space.last_day.day_number()))
}

fn make_void(edit rights: Map<Text, Right>, ids: Set<Text>) {
  claim every id, _ in rights { (old rights).has(id) }
  claim every id, was in old rights {
    identical(rights.get(id), if ids.has(id) { Right { ..was, standing: :void } } else { was })
  }

  for id in ids {
    invariant every key, _ in rights { (old rights).has(key) }
    invariant every key, was in old rights {
      identical(
        rights.get(key),
        if ids.has(key) and not _rest.has(key) { Right { ..was, standing: :void } } else { was },
      )
    }

    rights[id].standing = :void
  }
}

fn withdraw_notices(edit reservations: Map<Text, Reservation>, right_ids: Set<Text>, today: Date) {
  claim every id, _ in old reservations { reservations.has(id) }
  claim every id, now in reservations {
    (old reservations).get(id) is some(was)
      and if was.status is :pending
          and was.exercises is some(right_id)
          and right_ids.has(right_id) {
            now.status is :withdrawn and now.offer is none and passes_the_same(was, now)
          } else {
            identical(now, was)
          }
  }

  for _, edit notice in reservations {
    invariant every key, now in reservations {
      (old reservations).get(key) is some(was)
        and if not _rest.has(key)
            and was.status is :pending
            and was.exercises is some(right_id)
            and right_ids.has(right_id) {
              now.status is :withdrawn and now.offer is none and passes_the_same(was, now)
            } else {
              identical(now, was)
            }
    }

    if notice.status is :pending and notice.exercises is some(id) and right_ids.has(id) {
      notice.close_offer(:withdrawn, today)
      notice.status = :withdrawn
    }
  }
}
