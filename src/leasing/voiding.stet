// How options are tied to the leases that granted them. A lease has its first occupancy's id.
part of book

// The id of the lease that occupancy `id` is part of.
pub fn Occupancy.lease(self, id: Str) -> Str {
  if @renews is some(lease) { lease } else { id }
}

// Returns the id of the lease that a new right belongs to. `named` is any of its occupancies.
fn Book.lease_for(self, right: Right, named: Str) -> Text {
  occupancy = @occupancies.get(named) else fail Refusal.unknown_lease
  lease = occupancy.lease(named)
  if occupancy.tenant != right.tenant { fail Refusal.wrong_tenant }
  if @has_run_out(lease) { fail Refusal.lease_ended }
  if right.kind is :renewal and not @follows_on(lease, right.space) { fail Refusal.gap }
  lease
}

fn Book.has_run_out(self, lease: Str) -> Bool {
  claim result == not @is_running(lease)

  not @occupancies.any((id, it) => @today <= it.space.last_day and it.lease(id) == lease)
    and not @rights.any((_, it) => it.standing is :noticed and it.renews() == lease)
}

fn Book.follows_on(self, lease: Str, term: Space) -> Bool {
  claim result == @is_followed_on(lease, term)

  @follows_occupancy(lease, term) or @rights.any((_, it) => {
    term.follows(it.space) and it.renews() == lease and it.is_live_or_noticed(@today)
  })
}

fn Book.follows_occupancy(self, lease: Str, term: Space) -> Bool {
  @occupancies.any((id, it) => term.follows(it.space) and it.lease(id) == lease)
}

// The ids of the leases that have a right which is held or noticed.
pub fn Book.leases(self) -> Set<Text> {
  claim every _, right in @rights {
    if right.standing is :held and right.lease is some(lease) { result.has(lease) }
  }

  Set.of(@rights.filter_map((_, it) => {
    if it.standing is :held | :noticed { it.lease } else { none }
  }))
}

// Voids each right of these leases that was live when its lease ran out, or when it stopped
// following on. That was on the day `since` at the earliest.
fn Book.void_unbacked(edit self, leases: Set<Text>, since: Date) {
  claim @is_voiding(old self, leases, since)
  claim if since <= @today { @backs(leases) }

  last_days = backing.last_days(self, leases, since)
  gone = last_days.filter((_, last_day) => last_day < @today.day_number())
  ids = Set.of(gone.keys())
  prove every id: Text { ids.has(id) == is_gone(last_days, id, @today) }
  make_void(edit @rights, ids)
  prove @has_voided(old self, last_days)
  prove every _, right in old @rights {
    if right.lease is some(lease) {
      @is_backed(lease, right) == backing.is_backed_without(last_days, old self, lease, right)
    }
  } by {
    if right.lease is some(lease) { backed_once_voided(old self, self, last_days, lease, right) }
  }
}

// Settles a Book that has been due since that day. After an outage, a right that became void before
// it would have expired is still void, and its offers were withdrawn before they could lapse.
pub fn Book.catch_up(edit self, since: Date) {
  claim @voids_only_leased(old self, min(since, @today), none)

  leases = @leases()
  last_days = backing.last_days(self, leases, since)
  @void_unbacked(leases, since)
  spec voided = self
  withdraw_offers(edit @reservations, last_days, @today)
  spec withdrawn = self
  @settle()
  proof catching_up_has_cause(old self, voided, withdrawn, self, leases, since)
}

// Withdraws each offer whose right became void before its deadline had passed.
fn withdraw_offers(
  edit reservations: Map<Text, Reservation>,
  last_days: Map<Text, DayNumber>,
  today: Date,
) {
  claim only_withdraws_offers(old reservations, reservations)

  for _, edit reservation in reservations {
    offer = reservation.offer else continue
    last_day = last_days.get(offer.right) else continue
    if last_day < min(offer.deadline, today).day_number() {
      reservation.close_offer(:withdrawn, today)
    }
  }
}

fn make_void(edit rights: Map<Text, Right>, ids: Set<Text>) {
  claim every id, _ in rights { (old rights).has(id) }
  claim every id, was in old rights {
    identical(rights.get(id), if ids.has(id) { Right { ..was, standing: :void } } else { was })
  }

  for id in ids {
    invariant every key, _ in rights { (old rights).has(key) }
    invariant every key, was in old rights {
      identical(
        rights.get(key),
        if ids.has(key) and not _rest.has(key) { Right { ..was, standing: :void } } else { was },
      )
    }

    rights[id].standing = :void
  }
}
