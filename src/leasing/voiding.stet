// How options are tied to the leases that granted them. A lease has its first occupancy's id.
part of book

// The id of the lease that occupancy `id` is part of.
pub fn Occupancy.lease(self, id: Str) -> Str {
  if @renews is some(lease) { lease } else { id }
}

// Returns the id of the lease that a new right belongs to. `named` is any of its occupancies.
fn Book.lease_for(self, right: Right, named: Str) -> Text {
  occupancy = @occupancies.get(named) else fail Refusal.unknown_lease
  lease = occupancy.lease(named)
  if occupancy.tenant != right.tenant { fail Refusal.wrong_tenant }
  if @has_run_out(lease) { fail Refusal.lease_ended }
  if right.kind is :renewal and not @follows_on(lease, right.space) { fail Refusal.gap }
  lease
}

fn Book.has_run_out(self, lease: Str) -> Bool {
  not @occupancies.any((id, it) => @today <= it.space.last_day and it.lease(id) == lease)
    and not @rights.any((_, it) => it.standing is :noticed and it.renews() == lease)
}

fn Book.follows_on(self, lease: Str, term: Space) -> Bool {
  @follows_occupancy(lease, term) or @rights.any((_, it) => {
    term.follows(it.space) and it.renews() == lease and not it.has_ended(@today)
  })
}

fn Book.follows_occupancy(self, lease: Str, term: Space) -> Bool {
  @occupancies.any((id, it) => term.follows(it.space) and it.lease(id) == lease)
}

// The ids of the leases that have a right which is held or noticed.
pub fn Book.leases(self) -> Set<Text> {
  Set.of(@rights.filter_map((_, it) => if it.standing is :held | :noticed {
    it.lease
  } else {
    none
  }))
}

// Voids each right of these leases that was live when its lease ran out, or when it stopped
// following on. That was on the day `since` at the earliest.
fn Book.void_unbacked(edit self, leases: Set<Text>, since: Date) {
  last_days = backing.last_days(self, leases, since)
  for id, last_day in last_days {
    if last_day < @today { @rights[id].standing = :void }
  }
}

// Settles a Book that has been due since that day. After an outage, a right that became void before
// it would have expired is still void, and its offers were withdrawn before they could lapse.
pub fn Book.catch_up(edit self, since: Date) {
  last_days = backing.last_days(self, @leases(), since)
  @void_unbacked(@leases(), since)
  for _, edit reservation in @reservations {
    offer = reservation.offer else continue
    if last_days.get(offer.right) is some(last_day) and last_day < min(offer.deadline, @today) {
      reservation.close_offer(:withdrawn, @today)
    }
  }

  @settle()
}

// The ids of the live and noticed rights of an occupancy's lease, in the order that they were
// recorded.
pub fn Book.options_of(self, occupancy_id: Str) -> List<Text> {
  lease = @occupancies[occupancy_id].lease(occupancy_id)
  @rights.filter_map<Text>((id, it) => {
    if it.lease == lease and not it.has_ended(@today) { id } else { none }
  }).sorted()
}

// Voids the rights of a lease that's being cut short, and withdraws their notices.
fn Book.void_options_of(edit self, occupancy_id: Str, may_void: Bool) {
  ids = Set.of(@options_of(occupancy_id))
  if not ids.is_empty() and not may_void { fail Refusal.has_options }
  for id, edit right in @rights {
    if ids.has(id) { right.standing = :void }
  }

  for _, edit notice in @reservations {
    if notice.status is :pending and notice.exercises is some(right_id) and ids.has(right_id) {
      notice.close_offer(:withdrawn, @today)
      notice.status = :withdrawn
    }
  }
}
