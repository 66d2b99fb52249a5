// A Book's claims are about the rows that it was given. These rules test the stored rows themselves
// after every change, so they also cover the loading and saving.
part of records

// `today_at` gives the date at a property.
pub fn Records.check_rules(self, before: Records, edit tx: Tx, today_at: fn(Str) -> Date) {
  single_occupants = @occupancies.all_changes(before.occupancies, (key, _, row) => {
    added = row else return true
    @occupancies.all().under(key.0).all(other => {
      other.key() == key or not other.read(it => it.space.overlaps(added.space))
    })
  })

  tx.guard_rule("no suite has two occupants on any day", single_occupants)

  firm_are_housed = @occupancies.all_changes(before.occupancies, (key, _, _) => @is_housed(key))
    and @reservations.all_changes(before.reservations, (key, _, _) => @is_housed(key))

  tx.guard_rule("a firm reservation has just its occupancy's space", firm_are_housed)

  void_by_lease = @rights.all_changes(before.rights, (_, was, row) => {
    if row?.standing is some(:void) {
      was?.lease is not none
    } else {
      was?.standing is not some(:void)
    }
  })

  tx.guard_rule("only a lease's right becomes void, and that's for good", void_by_lease)

  // Older data may have such a right, and that stays as it is.
  granted_by_now = @rights.all_changes(before.rights, ((property, _), was, row) => {
    right = row else return true
    was?.granted_on == right.granted_on or right.granted_on <= today_at(property)
  })

  tx.guard_rule("no right gets its rank from a day that hasn't come", granted_by_now)

  // One change may move every pending reservation on, so a property's rights are read just once.
  var live = Map<Text, Map<Text, Right>>()
  _ = @reservations.all_changes(before.reservations, ((property, _), _, _) => {
    if not live.has(property) {
      live[property] = @rights_tying_up_space(property, today_at(property))
    }

    true
  })

  firm_when_clear = @reservations.all_changes(before.reservations, ((property, _), was, row) => {
    reservation = row else return true
    if reservation.status is not :firm or was?.status is some(:firm) { return true }

    // A change that's late may make a reservation firm, and only then record a new right, or extend
    // it over a first offer.
    asked_until = was?.space.last_day else reservation.space.last_day
    not rights_in_way(live[property], reservation, today_at(property)).any(rank => {
      before.rights.get((property, rank.id)) is some(right) and right.space.first_day <= asked_until
    })
  })

  tx.guard_rule("a reservation becomes firm only when no right is in its way", firm_when_clear)

  // A change that's late may make a reservation firm, and only then extend its new occupancy.
  grows_clear = @occupancies.all_changes(before.occupancies, ((property, _), was, row) => {
    not @gains_claimed_day(property, today_at(property), was?.space, row?.space)
  })
    and @reservations.all_changes(before.reservations, ((property, _), was, row) => {
      not @gains_claimed_day(property, today_at(property), was?.space, row?.space)
    })

  tx.guard_rule("nothing is extended over a live renewal or expansion", grows_clear)

  senior_first = @reservations.all_changes(before.reservations, ((property, _), _, row) => {
    reservation = row else return true
    offer = reservation.offer else return true
    rights_in_way(live[property], reservation, today_at(property)).min()?.id == offer.right
  })

  tx.guard_rule("an open offer is to the most senior right in the way", senior_first)
}

// The claims in main.stet trust each route to name its real caller, and these rules don't.
// `manages` says whether the caller is a manager of a property.
pub fn Records.check_author(self, before: Records, edit tx: Tx, manages: fn(Str) -> Bool) {
  // Any change, or the job, may settle a notice that was waiting, or void a lease's right.
  rights = @rights.all_changes(before.rights, ((property, _), was, row) => {
    settles_notice = was?.standing is some(:noticed) and row?.standing is some(:held | :exercised)
    voids = was?.standing is some(:held | :noticed) and row?.standing is some(:void)
    settles_notice or voids or manages(property)
  })

  tx.guard_rule("only a manager records, uses or waives a right", rights)

  // Any change, or the job, may make a reservation firm.
  occupancies = @occupancies.all_changes(before.occupancies, (key, was, _) => {
    manages(key.0) or (was is none and @reservations.get(key)?.status is some(:firm))
  })

  tx.guard_rule("only a manager records, ends, extends or removes an occupancy", occupancies)

  answers = @reservations.all_changes(before.reservations, ((property, _), was, row) => {
    now = row else return true
    manages(property) or now.closed_offers.all((right_id, closed) => {
      closed.outcome is :lapsed | :withdrawn or was?.closed_offers.get(right_id) == closed
    })
  })

  tx.guard_rule("only a manager answers an offer", answers)

  reservations = @reservations.all_changes(before.reservations, ((property, _), earlier, row) => {
    was = earlier else return true
    if row is some(now) and now.space == was.space and now.status is not :withdrawn { return true }
    manages(property) or (was.requested_by == tx.user_id and was.exercises is none)
  })

  tx.guard_rule("only its agent or a manager narrows or withdraws a reservation", reservations)
}

// Whether the reservation with this key, if it's firm, has the space that its tenant occupies.
fn Records.is_housed(self, key: Key) -> Bool {
  reservation = @reservations.get(key) else return true
  reservation.status is not :firm or @occupancies.get(key)?.space == reservation.space
}

// Whether a row's space now ends later than it did, on a day that a live right covers. The rows
// don't say which first offers declined an extension, so that's left to the Book.
fn Records.gains_claimed_day(
  self,
  property: Str,
  today: Date,
  before: Space?,
  after: Space?,
) -> Bool {
  was = before else return false
  now = after else return false
  was.last_day < now.last_day and @rights_tying_up_space(property, today).any((_, right) => {
    right.kind is not :first_offer(_)
      and was.last_day < right.space.last_day
      and right.space.overlaps(now)
  })
}

fn rights_in_way(rights: Map<Text, Right>, reservation: Reservation, today: Date) -> List<Rank> {
  rights.filter_map((id, right) => rank_in_way(id, right, reservation, today))
}

// This doesn't call `must_clear`, so that a slip there isn't repeated here.
fn rank_in_way(id: Str, right: Right, reservation: Reservation, today: Date) -> Rank? {
  if right.standing is :waived | :exercised | :void or right.notice_until < today { return none }
  if right.rank(id) >= reservation.rank or not right.space.overlaps(reservation.space) {
    return none
  }

  if reservation.closed_offers.get(id) is some(closed) {
    if closed.outcome is :declined { return none }
    if closed.outcome is :lapsed and closed.deadline < closed.closed_on { return none }
  }

  right.rank(id)
}
