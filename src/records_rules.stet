// A Book's claims are about the rows that it was given. These rules test the stored rows themselves
// after every change, so they also cover the loading and saving.
part of records

// `today_at` gives the date at a property.
pub fn Records.check_rules(self, before: Records, edit tx: Tx, today_at: fn(Str) -> Date) {
  var rights = RightsCache { records: self }
  tx.guard_rule("no suite has two occupants on any day", @has_single_occupants(before))
  tx.guard_rule("a firm reservation has just its occupancy's space", @houses_the_firm(before))
  tx.guard_rule("only a lease's right becomes void, and that's for good", @voids_by_lease(before))
  tx.guard_rule(
    "no right gets its rank from a day that hasn't come",
    @has_no_future_grant(before, today_at),
  )
  tx.guard_rule(
    "a reservation becomes firm only when no right is in its way",
    @clears_asked_days(before, edit rights, today_at),
  )
  tx.guard_rule(
    "nothing is extended over a live renewal or expansion",
    @clears_added_days(before, edit rights, today_at),
  )
  tx.guard_rule(
    "an open offer is to the most senior right in the way",
    @offers_to_most_senior(before, edit rights, today_at),
  )
}

// One change may move every pending reservation on, so a property's rights are read just once, when
// a rule first needs them. `all_changes` may test a row twice, and this gives the same answer
// again.
type RightsCache { records: read Records, by_property: Map<Text, Map<Text, Right>> = Map() }

fn RightsCache.tying_up_space(edit self, property: Str, today: Date) -> edit Map<Text, Right> {
  records = @records
  @by_property.get_or_insert_by(property, () => records.rights_tying_up_space(property, today))
}

fn Records.has_single_occupants(self, before: Records) -> Bool {
  @occupancies.all_changes(before.occupancies, (key, _, row) => {
    added = row else return true
    @occupancies.all().under(key.0).all(other => {
      other.key() == key or not other.read(it => it.space.overlaps(added.space))
    })
  })
}

fn Records.houses_the_firm(self, before: Records) -> Bool {
  @occupancies.all_changes(before.occupancies, (key, _, _) => @is_housed(key))
    and @reservations.all_changes(before.reservations, (key, _, _) => @is_housed(key))
}

// Whether the reservation with this key, if it's firm, has the space that its tenant occupies.
fn Records.is_housed(self, key: Key) -> Bool {
  reservation = @reservations.get(key) else return true
  reservation.status is not :firm or @occupancies.get(key)?.space == reservation.space
}

fn Records.voids_by_lease(self, before: Records) -> Bool {
  @rights.all_changes(before.rights, (_, was, row) => {
    if row?.standing is some(:void) {
      was?.lease is not none
    } else {
      was?.standing is not some(:void)
    }
  })
}

// Older data may have such a right, and that stays as it is.
fn Records.has_no_future_grant(self, before: Records, today_at: fn(Str) -> Date) -> Bool {
  @rights.all_changes(before.rights, ((property, _), was, row) => {
    right = row else return true
    was?.granted_on == right.granted_on or right.granted_on <= today_at(property)
  })
}

// The next two rules divide a space's days between them: those that were asked for, and those that
// an extension added. One save may bring both, since a change that comes before a late job first
// acts on the deadlines itself. That may make a reservation firm, which the change then extends or
// records a right over.

// A newly firm reservation has cleared each right that was there before, on the days it asked for.
fn Records.clears_asked_days(
  self,
  before: Records,
  edit rights: RightsCache,
  today_at: fn(Str) -> Date,
) -> Bool {
  @reservations.all_changes(before.reservations, ((property, _), was, row) => {
    reservation = row else return true
    if reservation.status is not :firm or was?.status is some(:firm) { return true }
    (today, asked_until) = (today_at(property), was?.space.last_day else reservation.space.last_day)
    not rights_in_way(rights.tying_up_space(property, today), reservation, today).any(rank => {
      before.rights.get((property, rank.id)) is some(right) and right.space.first_day <= asked_until
    })
  })
}

// No occupancy or reservation has gained a day that a renewal or an expansion ties up. The rows
// don't say which first offers declined an extension, so those are left to the Book.
fn Records.clears_added_days(
  self,
  before: Records,
  edit rights: RightsCache,
  today_at: fn(Str) -> Date,
) -> Bool {
  @all_extensions(before, (property, old_last_day, longer) => {
    not rights.tying_up_space(property, today_at(property)).any((_, right) => {
      right.kind is not :first_offer(_)
        and old_last_day < right.space.last_day
        and right.space.overlaps(longer)
    })
  })
}

// Whether `rule` is true of each row that now ends later. It's given the property, the old last day
// and the new space.
fn Records.all_extensions(self, before: Records, rule: fn(Str, Date, Space) -> Bool) -> Bool {
  @occupancies.all_changes(before.occupancies, ((property, _), earlier, row) => {
    was = earlier?.space else return true
    now = row?.space else return true
    now.last_day <= was.last_day or rule(property, was.last_day, now)
  })
    and @reservations.all_changes(before.reservations, ((property, _), earlier, row) => {
      was = earlier?.space else return true
      now = row?.space else return true
      now.last_day <= was.last_day or rule(property, was.last_day, now)
    })
}

fn Records.offers_to_most_senior(
  self,
  before: Records,
  edit rights: RightsCache,
  today_at: fn(Str) -> Date,
) -> Bool {
  @reservations.all_changes(before.reservations, ((property, _), _, row) => {
    reservation = row else return true
    offer = reservation.offer else return true
    today = today_at(property)
    rights_in_way(rights.tying_up_space(property, today), reservation, today).min()?.id
      == offer.right
  })
}

fn rights_in_way(rights: Map<Text, Right>, reservation: Reservation, today: Date) -> List<Rank> {
  rights.filter_map((id, right) => rank_in_way(id, right, reservation, today))
}

// This doesn't call `must_clear`, so that a slip there isn't repeated here.
fn rank_in_way(id: Str, right: Right, reservation: Reservation, today: Date) -> Rank? {
  if right.standing is :waived | :exercised | :void or right.notice_until < today { return none }
  if right.rank(id) >= reservation.rank or not right.space.overlaps(reservation.space) {
    return none
  }

  if reservation.closed_offers.get(id) is some(closed) {
    if closed.outcome is :declined { return none }
    if closed.outcome is :lapsed and closed.deadline < closed.closed_on { return none }
  }

  right.rank(id)
}

// The claims in main.stet trust each route to name its real caller, and these rules don't.
// `manages` says whether the caller is a manager of a property.
pub fn Records.check_author(self, before: Records, edit tx: Tx, manages: fn(Str) -> Bool) {
  // Any change, or the job, may settle a notice that was waiting, or void a lease's right.
  rights = @rights.all_changes(before.rights, ((property, _), was, row) => {
    settles_notice = was?.standing is some(:noticed) and row?.standing is some(:held | :exercised)
    voids = was?.standing is some(:held | :noticed) and row?.standing is some(:void)
    settles_notice or voids or manages(property)
  })

  tx.guard_rule("only a manager records, uses or waives a right", rights)

  // Any change, or the job, may make a reservation firm.
  occupancies = @occupancies.all_changes(before.occupancies, (key, was, _) => {
    manages(key.0) or (was is none and @reservations.get(key)?.status is some(:firm))
  })

  tx.guard_rule("only a manager records, ends, extends or removes an occupancy", occupancies)

  answers = @reservations.all_changes(before.reservations, ((property, _), was, row) => {
    now = row else return true
    manages(property) or now.closed_offers.all((right_id, closed) => {
      closed.outcome is :lapsed | :withdrawn or was?.closed_offers.get(right_id) == closed
    })
  })

  tx.guard_rule("only a manager answers an offer", answers)

  reservations = @reservations.all_changes(before.reservations, ((property, _), earlier, row) => {
    was = earlier else return true
    if row is some(now) and now.space == was.space and now.status is not :withdrawn { return true }
    manages(property) or (was.requested_by == tx.user_id and was.exercises is none)
  })

  tx.guard_rule("only its agent or a manager narrows or withdraws a reservation", reservations)
}
