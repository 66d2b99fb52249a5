// How tenants take the space that they have a right to. `new_id` is for the reservation or the
// occupancy that this makes.
part of book

// Gives notice to renew or expand. The notice is a reservation with the right's rank, so it goes
// ahead of every agent's request, and still has to clear any senior right.
pub fn Book.exercise(edit self, new_id: Str, right_id: Str, manager: Str) {
  require not @reservations.has(new_id)
  claim succeeds
    == ((old self).is_in_time(right_id)
      and (old @rights).get(right_id) is some(held)
      and held.kind is not :first_offer(_)
      and (old self).is_next_term(held)
      and (old self).is_vacant(held.space))

  claim if succeeds { @has_notice(new_id, right_id) }

  right = @rights.get(right_id) else fail Refusal.option_ended
  if not right.is_live_or_noticed(@today) { fail Refusal.option_ended }
  if right.kind is :first_offer(_) { fail Refusal.needs_offer }
  if right.notice_refusal(@today) is some(refusal) { fail refusal }
  if right.renews() is some(lease) and not @follows_occupancy(lease, right.space) {
    fail Refusal.needs_earlier_term
  }

  if @is_occupied(right.space) { fail Refusal.occupied }
  close_accepted(edit @reservations, right_id, @today)

  @reservations[new_id] = Reservation {
    tenant: right.tenant,
    space: right.space,
    rank: right.rank(right_id),
    requested_by: manager,
    exercises: right_id,
  }

  @rights[right_id].standing = :noticed
  prove every id: Text {
    id == new_id or @reservations.get(id)?.status == (old @reservations).get(id)?.status
  }

  prove if (old self).offers_what_is_shared() { @offers_what_is_shared() }

  prove if (old self).has_whole_notices() { @has_whole_notices() }

  @settle()
}

// Accepts the reservation's open offer. For a renewal or an expansion, that's giving notice. With a
// right of first offer, the tenant gets just the offered space, and keeps their right to the rest.
// They get it at once, since every senior right has had its turn.
pub fn Book.accept(edit self, new_id: Str, id: Str, right_id: Str, manager: Str) {
  require not @reservations.has(new_id), not @occupancies.has(new_id)
  spec was = old self
  spec is_first_offer = was.rights.get(right_id)?.kind is some(:first_offer(_))
  claim succeeds == was.can_accept(right_id, id)
  claim @spares_occupancies(was, if is_first_offer { new_id } else { none })

  // Every change keeps both of these conditions true, and so does the passing of days.
  claim if succeeds and is_first_offer and was.offers_in_turn() and was.offers_what_is_shared() {
    @occupancies.get(new_id) is some(taken) and was.may_take(right_id, id, taken)
  }

  claim if succeeds and not is_first_offer { @has_notice(new_id, right_id) }

  var reservation = copy (@reservations.get(id) else fail Refusal.no_offer)
  offer = reservation.offer else fail Refusal.no_offer
  if offer.right != right_id or offer.deadline < @today { fail Refusal.no_offer }
  right = @rights[right_id]
  if right.kind is not :first_offer(_) { return @exercise(new_id, right_id, manager) }
  if right.notice_refusal(@today) is some(refusal) { fail refusal }
  if @is_occupied(offer.space) { fail Refusal.occupied }
  @occupancies[new_id] = Occupancy { tenant: right.tenant, space: offer.space }
  prove if was.offers_in_turn() and was.offers_what_is_shared() {
    was.may_take(right_id, id, @occupancies[new_id])
  }

  reservation.close_offer(:accepted, @today)
  @reservations[id] = reservation
  prove if was.has_whole_notices() { @has_whole_notices() }
  spec moved_in = self
  @settle()
  prove @offered_seniors_first(was)
  proof cause_survives_moving_in(was, moved_in, self)
}

// One notice answers every offer that's open to its right.
fn close_accepted(edit reservations: Map<Text, Reservation>, right_id: Str, today: Date) {
  claim every id, _ in old reservations { reservations.has(id) }
  claim every id, now in reservations {
    (old reservations).get(id) is some(was)
      and now.status == was.status
      and is_same_request(was, now)
      and (every other: Text {
        if has_passed(other, now) { now.closed_offers.get(other) == was.closed_offers.get(other) }
      })
      and identical(now.space, was.space)
      and (now.offer is none or identical(now.offer, was.offer))
  }

  for _, edit reservation in reservations {
    if reservation.offer?.right == right_id { reservation.close_offer(:accepted, today) }
  }
}
