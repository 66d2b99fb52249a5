// How pending reservations move on. Each change to a Book ends by settling it, and so does each day
// on which a deadline has passed.
part of book

type Step = expire | lose | wait | offer(Text) | confirm

// A reservation waits only for those that rank before it, so one pass in that order is enough.
pub fn Book.settle(edit self) {
  line = @reservations.map((id, reservation) => (reservation.rank, id)).sorted()
  for (_, id) in line { @advance(id) }
}

fn Book.advance(edit self, id: Str) {
  var reservation = copy @reservations[id]
  if reservation.status is not :pending { return }
  if reservation.offer is some(offer) and offer.deadline < @today {
    reservation.close_offer(:lapsed, @today)
  }

  match @next_step(reservation) {
    :expire => reservation.finish(:expired, @today)
    :lose => reservation.finish(:lost, @today)
    :wait => reservation.close_offer(:withdrawn, @today)
    :offer(right_id) => reservation.offer_to(right_id, @rights[right_id], @today)
    :confirm => {
      reservation.finish(:firm, @today)
      @occupancies[id] = Occupancy { tenant: reservation.tenant, space: reservation.space }
    }
  }

  @reservations[id] = reservation
}

// No tenant is made an offer for a reservation that couldn't go ahead if they declined.
fn Book.next_step(self, reservation: Reservation) -> Step {
  if reservation.space.last_day < @today { return :expire }
  if @is_occupied(reservation.space) {
    return if @is_fully_occupied(reservation.space) { :lose } else { :wait }
  }

  if @reservations.any((_, other) => reservation.is_behind(other)) { return :wait }
  if @most_senior_to_clear(reservation) is some(right_id) { :offer(right_id) } else { :confirm }
}

// Occupancies never overlap, so their shares of the space can be added up.
fn Book.is_fully_occupied(self, space: Space) -> Bool {
  shares = @occupancies.filter_map((_, occupancy) => occupancy.space.shared_with(space))
  shares.sum(share => share.suite_days()) == space.suite_days()
}

fn Book.most_senior_to_clear(self, reservation: Reservation) -> Text? {
  var senior: Rank? = none
  for id, right in @rights {
    if not reservation.must_clear(id, right, @today) { continue }
    if senior is some(found) and found < right.rank(id) { continue }
    senior = right.rank(id)
  }

  senior?.id
}

// The last day before `settle` has more to do, or none if nothing is pending.
pub fn Book.next_deadline(self) -> Date? {
  deadlines = @reservations.filter_map((_, reservation) => {
    if reservation.status is not :pending { return none }
    last_day = reservation.space.last_day
    if reservation.offer is some(offer) { min(offer.deadline, last_day) } else { last_day }
  })

  deadlines.min()
}
