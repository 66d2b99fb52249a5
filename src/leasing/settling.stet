// How pending reservations move on. Each change to a Book ends by settling it, and so does each day
// on which a deadline has passed.
part of book

type Step = expire | lose | wait | offer(Text) | confirm

// A reservation waits only for those that rank before it, so one pass in that order is enough.
pub fn Book.settle(edit self) {
  line = @reservations.map((id, reservation) => (reservation.rank, id)).sorted()
  for (_, id) in line { @advance(id) }
}

fn Book.advance(edit self, id: Str) {
  if @reservations[id].status is not :pending { return }
  if @reservations[id].offer is some(offer) and offer.deadline < @today {
    @reservations[id].close_offer(:lapsed, @today)
  }

  match @next_step(@reservations[id]) {
    :expire => @finish(id, :expired)
    :lose => @finish(id, :lost)
    :wait => @reservations[id].close_offer(:withdrawn, @today)
    :offer(right_id) => @reservations[id].offer_to(right_id, @rights[right_id], @today)
    :confirm => @finish(id, :firm)
  }
}

fn Book.finish(edit self, id: Str, status: Status) {
  edit reservation = @reservations[id]
  reservation.close_offer(:withdrawn, @today)
  reservation.status = status
  if status is :firm {
    @occupancies[id] = Occupancy { tenant: reservation.tenant, space: reservation.space }
  }

  // A notice that comes to nothing doesn't use up its right.
  if reservation.exercises is some(right_id) and @rights[right_id].standing is :noticed {
    @rights[right_id].standing = if status is :firm { :exercised } else { :held }
  }
}

// No tenant is made an offer for a reservation that couldn't go ahead if they declined.
fn Book.next_step(self, reservation: Reservation) -> Step {
  if reservation.space.last_day < @today { return :expire }
  if @is_occupied(reservation.space) {
    // A notice is for all of its space or none, but an agent may settle for what's left.
    is_lost = reservation.exercises is not none or @is_fully_occupied(reservation.space)
    return if is_lost { :lose } else { :wait }
  }

  if @reservations.any((_, other) => reservation.is_behind(other)) { return :wait }
  if @most_senior_to_clear(reservation) is some(right_id) { :offer(right_id) } else { :confirm }
}

// Occupancies never overlap, so their shares of the space can be added up.
fn Book.is_fully_occupied(self, space: Space) -> Bool {
  shares = @occupancies.filter_map((_, occupancy) => occupancy.space.shared_with(space))
  shares.sum(share => share.suite_days()) == space.suite_days()
}

fn Book.most_senior_to_clear(self, reservation: Reservation) -> Text? {
  var senior: Rank? = none
  for id, right in @rights {
    if not reservation.must_clear(id, right, @today) { continue }
    if senior is some(found) and found < right.rank(id) { continue }
    senior = right.rank(id)
  }

  senior?.id
}

// The last day before `settle` has more to do, or none if nothing is pending.
pub fn Book.next_deadline(self) -> Date? {
  deadlines = @reservations.filter_map((_, reservation) => {
    if reservation.status is not :pending { return none }
    last_day = reservation.space.last_day
    if reservation.offer is some(offer) { min(offer.deadline, last_day) } else { last_day }
  })

  deadlines.min()
}
