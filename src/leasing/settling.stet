// How pending reservations move on. Each change to a Book ends by settling it, and so does each day
// on which a deadline has passed.
part of book

type Step = expire | lose | wait | offer(Text) | confirm

// A reservation waits only for those that rank before it, so one pass in that order is enough.
pub fn Book.settle(edit self) {
  claim @keeps_ranks(old self)

  line = @reservations.map((id, reservation) => (reservation.rank, id)).sorted()
  for (_, id) in line {
    spec earlier = self
    @advance(id)
    proof stays_clear(old self, earlier, self)
    proof stays_most_senior(old self, earlier, self)
  }
}

fn Book.advance(edit self, id: Str) {
  claim @only_eases(old self) and @keeps_ranks(old self)

  if @reservations[id].status is not :pending { return }
  if @reservations[id].offer is some(offer) and offer.deadline < @today {
    @reservations[id].close_offer(:lapsed, @today)
  }

  match @next_step(@reservations[id]) {
    :expire => @finish(id, :expired)
    :lose => @finish(id, :lost)
    :wait => @reservations[id].close_offer(:withdrawn, @today)
    :offer(right_id) => @reservations[id].offer_to(right_id, @rights[right_id], @today)
    :confirm => @finish(id, :firm)
  }
}

fn Book.finish(edit self, id: Str, status: Status) {
  proved require status is not :pending
  proved require if status is :firm and @reservations.get(id) is some(it) {
    @is_vacant(it.space) and @is_clear(it) and @is_first_in_line(it)
  }

  claim @only_eases(old self)
  claim @reservations.get(id) is some(it) and it.status == status and it.offer is none
  claim every other: Text {
    other == id or identical(@reservations.get(other), (old @reservations).get(other))
  }

  edit reservation = @reservations[id]
  reservation.close_offer(:withdrawn, @today)
  reservation.status = status
  if status is :firm {
    @occupancies[id] = Occupancy { tenant: reservation.tenant, space: reservation.space }
  }

  // A notice that comes to nothing doesn't use up its right.
  if reservation.exercises is some(right_id) and @rights[right_id].standing is :noticed {
    @rights[right_id].standing = if status is :firm { :exercised } else { :held }
  }
}

// No tenant is made an offer for a reservation that couldn't go ahead if they declined.
fn Book.next_step(self, reservation: Reservation) -> Step {
  claim if result is :confirm {
    @is_vacant(reservation.space) and @is_clear(reservation) and @is_first_in_line(reservation)
  }

  claim if result is :offer(right_id) { @is_most_senior(right_id, reservation) }

  // Nothing is held up without a reason.
  claim if @is_vacant(reservation.space)
      and @is_clear(reservation)
      and @is_first_in_line(reservation) {
    result is :confirm or reservation.space.last_day < @today
  }

  if reservation.space.last_day < @today { return :expire }
  if @is_occupied(reservation.space) {
    // A notice is for all of its space or none, but an agent may settle for what's left.
    is_lost = reservation.exercises is not none or @is_fully_occupied(reservation.space)
    return if is_lost { :lose } else { :wait }
  }

  if @reservations.any((_, other) => reservation.is_behind(other)) { return :wait }
  if @most_senior_to_clear(reservation) is some(right_id) { :offer(right_id) } else { :confirm }
}

// Occupancies never overlap, so their shares of the space can be added up.
fn Book.is_fully_occupied(self, space: Space) -> Bool {
  shares = @occupancies.filter_map((_, occupancy) => occupancy.space.shared_with(space))
  shares.sum(share => share.suite_days()) == space.suite_days()
}

fn Book.most_senior_to_clear(self, reservation: Reservation) -> Text? {
  claim (result is none) == @is_clear(reservation)
  claim if result is some(right_id) { @is_most_senior(right_id, reservation) }

  var senior: Rank? = none
  for id, right in @rights {
    invariant every key, it in @rights {
      if not _rest.has(key) and is_in_way(key, it, reservation, @today) {
        senior is some(best) and best <= it.rank(key)
      }
    }

    invariant if senior is some(best) {
      @rights.get(best.id) is some(it)
        and it.rank(best.id) == best
        and is_in_way(best.id, it, reservation, @today)
    }

    if not reservation.must_clear(id, right, @today) { continue }
    if senior is some(found) and found < right.rank(id) { continue }
    senior = right.rank(id)
  }

  senior?.id
}

// The last day before `settle` has more to do, or none if nothing is pending.
pub fn Book.next_deadline(self) -> Date? {
  deadlines = @reservations.filter_map((_, reservation) => {
    if reservation.status is not :pending { return none }
    last_day = reservation.space.last_day
    if reservation.offer is some(offer) { min(offer.deadline, last_day) } else { last_day }
  })

  deadlines.min()
}
