// How pending reservations move on. Each change to a Book ends by settling it, and so does each day
// on which a deadline has passed.
part of book

type Step = expire | lose | wait | offer(Text) | confirm

// One that only needs its next offer holds nobody up, so it goes last, when no more can be voided.
type Due = now | last | done

// A reservation waits only for those that rank before it, so they move on in that order. But a
// notice that comes to nothing may void its lease's rights, and then those that it frees go again.
pub fn Book.settle(edit self) {
  claim @only_eases(old self)

  leases = @leases()
  @void_unbacked(leases, @today)
  proof voiding_keeps_settling(old self, old self, self, leases)
  line = @reservations.map((id, reservation) => (reservation.rank, id)).sorted()
  prove every key, _ in @reservations {
    any i in 0..line.size { line[i].1 == key }
  }

  var due = List.filled(line.size, Due.now), to_clear = Map<Text, List<Text>>()
  while (due.find(:now) else due.find(:last)) is some(at) {
    invariant @is_settling(old self)
    invariant @backs_live_rights()
    invariant due.size == line.size
    invariant every key, _ in @reservations {
      any i in 0..line.size { line[i].1 == key }
    }

    invariant every i in 0..line.size { due[i] is not :done or @has_turn(line[i].1) }

    due[at] = :done
    id = line[at].1
    if @reservations[id].status is not :pending { continue }
    spec earlier = self
    @advance(id)
    proof keeps_settling(old self, earlier, self, id)
    proof step_keeps_turns(earlier, self, id)
    proof step_keeps_backing(earlier, self, id)

    // Only a notice's end can make another go again, since requests rank after every notice.
    notice = @reservations[id]
    right_id = notice.exercises else continue
    if notice.status is :pending { continue }
    if @rights[right_id].lease is some(lease) {
      spec ended = self
      its_lease = Set.of([lease])
      @void_unbacked(its_lease, @today)
      proof voiding_keeps_settling(old self, ended, self, its_lease)
      proof voiding_eases(ended, self, its_lease, @today)
      proof voiding_restores_backing(earlier, ended, self, id, its_lease)
    }

    for i, (_, other_id) in line {
      invariant due.size == line.size
      invariant every j in 0..line.size { due[j] is not :done or @has_turn(line[j].1) }

      if due[i] is :now { continue }
      if @due_again(other_id, @reservations[id], edit to_clear) is some(when) { due[i] = when }
    }
  }
}

// When reservation `id` has to go again, now that a notice has ended. `to_clear` remembers the
// rights in its way, so that a long chain of lost notices doesn't have to search for them each
// time.
fn Book.due_again(self, id: Str, ended: Reservation, edit to_clear: Map<Text, List<Text>>) -> Due? {
  claim result is not some(:done)

  waiting = @reservations[id]
  offer = waiting.offer else {
    was_behind = ended.rank < waiting.rank and ended.space.overlaps(waiting.space)
    return if was_behind and waiting.status is :pending { :now } else { none }
  }

  if @rights[offer.right].standing is not :void { return none }
  edit left = to_clear.get_or_insert_by(id, () => @rights.filter_map<Text>((right_id, right) => {
    if waiting.must_clear(right_id, right, @today) { right_id } else { none }
  }))

  while left.last() is some(right_id) and not @rights[right_id].ties_up_space(@today) {
    _ = left.pop()
  }

  if left.is_empty() { :now } else { :last }
}

fn Book.advance(edit self, id: Str) {
  claim @is_step(old self, id)

  if @reservations[id].status is not :pending { return }
  if @reservations[id].offer is some(offer) and offer.deadline < @today {
    @reservations[id].close_offer(:lapsed, @today)
  }

  spec lapsed = self
  @take_step(id, @next_step(@reservations[id]))
  proof lapse_then_step(old self, lapsed, self, id)
}

fn Book.take_step(edit self, id: Str, step: Step) {
  proved require @reservations.get(id) is some(it) and it.status is :pending and @is_due(step, it)
  claim @is_step(old self, id)

  match step {
    :expire => @finish(id, :expired)
    :lose => @finish(id, :lost)
    :wait => @reservations[id].close_offer(:withdrawn, @today)
    :offer(right_id) => @make_offer(id, right_id)
    :confirm => @finish(id, :firm)
  }

  prove @moves_only(old self, id)
}

fn Book.make_offer(edit self, id: Str, right_id: Str) {
  proved require @reservations.get(id) is some(it)
    and it.status is :pending
    and @is_due(:offer(right_id), it)

  claim @is_step(old self, id)

  spec was = @reservations[id]
  @reservations[id].offer_to(right_id, @rights[right_id], @today)
  spec now = @reservations[id]
  prove now.offer is some(offer) and offer.right == right_id
  prove if now.offer is some(offer) and not identical(now.offer, was.offer) {
    (old self).is_of_shared_space(offer, now) and (old self).opens_today(offer)
  }

  prove reservation_eases(was, now)
  proof eased_has_no_more_in_way(old self, was, now)
  prove (old self).allows(was, now)
}

fn Book.finish(edit self, id: Str, status: Status) {
  proved require status is not :pending
  proved require @reservations.get(id)?.status is some(:pending)
  claim @moves_only(old self, id)
  claim @reservations.get(id) is some(it) and it.status == status and it.offer is none

  edit reservation = @reservations[id]
  reservation.close_offer(:withdrawn, @today)
  reservation.status = status
  if status is :firm {
    if @occupancies.has(id) { panic("an id is never used twice") }
    renews = if reservation.exercises is some(right_id) { @rights[right_id].renews() } else { none }
    @occupancies[id] = Occupancy { tenant: reservation.tenant, space: reservation.space, renews }
  }

  // A notice that comes to nothing doesn't use up its right.
  if reservation.exercises is some(right_id) and @rights[right_id].standing is :noticed {
    @rights[right_id].standing = if status is :firm { :exercised } else { :held }
  }
}

spec fn Book.is_due(self, step: Step, reservation: Reservation) -> Bool {
  match step {
    :confirm => @today <= reservation.space.last_day
      and @is_vacant(reservation.space)
      and @is_clear(reservation)
      and @is_first_in_line(reservation)
    :offer(right_id) => @rights.get(right_id) is some(right)
      and is_in_way(right_id, right, reservation, @today)
      and @is_most_senior(right_id, reservation)
      and @is_first_in_line(reservation)
    :expire => reservation.space.last_day < @today
    :lose => not @is_vacant(reservation.space)
    :wait => true
  }
}

// No tenant is made an offer for a reservation that couldn't go ahead if they declined.
fn Book.next_step(self, reservation: Reservation) -> Step {
  claim @is_due(result, reservation)

  // Nothing is held up without a reason.
  claim if @is_vacant(reservation.space)
      and @is_clear(reservation)
      and @is_first_in_line(reservation) {
    result is :confirm or reservation.space.last_day < @today
  }

  if reservation.space.last_day < @today { return :expire }
  if @is_occupied(reservation.space) {
    // A notice is for all of its space or none, but an agent may settle for what's left.
    is_lost = reservation.exercises is not none or @is_fully_occupied(reservation.space)
    return if is_lost { :lose } else { :wait }
  }

  if @reservations.any((_, other) => reservation.is_behind(other)) { return :wait }
  if @most_senior_to_clear(reservation) is some(right_id) { :offer(right_id) } else { :confirm }
}

// Occupancies never overlap, so their shares of the space can be added up.
fn Book.is_fully_occupied(self, space: Space) -> Bool {
  shares = @occupancies.filter_map((_, occupancy) => occupancy.space.shared_with(space))
  shares.sum(share => share.suite_days()) == space.suite_days()
}

fn Book.most_senior_to_clear(self, reservation: Reservation) -> Text? {
  claim (result is none) == @is_clear(reservation)
  claim if result is some(right_id) {
    @is_most_senior(right_id, reservation)
      and is_in_way(right_id, @rights[right_id], reservation, @today)
  }

  var senior: Rank? = none
  for id, right in @rights {
    invariant every key, it in @rights {
      if not _rest.has(key) and is_in_way(key, it, reservation, @today) {
        senior is some(best) and best <= it.rank(key)
      }
    }

    invariant if senior is some(best) {
      @rights.get(best.id) is some(it)
        and it.rank(best.id) == best
        and is_in_way(best.id, it, reservation, @today)
    }

    if not reservation.must_clear(id, right, @today) { continue }
    if senior is some(found) and found < right.rank(id) { continue }
    senior = right.rank(id)
  }

  senior?.id
}

// The last day before `settle` has more to do, or none if it never will.
pub fn Book.next_deadline(self) -> Date? {
  deadlines = @reservations.filter_map((_, reservation) => {
    if reservation.status is not :pending { return none }
    last_day = reservation.space.last_day
    if reservation.offer is some(offer) { min(offer.deadline, last_day) } else { last_day }
  })

  before_void =
    backing.last_days(self, @leases(), @today).map((_, day) => Date.from_day_number(day))
  (deadlines + before_void).min()
}
