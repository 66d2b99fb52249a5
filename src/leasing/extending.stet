// How a tenant stays longer, in the same occupancy and so in the same lease.
part of book

// Moves an occupancy's last day later. `is_reserved` says whether a reservation made it, since a
// firm one may have been left out of the Book.
pub fn Book.extend_occupancy(edit self, id: Str, last_day: Date, is_reserved: Bool) {
  claim succeeds == (old self).can_extend(id, last_day, is_reserved)
  claim @spares_occupancies(old self, id)
  claim if succeeds { @has_extended(old self, id, last_day) }

  // No tenant's renewal is left without the occupancy that it follows.
  claim @keeps_next_terms(old self)

  // A firm reservation gains no suite on any day that a tenant has a right to.
  claim if is_reserved { @gains_no_claimed_day(old self, id) }

  @check_extension(id, last_day, is_reserved)
  @occupancies[id].space.last_day = last_day
  spec extended = self
  proof extending_harms_nobody(old self, extended, id, last_day, is_reserved)
  @settle()
  proof cause_survives_extending(old self, extended, self, id, last_day)
  proof settling_keeps_extension(old self, extended, self, id, last_day)
}

fn Book.check_extension(self, id: Str, last_day: Date, is_reserved: Bool) {
  claim succeeds == @can_extend(id, last_day, is_reserved)

  term = @occupancies.get(id)?.space else fail Refusal.not_found
  if last_day < term.last_day { fail Refusal.not_later }
  if last_day == term.last_day { return }
  first_day = term.last_day.plus_days(1) else panic("last_day is later")
  added = Space { suites: term.suites, first_day, last_day }
  prove every other: Space {
    collide(other, added) == meets_added_days(other, term, last_day)
  }

  if @is_occupied(added) { fail Refusal.occupied }
  if @is_relied_on(id) { fail Refusal.has_renewal }

  // Its reservation would be firm for days that no right was offered, and that no waiver covers.
  if is_reserved and @rights.any((_, it) => it.space.overlaps(added) and not it.has_ended(@today)) {
    fail Refusal.option_in_way
  }
}

// Whether a live or noticed renewal begins the day after this occupancy ends, and after no other
// occupancy of its lease. Moving that day would cost the tenant their renewal.
fn Book.is_relied_on(self, id: Str) -> Bool {
  claim result == @is_sole_term_before_renewal(id)

  (term, lease) = (@occupancies[id].space, @occupancies[id].lease(id))
  @rights.any(
    (_, it) => it.space.follows(term) and it.renews() == lease and not it.has_ended(@today)
  )
    and not @occupancies.any((key, it) => {
      key != id and it.space.last_day == term.last_day and it.lease(key) == lease
    })
}
