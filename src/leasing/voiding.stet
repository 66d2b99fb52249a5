// How options are tied to the leases that granted them. A lease has its first occupancy's id.
part of book

// The id of the lease that occupancy `id` is part of.
pub fn Occupancy.lease(self, id: Str) -> Str {
  if @renews is some(lease) { lease } else { id }
}

// Returns the id of the lease that a new right belongs to. `named` is any of its occupancies.
fn Book.lease_for(self, right: Right, named: Str) -> Text {
  occupancy = @occupancies.get(named) else fail Refusal.unknown_lease
  lease = occupancy.lease(named)
  if occupancy.tenant != right.tenant { fail Refusal.wrong_tenant }
  if @has_run_out(lease) { fail Refusal.lease_ended }
  if right.kind is :renewal and not @follows_on(lease, right.space) { fail Refusal.gap }
  lease
}

fn Book.has_run_out(self, lease: Str) -> Bool {
  not @occupancies.any((id, it) => @today <= it.space.last_day and it.lease(id) == lease)
    and not @rights.any((_, it) => it.standing is :noticed and it.renews() == lease)
}

fn Book.follows_on(self, lease: Str, term: Space) -> Bool {
  @follows_occupancy(lease, term) or @rights.any((_, it) => {
    term.follows(it.space) and it.renews() == lease and not it.has_ended(@today)
  })
}

fn Book.follows_occupancy(self, lease: Str, term: Space) -> Bool {
  @occupancies.any((id, it) => term.follows(it.space) and it.lease(id) == lease)
}
