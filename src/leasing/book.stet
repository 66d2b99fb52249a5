// A Book is what's been promised in one property. It's a plain value that uses no clock or disk,
// and its methods are the only way to change it.
//
// Each subject has its code in one part. The part that ends in _promises says what its claims mean,
// and the one that ends in _lemmas has the steps of their proofs.
part promises
part settling, settling_lemmas
part exercising, exercising_promises
part voiding, voiding_promises, voiding_lemmas
part cutting, cutting_promises, cutting_lemmas
part extending, extending_promises, extending_lemmas

import time { Date, DayNumber }
import ./backing { is_gone }
import ./days { Days }
import ./refusal { Refusal }
import ./reservation { Offer, Reservation, Status }
import ./right { Rank, Right }
import ./space { collide, is_shared_part, is_within, Space }

pub data Occupancy {
  tenant: Text,
  space: Space,
  renews: Text? = none,  // The id of the lease, if one of its renewals made this.
}

pub type Book {
  pub readonly today: Date,
  pub readonly occupancies: Map<Text, Occupancy>,
  pub readonly rights: Map<Text, Right>,  // An ended one may be left out, unless it has an offer.
  pub readonly reservations: Map<Text, Reservation>,  // Those that have finished may be left out.
}
  claim every pub method {
    if (old self).has_single_occupants() { @has_single_occupants() }
  }
  claim every pub method { @confirmed_only_when_clear(old self) }
  claim every pub method { @offered_seniors_first(old self) }
  claim every pub method {
    if (old self).offers_what_is_shared() { @offers_what_is_shared() }
  }
  claim every pub method {
    if succeeds { @offers_in_turn() } else { identical(self, old self) }
  }
  claim every pub method { @houses_the_firm(old self) }
  claim every pub method { @uses_rights_by_notice(old self) }
  claim every pub method { @gives_full_time(old self) }
  claim every pub method {
    if succeeds { @backs_live_rights() }
  }
  claim every pub method {
    if (old self).has_whole_notices() { @has_whole_notices() }
  }
  // Each method that's left out below makes the same claim of all but the rows that it's about.
  claim every pub method except [extend_occupancy] { @keeps_terms(old self) }
  claim every pub method except [narrow, withdraw, cut_occupancy, extend_occupancy] {
    @spares_reservations(old self, none)
  }
  claim every pub method except [decline] { @passes_fairly(old self, none) }
  claim every pub method except [waive, decline] { @waives_only(old self, none) }
  claim every pub method except [record_occupancy, cut_occupancy, extend_occupancy, accept] {
    @spares_occupancies(old self, none)
  }
  claim every pub method except [cut_occupancy, catch_up] {
    @voids_only_leased(old self, @today, none)
  }
  claim every pub method except [cut_occupancy] {
    if (old self).has_whole_notices() { @voids_with_cause(old self, none) }
  }

pub fn Book.new(
  today: Date,
  take occupancies: Map<Text, Occupancy> = Map(),
  take rights: Map<Text, Right> = Map(),
  take reservations: Map<Text, Reservation> = Map(),
) -> Book {
  Book { today, occupancies, rights, reservations }
}

pub fn Book.is_occupied(self, space: Space) -> Bool {
  @occupancies.any((_, occupancy) => occupancy.space.overlaps(space))
}

pub fn Book.record_occupancy(edit self, id: Str, take occupancy: Occupancy) {
  require not @occupancies.has(id)
  claim @spares_occupancies(old self, id)
  claim succeeds == (old self).is_vacant(occupancy.space)
  claim if succeeds { identical(@occupancies.get(id), occupancy) }

  if @is_occupied(occupancy.space) { fail Refusal.occupied }
  @occupancies[id] = occupancy
  @settle()
}

// The right's `lease` may name any of that lease's occupancies.
pub fn Book.record_right(edit self, id: Str, take right: Right) {
  require not @rights.has(id), right.standing is :held
  claim if right.lease is none { succeeds and identical(@rights.get(id), right) }
  claim if right.lease is some(named) {
    succeeds
      == ((old @occupancies).get(named)?.tenant == right.tenant
        and (old self).lease_of(named) is some(its)
        and (old self).is_backed(its, right))
  }

  claim if succeeds and right.lease is some(named) {
    @rights.get(id) is some(now)
      and now.standing is :held | :void
      and has_same_terms(Right { ..right, lease: (old self).lease_of(named) }, now)
  }

  lease = if right.lease is some(named) { some(@lease_for(right, named)) } else { none }
  @rights[id] = Right { ..right, lease }
  @settle()
}

// Gives up a right for good.
pub fn Book.waive(edit self, id: Str) {
  claim @waives_only(old self, id)

  edit right = @rights.get(id) else fail Refusal.option_ended
  if right.standing is :noticed { fail Refusal.notice_pending }
  if not right.is_live(@today) { fail Refusal.option_ended }
  right.standing = :waived
  @settle()
}

// Puts an agent's request at the back of the line.
pub fn Book.request(edit self, id: Str, tenant: Str, take space: Space, agent: Str) {
  require not @reservations.has(id)
  claim succeeds == (@today <= space.first_day and (old self).is_vacant(space))
  claim if succeeds {
    @reservations.get(id) is some(made)
      and made.rank == Rank.of_request(id)
      and made.requested_by == agent
      and made.exercises is none
      and identical(made.space, space)
  }

  if space.first_day < @today { fail Refusal.in_the_past }
  if @is_occupied(space) { fail Refusal.occupied }
  @reservations[id] = Reservation { tenant, space, rank: Rank.of_request(id), requested_by: agent }
  @settle()
}

pub fn Book.withdraw(edit self, id: Str) {
  claim @spares_reservations(old self, id)

  if @reservations.get(id)?.status is not some(:pending) { fail Refusal.not_pending }
  @finish(id, :withdrawn)
  @settle()
}

// Lets an agent settle for part of their request. It keeps its rank, and the waivers that it has.
pub fn Book.narrow(edit self, id: Str, take space: Space) {
  claim @spares_reservations(old self, id)

  // Its waivers and its place in line never reach space that they weren't given for.
  claim if succeeds {
    (old @reservations).get(id) is some(was)
      and is_within(space, was.space)
      and @reservations.get(id) is some(now)
      and identical(now.space, space)
  }

  reservation = @reservations.get(id) else fail Refusal.not_pending
  if reservation.status is not :pending { fail Refusal.not_pending }
  if reservation.exercises is not none { fail Refusal.all_or_none }
  if not reservation.space.contains(space) { fail Refusal.not_narrower }
  if space.last_day < @today { fail Refusal.in_the_past }
  if @is_occupied(space) { fail Refusal.occupied }

  // A tenant who is now offered less gets a new offer, and all of their time to answer it.
  if reservation.offer is some(offer) and not space.contains(offer.space) {
    @reservations[id].close_offer(:withdrawn, @today)
  }

  @reservations[id].space = space
  @settle()
}

// A right of first offer is waived for this reservation alone. A renewal or an expansion is for all
// of its space or none, so giving up part of it waives it for good.
pub fn Book.decline(edit self, id: Str, right_id: Str) {
  claim succeeds == ((old @reservations).get(id)?.offer?.right == right_id)
  claim @passes_fairly(old self, (id, right_id))
  spec is_first_offer = (old @rights).get(right_id)?.kind is some(:first_offer(_))
  claim @waives_only(old self, if is_first_offer { none } else { right_id })

  edit reservation = @reservations.get(id) else fail Refusal.no_offer
  if reservation.offer?.right != right_id { fail Refusal.no_offer }
  reservation.close_offer(:declined, @today)
  edit right = @rights.get(right_id) else panic("a right is never removed")
  if right.standing is not :held { panic("an offer closes when its right is used or waived") }
  if right.kind is not :first_offer(_) { right.standing = :waived }
  @settle()
}
