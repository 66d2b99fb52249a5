// A reservation is a wish for some space. It's pending until nothing stands in its way.
import time { Date }
import ./right { Rank, Right }
import ./space { Space }

// A reservation is lost if others take its space, and expires if its term ends while it's pending.
pub type Status = pending | firm | withdrawn | lost | expired

// `space` is the part of the reservation that the right is about.
pub data Offer { right: Text, space: Space, opened_on: Date, deadline: Date }

// An offer is withdrawn if it stops being the one that's needed. That costs its tenant nothing.
pub type Outcome = accepted | declined | lapsed | withdrawn

pub data ClosedOffer { opened_on: Date, deadline: Date, closed_on: Date, outcome: Outcome }

pub data Reservation {
  tenant: Text,
  space: Space,
  rank: Rank,
  requested_by: Text,
  exercises: Text? = none,  // The id of the right, if this is a tenant's notice to renew or expand.
  status: Status = :pending,
  offer: Offer? = none,
  closed_offers: Map<Text, ClosedOffer> = Map(),  // The latest for each right, by the right's id.
}
  // A right that has let the reservation go by isn't asked again.
  where not (offer is some(open)
    and closed_offers.get(open.right) is some(closed)
    and closed.outcome is :declined | :lapsed)

// Whether that right's tenant has let this reservation go by.
pub fn Reservation.was_passed_by(self, right_id: Str) -> Bool {
  @closed_offers.get(right_id) is some(closed) and closed.outcome is :declined | :lapsed
}

pub fn Reservation.must_clear(self, right_id: Str, right: Right, today: Date) -> Bool {
  right.ties_up_space(today)
    and right.space.overlaps(@space)
    and right.rank(right_id) < @rank
    and not @was_passed_by(right_id)
}

pub fn Reservation.is_behind(self, other: Reservation) -> Bool {
  other.status is :pending and other.rank < @rank and other.space.overlaps(@space)
}

// Does nothing if no offer is open.
pub fn Reservation.close_offer(edit self, outcome: Outcome, today: Date) {
  // No offer lapses before its deadline has passed.
  proved require if outcome is :lapsed and @offer is some(open) { open.deadline < today }

  Offer { right, opened_on, deadline, .. } = @offer.take() else return
  @closed_offers[right] = ClosedOffer { opened_on, deadline, closed_on: today, outcome }
}

// Makes sure that the open offer is to this right. One that's open already keeps its deadline.
pub fn Reservation.offer_to(edit self, right_id: Str, right: Right, today: Date) {
  claim if (old @offer)?.right == right_id { identical(self, old self) }

  if @offer is some(open) and open.right == right_id { return }
  @close_offer(:withdrawn, today)
  space = @space.shared_with(right.space) else panic("only a conflicting right gets an offer")
  @offer = Offer { right: right_id, space, opened_on: today, deadline: right.deadline(today) }
}
