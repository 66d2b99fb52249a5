// What the claims on giving notice and accepting an offer mean.
part of book

// Today is within the right's dates for notice, and it hasn't been waived or used.
spec fn Book.is_in_time(self, right_id: Text) -> Bool {
  @rights.get(right_id) is some(right)
    and right.standing is :held
    and right.notice_from <= @today <= right.notice_until
}

// If the right renews a lease, it begins on the day after one of that lease's occupancies ends.
spec fn Book.is_next_term(self, right: Right) -> Bool {
  lease = right.lease else return true
  right.kind is not :renewal or any id, occupancy in @occupancies {
    is_part_of(lease, id, occupancy) and comes_next(occupancy.space, right.space)
  }
}

// Reservation `id` is a notice on that right, with its tenant, its rank and all of its space.
spec fn Book.has_notice(self, id: Text, right_id: Text) -> Bool {
  @reservations.get(id) is some(notice)
    and @rights.get(right_id) is some(right)
    and notice.exercises == right_id
    and notice.tenant == right.tenant
    and notice.rank == right.rank(right_id)
    and identical(notice.space, right.space)
}

// Each pending notice is for just its right's space.
spec fn Book.has_whole_notices(self) -> Bool {
  every _, notice in @reservations {
    if notice.status is :pending and notice.exercises is some(right_id) {
      @rights.get(right_id) is some(right) and identical(notice.space, right.space)
    }
  }
}

// A right is used up only when its own notice becomes firm.
spec fn Book.uses_rights_by_notice(self, before: Book) -> Bool {
  every right_id, right in @rights {
    if right.standing is :exercised
        and before.rights.get(right_id)?.standing is not some(:exercised) {
      any id, notice in @reservations { notice.exercises == right_id and @became_firm(before, id) }
    }
  }
}

spec fn Book.became_exercised(self, before: Book, id: Text) -> Bool {
  @rights.get(id)?.standing is some(:exercised)
    and before.rights.get(id)?.standing is not some(:exercised)
}

// The right has the reservation's open offer, it's within the dates for notice and the deadline,
// and the space that the tenant would get is vacant.
spec fn Book.can_accept(self, right_id: Text, id: Text) -> Bool {
  right = @rights.get(right_id) else return false
  offer = @reservations.get(id)?.offer else return false
  offer.right == right_id
    and @today <= offer.deadline
    and @is_in_time(right_id)
    and @is_next_term(right)
    and @is_vacant(if right.kind is :first_offer(_) { offer.space } else { right.space })
}

// `taken` is just the space that a right shares with the reservation that it was offered for. Every
// senior right to any of it has ended or let that reservation go by, and no earlier reservation
// wants any of it. A senior tenant's notice is such a reservation.
spec fn Book.may_take(self, right_id: Text, id: Text, taken: Occupancy) -> Bool {
  right = @rights.get(right_id) else return false
  reservation = @reservations.get(id) else return false
  taken.tenant == right.tenant
    and is_shared_part(taken.space, reservation.space, right.space)
    and right.rank(right_id) < reservation.rank
    and (every senior_id, senior in @rights {
      if senior.rank(senior_id) < right.rank(right_id) and collide(senior.space, taken.space) {
        senior.standing is :waived | :exercised | :void
          or senior.notice_until < @today
          or has_passed(senior_id, reservation)
      }
    })
    and every _, other in @reservations {
      if other.status is :pending and other.rank < reservation.rank {
        not collide(other.space, taken.space)
      }
    }
}
