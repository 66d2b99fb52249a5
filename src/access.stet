// Who may do what. Handlers get their keys from a Viewer, and don't test the caller themselves.
import error
import ./leasing/reservation { Reservation }
import ./state { Role, State }

// Someone who works on a property. Each read or change makes its own, from the current people.
pub check Viewer { pub readonly property: Text, pub readonly member: Text, pub readonly role: Role }

// Admits a manager or an agent. Anyone else gets 404, as if the property didn't exist.
pub fn colleague(state: State, member: Str, property: Str) -> Viewer {
  claim succeeds == (state.people.row((property, member)) is not none)
  claim if succeeds { result.property == property and result.member == member }
  claim if succeeds { state.people.row((property, member)) == result.role }

  Viewer { property, member, role: error.found(state.people.get((property, member))) }
}

pub fn manager(state: State, member: Str, property: Str) -> Viewer {
  claim succeeds == (state.people.row((property, member)) == some(Role.manager))
  claim if succeeds { result.property == property and result.member == member }
  claim if succeeds { result.role is :manager }

  viewer = colleague(state, member, property)
  if viewer.role is not :manager {
    fail error.forbidden("only a manager may do this", code: "managers_only")
  }

  viewer
}

// The key of one of the property's rows.
pub fn Viewer.key(self, id: Str) -> (Text, Text) { (@property, id) }

pub spec fn Viewer.may_see(self, reservation: Reservation) -> Bool {
  match @role {
    :manager => true
    :agent => reservation.exercises is none and reservation.requested_by == @member
  }
}

// An agent sees and changes only their own reservations, since agents compete for space. A notice
// is its tenant's, even if this agent recorded it when they were a manager.
pub fn Viewer.handles(self, reservation: Reservation) -> Bool {
  claim result == @may_see(reservation)

  @role is :manager or (reservation.requested_by == @member and reservation.exercises is none)
}
