// The routes by which agents request suites, and follow their requests.
import format { Flat }
import json { Json }
import time { Date }
import server/http { Created, Reply, Request, Response, SignedIn }
import server/verbs { Verbs }
import ./access
import ./leasing/reservation { ClosedOffer, Offer, Outcome, Reservation, Status }
import ./leasing/space { Space }
import ./paging { Page, Wanted }
import ./state { database, Name }
import ./suites

pub fn add_routes(edit router: http.Router<Text>) {
  router.read("GET /properties/:property/reservations", list)
  router.write("POST /properties/:property/reservations", create)
  router.read("GET /properties/:property/reservations/:id", show)
  router.write("POST /properties/:property/reservations/:id/withdraw", withdraw)
  router.write("POST /properties/:property/reservations/:id/narrow", narrow)
}

data NewReservation is Json { tenant: Name, space: Flat<Space> }

data Summary is Json {
  id: Text,
  status: Status,
  tenant: Text,
  space: Flat<Space>,
  requested_by: Text,
  exercises: Text?,
}

data OpenOfferView is Json { option: Text, space: Flat<Space>, opened_on: Date, deadline: Date }

data ClosedOfferView is Json {
  option: Text,
  opened_on: Date,
  deadline: Date,
  closed_on: Date,
  outcome: Outcome,
}

pub data ReservationView {
  summary: Flat<Summary>,
  open_offer: OpenOfferView?,
  closed_offers: List<ClosedOfferView>,
}

pub ReservationView is Json { writes_null = true }

fn summarize(id: Str, reservation: Reservation) -> Summary {
  Reservation { status, tenant, space, requested_by, exercises, .. } = reservation
  Summary { id, status, tenant, space: Flat(space), requested_by, exercises }
}

pub fn view(id: Str, reservation: Reservation) -> ReservationView {
  ReservationView {
    summary: Flat(summarize(id, reservation)),
    open_offer: reservation.offer.map(offer => {
      Offer { right, space, opened_on, deadline } = offer
      OpenOfferView { option: right, space: Flat(space), opened_on, deadline }
    }),
    closed_offers: reservation.closed_offers.map((option, closed) => {
      ClosedOffer { opened_on, deadline, closed_on, outcome } = closed
      ClosedOfferView { option, opened_on, deadline, closed_on, outcome }
    }),
  }
}

fn list(caller: SignedIn<Text>, request: Request, property: Str, wanted: Wanted) -> Page<Summary> {
  database.read(request, state => {
    state.records.list_reservations(access.colleague(state, caller.id, property), wanted, summarize)
  })
}

fn show(caller: SignedIn<Text>, request: Request, property: Str, id: Str) -> ReservationView {
  database.read(request, state => {
    viewer = access.colleague(state, caller.id, property)
    view(id, state.records.reservation(viewer, id))
  })
}

fn create(
  caller: SignedIn<Text>,
  request: Request,
  property: Str,
  new: NewReservation,
) -> Response {
  database.write(request, caller, (state, tx) => {
    viewer = access.colleague(state, tx.user_id, property)
    space = new.space.value
    suites.check_listed(state, viewer, space)
    id = tx.new_id()
    after =
      state.change_book(viewer, tx, book => book.request(id, new.tenant, space, viewer.member))
    Created(view(id, after.reservations[id])).respond()
  })
}

fn withdraw(caller: SignedIn<Text>, request: Request, property: Str, id: Str) -> Response {
  database.write(request, caller, (state, tx) => {
    viewer = access.colleague(state, tx.user_id, property)
    _ = state.records.reservation(viewer, id)  // This fails unless the viewer may handle it.
    after = state.change_book(viewer, tx, book => book.withdraw(id))
    http.json_of(200, view(id, after.reservations[id]))
  })
}

fn narrow(
  caller: SignedIn<Text>,
  request: Request,
  property: Str,
  id: Str,
  space: Space,
) -> Response {
  database.write(request, caller, (state, tx) => {
    viewer = access.colleague(state, tx.user_id, property)
    _ = state.records.reservation(viewer, id)  // This fails unless the viewer may handle it.
    suites.check_listed(state, viewer, space)
    after = state.change_book(viewer, tx, book => book.narrow(id, space))
    http.json_of(200, view(id, after.reservations[id]))
  })
}
