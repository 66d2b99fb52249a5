// The routes by which agents request suites, and follow their requests.
import error
import format { Flat }
import json { Json }
import time { Date }
import server/http { Created, Reply, Request, Response, SignedIn }
import server/verbs { Verbs }
import ./access
import ./leasing/book { Book }
import ./leasing/refusal { Refusal }
import ./leasing/report { Report }
import ./leasing/reservation { ClosedOffer, Offer, Outcome, Reservation, Status }
import ./leasing/space { Space }
import ./paging { Page, Wanted }
import ./quotas
import ./state { database, Name }
import ./suites

pub fn add_routes(edit router: http.Router<Text>) {
  router.read("GET /properties/:property/availability", inquire)
  router.read("GET /properties/:property/reservations", list)
  router.write("POST /properties/:property/reservations", create)
  router.read("GET /properties/:property/reservations/:id", show)
  router.write("POST /properties/:property/reservations/:id/withdraw", withdraw)
  router.write("POST /properties/:property/reservations/:id/narrow", narrow)
}

data NewReservation is Json { tenant: Name, space: Flat<Space> }

data Inquiry is http.Query { suite: List<Text>, first_day: Date, last_day: Date }

// A request for occupied space is refused, but still says what could be promised.
data OccupiedView is Json { error: Text, message: Text, report: Report }

data Summary is Json {
  id: Text,
  status: Status,
  tenant: Text,
  space: Flat<Space>,
  requested_by: Text,
  exercises: Text?,
}

data OpenOfferView is Json { option: Text, space: Flat<Space>, opened_on: Date, deadline: Date }

data ClosedOfferView is Json {
  option: Text,
  opened_on: Date,
  deadline: Date,
  closed_on: Date,
  outcome: Outcome,
}

pub data ReservationView {
  summary: Flat<Summary>,
  open_offer: OpenOfferView?,
  closed_offers: List<ClosedOfferView>,
  report: Report?,  // Only a pending reservation has one.
}

pub ReservationView is Json { writes_null = true }

fn summarize(id: Str, reservation: Reservation) -> Summary {
  Reservation { status, tenant, space, requested_by, exercises, .. } = reservation
  Summary { id, status, tenant, space: Flat(space), requested_by, exercises }
}

pub fn view(id: Str, reservation: Reservation, book: Book) -> ReservationView {
  claim (result.report is not none) == (reservation.status is :pending)
  claim if result.report is some(sent) { sent.promises_safely(book, reservation) }

  ReservationView {
    summary: Flat(summarize(id, reservation)),
    open_offer: reservation.offer.map(offer => {
      Offer { right, space, opened_on, deadline } = offer
      OpenOfferView { option: right, space: Flat(space), opened_on, deadline }
    }),
    closed_offers: reservation.closed_offers.map((option, closed) => {
      ClosedOffer { opened_on, deadline, closed_on, outcome } = closed
      ClosedOfferView { option, opened_on, deadline, closed_on, outcome }
    }),
    report: if reservation.status is :pending {
      report.on_pending(book, reservation)
    } else {
      none
    },
  }
}

// Reports as a request would, but holds nothing and opens no offers.
fn inquire(caller: SignedIn<Text>, request: Request, property: Str, inquiry: Inquiry) -> Report {
  moment = Clock.now()
  database.read(request, state => {
    viewer = access.colleague(state, caller.id, property)
    Inquiry { suite, first_day, last_day } = inquiry
    error.check(first_day <= last_day, "last_day can't be before first_day")
    space = Space { suites: Set.of(suite), first_day, last_day }
    suites.check_listed(state, viewer, space)
    book = state.book(viewer, moment)
    error.check(first_day >= book.today, "first_day can't be before today")
    report.on_inquiry(book, space)
  })
}

fn list(caller: SignedIn<Text>, request: Request, property: Str, wanted: Wanted) -> Page<Summary> {
  database.read(request, state => {
    state.records.list_reservations(access.colleague(state, caller.id, property), wanted, summarize)
  })
}

fn show(caller: SignedIn<Text>, request: Request, property: Str, id: Str) -> ReservationView {
  moment = Clock.now()
  database.read(request, state => {
    viewer = access.colleague(state, caller.id, property)
    view(id, state.records.reservation(viewer, id), state.book(viewer, moment))
  })
}

fn create(
  caller: SignedIn<Text>,
  request: Request,
  property: Str,
  new: NewReservation,
) -> Response {
  database.write(request, caller, (state, tx) => {
    viewer = access.colleague(state, tx.user_id, property)
    space = new.space.value
    suites.check_listed(state, viewer, space)
    id = tx.new_id()
    after = state.change_book(
      viewer,
      tx,
      book => book.request(id, new.tenant, space, viewer.member),
    ) catch e {
      if e.client_code() != Refusal.occupied.name { fail e }
      found = report.on_inquiry(state.book(viewer, tx.now), space)
      refused = OccupiedView { error: e.client_code(), message: e.public_message(), report: found }
      return http.json(409, json.encode(refused))
    }

    quotas.check_new_request(after)
    Created(view(id, after.reservations[id], after)).respond()
  })
}

fn withdraw(caller: SignedIn<Text>, request: Request, property: Str, id: Str) -> Response {
  database.write(request, caller, (state, tx) => {
    viewer = access.colleague(state, tx.user_id, property)
    _ = state.records.reservation(viewer, id)  // This fails unless the viewer may handle it.
    after = state.change_book(viewer, tx, book => book.withdraw(id))
    http.json_of(200, view(id, after.reservations[id], after))
  })
}

fn narrow(
  caller: SignedIn<Text>,
  request: Request,
  property: Str,
  id: Str,
  space: Space,
) -> Response {
  database.write(request, caller, (state, tx) => {
    viewer = access.colleague(state, tx.user_id, property)
    _ = state.records.reservation(viewer, id)  // This fails unless the viewer may handle it.
    suites.check_listed(state, viewer, space)
    after = state.change_book(viewer, tx, book => book.narrow(id, space))
    http.json_of(200, view(id, after.reservations[id], after))
  })
}
