// The routes by which managers see which offers to deliver, and record the tenants' answers.
// Offers that get no answer lapse in the background.
import format { Flat }
import json { Json }
import time { Date }
import server/http { Request, Response, SignedIn }
import server/jobs
import server/saved_state { Tx }
import server/verbs { Verbs }
import ./access
import ./leasing/reservation { Offer }
import ./leasing/right { Right }
import ./leasing/space { Space }
import ./paging { Page, Wanted }
import ./quotas
import ./reservations
import ./state { database, State }

pub fn add_routes(edit router: http.Router<Text>) {
  router.read("GET /properties/:property/offers", list)
  router.write("POST /properties/:property/reservations/:id/offers/:option/decline", decline)
  router.write("POST /properties/:property/reservations/:id/offers/:option/accept", accept)
  router.background(() => jobs.when_due(database, state => state.records.alarm_times(), catch_up))
}

fn catch_up(edit state: State, edit tx: Tx, property: Str) {
  state.records.catch_up(property, state.time_at(property, tx.now))
}

data OfferView is Json {
  reservation: Text,
  option: Text,
  tenant: Text,
  space: Flat<Space>,
  opened_on: Date,
  deadline: Date,
}

fn view(reservation: Str, offer: Offer, right: Right) -> OfferView {
  Offer { right: option, space, opened_on, deadline } = offer
  OfferView { reservation, option, tenant: right.tenant, space: Flat(space), opened_on, deadline }
}

fn list(
  caller: SignedIn<Text>,
  request: Request,
  property: Str,
  wanted: Wanted,
) -> Page<OfferView> {
  database.read(request, state => {
    state.records.list_open_offers(access.manager(state, caller.id, property), wanted, view)
  })
}

fn decline(
  caller: SignedIn<Text>,
  request: Request,
  property: Str,
  id: Str,
  option: Str,
) -> Response {
  database.write(request, caller, (state, tx) => {
    viewer = access.manager(state, tx.user_id, property)
    _ = state.records.reservation(viewer, id)  // This fails unless there's such a reservation.
    after = state.change_book(viewer, tx, book => book.decline(id, option))
    http.json_of(200, reservations.view(id, after.reservations[id], after))
  })
}

fn accept(
  caller: SignedIn<Text>,
  request: Request,
  property: Str,
  id: Str,
  option: Str,
) -> Response {
  database.write(request, caller, (state, tx) => {
    viewer = access.manager(state, tx.user_id, property)
    _ = state.records.reservation(viewer, id)  // This fails unless there's such a reservation.
    new_id = tx.new_id()
    after = state.change_book(viewer, tx, book => book.accept(new_id, id, option, viewer.member))
    quotas.check_new_notice(after)
    http.json_of(200, reservations.view(id, after.reservations[id], after))
  })
}
