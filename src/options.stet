// The routes by which managers record tenants' options, and what the tenants do with them.
import error
import format { Flat }
import json { Json }
import time { Date }
import server/http { Created, Reply, Request, Response, SignedIn }
import server/verbs { Verbs }
import ./access
import ./leasing/right { Kind, ResponseDays, Right }
import ./leasing/space { Space }
import ./paging { Page, Wanted }
import ./quotas
import ./reservations
import ./state { database, Name }
import ./suites

pub fn add_routes(edit router: http.Router<Text>) {
  router.read("GET /properties/:property/options", list)
  router.write("POST /properties/:property/options", record)
  router.write("POST /properties/:property/options/:id/waive", waive)
  router.write("POST /properties/:property/options/:id/exercise", exercise)
}

type KindName = renewal | expansion | first_offer

data Terms is Json {
  tenant: Name,
  kind: KindName,
  space: Flat<Space>,
  granted_on: Date,
  notice_from: Date,
  notice_until: Date,
  response_days: ResponseDays? = none,
  lease: Text? = none,
}

fn Terms.to_right(self, today: Date) -> Right {
  kind: Kind = match (@kind, @response_days) {
    (:renewal, none) => :renewal
    (:expansion, none) => :expansion
    (:first_offer, some(days)) => :first_offer(days)
    else => fail error.bad_request("a first_offer needs response_days, and no other kind has it")
  }

  Terms { tenant, granted_on, notice_from, notice_until, lease, .. } = self
  error.check(granted_on <= today, "granted_on can't be after today")
  error.check(notice_from <= notice_until, "notice_until can't be before notice_from")
  error.check(notice_until <= @space.value.last_day, "notice_until can't be after last_day")
  Right { tenant, kind, space: @space.value, granted_on, notice_from, notice_until, lease }
}

type Status = live | expired | noticed | exercised | waived | void

data OptionView is Json {
  id: Text,
  status: Status,
  tenant: Text,
  kind: KindName,
  space: Flat<Space>,
  granted_on: Date,
  notice_from: Date,
  notice_until: Date,
  response_days: Int?,
  lease: Text??,  // This is null for an option with no lease, and is never left out.
}

fn view(id: Str, right: Right, today: Date) -> OptionView {
  status: Status = match right.standing {
    :held => if right.is_live(today) { :live } else { :expired }
    :noticed => :noticed
    :exercised => :exercised
    :waived => :waived
    :void => :void
  }

  (kind, response_days): (KindName, Int?) = match right.kind {
    :renewal => (:renewal, none)
    :expansion => (:expansion, none)
    :first_offer(days) => (:first_offer, days)
  }

  Right { tenant, space, granted_on, notice_from, notice_until, .. } = right
  OptionView {
    id,
    status,
    tenant,
    kind,
    space: Flat(space),
    granted_on,
    notice_from,
    notice_until,
    response_days,
    lease: some(right.lease),
  }
}

fn list(
  caller: SignedIn<Text>,
  request: Request,
  property: Str,
  wanted: Wanted,
) -> Page<OptionView> {
  moment = Clock.now()
  database.read(request, state => {
    viewer = access.manager(state, caller.id, property)
    now = state.time_at(property, moment)
    state.records.list_rights(viewer, now, wanted, (id, right) => view(id, right, now.today))
  })
}

fn record(caller: SignedIn<Text>, request: Request, property: Str, terms: Terms) -> Response {
  database.write(request, caller, (state, tx) => {
    viewer = access.manager(state, tx.user_id, property)
    right = terms.to_right(state.time_at(property, tx.now).today)
    suites.check_listed(state, viewer, right.space)
    id = tx.new_id()
    after = state.change_book(viewer, tx, book => book.record_right(id, right))

    // One that has already expired takes up no room, so it's taken however full the property is.
    if right.is_live_or_noticed(after.today) { quotas.check_new_option(after) }
    Created(view(id, after.rights[id], after.today)).respond()
  })
}

fn waive(caller: SignedIn<Text>, request: Request, property: Str, id: Str) -> Response {
  database.write(request, caller, (state, tx) => {
    viewer = access.manager(state, tx.user_id, property)
    state.records.check_right_exists(viewer, id)
    after = state.change_book(viewer, tx, book => book.waive(id))
    http.json_of(200, view(id, after.rights[id], after.today))
  })
}

fn exercise(caller: SignedIn<Text>, request: Request, property: Str, id: Str) -> Response {
  database.write(request, caller, (state, tx) => {
    viewer = access.manager(state, tx.user_id, property)
    state.records.check_right_exists(viewer, id)
    new_id = tx.new_id()
    after = state.change_book(viewer, tx, book => book.exercise(new_id, id, viewer.member))
    quotas.check_new_notice(after)
    Created(reservations.view(new_id, after.reservations[new_id], after)).respond()
  })
}
