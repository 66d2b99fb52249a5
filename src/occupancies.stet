// The routes by which managers record who is in which suites.
import error
import format { Flat }
import json { Json }
import time { Date }
import server/http { Created, Reply, Request, Response, SignedIn }
import server/saved_state { Tx }
import server/verbs { Verbs }
import ./access { Viewer }
import ./leasing/book { Book, Consent, Cut, Occupancy }
import ./leasing/refusal { Refusal }
import ./leasing/space { Space }
import ./paging { Page, Wanted }
import ./quotas
import ./state { database, Name, State }
import ./suites

pub fn add_routes(edit router: http.Router<Text>) {
  router.read("GET /properties/:property/occupancies", list)
  router.write("POST /properties/:property/occupancies", record)
  router.write("POST /properties/:property/occupancies/:id/end", end)
  router.write("DELETE /properties/:property/occupancies/:id", remove)

  // The ids of a property's 2,000 options don't fit in the usual 64 KiB.
  router.with(http.Options { max_body: 131_072 }, group => {
    group.write("POST /properties/:property/occupancies/:id/extend", extend)
  })
}

data NewOccupancy is Json { tenant: Name, space: Flat<Space> }
data Ending is Json { last_day: Date }
data Extension is Json { last_day: Date, declined: List<Text> = [] }
data OccupancyView is Json { id: Text, tenant: Text, space: Flat<Space> }
data RefusedView is Json { error: Text, message: Text, options: List<Text> }

// Without one of these, an end or a removal is refused if its lease has options.
data Flags is http.Query { void_options: Bool = false, keep_options: Bool = false }

fn Flags.consent(self) -> Consent {
  match (@void_options, @keep_options) {
    (false, false) => :neither
    (true, false) => :void_options
    (false, true) => :keep_options
    (true, true) => fail error.bad_request("void_options and keep_options can't both be true")
  }
}

fn view(id: Str, occupancy: Occupancy) -> OccupancyView {
  OccupancyView { id, tenant: occupancy.tenant, space: Flat(occupancy.space) }
}

fn list(
  caller: SignedIn<Text>,
  request: Request,
  property: Str,
  wanted: Wanted,
) -> Page<OccupancyView> {
  database.read(request, state => {
    state.records.list_occupancies(access.manager(state, caller.id, property), wanted, view)
  })
}

fn record(caller: SignedIn<Text>, request: Request, property: Str, new: NewOccupancy) -> Response {
  database.write(request, caller, (state, tx) => {
    viewer = access.manager(state, tx.user_id, property)
    suites.check_listed(state, viewer, new.space.value)
    id = tx.new_id()
    occupancy = Occupancy { tenant: new.tenant, space: new.space.value }
    after = state.change_book(viewer, tx, book => book.record_occupancy(id, occupancy))
    quotas.check_new_occupancy(after)
    Created(view(id, occupancy)).respond()
  })
}

fn end(
  caller: SignedIn<Text>,
  request: Request,
  property: Str,
  id: Str,
  ending: Ending,
  flags: Flags,
) -> Response {
  cut_short(caller, request, property, id, :end_on(ending.last_day), flags)
}

fn remove(
  caller: SignedIn<Text>,
  request: Request,
  property: Str,
  id: Str,
  flags: Flags,
) -> Response {
  cut_short(caller, request, property, id, :remove, flags)
}

fn cut_short(
  caller: SignedIn<Text>,
  request: Request,
  property: Str,
  id: Str,
  cut: Cut,
  flags: Flags,
) -> Response {
  database.write(request, caller, (state, tx) => {
    viewer = access.manager(state, tx.user_id, property)
    consent = flags.consent()
    change_or_list_options(
      edit state,
      viewer,
      tx,
      change: book => book.cut_occupancy(id, cut, consent),
      reply: after => match cut {
        :end_on(_) => http.json_of(200, view(id, after.occupancies[id]))
        :remove => http.empty(204)
      },
      options: book => book.options_at_stake(id, cut),
    )
  })
}

fn extend(
  caller: SignedIn<Text>,
  request: Request,
  property: Str,
  id: Str,
  extension: Extension,
) -> Response {
  (last_day, declined) = (extension.last_day, Set.of(extension.declined))
  database.write(request, caller, (state, tx) => {
    viewer = access.manager(state, tx.user_id, property)
    change_or_list_options(
      edit state,
      viewer,
      tx,
      change: book => book.extend_occupancy(id, last_day, declined),
      reply: after => http.json_of(200, view(id, after.occupancies[id])),
      options: book => book.options_in_way(id, last_day, declined),
    )
  })
}

// Makes the change and replies. If it's refused because of some options, the error says which.
// `options` finds them in the unchanged Book.
fn change_or_list_options(
  edit state: State,
  viewer: Viewer,
  tx: Tx,
  change: fn(edit Book) fails Refusal,
  reply: fn(Book) -> Response,
  options: fn(Book) -> List<Text>,
) -> Response {
  after = state.change_book(viewer, tx, change) catch e {
    code = e.client_code()
    if Refusal.from_name(code) is not some(:has_options | :option_in_way) { fail e }
    ids = options(state.book(viewer, tx.now))
    return http.json(409, json.encode(RefusedView {
      error: code,
      message: e.public_message(),
      options: ids,
    }))
  }

  reply(after)
}
