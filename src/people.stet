// The routes by which managers say who works on a property.
import error
import json { Json }
import server/http { Request, Response, SignedIn }
import server/members { Members }
import server/verbs { Verbs }
import ./access { Viewer }
import ./paging { Page, Wanted }
import ./quotas
import ./state { database, Role }

pub fn add_routes(edit router: http.Router<Text>) {
  router.read("GET /properties/:property/people", list)
  router.write("POST /properties/:property/people", appoint)
  router.write("DELETE /properties/:property/people/:id", dismiss)
}

// Anyone can sign up under any name, so a person is added by their account's id. That can't be
// guessed or mistyped, and giving it to a manager is how they agree to be added. So an agent isn't
// shown anyone else's.
data Appointment is Json { account: Text, role: Role }
data PersonView is Json { id: Text?, name: Text, role: Role }

fn list(
  caller: SignedIn<Text>,
  request: Request,
  property: Str,
  wanted: Wanted,
) -> Page<PersonView> {
  accounts = database.members()
  database.read(request, state => {
    viewer = access.colleague(state, caller.id, property)
    people = state.people.all().under(viewer.property)
    if viewer.role is :manager {
      return Page(
        people.page(wanted.from, wanted.limit, ((_, id), role) => view(viewer, accounts, id, role))
      )
    }

    // A cursor holds an id, so an agent gets everyone in one page.
    items = people.to_list().filter_map((((_, id), role)) => view(viewer, accounts, id, role))
    Page { items, next: none }
  })
}

// Returns none for someone who has signed up since `accounts` was read.
fn view(viewer: Viewer, accounts: Members, id: Str, role: Role) -> PersonView? {
  account = try accounts.get(id)
  is_shown = viewer.role is :manager or viewer.member == id
  PersonView { id: if is_shown { id } else { none }, name: account.name, role }
}

// Adds someone to the property, or changes their role.
fn appoint(caller: SignedIn<Text>, request: Request, property: Str, new: Appointment) -> Response {
  database.write(request, caller, (state, tx) => {
    viewer = access.manager(state, tx.user_id, property)
    account = error.check_field("account", tx.members.get(new.account), "isn't an account's id")
    state.people.put(viewer.key(account.id), new.role)
    quotas.enforce(state.people.count_under(property), quotas.people, "people for each property")
    tx.withhold_stored_responses(account.id)
    http.json_of(200, PersonView { id: account.id, name: account.name, role: new.role })
  })
}

fn dismiss(caller: SignedIn<Text>, request: Request, property: Str, id: Str) -> Response {
  database.write(request, caller, (state, tx) => {
    viewer = access.manager(state, tx.user_id, property)
    _ = error.found(state.people.get(viewer.key(id)))
    state.people.remove(viewer.key(id))
    tx.withhold_stored_responses(id)
    http.empty(204)
  })
}
