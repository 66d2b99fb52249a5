// The routes for a property's suites. Only a listed suite can be let, so that a misspelled name
// can't slip past the rights on the real one.
import error
import json { Json }
import server/http { Request, Response, SignedIn }
import server/verbs { Verbs }
import ./access { Viewer }
import ./leasing/space { Space }
import ./paging { Page, Wanted }
import ./quotas
import ./state { database, State, Suite }

pub fn add_routes(edit router: http.Router<Text>) {
  router.read("GET /properties/:property/suites", list)
  router.write("POST /properties/:property/suites", add)
}

type SuiteName = Text
  where 1 <= it.size <= 40 and it == it.trim(), "must have 1 to 40 bytes, and no space at its ends"

data NewSuites is Json { suites: List<SuiteName> }

fn list(caller: SignedIn<Text>, request: Request, property: Str, wanted: Wanted) -> Page<Text> {
  database.read(request, state => {
    viewer = access.colleague(state, caller.id, property)
    suites = state.suites.all().under(viewer.property)
    Page(suites.page<Text>(wanted.from, wanted.limit, ((_, name), _) => name))
  })
}

fn add(caller: SignedIn<Text>, request: Request, property: Str, new: NewSuites) -> Response {
  database.write(request, caller, (state, tx) => {
    viewer = access.manager(state, tx.user_id, property)
    for name in new.suites { state.suites.put(viewer.key(name), Suite {}) }
    quotas.enforce(state.suites.count_under(property), quotas.suites, "suites for each property")
    http.empty(204)
  })
}

// Fails unless `space` names a fair number of suites, which are all on the property's list.
pub fn check_listed(state: State, viewer: Viewer, space: Space) {
  most = quotas.suites_per_space
  error.check(1 <= space.suites.size <= most, "name 1 to {most} suites", code: "bad_suite_count")
  are_listed = space.suites.all(name => state.suites.has(viewer.key(name)))
  error.check(are_listed, "one of those suites isn't listed", code: "unknown_suite")
}
