// The routes for properties. A property is a building or a campus, and shares nothing with others.
import json { Json }
import server/http { Created, Reply, Request, Response, SignedIn }
import server/verbs { Verbs }
import ./calendar { TimeZone }
import ./paging { Page, Wanted }
import ./quotas
import ./state { database, Name, Property, Role }

pub fn add_routes(edit router: http.Router<Text>) {
  router.read("GET /properties", list)
  router.write("POST /properties", create)
}

data NewProperty is Json { name: Name, time_zone: TimeZone }
data PropertyView is Json { id: Text, name: Text, time_zone: Text, role: Role }

fn list(caller: SignedIn<Text>, request: Request, wanted: Wanted) -> Page<PropertyView> {
  database.read(request, state => {
    roles = state.people.all_with_key(it => it.member, caller.id)
    Page(roles.page(wanted.from, wanted.limit, ((id, _), role) => {
      property = state.properties.get(id) else panic("a property is never removed")
      PropertyView { id, name: property.name, time_zone: property.time_zone, role }
    }))
  })
}

fn create(caller: SignedIn<Text>, request: Request, new: NewProperty) -> Response {
  database.write(request, caller, (state, tx) => {
    created = state.properties.count_by(it => it.creator, tx.user_id)
    quotas.enforce(created + 1, quotas.properties_per_creator, "properties for each account")
    id = tx.new_id()
    NewProperty { name, time_zone } = new
    state.properties.insert(id, Property { name, time_zone, creator: tx.user_id })
    state.people.insert((id, tx.user_id), :manager)
    Created(PropertyView { id, name, time_zone, role: :manager }).respond()
  })
}
