// The routes for properties. A property is a building or a campus, and shares nothing with others.
import json { Json }
import server/http { Created, Reply, Request, Response, SignedIn }
import server/verbs { Verbs }
import ./calendar { TimeZone }
import ./quotas
import ./state { database, Name, Property }

pub fn add_routes(edit router: http.Router<Text>) { router.write("POST /properties", create) }

data NewProperty is Json { name: Name, time_zone: TimeZone }
data PropertyView is Json { id: Text, name: Text, time_zone: Text }

fn create(caller: SignedIn<Text>, request: Request, new: NewProperty) -> Response {
  database.write(request, caller, (state, tx) => {
    created = state.properties.count_by(it => it.creator, tx.user_id)
    quotas.enforce(created + 1, quotas.properties_per_creator, "properties for each account")
    id = tx.new_id()
    NewProperty { name, time_zone } = new
    state.properties.insert(id, Property { name, time_zone, creator: tx.user_id })
    Created(PropertyView { id, name, time_zone }).respond()
  })
}
