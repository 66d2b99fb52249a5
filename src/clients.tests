// Helpers for the tests that call the server.
import json
import server/scenarios { Reply, TestClient, anonymous, as_user }
import ./bodies { person, tenancy }
import ./leasing/samples { dated, space, summer }

// Returns the new account's client and id.
pub fn sign_up(name: Str) -> (TestClient, Text) {
  joined = anonymous().post("/join", "name={name}&password={name}+password", :form)
  (as_user(name).with_login(joined), joined.text_at("id"))
}

// A property with one manager and one agent, and the suites A, B and C.
pub data Office {
  path: Text,
  manager: TestClient,
  manager_id: Text,
  agent: TestClient,
  agent_id: Text,
}

pub fn open_office(name: Str = "ann", time_zone: Str = "UTC") -> Office {
  (manager, manager_id) = sign_up(name)
  (agent, agent_id) = sign_up("{name}-agent")
  property = json.object().put("name", "{name} tower").put("time_zone", time_zone).finish()
  path = "/properties/{manager.post("/properties", property).text_at("id")}"
  expect manager.post("{path}/people", person(agent_id, "agent")).status() == 200
  expect manager.post("{path}/suites", `{"suites":["A","B","C"]}`).status() == 204
  Office { path, manager, manager_id, agent, agent_id }
}

// Signs up one more person, and gives them a role at the property. Returns their client and id.
pub fn Office.hire(self, name: Str, role: Str) -> (TestClient, Text) {
  (client, id) = sign_up(name)
  expect @manager.post("{@path}/people", person(id, role)).status() == 200
  (client, id)
}

// Has the manager record an occupancy or an option, and returns its id.
pub fn Office.add(self, collection: Str, take body: json.Writer) -> Text {
  @manager.post("{@path}/{collection}", body.finish()).text_at("id")
}

// Has the agent request suites for days 100 to 200, and returns the reservation's path.
pub fn Office.reserve(self, suites: Str) -> Text {
  created = @agent.post("{@path}/reservations", tenancy("newco", summer(suites)).finish())
  "{@path}/reservations/{created.text_at("id")}"
}

// An office that also has the suites 400 and 410.
pub fn open_tower() -> Office {
  office = open_office()
  expect office.manager.post("{office.path}/suites", `{"suites":["400","410"]}`).status() == 204
  office
}

pub fn Office.record(self, body: Str) -> Reply { @manager.post("{@path}/options", body) }

// Records that many copies of an option, and returns their ids.
pub fn Office.record_many(self, count: Size, body: Str) -> List<Text> {
  List.filled_by(count, _ => @record(body).text_at("id"))
}

// `action` is "waive" or "exercise".
pub fn Office.use_option(self, id: Str, action: Str) -> Reply {
  @manager.post("{@path}/options/{id}/{action}", "")
}

pub fn Office.request_2035(self, suite: Str) -> Reply {
  body = tenancy("Newco", dated([suite], "2035-01-01", "2035-12-31"))
  @agent.post("{@path}/reservations", body.finish())
}
