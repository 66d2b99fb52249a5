// Helpers for the tests that call the server.
import json
import time { Date }
import server/scenarios { Reply, TestClient, anonymous, as_user, move_clock, wait }
import ./bodies { person, tenancy, until }
import ./leasing/samples { date, day, summer }
import ./leasing/space { Space }

// Returns the new account's client and id.
pub fn sign_up(name: Str) -> (TestClient, Text) {
  joined = anonymous().post("/join", "name={name}&password={name}+password", :form)
  (as_user(name).with_login(joined), joined.text_at("id"))
}

// Returns a client with a new token.
pub fn log_in(name: Str) -> TestClient {
  as_user(name)
    .with_login(anonymous().post("/login", "name={name}&password={name}+password", :form))
}

pub fn refusal(reply: Reply) -> (Int, Text) { (reply.status(), reply.text_at("error")) }

// A property with one manager and one agent. Its methods act as the manager, unless they say
// otherwise. A route is what comes after the property's path, such as "options".
pub data Office {
  path: Text,
  manager: TestClient,
  manager_id: Text,
  agent: TestClient,
  agent_id: Text,
  today: Date = day(1),  // Only `go_to` keeps this up to date.
}

pub fn open_office(
  name: Str = "ann",
  time_zone: Str = "UTC",
  suites: [Str] = ["A", "B", "C"],
) -> Office {
  (manager, manager_id) = sign_up(name)
  (agent, agent_id) = sign_up("{name}-agent")
  property = json.object().put("name", "{name} tower").put("time_zone", time_zone).finish()
  path = "/properties/{manager.post("/properties", property).text_at("id")}"
  office = Office { path, manager, manager_id, agent, agent_id }
  expect office.post("people", person(office.agent_id, "agent")).status() == 200
  expect office.post("suites", json.object().put("suites", suites).finish()).status() == 204
  office
}

// Signs up one more person, and gives them a role at the property. Returns their client and id.
pub fn Office.hire(self, name: Str, role: Str) -> (TestClient, Text) {
  (client, id) = sign_up(name)
  expect @post("people", person(id, role)).status() == 200
  (client, id)
}

// Moves the clock to that day, and gives the job time to notice. The manager's session may have
// ended by then, so they log in again.
pub fn Office.go_to(edit self, text: Str) {
  then = date(text)
  move_clock(24h * time.days_between(@today, then))
  @today = then
  wait(5s)
  @manager = log_in(@manager.name)
}

pub fn Office.get(self, route: Str) -> Reply { @manager.get("{@path}/{route}") }

pub fn Office.post(self, route: Str, body: Str = "") -> Reply {
  @manager.post("{@path}/{route}", body)
}

pub fn Office.delete(self, route: Str) -> Reply { @manager.delete("{@path}/{route}") }

// The items of every page.
pub fn Office.list(self, collection: Str) -> List<json.Tree> {
  var items = List<json.Tree>(), from = ""
  loop {
    page = json.parse(@get("{collection}?limit=200&from={from}").body)
    items.append(page.at("items").decode<List<json.Tree>>())
    from = page.at("next").opt_text() else return items
  }
}

// Records an occupancy or an option, and returns its id.
pub fn Office.add(self, collection: Str, take body: json.Writer) -> Text {
  @post(collection, body.finish()).text_at("id")
}

pub fn Office.end(self, occupancy: Str, last_day: Str, query: Str = "") -> Reply {
  @post("occupancies/{occupancy}/end{query}", until(last_day).finish())
}

pub fn Office.extend(self, occupancy: Str, last_day: Str) -> Reply {
  @post("occupancies/{occupancy}/extend", until(last_day).finish())
}

pub fn Office.remove(self, occupancy: Str, query: Str = "") -> Reply {
  @delete("occupancies/{occupancy}{query}")
}

// Records an option.
pub fn Office.record(self, take body: json.Writer, lease: Str? = none) -> Reply {
  @post("options", (if lease is some(id) { body.put("lease", id) } else { body }).finish())
}

// `action` is "waive" or "exercise".
pub fn Office.use_option(self, id: Str, action: Str) -> Reply { @post("options/{id}/{action}") }

// Returns the route of the notice.
pub fn Office.exercise(self, option: Str) -> Text {
  "reservations/{@use_option(option, "exercise").text_at("id")}"
}

// The statuses of the options, in the order that they were recorded.
pub fn Office.statuses(self) -> Text {
  @list("options").map(item => copy item.at("status").text()).join(" ")
}

// Has the agent request a space for Newco.
pub fn Office.ask_for(self, area: Space) -> Reply {
  @agent.post("{@path}/reservations", tenancy("Newco", area).finish())
}

// The same, but it returns the reservation's route.
pub fn Office.request(self, area: Space) -> Text { "reservations/{@ask_for(area).text_at("id")}" }

// The same for the summer, but it returns the whole path, which any client can call.
pub fn Office.reserve(self, suites: Str) -> Text { "{@path}/{@request(summer(suites))}" }

// These two take a reservation's route.
pub fn Office.status(self, route: Str) -> Text { @get(route).text_at("status") }
pub fn Office.clear_on(self, route: Str) -> Text { @get(route).text_at("report.clear_on") }
