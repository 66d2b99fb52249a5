// These tests run the real server on a simulated network, disk and clock. Each begins on
// 2027-03-01, just after 09:00 UTC.
import json
import tasks
import server/access_test { Customer }
import server/request_search
import server/scenarios { Reply, anonymous }
import ./bodies { option, person, tenancy }
import ./clients { Office, log_in, open_office, refusal, sign_up }
import ./leasing/samples { space, summer }
import ./tower { open_tower }

fn with_server(scene: fn()) { scenarios.run(main, scene) }

test "logging out ends just that token" with scenarios {
  with_server(() => {
    first = open_tower("ann").manager
    second = log_in("ann")
    expect second.post("/logout", "").status() == 204
    expect second.get("/properties").status() == 401 and first.get("/properties").status() == 200
  })
}

test "a property needs an account, a name and a real time zone" with scenarios {
  with_server(() => {
    tower = `{"name":"Tower","time_zone":"America/Chicago"}`
    expect anonymous().post("/properties", tower).status() == 401
    (ann, _) = sign_up("ann")
    expect ann.post("/properties", tower).text_at("time_zone") == "America/Chicago"
    expect ann.post("/properties", tower.replace("Tower", " ")).status() == 400
    expect ann.post("/properties", tower.replace("Chicago", "Gotham")).status() == 400
  })
}

test "an account may create 100 properties, and still be added to another" with scenarios {
  with_server(() => {
    tower = open_tower()
    (bo, bo_id) = sign_up("bo")
    annex = `{"name":"Annex","time_zone":"UTC"}`
    for _ in 0..100 { expect bo.post("/properties", annex).status() == 201 }
    expect refusal(bo.post("/properties", annex)) == (409, "over_quota")
    expect tower.post("people", person(bo_id, "agent")).status() == 200
    expect bo.get("/properties?limit=200").int_at("items.size") == 101
  })
}

test "managers choose a property's people, and one manager always stays" with scenarios {
  with_server(() => {
    Office { path, manager, manager_id, agent, agent_id, .. } = open_office()
    people = "{path}/people"
    expect agent.get("/properties").text_at("items.0.role") == "agent"
    expect agent.get(people).int_at("items.size") == 2
    expect agent.post(people, person(agent_id, "manager")).status() == 403
    expect sign_up("bo").0.get(people).status() == 404
    expect manager.post(people, person("bo", "agent")).status() == 400
    expect manager.post(people, person(manager_id, "agent")).status() == 409

    expect manager.delete("{people}/{agent_id}").status() == 204
    expect agent.get(people).status() == 404
    expect agent.get("/properties").int_at("items.size") == 0
  })
}

test "suites are listed once each, in pages" with scenarios {
  with_server(() => {
    Office { path, manager, agent, .. } = open_office()
    expect manager.post("{path}/suites", `{"suites":["C","D"]}`).status() == 204
    expect manager.post("{path}/suites", `{"suites":["D "]}`).status() == 400
    first = agent.get("{path}/suites?limit=3")
    expect first.json_at("items") == `["A","B","C"]`
    rest = agent.get("{path}/suites?from={first.text_at("next")}")
    expect rest.body == `{"items":["D"],"next":null}`
  })
}

test "a page has 1 to 200 items" with scenarios {
  with_server(() => {
    tower = open_tower()
    statuses = [0, 1, 200, 201].map(limit => tower.get("suites?limit={limit}").status())
    expect statuses == [400, 200, 200, 400]
  })
}

// The next two tests find every route by themselves, and start from this.
fn set_up_customer(name: Str) -> Customer {
  office = open_office(name)
  Office { path, manager, agent, .. } = office
  (spare, spare_id) = sign_up("{name}-spare")
  expect manager.post("{path}/people", person(spare_id, "manager")).status() == 200
  home = office.add("occupancies", tenancy("{name} co", space("A", 1, 99)))
  _ = office.add("options", option("{name} co", "renewal", summer("A")))
  _ = office.add("options", option("{name} co", "renewal", summer("A")).put("lease", home))
  _ = office.add(
    "options",
    option("{name} co", "first_offer", summer("BC")).put("response_days", 2),
  )
  narrower = json.encode(space("AB", 100, 150))
  expect agent.post("{office.reserve("AB")}/narrow", narrower).status() == 200
  for suites in ["B", "C"] { _ = office.reserve(suites) }
  expansion = office.add("options", option("{name} co", "expansion", summer("C")))
  expect manager.post("{path}/options/{expansion}/exercise", "").status() == 201
  expect agent.get("{path}/availability?suite=A&first_day=2027-03-09&last_day=2027-09-01").status()
    == 200
  Customer {
    people: [manager, agent],
    leavers: [(spare, manager.new_request("DELETE", "{path}/people/{spare_id}", ""))],
    refused: [
      (agent, "POST DELETE /properties/:property/people/*"),
      (agent, "POST /properties/:property/suites"),
      (agent, "/properties/:property/occupancies/*"),
      (agent, "/properties/:property/options/*"),
      (agent, "/properties/:property/offers"),
      (agent, "/properties/:property/reservations/:id/offers/*"),
    ],
  }
}

test "each route keeps customers apart" with scenarios {
  set_time_limit(5m)

  // An agent may work for several landlords, so any manager who has an account's id may add it.
  access_test.run(with_server, set_up_customer, [
    :shared_input("POST /properties/:property/people", "account"),
  ])
}

test "no sequence of requests breaks a rule" (seed: request_search.Seed) with scenarios {
  set_time_limit(5m)
  request_search.run(with_server, seed, set_up_customer)
}

fn request_suite(office: Office, i: Int) -> Reply {
  body = tenancy("newco", summer(["A", "B", "C"][i])).finish()
  office.agent.with_header("idempotency-key", "key-{i}").post("{office.path}/reservations", body)
}

// This runs many times, each with a crash, a power loss or a disk fault at a different point.
test "whatever fails, an acknowledged reservation is kept and a retry doesn't repeat it"
    with scenarios {
  set_time_limit(5m)
  with_server(() => {
    office = open_office()
    _ = office.add("options", option("acme", "renewal", summer("A")))
    replies = simulate(() => tasks.map_index(3, i => request_suite(office, i)))
    saved = office.agent.get("{office.path}/reservations")
    for reply in replies {
      if reply.end is :status(201) { expect saved.contains(reply.text_at("id")) }
    }

    statuses = tasks.map_index(3, i => request_suite(office, i).text_at("status"))
    expect statuses == ["pending", "firm", "firm"]
    expect office.agent.get("{office.path}/reservations").int_at("items.size") == 3
    expect office.manager.get("{office.path}/occupancies").int_at("items.size") == 2
    expect office.manager.get("{office.path}/offers").int_at("items.size") == 1
  })
}
