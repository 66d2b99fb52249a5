// What one of a property's people can learn of the others, or do to them. main.tests keeps whole
// properties apart.
import json
import server/scenarios { Reply, TestClient }
import server/two_worlds
import ./bodies { option, person, tenancy }
import ./clients { Office, log_in, open_office, sign_up }
import ./leasing/samples { day, space, summer }
import ./main

fn with_server(scene: fn()) { scenarios.run(main.main, scene) }

// Puts a name in each place that holds one: occupancies, each kind of option, a tenant's notice,
// and a rival agent's firm and pending reservations. Returns the list of options.
fn name_tenants(office: Office, rival: TestClient, name: Str) -> Reply {
  Office { path, manager, .. } = office
  _ = office.add("occupancies", tenancy("{name} occupant", space("A", 1, 120)))
  first = option("{name} first", "first_offer", summer("AB"), granted_on: day(-300))
    .put("response_days", 5)
  _ = office.add("options", first)
  _ = office.add("options", option("{name} senior", "renewal", summer("C"), granted_on: day(-200)))
  junior = office.add("options", option("{name} junior", "expansion", summer("C")))
  expect manager.post("{path}/options/{junior}/exercise", "").text_at("status") == "pending"
  firm = rival.post("{path}/reservations", tenancy("{name} firm", space("B", 10, 20)).finish())
  pending =
    rival.post("{path}/reservations", tenancy("{name} pending", space("B", 190, 200)).finish())
  expect firm.text_at("status") == "firm" and pending.text_at("status") == "pending"
  manager.get("{path}/options")
}

// two_worlds tries every route by itself, but seldom gets as far as a conflict. So the agent meets
// each kind of obstacle, refusal and ending here, and every reply is compared.
fn meet_every_tenant(office: Office, first_offer: Str) {
  Office { path, manager, agent, .. } = office
  reservations = "{path}/reservations"
  query = "suite=A&suite=B&suite=C&first_day={day(1)}&last_day={day(200)}"
  expect agent.get("{path}/availability?{query}").int_at("obstacles.size") == 7
  expect agent.post(reservations, tenancy("newco", space("ABC", 1, 200)).finish()).text_at("error")
    == "occupied"
  expect agent.post(reservations, tenancy("newco", space("A", 0, 200)).finish()).text_at("error")
    == "in_the_past"

  // The request waits behind the notice and the rival, until it's narrowed and opens an offer.
  created = agent.post(reservations, tenancy("newco", space("BC", 90, 200)).finish())
  own = "{reservations}/{created.text_at("id")}"
  narrow = "{own}/narrow"
  expect agent.post(narrow, json.encode(space("A", 90, 200))).text_at("error") == "not_narrower"
  smaller = json.encode(space("B", 90, 150))
  expect agent.post(narrow, smaller).text_at("open_offer.option") == first_offer

  offer = "{own}/offers/{first_offer}"
  for answer in ["accept", "decline"] { expect agent.post("{offer}/{answer}", "").status() == 403 }
  expect manager.post("{offer}/accept", "").status() == 200
  expect agent.get(own).text_at("closed_offers.0.outcome") == "accepted"
  expect agent.post(narrow, smaller).text_at("error") == "occupied"
  expect agent.post("{own}/withdraw", "").text_at("status") == "withdrawn"
  expect agent.post("{own}/withdraw", "").text_at("error") == "not_pending"
  expect agent.post(narrow, smaller).text_at("error") == "not_pending"

  // These are left for two_worlds to work on.
  expect agent.post(reservations, tenancy("newco", space("AC", 130, 140)).finish()).status() == 201
  expect agent.post(reservations, tenancy("newco", space("C", 10, 20)).finish()).status() == 201
}

// two_worlds would try these with every pair of words in the scene, which doesn't finish. So
// `meet_every_tenant` sends them.
const answers: List<Str> = [
  "POST /properties/:property/reservations/:id/offers/:option/accept",
  "POST /properties/:property/reservations/:id/offers/:option/decline",
]

test "nothing that an agent is sent depends on another tenant's name" with scenarios {
  set_time_limit(5m)
  two_worlds.run(with_server, worlds => {
    office = open_office()
    (rival, _) = office.hire("rival", "agent")
    options = worlds.secretly_either(
      owner: office.manager,
      outsiders: [office.agent],
      () => name_tenants(office, rival, "acme"),
      () => name_tenants(office, rival, "zenith"),
    )

    meet_every_tenant(office, options.text_at("items.0.id"))
  }, except: answers)
}

test "a manager who is made an agent or removed can't replay a reply that names a tenant"
    with scenarios {
  with_server(() => {
    office = open_office()
    (former, former_id) = office.hire("bo", "manager")
    renewal = office.add("options", option("acme", "renewal", summer("A")))
    waive = "{office.path}/options/{renewal}/waive"
    keyed = former.with_header("idempotency-key", "key-1")
    first = keyed.post(waive, "")
    expect first.text_at("tenant") == "acme" and keyed.post(waive, "").body == first.body

    people = "{office.path}/people"
    if each(true, false) {
      expect office.manager.post(people, person(former_id, "agent")).status() == 200
    } else {
      expect office.manager.delete("{people}/{former_id}").status() == 204
    }

    repeat = keyed.post(waive, "")
    expect repeat.text_at("error") == "already_done" and not repeat.contains("acme")
  })
}

test "a manager who is made an agent keeps their requests, but not the notices that they recorded"
    with scenarios {
  with_server(() => {
    office = open_office()
    Office { path, manager, .. } = office
    (former, former_id) = office.hire("bo", "manager")
    _ = office.add("options", option("senior", "renewal", summer("A"), granted_on: day(-200)))
    junior = office.add("options", option("acme", "expansion", summer("A")))
    notice_id = former.post("{path}/options/{junior}/exercise", "").text_at("id")
    own = former.post("{path}/reservations", tenancy("newco", summer("A")).finish()).text_at("id")
    expect manager.post("{path}/people", person(former_id, "agent")).status() == 200

    notice = "{path}/reservations/{notice_id}"
    expect former.post("{notice}/withdraw", "").status() == 404
    expect former.get(notice).status() == 404
    listed = former.get("{path}/reservations")
    expect listed.int_at("items.size") == 1 and listed.text_at("items.0.id") == own
    expect manager.post("{notice}/withdraw", "").text_at("status") == "withdrawn"
  })
}

// Whoever has an account's id can add it to a property, and so make its retries fail.
test "an agent is shown the property's people, and no account's id but their own" with scenarios {
  with_server(() => {
    office = open_office()
    (_, rival_id) = office.hire("rival", "agent")
    people = office.agent.get("{office.path}/people")
    expect people.int_at("items.size") == 3 and people.text_at("items.2.name") == "rival"
    expect people.contains(office.agent_id)
    expect not people.contains(rival_id) and not people.contains(office.manager_id)
    expect office.manager.get("{office.path}/people").text_at("items.2.id") == rival_id
  })
}

// The rival has the same name in both worlds, but not the same id. A cursor could give that away.
test "nothing that an agent is sent depends on a colleague's account id" with scenarios {
  set_time_limit(5m)
  two_worlds.run(with_server, worlds => {
    office = open_office()
    people = "{office.path}/people"
    _ = worlds.secretly_either(
      owner: office.manager,
      outsiders: [office.agent],
      () => office.manager.post(people, person(sign_up("rival").1, "agent")),
      () => {
        _ = sign_up("stranger")
        office.manager.post(people, person(sign_up("rival").1, "agent"))
      },
    )

    // The agent's request waits behind the rival's.
    _ = office.add("options", option("acme", "renewal", summer("A")))
    _ = Office { ..office, agent: log_in("rival") }.reserve("A")
    narrow = "{office.reserve("AB")}/narrow"
    expect office.agent.post(narrow, json.encode(space("A", 100, 150))).status() == 200

    _ = office.hire("last", "agent")
    worlds.also_get([1, 2, 3].map(limit => "{people}?limit={limit}"))
  }, except: answers + ["POST /login"])  // It would log in with the rival's password.
}
