// Extending an occupancy, on the real server.
import json
import tasks
import server/scenarios { Reply, kill, start }
import ./bodies { expansion, first_offer, renewal, senior_grant, tenancy, until }
import ./clients { Office, refusal }
import ./leasing/samples { dated }
import ./main
import ./tower {
  expansion_into, let_to_acme, let_with_options, open_tower, request_a_and_b, second_term,
}

fn extend_declined(tower: Office, occupancy: Str, last_day: Str, declined: [Text]) -> Reply {
  body = until(last_day).put("declined", declined).finish()
  tower.post("occupancies/{occupancy}/extend", body)
}

// The ids of the options that an extension was refused for.
fn in_way(reply: Reply) -> List<Text> {
  expect refusal(reply) == (409, "option_in_way")
  json.decode<List<Text>>(reply.json_at("options"))
}

// What an extension changes.

test "an extension moves just the last day, outlasts a crash, and takes the added days"
    with scenarios {
  scenarios.run(main.main, () => {
    tower = open_tower()
    lease = let_to_acme(tower)
    before = tower.get("occupancies").json_at("items.0")
    extended = tower.extend(lease, "2028-03-31")
    expect extended.status() == 200 and extended.body == before.replace("2027-12-31", "2028-03-31")
    kill()
    start([])
    expect tower.get("occupancies").json_at("items") == "[{extended.body}]"

    inquiry = tower.get("availability?suite=400&first_day=2028-01-01&last_day=2028-12-31")
    expect inquiry.json_at("suites.0.promisable")
      == `[{"first_day":"2028-04-01","last_day":"2028-12-31"}]`
    year = tenancy("Newco", dated(["400"], "2028-01-01", "2028-12-31")).finish()
    expect refusal(tower.post("reservations", year)) == (409, "occupied")
  })
}

test "an extension needs a manager, one of their occupancies and a day that's no earlier"
    with scenarios {
  scenarios.run(main.main, () => {
    tower = open_tower()
    lease = let_to_acme(tower)
    before = tower.get("occupancies").body
    expect tower.extend(lease, "2027-12-31").status() == 200
    expect refusal(tower.extend(lease, "2027-12-30")) == (409, "not_later")
    expect tower.extend(lease, "2028-02-30").status() == 400
    (route, later) = ("occupancies/{lease}", until("2028-03-31").finish())
    by_agent = tower.agent.post("{tower.path}/{route}/extend", later)
    expect refusal(by_agent) == (403, "managers_only")
    expect tower.extend(let_to_acme(open_tower("bo")), "2028-03-31").status() == 404
    expect refusal(tower.post("{route}/end", later)) == (409, "not_in_term")
    expect tower.get("occupancies").body == before
  })
}

test "an extension that can't be made says why, and changes nothing" with scenarios {
  scenarios.run(main.main, () => {
    tower = open_tower()
    acme = let_with_options(tower)
    (a, b) = request_a_and_b(tower)
    firm = tower.request(dated(["410"], "2029-01-01", "2029-12-31"))
    newco = tower.get(firm).text_at("id")
    bolt = tower.add("occupancies", tenancy("Bolt", dated(["410"], "2028-01-01", "2028-12-31")))
    routes: List<Text> = ["occupancies", "options", "offers", a, b, firm]
    before = routes.map(route => tower.get(route).body)
    expect refusal(tower.extend(bolt, "2029-01-01")) == (409, "occupied")
    expect refusal(tower.extend(acme.lease, "2032-12-31")) == (409, "has_renewal")
    expect refusal(tower.extend(newco, "2030-01-01")) == (409, "option_in_way")
    expect routes.map(route => tower.get(route).body) == before
  })
}

test "an occupancy can be extended to the calendar's last day" with scenarios {
  scenarios.run(main.main, () => {
    tower = open_tower()
    lease = let_to_acme(tower)
    expect tower.record(expansion_into("410"), lease).status() == 201
    request = tower.request(dated(["410"], "2030-01-01", "2030-12-31"))
    for _ in 0..2 { expect tower.extend(lease, "9999-12-31").status() == 200 }
    expect tower.clear_on(request) == "2029-07-01"
  })
}

test "a firm reservation follows its occupancy when that's extended" with scenarios {
  scenarios.run(main.main, () => {
    tower = open_tower()
    _ = let_to_acme(tower)
    request = tower.request(dated(["410"], "2028-01-01", "2028-12-31"))
    id = tower.get(request).text_at("id")
    expect tower.status(request) == "firm"
    expect tower.extend(id, "2029-06-30").status() == 200
    expect tower.status(request) == "firm"
    expect tower.get(request).text_at("last_day") == "2029-06-30"

    ended = tower.end(id, "2028-06-30")
    expect ended.text_at("last_day") == "2028-06-30"
    expect tower.get(request).text_at("last_day") == "2028-06-30"
  })
}

test "of an extension and a request that race for the same days, at most one gets them"
    with scenarios {
  set_time_limit(5m)
  scenarios.run(main.main, () => {
    tower = open_tower()
    lease = let_to_acme(tower)
    year = tenancy("Newco", dated(["400"], "2028-01-01", "2028-12-31")).finish()
    replies = simulate(() => tasks.map_index(2, i => {
      if i == 0 { tower.extend(lease, "2028-03-31") } else { tower.post("reservations", year) }
    }))

    saved = tower.get("occupancies")
    is_extended = saved.text_at("items.0.last_day") == "2028-03-31"
    is_reserved = saved.contains("Newco")
    expect not (is_extended and is_reserved)
    if replies[0].end is :status(200) { expect is_extended }
    if replies[1].end is :status(201) { expect is_reserved }
  })
}

// The lease's own options.

test "an extended lease keeps its options until the new date" with scenarios {
  scenarios.run(main.main, () => {
    var tower = open_tower()
    lease = let_to_acme(tower)
    expect tower.record(expansion_into("410"), lease).status() == 201
    request = tower.request(dated(["410"], "2030-01-01", "2030-12-31"))
    expect tower.clear_on(request) == "2028-01-01"
    expect tower.extend(lease, "2028-03-31").status() == 200
    expect tower.clear_on(request) == "2028-04-01"
    expect tower.get(request).text_at("open_offer.deadline") == "2029-06-30"
    tower.go_to("2028-03-31")
    expect tower.statuses() == "live" and tower.status(request) == "pending"
    tower.go_to("2028-04-01")
    expect tower.statuses() == "void" and tower.status(request) == "firm"
  })
}

test "a lease that has run out can be extended, but its void options stay so" with scenarios {
  scenarios.run(main.main, () => {
    var tower = open_tower()
    lease = let_to_acme(tower)
    expect tower.record(expansion_into("410"), lease).status() == 201
    tower.go_to("2028-01-10")
    expect tower.statuses() == "void"
    expect refusal(tower.record(expansion_into("410"), lease)) == (409, "lease_ended")
    expect tower.extend(lease, "2028-03-31").status() == 200
    expect tower.statuses() == "void"
    expect tower.record(expansion_into("410"), lease).status() == 201
    expect tower.statuses() == "void live"
  })
}

test "an extension moves the renewal that comes next, and a request still waits for it"
    with scenarios {
  scenarios.run(main.main, () => {
    var tower = open_tower()
    lease = let_to_acme(tower)
    first = tower.record(renewal(), lease).text_at("id")
    expect tower.record(second_term(), lease).status() == 201
    newco = tower.request(dated(["400"], "2028-07-01", "2030-12-31"))
    before = tower.get("options").body
    expect tower.extend(lease, "2028-03-31").status() == 200
    kill()
    start([])
    expect tower.statuses() == "live live"
    expect tower.get("options").body == before.replace("2028-01-01", "2028-04-01")
    expect tower.status(newco) == "pending"
    expect tower.get(newco).text_at("open_offer.deadline") == "2027-06-30"

    notice = tower.exercise(first)
    expect tower.status(notice) == "firm" and tower.get(notice).text_at("first_day") == "2028-04-01"
    expect tower.status(newco) == "lost"

    tower.go_to("2029-01-01")
    expect tower.remove(lease, "?keep_options=true").status() == 204
    expect tower.statuses() == "exercised live"
  })
}

test "an extension has to leave the renewal some days" with scenarios {
  scenarios.run(main.main, () => {
    tower = open_tower()
    lease = let_to_acme(tower)
    option = tower.record(renewal(), lease).text_at("id")
    newco = tower.request(dated(["400"], "2028-01-01", "2030-12-31"))
    routes: List<Text> = ["occupancies", "options", newco]
    before = routes.map(route => tower.get(route).body)
    refused = tower.extend(lease, each("2032-12-31", "9999-12-31"))
    expect refusal(refused) == (409, "has_renewal") and not refused.contains("waive")
    expect routes.map(route => tower.get(route).body) == before

    expect tower.extend(lease, "2028-03-31").status() == 200
    expect tower.status(newco) == "pending" and tower.get(newco).json_at("open_offer") == "null"
    shortened = tower.end(lease, "2028-01-31", "?keep_options=true")
    expect refusal(shortened) == (409, "has_options")
    expect shortened.json_at("options") == json.encode([option])
    expect tower.status(tower.exercise(option)) == "firm"
  })
}

test "a pending notice moves with its renewal, even after the last day for notice" with scenarios {
  scenarios.run(main.main, () => {
    var tower = open_tower()
    lease = let_to_acme(tower)
    term = dated(["400"], "2030-01-01", "2030-12-31")
    _ = tower.add("options", expansion("Cord", term, "2027-09-30", senior_grant))
    notice = tower.exercise(tower.record(renewal(), lease).text_at("id"))
    offer = tower.get(notice).json_at("open_offer")
    tower.go_to("2027-07-15")
    expect tower.extend(lease, "2028-03-31").status() == 200
    expect tower.statuses() == "live noticed" and tower.status(notice) == "pending"
    expect tower.get("options").text_at("items.1.first_day") == "2028-04-01"
    expect tower.get(notice).text_at("first_day") == "2028-04-01"
    expect tower.get(notice).json_at("open_offer") == offer and offer.contains("2027-03-01")
    tower.go_to("2027-10-01")
    expect tower.status(notice) == "firm"
  })
}

// Other options on the added days.

test "an extension doesn't take the days of another tenant's notice" with scenarios {
  scenarios.run(main.main, () => {
    var tower = open_tower()
    lease = let_to_acme(tower)
    cord = tower.add("options", first_offer("Cord", "400", senior_grant))
    term = dated(["400"], "2028-01-01", "2032-12-31")
    bolt = tower.add("options", expansion("Bolt", term, "2027-03-01"))
    notice = tower.exercise(bolt)
    tower.go_to("2027-03-02")
    expect in_way(tower.extend(lease, "2028-01-01")) == [cord, bolt]
    expect in_way(extend_declined(tower, lease, "2028-01-01", [cord, bolt])) == [bolt]
    tower.go_to("2027-03-12")
    expect tower.status(notice) == "firm"
  })
}

test "an extension doesn't take the days of a renewal that has no lease" with scenarios {
  scenarios.run(main.main, () => {
    tower = open_tower()
    lease = let_to_acme(tower)
    option = tower.add("options", renewal())
    expect in_way(tower.extend(lease, "2028-03-31")) == [option]
  })
}

test "extending an accepted first offer doesn't take the days of a senior option" with scenarios {
  scenarios.run(main.main, () => {
    tower = open_tower()
    _ = let_to_acme(tower)
    term = dated(["410"], "2029-01-01", "2033-12-31")
    cord = tower.add("options", expansion("Cord", term, "2028-06-30", senior_grant))
    bolt = tower.add("options", first_offer("Bolt", "410"))
    request = tower.request(dated(["410"], "2028-01-01", "2028-12-31"))
    expect tower.post("{request}/offers/{bolt}/accept").status() == 200
    taken = tower.get("occupancies").text_at("items.1.id")
    expect in_way(tower.extend(taken, "2032-12-31")) == [cord, bolt]
    expect in_way(extend_declined(tower, taken, "2032-12-31", [bolt])) == [cord]
    expect tower.status(tower.exercise(cord)) == "firm"
  })
}

test "a first offer that's declined lets one extension by, and the lease keeps its options"
    with scenarios {
  scenarios.run(main.main, () => {
    var tower = open_tower()
    lease = let_to_acme(tower)
    option = tower.record(renewal(last_day: "2028-12-31"), lease).text_at("id")
    expect tower.record(expansion_into("410"), lease).status() == 201
    bolt = tower.add("options", first_offer("Bolt", "400", "2024-01-01"))
    notice = tower.exercise(option)
    term = tower.get(notice).text_at("id")
    refused = tower.extend(term, "2029-12-31")
    expect in_way(refused) == [bolt] and refused.text_at("message").contains("declined")
    expect extend_declined(tower, term, "2029-12-31", [bolt, "no such id", bolt]).status() == 200
    expect tower.get(notice).text_at("last_day") == "2029-12-31"

    tower.go_to("2029-01-01")
    expect tower.statuses() == "exercised live live"
    expect in_way(tower.extend(term, "2030-12-31")) == [bolt]
    request = tower.post(
      "reservations",
      tenancy("Newco", dated(["400"], "2030-01-01", "2030-12-31")).finish(),
    )
    expect request.text_at("open_offer.option") == bolt
  })
}

test "declined has to be a list of ids, which may be as many as a property's options"
    with scenarios {
  scenarios.run(main.main, () => {
    tower = open_tower()
    lease = let_to_acme(tower)
    bolt = tower.add("options", first_offer("Bolt", "400"))
    for malformed in ["null", "[7]", json.quote(bolt)] {
      body = until("2028-03-31").raw("declined", malformed).finish()
      expect tower.post("occupancies/{lease}/extend", body).status() == 400
    }

    expect in_way(extend_declined(tower, lease, "2028-03-31", [])) == [bolt]
    expect extend_declined(tower, lease, "2028-03-31", List.filled(4_000, bolt)).status() == 413
    expect tower.get("occupancies").text_at("items.0.last_day") == "2027-12-31"
    expect extend_declined(tower, lease, "2028-03-31", List.filled(2_000, bolt)).status() == 200
  })
}
