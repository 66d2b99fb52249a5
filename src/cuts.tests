// Ending or removing an occupancy whose lease has options, on the real server.
import json
import tasks
import server/scenarios { wait }
import ./bodies { expansion, renewal, tenancy }
import ./clients { refusal }
import ./leasing/samples { dated }
import ./main
import ./tower {
  expansion_into, let_to_acme, let_with_options, open_tower, record_bolts_option, request_a_and_b,
  second_term,
}

const keep = "?keep_options=true"

test "cutting a lease short voids its options, but not by accident" with scenarios {
  scenarios.run(main.main, () => {
    tower = open_tower()
    acme = let_with_options(tower)
    _ = tower.add("options", expansion_into("420"))
    (a, b) = request_a_and_b(tower)
    routes: List<Text> = ["occupancies", "options", a, b]
    before = routes.map(route => tower.get(route).body)
    refusals = [
      tower.end(acme.lease, "2027-05-31"),
      tower.end(acme.lease, "2027-05-31", "?void_options=false"),
      tower.remove(acme.lease),
    ]

    for refused in refusals {
      expect refusal(refused) == (409, "has_options")
      expect refused.json_at("options") == json.encode([acme.term_1, acme.term_2, acme.expansion])
    }

    query = each("", "?void_options=true")
    expect tower.end(acme.lease, "2027-12-31", query).status() == 200
    expect refusal(tower.end(acme.lease, "2022-12-31", query)) == (409, "not_in_term")
    expect routes.map(route => tower.get(route).body) == before

    expect tower.end(acme.lease, "2027-05-31", "?void_options=true").status() == 200
    expect tower.statuses() == "void void void live"
    expect tower.status(a) == "firm" and tower.status(b) == "firm"
    expect tower.get("options").json_at("items.3.lease") == "null"
    expect tower.remove(acme.lease).status() == 204
  })
}

test "removing a lease's occupancy withdraws its pending notice" with scenarios {
  scenarios.run(main.main, () => {
    tower = open_tower()
    acme = let_with_options(tower)
    record_bolts_option(tower)
    notice = tower.exercise(acme.term_1)
    expect tower.remove(acme.lease, "?void_options=true").status() == 204
    expect tower.status(notice) == "withdrawn" and tower.statuses() == "void void void live"
    expect tower.get(notice).text_at("closed_offers.0.outcome") == "withdrawn"
  })
}

test "removing a renewed term withdraws its notice, and the option stays used" with scenarios {
  scenarios.run(main.main, () => {
    tower = open_tower()
    option = tower.record(renewal(), let_to_acme(tower)).text_at("id")
    notice = tower.exercise(option)
    expect tower.remove(tower.get(notice).text_at("id")).status() == 204
    expect tower.status(notice) == "withdrawn" and tower.statuses() == "exercised"
    expect refusal(tower.use_option(option, "exercise")) == (409, "option_ended")
  })
}

test "a lease keeps the id of its first occupancy, even once that's removed" with scenarios {
  scenarios.run(main.main, () => {
    tower = open_tower()
    lease = let_to_acme(tower)
    option = tower.record(renewal(), lease).text_at("id")
    renewed = tower.use_option(option, "exercise").text_at("id")
    expect tower.remove(lease).status() == 204
    expect refusal(tower.record(second_term(), lease)) == (400, "unknown_lease")
    recorded = tower.record(second_term(), renewed)
    expect recorded.status() == 201 and recorded.text_at("lease") == lease
  })
}

test "a mistyped last day can be put right without giving up the lease's options" with scenarios {
  scenarios.run(main.main, () => {
    tower = open_tower()
    lease = let_to_acme(tower)
    term = dated(["410"], "2028-01-01", "2032-12-31")
    expect tower.record(expansion("Acme", term, "2027-09-30"), lease).status() == 201
    newco = tower.request(dated(["410"], "2028-01-01", "2030-12-31"))
    expect tower.extend(lease, "2082-03-31").status() == 200
    expect refusal(tower.end(lease, "2028-03-31")) == (409, "has_options")
    both = "{keep}&void_options=true"
    expect tower.end(lease, "2028-03-31", both).status() == 400
    expect tower.remove(lease, both).status() == 400
    expect tower.end(lease, "2028-03-31", keep).status() == 200

    // The lease would have run out.
    expect refusal(tower.end(lease, "2027-02-28", keep)) == (409, "has_options")
    expect refusal(tower.remove(lease, keep)) == (409, "has_options")
    expect tower.get("occupancies").text_at("items.0.last_day") == "2028-03-31"
    expect tower.statuses() == "live" and tower.status(newco) == "pending"

    // It now runs out by the new date.
    expect tower.end(lease, "2027-03-01", keep).status() == 200
    expect tower.statuses() == "live" and tower.clear_on(newco) == "2027-03-02"
    wait(24h)
    expect tower.statuses() == "void" and tower.status(newco) == "firm"
  })
}

// The copy with no lease holds Acme's place while the renewal is void.
test "an extension that moved a renewal can be taken back by recording the renewal again"
    with scenarios {
  scenarios.run(main.main, () => {
    tower = open_tower()
    lease = let_to_acme(tower)
    expect tower.record(renewal(), lease).status() == 201
    expect tower.extend(lease, "2029-03-31").status() == 200
    newco = tower.request(dated(["400"], "2030-01-01", "2030-12-31"))
    corrected = renewal(first_day: "2028-04-01")
    stand_in = tower.add("options", corrected)
    expect tower.end(lease, "2028-03-31", "?void_options=true").status() == 200
    expect tower.record(corrected, lease).status() == 201
    expect tower.use_option(stand_in, "waive").status() == 200
    expect tower.statuses() == "void waived live" and tower.status(newco) == "pending"
  })
}

test "an option that races its lease's removal is refused, or else stops the removal"
    with scenarios {
  set_time_limit(5m)
  scenarios.run(main.main, () => {
    tower = open_tower()
    _ = let_with_options(tower)
    other = tower.add("occupancies", tenancy("Acme", dated(["420"], "2023-01-01", "2027-12-31")))
    _ = simulate(() => tasks.map_index(2, i => {
      if i == 0 { tower.record(expansion_into("420"), other) } else { tower.remove(other) }
    }))

    if tower.statuses() != "live live live" {
      expect tower.statuses() == "live live live live" and tower.get("occupancies").contains(other)
    }
  })
}
