import tasks
import server/scenarios { kill, start }
import ./clients { lease, open_office, option, person, sign_up }
import ./main

test "a reservation is firm once the right in its way is waived" with scenarios {
  scenarios.run(main.main, () => {
    office = open_office()
    renewal = office.add("options", option("acme", "renewal", "A"))
    path = office.reserve("AB")
    kill()
    start([])
    pending = office.agent.get(path)
    expect pending.text_at("status") == "pending"
    expect pending.text_at("open_offer.option") == renewal
    expect pending.json_at("open_offer.suites") == `["A"]`
    expect not pending.contains("acme")

    expect office.manager.post("{office.path}/options/{renewal}/waive", "").status() == 200
    expect office.agent.get(path).text_at("status") == "firm"
    expect office.agent.post("{path}/withdraw", "").text_at("error") == "not_pending"

    // Only a manager can undo a firm reservation, by removing its occupancy.
    occupancy = path.replace("reservations", "occupancies")
    expect office.manager.delete(occupancy).status() == 204
    expect office.agent.get(path).text_at("status") == "withdrawn"
  })
}

test "an agent can't see or withdraw another's reservation" with scenarios {
  scenarios.run(main.main, () => {
    office = open_office()
    (rival, rival_id) = sign_up("rival")
    expect office.manager.post("{office.path}/people", person(rival_id, "agent")).status() == 200
    _ = office.add("options", option("acme", "renewal", "A"))
    path = office.reserve("A")
    expect rival.get(path).status() == 404 and rival.post("{path}/withdraw", "").status() == 404
    expect rival.get("{office.path}/reservations").int_at("items.size") == 0
    expect office.manager.get("{office.path}/reservations").int_at("items.size") == 1
    expect office.agent.post("{path}/withdraw", "").text_at("status") == "withdrawn"
  })
}

test "when several requests race for a free suite, one gets it" with scenarios {
  scenarios.run(main.main, () => {
    office = open_office()
    statuses = simulate(only: [], () => tasks.map_index(3, i => {
      office.agent.post("{office.path}/reservations", lease("newco", "A", 100 + i, 200).finish())
        .status()
    }))

    expect statuses.sorted() == [201, 409, 409]
  })
}
