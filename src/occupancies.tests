import server/scenarios { kill, start }
import ./clients { lease, open_office }
import ./main

test "an occupancy is recorded, outlasts a crash, and can be ended or removed" with scenarios {
  scenarios.run(main.main, () => {
    office = open_office()
    (manager, path) = (office.manager, "{office.path}/occupancies")
    id = manager.post(path, lease("acme", "AB", 1, 10).finish()).text_at("id")
    kill()
    start([])
    expect manager.get(path).json_at("items.0")
      == `{"id":"ID","tenant":"acme","suites":["A","B"],"first_day":"2027-03-01","last_day":"2027-03-10"}`.replace(
        "ID",
        id,
      )
    expect office.agent.get(path).status() == 403

    second = lease("bolt", "B", 10, 20).finish()
    expect manager.post(path, second).text_at("error") == "occupied"
    expect manager.post("{path}/{id}/end", `{"last_day":"2027-03-09"}`).status() == 200
    expect manager.post(path, second).status() == 201
    expect manager.delete("{path}/{id}").status() == 204
    expect manager.get(path).int_at("items.size") == 1
  })
}

test "a space needs listed suites, and days that are in order" with scenarios {
  scenarios.run(main.main, () => {
    office = open_office()
    for body in [lease("acme", "AZ", 1, 2), lease("acme", "", 1, 2), lease("acme", "A", 2, 1)] {
      expect office.manager.post("{office.path}/occupancies", body.finish()).status() == 400
    }
  })
}
