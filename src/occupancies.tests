import server/scenarios { kill, start }
import ./bodies { tenancy }
import ./clients { open_office }
import ./leasing/samples { space }
import ./main

test "an occupancy is recorded, outlasts a crash, and can be ended or removed" with scenarios {
  scenarios.run(main.main, () => {
    office = open_office()
    (manager, path) = (office.manager, "{office.path}/occupancies")
    id = manager.post(path, tenancy("acme", space("AB", 1, 10)).finish()).text_at("id")
    kill()
    start([])
    expect manager.get(path).json_at("items.0")
      == `{"id":"ID","tenant":"acme","suites":["A","B"],"first_day":"2027-03-01","last_day":"2027-03-10"}`.replace(
        "ID",
        id,
      )
    expect office.agent.get(path).status() == 403

    second = tenancy("bolt", space("B", 10, 20)).finish()
    expect manager.post(path, second).text_at("error") == "occupied"
    expect manager.post("{path}/{id}/end", `{"last_day":"2027-03-09"}`).status() == 200
    expect manager.post(path, second).status() == 201
    expect manager.delete("{path}/{id}").status() == 204
    expect manager.get(path).int_at("items.size") == 1
  })
}

test "a space needs listed suites, and days that are in order" with scenarios {
  scenarios.run(main.main, () => {
    office = open_office()
    unlisted = tenancy("acme", space("AZ", 1, 2)).finish()
    empty = tenancy("acme", space("", 1, 2)).finish()
    backwards = `{"tenant":"acme","suites":["A"],"first_day":"2027-03-02","last_day":"2027-03-01"}`
    for body in [unlisted, empty, backwards] {
      expect office.manager.post("{office.path}/occupancies", body).status() == 400
    }
  })
}
