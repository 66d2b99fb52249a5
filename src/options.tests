import server/scenarios { wait }
import ./clients { open_office, option }
import ./main

test "an option is live until it's waived, or its last day ends at the property" with scenarios {
  scenarios.run(main.main, () => {
    office = open_office(time_zone: "America/Los_Angeles")
    (manager, path) = (office.manager, "{office.path}/options")
    renewal = option("acme", "renewal", "A", notice_until: 1).finish()
    waived = manager.post(path, renewal).text_at("id")
    expect manager.post(path, renewal).text_at("status") == "live"
    expect office.agent.get(path).status() == 403
    expect manager.post("{path}/{waived}/waive", "").text_at("status") == "waived"
    expect manager.post("{path}/{waived}/waive", "").text_at("error") == "option_ended"

    wait(22h)  // It's 07:00 on day 2 in UTC, and 23:00 on day 1 at the property.
    expect manager.get(path).text_at("items.1.status") == "live"
    wait(1h)
    expect manager.get(path).text_at("items.1.status") == "expired"
  })
}

test "an option's terms have to make sense" with scenarios {
  scenarios.run(main.main, () => {
    office = open_office()
    bad_terms = [
      option("acme", "first_offer", "A"),
      option("acme", "first_offer", "A").put("response_days", 0),
      option("acme", "renewal", "A").put("response_days", 5),
      option("acme", "renewal", "A", notice_until: 0),
      option("acme", "renewal", "A", notice_until: 201),
      option("acme", "renewal", "Z"),
    ]

    for terms in bad_terms {
      expect office.manager.post("{office.path}/options", terms.finish()).status() == 400
    }
  })
}
