import tasks
import server/scenarios { kill, move_clock, start, wait }
import ./bodies { option, tenancy }
import ./clients { open_office }
import ./leasing/samples { date, dated, day, space, summer }
import ./main

test "offers move on by themselves at the property's midnight" with scenarios {
  scenarios.run(main.main, () => {
    office = open_office(time_zone: "Asia/Tokyo")
    (manager, offers) = (office.manager, "{office.path}/offers")
    for (tenant, granted) in [("junior", -1), ("senior", -3), ("middle", -2)] {
      _ = office.add(
        "options",
        option(tenant, "first_offer", summer("A"), granted_on: day(granted))
          .put("response_days", 1),
      )
    }

    path = office.reserve("A")
    expect office.agent.get(offers).status() == 403
    senior = manager.get(offers)
    expect senior.int_at("items.size") == 1 and senior.text_at("items.0.tenant") == "senior"
    decline = "{path}/offers/{senior.text_at("items.0.option")}/decline"
    expect manager.post(decline, "").text_at("closed_offers.0.outcome") == "declined"
    expect manager.post(decline, "").text_at("error") == "no_offer"

    wait(29h + 59m)  // It began at 18:00 in Tokyo, so it's now 23:59 on day 2.
    expect manager.get(offers).text_at("items.0.tenant") == "middle"
    wait(2m)
    expect manager.get(offers).text_at("items.0.tenant") == "junior"
    wait(48h)
    expect office.agent.get(path).text_at("status") == "firm"
    expect manager.get(offers).int_at("items.size") == 0
  })
}

test "time that the server spends down isn't taken from the next tenant" with scenarios {
  scenarios.run(main.main, () => {
    office = open_office()
    for tenant in ["senior", "junior"] {
      _ = office.add("options", option(tenant, "first_offer", summer("A")).put("response_days", 2))
    }

    path = office.reserve("A")
    kill()
    wait(240h)
    start([])
    wait(1m)
    reservation = office.agent.get(path)
    expect reservation.text_at("closed_offers.0.outcome") == "lapsed"
    expect reservation.text_at("open_offer.deadline") == "2027-03-13"
  })
}

test "a clock that's set back revives an expired option, but takes nothing that's firm"
    with scenarios {
  scenarios.run(main.main, () => {
    office = open_office()
    (manager, options) = (office.manager, "{office.path}/options")
    on_firm = office.add("options", option("acme", "renewal", summer("A"), notice_until: day(1)))
    on_pending = office.add("options", option("bolt", "renewal", summer("B"), notice_until: day(1)))
    _ = office.add("options", option("junior", "first_offer", summer("B")).put("response_days", 5))
    (firm, pending) = (office.reserve("A"), office.reserve("B"))
    wait(16h)  // It's 01:00 on day 2.
    expect office.agent.get(firm).text_at("status") == "firm"

    move_clock(-2h)
    expect manager.post("{options}/{on_firm}/exercise", "").text_at("error") == "occupied"
    expect manager.post("{options}/{on_pending}/exercise", "").text_at("status") == "firm"
    expect office.agent.get(firm).text_at("status") == "firm"
    expect office.agent.get(pending).text_at("status") == "lost"
  })
}

test "putting right a clock that was set forward revives an option, but not its offer"
    with scenarios {
  scenarios.run(main.main, () => {
    office = open_office()
    renewal = office.add("options", option("acme", "renewal", summer("A"), notice_until: day(1)))
    _ = office.add("options", option("bolt", "renewal", summer("B"), notice_until: day(1)))
    _ = office.add("options", option("junior", "first_offer", summer("B")).put("response_days", 5))
    (firm, pending) = (office.reserve("A"), office.reserve("B"))
    move_clock(24h)
    wait(1h)
    move_clock(-24h)

    expect office.manager.get("{office.path}/options").text_at("items.0.status") == "live"
    expect office.use_option(renewal, "exercise").text_at("error") == "occupied"
    expect office.agent.get(firm).text_at("status") == "firm"
    passed = office.agent.get(pending)
    expect passed.text_at("closed_offers.0.outcome") == "lapsed"
    expect passed.int_at("report.obstacles.size") == 1
  })
}

test "a deadline may be the calendar's last day" with scenarios {
  scenarios.run(main.main, () => {
    office = open_office(time_zone: each("Pacific/Kiritimati", "Pacific/Pago_Pago"))
    last_day = each("9999-12-30", "9999-12-31")
    (area, end) = (dated(["A"], "2030-01-01", last_day), date(last_day))
    terms = option("acme", "renewal", area, end, granted_on: date("0000-01-01"), notice_from: end)
    expect office.record(terms).status() == 201
    reservation = office.agent.post("{office.path}/reservations", tenancy("acme", area).finish())
    expect reservation.text_at("open_offer.deadline") == last_day
  })
}

test "when a senior's acceptance races a junior's notice, the senior gets the suite"
    with scenarios {
  scenarios.run(main.main, () => {
    office = open_office()
    senior =
      office.add("options", option("senior", "first_offer", summer("A")).put("response_days", 5))
    junior = office.add("options", option("junior", "expansion", summer("A"), granted_on: day(-1)))
    path = office.reserve("A")
    calls = ["{path}/offers/{senior}/accept", "{office.path}/options/{junior}/exercise"]
    replies = simulate(only: [], () => tasks.map_index(2, i => office.manager.post(calls[i], "")))

    // If the notice came first, the senior's offer has moved to the notice's reservation.
    if replies[1].status() == 201 {
      expect replies[0].text_at("error") == "no_offer"
      notice = "{office.path}/reservations/{replies[1].text_at("id")}"
      expect office.manager.post("{notice}/offers/{senior}/accept", "").status() == 200
    } else {
      expect replies[0].status() == 200 and replies[1].text_at("error") == "occupied"
    }

    occupancies = office.manager.get("{office.path}/occupancies")
    expect occupancies.int_at("items.size") == 1
    expect occupancies.text_at("items.0.tenant") == "senior"
    expect office.agent.get(path).text_at("status") == "lost"
  })
}
