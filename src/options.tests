import json
import server/scenarios { kill, move_clock, start, wait }
import ./bodies { expansion, option, renewal }
import ./clients { Office, open_office }
import ./leasing/samples { date, dated, day, space, summer }
import ./main
import ./tower { let_to_acme, open_tower }

fn live_option(suite: Str, notice_until: Str = "2034-06-30") -> json.Writer {
  expansion("Acme", dated([suite], "2035-01-01", "2037-12-31"), notice_until)
}

// It expired years before the tests begin.
fn old_option(suite: Str) -> json.Writer {
  option(
    "Acme",
    "expansion",
    dated([suite], "2020-01-01", "2022-12-31"),
    notice_until: date("2019-06-30"),
    granted_on: date("2015-01-01"),
    notice_from: date("2016-01-01"),
  )
}

// Records that many copies of an option, and returns their ids.
fn record_many(office: Office, count: Size, body: json.Writer) -> List<Text> {
  List.filled_by(count, _ => office.add("options", body))
}

test "an option is live until it's waived, or its last day ends at the property" with scenarios {
  scenarios.run(main.main, () => {
    office = open_office(time_zone: "America/Los_Angeles")
    (manager, path) = (office.manager, "{office.path}/options")
    terms = option("acme", "renewal", summer("A"), notice_until: day(1)).finish()
    waived = manager.post(path, terms).text_at("id")
    expect manager.post(path, terms).text_at("status") == "live"
    expect office.agent.get(path).status() == 403
    expect manager.post("{path}/{waived}/waive", "").text_at("status") == "waived"
    expect manager.post("{path}/{waived}/waive", "").text_at("error") == "option_ended"

    wait(22h)  // It's 07:00 on day 2 in UTC, and 23:00 on day 1 at the property.
    expect manager.get(path).text_at("items.1.status") == "live"
    wait(1h)
    expect manager.get(path).text_at("items.1.status") == "expired"
  })
}

test "an option of any kind can't be waived or exercised once it has ended" with scenarios {
  scenarios.run(main.main, () => {
    office = open_office()
    (kind, ending) = each(
      ("renewal", "waive"),
      ("renewal", "exercise"),
      ("renewal", "expire"),
      ("first_offer", "waive"),
      ("first_offer", "expire"),
    )
    terms = option("acme", kind, summer("A"), notice_until: day(1))
    id = office.add(
      "options",
      if kind == "renewal" { terms } else { terms.put("response_days", 2) },
    )
    if ending == "expire" { wait(24h) } else { expect office.use_option(id, ending).status() < 300 }
    for action in ["waive", "exercise"] {
      refused = office.use_option(id, action)
      expect refused.status() == 409 and refused.text_at("error") == "option_ended"
    }
  })
}

test "an option's terms have to make sense" with scenarios {
  scenarios.run(main.main, () => {
    office = open_office()
    bad_terms = [
      option("acme", "first_offer", summer("A")),
      option("acme", "first_offer", summer("A")).put("response_days", 0),
      option("acme", "renewal", summer("A")).put("response_days", 5),
      option("acme", "renewal", summer("A"), notice_until: day(0)),
      option("acme", "renewal", summer("A"), notice_until: day(201)),
      option("acme", "renewal", summer("Z")),
    ]

    for terms in bad_terms {
      expect office.manager.post("{office.path}/options", terms.finish()).status() == 400
    }
  })
}

test "an option can't have been granted after today at the property" with scenarios {
  scenarios.run(main.main, () => {
    tower = open_tower()
    lease = let_to_acme(tower)
    for future in ["2201-01-01", "2027-03-02"] {
      expect tower.record(renewal(granted_on: future), lease).status() == 400
    }

    expect tower.statuses() == ""
    expect tower.record(renewal(granted_on: "2027-03-01"), lease).status() == 201

    (chicago, tokyo) = (open_tower("bo", "America/Chicago"), open_tower("cy", "Asia/Tokyo"))
    (chicago_lease, tokyo_lease) = (let_to_acme(chicago), let_to_acme(tokyo))
    wait(7h)  // It's 16:00 on 2027-03-01 in UTC.
    expect tokyo.record(renewal(granted_on: "2027-03-02"), tokyo_lease).status() == 201
    wait(11h)  // It's 03:00 on 2027-03-02.
    expect chicago.record(renewal(granted_on: "2027-03-02"), chicago_lease).status() == 400
  })
}

test "2,000 old options are kept, and leave room for one that's honored" with scenarios {
  set_time_limit(5m)
  scenarios.run(main.main, () => {
    office = open_tower()
    old_ids = record_many(office, 2_000, old_option("410"))
    recorded = office.record(live_option("400"))
    expect recorded.status() == 201 and recorded.text_at("status") == "live"
    request = office.ask_for(dated(["400"], "2035-01-01", "2035-12-31"))
    expect request.text_at("status") == "pending"
    expect request.text_at("open_offer.option") == recorded.text_at("id")
    expect request.text_at("open_offer.deadline") == "2034-06-30"
    expect request.text_at("report.clear_on") == "2034-07-01"

    kill()
    start([])
    expect office.statuses() == "expired ".repeat(2_000) + "live"
    for action in ["waive", "exercise"] {
      refused = office.use_option(old_ids[0], action)
      expect refused.status() == 409 and refused.text_at("error") == "option_ended"
      unknown = office.use_option("none", action)
      expect unknown.status() == 404 and unknown.text_at("error") == "not_found"
    }
  })
}

test "a waived option makes room at once, and one that's noticed doesn't" with scenarios {
  set_time_limit(5m)
  scenarios.run(main.main, () => {
    office = open_tower()
    ids = record_many(office, 2_000, live_option("410"))
    another = live_option("400")
    refused = office.record(another)
    expect refused.status() == 409 and refused.text_at("error") == "over_quota"
    expect office.record(old_option("400")).status() == 201

    expect office.use_option(ids[9], "exercise").text_at("status") == "pending"
    expect office.manager.get("{office.path}/options").text_at("items.9.status") == "noticed"
    expect office.record(another).text_at("error") == "over_quota"

    expect office.use_option(ids[19], "waive").status() == 200
    expect office.record(another).status() == 201
    expect office.record(another).text_at("error") == "over_quota"
  })
}

test "an option makes room on the day that it expires" with scenarios {
  set_time_limit(5m)
  scenarios.run(main.main, () => {
    office = open_tower()
    another = live_option("410")
    _ = record_many(office, 1_999, another)
    expiring = office.record(live_option("400", notice_until: "2027-03-01")).text_at("id")
    request = office.ask_for(dated(["400"], "2035-01-01", "2035-12-31"))
    expect request.text_at("open_offer.option") == expiring
    expect office.record(another).text_at("error") == "over_quota"

    wait(16h)  // It's 01:00 on 2027-03-02.
    expect office.record(another).status() == 201
    firm = office.agent.get("{office.path}/reservations/{request.text_at("id")}")
    expect firm.text_at("status") == "firm" and firm.text_at("closed_offers.0.outcome") == "lapsed"

    // A clock that's set back makes 2,001 live, and an old option is still taken.
    move_clock(-2h)
    expect office.record(old_option("410")).status() == 201
  })
}
