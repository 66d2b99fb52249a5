import tasks
import server/scenarios { kill, start }
import ./bodies { expansion, first_offer, option, tenancy, until }
import ./clients { Office, open_office, refusal }
import ./leasing/samples { date, dated, day, space, summer }
import ./main
import ./tower { let_to_acme, open_tower }

test "a reservation is firm once the right in its way is waived" with scenarios {
  scenarios.run(main.main, () => {
    office = open_office()
    renewal = office.add("options", option("acme", "renewal", summer("A")))
    path = office.reserve("AB")
    kill()
    start([])
    pending = office.agent.get(path)
    expect pending.text_at("status") == "pending"
    expect pending.text_at("open_offer.option") == renewal
    expect pending.json_at("open_offer.suites") == `["A"]`
    expect not pending.contains("acme")

    expect office.manager.post("{office.path}/options/{renewal}/waive", "").status() == 200
    expect office.agent.get(path).text_at("status") == "firm"
    expect office.agent.post("{path}/withdraw", "").text_at("error") == "not_pending"

    // Only a manager can undo a firm reservation, by removing its occupancy.
    occupancy = path.replace("reservations", "occupancies")
    expect office.manager.delete(occupancy).status() == 204
    expect office.agent.get(path).text_at("status") == "withdrawn"
  })
}

test "a firm reservation ends when its occupancy does" with scenarios {
  scenarios.run(main.main, () => {
    office = open_office()
    path = office.reserve("A")
    occupancy = path.replace("reservations", "occupancies")
    ending = until("{day(150)}").finish()
    expect office.manager.post("{occupancy}/end", ending).status() == 200

    later = office.agent.post(
      "{office.path}/reservations",
      tenancy("bolt", space("A", 151, 200)).finish(),
    )
    expect later.text_at("status") == "firm"
    shortened = office.agent.get(path)
    expect shortened.text_at("status") == "firm" and shortened.text_at("last_day") == "{day(150)}"
  })
}

test "an agent can't see, narrow or withdraw another's reservation" with scenarios {
  scenarios.run(main.main, () => {
    office = open_office()
    (rival, _) = office.hire("rival", "agent")
    _ = office.add("options", option("acme", "renewal", summer("A")))
    path = office.reserve("A")
    before = office.agent.get(path)
    expect rival.get(path).status() == 404 and rival.post("{path}/withdraw", "").status() == 404

    // Whether the space is smaller, the same or larger, the reply is as if there were no such id.
    for last_day in [150, 200, 250] {
      body = json.encode(space("A", 100, last_day))
      refused = rival.post("{path}/narrow", body)
      expect refused.status() == 404
      expect refused.body == rival.post("{office.path}/reservations/none/narrow", body).body
    }

    expect office.agent.get(path).body == before.body
    expect rival.get("{office.path}/reservations").int_at("items.size") == 0
    expect office.manager.get("{office.path}/reservations").int_at("items.size") == 1
    expect office.agent.post("{path}/withdraw", "").text_at("status") == "withdrawn"
  })
}

test "a request may name 100 suites, and no more" with scenarios {
  scenarios.run(main.main, () => {
    tower = open_tower()
    names = List.filled_by(101, n => "{500 + n}")
    expect tower.post("suites", json.object().put("suites", names).finish()).status() == 204
    (first_day, last_day) = (date("2028-01-01"), date("2028-12-31"))
    too_many = tower.ask_for(Space { suites: Set.of(names), first_day, last_day })
    expect refusal(too_many) == (400, "bad_suite_count")
    most = tower.ask_for(Space { suites: Set.of(names[..100]), first_day, last_day })
    expect most.text_at("status") == "firm"
  })
}

test "an agent who is removed leaves their request for a manager to handle" with scenarios {
  scenarios.run(main.main, () => {
    tower = open_tower()
    _ = let_to_acme(tower)
    bolt = tower.add("options", first_offer("Bolt", "410"))
    request = tower.request(dated(["410"], "2028-01-01", "2028-12-31"))
    expect tower.delete("people/{tower.agent_id}").status() == 204
    expect tower.agent.get("{tower.path}/{request}").status() == 404
    expect tower.status(request) == "pending"
    expect tower.post("{request}/offers/{bolt}/decline").text_at("status") == "firm"
  })
}

test "when several requests race for a free suite, one gets it" with scenarios {
  scenarios.run(main.main, () => {
    office = open_office()
    statuses = simulate(only: [], () => tasks.map_index(3, i => {
      office.agent.post(
        "{office.path}/reservations",
        tenancy("newco", space("A", 100 + i, 200)).finish(),
      ).status()
    }))

    expect statuses.sorted() == [201, 409, 409]
  })
}

test "an inquiry, a refusal and a reservation each say what can be promised" with scenarios {
  scenarios.run(main.main, () => {
    office = open_office()
    _ = office.add("occupancies", tenancy("acme", space("A", 1, 120)))
    _ = office.add("options", option("acme", "first_offer", summer("B")).put("response_days", 5))
    availability = "{office.path}/availability?suite=A&suite=B&suite=C"
    inquiry = office.agent.get("{availability}&first_day={day(100)}&last_day={day(200)}")
    expect inquiry.text_at("suites.0.promisable.0.first_day") == "{day(121)}"
    expect inquiry.text_at("suites.1.clear_alone_on") == "{day(7)}"
    expect inquiry.text_at("suites.2.clear_on") == "{day(1)}"
    expect not inquiry.contains("acme")
    expect office.agent.get("{availability}&first_day={day(2)}&last_day={day(1)}").status() == 400
    expect office.agent.get("{availability}&first_day={day(0)}&last_day={day(1)}").status() == 400

    refused =
      office.agent.post("{office.path}/reservations", tenancy("newco", summer("ABC")).finish())
    expect refused.status() == 409 and refused.text_at("error") == "occupied"
    expect refused.json_at("report") == inquiry.body
    expect office.manager.get("{office.path}/offers").int_at("items.size") == 0

    path = office.reserve("BC")
    expect office.agent.get(path).text_at("report.clear_on") == "{day(7)}"
    narrowed = office.agent.post("{path}/narrow", json.encode(space("C", 100, 200)))
    expect narrowed.text_at("status") == "firm" and narrowed.json_at("report") == "null"
  })
}

fn expansion_in_2035(suites: [Str], granted_on: Str = "2025-01-01") -> json.Writer {
  expansion("Acme", dated(suites, "2035-01-01", "2037-12-31"), "2034-06-30", granted_on)
}

// Returns the date of an inquiry for 410 in 2035, and each obstacle's id and date.
fn dates_for_410(office: Office) -> (Text?, List<(Text, Text?)>) {
  query = "suite=410&first_day=2035-01-01&last_day=2035-12-31"
  told = json.parse(office.agent.get("{office.path}/availability?{query}").body)
  var obstacles = List<(Text, Text?)>()
  for found in told.at("obstacles").items() {
    obstacles.push((found.at("id").text(), found.at("clear_on").decode<Text?>()))
  }

  (told.at("clear_on").decode<Text?>(), obstacles)
}

test "an option has no date while its notice is going to be firm" with scenarios {
  scenarios.run(main.main, () => {
    office = open_tower()
    senior = office.record(first_offer("Acme", "410")).text_at("id")
    junior = office.record(expansion_in_2035(["410"])).text_at("id")
    notice = office.use_option(junior, "exercise").text_at("id")
    expect dates_for_410(office) == (none, [(notice, none), (senior, none), (junior, none)])

    expect office.manager.post("{office.path}/reservations/{notice}/withdraw", "").status() == 200
    expect dates_for_410(office) == ("2034-07-01", [(senior, "2027-03-12"), (junior, "2034-07-01")])
  })
}

test "an option keeps its date while its notice is going to be lost" with scenarios {
  scenarios.run(main.main, () => {
    office = open_tower()
    expect office.record(first_offer("Acme", "400")).status() == 201
    senior = office.record(expansion_in_2035(["400"], granted_on: "2024-01-01")).text_at("id")
    junior = office.record(expansion_in_2035(["400", "410"])).text_at("id")
    expect office.use_option(senior, "exercise").status() == 201
    notice = office.use_option(junior, "exercise").text_at("id")
    expect dates_for_410(office) == ("2034-07-01", [(notice, "2027-03-12"), (junior, "2034-07-01")])
  })
}

// A report lists all that's in the way, so a reply can be far larger than its request.
test "a reply is kept for its repeat only if it's no larger than a request may be" with scenarios {
  scenarios.run(main.main, () => {
    Office { path, manager, agent, .. } = open_office()
    names = List.filled_by(100, n => n.zero_pad(40))
    expect manager.post("{path}/suites", json.object().put("suites", names).finish()).status()
      == 204
    floor = Space { suites: Set.of(names), first_day: day(100), last_day: day(200) }
    terms = option("acme", "renewal", floor).finish()
    (options, is_kept) = each((5, true), (20, false))
    for _ in 0..options { expect manager.post("{path}/options", terms).status() == 201 }

    keyed = agent.with_header("idempotency-key", "key-1")
    wanted = tenancy("newco", floor).finish()
    first = keyed.post("{path}/reservations", wanted)
    expect first.status() == 201 and (first.body.size <= 65_536) == is_kept
    repeat = keyed.post("{path}/reservations", wanted)
    if is_kept {
      expect repeat.body == first.body
    } else {
      expect repeat.status() == 409 and repeat.text_at("error") == "already_done"
    }

    expect agent.get("{path}/reservations").int_at("items.size") == 1
  })
}
