// Options that belong to a lease, on the real server. Each test begins on 2027-03-01.
import json
import tasks
import time { Date }
import server/scenarios { Reply, kill, start, wait }
import ./bodies { expansion, first_offer, renewal, senior_grant, tenancy, until }
import ./clients { Office, refusal }
import ./leasing/samples { dated }
import ./main
import ./tower {
  expansion_into, let_to_acme, let_with_options, open_tower, request_a_and_b, second_term,
}

fn term_3(tenant: Str = "Acme", first_day: Str = "2038-01-01") -> json.Writer {
  renewal(first_day, "2042-12-31", "2037-06-30", tenant)
}

// Bolt has an older option on suite 400 for 2028, with no lease.
fn record_bolts_option(tower: Office) {
  year = dated(["400"], "2028-01-01", "2028-12-31")
  _ = tower.add("options", expansion("Bolt", year, "2028-01-15", senior_grant))
}

test "an option shows its lease, or null" with scenarios {
  scenarios.run(main.main, () => {
    tower = open_tower()
    acme = let_with_options(tower)
    recorded = tower.record(expansion_into("420"))
    expect recorded.json_at("lease") == "null" and not recorded.contains("response_days")
    listed = tower.get("options")
    expect listed.text_at("items.0.lease") == acme.lease
      and listed.json_at("items.3.lease") == "null"
  })
}

test "an option has to fit the lease that it names" with scenarios {
  scenarios.run(main.main, () => {
    tower = open_tower()
    acme = let_with_options(tower)
    (elsewhere, late) = (let_with_options(open_tower("bo")).lease, "2038-01-02")
    past = tower.add("occupancies", tenancy("Acme", dated(["420"], "2020-01-01", "2026-12-31")))
    expect refusal(tower.record(term_3(), elsewhere)) == (400, "unknown_lease")
    expect refusal(tower.record(term_3("Bolt"), acme.lease)) == (409, "wrong_tenant")
    expect refusal(tower.record(term_3(), past)) == (409, "lease_ended")
    expect refusal(tower.record(term_3(first_day: late), acme.lease)) == (409, "gap")

    // With several faults, it's refused for the first.
    expect refusal(tower.record(expansion_into("999"), elsewhere)) == (400, "unknown_suite")
    expect refusal(tower.record(term_3("Bolt", late), past)) == (409, "wrong_tenant")
    expect tower.get("options").int_at("items.size") == 3
  })
}

test "a renewal's occupancy is part of its lease, and an expansion's isn't" with scenarios {
  scenarios.run(main.main, () => {
    tower = open_tower()
    acme = let_with_options(tower)
    renewed = tower.use_option(acme.term_1, "exercise").text_at("id")
    recorded = tower.record(term_3(), renewed)
    expect recorded.status() == 201 and recorded.text_at("lease") == acme.lease
    refused = tower.remove(renewed)
    expect refusal(refused) == (409, "has_options")
    expect refused.json_at("options")
      == json.encode([acme.term_2, acme.expansion, recorded.text_at("id")])
    expect tower.use_option(acme.term_2, "waive").status() == 200
    expect tower.statuses() == "exercised waived live void"

    expanded = tower.use_option(acme.expansion, "exercise").text_at("id")
    expect tower.record(expansion_into("420"), expanded).text_at("lease") == expanded
  })
}

test "a later term can't be used before the one that it follows" with scenarios {
  scenarios.run(main.main, () => {
    tower = open_tower()
    acme = let_with_options(tower)
    (a, _) = request_a_and_b(tower)
    accept = "{a}/offers/{acme.term_2}/accept"
    expect refusal(tower.use_option(acme.term_2, "exercise")) == (409, "needs_earlier_term")
    expect refusal(tower.post(accept)) == (409, "needs_earlier_term")
    expect tower.use_option(acme.term_1, "exercise").text_at("status") == "firm"
    expect tower.post(accept).text_at("status") == "lost"
    expect tower.statuses() == "exercised exercised live"
  })
}

test "cutting a lease short voids its options, but not by accident" with scenarios {
  scenarios.run(main.main, () => {
    tower = open_tower()
    acme = let_with_options(tower)
    _ = tower.add("options", expansion_into("420"))
    (a, b) = request_a_and_b(tower)
    routes: List<Text> = ["occupancies", "options", a, b]
    before = routes.map(route => tower.get(route).body)
    (end, early) = ("occupancies/{acme.lease}/end", `{"last_day":"2027-05-31"}`)
    refusals = [
      tower.post(end, early),
      tower.post("{end}?void_options=false", early),
      tower.remove(acme.lease),
    ]

    for refused in refusals {
      expect refusal(refused) == (409, "has_options")
      expect refused.json_at("options") == json.encode([acme.term_1, acme.term_2, acme.expansion])
    }

    query = each("", "?void_options=true")
    expect tower.post("{end}{query}", `{"last_day":"2027-12-31"}`).status() == 200
    expect refusal(tower.post("{end}{query}", `{"last_day":"2022-12-31"}`)) == (409, "not_in_term")
    expect routes.map(route => tower.get(route).body) == before

    expect tower.post("{end}?void_options=true", early).status() == 200
    expect tower.statuses() == "void void void live"
    expect tower.status(a) == "firm" and tower.status(b) == "firm"
    expect tower.get("options").json_at("items.3.lease") == "null"
    expect tower.remove(acme.lease).status() == 204
  })
}

test "removing a lease's occupancy withdraws its pending notice" with scenarios {
  scenarios.run(main.main, () => {
    tower = open_tower()
    acme = let_with_options(tower)
    record_bolts_option(tower)
    notice = tower.exercise(acme.term_1)
    expect tower.remove(acme.lease, "?void_options=true").status() == 204
    expect tower.status(notice) == "withdrawn" and tower.statuses() == "void void void live"
    expect tower.get(notice).text_at("closed_offers.0.outcome") == "withdrawn"
  })
}

test "losing one term voids those after it" with scenarios {
  scenarios.run(main.main, () => {
    tower = open_tower()
    acme = let_with_options(tower)
    request = tower.request(dated(["400"], "2028-02-01", "2035-01-31"))
    pending = tower.get(request)
    expect pending.text_at("status") == "pending"
    expect pending.text_at("open_offer.option") == acme.term_1
    expect pending.int_at("report.obstacles.size") == 2
    for part in ["report", "report.obstacles.0", "report.obstacles.1"] {
      expect pending.text_at("{part}.clear_on") == "2027-07-01"
    }

    expect tower.post("{request}/offers/{acme.term_1}/decline").text_at("status") == "firm"
    expect tower.statuses() == "waived void live"
    for action in ["waive", "exercise"] {
      expect refusal(tower.use_option(acme.term_2, action)) == (409, "option_ended")
    }
  })
}

test "options become void at midnight, and requests move on without anyone calling" with scenarios {
  scenarios.run(main.main, () => {
    var tower = open_tower()
    _ = let_with_options(tower)
    (a, b) = request_a_and_b(tower)
    expect tower.get(a).text_at("open_offer.deadline") == "2032-06-30"
    expect tower.get(b).text_at("open_offer.deadline") == "2029-06-30"
    expect tower.clear_on(a) == "2027-07-01" and tower.clear_on(b) == "2028-01-01"
    kill()
    start([])

    tower.go_to("2027-06-30")
    expect tower.statuses() == "live live live" and tower.status(a) == "pending"
    tower.go_to("2027-07-01")
    expect tower.statuses() == "expired void live" and tower.status(a) == "firm"
    expect tower.get(a).text_at("closed_offers.0.outcome") == "withdrawn"
    tower.go_to("2027-12-31")
    expect tower.status(b) == "pending"
    tower.go_to("2028-01-01")
    expect tower.statuses() == "expired void void" and tower.status(b) == "firm"

    // They stay void if the clock is set back, though term 1 is live again.
    tower.go_to("2027-06-30")
    expect tower.statuses() == "live void void"
  })
}

test "renewing keeps a lease's other options alive" with scenarios {
  scenarios.run(main.main, () => {
    var tower = open_tower()
    acme = let_with_options(tower)
    (a, b) = request_a_and_b(tower)
    expect tower.use_option(acme.term_1, "exercise").text_at("status") == "firm"
    expect tower.clear_on(a) == "2032-07-01" and tower.clear_on(b) == "2029-07-01"
    tower.go_to("2028-01-01")
    expect tower.post("{a}/offers/{acme.term_2}/accept").text_at("status") == "lost"
    expect tower.statuses() == "exercised exercised live"
  })
}

test "a notice to renew keeps a lease's options alive while it's pending" with scenarios {
  scenarios.run(main.main, () => {
    var tower = open_tower()
    acme = let_with_options(tower)
    record_bolts_option(tower)
    notice = tower.exercise(acme.term_1)
    expect tower.clear_on(notice) == "2028-01-16"
    (a, b) = request_a_and_b(tower)
    expect tower.clear_on(a) == "2032-07-01" and tower.clear_on(b) == "2029-07-01"
    tower.go_to("2028-01-05")
    expect tower.statuses() == "noticed live live live"
    expect tower.post("{notice}/withdraw").status() == 200
    expect tower.statuses() == "expired void void live"
    expect tower.status(a) == "firm" and tower.status(b) == "firm"
  })
}

test "an outage doesn't change whether an option expired or became void first" with scenarios {
  scenarios.run(main.main, () => {
    var tower = open_tower()
    acme = let_with_options(tower)
    (a, b) = request_a_and_b(tower)
    for notice_until in ["2027-12-31", "2028-01-01"] {
      option = expansion("Acme", dated(["420"], "2030-01-01", "2030-12-31"), notice_until)
      expect tower.record(option, acme.lease).status() == 201
    }

    c = tower.request(dated(["420"], "2030-01-01", "2030-12-31"))
    tower.go_to("2030-06-01")  // The job sees none of the days between.
    expect tower.statuses() == "expired void void expired void"
    closed = [a, b, c].map(request => tower.get(request).text_at("closed_offers.0.outcome"))
    expect closed == ["withdrawn", "withdrawn", "lapsed"]
    expect [a, b, c].all(request => tower.status(request) == "firm")
  })
}

test "an option that expired while a notice kept its lease going stays expired" with scenarios {
  scenarios.run(main.main, () => {
    var tower = open_tower()
    acme = let_with_options(tower)
    record_bolts_option(tower)
    option = expansion("Acme", dated(["420"], "2030-01-01", "2030-12-31"), "2028-01-03")
    expect tower.record(option, acme.lease).status() == 201
    notice = tower.exercise(acme.term_1)
    tower.go_to("2028-01-05")
    expect tower.post("{notice}/withdraw").status() == 200
    tower.go_to("2028-02-01")
    expect tower.statuses() == "expired void void expired expired"
  })
}

test "waiving the first of 1,999 terms voids the rest, and makes room" with scenarios {
  set_time_limit(5m)
  scenarios.run(main.main, () => {
    tower = open_tower()
    acme = let_with_options(tower)
    week = Date { year: 2038, month: 1, day: 1 }.day_number()
    for n in 0..1_997 {
      (first, last) = (Date.from_day_number(week + 7 * n), Date.from_day_number(week + 7 * n + 6))
      expect tower.record(renewal("{first}", "{last}", "2032-06-30"), acme.lease).status() == 201
    }

    another = expansion_into("420")
    expect refusal(tower.record(another)) == (409, "over_quota")
    inquiry = tower.get("availability?suite=400&first_day=2070-01-01&last_day=2070-12-31")
    expect inquiry.text_at("clear_on") == "2027-07-01"
    expect tower.use_option(acme.term_1, "waive").status() == 200
    expect tower.statuses() == "waived void live" + " void".repeat(1_997)
    expect tower.record(another).status() == 201
  })
}

test "an option that races its lease's removal is refused, or else stops the removal"
    with scenarios {
  set_time_limit(5m)
  scenarios.run(main.main, () => {
    tower = open_tower()
    _ = let_with_options(tower)
    other = tower.add("occupancies", tenancy("Acme", dated(["420"], "2023-01-01", "2027-12-31")))
    _ = simulate(() => tasks.map_index(2, i => {
      if i == 0 { tower.record(expansion_into("420"), other) } else { tower.remove(other) }
    }))

    if tower.statuses() != "live live live" {
      expect tower.statuses() == "live live live live" and tower.get("occupancies").contains(other)
    }
  })
}

test "an extension moves just the last day, outlasts a crash, and takes the added days"
    with scenarios {
  scenarios.run(main.main, () => {
    tower = open_tower()
    lease = let_to_acme(tower)
    before = tower.get("occupancies").json_at("items.0")
    extended = tower.extend(lease, "2028-03-31")
    expect extended.status() == 200 and extended.body == before.replace("2027-12-31", "2028-03-31")
    kill()
    start([])
    expect tower.get("occupancies").json_at("items") == "[{extended.body}]"

    inquiry = tower.get("availability?suite=400&first_day=2028-01-01&last_day=2028-12-31")
    expect inquiry.json_at("suites.0.promisable")
      == `[{"first_day":"2028-04-01","last_day":"2028-12-31"}]`
    year = tenancy("Newco", dated(["400"], "2028-01-01", "2028-12-31")).finish()
    expect refusal(tower.post("reservations", year)) == (409, "occupied")
  })
}

test "an extended lease keeps its options until the new date" with scenarios {
  scenarios.run(main.main, () => {
    var tower = open_tower()
    lease = let_to_acme(tower)
    expect tower.record(expansion_into("410"), lease).status() == 201
    request = tower.request(dated(["410"], "2030-01-01", "2030-12-31"))
    expect tower.clear_on(request) == "2028-01-01"
    expect tower.extend(lease, "2028-03-31").status() == 200
    expect tower.clear_on(request) == "2028-04-01"
    expect tower.get(request).text_at("open_offer.deadline") == "2029-06-30"
    tower.go_to("2028-03-31")
    expect tower.statuses() == "live" and tower.status(request) == "pending"
    tower.go_to("2028-04-01")
    expect tower.statuses() == "void" and tower.status(request) == "firm"
  })
}

test "a firm reservation follows its occupancy when that's extended" with scenarios {
  scenarios.run(main.main, () => {
    tower = open_tower()
    _ = let_to_acme(tower)
    request = tower.request(dated(["410"], "2028-01-01", "2028-12-31"))
    id = tower.get(request).text_at("id")
    expect tower.status(request) == "firm"
    expect tower.extend(id, "2029-06-30").status() == 200
    expect tower.status(request) == "firm"
    expect tower.get(request).text_at("last_day") == "2029-06-30"

    ended = tower.post("occupancies/{id}/end", until("2028-06-30").finish())
    expect ended.text_at("last_day") == "2028-06-30"
    expect tower.get(request).text_at("last_day") == "2028-06-30"
  })
}

test "a lease that has run out can be extended, but its void options stay so" with scenarios {
  scenarios.run(main.main, () => {
    var tower = open_tower()
    lease = let_to_acme(tower)
    expect tower.record(expansion_into("410"), lease).status() == 201
    tower.go_to("2028-01-10")
    expect tower.statuses() == "void"
    expect refusal(tower.record(expansion_into("410"), lease)) == (409, "lease_ended")
    expect tower.extend(lease, "2028-03-31").status() == 200
    expect tower.statuses() == "void"
    expect tower.record(expansion_into("410"), lease).status() == 201
      and tower.statuses() == "void live"
  })
}

test "an extension needs a manager, one of their occupancies and a day that's no earlier"
    with scenarios {
  scenarios.run(main.main, () => {
    tower = open_tower()
    lease = let_to_acme(tower)
    before = tower.get("occupancies").body
    expect tower.extend(lease, "2027-12-31").status() == 200
    expect refusal(tower.extend(lease, "2027-12-30")) == (409, "not_later")
    expect tower.extend(lease, "2028-02-30").status() == 400
    (route, later) = ("occupancies/{lease}", until("2028-03-31").finish())
    by_agent = tower.agent.post("{tower.path}/{route}/extend", later)
    expect refusal(by_agent) == (403, "managers_only")
    expect tower.extend(let_to_acme(open_tower("bo")), "2028-03-31").status() == 404
    expect refusal(tower.post("{route}/end", later)) == (409, "not_in_term")
    expect tower.get("occupancies").body == before
  })
}

test "an extension that can't be made says why, and changes nothing" with scenarios {
  scenarios.run(main.main, () => {
    tower = open_tower()
    acme = let_with_options(tower)
    (a, b) = request_a_and_b(tower)
    firm = tower.request(dated(["410"], "2029-01-01", "2029-12-31"))
    newco = tower.get(firm).text_at("id")
    bolt = tower.add("occupancies", tenancy("Bolt", dated(["410"], "2028-01-01", "2028-12-31")))
    routes: List<Text> = ["occupancies", "options", "offers", a, b, firm]
    before = routes.map(route => tower.get(route).body)
    expect refusal(tower.extend(bolt, "2029-01-01")) == (409, "occupied")
    expect refusal(tower.extend(acme.lease, "2032-12-31")) == (409, "has_renewal")
    expect refusal(tower.extend(newco, "2030-01-01")) == (409, "option_in_way")
    expect routes.map(route => tower.get(route).body) == before
  })
}

test "an occupancy can be extended to the calendar's last day" with scenarios {
  scenarios.run(main.main, () => {
    tower = open_tower()
    lease = let_to_acme(tower)
    expect tower.record(expansion_into("410"), lease).status() == 201
    request = tower.request(dated(["410"], "2030-01-01", "2030-12-31"))
    for _ in 0..2 { expect tower.extend(lease, "9999-12-31").status() == 200 }

    expect tower.clear_on(request) == "2029-07-01"
  })
}

test "of an extension and a request that race for the same days, at most one gets them"
    with scenarios {
  set_time_limit(5m)
  scenarios.run(main.main, () => {
    tower = open_tower()
    lease = let_to_acme(tower)
    year = tenancy("Newco", dated(["400"], "2028-01-01", "2028-12-31")).finish()
    replies = simulate(() => tasks.map_index(2, i => {
      if i == 0 { tower.extend(lease, "2028-03-31") } else { tower.post("reservations", year) }
    }))

    saved = tower.get("occupancies")
    is_extended = saved.text_at("items.0.last_day") == "2028-03-31"
    is_reserved = saved.contains("Newco")
    expect not (is_extended and is_reserved)
    if replies[0].end is :status(200) { expect is_extended }
    if replies[1].end is :status(201) { expect is_reserved }
  })
}

const keep = "?keep_options=true"

test "an extension moves the renewal that comes next, and a request still waits for it"
    with scenarios {
  scenarios.run(main.main, () => {
    var tower = open_tower()
    lease = let_to_acme(tower)
    first = tower.record(renewal(), lease).text_at("id")
    expect tower.record(second_term(), lease).status() == 201
    newco = tower.request(dated(["400"], "2028-07-01", "2030-12-31"))
    before = tower.get("options").body
    expect tower.extend(lease, "2028-03-31").status() == 200
    kill()
    start([])
    expect tower.statuses() == "live live"
    expect tower.get("options").body == before.replace("2028-01-01", "2028-04-01")
    expect tower.status(newco) == "pending"
    expect tower.get(newco).text_at("open_offer.deadline") == "2027-06-30"

    notice = tower.exercise(first)
    expect tower.status(notice) == "firm" and tower.get(notice).text_at("first_day") == "2028-04-01"
    expect tower.status(newco) == "lost"

    tower.go_to("2029-01-01")
    expect tower.remove(lease, keep).status() == 204
    expect tower.statuses() == "exercised live"
  })
}

test "an extension has to leave the renewal some days" with scenarios {
  scenarios.run(main.main, () => {
    tower = open_tower()
    lease = let_to_acme(tower)
    option = tower.record(renewal(), lease).text_at("id")
    newco = tower.request(dated(["400"], "2028-01-01", "2030-12-31"))
    routes: List<Text> = ["occupancies", "options", newco]
    before = routes.map(route => tower.get(route).body)
    refused = tower.extend(lease, each("2032-12-31", "9999-12-31"))
    expect refusal(refused) == (409, "has_renewal") and not refused.contains("waive")
    expect routes.map(route => tower.get(route).body) == before

    expect tower.extend(lease, "2028-03-31").status() == 200
    expect tower.status(newco) == "pending" and tower.get(newco).json_at("open_offer") == "null"
    shortened = tower.end(lease, "2028-01-31", keep)
    expect refusal(shortened) == (409, "has_options")
    expect shortened.json_at("options") == json.encode([option])
    expect tower.status(tower.exercise(option)) == "firm"
  })
}

test "a pending notice moves with its renewal, even after the last day for notice" with scenarios {
  scenarios.run(main.main, () => {
    var tower = open_tower()
    lease = let_to_acme(tower)
    term = dated(["400"], "2030-01-01", "2030-12-31")
    _ = tower.add("options", expansion("Cord", term, "2027-09-30", senior_grant))
    notice = tower.exercise(tower.record(renewal(), lease).text_at("id"))
    offer = tower.get(notice).json_at("open_offer")
    tower.go_to("2027-07-15")
    expect tower.extend(lease, "2028-03-31").status() == 200
    expect tower.statuses() == "live noticed" and tower.status(notice) == "pending"
    expect tower.get("options").text_at("items.1.first_day") == "2028-04-01"
    expect tower.get(notice).text_at("first_day") == "2028-04-01"
    expect tower.get(notice).json_at("open_offer") == offer and offer.contains("2027-03-01")
    tower.go_to("2027-10-01")
    expect tower.status(notice) == "firm"
  })
}

fn extend_declined(tower: Office, occupancy: Str, last_day: Str, declined: [Text]) -> Reply {
  body = until(last_day).put("declined", declined).finish()
  tower.post("occupancies/{occupancy}/extend", body)
}

// The ids of the options that an extension was refused for.
fn in_way(reply: Reply) -> List<Text> {
  expect refusal(reply) == (409, "option_in_way")
  json.decode<List<Text>>(reply.json_at("options"))
}

test "an extension doesn't take the days of another tenant's notice" with scenarios {
  scenarios.run(main.main, () => {
    var tower = open_tower()
    lease = let_to_acme(tower)
    cord = tower.add("options", first_offer("Cord", "400", senior_grant))
    term = dated(["400"], "2028-01-01", "2032-12-31")
    bolt = tower.add("options", expansion("Bolt", term, "2027-03-01"))
    notice = tower.exercise(bolt)
    tower.go_to("2027-03-02")
    expect in_way(tower.extend(lease, "2028-01-01")) == [cord, bolt]
    expect in_way(extend_declined(tower, lease, "2028-01-01", [cord, bolt])) == [bolt]
    tower.go_to("2027-03-12")
    expect tower.status(notice) == "firm"
  })
}

test "an extension doesn't take the days of a renewal that has no lease" with scenarios {
  scenarios.run(main.main, () => {
    tower = open_tower()
    lease = let_to_acme(tower)
    option = tower.add("options", renewal())
    expect in_way(tower.extend(lease, "2028-03-31")) == [option]
  })
}

test "extending an accepted first offer doesn't take the days of a senior option" with scenarios {
  scenarios.run(main.main, () => {
    tower = open_tower()
    _ = let_to_acme(tower)
    term = dated(["410"], "2029-01-01", "2033-12-31")
    cord = tower.add("options", expansion("Cord", term, "2028-06-30", senior_grant))
    bolt = tower.add("options", first_offer("Bolt", "410"))
    request = tower.request(dated(["410"], "2028-01-01", "2028-12-31"))
    expect tower.post("{request}/offers/{bolt}/accept").status() == 200
    taken = tower.get("occupancies").text_at("items.1.id")
    expect in_way(tower.extend(taken, "2032-12-31")) == [cord, bolt]
    expect in_way(extend_declined(tower, taken, "2032-12-31", [bolt])) == [cord]
    expect tower.status(tower.exercise(cord)) == "firm"
  })
}

test "a first offer that's declined lets one extension by, and the lease keeps its options"
    with scenarios {
  scenarios.run(main.main, () => {
    var tower = open_tower()
    lease = let_to_acme(tower)
    option = tower.record(renewal(last_day: "2028-12-31"), lease).text_at("id")
    expect tower.record(expansion_into("410"), lease).status() == 201
    bolt = tower.add("options", first_offer("Bolt", "400", "2024-01-01"))
    notice = tower.exercise(option)
    term = tower.get(notice).text_at("id")
    refused = tower.extend(term, "2029-12-31")
    expect in_way(refused) == [bolt] and refused.text_at("message").contains("declined")
    expect extend_declined(tower, term, "2029-12-31", [bolt, "no such id", bolt]).status() == 200
    expect tower.get(notice).text_at("last_day") == "2029-12-31"

    tower.go_to("2029-01-01")
    expect tower.statuses() == "exercised live live"
    expect in_way(tower.extend(term, "2030-12-31")) == [bolt]
    request = tower.post(
      "reservations",
      tenancy("Newco", dated(["400"], "2030-01-01", "2030-12-31")).finish(),
    )
    expect request.text_at("open_offer.option") == bolt
  })
}

test "a mistyped last day can be put right without giving up the lease's options" with scenarios {
  scenarios.run(main.main, () => {
    tower = open_tower()
    lease = let_to_acme(tower)
    term = dated(["410"], "2028-01-01", "2032-12-31")
    expect tower.record(expansion("Acme", term, "2027-09-30"), lease).status() == 201
    newco = tower.request(dated(["410"], "2028-01-01", "2030-12-31"))
    expect tower.extend(lease, "2082-03-31").status() == 200
    expect refusal(tower.end(lease, "2028-03-31")) == (409, "has_options")
    both = "{keep}&void_options=true"
    expect tower.end(lease, "2028-03-31", both).status() == 400
    expect tower.remove(lease, both).status() == 400
    expect tower.end(lease, "2028-03-31", keep).status() == 200

    // The lease would have run out.
    expect refusal(tower.end(lease, "2027-02-28", keep)) == (409, "has_options")
    expect refusal(tower.remove(lease, keep)) == (409, "has_options")
    expect tower.get("occupancies").text_at("items.0.last_day") == "2028-03-31"
    expect tower.statuses() == "live" and tower.status(newco) == "pending"

    // It now runs out by the new date.
    expect tower.end(lease, "2027-03-01", keep).status() == 200
    expect tower.statuses() == "live" and tower.clear_on(newco) == "2027-03-02"
    wait(24h)
    expect tower.statuses() == "void" and tower.status(newco) == "firm"
  })
}

test "an option can't have been granted after today at the property" with scenarios {
  scenarios.run(main.main, () => {
    tower = open_tower()
    lease = let_to_acme(tower)
    for future in ["2201-01-01", "2027-03-02"] {
      expect tower.record(renewal(granted_on: future), lease).status() == 400
    }

    expect tower.statuses() == ""
    expect tower.record(renewal(granted_on: "2027-03-01"), lease).status() == 201

    (chicago, tokyo) = (open_tower("bo", "America/Chicago"), open_tower("cy", "Asia/Tokyo"))
    (chicago_lease, tokyo_lease) = (let_to_acme(chicago), let_to_acme(tokyo))
    wait(7h)  // It's 16:00 on 2027-03-01 in UTC.
    expect tokyo.record(renewal(granted_on: "2027-03-02"), tokyo_lease).status() == 201
    wait(11h)  // It's 03:00 on 2027-03-02.
    expect chicago.record(renewal(granted_on: "2027-03-02"), chicago_lease).status() == 400
  })
}
