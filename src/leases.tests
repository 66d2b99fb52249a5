// Options that belong to a lease, on the real server: which ones it takes, and when they become
// void by themselves. cuts.tests and extensions.tests change a lease's dates.
import json
import time { Date }
import server/scenarios { kill, start }
import ./bodies { expansion, renewal, tenancy }
import ./clients { refusal }
import ./leasing/samples { dated }
import ./main
import ./tower {
  expansion_into, let_with_options, open_tower, record_bolts_option, request_a_and_b,
}

fn term_3(tenant: Str = "Acme", first_day: Str = "2038-01-01") -> json.Writer {
  renewal(first_day, "2042-12-31", "2037-06-30", tenant)
}

test "an option shows its lease, or null" with scenarios {
  scenarios.run(main.main, () => {
    tower = open_tower()
    acme = let_with_options(tower)
    recorded = tower.record(expansion_into("420"))
    expect recorded.json_at("lease") == "null" and not recorded.contains("response_days")
    listed = tower.get("options")
    expect listed.text_at("items.0.lease") == acme.lease
      and listed.json_at("items.3.lease") == "null"
  })
}

test "an option has to fit the lease that it names" with scenarios {
  scenarios.run(main.main, () => {
    tower = open_tower()
    acme = let_with_options(tower)
    (elsewhere, late) = (let_with_options(open_tower("bo")).lease, "2038-01-02")
    past = tower.add("occupancies", tenancy("Acme", dated(["420"], "2020-01-01", "2026-12-31")))
    expect refusal(tower.record(term_3(), elsewhere)) == (400, "unknown_lease")
    expect refusal(tower.record(term_3("Bolt"), acme.lease)) == (409, "wrong_tenant")
    expect refusal(tower.record(term_3(), past)) == (409, "lease_ended")
    expect refusal(tower.record(term_3(first_day: late), acme.lease)) == (409, "gap")

    // With several faults, it's refused for the first.
    expect refusal(tower.record(expansion_into("999"), elsewhere)) == (400, "unknown_suite")
    expect refusal(tower.record(term_3("Bolt", late), past)) == (409, "wrong_tenant")
    expect tower.get("options").int_at("items.size") == 3
  })
}

test "a renewal's occupancy is part of its lease, and an expansion's isn't" with scenarios {
  scenarios.run(main.main, () => {
    tower = open_tower()
    acme = let_with_options(tower)
    renewed = tower.use_option(acme.term_1, "exercise").text_at("id")
    recorded = tower.record(term_3(), renewed)
    expect recorded.status() == 201 and recorded.text_at("lease") == acme.lease
    refused = tower.remove(renewed)
    expect refusal(refused) == (409, "has_options")
    expect refused.json_at("options")
      == json.encode([acme.term_2, acme.expansion, recorded.text_at("id")])
    expect tower.use_option(acme.term_2, "waive").status() == 200
    expect tower.statuses() == "exercised waived live void"

    expanded = tower.use_option(acme.expansion, "exercise").text_at("id")
    expect tower.record(expansion_into("420"), expanded).text_at("lease") == expanded
  })
}

test "a later term can't be used before the one that it follows" with scenarios {
  scenarios.run(main.main, () => {
    tower = open_tower()
    acme = let_with_options(tower)
    (a, _) = request_a_and_b(tower)
    accept = "{a}/offers/{acme.term_2}/accept"
    expect refusal(tower.use_option(acme.term_2, "exercise")) == (409, "needs_earlier_term")
    expect refusal(tower.post(accept)) == (409, "needs_earlier_term")
    expect tower.use_option(acme.term_1, "exercise").text_at("status") == "firm"
    expect tower.post(accept).text_at("status") == "lost"
    expect tower.statuses() == "exercised exercised live"
  })
}

test "losing one term voids those after it" with scenarios {
  scenarios.run(main.main, () => {
    tower = open_tower()
    acme = let_with_options(tower)
    request = tower.request(dated(["400"], "2028-02-01", "2035-01-31"))
    pending = tower.get(request)
    expect pending.text_at("status") == "pending"
    expect pending.text_at("open_offer.option") == acme.term_1
    expect pending.int_at("report.obstacles.size") == 2
    for part in ["report", "report.obstacles.0", "report.obstacles.1"] {
      expect pending.text_at("{part}.clear_on") == "2027-07-01"
    }

    expect tower.post("{request}/offers/{acme.term_1}/decline").text_at("status") == "firm"
    expect tower.statuses() == "waived void live"
    for action in ["waive", "exercise"] {
      expect refusal(tower.use_option(acme.term_2, action)) == (409, "option_ended")
    }
  })
}

test "options become void at midnight, and requests move on without anyone calling" with scenarios {
  scenarios.run(main.main, () => {
    var tower = open_tower()
    _ = let_with_options(tower)
    (a, b) = request_a_and_b(tower)
    expect tower.get(a).text_at("open_offer.deadline") == "2032-06-30"
    expect tower.get(b).text_at("open_offer.deadline") == "2029-06-30"
    expect tower.clear_on(a) == "2027-07-01" and tower.clear_on(b) == "2028-01-01"
    kill()
    start([])

    tower.go_to("2027-06-30")
    expect tower.statuses() == "live live live" and tower.status(a) == "pending"
    tower.go_to("2027-07-01")
    expect tower.statuses() == "expired void live" and tower.status(a) == "firm"
    expect tower.get(a).text_at("closed_offers.0.outcome") == "withdrawn"
    tower.go_to("2027-12-31")
    expect tower.status(b) == "pending"
    tower.go_to("2028-01-01")
    expect tower.statuses() == "expired void void" and tower.status(b) == "firm"

    // They stay void if the clock is set back, though term 1 is live again.
    tower.go_to("2027-06-30")
    expect tower.statuses() == "live void void"
  })
}

test "renewing keeps a lease's other options alive" with scenarios {
  scenarios.run(main.main, () => {
    var tower = open_tower()
    acme = let_with_options(tower)
    (a, b) = request_a_and_b(tower)
    expect tower.use_option(acme.term_1, "exercise").text_at("status") == "firm"
    expect tower.clear_on(a) == "2032-07-01" and tower.clear_on(b) == "2029-07-01"
    tower.go_to("2028-01-01")
    expect tower.post("{a}/offers/{acme.term_2}/accept").text_at("status") == "lost"
    expect tower.statuses() == "exercised exercised live"
  })
}

test "a notice to renew keeps a lease's options alive while it's pending" with scenarios {
  scenarios.run(main.main, () => {
    var tower = open_tower()
    acme = let_with_options(tower)
    record_bolts_option(tower)
    notice = tower.exercise(acme.term_1)
    expect tower.clear_on(notice) == "2028-01-16"
    (a, b) = request_a_and_b(tower)
    expect tower.clear_on(a) == "2032-07-01" and tower.clear_on(b) == "2029-07-01"
    tower.go_to("2028-01-05")
    expect tower.statuses() == "noticed live live live"
    expect tower.post("{notice}/withdraw").status() == 200
    expect tower.statuses() == "expired void void live"
    expect tower.status(a) == "firm" and tower.status(b) == "firm"
  })
}

test "an outage doesn't change whether an option expired or became void first" with scenarios {
  scenarios.run(main.main, () => {
    var tower = open_tower()
    acme = let_with_options(tower)
    (a, b) = request_a_and_b(tower)
    for notice_until in ["2027-12-31", "2028-01-01"] {
      option = expansion("Acme", dated(["420"], "2030-01-01", "2030-12-31"), notice_until)
      expect tower.record(option, acme.lease).status() == 201
    }

    c = tower.request(dated(["420"], "2030-01-01", "2030-12-31"))
    tower.go_to("2030-06-01")  // The job sees none of the days between.
    expect tower.statuses() == "expired void void expired void"
    closed = [a, b, c].map(request => tower.get(request).text_at("closed_offers.0.outcome"))
    expect closed == ["withdrawn", "withdrawn", "lapsed"]
    expect [a, b, c].all(request => tower.status(request) == "firm")
  })
}

test "an option that expired while a notice kept its lease going stays expired" with scenarios {
  scenarios.run(main.main, () => {
    var tower = open_tower()
    acme = let_with_options(tower)
    record_bolts_option(tower)
    option = expansion("Acme", dated(["420"], "2030-01-01", "2030-12-31"), "2028-01-03")
    expect tower.record(option, acme.lease).status() == 201
    notice = tower.exercise(acme.term_1)
    tower.go_to("2028-01-05")
    expect tower.post("{notice}/withdraw").status() == 200
    tower.go_to("2028-02-01")
    expect tower.statuses() == "expired void void expired expired"
  })
}

test "waiving the first of 1,999 terms voids the rest, and makes room" with scenarios {
  set_time_limit(5m)
  scenarios.run(main.main, () => {
    tower = open_tower()
    acme = let_with_options(tower)
    week = Date { year: 2038, month: 1, day: 1 }.day_number()
    for n in 0..1_997 {
      (first, last) = (Date.from_day_number(week + 7 * n), Date.from_day_number(week + 7 * n + 6))
      expect tower.record(renewal("{first}", "{last}", "2032-06-30"), acme.lease).status() == 201
    }

    another = expansion_into("420")
    expect refusal(tower.record(another)) == (409, "over_quota")
    inquiry = tower.get("availability?suite=400&first_day=2070-01-01&last_day=2070-12-31")
    expect inquiry.text_at("clear_on") == "2027-07-01"
    expect tower.use_option(acme.term_1, "waive").status() == 200
    expect tower.statuses() == "waived void live" + " void".repeat(1_997)
    expect tower.record(another).status() == 201
  })
}
