// Options that belong to a lease, on the real server. Each test begins on 2027-03-01.
import json
import tasks
import time { Date }
import server/scenarios { Reply, anonymous, kill, move_clock, start, wait }
import ./bodies { expansion, first_offer, renewal, senior_grant, tenancy, until }
import ./clients { Office, open_office }
import ./leasing/samples { date, dated, day }
import ./main

fn expansion_into(suite: Str) -> json.Writer {
  expansion("Acme", dated([suite], "2030-01-01", "2037-12-31"), "2029-06-30")
}

fn term_3(tenant: Str = "Acme", first_day: Str = "2038-01-01") -> json.Writer {
  renewal(first_day, "2042-12-31", "2037-06-30", tenant)
}

// A property where Acme occupies suite 400 until the end of 2027. `new` gives it three options.
data Tower {
  office: Office,
  lease: Text,
  term_1: Text = "",
  term_2: Text = "",
  expansion: Text = "",
  today: Date = day(1),
}

fn Tower.without_options(name: Str = "ann", time_zone: Str = "UTC") -> Tower {
  office = open_office(name, time_zone)
  expect office.manager.post("{office.path}/suites", `{"suites":["400","410","420"]}`).status()
    == 204
  lease = office.add("occupancies", tenancy("Acme", dated(["400"], "2023-01-01", "2027-12-31")))
  Tower { office, lease }
}

fn Tower.new(name: Str = "ann") -> Tower {
  Tower { office, lease, .. } = Tower.without_options(name)
  first = renewal("2028-01-01", "2032-12-31", "2027-06-30")
  second = renewal("2033-01-01", "2037-12-31", "2032-06-30")
  term_1 = office.add("options", first.put("lease", lease))
  term_2 = office.add("options", second.put("lease", lease))
  growth = office.add("options", expansion_into("410").put("lease", lease))
  Tower { office, lease, term_1, term_2, expansion: growth }
}

fn Tower.get(self, route: Str) -> Reply { @office.manager.get("{@office.path}/{route}") }

fn Tower.post(self, route: Str, body: Str = "") -> Reply {
  @office.manager.post("{@office.path}/{route}", body)
}

fn Tower.record(self, take body: json.Writer, lease: Str) -> Reply {
  @office.record(body.put("lease", lease).finish())
}

// Returns the route of the new reservation.
fn Tower.request(self, suite: Str, first_day: Str, last_day: Str) -> Text {
  body = tenancy("Newco", dated([suite], first_day, last_day)).finish()
  "reservations/{@office.agent.post("{@office.path}/reservations", body).text_at("id")}"
}

// Request A meets term 2, and request B meets the expansion.
fn Tower.request_a_and_b(self) -> (Text, Text) {
  (@request("400", "2034-01-01", "2034-12-31"), @request("410", "2030-01-01", "2030-12-31"))
}

fn Tower.status(self, request: Str) -> Text { @get(request).text_at("status") }

fn Tower.clear_on(self, request: Str) -> Text { @get(request).text_at("report.clear_on") }

// The statuses of the options, in the order that they were recorded.
fn Tower.statuses(self) -> Text {
  var found = List<Text>(), from = ""
  loop {
    page = json.parse(@get("options?limit=200&from={from}").body)
    for item in page.at("items").items() { found.push(item.at("status").text()) }
    from = page.at("next").opt_text() else return found.join(" ")
  }
}

// Bolt has an older option on suite 400 for 2028, with no lease.
fn Tower.record_bolts_option(self) -> Text {
  year = dated(["400"], "2028-01-01", "2028-12-31")
  @office.add("options", expansion("Bolt", year, "2028-01-15", senior_grant))
}

fn Tower.remove(self, occupancy: Str, query: Str = "") -> Reply {
  @office.manager.delete("{@office.path}/occupancies/{occupancy}{query}")
}

// Moves the clock to that day, and gives the job time to notice. Ann's session may have ended.
fn Tower.go_to(edit self, text: Str) {
  then = date(text)
  move_clock(24h * time.days_between(@today, then))
  @today = then
  wait(5s)
  login = anonymous().post("/login", "name=ann&password=ann+password", :form)
  @office.manager = @office.manager.with_login(login)
}

fn refusal(reply: Reply) -> (Int, Text) { (reply.status(), reply.text_at("error")) }

test "an option shows its lease, or null" with scenarios {
  scenarios.run(main.main, () => {
    tower = Tower()
    recorded = tower.office.record(expansion_into("420").finish())
    expect recorded.json_at("lease") == "null" and not recorded.contains("response_days")
    listed = tower.get("options")
    expect listed.text_at("items.0.lease") == tower.lease
      and listed.json_at("items.3.lease") == "null"
  })
}

test "an option has to fit the lease that it names" with scenarios {
  scenarios.run(main.main, () => {
    tower = Tower()
    (elsewhere, late) = (Tower("bo").lease, "2038-01-02")
    past =
      tower.office.add("occupancies", tenancy("Acme", dated(["420"], "2020-01-01", "2026-12-31")))
    expect refusal(tower.record(term_3(), elsewhere)) == (400, "unknown_lease")
    expect refusal(tower.record(term_3("Bolt"), tower.lease)) == (409, "wrong_tenant")
    expect refusal(tower.record(term_3(), past)) == (409, "lease_ended")
    expect refusal(tower.record(term_3(first_day: late), tower.lease)) == (409, "gap")

    // With several faults, it's refused for the first.
    expect refusal(tower.record(expansion_into("999"), elsewhere)) == (400, "unknown_suite")
    expect refusal(tower.record(term_3("Bolt", late), past)) == (409, "wrong_tenant")
    expect tower.get("options").int_at("items.size") == 3
  })
}

test "a renewal's occupancy is part of its lease, and an expansion's isn't" with scenarios {
  scenarios.run(main.main, () => {
    tower = Tower()
    renewed = tower.office.use_option(tower.term_1, "exercise").text_at("id")
    recorded = tower.record(term_3(), renewed)
    expect recorded.status() == 201 and recorded.text_at("lease") == tower.lease
    refused = tower.remove(renewed)
    expect refusal(refused) == (409, "has_options")
    expect refused.json_at("options")
      == json.encode([tower.term_2, tower.expansion, recorded.text_at("id")])
    expect tower.office.use_option(tower.term_2, "waive").status() == 200
    expect tower.statuses() == "exercised waived live void"

    expanded = tower.office.use_option(tower.expansion, "exercise").text_at("id")
    expect tower.record(expansion_into("420"), expanded).text_at("lease") == expanded
  })
}

test "a later term can't be used before the one that it follows" with scenarios {
  scenarios.run(main.main, () => {
    tower = Tower()
    (a, _) = tower.request_a_and_b()
    accept = "{a}/offers/{tower.term_2}/accept"
    expect refusal(tower.office.use_option(tower.term_2, "exercise")) == (409, "needs_earlier_term")
    expect refusal(tower.post(accept)) == (409, "needs_earlier_term")
    expect tower.office.use_option(tower.term_1, "exercise").text_at("status") == "firm"
    expect tower.post(accept).text_at("status") == "lost"
    expect tower.statuses() == "exercised exercised live"
  })
}

test "cutting a lease short voids its options, but not by accident" with scenarios {
  scenarios.run(main.main, () => {
    tower = Tower()
    _ = tower.office.add("options", expansion_into("420"))
    (a, b) = tower.request_a_and_b()
    routes: List<Text> = ["occupancies", "options", a, b]
    before = routes.map(route => tower.get(route).body)
    (end, early) = ("occupancies/{tower.lease}/end", `{"last_day":"2027-05-31"}`)
    refusals = [
      tower.post(end, early),
      tower.post("{end}?void_options=false", early),
      tower.remove(tower.lease),
    ]

    for refused in refusals {
      expect refusal(refused) == (409, "has_options")
      expect refused.json_at("options")
        == json.encode([tower.term_1, tower.term_2, tower.expansion])
    }

    query = each("", "?void_options=true")
    expect tower.post("{end}{query}", `{"last_day":"2027-12-31"}`).status() == 200
    expect refusal(tower.post("{end}{query}", `{"last_day":"2022-12-31"}`)) == (409, "not_in_term")
    expect routes.map(route => tower.get(route).body) == before

    expect tower.post("{end}?void_options=true", early).status() == 200
    expect tower.statuses() == "void void void live"
    expect tower.status(a) == "firm" and tower.status(b) == "firm"
    expect tower.get("options").json_at("items.3.lease") == "null"
    expect tower.remove(tower.lease).status() == 204
  })
}

test "removing a lease's occupancy withdraws its pending notice" with scenarios {
  scenarios.run(main.main, () => {
    tower = Tower()
    _ = tower.record_bolts_option()
    notice = "reservations/{tower.office.use_option(tower.term_1, "exercise").text_at("id")}"
    expect tower.remove(tower.lease, "?void_options=true").status() == 204
    expect tower.status(notice) == "withdrawn" and tower.statuses() == "void void void live"
    expect tower.get(notice).text_at("closed_offers.0.outcome") == "withdrawn"
  })
}

test "losing one term voids those after it" with scenarios {
  scenarios.run(main.main, () => {
    tower = Tower()
    request = tower.request("400", "2028-02-01", "2035-01-31")
    pending = tower.get(request)
    expect pending.text_at("status") == "pending"
    expect pending.text_at("open_offer.option") == tower.term_1
    expect pending.int_at("report.obstacles.size") == 2
    for part in ["report", "report.obstacles.0", "report.obstacles.1"] {
      expect pending.text_at("{part}.clear_on") == "2027-07-01"
    }

    expect tower.post("{request}/offers/{tower.term_1}/decline").text_at("status") == "firm"
    expect tower.statuses() == "waived void live"
    for action in ["waive", "exercise"] {
      expect refusal(tower.office.use_option(tower.term_2, action)) == (409, "option_ended")
    }
  })
}

test "options become void at midnight, and requests move on without anyone calling" with scenarios {
  scenarios.run(main.main, () => {
    var tower = Tower()
    (a, b) = tower.request_a_and_b()
    expect tower.get(a).text_at("open_offer.deadline") == "2032-06-30"
    expect tower.get(b).text_at("open_offer.deadline") == "2029-06-30"
    expect tower.clear_on(a) == "2027-07-01" and tower.clear_on(b) == "2028-01-01"
    kill()
    start([])

    tower.go_to("2027-06-30")
    expect tower.statuses() == "live live live" and tower.status(a) == "pending"
    tower.go_to("2027-07-01")
    expect tower.statuses() == "expired void live" and tower.status(a) == "firm"
    expect tower.get(a).text_at("closed_offers.0.outcome") == "withdrawn"
    tower.go_to("2027-12-31")
    expect tower.status(b) == "pending"
    tower.go_to("2028-01-01")
    expect tower.statuses() == "expired void void" and tower.status(b) == "firm"

    // They stay void if the clock is set back, though term 1 is live again.
    tower.go_to("2027-06-30")
    expect tower.statuses() == "live void void"
  })
}

test "renewing keeps a lease's other options alive" with scenarios {
  scenarios.run(main.main, () => {
    var tower = Tower()
    (a, b) = tower.request_a_and_b()
    expect tower.office.use_option(tower.term_1, "exercise").text_at("status") == "firm"
    expect tower.clear_on(a) == "2032-07-01" and tower.clear_on(b) == "2029-07-01"
    tower.go_to("2028-01-01")
    expect tower.post("{a}/offers/{tower.term_2}/accept").text_at("status") == "lost"
    expect tower.statuses() == "exercised exercised live"
  })
}

test "a notice to renew keeps a lease's options alive while it's pending" with scenarios {
  scenarios.run(main.main, () => {
    var tower = Tower()
    _ = tower.record_bolts_option()
    notice = "reservations/{tower.office.use_option(tower.term_1, "exercise").text_at("id")}"
    expect tower.clear_on(notice) == "2028-01-16"
    (a, b) = tower.request_a_and_b()
    expect tower.clear_on(a) == "2032-07-01" and tower.clear_on(b) == "2029-07-01"
    tower.go_to("2028-01-05")
    expect tower.statuses() == "noticed live live live"
    expect tower.post("{notice}/withdraw").status() == 200
    expect tower.statuses() == "expired void void live"
    expect tower.status(a) == "firm" and tower.status(b) == "firm"
  })
}

test "an outage doesn't change whether an option expired or became void first" with scenarios {
  scenarios.run(main.main, () => {
    var tower = Tower()
    (a, b) = tower.request_a_and_b()
    for notice_until in ["2027-12-31", "2028-01-01"] {
      option = expansion("Acme", dated(["420"], "2030-01-01", "2030-12-31"), notice_until)
      expect tower.record(option, tower.lease).status() == 201
    }

    c = tower.request("420", "2030-01-01", "2030-12-31")
    tower.go_to("2030-06-01")  // The job sees none of the days between.
    expect tower.statuses() == "expired void void expired void"
    closed = [a, b, c].map(request => tower.get(request).text_at("closed_offers.0.outcome"))
    expect closed == ["withdrawn", "withdrawn", "lapsed"]
    expect [a, b, c].all(request => tower.status(request) == "firm")
  })
}

test "an option that expired while a notice kept its lease going stays expired" with scenarios {
  scenarios.run(main.main, () => {
    var tower = Tower()
    _ = tower.record_bolts_option()
    option = expansion("Acme", dated(["420"], "2030-01-01", "2030-12-31"), "2028-01-03")
    expect tower.record(option, tower.lease).status() == 201
    notice = "reservations/{tower.office.use_option(tower.term_1, "exercise").text_at("id")}"
    tower.go_to("2028-01-05")
    expect tower.post("{notice}/withdraw").status() == 200
    tower.go_to("2028-02-01")
    expect tower.statuses() == "expired void void expired expired"
  })
}

test "waiving the first of 1,999 terms voids the rest, and makes room" with scenarios {
  set_time_limit(5m)
  scenarios.run(main.main, () => {
    tower = Tower()
    week = Date { year: 2038, month: 1, day: 1 }.day_number()
    for n in 0..1_997 {
      (first, last) = (Date.from_day_number(week + 7 * n), Date.from_day_number(week + 7 * n + 6))
      expect tower.record(renewal("{first}", "{last}", "2032-06-30"), tower.lease).status() == 201
    }

    another = expansion_into("420").finish()
    expect refusal(tower.office.record(another)) == (409, "over_quota")
    inquiry = tower.get("availability?suite=400&first_day=2070-01-01&last_day=2070-12-31")
    expect inquiry.text_at("clear_on") == "2027-07-01"
    expect tower.office.use_option(tower.term_1, "waive").status() == 200
    expect tower.statuses() == "waived void live" + " void".repeat(1_997)
    expect tower.office.record(another).status() == 201
  })
}

test "an option that races its lease's removal is refused, or else stops the removal"
    with scenarios {
  set_time_limit(5m)
  scenarios.run(main.main, () => {
    tower = Tower()
    other =
      tower.office.add("occupancies", tenancy("Acme", dated(["420"], "2023-01-01", "2027-12-31")))
    _ = simulate(() => tasks.map_index(2, i => {
      if i == 0 { tower.record(expansion_into("420"), other) } else { tower.remove(other) }
    }))

    if tower.statuses() != "live live live" {
      expect tower.statuses() == "live live live live" and tower.get("occupancies").contains(other)
    }
  })
}

fn Tower.extend(self, occupancy: Str, last_day: Str) -> Reply {
  @post("occupancies/{occupancy}/extend", until(last_day).finish())
}

fn Tower.record_expansion(self) -> Reply {
  term = dated(["410"], "2030-01-01", "2034-12-31")
  @record(expansion("Acme", term, "2029-06-30"), @lease)
}

test "an extension moves just the last day, outlasts a crash, and takes the added days"
    with scenarios {
  scenarios.run(main.main, () => {
    tower = Tower.without_options()
    before = tower.get("occupancies").json_at("items.0")
    extended = tower.extend(tower.lease, "2028-03-31")
    expect extended.status() == 200 and extended.body == before.replace("2027-12-31", "2028-03-31")
    kill()
    start([])
    expect tower.get("occupancies").json_at("items") == "[{extended.body}]"

    inquiry = tower.get("availability?suite=400&first_day=2028-01-01&last_day=2028-12-31")
    expect inquiry.json_at("suites.0.promisable")
      == `[{"first_day":"2028-04-01","last_day":"2028-12-31"}]`
    year = tenancy("Newco", dated(["400"], "2028-01-01", "2028-12-31")).finish()
    expect refusal(tower.post("reservations", year)) == (409, "occupied")
  })
}

test "an extended lease keeps its options until the new date" with scenarios {
  scenarios.run(main.main, () => {
    var tower = Tower.without_options()
    expect tower.record_expansion().status() == 201
    request = tower.request("410", "2030-01-01", "2030-12-31")
    expect tower.clear_on(request) == "2028-01-01"
    expect tower.extend(tower.lease, "2028-03-31").status() == 200
    expect tower.clear_on(request) == "2028-04-01"
    expect tower.get(request).text_at("open_offer.deadline") == "2029-06-30"
    tower.go_to("2028-03-31")
    expect tower.statuses() == "live" and tower.status(request) == "pending"
    tower.go_to("2028-04-01")
    expect tower.statuses() == "void" and tower.status(request) == "firm"
  })
}

test "a firm reservation follows its occupancy when that's extended" with scenarios {
  scenarios.run(main.main, () => {
    tower = Tower.without_options()
    request = tower.request("410", "2028-01-01", "2028-12-31")
    id = tower.get(request).text_at("id")
    expect tower.status(request) == "firm"
    expect tower.extend(id, "2029-06-30").status() == 200
    expect tower.status(request) == "firm"
    expect tower.get(request).text_at("last_day") == "2029-06-30"

    ended = tower.post("occupancies/{id}/end", until("2028-06-30").finish())
    expect ended.text_at("last_day") == "2028-06-30"
    expect tower.get(request).text_at("last_day") == "2028-06-30"
  })
}

test "a lease that has run out can be extended, but its void options stay so" with scenarios {
  scenarios.run(main.main, () => {
    var tower = Tower.without_options()
    expect tower.record_expansion().status() == 201
    tower.go_to("2028-01-10")
    expect tower.statuses() == "void"
    expect refusal(tower.record_expansion()) == (409, "lease_ended")
    expect tower.extend(tower.lease, "2028-03-31").status() == 200
    expect tower.statuses() == "void"
    expect tower.record_expansion().status() == 201 and tower.statuses() == "void live"
  })
}

test "an extension needs a manager, one of their occupancies and a day that's no earlier"
    with scenarios {
  scenarios.run(main.main, () => {
    tower = Tower.without_options()
    before = tower.get("occupancies").body
    expect tower.extend(tower.lease, "2027-12-31").status() == 200
    expect refusal(tower.extend(tower.lease, "2027-12-30")) == (409, "not_later")
    expect tower.extend(tower.lease, "2028-02-30").status() == 400
    (route, later) = ("occupancies/{tower.lease}", until("2028-03-31").finish())
    by_agent = tower.office.agent.post("{tower.office.path}/{route}/extend", later)
    expect refusal(by_agent) == (403, "managers_only")
    expect tower.extend(Tower.without_options("bo").lease, "2028-03-31").status() == 404
    expect refusal(tower.post("{route}/end", later)) == (409, "not_in_term")
    expect tower.get("occupancies").body == before
  })
}

test "an extension that can't be made says why, and changes nothing" with scenarios {
  scenarios.run(main.main, () => {
    tower = Tower()
    (a, b) = tower.request_a_and_b()
    firm = tower.request("410", "2029-01-01", "2029-12-31")
    newco = tower.get(firm).text_at("id")
    bolt =
      tower.office.add("occupancies", tenancy("Bolt", dated(["410"], "2028-01-01", "2028-12-31")))
    routes: List<Text> = ["occupancies", "options", "offers", a, b, firm]
    before = routes.map(route => tower.get(route).body)
    expect refusal(tower.extend(bolt, "2029-01-01")) == (409, "occupied")
    expect refusal(tower.extend(tower.lease, "2032-12-31")) == (409, "has_renewal")
    expect refusal(tower.extend(newco, "2030-01-01")) == (409, "option_in_way")
    expect routes.map(route => tower.get(route).body) == before
  })
}

test "an occupancy can be extended to the calendar's last day" with scenarios {
  scenarios.run(main.main, () => {
    tower = Tower.without_options()
    expect tower.record_expansion().status() == 201
    request = tower.request("410", "2030-01-01", "2030-12-31")
    for _ in 0..2 {
      expect tower.extend(tower.lease, "9999-12-31").status() == 200
    }

    expect tower.clear_on(request) == "2029-07-01"
  })
}

test "of an extension and a request that race for the same days, at most one gets them"
    with scenarios {
  set_time_limit(5m)
  scenarios.run(main.main, () => {
    tower = Tower.without_options()
    year = tenancy("Newco", dated(["400"], "2028-01-01", "2028-12-31")).finish()
    replies = simulate(() => tasks.map_index(2, i => {
      if i == 0 {
        tower.extend(tower.lease, "2028-03-31")
      } else {
        tower.post("reservations", year)
      }
    }))

    saved = tower.get("occupancies")
    is_extended = saved.text_at("items.0.last_day") == "2028-03-31"
    is_reserved = saved.contains("Newco")
    expect not (is_extended and is_reserved)
    if replies[0].end is :status(200) { expect is_extended }
    if replies[1].end is :status(201) { expect is_reserved }
  })
}

const keep = "?keep_options=true"

fn Tower.end(self, occupancy: Str, last_day: Str, query: Str = "") -> Reply {
  @post("occupancies/{occupancy}/end{query}", until(last_day).finish())
}

// Records Acme's renewal of suite 400 from the start of 2028, and returns its id.
fn Tower.record_renewal(self, last_day: Str = "2032-12-31") -> Text {
  @record(renewal("2028-01-01", last_day, "2027-06-30"), @lease).text_at("id")
}

// Returns the route of the notice.
fn Tower.exercise(self, option: Str) -> Text {
  "reservations/{@office.use_option(option, "exercise").text_at("id")}"
}

test "an extension moves the renewal that comes next, and a request still waits for it"
    with scenarios {
  scenarios.run(main.main, () => {
    var tower = Tower.without_options()
    first = tower.record_renewal()
    second = renewal("2033-01-01", "2037-12-31", "2032-06-30")
    expect tower.record(second, tower.lease).status() == 201
    newco = tower.request("400", "2028-07-01", "2030-12-31")
    before = tower.get("options").body
    expect tower.extend(tower.lease, "2028-03-31").status() == 200
    kill()
    start([])
    expect tower.statuses() == "live live"
    expect tower.get("options").body == before.replace("2028-01-01", "2028-04-01")
    expect tower.status(newco) == "pending"
    expect tower.get(newco).text_at("open_offer.deadline") == "2027-06-30"

    notice = tower.exercise(first)
    expect tower.status(notice) == "firm" and tower.get(notice).text_at("first_day") == "2028-04-01"
    expect tower.status(newco) == "lost"

    tower.go_to("2029-01-01")
    expect tower.remove(tower.lease, keep).status() == 204
    expect tower.statuses() == "exercised live"
  })
}

test "an extension has to leave the renewal some days" with scenarios {
  scenarios.run(main.main, () => {
    tower = Tower.without_options()
    option = tower.record_renewal()
    newco = tower.request("400", "2028-01-01", "2030-12-31")
    routes: List<Text> = ["occupancies", "options", newco]
    before = routes.map(route => tower.get(route).body)
    refused = tower.extend(tower.lease, each("2032-12-31", "9999-12-31"))
    expect refusal(refused) == (409, "has_renewal") and not refused.contains("waive")
    expect routes.map(route => tower.get(route).body) == before

    expect tower.extend(tower.lease, "2028-03-31").status() == 200
    expect tower.status(newco) == "pending" and tower.get(newco).json_at("open_offer") == "null"
    shortened = tower.end(tower.lease, "2028-01-31", keep)
    expect refusal(shortened) == (409, "has_options")
    expect shortened.json_at("options") == json.encode([option])
    expect tower.status(tower.exercise(option)) == "firm"
  })
}

test "a pending notice moves with its renewal, even after the last day for notice" with scenarios {
  scenarios.run(main.main, () => {
    var tower = Tower.without_options()
    term = dated(["400"], "2030-01-01", "2030-12-31")
    _ = tower.office.add("options", expansion("Cord", term, "2027-09-30", senior_grant))
    notice = tower.exercise(tower.record_renewal())
    offer = tower.get(notice).json_at("open_offer")
    tower.go_to("2027-07-15")
    expect tower.extend(tower.lease, "2028-03-31").status() == 200
    expect tower.statuses() == "live noticed" and tower.status(notice) == "pending"
    expect tower.get("options").text_at("items.1.first_day") == "2028-04-01"
    expect tower.get(notice).text_at("first_day") == "2028-04-01"
    expect tower.get(notice).json_at("open_offer") == offer and offer.contains("2027-03-01")
    tower.go_to("2027-10-01")
    expect tower.status(notice) == "firm"
  })
}

// Records a first offer that has 10 days to answer, and returns its id.
fn Tower.record_first_offer(self, tenant: Str, suite: Str, on: Str = "2022-10-01") -> Text {
  @office.add("options", first_offer(tenant, suite, on))
}

fn Tower.extend_declined(self, occupancy: Str, last_day: Str, declined: [Text]) -> Reply {
  body = until(last_day).put("declined", declined).finish()
  @post("occupancies/{occupancy}/extend", body)
}

// The ids of the options that an extension was refused for.
fn in_way(reply: Reply) -> List<Text> {
  expect refusal(reply) == (409, "option_in_way")
  json.decode<List<Text>>(reply.json_at("options"))
}

test "an extension doesn't take the days of another tenant's notice" with scenarios {
  scenarios.run(main.main, () => {
    var tower = Tower.without_options()
    cord = tower.record_first_offer("Cord", "400", senior_grant)
    term = dated(["400"], "2028-01-01", "2032-12-31")
    bolt = tower.office.add("options", expansion("Bolt", term, "2027-03-01"))
    notice = tower.exercise(bolt)
    tower.go_to("2027-03-02")
    expect in_way(tower.extend(tower.lease, "2028-01-01")) == [cord, bolt]
    expect in_way(tower.extend_declined(tower.lease, "2028-01-01", [cord, bolt])) == [bolt]
    tower.go_to("2027-03-12")
    expect tower.status(notice) == "firm"
  })
}

test "an extension doesn't take the days of a renewal that has no lease" with scenarios {
  scenarios.run(main.main, () => {
    tower = Tower.without_options()
    option = tower.office.add("options", renewal("2028-01-01", "2032-12-31", "2027-06-30"))
    expect in_way(tower.extend(tower.lease, "2028-03-31")) == [option]
  })
}

test "extending an accepted first offer doesn't take the days of a senior option" with scenarios {
  scenarios.run(main.main, () => {
    tower = Tower.without_options()
    term = dated(["410"], "2029-01-01", "2033-12-31")
    cord = tower.office.add("options", expansion("Cord", term, "2028-06-30", senior_grant))
    bolt = tower.record_first_offer("Bolt", "410")
    request = tower.request("410", "2028-01-01", "2028-12-31")
    expect tower.post("{request}/offers/{bolt}/accept").status() == 200
    taken = tower.get("occupancies").text_at("items.1.id")
    expect in_way(tower.extend(taken, "2032-12-31")) == [cord, bolt]
    expect in_way(tower.extend_declined(taken, "2032-12-31", [bolt])) == [cord]
    expect tower.status(tower.exercise(cord)) == "firm"
  })
}

test "a first offer that's declined lets one extension by, and the lease keeps its options"
    with scenarios {
  scenarios.run(main.main, () => {
    var tower = Tower.without_options()
    option = tower.record_renewal(last_day: "2028-12-31")
    expect tower.record_expansion().status() == 201
    bolt = tower.record_first_offer("Bolt", "400", on: "2024-01-01")
    notice = tower.exercise(option)
    term = tower.get(notice).text_at("id")
    refused = tower.extend(term, "2029-12-31")
    expect in_way(refused) == [bolt] and refused.text_at("message").contains("declined")
    expect tower.extend_declined(term, "2029-12-31", [bolt, "no such id", bolt]).status() == 200
    expect tower.get(notice).text_at("last_day") == "2029-12-31"

    tower.go_to("2029-01-01")
    expect tower.statuses() == "exercised live live"
    expect in_way(tower.extend(term, "2030-12-31")) == [bolt]
    request = tower.post(
      "reservations",
      tenancy("Newco", dated(["400"], "2030-01-01", "2030-12-31")).finish(),
    )
    expect request.text_at("open_offer.option") == bolt
  })
}

test "a mistyped last day can be put right without giving up the lease's options" with scenarios {
  scenarios.run(main.main, () => {
    tower = Tower.without_options()
    term = dated(["410"], "2028-01-01", "2032-12-31")
    expect tower.record(expansion("Acme", term, "2027-09-30"), tower.lease).status() == 201
    newco = tower.request("410", "2028-01-01", "2030-12-31")
    expect tower.extend(tower.lease, "2082-03-31").status() == 200
    expect refusal(tower.end(tower.lease, "2028-03-31")) == (409, "has_options")
    both = "{keep}&void_options=true"
    expect tower.end(tower.lease, "2028-03-31", both).status() == 400
    expect tower.remove(tower.lease, both).status() == 400
    expect tower.end(tower.lease, "2028-03-31", keep).status() == 200

    // The lease would have run out.
    expect refusal(tower.end(tower.lease, "2027-02-28", keep)) == (409, "has_options")
    expect refusal(tower.remove(tower.lease, keep)) == (409, "has_options")
    expect tower.get("occupancies").text_at("items.0.last_day") == "2028-03-31"
    expect tower.statuses() == "live" and tower.status(newco) == "pending"

    // It now runs out by the new date.
    expect tower.end(tower.lease, "2027-03-01", keep).status() == 200
    expect tower.statuses() == "live" and tower.clear_on(newco) == "2027-03-02"
    wait(24h)
    expect tower.statuses() == "void" and tower.status(newco) == "firm"
  })
}

fn Tower.record_renewal_granted(self, on: Str) -> Reply { @record(renewal(granted_on: on), @lease) }

test "an option can't have been granted after today at the property" with scenarios {
  scenarios.run(main.main, () => {
    tower = Tower.without_options()
    for future in ["2201-01-01", "2027-03-02"] {
      expect tower.record_renewal_granted(future).status() == 400
    }

    expect tower.statuses() == ""
    expect tower.record_renewal_granted("2027-03-01").status() == 201

    chicago = Tower.without_options("bo", "America/Chicago")
    tokyo = Tower.without_options("cy", "Asia/Tokyo")
    wait(7h)  // It's 16:00 on 2027-03-01 in UTC.
    expect tokyo.record_renewal_granted("2027-03-02").status() == 201
    wait(11h)  // It's 03:00 on 2027-03-02.
    expect chicago.record_renewal_granted("2027-03-02").status() == 400
  })
}
