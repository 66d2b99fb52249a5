// The proofs are about a Book, and the server loads one and saves it again for each change. This
// plays random histories on both the server and a Book that stays in memory, and compares them.
import json
import random { Rng }
import time
import server/scenarios { Reply, kill, start, wait }
import ./bodies { option, tenancy, until }
import ./clients { Office, open_office }
import ./leasing/book { Book, Consent, Occupancy }
import ./leasing/refusal { Refusal }
import ./leasing/report
import ./leasing/right as rights { Kind, Right }
import ./leasing/samples { day, draw, right, space }
import ./leasing/space as spaces { Space }
import ./main
import ./reservations

// What a step does. `odds` says how often in 21 steps, and `lease_odds` how often in 30 when
// options belong to leases.
table Action       | odds: Int | lease_odds: Int {
  begin_lease      | 0         | 1
  grant_on_lease   | 0         | 3
  record_right     | 1         | 1
  record_occupancy | 1         | 1
  extend           | 2         | 2
  end              | 1         | 1
  remove           | 1         | 1
  waive            | 1         | 1
  exercise         | 1         | 1
  request          | 3         | 3
  withdraw         | 1         | 1
  narrow           | 1         | 1
  accept           | 1         | 1
  decline          | 1         | 1
  restart          | 1         | 1
  pass_day         | 5         | 10
}

type Twins { office: Office, book: Book, rng: Rng, today: Int = 1 }

fn Twins.pick(edit self, ids: [Text]) -> Text { copy (@rng.choice(ids) else "none") }

// Makes the change that the server was just asked for, and expects the same outcome. `change` is
// given the server's latest id, since a reply doesn't always have the one that it made.
fn Twins.mirror(edit self, reply: Reply, change: fn(edit Book, Str) fails Refusal) {
  rows = @office.list("occupancies") + @office.list("options") + @office.list("reservations")
  latest = rows.map(row => copy row.at("id").text()).max() else ""
  change(edit @book, if reply.status() < 300 { latest } else { "unused" }) catch refusal {
    expect reply.text_at("error") == refusal.name
    return
  }

  expect reply.status() < 300
}

fn Twins.move_in(edit self, home: Space) {
  @mirror(@office.post("occupancies", tenancy("holder", home).finish()), (book, new_id) => {
    book.record_occupancy(new_id, Occupancy { tenant: "holder", space: home })
  })
}

// Records an option whose dates for notice end on any day up to its last.
fn Twins.record(edit self, kind: Kind, area: Space, lease: Str? = none) {
  notice_until = 1 + @rng.below(time.days_between(day(0), area.last_day))
  terms = Right { ..right(kind, area, (1, notice_until), granted: -@rng.below(3)), lease }
  name = match kind {
    :renewal => "renewal"
    :expansion => "expansion"
    :first_offer(_) => "first_offer"
  }

  var body = option("holder", name, area, terms.notice_until, terms.granted_on)
  if kind is :first_offer(days) { body = body.put("response_days", days) }
  @mirror(@office.record(body, lease), (book, new_id) => book.record_right(new_id, terms))
}

// Records an option on a lease, for the days after that occupancy or one of its options.
fn Twins.grant(edit self, occupancy: Str, suites: Str) {
  home = @book.occupancies.get(occupancy) else return
  options = @book.rights.values().filter(it => it.lease == occupancy)
  earlier = @rng.choice(options.map(it => it.space) + [home.space]) else panic("it has the home")
  first = time.days_between(day(0), earlier.last_day) + 1
  kind: Kind = if @rng.below(3) == 0 { :expansion } else { :renewal }
  @record(kind, space(suites, first, first + @rng.below(6)), occupancy)
}

// Asks for a last day that's near the end of `term`, and may be earlier.
fn Twins.extend(edit self, occupancy: Str, term: Space) {
  last_day = term.last_day.plus_days(@rng.below(8) - 1) else panic("it's 2027")
  declined = @book.rights.keys().filter(_ => @rng.below(3) > 0)
  body = until("{last_day}").put("declined", declined).finish()
  @mirror(@office.post("occupancies/{occupancy}/extend", body), (book, _) => {
    book.extend_occupancy(occupancy, last_day, Set.of(declined))
  })
}

fn Twins.step(edit self, action: Action) {
  (suites, first) = (@pick(["A", "B", "C", "AB", "BC"]), 8 + @rng.below(8))
  area = space(suites, first, first + @rng.below(8))
  some_right = @pick(@book.rights.keys())
  occupancy = @pick(@book.occupancies.keys())
  id = @pick(@book.reservations.filter((_, it) => it.status is :pending).keys())
  offered = copy (@book.reservations.get(id)?.offer?.right else "none")
  author = copy @office.manager_id
  consent = Consent.all[@rng.below(3)]
  query = "?void_options={consent is :void_options}&keep_options={consent is :keep_options}"
  if action is :withdraw | :narrow | :accept | :decline and id == "none" { return }
  match action {
    :begin_lease => @move_in(space(suites, 1, 2 + @rng.below(4)))
    :grant_on_lease => @grant(occupancy, suites)
    :record_right => @record(if @rng.below(2) == 0 { :expansion } else { :first_offer(2) }, area)
    :record_occupancy => @move_in(area)
    :extend => @extend(occupancy, @book.occupancies.get(occupancy)?.space else area)
    :end => @mirror(@office.end(occupancy, "{area.first_day}", query), (book, _) => {
      book.cut_occupancy(occupancy, :end_on(area.first_day), consent)
    })
    :remove => @mirror(@office.remove(occupancy, query), (book, _) => {
      book.cut_occupancy(occupancy, :remove, consent)
    })
    :waive => @mirror(@office.use_option(some_right, "waive"), (book, _) => book.waive(some_right))
    :exercise => @mirror(@office.use_option(some_right, "exercise"), (book, new_id) => {
      book.exercise(new_id, some_right, author)
    })
    :request => {
      reply = @office.post("reservations", tenancy("holder", area).finish())
      @mirror(reply, (book, new_id) => book.request(new_id, "holder", area, author))
    }
    :withdraw => @mirror(@office.post("reservations/{id}/withdraw"), (book, _) => book.withdraw(id))
    :narrow => {
      smaller = @book.reservations[id].space.shared_with(area) else area
      reply = @office.post("reservations/{id}/narrow", json.encode(smaller))
      @mirror(reply, (book, _) => book.narrow(id, smaller))
    }
    :accept => {
      reply = @office.post("reservations/{id}/offers/{offered}/accept")
      @mirror(reply, (book, new_id) => book.accept(new_id, id, offered, author))
    }
    :decline => {
      reply = @office.post("reservations/{id}/offers/{offered}/decline")
      @mirror(reply, (book, _) => book.decline(id, offered))
    }
    :restart => {
      kill()
      start([])
    }
    :pass_day => {
      wait(24h)
      @today += 1
    }
  }

  @catch_up()
}

// Does for the Book what the server does outside of one.
fn Twins.catch_up(edit self) {
  // A firm reservation follows its occupancy, and is withdrawn if that's removed.
  var kept = copy @book.reservations
  for key, edit it in kept {
    if it.status is not :firm { continue }
    if @book.occupancies.get(key) is some(home) {
      it.space = home.space
    } else {
      it.status = :withdrawn
    }
  }

  @book = Book(day(@today), @book.occupancies, @book.rights, kept)
  @book.settle()

  // The server lists occupancies in the order of their ids.
  in_order = Map.of(@book.occupancies.keys().sorted(), key => (key, @book.occupancies[key]))
  @book = Book(@book.today, in_order, @book.rights, @book.reservations)
}

fn Twins.compare(self) {
  Office { path, manager, agent, .. } = @office
  for id, reservation in @book.reservations {
    expect manager.get("{path}/reservations/{id}").body
      == json.encode(reservations.view(id, reservation, @book))
  }

  expect @office.list("reservations").size == @book.reservations.size
  expect @office.list("occupancies")
      .map(row => (copy row.at("id").text(), copy row.at("tenant").text()))
    == @book.occupancies.map((id, it) => (id, it.tenant))

  for row in @office.list("options") {
    (status, expected) = (row.at("status").text(), @book.rights[row.at("id").text()])
    expect expected.standing.name == if status is "live" | "expired" { "held" } else { status }
    expect row.at("first_day").text() == "{expected.space.first_day}"
  }

  query = "suite=A&suite=B&suite=C&first_day={day(@today)}&last_day={day(99)}"
  expect agent.get("{path}/availability?{query}").body
    == json.encode(report.on_inquiry(@book, space("ABC", @today, 99)))
}

// Plays 40 steps, which begin with the `opening` ones, and compares the two after each.
fn play(seed: u64, opening: [Action], odds: fn(Action) -> Int) {
  scenarios.run(main.main, () => {
    office = open_office(time_zone: "Asia/Tokyo")
    var twins = Twins { office, book: Book(day(1)), rng: random.new(seed) }
    for step in 0..40 {
      action = opening.get(step) else draw(edit twins.rng, Action.all, odds)
      twins.step(action)
      twins.compare()
    }
  })
}

test "the server agrees with a Book that's never saved" (seed: u64) with scenarios {
  set_time_limit(5m)
  play(seed, opening: List.filled(5, Action.record_right), odds: it => it.odds)
}

test "so it does when options belong to leases" (seed: u64) with scenarios {
  set_time_limit(5m)
  opening = List.filled(2, Action.begin_lease) + List.filled(6, Action.grant_on_lease)
  play(seed, opening, odds: it => it.lease_odds)
}
