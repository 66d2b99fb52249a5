// The proofs are about a Book, and the server loads one and saves it again for each change. This
// plays random histories on both the server and a Book that stays in memory, and compares them.
import json
import random { Rng }
import time
import server/scenarios { Reply, kill, start, wait }
import ./bodies { option, tenancy, until }
import ./clients { Office, open_office }
import ./leasing/book { Book, Consent, Occupancy }
import ./leasing/refusal { Refusal }
import ./leasing/report
import ./leasing/right as rights { Kind, Right }
import ./leasing/samples { day, right, space }
import ./main
import ./reservations

type Twins { office: Office, book: Book, rng: Rng, today: Int = 1 }

fn Twins.pick(edit self, ids: [Text]) -> Text { copy (@rng.choice(ids) else "none") }

// Makes the change that the server was just asked for, and expects the same outcome. `change` is
// given the server's latest id, since a reply doesn't always have the one that it made.
fn Twins.mirror(edit self, reply: Reply, change: fn(edit Book, Str) fails Refusal) {
  rows = @office.list("occupancies") + @office.list("options") + @office.list("reservations")
  latest = rows.map(row => copy row.at("id").text()).max() else ""
  change(edit @book, if reply.status() < 300 { latest } else { "unused" }) catch refusal {
    expect reply.text_at("error") == refusal.name
    return
  }

  expect reply.status() < 300
}

fn Twins.move_in(edit self, suites: Str, last: Int) {
  home = space(suites, 1, last)
  @mirror(@office.post("occupancies", tenancy("holder", home).finish()), (book, new_id) => {
    book.record_occupancy(new_id, Occupancy { tenant: "holder", space: home })
  })
}

// Records an option on a lease, for the days after that occupancy or one of its options.
fn Twins.grant(edit self, occupancy: Str, suites: Str) {
  home = @book.occupancies.get(occupancy) else return
  options = @book.rights.values().filter(it => it.lease == occupancy)
  earlier = @rng.choice(options.map(it => it.space) + [home.space]) else panic("it has the home")
  first = time.days_between(day(0), earlier.last_day) + 1
  (last, granted) = (first + @rng.below(6), -@rng.below(3))
  notice_until = 1 + @rng.below(last)
  (kind, name): (Kind, Str) = if @rng.below(3) == 0 {
    (:expansion, "expansion")
  } else {
    (:renewal, "renewal")
  }

  area = space(suites, first, last)
  body = option("holder", name, area, day(notice_until), day(granted)).put("lease", occupancy)
  leased = Right { ..right(kind, area, (1, notice_until), granted), lease: occupancy }
  @mirror(
    @office.post("options", body.finish()),
    (book, new_id) => book.record_right(new_id, leased),
  )
}

fn Twins.step(edit self, choice: Int) {
  (suites, first) = (@pick(["A", "B", "C", "AB", "BC"]), 8 + @rng.below(8))
  last = first + @rng.below(8)
  area = space(suites, first, last)
  terms = tenancy("holder", area)
  some_right = @pick(@book.rights.keys())
  occupancy = @pick(@book.occupancies.keys())
  id = @pick(@book.reservations.filter_map((key, it) => if it.status is :pending {
    key
  } else {
    none
  }))

  offered = copy (@book.reservations.get(id)?.offer?.right else "none")
  author = copy @office.manager_id
  consent = Consent.all[@rng.below(3)]
  query = "?void_options={consent is :void_options}&keep_options={consent is :keep_options}"
  if 9 <= choice <= 12 and id == "none" { return }
  match choice {
    0 => {
      (granted, notice_until) = (-@rng.below(3), 1 + @rng.below(last))
      kind: Kind = if @rng.below(2) == 0 { :expansion } else { :first_offer(2) }
      name = if kind is :expansion { "expansion" } else { "first_offer" }
      var body = option("holder", name, area, day(notice_until), day(granted))
      if kind is :first_offer(days) { body = body.put("response_days", days) }
      @mirror(@office.post("options", body.finish()), (book, new_id) => {
        book.record_right(new_id, right(kind, area, (1, notice_until), granted))
      })
    }
    1 => @mirror(@office.post("occupancies", terms.finish()), (book, new_id) => {
      book.record_occupancy(new_id, Occupancy { tenant: "holder", space: area })
    })
    2 => {
      reply = @office.end(occupancy, "{area.first_day}", query)
      @mirror(reply, (book, _) => book.cut_occupancy(occupancy, :end_on(area.first_day), consent))
    }
    3 => {
      reply = @office.remove(occupancy, query)
      @mirror(reply, (book, _) => book.cut_occupancy(occupancy, :remove, consent))
    }
    4 => @mirror(@office.post("options/{some_right}/waive"), (book, _) => book.waive(some_right))
    5 => @mirror(@office.post("options/{some_right}/exercise"), (book, new_id) => {
      book.exercise(new_id, some_right, author)
    })
    6..=8 => @mirror(@office.post("reservations", terms.finish()), (book, new_id) => {
      book.request(new_id, "holder", area, author)
    })
    9 => @mirror(@office.post("reservations/{id}/withdraw"), (book, _) => book.withdraw(id))
    10 => {
      smaller = @book.reservations[id].space.shared_with(area) else area
      reply = @office.post("reservations/{id}/narrow", json.encode(smaller))
      @mirror(reply, (book, _) => book.narrow(id, smaller))
    }
    11 => @mirror(@office.post("reservations/{id}/offers/{offered}/accept"), (book, new_id) => {
      book.accept(new_id, id, offered, author)
    })
    12 => @mirror(@office.post("reservations/{id}/offers/{offered}/decline"), (book, _) => {
      book.decline(id, offered)
    })
    13 => {
      kill()
      start([])
    }
    19 | 20 => {
      home = @book.occupancies.get(occupancy)?.space else area
      last_day = home.last_day.plus_days(@rng.below(8) - 1) else panic("it's 2027")
      declined = @book.rights.keys().filter(_ => @rng.below(3) > 0)
      body = until("{last_day}").put("declined", declined).finish()
      @mirror(@office.post("occupancies/{occupancy}/extend", body), (book, _) => {
        book.extend_occupancy(occupancy, last_day, Set.of(declined))
      })
    }
    21 => @move_in(suites, 2 + @rng.below(4))
    22..=24 => @grant(occupancy, suites)
    else => {
      wait(24h)
      @today += 1
    }
  }

  // A firm reservation follows its occupancy, and is withdrawn if that's removed.
  var kept = copy @book.reservations
  for key, edit it in kept {
    if it.status is not :firm { continue }
    if @book.occupancies.get(key) is some(home) {
      it.space = home.space
    } else {
      it.status = :withdrawn
    }
  }

  @book = Book(day(@today), @book.occupancies, @book.rights, kept)
  @book.settle()

  // The server lists occupancies in the order of their ids.
  in_order = Map.of(@book.occupancies.keys().sorted(), key => (key, @book.occupancies[key]))
  @book = Book(@book.today, in_order, @book.rights, @book.reservations)
}

fn Twins.compare(self) {
  Office { path, manager, agent, .. } = @office
  for id, reservation in @book.reservations {
    expect manager.get("{path}/reservations/{id}").body
      == json.encode(reservations.view(id, reservation, @book))
  }

  expect @office.list("reservations").size == @book.reservations.size
  expect @office.list("occupancies")
      .map(row => (copy row.at("id").text(), copy row.at("tenant").text()))
    == @book.occupancies.map((id, it) => (id, it.tenant))

  for row in @office.list("options") {
    (status, expected) = (row.at("status").text(), @book.rights[row.at("id").text()])
    expect expected.standing.name == if status is "live" | "expired" { "held" } else { status }
    expect row.at("first_day").text() == "{expected.space.first_day}"
  }

  query = "suite=A&suite=B&suite=C&first_day={day(@today)}&last_day={day(99)}"
  expect agent.get("{path}/availability?{query}").body
    == json.encode(report.on_inquiry(@book, space("ABC", @today, 99)))
}

test "the server agrees with a Book that's never saved" (seed: u64) with scenarios {
  set_time_limit(5m)
  scenarios.run(main.main, () => {
    office = open_office(time_zone: "Asia/Tokyo")
    var twins = Twins { office, book: Book(day(1)), rng: random.new(seed) }
    for step in 0..40 {
      choice = if step < 5 { 0 } else { twins.rng.below(21) }
      twins.step(choice)
      twins.compare()
    }
  })
}

test "so it does when options belong to leases" (seed: u64) with scenarios {
  set_time_limit(5m)
  scenarios.run(main.main, () => {
    office = open_office(time_zone: "Asia/Tokyo")
    var twins = Twins { office, book: Book(day(1)), rng: random.new(seed) }
    for step in 0..40 {
      choice = if step < 2 { 21 } else if step < 8 { 22 } else { twins.rng.below(30) }
      twins.step(choice)
      twins.compare()
    }
  })
}
