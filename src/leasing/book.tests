import ./samples { day, right, space }

fn Book.move_in(edit self, tenant: Str, take wanted: Space) {
  @record_occupancy(tenant, Occupancy { tenant, space: wanted })
}

test "a suite's next occupant can start the day after the last one leaves" {
  var book = Book(day(1))
  book.move_in("acme", space("AB", 1, 10))
  expect book.move_in("bolt", space("BC", 10, 20)) fails :occupied
  book.move_in("bolt", space("BC", 11, 20))
}

test "ending or removing an occupancy frees its space" {
  var book = Book(day(1))
  book.move_in("acme", space("A", 2, 10))
  expect book.cut_occupancy("acme", :end_on(day(each(1, 11)))) fails :not_in_term
  book.cut_occupancy("acme", :end_on(day(5)))
  expect book.is_occupied(space("A", 5, 5)) and not book.is_occupied(space("A", 6, 10))
  book.cut_occupancy("acme", :remove)
  expect not book.is_occupied(space("A", 2, 10))
  expect book.cut_occupancy("acme", :remove) fails :not_found
}

// Requests are served in the order of their ids.
fn Book.ask(edit self, id: Str, take wanted: Space) { @request(id, "newco", wanted, "agent") }

fn Book.go_to(edit self, number: Int) {
  @today = day(number)
  @settle()
}

fn Book.status(self, id: Str) -> Str { @reservations[id].status.name }

// The right that has the reservation's open offer, and its deadline.
fn Book.offered(self, id: Str) -> (Text, Date)? {
  offer = try @reservations[id].offer
  (offer.right, offer.deadline)
}

test "a request that conflicts with nothing is firm at once" {
  var book = Book(day(1))
  book.record_right("other suite", right(:expansion, space("B", 100, 200)))
  book.record_right("other days", right(:expansion, space("A", 201, 300)))
  book.record_right("expired", right(:expansion, space("A", 100, 200), notice: (-9, 0)))
  book.ask("1", space("A", 100, 200))
  expect book.status("1") == "firm" and book.is_occupied(space("A", 200, 200))
  expect book.ask("2", space("AC", 200, 210)) fails :occupied
  expect book.ask("2", space("C", 0, 10)) fails :in_the_past
}

test "offers open one at a time by seniority, and the last to end makes it firm" {
  var book = Book(day(1))
  book.record_right("junior", right(:first_offer(5), space("A", 100, 200), granted: -1))
  book.record_right("tie 1", right(:renewal, space("B", 100, 200), granted: -2))
  book.record_right("tie 2", right(:first_offer(3), space("A", 100, 200), granted: -2))
  book.ask("1", space("AB", 100, 200))
  expect book.offered("1") == ("tie 1", day(90))
  expect book.decline("1", "junior") fails :no_offer
  book.decline("1", "tie 1")
  book.go_to(4)
  expect book.offered("1") == ("tie 2", day(4)) and book.next_deadline() == day(4)
  book.go_to(7)  // The next tenant's days count from when their offer really opens.
  expect book.offered("1") == ("junior", day(12))
  book.go_to(13)
  expect book.status("1") == "firm" and book.next_deadline() is none
}

test "a senior right that's recorded late goes first, and the junior starts afresh" {
  var book = Book(day(1))
  book.record_right("junior", right(:first_offer(5), space("A", 100, 200), granted: -1))
  book.ask("1", space("A", 100, 200))
  book.record_right("senior", right(:expansion, space("A", 100, 200), granted: -2))
  book.go_to(20)
  expect book.offered("1") == ("senior", day(90))
  book.waive("senior")
  expect book.offered("1") == ("junior", day(25))
}

test "a later request waits its turn, and a declined first offer is made again for it" {
  var book = Book(day(1))
  book.record_right("first", right(:first_offer(5), space("A", 100, 200), granted: -2))
  book.record_right("renewal", right(:renewal, space("B", 100, 200), granted: -1))
  book.ask("1", space("AB", 100, 200))
  book.ask("2", space("A", 100, 200))
  book.decline("1", "first")
  expect book.status("2") == "pending" and book.offered("2") is none
  book.withdraw("1")
  expect book.offered("2") == ("first", day(6))
  expect book.withdraw("1") fails :not_pending
}

test "a request waits while part of its space is taken, and is lost once all of it is" {
  var book = Book(day(1))
  book.record_right("renewal", right(:renewal, space("A", 100, 200)))
  book.ask("1", space("AB", 100, 200))
  book.move_in("acme", space("AB", 1, 199))
  book.move_in("bolt", space("A", 200, 300))
  expect book.status("1") == "pending" and book.offered("1") is none
  book.move_in("cove", space("B", 200, 200))
  expect book.status("1") == "lost"
}

test "a request expires if its term ends before it's clear" {
  var book = Book(day(1))
  book.record_right("first", right(:first_offer(50), space("A", 1, 200)))
  book.ask("1", space("A", 5, 10))
  expect book.next_deadline() == day(10)
  book.go_to(11)
  expect book.status("1") == "expired" and book.offered("1") is none
}

test "notice is taken once, within its dates, for space that's free" {
  var book = Book(day(1))
  book.record_right("renewal", right(:renewal, space("A", 100, 200), notice: (10, 20)))
  book.record_right("missed", right(:renewal, space("B", 100, 200), notice: (10, 19)))
  book.record_right("taken", right(:expansion, space("C", 100, 200)))
  book.record_right("first", right(:first_offer(5), space("D", 100, 200)))
  book.move_in("acme", space("C", 1, 100))
  book.go_to(9)
  expect book.exercise("1", "renewal", "ann") fails :too_early
  book.go_to(20)
  expect book.exercise("1", "missed", "ann") fails :option_ended
  expect book.exercise("1", "taken", "ann") fails :occupied
  expect book.exercise("1", "first", "ann") fails :needs_offer
  book.exercise("1", "renewal", "ann")
  expect book.status("1") == "firm" and book.occupancies["1"].space == space("A", 100, 200)
  expect book.exercise("2", "renewal", "ann") fails :option_ended
}

fn book_with_junior_notice() -> Book {
  var book = Book(day(1))
  book.record_right("senior", right(:renewal, space("A", 100, 200), notice: (1, 50), granted: -2))
  book.record_right(
    "junior",
    right(:expansion, space("AB", 100, 200), notice: (1, 10), granted: -1),
  )
  book.ask("1", space("B", 100, 200))
  book.exercise("2", "junior", "ann")
  book
}

test "a junior's notice keeps its place until the senior right expires" {
  var book = book_with_junior_notice()
  expect book.exercise("3", "junior", "ann") fails :notice_pending
  expect book.waive("junior") fails :notice_pending
  book.go_to(50)
  expect book.offered("2") == ("senior", day(50)) and book.status("1") == "pending"
  book.go_to(51)
  expect book.status("2") == "firm" and book.status("1") == "lost"
}

test "a senior can take the space from a junior who gave notice first" {
  var book = book_with_junior_notice()
  book.accept("3", "2", "senior", "ann")
  expect book.status("3") == "firm" and book.status("2") == "lost"

  // The junior's right wasn't used, so it's still in the agent's way.
  expect book.offered("1") == ("junior", day(10))
}

test "accepting a first offer takes just the offered space" {
  var book = Book(day(1))
  book.record_right("first", right(:first_offer(5), space("AB", 50, 150), notice: (3, 90)))
  book.ask("1", space("BC", 100, 200))
  expect book.accept("2", "1", "first", "ann") fails :too_early
  book.go_to(8)
  book.accept("2", "1", "first", "ann")
  expect book.occupancies["2"].space == space("B", 100, 150) and book.status("1") == "pending"
  book.ask("3", space("A", 100, 200))
  expect book.offered("3") == ("first", day(13))
  book.go_to(14)
  expect book.accept("4", "3", "first", "ann") fails :no_offer
}

test "narrowing keeps the waivers so far, and restarts an offer only if it shrinks" {
  var book = Book(day(1))
  book.record_right("senior", right(:first_offer(5), space("A", 100, 200), granted: -2))
  book.record_right("junior", right(:first_offer(5), space("BC", 100, 200), granted: -1))
  book.ask("1", space("ABCD", 100, 200))
  book.decline("1", "senior")
  book.go_to(3)
  book.narrow("1", space("ABC", 100, 200))
  expect book.offered("1") == ("junior", day(6))
  book.narrow("1", space("AB", 100, 200))
  expect book.offered("1") == ("junior", day(8))
  expect book.narrow("1", each(space("AC", 100, 200), space("A", 100, 201))) fails :not_narrower
  book.narrow("1", space("A", 100, 200))
  expect book.status("1") == "firm"
}

test "a tenant's notice can't be narrowed" {
  var book = book_with_junior_notice()
  expect book.narrow("2", space("B", 100, 200)) fails :all_or_none
}

// Acme's lease is of suite A until day 99, and has two renewal terms.
fn book_with_lease() -> Book {
  var book = Book(day(1))
  book.record_occupancy("lease", Occupancy { tenant: "holder", space: space("A", 1, 99) })
  book.grant("term 1", right(:renewal, space("A", 100, 199), notice: (1, 50)))
  book.grant("term 2", right(:renewal, space("A", 200, 299), notice: (10, 150)))
  book
}

fn Book.grant(edit self, id: Str, take option: Right) {
  @record_right(id, Right { ..option, lease: "lease" })
}

test "a later term's dates are checked first, and whether its space is free last" {
  var book = book_with_lease()
  book.move_in("bolt", space("A", 250, 250))
  expect book.exercise("1", "term 2", "ann") fails :too_early
  book.go_to(10)
  expect book.exercise("1", "term 2", "ann") fails :needs_earlier_term
  book.exercise("1", "term 1", "ann")
  expect book.exercise("2", "term 2", "ann") fails :occupied
}

test "an option that expires as its lease runs out isn't void, and its offer lapses" {
  (notice_until, standing, outcome) = each((99, "held", "lapsed"), (100, "void", "withdrawn"))
  var book = book_with_lease()
  book.grant("expansion", right(:expansion, space("B", 100, 200), notice: (1, notice_until)))
  book.ask("1", space("B", 100, 200))
  for number in [51, 99, 100] { book.go_to(number) }
  expect book.rights["expansion"].standing.name == standing and book.status("1") == "firm"
  expect book.reservations["1"].closed_offers["expansion"].outcome.name == outcome
}

test "a term follows on while any renewal that ends the day before is left" {
  var book = book_with_lease()
  book.grant("other suite", right(:renewal, space("B", 100, 199), notice: (1, 60)))
  book.waive("term 1")
  expect book.rights["term 2"].standing is :held and book.next_deadline() == day(60)
  book.go_to(61)
  expect book.rights["term 2"].standing is :void and book.next_deadline() is none
}

test "a notice to expand outlasts its lease, but its option doesn't once that's withdrawn" {
  var book = book_with_lease()
  book.record_right("senior", right(:expansion, space("B", 200, 300), (1, 150), granted: -200))
  book.grant("expansion", right(:expansion, space("B", 200, 300), notice: (1, 160)))
  book.exercise("1", "expansion", "ann")
  for number in [51, 100] { book.go_to(number) }
  expect book.rights["expansion"].standing is :noticed
  book.withdraw("1")
  expect book.rights["expansion"].standing is :void
}

test "a notice that's lost frees a senior one that was waiting for its lease's next term" {
  var book = book_with_lease()
  book.record_right("senior", right(:expansion, space("A", 150, 150), (1, 140), granted: -200))
  book.exercise("1", "term 1", "ann")
  book.record_right("middle", right(:expansion, space("B", 200, 200), granted: -150))
  book.grant("term 2 of B", right(:renewal, space("B", 200, 299), (1, 150), granted: -160))
  book.exercise("2", "middle", "ann")
  book.ask("3", space("A", 200, 299))
  book.go_to(60)
  book.exercise("4", "senior", "ann")
  expect ["1", "2", "3", "4"].map(id => book.status(id)) == ["lost", "firm", "firm", "firm"]
}

test "a senior notice whose offer is withdrawn by a lost notice moves on to its next offer" {
  var book = book_with_lease()
  book.record_right("senior", right(:expansion, space("A", 150, 150), (1, 140), granted: -200))
  book.exercise("1", "term 1", "ann")
  book.grant("term 2 of B", right(:renewal, space("B", 200, 299), (1, 150), granted: -160))
  book.record_right("next", right(:first_offer(3), space("B", 200, 299), granted: -155))
  book.record_right("middle", right(:expansion, space("B", 200, 200), granted: -150))
  book.exercise("2", "middle", "ann")
  book.go_to(60)
  expect book.offered("2") == ("term 2 of B", day(150))
  book.exercise("3", "senior", "ann")
  expect book.status("1") == "lost" and book.offered("2") == ("next", day(63))
}

fn Book.extend(edit self, id: Str, last: Int) { @extend_occupancy(id, day(last)) }

test "an occupancy can be extended until the day before its next occupant" {
  var book = Book(day(1))
  book.move_in("acme", space("AB", 2, 10))
  book.move_in("bolt", space("BC", 20, 30))
  before = copy book
  expect book.extend("cove", 19) fails :not_found
  for last in [1, 9] { expect book.extend("acme", last) fails :not_later }

  for last in [20, 31] { expect book.extend("acme", last) fails :occupied }

  book.extend("acme", 10)
  expect book == before

  book.extend("acme", 19)
  expect book.occupancies["acme"] == Occupancy { tenant: "acme", space: space("AB", 2, 19) }
}

test "a request for days that an extension takes waits, or is lost" {
  var book = Book(day(1))
  book.move_in("acme", space("A", 1, 99))
  book.record_right("first", right(:first_offer(5), space("A", 200, 200)))
  book.ask("1", space("A", 100, 200))
  book.extend("acme", 199)
  expect book.status("1") == "pending" and book.offered("1") is none
  book.waive("first")
  book.extend("acme", 200)
  expect book.status("1") == "lost"
}

test "an extended renewal stays in its lease, which runs out later" {
  var book = book_with_lease()
  book.grant("expansion", right(:expansion, space("B", 400, 500), notice: (1, 400)))
  book.exercise("1", "term 1", "ann")
  book.waive("term 2")
  expect book.next_deadline() == day(199)
  book.extend("1", 250)
  expect book.occupancies["1"].renews == "lease" and book.next_deadline() == day(250)
}

test "a renewal moves with the occupancy that it follows, whatever its suites, if it keeps a day" {
  var book = Book(day(1))
  book.record_occupancy("lease", Occupancy { tenant: "holder", space: space("A", 1, 99) })
  suites = each("A", "B")
  book.grant("renewal", right(:renewal, space(suites, 100, 199), notice: (1, 50)))
  book.record_right("senior", right(:expansion, space("AB", 199, 199), granted: -200))
  is_noticed = each(false, true)
  if is_noticed {
    book.exercise("1", "renewal", "ann")
    book.go_to(60)
  }

  before = copy book
  expect book.extend("lease", 199) fails :has_renewal
  book.extend("lease", 99)
  expect book == before

  book.extend("lease", 198)
  last_day_alone = space(suites, 199, 199)
  expect book.rights["renewal"] == Right { ..before.rights["renewal"], space: last_day_alone }
  if is_noticed {
    expect book.reservations["1"]
      == Reservation { ..before.reservations["1"], space: last_day_alone }
  }
}

test "a renewal that has ended doesn't move, or stop an extension" {
  var book = book_with_lease()
  if each(false, true) { book.waive("term 1") } else { book.go_to(51) }
  book.extend("lease", 250)
  expect book.rights["term 1"].space == space("A", 100, 199)
}

test "a renewal stays while it follows another occupancy, and not just another renewal" {
  var book = book_with_lease()
  book.grant("other suite", right(:renewal, space("B", 100, 199)))
  book.exercise("1", "other suite", "ann")
  is_renewed = each(false, true)
  if is_renewed { book.exercise("2", "term 1", "ann") }
  book.extend("1", 210)
  expect book.rights["term 2"].space == space("A", if is_renewed { 200 } else { 211 }, 299)
  if is_renewed { book.extend("2", 210) }
  expect book.rights["term 2"].standing is :held
    and book.rights["term 2"].space == space("A", 211, 299)
}

test "a renewal that stays is in the way of an extension over its days" {
  var book = book_with_lease()
  book.grant("other suite", right(:renewal, space("B", 100, 199)))
  book.exercise("1", "other suite", "ann")
  book.exercise("2", "term 1", "ann")
  expect book.extend("2", 210) fails :option_in_way
  expect book.options_in_way("2", day(210)) == ["term 2"]
}

test "a renewal of another lease, or of none, doesn't move" {
  var book = book_with_lease()
  book.record_occupancy("other", Occupancy { tenant: "holder", space: space("B", 1, 99) })
  book.record_right("no lease", right(:renewal, space("C", 100, 199)))
  before = copy book
  book.extend("other", 110)
  expect book.rights == before.rights
}

test "an offer to a renewal that moves is made again if it shrinks, and ends if nothing is left" {
  var book = Book(day(1))
  book.record_occupancy("lease", Occupancy { tenant: "holder", space: space("A", 1, 99) })
  book.grant("renewal", right(:renewal, space("B", 100, 199)))
  for (id, first) in [("1", 100), ("2", 110), ("3", 120)] {
    book.ask(id, space("B", first, first + 9))
  }

  book.go_to(5)
  book.extend("lease", 114)
  expect book.status("1") == "firm"
  expect book.reservations["2"].offer
    == Offer { right: "renewal", space: space("B", 115, 119), opened_on: day(5), deadline: day(90) }
  expect book.reservations["3"].offer?.opened_on == day(1)
}

test "a senior who is offered less of a notice that moves gets all of their time again" {
  var book = Book(day(1))
  book.record_occupancy("lease", Occupancy { tenant: "holder", space: space("A", 1, 99) })
  book.grant("renewal", right(:renewal, space("B", 100, 199)))
  book.record_right("senior", right(:first_offer(5), space("B", 110, 150), granted: -200))
  book.exercise("1", "renewal", "ann")
  book.go_to(3)
  book.extend("lease", 109)
  expect book.offered("1") == ("senior", day(6))
  book.extend("lease", 110)
  expect book.offered("1") == ("senior", day(8))
  book.extend("lease", 150)
  expect book.status("1") == "firm" and book.occupancies["1"].space == space("B", 151, 199)
}

test "an occupancy isn't extended over an option, even one that declined its old days" {
  var book = Book(day(1))
  book.record_right("first", right(:first_offer(5), space("AB", 100, 200)))
  book.ask("1", space("A", 100, 150))
  book.decline("1", "first")
  before = copy book
  expect book.extend("1", 151) fails :option_in_way
  book.extend("1", 150)
  expect book == before

  // A manager's own record of an occupancy may cover an option, but can't then take more of it.
  book.move_in("acme", space("B", 100, 150))
  expect book.extend("acme", 151) fails :option_in_way

  book.go_to(90)
  expect book.extend("1", 151) fails :option_in_way
  book.go_to(91)
  book.extend("1", 151)
}

test "a notice's occupancy isn't extended over a junior's pending notice, however old" {
  var book = book_with_junior_notice()
  book.record_right("eldest", right(:expansion, space("B", 50, 89), granted: -3))
  book.exercise("3", "eldest", "ann")
  book.go_to(20)
  book.extend("3", 99)
  expect book.extend("3", 100) fails :option_in_way
}

test "the options at stake are just the lease's own, though another lease may lose one too" {
  var book = Book(day(1))
  book.record_occupancy("lease", Occupancy { tenant: "holder", space: space("A", 1, 99) })
  book.record_occupancy("other", Occupancy { tenant: "holder", space: space("B", 1, 99) })
  book.grant("senior", right(:expansion, space("B", 100, 199), granted: -300))
  book.record_right("middle", right(:expansion, space("B", 100, 199), granted: -200))
  for (id, first, notice_until) in [("term 1", 100, 10), ("term 2", 200, 150)] {
    term = right(:renewal, space("B", first, first + 99), (1, notice_until))
    book.record_right(id, Right { ..term, lease: "other" })
  }

  book.exercise("1", "middle", "ann")
  book.exercise("2", "term 1", "ann")
  book.go_to(20)
  expect book.options_at_stake("lease", :remove) == ["senior"]
  book.cut_occupancy("lease", :remove, :void_options)
  expect book.status("2") == "lost" and book.rights["term 2"].standing is :void
}

test "a pending notice is kept just if its lease would still back it" {
  var book = book_with_lease()
  book.exercise("1", "term 1", "ann")
  book.record_right("senior", right(:expansion, space("A", 299, 299), (1, 250), granted: -200))
  book.go_to(10)
  book.exercise("2", "term 2", "ann")
  book.go_to(210)  // Both occupancies have ended, and only the notice keeps the lease going.
  before = copy book
  expect book.cut_occupancy("1", :end_on(day(198)), :keep_options) fails :has_options
  expect book.cut_occupancy("1", :remove, :keep_options) fails :has_options
  book.cut_occupancy("lease", :remove, :keep_options)
  expect book.rights == before.rights and book.reservations["2"] == before.reservations["2"]
}

test "a renewal is kept if it would follow on from another renewal" {
  var book = book_with_lease()
  book.grant("other suite", right(:renewal, space("B", 100, 199)))
  book.exercise("1", "other suite", "ann")
  book.cut_occupancy("1", :remove, :keep_options)
  expect book.rights["term 2"].standing is :held
}

test "keep_options refuses nothing if the lease has no options, or the last day stays" {
  var book = book_with_lease()
  book.cut_occupancy("lease", :end_on(day(99)), :keep_options)
  book.waive("term 1")
  book.cut_occupancy("lease", :remove, :keep_options)
}
