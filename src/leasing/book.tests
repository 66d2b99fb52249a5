import ./samples { day, right, space }

fn Book.move_in(edit self, tenant: Str, take wanted: Space) {
  @record_occupancy(tenant, Occupancy { tenant, space: wanted })
}

test "a suite's next occupant can start the day after the last one leaves" {
  var book = Book(day(1))
  book.move_in("acme", space("AB", 1, 10))
  expect book.move_in("bolt", space("BC", 10, 20)) fails :occupied
  book.move_in("bolt", space("BC", 11, 20))
}

test "ending or removing an occupancy frees its space" {
  var book = Book(day(1))
  book.move_in("acme", space("A", 2, 10))
  expect book.end_occupancy("acme", day(each(1, 11))) fails :not_in_term
  book.end_occupancy("acme", day(5))
  expect book.is_occupied(space("A", 5, 5)) and not book.is_occupied(space("A", 6, 10))
  book.remove_occupancy("acme")
  expect not book.is_occupied(space("A", 2, 10))
  expect book.remove_occupancy("acme") fails :not_found
}

// Requests are served in the order of their ids.
fn Book.ask(edit self, id: Str, take wanted: Space) { @request(id, "newco", wanted, "agent") }

fn Book.go_to(edit self, number: Int) {
  @today = day(number)
  @settle()
}

fn Book.status(self, id: Str) -> Str { @reservations[id].status.name }

// The right that has the reservation's open offer, and its deadline.
fn Book.offered(self, id: Str) -> (Text, Date)? {
  offer = try @reservations[id].offer
  (offer.right, offer.deadline)
}

test "a request that conflicts with nothing is firm at once" {
  var book = Book(day(1))
  book.record_right("other suite", right(:expansion, space("B", 100, 200)))
  book.record_right("other days", right(:expansion, space("A", 201, 300)))
  book.record_right("expired", right(:expansion, space("A", 100, 200), notice: (-9, 0)))
  book.ask("1", space("A", 100, 200))
  expect book.status("1") == "firm" and book.is_occupied(space("A", 200, 200))
  expect book.ask("2", space("AC", 200, 210)) fails :occupied
  expect book.ask("2", space("C", 0, 10)) fails :in_the_past
}

test "offers open one at a time by seniority, and the last to end makes it firm" {
  var book = Book(day(1))
  book.record_right("junior", right(:first_offer(5), space("A", 100, 200), granted: -1))
  book.record_right("tie 1", right(:renewal, space("B", 100, 200), granted: -2))
  book.record_right("tie 2", right(:first_offer(3), space("A", 100, 200), granted: -2))
  book.ask("1", space("AB", 100, 200))
  expect book.offered("1") == ("tie 1", day(90))
  expect book.decline("1", "junior") fails :no_offer
  book.decline("1", "tie 1")
  book.go_to(4)
  expect book.offered("1") == ("tie 2", day(4)) and book.next_deadline() == day(4)
  book.go_to(7)  // The next tenant's days count from when their offer really opens.
  expect book.offered("1") == ("junior", day(12))
  book.go_to(13)
  expect book.status("1") == "firm" and book.next_deadline() is none
}

test "a senior right that's recorded late goes first, and the junior starts afresh" {
  var book = Book(day(1))
  book.record_right("junior", right(:first_offer(5), space("A", 100, 200), granted: -1))
  book.ask("1", space("A", 100, 200))
  book.record_right("senior", right(:expansion, space("A", 100, 200), granted: -2))
  book.go_to(20)
  expect book.offered("1") == ("senior", day(90))
  book.waive("senior")
  expect book.offered("1") == ("junior", day(25))
}

test "a later request waits its turn, and a declined first offer is made again for it" {
  var book = Book(day(1))
  book.record_right("first", right(:first_offer(5), space("A", 100, 200), granted: -2))
  book.record_right("renewal", right(:renewal, space("B", 100, 200), granted: -1))
  book.ask("1", space("AB", 100, 200))
  book.ask("2", space("A", 100, 200))
  book.decline("1", "first")
  expect book.status("2") == "pending" and book.offered("2") is none
  book.withdraw("1")
  expect book.offered("2") == ("first", day(6))
  expect book.withdraw("1") fails :not_pending
}

test "a request waits while part of its space is taken, and is lost once all of it is" {
  var book = Book(day(1))
  book.record_right("renewal", right(:renewal, space("A", 100, 200)))
  book.ask("1", space("AB", 100, 200))
  book.move_in("acme", space("AB", 1, 199))
  book.move_in("bolt", space("A", 200, 300))
  expect book.status("1") == "pending" and book.offered("1") is none
  book.move_in("cove", space("B", 200, 200))
  expect book.status("1") == "lost"
}

test "a request expires if its term ends before it's clear" {
  var book = Book(day(1))
  book.record_right("first", right(:first_offer(50), space("A", 1, 200)))
  book.ask("1", space("A", 5, 10))
  expect book.next_deadline() == day(10)
  book.go_to(11)
  expect book.status("1") == "expired" and book.offered("1") is none
}
