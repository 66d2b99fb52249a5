import ./book { Occupancy }
import ./samples { day, right, space }

// A has a renewal until day 30. B has two first offers, of 5 and 2 days, on days 150 to 200.
fn encumbered_book() -> Book {
  var book = Book(day(1))
  book.record_right("renewal", right(:renewal, space("A", 100, 200), notice: (20, 30), granted: -3))
  book.record_right("long", right(:first_offer(5), space("B", 150, 200), granted: -2))
  book.record_right("short", right(:first_offer(2), space("B", 150, 200), granted: -1))
  book
}

fn days(first: Int, last: Int) -> Days { space("", first, last).days() }

test "a report says what's promisable, and when each suite clears in turn or alone" {
  report = on_inquiry(encumbered_book(), space("CBA", 100, 300))
  expect report.obstacles.map(found => (found.id, found.clear_on))
    == [("renewal", day(31)), ("long", day(37)), ("short", day(40))]
  expect report.clear_on == day(40)
  expect report.suites == [
    SuiteReport {
      suite: "A",
      promisable: [days(201, 300)],
      clear_on: day(31),
      clear_alone_on: day(31),
    },
    SuiteReport {
      suite: "B",
      promisable: [days(100, 149), days(201, 300)],
      clear_on: day(40),
      clear_alone_on: day(10),
    },
    SuiteReport {
      suite: "C",
      promisable: [days(100, 300)],
      clear_on: day(1),
      clear_alone_on: day(1),
    },
  ]
}

test "waiting doesn't clear an occupant or an earlier request" {
  var book = encumbered_book()
  book.record_occupancy("lease", Occupancy { tenant: "acme", space: space("CD", 1, 120) })
  book.request("1", "newco", space("A", 100, 200), "agent")
  report = on_inquiry(book, space("ABC", 100, 200))
  expect report.obstacles[0]
    == Obstacle { kind: :occupancy, id: "lease", space: Flat(space("C", 1, 120)) }
  expect report.obstacles[1].kind is :reservation and report.clear_on is none
  expect report.suites.map(suite => suite.clear_on) == [none, day(91), none]
  expect report.suites.map(suite => suite.clear_alone_on) == [none, day(10), none]
  expect report.suites[2].promisable == [days(121, 200)]
}

test "a right that outlasts the term never clears" {
  var book = Book(day(1))
  book.record_right("renewal", right(:renewal, space("A", 1, 200), notice: (1, 10)))
  expect on_inquiry(book, space("A", 5, 10)).clear_on is none
  expect on_inquiry(book, space("A", 5, 11)).clear_on == day(11)
}
