import ./book { Occupancy }
import ./samples { day, right, space }

// A has a renewal until day 30. B has two first offers, of 5 and 2 days, on days 150 to 200.
fn encumbered_book() -> Book {
  var book = Book(day(1))
  book.record_right("renewal", right(:renewal, space("A", 100, 200), notice: (20, 30), granted: -3))
  book.record_right("long", right(:first_offer(5), space("B", 150, 200), granted: -2))
  book.record_right("short", right(:first_offer(2), space("B", 150, 200), granted: -1))
  book
}

fn days(first: Int, last: Int) -> Days { space("", first, last).days() }

test "a report says what's promisable, and when each suite clears in turn or alone" {
  report = on_inquiry(encumbered_book(), space("CBA", 100, 300))
  expect report.obstacles.map(found => (found.id, found.clear_on))
    == [("renewal", day(31)), ("long", day(37)), ("short", day(40))]
  expect report.clear_on == day(40)
  expect report.suites == [
    SuiteReport {
      suite: "A",
      promisable: [days(201, 300)],
      clear_on: day(31),
      clear_alone_on: day(31),
    },
    SuiteReport {
      suite: "B",
      promisable: [days(100, 149), days(201, 300)],
      clear_on: day(40),
      clear_alone_on: day(10),
    },
    SuiteReport {
      suite: "C",
      promisable: [days(100, 300)],
      clear_on: day(1),
      clear_alone_on: day(1),
    },
  ]
}

test "waiting doesn't clear an occupant, or an earlier request that will be firm" {
  var book = encumbered_book()
  book.record_occupancy("lease", Occupancy { tenant: "acme", space: space("CD", 1, 120) })
  book.request("1", "newco", space("A", 100, 200), "agent")
  report = on_inquiry(book, space("ABC", 100, 200))
  expect report.obstacles[0]
    == Obstacle { kind: :occupancy, id: "lease", space: Flat(space("C", 1, 120)) }
  expect report.obstacles[1].kind is :reservation and report.clear_on is none
  expect report.suites.map(suite => suite.clear_on) == [none, day(91), none]
  expect report.suites.map(suite => suite.clear_alone_on) == [none, day(10), none]
  expect report.suites[2].promisable == [days(121, 200)]
}

test "a right that outlasts the term never clears" {
  var book = Book(day(1))
  book.record_right("renewal", right(:renewal, space("A", 1, 200), notice: (1, 10)))
  expect on_inquiry(book, space("A", 5, 10)).clear_on is none
  expect on_inquiry(book, space("A", 5, 11)).clear_on == day(11)
}

test "a request behind one that will expire clears on the day after that one's term" {
  var book = Book(day(1))
  book.record_right("expansion", right(:expansion, space("B", 1, 306), notice: (1, 122)))
  book.request("1", "newco", space("AB", 2, 4), "agent")
  book.request("2", "newco", space("A", 4, 306), "rival")
  report = on_pending(book, book.reservations["2"])
  expect report.clear_on == day(5) and report.obstacles.map(found => found.clear_on) == [day(5)]
  expect report.suites[0].clear_on == day(5) and report.suites[0].clear_alone_on == day(5)

  // The second one's own offers can't open until then.
  book.record_right("late", right(:first_offer(2), space("A", 100, 200)))
  expect on_pending(book, book.reservations["2"]).clear_on == day(8)

  // Once the first one is going to be firm, waiting won't help.
  book.record_right("short", right(:first_offer(1), space("B", 2, 2)))
  book.waive("expansion")
  expect book.reservations["1"].status is :pending
  expect on_pending(book, book.reservations["2"]).clear_on is none
}

test "a report that's read before the late job has run counts the next offer from today" {
  var book = encumbered_book()
  book.request("1", "newco", space("B", 100, 200), "agent")
  late = Book(day(20), book.occupancies, book.rights, book.reservations)
  expect on_pending(late, late.reservations["1"]).clear_on == day(23)
}

test "a notice that's going to be lost isn't given a date for any of its suites" {
  var book = Book(day(1))
  book.record_right("senior", right(:renewal, space("A", 100, 200), notice: (1, 10), granted: -4))
  book.record_right("middle", right(:expansion, space("A", 100, 200), granted: -3))
  book.record_right("other", right(:expansion, space("B", 100, 100), notice: (1, 20), granted: -2))
  book.record_right("junior", right(:expansion, space("AB", 100, 200), notice: (1, 5), granted: -1))
  book.exercise("1", "middle", "ann")
  book.exercise("2", "junior", "ann")

  // On day 11 the middle tenant gets A, so the junior loses all, and this request gets most of B.
  book.request("3", "newco", space("B", 101, 200), "agent")
  suite = on_pending(book, book.reservations["2"]).suites[1]
  expect suite.clear_on is none and suite.clear_alone_on is none
}

test "an option's date depends on its notice's fate, even if that comes after the term" {
  (notice_ends, expected): (Int, Date?) = each((51, none), (50, some(day(11))))
  var book = Book(day(1))
  book.record_right("senior", right(:renewal, space("B", 20, 200), notice: (1, 50), granted: -2))
  junior = right(:expansion, space("AB", 20, notice_ends), notice: (1, 10), granted: -1)
  book.record_right("junior", junior)
  book.exercise("1", "junior", "ann")

  // The notice is firm on day 51, unless it has expired by then.
  expect on_inquiry(book, space("A", 20, 30)).obstacles.map(found => (found.id, found.clear_on))
    == [("1", none), ("junior", expected)]
}
