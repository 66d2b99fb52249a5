// histories.tests compares every forecast with what then happens. Chance seldom makes these cases.
import ./book { Occupancy }
import ./samples { day, right, space }

test "a notice that's behind two others is lost when the first of them is firm" {
  var book = Book(day(1))
  for (suite, notice_until) in [("A", 10), ("B", 20)] {
    claims = space(suite, 100, 200)
    book.record_right("senior {suite}", right(:renewal, claims, (1, notice_until), granted: -3))
    book.record_right("middle {suite}", right(:expansion, claims, granted: -2))
    book.exercise(suite, "middle {suite}", "ann")
  }

  book.record_right("junior", right(:expansion, space("AB", 100, 200), granted: -1))
  book.exercise("AB", "junior", "ann")
  var forecast = Forecast(book)
  expect forecast.fate("AB") == Fate { last_day: day(10), is_firm: false }
  expect forecast.fate("B") == Fate { last_day: day(20), is_firm: true }
}

// Each lease's notice waits for the second term of the lease before it, and then loses its space.
test "one lease's lost notice decides when the next one's is lost" {
  var book = Book(day(1))
  book.record_right("blocker", right(:expansion, space("A", 100, 100), (1, 20), granted: -9))
  for (suite, next) in [("A", "B"), ("B", "C"), ("C", "D")] {
    book.record_occupancy(suite, Occupancy { tenant: "holder", space: space(suite, 1, 99) })
    first = right(:renewal, space(suite, 100, 199), (1, 10), granted: -1)
    second = right(:renewal, space(next, 200, 299), (1, 150), granted: -8)
    book.record_right("first {suite}", Right { ..first, lease: suite })
    book.record_right("second {suite}", Right { ..second, lease: suite })
    book.record_right("rival {suite}", right(:expansion, space(suite, 100, 200), granted: -5))
    book.exercise("winner {suite}", "rival {suite}", "ann")
    book.exercise("loser {suite}", "first {suite}", "ann")
  }

  var forecast = Forecast(book)
  expect forecast.fate("loser C") == Fate { last_day: day(20), is_firm: false }
  expect forecast.last_day_of("second C", book.rights["second C"]) == day(20)

  var later = Book(day(21), book.occupancies, book.rights, book.reservations)
  later.settle()
  expect later.reservations["loser C"].status is :lost
    and later.rights["second C"].standing is :void
}
