// histories.tests compares every forecast with what then happens. Chance seldom makes this case.
import ./samples { day, right, space }

test "a notice that's behind two others is lost when the first of them is firm" {
  var book = Book(day(1))
  for (suite, notice_until) in [("A", 10), ("B", 20)] {
    claims = space(suite, 100, 200)
    book.record_right("senior {suite}", right(:renewal, claims, (1, notice_until), granted: -3))
    book.record_right("middle {suite}", right(:expansion, claims, granted: -2))
    book.exercise(suite, "middle {suite}", "ann")
  }

  book.record_right("junior", right(:expansion, space("AB", 100, 200), granted: -1))
  book.exercise("AB", "junior", "ann")
  var forecast = Forecast(book)
  expect forecast.fate("AB") == Fate { last_day: day(10), is_firm: false }
  expect forecast.fate("B") == Fate { last_day: day(20), is_firm: true }
}
