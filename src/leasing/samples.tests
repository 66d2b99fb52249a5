// Short ways to write the values that the tests of leasing need.
import time { Date }
import ./space { Space }

// Day 1 is 2027-03-01.
pub fn day(number: Int) -> Date {
  Date { year: 2027, month: 2, day: 28 }.plus_days(number) else panic("it's off the calendar")
}

// Each letter of `suites` is a suite.
pub fn space(suites: Str, first: Int, last: Int) -> Space {
  names = Set.of(suites.char_list().map(letter => "{letter}"))
  Space { suites: names, first_day: day(first), last_day: day(last) }
}
