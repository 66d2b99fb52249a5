// Short ways to write the values that the tests of leasing need.
import random { Rng }
import time { Date }
import ./right { Kind, Right }
import ./space { Space }

// Day 1 is 2027-03-01.
pub fn day(number: Int) -> Date {
  Date { year: 2027, month: 2, day: 28 }.plus_days(number) else panic("it's off the calendar")
}

pub fn date(text: Str) -> Date { Date.parse(text) else panic("it isn't a date") }

// Each letter of `suites` is a suite, and the days are numbered as above.
pub fn space(suites: Str, first: Int, last: Int) -> Space {
  names = Set.of(suites.char_list().map(letter => "{letter}"))
  Space { suites: names, first_day: day(first), last_day: day(last) }
}

// Days 100 to 200, which most of the server's tests compete for.
pub fn summer(suites: Str) -> Space { space(suites, 100, 200) }

pub fn dated(suites: [Str], first_day: Str, last_day: Str) -> Space {
  names = Set.of(suites.map(name => "{name}"))
  Space { suites: names, first_day: date(first_day), last_day: date(last_day) }
}

// `notice` is the first and the last day for notice.
pub fn right(
  kind: Kind,
  take claims: Space,
  notice: (Int, Int) = (1, 90),
  granted: Int = -100,
) -> Right {
  Right {
    tenant: "holder",
    kind,
    space: claims,
    granted_on: day(granted),
    notice_from: day(notice.0),
    notice_until: day(notice.1),
  }
}

// Picks one of the choices, each as often as its share of the odds.
pub fn draw<T: Copy>(edit rng: Rng, choices: [T], odds: fn(T) -> Int) -> T {
  copy choices[rng.weighted(choices.map(it => F64(odds(it)))) else panic("none has any odds")]
}
