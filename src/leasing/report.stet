// What can be promised now, and when the rest could become clear. A report names no tenants, so
// that agents may see it.
import format { Flat }
import json { Json }
import time { Date }
import ./book { Book, is_in_way }
import ./days { Days, day_before, gaps }
import ./forecast { Forecast, Turn, Turns }
import ./reservation { Offer, Reservation }
import ./right { Rank, Right }
import ./space { collide, Space }

// Each `clear_on` supposes that no tenant answers, and that nothing else changes. It's today for
// what's already clear, and none for what won't clear by waiting before the term is over.
// Only this module can make or change a Report, so a route sends one that its claims cover.
pub type Report {
  pub readonly clear_on: Date?,
  pub readonly suites: List<SuiteReport>,
  pub readonly obstacles: List<Obstacle>,
}

pub Report is Json { writes_null = true }

pub data SuiteReport {
  suite: Text,
  promisable: List<Days>,
  clear_on: Date?,
  clear_alone_on: Date?,  // If the request were narrowed to this suite today.
}

pub SuiteReport is Json { writes_null = true }

pub type ObstacleKind = occupancy | reservation | option

// `space` has the requested suites that it's about, and all of its own days.
pub data Obstacle { kind: ObstacleKind, id: Text, space: Flat<Space>, clear_on: Date? = none }
pub Obstacle is Json { writes_null = true }

// Whatever it calls promisable was asked for, and has nothing in its way.
pub spec fn Report.promises_safely(self, book: Book, wanted: Reservation) -> Bool {
  every report in @suites {
    every run in report.promisable { book.can_promise(wanted, report.suite, run) }
  }
}

// The request that an inquiry stands for.
pub fn inquiry(take space: Space) -> Reservation {
  claim identical(result.space, space) and result.rank == Rank.last()
  claim result.closed_offers.is_empty()

  Reservation { tenant: "", space, rank: Rank.last(), requested_by: "" }
}

// The report that a request for `space` would get if it were made now.
pub fn on_inquiry(book: Book, space: Space) -> Report {
  claim result.promises_safely(book, inquiry(space))

  on_pending(book, inquiry(space))
}

pub fn on_pending(book: Book, wanted: Reservation) -> Report {
  claim result.promises_safely(book, wanted)

  queue = rights_to_clear(book, wanted)
  var forecast = Forecast(book)
  obstacles = find_obstacles(book, wanted, queue, edit forecast)
  clear_on = latest(book.today, obstacles.map(found => found.clear_on))

  // A notice gets all of its space or none.
  is_notice = wanted.exercises is not none
  gets_none = is_notice and clear_on is none
  suites = wanted.space.suites.keys().sorted().map(suite => {
    in_way = obstacles.filter_map(found => {
      if found.space.value.suites.has(suite) { (found.kind, found.clear_on) } else { none }
    })

    ahead = in_way.filter(((kind, _)) => kind is not :option).map(((_, day)) => day)
    SuiteReport {
      suite,
      promisable: promisable(obstacles, suite, wanted.space.days()),
      clear_on: if gets_none { none } else { latest(book.today, in_way.map(((_, day)) => day)) },
      clear_alone_on: if is_notice {
        none
      } else {
        clear_alone_on(book.today, wanted, ahead, queue, suite, forecast)
      },
    }
  })

  Report { clear_on, suites, obstacles }
}

fn promisable(obstacles: [Obstacle], suite: Str, term: Days) -> List<Days> {
  claim every run in result {
    term.first_day <= run.first_day and run.last_day <= term.last_day
  }

  claim every run in result {
    every found in obstacles { not found.space.value.touches(suite, run) }
  }

  gaps(term, obstacles.filter_map(found => {
    if found.space.value.suites.has(suite) { found.space.value.days() } else { none }
  }))
}

// One of the obstacles has all of `taken`'s days, in each of its suites that's wanted.
spec fn lists(obstacles: [Obstacle], taken: Space, wanted: Space) -> Bool {
  any found in obstacles { stands_for(found.space.value, taken, wanted) }
}

spec fn stands_for(listed: Space, taken: Space, wanted: Space) -> Bool {
  listed.first_day == taken.first_day
    and listed.last_day == taken.last_day
    and every suite in taken.suites {
      if wanted.suites.has(suite) { listed.suites.has(suite) }
    }
}

fn obstacle(kind: ObstacleKind, id: Str, space: Space, wanted: Space, clear_on: Date?) -> Obstacle {
  claim stands_for(result.space.value, space, wanted)

  suites = space.suites.intersection(wanted.suites)
  Obstacle { kind, id, space: Flat(Space { ..space, suites }), clear_on }
}

fn find_obstacles(
  book: Book,
  wanted: Reservation,
  queue: [(Text, Right)],
  edit forecast: Forecast,
) -> List<Obstacle> {
  claim every _, occupancy in book.occupancies {
    if collide(occupancy.space, wanted.space) { lists(result, occupancy.space, wanted.space) }
  }

  claim every _, other in book.reservations {
    if wanted.is_behind(other) { lists(result, other.space, wanted.space) }
  }

  claim every entry in queue { lists(result, entry.1.space, wanted.space) }

  var found = List<Obstacle>()
  for id, occupancy in book.occupancies {
    if occupancy.space.overlaps(wanted.space) {
      found.push(obstacle(:occupancy, id, occupancy.space, wanted.space, none))
    }
  }

  // An option's notice has its rank and its space, so it's ahead whenever the option is in the way.
  var being_exercised = Set<Text>()
  for id, other in book.reservations {
    if not wanted.is_behind(other) { continue }
    fate = forecast.fate(id)
    if fate.is_firm and other.exercises is some(right_id) { being_exercised.add(right_id) }
    clear_on = if fate.is_firm { none } else { day_after(fate.last_day, book.today, wanted.space) }
    found.push(obstacle(:reservation, id, other.space, wanted.space, clear_on))
  }

  var turns = first_turns(book.today, found.map(ahead => ahead.clear_on), wanted.offer)
  for (id, right) in queue {
    // A request that will always be waiting opens no offers, so a right holds until it ends.
    last_day = forecast.last_day_of(id, right)
    held_until = if edit turns is some(it) {
      Date.from_day_number(it.take_turn(Turn(id, right, last_day)))
    } else {
      last_day
    }

    is_taken = being_exercised.has(id)
    clear_on = if is_taken { none } else { day_after(held_until, book.today, wanted.space) }
    found.push(obstacle(:option, id, right.space, wanted.space, clear_on))
  }

  found
}

// The most senior is first.
fn rights_to_clear(book: Book, wanted: Reservation) -> List<(Text, Right)> {
  claim every id, right in book.rights {
    if is_in_way(id, right, wanted, book.today) {
      any entry in result { identical(entry.1.space, right.space) }
    }
  }

  var queue = List<(Text, Right)>()
  for id, right in book.rights {
    if wanted.must_clear(id, right, book.today) { queue.push((id, right)) }
  }

  queue.sort_by(((id, right)) => right.rank(id))
  queue
}

// Offers begin once all that's ahead has cleared. Returns none if it never will.
fn first_turns(today: Date, ahead: [Date?], take offer: Offer?) -> Turns? {
  begins = try latest(today, ahead)
  Turns { busy_until: day_before(begins).day_number(), offer }
}

// `ahead` says when each occupancy and earlier reservation of the suite will clear.
fn clear_alone_on(
  today: Date,
  wanted: Reservation,
  ahead: [Date?],
  queue: [(Text, Right)],
  suite: Str,
  forecast: Forecast,
) -> Date? {
  // Narrowing restarts an offer that's about other suites too.
  keeps_offer = wanted.offer is some(open) and open.space.suites.all(name => name == suite)
  var turns = try first_turns(today, ahead, if keeps_offer { wanted.offer } else { none })
  for (id, right) in queue {
    if right.space.suites.has(suite) {
      _ = turns.take_turn(Turn(id, right, forecast.last_day_of(id, right)))
    }
  }

  day_after(Date.from_day_number(turns.busy_until), today, wanted.space)
}

// The day on which something that's held until `held_until` is clear, if that's in time.
fn day_after(held_until: Date, today: Date, wanted: Space) -> Date? {
  if held_until >= wanted.last_day { return none }
  max(today, held_until.plus_days(1) else panic("the term ends later"))
}

// None stands for never, so it's later than any day.
fn latest(today: Date, days: [Date?]) -> Date? {
  var found = today
  for day in days { found = max(found, try day) }
  found
}
