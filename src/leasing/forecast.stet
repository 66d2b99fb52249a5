// What will become of pending reservations if no tenant answers, and nothing else changes. Settling
// the Book on each day to come would take too long, so this looks at each reservation just once.
import time { Date }
import ./book { Book }
import ./days { day_before }
import ./reservation { Offer, Reservation }
import ./right { Holder, Right }
import ./space { Space }

// A reservation is pending through `last_day`, which may be yesterday. Then it becomes firm, or
// else it expires or is lost.
pub data Fate { last_day: Date, is_firm: Bool }

// `seniority` has the live rights, and the most senior is first.
pub type Forecast {
  book: read Book,
  yesterday: Date,
  seniority: List<Holder>,
  fates: Map<Text, Fate> = Map(),
}

pub fn Forecast.new(book: Book) -> Forecast {
  var seniority = List<Holder>()
  for id, right in book.rights {
    if right.is_live(book.today) { seniority.push(Holder { id, right }) }
  }

  seniority.sort_by(holder => holder.right.rank(holder.id))
  Forecast { book, yesterday: day_before(book.today), seniority }
}

// `id` is a pending reservation's.
pub fn Forecast.fate(edit self, id: Str) -> Fate {
  if @fates.get(id) is some(known) { return known }
  book = @book
  reservation = book.reservations[id]

  // Each share of its space that others will occupy, with the last day before they do.
  var taken = book.occupancies.filter_map((_, occupancy) => {
    (try occupancy.space.shared_with(reservation.space), @yesterday)
  })

  var waits_until = @yesterday
  for other_id, other in book.reservations {
    if not reservation.is_behind(other) { continue }

    // allow(may-not-terminate): `other` ranks earlier, and the quotas limit how many are pending.
    ahead = @fate(other_id)
    waits_until = max(waits_until, ahead.last_day)
    if ahead.is_firm and other.space.shared_with(reservation.space) is some(share) {
      taken.push((share, ahead.last_day))
    }
  }

  ends_after = if taken.is_empty() {
    @offers_end(reservation, waits_until)
  } else {
    lost_after(reservation, taken) else reservation.space.last_day
  }

  fate = Fate {
    last_day: min(ends_after, reservation.space.last_day),
    is_firm: taken.is_empty() and ends_after < reservation.space.last_day,
  }

  @fates[id] = fate
  fate
}

// The last day on which a right is in the reservation's way.
fn Forecast.offers_end(self, reservation: Reservation, waits_until: Date) -> Date {
  var turns = Turns { busy_until: waits_until, offer: reservation.offer }
  for Holder { id, right } in @seniority {
    if reservation.must_clear(id, right, @book.today) { _ = turns.take_turn(id, right) }
  }

  turns.busy_until
}

// A notice is lost once any of its space is taken, and a request once all of it is.
fn lost_after(reservation: Reservation, taken: [(Space, Date)]) -> Date? {
  days = taken.map(((_, day)) => day)
  if reservation.exercises is not none { return days.min() }
  is_all = taken.sum(((share, _)) => share.suite_days()) == reservation.space.suite_days()
  if is_all { days.max() } else { none }
}

// Plays out a queue of offers that nobody answers. The next one opens after `busy_until`.
pub data Turns { busy_until: Date, offer: Offer? }

// Returns the last day on which this right is in the way.
pub fn Turns.take_turn(edit self, id: Str, right: Right) -> Date {
  if @busy_until >= right.notice_until { return right.notice_until }
  deadline = if @offer is some(open) and open.right == id {
    open.deadline
  } else {
    right.deadline(@busy_until.plus_days(1) else panic("it's before notice_until"))
  }

  @busy_until = max(@busy_until, deadline)
  deadline
}
