// What will become of pending reservations if no tenant answers, and nothing else changes. Settling
// the Book on each day to come would take too long, so this works from when each right ends.
import time { Date, DayNumber }
import ./backing
import ./book { Book }
import ./days { day_before }
import ./reservation { Offer, Reservation }
import ./right { Holder, Right }
import ./space { Space }

// A reservation is pending through `last_day`, which may be yesterday. Then it becomes firm, or
// else it expires or is lost.
pub data Fate { last_day: Date, is_firm: Bool }

// What's in a reservation's way: the ids of occupancies and of the reservations that it's behind,
// and the positions of rights in `seniority`.
data Hurdles { occupants: List<Text>, ahead: List<Text>, rights: List<Int> }

// A space that another tenant will occupy, and the last day before that's settled.
data Taken { space: read Space, after: Date }

// `seniority` has the rights that tie up space, and the most senior is first. `turns` is in the
// same order.
pub type Forecast {
  book: read Book,
  yesterday: Date,
  seniority: List<Holder>,
  turns: List<Turn>,
  void_after: Map<Text, DayNumber> = Map(),
  hurdles: Map<Text, Hurdles> = Map(),
  fates: Map<Text, Fate> = Map(),
}

pub fn Forecast.new(book: Book) -> Forecast {
  var seniority = List<Holder>()
  for id, right in book.rights {
    if right.ties_up_space(book.today) { seniority.push(Holder { id, right }) }
  }

  seniority.sort_by(holder => holder.right.rank(holder.id))
  turns = seniority.map(holder => Turn(holder.id, holder.right, holder.right.notice_until))
  var forecast = Forecast { book, yesterday: day_before(book.today), seniority, turns }
  forecast.play_out_leases()
  forecast
}

// The last day before a right that ties up space expires or becomes void.
pub fn Forecast.last_day_of(self, id: Str, right: Right) -> Date {
  Date.from_day_number(@void_after.get(id) else return right.notice_until)
}

// When a lease's rights end depends on its notices, whose fates depend on when other rights end. So
// this supposes that the notices stay pending, which is true until the first of them ends. That
// one's fate is then certain, and the later ones are worked out again.
fn Forecast.play_out_leases(edit self) {
  book = @book
  var certain = Map<Text, Fate>(), changed = book.leases()
  while not changed.is_empty() {
    for id, last_day in backing.last_days(book, changed, book.today, certain) {
      @void_after[id] = last_day
    }

    for edit turn in @turns {
      if @void_after.get(turn.id) is some(last_day) { turn.last_day = last_day }
    }

    var open = List<(Str, Str, Fate)>()
    for id, notice in book.reservations {
      right_id = notice.exercises else continue
      if notice.status is not :pending or certain.has(right_id) { continue }
      if book.rights[right_id].lease is some(lease) { open.push((right_id, lease, @fate(id))) }
    }

    first = open.map(((_, _, fate)) => fate.last_day).min() else return
    @fates.retain((_, fate) => fate.last_day <= first)
    changed = Set()
    for (right_id, lease, fate) in open {
      if fate.last_day > first { continue }
      certain[right_id] = fate
      changed.add(lease)
    }
  }
}

// `id` is a pending reservation's.
pub fn Forecast.fate(edit self, id: Str) -> Fate {
  if @fates.get(id) is some(known) { return known }
  book = @book
  reservation = book.reservations[id]
  if not @hurdles.has(id) { @hurdles[id] = @find_hurdles(reservation) }
  hurdles = copy @hurdles[id]

  var taken = List<Taken>()
  for occupant in hurdles.occupants {
    taken.push(Taken { space: book.occupancies[occupant].space, after: @yesterday })
  }

  var waits_until = @yesterday
  for other_id in hurdles.ahead {
    // allow(may-not-terminate): the other ranks earlier, and the quotas limit how many are pending.
    ahead = @fate(other_id)
    waits_until = max(waits_until, ahead.last_day)
    if ahead.is_firm {
      taken.push(Taken { space: book.reservations[other_id].space, after: ahead.last_day })
    }
  }

  ends_after = if taken.is_empty() {
    @offers_end(hurdles.rights, Turns {
      busy_until: waits_until.day_number(),
      offer: reservation.offer,
    })
  } else {
    lost_after(reservation, taken) else reservation.space.last_day
  }

  fate = Fate {
    last_day: min(ends_after, reservation.space.last_day),
    is_firm: taken.is_empty() and ends_after < reservation.space.last_day,
  }

  @fates[id] = fate
  fate
}

fn Forecast.find_hurdles(self, reservation: Reservation) -> Hurdles {
  var rights = List<Int>()
  for at, Holder { id, right } in @seniority {
    if reservation.must_clear(id, right, @book.today) { rights.push(at) }
  }

  occupants = @book.occupancies.filter_map<Text>((id, it) => {
    if it.space.overlaps(reservation.space) { id } else { none }
  })

  ahead = @book.reservations.filter_map<Text>((id, other) => {
    if reservation.is_behind(other) { id } else { none }
  })

  Hurdles { occupants, ahead, rights }
}

// The last day on which one of these rights is in the way.
fn Forecast.offers_end(self, rights: [Int], take turns: Turns) -> Date {
  for at in rights { _ = turns.take_turn(@turns[at]) }
  Date.from_day_number(turns.busy_until)
}

// A notice is lost once any of its space is taken, and a request once all of it is.
fn lost_after(reservation: Reservation, taken: [Taken]) -> Date? {
  days = taken.map(it => it.after)
  if reservation.exercises is not none { return days.min() }
  shares = taken.filter_map(it => it.space.shared_with(reservation.space))
  is_all = shares.sum(share => share.suite_days()) == reservation.space.suite_days()
  if is_all { days.max() } else { none }
}

// All that a right's turn depends on. `last_day` is the last before it expires or is void. A
// forecast may take millions of turns, so their days are numbers, which are faster than Dates.
pub data Turn { id: Str, notice_from: DayNumber, response_days: Int?, last_day: DayNumber }

pub fn Turn.new(id: Str, right: Right, last_day: Date) -> Turn {
  response_days: Int? = if right.kind is :first_offer(days) { days } else { none }
  Turn {
    id,
    notice_from: right.notice_from.day_number(),
    response_days,
    last_day: last_day.day_number(),
  }
}

// Plays out a queue of offers that nobody answers. The next one opens after `busy_until`.
pub data Turns { busy_until: DayNumber, offer: Offer? }

// Returns the last day on which this right is in the way.
pub fn Turns.take_turn(edit self, turn: Turn) -> DayNumber {
  if @busy_until >= turn.last_day { return turn.last_day }
  start = max(@busy_until + 1, turn.notice_from)
  held_until: DayNumber = if @offer is some(open) and open.right == turn.id {
    min(open.deadline.day_number(), turn.last_day)
  } else if turn.response_days is some(days) and days < turn.last_day - start {
    start + days
  } else {
    turn.last_day
  }

  @busy_until = max(@busy_until, held_until)
  held_until
}
