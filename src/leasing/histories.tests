// Plays random histories in a small, crowded building. After each step, it checks the rules by
// looking at every suite on every day, and shares no logic with the code.
import random { Rng }
import time { Date }
import ./book { Book, Consent, Cut, Occupancy }
import ./forecast as forecasts { Forecast }
import ./refusal as refusals { Refusal }
import ./report
import ./reservation { Reservation }
import ./right as rights { Kind, Right }
import ./samples { day, draw, right, space }
import ./space as spaces { Space }

type Cell = (Text, Date)

fn cells(area: Space) -> Set<Cell> {
  Set.of(area.suites.keys().flat_map(suite => {
    area.first_day.through(area.last_day).map(date => (suite, date))
  }))
}

fn meet(a: Space, b: Space) -> Bool { cells(a).has_any(cells(b)) }

fn next_day(book: Book) -> Book {
  tomorrow = book.today.plus_days(1) else panic("it's 2027")
  var later = Book(tomorrow, book.occupancies, book.rights, book.reservations)
  later.settle()
  later
}

// What a step of a history does. `odds` says how often in 24 steps, and `lease_odds` how often in
// 48 when options belong to leases. Only a manager's new record or extension may take space that
// was promisable.
table Action       | odds: Int | lease_odds: Int | keeps_promises: Bool {
  begin_lease      | 0         | 0               | false
  grant_on_lease   | 0         | 5               | false
  record_right     | 2         | 2               | false
  record_occupancy | 1         | 1               | false
  extend           | 2         | 2               | false
  end              | 1         | 1               | true
  remove           | 1         | 1               | true
  waive            | 1         | 1               | true
  exercise         | 2         | 16              | true
  request          | 4         | 4               | true
  withdraw         | 1         | 1               | true
  narrow           | 1         | 1               | true
  accept           | 1         | 1               | true
  decline          | 2         | 2               | true
  pass_day         | 5         | 10              | true
}

// `passes` has a reservation's id and a right's, for each offer that was declined or ran out.
// `cut_short` is the lease whose options the latest step gave up, to remove or shorten an
// occupancy.
type History {
  book: Book,
  rng: Rng,
  passes: Set<(Text, Text)> = Set(),
  steps: Int = 0,
  cut_short: Text? = none,
}

fn History.pick(edit self, ids: [Text]) -> Text { copy (@rng.choice(ids) else "none") }

fn History.any_space(edit self) -> Space {
  first = 8 + @rng.below(12)
  space(@pick(["A", "B", "C", "AB", "BC", "ABC"]), first, first + @rng.below(8))
}

fn History.pass_day(edit self) {
  for key, reservation in @book.reservations {
    if reservation.offer is some(offer) and offer.deadline == @book.today {
      @passes.add((key, offer.right))
    }
  }

  @book = next_day(@book)
}

// Takes the next step of a history that begins with five options, and returns what it was.
fn History.step(edit self) -> Action {
  action = if @steps < 5 { Action.record_right } else { draw(edit @rng, Action.all, it => it.odds) }
  @act(action)
  action
}

// The same for one that begins with three leases, and eleven options that end with those.
fn History.lease_step(edit self) -> Action {
  action: Action = if @steps < 3 {
    :begin_lease
  } else if @steps < 14 {
    :grant_on_lease
  } else {
    draw(edit @rng, Action.all, it => it.lease_odds)
  }

  @act(action)
  action
}

fn History.act(edit self, action: Action) {
  @steps += 1
  @cut_short = none
  id = @steps.zero_pad(3)  // Later ids sort later, as the server's do.
  pending = @pick(@book.reservations.filter_map((key, it) => if it.status is :pending {
    key
  } else {
    none
  }))

  offered = @book.reservations.get(pending)?.offer?.right else "none"
  some_right = @pick(@book.rights.keys())
  occupancy = @pick(@book.occupancies.keys())
  area = @any_space()
  {
    match action {
      :begin_lease => {
        home = space(["A", "B", "C"][@book.occupancies.size], 1, 3 + @rng.below(6))
        @book.record_occupancy(id, Occupancy { tenant: "holder", space: home })
      }
      :grant_on_lease => @grant(id)
      :record_right => {
        kinds: List<Kind> = [:renewal, :expansion, :first_offer(1), :first_offer(3)]
        from = @rng.below(6)
        notice = (from, from + @rng.below(14))
        @book.record_right(id, right(kinds[@rng.below(4)], area, notice, granted: -@rng.below(3)))
      }
      :record_occupancy => @book.record_occupancy(id, Occupancy { tenant: "acme", space: area })
      :extend => @extend(occupancy)
      :end => @cut(occupancy, :end_on(area.first_day))
      :remove => @cut(occupancy, :remove)
      :waive => @book.waive(some_right)
      :exercise => @book.exercise(id, some_right, "ann")
      :request => @book.request(id, "newco", area, "agent")
      :withdraw => @book.withdraw(pending)
      :narrow => {
        smaller = @book.reservations.get(pending)?.space.shared_with(area) else area
        @book.narrow(pending, smaller)
      }
      :accept => @book.accept(id, pending, offered, "ann")
      :decline => {
        @book.decline(pending, offered)
        @passes.add((pending, offered))
      }
      :pass_day => @pass_day()
    }
  } catch _ {
    // A refused step has to keep the rules too.
    expect action is not :begin_lease
  }
}

// Asks for a last day that's near the occupancy's own, and may be earlier. Options of any kind are
// named as declined.
fn History.extend(edit self, id: Str) {
  before = copy @book
  was = before.occupancies.get(id) else return
  last_day = was.space.last_day.plus_days(@rng.below(8) - 1) else panic("it's 2027")
  declined = Set.of(before.rights.keys().filter(_ => @rng.below(3) > 0))
  (expected, moving) = (@extension_refusal(id, last_day, declined), @renewals_resting_on(id))
  @book.extend_occupancy(id, last_day, declined) catch refusal {
    expect refusal == expected and @book == before
    if refusal is :option_in_way {
      expect @book.options_in_way(id, last_day, declined) == @covering(id, last_day, declined)
    }

    return
  }

  expect expected is none
  expect @book.occupancies[id] == Occupancy { ..was, space: Space { ..was.space, last_day } }
  if last_day == was.space.last_day { expect @book == before }
  @check_moves(before, moving, last_day.plus_days(1) else panic("it's 2027"))
}

// The live and noticed renewals that come next after this occupancy, and no other of its lease.
fn History.renewals_resting_on(self, id: Str) -> List<Text> {
  (last_day, lease) = (@book.occupancies[id].space.last_day, @lease_of(id))
  if @occupied_until(lease).count(end => end == last_day) > 1 { return [] }
  @book.rights.filter_map<Text>((key, it) => {
    is_next = @renewals(lease).has(it) and it.space.first_day == last_day.plus_days(1)
    if is_next and (it.standing is :noticed or @is_live(it)) { key } else { none }
  })
}

// These renewals and their pending notices now begin on `first_day`, and no other term has changed.
// Nobody has given anything up, and an offer of the same space has kept its dates.
fn History.check_moves(self, before: Book, moving: [Text], first_day: Date) {
  for id, was in before.rights {
    now = @book.rights[id]
    term = if moving.has(id) { Space { ..was.space, first_day } } else { was.space }
    expect now == Right { ..was, space: term, standing: now.standing }
    expect (now.standing is :waived) == (was.standing is :waived)
  }

  for id, was in before.reservations {
    if was.status is not :pending { continue }
    now = @book.reservations[id]
    expect now.space == (@book.rights.get(was.exercises else "none")?.space else was.space)
    expect now.rank == was.rank and now.status is not :withdrawn
    offer = now.offer else continue
    expect offer.space == now.space.shared_with(@book.rights[offer.right].space)
    is_same = was.offer?.right == offer.right and was.offer?.space == offer.space
    expect if is_same { was.offer == offer } else { offer.opened_on == @book.today }
  }
}

fn History.extension_refusal(self, id: Str, last_day: Date, declined: Set<Text>) -> Refusal? {
  if last_day < @book.occupancies[id].space.last_day { return :not_later }
  added = @added_cells(id, last_day)
  if added.is_empty() { return none }
  if @book.occupancies.any((_, it) => added.has_any(cells(it.space))) { return :occupied }
  moving = @renewals_resting_on(id)
  if moving.any(key => @book.rights[key].space.last_day <= last_day) { return :has_renewal }
  if @covering(id, last_day, declined).is_empty() { none } else { :option_in_way }
}

fn History.added_cells(self, id: Str, last_day: Date) -> Set<Cell> {
  term = @book.occupancies[id].space
  cells(Space { ..term, last_day }).difference(cells(term))
}

// The live and noticed options on the added days that wouldn't move, in the order of their record.
// It leaves out the first offers that have declined.
fn History.covering(self, id: Str, last_day: Date, declined: Set<Text>) -> List<Text> {
  (added, moving) = (@added_cells(id, last_day), @renewals_resting_on(id))
  @book.rights.filter_map<Text>((key, it) => {
    if it.kind is :first_offer(_) and declined.has(key) { return none }
    is_in_force = it.standing is :noticed or @is_live(it)
    if is_in_force and not moving.has(key) and added.has_any(cells(it.space)) { key } else { none }
  })
}

fn History.cut(edit self, id: Str, cut: Cut) {
  before = copy @book
  term = before.occupancies.get(id)?.space else return
  (lease, consent) = (@lease_of(id), Consent.all[@rng.below(3)])
  expected = @cut_refusal(id, cut, consent)
  @book.cut_occupancy(id, cut, consent) catch refusal {
    expect refusal == expected and @book == before
    return
  }

  expect expected is none
  match cut {
    :end_on(last_day) => expect @book.occupancies[id].space.last_day == last_day
    :remove => expect not @book.occupancies.has(id)
  }

  if consent is :void_options {
    if cut != :end_on(term.last_day) { @cut_short = lease }
    return
  }

  // Nobody gave anything up, so every option and every pending notice is just as it was.
  expect @book.rights == before.rights
  for key, was in before.reservations {
    if was.exercises is not none { expect @book.reservations[key] == was }
  }
}

fn History.cut_refusal(self, id: Str, cut: Cut, consent: Consent) -> Refusal? {
  (term, lease) = (@book.occupancies[id].space, @lease_of(id))
  var occupancies = copy @book.occupancies
  if cut is :end_on(date) {
    if not term.first_day <= date <= term.last_day { return :not_in_term }
    occupancies[id].space.last_day = date
  } else {
    _ = occupancies.swap_remove(id)
  }

  options = @book.rights.values()
    .filter(it => it.lease == lease and (it.standing is :noticed or @is_live(it)))
  if options.is_empty() or cut == :end_on(term.last_day) or consent is :void_options { return none }
  then = History { ..self, book: Book(@book.today, occupancies, @book.rights, @book.reservations) }
  are_backed = not then.has_run_out(lease)
    and options.all(it => it.kind is not :renewal or then.follows_on(lease, it.space))
  if consent is :keep_options and are_backed { none } else { :has_options }
}

// Most renewals begin on the day after one of the lease's occupancies or options ends.
fn History.grant(edit self, id: Str) {
  named = @pick(@book.occupancies.keys())
  lease = @lease_of(named)
  kinds: List<Kind> = [:renewal, :renewal, :renewal, :expansion, :expansion, :first_offer(2)]
  kind = kinds[@rng.below(6)]
  var area = @any_space()
  ends = @occupied_until(lease) + @renewals(lease).map(it => it.space.last_day)
  if kind is :renewal and @rng.below(8) > 0 and @rng.choice(ends) is some(last_day) {
    first = time.days_between(day(0), last_day) + 1
    area = space(@pick(["A", "B", "C", "AB"]), first, first + @rng.below(6))
  }

  option = right(kind, area, (1, 1 + @rng.below(24)), granted: -@rng.below(3))
  expected: Refusal? = if not @book.occupancies.has(named) {
    :unknown_lease
  } else if @book.occupancies[named].tenant != option.tenant {
    :wrong_tenant
  } else if @has_run_out(lease) {
    :lease_ended
  } else if kind is :renewal and not @follows_on(lease, area) {
    :gap
  } else {
    none
  }

  @book.record_right(id, Right { ..option, lease: named }) catch refusal {
    expect refusal == expected
    return
  }

  expect expected is none and @book.rights[id].lease == lease
}

// An occupancy has the id of the notice that made it, if one did.
fn History.lease_of(self, id: Str) -> Text {
  option = @book.rights.get(@book.reservations.get(id)?.exercises else "none") else return id
  if option.kind is :renewal and option.lease is some(lease) { lease } else { id }
}

fn History.occupied_until(self, lease: Str) -> List<Date> {
  @book.occupancies.filter_map((id, it) => if @lease_of(id) == lease {
    it.space.last_day
  } else {
    none
  })
}

fn History.renewals(self, lease: Str) -> List<Right> {
  @book.rights.values().filter(it => it.kind is :renewal and it.lease == lease)
}

fn History.has_run_out(self, lease: Str) -> Bool {
  is_being_renewed = @book.reservations.any(
    (id, it) => it.status is :pending and it.exercises is not none and @lease_of(id) == lease
  )
  not is_being_renewed and @occupied_until(lease).all(last_day => last_day < @book.today)
}

fn History.follows_on(self, lease: Str, term: Space) -> Bool {
  in_force = @renewals(lease).filter(it => it.standing is :noticed or @is_live(it))
  ends = @occupied_until(lease) + in_force.map(it => it.space.last_day)
  ends.any(last_day => last_day.plus_days(1) == term.first_day)
}

fn History.is_live(self, option: Right) -> Bool {
  option.standing is :held and @book.today <= option.notice_until
}

// An option is void just when one of the three ways has made it so.
fn History.check_voids(self, before: Book) {
  for id, option in @book.rights {
    was = before.rights.get(id) else option
    lease = option.lease else {
      expect option.standing is not :void
      continue
    }

    is_unbacked =
      @has_run_out(lease) or (option.kind is :renewal and not @follows_on(lease, option.space))
    if was.standing is :void {
      expect option.standing is :void
    } else if @cut_short == lease {
      expect option.standing
        == if was.standing is :noticed or @is_live(was) { :void } else { was.standing }
    } else if option.standing is :void {
      expect is_unbacked and @book.today <= option.notice_until and before.rights.has(id)
    } else if @is_live(option) {
      expect not is_unbacked
    }

    has_notice = @book.reservations.any((_, it) => it.status is :pending and it.exercises == id)
    expect has_notice == (option.standing is :noticed)
  }
}

// Rights go by the day of their grant and then their id, and agents' requests follow by id.
fn History.place_of(self, id: Str) -> (Date, Text) {
  holder = @book.reservations.get(id)?.exercises else id
  (@book.rights.get(holder)?.granted_on else day(9999), holder)
}

// The ids of the rights that the reservation still has to clear, most senior first.
fn History.rights_in_way(self, id: Str) -> List<Text> {
  found = @book.rights.filter_map<Text>((key, it) => {
    if it.standing is :waived | :exercised | :void or it.notice_until < @book.today { return none }
    if @passes.has((id, key)) or @place_of(key) >= @place_of(id) { return none }
    if meet(it.space, @book.reservations[id].space) { key } else { none }
  })

  found.sorted_by(key => @place_of(key))
}

// The cells that are occupied, or wanted by a reservation that's ahead of this one.
fn History.taken_from(self, id: Str) -> Set<Cell> {
  var taken = Set<Cell>()
  for _, occupancy in @book.occupancies { taken.add_all(cells(occupancy.space)) }
  for key, other in @book.reservations {
    if other.status is :pending and @place_of(key) < @place_of(id) {
      taken.add_all(cells(other.space))
    }
  }

  taken
}

fn promisable(book: Book, id: Str) -> Set<Cell> {
  Set.of(report.on_pending(book, book.reservations[id]).suites.flat_map(it => {
    it.promisable.flat_map(run => run.first_day.through(run.last_day)).map(date => (it.suite, date))
  }))
}

fn History.check_rules(self, before: Book) {
  var occupied = Set<Cell>()
  for _, occupancy in @book.occupancies {
    expect not occupied.has_any(cells(occupancy.space))
    occupied.add_all(cells(occupancy.space))
  }

  for id, reservation in @book.reservations {
    if before.reservations.get(id) is some(was) and was.status is not :pending {
      expect reservation == was
      continue
    }

    in_way = @rights_in_way(id)
    if reservation.status is :firm {
      expect in_way.is_empty() and @book.occupancies[id].space == reservation.space
    }

    // An offer is open just when it's needed, so no reservation is left pending for nothing.
    is_free = not @taken_from(id).has_any(cells(reservation.space))
    if reservation.status is :pending and is_free {
      expect not in_way.is_empty() and reservation.offer?.right == in_way[0]
    } else {
      expect reservation.offer is none
    }
  }
}

fn History.check_promises(self, before: Book, keeps_promises: Bool) {
  for id, reservation in @book.reservations {
    if reservation.status is :pending {
      var free = cells(reservation.space).difference(@taken_from(id))
      for key in @rights_in_way(id) { free = free.difference(cells(@book.rights[key].space)) }
      expect promisable(@book, id) == free
    }

    // Nothing that a tenant or another agent does can take what was promisable.
    was_pending = before.reservations.get(id)?.status is some(:pending)
    if keeps_promises and was_pending and reservation.exercises is none {
      promised = promisable(before, id).intersection(cells(reservation.space))
      if reservation.status is :pending { expect promisable(@book, id).has_all(promised) }
      if reservation.status is :lost { expect promised.is_empty() }
    }
  }
}

// The Book on the day that the reservation stops being pending, if nobody does anything.
fn wait_out(take book: Book, id: Str) -> Book {
  while book.reservations[id].status is :pending { book = next_day(book) }
  book
}

fn firm_on(take book: Book, id: Str) -> Date? {
  later = wait_out(book, id)
  if later.reservations[id].status is :firm { later.today } else { none }
}

fn check_forecasts(book: Book, id: Str, reservation: Reservation) {
  later = wait_out(book, id)
  is_firm = later.reservations[id].status is :firm
  var forecast = Forecast(book)
  fate = forecast.fate(id)
  expect fate.is_firm == is_firm and fate.last_day.plus_days(1) == later.today

  told = report.on_pending(book, reservation)
  expect told.clear_on == if is_firm { later.today } else { none }

  // An earlier reservation clears by ending without its space, while there's still time.
  for obstacle in told.obstacles {
    if obstacle.kind is not :reservation { continue }
    ended = wait_out(book, obstacle.id)
    clears = ended.reservations[obstacle.id].status is not :firm
      and ended.today <= reservation.space.last_day
    expect obstacle.clear_on == if clears { ended.today } else { none }
  }

  for suite in told.suites {
    var narrowed = copy book
    narrowed.narrow(id, Space { ..reservation.space, suites: Set.of([suite.suite]) }) catch _ {
      expect suite.clear_alone_on is none
      continue
    }

    expect suite.clear_alone_on == firm_on(narrowed, id)
  }
}

// Waits out the reservation's term, and notes the first day on which each of its suites is clear,
// and each option is out of its way.
fn check_each_clear_on(take history: History, id: Str) {
  wanted = copy history.book.reservations[id]
  told = report.on_pending(history.book, wanted)
  var cleared = Map<Text, Date>()
  while history.book.today <= wanted.space.last_day {
    in_way = history.rights_in_way(id)
    var held = history.taken_from(id)
    for key in in_way { held.add_all(cells(history.book.rights[key].space)) }
    held = held.intersection(cells(wanted.space))
    is_firm = history.book.reservations[id].status is :firm
    for suite in wanted.space.suites {
      if is_firm or not held.any(cell => cell.0 == suite) {
        _ = cleared.get_or_insert(suite, history.book.today)
      }
    }

    for key, _ in history.book.rights {
      if not in_way.has(key) { _ = cleared.get_or_insert(key, history.book.today) }
    }

    history.pass_day()
  }

  // A notice gets all of its space or none.
  gets_none = wanted.exercises is not none and history.book.reservations[id].status is not :firm
  for suite in told.suites {
    expect suite.clear_on == if gets_none { none } else { cleared.get(suite.suite) }
  }

  // An option never clears if its tenant gets the space, even after this reservation's term.
  while history.book.rights.any((_, it) => it.standing is :noticed) { history.pass_day() }
  for obstacle in told.obstacles {
    if obstacle.kind is not :option { continue }
    is_taken = history.book.rights[obstacle.id].standing is :exercised
    expect obstacle.clear_on == if is_taken { none } else { cleared.get(obstacle.id) }
  }
}

// An inquiry is told what a request would be.
fn check_inquiry(take book: Book, area: Space) {
  told = report.on_inquiry(book, area)
  book.request("999", "newco", area, "agent") catch _ { return }
  expect told.clear_on == firm_on(book, "999")
  if book.reservations["999"].status is :pending {
    expect told == report.on_pending(book, book.reservations["999"])
  }
}

fn play(seed: u64, step: fn(edit History) -> Action) {
  var history = History { book: Book(day(1)), rng: random.new(seed) }
  for _ in 0..50 {
    before = copy history.book
    action = step(edit history)
    history.check_rules(before)
    history.check_voids(before)
    history.check_promises(before, action.keeps_promises)
    area = history.any_space()
    check_inquiry(history.book, area)
    for id, reservation in history.book.reservations {
      if reservation.status is not :pending { continue }
      check_each_clear_on(history, id)
      check_forecasts(history.book, id, reservation)
    }
  }

  check_waiting(history)
}

// Nobody acts until every option has ended. The rules hold each day, nothing changes but after the
// day that `next_deadline` gives, and an outage then would void the same options.
fn check_waiting(take history: History) {
  history.cut_short = none
  while history.book.today < day(30) {
    before = copy history.book
    history.pass_day()
    history.check_rules(before)
    history.check_voids(before)
    if history.book.rights == before.rights { continue }
    expect before.next_deadline() == before.today
    if before.rights.any((_, it) => it.standing is :noticed) { continue }
    var late = Book(day(40), before.occupancies, before.rights, before.reservations)
    late.catch_up(history.book.today)
    var on_time = copy history.book
    while on_time.today < day(40) { on_time = next_day(on_time) }
    expect late.rights == on_time.rights
  }
}

test "every history keeps the rules, and its reports come true" (seed: u64) {
  set_time_limit(5m)
  play(seed, history => history.step())
}

test "so does every history whose options belong to leases" (seed: u64) {
  set_time_limit(5m)
  play(seed, history => history.lease_step())
}

// Histories seldom have several leases whose notices decide each other's fates.
test "among many notices, each option ends on the day that was forecast" (seed: u64) {
  set_time_limit(5m)
  var history = History { book: Book(day(1)), rng: random.new(seed) }
  for _ in 0..3 { _ = history.lease_step() }
  for n in 0..30 { history.grant("option {n}") }
  for id in history.book.rights.keys() {
    if history.rng.below(3) > 0 {
      history.book.exercise("notice on {id}", id, "ann") catch _ {}
    }
  }

  book = copy history.book
  forecast = Forecast(book)
  for id, option in book.rights {
    var later = copy book
    while later.rights[id].ties_up_space(later.today) { later = next_day(later) }
    if later.rights[id].standing is :exercised or not option.ties_up_space(book.today) { continue }
    expect forecast.last_day_of(id, option).plus_days(1) == later.today
  }

  for id, notice in book.reservations {
    if notice.status is :pending { check_forecasts(book, id, notice) }
  }

  check_waiting(history)
}

// Histories seldom change a date while its lease has renewals, notices and offers that depend on
// it.
test "among many options and offers, every change of date keeps the rules" (seed: u64) {
  set_time_limit(5m)
  var start = History { book: Book(day(1)), rng: random.new(seed) }
  for _ in 0..20 + start.rng.below(20) { _ = start.lease_step() }
  for n in 0..3 {
    first = 4 + start.rng.below(8)
    area = space(start.pick(["A", "B", "C"]), first, first + start.rng.below(8))
    start.book.request("900 {n}", "newco", area, "agent") catch _ {}
  }

  tries = List.filled(8, Action.extend) + List.filled(3, Action.remove) + List.filled(5, Action.end)
  for id, occupancy in copy start.book.occupancies {
    for action in tries {
      var history = copy start
      history.cut_short = none
      earlier = occupancy.space.last_day.plus_days(-history.rng.below(5)) else panic("it's 2027")
      match action {
        :end => history.cut(id, :end_on(earlier))
        :remove => history.cut(id, :remove)
        else => history.extend(id)
      }

      history.check_rules(start.book)
      history.check_voids(start.book)
      history.check_promises(start.book, false)
      start.rng = history.rng
    }
  }
}
