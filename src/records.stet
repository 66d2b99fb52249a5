// Stores each property's Book as rows. The tables are private, so a handler can reach them only
// with a Viewer, and can change them only through a Book's methods.
part records_rules

import error
import time { Date }
import server/saved_state { Tx }
import server/store
import ./access { Viewer }
import ./calendar { Now }
import ./leasing/book { Book, Occupancy }
import ./leasing/refusal { Refusal }
import ./leasing/reservation { Offer, Reservation }
import ./leasing/right { Rank, Right }
import ./leasing/space { Space }
import ./paging { Page, Wanted }
import ./quotas

// The property's id, and the row's.
type Key = (Text, Text)

// Options that have ended pile up without limit, so only their list may walk the whole table. In
// spite of its name, which is in the saved layout, this index has noticed rights too.
data RightIndexes { live_until: store.Index<(Text, Date)> }

RightIndexes is store.Indexes<Key, Right> {
  fn add_keys(edit self, key: Key, right: Right) {
    if right.standing is :held | :noticed { @live_until.add((key.0, right.notice_until)) }
  }
}

data ReservationIndexes { pending: store.Index<Text>, requester: store.Index<(Text, Text)> }

ReservationIndexes is store.Indexes<Key, Reservation> {
  fn add_keys(edit self, key: Key, reservation: Reservation) {
    if reservation.status is :pending { @pending.add(key.0) }
    @requester.add((key.0, reservation.requested_by))
  }
}

// When a property's next deadline will have passed.
data Alarm { at: Moment }
data AlarmIndexes { due: store.Due }

AlarmIndexes is store.Indexes<Text, Alarm> {
  fn add_keys(edit self, _property: Text, alarm: Alarm) { @due.add(alarm.at) }
}

// A firm reservation's occupancy has the same key as the reservation.
pub type Records {
  occupancies: store.Table<Key, Occupancy> = store.Table(),
  rights: store.Table<Key, Right, store.InMemory, RightIndexes> = store.Table(),
  reservations: store.Table<Key, Reservation, store.InMemory, ReservationIndexes> = store.Table(),
  alarms: store.Table<Text, Alarm, store.InMemory, AlarmIndexes> = store.Table(),
}

pub Records is store.Tables { may edit }

pub fn Records.new() -> Records { Records {} }

pub fn Records.list_occupancies<T: Owned>(
  self,
  viewer: Viewer,
  wanted: Wanted,
  view: fn(Str, Occupancy) -> T,
) -> Page<T> {
  proved require viewer.role is :manager

  rows = @occupancies.all().under(viewer.property)
  Page(rows.page<T>(wanted.from, wanted.limit, ((_, id), row) => view(id, row)))
}

pub fn Records.list_rights<T: Owned>(
  self,
  viewer: Viewer,
  now: Now,
  wanted: Wanted,
  view: fn(Str, Right) -> T,
) -> Page<T> {
  proved require viewer.role is :manager

  voided = @void_but_unsaved(viewer.property, now)
  rows = @rights.all().under(viewer.property)
  Page(rows.page<T>(wanted.from, wanted.limit, ((_, id), row) => {
    if voided.has(id) { view(id, Right { ..row, standing: :void }) } else { view(id, row) }
  }))
}

// Like an expiry, becoming void shows at once, even if the job that saves it is late.
fn Records.void_but_unsaved(self, property: Str, now: Now) -> Set<Text> {
  since = @due_since(property, now) else return Set()
  var book = @load(property, now, since)
  book.catch_up(since)
  Set.of(book.rights.filter_map<Text>((id, it) => if it.standing is :void { id } else { none }))
}

pub fn Records.list_reservations<T: Owned>(
  self,
  viewer: Viewer,
  wanted: Wanted,
  view: fn(Str, Reservation) -> T,
) -> Page<T> {
  rows = @reservations.all().under(viewer.property)
  Page(rows.page<T>(wanted.from, wanted.limit, ((_, id), row) => {
    if viewer.handles(row) { view(id, row) } else { none }
  }))
}

// `view` is given the reservation's id, its open offer, and the right that it's made to.
pub fn Records.list_open_offers<T: Owned>(
  self,
  viewer: Viewer,
  wanted: Wanted,
  view: fn(Str, Offer, Right) -> T,
) -> Page<T> {
  proved require viewer.role is :manager

  rows = @reservations.all_with_key(it => it.pending, viewer.property)
  Page(rows.page<T>(wanted.from, wanted.limit, ((_, id), row) => {
    offer = try row.offer
    view(id, offer, @rights.get(viewer.key(offer.right)) else panic("a right is never removed"))
  }))
}

// Another agent's reservation gets 404, as if it didn't exist.
pub fn Records.reservation(self, viewer: Viewer, id: Str) -> Reservation {
  claim succeeds == (@reservations.row((viewer.property, id)) is some(row) and viewer.may_see(row))

  found = error.found(@reservations.get(viewer.key(id)))
  if not viewer.handles(found) { fail error.not_found() }
  found
}

// Gives 404 unless the property has this right. One that has ended may not be in its Book.
pub fn Records.check_right_exists(self, viewer: Viewer, id: Str) {
  if not @rights.has(viewer.key(id)) { fail error.not_found() }
}

pub fn Records.book(self, viewer: Viewer, now: Now) -> Book {
  @load(viewer.property, now, now.today)
}

// Runs `action` on the property's Book, saves the rows that it changed, and returns the new Book.
pub fn Records.change(
  edit self,
  viewer: Viewer,
  now: Now,
  action: fn(edit Book) fails Refusal,
) -> Book {
  // The job that acts on a deadline may be late.
  if @due_since(viewer.property, now) is not none { @catch_up(viewer.property, now) }
  before = @book(viewer, now)
  var after = copy before
  action(edit after) catch refusal {
    fail error.new(refusal.status, "{refusal.reason}", code: "{refusal}")
  }

  if after.reservations.size > before.reservations.size {
    made = @reservations.count_by(it => it.requester, viewer.key(viewer.member))
    quotas.enforce(made + 1, quotas.reservations_per_person, "reservations for each person")
  }

  @save(viewer.property, now, before, after)
  after
}

// The properties that have a deadline to come, by when it will have passed.
pub fn Records.alarm_times(self) -> store.Times<Text> { @alarms.times(it => it.due) }

// Acts on the deadlines that have passed.
pub fn Records.catch_up(edit self, property: Str, now: Now) {
  since = @due_since(property, now) else now.today
  before = @load(property, now, since)
  var after = copy before
  after.catch_up(since)
  @save(property, now, before, after)
}

// The day after the first deadline that has passed and not been acted on, if there is one.
fn Records.due_since(self, property: Str, now: Now) -> Date? {
  alarm = try @alarms.get(property)
  if alarm.at <= now.moment { now.day_of(alarm.at) } else { none }
}

// The Book has the rights that hadn't ended by the day `since`.
fn Records.load(self, property: Str, now: Now, since: Date) -> Book {
  pending = by_id(@reservations.all_with_key(it => it.pending, property).to_list())
  var rights = @rights_tying_up_space(property, since)

  // A notice may outlast its right's last day, and so may an offer that's about to lapse.
  for _, reservation in pending {
    for named in [reservation.exercises, reservation.offer?.right] {
      id = named else continue
      if rights.has(id) { continue }
      rights[id] = @rights.get((property, id)) else panic("a right is never removed")
    }
  }

  Book(now.today, by_id(@occupancies.all().under(property).to_list()), rights, pending)
}

fn Records.rights_tying_up_space(self, property: Str, today: Date) -> Map<Text, Right> {
  by_id(@rights.all_by(it => it.live_until).under(property).from((property, today)).to_list())
}

fn by_id<T: Owned>(take rows: List<(Key, T)>) -> Map<Text, T> {
  var found = Map<Text, T>()
  for ((_, id), row) in take rows { found[id] = row }
  found
}

fn Records.save(edit self, property: Str, now: Now, before: Book, after: Book) {
  // If an old occupancy came from a reservation, that's firm and isn't in the Book, so it follows
  // the occupancy here.
  for id, _ in before.occupancies {
    if after.occupancies.has(id) { continue }
    @occupancies.remove((property, id))
    _ = @reservations.update((property, id), reservation => { reservation.status = :withdrawn })
  }

  for id, row in after.occupancies {
    if before.occupancies.get(id) == row { continue }
    @occupancies.put((property, id), row)
    _ = @reservations.update((property, id), reservation => { reservation.space = row.space })
  }

  for id, row in after.rights {
    if before.rights.get(id) != row { @rights.put((property, id), row) }
  }

  for id, row in after.reservations {
    if before.reservations.get(id) != row { @reservations.put((property, id), row) }
  }

  if after.next_deadline() is some(deadline) and now.end_of(deadline) is some(at) {
    @alarms.put(property, Alarm { at })
  } else {
    @alarms.remove(property)
  }
}
