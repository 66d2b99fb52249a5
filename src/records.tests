// These tests break each stored rule on purpose. The routes never do, so nothing else would notice
// if a rule were weakened.
import ./leasing/reservation { Outcome }
import ./leasing/right as rights { Standing }
import ./leasing/samples { day, right, space }
import ./access
import ./state { State }

fn is_allowed(before: Records, make_edit: fn(edit Records)) -> Bool {
  var after = copy before, tx = saved_state.fake_tx("ann", day(1).start_of_day())
  make_edit(edit after)
  after.check_rules(before, edit tx, _ => day(1))
  tx.broken_rule is none
}

test "the store refuses a second occupant, but only in the same property" {
  var before = Records {}
  before.occupancies.put(("tower", "1"), Occupancy { tenant: "acme", space: space("AB", 1, 10) })
  second = Occupancy { tenant: "bolt", space: space("B", 10, 20) }
  expect not is_allowed(before, after => after.occupancies.put(("tower", "2"), second))
  expect is_allowed(before, after => after.occupancies.put(("annex", "2"), second))
}

fn at(number: Int) -> Now { Now(day(number).start_of_day(), "UTC") }

// Request 1 is for suite A, and has an offer open to the right "senior" until day 6.
fn with_open_offer() -> (Records, Viewer) {
  var state = State {}, records = Records {}
  state.people.put(("tower", "ann"), :manager)
  viewer = access.manager(state, "ann", "tower")
  _ = records.change(viewer, at(1), book => {
    book.record_right("senior", right(:first_offer(5), space("A", 100, 200), granted: -2))
    book.request("1", "newco", space("A", 100, 200), "ann")
  })

  (records, viewer)
}

test "a change that comes before the job sees that a deadline has passed" {
  (pending, viewer) = with_open_offer()
  var records = copy pending
  _ = records.change(viewer, at(7), book => book.cut_occupancy("1", :remove))
  expect records.reservation(viewer, "1").status is :withdrawn
}

test "a Book is loaded with just its property's rights that haven't ended" {
  (standing, notice_until) = (each(Standing.all), each(9, 10, 11))
  option = Right { ..right(:expansion, space("A", 100, 200), (1, notice_until)), standing }
  var records = Records {}
  for property in ["towe", "tower", "tower2"] { records.rights.put((property, property), option) }
  if standing is :noticed {
    records.reservations.put(("tower", "notice"), Reservation {
      tenant: "holder",
      space: option.space,
      rank: option.rank("tower"),
      requested_by: "ann",
      exercises: "tower",
    })
  }

  is_needed = standing is :noticed or (standing is :held and notice_until >= 10)
  expect records.load("tower", at(10), day(10)).rights.keys()
    == if is_needed { ["tower"] } else { [] }
}

test "a right that has expired is loaded until its offer has lapsed" {
  var records = with_open_offer().0
  expect records.load("tower", at(91), day(91)).rights.has("senior")
  records.catch_up("tower", at(91))
  expect records.load("tower", at(91), day(91)).rights.is_empty()
}

test "an option is listed as void before the late job has saved that" {
  (saved, viewer) = with_open_offer()
  var records = copy saved
  _ = records.change(viewer, at(1), book => {
    book.record_occupancy("lease", Occupancy { tenant: "holder", space: space("B", 1, 3) })
    book.record_right("tied", Right { ..right(:expansion, space("C", 100, 200)), lease: "lease" })
  })

  today = each(3, 4, 99)
  listed = records.list_rights(viewer, at(today), Wanted {}, (_, it) => it.standing)
  expect listed.items == [:held, if today == 3 { :held } else { :void }]
}

fn Records.force_firm(edit self) {
  _ = @reservations.update(("tower", "1"), reservation => {
    reservation.offer = none
    reservation.status = :firm
  })

  @occupancies.put(("tower", "1"), Occupancy { tenant: "newco", space: space("A", 100, 200) })
}

test "the store refuses a firm reservation until the right is waived" {
  (before, _) = with_open_offer()
  expect not is_allowed(before, after => after.force_firm())
  expect is_allowed(before, after => {
    _ = after.rights.update(("tower", "senior"), senior => { senior.standing = :waived })
    after.force_firm()
  })
}

test "the store refuses a firm reservation that differs from its occupancy" {
  var before = with_open_offer().0
  before.force_firm()
  key = ("tower", "1")
  shorter = space("A", 100, 150)
  (ends_occupancy, ends_reservation) = (each(false, true), each(false, true))
  is_saved = is_allowed(before, after => {
    if ends_occupancy {
      _ = after.occupancies.update(key, it => { it.space = shorter })
    }

    if ends_reservation {
      _ = after.reservations.update(key, it => { it.space = shorter })
    }
  })

  expect is_saved == (ends_occupancy == ends_reservation)
  expect not is_allowed(before, after => after.occupancies.remove(key))
}

test "the store refuses to extend an occupancy over a live expansion, whoever made it" {
  var before = with_open_offer().0
  before.force_firm()
  if each(false, true) { before.reservations.remove(("tower", "1")) }
  (suite, last) = (each("A", "B"), each(209, 210))
  before.rights.put(("tower", "later"), right(:expansion, space(suite, 210, 300)))
  longer = space("A", 100, last)
  is_saved = is_allowed(before, after => {
    _ = after.occupancies.update(("tower", "1"), it => { it.space = longer })
    _ = after.reservations.update(("tower", "1"), it => { it.space = longer })
  })

  expect is_saved == (suite == "B" or last == 209)
}

test "the store judges each property's extensions by its own rights" {
  var before = Records {}
  for property in ["annex", "tower"] {
    before.occupancies.put((property, "1"), Occupancy { tenant: "acme", space: space("A", 1, 10) })
  }

  before.rights.put((each("annex", "tower"), "later"), right(:expansion, space("A", 11, 200)))
  expect not is_allowed(before, after => {
    for property in ["annex", "tower"] {
      _ = after.occupancies.update((property, "1"), it => { it.space = space("A", 1, 11) })
    }
  })
}

test "an extension that comes before the job doesn't bring back an option that's due to be void" {
  (saved, viewer) = with_open_offer()
  var records = copy saved
  _ = records.change(viewer, at(1), book => {
    book.record_occupancy("lease", Occupancy { tenant: "holder", space: space("B", 1, 3) })
    book.record_right("tied", Right { ..right(:expansion, space("C", 100, 200)), lease: "lease" })
  })

  today = each(3, 4)
  _ = records.change(viewer, at(today), book => book.extend_occupancy("lease", day(50)))
  expect records.rights.get(("tower", "tied"))?.standing
    == if today == 3 { Standing.held } else { Standing.void }
}

test "a change that comes before the job may make a reservation firm, and extend it too" {
  (saved, viewer) = with_open_offer()
  var before = copy saved
  later = right(:first_offer(5), space("A", 201, 300))
  _ = before.change(viewer, at(1), book => book.record_right("later", later))
  var after = copy before, tx = saved_state.fake_tx("ann", day(7).start_of_day())
  _ = after.change(viewer, at(7), book => book.extend_occupancy("1", day(250), Set.of(["later"])))
  after.check_rules(before, edit tx, _ => day(7))
  expect tx.broken_rule is none
}

test "the store refuses an offer that skips a senior right" {
  (before, _) = with_open_offer()
  granted = each(-3, -1)
  other = right(:renewal, space("A", 100, 200), granted: granted)
  is_offered = is_allowed(before, after => {
    after.rights.put(("tower", "other"), other)
    _ = after.reservations.update(
      ("tower", "1"),
      waiting => waiting.offer_to("other", other, day(1)),
    )
  })

  expect is_offered == (granted == -3)
}

// Ann made request 1, and is now an agent like Bo. Cy is the manager.
fn who_may(before: Records, make_edit: fn(edit Records)) -> List<Str> {
  var after = copy before
  make_edit(edit after)
  ["ann", "bo", "cy"].filter(who => {
    var tx = saved_state.fake_tx(who, day(1).start_of_day())
    after.check_author(before, edit tx, _ => who == "cy")
    tx.broken_rule is none
  })
}

test "the store lets only a manager change a right or an occupancy" {
  var before = with_open_offer().0
  key = ("tower", "senior")
  senior = before.rights.get(key) else panic("it was recorded")
  before.occupancies.put(key, Occupancy { tenant: "acme", space: space("B", 1, 10) })
  waived = Right { ..senior, standing: :waived }
  expect who_may(before, after => after.rights.put(key, waived)) == ["cy"]
  expect who_may(before, after => after.rights.put(("tower", "new"), senior)) == ["cy"]
  expect who_may(before, after => after.occupancies.remove(key)) == ["cy"]
  newcomer = Occupancy { tenant: "bolt", space: space("C", 1, 10) }
  expect who_may(before, after => after.occupancies.put(("tower", "new"), newcomer)) == ["cy"]
  expect who_may(before, after => after.force_firm()) == ["ann", "bo", "cy"]
}

test "the store lets only a manager answer an offer, though any change may close one" {
  (before, _) = with_open_offer()
  outcome = each(Outcome.all)
  allowed = who_may(before, after => {
    _ = after.reservations.update(("tower", "1"), it => it.close_offer(outcome, day(7)))
  })

  expect allowed == if outcome is :accepted | :declined { ["cy"] } else { ["ann", "bo", "cy"] }
}

test "the store lets an agent narrow or withdraw only their own request, and no notice" {
  var before = with_open_offer().0
  key = ("tower", "1")
  is_notice = each(false, true)
  if is_notice {
    _ = before.reservations.update(key, it => { it.exercises = "senior" })
  }

  narrows = each(false, true)
  allowed = who_may(before, after => {
    _ = after.reservations.update(key, it => {
      if narrows { it.space = space("A", 100, 150) } else { it.status = :withdrawn }
    })
  })

  expect allowed == if is_notice { ["cy"] } else { ["ann", "cy"] }
}

test "the store lets any change void a lease's right, but none void another or bring one back" {
  lease: Text? = each(none, some("lease"))
  held = Right { ..right(:expansion, space("A", 100, 200)), lease }
  voided = Right { ..held, standing: :void }
  key = ("tower", "option")
  var before = Records {}
  before.rights.put(key, held)
  expect is_allowed(before, after => after.rights.put(key, voided)) == (lease is not none)
  expect who_may(before, after => after.rights.put(key, voided)) == ["ann", "bo", "cy"]
  before.rights.put(key, voided)
  expect not is_allowed(before, after => after.rights.put(key, held))
}

test "the store refuses a right that's granted after today, unless it has it already" {
  granted = each(0, 1, 2, 99_999)
  key = ("tower", "option")
  option = right(:expansion, space("A", 100, 200), granted: granted)
  var before = Records {}
  expect is_allowed(before, after => after.rights.put(key, option)) == (granted <= 1)
  before.rights.put(key, option)
  expect is_allowed(before, after => after.rights.put(key, Right { ..option, standing: :waived }))
}
