// These tests break each stored rule on purpose. The routes never do, so nothing else would notice
// if a rule were weakened.
import ./leasing/samples { day, space }

fn is_allowed(before: Records, make_edit: fn(edit Records)) -> Bool {
  var after = copy before, tx = saved_state.fake_tx("ann", day(1).start_of_day())
  make_edit(edit after)
  after.check_rules(before, edit tx)
  tx.broken_rule is none
}

test "the store refuses a second occupant, but only in the same property" {
  var before = Records {}
  before.occupancies.put(("tower", "1"), Occupancy { tenant: "acme", space: space("AB", 1, 10) })
  second = Occupancy { tenant: "bolt", space: space("B", 10, 20) }
  expect not is_allowed(before, after => after.occupancies.put(("tower", "2"), second))
  expect is_allowed(before, after => after.occupancies.put(("annex", "2"), second))
}
