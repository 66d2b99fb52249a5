// These tests break each rule on purpose, as those in records.tests do.

// Ann manages the tower, where Bo is an agent. Bo manages the annex.
fn is_allowed(who: Str, make_edit: fn(edit State)) -> Bool {
  var before = State {}
  before.properties.put("tower", Property { name: "Tower", time_zone: "UTC", creator: "bo" })
  before.properties.put("annex", Property { name: "Annex", time_zone: "UTC", creator: "bo" })
  before.people.put(("tower", "ann"), :manager)
  before.people.put(("tower", "bo"), :agent)
  before.people.put(("annex", "bo"), :manager)
  var after = copy before, tx = saved_state.fake_tx(who, Moment.epoch())
  make_edit(edit after)
  saved_state.run_rules(before, after, edit tx)
  tx.broken_rule is none
}

test "the store lets only a property's manager change its people or add suites" {
  who = each("ann", "bo", "")
  expect is_allowed(who, state => state.people.put(("tower", "bo"), :manager)) == (who == "ann")
  expect is_allowed(who, state => state.people.remove(("tower", "bo"))) == (who == "ann")
  expect is_allowed(who, state => state.suites.put(("tower", "A"), Suite {})) == (who == "ann")
}
