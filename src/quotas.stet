// How much may be stored. Since a change settles its property's whole Book, the quotas also bound
// how long other writers wait for it.
import error
import time { Date }
import ./leasing/book { Book, is_in_force }
import ./leasing/right { Right }

pub const properties_per_creator = 100
pub const suites_per_space = 100

// These are for each property.
pub const people = 1_000
pub const suites = 5_000
pub const reservations_per_person = 10_000
const options = 2_000  // Those that have ended don't count.
const occupancies = 5_000
const pending_requests = 100
const pending_notices = 100

// A suite counts once for each occupancy and pending reservation that names it, and for each
// option that ties it up.
const suite_mentions = 30_000

// Options may have this many even if that's used up, so that agents can't crowd out a tenant.
const mentions_kept_for_options = 10_000

// Fails unless `total`, which includes what's being added, is within `quota`.
pub fn enforce(total: Int, quota: Int, what: Literal) {
  if total > quota {
    fail error.conflict("the limit is {quota} {what}", code: "over_quota")
  }
}

// Each of these is given the Book as it is after the addition.
pub fn check_new_option(book: Book) {
  spec in_use = book.rights.count((_, it) => is_in_force(it, book.today))

  // No occupancy, reservation or ended option can keep an option out of the room that's kept for
  // options.
  claim if in_use <= options
      and option_mentions(book.rights, book.today) <= mentions_kept_for_options {
    succeeds
  }

  claim if in_use > options { fails }

  counted = book.rights.count((_, it) => it.is_live_or_noticed(book.today))
  enforce(counted, options, "options for each property")
  if option_mentions(book.rights, book.today) > mentions_kept_for_options { check_mentions(book) }
}

pub fn check_new_occupancy(book: Book) {
  enforce(book.occupancies.size, occupancies, "occupancies for each property")
  check_mentions(book)
}

pub fn check_new_request(book: Book) {
  pending = book.reservations.count((_, it) => it.status is :pending and it.exercises is none)
  enforce(pending, pending_requests, "pending requests for each property")
  check_new_occupancy(book)
}

// Notices have a quota of their own, so that agents can't crowd out a tenant.
pub fn check_new_notice(book: Book) {
  pending = book.reservations.count((_, it) => it.status is :pending and it.exercises is not none)
  enforce(pending, pending_notices, "pending notices for each property")
}

fn check_mentions(book: Book) {
  var mentions = option_mentions(book.rights, book.today)
  for _, it in book.occupancies { mentions += it.space.suites.size }
  for _, it in book.reservations {
    if it.status is :pending { mentions += it.space.suites.size }
  }

  enforce(mentions, suite_mentions, "mentions of suites for each property")
}

fn option_mentions(rights: Map<Text, Right>, today: Date) -> Int {
  rights.map((_, it) => if it.ties_up_space(today) { it.space.suites.size } else { 0 }).sum()
}
