// A right is a tenant's option to claim some space. The API calls it an option.
import time { Date }
import ./refusal { Refusal }
import ./space { Space }

pub type ResponseDays = Int where it >= 1

// A tenant may renew or expand of their own accord. A right of first offer is used only by
// accepting an offer, and holds the number of days that the tenant has to answer one.
pub type Kind = renewal | expansion | first_offer(ResponseDays)

// A right is `noticed` while its tenant's notice waits for senior rights. It's `void` once it
// has lost its lease, or the term that it follows.
pub type Standing = held | noticed | exercised | waived | void

pub data Right {
  tenant: Text,
  kind: Kind,
  space: Space,
  granted_on: Date,
  notice_from: Date,
  notice_until: Date,
  standing: Standing = :held,
  lease: Text? = none,  // The id of the lease that granted it, if it ends with that lease.
} where notice_from <= notice_until

// A right and its id.
pub data Holder { id: Str, right: read Right }

// A place in the line for a space, where the lower rank goes first. Rights go by the day that they
// were granted, and agents' requests come after all of them. Later ids sort after earlier ones, so
// a tie goes to whichever was recorded first.
pub data Rank { day: Int, id: Text }
pub Rank is Ordered

pub fn Rank.of_request(id: Str) -> Rank { Rank { day: Int.max_value(), id } }

// The rank of a request that hasn't been made yet. Ids are hex digits, which sort before a tilde.
pub fn Rank.last() -> Rank { Rank.of_request("~") }

pub fn Right.rank(self, id: Str) -> Rank { Rank { day: @granted_on.day_number(), id } }

// The id of the lease that it would renew, if any.
pub fn Right.renews(self) -> Str? {
  if @kind is :renewal and @lease is some(lease) { lease } else { none }
}

// The API's status `live`. A right is live even before its dates for notice have begun.
pub fn Right.is_live(self, today: Date) -> Bool { @standing is :held and today <= @notice_until }

// Any other right has ended. A notice keeps its right from ending, even after the last day for
// notice.
pub fn Right.is_live_or_noticed(self, today: Date) -> Bool {
  @standing is :noticed or @is_live(today)
}

// Whether a reservation has to clear it. A noticed right does this only until its last day for
// notice, and then just its notice holds its place.
pub fn Right.ties_up_space(self, today: Date) -> Bool {
  @standing is :held | :noticed and today <= @notice_until
}

// Why the tenant can't claim the space today, or none if they can.
pub fn Right.notice_refusal(self, today: Date) -> Refusal? {
  claim (result is none) == (@standing is :held and @notice_from <= today <= @notice_until)

  if @standing is :noticed { return :notice_pending }
  if not @is_live(today) { return :option_ended }
  if today < @notice_from { :too_early } else { none }
}

// The last day to answer an offer that opens today.
pub fn Right.deadline(self, today: Date) -> Date {
  claim result <= @notice_until
  claim if @kind is not :first_offer(_) { result == @notice_until }

  // An offer that's made early doesn't use up the tenant's days.
  claim if @kind is :first_offer(days) and result != @notice_until {
    result.day_number() == max(today, @notice_from).day_number() + days
  }

  claim if @kind is :first_offer(days) {
    result.day_number() <= max(today, @notice_from).day_number() + days
  }

  :first_offer(days) = @kind else return @notice_until
  start = max(today, @notice_from)
  if time.days_between(start, @notice_until) <= days { return @notice_until }
  start.plus_days(days) else panic("it's before notice_until")
}

pub proof fn earlier_grants_rank_first(earlier: Right, a: Str, later: Right, b: Str) {
  claim if earlier.granted_on < later.granted_on { earlier.rank(a) < later.rank(b) }
}

pub proof fn every_right_ranks_before_a_request(right: Right, right_id: Str, request_id: Str) {
  claim right.rank(right_id) < Rank.of_request(request_id)
}

// The server's ids are hex digits.
pub proof fn every_request_ranks_before_an_inquiry(id: Str) {
  claim if id.size > 0 and id[0] is '0'..='9' | 'a'..='f' { Rank.of_request(id) < Rank.last() }
}
