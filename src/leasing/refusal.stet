// Why a change to a Book can be refused. A case's name is the error's code in the API.
pub table Refusal    | status: u16 | reason: Literal {
  not_found          | 404         | "it wasn't found"
  occupied           | 409         | "some of that space is occupied"
  not_in_term        | 409         | "that day isn't in the term"
  option_ended       | 409         | "the option has expired, is void, or has been waived or exercised"
  in_the_past        | 409         | "that term is in the past, or has begun"
  not_pending        | 409         | "the reservation is no longer pending"
  no_offer           | 409         | "that option has no open offer for this reservation"
  needs_offer        | 409         | "a right of first offer is used by accepting an offer"
  too_early          | 409         | "the option's dates for notice haven't begun"
  notice_pending     | 409         | "notice has been given, and its reservation is pending"
  all_or_none        | 409         | "a tenant's notice is for all of the option's space"
  not_narrower       | 409         | "the new space has to be within the old one"
  unknown_lease      | 400         | "this property has no such occupancy"
  wrong_tenant       | 409         | "that lease is another tenant's"
  lease_ended        | 409         | "that lease has run out"
  gap                | 409         | "a renewal has to begin the day after one of its lease's terms ends"
  needs_earlier_term | 409         | "the term before this one has to be renewed first"
  has_options        | 409         | "that would void options: ?keep_options=true keeps them if it can, and ?void_options=true gives them up"
  not_later          | 409         | "that day is before the occupancy's last day"
  has_renewal        | 409         | "that would leave no days for the renewal that comes next"
  option_in_way      | 409         | "options are in the way, so list in `declined` any first offers that said no"
}
