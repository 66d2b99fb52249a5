// The bodies of the requests that the tests send. A json.Writer is left open, so that a test can
// put more fields in it. The fields are spelled out here, so that the tests notice a renamed one.
import json
import time { Date }
import ./leasing/samples { date, dated, day }
import ./leasing/space { Space }

pub fn person(account: Str, role: Str) -> Text {
  json.object().put("account", account).put("role", role).finish()
}

// For an end or an extension.
pub fn until(last_day: Str) -> json.Writer { json.object().put("last_day", last_day) }

// For an occupancy or a request.
pub fn tenancy(tenant: Str, area: Space) -> json.Writer {
  json.object()
    .put("tenant", tenant)
    .put("suites", area.suites.keys())
    .put("first_day", area.first_day)
    .put("last_day", area.last_day)
}

// The default dates are those of `samples.right`.
pub fn option(
  tenant: Str,
  kind: Str,
  area: Space,
  notice_until: Date = day(90),
  granted_on: Date = day(-100),
  notice_from: Date = day(1),
) -> json.Writer {
  tenancy(tenant, area)
    .put("kind", kind)
    .put("granted_on", granted_on)
    .put("notice_from", notice_from)
    .put("notice_until", notice_until)
}

// The rest are options of each kind, with dates like a real contract's.
const usual_grant = "2022-10-01"
pub const senior_grant = "2020-01-01"
const notice_opens = date("2027-01-01")

// It's for suite 400.
pub fn renewal(
  first_day: Str = "2028-01-01",
  last_day: Str = "2032-12-31",
  notice_until: Str = "2027-06-30",
  tenant: Str = "Acme",
  granted_on: Str = usual_grant,
) -> json.Writer {
  term = dated(["400"], first_day, last_day)
  option(tenant, "renewal", term, date(notice_until), date(granted_on), notice_opens)
}

pub fn expansion(
  tenant: Str,
  area: Space,
  notice_until: Str,
  granted_on: Str = usual_grant,
) -> json.Writer {
  option(tenant, "expansion", area, date(notice_until), date(granted_on), notice_opens)
}

// It lasts until 2040, and its tenant has 10 days to answer.
pub fn first_offer(tenant: Str, suite: Str, granted_on: Str = usual_grant) -> json.Writer {
  term = dated([suite], "2027-01-01", "2040-12-31")
  option(tenant, "first_offer", term, date("2039-12-31"), date(granted_on), notice_opens)
    .put("response_days", 10)
}
