// The bodies of options whose dates are like a real contract's.
import json

fn terms(kind: Str, suites: [Str], term: (Str, Str), notice: (Str, Str)) -> json.Writer {
  json.object()
    .put("tenant", "Acme")
    .put("kind", kind)
    .put("suites", suites)
    .put("first_day", term.0)
    .put("last_day", term.1)
    .put("notice_from", notice.0)
    .put("notice_until", notice.1)
}

pub fn expansion(
  suites: [Str],
  granted_on: Str = "2025-01-01",
  notice_until: Str = "2034-06-30",
) -> Text {
  terms("expansion", suites, ("2035-01-01", "2037-12-31"), ("2026-01-01", notice_until))
    .put("granted_on", granted_on)
    .finish()
}

// It expired years before the tests begin.
pub fn old_option(suites: [Str]) -> Text {
  terms("expansion", suites, ("2020-01-01", "2022-12-31"), ("2016-01-01", "2019-06-30"))
    .put("granted_on", "2015-01-01")
    .finish()
}

pub fn first_offer(suites: [Str]) -> Text {
  terms("first_offer", suites, ("2026-01-01", "2040-12-31"), ("2026-01-01", "2039-12-31"))
    .put("granted_on", "2023-01-01")
    .put("response_days", 10)
    .finish()
}
