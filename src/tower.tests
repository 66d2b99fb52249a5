// The property that the tests with real dates share, and Acme's lease there. Each of those tests
// begins on 2027-03-01.
import json
import ./bodies { expansion, renewal, senior_grant, tenancy }
import ./clients { Office, open_office }
import ./leasing/samples { dated }

pub fn open_tower(name: Str = "ann", time_zone: Str = "UTC") -> Office {
  open_office(name, time_zone, suites: ["400", "410", "420"])
}

// Acme occupies suite 400 until the end of 2027. Returns the id of that lease.
pub fn let_to_acme(tower: Office) -> Text {
  tower.add("occupancies", tenancy("Acme", dated(["400"], "2023-01-01", "2027-12-31")))
}

// The ids of Acme's lease and its options.
pub data Acme { lease: Text, term_1: Text, term_2: Text, expansion: Text }

// The same lease, with renewals for 2028 to 2032 and 2033 to 2037, and an expansion into 410.
pub fn let_with_options(tower: Office) -> Acme {
  lease = let_to_acme(tower)
  Acme {
    lease,
    term_1: tower.record(renewal(), lease).text_at("id"),
    term_2: tower.record(second_term(), lease).text_at("id"),
    expansion: tower.record(expansion_into("410"), lease).text_at("id"),
  }
}

pub fn second_term() -> json.Writer { renewal("2033-01-01", "2037-12-31", "2032-06-30") }

pub fn expansion_into(suite: Str) -> json.Writer {
  expansion("Acme", dated([suite], "2030-01-01", "2037-12-31"), "2029-06-30")
}

// Bolt has an older option on suite 400 for 2028, with no lease.
pub fn record_bolts_option(tower: Office) {
  year = dated(["400"], "2028-01-01", "2028-12-31")
  _ = tower.add("options", expansion("Bolt", year, "2028-01-15", senior_grant))
}

// Request A meets term 2, and request B meets the expansion. Returns their routes.
pub fn request_a_and_b(tower: Office) -> (Text, Text) {
  a = tower.request(dated(["400"], "2034-01-01", "2034-12-31"))
  (a, tower.request(dated(["410"], "2030-01-01", "2030-12-31")))
}
