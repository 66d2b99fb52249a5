// How much may be stored. The quotas keep one customer from filling the server.
import error

pub const properties_per_creator = 100
pub const suites_per_space = 100

// These are for each property.
pub const people = 1_000
pub const suites = 5_000

// Fails unless `total`, which includes what's being added, is within `quota`.
pub fn enforce(total: Int, quota: Int, what: Literal) {
  if total > quota {
    fail error.conflict("the limit is {quota} {what}", code: "over_quota")
  }
}
