// Contracts speak of days, and a day begins and ends in the property's own time zone.
import time { Date }
import tzdata

pub type TimeZone = Text where tzdata.load(it) is not none, "must be an IANA time zone"

// What day it is at a property.
pub type Now { pub readonly today: Date }

pub fn Now.new(moment: Moment, time_zone: TimeZone) -> Now {
  local = tzdata.load(time_zone) else panic("a TimeZone can be loaded")
  Now { today: local.to_local(moment).date }
}
