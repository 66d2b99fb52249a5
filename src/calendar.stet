// Contracts speak of days, and a day begins and ends in the property's own time zone.
import time { Date }
import tzdata
import zone { Zone }

pub type TimeZone = Text where tzdata.load(it) is not none, "must be an IANA time zone"

// What day it is at a property.
pub type Now { pub readonly moment: Moment, pub readonly today: Date, local: Zone }

pub fn Now.new(moment: Moment, time_zone: TimeZone) -> Now {
  local = tzdata.load(time_zone) else panic("a TimeZone can be loaded")
  Now { moment, today: local.to_local(moment).date, local }
}

pub fn Now.day_of(self, moment: Moment) -> Date { @local.to_local(moment).date }

// The moment at which `day` is over at the property, or none for the calendar's last day.
pub fn Now.end_of(self, day: Date) -> Moment? { @local.start_of_day(try day.plus_days(1)) }
