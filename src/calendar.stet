// Contracts speak of days, and a day begins and ends in the property's own time zone.
import tzdata

pub type TimeZone = Text where tzdata.load(it) is not none, "must be an IANA time zone"
