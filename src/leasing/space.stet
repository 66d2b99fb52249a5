// Space is what's occupied, claimed and requested: some suites, for a run of days.
import json { Json }
import time { Date }
import ./days { Days }

// Both the first and the last day are included.
pub data Space { suites: Set<Text>, first_day: Date, last_day: Date }
  where first_day <= last_day, "last_day can't be before first_day"

pub Space is Json

pub spec fn Space.includes(self, suite: Text, day: Date) -> Bool {
  @suites.has(suite) and @first_day <= day <= @last_day
}

// Whether it has this suite on any of these days.
pub spec fn Space.touches(self, suite: Text, run: Days) -> Bool {
  @suites.has(suite) and @first_day <= run.last_day and run.first_day <= @last_day
}

// Whether some suite is in both spaces on some day.
pub spec fn collide(a: Space, b: Space) -> Bool {
  a.first_day <= b.last_day
    and b.first_day <= a.last_day
    and any suite in a.suites { b.suites.has(suite) }
}

// `part` has just the suites and the days that are in both `a` and `b`.
pub spec fn is_shared_part(part: Space, a: Space, b: Space) -> Bool {
  part.first_day == max(a.first_day, b.first_day)
    and part.last_day == min(a.last_day, b.last_day)
    and every suite: Text {
      part.suites.has(suite) == (a.suites.has(suite) and b.suites.has(suite))
    }
}

// `whole` has every suite and every day that `part` has.
pub spec fn is_within(part: Space, whole: Space) -> Bool {
  whole.first_day <= part.first_day
    and part.last_day <= whole.last_day
    and every suite in part.suites { whole.suites.has(suite) }
}

// `collide` misses no suite and no day.
pub proof fn sharing_a_day_collides(a: Space, b: Space, suite: Text, day: Date) {
  claim if a.includes(suite, day) and b.includes(suite, day) { collide(a, b) }
}

pub fn Space.overlaps(self, other: Space) -> Bool {
  claim result == collide(self, other)

  @first_day <= other.last_day and other.first_day <= @last_day and @suites.has_any(other.suites)
}

pub fn Space.contains(self, other: Space) -> Bool {
  claim result == is_within(other, self)

  @first_day <= other.first_day and other.last_day <= @last_day and @suites.has_all(other.suites)
}

// Whether it begins on the day after `earlier` ends, whatever their suites.
pub fn Space.follows(self, earlier: Space) -> Bool {
  @first_day.day_number() == earlier.last_day.day_number() + 1
}

// Returns the part that's in both spaces, or none if they don't overlap.
pub fn Space.shared_with(self, other: Space) -> Space? {
  claim (result is not none) == collide(self, other)
  claim if result is some(part) { is_shared_part(part, self, other) }

  if not @overlaps(other) { return none }
  Space {
    suites: @suites.intersection(other.suites),
    first_day: max(@first_day, other.first_day),
    last_day: min(@last_day, other.last_day),
  }
}

// The number of suites times the number of days.
pub fn Space.suite_days(self) -> Int {
  @suites.size * (time.days_between(@first_day, @last_day) + 1)
}

pub fn Space.days(self) -> Days { Days { first_day: @first_day, last_day: @last_day } }
