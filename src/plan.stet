// What the writer has promised the readers, and when the writer's day begins.
import time
import zone

pub type WordCount = Int where it >= 1

pub data Plan {
  daily: WordCount = 4000,        // what readers are owed each day
  installment: WordCount = 2000,  // the length of the shortest finished chapter
  day_starts: time.TimeOfDay = time.TimeOfDay { hour: 0, minute: 0, second: 0, ms: 0 },
}

// Returns the day that a moment counts for. The hours before `day_starts` belong to the day before.
pub fn Plan.date_of(self, moment: Moment, local: zone.Zone) -> time.Date {
  clock = local.to_local(moment)
  if clock.time >= @day_starts { return clock.date }
  clock.date.plus_days(-1) else panic("the clock is before the year 0")
}

test "the small hours can count for the day before, in the writer's own zone" {
  beijing = zone.parse_posix("CST-8") else panic("it's a valid zone")
  night = Moment.from_ms(1_800_039_600_000)  // It's 03:00 on January 16 in Beijing.
  expect "{Plan {}.date_of(night, beijing)}" == "2027-01-16"

  owl = Plan { day_starts: time.TimeOfDay { hour: 4, minute: 0, second: 0, ms: 0 } }
  expect "{owl.date_of(night + 59m, beijing)}" == "2027-01-15"
  expect "{owl.date_of(night + 1h, beijing)}" == "2027-01-16"
}
