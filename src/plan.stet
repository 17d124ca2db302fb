// What the writer has promised the readers, and when the writer's day begins.
import time
import zone

pub type WordCount = Int where it >= 1

// They're in the order of `Date.weekday`.
pub type Weekday = mon | tue | wed | thu | fri | sat | sun

pub data ReleaseDays { days: List<Weekday> } where not days.is_empty()

pub ReleaseDays is Shown {
  fn text(self) -> Text { @days.map(day => day.name).join(",") }
}

pub ReleaseDays is FromText {
  misfit = "must be `all`, or days from mon to sun, as in mon,wed,fri"

  fn read(text: Str) -> ReleaseDays? {
    if text == "all" { return ReleaseDays { days: Weekday.all } }
    var named = List<Weekday>()
    for name in text.split(',') { named.push(try Weekday.from_name(name)) }
    ReleaseDays { days: Weekday.all.filter(day => named.has(day)) }
  }
}

// Returns the first release day from this date on, or none if the calendar ends before it.
pub fn ReleaseDays.first_from(self, start: time.Date) -> time.Date? {
  var date = start
  while not @days.has(Weekday.all[date.weekday() - 1]) { date = try date.plus_days(1) }
  date
}

pub data Plan {
  daily: WordCount = 4000,        // what readers are owed each release day
  installment: WordCount = 2000,  // the length of the shortest finished chapter
  day_starts: time.TimeOfDay = time.TimeOfDay { hour: 0, minute: 0, second: 0, ms: 0 },
  release_days: ReleaseDays = ReleaseDays { days: [:mon, :tue, :wed, :thu, :fri, :sat, :sun] },
}

// Returns the day that a moment counts for. The hours before `day_starts` belong to the day before.
pub fn Plan.date_of(self, moment: Moment, local: zone.Zone) -> time.Date {
  clock = local.to_local(moment)
  if clock.time >= @day_starts { return clock.date }
  clock.date.plus_days(-1) else panic("the clock is before the year 0")
}

test "the small hours can count for the day before, in the writer's own zone" {
  beijing = zone.parse_posix("CST-8") else panic("it's a valid zone")
  night = Moment.from_ms(1_800_039_600_000)  // It's 03:00 on January 16 in Beijing.
  expect "{Plan {}.date_of(night, beijing)}" == "2027-01-16"

  owl = Plan { day_starts: time.TimeOfDay { hour: 4, minute: 0, second: 0, ms: 0 } }
  expect "{owl.date_of(night + 59m, beijing)}" == "2027-01-15"
  expect "{owl.date_of(night + 1h, beijing)}" == "2027-01-16"
}

test "release days can be in any order, and repeats are ignored" {
  expect ReleaseDays.read(each("mon,thu", "thu,mon", "thu,mon,thu"))?.days == [:mon, :thu]
  expect ReleaseDays.read(each("all", "sun,sat,fri,thu,wed,tue,mon")) == Plan {}.release_days
  expect ReleaseDays.read(each("", ",", "mon,", "mon,funday", "monday", "Mon", "all,mon")) is none
}
