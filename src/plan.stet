// What the writer has promised the readers, and when the writer's day begins.
part plan_proofs

import time
import zone

pub type WordCount = Int where it >= 1

// They're in the order of `Date.weekday`.
pub type Weekday = mon | tue | wed | thu | fri | sat | sun

pub fn weekday_of(date: time.Date) -> Weekday {
  claim Int(result) + 1 == date.weekday()

  Weekday.all[date.weekday() - 1]
}

// `amounts` has what's owed on the days that don't follow `daily`. It's all saved as its text.
pub data ReleaseDays { days: List<Weekday>, amounts: Map<Weekday, WordCount> = Map() }
  where not days.is_empty()

pub ReleaseDays is Shown {
  fn text(self) -> Text {
    @days
      .map(day => if @amounts.get(day) is some(amount) { "{day.name}={amount}" } else { day.name })
      .join(",")
  }
}

pub ReleaseDays is FromText {
  misfit = "must be `all`, or days from mon to sun, as in mon,wed,sat=8000. A day can have only one amount, of at least 1"

  fn read(text: Str) -> ReleaseDays? {
    if text == "all" { return ReleaseDays { days: Weekday.all } }
    var named = List<Weekday>(), amounts = Map<Weekday, WordCount>()
    for item in text.split(',') {
      (name, figure) = item.cut('=')
      day = try Weekday.from_name(name)
      amount = if figure is some(digits) {
        some(try WordCount.of(try digits.to_int()))
      } else {
        none
      }

      if named.has(day) and amounts.get(day) != amount { return none }
      named.push(day)
      if amount is some(own) { amounts[day] = own }
    }

    ReleaseDays { days: Weekday.all.filter(day => named.has(day)), amounts }
  }
}

// Returns the first release day from this date on, or none if the calendar ends before it.
pub fn ReleaseDays.first_from(self, start: time.Date) -> time.Date? {
  claim if result is some(found) {
    days_between(start, found) >= 0
      and @days.has(weekday_of(found))
      and every offset in 0..days_between(start, found) {
        not @days.has(weekday_after(weekday_of(start), offset))
      }
  }

  var date = start
  while not @days.has(weekday_of(date)) { date = try date.plus_days(1) }

  date
}

pub data Plan {
  daily: WordCount = 4000,        // the goal, and what's owed on a release day with no amount
  installment: WordCount = 2000,  // the length of the shortest finished chapter
  day_starts: time.TimeOfDay = time.TimeOfDay { hour: 0, minute: 0, second: 0, ms: 0 },
  release_days: ReleaseDays = ReleaseDays { days: [:mon, :tue, :wed, :thu, :fri, :sat, :sun] },
}

// Returns what readers are owed on a day of the week, which is nothing unless it's a release day.
pub fn Plan.owed_on(self, day: Weekday) -> Int {
  claim result >= 0 and (result > 0) == @release_days.days.has(day)
  claim if result > 0 {
    if @release_days.amounts.has(day) {
      result == @release_days.amounts[day]
    } else {
      result == @daily
    }
  }

  if not @release_days.days.has(day) { return 0 }
  @release_days.amounts.get(day) else @daily
}

// Returns what's owed on each of the seven days from this one.
pub fn Plan.week_from(self, first: Weekday) -> List<Int> {
  claim result.size == 7
  claim every offset, owed in result { owed == @owed_on(weekday_after(first, offset)) }

  List.filled_by(7, offset => @owed_on(Weekday.all[(Int(first) + offset) % 7]))
}

// Returns the day that a moment counts for. The hours before `day_starts` belong to the day before.
pub fn Plan.date_of(self, moment: Moment, local: zone.Zone) -> time.Date {
  clock = local.to_local(moment)
  if clock.time >= @day_starts { return clock.date }
  clock.date.plus_days(-1) else panic("the clock is before the year 0")
}

test "the small hours can count for the day before, in the writer's own zone" {
  beijing = zone.parse_posix("CST-8") else panic("it's a valid zone")
  night = Moment.from_ms(1_800_039_600_000)  // It's 03:00 on January 16 in Beijing.
  expect "{Plan {}.date_of(night, beijing)}" == "2027-01-16"

  owl = Plan { day_starts: time.TimeOfDay { hour: 4, minute: 0, second: 0, ms: 0 } }
  expect "{owl.date_of(night + 59m, beijing)}" == "2027-01-15"
  expect "{owl.date_of(night + 1h, beijing)}" == "2027-01-16"
}

test "release days can be in any order, and repeats are ignored" {
  expect ReleaseDays.read(each("mon,thu", "thu,mon", "thu,mon,thu"))?.days == [:mon, :thu]
  expect ReleaseDays.read(each("all", "sun,sat,fri,thu,wed,tue,mon")) == Plan {}.release_days
  expect ReleaseDays.read(each("", ",", "mon,", "mon,funday", "monday", "Mon", "all,mon")) is none
}

test "a day can have an amount, which is any number that --daily takes" {
  expect ReleaseDays.read(each("mon,sat=90", "sat=+90,mon", "sat=90,mon,sat=090,mon"))
    == ReleaseDays { days: [:mon, :sat], amounts: Map.of_pairs([(Weekday.sat, 90)]) }
  amount = each(1, Int.max_value())
  expect ReleaseDays.read("sun={amount}")?.amounts.get(:sun) == amount
}

test "a bad amount is refused, and so is one on `all`, or a day that's named in two ways" {
  bad = each("0", "-1", "", "lots", " 9", "9.0", "8,000", "9=9", "9223372036854775808")
  expect ReleaseDays.read("sat={bad}") is none
  expect ReleaseDays.read(each("all=100", "=9", "sat=90,sat=100", "sat,sat=70", "sat=70,mon,sat"))
    is none
}

test "release days read back from the text that they're saved as" (
  named: Map<Weekday, WordCount?>,
) {
  days = Weekday.all.filter(day => named.has(day))
  if days.is_empty() { return }
  var amounts = Map<Weekday, WordCount>()
  for day, amount in named {
    if amount is some(own) { amounts[day] = own }
  }

  saved = ReleaseDays { days, amounts }
  expect ReleaseDays.read("{saved}") == saved
}
