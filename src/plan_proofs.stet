// What a stretch of days owes, which is how claims compare the reserve with the schedule.
part of plan

pub spec fn weekday_after(first: Weekday, offset: Int) -> Weekday {
  Weekday.all[(Int(first) + offset).floor_mod(7)]
}

pub spec fn days_between(start: time.Date, end: time.Date) -> Int {
  time.epoch_day(end) - time.epoch_day(start)
}

// Returns all that's owed in a stretch of `size` days.
pub spec fn owed_in(promise: Plan, first: Weekday, size: Int) -> Int {
  if size <= 0 { return 0 }
  owed_in(promise, first, size - 1) + promise.owed_on(weekday_after(first, size - 1))
}

// Returns how many of those are release days.
pub spec fn release_days_in(promise: Plan, first: Weekday, size: Int) -> Int {
  if size <= 0 { return 0 }
  is_release_day = promise.release_days.days.has(weekday_after(first, size - 1))
  release_days_in(promise, first, size - 1) + if is_release_day { 1 } else { 0 }
}

// A longer stretch owes more just when it has more release days.
pub proof fn stretches_grow(promise: Plan, first: Weekday, shorter: Int, longer: Int) {
  require 0 <= shorter <= longer

  spec more_days =
    release_days_in(promise, first, longer) - release_days_in(promise, first, shorter)
  spec more_owed = owed_in(promise, first, longer) - owed_in(promise, first, shorter)
  claim more_days >= 0 and more_owed >= 0 and (more_days == 0) == (more_owed == 0)
  claim if every offset in shorter..longer {
    not promise.release_days.days.has(weekday_after(first, offset))
  } {
    more_days == 0
  }

  claim if promise.release_days.amounts.is_empty() { more_owed == more_days * promise.daily }

  if shorter < longer { stretches_grow(promise, first, shorter, longer - 1) }
}

proof fn next_week_repeats(promise: Plan, first: Weekday, size: Int) {
  require size >= 0
  claim owed_in(promise, first, size + 7)
    == owed_in(promise, first, size) + owed_in(promise, first, 7)
  claim release_days_in(promise, first, size + 7)
    == release_days_in(promise, first, size) + release_days_in(promise, first, 7)

  if size > 0 { next_week_repeats(promise, first, size - 1) }
}

pub proof fn weeks_repeat(promise: Plan, first: Weekday, weeks: Int, rest: Int) {
  require weeks >= 0, rest >= 0
  claim owed_in(promise, first, 7 * weeks + rest)
    == weeks * owed_in(promise, first, 7) + owed_in(promise, first, rest)
  claim release_days_in(promise, first, 7 * weeks + rest)
    == weeks * release_days_in(promise, first, 7) + release_days_in(promise, first, rest)

  if weeks > 0 {
    weeks_repeat(promise, first, weeks - 1, rest)
    next_week_repeats(promise, first, 7 * (weeks - 1) + rest)
  }
}

// Nothing is owed from a date until its first release day.
pub proof fn nothing_is_skipped(promise: Plan, start: time.Date, from: time.Date, to: time.Date) {
  spec (first, before, after) =
    (weekday_of(start), days_between(start, from), days_between(start, to))

  require 0 <= before <= after
  require every offset in 0..days_between(from, to) {
    not promise.release_days.days.has(weekday_after(weekday_of(from), offset))
  }

  claim release_days_in(promise, first, after) == release_days_in(promise, first, before)
  claim owed_in(promise, first, after) == owed_in(promise, first, before)

  prove every offset in before..after {
    not promise.release_days.days.has(weekday_after(first, offset))
  } by {
    prove weekday_after(first, offset) == weekday_after(weekday_of(from), offset - before)
  }

  // So the longer stretch has no more release days, and owes no more.
  stretches_grow(promise, first, before, after)
}

// A release day adds itself, and what it owes, to the stretch before it.
pub proof fn adds_a_day(promise: Plan, start: time.Date, date: time.Date) {
  spec (first, size) = (weekday_of(start), days_between(start, date))

  require size >= 0, promise.release_days.days.has(weekday_of(date))

  claim release_days_in(promise, first, size + 1) == release_days_in(promise, first, size) + 1
  claim owed_in(promise, first, size + 1)
    == owed_in(promise, first, size) + promise.owed_on(weekday_of(date))
}
