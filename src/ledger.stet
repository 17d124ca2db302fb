// The daily figures. They're kept like accounts: every word that enters or leaves the manuscript
// is in exactly one column.
import bytes { Bytes }
import time

pub data Tally {
  fresh: Size = 0,      // new words that replace nothing
  revised: Size = 0,    // new words in place of old ones
  moved_in: Size = 0,   // words that came from elsewhere in the manuscript
  restored: Size = 0,   // deleted words that were put back
  cut: Size = 0,        // words that were deleted
  replaced: Size = 0,   // words that gave way to a revision
  moved_out: Size = 0,  // words that are now elsewhere in the manuscript
}

pub fn Tally.additions(self) -> Int { @fresh + @revised + @moved_in + @restored }
pub fn Tally.removals(self) -> Int { @cut + @replaced + @moved_out }

pub spec fn growth(tally: Tally) -> Int {
  (tally.fresh + tally.revised + tally.moved_in + tally.restored)
    - (tally.cut + tally.replaced + tally.moved_out)
}

pub spec fn is_sum(sum: Tally, first: Tally, second: Tally) -> Bool {
  sum.fresh == first.fresh + second.fresh
    and sum.revised == first.revised + second.revised
    and sum.moved_in == first.moved_in + second.moved_in
    and sum.restored == first.restored + second.restored
    and sum.cut == first.cut + second.cut
    and sum.replaced == first.replaced + second.replaced
    and sum.moved_out == first.moved_out + second.moved_out
}

pub fn Tally.plus(self, other: Tally) -> Tally {
  claim growth(result) == growth(self) + growth(other)
  claim is_sum(result, self, other)

  Tally {
    fresh: @fresh + other.fresh,
    revised: @revised + other.revised,
    moved_in: @moved_in + other.moved_in,
    restored: @restored + other.restored,
    cut: @cut + other.cut,
    replaced: @replaced + other.replaced,
    moved_out: @moved_out + other.moved_out,
  }
}

// Returns none if a column would go below zero.
pub fn Tally.minus(self, other: Tally) -> Tally? {
  claim if result is some(rest) {
    growth(rest) == growth(self) - growth(other) and is_sum(self, rest, other)
  }

  Tally {
    fresh: try Size.of(@fresh - other.fresh),
    revised: try Size.of(@revised - other.revised),
    moved_in: try Size.of(@moved_in - other.moved_in),
    restored: try Size.of(@restored - other.restored),
    cut: try Size.of(@cut - other.cut),
    replaced: try Size.of(@replaced - other.replaced),
    moved_out: try Size.of(@moved_out - other.moved_out),
  }
}

// `opening` and `closing` are the manuscript's length when the day began, and after its last save.
pub data Day { date: time.Date, opening: Size, closing: Size, tally: Tally = Tally {} }

// `days` has the days on which something was saved, in the order that they were recorded. A date
// can come twice if the clock was wrong, and then each row balances by itself.
pub type Ledger { pub readonly days: List<Day>, pub readonly length: Size }
  // Each day's additions minus its removals are the change in the manuscript's length.
  claim every day in @days { growth(day.tally) == day.closing - day.opening }
  // No word comes or goes between two days, or after the last.
  claim every i in 1..@days.size { @days[i].opening == @days[i - 1].closing }
  claim if @days.size > 0 { @days[@days.size - 1].closing == @length }

pub Ledger is Bytes

// The figures don't add up, which means a bug or a damaged history.
pub data Unbalanced {}

pub fn Ledger.new(length: Size) -> Ledger { Ledger { days: [], length } }

// Returns the day that a save on this date would be added to. A day that has begun stays open if
// the date then steps back by one, as it can on a flight west.
pub fn Ledger.current_day(self, date: time.Date) -> Day {
  claim growth(result.tally) == result.closing - result.opening and result.closing == @length

  if @continues_last_day(date) { return @days[@days.size - 1] }
  Day { date, opening: @length, closing: @length }
}

fn Ledger.continues_last_day(self, date: time.Date) -> Bool {
  @days.last() is some(last) and 0 <= time.days_between(date, last.date) <= 1
}

// Adds a save's figures to the last day, or to a new one. `length` is the length after the save.
pub fn Ledger.record(edit self, date: time.Date, tally: Tally, length: Size) {
  claim succeeds == (growth(tally) == length - old @length)
  claim if succeeds { @length == length and @days.size > 0 } else { self == old self }
  claim if succeeds { total_fresh(@days) == total_fresh(old @days) + tally.fresh }
  claim if succeeds {
    last = @days.size - 1
    old @days.size - 1 <= last <= old @days.size
      and @days[..last] == (old @days)[..last]
      and is_sum(@days[last].tally, tally_at(old @days, last), tally)
  }

  if tally.additions() - tally.removals() != length - @length { fail Unbalanced {} }
  day = @current_day(date)
  if @continues_last_day(date) { _ = @days.pop() }
  @days.push(Day { ..day, closing: length, tally: day.tally.plus(tally) })
  @length = length
}

// Some of the words that a day counted as cut turn out to have been moved or replaced.
pub fn Ledger.withdraw_cut(edit self, day: Size, moved: Size, replaced: Size) {
  claim @length == old @length and total_fresh(@days) == total_fresh(old @days)
  claim changes_only(old @days, @days, day)
  claim if succeeds {
    (was, now) = ((old @days)[day].tally, @days[day].tally)
    (now.fresh, now.revised, now.restored) == (was.fresh, was.revised, was.restored)
      and now.cut == was.cut - moved - replaced
      and now.replaced == was.replaced + replaced
  }

  if day >= @days.size or @days[day].tally.cut < moved + replaced { fail Unbalanced {} }
  edit tally = @days[day].tally
  tally.cut -= moved + replaced
  tally.moved_out += moved
  tally.replaced += replaced
}

// Some of a day's words turn out to belong in other columns. It has `now` in place of `was`.
pub fn Ledger.recount(edit self, day: Size, was: Tally, now: Tally) {
  claim @length == old @length
  claim if succeeds {
    total_fresh(@days) == total_fresh(old @days) - was.fresh + now.fresh
  }

  claim changes_only(old @days, @days, day)
  claim if succeeds {
    @days[day].tally.fresh == (old @days)[day].tally.fresh - was.fresh + now.fresh
  }

  claim if was == now { @days == old @days }

  if day >= @days.size or was.additions() != now.additions() or was.removals() != now.removals() {
    fail Unbalanced {}
  }

  @days[day].tally = (@days[day].tally.minus(was) else fail Unbalanced {}).plus(now)
}

spec fn changes_only(before: [Day], after: [Day], day: Int) -> Bool {
  after.size == before.size and every at in 0..after.size { at == day or after[at] == before[at] }
}

// A day that hasn't been recorded has no figures.
pub spec fn tally_at(days: [Day], at: Int) -> Tally { days.get(at)?.tally else Tally {} }

pub spec fn without_moves(tally: Tally) -> Tally { Tally { ..tally, moved_in: 0, moved_out: 0 } }

pub spec fn differ_only_in_moves(before: [Day], after: [Day]) -> Bool {
  after.size >= before.size and every at, day in after {
    without_moves(day.tally) == without_moves(tally_at(before, at))
  }
}

pub spec fn total_fresh(days: [Day]) -> Int { days.sum(day => day.tally.fresh) }
