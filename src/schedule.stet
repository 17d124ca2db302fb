// Which chapters to release on each day, and when they run out.
import time
import ./lineup { Awaited }
import ./plan { Plan, days_between, owed_in, release_days_in, weekday_of }
import ./reading
import ./reserve { Chapter, reserved_length }

pub data Release { date: time.Date, chapters: List<Chapter> }

// `runs_out` is the first release day that can't be filled, and `short` is what it lacks.
// `unnumbered` has the finished chapters that can't be placed.
pub data Schedule {
  releases: List<Release>,
  runs_out: time.Date,
  short: Int,
  awaited: Awaited,
  unnumbered: List<Chapter>,
}

// The schedule would run past the year 9999.
pub data TooLate {}

spec fn length_of(chapters: [Chapter]) -> Int { chapters.sum(chapter => chapter.length) }

spec fn released(releases: [Release]) -> [Chapter] {
  releases.flat_map(release => release.chapters)
}

// Whether these chapters reach what's owed, and wouldn't without the last.
spec fn just_fill(chapters: [Chapter], owed: Int) -> Bool {
  chapters.size > 0 and length_of(chapters[..chapters.size - 1]) < owed <= length_of(chapters)
}

// Whether a date is a release day, with this many of them between the start and it.
spec fn is_nth_day(date: time.Date, earlier: Int, promise: Plan, start: time.Date) -> Bool {
  days_between(start, date) >= 0
    and promise.release_days.days.has(weekday_of(date))
    and release_days_in(promise, weekday_of(start), days_between(start, date)) == earlier
}

pub fn make(chapters: [Chapter], promise: Plan, start: time.Date) -> Schedule {
  spec files = reading.numbered(chapters)
  spec can_go = lineup.finished_in(files[..lineup.passed_size(files)])

  // The days take the chapters that can go out in order, and skip none.
  claim if succeeds { released(result.releases).is_prefix_of(can_go) }
  claim if succeeds {
    every release in result.releases {
      just_fill(release.chapters, promise.owed_on(weekday_of(release.date)))
    }
  }

  // What's left over can't fill another day.
  claim if succeeds {
    0
      < result.short
      == promise.owed_on(weekday_of(result.runs_out))
        - (length_of(can_go) - length_of(released(result.releases)))
  }

  // Readers never get a chapter twice.
  claim if succeeds {
    every name: Text {
      released(result.releases).count(chapter => chapter.name == name)
        <= chapters.count(chapter => chapter.name == name)
    }
  }

  // Nor are they promised more days than the reserve has.
  claim if succeeds {
    if reserve.reserve_of(chapters, promise, start) returns stock {
      result.releases.size <= stock.days
    }
  }

  // It lists each release day in turn, from the start to the one that it runs out on.
  claim if succeeds {
    every at, release in result.releases { is_nth_day(release.date, at, promise, start) }
  }

  claim if succeeds {
    is_nth_day(result.runs_out, result.releases.size, promise, start)
  }

  ready = lineup.lineup_of(reading.numbered(chapters))
  var releases = List<Release>(), first = 0, length = 0
  var date = promise.release_days.first_from(start) else fail TooLate {}
  proof plan.nothing_is_skipped(promise, start, start, date)
  for at, chapter in ready.chapters {
    invariant first <= at and released(releases) == ready.chapters[..first]
    invariant length == length_of(ready.chapters[first..at])
      and length < promise.owed_on(weekday_of(date))
    invariant every release in releases {
      just_fill(release.chapters, promise.owed_on(weekday_of(release.date)))
    }

    invariant every index, release in releases { is_nth_day(release.date, index, promise, start) }
    invariant is_nth_day(date, releases.size, promise, start)
    invariant owed_in(promise, weekday_of(start), days_between(start, date))
      <= length_of(ready.chapters[..first])

    length += chapter.length
    if length < promise.owed_on(weekday_of(date)) { continue }
    releases.push(Release { date, chapters: ready.chapters[first..at + 1] })
    proof plan.adds_a_day(promise, start, date)
    next = date.plus_days(1) else fail TooLate {}
    date = promise.release_days.first_from(next) else fail TooLate {}
    proof plan.nothing_is_skipped(promise, start, next, date)
    (first, length) = (at + 1, 0)
  }

  prove every name: Text {
    ready.chapters.count(chapter => chapter.name == name)
      <= files.count(file => file.chapter.name == name)
  } by {
    lineup.none_is_repeated(files, lineup.passed_size(files), name)
  }

  prove length_of(ready.chapters[..first]) <= length_of(ready.chapters)
  prove length_of(ready.chapters) <= chapters.sum(chapter => reserved_length(chapter))
  prove chapters.sum(chapter => reserved_length(chapter))
    == chapters.sum(chapter => if chapter.standing == :finished { chapter.length } else { 0 })
  Schedule {
    releases,
    runs_out: date,
    short: promise.owed_on(weekday_of(date)) - length,
    awaited: ready.awaited,
    unnumbered: reading.unnumbered(chapters).filter(chapter => chapter.standing == :finished),
  }
}
