// Which chapters to release on each day, and when they run out.
import time
import ./lineup { Awaited }
import ./plan { Plan }
import ./reading
import ./reserve { Chapter }

pub data Release { date: time.Date, chapters: List<Chapter> }

// `runs_out` is the first release day that can't be filled, and `short` is what it lacks.
// `unnumbered` has the finished chapters that can't be placed.
pub data Schedule {
  releases: List<Release>,
  runs_out: time.Date,
  short: Int,
  awaited: Awaited,
  unnumbered: List<Chapter>,
}

// The schedule would run past the year 9999.
pub data TooLate {}

pub fn make(chapters: [Chapter], promise: Plan, start: time.Date) -> Schedule {
  ready = lineup.lineup_of(reading.numbered(chapters))
  var releases = List<Release>(), first = 0, length = 0
  var date = promise.release_days.first_from(start) else fail TooLate {}
  for at, chapter in ready.chapters {
    length += chapter.length
    if length < promise.daily { continue }
    releases.push(Release { date, chapters: ready.chapters[first..at + 1] })
    next = date.plus_days(1) else fail TooLate {}
    date = promise.release_days.first_from(next) else fail TooLate {}
    (first, length) = (at + 1, 0)
  }

  Schedule {
    releases,
    runs_out: date,
    short: promise.daily - length,
    awaited: ready.awaited,
    unnumbered: reading.unnumbered(chapters).filter(chapter => chapter.standing == :finished),
  }
}
