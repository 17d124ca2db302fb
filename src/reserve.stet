// How long the finished, unpublished chapters will last.
import time
import ./batches { Chapters }
import ./layout { Shelf }
import ./plan { Plan, Weekday, WordCount, owed_in, release_days_in, weekday_of }
import ./windows { passage_size }
import ./words { Word }

// Readers won't take the same text twice. A `duplicate` has just the same words as a chapter that
// they've had or been promised, and over half of one that's `repeated` is in such chapters.
pub type Standing = published | finished | draft | too_short | duplicate | repeated

pub data Chapter { name: Text, length: Size, standing: Standing }

// Whether readers have had a chapter, or been promised it among these.
spec fn is_offered(name: Text, found: [Chapter]) -> Bool {
  layout.shelf_of(name) == :published
    or any chapter in found { chapter.standing == :finished and chapter.name == name }
}

spec fn has_text(chapters: Chapters, found: [Chapter], text: [Word]) -> Bool {
  any name, prose in chapters { is_offered(name, found) and prose.words == text }
}

spec fn has_run(chapters: Chapters, found: [Chapter], hash: u64) -> Bool {
  any name, prose in chapters { is_offered(name, found) and runs_of(prose.words).has(hash) }
}

// Whether a word is in one of the runs of ten that pass.
spec fn is_covered(at: Int, passes: [Bool]) -> Bool {
  any start in 0..passes.size { passes[start] and start <= at < start + 10 }
}

spec fn covered_size(size: Int, passes: [Bool]) -> Int {
  range_list(0, size).count(at => is_covered(at, passes))
}

spec fn stands_rightly(
  chapters: Chapters,
  chapter: Chapter,
  earlier: [Chapter],
  plan: Plan,
) -> Bool {
  text = chapters.get(chapter.name)?.words else return false
  is_had = runs_of(text).map(hash => has_run(chapters, earlier, hash))
  is_ready = layout.shelf_of(chapter.name) == :main
    and text.size >= plan.installment
    and not has_text(chapters, earlier, text)
    and 2 * covered_size(text.size, is_had) <= text.size
  chapter.length == text.size and (chapter.standing == :finished) == is_ready
}

// Returns the hash of each run of ten words.
fn runs_of(text: [Word]) -> List<u64> {
  claim result.size == max(text.size - 9, 0)
  claim every start, hash in result { hash == windows.ordered_hash(text[start..start + 10]) }

  List.filled_by(max(text.size - (passage_size - 1), 0), start => {
    windows.ordered_hash(text[start..start + passage_size])
  })
}

// Returns how many of `size` words are in a run that passes.
fn count_covered(size: Size, passes: [Bool]) -> Size {
  claim result == covered_size(size, passes)

  var count = 0, end = 0
  for at in 0..size {
    invariant every start in 0..min(at, passes.size) {
      if passes[start] { start + 10 <= end }
    }

    invariant end == 0 or (10 <= end < at + 10 and end - 10 < passes.size and passes[end - 10])

    if passes.get(at) == true { end = at + passage_size }
    if at < end { count += 1 }
  }

  count
}

// All that readers have had or been promised.
type Offered { texts: Set<[Word]> = Set(), runs: Set<u64> = Set() }

spec fn has_just(offered: Offered, chapters: Chapters, found: [Chapter]) -> Bool {
  (every text: [Word] { offered.texts.has(text) == has_text(chapters, found, text) })
    and every hash: u64 { offered.runs.has(hash) == has_run(chapters, found, hash) }
}

fn Offered.new(chapters: Chapters) -> Offered {
  claim has_just(result, chapters, [])

  var offered = Offered {}
  offered.runs.reserve(chapters.values().sum(prose => prose.size()))
  for name, prose in chapters {
    invariant every text: [Word] {
      offered.texts.has(text) == any other, had in chapters {
        not _rest.has(other) and is_offered(other, []) and had.words == text
      }
    }

    invariant every hash: u64 {
      offered.runs.has(hash) == any other, had in chapters {
        not _rest.has(other) and is_offered(other, []) and runs_of(had.words).has(hash)
      }
    }

    if layout.shelf_of(name) == :published { offered.add(prose.words) }
  }

  offered
}

fn Offered.add(edit self, text: [Word]) {
  from text

  @texts.add(text)
  @runs.extend(runs_of(text))
}

fn Offered.standing_of(self, shelf: Shelf, text: [Word], shortest: WordCount) -> Standing {
  match shelf {
    :published => :published
    :drafts | :notes => :draft
    :main if text.size < shortest => :too_short
    :main if @texts.has(text) => :duplicate
    :main => {
      is_had = runs_of(text).map(hash => @runs.has(hash))
      if 2 * count_covered(text.size, is_had) > text.size { :repeated } else { :finished }
    }
  }
}

fn longest_first(chapters: Chapters) -> List<Text> {
  claim is_permutation(result, chapters.keys())
  claim every at in 1..result.size {
    (first, second) = (chapters[result[at - 1]].size(), chapters[result[at]].size())
    first > second or (first == second and result[at - 1] <= result[at])
  }

  chapters.keys().sorted_by(name => (-chapters[name].size(), name))
}

// Returns the chapters in the order that they were considered.
pub fn survey(chapters: Chapters, plan: Plan) -> List<Chapter> {
  claim result.map(chapter => chapter.name) == longest_first(chapters)

  // Readers are never promised a draft, a scrap, or a chapter that's mostly what they've already
  // had or been promised. Nothing else is left out.
  claim every at, chapter in result { stands_rightly(chapters, chapter, result[..at], plan) }

  var offered = Offered(chapters), found = List<Chapter>()
  names = longest_first(chapters)
  for done, name in names {
    invariant found.map(chapter => chapter.name) == names[..done]
    invariant has_just(offered, chapters, found)
    invariant every at, chapter in found { stands_rightly(chapters, chapter, found[..at], plan) }

    text = chapters[name].words
    standing = offered.standing_of(layout.shelf_of(name), text, plan.installment)
    if standing == :finished { offered.add(text) }
    found.push(Chapter { name, length: text.size, standing })
  }

  found
}

// What a chapter adds to the reserve's length.
pub spec fn reserved_length(chapter: Chapter) -> Int {
  if chapter.standing == :finished { chapter.length } else { 0 }
}

// `installments` is the number of finished chapters, and `length` their total. `days` is how many
// release days that length fills, one after another.
pub data Reserve { installments: Size, length: Size, days: Size }

pub fn reserve_of(chapters: [Chapter], promise: Plan, start: time.Date) -> Reserve {
  claim result.installments == chapters.count(chapter => chapter.standing == :finished)
  claim result.length
    == chapters.sum(chapter => if chapter.standing == :finished { chapter.length } else { 0 })

  // Every day that's promised can be filled, and one more couldn't.
  claim lasts(result.length, promise, weekday_of(start), result.days)
  claim if promise.release_days.amounts.is_empty() {
    result.days * promise.daily <= result.length < (result.days + 1) * promise.daily
  }

  var installments = 0, length = 0
  for chapter in chapters {
    if chapter.standing != :finished { continue }
    installments += 1
    length += chapter.length
  }

  Reserve { installments, length, days: days_filled(length, promise, weekday_of(start)) }
}

// Whether a length fills every stretch that has up to this many release days, and no other.
pub spec fn lasts(length: Int, promise: Plan, first: Weekday, days: Int) -> Bool {
  every size: Int {
    if size >= 0 {
      (release_days_in(promise, first, size) <= days) == (owed_in(promise, first, size) <= length)
    }
  }
}

// Whole weeks are filled first, and then the days of the next one.
fn days_filled(length: Size, promise: Plan, first: Weekday) -> Size {
  claim lasts(length, promise, first, result)
  claim if promise.release_days.amounts.is_empty() {
    result * promise.daily <= length < (result + 1) * promise.daily
  }

  week = promise.week_from(first)
  weekly = week.sum(owed => i128(owed))  // Each day's amount may be as large as an Int.
  weeks = Int(length / weekly)
  var days = weeks * week.count(owed => owed > 0), left = Int(length % weekly)
  prove weekly == owed_in(promise, first, 7) by { unfold owed_in(promise, first, 7) 8 }
  prove week.count(owed => owed > 0) == release_days_in(promise, first, 7) by {
    unfold release_days_in(promise, first, 7) 8
  }

  spec var filled = 0
  for offset, owed in week {
    invariant filled == offset and left >= 0
    invariant left == length % weekly - owed_in(promise, first, offset)
    invariant days
      == weeks * release_days_in(promise, first, 7) + release_days_in(promise, first, offset)

    if owed > left { break }
    left -= owed
    if owed > 0 { days += 1 }
    spec filled += 1
  }

  proof plan.weeks_repeat(promise, first, weeks, filled)
  proof plan.weeks_repeat(promise, first, weeks, filled + 1)
  proof ends_at(length, promise, first, 7 * weeks + filled)
  days
}

// A length lasts up to the first day that it can't fill.
proof fn ends_at(length: Int, promise: Plan, first: Weekday, end: Int) {
  require end >= 0, owed_in(promise, first, end) <= length < owed_in(promise, first, end + 1)

  spec days = release_days_in(promise, first, end)
  claim lasts(length, promise, first, days)
  claim if promise.release_days.amounts.is_empty() {
    days * promise.daily <= length < (days + 1) * promise.daily
  }

  prove every size: Int {
    if size >= 0 {
      (release_days_in(promise, first, size) <= days) == (owed_in(promise, first, size) <= length)
    }
  } by {
    // A shorter stretch owes no more, and a longer one has the day that can't be filled.
    if 0 <= size <= end { plan.stretches_grow(promise, first, size, end) }
    if size > end { plan.stretches_grow(promise, first, end + 1, size) }
  }
}
