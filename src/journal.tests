import system { FakeDisk }
import zone
import ./desk { Desk, passage, save_of }
import ./ledger { Tally }
import ./story { a, b, called, came, d, rain }

with Fs, Disk, FileInfo, FileControl = FakeDisk.new()

fn here() -> io.Folder { io.Folder.open_to_edit(".") }

type Kept { desk: Desk, journal: Journal }

fn Kept.new() -> Kept {
  desk = Desk([("1", passage(0, 1000))])
  journal = create(here(), desk.book)
  Kept { desk, journal }
}

// Replaces chapter 2 with a new passage.
fn Kept.write(edit self, seed: Int) {
  saves = [save_of("2", passage(seed, 40), @desk.now)]
  entries = @desk.book.count(saves, zone.Zone.new_utc(), @desk.now)
  @journal.add(here(), :saves(entries), @desk.book)
}

fn loaded() -> Book { (load(here()) else panic("there's no journal")).1 }

test "a book reads back after each update, and its file stays small" {
  expect load(here()) is none
  var kept = Kept()
  for seed in 1..40 {
    kept.write(seed)
    expect loaded() == kept.desk.book
    expect io.read("history").size < 3 * bytes.encode(kept.desk.book).size
  }

  kept.desk.book.plan.daily = 6000
  kept.journal.add(here(), :plan(kept.desk.book.plan), kept.desk.book)
  expect loaded().plan.daily == 6000
}

test "a torn update is left out, and later ones are kept" {
  var kept = Kept()
  kept.write(1)
  (before, size) = (copy kept.desk.book, kept.journal.size)
  kept.write(2)
  kept_bytes = each(1, 15, 16, 100)
  Fs.files["history"].truncate(size + kept_bytes)
  (journal, found) = load(here()) else panic("there's no journal")
  expect found == before

  kept = Kept { desk: Desk { book: found, now: kept.desk.now }, journal }
  kept.write(3)
  expect loaded() == kept.desk.book
}

test "damage anywhere before the last update is reported" (position: u16) {
  var kept = Kept()
  kept.write(1)
  size = kept.journal.size
  kept.write(2)
  Fs.files["history"][Int(position) % size] ^= 1
  expect load(here()) fails Unreadable {}
}

test "a journal that's removed is written again whole" {
  var kept = Kept()
  io.remove("history")
  kept.write(1)
  expect loaded() == kept.desk.book
}

// The first release wrote this, as a copy of the book and three updates. A line went from 2.md to
// 3.md with its paste saved first, and then “那就走吧。” was pasted and not yet deleted.
const first_history: [u8] = embed "samples/first.history"

fn desk_with_first_history() -> Desk {
  io.save("history", first_history)
  found = loaded()
  Desk { now: found.counted_at, book: found }
}

test "a history from the first release opens" {
  desk = desk_with_first_history()
  expect desk.today() == Tally { fresh: 4, moved_in: 7, moved_out: 7 }
  expect desk.book.ledger.length == 253
}

test "the lines in a history from the first release can be reordered in the very next save" {
  var desk = desk_with_first_history()
  desk.save([("1.md", came + called + rain + b), ("5.md", passage(1, 30))])
  expect desk.today() == Tally { fresh: 34, moved_in: 17, moved_out: 17 }
}

test "a move can be finished if a history from the first release has half of it" {
  var desk = desk_with_first_history()
  desk.save([("2.md", a)])
  expect desk.today() == Tally { cut: 36, moved_in: 11, moved_out: 11 }
}

// The second release wrote this, just after drafts/2.md was added to and copied to 2.md.
const second_history: [u8] = embed "samples/second.history"

test "a history from the second release opens, and keeps its writing when a copy is deleted" {
  io.save("history", second_history)
  found = loaded()
  var desk = Desk { now: found.counted_at, book: found }
  desk.save([(each("drafts/2.md", "2.md"), "")])
  expect desk.today() == Tally { fresh: 70, moved_in: 114, moved_out: 114 }
}

// The third release wrote this, just after a line of eight words was deleted and 老人 was typed
// there.
const third_history: [u8] = embed "samples/third.history"

test "a history from the third release opens, and a rewording that it has begun can be finished" {
  io.save("history", third_history)
  found = loaded()
  var desk = Desk { now: found.counted_at, book: found }
  desk.save([("1.md", "{a}老人靠着门框打盹。\n{b}")])
  expect desk.today() == Tally { revised: 8, replaced: 8 }
}

// The fourth release wrote this, just after 1.md was saved as 2.md with one character changed. It
// had counted the four words of the heading in 3.md.
const fourth_history: [u8] = embed "samples/fourth.history"

test "a history from the fourth release keeps its figures, and a heading in it is cut once" {
  io.save("history", fourth_history)
  found = loaded()
  var desk = Desk { now: found.counted_at, book: found }
  expect desk.today() == Tally { fresh: 14, moved_in: 107 }
  for _ in 0..2 { desk.save([("3.md", "Chapter 12. Night Rain.\n{d}")]) }
  expect desk.today() == Tally { fresh: 14, cut: 4, moved_in: 107 }
}

// The fifth release wrote this, as a copy of the book and a change of plan.
const fifth_history: [u8] = embed "samples/fifth.history"

test "a history from the fifth release keeps its plan, and releases on every day" {
  io.save("history", fifth_history)
  expect loaded().plan == Plan { daily: 70, installment: 30 }
  expect loaded().plan.release_days.days.size == 7 and loaded().ledger.length == 85
}

// The sixth release wrote this, after a count with `--release-days thu,mon`.
const sixth_history: [u8] = embed "samples/sixth.history"

test "a history from the sixth release keeps its release days, which have no amounts" {
  io.save("history", sixth_history)
  release_days = plan.ReleaseDays { days: [:mon, :thu] }
  expect loaded().plan == Plan { daily: 70, installment: 30, release_days }
}

test "amounts are kept in an update, and in a copy of the book" {
  var kept = Kept()
  kept.desk.book.plan.release_days = plan.ReleaseDays.read("sat=8000,mon") else panic("it's valid")
  kept.journal.add(here(), :plan(kept.desk.book.plan), kept.desk.book)
  if each(false, true) { _ = create(here(), kept.desk.book) }
  expect "{loaded().plan.release_days}" == "mon,sat=8000"
}
