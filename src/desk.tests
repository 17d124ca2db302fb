// Helpers for tests that play a writer.
import random
import time
import zone
import ./batches { Change }
import ./book { Book, Save }
import ./ledger { Tally }
import ./pen { character_of }
import ./words { Prose }

// Returns `size` Chinese characters in short sentences. Each seed gives an unrelated passage.
pub fn passage(seed: Int, size: Int) -> Text {
  var rng = random.new(seed), text = ""
  for at in 1..=size {
    text.push_char(character_of(0x4e00 + rng.below(3000)))
    if at % 7 == 0 or at == size { text.add("。") }
  }

  text
}

pub type Desk { pub book: Book, pub now: Moment }

// Begins counting at noon, with these files already written.
pub fn Desk.new(files: [(Str, Str)]) -> Desk {
  now = Moment.from_ms(1_800_014_400_000)
  var chapters = Map<Text, Prose>()
  for (name, text) in files { chapters[name] = words.read(text) }
  Desk { book: Book(chapters, now), now }
}

// Saves these files together, a minute later, and removes those that are given no text.
pub fn Desk.save(edit self, files: [(Str, Str)]) {
  @now += 1m
  _ = @book.count(files.map(((name, text)) => save_of(name, text, @now)), zone.Zone.new_utc(), @now)
}

pub fn save_of(name: Str, text: Str, modified: Moment) -> Save {
  if text.is_empty() { return Save { change: Change { name, prose: none } } }
  Save { change: Change { name, prose: words.read(text) }, modified }
}

pub fn Desk.today(self) -> Tally { @book.ledger.current_day(time.date(@now)).tally }

pub fn Desk.days(self) -> List<Tally> { @book.ledger.days.map(day => day.tally) }

// What's moved is whatever balances the day, so most tests leave it out.
pub fn Desk.days_without_moves(self) -> List<Tally> {
  @days().map(tally => Tally { ..tally, moved_in: 0, moved_out: 0 })
}

pub fn Desk.total(self) -> Tally {
  var total = Tally {}
  for tally in @days() { total = total.plus(tally) }
  total
}

pub fn Desk.typed_by_day(self) -> List<(time.Date, Size, Size)> {
  @book.ledger.days
    .map(day => (day.date, day.tally.fresh, day.tally.revised))
    .filter(((_, fresh, revised)) => fresh + revised > 0)
}

pub fn size_of(lines: [Text]) -> Int { lines.sum(line => words.read(line).size()) }

// Returns how many of a text's words are in runs of five that another has.
pub fn kept_of(text: Str, other: Str) -> Int {
  (mine, theirs) = (words.read(text).words, words.read(other).words)
  runs = Set.of(List.filled_by(max(theirs.size - 4, 0), at => copy theirs[at..at + 5]))
  var kept = Set<Int>()
  for at in 0..mine.size - 4 {
    if runs.has(mine[at..at + 5]) { kept.extend([at, at + 1, at + 2, at + 3, at + 4]) }
  }

  kept.size
}

pub fn is_mostly_in(text: Str, other: Str) -> Bool {
  2 * kept_of(text, other) > words.read(text).size()
}
