// Helpers for tests that play a writer.
import random
import time
import zone
import ./book { Book, Save }
import ./compare { Change }
import ./ledger { Tally }
import ./words { Prose }

// Returns `size` Chinese characters in short sentences. Each seed gives an unrelated passage.
pub fn passage(seed: Int, size: Int) -> Text {
  var rng = random.new(seed), text = ""
  for at in 1..=size {
    text.push_char(Char.of(u32(0x4e00 + rng.below(3000))) else panic("it's a Chinese character"))
    if at % 7 == 0 or at == size { text.add("。") }
  }

  text
}

pub type Desk { pub book: Book, pub now: Moment }

// Begins counting at noon, with these files already written.
pub fn Desk.new(files: [(Str, Str)]) -> Desk {
  now = Moment.from_ms(1_800_014_400_000)
  var chapters = Map<Text, Prose>()
  for (name, text) in files { chapters[name] = words.read(text) }
  Desk { book: Book(chapters, now), now }
}

// Saves these files together, a minute later, and removes those that are given no text.
pub fn Desk.save(edit self, files: [(Str, Str)]) {
  @now += 1m
  _ = @book.count(files.map(((name, text)) => save_of(name, text, @now)), zone.Zone.new_utc(), @now)
}

pub fn save_of(name: Str, text: Str, modified: Moment) -> Save {
  if text.is_empty() { return Save { change: Change { name, prose: none } } }
  Save { change: Change { name, prose: words.read(text) }, modified }
}

pub fn Desk.today(self) -> Tally { @book.ledger.current_day(time.date(@now)).tally }
