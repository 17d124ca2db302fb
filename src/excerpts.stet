// The pieces of text that a save adds or removes.
import ./align { Span }
import ./windows { passage_size }
import ./words { Prose, Word }

// The words at `core` are the ones that came or went. The others are the text on either side, just
// enough to complete every window that the change made or broke.
pub data Excerpt { chapter: Text, words: List<Word>, core: Span } where core.end <= words.size

pub fn Excerpt.new(chapter: Str, text: [Word], span: Span) -> Excerpt {
  start = max(span.start - (passage_size - 1), 0)
  end = min(span.end + (passage_size - 1), text.size)
  core = Span { start: span.start - start, end: span.end - start }
  Excerpt { chapter, words: text[start..end], core }
}

pub fn Excerpt.core_words(self) -> [Word] { @core.of(@words) }
pub fn Excerpt.lead(self) -> [Word] { @words[..@core.start] }
fn Excerpt.trail(self) -> [Word] { @words[@core.end..] }

pub fn Excerpt.is_in_place_of(self, other: Excerpt) -> Bool {
  @chapter == other.chapter and (@lead() == other.lead() or @trail() == other.trail())
}

// Text that left a chapter. Cuttings are kept for good, so every window that was ever saved is
// either in the manuscript or in one of them. That's why an insertion leaves one too, with an empty
// core. `missing` is how many of its words the ledger's row `day` counts as cut and haven't come
// back.
pub data Cutting { excerpt: Excerpt, at: Moment, day: Size = 0, missing: Size }

// The two halves of a move, the cut and the paste, are saved within an hour of each other.
fn is_within_reach(at: Moment, now: Moment) -> Bool { now - 1h <= at <= now + 1h }

pub fn Cutting.is_recent(self, now: Moment) -> Bool { is_within_reach(@at, now) }

// What became of words that were cut.
pub type Fate = moved | replaced | restored

// Some of a cutting's missing words have been accounted for. `cutting` is its position in the book.
pub data Finding { cutting: Size, count: Size, fate: Fate }

// Text that arrived in a chapter. `replaces` is the cutting that the same hunk left, and `pauses`
// has the positions in the core at which a clause begins or ends, in order.
pub data Addition { excerpt: Excerpt, replaces: Size, pauses: List<Int> }

pub fn Addition.new(chapter: Str, prose: Prose, span: Span, replaces: Size) -> Addition {
  excerpt = Excerpt(chapter, prose.words, span)
  var pauses = List<Int>()
  for at in span.start..=span.end {
    if prose.has_pause_at(at) { pauses.push(at - span.start + excerpt.core.start) }
  }

  Addition { excerpt, replaces, pauses }
}

// Returns the part of a span that's made of whole clauses, which may be empty.
pub fn Addition.whole_clauses(self, span: Span) -> Span {
  first = @pauses.partition_point(at => at < span.start)
  after = @pauses.partition_point(at => at <= span.end)
  if first >= after { return Span { start: span.start, end: span.start } }
  Span { start: @pauses[first], end: @pauses[after - 1] }
}

// A stretch of words that the ledger's row `day` counted as fresh, and `fresh` of them still are.
// A line that's too short to be recognized as a copy is fresh until its original is deleted.
// `has_echo` is true if it has a window that the manuscript already had.
pub data Writing { excerpt: Excerpt, has_echo: Bool, at: Moment, day: Size = 0, fresh: Size }

pub fn Writing.is_recent(self, now: Moment) -> Bool { is_within_reach(@at, now) }

// Some of a writing's words were really moved. `writing` is its position in the book.
pub data Retraction { writing: Size, count: Size }
