// The pieces of text that a save adds or removes.
import ./align { Span }
import ./windows { line_size, passage_size }
import ./words { Prose, Word }
import ./writings { Place }

// The words at `core` are the ones that came or went. The others are the text on either side, just
// enough to complete every window that the change made or broke. `pauses` and `breaks` have the
// positions at which a clause and a line begin or end, in order.
pub data Excerpt {
  chapter: Text,
  words: List<Word>,
  core: Span,
  pauses: List<Size> = [],
  breaks: List<Size> = [],
} where core.end <= words.size

// Returns how many words an excerpt of this span has before its core.
pub fn lead_size(span: Span) -> Size { min(span.start, passage_size - 1) }

pub fn Excerpt.new(chapter: Str, prose: Prose, span: Span) -> Excerpt {
  start = span.start - lead_size(span)
  end = min(span.end + (passage_size - 1), prose.size())
  core = Span { start: span.start - start, end: span.end - start }
  var pauses = List<Size>(), breaks = List<Size>()
  for at in span.start..=span.end {
    if prose.has_pause_at(at) { pauses.push(at - start) }
  }

  for at in prose.line_starts[prose.line_starts.partition_point(at => at < start)..] {
    if at > end { break }
    breaks.push(at - start)
  }

  if end == prose.size() { breaks.push(end - start) }
  Excerpt { chapter, words: prose.words[start..end], core, pauses, breaks }
}

// The file that a chapter has become a part of, and whether it's the first or the last there.
pub data Destination { file: Text, is_first: Bool, is_last: Bool }
pub type Destinations = Map<Text, Destination>

pub fn Excerpt.rename(edit self, new_names: Map<Text, Text>, joined: Destinations) {
  if joined.get(@chapter) is some(to) {
    // With no words on one side, it would be taken to be at that end of the whole file.
    is_at_seam =
      (@lead().is_empty() and not to.is_first) or (@trail().is_empty() and not to.is_last)
    if not is_at_seam { @chapter = to.file }
  } else if new_names.get(@chapter) is some(name) {
    @chapter = name
  }
}

pub fn Excerpt.lines(self) -> List<Span> { align.between(@breaks) }

pub fn Excerpt.is_line(self, span: Span) -> Bool {
  first = @breaks.partition_point(at => at < span.start)
  @breaks.get(first) == span.start and @breaks.get(first + 1) == span.end
}

pub fn Excerpt.split_at_breaks(self, span: Span) -> List<Span> {
  first = @breaks.partition_point(at => at <= span.start)
  after = @breaks.partition_point(at => at < span.end)
  var edges: List<Size> = [span.start]
  edges.extend(@breaks[first..after])
  align.between(edges + [span.end])
}

pub fn Excerpt.has_pause_at(self, at: Size) -> Bool {
  @pauses.get(@pauses.partition_point(pause => pause < at)) == at
}

// Returns some of the core, without its lines.
pub fn Excerpt.prose_of(self, span: Span) -> Prose {
  follows_pause = List.filled_by(span.size(), at => @has_pause_at(span.start + at))
  Prose { words: span.of(@words), follows_pause }
}

// Returns the lines that a span is in, as far as they're in the core.
pub fn Excerpt.lines_around(self, span: Span) -> Span {
  start = @breaks.get(@breaks.partition_point(at => at <= span.start) - 1) else 0
  end = @breaks.get(@breaks.partition_point(at => at < span.end)) else @words.size
  Span { start, end }.intersection(@core)
}

// Returns the part of a span that's made of whole clauses, which may be empty.
pub fn Excerpt.whole_clauses(self, span: Span) -> Span {
  first = @pauses.partition_point(at => at < span.start)
  after = @pauses.partition_point(at => at <= span.end)
  if first >= after { return Span { start: span.start, end: span.start } }
  Span { start: @pauses[first], end: @pauses[after - 1] }
}

// Returns the core with up to three more words of its line on either side.
pub fn Excerpt.core_in_line(self) -> [Word] {
  start = @breaks.last_where(at => at <= @core.start) else 0
  end = @breaks.first_where(at => at >= @core.end) else @words.size
  @words[max(start, @core.start - (line_size - 1))..min(end, @core.end + (line_size - 1))]
}

pub fn Excerpt.core_words(self) -> [Word] { @core.of(@words) }
pub fn Excerpt.lead(self) -> [Word] { @words[..@core.start] }
pub fn Excerpt.trail(self) -> [Word] { @words[@core.end..] }

pub fn Excerpt.is_in_place_of(self, other: Excerpt) -> Bool {
  @chapter == other.chapter and (@lead() == other.lead() or @trail() == other.trail())
}

// Text that left a chapter. Cuttings are kept for good, so every window that was ever saved is
// either in the manuscript or in one of them. That's why an insertion leaves one too, with an empty
// core. `missing` is how many of its words the ledger's row `day` counts as cut and haven't come
// back, and `replaced` how many gave way to a revision instead. `found` has those that are no
// longer missing, where it's known which they were.
pub data Cutting {
  excerpt: Excerpt,
  at: Moment,
  day: Size = 0,
  missing: Size,
  found: List<Span> = [],
  replaced: Size = 0,
  spare: Size = 0,            // How many were only moved out because their passage has a copy.
  is_apparent: Bool = false,  // Its chapter only gained words, though these were compared as gone.
}

// The two halves of a move, the cut and the paste, are saved within an hour of each other.
pub fn is_within_reach(at: Moment, now: Moment) -> Bool { now - 1h <= at <= now + 1h }

pub fn Cutting.is_recent(self, now: Moment) -> Bool { is_within_reach(@at, now) }

// What became of words that were cut. Those from `reused` on change no figure of the cutting's day.
pub type Fate =
  | moved
  | replaced
  | restored
  | cut_after_all  // This takes back an earlier `replaced`.
  | reused         // They were replaced, and have come back.
  | spare          // They've been moved out, but only because their passage has a copy.
  | spare_replaced
  | spare_reused

// Some of a cutting's words have been accounted for. `cutting` is its position in the book.
pub data Finding { cutting: Size, count: Size, fate: Fate, span: Span? = none }

pub fn Cutting.apply(edit self, finding: Finding) {
  claim @day == old @day

  count = finding.count
  if finding.span is some(span) { @found.push(span) }
  match finding.fate {
    :moved | :restored => @missing -= count
    :replaced => (@missing, @replaced) = (@missing - count, @replaced + count)
    :reused => @replaced -= count
    :spare => @spare += count
    :spare_replaced => (@spare, @replaced) = (@spare - count, @replaced + count)
    :spare_reused => @spare -= count

    // The replaced words may have come back since, and an older history didn't keep their number.
    :cut_after_all => (@missing, @replaced) = (@missing + count, max(@replaced - count, 0))
  }
}

// Text that arrived in a chapter, where its core begins at `start`. `replaces` is the cutting that
// the same hunk left.
pub data Addition { excerpt: Excerpt, start: Size, replaces: Size }

pub fn Addition.place_of(self, span: Span) -> Place {
  Place { holder: :chapter(@excerpt.chapter), at: @start + span.start - @excerpt.core.start }
}
