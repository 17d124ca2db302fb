// Finds the whole lines that a save left as they were, wherever it put them. Comparing word by word
// would match bits of one short line with another, and then neither would be seen to have moved.
import diff
import ./align { Hunk, Span }
import ./windows { Search, passage_size }
import ./words { Prose, Word }

// A chapter before and after a save. If it `is_apart`, none of its lines went to another.
pub data BeforeAndAfter { before: Prose, after: Prose, is_apart: Bool = false }

// Returns each chapter's hunks. None of them splits a line that the save left as it was.
pub fn hunks(chapters: [BeforeAndAfter]) -> List<List<Hunk>> {
  var pairing = Pairing {
    before: chapters.map(chapter => lines_of(chapter.before)),
    after: chapters.map(chapter => lines_of(chapter.after)),
  }

  for at in 0..chapters.size { pairing.pair_in_order(at) }
  pairing.pair_moved(chapters)
  List.filled_by(chapters.size, at => {
    before = disguised(chapters[at].before, pairing.before[at])
    align.hunks(before, disguised(chapters[at].after, pairing.after[at]))
  })
}

// The two lines of a pair have the same `disguise`, which is the first of a run of made-up words
// that nothing else has.
type Line { span: Span, hash: u64, disguise: Word? = none }

fn spans_of_lines(prose: Prose) -> List<Span> { align.between(prose.line_starts + [prose.size()]) }

fn lines_of(prose: Prose) -> List<Line> {
  spans_of_lines(prose).map(span => Line { span, hash: windows.ordered_hash(span.of(prose.words)) })
}

// Returns how many words of each text are in short lines that its new version still has, and that
// no other text had.
pub fn short_lines_kept(texts: [(read Prose, read Prose)]) -> List<Size> {
  old_lines = texts.map(((before, _)) => short_lines(before))
  var holders = Map<[Word], Int>()
  for lines in old_lines {
    for line in lines { holders.increment(line) }
  }

  List.filled_by(texts.size, at => {
    kept = old_lines[at].intersection(short_lines(texts[at].1))
    kept.keys().filter(line => holders[line] == 1).sum(line => line.size)
  })
}

// Returns how many words of a text are in longer lines that its new version still has.
pub fn long_lines_kept(before: Prose, after: Prose) -> Size {
  standing = Set.of(spans_of_lines(after).map(span => span.of(after.words)))
  long = spans_of_lines(before).filter(span => span.size() >= passage_size)
  long.filter(span => standing.has(span.of(before.words))).sum(span => span.size())
}

fn short_lines(prose: Prose) -> Set<[Word]> {
  spans = spans_of_lines(prose).filter(span => span.size() < passage_size)
  Set.of(spans.map(span => span.of(prose.words)))
}

fn disguised(take prose: Prose, lines: [Line]) -> Prose {
  for line in lines {
    first = line.disguise else continue
    for offset in 0..line.span.size() {
      prose.words[line.span.start + offset] = first + u32(offset)
    }
  }

  prose
}

// The lines of each chapter.
type Pairing {
  before: List<List<Line>>,
  after: List<List<Line>>,
  unused: Word = words.first_unreal,
}

data LineId { chapter: Size, number: Size }

fn Pairing.pair(edit self, was: LineId, now: LineId) {
  @before[was.chapter][was.number].disguise = @unused
  @after[now.chapter][now.number].disguise = @unused
  @unused += u32(@after[now.chapter][now.number].span.size())
}

fn Pairing.pair_within(edit self, chapter: Size, old_number: Size, new_number: Size) {
  @pair(LineId { chapter, number: old_number }, LineId { chapter, number: new_number })
}

// The ends are paired first, so that a line that comes twice can't split one paste in two.
fn Pairing.pair_in_order(edit self, chapter: Size) {
  was = @before[chapter].map(line => line.hash)
  now = @after[chapter].map(line => line.hash)
  (head, tail) = align.common_ends(was, now)
  for at in 0..head { @pair_within(chapter, at, at) }
  for at in 1..=tail { @pair_within(chapter, was.size - at, now.size - at) }
  for change in diff.items(was[head..was.size - tail], now[head..now.size - tail]) {
    if change is :same(i, j) { @pair_within(chapter, head + i, head + j) }
  }
}

fn Pairing.pair_moved(edit self, chapters: [BeforeAndAfter]) {
  var arrived = Map<u64, List<LineId>>(), left = Set<u64>()
  for chapter, lines in reverse @after {
    for number, line in reverse lines {
      if line.disguise is none {
        arrived.get_or_insert(line.hash, []).push(LineId { chapter, number })
      }
    }
  }

  for chapter, lines in @before {
    if chapters[chapter].is_apart { continue }
    for line in lines {
      if line.disguise is none { left.add(line.hash) }
    }
  }

  for chapter, texts in chapters {
    if texts.is_apart { continue }
    gone = List.filled_by(@before[chapter].size, number => number).filter(number => {
      @before[chapter][number].disguise is none and arrived.has(@before[chapter][number].hash)
    })

    // A line that's edited where it is hasn't moved, though a copy of it may have been made.
    if gone.is_empty() { continue }
    var search = Search(passage_size)
    for line in @after[chapter] {
      if line.disguise is none and not left.has(line.hash) {
        search.add(line.span.of(texts.after.words))
      }
    }

    for number in gone {
      line = copy @before[chapter][number]
      if search.shares_window_with(line.span.of(texts.before.words)) { continue }
      if arrived[line.hash].pop() is some(now) { @pair(LineId { chapter, number }, now) }
    }
  }
}

// An older history didn't keep its chapters' lines. Takes them to be wherever the words between two
// pauses are a line of one of the new versions.
pub fn guess_old_lines(edit chapters: [BeforeAndAfter]) {
  if not chapters.any(chapter => lacks_lines(chapter.before)) { return }
  var known = Map<List<Word>, Set<List<Word>>>()  // By their first clause.
  for chapter in chapters {
    for span in spans_of_lines(chapter.after) {
      edit lines = known.get_or_insert(clause_at(chapter.after, span.start), Set())
      lines.add(span.of(chapter.after.words))
    }
  }

  for edit chapter in chapters {
    if lacks_lines(chapter.before) { chapter.before.line_starts = guess(chapter.before, known) }
  }
}

fn lacks_lines(prose: Prose) -> Bool { prose.size() > 0 and prose.line_starts.is_empty() }

fn clause_at(prose: Prose, start: Size) -> [Word] {
  var end = start + 1
  while not prose.has_pause_at(end) { end += 1 }
  prose.words[start..end]
}

fn guess(prose: Prose, known: Map<List<Word>, Set<List<Word>>>) -> List<Size> {
  var starts = List<Size>(), at = 0, follows_line = true
  while at < prose.size() {
    clause = clause_at(prose, at)
    var longest = 0
    if known.get(clause) is some(lines) {
      for line in lines {
        is_here = prose.words[at..].first_items(line.size) == line
        if is_here and prose.has_pause_at(at + line.size) { longest = max(longest, line.size) }
      }
    }

    if longest > 0 or follows_line { starts.push(at) }
    follows_line = longest > 0
    at += max(longest, clause.size)
  }

  starts
}
