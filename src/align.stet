// Finds the places where two versions of one chapter differ.
import diff
import ./windows { WindowSize, passage_size }
import ./words { Prose, Word }

pub data Span { start: Size, end: Size } where start <= end

pub fn Span.size(self) -> Size { @end - @start }
pub fn Span.of<T>(self, text: [T]) -> [T] { text[@start..@end] }
pub fn Span.shifted(self, by: Int) -> Span { Span { start: @start + by, end: @end + by } }

pub fn Span.joined(self, other: Span) -> Span {
  Span { start: min(@start, other.start), end: max(@end, other.end) }
}

pub fn Span.inset(self, head: Size, tail: Size) -> Span {
  Span { start: @start + head, end: @end - tail }
}

// Returns what's left around some parts of it, which are in order.
pub fn Span.without(self, parts: [Span]) -> List<Span> {
  var rest = List<Span>(), start = @start
  for part in parts {
    rest.push(Span { start, end: part.start })
    start = part.end
  }

  (rest + [Span { start, end: @end }]).filter(span => span.size() > 0)
}

pub fn Span.overlap(self, other: Span) -> Size {
  max(min(@end, other.end) - max(@start, other.start), 0)
}

// Returns the part that's in both, which may be empty.
pub fn Span.intersection(self, other: Span) -> Span {
  start = max(@start, other.start)
  Span { start, end: start + @overlap(other) }
}

// Returns whether each of its positions is in one of these spans.
pub fn Span.covered_by(self, others: [Span]) -> List<Bool> {
  claim result.size == @size()
  claim every other in others {
    every at in 0..result.size {
      if other.start <= @start + at < other.end { result[at] }
    }
  }

  var is_covered = List.filled(@size(), false)
  for other in others {
    if @overlap(other) > 0 {
      is_covered[max(other.start - @start, 0)..][..@overlap(other)].fill(true)
    }
  }

  is_covered
}

// Returns the same positions in order, as spans that don't touch.
pub fn merged(spans: [Span]) -> List<Span> {
  var found = List<Span>()
  for span in spans.sorted_by(span => span.start) {
    if edit found.last() is some(last) and span.start <= last.end {
      last = last.joined(span)
    } else {
      found.push(span)
    }
  }

  found
}

// Returns the spans from each of these positions to the next.
pub fn between(positions: [Size]) -> List<Span> {
  var spans = List<Span>()
  for at in 1..positions.size {
    spans.push(Span { start: positions[at - 1], end: positions[at] })
  }

  spans
}

// Returns the runs of positions in `span` that pass the test.
pub fn runs(span: Span, passes: fn(Size) -> Bool) -> List<Span> {
  var found = List<Span>(), start = span.start
  for at in span.start..=span.end {
    if at < span.end and passes(at) { continue }
    if start < at { found.push(Span { start, end: at }) }
    start = at + 1
  }

  found
}

// One place where the words at `removed` in the old version gave way to those at `added` in the
// new.
pub data Hunk { removed: Span, added: Span }

fn Hunk.size(self) -> Size { max(@removed.size(), @added.size()) }

fn Hunk.shifted(self, by: Int) -> Hunk {
  Hunk { removed: @removed.shifted(by), added: @added.shifted(by) }
}

// Returns the hunks in order. All the words between them are the same in both versions.
pub fn hunks(before: Prose, after: Prose) -> List<Hunk> {
  pair = ProsePair { before, after }
  exact = exact_hunks(before.words, after.words)
  slid(before, after, pair.without_chance_matches(exact))
}

// Has each hunk that only adds or only removes begin and end at pauses, if it can.
pub fn slid(before: Prose, after: Prose, take found: List<Hunk>) -> List<Hunk> {
  pair = ProsePair { before, after }
  for at in 0..found.size {
    earliest = if at == 0 { 0 } else { found[at - 1].added.end }
    latest = if at + 1 == found.size { after.size() } else { found[at + 1].added.start }
    found[at] = pair.slid_to_pauses(found[at], earliest, latest)
  }

  found
}

// Like `hunks`, but keeps every word that the two have in common, even by chance.
pub fn exact_hunks(before: [Word], after: [Word]) -> List<Hunk> {
  texts = Texts { before, after }
  whole = Hunk {
    removed: Span { start: 0, end: before.size },
    added: Span { start: 0, end: after.size },
  }

  // Single Chinese characters repeat too often to anchor a long comparison, so whole windows are
  // lined up first.
  texts.split(texts.trimmed(whole), passage_size).flat_map(hunk => texts.split(hunk, 1))
}

type Texts { before: [Word], after: [Word] }

pub fn common_start<T: Equal>(first: [T], second: [T]) -> Size {
  var size = 0
  while size < min(first.size, second.size) and first[size] == second[size] { size += 1 }
  size
}

pub fn common_end<T: Equal>(first: [T], second: [T]) -> Size {
  shorter = min(first.size, second.size)
  var size = 0
  while size < shorter and first[first.size - 1 - size] == second[second.size - 1 - size] {
    size += 1
  }

  size
}

// Returns where these words first come in the text.
pub fn find(text: [Word], part: [Word]) -> Size? {
  for at in 0..text.size - part.size + 1 {
    if text[at..at + part.size] == part { return at }
  }

  none
}

// Returns whether a text could have come from another by only adding words.
pub fn only_adds(before: [Word], after: [Word]) -> Bool {
  var kept = 0
  for word in after {
    if before.get(kept) == word { kept += 1 }
  }

  kept == before.size
}

// Returns how many items both lists begin with, and how many of the rest they end with.
pub fn common_ends<T: Equal>(first: [T], second: [T]) -> (Size, Size) {
  head = common_start(first, second)
  (head, common_end(first[head..], second[head..]))
}

// Leaves out the words that both sides begin or end with.
fn Texts.trimmed(self, hunk: Hunk) -> Hunk {
  (head, tail) = common_ends(hunk.removed.of(@before), hunk.added.of(@after))
  Hunk {
    removed: Span { start: hunk.removed.start + head, end: hunk.removed.end - tail },
    added: Span { start: hunk.added.start + head, end: hunk.added.end - tail },
  }
}

// Splits a hunk at the windows that its two sides share.
fn Texts.split(self, hunk: Hunk, size: WindowSize) -> List<Hunk> {
  var pieces = List<Hunk>(), old_at = hunk.removed.start, new_at = hunk.added.start
  if hunk.removed.size() >= size and hunk.added.size() >= size {
    old_windows = windows.hashes(hunk.removed.of(@before), size)
    new_windows = windows.hashes(hunk.added.of(@after), size)
    for change in diff.items(old_windows, new_windows) {
      :same(i, j) = change else continue
      removed = Span { start: old_at, end: hunk.removed.start + i }
      added = Span { start: new_at, end: hunk.added.start + j }
      @push_trimmed(edit pieces, Hunk { removed, added })
      (old_at, new_at) = (removed.end + 1, added.end + 1)
    }
  }

  removed = Span { start: old_at, end: hunk.removed.end }
  @push_trimmed(edit pieces, Hunk { removed, added: Span { start: new_at, end: hunk.added.end } })
  pieces
}

fn Texts.push_trimmed(self, edit list: List<Hunk>, hunk: Hunk) {
  rest = @trimmed(hunk)
  if rest.size() > 0 { list.push(rest) }
}

type ProsePair { before: read Prose, after: read Prose }

// Unrelated passages share a 的 here and a "the" there. Joins the hunks that only those keep apart.
fn ProsePair.without_chance_matches(self, exact: [Hunk]) -> List<Hunk> {
  texts = Texts { before: @before.words, after: @after.words }
  var joined = List<Hunk>()
  for next in exact {
    var hunk = next
    while joined.last() is some(last) and @match_by_chance(last, hunk) {
      hunk = texts.trimmed(Hunk {
        removed: Span { start: last.removed.start, end: hunk.removed.end },
        added: Span { start: last.added.start, end: hunk.added.end },
      })

      _ = joined.pop()
    }

    joined.push(hunk)
  }

  joined.filter(hunk => hunk.size() > 0)
}

fn ProsePair.match_by_chance(self, first: Hunk, second: Hunk) -> Bool {
  gap = second.added.start - first.added.end
  is_whole_clause = gap > 0
    and @before.has_pause_at(first.removed.end)
    and @before.has_pause_at(second.removed.start)
    and @after.has_pause_at(first.added.end)
    and @after.has_pause_at(second.added.start)
  gap < passage_size and gap <= min(first.size(), second.size()) and not is_whole_clause
}

// Deleting the first sentence of 他笑了。他走了。 looks just like deleting 笑了。他, which wouldn't
// be recognized when the sentence is pasted. So slide such a hunk to where it begins and ends at a
// pause. In the new version it has to stay between `earliest` and `latest`.
fn ProsePair.slid_to_pauses(self, hunk: Hunk, earliest: Size, latest: Size) -> Hunk {
  room = (hunk.added.start - earliest, latest - hunk.added.end)
  if hunk.added.size() == 0 { return hunk.shifted(best_slide(@before, hunk.removed, room)) }
  if hunk.removed.size() == 0 { return hunk.shifted(best_slide(@after, hunk.added, room)) }
  hunk
}

fn best_slide(prose: Prose, span: Span, room: (Int, Int)) -> Int {
  text = prose.words
  var left = 0, right = 0, best = 0
  while left < room.0 and text[span.start - left - 1] == text[span.end - left - 1] { left += 1 }
  while right < room.1 and text[span.start + right] == text[span.end + right] { right += 1 }
  for slide in reverse -left..right + 1 {
    if pauses_at_ends(prose, span.shifted(slide)) > pauses_at_ends(prose, span.shifted(best)) {
      best = slide
    }
  }

  best
}

fn pauses_at_ends(prose: Prose, span: Span) -> Int {
  Int(prose.has_pause_at(span.start)) + Int(prose.has_pause_at(span.end))
}
