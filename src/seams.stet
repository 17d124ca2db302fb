// Finds where the chapters meet in a file that joins them, though they've been edited too.
import ./align { Hunk, Span }
import ./lines
import ./windows { run_size, sentence_size }
import ./words { Prose, Word }

// `was` spans the words of a chapter that are known to be in the span `now` of the file.
pub data Extent { was: Span, now: Span }

// A chapter is `inside` another if that has the same words, or was split to make room for it.
pub type Location = found(Extent) | inside | unknown

// A run of five words that the file has just once, by where it begins there and in a chapter.
data Hit { now: Size, was: Size }

// Returns where each chapter is in the file. If several have the same words, the first gets them.
pub fn locate(file: [Word], chapters: [[Word]]) -> List<Location> {
  var places = Map<u64, Size?>()
  for at, hash in windows.hashes(file, run_size) {
    places[hash] = if places.has(hash) { none } else { some(at) }
  }

  var is_taken = List.filled(file.size, false), all_hits = List<List<Hit>>()
  var locations = List<Location>()
  for chapter in chapters {
    var hits = List<Hit>(), taken = 0, repeated = 0
    for was, hash in windows.hashes(chapter, run_size) {
      match places.get(hash) else continue {
        none => repeated += 1
        some(now) if is_taken[now] => taken += 1
        some(now) => hits.push(Hit { now, was })
      }
    }

    if hits.size <= taken { hits.clear() }
    for hit in hits { is_taken[hit.now] = true }
    hits.sort_by(hit => hit.now)
    all_hits.push(hits)
    locations.push(if taken > repeated { :inside } else { :unknown })
  }

  var taken_before: List<Size> = [0], extents = List<(Size, Extent)>(), end = 0
  for at, is_hit in is_taken { taken_before.push(taken_before[at] + Int(is_hit)) }
  for number, hits in all_hits {
    if not hits.is_empty() { extents.push((number, densest(hits, taken_before))) }
  }

  for (number, extent) in extents.sorted_by(((_, extent)) => extent.now.start) {
    locations[number] = if extent.now.end <= end { :inside } else { :found(extent) }
    end = max(end, extent.now.end)
  }

  locations
}

// Returns the stretch in which a chapter's hits most outnumber the others'. Any beyond it were
// moved.
fn densest(hits: [Hit], taken_before: [Size]) -> Extent {
  var best = hits[..1], most = 1, first = 0, lead = 1
  for at in 1..hits.size {
    others = taken_before[hits[at].now] - taken_before[hits[at - 1].now]
    lead -= max(others - 1, 0)
    if lead <= 0 { (first, lead) = (at, 0) }
    lead += 1
    if lead > most { (best, most) = (hits[first..at + 1], lead) }
  }

  Extent { was: spanning(best.map(hit => hit.was)), now: spanning(best.map(hit => hit.now)) }
}

fn spanning(starts: [Size]) -> Span {
  (some(first), some(last)) = (starts.min(), starts.max()) else panic("there's a hit")
  Span { start: first, end: last + run_size }
}

// A chapter, or one end of it. `gaps` has how many words were lately deleted at its start and at
// its end, which new ones may yet reword.
pub data Strip { prose: Prose, gaps: (Size, Size) = (0, 0) }

// Some strips end to end, compared with the text that they've become. `spans` has each one's place.
pub type Seams { strips: [Strip], spans: List<Span>, text: read Prose, hunks: List<Hunk> }

pub fn Seams.new(strips: [Strip], text: Prose) -> Seams {
  var before = Prose {}, spans = List<Span>()
  for strip in strips {
    start = before.size()
    before = Prose {
      words: take before.words + strip.prose.words,
      follows_pause: take before.follows_pause + strip.prose.follows_pause,
      line_starts: take before.line_starts + strip.prose.line_starts.map(at => start + at),
    }

    spans.push(Span { start, end: before.size() })
  }

  Seams { strips, spans, text, hunks: lines.hunks([lines.Versions { before, after: text }])[0] }
}

// Returns how many of a strip's words are still there.
pub fn Seams.kept(self, strip: Size) -> Size {
  @spans[strip].size() - @hunks.sum(hunk => hunk.removed.overlap(@spans[strip]))
}

// Returns where each strip but the first now begins.
pub fn Seams.starts(self) -> List<Size> {
  var starts = List<Size>()
  for next in 1..@spans.size {
    (seam, earliest) = (@spans[next].start, starts.last() else 0)
    passed = @hunks.partition_point(hunk => hunk.removed.end < seam)
    if @hunks.get(passed) is some(hunk) and hunk.removed.start <= seam {
      added = Span { ..hunk.added, start: max(hunk.added.start, earliest) }
      starts.push(@share_out(Hunk { ..hunk, added }, next))
    } else {
      starts.push(
        seam + (@hunks.get(passed - 1).map(hunk => hunk.added.end - hunk.removed.end) else 0)
      )
    }
  }

  starts
}

// Returns where to split the new words at the start of a strip. Nothing shows which side they were
// written on, so each line goes where it can revise the most, or else to the earlier side.
fn Seams.share_out(self, hunk: Hunk, next: Size) -> Size {
  left = hunk.removed.overlap(@spans[next - 1]) + @strips[next - 1].gaps.1
  right = hunk.removed.end - @spans[next].start + @strips[next].gaps.0
  added = hunk.added
  breaks = (@text.line_starts + [@text.size()]).filter(at => added.start <= at <= added.end)
  breaks.max_by(at => {
    shares = [(at - added.start, left), (added.end - at, right)]
    surely = shares.sum(((size, lost)) => if lost <= sentence_size { min(size, lost) } else { 0 })
    (surely, shares.sum(((size, lost)) => min(size, lost)), at)
  }) else min(added.start + left, added.end)
}
