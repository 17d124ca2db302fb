// Finds where the chapters meet in a file that joins them, though they've been edited too.
import ./align { Hunk, Span }
import ./lines
import ./windows { passage_size, run_size, sentence_size }
import ./words { Prose, Word }

// `was` spans the words of a chapter that are known to be in the span `now` of the file.
pub data Extent { was: Span, now: Span }

// A chapter is `inside` others if they have the same words, or it's been pasted among theirs.
pub type Location = found(Extent) | inside | unknown

// A run of five words that the file and a chapter each have just once, by where it begins in each.
data Hit { now: Size, was: Size }

// Returns where each chapter is in the file. If several have the same words, the first gets them.
pub fn locate(file: [Word], chapters: [[Word]]) -> List<Location> {
  var places = Map<u64, Size?>()
  for at, hash in windows.hashes(file, run_size) {
    places[hash] = if places.has(hash) { none } else { some(at) }
  }

  var is_taken = List.filled(file.size, false), all_hits = List<List<Hit>>()
  var locations = List<Location>()
  for chapter in chapters {
    var hits = List<Hit>(), taken = 0, repeated = 0
    for was, hash in windows.hashes(chapter, run_size) {
      match places.get(hash) else continue {
        none => repeated += 1
        some(now) if is_taken[now] => taken += 1
        some(now) => hits.push(Hit { now, was })
      }
    }

    hits.sort_by(hit => hit.now)
    hits = hits.chunks_by(hit => hit.now).filter(same => same.size == 1).map(same => same[0])
    if hits.size <= taken { hits.clear() }
    for hit in hits { is_taken[hit.now] = true }
    all_hits.push(hits)
    locations.push(if taken > repeated { :inside } else { :unknown })
  }

  var taken_before: List<Size> = [0], stretches = List<(Size, List<Hit>)>(), end = 0
  for at, is_hit in is_taken { taken_before.push(taken_before[at] + Int(is_hit)) }
  for number, hits in all_hits {
    if hits.is_empty() { continue }
    best = densest(hits, taken_before)
    if 2 * best.size > hits.size {
      stretches.push((number, without_chance_ends(best)))
    } else {
      locations[number] = :inside
    }
  }

  // Where two are mingled, the later one begins after the other's last run.
  for (number, hits) in stretches.sorted_by(((_, hits)) => hits[0].now) {
    beyond = hits.filter(hit => hit.now + run_size > end)
    locations[number] = if beyond.is_empty() { :inside } else { :found(extent_of(beyond)) }
    end = max(end, hits[hits.size - 1].now + run_size)
  }

  locations
}

// A chapter's closing note may stay at the end of its file when others are joined to it. What it
// has beyond them is taken for such a note if they're at least this many times as long.
const note_ratio = 8

// Returns the stretch in which a chapter's hits most outnumber the others'. The rest were moved.
fn densest(hits: [Hit], taken_before: [Size]) -> [Hit] {
  from hits

  var best = hits[..1], most = 1, first = 0, lead = 1
  for at in 1..hits.size {
    others = taken_before[hits[at].now] - taken_before[hits[at - 1].now]
    lead -= max(others - 1, 0)
    if lead <= 0 { (first, lead) = (at, 0) }
    lead += 1
    if lead > most { (best, most) = (hits[first..at + 1], lead) }
  }

  // But if it's at both ends of the file, with more than a closing note, the others were pasted in.
  all = taken_before[taken_before.size - 1]
  is_around = taken_before[hits[0].now] == 0 and taken_before[hits[hits.size - 1].now] == all - 1
  is_note = note_ratio * (hits.size - best.size) <= all - hits.size
  if is_around and not is_note { hits } else { best }
}

// Short lines that recur can meet by chance at a seam, so it ends with a passage if there is one.
fn without_chance_ends(hits: [Hit]) -> List<Hit> {
  more = passage_size - run_size
  passages = align.runs(Span { start: 0, end: max(hits.size - more, 0) }, at => {
    hits[at + more].now == hits[at].now + more
  })

  (some(first), some(last)) = (passages.first(), passages.last()) else return hits
  hits[first.start..last.end + more]
}

fn extent_of(hits: [Hit]) -> Extent {
  Extent { was: spanning(hits.map(hit => hit.was)), now: spanning(hits.map(hit => hit.now)) }
}

fn spanning(starts: [Size]) -> Span {
  (some(first), some(last)) = (starts.min(), starts.max()) else panic("there's a hit")
  Span { start: first, end: last + run_size }
}

// How many words were lately deleted at each end of a chapter. New ones may yet reword them.
pub data LateCuts { at_start: Size = 0, at_end: Size = 0 }

// A chapter, or one end of it.
pub data Strip { prose: Prose, late_cuts: LateCuts = LateCuts {} }

// Some strips end to end, compared with the text that they've become. `spans` has each one's place.
pub type Seams { strips: [Strip], spans: List<Span>, text: read Prose, hunks: List<Hunk> }

pub fn Seams.new(strips: [Strip], text: Prose) -> Seams {
  var before = Prose {}, spans = List<Span>()
  for strip in strips {
    start = before.append(strip.prose)
    spans.push(Span { start, end: before.size() })
  }

  Seams {
    strips,
    spans,
    text,
    hunks: lines.hunks([lines.BeforeAndAfter { before, after: text }])[0],
  }
}

pub fn Seams.added(self) -> Size { @hunks.sum(hunk => hunk.added.size()) }

// Returns how many of a strip's words are still there.
pub fn Seams.kept(self, strip: Size) -> Size {
  span = @spans[strip]
  begun = @hunks[..@hunks.partition_point(hunk => hunk.removed.start < span.end)]
  touching = begun[begun.partition_point(hunk => hunk.removed.end <= span.start)..]
  span.size() - touching.sum(hunk => hunk.removed.overlap(span))
}

// Returns where each strip but the first now begins. `breaks` has where the text's lines really
// begin or end, since it may have been taken from the middle of one.
pub fn Seams.starts(self, breaks: [Size]) -> List<Size> {
  var starts = List<Size>()
  for next in 1..@spans.size {
    (seam, earliest) = (@spans[next].start, starts.last() else 0)
    passed = @hunks.partition_point(hunk => hunk.removed.end < seam)
    if @hunks.get(passed) is some(hunk) and hunk.removed.start <= seam {
      added = Span { ..hunk.added, start: max(hunk.added.start, earliest) }
      starts.push(@share_out(Hunk { ..hunk, added }, next, breaks))
    } else {
      starts.push(
        seam + (@hunks.get(passed - 1).map(hunk => hunk.added.end - hunk.removed.end) else 0)
      )
    }
  }

  for at in 0..starts.size {
    around = Span { start: starts.get(at - 1) else 0, end: starts.get(at + 1) else @text.size() }
    starts[at] = @nudged(at + 1, starts[at], around, breaks)
  }

  starts
}

// Where a line comes twice, the wrong one may have been taken for the old. So this tries moving a
// strip's start past such a line or two, and returns what leaves the fewest new words `around` it.
fn Seams.nudged(self, next: Size, start: Size, around: Span, breaks: [Size]) -> Size {
  near = breaks[max(breaks.partition_point(at => at < start) - 2, 0)..].first_items(5)
  choices = [start] + near.filter(at => {
    (first, last) = (min(at, start), max(at, start))
    if at == start or first < around.start or last > around.end { return false }
    passed = @text.words[first..last]
    [@text.words[around.start..first], @text.words[last..around.end]].any(
      rest => align.find(rest, passed) is not none
    ) or @strips[next - 1..next + 1].all(strip => align.find(strip.prose.words, passed) is not none)
  })

  if choices.size == 1 { return start }
  choices.min_by(at => {
    spots = spots_of(@strips[next - 1].prose, @text.part(around.start, at))
      + spots_of(@strips[next].prose, @text.part(at, around.end))

    new_words = spots.sum(spot => {
      spot.added.size() - surely_revised(spot.added.size(), spot.removed.size())
    })

    // On a tie, a line's deletion is kept apart from a rewording, which it could confuse.
    (new_words, spots.sum(spot => spot.removed.size()))
  }) else start
}

// Returns the hunks that have new words.
fn spots_of(before: Prose, after: Prose) -> List<Hunk> {
  lines.hunks([lines.BeforeAndAfter { before, after }])[0].filter(hunk => hunk.added.size() > 0)
}

fn surely_revised(added: Size, lost: Size) -> Size {
  if lost <= sentence_size { min(added, lost) } else { 0 }
}

// Returns where to split the new words at the start of a strip. Nothing shows which side they were
// written on, so each line goes where it can revise the most, or else to the earlier side.
fn Seams.share_out(self, hunk: Hunk, next: Size, breaks: [Size]) -> Size {
  left = hunk.removed.overlap(@spans[next - 1]) + @strips[next - 1].late_cuts.at_end
  right = hunk.removed.end - @spans[next].start + @strips[next].late_cuts.at_start
  added = hunk.added
  begun = breaks[..breaks.partition_point(at => at <= added.end)]
  begun[begun.partition_point(at => at < added.start)..].max_by(at => {
    shares = [(at - added.start, left), (added.end - at, right)]
    surely = shares.sum(((size, lost)) => surely_revised(size, lost))
    (surely, shares.sum(((size, lost)) => min(size, lost)), at)
  }) else min(added.start + left, added.end)
}
