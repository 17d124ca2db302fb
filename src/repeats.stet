// Finds the words that a save added, or removed, in several places at once. One place has to answer
// for each of them, and the others only repeat it.
import ./align { Span }
import ./windows { Search, copy_size, line_size, passage_size }
import ./words { Prose }

// One that isn't sought only takes part where its words are the same as those of one that is.
pub data Stretch { chapter: Text, span: Span, is_sought: Bool = true }

// Some words of the stretch that has this number, counted from its start.
pub data StretchPart { stretch: Size, span: Span }

// `original` is none if the words repeat some that are in no stretch.
pub data Repeat { part: StretchPart, original: StretchPart? }

// Returns the parts of the stretches that repeat an earlier one, or the same one's earlier words.
// The rest of the chapters comes before them all if `rest_counts`, and otherwise after them.
// The stretches mustn't overlap.
pub fn find(
  chapters: Map<Text, read Prose>,
  stretches: [Stretch],
  rest_counts: Bool,
) -> List<Repeat> {
  scroll = Scroll(chapters, stretches)
  rest_rank = if rest_counts { -1 } else { stretches.size }
  var leaders = Leaders {}
  for (first, second) in scroll.twins(stretches) {
    for offset in 0..first.size() {
      one = leaders.leader_of(first.start + offset)
      other = leaders.leader_of(second.start + offset)
      ranks = (scroll.stretch_at(one), scroll.stretch_at(other))
      if one == other or ranks is (none, none) { continue }
      if (ranks.0 else rest_rank, one) < (ranks.1 else rest_rank, other) {
        leaders.next[other] = one
      } else {
        leaders.next[one] = other
      }
    }
  }

  var found = List<Repeat>()
  for at in leaders.next.keys().sorted() {
    part = scroll.part_at(at) else continue
    repeat = Repeat { part, original: scroll.part_at(leaders.leader_of(at)) }
    if edit found.last() is some(last) and last.joined(repeat) is some(both) {
      last = both
    } else {
      found.push(repeat)
    }
  }

  found
}

fn StretchPart.joined(self, next: StretchPart) -> StretchPart? {
  if (@stretch, @span.end) != (next.stretch, next.span.start) { return none }
  StretchPart { ..self, span: @span.joined(next.span) }
}

fn Repeat.joined(self, next: Repeat) -> Repeat? {
  part = try @part.joined(next.part)
  if @original is none and next.original is none { return Repeat { part, original: none } }
  Repeat { part, original: try (try @original).joined(try next.original) }
}

// Each word that repeats another leads on to the one that answers for both.
type Leaders { next: Map<Size, Size> = Map() }

fn Leaders.leader_of(edit self, at: Size) -> Size {
  var leader = at
  while @next.get(leader) is some(next) { leader = next }
  if leader != at { @next[at] = leader }
  leader
}

// The chapters end to end, with a word between them that nothing else has. `stretches` are in the
// order of their places here, each with its number.
type Scroll { prose: Prose, stretches: List<(Span, Size)> }

fn Scroll.new(chapters: Map<Text, read Prose>, stretches: [Stretch]) -> Scroll {
  var all = Prose {}, starts = Map<Text, Size>()
  for name, prose in chapters {
    starts[name] = all.append(prose)
    _ = all.append(Prose { words: [words.first_unreal + u32(starts.size)], follows_pause: [true] })
  }

  var placed = List<(Span, Size)>.filled_by(stretches.size, number => {
    (stretches[number].span.shifted(starts[stretches[number].chapter]), number)
  })

  placed.sort_by(((span, _)) => span.start)
  Scroll { prose: all, stretches: placed }
}

// Returns the stretches that have some of these words.
fn Scroll.stretches_in(self, span: Span) -> [(Span, Size)] {
  rest = @stretches[@stretches.partition_point(((other, _)) => other.end <= span.start)..]
  rest[..rest.partition_point(((other, _)) => other.start < span.end)]
}

fn Scroll.part_at(self, at: Size) -> StretchPart? {
  word = Span { start: at, end: at + 1 }
  (span, stretch) = try @stretches_in(word).first()
  StretchPart { stretch, span: word.shifted(-span.start) }
}

fn Scroll.stretch_at(self, at: Size) -> Size? { @part_at(at)?.stretch }

// Returns the pairs of places that have the same words, and are more than a stock phrase. That
// takes 20 words, or else two stretches, one of which has little else.
fn Scroll.twins(self, given: [Stretch]) -> List<(Span, Span)> {
  text = @prose.words
  var search = Search(passage_size)
  for (span, number) in @stretches {
    if not given[number].is_sought { continue }
    search.add(
      text[max(span.start - (passage_size - 1), 0)..].first_items(
        span.size() + 2 * (passage_size - 1)
      )
    )
  }

  pairs = search.repeats_in(text).map(((first, second)) => @widened(first, second))
  repeated = align.merged(pairs.flat_map(((first, second)) => [first, second]))
  pairs.filter(((first, second)) => {
    if first.size() >= copy_size { return true }
    [first, second].all(span => not @stretches_in(span).is_empty())
      and [first, second].any(span => @is_copy(span, repeated))
  })
}

// Returns whether a span is among enough repeated words of one stretch to be a copy.
fn Scroll.is_copy(self, span: Span, repeated: [Span]) -> Bool {
  around = repeated[repeated.partition_point(other => other.end < span.end)]
  @stretches_in(span).any(((stretch, _)) => {
    size = stretch.overlap(around)
    size >= copy_size or passage_size <= size == stretch.size()
  })
}

// Returns whether a line begins or a chapter ends at this position.
fn Scroll.breaks_at(self, at: Size) -> Bool {
  starts = @prose.line_starts
  starts.get(starts.partition_point(start => start < at)) == at or words.is_unreal(@prose.words[at])
}

// Adds the same words on either side, as far as it takes to tell a copy from a stock phrase.
fn Scroll.widened(self, first: Span, second: Span) -> (Span, Span) {
  (text, distance) = (@prose.words, second.start - first.start)
  head = align.common_end(text[..first.start].last_items(copy_size), text[..second.start])
  tail = align.common_start(text[first.end..].first_items(copy_size), text[second.end..])
  var span = Span { start: first.start - head, end: first.end + tail }

  // The lines on either side may only begin with the same name, or end with the same word.
  starts = @prose.line_starts
  inside = starts[
    starts.partition_point(at => at <= span.start)..starts.partition_point(at => at < span.end)
  ]
  is_loose = [span.start, span.end].map(at => not (@breaks_at(at) and @breaks_at(at + distance)))
  if is_loose[0] and inside.first() is some(at) and at - span.start < line_size { span.start = at }
  if is_loose[1] and inside.last() is some(at) and span.end - at < line_size { span.end = at }
  (span, span.shifted(distance))
}
