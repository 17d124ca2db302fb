// Pairs text that left the manuscript with the same text where it arrived, word for word. No word
// is paired twice.
part matcher_pastes, matcher_scenes

import ./align { Span }
import ./excerpts { Excerpt }
import ./windows {
  WindowSize, fragile_limit, line_size, passage_size, run_size, scrap_limit, sentence_size,
}
import ./words { Word }

// An excerpt, and which of its words can still be paired.
pub type Side { excerpt: read Excerpt, is_free: List<Bool> }

// All of the core is free, but for these spans.
pub fn Side.new(excerpt: Excerpt, taken: [Span] = []) -> Side {
  from excerpt

  var side = Side.with_only(excerpt, [excerpt.core])
  for span in taken { side.take_out(span) }
  side
}

pub fn Side.with_only(excerpt: Excerpt, free: [Span]) -> Side {
  from excerpt

  var is_free = List.filled(excerpt.words.size, false)
  for span in free { is_free[span.start..span.end].fill(true) }
  Side { excerpt, is_free }
}

fn Side.take_out(edit self, span: Span) { @is_free[span.start..span.end].fill(false) }
pub fn Side.has_free(self, span: Span) -> Bool { not span.of(@is_free).has(false) }
pub fn Side.free_runs(self) -> List<Span> { align.runs(@excerpt.core, at => @is_free[at]) }
fn Side.free_lines(self) -> List<Span> { @excerpt.lines().filter(line => @has_free(line)) }
fn Side.hash(self, span: Span) -> u64 { windows.ordered_hash(span.of(@excerpt.words)) }

// The words at `was` in a cutting are the ones at `now` in an arrival.
pub data Link { cutting: Size, was: Span, arrival: Size, now: Span }

pub fn Link.inset(self, head: Size, tail: Size) -> Link {
  Link { ..self, was: @was.inset(head, tail), now: @now.inset(head, tail) }
}

// The sides are keyed by the caller's numbers for them, and are in order of preference.
pub type Matcher {
  cuttings: Map<Size, Side>,
  arrivals: Map<Size, Side>,
  pub readonly links: List<Link> = [],
}

pub fn Matcher.new(take cuttings: Map<Size, Side>, take arrivals: Map<Size, Side>) -> Matcher {
  Matcher { cuttings, arrivals }
}

pub fn Matcher.is_unpaired(self, cutting: Size, at: Size) -> Bool {
  @cuttings.get(cutting) is none or @cuttings[cutting].is_free[at]
}

pub fn Matcher.cutting(self, id: Size) -> read Side { @cuttings[id] }

// Some of a cutting's words have been found somewhere else.
pub fn Matcher.set_aside(edit self, cutting: Size, span: Span) { @cuttings[cutting].take_out(span) }

fn Matcher.add(edit self, link: Link) {
  @cuttings[link.cutting].take_out(link.was)
  @arrivals[link.arrival].take_out(link.now)
  @links.push(link)
}

fn Matcher.is_free(self, link: Link) -> Bool {
  @cuttings[link.cutting].has_free(link.was) and @arrivals[link.arrival].has_free(link.now)
}

// Returns the longest part of a link that's free on both sides.
fn Matcher.free_part(self, link: Link) -> Link {
  offset = link.was.start - link.now.start
  (was, now) = (@cuttings[link.cutting].is_free, @arrivals[link.arrival].is_free)
  runs = align.runs(link.now, at => now[at] and was[at + offset])
  part = runs.max_by(run => run.size()) else Span { start: link.now.start, end: link.now.start }
  Link { ..link, was: part.shifted(offset), now: part }
}

// Some spans, each with the number of its side.
type Spans = List<(Size, Span)>

fn free_runs(sides: Map<Size, Side>) -> Spans {
  var spans: Spans = []
  for number, side in sides { spans.append(side.free_runs().map(run => (number, run))) }
  spans
}

// Returns the runs of at least `size` words that some spans of the cuttings share with some of the
// arrivals, with the longest first. They may overlap. Each comes with the two spans that it's in.
fn Matcher.shared(self, cut: Spans, arrived: Spans, size: WindowSize) -> List<(Link, Link)> {
  old_texts = cut.map(((id, span)) => span.of(@cuttings[id].excerpt.words))
  new_texts = arrived.map(((number, span)) => span.of(@arrivals[number].excerpt.words))
  var links = windows.shared_runs(old_texts, new_texts, size).map(((first, second)) => {
    ((cutting, was), (arrival, now)) = (cut[first.text], arrived[second.text])
    whole = Link { cutting, was, arrival, now }
    (
      Link { ..whole, was: first.span.shifted(was.start), now: second.span.shifted(now.start) },
      whole,
    )
  })

  links.sort_by(((link, _)) => -link.now.size())
  links
}

// Returns the cuttings' free lines by their hashes, each list with its best choice last.
fn Matcher.cut_lines(self) -> Map<u64, List<(Size, Span)>> {
  var lines = Map<u64, List<(Size, Span)>>()
  for id, side in @cuttings {
    for line in side.free_lines() { lines.get_or_insert(side.hash(line), []).push((id, line)) }
  }

  for _, edit choices in lines { choices.reverse() }
  lines
}

// Pairs the whole lines of four words or more.
pub fn Matcher.link_lines(edit self) {
  var cut = @cut_lines()
  for arrival in @arrivals.keys() {
    for now in @arrivals[arrival].free_lines() {
      if now.size() < line_size { continue }
      edit choices = cut.get(@arrivals[arrival].hash(now)) else continue
      (cutting, was) = choices.pop() else continue
      @add(Link { cutting, was, arrival, now })
    }
  }
}

// Pairs the shorter lines that aren't beside new writing, if they came with a longer one. So too if
// they stayed in their chapter, since lines that are passed by others can look as if they had moved
// instead. `first` is the first of this save's cuttings.
pub fn Matcher.link_short_lines(edit self, first: Size) {
  var cut = @cut_lines()
  linked = Set.of(@links.map(link => (link.cutting, link.arrival)))
  for arrival in @arrivals.keys() {
    side = copy @arrivals[arrival]
    var twins = List<Link>(), rest = copy side
    for now in side.free_lines() {
      edit choices = cut.get(side.hash(now)) else continue
      stayed = choices.find_last_where(((id, _)) => {
        id >= first and @cuttings[id].excerpt.chapter == side.excerpt.chapter
      })

      came_along = choices.find_last_where(((id, _)) => linked.has((id, arrival)))
      position = (stayed else came_along) else continue
      (cutting, was) = choices.remove(position)
      twins.push(Link { cutting, was, arrival, now })
      rest.take_out(now)
    }

    for run in side.free_runs() {
      if run.of(rest.is_free).has(true) { rest.is_free[run.start..run.end].fill(true) }
    }

    for twin in twins {
      if not rest.is_free[twin.now.start] { @add(twin) }
    }
  }
}

// The free words that run on from one end of a link, counted away from it.
type Ray { excerpt: read Excerpt, start: Size, step: Int, size: Size }

// `step` is 1 for the words after the span, and -1 for those before it.
fn Side.ray(self, span: Span, step: Int) -> Ray {
  if step > 0 {
    size = @is_free[span.end..].find(false) else (@is_free.size - span.end)
    return Ray { excerpt: @excerpt, start: span.end, step, size }
  }

  taken = @is_free[..span.start].find_last_where(is_free => not is_free) else -1
  Ray { excerpt: @excerpt, start: span.start, step, size: span.start - taken - 1 }
}

fn Matcher.rays(self, link: Link, step: Int) -> (Ray, Ray) {
  (@cuttings[link.cutting].ray(link.was, step), @arrivals[link.arrival].ray(link.now, step))
}

fn Ray.span(self, near: Size, far: Size) -> Span {
  if @step > 0 { return Span { start: @start + near, end: @start + far } }
  Span { start: @start - far, end: @start - near }
}

fn Ray.word(self, at: Size) -> Word { @excerpt.words[@span(at, at + 1).start] }
fn Ray.pauses_at(self, at: Int) -> Bool { @excerpt.has_pause_at(@start + @step * at) }

// Returns how many words are the same in the two rays, from these positions on.
fn same_words(was: Ray, i: Size, now: Ray, j: Size) -> Size {
  var size = 0
  while i + size < was.size and j + size < now.size and was.word(i + size) == now.word(j + size) {
    size += 1
  }

  size
}

// Pairs the clauses that came along with a line, however short they are.
pub fn Matcher.link_neighbors(edit self) {
  for link in copy @links {
    for step in [1, -1] {
      (was, now) = @rays(link, step)
      var size = same_words(was, 0, now, 0)
      while 0 < size < was.size and not (was.pauses_at(size) and now.pauses_at(size)) { size -= 1 }
      if size > 0 {
        @add(Link { ..link, was: was.span(0, size), now: now.span(0, size) })
      }
    }
  }
}
