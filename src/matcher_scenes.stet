// Scenes, which may be touched up on their way. One begins as the lines and passages that are the
// same, and grows from those into the text beside them for as long as that's much the same too.
part of matcher

// A place where the words at `was` gave way to those at `now`.
pub data Spot { was: List<Span>, now: List<Span> }

// `was` and `now` span the whole of it, and each of its words is in a link or a spot.
pub data Scene {
  cutting: Size,
  was: Span,
  arrival: Size,
  now: Span,
  links: List<Link>,
  spots: List<Spot>,
}

pub fn Scene.unchanged(self) -> Size { unchanged_in(@links) }
fn unchanged_in(links: [Link]) -> Size { links.sum(link => link.now.size()) }

// Returns whether short text is the same but for touch-ups, given how many words are unchanged.
pub fn is_close(same: Size, old_size: Size, new_size: Size) -> Bool {
  3 * same >= 2 * old_size and 2 * same > new_size
}

// Returns the scenes that pass the test, and pairs their unchanged words.
pub fn Matcher.link_scenes(
  edit self,
  may_link: fn(Link) -> Bool,
  is_scene: fn(Scene) -> Bool,
) -> List<Scene> {
  var draft = Draft {
    matcher: self,
    parts: @links.filter(may_link).map(link => ScenePart.same(link)),
  }

  draft.add_passages(may_link)
  draft.add_close(may_link, by_line: true)
  draft.add_close(may_link, by_line: false)
  draft.bridge_gaps()
  draft.grow((was, now, known) => reach(was, now, known), is_rewritten: false)
  draft.bridge_gaps()
  draft.grow((was, now, _) => resembling(was, now), is_rewritten: true)

  scenes = draft.scenes().filter(is_scene)
  for scene in scenes { @add_scene(scene) }
  scenes
}

// When a line passes a short one that's edited in the same save, that can look as if it had been
// cut and written again. Returns those that are mostly the same. `first` is this save's first
// cutting.
pub fn Matcher.link_passed_edits(edit self, first: Size) -> List<Scene> {
  cut = lone_lines(@cuttings)
    .filter(((id, _)) => id >= first)
    .group_by(((id, _)) => copy @cuttings[id].excerpt.chapter)
  var scenes = List<Scene>()
  for (arrival, now) in lone_lines(@arrivals) {
    for (cutting, was) in cut.get(@arrivals[arrival].excerpt.chapter) else continue {
      whole = Link { cutting, was, arrival, now }
      (head, tail) = align.common_ends(
        was.of(@cuttings[cutting].excerpt.words),
        now.of(@arrivals[arrival].excerpt.words),
      )

      if not is_close(head + tail, was.size(), now.size()) or not @is_free(whole) { continue }
      part = @touched_up(whole)
      scene = Scene { cutting, was, arrival, now, links: part.links, spots: part.spots }
      @add_scene(scene)
      scenes.push(scene)
    }
  }

  scenes
}

// Returns the short lines that are free, and have nothing free beside them.
fn lone_lines(sides: Map<Size, Side>) -> Spans {
  free_runs(sides).filter(((number, run)) => {
    line_size <= run.size() < passage_size and sides[number].excerpt.is_line(run)
  })
}

fn Matcher.add_scene(edit self, scene: Scene) {
  for link in scene.links {
    if @is_free(link) { @add(link) }
  }
}

// A stretch of a scene. The two spans of its `whole` needn't have the same words or size.
type ScenePart { whole: Link, links: List<Link>, spots: List<Spot> }

fn ScenePart.same(link: Link) -> ScenePart { ScenePart { whole: link, links: [link], spots: [] } }

// The parts so far, and a copy of the matcher in which their words aren't free.
type Draft { matcher: Matcher, parts: List<ScenePart> }

fn Draft.add(edit self, take part: ScenePart) {
  @matcher.add(part.whole)
  @parts.push(part)
}

fn Draft.add_passages(edit self, may_link: fn(Link) -> Bool) {
  found = @matcher.shared(free_runs(@matcher.cuttings), free_runs(@matcher.arrivals), passage_size)
  for (shared, _) in found {
    link = @matcher.free_part(shared)
    if link.now.size() < passage_size or not may_link(link) { continue }
    (before, after) = (@matcher.rays(link, -1), @matcher.rays(link, 1))
    size = link.now.size()
    var head = loose_end(before.0, 0, before.1, 0, size)
    var tail = loose_end(after.0, 0, after.1, 0, size)

    // If it has just one pause, the longer side of that is kept.
    if head + tail >= size {
      (head, tail) = if head < tail { (head, 0) } else { (0, tail) }
    }

    @add(ScenePart.same(link.inset(head, tail)))
  }
}

// Given `size` words that are the same and end at these positions, returns how many of them only
// begin a clause that goes on differently. Those may be the same by chance, as a name is.
fn loose_end(was: Ray, i: Size, now: Ray, j: Size, size: Size) -> Size {
  if i == was.size or j == now.size { return 0 }
  for loose in 0..min(size, passage_size) {
    if was.pauses_at(i - loose) and now.pauses_at(j - loose) { return loose }
  }

  0
}

// A few changes can leave a line, or several short ones, without a window. Adds those that are
// close.
fn Draft.add_close(edit self, may_link: fn(Link) -> Bool, by_line: Bool) {
  (cut, arrived) = (middling(@matcher.cuttings, by_line), middling(@matcher.arrivals, by_line))
  for (_, whole) in @matcher.shared(cut, arrived, line_size) {
    if not @matcher.is_free(whole) or not may_link(whole) { continue }
    part = @matcher.touched_up(whole)
    if is_close(unchanged_in(part.links), whole.was.size(), whole.now.size()) { @add(part) }
  }
}

// Returns the free runs, or the lines in them, that are long enough for a window and may share
// none.
fn middling(sides: Map<Size, Side>, by_line: Bool) -> Spans {
  var spans: Spans = []
  for (number, run) in free_runs(sides) {
    parts: List<Span> = if by_line { sides[number].excerpt.split_at_breaks(run) } else { [run] }
    for span in parts {
      if passage_size <= span.size() < fragile_limit { spans.push((number, span)) }
    }
  }

  spans
}

// Adds what lies between two parts that follow each other on both sides, if either is short.
fn Draft.bridge_gaps(edit self) {
  starts = Set.of(@parts.map(part => {
    (part.whole.cutting, part.whole.was.start, part.whole.arrival, part.whole.now.start)
  }))

  for link in @parts.map(part => part.whole) {
    (was, now) = @matcher.rays(link, 1)
    gap = Link { ..link, was: was.span(0, was.size), now: now.span(0, now.size) }
    is_short = was.size + now.size > 0 and min(was.size, now.size) <= sentence_size
    if is_short and starts.has((gap.cutting, gap.was.end, gap.arrival, gap.now.end)) {
      @add(@matcher.touched_up(gap))
    }
  }
}

// Adds as many words as `extent` gives at each end of each part. It's also told the part's size.
fn Draft.grow(edit self, extent: fn(Ray, Ray, Size) -> (Size, Size), is_rewritten: Bool) {
  for link in @parts.map(part => part.whole) {
    for step in [1, -1] {
      (was, now) = @matcher.rays(link, step)
      if was.size == 0 or now.size == 0 { continue }
      (old_size, new_size) = extent(was, now, link.now.size())
      if old_size == 0 { continue }
      whole = Link { ..link, was: was.span(0, old_size), now: now.span(0, new_size) }
      spot = Spot { was: [whole.was], now: [whole.now] }
      @add(
        if is_rewritten {
          ScenePart { whole, links: [], spots: [spot] }
        } else {
          @matcher.touched_up(whole)
        }
      )
    }
  }
}

// Returns how far a scene goes on along each ray, after `known` words that are the same.
fn reach(was: Ray, now: Ray, known: Size) -> (Size, Size) {
  var (i, j) = (0, 0)
  while i < was.size and j < now.size {
    (i, j) = next_run(was, i, now, j)
      else rest_of(:clause, was, i, now, j, known)
      else rest_of(:line, was, i, now, j, known)
      else break
  }

  (i, j)
}

// Returns where the nearest run of the same words ends. It has to be as long as what it replaces.
fn next_run(was: Ray, i: Size, now: Ray, j: Size) -> (Size, Size)? {
  for more in 0..=sentence_size {
    for fewer in reverse 0..=more {
      for (x, y) in [(i + more, j + fewer), (i + fewer, j + more)] {
        size = same_words(was, x, now, y)
        if size < max(run_size, fewer) { continue }
        kept = size - loose_end(was, x + size, now, y + size, size)
        return (x + kept, y + kept)
      }
    }
  }

  none
}

type Unit = clause | line

// Returns where the clause or the line ends, if most of it is the same on both sides. However short
// a line is, it may also lose three words, if it keeps its length or some words and isn't doubled.
fn rest_of(unit: Unit, was: Ray, i: Size, now: Ray, j: Size, known: Size) -> (Size, Size)? {
  ((old_start, old_end), (new_start, new_end)) = (was.around(i, unit), now.around(j, unit))
  (old_size, new_size) = (old_end - i, new_end - j)
  if old_size > sentence_size { return none }
  behind = min(min(i - old_start, j - new_start), known + i)
  ahead = unchanged(was.excerpt, was.span(i, old_end), now.excerpt, now.span(j, new_end))
    .sum(pair => pair.0.size())
  size = if behind > 0 { min(old_size, new_size) } else { max(old_size, new_size) }
  is_alike = old_size == new_size or (ahead > 1 and new_size <= 2 * old_size)
  is_touch_up = unit is :line and old_size - ahead < line_size and is_alike
  if is_touch_up or 2 * (behind + ahead) > behind + size { (old_end, new_end) } else { none }
}

// Returns where the clause or the line that has this word of the ray begins and ends.
fn Ray.around(self, at: Size, unit: Unit) -> (Int, Size) {
  edges = if unit is :clause { @excerpt.pauses[..] } else { @excerpt.breaks[..] }
  word = @span(at, at + 1).start
  next = edges.partition_point(edge => edge <= word)
  (low, high) = (edges.get(next - 1) else 0, edges.get(next) else @excerpt.words.size)
  if @step > 0 { return (low - @start, min(high - @start, @size)) }
  (@start - high, min(@start - low, @size))
}

// What's left on both sides is a rewritten part of the scene if the two are alike.
fn resembling(was: Ray, now: Ray) -> (Size, Size) {
  old_words = was.span(0, was.size).of(was.excerpt.words)
  is_alike = windows.resemble(old_words, now.span(0, now.size).of(now.excerpt.words))
  if is_alike { (was.size, now.size) } else { (0, 0) }
}

// Returns the runs of words that two spans have in common, in order. A single word may be the same
// by chance, so it has to be in its old place.
fn unchanged(before: Excerpt, was: Span, after: Excerpt, now: Span) -> List<(Span, Span)> {
  exact = align.exact_hunks(was.of(before.words), now.of(after.words))
  hunks = align.slid(before.prose_of(was), after.prose_of(now), exact)
  old_runs = was.without(hunks.map(hunk => hunk.removed.shifted(was.start)))
  new_runs = now.without(hunks.map(hunk => hunk.added.shifted(now.start)))
  kept = List
    .filled_by(old_runs.size, at => (old_runs[at], new_runs[at]))
    .filter(((old_run, new_run)) => {
      old_run.size() > 1
        or (old_run.start, new_run.start) == (was.start, now.start)
        or (old_run.end, new_run.end) == (was.end, now.end)
    })

  if was.size() != now.size() { return kept }

  offset = now.start - was.start
  in_place = align.runs(was, at => before.words[at] == after.words[at + offset])
  if in_place.sum(run => run.size()) < kept.sum(pair => pair.0.size()) { return kept }
  in_place.map(run => (run, run.shifted(offset)))
}

// Changes that are this close together are one spot, so words that swap places aren't fresh.
fn Matcher.touched_up(self, whole: Link) -> ScenePart {
  (before, after) = (@cuttings[whole.cutting].excerpt, @arrivals[whole.arrival].excerpt)
  kept = unchanged(before, whole.was, after, whole.now)
  spot = Spot {
    was: whole.was.without(kept.map(pair => pair.0)),
    now: whole.now.without(kept.map(pair => pair.1)),
  }

  ScenePart { whole, links: kept.map(((was, now)) => Link { ..whole, was, now }), spots: [spot] }
}

// Joins the parts that came from one cutting and arrived side by side.
fn Draft.scenes(self) -> List<Scene> {
  var scenes = List<Scene>()
  for part in @parts.sorted_by(
    part => (part.whole.arrival, part.whole.now.start, part.whole.now.end)
  ) {
    Link { cutting, was, arrival, now } = part.whole
    continues = scenes.last() is some(last)
      and (last.cutting, last.arrival, last.now.end) == (cutting, arrival, now.start)
    if not continues {
      scenes.push(Scene { cutting, was, arrival, now, links: [], spots: [] })
    }

    edit scene = scenes[scenes.size - 1]
    (scene.was, scene.now) = (scene.was.joined(was), scene.now.joined(now))
    scene.links.extend(part.links)
    scene.spots.extend(part.spots)
  }

  scenes
}
