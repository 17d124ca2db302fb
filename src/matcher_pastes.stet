// Short text that arrived before it left. It may only have been typed again, so the rules are
// strict.
part of matcher

// Pairs the lines of four words or more. The comparison may have kept a word or two at the end of
// one, if it took the place of other text or gave way to some.
pub fn Matcher.link_pasted_lines(edit self, may_link: fn(Link) -> Bool) {
  var cut = Map<u64, List<(Size, Span)>>()
  for id, side in @cuttings {
    for line in side.excerpt.lines() {
      if line.size() >= line_size { cut.get_or_insert(side.hash(line), []).push((id, line)) }
    }
  }

  for arrival in @arrivals.keys() {
    for now in @arrivals[arrival].excerpt.lines() {
      edit choices = cut.get(@arrivals[arrival].hash(now)) else continue
      for position, (cutting, was) in reverse copy choices {
        link = @free_part(Link { cutting, was, arrival, now })
        if 2 * link.now.size() <= now.size() or not may_link(link) { continue }
        @add(link)
        _ = choices.remove(position)
        break
      }
    }
  }
}

// Returns the longest part of a link that's free on both sides.
fn Matcher.free_part(self, link: Link) -> Link {
  offset = link.was.start - link.now.start
  (was, now) = (@cuttings[link.cutting].is_free, @arrivals[link.arrival].is_free)
  runs = align.runs(link.now, at => now[at] and was[at + offset])
  part = runs.max_by(run => run.size()) else Span { start: link.now.start, end: link.now.start }
  Link { ..link, was: part.shifted(offset), now: part }
}

// Pairs a sentence or a phrase that was cut by itself, or pasted by itself, with its other half.
pub fn Matcher.link_pasted_scraps(edit self, may_link: fn(Link) -> Bool) {
  for link in @shared(scraps(@cuttings), free_runs(@arrivals), line_size) {
    (was, now) = (@cuttings[link.cutting].excerpt, @arrivals[link.arrival].excerpt)
    is_likely = was.chapter != now.chapter or @has_whole_clauses(link)
    if link.was == was.core and is_likely and @is_free(link) and may_link(link) { @add(link) }
  }

  for link in @shared(free_runs(@cuttings), scraps(@arrivals), line_size) {
    now = @arrivals[link.arrival].excerpt
    is_one_line = not now.breaks.any(at => now.core.start < at < now.core.end)
    is_whole = link.now == now.core and is_one_line and @has_whole_clauses(link)
    if is_whole and @is_free(link) and may_link(link) { @add(link) }
  }
}

fn Matcher.is_free(self, link: Link) -> Bool { @free_part(link) == link }

fn Matcher.has_whole_clauses(self, link: Link) -> Bool {
  @cuttings[link.cutting].excerpt.whole_clauses(link.was) == link.was
    and @arrivals[link.arrival].excerpt.whole_clauses(link.now) == link.now
}

// Some spans, each with the number of its side.
type Spans = List<(Size, Span)>

fn free_runs(sides: Map<Size, Side>) -> Spans {
  var spans: Spans = []
  for number, side in sides { spans.append(side.free_runs().map(run => (number, run))) }
  spans
}

fn scraps(sides: Map<Size, Side>) -> Spans {
  free_runs(sides).filter(((number, run)) => {
    run == sides[number].excerpt.core and run.size() < 2 * passage_size
  })
}

// Returns the runs of at least `size` words that some spans of the cuttings share with some of the
// arrivals, with the longest first. They may overlap.
fn Matcher.shared(self, cut: Spans, arrived: Spans, size: WindowSize) -> List<Link> {
  old_texts = cut.map(((id, span)) => span.of(@cuttings[id].excerpt.words))
  new_texts = arrived.map(((number, span)) => span.of(@arrivals[number].excerpt.words))
  var links = windows.shared_runs(old_texts, new_texts, size).map(((first, second)) => {
    ((cutting, was), (arrival, now)) = (cut[first.text], arrived[second.text])
    Link {
      cutting,
      was: first.span.shifted(was.start),
      arrival,
      now: second.span.shifted(now.start),
    }
  })

  links.sort_by(link => -link.now.size())
  links
}
