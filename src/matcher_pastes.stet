// Short text that arrived before it left. It may only have been typed again, so the rules are
// strict.
part of matcher

// Pairs the lines of four words or more. The comparison may have kept a word or two at the end of
// one, if it took the place of other text or gave way to some. The arrivals are newest first, so
// a cut line that's too new for one is too new for the rest.
pub fn Matcher.link_pasted_lines(
  edit self,
  stands: fn(Size, Span) -> Bool,
  is_older: fn(Link) -> Bool,
) {
  var cut = Map<u64, List<(Size, Span)>>()
  for id, side in @cuttings {
    for line in side.mostly_free_lines() { cut.get_or_insert(side.hash(line), []).push((id, line)) }
  }

  for arrival in @arrivals.keys() {
    for now in @arrivals[arrival].mostly_free_lines() {
      edit choices = cut.get(@arrivals[arrival].hash(now)) else continue
      if not stands(arrival, now) { continue }
      while choices.pop() is some((cutting, was)) {
        link = @free_part(Link { cutting, was, arrival, now })
        if not is_older(link) { continue }
        @add(link)
        break
      }
    }
  }
}

fn Side.mostly_free_lines(self) -> List<Span> {
  @excerpt.lines().filter(line => {
    line.size() >= line_size and 2 * line.of(@is_free).count(is_free => is_free) > line.size()
  })
}

// Pairs a sentence or a phrase that was cut by itself, or pasted by itself, with its other half.
pub fn Matcher.link_pasted_scraps(edit self, may_link: fn(Link) -> Bool) {
  for (link, _) in @shared(scraps(@cuttings), free_runs(@arrivals), line_size) {
    (was, now) = (@cuttings[link.cutting].excerpt, @arrivals[link.arrival].excerpt)
    is_likely = was.chapter != now.chapter or @has_whole_clauses(link)
    if link.was == was.core and is_likely and @is_free(link) and may_link(link) { @add(link) }
  }

  for (link, _) in @shared(free_runs(@cuttings), scraps(@arrivals), line_size) {
    now = @arrivals[link.arrival].excerpt
    is_one_line = now.split_at_breaks(now.core).size == 1
    is_whole = link.now == now.core and is_one_line and @has_whole_clauses(link)
    if is_whole and @is_free(link) and may_link(link) { @add(link) }
  }
}

fn Matcher.has_whole_clauses(self, link: Link) -> Bool {
  @cuttings[link.cutting].excerpt.whole_clauses(link.was) == link.was
    and @arrivals[link.arrival].excerpt.whole_clauses(link.now) == link.now
}

fn scraps(sides: Map<Size, Side>) -> Spans {
  free_runs(sides).filter(((number, run)) => {
    run == sides[number].excerpt.core and run.size() < scrap_limit
  })
}
