// Moves whose paste was saved before their cut.
part of tracer

// Finds the removed text that was lately added somewhere else, and counts that addition again.
pub fn Tracer.find_originals(edit self, edit recent: Recent) {
  var cut = Map<Size, Side>()
  for id in @earlier.size..@missing.size {
    if @missing[id] >= line_size { cut[id] = @matcher.cutting(id) }
  }

  if cut.is_empty() { return }
  var links = List<Link>()
  {
    var originals = Matcher(cut, recent.sides())
    originals.link_pasted_lines(link => recent.is_original(link))
    originals.link_pasted_scraps(link => recent.is_original(link))
    originals.link_neighbors()
    links = copy originals.links
  }

  var displaced = List<(Size, Size)>()
  for link in links {
    @matcher.set_aside(link.cutting, link.was)
    count = @account_for(link.cutting, link.was.size(), :moved, link.was)
    edit words = recent.words_of(link.arrival)
    for edit word in words[link.now.start..][..count] {
      if word is some(:revision(id)) { displaced.push((link.arrival, id)) }
      word = :moved
    }
  }

  for link in links { recent.free_overrun(link) }

  // What a pasted word seemed to revise was really revised by a new word, or else cut.
  for (number, id) in displaced {
    edit words = recent.words_of(number)
    if words.find(:fresh) is some(at) {
      words[at] = :revision(id)
    } else {
      @findings.push(Finding { cutting: id, count: 1, fate: :cut_after_all })
    }
  }
}

// Returns where the linked words of the cuttings now are.
pub fn Tracer.arrivals(self) -> Shifts {
  var shifts: Shifts = Map()
  for link in @matcher.links {
    place = @additions[link.arrival].place_of(link.now)
    shifts.get_or_insert(:cutting(link.cutting), []).push(Piece { span: link.was, place })
  }

  for _, edit pieces in shifts { pieces.sort_by(piece => piece.span.start) }
  shifts
}

// Returns the additions that a later save may show to have been pasted.
pub fn Tracer.writings(self) -> List<Writing> {
  var moved = Map<Size, List<Span>>(), found = List<Writing>()
  for link in @matcher.links {
    if @is_move(link.cutting, @additions[link.arrival].excerpt) {
      moved.get_or_insert(link.arrival, []).push(link.now)
    }
  }

  for number, addition in @additions {
    excerpt = addition.excerpt
    if excerpt.core.size() < line_size { continue }
    pieces = Side(excerpt, moved.get(number) else [])
      .free_runs()
      .map(span => Piece { span, place: addition.place_of(span) })
    counts = @counts[number] + @untraced(number).map(span => Count { span, counted: :fresh })
    if pieces.is_empty() and counts.is_empty() { continue }
    found.push(Writing { excerpt, at: @now, save: @earlier.size, counts, pieces })
  }

  found
}
