// Lines and scraps, which are too short to have a window.
part of tracer

// Returns whether a cutting is short, and none of it has been explained.
fn Tracer.is_whole_scrap(self, id: Size) -> Bool {
  0 < @missing[id] < 2 * passage_size and @missing[id] == @cutting(id).excerpt.core.size()
}

// Finds the short additions that are exactly what some cutting lost. Their order is ignored, since
// a hunk that doesn't end at a pause may have been rotated.
pub fn Tracer.find_whole_scraps(edit self) {
  var scraps = Map<u64, List<Size>>()
  for id in 0..@missing.size {
    if @is_whole_scrap(id) {
      scraps.get_or_insert(windows.unordered_hash(@cutting(id).excerpt.core_words()), []).push(id)
    }
  }

  for number in 0..@additions.size {
    excerpt = @additions[number].excerpt
    for span in @untraced(number) {
      edit ids = scraps.get(windows.unordered_hash(span.of(excerpt.words))) else continue
      position = ids.find_last_where(id => {
        cutting = @cutting(id)
        span.size() >= line_size
          or cutting.is_recent(@now)
          or excerpt.is_in_place_of(cutting.excerpt)
      }) else continue

      @bring_back_span(ids.remove(position), number, span)
    }
  }
}

// Finds the short lines that were cut lately, and pasted apart or in the midst of new writing.
pub fn Tracer.find_lines(edit self) {
  var ids = List<Size>()
  for id, count in @missing {
    if count >= line_size and @cutting(id).is_recent(@now) { ids.push(id) }
  }

  if ids.is_empty() { return }
  ids.sort_by(id => @missing[id])

  var search = Search(line_size), stretches = List<(Size, Span)>()
  for number, addition in @additions {
    for span in @untraced(number) {
      search.add(span.of(addition.excerpt.words))
      stretches.push((number, span))
    }
  }

  for rank, id in ids { search.look_in(@cutting(id).excerpt.core_words(), rank) }
  for text_number, (number, stretch) in stretches {
    var start = stretch.start
    for line in search.sources(text_number).chunks_by(rank => rank) {
      span = Span { start, end: start + line.size }
      start = span.end
      id = ids[line[0] else continue]

      // Any new writing shares a few words with the text that it rewords, or with a large cutting.
      if id == @additions[number].replaces { continue }
      clauses = @additions[number].excerpt.whole_clauses(span)
      if span == stretch or span.size() >= @cutting(id).excerpt.core.size() {
        @bring_back_span(id, number, span)
      } else if @missing[id] < 2 * passage_size and clauses.size() >= line_size {
        @bring_back_span(id, number, clauses)
      }
    }
  }
}

fn Tracer.bring_back_span(edit self, id: Size, number: Size, span: Span) {
  count = @bring_back(id, span.size(), number)
  @origins[number][span.start..span.start + count].fill(:cutting(id))
}
