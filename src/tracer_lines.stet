// Lines and scraps, which are too short to have a window.
part of tracer

// Finds the whole lines that were cut in this save or lately, whatever they're among.
pub fn Tracer.find_whole_lines(edit self) {
  @matcher.link_lines()
  @matcher.link_short_lines(@earlier.size)
  @matcher.link_neighbors()
  for link in copy @matcher.links {
    // A long line whose cut has been partly explained is left to be found as a passage.
    if link.was.size() >= passage_size and @missing[link.cutting] < link.was.size() { continue }
    count = @bring_back(link.cutting, link.was.size(), link.arrival, link.was)
    @origins[link.arrival][link.now.start..link.now.start + count].fill(:line(link.cutting))
  }
}

// Returns whether a cutting is short, and none of it has been explained.
fn Tracer.is_whole_scrap(self, id: Size) -> Bool {
  0 < @missing[id] < 2 * passage_size and @missing[id] == @cutting(id).excerpt.core.size()
}

// Finds the short additions that are exactly what some cutting lost. Their order is ignored, since
// a hunk that doesn't end at a pause may have been rotated.
pub fn Tracer.find_whole_scraps(edit self) {
  var scraps = Map<u64, List<Size>>()
  for id in 0..@missing.size {
    if @is_whole_scrap(id) {
      scraps.get_or_insert(windows.unordered_hash(@cutting(id).excerpt.core_words()), []).push(id)
    }
  }

  for number in 0..@additions.size {
    excerpt = @additions[number].excerpt
    for span in @untraced(number) {
      edit ids = scraps.get(windows.unordered_hash(span.of(excerpt.words))) else continue
      position = ids.find_last_where(id => {
        cutting = @cutting(id)
        span.size() >= line_size
          or cutting.is_recent(@now)
          or excerpt.is_in_place_of(cutting.excerpt)
      }) else continue

      @bring_back_span(ids.remove(position), number, span)
    }
  }
}

// Finds the short lines that were cut lately, and pasted apart or in the midst of new writing.
pub fn Tracer.find_lines(edit self) {
  var ids = List<Size>()
  for id, count in @missing {
    if count >= line_size and @cutting(id).is_recent(@now) { ids.push(id) }
  }

  if ids.is_empty() { return }
  ids.sort_by(id => @missing[id])

  var search = Search(line_size), stretches = List<(Size, Span)>()
  for number, addition in @additions {
    for span in @untraced(number) {
      search.add(span.of(addition.excerpt.words))
      stretches.push((number, span))
    }
  }

  for rank, id in ids { search.look_in(@cutting(id).excerpt.core_words(), rank) }
  for text_number, (number, stretch) in stretches {
    var start = stretch.start
    for line in search.sources(text_number).chunks_by(rank => rank) {
      span = Span { start, end: start + line.size }
      start = span.end
      id = ids[line[0] else continue]

      // Any new writing shares a few words with the text that it rewords, or with a large cutting.
      if id == @additions[number].replaces { continue }
      clauses = @additions[number].excerpt.whole_clauses(span)
      if span == stretch or span.size() >= @cutting(id).excerpt.core.size() {
        @bring_back_span(id, number, span)
      } else if @missing[id] < 2 * passage_size and clauses.size() >= line_size {
        @bring_back_span(id, number, clauses)
      }
    }
  }
}

fn Tracer.bring_back_span(edit self, id: Size, number: Size, span: Span) {
  count = @bring_back(id, span.size(), number)
  @origins[number][span.start..span.start + count].fill(:cutting(id))
}

// Finds the short deletions whose words were lately added to another chapter, as when a line is cut
// in one tab and pasted in another that's saved first.
pub fn Tracer.find_originals(
  edit self,
  written: [Writing],
  texts: Map<Text, [Word]>,
) -> List<Retraction> {
  var search = Search(line_size), ids = List<Size>()
  for id in @earlier.size..@missing.size {
    if not @is_whole_scrap(id) { continue }
    search.add(@cutting(id).excerpt.core_words())
    ids.push(id)
  }

  for number, writing in written {
    if writing.is_recent(@now) { search.look_in(writing.excerpt.core_words(), number) }
  }

  var retractions = List<Retraction>(), fresh = written.map(writing => writing.fresh)
  for text_number, id in ids {
    excerpt = @cutting(id).excerpt
    scrap = excerpt.core_words()
    number = search.sources(text_number)[0] else continue

    // If the writing came first, then this was the copy.
    if scrap.size >= passage_size and not written[number].has_echo { continue }
    writing = written[number].excerpt
    if writing.chapter == excerpt.chapter or fresh[number] < scrap.size { continue }
    text = texts.get(writing.chapter) else continue
    if not is_where_written(scrap, writing, text) { continue }
    fresh[number] -= scrap.size
    retractions.push(Retraction { writing: number, count: @account_for(id, scrap.size, :moved) })
  }

  retractions
}

// Returns whether the scrap is part of the writing, and still has a neighbor from then in the
// chapter's `text`. If it hasn't, the words that were just deleted may be the written ones.
fn is_where_written(scrap: [Word], writing: Excerpt, text: [Word]) -> Bool {
  start = writing.core.start + (find(writing.core_words(), scrap) else return false)
  (from, to) = if start > 0 {
    (max(start - line_size, 0), start + scrap.size)
  } else {
    (0, min(scrap.size + line_size, writing.words.size))
  }

  find(text, writing.words[from..to]) is not none
}

fn find(text: [Word], part: [Word]) -> Size? {
  for at in 0..text.size - part.size + 1 {
    if text[at..at + part.size] == part { return at }
  }

  none
}
