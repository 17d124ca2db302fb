// Lines and scraps, which are too short to have a window.
part of tracer

// Returns whether a cutting is short, and none of it has been explained.
fn Tracer.is_whole_scrap(self, id: Size) -> Bool {
  0 < @absent(id) < scrap_limit and @absent(id) == @cutting(id).excerpt.core.size()
}

// Finds the short additions that are exactly what some cutting lost. A hunk that doesn't end at a
// pause may have been rotated, and within the hour the words may be in any order.
fn Tracer.find_whole_scraps(edit self) {
  var scraps = Map<u64, List<Size>>()
  for id in 0..@missing.size {
    if @is_whole_scrap(id) {
      scraps.get_or_insert(windows.unordered_hash(@cutting(id).excerpt.core_words()), []).push(id)
    }
  }

  for number in 0..@additions.size {
    excerpt = @additions[number].excerpt
    for span in @untraced(number) {
      // A word or two of a longer clause may be all that a passage has left of it.
      is_fragment = span != excerpt.core and excerpt.whole_clauses(span) != span
      if span.size() < line_size and is_fragment { continue }
      edit ids = scraps.get(windows.unordered_hash(span.of(excerpt.words))) else continue
      position = ids.find_last_where(id => {
        cutting = @cutting(id)
        if cutting.is_recent(@now) { return true }
        is_rotation(span.of(excerpt.words), cutting.excerpt.core_words())
          and (span.size() >= line_size or excerpt.is_in_place_of(cutting.excerpt))
      }) else continue

      @bring_back_span(ids.remove(position), number, span)
    }
  }
}

fn is_rotation(first: [Word], second: [Word]) -> Bool {
  first.size == second.size and align.find(second + second, first) is not none
}

// A chapter that had a twin was moved out at once, so no cut is waiting for it to be pasted. Finds
// those that are too short to be known as a copy.
fn Tracer.find_short_twins(edit self, chapters: Map<Text, Prose>) {
  var texts = Set<[Word]>()
  for cutting in @earlier {
    text = cutting.excerpt.words
    is_whole = text.size < passage_size and cutting.found == [Span { start: 0, end: text.size }]
    if is_whole and cutting.is_recent(@now) and chapters.any((_, prose) => prose.words == text) {
      texts.add(text)
    }
  }

  if texts.is_empty() { return }
  for number in 0..@additions.size {
    for span in @untraced(number) {
      if not texts.has(span.of(@additions[number].excerpt.words)) { continue }
      @count_arrival(span.size(), is_move: true)
      @origins[number][span.start..span.end].fill(:copy_of(0))
      @counts[number].push(Count { span, counted: :copied })
    }
  }
}

// Finds the short lines that were cut lately, and pasted apart or in the midst of new writing.
fn Tracer.find_lines(edit self) {
  var ids = List<Size>()
  for id in 0..@missing.size {
    if @absent(id) >= line_size and @cutting(id).is_recent(@now) { ids.push(id) }
  }

  if ids.is_empty() { return }
  ids.sort_by(id => @absent(id))

  var search = Search(line_size), stretches = List<(Size, Span)>()
  for number, addition in @additions {
    for span in @untraced(number) {
      search.add(span.of(addition.excerpt.words))
      stretches.push((number, span))
    }
  }

  for rank, id in ids { search.look_in(@cutting(id).excerpt.core_words(), rank) }
  for text_number, (number, stretch) in stretches {
    var start = stretch.start
    for line in search.sources(text_number).chunks_by(rank => rank) {
      span = Span { start, end: start + line.size }
      start = span.end
      id = ids[line[0] else continue]

      // Any new writing shares a few words with the text that it rewords, or with a large cutting.
      if id == @additions[number].replaces { continue }
      clauses = @additions[number].excerpt.whole_clauses(span)
      if span == stretch or span.size() >= @cutting(id).excerpt.core.size() {
        @bring_back_span(id, number, span)
      } else if @absent(id) < scrap_limit and clauses.size() >= line_size {
        @bring_back_span(id, number, clauses)
      }
    }
  }
}

// Finds the short lines that were cut long ago, whatever was cut with them. Writing may repeat one
// by chance, so they have to be back in their place, or have nothing new beside them.
fn Tracer.find_old_lines(edit self) {
  var stretches = List<(Size, List<Span>)>(), wanted = Set<u64>()
  for number, addition in @additions {
    for span in @untraced(number) {
      lines = addition.excerpt.split_at_breaks(span)
      stretches.push((number, lines))
      for line in lines {
        if is_short_line(line) { wanted.add(hash_of(addition.excerpt, line)) }
      }
    }
  }

  if wanted.is_empty() { return }
  var cut = @old_lines(wanted)
  for (number, lines) in stretches {
    excerpt = @additions[number].excerpt
    is_alone = lines.all(line => cut.has(hash_of(excerpt, line)))
    for line in lines {
      edit choices = cut.get(hash_of(excerpt, line)) else continue
      edit choice = choices.last_where(((id, places)) => {
        is_likely = is_alone or excerpt.is_in_place_of(@cutting(id).excerpt)
        is_likely and not places.is_empty() and @absent(id) >= line.size()
      }) else continue

      @bring_back_span(choice.0, number, line, choice.1.pop())
    }
  }
}

// Returns the old cuttings that are missing a line with one of these hashes, and where they have
// it.
fn Tracer.old_lines(self, wanted: Set<u64>) -> Map<u64, List<(Size, List<Span>)>> {
  var found = Map<u64, List<(Size, List<Span>)>>()
  for id, cutting in @earlier {
    if @absent(id) < line_size or cutting.is_recent(@now) { continue }
    excerpt = cutting.excerpt
    lines =
      excerpt.lines().filter(line => is_short_line(line) and wanted.has(hash_of(excerpt, line)))
    if lines.is_empty() { continue }
    side = Side(excerpt, cutting.found)
    for hash, places in lines
        .filter(line => side.has_free(line))
        .group_by(line => hash_of(excerpt, line)) {
      found.get_or_insert(hash, []).push((id, places))
    }
  }

  found
}

fn hash_of(excerpt: Excerpt, span: Span) -> u64 { windows.ordered_hash(span.of(excerpt.words)) }
fn is_short_line(line: Span) -> Bool { line_size <= line.size() < passage_size }

fn Tracer.bring_back_span(edit self, id: Size, number: Size, span: Span, was: Span? = none) {
  count = @bring_back(id, span.size(), number, was)
  @origins[number][span.start..span.start + count].fill(:cutting(id))
}
