// Text that was in several places. However many of them a save deletes it from, it's cut just once.
part of tracer

// Returns the words of one of this save's cuttings that haven't been found anywhere else.
fn Tracer.gone(self, id: Size) -> List<Span> {
  core = @cutting(id).excerpt.core
  spans: List<Span> = if core.size() < passage_size { [core] } else { @leftovers.get(id) else [] }
  spans.flat_map(span => runs(span, at => @matcher.is_unpaired(id, at)))
}

// Finds the removed lines whose twins still stand, though they're too short to have been found as
// survivors.
fn Tracer.find_twins(edit self, recent: Recent) {
  var standing = recent.still_kept()
  for id, spans in recent.still_standing() {
    standing.get_or_insert(id, [])
      .append(align.merged(spans).filter(span => span.size() >= line_size))
  }

  for id, spans in standing {
    if id < @earlier.size { continue }
    whole = Span { start: 0, end: @cutting(id).excerpt.words.size }
    stands = whole.covered_by(spans)
    for span in @gone(id).flat_map(gone => runs(gone, at => stands[at])) {
      _ = @set_aside(id, span, :moved)
    }
  }
}

// `chapters` are as they were before the save, and `starts` has where each cutting began in its
// own.
pub fn Tracer.find_repeated_cuts(edit self, chapters: Map<Text, Prose>, starts: [Size]) {
  first = @earlier.size
  if @missing[first..].all(count => count == 0) { return }

  // Words that were replaced in one place aren't also cut in another.
  gone = List.filled_by(@latest.size, at => @gone(first + at))
  replaced =
    List.filled_by(gone.size, at => gone[at].sum(span => span.size()) - @missing[first + at])
  var texts = Map<Text, read Prose>(), stretches = List<Stretch>(), ids = List<Size>()
  for at in List.filled_by(gone.size, at => at).sorted_by(at => -replaced[at]) {
    excerpt = @latest[at].excerpt
    for span in gone[at] {
      texts[excerpt.chapter] = chapters[excerpt.chapter]
      stretches.push(Stretch {
        chapter: excerpt.chapter,
        span: span.shifted(starts[at] - excerpt.core.start),
      })

      ids.push(first + at)
    }
  }

  for repeat in repeats.find(texts, stretches, rest_counts: false) {
    _ = @account_for(ids[repeat.part.stretch], repeat.part.span.size(), :moved)
  }
}
