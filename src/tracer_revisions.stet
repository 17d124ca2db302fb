// Revision, which is new wording in the place of old.
part of tracer

// Finds the new words that take the place of old ones. Any beyond the number replaced stay fresh.
fn Tracer.find_revisions(edit self) {
  for number, addition in @additions {
    @revise_in_place(number, [addition.replaces] + @gaps.at(addition.excerpt))
  }

  // What's left inside a scene is beyond the number replaced there.
  scenes = @scenes.group_by(scene => scene.arrival)
  for number in 0..@additions.size {
    for span in @untraced(number) {
      if scenes.get(number)?.any(scene => scene.now.overlap(span) > 0) == true { continue }
      @revise_in_moved_text(number, span)
    }
  }
}

fn Tracer.replaceable(self, id: Size) -> Size { @missing[id] + @spare[id] }

// `ids` has the cuttings that were made where an addition is, with the newest first.
fn Tracer.revise_in_place(edit self, number: Size, ids: [Size]) {
  var removed = 0
  for id in ids {
    removed += @replaceable(id)
    for span in @untraced(number) {
      if removed <= sentence_size or @resembles_leftovers(number, span, id) {
        @revise(number, span, id)
      }
    }
  }
}

// A scene is often touched up as it's moved, which leaves new words among those that were traced.
fn Tracer.revise_in_moved_text(edit self, number: Size, span: Span) {
  core = @additions[number].excerpt.core
  left: Origin = if span.start > core.start { @origins[number][span.start - 1] } else { :unknown }
  right: Origin = if span.end < core.end { @origins[number][span.end] } else { :unknown }
  is_short = span.size() <= sentence_size

  // The original of a copy hasn't been deleted yet, so there's no cut to pair the change with.
  if is_short and left == right and left is :copy_of(_) {
    return @count_revision(number, span, :touch_up)
  }

  for neighbor in [left, right] {
    :cutting(id) | :link(id) = neighbor else continue
    is_inside = left == right and neighbor is :cutting(_)
    is_touch_up = is_short and (is_inside or @replaceable(id) <= sentence_size)
    if @replaceable(id) > 0 and (is_touch_up or @resembles_leftovers(number, span, id)) {
      return @revise(number, span, id)
    }
  }
}

// Counts as many words of the span as the cutting can answer for.
fn Tracer.revise(edit self, number: Size, span: Span, id: Size) {
  end = span.start + @account_for(id, span.size(), :replaced)
  if end > span.start { @count_revision(number, Span { ..span, end }, :revision(id)) }
  @reword_spares(number, Span { ..span, start: end }, id)
}

fn Tracer.count_revision(edit self, number: Size, span: Span, counted: Counted) {
  @tally.revised += span.size()
  @origins[number][span.start..span.end].fill(:revision)
  @counts[number].push(Count { span, counted })
}

fn Tracer.resembles_leftovers(self, number: Size, span: Span, id: Size) -> Bool {
  text = span.of(@additions[number].excerpt.words)
  excerpt = @cutting(id).excerpt
  if @spare[id] > 0 { return resemble(text, excerpt.core_words()) }
  gone = @leftovers.get(id) else return resemble(text, excerpt.core_words())
  resemble(text, gone.flat_map(run => copy run.of(excerpt.words)))
}

// Returns the words of this save's cuttings that gave way to others. Where it's only known how many
// did, they're taken to be the first of those that are gone.
pub fn Tracer.replaced_words(self) -> Map<Size, List<Span>> {
  var found = Map<Size, List<Span>>()
  for finding in @findings {
    if finding.fate is :replaced and finding.span is some(span) {
      found.get_or_insert(finding.cutting, []).push(span)
    }
  }

  for id in @earlier.size..@missing.size {
    gone = @gone(id)
    var left = gone.sum(span => span.size()) - @missing[id]
    for span in gone {
      if left <= 0 { break }
      found.get_or_insert(id, []).push(Span { ..span, end: min(span.start + left, span.end) })
      left -= span.size()
    }
  }

  found
}
