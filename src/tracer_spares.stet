// Edits to a passage that has a copy. Its old words are moved out, since the copy still has them.
// But nobody moved them, so they're spare: they can be reworded or pasted as if they'd been cut.
part of tracer

// Finds this save's cuttings that stand in some chapter along with the words that were beside them.
// `chapters` are as they are after the save.
fn Tracer.find_spares(edit self, chapters: Map<Text, read Prose>) {
  first = @earlier.size
  var search = Search(end_size), owners = List<Size>()
  for at, cutting in @latest {
    size = cutting.excerpt.core.size()
    if size < line_size and @missing[first + at] == size { continue }  // It won't be moved out.

    // If it went a few words at a time, only the first to go had its old neighbors.
    for id in [first + at] + @gaps.at(cutting.excerpt) {
      for end in around_ends(@cutting(id).excerpt) {
        search.add(end)
        owners.push(first + at)
      }
    }
  }

  for number, addition in @additions {
    has_copy = @counts[number].any(count => count.counted is :copied)
    if has_copy { search.look_in(addition.excerpt.core_words(), 0) }
  }

  for _, prose in chapters { search.look_in(prose.words, 1) }
  var just_copied = Set<Size>()
  for number, id in owners {
    source = search.sources(number)[0] else continue
    @has_copy.add(id)
    if source == 0 { just_copied.add(id) }
  }

  var moved = Map<Size, Int>()
  for finding in @findings {
    if finding.fate is :moved { moved.get_or_insert(finding.cutting, 0) += finding.count }
  }

  // Words that have arrived somewhere really were moved, unless their neighbors were copied too.
  for id in @has_copy.keys() {
    arrived = if just_copied.has(id) { 0 } else { @arrived.get(id) else 0 }
    @add_spares(id, (moved.get(id) else 0) - arrived)
  }
}

// What these chapters have lost is all in a copy that's been kept.
pub fn Tracer.spare_cuts_in(edit self, names: Set<Text>) {
  for id in @earlier.size..@missing.size {
    if not names.has(@cutting(id).excerpt.chapter) { continue }
    @has_copy.add(id)
    _ = @account_for(id, @missing[id], :moved)
  }
}

const end_size = 2 * line_size

// Returns the words on both sides of each end of the core.
fn around_ends(excerpt: Excerpt) -> List<[Word]> {
  var ends = List<[Word]>()
  (words, core) = (excerpt.words[..], excerpt.core)
  if words.size < end_size { return ends }
  if core.start >= line_size {
    ends.push(words[..min(core.start + line_size, words.size)].last_items(end_size))
  }

  if core.end + line_size <= words.size {
    ends.push(words[max(core.end - line_size, 0)..].first_items(end_size))
  }

  ends
}

fn Tracer.add_spares(edit self, id: Size, count: Size) {
  if count > 0 { @findings.push(Finding { cutting: id, count, fate: :spare }) }
  @spare[id] += count
}

// Counts as many words of the span as there are spare ones, as a revision in place of nothing.
fn Tracer.reword_spares(edit self, number: Size, span: Span, id: Size) {
  end = span.start + @use_spares(id, span.size(), :spare_replaced)
  if end > span.start { @count_revision(number, Span { ..span, end }, :touch_up) }
}

// Uses up to `most` of a cutting's spare words, and returns how many that was.
fn Tracer.use_spares(edit self, id: Size, most: Size, fate: Fate, span: Span? = none) -> Size {
  claim result <= most

  count = min(most, @spare[id])
  if count > 0 { @findings.push(Finding { cutting: id, count, fate, span }) }
  @spare[id] -= count
  count
}
