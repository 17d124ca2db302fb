// Passages, which are long enough to be recognized by their windows wherever and whenever they are.
part of tracer

// Finds the added passages that were ever cut, or that are already in the manuscript. That leaves
// out the `hidden` words, which this count has added for an earlier day and may only be a copy.
fn Tracer.find_passages(edit self, chapters: Map<Text, Prose>, hidden: Map<Text, List<Span>>) {
  var search = Search(passage_size)
  for addition in @additions { search.add(addition.excerpt.words) }
  ids = @likeliest_cuttings()
  for rank, id in ids {
    for text in @sought_in(id) { search.look_in(text, rank) }
  }

  cut_ranks = List.filled_by(@additions.size, number => search.sources(number))
  junctions = cut_ranks.flat_map(
    ranks => ranks.filter_map(rank => rank.map(found => ids[found])).filter(id => @is_junction(id))
  )
  deletions = junctions.min().map(id => @deletions_since(id)) else Map()

  search.start_over()
  var source = 0
  for name, prose in chapters {
    whole = Span { start: 0, end: prose.size() }
    for span in whole.without(hidden.get(name) else []) {
      search.look_in(span.of(prose.words), source)
    }

    source += 1
  }

  for number, ranks in cut_ranks {
    if @untraced(number).is_empty() { continue }  // It was all linked, or a whole scrap.
    addition = @additions[number]
    core = addition.excerpt.core
    copies = copies_in(addition.excerpt, search, number)
    var origins = List.filled_by(ranks.size, at => {
      rank = ranks[at] else return copies[at]
      @origin_in(ids[rank], addition.excerpt.words[at], deletions)
    })

    @forget_borders(edit origins, addition, copies)
    forget_typing(edit origins, addition.excerpt, copies)
    forget_overruns(edit origins, addition.excerpt)
    forget_coincidences(edit origins, core, span => {
      addition.excerpt.whole_clauses(span).size() >= line_size
    })

    seen = runs(core, at => origins[at] is not :unknown and @origins[number][at] is :unknown)
    for span in seen {
      if @is_overrun(number, span, origins) { continue }
      for at in span.start..span.end { @origins[number][at] = origins[at] }
      @count_passage(number, span, copies)
    }
  }
}

// Returns the cuttings that still have missing words, and then the others, each with the newest
// first. This save's own junctions are left out, since they're still in the manuscript.
fn Tracer.likeliest_cuttings(self) -> List<Size> {
  var wanted = List<Size>(), spent = List<Size>()
  for id, count in reverse @missing {
    if count > 0 { wanted.push(id) } else if id < @earlier.size { spent.push(id) }
  }

  wanted + spent
}

// Returns the texts that have a cutting's windows. Words that this save has moved can't arrive
// again in the place of others that it cut, and a second paste of them is found as a copy.
fn Tracer.sought_in(self, id: Size) -> List<[Word]> {
  excerpt = @cutting(id).excerpt
  if id < @earlier.size { return [excerpt.words] }
  runs(excerpt.core, at => @matcher.is_unpaired(id, at)).map(span => {
    excerpt.words[
      span.start - excerpts.lead_size(span)..min(span.end + (passage_size - 1), excerpt.words.size)
    ]
  })
}

fn Tracer.is_junction(self, id: Size) -> Bool {
  cutting = @cutting(id)
  cutting.excerpt.core.size() == 0 or (cutting.is_apparent and id < @earlier.size)
}

// The last cutting that took each word out of each chapter.
type Deletions = Map<Text, Map<Word, Size>>

// A junction has the text as it was before its save, so that save's deletions are among them.
fn Tracer.deletions_since(self, junction: Size) -> Deletions {
  var found: Deletions = Map(), first = junction
  while first > 0 and @cutting(first - 1).at == @cutting(junction).at { first -= 1 }
  for id in first..@missing.size {
    cutting = @cutting(id)
    if cutting.is_apparent { continue }
    edit last = found.get_or_insert(cutting.excerpt.chapter, Map())
    for word in cutting.excerpt.core_words() { last[word] = id }
  }

  found
}

fn Tracer.origin_in(self, id: Size, word: Word, deletions: Deletions) -> Origin {
  if not @is_junction(id) { return :cutting(id) }
  junction = @cutting(id)
  last = deletions.get(junction.excerpt.chapter)?.get(word) else return :junction(false)
  :junction(last > id or @cutting(last).at == junction.at)
}

fn Origin.was_deleted(self) -> Bool { self is :cutting(_) | :junction(true) }

// Every save of some typing leaves a junction with the same text below it, so a word that's typed
// again there completes an old window. A few words are only known by a junction if they were really
// deleted, and either came with others from a cutting or leave both sides as they once were.
fn forget_typing(edit origins: List<Origin>, excerpt: Excerpt, copies: [Origin]) {
  (core, is_as_before) = (excerpt.core, not origins.has(:unknown))

  // Nor does a cutting's window show that a word came back if it's only been doubled.
  is_doubled = excerpt.lead().last_items(core.size()) == excerpt.core_words()
    or excerpt.trail().first_items(core.size()) == excerpt.core_words()
  for run in runs(Span { start: 0, end: origins.size }, at => origins[at] is not :unknown) {
    added = run.intersection(core)
    if added.size() == 0 { continue }
    is_passage = added.size() >= passage_size
    is_put_back = added.of(origins).any(origin => {
      (origin is :cutting(_) and not is_doubled)
        or (origin.was_deleted() and (is_passage or is_as_before))
    })

    if is_put_back { continue }
    for at in run.start..run.end {
      if not (is_passage and added.start <= at < added.end) { origins[at] = copies[at] }
    }
  }
}

// Returns where the manuscript has each word of an excerpt, which has this number in the search.
fn copies_in(excerpt: Excerpt, search: Search, number: Size) -> List<Origin> {
  var copies = search.sources(number).map(found => copy_origin(found))
  forget_overruns(edit copies, excerpt)

  // A few new words may begin as the text after them does, and end as the text before them does.
  core = excerpt.core
  if core.size() >= passage_size { return copies }
  if not search.has_seen_over(number, core) { copies.fill(:unknown) }

  // So the spot already had the windows at that end. They don't carry on a stock phrase.
  head = align.common_start(excerpt.core_words(), excerpt.trail())
  tail = align.common_end(excerpt.core_words(), excerpt.lead())
  if head > 0 and not search.has_seen_at(number, core.start + head + 1 - passage_size) {
    copies[..core.start].fill(:unknown)
  }

  if tail > 0 and not search.has_seen_at(number, core.end - tail - 1) {
    copies[core.end..].fill(:unknown)
  }

  copies
}

fn copy_origin(source: Size?) -> Origin {
  if source is some(found) { :copy_of(found) } else { :unknown }
}

// A copy of the text beside a small edit can share a window with its cutting, and not have the
// words that were cut.
fn Tracer.forget_borders(self, edit origins: List<Origin>, addition: Addition, copies: [Origin]) {
  excerpt = addition.excerpt
  is_edit = excerpt.core.size() < scrap_limit or @cutting(addition.replaces).missing > 0
  var start = 0
  for size in origins.chunks_by(origin => origin).map(run => run.size) {
    span = Span { start, end: start + size }
    start = span.end
    :cutting(id) = origins[span.start] else continue
    cut = @cutting(id).excerpt
    if cut.core.size() >= passage_size { continue }

    // An edit in the same chapter is likelier to undo that one, and others close by.
    if is_edit and id < @earlier.size and cut.chapter == excerpt.chapter { continue }
    if align.find(span.of(excerpt.words), cut.core_in_line()) is not none { continue }

    // The text beside an earlier one may have been deleted since.
    for at in span.start..span.end {
      if id >= @earlier.size or copies[at] is not :unknown { origins[at] = copies[at] }
    }
  }
}

// A long serial is full of stock phrases, and writing one again is still writing. So a short match
// only counts if it's all that changed there, or if it was really cut. That takes a window's worth
// of words or a whole clause, since fewer may only show that another sentence once began there with
// the same name.
fn forget_coincidences(edit origins: List<Origin>, core: Span, has_clause: fn(Span) -> Bool) {
  for run in runs(Span { start: 0, end: origins.size }, at => origins[at] is not :unknown) {
    span = run.intersection(core)
    if span.size() == 0 { continue }
    is_copy = origins[span.start..span.end].all(origin => origin is :copy_of(_))
    has_cutting = origins[span.start..span.end].any(origin => origin is :cutting(_))
    is_whole_change = span == core and (core.size() >= passage_size or not is_copy)
    was_cut = has_cutting and (span.size() >= passage_size or has_clause(span))
    if run.size() < copy_size and not is_whole_change and not was_cut {
      origins[run.start..run.end].fill(:unknown)
    }
  }
}

// A window can run on from a passage into a line that only begins with the same name, or ends with
// the same word.
fn forget_overruns(edit origins: List<Origin>, excerpt: Excerpt) {
  for line in excerpt.split_at_breaks(excerpt.core) {
    seen = runs(line, at => origins[at] is not :unknown)
    if seen.all(run => run != line and run.size() < line_size) {
      origins[line.start..line.end].fill(:unknown)
    }
  }
}

// Returns whether the words just before a span, and just after it, are added and unexplained.
fn Tracer.new_neighbors(self, number: Size, span: Span) -> (Bool, Bool) {
  core = @additions[number].excerpt.core
  precedes = span.start > core.start and @origins[number][span.start - 1] is :unknown
  (precedes, span.end < core.end and @origins[number][span.end] is :unknown)
}

// A window can run on from moved text into new words that begin as its old neighbor did. Those
// are either part of a clause that's otherwise new, or a short line that wasn't cut.
fn Tracer.is_overrun(self, number: Size, span: Span, origins: [Origin]) -> Bool {
  is_beside_link = [span.start - 1, span.end].any(at => @origins[number].get(at) is some(:link(_)))
  ends_cutting = origins[span.start] is :cutting(id) and @missing[id] == span.size()
  if not is_beside_link or span.size() >= passage_size or ends_cutting { return false }
  is_copy = span.of(origins).all(origin => origin is :copy_of(_))
  @new_neighbors(number, span) != (false, false)
    or (is_copy and @additions[number].excerpt.whole_clauses(span) == span)
}

// Counts a stretch of an addition whose words have all been seen before.
fn Tracer.count_passage(edit self, number: Size, span: Span, copies: [Origin]) {
  var shares = Map<Size, Int>(), left = span.size()
  for origin in @origins[number][span.start..span.end] {
    if origin is :cutting(id) { shares.increment(id) }
  }

  for id, share in shares { left -= @bring_back(id, share, number) }

  // A few words at the edge of a pasted passage can be taken for its neighbor's.
  for id, _ in shares {
    if @missing[id] < passage_size { left -= @bring_back(id, left, number) }
  }

  // So can new words, if they happen to be what stood beside the passage before.
  (new_precedes, new_follows) = @new_neighbors(number, span)
  if 0 < left < min(passage_size, span.size()) and (new_precedes or new_follows) {
    edge = if new_follows { span.end - left } else { span.start }
    @origins[number][edge..edge + left].fill(:unknown)
    return
  }

  // The rest answers to no cut. It's a copy, or it's wording that a revision once replaced.
  copied = copies[span.start..span.end].count(origin => origin is :copy_of(_))
  has_move = shares.any((id, _) => @is_move(id, @additions[number].excerpt))
  was_deleted = span.of(@origins[number]).any(origin => origin.was_deleted())
  is_copy = has_move or 2 * copied >= span.size() or not was_deleted
  rest = runs(span, at => left == span.size() or @origins[number][at] is not :cutting(_))
  @count_arrival(left, is_copy)
  if rest.sum(run => run.size()) > left { return }
  counted: Counted = if is_copy { :copied } else { :restored }
  for run in rest { @counts[number].push(Count { span: run, counted }) }
}

// Finds the removed passages that are still in the manuscript, as when a scene was pasted into one
// chapter before it was deleted from another. It also notes what's really gone, of this save's
// cuttings and of those that it has brought back in part.
pub fn Tracer.find_survivors(edit self, chapters: Map<Text, read Prose>) {
  var touched = Set.of(@findings.map(finding => finding.cutting))
  for id in @earlier.size..@missing.size { touched.add(id) }
  ids = touched.keys()
    .filter(id => @missing[id] > 0 and @cutting(id).excerpt.core.size() >= passage_size)

  var search = Search(passage_size)
  for id in ids { search.add(@cutting(id).excerpt.words) }
  for _, prose in chapters { search.look_in(prose.words, 0) }
  for number, id in ids {
    excerpt = @cutting(id).excerpt
    var origins = search.sources(number).map(found => copy_origin(found))
    forget_overruns(edit origins, excerpt)
    for span in runs(excerpt.core, at => not @matcher.is_unpaired(id, at)) {
      origins[span.start..span.end].fill(:unknown)  // They don't vouch for their neighbors.
    }

    forget_coincidences(edit origins, excerpt.core, _ => false)
    gone = runs(excerpt.core, at => origins[at] is :unknown and @matcher.is_unpaired(id, at))
    survivors = @missing[id] - gone.sum(span => span.size())
    if id >= @earlier.size and survivors > 0 { _ = @account_for(id, survivors, :moved) }
    @leftovers[id] = gone
  }
}
