// Works out where a save's added words came from, and where its removed words went. Each step
// explains some of them, and what's left at the end is fresh writing and cuts.
import ./align { Span }
import ./excerpts { Addition, Cutting, Excerpt, Fate, Finding, Retraction, Writing }
import ./ledger { Tally }
import ./windows { Search, passage_size }
import ./words { Prose, Word }

// Where a word was found. A `junction` is a cutting with an empty core, and a `copy_of` is numbered
// only to tell one source from another.
type Origin = unknown | cutting(Size) | junction | copy_of(Size) | revision

pub type Tracer {
  now: Moment,
  earlier: [Cutting],
  latest: [Cutting],  // This save's own, which are numbered after the earlier ones.
  additions: [Addition],
  missing: List<Size>,  // For each cutting, how many of its words are still unexplained.
  origins: List<List<Origin>>,  // For each word of each addition's excerpt.
  leftovers: Map<Size, List<Word>> = Map(),  // The words of some cuttings that are nowhere now.
  echoes: Set<Size> = Set(),  // The additions that repeat a window of the manuscript.
  pub readonly tally: Tally = Tally {},
  pub readonly findings: List<Finding> = [],
}

pub fn Tracer.new(
  earlier: [Cutting],
  latest: [Cutting],
  additions: [Addition],
  now: Moment,
) -> Tracer {
  missing = earlier.map(cutting => cutting.missing) + latest.map(cutting => cutting.missing)
  origins = additions.map(addition => List.filled(addition.excerpt.words.size, Origin.unknown))
  Tracer { now, earlier, latest, additions, missing, origins }
}

fn Tracer.cutting(self, id: Size) -> read Cutting {
  if id < @earlier.size { @earlier[id] } else { @latest[id - @earlier.size] }
}

// Returns the runs of positions in `span` that pass the test.
fn runs(span: Span, passes: fn(Size) -> Bool) -> List<Span> {
  var found = List<Span>(), start = span.start
  for at in span.start..=span.end {
    if at < span.end and passes(at) { continue }
    if start < at { found.push(Span { start, end: at }) }
    start = at + 1
  }

  found
}

// Returns the stretches of an addition that nothing has explained yet.
fn Tracer.untraced(self, number: Size) -> List<Span> {
  runs(@additions[number].excerpt.core, at => @origins[number][at] is :unknown)
}

pub fn Tracer.fresh_writing(self) -> List<Writing> {
  var found = List<Writing>()
  for number, addition in @additions {
    for span in @untraced(number) {
      excerpt = Excerpt(addition.excerpt.chapter, addition.excerpt.words, span)
      found.push(Writing { excerpt, has_echo: @echoes.has(number), at: @now, fresh: span.size() })
    }
  }

  found
}

// Explains up to `most` of a cutting's missing words, and returns how many that was.
fn Tracer.account_for(edit self, id: Size, most: Size, fate: Fate) -> Size {
  count = min(most, @missing[id])
  if count > 0 { @findings.push(Finding { cutting: id, count, fate }) }
  @missing[id] -= count
  count
}

// Text that comes back is a move if it's pasted somewhere else soon, and is otherwise restored.
fn Tracer.is_move(self, id: Size, addition: Excerpt) -> Bool {
  cutting = @cutting(id)
  id >= @earlier.size or (cutting.is_recent(@now) and not addition.is_in_place_of(cutting.excerpt))
}

fn Tracer.count_arrival(edit self, count: Size, is_move: Bool) {
  if is_move { @tally.moved_in += count } else { @tally.restored += count }
}

// Counts up to `most` words of an addition as the cutting's, and returns how many that was.
fn Tracer.bring_back(edit self, id: Size, most: Size, number: Size) -> Size {
  is_move = @is_move(id, @additions[number].excerpt)
  count = @account_for(id, most, if is_move { :moved } else { :restored })
  @count_arrival(count, is_move)
  count
}

// Finds the added passages that were ever cut, or that are already in the manuscript.
pub fn Tracer.find_passages(edit self, chapters: Map<Text, Prose>) {
  var search = Search(passage_size)
  for addition in @additions { search.add(addition.excerpt.words) }
  ids = @likeliest_cuttings()
  for rank, id in ids { search.look_in(@cutting(id).excerpt.words, rank) }
  cut_ranks = List.filled_by(@additions.size, number => search.sources(number))

  // The additions are sources too, so that a passage that's saved twice at once is new only once.
  search.start_over()
  var source = 0
  for _, prose in chapters {
    search.look_in(prose.words, source)
    source += 1
  }

  for number, addition in @additions {
    search.look_in(addition.excerpt.core_words(), chapters.size + number)
  }

  for number, ranks in cut_ranks {
    if @untraced(number).is_empty() { continue }  // It was a whole scrap.
    copies = search.sources(number).map(found => copy_origin(found, chapters.size + number))
    for at, rank in ranks {
      @origins[number][at] = if rank is some(known) { @origin_in(ids[known]) } else { copies[at] }
    }

    addition = @additions[number]
    core = addition.excerpt.core
    if runs(core, at => copies[at] is :copy_of(_)).any(run => run.size() >= passage_size) {
      @echoes.add(number)
    }

    forget_coincidences(edit @origins[number], core, span => {
      addition.whole_clauses(span).size() >= line_size
    })

    for span in runs(core, at => @origins[number][at] is not :unknown) {
      @count_passage(number, span, copies)
    }
  }
}

// Returns the cuttings that still have missing words, and then the others, each with the newest
// first. This save's own junctions are left out, since they're still in the manuscript.
fn Tracer.likeliest_cuttings(self) -> List<Size> {
  var wanted = List<Size>(), spent = List<Size>()
  for id, count in reverse @missing {
    if count > 0 { wanted.push(id) } else if id < @earlier.size { spent.push(id) }
  }

  wanted + spent
}

fn Tracer.origin_in(self, id: Size) -> Origin {
  if @cutting(id).excerpt.core.size() > 0 { :cutting(id) } else { :junction }
}

fn copy_origin(source: Size?, own_source: Size) -> Origin {
  if source is some(found) and found < own_source { :copy_of(found) } else { :unknown }
}

// A long serial is full of stock phrases, and writing one again is still writing. So a short match
// only counts if it's all that changed there, or if it was really cut. That takes a window's worth
// of words or a whole clause, since fewer may only show that another sentence once began there with
// the same name.
fn forget_coincidences(edit origins: List<Origin>, core: Span, has_clause: fn(Span) -> Bool) {
  for run in runs(Span { start: 0, end: origins.size }, at => origins[at] is not :unknown) {
    span = Span { start: max(run.start, core.start), end: min(run.end, core.end) }
    is_copy = origins[span.start..span.end].all(origin => origin is :copy_of(_))
    has_cutting = origins[span.start..span.end].any(origin => origin is :cutting(_))
    is_whole_change = span == core and (core.size() >= passage_size or not is_copy)
    was_cut = has_cutting and (span.size() >= passage_size or has_clause(span))
    if run.size() < 2 * passage_size and not is_whole_change and not was_cut {
      origins[run.start..run.end].fill(:unknown)
    }
  }
}

// Counts a stretch of an addition whose words have all been seen before.
fn Tracer.count_passage(edit self, number: Size, span: Span, copies: [Origin]) {
  var shares = Map<Size, Int>(), left = span.size()
  for origin in @origins[number][span.start..span.end] {
    if origin is :cutting(id) { shares.increment(id) }
  }

  for id, share in shares { left -= @bring_back(id, share, number) }

  // A few words at the edge of a pasted passage can be taken for its neighbor's.
  for id, _ in shares {
    if @missing[id] < passage_size { left -= @bring_back(id, left, number) }
  }

  // So can new words, if they happen to be what stood beside the passage before.
  core = @additions[number].excerpt.core
  if 0 < left < min(passage_size, span.size()) and span != core {
    edge = if span.end < core.end { span.end - left } else { span.start }
    @origins[number][edge..edge + left].fill(:unknown)
    return
  }

  // The rest answers to no cut. It's a copy, or it's wording that a revision once replaced.
  copied = copies[span.start..span.end].count(origin => origin is :copy_of(_))
  has_move = shares.any((id, _) => @is_move(id, @additions[number].excerpt))
  @count_arrival(left, has_move or 2 * copied >= span.size())
}

// Finds the removed passages that are still in the manuscript, as when a scene was pasted into one
// chapter before it was deleted from another. It also notes what's really gone, of this save's
// cuttings and of those that it has brought back in part.
pub fn Tracer.find_survivors(edit self, texts: Map<Text, [Word]>) {
  var touched = Set.of(@findings.map(finding => finding.cutting))
  for id in @earlier.size..@missing.size { touched.add(id) }
  ids = touched.keys()
    .filter(id => @missing[id] > 0 and @cutting(id).excerpt.core.size() >= passage_size)

  var search = Search(passage_size)
  for id in ids { search.add(@cutting(id).excerpt.words) }
  for _, text in texts { search.look_in(text, 0) }
  for number, id in ids {
    excerpt = @cutting(id).excerpt
    var origins = search.sources(number).map(found => copy_origin(found, 1))
    forget_coincidences(edit origins, excerpt.core, _ => false)
    gone = runs(excerpt.core, at => origins[at] is :unknown)
      .flat_map(span => copy span.of(excerpt.words))
    if id >= @earlier.size and @missing[id] > gone.size {
      _ = @account_for(id, @missing[id] - gone.size, :moved)
    }

    @leftovers[id] = gone
  }
}

// Text that's too short for a window is compared with the cuttings alone, since the manuscript
// would match it by chance. Even there, fewer words than this need more evidence.
const line_size = 4

// Returns whether a cutting is short, and none of it has been explained.
fn Tracer.is_whole_scrap(self, id: Size) -> Bool {
  0 < @missing[id] < 2 * passage_size and @missing[id] == @cutting(id).excerpt.core.size()
}

// Finds the short additions that are exactly what some cutting lost. Their order is ignored, since
// a hunk that doesn't end at a pause may have been rotated.
pub fn Tracer.find_whole_scraps(edit self) {
  var scraps = Map<u64, List<Size>>()
  for id in 0..@missing.size {
    if @is_whole_scrap(id) {
      scraps.get_or_insert(windows.unordered_hash(@cutting(id).excerpt.core_words()), []).push(id)
    }
  }

  for number in 0..@additions.size {
    excerpt = @additions[number].excerpt
    for span in @untraced(number) {
      edit ids = scraps.get(windows.unordered_hash(span.of(excerpt.words))) else continue
      position = ids.find_last_where(id => {
        cutting = @cutting(id)
        span.size() >= line_size
          or cutting.is_recent(@now)
          or excerpt.is_in_place_of(cutting.excerpt)
      }) else continue

      @bring_back_span(ids.remove(position), number, span)
    }
  }
}

// Finds the short lines that were cut lately, and pasted apart or in the midst of new writing.
pub fn Tracer.find_lines(edit self) {
  var ids = List<Size>()
  for id, count in @missing {
    if count >= line_size and @cutting(id).is_recent(@now) { ids.push(id) }
  }

  if ids.is_empty() { return }
  ids.sort_by(id => @missing[id])

  var search = Search(line_size), stretches = List<(Size, Span)>()
  for number, addition in @additions {
    for span in @untraced(number) {
      search.add(span.of(addition.excerpt.words))
      stretches.push((number, span))
    }
  }

  for rank, id in ids { search.look_in(@cutting(id).excerpt.core_words(), rank) }
  for text_number, (number, stretch) in stretches {
    var start = stretch.start
    for line in search.sources(text_number).chunks_by(rank => rank) {
      span = Span { start, end: start + line.size }
      start = span.end
      id = ids[line[0] else continue]

      // Any new writing shares a few words with the text that it rewords, or with a large cutting.
      if id == @additions[number].replaces { continue }
      clauses = @additions[number].whole_clauses(span)
      if span == stretch or span.size() >= @cutting(id).excerpt.core.size() {
        @bring_back_span(id, number, span)
      } else if @missing[id] < 2 * passage_size and clauses.size() >= line_size {
        @bring_back_span(id, number, clauses)
      }
    }
  }
}

fn Tracer.bring_back_span(edit self, id: Size, number: Size, span: Span) {
  count = @bring_back(id, span.size(), number)
  @origins[number][span.start..span.start + count].fill(:cutting(id))
}

// Finds the short deletions whose words were lately added to another chapter, as when a line is cut
// in one tab and pasted in another that's saved first.
pub fn Tracer.find_originals(
  edit self,
  written: [Writing],
  texts: Map<Text, [Word]>,
) -> List<Retraction> {
  var search = Search(line_size), ids = List<Size>()
  for id in @earlier.size..@missing.size {
    if not @is_whole_scrap(id) { continue }
    search.add(@cutting(id).excerpt.core_words())
    ids.push(id)
  }

  for number, writing in written {
    if writing.is_recent(@now) { search.look_in(writing.excerpt.core_words(), number) }
  }

  var retractions = List<Retraction>(), fresh = written.map(writing => writing.fresh)
  for text_number, id in ids {
    excerpt = @cutting(id).excerpt
    scrap = excerpt.core_words()
    number = search.sources(text_number)[0] else continue

    // If the writing came first, then this was the copy.
    if scrap.size >= passage_size and not written[number].has_echo { continue }
    writing = written[number].excerpt
    if writing.chapter == excerpt.chapter or fresh[number] < scrap.size { continue }
    text = texts.get(writing.chapter) else continue
    if not is_where_written(scrap, writing, text) { continue }
    fresh[number] -= scrap.size
    retractions.push(Retraction { writing: number, count: @account_for(id, scrap.size, :moved) })
  }

  retractions
}

// Returns whether the scrap is part of the writing, and still has a neighbor from then in the
// chapter's `text`. If it hasn't, the words that were just deleted may be the written ones.
fn is_where_written(scrap: [Word], writing: Excerpt, text: [Word]) -> Bool {
  start = writing.core.start + (find(writing.core_words(), scrap) else return false)
  (from, to) = if start > 0 {
    (max(start - line_size, 0), start + scrap.size)
  } else {
    (0, min(scrap.size + line_size, writing.words.size))
  }

  find(text, writing.words[from..to]) is not none
}

fn find(text: [Word], part: [Word]) -> Size? {
  for at in 0..text.size - part.size + 1 {
    if text[at..at + part.size] == part { return at }
  }

  none
}

// A change of up to this many words, a sentence or so, is a rewording whatever it says.
const sentence_size = 30

// Finds the new words that take the place of old ones. Any beyond the number replaced stay fresh.
pub fn Tracer.find_revisions(edit self) {
  // With autosave, a word is often deleted in one save and its replacement typed in the next.
  var gaps = Map<(Text, List<Word>), Size>()
  for id, cutting in @earlier {
    if @missing[id] > 0 and cutting.is_recent(@now) { gaps[place_of(cutting.excerpt)] = id }
  }

  for number in 0..@additions.size {
    @revise_in_place(number, @additions[number].replaces)
    if gaps.get(place_of(@additions[number].excerpt)) is some(id) { @revise_in_place(number, id) }
  }

  for number in 0..@additions.size {
    for span in @untraced(number) { @revise_in_moved_text(number, span) }
  }
}

fn place_of(excerpt: Excerpt) -> (Text, List<Word>) { (excerpt.chapter, excerpt.lead()) }

fn Tracer.revise_in_place(edit self, number: Size, id: Size) {
  for span in @untraced(number) {
    if @missing[id] <= sentence_size or @resembles_leftovers(number, span, id) {
      @count_revision(number, span, @account_for(id, span.size(), :replaced))
    }
  }
}

// A scene is often touched up as it's moved, which leaves new words among those that were traced.
fn Tracer.revise_in_moved_text(edit self, number: Size, span: Span) {
  core = @additions[number].excerpt.core
  left: Origin = if span.start > core.start { @origins[number][span.start - 1] } else { :unknown }
  right: Origin = if span.end < core.end { @origins[number][span.end] } else { :unknown }
  is_short = span.size() <= sentence_size

  // The original of a copy hasn't been deleted yet, so there's no cut to pair the change with.
  if is_short and left == right and left is :copy_of(_) {
    return @count_revision(number, span, span.size())
  }

  for neighbor in [left, right] {
    :cutting(id) = neighbor else continue
    is_touch_up = is_short and (left == right or @missing[id] <= sentence_size)
    if @missing[id] > 0 and (is_touch_up or @resembles_leftovers(number, span, id)) {
      return @count_revision(number, span, @account_for(id, span.size(), :replaced))
    }
  }
}

fn Tracer.count_revision(edit self, number: Size, span: Span, count: Size) {
  @tally.revised += count
  @origins[number][span.start..span.start + count].fill(:revision)
}

fn Tracer.resembles_leftovers(self, number: Size, span: Span, id: Size) -> Bool {
  text = span.of(@additions[number].excerpt.words)
  if @leftovers.get(id) is some(gone) { return resemble(text, gone) }
  resemble(text, @cutting(id).excerpt.core_words())
}

// Returns whether a third of the shorter text is made of three-word phrases that the other has.
fn resemble(first: [Word], second: [Word]) -> Bool {
  if first.size > second.size { return resemble(second, first) }
  var search = Search(3)
  search.add(first)
  search.look_in(second, 0)
  3 * search.sources(0).count(source => source is not none) >= first.size
}
