// Follows the recent writings through one save, and counts their words again.
part recent_repeats, recent_kept

import ./align { Span }
import ./batches { Chapters }
import ./excerpts { Cutting }
import ./ledger { Tally }
import ./matcher { Link, Scene, Side, Spot }
import ./repeats { Stretch }
import ./sheet { Sheet, loss }
import ./windows { line_size, passage_size }
import ./words { Prose, Word }
import ./writings { Count, Counted, Piece, Place, Recount, Shifts, Writing, are_recent, taken_back }

// `save` numbers this count. The maps are keyed by position in `written`. `standing` has the words
// that some chapter still has, in their own place or a twin's. `sheets` has the writings that this
// save has counted again, and `arrived` says which saves put words in its cuttings. `compared` has
// the cuttings from a kept file, each with the count that kept it.
pub type Recent {
  pub readonly save: Size,
  pub readonly now: Moment,
  pub readonly written: List<read Writing>,
  pieces: Map<Size, List<Piece>>,
  twins: Map<Size, List<Piece>> = Map(),
  standing: Map<Size, List<Span>> = Map(),
  sheets: Map<Size, Sheet> = Map(),
  arrived: Map<Size, List<(Span, Size)>> = Map(),
  compared: Set<(Size, Size)> = Set(),
}
  claim every number, _ in @pieces { number < @written.size and @written[number].is_recent(@now) }
  claim every number, sheet in @sheets {
    number < @written.size and sheet.save == @written[number].save
  }

  // Only a correction takes words out of what an earlier count found fresh.
  claim every method except [correct, sheet_of] { taken(self) <= taken(old self) }

// How many of the earlier counts' words are no longer fresh.
pub spec fn taken(recent: Recent) -> Int {
  recent.sheets.values().sum(sheet => if sheet.save == recent.save { 0 } else { loss(sheet) })
}

// Whether a word of a cutting stood before a writing was added, as far as is known.
pub spec fn stood_before(recent: Recent, cutting: Size, at: Int, number: Size) -> Bool {
  every arrival in recent.arrived.get(cutting) else [] {
    (span, by) = arrival
    if span.start <= at < span.end {
      number < recent.written.size and by < recent.written[number].save
    }
  }
}

pub spec fn all_stood_before(recent: Recent, cutting: Size, span: Span, number: Size) -> Bool {
  every at in span.start..span.end { stood_before(recent, cutting, at, number) }
}

// `chapters` are as they were before the save, and `shifts` says what it did to them. `deleted` has
// the cuttings of whole files.
pub fn Recent.new(
  written: [Writing],
  chapters: Chapters,
  shifts: Shifts,
  deleted: Set<Size>,
  save: Size,
  now: Moment,
) -> Recent {
  from written
  claim result.sheets.is_empty() and (result.save, result.now) == (save, now)
  claim result.written == written

  var recent = Recent { save, now, written: [], pieces: Map() }
  for writing in written { recent.written.push(writing) }
  for number, writing in reverse written {
    if not writing.is_recent(now) { continue }
    pieces = writings.shifted(placed(writing, chapters), shifts)
    recent.place(number, pieces, writings.shifted(writing.twins, shifts))
    if writing.is_kept {
      recent.note_kept(number, deleted)
      continue
    }

    for piece in pieces {
      :cutting(id) = piece.place.holder else continue
      recent.arrived.get_or_insert(id, []).push((piece.span_there(), writing.save))
    }
  }

  recent
}

fn Recent.place(edit self, number: Size, take pieces: List<Piece>, take twins: List<Piece>) {
  proved require number < @written.size and @written[number].is_recent(@now)

  standing = (pieces + twins).filter(piece => piece.place.holder is :chapter(_))
  @standing[number] = align.merged(standing.map(piece => piece.span))
  @pieces[number] = pieces
  @twins[number] = twins
}

// Looks for a writing from an older history, which didn't keep its place.
fn placed(writing: Writing, chapters: Chapters) -> List<Piece> {
  excerpt = writing.excerpt
  if writing.pieces is [piece]
      and piece.place.holder is :unknown
      and chapters.get(excerpt.chapter) is some(prose)
      and align.find(prose.words, excerpt.words) is some(start) {
    place = Place { holder: :chapter(excerpt.chapter), at: start + piece.span.start }
    return [Piece { span: piece.span, place }]
  }

  writing.pieces
}

pub fn Recent.follow(edit self, shifts: Shifts) {
  for number in @pieces.keys() {
    @place(
      number,
      writings.shifted(@pieces[number], shifts),
      writings.shifted(@twins[number], shifts),
    )
  }
}

// Returns the words that can be counted again, of the writings that have some new ones or else of
// the others, with the newest writing first.
pub fn Recent.sides(self, has_new: Bool) -> Map<Size, Side> {
  var sides = Map<Size, Side>()
  for number, _ in @pieces {
    writing = @written[number]
    if writing.counts.any(count => count.counted.is_new()) != has_new { continue }
    open = writing.counts.filter(count => count.counted is not :moved).map(count => count.span)
    if not open.is_empty() { sides[number] = Side.with_only(writing.excerpt, open) }
  }

  sides
}

// Returns whether a link leads from words that stood before the writing was added, to words of it
// that still stand.
pub fn Recent.is_original(self, link: Link) -> Bool {
  @is_older(link) and @stands(link.arrival, link.now)
}

pub fn Recent.is_older(self, link: Link) -> Bool {
  not @compared.has((link.cutting, @written[link.arrival].save))
    and @predates(link.cutting, link.was, link.arrival)
}

// Returns whether all these words of a cutting stood before the writing was added.
fn Recent.predates(self, cutting: Size, span: Span, number: Size) -> Bool {
  claim if result { all_stood_before(self, cutting, span, number) }

  spans = @arrived.get(cutting) else return true
  not spans.any(((part, by)) => by >= @written[number].save and part.overlap(span) > 0)
}

fn Recent.arrived_since(self, cutting: Size, number: Size) -> List<Span> {
  claim every at: Size {
    stood_before(self, cutting, at, number) or any span in result { span.start <= at < span.end }
  }

  spans = @arrived.get(cutting) else return []
  spans.filter(((_, by)) => by >= @written[number].save).map(((span, _)) => span)
}

// Some of the words may have been touched up since.
pub fn Recent.stands(self, number: Size, span: Span) -> Bool {
  2 * @missing_from(number, span) < span.size()
}

fn Recent.missing_from(self, number: Size, span: Span) -> Size {
  span.size() - @standing[number].sum(part => part.overlap(span))
}

// A writing can't revise words that weren't there before it, and nor can a passage that's gone.
pub fn Recent.may_revise(self, scene: Scene, spot: Spot) -> Bool {
  claim if result {
    spot.was.all(span => all_stood_before(self, scene.cutting, span, scene.arrival))
  }

  spot.was.all(span => @predates(scene.cutting, span, scene.arrival))
    and spot.now.all(span => @missing_from(scene.arrival, span) < passage_size)
}

// Returns how each word of a writing's excerpt is counted, for the caller to change.
fn Recent.sheet_of(edit self, number: Size) -> edit Sheet {
  writing = @written[number]
  @sheets.get_or_insert_by(number, () => Sheet(writing))
}

pub fn Recent.size_of(self, number: Size) -> Size { @written[number].excerpt.core.size() }

// Returns those of these words of a writing that are counted as typed.
pub fn Recent.new_among(edit self, number: Size, positions: [Size]) -> List<Size> {
  if positions.is_empty() { return [] }
  words = @sheet_of(number).words
  positions.filter(at => words[at]?.is_new() == true)
}

// Counts some words of a writing as moved from the `older` words of a cutting, or as their
// revision.
pub fn Recent.correct(
  edit self,
  number: Size,
  positions: [Size],
  counted: Counted,
  cutting: Size,
  older: [Span],
) {
  // Each takes a deleted word that was there first. A copy of the writing can't be its original.
  proved require positions.size <= older.sum(span => span.end - span.start)
  proved require older.all(span => all_stood_before(self, cutting, span, number))
  claim taken(self) <= taken(old self) + positions.size

  for at in positions { @sheet_of(number).count_as(at, counted) }
}

pub fn Recent.count_as_fresh(edit self, number: Size, at: Size) {
  @sheet_of(number).count_as(at, :fresh)
}

// The copied words in these cuttings have been counted as moved out, so their originals can't be.
pub fn Recent.discard(edit self, cuttings: Set<Size>) {
  for number in @pieces.keys() {
    for piece in copy @pieces[number] {
      if piece.place.holder is :cutting(id) and cuttings.has(id) {
        @sheet_of(number).discard(piece.span, id)
      }
    }
  }
}

// A line that was all copied from somewhere else may still begin with the same name. Ask this once
// the longer links have been counted.
pub fn Recent.is_by_chance(edit self, link: Link) -> Bool {
  if link.now.size() >= line_size { return false }
  line = @written[link.arrival].excerpt.lines_around(link.now)
  line.size() >= passage_size
    and line.of(@sheet_of(link.arrival).words).all(word => word is some(:copied))
}

// What a removed word is to the same word in a writing.
pub type Role =
  | original
  | abandoned(Size)  // An original whose copy that cutting has discarded.
  | redundant        // It's no older than the writing's, which still stands.
  | last             // It's no older than the writing's, which has gone.

// Splits a link into runs of one role. A link grows along the text from where it began, so it can
// run on from old words into new ones.
pub fn Recent.by_role(edit self, link: Link) -> List<(Link, Role)> {
  claim every found in result {
    (part, role) = found
    part.cutting == link.cutting
      and (role is not :original or all_stood_before(self, part.cutting, part.was, part.arrival))
  }

  words = copy link.now.of(@sheet_of(link.arrival).words)
  is_recent = link.was.covered_by(@arrived_since(link.cutting, link.arrival))
  stands = link.now.covered_by(@standing[link.arrival])
  roles = List.filled_by(link.was.size(), at => {
    if is_recent[at] {
      return if stands[at] { Role.redundant } else { Role.last }
    }

    if words[at] is some(:discarded(id)) { Role.abandoned(id) } else { Role.original }
  })

  prove every at, role in roles {
    if role is :original {
      stood_before(self, link.cutting, link.was.start + at, link.arrival)
    }
  }

  var parts = List<(Link, Role)>(), head = 0
  while head < roles.size {
    role = roles[head]
    size = roles[head..].find_where(other => other != role) else (roles.size - head)
    parts.push((link.inset(head, roles.size - head - size), role))
    head += size
  }

  parts
}

// Returns the writing that took the place of a link's copy once that was `gone`, and its words that
// replace nothing.
pub fn Recent.new_in_place_of(edit self, link: Link, gone: Cutting) -> (Size, List<Size>)? {
  claim if result is some((number, _)) { all_stood_before(self, link.cutting, link.was, number) }

  number = try @pieces.keys().first_where(number => {
    number > link.arrival
      and @written[number].at >= gone.at
      and @written[number].excerpt.is_in_place_of(gone.excerpt)
      and @predates(link.cutting, link.was, number)
  })

  words = @sheet_of(number).words
  all = List<Size>.filled_by(words.size, at => at)
  touch_ups = all.filter(at => words[at] is some(:touch_up))

  // What's still fresh where spare words were reworded is beyond their number.
  if gone.replaced > 0 { return (number, touch_ups) }
  (number, touch_ups + all.filter(at => words[at] is some(:fresh)))
}

// Returns the cutting of each word that turns out to have been cut, and not revised.
pub fn Recent.pass_on_revisions(edit self) -> List<Size> {
  var cut = List<Size>()
  for _, edit sheet in @sheets { cut.append(sheet.pass_on_revisions()) }
  cut
}

pub fn Recent.recounts(self) -> List<Recount> {
  claim if @sheets.is_empty() { result.all(recount => recount.was == recount.now) }
  claim taken_back(result, @written, @save) <= taken(self)
  claim are_recent(result, @written, @now)

  var found = List<Recount>()
  for number, sheet in @sheets { found.push(@recount(number, sheet.was, sheet.now())) }
  for number, pieces in @pieces {
    has_shifted = pieces != @written[number].pieces or @twins[number] != @written[number].twins
    if has_shifted and not @sheets.has(number) { found.push(@recount(number, Tally {}, Tally {})) }
  }

  found
}

fn Recent.recount(self, number: Size, was: Tally, now: Tally) -> Recount {
  (counts, pieces, twins) = (@counts(number), @pieces[number], @twins[number])
  Recount { writing: number, was, now, counts, pieces, twins }
}

fn Recent.counts(self, number: Size) -> List<Count> {
  if @sheets.get(number) is some(sheet) { sheet.counts() } else { @written[number].counts }
}

// New writing beside a paste can begin as the original's neighbor did, and be taken for more of the
// copy. Counts such words as fresh, unless the original has new words of its own that close by.
pub fn Recent.free_overrun(edit self, link: Link) {
  excerpt = @written[link.arrival].excerpt
  offset = link.was.start - link.now.start
  for (start, step) in [(link.now.end, 1), (link.now.start - 1, -1)] {
    words = @sheet_of(link.arrival).words
    var at = start
    while words.get(at) is some(some(:copied)) { at += step }
    span = if step > 0 { Span { start, end: at } } else { Span { start: at + 1, end: start + 1 } }
    neighbors = Span { start: max(min(start, at) + offset, 0), end: max(start, at) + offset + 1 }
    is_overrun = span.size() < passage_size
      and excerpt.whole_clauses(span).size() == 0
      and @predates(link.cutting, neighbors, link.arrival)
    if is_overrun and words.get(at) is some(some(:fresh)) {
      for overrun in span.start..span.end { @count_as_fresh(link.arrival, overrun) }
    }
  }
}
