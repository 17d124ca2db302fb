// The last hour's additions. Any of them may be the first half of a move, so it's remembered how
// their words were counted, and where those words are now.
import bytes { Bytes }
import ./align { Span }
import ./excerpts { Excerpt }
import ./ledger { Tally }
import ./windows { line_size }

// How a word was counted. Deleting its original can change that, unless it's `moved`.
pub type Counted =
  | fresh
  | revision(Size)  // In place of one of that cutting's words.
  | touch_up        // A revision of a copy, in place of nothing.
  | copied
  | discarded(Size)  // Copied, and then moved out by that cutting while its original stood.
  | restored         // Without answering to a cut.
  | moved
  | superseded  // Copied, but counted as replaced in the version that it was kept beside.

// Returns whether it's counted as a word that the writer typed.
pub fn Counted.is_new(self) -> Bool { self is :fresh | :revision(_) | :touch_up }

pub data Count { span: Span, counted: Counted }

// Words that have been deleted are held by a cutting.
pub type Holder = chapter(Text) | cutting(Size) | unknown
pub data Place { holder: Holder, at: Size }

// Some words in a row, and the place where they now begin.
pub data Piece { span: Span, place: Place }

pub fn Piece.span_there(self) -> Span { @span.shifted(@place.at - @span.start) }

// Returns what some pieces, which are in order, have of a span.
pub fn within(pieces: [Piece], span: Span) -> List<Piece> {
  rest = pieces[pieces.partition_point(piece => piece.span.end <= span.start)..]
  rest[..rest.partition_point(piece => piece.span.start < span.end)].map(piece => {
    part = piece.span.intersection(span)
    Piece {
      span: part,
      place: Place { ..piece.place, at: piece.place.at + part.start - piece.span.start },
    }
  })
}

// An addition that the ledger's row `day` counted. A later count has a higher `save`. The spans are
// positions in the excerpt, and leave out what was known from the start to have been moved. `twins`
// has the other places where the same words were counted with them, or that a file was copied from.
pub data Writing {
  excerpt: Excerpt,
  at: Moment,
  day: Size = 0,
  save: Size,
  counts: List<Count>,
  pieces: List<Piece>,
  twins: List<Piece> = [],
  is_kept: Bool = false,  // It's the old file beside a version, and its twins are in that.
}

pub fn Writing.is_recent(self, now: Moment) -> Bool {
  // The book's claims rest on this for when a day's fresh figure is final.
  claim if now - @at > 1h { not result }
  claim if 0s <= now - @at <= 1h { result }

  excerpts.is_within_reach(@at, now)
}

pub fn Writing.copied(self) -> Size {
  @counts.sum(count => if count.counted is :copied { count.span.size() } else { 0 })
}

// A few words can't be recognized as a paste. But a copy mustn't be taken for its own original.
pub fn Writing.is_worth_following(self) -> Bool {
  @excerpt.core.size() >= line_size or @copied() > 0
}

// Returns where the words that one count added are in each chapter, in order.
pub fn places_added(written: [Writing], save: Size) -> Map<Text, List<Span>> {
  var places = Map<Text, List<Span>>()
  for writing in written {
    if writing.save != save { continue }
    for piece in writing.pieces {
      :chapter(name) = piece.place.holder else continue
      places.get_or_insert(name, []).push(piece.span_there())
    }
  }

  for _, edit spans in places { spans = align.merged(spans) }
  places
}

// A writing's new counts and places. `writing` is its position in the book, and its day has `now`
// in place of `was`.
pub data Recount {
  writing: Size,
  was: Tally,
  now: Tally,
  counts: List<Count>,
  pieces: List<Piece>,
  twins: List<Piece> = [],
}

// How many of the writings' words are no longer fresh.
pub spec fn fresh_lost(recounts: [Recount]) -> Int {
  recounts.sum(recount => recount.was.fresh - recount.now.fresh)
}

// How many of the words that other counts than `save` found fresh are no longer so.
pub spec fn taken_back(recounts: [Recount], written: [Writing], save: Size) -> Int {
  recounts.sum(recount => {
    is_earlier = recount.writing < written.size and written[recount.writing].save != save
    if is_earlier { recount.was.fresh - recount.now.fresh } else { 0 }
  })
}

pub spec fn are_recent(recounts: [Recount], written: [Writing], now: Moment) -> Bool {
  every recount in recounts {
    recount.writing < written.size and written[recount.writing].is_recent(now)
  }
}

// A save's corrections to its own `latest` writings take nothing from the earlier counts.
pub proof fn without_own_recounts(
  recounts: [Recount],
  written: [Writing],
  latest: [Writing],
  save: Size,
  now: Moment,
) {
  require latest.all(writing => writing.save == save), are_recent(recounts, written + latest, now)

  spec rest = recounts.filter(recount => recount.writing < written.size)
  claim taken_back(rest, written, save) == taken_back(recounts, written + latest, save)
  claim are_recent(rest, written, now)
}

pub fn Writing.apply(edit self, recount: Recount) {
  (@counts, @pieces, @twins) = (recount.counts, recount.pieces, recount.twins)
}

// Where the words of each holder have gone, in their old order. Any that are left out haven't.
pub type Shifts = Map<Holder, List<Piece>>

pub fn shifted(pieces: [Piece], shifts: Shifts) -> List<Piece> {
  var result = List<Piece>()
  for piece in pieces {
    var rest = piece
    if shifts.get(piece.place.holder) is some(all) {
      for shift in all[all.partition_point(shift => shift.span.end <= piece.place.at)..] {
        if shift.span.start >= rest.place.at + rest.span.size() { break }
        if shift.span.start > rest.place.at { result.push(rest.take_before(shift.span.start)) }
        at = shift.place.at + rest.place.at - shift.span.start
        span = rest.take_before(shift.span.end).span
        if span.size() > 0 {
          result.push(Piece { span, place: Place { ..shift.place, at } })
        }
      }
    }

    if rest.span.size() > 0 { result.push(rest) }
  }

  result
}

// Removes and returns the part that comes before this position in its holder.
fn Piece.take_before(edit self, position: Size) -> Piece {
  size = min(position - @place.at, @span.size())
  front = Piece { span: Span { start: @span.start, end: @span.start + size }, place: @place }
  @span = Span { start: front.span.end, end: @span.end }
  @place.at += size
  front
}

// The first release kept only the fresh stretches, and not where they were. Each is taken for a
// line.
data WritingV1 { excerpt: Excerpt, has_echo: Bool, at: Moment, day: Size = 0, fresh: Size }
pub WritingV1 is Bytes

pub Writing is Bytes {
  version = 2

  fn upgrade(take old: WritingV1) -> Writing {
    span = old.excerpt.core
    ends: List<Size> = [span.start, span.end]
    Writing {
      excerpt: Excerpt { ..old.excerpt, pauses: ends, breaks: ends },
      at: old.at,
      day: old.day,
      save: 0,
      counts: if old.fresh == span.size() { [Count { span, counted: :fresh }] } else { [] },
      pieces: [Piece { span, place: Place { holder: :unknown, at: 0 } }],
    }
  }
}

// And it could only say how many fresh words had been moved.
data RecountV1 { writing: Size, count: Size }
pub RecountV1 is Bytes

pub Recount is Bytes {
  version = 2

  fn upgrade(take old: RecountV1) -> Recount {
    (was, now) = (Tally { fresh: old.count }, Tally { moved_in: old.count })
    Recount { writing: old.writing, was, now, counts: [], pieces: [] }
  }
}
