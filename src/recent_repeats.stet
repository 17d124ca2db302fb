// Writing that's first counted in several places. Each addition is traced as if it were the only
// one, so that their order can't matter, and then all but one of the places become copies.
part of recent

// Takes in the additions of this save, which are numbered after the others.
pub fn Recent.with_latest(take self, latest: [Writing]) -> Recent {
  proved require latest.all(writing => writing.at == @now)
  claim result.written == old @written + latest
  claim (result.save, result.now) == (old @save, old @now) and taken(result) == taken(old self)

  var written = copy @written
  first = written.size
  for writing in latest { written.push(writing) }
  var all = Recent { ..self, written }
  for at, writing in latest { all.place(first + at, writing.pieces, []) }
  all
}

// Some words of a writing that were counted alike, and where they are.
type CountedRun { number: Size, count: Count, stretch: Stretch }

// Of the places that have the same words, the one with the lowest rank keeps its count.
data Rank { tier: Int, day: Int, has_copy: Bool, kind: Int, order: Int }
Rank is Ordered

// An edit in place knows what it replaced, and a copy of it can only guess. Failing that, the words
// were written on the earliest day, and where nothing was copied along with them.
fn Recent.rank(self, number: Size, counted: Counted, has_copy: Bool, is_latest: Bool) -> Rank {
  (tier, kind) = match counted {
    :revision(_) if not has_copy => (0, 0)
    :copied if is_latest => (1, 0)  // Its words are old ones.
    :revision(_) => (1, 1)
    :fresh => (1, 2)
    :touch_up => (2, 0)
    :restored => (3, 0)
    // It may be a copy of any of the others.
    :copied | :discarded(_) | :moved | :superseded => (4, 0)
  }

  day = if is_latest { Int.max_value() } else { @written[number].day }
  Rank { tier, day, has_copy, kind, order: -number }
}

// Returns all that one count has added, in order of rank. The latest additions begin at `first`.
fn Recent.runs(self, first: Size) -> List<CountedRun> {
  claim every run in result {
    run.number < @written.size and @written[run.number].save == @save
  }

  var ranked = List<(Rank, CountedRun)>()
  for number, pieces in @pieces {
    if @written[number].save != @save { continue }
    has_copy = @written[number].copied() > 0
    for count in @counts(number) {
      rank = @rank(number, count.counted, has_copy, is_latest: number >= first)
      is_sought = count.counted.is_new() or count.counted is :restored
      for piece in writings.within(pieces, count.span) {
        :chapter(chapter) = piece.place.holder else continue
        stretch = Stretch { chapter, span: piece.span_there(), is_sought }
        ranked.push(
          (rank, CountedRun { number, count: Count { ..count, span: piece.span }, stretch })
        )
      }
    }
  }

  ranked.sort_by(((rank, _)) => rank)
  ranked.map(((_, run)) => run)
}

// Counts each word that this count has added just once. They may also repeat the `others` of the
// chapters, which are as they are after the save.
pub fn Recent.count_once(
  edit self,
  first: Size,
  chapters: Map<Text, read Prose>,
  take others: Set<Text>,
) {
  runs = @runs(first)
  if not runs.any(run => run.stretch.is_sought) { return }
  for run in runs { others.add(run.stretch.chapter) }
  var searched = copy chapters
  searched.retain((name, _) => others.has(name))
  for repeat in repeats.find(searched, runs.map(run => run.stretch), rest_counts: true) {
    run = runs[repeat.part.stretch]
    if run.count.counted is :moved | :discarded(_) { continue }
    span = repeat.part.span.shifted(run.count.span.start)
    for at in span.start..span.end { @sheet_of(run.number).count_as(at, :copied) }
    if repeat.original is some(part) and runs[part.stretch].stretch.is_sought {
      at = run.stretch.span.start + repeat.part.span.start
      @add_twin(runs[part.stretch], part.span, Place { holder: :chapter(run.stretch.chapter), at })
    }
  }
}

// Some words of a run, counted from its start, are in another place too.
fn Recent.add_twin(edit self, run: CountedRun, part: Span, place: Place) {
  span = part.shifted(run.count.span.start)
  @twins[run.number].push(Piece { span, place })

  // Whole lines are only a touch-up because they're amid a copy, and the copy may be of them.
  if run.count.counted is :touch_up and @written[run.number].excerpt.lines_around(span) == span {
    for at in span.start..span.end { @count_as_fresh(run.number, at) }
  }
}

// Returns the words of each cutting that still stand in another place of the same writing.
pub fn Recent.still_standing(self) -> Map<Size, List<Span>> {
  var found = Map<Size, List<Span>>()
  for number, twins in @twins {
    if twins.is_empty() { continue }
    add_cut_parts(edit found, @pieces[number] + twins, @standing[number])
  }

  found
}

// Adds what these spans of a writing have in each cutting.
fn add_cut_parts(edit found: Map<Size, List<Span>>, pieces: [Piece], spans: [Span]) {
  for piece in pieces {
    :cutting(id) = piece.place.holder else continue
    for span in spans {
      for part in writings.within([piece], span) {
        found.get_or_insert(id, []).push(part.span_there())
      }
    }
  }
}
