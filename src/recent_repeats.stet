// Writing that's first counted in several places. Each addition is traced as if it were the only
// one, so that their order can't matter, and then all but one of the places become copies.
part of recent

// Takes in the additions of this save, which are numbered after the others.
pub fn Recent.with_latest(take self, latest: [Writing]) -> Recent {
  var written = copy @written
  for writing in latest {
    @place(written.size, writing.pieces, [])
    written.push(writing)
  }

  Recent { ..self, written }
}

// Some words of a writing that were counted alike, and where they are.
type Run { number: Size, count: Count, stretch: Stretch }

// Counts each new word of the writings from `first` on just once. `chapters` has their chapters.
pub fn Recent.count_once(edit self, first: Size, chapters: Map<Text, read Prose>) {
  var ranked = List<((Int, Bool, Int, Int), Run)>()
  for number in first..@written.size {
    writing = @written[number]
    has_copy = writing.copied() > 0
    for count in writing.counts {
      // An edit in place knows what it replaced. A copy of it can only guess.
      (tier, kind) = match count.counted {
        :revision(_) if not has_copy => (0, 0)
        :copied | :discarded(_) | :moved => (1, 0)
        :revision(_) => (1, 1)
        :fresh => (1, 2)
        :touch_up => (2, 0)
        :restored => (3, 0)
      }

      for piece in writings.within(writing.pieces, count.span) {
        :chapter(chapter) = piece.place.holder else continue
        stretch = Stretch {
          chapter,
          span: piece.span_there(),
          is_sought: count.counted is not :copied,
        }

        run = Run { number, count: Count { ..count, span: piece.span }, stretch }
        ranked.push(((tier, has_copy, kind, -number), run))
      }
    }
  }

  if not ranked.any(((_, run)) => run.stretch.is_sought) { return }
  ranked.sort_by(((rank, _)) => rank)
  for repeat in repeats.find(chapters, ranked.map(((_, run)) => run.stretch), rest_counts: true) {
    run = ranked[repeat.part.stretch].1
    span = repeat.part.span.shifted(run.count.span.start)
    for at in span.start..span.end { @count_as(run.number, at, :copied) }

    part = repeat.original else continue
    original = ranked[part.stretch].1
    if not original.stretch.is_sought { continue }
    twin = part.span.shifted(original.count.span.start)

    // Whole lines are only a touch-up because they're amid a copy, and the copy may be of them.
    excerpt = @written[original.number].excerpt
    if original.count.counted is :touch_up and excerpt.lines_around(twin) == twin {
      @words_of(original.number)[twin.start..twin.end].fill(:fresh)
    }

    at = run.stretch.span.start + repeat.part.span.start
    place = Place { holder: :chapter(run.stretch.chapter), at }
    @twins[original.number].push(Piece { span: twin, place })
  }
}

// Returns the words of each cutting that still stand in another place of the same writing.
pub fn Recent.still_standing(self) -> Map<Size, List<Span>> {
  var found = Map<Size, List<Span>>()
  for number, twins in @twins {
    if twins.is_empty() { continue }
    for piece in @pieces[number] + twins {
      :cutting(id) = piece.place.holder else continue
      for span in @standing[number] {
        for part in writings.within([piece], span) {
          found.get_or_insert(id, []).push(part.span_there())
        }
      }
    }
  }

  found
}
