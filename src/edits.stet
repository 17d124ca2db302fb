// Finds the words that some changes added and removed, and where the others went.
import ./align { Hunk, Span }
import ./batches { Batch, Chapters, only_adds }
import ./copies { Twins }
import ./excerpts { Addition, Cutting, Excerpt }
import ./lines
import ./words { nothing }
import ./writings { Piece, Place, Shifts }

// The cuttings are given by the positions that they'll have in the book.
pub data Edits {
  additions: List<Addition> = [],
  cuttings: List<Cutting> = [],
  cut_starts: List<Size> = [],  // Where each cutting began in its chapter.
  shifts: Shifts = Map(),
  deleted: Map<Text, Size> = Map(),  // The files that are gone and weren't just renamed.
  extra_copies: List<Size> = [],     // Those of them that were extra copies of a chapter.
  mere_copies: List<Size> = [],      // And those of these that no addition can have come from.
}

pub fn Edits.added(self) -> Int { @additions.sum(addition => addition.excerpt.core.size()) }
pub fn Edits.removed(self) -> Int { @cuttings.sum(cutting => cutting.missing) }

// `first_id` is the position that the first new cutting will have in the book.
pub fn Edits.new(
  chapters: Chapters,
  first_id: Size,
  batch: Batch,
  groups: [Twins],
  now: Moment,
) -> Edits {
  mere_copies =
    groups.filter(twins => not twins.may_have_moved).flat_map(twins => copy twins.extras)
  var edits = find(chapters, first_id, batch, Set.of(mere_copies), now)
  for twins in groups { edits.delete_newest(twins, chapters) }
  edits.extra_copies = groups.flat_map(twins => twins.extras.map(name => edits.deleted[name]))
  edits.mere_copies = mere_copies.map(name => edits.deleted[name])
  edits
}

// No line is taken to have moved from the files that are `apart`.
fn find(chapters: Chapters, first_id: Size, batch: Batch, apart: Set<Text>, now: Moment) -> Edits {
  Batch { changes, renames, .. } = batch
  var texts = List.filled_by(changes.size, at => {
    change = changes[at]
    before = if renames.sources.has(at) { nothing } else { chapters.get(change.name) else nothing }
    after = if renames.targets.has(at) { nothing } else { change.prose else nothing }
    lines.BeforeAndAfter { before, after, is_apart: apart.has(change.name) }
  })

  lines.guess_old_lines(edit texts)
  var edits = Edits {}
  for at, hunks in lines.hunks(texts) {
    name = changes[at].name
    if not renames.sources.has(at) {
      size = texts[at].before.size()
      edits.shifts[:chapter(name)] = shifts_of(name, size, hunks, first_id + edits.cuttings.size)
      if changes[at].prose is none and size > 0 {
        edits.deleted[name] = first_id + edits.cuttings.size
      }
    }

    has_only_grown = only_adds(chapters, changes[at])
    for hunk in hunks {
      if hunk.added.size() > 0 {
        excerpt = Excerpt(name, texts[at].after, hunk.added)
        replaces = first_id + edits.cuttings.size
        edits.additions.push(Addition { excerpt, start: hunk.added.start, replaces })
      }

      excerpt = Excerpt(name, texts[at].before, hunk.removed)
      missing = hunk.removed.size()
      edits.cuttings.push(Cutting {
        excerpt,
        at: now,
        missing,
        is_apparent: has_only_grown and missing > 0,
      })

      edits.cut_starts.push(hunk.removed.start)
    }
  }

  for source, target in renames.sources {
    size = changes[target].prose?.size() else panic("it has the source's words")
    edits.shifts[:chapter(changes[source].name)] = shifts_of(changes[target].name, size, [], 0)
  }

  edits
}

// Whichever of two files with the same words is deleted, it's taken to be the copy, and the other
// to be the original.
fn Edits.delete_newest(edit self, twins: Twins, chapters: Chapters) {
  shifts = (twins.kept + twins.extras).map(name => {
    writings.shifted(shifts_of(name, chapters[name].size(), [], 0), @shifts)
  })

  for at, name in twins.oldest_first { @shifts[:chapter(name)] = shifts[at] }
}

// Returns where the `size` words of an old version went. The hunks' cuttings begin at `first_id`,
// and the other words are in the chapter of this name.
fn shifts_of(name: Str, size: Size, hunks: [Hunk], first_id: Size) -> List<Piece> {
  var shifts = List<Piece>(), start = 0, place = Place { holder: :chapter(name), at: 0 }
  for number, hunk in hunks {
    shifts.push(Piece { span: Span { start, end: hunk.removed.start }, place })
    at = excerpts.lead_size(hunk.removed)
    shifts.push(Piece {
      span: hunk.removed,
      place: Place { holder: :cutting(first_id + number), at },
    })

    (start, place.at) = (hunk.removed.end, hunk.added.end)
  }

  shifts + [Piece { span: Span { start, end: size }, place }]
}
