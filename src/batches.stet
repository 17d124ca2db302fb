// The changes that are looked at together, and what can be told from their words alone.
import ./align
import ./copies
import ./excerpts { Cutting }
import ./renames { Renames }
import ./words { Prose }

pub type Chapters = Map<Text, Prose>

// A chapter's new version, or none if its file is gone.
pub data Change { name: Text, prose: Prose? }

// No two changes may have the same name. The other fields compare them with the chapters as those
// were when it was made. `copies` has the new files that are copies, each with its original.
pub data Batch {
  changes: List<Change>,
  only_moves: Bool,
  renames: Renames,
  copies: Map<Text, Text>,
}

pub fn Batch.new(chapters: Chapters, cuttings: [Cutting], take changes: List<Change>) -> Batch {
  claim result.only_moves == has_same_words(chapters, old changes)

  Batch {
    only_moves: only_moves(chapters, changes),
    renames: Renames(chapters, changes),
    copies: copies.find_new(chapters, cuttings, changes),
    changes,
  }
}

// Returns the batch that there would be without these files. Any that had other words is deleted.
pub fn Batch.without(
  take self,
  names: Set<Text>,
  chapters: Chapters,
  cuttings: [Cutting],
) -> Batch {
  is_same = @changes.all(change => {
    if change.prose is none { chapters.has(change.name) } else { not names.has(change.name) }
  })

  if is_same { return self }
  var changes = take @changes
  for edit change in changes {
    if names.has(change.name) { change.prose = none }
  }

  changes.retain(change => change.prose is not none or chapters.has(change.name))
  Batch(chapters, cuttings, changes)
}

// The changed chapters have the same words afterward, in whatever files and order.
pub spec fn has_same_words(chapters: Chapters, changes: [Change]) -> Bool {
  is_permutation(
    changes.flat_map(change => chapters.get(change.name)?.words else []),
    changes.flat_map(change => change.prose?.words else []),
  )
}

pub fn only_moves(chapters: Chapters, changes: [Change]) -> Bool {
  claim result == has_same_words(chapters, changes)

  before = changes.flat_map(change => chapters.get(change.name)?.words else [])
  after = changes.flat_map(change => change.prose?.words else [])
  before.size == after.size and before.sorted() == after.sorted()
}

// Returns whether a change may have only added words to its chapter.
pub fn only_adds(chapters: Chapters, change: Change) -> Bool {
  align.only_adds(chapters.get(change.name)?.words[..] else [], change.prose?.words[..] else [])
}

pub fn chapters_after(chapters: Chapters, changes: [Change]) -> Map<Text, read Prose> {
  var texts = Map<Text, read Prose>()
  for name, prose in chapters { texts[name] = prose }
  for change in changes {
    if change.prose is some(prose) {
      texts[change.name] = prose
    } else {
      _ = texts.swap_remove(change.name)
    }
  }

  texts
}
