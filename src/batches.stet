// The changes that are looked at together, and what can be told from their words alone.
import ./align
import ./words { Prose }

pub type Chapters = Map<Text, Prose>

// A chapter's new version, or none if its file is gone.
pub data Change { name: Text, prose: Prose? }

// The changed chapters have the same words afterward, in whatever files and order.
pub spec fn has_same_words(chapters: Chapters, changes: [Change]) -> Bool {
  is_permutation(
    changes.flat_map(change => chapters.get(change.name)?.words else []),
    changes.flat_map(change => change.prose?.words else []),
  )
}

pub fn only_moves(chapters: Chapters, changes: [Change]) -> Bool {
  claim result == has_same_words(chapters, changes)

  before = changes.flat_map(change => chapters.get(change.name)?.words else [])
  after = changes.flat_map(change => change.prose?.words else [])
  before.size == after.size and before.sorted() == after.sorted()
}

// Returns whether a change may have only added words to its chapter.
pub fn only_adds(chapters: Chapters, change: Change) -> Bool {
  align.only_adds(chapters.get(change.name)?.words[..] else [], change.prose?.words[..] else [])
}

pub fn chapters_after(chapters: Chapters, changes: [Change]) -> Map<Text, read Prose> {
  var texts = Map<Text, read Prose>()
  for name, prose in chapters { texts[name] = prose }
  for change in changes {
    if change.prose is some(prose) {
      texts[change.name] = prose
    } else {
      _ = texts.swap_remove(change.name)
    }
  }

  texts
}
