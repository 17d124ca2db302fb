// How long the finished, unpublished chapters will last.
import ./compare { Chapters }
import ./layout { Shelf }
import ./plan { Plan, WordCount }
import ./words { Word }

// A `duplicate` has just the same words as another chapter, and readers won't take it twice.
pub type Standing = published | finished | draft | too_short | duplicate

pub data Chapter { name: Text, length: Size, standing: Standing }

fn standing_of(shelf: Shelf, length: Size, is_duplicate: Bool, shortest: WordCount) -> Standing {
  claim (result == :finished) == (shelf == :main and length >= shortest and not is_duplicate)

  match shelf {
    :published => :published
    :drafts | :notes => :draft
    :main if length < shortest => :too_short
    :main => if is_duplicate { :duplicate } else { :finished }
  }
}

spec fn is_published(chapters: Chapters, text: [Word]) -> Bool {
  any name, prose in chapters { layout.shelf_of(name) == :published and prose.words == text }
}

spec fn has_finished(chapters: Chapters, found: [Chapter], text: [Word]) -> Bool {
  any chapter in found {
    chapter.standing == :finished
      and chapters.get(chapter.name) is some(prose)
      and prose.words == text
  }
}

spec fn stands_rightly(
  chapters: Chapters,
  chapter: Chapter,
  earlier: [Chapter],
  plan: Plan,
) -> Bool {
  text = chapters.get(chapter.name)?.words else return false
  is_ready = layout.shelf_of(chapter.name) == :main
    and text.size >= plan.installment
    and not is_published(chapters, text)
    and not has_finished(chapters, earlier, text)
  chapter.length == text.size and (chapter.standing == :finished) == is_ready
}

fn published_texts(chapters: Chapters) -> Set<[Word]> {
  claim every text: [Word] { result.has(text) == is_published(chapters, text) }

  var texts = Set<[Word]>()
  for name, prose in chapters {
    if layout.shelf_of(name) == :published { texts.add(prose.words) }
  }

  texts
}

// Returns the chapters in order of their names.
pub fn survey(chapters: Chapters, plan: Plan) -> List<Chapter> {
  claim result.map(chapter => chapter.name) == chapters.keys().sorted()

  // Readers are never promised a draft, a scrap, what they've already had or the same text twice.
  // Nothing else is left out.
  claim every at, chapter in result { stands_rightly(chapters, chapter, result[..at], plan) }

  var taken = published_texts(chapters), found = List<Chapter>()
  names = chapters.keys().sorted()
  for done, name in names {
    invariant found.map(chapter => chapter.name) == names[..done]
    invariant every text: [Word] {
      taken.has(text) == (is_published(chapters, text) or has_finished(chapters, found, text))
    }

    invariant every at, chapter in found { stands_rightly(chapters, chapter, found[..at], plan) }

    text = chapters[name].words
    standing = standing_of(layout.shelf_of(name), text.size, taken.has(text), plan.installment)
    if standing == :finished { taken.add(text) }
    found.push(Chapter { name, length: text.size, standing })
  }

  found
}

// `installments` is the number of finished chapters, and `length` their total.
pub data Reserve { installments: Size, length: Size, days: Size }

pub fn reserve_of(chapters: [Chapter], daily: WordCount) -> Reserve {
  claim result.installments == chapters.count(chapter => chapter.standing == :finished)
  claim result.length
    == chapters.sum(chapter => if chapter.standing == :finished { chapter.length } else { 0 })

  // Every day that's promised can be filled, and one more couldn't.
  claim result.days * daily <= result.length < (result.days + 1) * daily

  var installments = 0, length = 0
  for chapter in chapters {
    if chapter.standing != :finished { continue }
    installments += 1
    length += chapter.length
  }

  Reserve { installments, length, days: length / daily }
}
