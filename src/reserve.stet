// How long the finished, unpublished chapters will last.
import ./compare { Chapters }
import ./layout { Shelf }
import ./plan { Plan, WordCount }
import ./words { Word }

// A `duplicate` has just the same words as another chapter, and readers won't take it twice.
pub type Standing = published | finished | draft | too_short | duplicate

pub data Chapter { name: Text, length: Size, standing: Standing }

fn standing_of(shelf: Shelf, length: Size, is_duplicate: Bool, shortest: WordCount) -> Standing {
  claim (result == :finished) == (shelf == :main and length >= shortest and not is_duplicate)

  match shelf {
    :published => :published
    :drafts | :notes => :draft
    :main if length < shortest => :too_short
    :main => if is_duplicate { :duplicate } else { :finished }
  }
}

// Returns the chapters in order of their names.
pub fn survey(chapters: Chapters, plan: Plan) -> List<Chapter> {
  var taken = Set<[Word]>(), found = List<Chapter>()
  for name, prose in chapters {
    if layout.shelf_of(name) == :published { taken.add(prose.words) }
  }

  for name in chapters.keys().sorted() {
    text = chapters[name].words
    standing = standing_of(layout.shelf_of(name), text.size, taken.has(text), plan.installment)
    if standing == :finished { taken.add(text) }
    found.push(Chapter { name, length: text.size, standing })
  }

  found
}

// `installments` is the number of finished chapters, and `length` their total.
pub data Reserve { installments: Size, length: Size, days: Size }

pub fn reserve_of(chapters: [Chapter], daily: WordCount) -> Reserve {
  claim result.installments == chapters.count(chapter => chapter.standing == :finished)
  claim result.length
    == chapters.sum(chapter => if chapter.standing == :finished { chapter.length } else { 0 })

  // Every day that's promised can be filled, and one more couldn't.
  claim result.days * daily <= result.length < (result.days + 1) * daily

  var installments = 0, length = 0
  for chapter in chapters {
    if chapter.standing != :finished { continue }
    installments += 1
    length += chapter.length
  }

  Reserve { installments, length, days: length / daily }
}
