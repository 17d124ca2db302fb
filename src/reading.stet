// The order in which readers get the chapters, which goes by the numbers in their names.
import ./numbers { Number }
import ./reserve { Chapter, reserved_length }

// `volume` has the numbers in a file's folders, and `chapter` is the first in its own name.
pub data ReadingPlace { volume: List<Number>, chapter: Number }
pub ReadingPlace is Ordered

// `later_numbers` are the rest of those in the file's own name.
pub data Numbered { place: ReadingPlace, later_numbers: List<Number>, chapter: Chapter }

// Returns a file's folders, and its own name.
pub fn split(name: Str) -> (Str, Str) {
  match name.cut_last('/') {
    (before, some(after)) => (before, after)
    (whole, none) => ("", whole)
  }
}

fn numbered_of(chapter: Chapter) -> Numbered? {
  claim if result is some(file) { file.chapter == chapter }

  (folders, own_name) = split(chapter.name)
  own = numbers.find_all(own_name)
  place = ReadingPlace { volume: numbers.find_all(folders), chapter: try own.first() }
  Numbered { place, later_numbers: own[1..], chapter }
}

spec fn comes_before(a: Numbered, b: Numbered) -> Bool {
  (a.place, a.later_numbers, a.chapter.name) < (b.place, b.later_numbers, b.chapter.name)
}

proof fn can_be_sorted(files: [Numbered]) {
  claim is_strict_weak_order(files, (a, b) => comes_before(a, b))
}

// Returns the files that have a chapter number, in reading order.
pub fn numbered(chapters: [Chapter]) -> List<Numbered> {
  claim is_permutation(result, chapters.filter_map(chapter => numbered_of(chapter)))
  claim every at, file in result {
    every earlier in result[..at] { not comes_before(file, earlier) }
  }

  // Nothing is there more often than in the manuscript.
  claim every name: Text {
    result.count(file => file.chapter.name == name) <= chapters.count(other => other.name == name)
  }

  claim result.sum(file => reserved_length(file.chapter))
    <= chapters.sum(chapter => reserved_length(chapter))

  var found = List<Numbered>()
  for at, chapter in chapters {
    invariant every name: Text {
      found.count(file => file.chapter.name == name)
        <= chapters[..at].count(other => other.name == name)
    }

    if numbered_of(chapter) is some(file) { found.push(file) }
  }

  proof can_be_sorted(found)
  found.sort_by(file => (file.place, file.later_numbers, file.chapter.name))
  found
}

// Returns the others, by name.
pub fn unnumbered(chapters: [Chapter]) -> List<Chapter> {
  chapters.filter(chapter => numbered_of(chapter) is none).sorted_by(chapter => chapter.name[..])
}
