// The order in which readers get the chapters, which goes by the numbers in their names.
import ./numbers { Number }
import ./reserve { Chapter }

// `volume` has the numbers in a file's folders, and `chapter` is the first in its own name.
pub data Place { volume: List<Number>, chapter: Number }
pub Place is Ordered

// `later_numbers` are the rest of those in the file's own name.
pub data Numbered { place: Place, later_numbers: List<Number>, chapter: Chapter }

fn numbered_of(chapter: Chapter) -> Numbered? {
  (folders, own_name) = match chapter.name.cut_last('/') {
    (before, some(after)) => (before, after)
    (whole, none) => ("", whole)
  }

  own = numbers.find_all(own_name)
  place = Place { volume: numbers.find_all(folders), chapter: try own.first() }
  Numbered { place, later_numbers: own[1..], chapter }
}

// Returns the files that have a chapter number, in reading order.
pub fn numbered(chapters: [Chapter]) -> List<Numbered> {
  chapters
    .filter_map(chapter => numbered_of(chapter))
    .sorted_by(file => (file.place, file.later_numbers[..], file.chapter.name[..]))
}

// Returns the others, by name.
pub fn unnumbered(chapters: [Chapter]) -> List<Chapter> {
  chapters.filter(chapter => numbered_of(chapter) is none).sorted_by(chapter => chapter.name[..])
}
