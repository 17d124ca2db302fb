// The chapters that can go out, up to the first that's unfinished or missing.
import ./numbers { Number }
import ./reading { Numbered, Place }
import ./reserve { Chapter }

// What has to be written before any more can go out.
pub type Awaited = chapter(Number) | file(Text)

pub data Lineup { chapters: List<Chapter>, awaited: Awaited }

// Whether there's a chapter number between two places. A volume may begin at any number.
fn has_gap(previous: Place, place: Place) -> Bool {
  previous.volume == place.volume and place.chapter > previous.chapter.next()
}

// The files have to be in reading order.
pub fn lineup_of(files: [Numbered]) -> Lineup {
  var published = Set<Place>(), finished = Set<Place>()
  for file in files {
    if file.chapter.standing == :published { published.add(file.place) }
    if file.chapter.standing == :finished { finished.add(file.place) }
  }

  var chapters = List<Chapter>()
  for at, file in files {
    if not published.has(file.place) {
      if at > 0 and has_gap(files[at - 1].place, file.place) {
        return Lineup { chapters, awaited: chapter_after(files[..at]) }
      }

      if file.chapter.standing is :draft | :too_short and not finished.has(file.place) {
        return Lineup { chapters, awaited: :file(file.chapter.name) }
      }
    }

    if file.chapter.standing == :finished { chapters.push(file.chapter) }
  }

  Lineup { chapters, awaited: chapter_after(files) }
}

fn chapter_after(passed: [Numbered]) -> Awaited {
  :chapter(passed.last()?.place.chapter.next() else Number(1))
}
