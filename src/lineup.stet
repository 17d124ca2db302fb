// The chapters that can go out, up to the first that's unfinished, missing or only a copy.
import ./numbers { Number }
import ./reading { Numbered, ReadingPlace }
import ./reserve { Chapter, Standing, reserved_length }

// What has to be written before any more can go out.
pub type Awaited = chapter(Number) | file(Text)

pub data Lineup { chapters: List<Chapter>, awaited: Awaited }

spec fn has(files: [Numbered], place: ReadingPlace, standing: Standing) -> Bool {
  any file in files { file.place == place and file.chapter.standing == standing }
}

// Whether a chapter is missing just before this file.
pub spec fn follows_gap(files: [Numbered], at: Int) -> Bool {
  0 < at < files.size
    and not has(files, files[at].place, :published)
    and files[at - 1].place.volume == files[at].place.volume
    and files[at].place.chapter.value() > files[at - 1].place.chapter.value() + 1
}

spec fn has_finished(files: [Numbered], place: ReadingPlace, name: Text) -> Bool {
  any file in files {
    file.place == place and file.chapter.standing == :finished and own_name(file) == name
  }
}

fn own_name(file: Numbered) -> Text { reading.split(file.chapter.name).1 }

// Whether readers have to wait for this file. They wait for a copy if its place has nothing else.
pub spec fn is_unfinished(files: [Numbered], file: Numbered) -> Bool {
  not has(files, file.place, :published)
    and if file.chapter.standing is :draft | :too_short {
      not has_finished(files, file.place, own_name(file))
    } else {
      not has(files, file.place, :finished)
        and not has(files, file.place, :draft)
        and not has(files, file.place, :too_short)
    }
}

// Returns the position of the first such file, or else the number of files.
pub spec fn awaited_at(files: [Numbered]) -> Int {
  claim 0 <= result <= files.size
  claim every at in 0..result { not is_unfinished(files, files[at]) }
  claim result == files.size or is_unfinished(files, files[result])

  for at, file in files {
    if is_unfinished(files, file) { return at }
  }

  files.size
}

// Nothing goes out from that file's place.
pub spec fn is_held(files: [Numbered], at: Int) -> Bool {
  0 <= at < files.size
    and awaited_at(files) < files.size
    and files[at].place == files[awaited_at(files)].place
}

// Returns how many files come before the first that stops the schedule.
pub spec fn passed_size(files: [Numbered]) -> Int {
  claim 0 <= result <= files.size
  claim every at in 0..result { not follows_gap(files, at) and not is_held(files, at) }
  claim result == files.size or follows_gap(files, result) or is_held(files, result)

  for at in 0..files.size {
    if follows_gap(files, at) or is_held(files, at) { return at }
  }

  files.size
}

pub spec fn finished_in(files: [Numbered]) -> [Chapter] {
  files.map(file => file.chapter).filter(chapter => chapter.standing == :finished)
}

// Whether there's a chapter number between two places. A volume may begin at any number.
fn has_gap(previous: ReadingPlace, place: ReadingPlace) -> Bool {
  previous.volume == place.volume and place.chapter.is_over(previous.chapter.next())
}

fn places_with(files: [Numbered], standing: Standing) -> Set<ReadingPlace> {
  claim every place: ReadingPlace { result.has(place) == has(files, place, standing) }

  var places = Set<ReadingPlace>()
  for file in files {
    if file.chapter.standing == standing { places.add(file.place) }
  }

  places
}

fn finished_names(files: [Numbered]) -> Set<(ReadingPlace, Text)> {
  claim every place: ReadingPlace {
    every name: Text {
      result.has((place, name)) == has_finished(files, place, name)
    }
  }

  var names = Set<(ReadingPlace, Text)>()
  for file in files {
    if file.chapter.standing == :finished { names.add((copy file.place, own_name(file))) }
  }

  names
}

fn first_unfinished(files: [Numbered]) -> Size {
  claim result == awaited_at(files)

  (published, finished) = (places_with(files, :published), places_with(files, :finished))
  (drafts, scraps) = (places_with(files, :draft), places_with(files, :too_short))
  names = finished_names(files)
  for at, file in files {
    invariant at <= awaited_at(files)

    place = file.place
    if published.has(place) { continue }
    if file.chapter.standing is :draft | :too_short {
      if not names.has((copy place, own_name(file))) { return at }
    } else if not finished.has(place) and not drafts.has(place) and not scraps.has(place) {
      return at
    }
  }

  files.size
}

// The files have to be in reading order.
pub fn lineup_of(files: [Numbered]) -> Lineup {
  spec stop = passed_size(files)
  claim result.chapters == finished_in(files[..stop])
  claim if stop < files.size and not follows_gap(files, stop) {
    result.awaited is :file(name) and name == files[awaited_at(files)].chapter.name
  } else {
    result.awaited is :chapter(number)
      and number.value() == if stop == 0 { 1 } else { files[stop - 1].place.chapter.value() + 1 }
  }

  claim result.chapters.sum(chapter => chapter.length)
    <= files.sum(file => reserved_length(file.chapter))

  published = places_with(files, :published)
  first = first_unfinished(files)
  var chapters = List<Chapter>()
  for at, file in files {
    invariant at <= stop and chapters == finished_in(files[..at])
    invariant chapters.sum(chapter => chapter.length)
      <= files[..at].sum(done => reserved_length(done.chapter))

    if at > 0 and not published.has(file.place) and has_gap(files[at - 1].place, file.place) {
      return Lineup { chapters, awaited: chapter_after(files[..at]) }
    }

    if first < files.size and files[first].place == file.place {
      return Lineup { chapters, awaited: :file(files[first].chapter.name) }
    }

    if file.chapter.standing == :finished { chapters.push(file.chapter) }
  }

  Lineup { chapters, awaited: chapter_after(files) }
}

fn chapter_after(passed: [Numbered]) -> Awaited {
  :chapter(passed.last()?.place.chapter.next() else Number(1))
}

proof fn stops_before(chapters: [Chapter], out: Int, waiting: Int) {
  spec files = reading.numbered(chapters)

  require 0 <= out < passed_size(files), 0 <= waiting < files.size
  require is_unfinished(files, files[waiting])

  claim files[out].place < files[waiting].place

  spec first = awaited_at(files)
  prove first <= waiting and is_held(files, first) and out < first
  prove files[out].place < files[first].place
}

// However the files are named, readers don't get one from past a place that has nothing published
// or finished.
pub proof fn nothing_overtakes(chapters: [Chapter], out: Int, waiting: Int) {
  spec files = reading.numbered(chapters)

  require 0 <= out < passed_size(files), files[out].chapter.standing == :finished
  require 0 <= waiting < files.size
  require every file in files {
    if file.place == files[waiting].place { file.chapter.standing is not :published | :finished }
  }

  claim files[out].place < files[waiting].place

  prove not has(files, files[waiting].place, :published)
    and not has(files, files[waiting].place, :finished)
  prove any file in files {
    file.place == files[waiting].place and is_unfinished(files, file)
  }

  prove every at, file in files {
    if is_unfinished(files, file) { files[out].place < file.place }
  } by {
    if is_unfinished(files, file) { stops_before(chapters, out, at) }
  }
}

// Nor do they get one from an unpublished place that has a part still to be finished, or from past
// it.
pub proof fn no_part_is_passed(chapters: [Chapter], out: Int, part: Int) {
  spec files = reading.numbered(chapters)

  require 0 <= out < passed_size(files), 0 <= part < files.size
  require files[part].chapter.standing is :draft | :too_short
  require every file in files {
    is_namesake = reading.split(file.chapter.name).1 == reading.split(files[part].chapter.name).1
    if file.place == files[part].place {
      file.chapter.standing != :published
        and not (is_namesake and file.chapter.standing == :finished)
    }
  }

  claim files[out].place < files[part].place

  stops_before(chapters, out, part)
}

pub proof fn none_is_repeated(files: [Numbered], stop: Int, name: Text) {
  require 0 <= stop <= files.size
  claim finished_in(files[..stop]).count(chapter => chapter.name == name)
    <= files[..stop].count(file => file.chapter.name == name)

  if stop > 0 { none_is_repeated(files, stop - 1, name) }
}
