// New files that have most of a chapter's words. Each is counted as if the chapter had been given
// its name, and then been revised.
import time
import ./batches { Change, Chapters }
import ./excerpts { Cutting }
import ./windows
import ./words { Prose, Word }

// The name of each version, with the name of its chapter.
pub type Versions = Map<Text, Text>

// `dates` has the day of each change.
pub fn find(
  chapters: Chapters,
  cuttings: [Cutting],
  changes: [Change],
  dates: [time.Date],
) -> Versions {
  var found: Versions = Map()
  files = new_files(chapters, cuttings, changes, dates)
  if files.is_empty() { return found }

  after = batches.chapters_after(chapters, changes)
  names = chapters.keys().sorted().filter(name => {
    after.get(name) is none or after[name].words == chapters[name].words
  })

  overlaps = windows.mostly_kept(
    names.map(name => chapters[name].words[..]),
    files.map(name => after[name].words[..]),
  )
  for overlap in overlaps {
    _ = found.get_or_insert(files[overlap.other], names[overlap.text])
  }

  found
}

// Leaves out the files that are only renamed, copied or put back. Of several that are the same, the
// first to be saved isn't a copy.
fn new_files(
  chapters: Chapters,
  cuttings: [Cutting],
  changes: [Change],
  dates: [time.Date],
) -> List<Text> {
  var known = Set<[Word]>(), added = List<Size>()
  for at, change in changes {
    prose = change.prose else continue
    if chapters.has(change.name) { known.add(prose.words) } else { added.push(at) }
  }

  if added.is_empty() { return [] }
  for _, prose in chapters { known.add(prose.words) }
  for cutting in cuttings {
    excerpt = cutting.excerpt
    if excerpt.core.size() == excerpt.words.size { known.add(excerpt.words) }
  }

  var names = List<Text>()
  for at in added.sorted_by(at => dates[at]) {
    if changes[at].prose is some(prose) and known.add(prose.words) { names.push(changes[at].name) }
  }

  names
}

// Gives the changes the days that they'd have if each version had been saved under the old name.
pub fn date(
  versions: Versions,
  chapters: Chapters,
  changes: [Change],
  edit dates: List<time.Date>,
) {
  if versions.is_empty() { return }
  kept = Set.of(versions.values()).difference(Set.of(changes.map(change => change.name)))
  if batches.only_moves(chapters, changes + kept.map(name => Change { name, prose: none })) {
    return dates.fill(dates.max() else panic("a version is one of the changes"))
  }

  // A deletion has no time of its own. A chapter went when its last version was saved.
  var last = Map<Text, time.Date>()
  for at, change in changes {
    edit day = last.get_or_insert(versions.get(change.name) else continue, dates[at])
    day = max(day, dates[at])
  }

  for at, change in changes {
    if change.prose is none and last.get(change.name) is some(day) { dates[at] = day }
  }
}

// Returns some changes as they're to be counted, one list after another. If there are versions
// among them, each chapter is first given its versions' names. The rest follows, and puts the old
// file back if it's kept.
pub fn renamed_first(
  versions: Versions,
  chapters: Chapters,
  take changes: List<Change>,
) -> List<List<Change>> {
  var renames = List<Change>(), old_names = Set<Text>()
  for change in changes {
    name = versions.get(change.name) else continue
    renames.push(Change { name: change.name, prose: chapters[name] })
    old_names.add(name)
  }

  if renames.is_empty() { return [changes] }

  // The book takes that for a rename too, so what was cut from a kept file keeps its place there.
  changed = Set.of(changes.map(change => change.name))
  kept = old_names.difference(changed).map(name => Change { name, prose: chapters[name] })
  changes.retain(change => change.prose is not none or not old_names.has(change.name))
  [renames + old_names.map(name => Change { name, prose: none }), kept + changes]
}

// A file that has the words which some versions had before their changes.
pub data Kept { name: Text, prose: Prose, versions: List<Text> }

pub fn find_kept(chapters: Chapters, changes: [Change], versions: Set<Text>) -> List<Kept> {
  var by_old_words = Map<[Word], List<Text>>(), kept = List<Kept>()
  for change in changes {
    if versions.has(change.name) and chapters.get(change.name) is some(prose) {
      by_old_words.get_or_insert(prose.words, []).push(change.name)
    }
  }

  for change in changes {
    prose = change.prose else continue
    names = by_old_words.get(prose.words) else continue
    if chapters.get(change.name)?.words == prose.words { continue }
    kept.push(Kept { name: change.name, prose, versions: names })
  }

  kept
}

// Returns the chapters that have all of a version, or most of it and more than its own chapter has.
// It may have been pasted from one, and then its changes were counted when they were made there.
pub fn find_sources(chapters: Chapters, changes: [Change], versions: Set<Text>) -> Set<Text> {
  files = changes.filter(change => versions.has(change.name) and chapters.has(change.name))
  names = chapters.keys()
  texts = files.map(file => file.prose?.words[..] else [])
  overlaps = windows.mostly_kept(texts, names.map(name => chapters[name].words[..]))
  var own = List.filled(files.size, 0)
  for overlap in overlaps {
    if names[overlap.other] == files[overlap.text].name { own[overlap.text] = overlap.size }
  }

  sources = overlaps.filter(overlap => {
    overlap.size > own[overlap.text] or overlap.size == texts[overlap.text].size
  })

  Set.of(sources.map(overlap => names[overlap.other]))
}
