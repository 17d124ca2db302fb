// New files that have most of a chapter's words. Each is counted as if the chapter had been given
// its name, and then been revised.
import time
import ./compare { Change, Chapters }
import ./windows
import ./words { Word }

// The name of each version, with the name of its chapter.
pub type Versions = Map<Text, Text>

// `dates` has the day of each change.
pub fn find(chapters: Chapters, changes: [Change], dates: [time.Date]) -> Versions {
  var found: Versions = Map()
  files = new_files(chapters, changes, dates)
  if files.is_empty() { return found }

  after = compare.chapters_after(chapters, changes)
  names = chapters.keys().sorted().filter(name => {
    after.get(name) is none or after[name].words == chapters[name].words
  })

  overlaps = windows.mostly_kept(
    names.map(name => chapters[name].words[..]),
    files.map(name => after[name].words[..]),
  )
  for overlap in overlaps {
    _ = found.get_or_insert(files[overlap.other], names[overlap.text])
  }

  // So far, only those whose chapter has gone.
  found.retain((_, name) => {
    not after.has(name) and not changes.any(change => change.prose?.words == chapters[name].words)
  })

  found
}

// Leaves out the files that are only renamed, or are copies. Of several that are the same, the
// first to be saved isn't a copy.
fn new_files(chapters: Chapters, changes: [Change], dates: [time.Date]) -> List<Text> {
  var known = Set<[Word]>(), added = List<Size>()
  for at, change in changes {
    prose = change.prose else continue
    if chapters.has(change.name) { known.add(prose.words) } else { added.push(at) }
  }

  if added.is_empty() { return [] }
  for _, prose in chapters { known.add(prose.words) }
  var names = List<Text>()
  for at in added.sorted_by(at => dates[at]) {
    if changes[at].prose is some(prose) and known.add(prose.words) { names.push(changes[at].name) }
  }

  names
}

// A deletion has no time of its own. A chapter went when its last version was saved.
pub fn date_deletions(versions: Versions, changes: [Change], edit dates: List<time.Date>) {
  var last = Map<Text, time.Date>()
  for at, change in changes {
    edit date = last.get_or_insert(versions.get(change.name) else continue, dates[at])
    date = max(date, dates[at])
  }

  for at, change in changes {
    if change.prose is none and last.get(change.name) is some(date) { dates[at] = date }
  }
}

// Returns the changes that give each chapter the names of its versions among `changes`, and leaves
// those that are to be counted afterward.
pub fn take_renames(
  versions: Versions,
  chapters: Chapters,
  edit changes: List<Change>,
) -> List<Change> {
  var renames = List<Change>(), old_names = Set<Text>()
  for change in changes {
    name = versions.get(change.name) else continue
    renames.push(Change { name: change.name, prose: chapters[name] })
    old_names.add(name)
  }

  changes.retain(change => not old_names.has(change.name))
  renames + old_names.map(name => Change { name, prose: none })
}
