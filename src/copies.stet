// Files that have just the same words as another chapter.
import time
import ./compare { Change, Chapters }
import ./words { Word }
import ./writings { Writing }

// Returns the names of the new files that are copies, each with the name of its original. Of
// several new files that are the same as no other chapter, the first is the original.
pub fn find_new(chapters: Chapters, changes: [Change]) -> Map<Text, Text> {
  var new_files = Map<Text, [Word]>(), found = Map<Text, Text>()
  for change in changes {
    if not chapters.has(change.name) and change.prose is some(prose) and prose.size() > 0 {
      new_files[change.name] = prose.words
    }
  }

  sizes = Set.of(new_files.map((_, text) => text.size))
  var originals = Map<[Word], Text>()
  for name, prose in compare.chapters_after(chapters, changes) {
    if sizes.has(prose.size()) and chapters.has(name) {
      _ = originals.get_or_insert(prose.words, name)
    }
  }

  for name, text in new_files {
    original = originals.get_or_insert(text, name)
    if original != name { found[name] = original }
  }

  if found.is_empty() { return found }
  renamed = find_renamed(chapters, changes)
  found.retain((name, _) => not renamed.has(name))
  found
}

// `dates` has the day of each change. A copy can't be counted before its chapter has those words.
pub fn postpone(chapters: Chapters, changes: [Change], edit dates: List<time.Date>) {
  var edited = Map<Text, time.Date>()
  for at, change in changes {
    if chapters.has(change.name) { edited[change.name] = dates[at] }
  }

  originals = find_new(chapters, changes)
  for at, change in changes {
    if originals.get(change.name) is some(original) and edited.get(original) is some(date) {
      dates[at] = max(dates[at], date)
    }
  }
}

// Returns the files that have the words of one that was deleted, or renumbered. A new file only
// gets those that no other has.
fn find_renamed(chapters: Chapters, changes: [Change]) -> Set<Text> {
  ordered = changes.sorted_by(change => not chapters.has(change.name))
  renames = compare.find_renames(chapters, ordered)
  Set.of(renames.sources.filter_map((source, target) => {
    is_vacated = ordered[source].prose is none or renames.targets.has(source)
    if is_vacated { some(ordered[target].name) } else { none }
  }))
}

// Chapters that had the same words before a save, which deleted the `spares` among them. If it
// deleted them all, one is among the `kept`, and is cut as usual. `oldest_first` has them all.
pub data Twins { kept: List<Text>, spares: List<Text>, oldest_first: List<Text> }

// `deleted` has the files that are gone, and weren't just renamed.
pub fn find_twins(chapters: Chapters, deleted: Set<Text>, written: [Writing]) -> List<Twins> {
  sizes = Set.of(deleted.map(name => chapters[name].size()))
  var groups = Map<[Word], List<Text>>(), found = List<Twins>()
  for name, prose in chapters {
    if sizes.has(prose.size()) { groups.get_or_insert(prose.words, []).push(name) }
  }

  for text, names in groups {
    if names.size == 1 or not names.any(name => deleted.has(name)) { continue }
    oldest_first =
      names.sorted_by(name => (arrival_of(name, text.size, written), deleted.has(name)))
    var kept = oldest_first.filter(name => not deleted.has(name))
    var spares = oldest_first.filter(name => deleted.has(name))
    if kept.is_empty() { kept.push(spares.remove(0)) }
    found.push(Twins { kept, spares, oldest_first })
  }

  found
}

// Returns the position of the recent writing that brought a whole chapter, or else -1.
fn arrival_of(name: Str, size: Size, written: [Writing]) -> Int {
  written.find_last_where(writing => {
    writing.pieces.any(piece => piece.span.size() == size and piece.place.holder == :chapter(name))
  }) else -1
}
