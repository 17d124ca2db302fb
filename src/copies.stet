// Files that have just the same words as another chapter.
import time
import ./batches { Batch, Change, Chapters }
import ./excerpts { Cutting }
import ./renames
import ./windows { Search, run_size }
import ./words { Prose, Word, nothing }
import ./writings { Writing }

// Returns the names of the new files that are copies, each with the name of its original.
pub fn find_new(chapters: Chapters, cuttings: [Cutting], changes: [Change]) -> Map<Text, Text> {
  after = batches.chapters_after(chapters, changes)
  groups = same_as(after, Set.of(after.keys().filter(name => not chapters.has(name))))
  var found = Map<Text, Text>()
  if groups.is_empty() { return found }

  // If they're all new, the one under the name that was last in use may restore or revise
  // something.
  renamed = renames.new_names(chapters, changes)
  var last_cut = Map<Str, Int>()
  for id, cutting in cuttings { last_cut[cutting.excerpt.chapter] = id }
  for names in groups {
    original = names.max_by(
      name => (chapters.has(name), renamed.has(name), last_cut.get(name) else -1)
    ) else panic("a group isn't empty")
    for name in names {
      if name != original and not chapters.has(name) and not renamed.has(name) {
        found[name] = original
      }
    }
  }

  found
}

// Returns the groups of chapters that have the same words as each other, and as one of these.
fn same_as(chapters: Map<Text, read Prose>, wanted: Set<Text>) -> List<List<Text>> {
  sizes = Set.of(wanted.map(name => chapters[name].size()))
  var groups = Map<[Word], List<Text>>()
  for name, prose in chapters {
    if prose.size() > 0 and sizes.has(prose.size()) {
      groups.get_or_insert(prose.words, []).push(name)
    }
  }

  groups.values().filter(names => names.size > 1 and names.any(name => wanted.has(name)))
}

// Returns the chapters that a save changed, and those that it left with the same words as one.
pub fn changed_and_twins(after: Map<Text, read Prose>, changes: [Change]) -> Set<Text> {
  var names = Set.of(changes.map(change => change.name).filter(name => after.has(name)))
  for twins in same_as(after, names) { names.extend(twins) }
  names
}

// `dates` has the day of each change. A copy can't be counted before its chapter has those words.
pub fn postpone(chapters: Chapters, batch: Batch, edit dates: List<time.Date>) {
  var edited = Map<Text, time.Date>()
  for at, change in batch.changes {
    if chapters.has(change.name) { edited[change.name] = dates[at] }
  }

  for at, change in batch.changes {
    if batch.copies.get(change.name) is some(original) and edited.get(original) is some(date) {
      dates[at] = max(dates[at], date)
    }
  }
}

// Returns the positions of the changes that keep a chapter as it was before this count revised it,
// each with the position of that revision. Counted together, those would look like a rename.
pub fn find_backups(chapters: Chapters, batch: Batch) -> Map<Int, Int> {
  before = batch.changes.map(change => chapters.get(change.name)?.words[..] else [])
  after = batch.changes.map(change => change.prose?.words[..] else [])
  var edited = Map<[Word], Int>()
  for at, words in before {
    if words != after[at] and not words.is_empty() { edited[words] = at }
  }

  var found = List<(Int, Int, Size)>(), in_any = Search(run_size)
  for at, words in after {
    revision = edited.get(words) else continue

    // A copy of a chapter that still has those words is left out of the count anyway.
    if batch.copies.has(batch.changes[at].name) { continue }
    kept = windows.shared_size(after[revision], words, run_size)
    if 3 * kept < min(words.size, after[revision].size) { continue }
    found.push((at, revision, kept))
    in_any.add(after[revision])
  }

  // It was renamed after all if what now has its name owes a fifth of its old words to others.
  for words in before { in_any.look_in(words, 0) }
  var backups = Map<Int, Int>()
  for number, (at, revision, kept) in found {
    if 5 * kept > 4 * in_any.count_seen(number) { backups[at] = revision }
  }

  backups
}

// Chapters that had the same words before a save, which deleted the `extras` among them. If it
// deleted them all, one is among the `kept`, and is cut as usual. `oldest_first` has them all.
// `may_have_moved` says whether the save's additions may have come from the extras. They'd
// otherwise take the place of what a kept chapter lost.
pub data Twins {
  kept: List<Text>,
  extras: List<Text>,
  oldest_first: List<Text>,
  may_have_moved: Bool,
}

pub fn find_twins(chapters: Chapters, batch: Batch, written: [Writing]) -> List<Twins> {
  var found = List<Twins>()
  deleted = find_deleted(chapters, batch)
  if deleted.is_empty() { return found }
  changed = Set.of(batch.changes.map(change => change.name))
  has_new_file = changed.any(name => not chapters.has(name))
  for names in same_as(batches.chapters_after(chapters, []), deleted) {
    oldest_first =
      names.sorted_by(name => (arrival_of(name, chapters[name].size(), written), deleted.has(name)))
    var kept = oldest_first.filter(name => not deleted.has(name))
    var extras = oldest_first.filter(name => deleted.has(name))
    may_have_moved = kept.any(name => has_new_file or not changed.has(name))
    if kept.is_empty() { kept.push(extras.remove(0)) }
    found.push(Twins { kept, extras, oldest_first, may_have_moved })
  }

  found
}

// Returns the files that are gone, and weren't just renamed.
fn find_deleted(chapters: Chapters, batch: Batch) -> Set<Text> {
  var names = Set<Text>()
  for at, change in batch.changes {
    had_words = (chapters.get(change.name) else nothing).size() > 0
    is_gone = change.prose is none and not batch.renames.sources.has(at)
    if had_words and is_gone { names.add(change.name) }
  }

  names
}

// Returns the position of the recent writing that brought a whole chapter, or else -1.
fn arrival_of(name: Str, size: Size, written: [Writing]) -> Int {
  written.find_last_where(writing => {
    writing.pieces.any(piece => piece.span.size() == size and piece.place.holder == :chapter(name))
  }) else -1
}
