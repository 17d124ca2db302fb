// Files that join several chapters. Each is taken apart, so that its edits are counted in the
// chapters that they were made to, and the parts are then put together as a move.
import ./align { Span }
import ./batches { Batch, Change, Chapters }
import ./book { Save }
import ./compare { Outcome, is_all_moved }
import ./excerpts { Cutting, Destination, Destinations, Excerpt }
import ./lines
import ./recent { Recent }
import ./seams { Seams, Strip }
import ./shares { Share }
import ./windows { copy_size, run_size }
import ./words { Prose, Word, nothing }
import ./writings { Piece, Place, Shifts, Writing }

// `old_files` has the chapters that came from other files, which are remembered whole as any
// deleted file is. Each is missing the words that came unchanged. A file that's only renumbered
// beside a join has one part.
pub data Join { name: Text, prose: Prose, parts: List<Share>, old_files: List<Cutting> = [] }

// Returns nothing unless some file has several chapters.
pub fn find(chapters: Chapters, cuttings: [Cutting], batch: Batch, now: Moment) -> List<Join> {
  Batch { changes, renames, copies, .. } = batch

  // A file that's only renamed or copied is no join, and nor is one that only lost words.
  var files = Map<Text, read Prose>()
  for at, change in changes {
    prose = change.prose else continue
    if renames.targets.has(at) or copies.has(change.name) { continue }
    if not align.only_adds(prose.words, (chapters.get(change.name) else nothing).words) {
      files[change.name] = prose
    }
  }

  if files.is_empty() { return [] }
  may_have_moved =
    changes.size > 1 and not changes.all(change => batches.only_adds(chapters, change))
  free = if may_have_moved { vacated(chapters, changes) } else { Set() }
  kept = kept_beside(chapters, changes, files, free)
  if free.is_empty() and kept.is_empty() { return [] }
  renamed = Set.of(renames.sources.keys().map(at => changes[at].name))
  found = shares.find(chapters, files, free, kept, renamed, cuttings, now)
  if found.all((_, parts) => parts.size < 2) { return [] }
  with_names(found, chapters, changes, kept, now)
}

// A file still has its chapter if one word in this many is in short lines that only that chapter
// had. Dialogue has few runs of five, and such lines are seldom there by chance, so a few will do.
const own_lines_ratio = 20

// Returns the chapters whose files are gone, or now have some other text. That leaves out the
// copies of one that's edited where it is, and of each other if they're long enough to tell.
fn vacated(chapters: Chapters, changes: [Change]) -> Set<Text> {
  var texts = List<(read Prose, read Prose)>(), found = List<read Change>(), staying = Set<[Word]>()
  for change in changes {
    texts.push((chapters.get(change.name) else nothing, change.prose else nothing))
  }

  for at, in_lines in lines.short_lines_kept(texts) {
    (before, after) = texts[at]
    shorter = min(before.size(), after.size())

    // Whole lines are quicker to look for than runs, and settle it for most edits.
    is_other = own_lines_ratio * in_lines < after.size()
      and 2 * lines.long_lines_kept(before, after) < shorter
      and 2 * windows.shared_size(before.words, after.words, run_size) < shorter
    if before.size() > 0 and (shorter == 0 or is_other) {
      found.push(changes[at])
    } else {
      staying.add(before.words)
    }
  }

  var seen = Set<[Word]>()
  Set.of(found.sorted_by(change => change.prose is none).map(change => change.name).filter(name => {
    text = chapters[name].words[..]
    not staying.has(text) and (text.size < copy_size or seen.add(text))
  }))
}

// Returns the unchanged chapters that a new file may join to others.
fn kept_beside(
  chapters: Chapters,
  changes: [Change],
  files: Map<Text, read Prose>,
  free: Set<Text>,
) -> Set<Text> {
  new_files = files.keys().filter(name => shares.is_new(chapters, name))
  if new_files.is_empty() { return Set() }
  changed = Set.of(changes.map(change => change.name))
  names = chapters.keys().filter(name => free.has(name) or not changed.has(name))
  likely = windows.likely_kept(
    names.map(name => chapters[name].words[..]),
    new_files.map(name => files[name].words[..]),
  )
  several = likely.filter(numbers => numbers.size > 1)
  Set.of(several.flat_map(numbers => numbers.map(number => names[number]))).difference(free)
}

// A part is counted under its chapter's name, or if that's taken, under one that no file can have.
fn with_names(
  found: Map<Text, List<Share>>,
  chapters: Chapters,
  changes: [Change],
  kept: Set<Text>,
  now: Moment,
) -> List<Join> {
  var joins = Map<Text, Join>(), taken = copy kept
  for change in changes.sorted_by(change => (found.get(change.name)?.size else 0) < 2) {
    (name, some(prose)) = (change.name, change.prose) else continue
    var join = Join { name, prose, parts: found.get(name) else [] }
    if join.parts.size < 2
        and join.parts.all(part => part.chapter == name or taken.has(part.chapter)) {
      continue
    }

    is_joined = join.parts.size > 1
    for at, edit part in join.parts {
      if not taken.add(part.chapter) {
        part.chapter = "{name}/{at}"
      } else if is_joined and part.chapter != name {
        join.old_files.push(old_file(part, chapters[part.chapter], prose, now))
      }
    }

    joins[name] = join
  }

  // So does any other file, while a part has its name.
  for change in changes {
    (name, some(prose)) = (change.name, change.prose) else continue
    if not taken.has(name) or joins.has(name) { continue }
    whole = Share { chapter: "{name}/0", span: Span { start: 0, end: prose.size() } }
    joins[name] = Join { name, prose, parts: [whole] }
  }

  joins.values()
}

fn old_file(part: Share, before: Prose, file: Prose, now: Moment) -> Cutting {
  (strips, text) = ([Strip { prose: before }], file.part(part.span.start, part.span.end))
  excerpt = Excerpt(part.chapter, before, Span { start: 0, end: before.size() })
  Cutting { excerpt, at: now, missing: Seams(strips, text).kept(0) }
}

// Takes out the new files that are copies of a join, which can only be counted once it's whole.
pub fn take_copies(joins: [Join], chapters: Chapters, edit saves: List<Save>) -> List<Save> {
  texts = Set.of(joins.map(join => join.prose.words[..]))
  names = Set.of(joins.map(join => join.name))
  var taken = List<Save>()
  for save in replace(edit saves, []) {
    Change { name, prose } = save.change
    is_copy = not chapters.has(name)
      and not names.has(name)
      and prose is some(text)
      and texts.has(text.words)
    if is_copy { taken.push(save) } else { saves.push(save) }
  }

  taken
}

// Returns the saves that would have made the same edits without the joins.
pub fn taken_apart(joins: [Join], chapters: Chapters, take saves: List<Save>) -> List<Save> {
  positions = Set.of(joins.map(join => join.name))
  parts = Set.of(joins.flat_map(join => join.parts.map(part => part.chapter)))
  var found = List<Save>()
  for save in take saves {
    name = copy save.change.name
    at = positions.position(name) else {
      if not parts.has(name) { found.push(save) }
      continue
    }

    if chapters.has(name) and not parts.has(name) {
      found.push(Save { change: Change { name, prose: none }, modified: save.modified })
    }

    for part in joins[at].parts {
      prose = joins[at].prose.part(part.span.start, part.span.end)
      if chapters.get(part.chapter) == prose { continue }
      found.push(Save { change: Change { name: part.chapter, prose }, modified: save.modified })
    }
  }

  found
}

// Returns the changes that put the parts together, once those have been counted.
pub fn changes_of(joins: [Join]) -> List<Change> {
  names = Set.of(joins.map(join => join.name))
  parts = joins.flat_map(join => join.parts.map(part => part.chapter))
  parts.filter(name => not names.has(name)).map(name => Change { name, prose: none })
    + joins.map(join => Change { name: join.name, prose: join.prose })
}

// Returns where each part goes. A file that has only one is just renamed.
pub fn destinations(joins: [Join]) -> Destinations {
  var found: Destinations = Map()
  for join in joins {
    if join.parts.size < 2 { continue }
    for at, part in join.parts {
      found[part.chapter] = Destination {
        file: join.name,
        is_first: at == 0,
        is_last: at == join.parts.size - 1,
      }
    }
  }

  found
}

// It's known where every word goes, so nothing is compared. The cuttings are numbered from `first`.
pub fn outcome_of(
  joins: [Join],
  chapters: Chapters,
  written: [Writing],
  first: Size,
  now: Moment,
) -> Outcome {
  claim is_all_moved(result, first)

  var shifts: Shifts = Map()
  for join in joins {
    for part in join.parts {
      place = Place { holder: :chapter(join.name), at: part.span.start }
      shifts[:chapter(part.chapter)] = [Piece { span: part.span.shifted(-place.at), place }]
    }
  }

  cuttings = joins.flat_map(join => copy join.old_files)
  moved = compare.all_moved(cuttings.sum(cutting => cutting.missing), cuttings, first)
  Outcome { ..moved, recounts: Recent(written, chapters, shifts, Set(), first, now).recounts() }
}
