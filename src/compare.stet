// Compares a save with the manuscript as it was.
part compare_versions

import bytes { Bytes }
import ./align { Hunk, Span }
import ./copies { Twins }
import ./excerpts { Addition, Cutting, Excerpt, Fate, Finding }
import ./ledger { Tally }
import ./lines
import ./recent { Recent, taken }
import ./tracer { Tracer, unexplained }
import ./windows
import ./words { Prose, Word }
import ./writings { Count, Piece, Place, Recount, Shifts, Writing, are_recent, taken_back }

pub type Chapters = Map<Text, Prose>

// A chapter's new version, or none if its file is gone.
pub data Change { name: Text, prose: Prose? }

// What a save did. `tally` counts all that it removed as cut, and `findings` then says which of
// those words, or of those cut earlier, were really something else.
pub data Outcome {
  tally: Tally,
  cuttings: List<Cutting>,
  findings: List<Finding>,
  writings: List<Writing> = [],
  recounts: List<Recount> = [],
}

pub Outcome is Bytes { recounts as "retractions" }

// How many words it removed, whatever became of them.
pub spec fn deleted(outcome: Outcome) -> Int { outcome.cuttings.sum(cutting => cutting.missing) }

// The changed chapters have the same words afterward, in whatever files and order.
pub spec fn has_same_words(chapters: Chapters, changes: [Change]) -> Bool {
  is_permutation(
    changes.flat_map(change => chapters.get(change.name)?.words else []),
    changes.flat_map(change => change.prose?.words else []),
  )
}

// All that it added was moved in, all that it removed was moved out, and it corrects no earlier
// figure. Its own cuttings are numbered from `first`.
pub spec fn is_all_moved(outcome: Outcome, first: Int) -> Bool {
  Outcome { tally, findings, recounts, .. } = outcome
  tally == Tally { moved_in: tally.moved_in, cut: tally.cut }
    and findings.all(finding => finding.fate is :moved and finding.cutting >= first)
    and findings.sum(finding => finding.count) == tally.cut
    and recounts.all(recount => recount.was == recount.now)
}

// `earlier` is all the cuttings so far, and `written` the recent additions. `save` numbers the
// count, which may be made a day at a time. No two changes may have the same name. The chapters
// that are `versions` have just been given their names.
pub fn compare(
  chapters: Chapters,
  earlier: [Cutting],
  written: [Writing],
  changes: [Change],
  versions: Set<Text>,
  save: Size,
  now: Moment,
) -> Outcome {
  claim if has_same_words(chapters, changes) { is_all_moved(result, earlier.size) }

  // It takes no more out of the earlier fresh counts than it deletes, and only from the last
  // hour's.
  claim taken_back(result.recounts, written, save) <= deleted(result)
  claim are_recent(result.recounts, written, now)

  // A copy of a file is left out, so that the rest is counted just as it would be without it.
  // Unless it's where some words were moved to, and the rest would look like writing or a cut.
  if only_moves(chapters, changes) {
    return trace_changes(chapters, earlier, written, changes, Beside {}, save, now)
  }

  var others = copy changes
  beside = Beside {
    kept: take_kept(edit others, chapters, versions),
    sources: find_sources(chapters, changes, versions),
  }

  originals = copies.find_new(chapters, earlier, others)
  others.retain(change => not originals.has(change.name))
  var outcome = trace_changes(chapters, earlier, written, others, beside, save, now)
  for change in changes {
    if originals.get(change.name) is some(original) and change.prose is some(prose) {
      outcome.add_copy(copy_of(change.name, prose, [original], save, now))
    }
  }

  outcome.limit_cuts(chapters, others, chapters_after(chapters, changes), earlier.size, now)
  outcome
}

// A file that has the words of the `originals`, as those are now.
fn copy_of(name: Str, prose: Prose, originals: [Text], save: Size, now: Moment) -> Writing {
  span = Span { start: 0, end: prose.size() }
  Writing {
    excerpt: Excerpt(name, prose, span),
    at: now,
    save,
    counts: [Count { span, counted: :copied }],
    pieces: [Piece { span, place: Place { holder: :chapter(name), at: 0 } }],
    twins: originals.map(other => Piece { span, place: Place { holder: :chapter(other), at: 0 } }),
  }
}

// Like any addition, a copy leaves an empty cutting, and is followed for an hour.
fn Outcome.add_copy(edit self, take file: Writing) {
  @tally.moved_in += file.excerpt.core.size()
  @cuttings.push(Cutting {
    excerpt: Excerpt(file.excerpt.chapter, nothing, Span { start: 0, end: 0 }),
    at: file.at,
    missing: 0,
  })

  @writings.push(file)
}

// Like `compare`, but the only copies are the files that are kept `beside` a version.
fn trace_changes(
  chapters: Chapters,
  earlier: [Cutting],
  written: [Writing],
  changes: [Change],
  beside: Beside,
  save: Size,
  now: Moment,
) -> Outcome {
  claim if has_same_words(chapters, changes) { is_all_moved(result, earlier.size) }
  claim taken_back(result.recounts, written, save) <= deleted(result)
  claim are_recent(result.recounts, written, now)

  renames = find_renames(chapters, changes)
  groups = copies.find_twins(chapters, changes, find_deleted(chapters, changes, renames), written)
  mere_copies = groups.filter(twins => not twins.may_have_moved)
  apart = Set.of(mere_copies.flat_map(twins => copy twins.spares))
  var edits = find_edits(chapters, earlier.size, changes, renames, apart, now)
  for twins in groups { edits.delete_newest(twins, chapters) }
  var tracer = Tracer(earlier, edits.cuttings, edits.additions, now)
  var recent = Recent(written, chapters, edits.shifts, Set.of(edits.deleted.values()), save, now)
  tracer.move_out(edits.cuttings_of(mere_copies))
  tracer.find_moves()
  recent.follow(tracer.arrivals())
  if only_moves(chapters, changes) {
    old_files = follow_kept(beside.kept, edits.shifts, tracer, edit recent)
    var outcome = Outcome {
      ..all_moved(edits.added(), take edits.cuttings, earlier.size),
      recounts: recent.recounts(),
    }

    for file in take old_files { outcome.add_copy(file) }
    return outcome
  }

  tracer.find_short_twins(chapters)
  tracer.find_whole_scraps()
  tracer.find_old_lines()
  tracer.find_passages(chapters, writings.places_added(written, save))
  tracer.find_whole_scraps()  // Again, for those that were pasted beside a passage.
  tracer.find_touch_ups()
  spares = edits.cuttings_of(groups)
  recent.discard(Set.of(spares))
  prove tracer.now == now
  prove unexplained(tracer) <= edits.cuttings.sum(cutting => cutting.missing)
  prove taken(recent) <= 0
  tracer.find_originals(edit recent)
  tracer.move_out(spares)
  after = chapters_after(chapters, changes)
  tracer.find_survivors(after)
  tracer.find_lines()
  tracer.find_old_lines()
  tracer.find_spares(after)
  tracer.find_revisions()
  tracer.find_twins(recent)
  recent.discard(tracer.moved_out())

  latest = tracer.writings(save)
  var all = recent.with_latest(latest)
  all.count_once(
    written.size,
    after,
    copies.changed_and_twins(after, changes).union(beside.sources),
  )
  tracer.cut_after_all(all.pass_on_revisions())
  old_files = follow_kept(beside.kept, edits.shifts, tracer, edit all)
  move_out_kept(beside.kept, after, edit tracer)
  tracer.find_repeated_cuts(chapters, edits.cut_starts)

  tally = Tally { ..tracer.tally, fresh: tracer.fresh(), cut: edits.removed() }
  (findings, recounts) = (copy tracer.findings, all.recounts())
  prove all.written == written + latest and all.save == save and all.now == now
  prove taken(all) <= edits.cuttings.sum(cutting => cutting.missing)
  proof writings.without_own_recounts(recounts, written, latest, save, now)
  var outcome = Outcome { tally, cuttings: take edits.cuttings, findings, writings: latest }
  outcome.add_recounts(recounts, written.size)
  outcome.writings.retain(writing => writing.is_worth_following())
  for file in take old_files { outcome.add_copy(file) }
  outcome
}

// The outcome's own writings are numbered from `first`.
fn Outcome.add_recounts(edit self, recounts: [Recount], first: Size) {
  claim @recounts == old @recounts + recounts.filter(recount => recount.writing < first)

  for recount in recounts {
    if recount.writing < first {
      @recounts.push(recount)
      continue
    }

    @writings[recount.writing - first].apply(recount)
    @tally = (@tally.minus(recount.was) else panic("it has the writing's words")).plus(recount.now)
  }
}

pub fn chapters_after(chapters: Chapters, changes: [Change]) -> Map<Text, read Prose> {
  var texts = Map<Text, read Prose>()
  for name, prose in chapters { texts[name] = prose }
  for change in changes {
    if change.prose is some(prose) {
      texts[change.name] = prose
    } else {
      _ = texts.swap_remove(change.name)
    }
  }

  texts
}

// Returns whether a change may have only added words to its chapter.
pub fn only_adds(chapters: Chapters, change: Change) -> Bool {
  align.only_adds(chapters.get(change.name)?.words[..] else [], change.prose?.words[..] else [])
}

pub fn only_moves(chapters: Chapters, changes: [Change]) -> Bool {
  claim result == has_same_words(chapters, changes)

  before = changes.flat_map(change => chapters.get(change.name)?.words else [])
  after = changes.flat_map(change => change.prose?.words else [])
  before.size == after.size and before.sorted() == after.sorted()
}

// `deleted` has the files that are gone and weren't just renamed, each with its cutting.
type Edits {
  additions: List<Addition> = [],
  cuttings: List<Cutting> = [],
  cut_starts: List<Size> = [],  // Where each cutting began in its chapter.
  shifts: Shifts = Map(),
  deleted: Map<Text, Size> = Map(),
}

fn Edits.added(self) -> Int { @additions.sum(addition => addition.excerpt.core.size()) }
fn Edits.removed(self) -> Int { @cuttings.sum(cutting => cutting.missing) }

const nothing = Prose {}

// Returns the files that are gone, and weren't just renamed.
fn find_deleted(chapters: Chapters, changes: [Change], renames: Renames) -> Set<Text> {
  var names = Set<Text>()
  for at, change in changes {
    had_words = (chapters.get(change.name) else nothing).size() > 0
    if change.prose is none and had_words and not renames.sources.has(at) { names.add(change.name) }
  }

  names
}

// `first_id` is the position that the first new cutting will have in the book. No line is taken to
// have moved from the files that are `apart`.
fn find_edits(
  chapters: Chapters,
  first_id: Size,
  changes: [Change],
  renames: Renames,
  apart: Set<Text>,
  now: Moment,
) -> Edits {
  var versions = List.filled_by(changes.size, at => {
    change = changes[at]
    before = if renames.sources.has(at) { nothing } else { chapters.get(change.name) else nothing }
    after = if renames.targets.has(at) { nothing } else { change.prose else nothing }
    lines.Versions { before, after, is_apart: apart.has(change.name) }
  })

  lines.guess_old_lines(edit versions)
  var edits = Edits {}
  for at, hunks in lines.hunks(versions) {
    name = changes[at].name
    if not renames.sources.has(at) {
      size = versions[at].before.size()
      edits.shifts[:chapter(name)] = shifts_of(name, size, hunks, first_id + edits.cuttings.size)
      if changes[at].prose is none and size > 0 {
        edits.deleted[name] = first_id + edits.cuttings.size
      }
    }

    has_only_grown = only_adds(chapters, changes[at])
    for hunk in hunks {
      if hunk.added.size() > 0 {
        excerpt = Excerpt(name, versions[at].after, hunk.added)
        replaces = first_id + edits.cuttings.size
        edits.additions.push(Addition { excerpt, start: hunk.added.start, replaces })
      }

      excerpt = Excerpt(name, versions[at].before, hunk.removed)
      missing = hunk.removed.size()
      edits.cuttings.push(Cutting {
        excerpt,
        at: now,
        missing,
        is_apparent: has_only_grown and missing > 0,
      })

      edits.cut_starts.push(hunk.removed.start)
    }
  }

  for source, target in renames.sources {
    size = changes[target].prose?.size() else panic("it has the source's words")
    edits.shifts[:chapter(changes[source].name)] = shifts_of(changes[target].name, size, [], 0)
  }

  edits
}

// Whichever of two files with the same words is deleted, it's taken to be the copy, and the other
// to be the original.
fn Edits.delete_newest(edit self, twins: Twins, chapters: Chapters) {
  shifts = (twins.kept + twins.spares).map(name => {
    writings.shifted(shifts_of(name, chapters[name].size(), [], 0), @shifts)
  })

  for at, name in twins.oldest_first { @shifts[:chapter(name)] = shifts[at] }
}

// Returns the cuttings of the spare files.
fn Edits.cuttings_of(self, groups: [Twins]) -> List<Size> {
  groups.flat_map(twins => twins.spares.map(name => @deleted[name]))
}

// Returns where the `size` words of an old version went. The hunks' cuttings begin at `first_id`,
// and the other words are in the chapter of this name.
fn shifts_of(name: Str, size: Size, hunks: [Hunk], first_id: Size) -> List<Piece> {
  var shifts = List<Piece>(), start = 0, place = Place { holder: :chapter(name), at: 0 }
  for number, hunk in hunks {
    shifts.push(Piece { span: Span { start, end: hunk.removed.start }, place })
    at = excerpts.lead_size(hunk.removed)
    shifts.push(Piece {
      span: hunk.removed,
      place: Place { holder: :cutting(first_id + number), at },
    })

    (start, place.at) = (hunk.removed.end, hunk.added.end)
  }

  shifts + [Piece { span: Span { start, end: size }, place }]
}

// The positions of the changes whose old version went whole to another name, each with the position
// of that one, and of those whose new version came that way. A change can be both, as when chapters
// are renumbered.
pub data Renames { sources: Map<Int, Int> = Map(), targets: Set<Int> = Set() }

pub fn find_renames(chapters: Chapters, changes: [Change]) -> Renames {
  var old_versions = Map<List<Word>, List<Int>>(), renames = Renames {}
  for at, change in changes {
    if chapters.get(change.name) is some(prose) {
      old_versions.get_or_insert(prose.words, []).push(at)
    }
  }

  for at, change in changes {
    prose = change.prose else continue
    edit candidates = old_versions.get(prose.words) else continue
    source = candidates.pop() else continue
    renames.sources[source] = at
    renames.targets.add(at)
  }

  renames
}

pub fn all_moved(added: Size, take cuttings: List<Cutting>, first_id: Size) -> Outcome {
  claim is_all_moved(result, first_id)

  var findings = List<Finding>()
  for at, cutting in cuttings {
    findings.push(Finding { cutting: first_id + at, count: cutting.missing, fate: :moved })
  }

  tally = Tally { moved_in: added, cut: cuttings.sum(cutting => cutting.missing) }
  Outcome { tally, cuttings, findings }
}
