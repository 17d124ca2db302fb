// Compares a save with the manuscript as it was.
part compare_versions

import bytes { Bytes }
import ./align { Span }
import ./batches { Batch, Change, Chapters, chapters_after }
import ./book { Book }
import ./copies
import ./edits { Edits }
import ./excerpts { Cutting, Excerpt, Fate, Finding }
import ./ledger { Tally }
import ./recent { Recent, taken }
import ./tracer { Tracer, unexplained }
import ./triage { StepFiles }
import ./versions { Kept }
import ./windows
import ./words { Prose, Word, nothing }
import ./writings { Count, Piece, Place, Recount, Shifts, Writing, are_recent, taken_back }

// What a save did. `tally` counts all that it removed as cut, and `findings` then says which of
// those words, or of those cut earlier, were really something else.
pub data Outcome {
  tally: Tally,
  cuttings: List<Cutting>,
  findings: List<Finding>,
  writings: List<Writing> = [],
  recounts: List<Recount> = [],
}

// The first release called them retractions, and every history is saved with that name.
pub Outcome is Bytes { recounts as "retractions" }

// How many words it removed, whatever became of them.
pub spec fn deleted(outcome: Outcome) -> Int { outcome.cuttings.sum(cutting => cutting.missing) }

// All that it added was moved in, all that it removed was moved out, and it corrects no earlier
// figure. Its own cuttings are numbered from `first`.
pub spec fn is_all_moved(outcome: Outcome, first: Int) -> Bool {
  Outcome { tally, findings, recounts, .. } = outcome
  tally == Tally { moved_in: tally.moved_in, cut: tally.cut }
    and findings.all(finding => finding.fate is :moved and finding.cutting >= first)
    and findings.sum(finding => finding.count) == tally.cut
    and recounts.all(recount => recount.was == recount.now)
}

// Compares the `changes` of one step, whose `files` have been told apart. `save` numbers the count,
// which may have several steps.
pub fn compare(
  current: Book,
  changes: [Change],
  files: StepFiles,
  save: Size,
  now: Moment,
) -> Outcome {
  claim if files.compared.only_moves { is_all_moved(result, current.cuttings.size) }

  // It takes no more out of the earlier fresh counts than it deletes, and only from the last
  // hour's.
  claim taken_back(result.recounts, current.writings, save) <= deleted(result)
  claim are_recent(result.recounts, current.writings, now)

  (chapters, earlier) = (current.chapters, current.cuttings)
  var outcome = trace_changes(chapters, earlier, current.writings, files, save, now)
  for change in changes {
    if files.copies.get(change.name) is some(original) and change.prose is some(prose) {
      outcome.add_copy(copy_of(change.name, prose, [original], save, now))
    }
  }

  if files.compared.only_moves { return outcome }
  after = chapters_after(chapters, changes)
  outcome.limit_cuts(chapters, files.compared.changes, after, earlier.size, now)
  outcome
}

// A file that has the words of the `originals`, as those are now.
fn copy_of(name: Str, prose: Prose, originals: [Text], save: Size, now: Moment) -> Writing {
  span = Span { start: 0, end: prose.size() }
  Writing {
    excerpt: Excerpt(name, prose, span),
    at: now,
    save,
    counts: [Count { span, counted: :copied }],
    pieces: [Piece { span, place: Place { holder: :chapter(name), at: 0 } }],
    twins: originals.map(other => Piece { span, place: Place { holder: :chapter(other), at: 0 } }),
  }
}

// Like any addition, a copy leaves an empty cutting, and is followed for an hour.
fn Outcome.add_copy(edit self, take file: Writing) {
  @tally.moved_in += file.excerpt.core.size()
  @cuttings.push(Cutting {
    excerpt: Excerpt(file.excerpt.chapter, nothing, Span { start: 0, end: 0 }),
    at: file.at,
    missing: 0,
  })

  @writings.push(file)
}

// Like `compare`, but leaves out the copies and doesn't limit the cuts. `earlier` is all the
// cuttings so far, and `written` the recent additions.
fn trace_changes(
  chapters: Chapters,
  earlier: [Cutting],
  written: [Writing],
  files: StepFiles,
  save: Size,
  now: Moment,
) -> Outcome {
  claim if files.compared.only_moves { is_all_moved(result, earlier.size) }
  claim taken_back(result.recounts, written, save) <= deleted(result)
  claim are_recent(result.recounts, written, now)

  edits = Edits(chapters, earlier.size, files.compared, files.twins, now)
  var tracer = Tracer(earlier, edits.cuttings, edits.additions, now)
  var recent = Recent(written, chapters, edits.shifts, Set.of(edits.deleted.values()), save, now)
  tracer.trace_moves(edits.mere_copies)
  recent.follow(tracer.arrivals())

  // Then every word was moved. The tracing was only to follow the recent writings.
  if files.compared.only_moves {
    old_files = follow_kept(files.kept, edits.shifts, tracer, edit recent)
    var outcome = all_moved(edits.added(), take edits.cuttings, earlier.size)
    outcome.recounts = recent.recounts()
    for file in take old_files { outcome.add_copy(file) }
    return outcome
  }

  // tracer_stages.stet says why these come in this order.
  after = chapters_after(chapters, files.compared.changes)
  tracer.trace_added(chapters, writings.places_added(written, save))
  prove unexplained(tracer) <= edits.cuttings.sum(cutting => cutting.missing) and taken(recent) <= 0
  tracer.trace_removed(edits.extra_copies, after, edit recent)
  tracer.trace_leftovers(after, edit recent)

  latest = tracer.writings(save)
  var all = recent.with_latest(latest)
  count_added_once(files, after, written.size, edit tracer, edit all)

  // A kept file has to see which words were replaced, before the rest are moved out for its sake.
  old_files = follow_kept(files.kept, edits.shifts, tracer, edit all)
  move_out_kept(files.kept, after, edit tracer)

  // What's still missing is really cut, and only once however many places it was in.
  tracer.find_repeated_cuts(chapters, edits.cut_starts)

  tally = Tally { ..tracer.tally, fresh: tracer.fresh(), cut: edits.removed() }
  (findings, recounts) = (copy tracer.findings, all.recounts())
  prove all.written == written + latest and all.save == save and all.now == now
  prove taken(all) <= edits.cuttings.sum(cutting => cutting.missing)
  proof writings.without_own_recounts(recounts, written, latest, save, now)
  var outcome = Outcome { tally, cuttings: take edits.cuttings, findings, writings: latest }
  outcome.add_recounts(recounts, written.size)
  outcome.writings.retain(writing => writing.is_worth_following())
  for file in take old_files { outcome.add_copy(file) }
  outcome
}

// Each addition was traced as if it were the only one, so words that were added in several places
// have been counted at each. The latest writings begin at `first`.
fn count_added_once(
  files: StepFiles,
  after: Map<Text, read Prose>,
  first: Size,
  edit tracer: Tracer,
  edit all: Recent,
) {
  claim taken(all) <= taken(old all)

  others = copies.changed_and_twins(after, files.compared.changes).union(files.sources)
  all.count_once(first, after, others)

  // A word that has turned out to be a copy revises nothing.
  tracer.cut_after_all(all.pass_on_revisions())
}

// The outcome's own writings are numbered from `first`.
fn Outcome.add_recounts(edit self, recounts: [Recount], first: Size) {
  claim @recounts == old @recounts + recounts.filter(recount => recount.writing < first)

  for recount in recounts {
    if recount.writing < first {
      @recounts.push(recount)
      continue
    }

    @writings[recount.writing - first].apply(recount)
    @tally = (@tally.minus(recount.was) else panic("it has the writing's words")).plus(recount.now)
  }
}

pub fn all_moved(added: Size, take cuttings: List<Cutting>, first_id: Size) -> Outcome {
  claim is_all_moved(result, first_id)

  var findings = List<Finding>()
  for at, cutting in cuttings {
    findings.push(Finding { cutting: first_id + at, count: cutting.missing, fate: :moved })
  }

  tally = Tally { moved_in: added, cut: cuttings.sum(cutting => cutting.missing) }
  Outcome { tally, cuttings, findings }
}
