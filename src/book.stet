// All that's known about a manuscript: its words, the text that has left it, and the daily figures.
part book_proofs

import bytes { Bytes }
import time
import zone
import ./batches { Batch, Change, Chapters, has_same_words }
import ./compare { Outcome, deleted, is_all_moved }
import ./excerpts { Cutting, Destinations, Finding }
import ./joins
import ./ledger { Day, Ledger, Tally, differ_only_in_moves, total_fresh }
import ./plan { Plan }
import ./renames { Renames }
import ./triage { Agenda, StepFiles }
import ./versions
import ./writings { Recount, Writing, fresh_lost, taken_back }

// `counted_at` is when the last save was noticed.
pub type Book {
  pub readonly chapters: Chapters,
  pub readonly cuttings: List<Cutting>,
  pub readonly writings: List<Writing> = [],  // Only the recent ones.
  pub readonly ledger: Ledger,
  pub readonly counted_at: Moment,
  pub plan: Plan = Plan {},
}
  // The length that the days add up to is the real length of the chapters.
  claim @ledger.length == @chapters.values().sum(prose => prose.words.size)

pub Book is Bytes { is_saved = true }

// One save, with what was made of it. `at` is when it was noticed, and `date` the day it counts
// for. `versions` has the new files that its count took for versions of a chapter, and `joined`
// the chapters that it makes parts of another file.
pub data Entry {
  at: Moment,
  date: time.Date,
  changes: List<Change>,
  outcome: Outcome,
  versions: Set<Text> = Set(),
  joined: Destinations = Map(),
}

// What's already written when counting begins belongs to no day.
pub fn Book.new(take chapters: Chapters, now: Moment) -> Book {
  ledger = Ledger(length_of(chapters))
  Book { chapters, cuttings: [], ledger, counted_at: now }
}

fn length_of(chapters: Chapters) -> Size {
  claim result == chapters.values().sum(prose => prose.words.size)

  var length = 0
  for _, prose in chapters { length += prose.words.size }
  length
}

// A change, with its file's modification time if it has one.
pub data Save { change: Change, modified: Moment? = none }

// Counts the saves that have been found, and returns the entries that it applied. Each counts for
// the day that its file was written, so what was done while nobody was watching isn't all put on
// today. No two may have the same name. triage.stet decides what each file is.
pub fn Book.count(edit self, take saves: List<Save>, local: zone.Zone, now: Moment) -> List<Entry> {
  // Saves that only move words leave every day's fresh, revised, restored and cut as they were.
  claim if has_same_words(old @chapters, (old saves).map(save => save.change)) {
    differ_only_in_moves(old @ledger.days, @ledger.days)
  }

  match triage.course_of(self, saves, now) {
    :moves(joined) => @count_moves(saves, joined, local, now)
    :joins(found) => @count_joins(saves, found, local, now)
    :edits => @count_edits(saves, local, now)
  }
}

fn Book.count_moves(
  edit self,
  take saves: List<Save>,
  joined: Destinations,
  local: zone.Zone,
  now: Moment,
) -> List<Entry> {
  proved require has_same_words(@chapters, saves.map(save => save.change))
  claim differ_only_in_moves(old @ledger.days, @ledger.days)

  agenda = Agenda(self, saves, local, now)
  date = agenda.last_day() else return []
  files = StepFiles(self, agenda.batch, Set())
  outcome = compare.compare(self, agenda.batch.changes, files, @cuttings.size, now)
  entry = Entry { at: now, date, changes: take agenda.batch.changes, outcome, joined }
  @apply(entry)
  [entry]
}

// A join's edits are counted in the chapters that they were made to, and a copy of it only once
// it's whole.
fn Book.count_joins(
  edit self,
  take saves: List<Save>,
  found: [joins.Join],
  local: zone.Zone,
  now: Moment,
) -> List<Entry> {
  copied = joins.take_copies(found, @chapters, edit saves)
  entries = @count_edits(joins.taken_apart(found, @chapters, saves), local, now)
  date = entries.last()?.date else @plan.date_of(now, local)
  joined = @put_together(found, date, now)
  entries + [joined] + @count_edits(copied, local, now)
}

fn Book.put_together(edit self, found: [joins.Join], date: time.Date, now: Moment) -> Entry {
  // Once a join's edits have been counted, it only adds to what's moved.
  claim differ_only_in_moves(old @ledger.days, @ledger.days)

  outcome = joins.outcome_of(found, @chapters, @writings, @cuttings.size, now)
  (changes, joined) = (joins.changes_of(found), joins.destinations(found))
  entry = Entry { at: now, date, changes, outcome, joined }
  @apply(entry)
  entry
}

fn Book.count_edits(
  edit self,
  take saves: List<Save>,
  local: zone.Zone,
  now: Moment,
) -> List<Entry> {
  claim if has_same_words(old @chapters, (old saves).map(save => save.change)) {
    differ_only_in_moves(old @ledger.days, @ledger.days)
  }

  number = @cuttings.size  // Every addition leaves a cutting, so the next count has more.
  agenda = Agenda(self, saves, local, now)
  last_day = agenda.last_day() else return []
  if agenda.is_one_step() {
    return [@count_step(last_day, take agenda.batch, Set(), number, now)]
  }

  found = copy agenda.versions
  names = Set.of(found.keys())
  var entries = List<Entry>()
  for step in take agenda.steps() {
    for changes in take versions.renamed_first(found, @chapters, take step.changes) {
      entries.push(@count_step(step.date, Batch(@chapters, @cuttings, changes), names, number, now))
    }
  }

  entries
}

fn Book.count_step(
  edit self,
  date: time.Date,
  take batch: Batch,
  version_names: Set<Text>,
  number: Size,
  now: Moment,
) -> Entry {
  claim if old batch.only_moves { differ_only_in_moves(old @ledger.days, @ledger.days) }

  // What's fresh goes up by what's written, and down only by the corrections.
  claim total_fresh(@ledger.days)
    == total_fresh(old @ledger.days)
      + result.outcome.tally.fresh
      - fresh_lost(result.outcome.recounts)

  // Those take no more words from the earlier counts than this save deletes.
  claim taken_back(result.outcome.recounts, old @writings, number) <= deleted(result.outcome)

  // And none from a day whose last writing was counted over an hour ago.
  claim every at, day in old @ledger.days {
    if not (old @writings).any(writing => writing.day == at and writing.is_recent(now)) {
      @ledger.days[at].tally.fresh >= day.tally.fresh
    }
  }

  outcome = compare.compare(self, batch.changes, StepFiles(self, batch, version_names), number, now)
  entry = Entry { at: now, date, changes: take batch.changes, outcome, versions: version_names }

  @apply(entry)
  entry
}

// Panics if the entry's figures don't match the change in the chapters, so call this before the
// entry is saved.
pub fn Book.apply(edit self, entry: Entry) {
  claim if is_all_moved(entry.outcome, old @cuttings.size) {
    differ_only_in_moves(old @ledger.days, @ledger.days)
  }

  claim total_fresh(@ledger.days)
    == total_fresh(old @ledger.days)
      + entry.outcome.tally.fresh
      - fresh_lost(entry.outcome.recounts)
  claim keep_fresh(old @ledger.days, @ledger.days, entry.outcome.recounts, old @writings)

  @follow_renames(entry.changes, entry.versions, entry.joined)
  for change in entry.changes {
    if change.prose is some(prose) {
      @chapters[change.name] = prose
    } else {
      _ = @chapters.swap_remove(change.name)
    }
  }

  @ledger.record(entry.date, entry.outcome.tally, length_of(@chapters)) catch _ {
    panic("a save's figures don't add up to its change in length")
  }

  day = @ledger.days.size - 1
  spec first = @cuttings.size
  for cutting in entry.outcome.cuttings {
    invariant @cuttings.size >= first and @cuttings[first..].all(new => new.day == day)

    @cuttings.push(Cutting { ..cutting, day })
  }

  @account_for(entry.outcome.findings)
  @recount(entry.outcome.recounts)
  @writings.retain(writing => writing.is_recent(entry.at))
  for writing in entry.outcome.writings { @writings.push(Writing { ..writing, day }) }
  @counted_at = entry.at
}

// The place where words were cut or written is still the same place under a new name.
fn Book.follow_renames(
  edit self,
  changes: [Change],
  version_names: Set<Text>,
  joined: Destinations,
) {
  var new_names = Map<Text, Text>()
  for source, target in Renames(@chapters, changes).sources {
    new_names[changes[source].name] = changes[target].name
  }

  // A version has nothing to do with a file that once had its name, so the two names are swapped.
  for from, to in copy new_names {
    if version_names.has(from) or version_names.has(to) { _ = new_names.get_or_insert(to, from) }
  }

  if new_names.is_empty() and joined.is_empty() { return }
  for edit cutting in @cuttings { cutting.excerpt.rename(new_names, joined) }
  for edit writing in @writings { writing.excerpt.rename(new_names, joined) }
}

fn Book.recount(edit self, recounts: [Recount]) {
  claim if recounts.all(recount => recount.was == recount.now) { @ledger.days == old @ledger.days }

  claim total_fresh(@ledger.days) == total_fresh(old @ledger.days) - fresh_lost(recounts)
  claim keep_fresh(old @ledger.days, @ledger.days, recounts, old @writings)

  for recount in recounts {
    edit writing = @writings[recount.writing]
    writing.apply(recount)
    @ledger.recount(writing.day, recount.was, recount.now) catch _ {
      panic("more words were counted again than were added")
    }
  }
}

fn Book.account_for(edit self, findings: [Finding]) {
  spec before = old @ledger.days
  spec all_moved = were_moved_on(before.size - 1, findings, old @cuttings)
  claim if all_moved {
    has_less_cut(before, @ledger.days, findings.sum(finding => finding.count))
  }

  claim total_fresh(@ledger.days) == total_fresh(before) and have_same_fresh(before, @ledger.days)

  for at, finding in findings {
    invariant if all_moved {
      has_less_cut(before, @ledger.days, findings[..at].sum(done => done.count))
    }

    edit cutting = @cuttings[finding.cutting]
    count = finding.count
    cutting.apply(finding)
    match finding.fate {
      :moved => @ledger.withdraw_cut(cutting.day, count, 0)
      :replaced => @ledger.withdraw_cut(cutting.day, 0, count)
      :restored => {}  // It really was cut, for a while.
      :reused | :spare | :spare_replaced | :spare_reused => {}
      :cut_after_all =>
        @ledger.recount(cutting.day, Tally { replaced: count }, Tally { cut: count })
    } catch _ {
      panic("more words came back than were cut")
    }
  }
}
