// Decides what each saved file is. The rules apply in this order.
//
// `course_of` looks at the whole count:
// 1. One that only moves words is made at once, whatever its files look like.
// 2. Otherwise each join is taken apart, and the rules below go by its parts.
//
// `Agenda` gives each file its day, and so splits the count into steps:
// 3. A version is dated as if it had been saved under its chapter's name.
// 4. A rename is no later than the next words under its old name.
// 5. A copy is no earlier than its original.
// 6. A backup comes just before its chapter's revision.
//
// `StepFiles` looks at one step, beside the chapters as the earlier steps have left them:
// 7. The old file that's kept beside a version is left out of the comparison.
// 8. So is a copy, if it's still one without those.
// 9. Of the rest, a deleted file is either renamed, or one of some twins, or really gone.
part triage_proofs

import time
import zone
import ./batches { Batch, Change, Chapters, has_same_words }
import ./book { Book, Save }
import ./copies { Twins }
import ./excerpts { Destinations }
import ./joins { Join }
import ./versions { Kept, Versions }
import ./words { Word }

// A count that only moves words may join chapters too, but has no edits to take them apart for.
pub type Course = moves(joined: Destinations) | joins(List<Join>) | edits

pub fn course_of(current: Book, saves: [Save], now: Moment) -> Course {
  claim (result is :moves(_)) == has_same_words(current.chapters, saves.map(save => save.change))

  batch = Batch(current.chapters, current.cuttings, saves.map(save => save.change))
  found = joins.find(current.chapters, current.cuttings, batch, now)
  if batch.only_moves { return :moves(joins.destinations(found)) }
  if found.is_empty() { :edits } else { :joins(found) }
}

// A count is made a day at a time, and a chapter was backed up before it was revised.
pub data Turn { date: time.Date, is_after_backups: Bool }
pub Turn is Ordered

// `turns` says when each of the batch's changes is counted.
pub data Agenda { batch: Batch, versions: Versions, turns: List<Turn> }

pub fn Agenda.new(current: Book, take saves: List<Save>, local: zone.Zone, now: Moment) -> Agenda {
  claim result.batch.only_moves
    == has_same_words(current.chapters, (old saves).map(save => save.change))

  (chapters, cuttings) = (current.chapters, current.cuttings)
  sorted = by_words(chapters, saves)
  var dates = days_saved(current, sorted, local, now)
  batch = Batch(chapters, cuttings, changes_of(sorted))

  found = versions.find(chapters, cuttings, batch.changes, dates)
  versions.date(found, chapters, batch.changes, edit dates)
  batch.renames.bring_forward(edit dates)
  copies.postpone(chapters, batch, edit dates)
  turns = backups_first(copies.find_backups(chapters, batch), dates)
  Agenda { batch, versions: found, turns }
}

// Where two pastes could answer to one cut, the first does. That mustn't go by the files' names.
fn by_words(chapters: Chapters, take saves: List<Save>) -> List<Save> {
  claim has_same_words(chapters, result.map(save => save.change))
    == has_same_words(chapters, (old saves).map(save => save.change))

  saves.sort_by(save => {
    change = save.change
    (
      change.prose is none,
      change.prose?.words[..] else [],
      chapters.get(change.name)?.words[..] else [],
    )
  })

  proof same_words_in_any_order(chapters, old saves, saves)
  saves
}

// A deletion has no time, and a renamed file keeps its old one. Those go with the latest save.
// A disk's clock may be ahead of this one.
fn days_saved(current: Book, saves: [Save], local: zone.Zone, now: Moment) -> List<time.Date> {
  times = saves.map(save => {
    if save.modified is some(at) and current.counted_at < at { some(min(at, now)) } else { none }
  })

  latest = times.filter_map(at => at).max() else now
  times.map(at => current.plan.date_of(at else latest, local))
}

// This moves the chapters' words, where `map` would copy them.
fn changes_of(take saves: List<Save>) -> List<Change> {
  claim result == (old saves).map(save => save.change)

  var changes = List<Change>()
  for save in take saves { changes.push(take save.change) }
  changes
}

// `backups` has the position of each backup, with that of its chapter's revision.
fn backups_first(backups: Map<Int, Int>, dates: [time.Date]) -> List<Turn> {
  var turns = dates.map(date => Turn { date, is_after_backups: true })
  for backup, revision in backups {
    turns[backup] = Turn { date: min(dates[backup], dates[revision]), is_after_backups: false }
  }

  turns
}

// Returns none if nothing was saved.
pub fn Agenda.last_day(self) -> time.Date? { @turns.max()?.date }

// Taken a step at a time, the two halves of a move could look like writing and a cut. Otherwise a
// version needs a step of its own, in which it gets its chapter's words.
pub fn Agenda.is_one_step(self) -> Bool {
  @batch.only_moves or (@versions.is_empty() and @turns.all(turn => turn == @turns[0]))
}

pub data Step { date: time.Date, changes: List<Change> }

pub fn Agenda.steps(take self) -> List<Step> {
  var groups = Map<Turn, List<Change>>(), steps = List<Step>()
  for at, change in take @batch.changes { groups.get_or_insert(@turns[at], []).push(change) }
  for turn in groups.keys().sorted() {
    changes = groups.swap_remove(turn) else panic("it's one of the keys")
    steps.push(Step { date: turn.date, changes })
  }

  steps
}

// The `kept` files and the `copies`, each with its original, are left out of what's `compared`. So
// that's counted just as it would be without them. `sources` are the other chapters that a version
// may have been pasted from.
pub data StepFiles {
  compared: Batch,
  twins: List<Twins> = [],
  kept: List<Kept> = [],
  copies: Map<Text, Text> = Map(),
  sources: Set<Text> = Set(),
}

// The chapters that have the `version_names` have just been given them.
pub fn StepFiles.new(current: Book, batch: Batch, version_names: Set<Text>) -> StepFiles {
  claim if batch.only_moves { result.compared.only_moves }

  (chapters, cuttings) = (current.chapters, current.cuttings)

  // If a copy is where some words were moved to, the rest alone would look like writing or a cut.
  if batch.only_moves {
    return StepFiles {
      compared: batch,
      twins: copies.find_twins(chapters, batch, current.writings),
    }
  }

  kept = versions.find_kept(chapters, batch.changes, version_names)
  rest = batch.without(Set.of(kept.map(file => file.name)), chapters, cuttings)
  originals = copy rest.copies
  compared = rest.without(Set.of(originals.keys()), chapters, cuttings)
  twins = copies.find_twins(chapters, compared, current.writings)
  sources = versions.find_sources(chapters, batch.changes, version_names)
  StepFiles { compared, twins, kept, copies: originals, sources }
}
