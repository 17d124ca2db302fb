// Two versions of a chapter. Words aren't cut from one while the other has them.
part of compare

// Returns each kept file as a copy that was made in this count, with its twins where the changes
// have left them. It has whatever was lately written in its versions, too.
fn follow_kept(kept: [Kept], shifts: Shifts, tracer: Tracer, edit recent: Recent) -> List<Writing> {
  if kept.is_empty() { return [] }
  (arrivals, replaced) = (tracer.arrivals(), tracer.replaced_words())
  var files = List<Writing>()
  for file in kept {
    for version in file.versions { recent.keep(file.name, version) }
    var writing = copy_of(file.name, file.prose, file.versions, recent.save, recent.now)
    writing.is_kept = true
    writing.twins = writings.shifted(writings.shifted(writing.twins, shifts), arrivals)
    spans = words_held_in(replaced, writing.twins)
    writing.counts = spans.map(span => Count { span, counted: :superseded })
      + writing.excerpt.core.without(spans).map(span => Count { span, counted: :copied })
    files.push(writing)
  }

  files
}

// Returns the words of some pieces that are now at these spans of the cuttings.
fn words_held_in(cuttings: Map<Size, List<Span>>, pieces: [Piece]) -> List<Span> {
  var found = List<Span>()
  for piece in pieces {
    :cutting(id) = piece.place.holder else continue
    there = piece.span_there()
    for span in cuttings.get(id) else [] {
      part = span.intersection(there)
      if part.size() > 0 { found.push(part.shifted(piece.span.start - there.start)) }
    }
  }

  align.merged(found)
}

// Nothing is cut that a kept file still has. `others` are the other chapters, after the save.
fn move_out_kept(kept: [Kept], others: Map<Text, read Prose>, edit tracer: Tracer) {
  if kept.is_empty() { return }
  tracer.spare_cuts_in(Set.of(kept.flat_map(file => copy file.versions)))
  var chapters = copy others
  for file in kept { chapters[file.name] = file.prose }
  tracer.find_survivors(chapters)
}

// Returns its own cuttings as the book will have them. They're numbered from `first`.
fn Outcome.settled(self, first: Size) -> List<Cutting> {
  var cuttings = copy @cuttings
  for finding in @findings {
    if finding.cutting >= first { cuttings[finding.cutting - first].apply(finding) }
  }

  cuttings
}

// Some words that seemed to be cut are in another version. Nobody moved them, so they're spare.
fn Outcome.count_as_spare(edit self, cutting: Size, count: Size) {
  for fate in [Fate.moved, Fate.spare] { @findings.push(Finding { cutting, count, fate }) }
}

// The cutting that a deleted file left, and how many of its words are cut.
data FileCut { name: Text, cutting: Size, missing: Size }

// If a chapter has most of a deleted file, no more is cut than revising the file into it would
// lose.
fn Outcome.limit_cuts(
  edit self,
  chapters: Chapters,
  changes: [Change],
  after: Map<Text, read Prose>,
  first: Size,
  now: Moment,
) {
  gone = Set.of(changes.filter_map(change => if change.prose is none {
    some(change.name)
  } else {
    none
  }))

  if gone.is_empty() { return }
  var cuts = List<FileCut>()
  for at, cutting in @settled(first) {
    if cutting.missing > 0 and gone.has(cutting.excerpt.chapter) {
      name = cutting.excerpt.chapter
      cuts.push(FileCut { name, cutting: first + at, missing: cutting.missing })
    }
  }

  // Wording that two of the files had is lost from just one, which needn't be the one it's cut
  // from.
  least = least_losses(cuts.map(cut => cut.name), chapters, after, now)
  var excess = least.map((at, lost) => cuts[at].missing - lost).sum()
  for at, lost in least {
    count = min(cuts[at].missing - lost, excess)
    if count <= 0 { continue }
    @count_as_spare(cuts[at].cutting, count)
    excess -= count
  }
}

// Returns the fewest words that each of these files would lose if it were revised into a chapter
// that has most of it. They're given by their positions, and those with no such chapter are left
// out.
fn least_losses(
  names: [Text],
  before: Chapters,
  after: Map<Text, read Prose>,
  now: Moment,
) -> Map<Size, Size> {
  standing = after.keys().sorted()
  overlaps = windows.mostly_kept(
    names.map(name => before[name].words[..]),
    standing.map(name => after[name].words[..]),
  )

  // The closest takes the file's place in the manuscript, where what it lacks may have been moved.
  // That reads every chapter, so it's done for all the files at once, and the others are tried
  // alone.
  var closest = Map<Size, Text>(), least = Map<Size, Size>()
  for overlap in overlaps {
    _ = closest.get_or_insert(overlap.text, standing[overlap.other])
  }

  if closest.is_empty() { return least }
  parts = parts_near(names.map(name => before[name].words[..]), standing, after, overlaps)
  var manuscript: Chapters = Map(), revisions = List<Change>()
  for name, prose in after { manuscript[name] = prose }
  for at, name in closest {
    if not parts.has((at, copy name)) { _ = manuscript.swap_remove(name) }
  }

  for at, name in closest {
    manuscript[names[at]] = before[names[at]]
    revisions.push(Change { name: names[at], prose: parts.get((at, copy name)) else after[name] })
  }

  lost = losses(manuscript, revisions, now)
  for at, _ in closest { least[at] = lost[names[at]] }
  for overlap in overlaps {
    (name, other) = (names[overlap.text], standing[overlap.other])
    if other == closest[overlap.text] or least[overlap.text] == 0 { continue }
    prose = parts.get((overlap.text, copy other)) else after[other]
    alone = losses(Map.of_pairs([(name, before[name])]), [Change { name, prose }], now)
    least[overlap.text] = min(least[overlap.text], alone[name])
  }

  least
}

// The part that's near a file is twice the file's length. Unless the chapter is over this many
// times as long as the file, the part would be half of it or more, and would save little.
const part_ratio = 4

// A chapter that joins many files would be compared whole with each of them. Returns the part of
// such a chapter that's near each file's text, by the file's position and the chapter's name.
fn parts_near(
  files: [[Word]],
  names: [Text],
  chapters: Map<Text, read Prose>,
  overlaps: [windows.Overlap],
) -> Map<(Size, Text), Prose> {
  var parts = Map<(Size, Text), Prose>()
  for other, group in overlaps.group_by(overlap => overlap.other) {
    prose = chapters[names[other]]
    short =
      group.map(overlap => overlap.text).filter(at => part_ratio * files[at].size < prose.size())
    if short.size < 2 { continue }
    for number, middle in windows.middles(prose.words, short.map(at => files[at])) {
      reach = files[short[number]].size
      part = prose.part(max(middle - reach, 0), min(middle + reach, prose.size()))
      parts[(short[number], copy names[other])] = part
    }
  }

  parts
}

// Returns how many words of each chapter these changes would replace or cut.
fn losses(chapters: Chapters, changes: [Change], now: Moment) -> Map<Text, Size> {
  files = StepFiles { compared: Batch(chapters, [], changes) }
  Outcome { cuttings, findings, .. } = trace_changes(chapters, [], [], files, 0, now)
  var lost = Map<Text, Size>.of(changes, change => (change.name, 0))
  for cutting in cuttings { lost[cutting.excerpt.chapter] += cutting.missing }
  for finding in findings {
    if finding.fate is :moved {
      lost[cuttings[finding.cutting].excerpt.chapter] -= finding.count
    }
  }

  lost
}
