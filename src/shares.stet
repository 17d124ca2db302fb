// Works out which part of each saved file is which of the old chapters.
import ./align { Span }
import ./batches { Chapters }
import ./excerpts { Cutting }
import ./numbers
import ./seams { Extent, LateCuts, Seams, Strip }
import ./windows { Search, fragile_limit, passage_size, run_size }
import ./words { Prose }

// The words of a file that are a chapter's, as it is now.
pub data Share { chapter: Text, span: Span }

// A file may have its own chapter, and any of the `free` ones but those that were `renamed` whole.
// A new file may have the `kept` ones too. Returns each file's shares in order, which have all of
// its words unless there are none.
pub fn find(
  chapters: Chapters,
  files: Map<Text, read Prose>,
  free: Set<Text>,
  kept: Set<Text>,
  renamed: Set<Text>,
  cuttings: [Cutting],
  now: Moment,
) -> Map<Text, List<Share>> {
  var strays = free.difference(renamed), found = Map<Text, List<Found>>(), placed = Set<Text>()
  strays.extend(files.keys().filter(name => has_own(chapters, free, name)))
  for name, sources in candidates(chapters, files, free, kept) {
    var here = List<Found>()
    texts = sources.map(source => chapters[source].words[..])
    for at, location in seams.locate(files[name].words, texts) {
      if location is not :unknown { strays.swap_remove(sources[at]) }
      :found(extent) = location else continue
      here.push(Found { chapter: sources[at], extent })
      placed.add(sources[at])
    }

    found[name] = here.sorted_by(each => each.extent.now.start)
  }

  order = placed.union(strays).keys().sorted_by(name => (numbers.find_all(name), copy name))
  late_cuts = late_cuts_of(cuttings, now)
  var survey = Survey { chapters, free, strays, order: Set.of(order), late_cuts }
  var shares = Map<Text, List<Share>>()
  for name, here in found {
    // With nothing else to go by, a file can only be matched with the strays if it's the only one.
    shares[name] = if here.is_empty() and files.size > 1 {
      []
    } else {
      survey.split(name, files[name], here)
    }
  }

  shares
}

data Found { chapter: Text, extent: Extent }

// An editor may have made it empty first.
pub fn is_new(chapters: Chapters, name: Str) -> Bool { (chapters.get(name)?.size() else 0) == 0 }

fn has_own(chapters: Chapters, free: Set<Text>, name: Str) -> Bool {
  not is_new(chapters, name) and not free.has(name)
}

// Returns the chapters that each file has over half of, with its own and then the largest first.
fn candidates(
  chapters: Chapters,
  files: Map<Text, read Prose>,
  free: Set<Text>,
  kept: Set<Text>,
) -> Map<Text, List<Text>> {
  (names, sources) = (files.keys(), free.keys().sorted() + kept.keys().sorted())
  var found = Map<Text, List<Text>>()
  for name in names {
    found[name] = if has_own(chapters, free, name) { [name] } else { [] }
  }

  texts = sources.map(name => chapters[name].words[..])
  for overlap in windows.mostly_kept(texts, names.map(name => files[name].words[..])) {
    (name, source) = (names[overlap.other], sources[overlap.text])
    if free.has(source) or is_new(chapters, name) { found[name].push(source) }
  }

  found
}

fn late_cuts_of(cuttings: [Cutting], now: Moment) -> Map<Text, LateCuts> {
  var found = Map<Text, LateCuts>()
  for cutting in cuttings {
    if cutting.missing == 0 or not cutting.is_recent(now) { continue }
    edit cuts = found.get_or_insert(cutting.excerpt.chapter, LateCuts {})
    if cutting.excerpt.lead().is_empty() { cuts.at_start += cutting.missing }
    if cutting.excerpt.trail().is_empty() { cuts.at_end += cutting.missing }
  }

  found
}

// `strays` are the chapters that weren't found, being very short, much changed or really deleted.
// They're looked for beside their neighbors in `order`, which goes by the numbers in the names.
type Survey {
  chapters: read Chapters,
  free: read Set<Text>,
  strays: Set<Text>,
  order: Set<Text>,
  late_cuts: Map<Text, LateCuts>,
}

// The part of a file between two chapters, or between one and an end. It takes in the last run
// that's known to be the left one's, and the first of the right one's.
data Border { left: Found?, right: Found?, start: Size, text: Prose }

fn Border.new(file: Prose, take left: Found?, take right: Found?) -> Border {
  start = left.map(each => each.extent.now.end - run_size) else 0
  end = right.map(each => each.extent.now.start + run_size) else file.size()
  Border { left, right, start, text: file.part(start, end) }
}

fn Border.breaks(self) -> List<Size> {
  var breaks = @text.line_starts.filter(at => at > 0 or @left is none)
  if @right is none { breaks.push(@text.size()) }
  breaks
}

fn Survey.split(edit self, name: Str, file: Prose, found: [Found]) -> List<Share> {
  var owners = List<Text>(), starts: List<Size> = [0]
  for at in 0..=found.size {
    border = Border(file, found.get(at - 1), found.get(at))
    strays = @strays_in(name, border)
    for stray in strays { @strays.swap_remove(stray) }
    owners.extend(strays)
    if border.right is some(next) { owners.push(next.chapter) }
    strips = @strips(border, strays)
    if strips.size < 2 { continue }
    for seam in Seams(strips, border.text).starts(border.breaks()) {
      starts.push(max(border.start + seam, starts[starts.size - 1]))
    }
  }

  spans = align.between(starts + [file.size()])
  shares = List.filled_by(owners.size, at => Share { chapter: owners[at], span: spans[at] })
  shares.filter(share => share.span.size() > 0)
}

// Returns the strays that are at a border of this file.
fn Survey.strays_in(self, name: Str, border: Border) -> List<Text> {
  Border { left, right, text, .. } = border
  (after, before) = (@strays_beside(left, 1), @strays_beside(right, -1).reversed())
  between: List<Text> = if after == before { after } else { [] }
  var near = if left is none and right is none {
    @order.keys().filter(other => @strays.has(other))
  } else {
    Set.of(after + @strays_beside(left, -1) + @strays_beside(right, 1).reversed() + before).keys()
  }

  near.retain(stray => stray == name or @free.has(stray))
  if near.is_empty() { return near }

  // Comparing is slow, so a long stray first has to share a window. A short one may have none left.
  var search = Search(passage_size)
  search.add(text.words)
  near.retain(stray => {
    words = @chapters[stray].words[..]
    between.has(stray) or words.size < fragile_limit or search.shares_window_with(words)
  })

  // One that's between its neighbors has to be there. Any other needs a passage or half of its
  // words, and not just some that the neighbors had too.
  with_strays = Seams(@strips(border, near), text)
  gain = Seams(@strips(border, []), text).added() - with_strays.added()
  var kept = List<Text>()
  for at, stray in near {
    size = min(with_strays.kept(at + Int(left is not none)), gain)
    is_there = 2 * size >= @chapters[stray].size() or size >= passage_size
    if is_there or between.has(stray) { kept.push(stray) }
  }

  kept
}

// Returns the strays in a row that come after a chapter, or before it if `step` is -1.
fn Survey.strays_beside(self, found: Found?, step: Int) -> List<Text> {
  chapter = found?.chapter else return []
  var row = List<Text>(), at = (@order.position(chapter) else panic("it was placed")) + step
  while 0 <= at < @order.size and @strays.has(@order.key_at(at)) {
    row.push(@order.key_at(at))
    at += step
  }

  row
}

// Returns what a border was: the end of one chapter, some whole ones, and the start of another. The
// runs at its two ends are given as they are now, since their chapters may have been reordered.
fn Survey.strips(self, border: Border, whole: [Text]) -> List<Strip> {
  var strips = whole.map(name => @strip(name, 0, @chapters[name].size()))
  if border.left is some(Found { chapter, extent }) {
    var strip = @strip(chapter, extent.was.end - run_size, @chapters[chapter].size())
    strip.prose.words[..run_size].copy_from(border.text.words.first_items(run_size))
    strips.insert(0, strip)
  }

  if border.right is some(Found { chapter, extent }) {
    var strip = @strip(chapter, 0, extent.was.start + run_size)
    strip.prose.words[extent.was.start..].copy_from(border.text.words.last_items(run_size))
    strips.push(strip)
  }

  strips
}

fn Survey.strip(self, name: Str, start: Size, end: Size) -> Strip {
  Strip {
    prose: @chapters[name].part(start, end),
    late_cuts: @late_cuts.get(name) else LateCuts {},
  }
}
