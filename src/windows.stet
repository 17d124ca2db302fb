// Recognizes text by its windows, which are all its runs of a fixed number of words.
import xxh
import ./align { Span }
import ./words { Word }

// Text that shares this many words in a row with other text is taken to be the same passage.
pub const passage_size = 10

// Text that's too short for a window is compared with the cuttings alone, since the manuscript
// would match it by chance. Even there, fewer words than this need more evidence.
pub const line_size = 4

// Unrelated text seldom has this many of the same words in a row.
pub const run_size = passage_size / 2

// A long serial is full of stock phrases, which its writer types afresh each time. It takes this
// many repeated words to be surely a copy.
pub const copy_size = 2 * passage_size

// Fewer words than this are a scrap. It may have no window clear of the text around it, so it's
// also compared whole.
pub const scrap_limit = 2 * passage_size

// In fewer words than this, a few touch-ups can break every window.
pub const fragile_limit = 4 * passage_size

// A change of up to this many words, a sentence or so, is a rewording whatever it says.
pub const sentence_size = 30

pub type WindowSize = Int where 1 <= it <= passage_size

const base: u64 = 0x9e37_79b9_7f4a_7c15

// Calls `visit` with the hash of each window in turn.
inline fn each_hash(text: [Word], size: WindowSize, visit: fn(u64)) {
  var hash: u64 = 0, weight_of_leaver: u64 = 1
  for _ in 0..=size { weight_of_leaver = weight_of_leaver *% base }
  for at, word in text {
    hash = (hash +% u64(word)) *% base
    if at >= size { hash = hash -% u64(text[at - size]) *% weight_of_leaver }
    if at + 1 >= size { visit(hash) }
  }
}

pub fn hashes(text: [Word], size: WindowSize) -> List<u64> {
  var all = List<u64>()
  each_hash(text, size, hash => all.push(hash))
  all
}

pub fn ordered_hash(text: [Word]) -> u64 {
  var sum = u64(text.size)
  for word in text { sum = (sum +% u64(word)) *% base }
  sum
}

// A set of windows, each with a slot that's numbered from 0. `filter` has a bit for each, which
// rules out most others far faster than `slots` can.
type WindowSet { size: WindowSize, slots: Map<u64, Size>, filter: List<u64> }

const filter_bits = 20

fn filter_bit(hash: u64) -> (Size, u64) {
  bit = hash >> (64 - filter_bits)
  (Int(bit / 64), u64(1) << (bit % 64))
}

fn WindowSet.new(size: WindowSize) -> WindowSet {
  WindowSet { size, slots: Map(), filter: List.filled((1 << filter_bits) / 64, u64(0)) }
}

// Adds a text's windows, and returns the slot of each.
fn WindowSet.add(edit self, text: [Word]) -> List<Size> {
  var slots = List<Size>()
  for hash in hashes(text, @size) {
    (index, mask) = filter_bit(hash)
    @filter[index] |= mask
    unused = @slots.size
    slots.push(@slots.get_or_insert(hash, unused))
  }

  slots
}

// Calls `visit` with the slot and the end of each window of a text that's in the set.
inline fn WindowSet.each_slot(self, text: [Word], visit: fn(Size, Size)) {
  if @slots.is_empty() { return }
  var end = @size - 1
  each_hash(text, @size, hash => {
    end += 1
    (index, mask) = filter_bit(hash)
    if (@filter[index] & mask) != 0 and @slots.get(hash) is some(slot) { visit(slot, end) }
  })
}

// Looks for the windows of a few texts in many others. Only the few are indexed, so a save costs
// one pass over the manuscript and nothing has to be kept up to date between saves. `seen_in` has
// the first source that each slot's window was seen in.
pub type Search { sought: WindowSet, seen_in: List<Size?> = [], texts: List<Indexed> = [] }

type Indexed { size: Size, slots: List<Size> }

pub fn Search.new(size: WindowSize) -> Search { Search { sought: WindowSet(size) } }

// Adds a text to look for. The texts are numbered from 0.
pub fn Search.add(edit self, text: [Word]) {
  @texts.push(Indexed { size: text.size, slots: @sought.add(text) })
  @seen_in.grow_to(@sought.slots.size, none)
}

// Look in the sources in order of preference, and number them upward.
pub fn Search.look_in(edit self, text: [Word], source: Size) {
  @sought.each_slot(text, (slot, _) => {
    if @seen_in[slot] is none { @seen_in[slot] = source }
  })
}

// Returns, for each word of a text, the first source that has one of the windows that it's in.
pub fn Search.sources(self, text_number: Size) -> List<Size?> {
  text = @texts[text_number]
  var sources = List<Size?>.filled(text.size, none)
  for start, slot in text.slots {
    source = @seen_in[slot] else continue
    for edit best in sources[start..start + @sought.size] { best = min(best else source, source) }
  }

  sources
}

// Returns how many words of a text are in a window that was seen.
pub fn Search.count_seen(self, text_number: Size) -> Size {
  @sources(text_number).count(source => source is not none)
}

// Returns whether one window that has all these words of a text was seen.
pub fn Search.has_seen_over(self, text_number: Size, span: Span) -> Bool {
  for start in span.end - @sought.size..span.start + 1 {
    if @has_seen_at(text_number, start) { return true }
  }

  false
}

// Returns whether a text has a window that starts here, and that was seen.
pub fn Search.has_seen_at(self, text_number: Size, start: Int) -> Bool {
  @texts[text_number].slots.get(start) is some(slot) and @seen_in[slot] is not none
}

pub fn Search.shares_window_with(self, text: [Word]) -> Bool {
  not @sought.slots.is_empty() and hashes(text, @sought.size).any(hash => @sought.slots.has(hash))
}

// Returns the pairs of places in a text that have the same windows, of those that are looked for.
// Each is paired with where it last came, unless they overlap, as in a short line over and over.
pub fn Search.repeats_in(edit self, text: [Word]) -> List<(Span, Span)> {
  var pairs = List<(Span, Span)>()
  @sought.each_slot(text, (slot, end) => {
    distance = end - (replace(edit @seen_in[slot], end) else return)
    if distance < @sought.size { return }
    var span = Span { start: end - @sought.size, end }
    if pairs.last() is some((first, second))
        and (first.end + distance, second.end) == (end - 1, end - 1) {
      span.start = second.start
      _ = pairs.pop()
    }

    pairs.push((span.shifted(-distance), span))
  })

  pairs
}

// Forgets what has been seen, to look for the same texts in other sources.
pub fn Search.start_over(edit self) { @seen_in.fill(none) }

// Some words of the text that has this number.
pub data SharedRun { text: Size, span: Span }

// Returns the runs of at least `size` words that the two sets of texts share. A window that the
// smaller set has twice is only looked for in its first place.
pub fn shared_runs(
  first: [[Word]],
  second: [[Word]],
  size: WindowSize,
) -> List<(SharedRun, SharedRun)> {
  if first.sum(text => text.size) > second.sum(text => text.size) {
    return shared_runs(second, first, size).map(pair => (pair.1, pair.0))
  }

  var places = Map<u64, (Size, Size)>(), found = List<(SharedRun, SharedRun)>()
  for number, text in first {
    for at, hash in hashes(text, size) { _ = places.get_or_insert(hash, (number, at)) }
  }

  if places.is_empty() { return found }
  for number, text in second {
    var covered = 0
    for at, hash in hashes(text, size) {
      if at + size <= covered { continue }
      (other, start) = places.get(hash) else continue
      before = align.common_end(first[other][..start], text[..at])
      covered = at + align.common_start(first[other][start..], text[at..])
      span = Span { start: at - before, end: covered }
      found.push(
        (
          SharedRun { text: other, span: span.shifted(start - at) },
          SharedRun { text: number, span },
        )
      )
    }
  }

  found
}

// `size` words of one text are in runs of five that another has. Each is given by its number.
pub data Overlap { text: Size, other: Size, size: Size }

// Returns the pairs in which one of the others has over half of a text's words. The largest come
// first, and those of one size are in the order of the texts.
pub fn mostly_kept(texts: [[Word]], others: [[Word]]) -> List<Overlap> {
  var sought = WindowSet(run_size), found = List<Overlap>()
  is_smaller = texts.sum(text => text.size) < others.sum(text => text.size)
  for text in if is_smaller { texts } else { others } { _ = sought.add(text) }
  if sought.slots.is_empty() { return found }

  var holders = List.filled(sought.slots.size, List<Size>())
  for other, text in others {
    sought.each_slot(text, (slot, _) => {
      if holders[slot].last() != other { holders[slot].push(other) }
    })
  }

  for number, text in texts {
    var kept = Map<Size, (Size, Size)>()  // How many words each other has, and where the last ends.
    sought.each_slot(text, (slot, end) => {
      for other in holders[slot] {
        edit so_far = kept.get_or_insert(other, (0, 0))
        so_far = (so_far.0 + min(end - so_far.1, run_size), end)
      }
    })

    for other, (size, _) in kept {
      if 2 * size > text.size { found.push(Overlap { text: number, other, size }) }
    }
  }

  found.sorted_by(overlap => (-overlap.size, overlap.text, overlap.other))
}

// Returns the numbers of the texts that each of the others may have over half of. It only tries a
// few runs of five from each text, so it's quick however many there are.
pub fn likely_kept(texts: [[Word]], others: [[Word]]) -> List<List<Size>> {
  var holders = Map<u64, List<Size>>()
  for number, text in texts {
    if text.size < run_size { continue }
    for sample in 0..samples {
      start = sample * (text.size - run_size) / (samples - 1)
      each_hash(
        text[start..start + run_size],
        run_size,
        hash => holders.get_or_insert(hash, []).push(number),
      )
    }
  }

  others.map(other => {
    var seen = Set<u64>(), counts = Map<Size, Int>()
    each_hash(other, run_size, hash => {
      if holders.get(hash) is some(numbers) and seen.add(hash) {
        for number in numbers { counts.increment(number) }
      }
    })

    counts.keys().filter(number => counts[number] >= samples_needed)
  })
}

const samples = 32

// Changes break far more runs than words, so a text that keeps half of its words may keep few of
// its samples. Letting one through wrongly only costs time, so this asks for little more than
// chance.
const samples_needed = samples / 8

// Returns where the middle of each part is in a text, which has to have some of its runs of five.
pub fn middles(text: [Word], parts: [[Word]]) -> List<Size> {
  var places = Map<u64, Size>()
  for at, hash in hashes(text, run_size) { _ = places.get_or_insert(hash, at) }
  parts.map(part => {
    found = hashes(part, run_size).filter_map(hash => places.get(hash)).sorted()
    found[found.size / 2]
  })
}

// Returns a hash of the words that doesn't depend on their order.
pub fn unordered_hash(text: [Word]) -> u64 {
  var sum: u64 = 0
  for word in text { sum = sum +% xxh.xxh64(word.le_bytes()) }
  sum
}

// Returns whether a third of the shorter text is made of three-word phrases that the other has.
pub fn resemble(first: [Word], second: [Word]) -> Bool {
  if first.size > second.size { return resemble(second, first) }
  3 * shared_size(first, second, 3) >= first.size
}

// Returns how many words of a text are in a run of this size that the other has.
pub fn shared_size(text: [Word], other: [Word], size: WindowSize) -> Size {
  var search = Search(size)
  search.add(text)
  search.look_in(other, 0)
  search.count_seen(0)
}
