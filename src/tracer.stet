// Works out where a save's added words came from, and where its removed words went. Each step
// explains some of them, and what's left at the end is fresh writing and cuts.
part tracer_stages
part tracer_moves, tracer_passages, tracer_lines, tracer_revisions, tracer_repeats, tracer_spares

import ./align { Span, runs }
import ./excerpts { Addition, Cutting, Excerpt, Fate, Finding }
import ./gaps { Gaps }
import ./ledger { Tally }
import ./matcher { Link, Matcher, Scene, Side, Spot }
import ./recent { Recent, all_stood_before, taken }
import ./repeats { Stretch }
import ./windows {
  Search, copy_size, line_size, passage_size, resemble, scrap_limit, sentence_size,
}
import ./words { Prose, Word }
import ./writings { Count, Counted, Piece, Shifts, Writing }

// Where a word was found. A `link` is from that cutting by the matcher, a `junction` is where some
// words were added, and a `copy_of` is numbered only to tell one source from another.
type Origin =
  | unknown
  | link(Size)
  | cutting(Size)
  | junction(is_deleted: Bool)
  | copy_of(Size)
  | revision

pub type Tracer {
  pub readonly now: Moment,
  earlier: [Cutting],
  latest: [Cutting],  // This save's own, which are numbered after the earlier ones.
  additions: [Addition],
  missing: List<Size>,  // For each cutting, how many of its words are still unexplained.
  replaced: List<Size>,  // For each cutting, how many that an earlier save replaced may come back.
  spare: List<Size>,  // And how many are spare, and haven't been reworded or pasted.
  has_copy: Set<Size> = Set(),  // This save's cuttings whose words are spare if they're moved out.
  arrived: Map<Size, Int> = Map(),  // How many of a cutting's words are in this save's additions.
  gaps: Gaps,
  origins: List<List<Origin>>,  // For each word of each addition's excerpt.
  matcher: Matcher,  // Pairs the additions with the recent cuttings.
  scenes: List<Scene> = [],  // Those that the matcher found.
  leftovers: Map<Size, List<Span>> = Map(),  // The words of some cuttings that are nowhere now.
  counts: List<List<Count>>,  // For each addition, what's neither fresh nor back from a cutting.
  pub readonly tally: Tally = Tally {},
  pub readonly findings: List<Finding> = [],
}
  claim @earlier.size <= @missing.size

  // A deleted word is only accounted for once, unless that's taken back.
  claim every method except [cut_after_all, find_originals, trace_removed] {
    unexplained(self) <= unexplained(old self)
  }

// How many of the words that this save deleted haven't been accounted for.
pub spec fn unexplained(tracer: Tracer) -> Int { tracer.missing[tracer.earlier.size..].sum() }

pub fn Tracer.new(
  earlier: [Cutting],
  latest: [Cutting],
  additions: [Addition],
  now: Moment,
) -> Tracer {
  claim unexplained(result) == latest.sum(cutting => cutting.missing) and result.now == now

  missing = earlier.map(cutting => cutting.missing) + latest.map(cutting => cutting.missing)

  // A few words that were replaced are typed again too often to be known by themselves.
  replaced = earlier.map(cutting => {
    if cutting.excerpt.core.size() >= line_size { cutting.replaced } else { 0 }
  }) + List.filled(latest.size, 0)

  spare = earlier.map(cutting => cutting.spare) + List.filled(latest.size, 0)
  origins = additions.map(addition => List.filled(addition.excerpt.words.size, Origin.unknown))
  var cut = Map<Size, Side>(), added = Map<Size, Side>()
  for id, count in reverse missing {
    cutting = if id < earlier.size { earlier[id] } else { latest[id - earlier.size] }
    if count + replaced[id] + spare[id] > 0 and cutting.is_recent(now) {
      cut[id] = Side(cutting.excerpt, cutting.found)
    }
  }

  for number, addition in additions { added[number] = Side(addition.excerpt) }
  counts = List.filled(additions.size, List<Count>())
  Tracer {
    now,
    earlier,
    latest,
    additions,
    missing,
    replaced,
    spare,
    gaps: Gaps(earlier, now),
    origins,
    counts,
    matcher: Matcher(cut, added),
  }
}

fn Tracer.cutting(self, id: Size) -> read Cutting {
  if id < @earlier.size { @earlier[id] } else { @latest[id - @earlier.size] }
}

// Returns how many of a cutting's words may still come back.
fn Tracer.absent(self, id: Size) -> Size { @missing[id] + @replaced[id] + @spare[id] }

// Returns the stretches of an addition that nothing has explained yet.
fn Tracer.untraced(self, number: Size) -> List<Span> {
  runs(@additions[number].excerpt.core, at => @origins[number][at] is :unknown)
}

pub fn Tracer.fresh(self) -> Size {
  var fresh = 0
  for number in 0..@additions.size { fresh += @untraced(number).sum(span => span.size()) }
  fresh
}

// Returns this save's cuttings that have been moved out, at least in part.
fn Tracer.moved_out(self) -> Set<Size> {
  ids = @findings.filter(finding => finding.fate is :moved).map(finding => finding.cutting)
  Set.of(ids.filter(id => id >= @earlier.size))
}

// Explains up to `most` of a cutting's missing words, and returns how many that was.
fn Tracer.account_for(edit self, id: Size, most: Size, fate: Fate, span: Span? = none) -> Size {
  claim result <= most
  claim unexplained(self) == unexplained(old self) - (if id >= @earlier.size { result } else { 0 })

  count = min(most, @missing[id])
  if count > 0 { @findings.push(Finding { cutting: id, count, fate, span }) }
  @missing[id] -= count
  if fate is :moved and @has_copy.has(id) { @add_spares(id, count) }
  count
}

// Text that comes back is a move if it's pasted somewhere else soon, and is otherwise restored.
fn Tracer.is_move(self, id: Size, addition: Excerpt) -> Bool {
  cutting = @cutting(id)
  id >= @earlier.size
    or cutting.is_apparent
    or (cutting.is_recent(@now) and not addition.is_in_place_of(cutting.excerpt))
}

fn Tracer.count_arrival(edit self, count: Size, is_move: Bool) {
  if is_move { @tally.moved_in += count } else { @tally.restored += count }
}

// Counts up to `most` words of an addition as the cutting's, and returns how many that was.
fn Tracer.bring_back(edit self, id: Size, most: Size, number: Size, span: Span? = none) -> Size {
  is_move = @is_move(id, @additions[number].excerpt)
  count = @account_for(id, most, if is_move { :moved } else { :restored }, span)
  @arrived.get_or_insert(id, 0) += count
  copied = @use_spares(id, most - count, :spare_reused, span)
  @count_arrival(copied, is_move: true)

  reused = min(most - count - copied, @replaced[id])
  if reused > 0 {
    @findings.push(Finding { cutting: id, count: reused, fate: :reused, span })
  }

  @replaced[id] -= reused
  @count_arrival(count + reused, is_move)
  count + copied + reused
}
