// A writer does random things to a manuscript, and knows what was really written. The lines are
// kept as text, so the expected figures owe nothing to the code that's tested.
import random
import zone
import ./desk { Desk, save_of }
import ./pen { Pen, character_of, opening }

type Line { text: Text, size: Int }
type Files = List<List<Line>>

// Where some lines were deleted, and how many of their words nothing has replaced yet.
type Gap { file: Size, neighbors: (Line?, Line?), lines: List<Line>, at: Moment, left: Int }

const file_count = 4

type Writer {
  rng: random.Rng,
  pen: Pen = Pen { wording: :natural },
  desk: Desk,
  files: Files,
  saved: Files,
  versions: List<Files> = [],
  deleted: List<List<Line>> = [],
  gaps: List<Gap> = [],
  written: Int = 0,
  revised: Int = 0,  // How much of that took the place of deleted lines.
}

fn Writer.new(seed: Int) -> Writer {
  files = List.filled(file_count, List<Line>())
  Writer { rng: random.new(seed), desk: Desk([]), files, saved: files }
}

fn Writer.compose(edit self, shortest: Int, spread: Int = 30) -> Line {
  size = shortest + @rng.below(spread)
  text = @pen.line(edit @rng, opening(edit @rng, 0.4), size)
  Line { text, size: text.trim_suffix("。\n").char_count() }
}

fn Writer.save(edit self) {
  var changed = List<(Text, Text)>()
  for at, lines in @files {
    if lines != @saved[at] {
      changed.push(("{at}", lines.map(line => line.text).join("")))
    }
  }

  @desk.save(changed.map(file => (file.0[..], file.1[..])))

  // A gap goes along with its file, if that's renamed or joined to another.
  for edit gap in @gaps {
    if @saved[gap.file].is_empty() { continue }
    gap.file = @files.find(@saved[gap.file]) else joined_file_of(gap, @saved, @files) else gap.file
  }

  @saved = @files
  @versions.push(@files)

  for day in @desk.book.ledger.days {
    expect day.tally.additions() - day.tally.removals() == day.closing - day.opening
  }

  expect @desk.book.ledger.length == @files.sum(lines => lines.sum(line => line.size))
}

// Returns the file that a gap's has just been joined to, unless the gap is at the seam.
fn joined_file_of(gap: Gap, before: Files, after: Files) -> Size? {
  if not after[gap.file].is_empty() { return none }
  moved = before[gap.file][..]
  for at, lines in after {
    if lines == moved + before[at] and gap.neighbors.1 is not none { return at }
    if lines == before[at] + moved and gap.neighbors.0 is not none { return at }
  }

  none
}

// Removes a few lines in a row from some file.
fn Writer.cut(edit self) -> List<Line> {
  file = @rng.below(file_count)
  edit lines = @files[file]
  start = @rng.below(lines.size + 1)
  end = min(start + 1 + @rng.below(4), lines.size)
  scene = copy lines[start..end]
  lines.remove_range(start, end)
  neighbors = (lines.get(start - 1), lines.get(start))
  @gaps.push(Gap { file, neighbors, lines: scene, at: @desk.now, left: known_size(scene) })
  scene
}

fn lines_in(files: Files) -> List<Line> { files.flat_map(lines => copy lines) }

// This goes by what the writer knows, and not by reading the lines as the program does.
fn known_size(lines: [Line]) -> Int { lines.sum(line => line.size) }

// Returns the file that it chose, and the position in it.
fn Writer.paste(edit self, scene: [Line]) -> (Size, Size) {
  file = @rng.below(file_count)
  at = @rng.below(@files[file].size + 1)
  for offset, line in scene { @files[file].insert(at + offset, line) }
  @gaps.retain(gap => gap.lines != scene)
  (file, at)
}

fn Writer.write(edit self, shortest: Int) {
  scene = List.filled_by(1 + @rng.below(3), _ => @compose(shortest))
  @written += known_size(scene)
  (file, at) = @paste(scene)

  // What's written where lines were deleted within the hour revises them, if they were 30 words or
  // fewer, or were much the same. They may have been deleted a few at a time.
  var neighbors = (@files[file].get(at - 1), @files[file].get(at + scene.size))
  var removed = 0, unexplained = known_size(scene)
  for edit gap in reverse @gaps {
    is_here = gap.neighbors.0 == neighbors.0 or gap.neighbors.1 == neighbors.1
    if gap.file != file or not is_here or gap.lines.is_empty() or @desk.now - gap.at > 1h {
      continue
    }

    neighbors = gap.neighbors
    removed += gap.left
    if removed <= 30 or are_alike(scene, gap.lines) {
      count = min(unexplained, gap.left)
      @revised += count
      gap.left -= count
      unexplained -= count
    }
  }
}

// Returns whether a third of the shorter text is three-word phrases from the other.
fn are_alike(first: [Line], second: [Line]) -> Bool {
  if known_size(first) > known_size(second) { return are_alike(second, first) }
  shorter = first.flat_map(line => line.text.char_list()[..line.size])
  longer = second.map(line => line.text.first_chars(line.size)).join("")
  var shared = Set<Int>()
  for at in 0..shorter.size - 2 {
    if longer.contains("{shorter[at]}{shorter[at + 1]}{shorter[at + 2]}") {
      shared.extend([at, at + 1, at + 2])
    }
  }

  3 * shared.size >= shorter.size
}

type Step =
  | write
  | move_at_once
  | move_later
  | split
  | swap_names
  | delete
  | restore
  | roll_back
  | sleep

fn Writer.play(edit self, step: Step, shortest: Int) {
  (first, second) = (@rng.below(file_count), @rng.below(file_count))
  match step {
    :write => @write(shortest)
    :move_at_once => _ = @paste(@cut())
    :move_later => {
      scene = @cut()
      @save()
      _ = @paste(scene)
    }
    :split => {
      tail = @files[first].split_off(@rng.below(@files[first].size + 1))
      @files[second].append(tail)
    }
    :swap_names => @files.swap(first, second)
    :delete => @deleted.push(@cut())
    :restore => if @deleted.pop() is some(scene) { _ = @paste(scene) }
    :roll_back => if @rng.choice(@versions) is some(version) { @files = version }
    :sleep => @desk.now += 24h
  }

  @save()
}

test "whatever is moved, deleted or restored, the fresh count is what was written" (seed: u32) {
  var writer = Writer(seed)
  var copied = Set<Line>()
  for _ in 0..60 {
    step = if writer.rng.chance(0.3) { :write } else { Step.all[writer.rng.below(Step.all.size)] }
    before = writer.desk.book.ledger.days.map(day => (day.tally.fresh, day.tally.revised))
    (old_lines, saves) = (lines_in(writer.files), writer.versions.size)
    writer.play(step, shortest: 10)

    // A line that's written just where another was deleted revises it.
    total = writer.desk.total()
    expect total.fresh + total.revised == writer.written

    // What was written in the place of a deleted copy revises it, once the original is cut too.
    new_lines = lines_in(writer.files)
    copied.extend(new_lines.filter(line => new_lines.count(other => other == line) > 1))
    first_saved = lines_in(writer.versions[saves])
    if old_lines.any(line => copied.has(line) and not first_saved.has(line)) { continue }

    // Nothing else but writing changes either figure, and that only changes today's.
    for at, day in writer.desk.book.ledger.days {
      if step is :write and at == writer.desk.book.ledger.days.size - 1 { break }
      expect (day.tally.fresh, day.tally.revised) == (before.get(at) else (0, 0))
    }
  }
}

test "writing is revision just where it takes the place of deleted lines" (seed: u32) {
  var writer = Writer(seed)
  steps: List<Step> = [:write, :write, :write, :delete, :delete]
  for _ in 0..80 {
    step = if writer.rng.chance(0.6) {
      steps[writer.rng.below(steps.size)]
    } else {
      Step.all[writer.rng.below(Step.all.size)]
    }

    writer.play(step, shortest: 10)
    total = writer.desk.total()
    expect (total.fresh, total.revised) == (writer.written - writer.revised, writer.revised)
    expect total.replaced == writer.revised

    // Where an old version left out some lines is a matter of opinion, so the writer takes a break.
    if step is :roll_back {
      writer.desk.now += 1h
      standing = lines_in(writer.files)
      writer.deleted.retain(scene => not scene.any(line => standing.has(line)))
    }
  }
}

test "moving lines of any length is never fresh writing or a cut" (seed: u32) {
  var writer = Writer(seed)
  for _ in 0..12 { writer.play(:write, shortest: 1) }
  before = writer.desk.total()
  moves: List<Step> = [:move_at_once, :move_later, :split, :swap_names]
  for _ in 0..40 {
    writer.play(moves[writer.rng.below(moves.size)], shortest: 1)

    // A line that's pasted back where it was is restored, and nothing else is cut.
    total = writer.desk.total()
    expect total.fresh == before.fresh and total.cut == total.restored - before.restored
  }
}

// Fills two files with dialogue, in which some lines come twice.
fn Writer.with_dialogue(seed: Int, shortest: Int) -> Writer {
  var writer = Writer(seed)
  for file in 0..2 {
    for _ in 0..8 {
      line = writer.compose(shortest, spread: if writer.rng.chance(0.8) { 8 } else { 50 })
      writer.files[file].push(line)
      if writer.rng.chance(0.1) { writer.insert(writer.rng.below(2), line) }
    }
  }

  writer.save()
  writer.desk.now += 24h
  writer
}

fn Writer.insert(edit self, file: Size, line: Line) {
  at = @rng.below(@files[file].size + 1)
  @files[file].insert(at, line)
}

test "lines that change places add nothing, whatever else is written in the save" (seed: u32) {
  for round in 0..20 {
    // The shortest lines stay where they are, and the others move past them.
    shortest = if round % 2 == 0 { 1 } else { 4 }
    var writer = Writer.with_dialogue(Int(seed) * 20 + round, shortest)
    for _ in 0..6 {
      edit lines = writer.files[writer.rng.below(2)]
      at = writer.rng.below(lines.size + 1)
      if at == lines.size or lines[at].size < 4 { continue }
      line = lines.remove(at)
      writer.insert(writer.rng.below(2), line)
    }

    // New lines go among the moved ones, or else in a file of their own.
    written = List.filled_by(3, _ => writer.compose(1))
    for line in written {
      writer.insert(if shortest == 1 { 2 } else { writer.rng.below(3) }, line)
    }

    writer.save()
    today = writer.desk.today()
    fresh = written.sum(line => line.size)
    expect today == Tally { fresh, moved_in: today.moved_in, moved_out: today.moved_in }
  }
}

// Fills two files with lines that all differ, and begins a new day.
fn Writer.with_lines(seed: Int, shortest: Int, spread: Int) -> Writer {
  var writer = Writer(seed)
  for file in 0..2 {
    writer.files[file] = List.filled_by(6, _ => writer.compose(shortest, spread))

    // New lines go above this one. A shorter one wouldn't keep them from revising what's cut below.
    writer.files[file][0] = writer.compose(10)
  }

  // New lines share only the name with these, since one that resembles a cut line may revise it.
  writer.pen.first += 3000
  writer.save()
  writer.desk.now += 24h
  writer
}

fn Writer.position_of(self, line: Line) -> (Size, Size) {
  for file, lines in @files {
    if lines.find(line) is some(at) { return (file, at) }
  }

  panic("the line isn't in the manuscript")
}

// Moves some lines, which arrive as `pasted`, in two saves. `cut` of the lines that follow them are
// deleted as well. New lines may be written beside the paste, and the writer may do other things
// in either save and between them. Returns how many words were written.
fn Writer.move_in_halves(edit self, count: Size, pasted: [Line], cut: Size) -> Int {
  (staying, original) = (copy @files[0][1 + count + cut], copy @files[0][1..1 + count + cut])
  target = @files[@rng.below(2)][5]
  var written = List.filled_by(@rng.below(2), _ => @compose(31))
  scene = if @rng.chance(0.5) { pasted + written } else { written + pasted }
  is_paste_first = @rng.chance(0.75)
  for is_paste in [is_paste_first, not is_paste_first] {
    if is_paste {
      (file, at) = @position_of(target)
      for offset, line in scene { @files[file].insert(at + 1 + offset, line) }
    } else {
      (file, at) = @position_of(staying)
      @files[file].remove_range(at - original.size, at)
    }

    for _ in 0..@rng.below(3) {
      if @rng.chance(0.5) { @save() }
      if @rng.chance(0.3) {
        @save()
        @files.swap(@rng.below(file_count), @rng.below(file_count))
      } else {
        written.push(@compose(5))
        @files[@rng.below(file_count)].insert(0, written[written.size - 1])
      }
    }

    @save()
  }

  written.sum(line => line.size)
}

test "a line is moved, whichever half is saved first and whatever else is done" (seed: u32) {
  for round in 0..10 {
    var writer = Writer.with_lines(Int(seed) * 10 + round, shortest: 5, spread: 20)
    (count, extra) = (1 + writer.rng.below(2), writer.rng.below(3))
    cut = writer.files[0][1 + count..][..extra].sum(line => line.size)
    fresh = writer.move_in_halves(count, copy writer.files[0][1..1 + count], extra)
    today = writer.desk.today()
    expect today == Tally { fresh, cut, moved_in: today.moved_in, moved_out: today.moved_in }
  }
}

// Changes three characters, anywhere in the lines, to one that no line has.
fn Writer.touch_up(edit self, lines: [Line]) -> List<Line> {
  var characters = lines.map(line => line.text.char_list()), changed = 0
  while changed < 3 {
    number = @rng.below(lines.size)
    at = @rng.below(lines[number].size)
    if replace(edit characters[number][at], '黑') != '黑' { changed += 1 }
  }

  List.filled_by(lines.size, number => {
    Line { ..lines[number], text: characters[number].map(c => "{c}").join("") }
  })
}

test "a moved scene's changed words are revision, and the rest of it is moved" (seed: u32) {
  for round in 0..10 {
    var writer = Writer.with_lines(Int(seed) * 10 + round, shortest: 14, spread: 30)
    (count, extra) = (2 + writer.rng.below(2), writer.rng.below(2))
    cut = writer.files[0][1 + count..][..extra].sum(line => line.size)
    pasted = writer.touch_up(copy writer.files[0][1..1 + count])
    fresh = writer.move_in_halves(count, pasted, extra)
    today = writer.desk.today()
    moved = today.moved_in
    expect today == Tally { fresh, cut, revised: 3, replaced: 3, moved_in: moved, moved_out: moved }
  }
}

// Returns a few words from so small a vocabulary that everything resembles everything else.
fn babble(edit rng: random.Rng, vocabulary: Int) -> List<Char> {
  List.filled_by(rng.below(40), _ => {
    if rng.chance(0.15) {
      return if rng.chance(0.5) { '\n' } else { '，' }
    }

    character_of(0x4e00 + rng.below(vocabulary))
  })
}

test "after any edits, the days balance and each recent word is where it's said to be" (seed: u32) {
  check_any_edits(seed, has_copies: false)
}

test "after copies, deletions and uncounted days, the days balance and recent words are followed" (
  seed: u32,
) {
  check_any_edits(seed, has_copies: true)
}

test "when chapters often get new names, the days balance and recent words are followed" (
  seed: u32,
) {
  check_any_edits(seed, has_copies: true, has_versions: true)
}

test "when chapters are often joined, the days balance and recent words are followed" (seed: u32) {
  check_any_edits(seed, has_copies: true, has_versions: true, has_joins: true)
}

test "two chapters can be joined with the end of one amid the start of the other" {
  check_any_edits(2588, has_copies: true, has_versions: true, has_joins: true)
}

test "a match that's only in the text around an addition is passed over" {
  check_any_edits(359, has_copies: false)
}

test "a word that turns out to have been cut doesn't also come back as a replaced one" {
  check_any_edits(9971, has_copies: false)
}

fn check_any_edits(
  seed: Int,
  has_copies: Bool,
  has_versions: Bool = false,
  has_joins: Bool = false,
) {
  var rng = random.new(seed)
  var desk = Desk([])
  var files = List.filled(if has_versions { 6 } else { 3 }, List<Char>())
  var clipboard = List<Char>()
  vocabulary = [2, 6, 500][rng.below(3)]
  for _ in 0..80 {
    number = rng.below(files.size)
    if has_versions and files[number].is_empty() {
      source = rng.below(files.size)
      files[number] = files[source]
      if rng.chance(0.3) { files[source].clear() }
    }

    edit file = files[number]
    start = rng.below(file.size + 1)
    end = min(start + rng.below(if rng.chance(0.5) { 4 } else { 80 }), file.size)
    if rng.chance(0.4) { clipboard = file[start..end] }
    inserted = if rng.chance(0.5) { copy clipboard } else { babble(edit rng, vocabulary) }
    tail = file.split_off(if rng.chance(0.5) { end } else { start })
    file.truncate(start)
    if rng.chance(0.7) { file.extend(inserted) }
    file.extend(tail)
    if rng.chance(0.1) { files.swap(0, number) }
    if has_copies and rng.chance(0.1) { files[rng.below(files.size)] = files[number] }
    if has_copies and rng.chance(if has_versions { 0.3 } else { 0.1 }) {
      files[rng.below(files.size)].clear()
    }

    if has_joins and rng.chance(0.3) {
      joined = rng.below(files.size - 1)
      text = files[joined] + ['\n'] + files[joined + 1]
      if rng.chance(0.7) { files[joined..joined + 2].fill([]) }
      if text.size < 600 { files[rng.below(files.size)] = text }
    }

    if rng.chance(0.3) { continue }

    // The book panics if a save's figures, or a correction to earlier ones, don't add up.
    texts = files.map(characters => characters.map(c => "{c}").join(""))
    has_gap = has_copies and rng.chance(0.1)
    saves = List.filled_by(files.size, at => {
      day = if has_gap { rng.below(3) } else { 0 }
      save_of("{at}", texts[at], desk.now + 1m + 24h * day)
    })

    desk.now += if has_gap { 49h } else { 6m }
    _ = desk.book.count(saves, zone.Zone.new_utc(), desk.now)
    for writing in desk.book.writings {
      for piece in writing.pieces + writing.twins {
        text = match piece.place.holder {
          :chapter(name) => desk.book.chapters[name].words[..]
          :cutting(id) => desk.book.cuttings[id].excerpt.words[..]
          :unknown => panic("only an older history has those")
        }

        expect text[piece.place.at..][..piece.span.size()] == piece.span.of(writing.excerpt.words)
      }
    }
  }
}
