// A chapter that's revised under a new name, with the old file kept or deleted.
import random
import zone
import ./desk { Desk, is_mostly_in, kept_of, passage, save_of }
import ./ledger { Tally }
import ./pen { Pen }
import ./story { a, a2, b, b2, c, c2, d, e, early }
import ./words

test "renaming a chapter as it's reworded counts as rewording it in place does" {
  var desk = Desk([("1.md", a + b + c)])
  if each(false, true) {
    desk.save([("1.md", ""), ("2.md", a + b + e)])
  } else {
    desk.save([("1.md", a + b + e)])
  }

  expect desk.today() == Tally { revised: 30, replaced: 30 }
}

test "deleting an old backup only cuts the wording that's gone" {
  var desk = Desk([("1-old.md", a + b + c), ("1.md", a2 + b2 + c2)])
  desk.save([("1-old.md", "")])
  expect desk.today() == Tally { cut: 4, moved_out: 117 }
}

test "a chapter that's mended as it's published has only that word revised" {
  var desk = Desk([("1.md", a + b + c), ("2.md", d)])
  desk.save([("published/1.md", a + b + c2)])
  expect desk.today() == Tally { revised: 1, replaced: 1, moved_in: 121 }
}

test "a revision that's saved under a new name counts the same, whenever the old file is deleted" {
  var desk = Desk([("1.md", a + b + c)])
  desk.save([("1-v2.md", a2 + b2 + c2 + d)])
  counted = Tally { fresh: 34, revised: 4, replaced: 4, moved_in: 121 }
  expect desk.today() == counted

  (wait, cut) = each((0h, 0), (2h, 4))
  desk.now += wait
  desk.save([("1.md", "")])
  expect desk.today() == Tally { ..counted, cut, moved_out: 121 - cut }
}

test "what a version leaves out isn't cut while the old file has it" {
  var desk = Desk([("1.md", a + b + c)])
  desk.save([("2.md", b + c + d)])
  desk.save([("1.md", a)])
  expect desk.days_without_moves() == [Tally { fresh: 34 }]
}

test "what a version leaves out is cut when the old file goes, but what it replaced isn't" {
  var desk = Desk([("1.md", a + early + b + c)])
  desk.save([("2.md", a2 + b + e)])
  if each(false, true) { desk.save([("1.md", a + early + b)]) }
  desk.save([("1.md", "")])
  expect desk.days_without_moves() == [Tally { revised: 32, replaced: 32, cut: 7 }]
}

test "deleting the version and then the old file cuts all that either had" {
  var desk = Desk([("1.md", a + b + c)])
  desk.save([("2.md", a + b + c2 + d)])
  for name in ["2.md", "1.md"] { desk.save([(name, "")]) }
  expect desk.days_without_moves() == [Tally { fresh: 34, revised: 1, replaced: 1, cut: 35 + 121 }]
}

test "a version is of the chapter with the most words kept, and then of the first by name" {
  (first, fresh, revised) = each((a, 0, 30), (a + b, 36, 0))
  var desk = Desk([("2.md", c + a + b), ("1.md", first)])
  desk.save([("3.md", e + a + b)])
  expect (desk.today().fresh, desk.today().revised) == (fresh, revised)
}

test "a file with just half of a chapter is no version of it" {
  var desk = Desk([("1.md", c + passage(1, 35) + "雨".repeat(each(0, 1)))])
  size = desk.book.ledger.length
  desk.save([("2.md", c)])
  expect desk.today().moved_in == if size == 72 { 36 } else { size }
}

test "what two versions share is counted once, and what either has isn't cut" {
  var desk = Desk([("1.md", a + early + b + c)])
  deletion: List<(Str, Str)> = if each(false, true) { [("1.md", "")] } else { [] }
  (second, third) = (a2 + b + c + d, a2 + early + b2 + c + d)
  desk.save(deletion + [("2.md", second), ("3.md", third)])
  expect (desk.today().fresh, desk.today().revised, desk.today().cut) == (34, 3, 0)
}

test "the old file can be copied or renamed in the same count, even over an older backup" {
  var desk = Desk([("1.md", a + b + c), ("old.md", a2 + b + c)])
  deletion: List<(Str, Str)> = if each(false, true) { [("1.md", "")] } else { [] }
  (backup, cut) = each(("new.md", 0), ("old.md", 2))
  (before, after) = (a + b + c, a + b + e + d)
  desk.save(deletion + [(backup, before), ("2.md", after)])
  today = desk.today()
  expect (today.fresh + today.revised, today.cut) == (64, cut)
}

test "an older version that goes in the same count is compared with the one that's kept" {
  var desk = Desk([("v1.md", a + b + c), ("v2.md", a + b + c2 + d)])
  desk.save([("v1.md", ""), ("v3.md", b2 + c2 + d)])
  expect desk.days_without_moves() == [Tally { revised: 1, replaced: 1, cut: 1 }]
}

test "a line that's deleted can be reworded in a version, or put back in the old file" {
  var desk = Desk([("1.md", a + early + b)])
  desk.save([("1.md", a + b)])
  if each(false, true) {
    desk.save([("2.md", "{a}他刚刚才赶过来。\n{b}")])
    expect desk.days_without_moves() == [Tally { revised: 7, replaced: 7 }]
  } else {
    desk.save([("2.md", a + b + d)])
    desk.save([("1.md", a + early + b)])
    expect desk.days_without_moves() == [Tally { fresh: 34, restored: 7, cut: 7 }]
  }
}

test "a line that a version leaves out can be reworded there, or pasted elsewhere" {
  var desk = Desk([("1.md", a + early + b), ("3.md", c)])
  desk.save([("2.md", a + b)])
  (name, text, revised) = each(("2.md", "{a}他刚刚才赶过来。\n{b}", 7), ("3.md", c + early, 0))
  desk.save([(name, text)])
  expect desk.days_without_moves() == [Tally { revised }]
}

test "a paste is corrected by its cut, though a version is saved in between" {
  var desk = Desk([("1.md", a + early + b), ("3.md", c)])
  desk.save([("3.md", c + early)])
  desk.save([("2.md", a + early + b2)])
  (name, text) = each(("1.md", a + b), ("2.md", a + b2))
  desk.save([(name, text)])
  expect desk.days_without_moves() == [Tally { revised: 1, replaced: 1 }]
}

test "a paste is corrected by its cut, though its chapter gets a version and either is deleted" {
  var desk = Desk([("1.md", a + early + b), ("3.md", c)])
  desk.save([("3.md", c + early)])
  desk.save([("4.md", c + early + d)])
  desk.save([(each("3.md", "4.md"), "")])
  desk.save([("1.md", a + b)])
  expect desk.today().fresh == 34
}

test "earlier writing stays fresh whichever of the two is deleted, though it repeats a line" {
  var desk = Desk([("1.md", early + a + b)])
  desk.save([("1.md", early + a + b + d + early)])
  desk.save([("2.md", early + a + b2 + d + early)])
  desk.save([(each("1.md", "2.md"), "")])
  expect (desk.today().fresh, desk.today().revised) == (41, 1)
}

test "a deleted chapter that's put back types nothing, though its backup stands" {
  var desk = Desk([("1-old.md", a + b + c), ("1.md", a2 + b2 + e + d)])
  desk.save([("1.md", "")])
  desk.now += each(0h, 48h)
  desk.save([("1.md", a2 + b2 + e + d)])
  expect desk.typed_by_day().is_empty() and desk.today().restored > 0
}

test "a version doesn't revise a file that lately had its name" {
  var desk = Desk([("1.md", a + b + c), ("2.md", early)])
  desk.save([("2.md", "")])
  desk.save([("2.md", a + b + c + d)])
  expect desk.days_without_moves() == [Tally { fresh: 34, cut: 7 }]
}

test "a scene that's moved to a new file types nothing, though that's a version of its draft" {
  (rest, scene) = (passage(1, 200) + "\n", a + b.replace("雨点", "大雨点") + c2)
  var desk = Desk([("drafts/1.md", a + b + c), ("1.md", rest + scene)])
  desk.save([("2.md", scene)])
  desk.save([("1.md", rest)])
  expect desk.typed_by_day().is_empty()
}

// An author who does anything to the chapters "1" and "2". Each item of those is a word, with any
// punctuation after it.
type Author {
  rng: random.Rng,
  pen: Pen,
  desk: Desk,
  files: List<List<Text>> = [],
  deleted: List<Text> = [],
}

fn Author.new(seed: Int) -> Author {
  pen = if seed % 2 == 0 {
    Pen { wording: :distinct, first: 0x4e01 }
  } else {
    Pen { wording: :natural }
  }

  var author = Author { rng: random.new(seed), pen, desk: Desk([]) }
  author.files = List.filled_by(2, _ => author.compose(60 + author.rng.below(300)))
  (first, second) = (author.text(0), author.text(1))
  author.desk = Desk([("1", first), ("2", second)])
  author
}

fn Author.text(self, file: Size) -> Text { @files[file].join("") }

fn Author.all_words(self) -> List<words.Word> { words.read(@text(0) + @text(1)).words.sorted() }

fn Author.compose(edit self, size: Int) -> List<Text> {
  @pen.words(edit @rng, size, unbroken: 0.85)
}

// Removes up to `most` words in a row, and returns where they were.
fn Author.delete(edit self, file: Size, most: Size) -> Size {
  start = @rng.below(@files[file].size + 1)
  end = min(start + @rng.below(most + 1), @files[file].size)
  @deleted = @files[file][start..end]
  @files[file].remove_range(start, end)
  start
}

fn Author.insert(edit self, file: Size, at: Size, added: [Text]) {
  for offset, word in added { @files[file].insert(at + offset, word) }
}

// Makes a few changes, mostly to chapter 1.
fn Author.work(edit self) {
  for _ in 0..1 + @rng.below(8) {
    file = Int(@rng.chance(0.15))
    if @rng.chance(0.2) {
      at = @rng.below(@files[file].size + 1)
      @insert(file, at, copy @deleted)
      continue
    }

    most = [2, 2, 8, 50][@rng.below(4)]
    at = @delete(file, most)
    if @rng.chance(0.7) { @insert(file, at, @compose(@rng.below(most + 1))) }
  }
}

// Works on the chapters under their own names, over a few counts. A file "3" may come and go.
fn Author.warm_up(edit self) {
  if @rng.chance(0.3) {
    scrap = @compose(1 + @rng.below(40)).join("")
    for text in [scrap, ""] { @desk.save([("3", text)]) }
  }

  for _ in 0..@rng.below(3) {
    @work()
    (first, second) = (@text(0), @text(1))
    @desk.save([("1", first), ("2", second)])
    if @rng.chance(0.2) { @desk.now += 2h }
  }
}

// Saves some work on chapter 1 under a new name, and returns the desk of one who saved it in place.
// Each file is written today or tomorrow. It's none if the new file isn't a version of that
// chapter.
fn Author.save_as(edit self, name: Str, keeps_old: Bool) -> Desk? {
  (before, other_before) = (@text(0), @text(1))
  @work()
  (after, other) = (@text(0), @text(1))
  if not is_mostly_in(before, after) or is_mostly_in(other_before, after) { return none }

  start = @desk.now
  @desk.now += [1m, 1m, 24h][@rng.below(3)]
  times = List.filled_by(2, _ => if @rng.chance(0.5) { start + 1m } else { @desk.now })
  (beside, in_place) = (save_of("2", other, times[1]), save_of("1", after, times[0]))
  var control = copy @desk, saves = [beside, save_of(name, after, times[0])].map(save => save)
  if not keeps_old { saves.push(save_of("1", "", start)) }
  _ = control.book.count([beside, in_place], zone.Zone.new_utc(), @desk.now)
  _ = @desk.book.count(saves, zone.Zone.new_utc(), @desk.now)
  control
}

test "a chapter's work is counted the same if it's renamed too, and so is the next" (seed: u32) {
  for round in 0..10 {
    var author = Author(Int(seed) * 10 + round)
    author.warm_up()
    (before, chapter) = (author.all_words(), words.read(author.text(0)).words)
    var control = author.save_as("3", keeps_old: false) else continue
    expect author.desk.days_without_moves() == control.days_without_moves()

    // A plain rename makes no version, and nor does a count that only moves words.
    if words.read(author.text(0)).words == chapter or author.all_words() == before { continue }
    author.work()
    (first, second) = (author.text(0), author.text(1))
    author.desk.save([("3", first), ("2", second)])
    control.save([("1", first), ("2", second)])
    expect author.desk.days_without_moves() == control.days_without_moves()
  }
}

// Returns how many words are replaced or cut when a text is revised, beside these chapters.
fn loss_of(text: Str, revised: Str, beside: [(Text, Text)]) -> Int {
  var desk = Desk(beside.map(file => (file.0[..], file.1[..])) + [("old", text)])
  desk.save([("old", revised)])
  desk.today().replaced + desk.today().cut
}

test "deleting a backup cuts what's gone, and no more than revising it would lose" (seed: u32) {
  for round in 0..10 {
    var author = Author(Int(seed) * 10 + round), files = List<(Text, Text)>()
    backup = author.text(0)
    author.work()
    if author.rng.chance(0.3) { files.push(("0", author.text(0))) }
    for _ in 0..author.rng.below(4) { author.work() }
    files += [("1", author.text(0)), ("2", author.text(1))]

    // The closest chapter is compared amid the others, and any more are compared alone.
    heirs =
      files.filter(file => is_mostly_in(backup, file.1)).sorted_by(file => -kept_of(backup, file.1))
    most = heirs
        .map(heir => {
          loss_of(backup, heir.1, files.filter(file => heir == heirs[0] and file != heir))
        })
        .min()
      else continue

    var desk = Desk(files.map(file => (file.0[..], file.1[..])) + [("old", backup)])
    desk.save([("old", "")])
    cut = desk.today().cut
    expect desk.today() == Tally { cut, moved_out: words.read(backup).size() - cut }
    left = Set.of(desk.book.chapters.values().flat_map(prose => copy prose.words))
    gone = words.read(backup).words.count(word => not left.has(word))
    expect (if author.pen.wording is :distinct { min(gone, most) } else { 0 }) <= cut <= most
  }
}

test "a short chapter that's deleted isn't fresh when it's pasted, though another has its line" {
  var desk = Desk([("1.md", early), ("2.md", a + early), ("3.md", b)])
  desk.save([("1.md", "")])
  desk.save([("3.md", b + early)])
  expect desk.today() == Tally { moved_in: 7, moved_out: 7 }
}

test "wording that two backups had is cut once when both are deleted" {
  var desk = Desk([("1.md", a2 + b2 + c2), ("old/1.md", a + b + c), ("old/2.md", a + b + c2 + e)])
  desk.save([("old/1.md", ""), ("old/2.md", "")])
  expect desk.today().cut == 4 + 36
}

test "deleting old chapters that one file has joined only cuts the wording that's gone" {
  more = passage(1, 400)
  var desk = Desk([("1.md", a + b), ("2.md", c + d), ("all.md", a2 + b2 + more + c2 + d)])
  desk.save([("1.md", ""), ("2.md", "")])
  expect desk.today() == Tally { cut: 4, moved_out: 151 }
}

test "work that's saved under a new name counts as it would under the old one" (seed: u32) {
  for round in 0..10 {
    var author = Author(Int(seed) * 10 + round)
    author.warm_up()
    control = author.save_as("3", keeps_old: true) else continue
    expect author.desk.typed_by_day() == control.typed_by_day()
      and author.desk.total().cut <= control.total().cut

    // Nor does it matter if either file is deleted, or when.
    if author.rng.chance(0.3) { author.desk.now += 2h }
    author.desk.save([(if author.rng.chance(0.7) { "1" } else { "3" }, "")])
    expect author.desk.typed_by_day() == control.typed_by_day()
  }
}

test "two hundred small changes count the same under a new name, and cut no more later" {
  var author = Author(each(1, 2))
  author.files[0] = author.compose(3000)
  before = author.text(0)
  for _ in 0..200 {
    at = author.delete(0, 2)
    author.insert(0, at, author.compose(author.rng.below(3)))
  }

  after = author.text(0)
  var desk = Desk([("1", before)]), control = Desk([("1", before)])
  desk.save([("2", after)])
  control.save([("1", after)])
  expect desk.days_without_moves() == [Tally { ..control.days_without_moves()[0], cut: 0 }]

  is_soon = each(true, false)
  if not is_soon { desk.now += 2h }
  desk.save([("1", "")])
  cut = control.today().cut + if is_soon { 0 } else { control.today().replaced }
  expect desk.days_without_moves() == [Tally { ..control.days_without_moves()[0], cut }]
}

test "moving or putting back a chapter's text types nothing, though it has an old version" (
  seed: u32,
) {
  for round in 0..10 {
    var author = Author(Int(seed) * 10 + round)
    author.desk.save([("old", author.text(0))])
    author.warm_up()
    author.desk.now += 2h
    before = author.desk.typed_by_day()

    // All or most of it goes to a new file, with either half saved first or both at once.
    at = if author.rng.chance(0.3) { 0 } else { author.rng.below(author.files[0].size / 2 + 1) }
    (head, tail) = (author.files[0][..at].join(""), author.files[0][at..].join(""))
    halves: List<(Str, Str)> = [("1", head), ("3", tail)]
    match author.rng.below(3) {
      0 => author.desk.save(halves)
      1 => for half in halves { author.desk.save([half]) }
      else => for half in reverse halves { author.desk.save([half]) }
    }

    expect author.desk.typed_by_day() == before
  }
}

test "pasting a scene from a chapter types nothing, though it has been touched up since its draft" (
  seed: u32,
) {
  var author = Author(2 * Int(seed))
  draft = author.text(0)
  for at in reverse 1..author.files[0].size / 10 - 1 {
    if author.rng.chance(0.5) { continue }
    author.files[0].remove_range(10 * at, 10 * at + author.rng.below(3))
    author.insert(0, 10 * at, author.compose(author.rng.below(3)))
  }

  (scene, rest) = (author.text(0), passage(seed, 500))
  chapter = scene + rest
  var desk = Desk([("draft", draft), ("1", chapter)])
  desk.save([("2", scene)])
  expect desk.typed_by_day().is_empty()
}
