// Chapters that are joined into one file, in a count that has other work too.
import random
import ./desk { Desk, is_mostly_in, passage }
import ./ledger { Tally }
import ./pen { Pen, opening }
import ./story { a, a2, b, b2, c, c2, d, why }

test "short lines at a join aren't fresh, though something is written in the same count" {
  var desk = Desk([("1.md", a + why), ("2.md", why + b)])
  desk.save([("1.md", ""), ("2.md", ""), ("all.txt", a + why + why + b + d)])
  expect desk.days_without_moves() == [Tally { fresh: 34 }]
}

test "a join moves the words that came from other files, and counts its edits once" {
  var desk = Desk([("1.md", a), ("2.md", b + c)])
  desk.save([("1.md", a2 + b2 + d), ("2.md", "")])
  expect desk.today()
    == Tally { fresh: 34, revised: 3, replaced: 3, cut: 36, moved_in: 43, moved_out: 43 }
}

test "a very short chapter is joined too, wherever it comes" {
  texts: List<Str> = each([why, a, b], [a, why, b], [a, b, why], [a, why, why], [why, why, why])
  var desk = Desk([("1.md", texts[0]), ("2.md", texts[1]), ("10.md", texts[2])])
  joined = texts.map(text => text + passage(text.size, 5) + "\n").join("")
  desk.save([("1.md", ""), ("2.md", ""), ("10.md", ""), ("all.txt", joined)])
  expect desk.days_without_moves() == [Tally { fresh: 15 }]
}

test "a chapter is joined though it loses most of its words, or is rewritten between its neighbors" {
  (before, after, work) = each(
    (why + c + passage(1, 100), why + c2, Tally { revised: 1, replaced: 1, cut: 100 }),
    ("雨停了。\n", "天亮啦。\n", Tally { revised: 3, replaced: 3 }),
  )

  var desk = Desk([("1.md", a), ("2.md", before), ("3.md", b)])
  desk.save([("1.md", a + after + b), ("2.md", ""), ("3.md", "")])
  expect desk.days_without_moves() == [work]
}

test "a new chapter can take the name of one that's joined, and a draft can go too" {
  var desk = Desk([("1.md", a + why), ("2.md", why + b), ("drafts/2.md", why + b2)])
  desk.save([("1.md", a + why + why + b + c), ("2.md", d), ("drafts/2.md", "")])
  expect desk.days_without_moves() == [Tally { fresh: 70, cut: 1 }]
  expect desk.book.chapters.keys().sorted() == ["1.md", "2.md"]
}

test "a line that's deleted at the start of a chapter can be reworded as that's joined" {
  var desk = Desk([("1.md", a), ("2.md", "他点了点头。\n{b}")])
  desk.save([("2.md", b)])
  desk.save([("1.md", "{a}她没有回答。\n{b}"), ("2.md", "")])
  expect desk.days_without_moves() == [Tally { revised: 5, replaced: 5 }]
}

test "a deleted line can be reworded after its chapter is joined, whatever else that count had" {
  var desk = Desk([("1.md", a), ("2.md", "{b}他点了点头。\n{c}")])
  (more, fresh) = each(("", 0), (d, 34))
  if each(false, true) { desk.save([("2.md", b + c)]) }
  desk.save([("1.md", ""), ("2.md", ""), ("all.txt", a + b + c + more)])
  desk.save([("all.txt", "{a}{b}她没有回答。\n{c}{more}")])
  expect desk.days_without_moves() == [Tally { fresh, revised: 5, replaced: 5 }]
}

test "writing at the end of a joined file doesn't revise what an earlier chapter ended with" {
  var desk = Desk([("1.md", "{a}他点了点头。\n"), ("2.md", b)])
  desk.save([("1.md", ""), ("2.md", ""), ("all.txt", a + b)])
  desk.save([("all.txt", a + b + d)])
  expect desk.days_without_moves() == [Tally { fresh: 34, cut: 5 }]
}

test "a paste is corrected by its cut, though its chapter is joined in between" {
  line = "他点了点头。\n"
  var desk = Desk([("1.md", a), ("2.md", b), ("3.md", c + line)])
  desk.save([("2.md", b + line)])
  desk.save([("1.md", a2 + b + line), ("2.md", "")])
  desk.save([("3.md", c)])
  expect desk.days_without_moves() == [Tally { revised: 2, replaced: 2 }]
}

test "joining files that begin with a byte order mark doesn't make a heading fresh" {
  (first, second) = ("\u{feff}# 第一章 渡口\n{a}", "\u{feff}# 第二章 茶棚夜雨\n{b}")
  var desk = Desk([("1.md", first), ("2.md", second)])
  desk.save([("1.md", first + second), ("2.md", "")])
  expect desk.days_without_moves() == [Tally {}]
}

test "a copy of the joined file is all moved in" {
  var desk = Desk([("1.md", a + why), ("2.md", why + b)])
  (more, fresh) = each(("", 0), (d, 34))
  joined = a + why + why + b + more
  desk.save([("1.md", ""), ("2.md", ""), ("all.txt", joined), ("copy.txt", joined)])
  expect desk.days_without_moves() == [Tally { fresh }]
}

// Each chapter is a list of lines. Short ones may recur, and many others begin with the same name.
type Novel {
  rng: random.Rng,
  has_refrains: Bool,
  chapters: List<List<Text>> = [],
  pen: Pen = Pen { wording: :distinct, first: 0x7201 },
}

fn Novel.new(seed: Int, has_refrains: Bool) -> Novel {
  var novel = Novel { rng: random.new(seed), has_refrains }
  novel.chapters = List.filled_by(2 + novel.rng.below(5), _ => {
    List.filled_by(8 + novel.rng.below(8), _ => novel.line())
  })

  novel
}

fn Novel.line(edit self) -> Text {
  is_short = @rng.chance(0.3)
  if is_short and @has_refrains { return ["“好。”\n", "他点了点头。\n", why][@rng.below(3)] }
  start = opening(edit @rng, 0.3)
  more = if is_short { 1 + @rng.below(5) } else { 10 + @rng.below(40) }
  @pen.line(edit @rng, start, start.char_count() + more)
}

fn Novel.files(self) -> List<(Text, Text)> {
  List.filled_by(@chapters.size, at => ("{at + 1}.md", @chapters[at].join("")))
}

// Where two chapters meet, a joined file can't show which of them a line was added to. So lines are
// only added and deleted at one end of the chapters, and away from the other.
fn Novel.work(edit self) {
  (head, tail) = if @rng.chance(0.5) { (0, 3) } else { (3, 0) }
  is_renamed = @rng.chance(0.5)
  for number in 0..@chapters.size {
    for _ in 0..@rng.below(3) {
      room = @chapters[number].size - head - tail
      at = head + if @rng.chance(0.5) { @rng.below(room) } else { [0, room - 1][@rng.below(2)] }
      kind = @rng.below(3)
      if kind > 0 { _ = @chapters[number].remove(at) }
      if kind < 2 {
        line = @line()
        @chapters[number].insert(if kind == 0 { at + @rng.below(2) } else { at }, line)
      }
    }

    if not is_renamed { continue }
    for edit line in @chapters[number] { line = line.replace("林晚", "苏晴") }
  }
}

// A joined file can't show that new lines were put above a chapter's first line. They replace
// nothing there, so the rule is that they end the chapter before. `before` has the chapters' old
// lines.
fn Novel.give_openings_to_earlier(edit self, before: [List<Text>]) {
  for at in 1..@chapters.size {
    first = before[at][0]
    added = @chapters[at].find_where(line => line.replace("苏晴", "林晚") == first) else continue
    rest = @chapters[at].split_off(added)
    @chapters[at - 1].append(replace(edit @chapters[at], rest))
  }
}

type Shape = new_file | backward | into_first | into_last | emptied | in_pairs | renumbered

// Returns the files that a join of this shape saves or deletes.
fn joined_as(shape: Shape, files: [(Text, Text)]) -> List<(Text, Text)> {
  var saved = Map.of(files, ((name, _)) => (copy name, copy ""))
  texts = files.map(file => copy file.1)
  match shape {
    :new_file => saved["all.txt"] = texts.join("")
    :backward => saved["all.txt"] = texts.reversed().join("")
    :into_first => saved["1.md"] = texts.join("")
    :into_last => saved["{files.size}.md"] = texts.join("")
    :emptied => for name, edit text in saved {
      text = if name == "1.md" { texts.join("") } else { "\n" }
    }
    :in_pairs => for at in 0..texts.size { saved["{at / 2 + 1}.md"] += texts[at] }
    :renumbered => for at in 0..texts.size { saved["{max(at, 1)}.md"] += texts[at] }
  }

  saved.map((name, text) => (copy name, copy text))
}

fn borrowed(files: [(Text, Text)]) -> List<(Str, Str)> {
  files.map(file => (file.0[..], file.1[..]))
}

test "a join gives the figures that the same work gives without it" (seed: u32) {
  (joined, in_place) = figures_of(Novel(Int(seed), has_refrains: false)) else return
  expect joined == in_place
}

test "a join changes no figure where a chapter's first lines are short, and changed" {
  (joined, in_place) = figures_of(Novel(each(140, 167, 256), has_refrains: false)) else return
  expect joined == in_place
}

// A line that recurs at a seam may belong to either chapter, and one way can revise more.
test "a join gives no more fresh words than the same work without it, where short lines recur" (
  seed: u32,
) {
  (joined, in_place) = figures_of(Novel(Int(seed), has_refrains: true)) else return
  expect joined.fresh <= in_place.fresh
}

test "short lines that recur at a join are kept with their own chapters" {
  novel = Novel(each(0, 22, 33, 61, 387, 460, 1288, 3926247109), has_refrains: true)
  (joined, in_place) = figures_of(novel) else return
  expect joined == in_place
}

test "a join types the same if the old files are kept, and deleted afterward" (seed: u32) {
  check_kept_files(Int(seed))
}

test "a new line at a join can be one spot with a change at the end of the earlier chapter" {
  check_kept_files(3616011)
}

fn check_kept_files(seed: Int) {
  var novel = Novel(seed, has_refrains: false)
  (before, old_lines) = (novel.files(), copy novel.chapters)
  var desk = Desk(borrowed(before)), control = Desk(borrowed(before))
  novel.work()
  after = novel.files()
  if any at in 0..before.size { not is_mostly_in(before[at].1, after[at].1) } { return }

  novel.give_openings_to_earlier(old_lines)
  control.save(borrowed(novel.files()))
  joined = after.map(file => file.1).join("")
  if each(false, true) { desk.save([("all.txt", "\n")]) }
  desk.save([("all.txt", joined)])
  expect desk.typed_by_day() == control.typed_by_day() and desk.today().cut == 0
  desk.save(before.map(file => (file.0[..], "")))
  expect desk.typed_by_day() == control.typed_by_day()
}

test "going back to the files from before a join types nothing" (seed: u32) {
  var novel = Novel(Int(seed), has_refrains: false)
  before = novel.files()
  var desk = Desk(borrowed(before))
  novel.work()
  saved = joined_as(:new_file, novel.files())
  desk.save(borrowed(saved))
  typed = desk.typed_by_day()
  desk.now += each(0h, 48h)
  desk.save(borrowed(before) + [("all.txt", "")])
  expect desk.typed_by_day() == typed
}

// Returns the figures of some work, with each shape of join and without.
fn figures_of(take novel: Novel) -> (Tally, Tally)? {
  before = novel.files()
  var control = Desk(borrowed(before))
  novel.work()
  after = novel.files()
  var desk = copy control
  control.save(borrowed(after))

  // A chapter that's renumbered and joins no other can only be followed if it keeps half.
  shape = each(Shape.all)
  is_kept = every at in 0..before.size { is_mostly_in(before[at].1, after[at].1) }
  if shape is :in_pairs | :renumbered and not is_kept { return none }
  saved = joined_as(shape, after)
  desk.save(borrowed(saved))
  (desk.days_without_moves()[0], control.days_without_moves()[0])
}
