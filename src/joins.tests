// Chapters that are joined into one file, in a count that has other work too.
import random
import ./desk { Desk }
import ./ledger { Tally }
import ./story { a, b, d }

const t = "“为什么？”\n"

// Leaves out what's moved, which a join adds to.
fn Desk.days(self) -> List<Tally> {
  @book.ledger.days.map(day => Tally { ..day.tally, moved_in: 0, moved_out: 0 })
}

test "short lines at a join aren't fresh, though something is written in the same count" {
  var desk = Desk([("1.md", a + t), ("2.md", t + b)])
  desk.save([("1.md", ""), ("2.md", ""), ("all.txt", a + t + t + b + d)])
  expect desk.days() == [Tally { fresh: 34 }]
}

// Each chapter is a list of lines. Short ones recur, and many others begin with the same name.
type Novel { rng: random.Rng, chapters: List<List<Text>> = [], used: Int = 0 }

fn Novel.new(seed: Int) -> Novel {
  var novel = Novel { rng: random.new(seed) }
  novel.chapters = List.filled_by(2 + novel.rng.below(5), _ => {
    List.filled_by(8 + novel.rng.below(8), _ => novel.line())
  })

  novel
}

fn Novel.line(edit self) -> Text {
  if @rng.chance(0.3) { return ["“好。”\n", "他点了点头。\n", t][@rng.below(3)] }
  var text = if @rng.chance(0.3) { "林晚" } else { "" }
  for _ in 0..10 + @rng.below(40) {
    @used += 1
    text.push_char(Char.of(u32(0x7200 + @used)) else panic("it's a Chinese character"))
  }

  "{text}。\n"
}

fn Novel.files(self) -> List<(Text, Text)> {
  List.filled_by(@chapters.size, at => ("{at + 1}.md", @chapters[at].join("")))
}

// Where two chapters meet, a joined file can't show which of them a line was added to. So lines are
// only added and deleted at one end of the chapters, and away from the other.
fn Novel.work(edit self) {
  (head, tail) = if @rng.chance(0.5) { (0, 3) } else { (3, 0) }
  is_renamed = @rng.chance(0.5)
  for number in 0..@chapters.size {
    for _ in 0..@rng.below(3) {
      room = @chapters[number].size - head - tail
      at = head + if @rng.chance(0.5) { @rng.below(room) } else { [0, room - 1][@rng.below(2)] }
      kind = @rng.below(3)
      if kind > 0 { _ = @chapters[number].remove(at) }
      if kind < 2 {
        line = @line()
        @chapters[number].insert(if kind == 0 { at + @rng.below(2) } else { at }, line)
      }
    }

    if not is_renamed { continue }
    for edit line in @chapters[number] { line = line.replace("林晚", "苏晴") }
  }
}

type Shape = new_file | backward | into_first | into_last | emptied | in_pairs | renumbered

// Returns the files that a join of this shape saves or deletes.
fn joined_as(shape: Shape, files: [(Text, Text)]) -> List<(Text, Text)> {
  var saved = Map.of(files, ((name, _)) => (copy name, copy ""))
  texts = files.map(file => copy file.1)
  match shape {
    :new_file => saved["all.txt"] = texts.join("")
    :backward => saved["all.txt"] = texts.reversed().join("")
    :into_first => saved["1.md"] = texts.join("")
    :into_last => saved["{files.size}.md"] = texts.join("")
    :emptied => for name, edit text in saved {
      text = if name == "1.md" { texts.join("") } else { "\n" }
    }
    :in_pairs => for at in 0..texts.size { saved["{at / 2 + 1}.md"] += texts[at] }
    :renumbered => for at in 0..texts.size { saved["{max(at, 1)}.md"] += texts[at] }
  }

  saved.map((name, text) => (copy name, copy text))
}

fn borrowed(files: [(Text, Text)]) -> List<(Str, Str)> {
  files.map(file => (file.0[..], file.1[..]))
}

test "a join gives the figures that the same work gives without it" (seed: u32) {
  var novel = Novel(Int(seed))
  before = novel.files()
  var control = Desk(borrowed(before))
  novel.work()
  after = novel.files()
  var desk = copy control
  control.save(borrowed(after))
  saved = joined_as(each(Shape.all), after)
  desk.save(borrowed(saved))
  expect desk.days() == control.days()
}
