// Short lines that are deleted and put back, which are too short to be recognized as passages.
import random
import ./desk { Desk, passage, size_of }
import ./ledger { Tally }
import ./pen { Pen, opening }
import ./story { early, rain }

const a = "{passage(1, 40)}\n"
const b = "{passage(2, 40)}\n"
const c = "{passage(3, 40)}\n"

test "a line from a scene that was deleted long ago is restored, if it's added by itself" {
  var desk = Desk([("1", a + early + b), ("2", c)])
  desk.save([("1", "")])
  desk.now += 24h * 30
  desk.save([("2", c + early)])
  expect desk.today() == Tally { restored: 7 }

  // It was only deleted once.
  desk.save([("3", early + early)])
  expect desk.today() == Tally { fresh: 14, restored: 7 }
}

test "amid new writing, a line that was deleted long ago is only restored in its place" {
  var desk = Desk([("1", early + a + b)])
  desk.save([("1", b)])
  desk.now += 24h * 30
  is_in_place = each(false, true)
  desk.save([("1", if is_in_place { early + c + b } else { b + early + c })])
  expect desk.today()
    == if is_in_place { Tally { fresh: 40, restored: 7 } } else { Tally { fresh: 47 } }
}

test "a line after a restored one is all fresh, though it begins as its old neighbor did" {
  var desk = Desk([("1", "{a}林晚{early}")])
  desk.save([("1", "")])
  desk.now += 24h * 30
  desk.save([("2", "{a}林晚{passage(4, 30)}")])
  expect desk.today() == Tally { fresh: 32, restored: 40 }
}

test "a refrain that was deleted long ago is restored quickly, however often it comes" {
  refrain = early.repeat(20_000)
  var desk = Desk([("1", refrain + a), ("2", b)])
  desk.save([("1", "")])
  desk.now += 24h
  desk.save([("2", b + refrain + c)])
  expect desk.today() == Tally { fresh: 40, restored: 140_000 }
}

test "a short line that's put back beside an old passage, in a new place, is restored with it" {
  var desk = Desk([("1.md", a + early + passage(4, 40) + "\n" + b), ("2.md", c)])
  desk.save([("1.md", a + b), ("2.md", "")])
  desk.now += 24h
  desk.save([("3.md", c + early)])
  expect desk.today() == Tally { restored: 47 }
}

test "short lines that are put back together are restored, though another chapter has them" {
  var desk = Desk([
    ("1.md", a + early + passage(4, 40) + "\n" + rain + b),
    ("2.md", c + early + rain),
    ("3.md", "好\n"),
  ])
  desk.save([("1.md", a + b)])
  desk.now += 24h
  desk.save([("3.md", "好\n" + early + rain)])
  expect desk.today() == Tally { restored: 13 }
}

// Every character is used once, but for the name that many lines begin with.
type Restorer {
  rng: random.Rng,
  desk: Desk,
  files: List<List<Text>>,
  pen: Pen = Pen { wording: :distinct, first: 0x7000 },
}

fn Restorer.compose(edit self, size: Int) -> Text {
  start = if size > 2 { opening(edit @rng, 0.4) } else { "" }
  @pen.line(edit @rng, start, size)
}

// Two files are mostly dialogue.
fn Restorer.new(seed: Int) -> Restorer {
  var writer = Restorer { rng: random.new(seed), desk: Desk([]), files: [[], []] }
  for file in 0..2 {
    for _ in 0..12 {
      line = writer.compose(1 + writer.rng.below(if writer.rng.chance(0.8) { 9 } else { 40 }))
      writer.files[file].push(line)
    }
  }

  (first, second) = (writer.files[0].join(""), writer.files[1].join(""))
  writer.desk = Desk([("0", first), ("1", second)])
  writer
}

fn Restorer.save(edit self) {
  (first, second) = (@files[0].join(""), @files[1].join(""))
  @desk.save([("0", first), ("1", second)])
}

// Whether NOTES.md has a deleted line of this size recognized when it's put back.
table is_recognized(size: Int, is_soon: Bool, is_in_place: Bool, is_alone: Bool) -> Bool {
  10..=99 | _    | _    | _    => true
  4..=9   | true | _    | _    => true
  4..=9   | _    | true | _    => true
  4..=9   | _    | _    | true => true
  _       | true | _    | true => true
  _       | _    | true | true => true
  _       | _    | _    | _    => false
}

test "a short line that's put back isn't fresh, if it's soon, in its place or alone" (seed: u32) {
  for round in 0..10 {
    var writer = Restorer(Int(seed) * 10 + round)
    for _ in 0..3 {
      // It's deleted alone, or with some of its neighbors.
      file = writer.rng.below(2)
      place = writer.rng.below(writer.files[file].size - 3)
      count = if writer.rng.chance(0.5) { 1 } else { 1 + writer.rng.below(3) }
      scene = copy writer.files[file][place..place + count]
      line = copy scene[writer.rng.below(scene.size)]
      size = size_of([line])

      // Three words or fewer have to be deleted by themselves.
      if size < 4 and scene.size > 1 { continue }
      writer.files[file].remove_range(place, place + scene.size)
      writer.save()
      before = writer.desk.total()

      wait = [0m, 59m, 60m, 24h * 400][writer.rng.below(4)]
      writer.desk.now += wait
      (target, at) = if writer.rng.chance(0.5) {
        (file, place)
      } else {
        (1 - file, writer.rng.below(writer.files[1 - file].size + 1))
      }

      written = List.filled_by(writer.rng.below(2), _ => writer.compose(31))
      lines = if writer.rng.chance(0.5) { written + [line] } else { [line] + written }
      for offset, added in lines { writer.files[target].insert(at + offset, added) }
      writer.save()

      (is_soon, is_in_place) = (wait < 1h, target == file)
      after = writer.desk.total()
      typed = after.fresh + after.revised - before.fresh - before.revised
      if is_recognized(size, is_soon, is_in_place, written.is_empty()) {
        expect typed == size_of(written)
        if is_soon and not is_in_place {
          expect (after.moved_in, after.cut) == (before.moved_in + size, before.cut - size)
        } else {
          expect after.restored == before.restored + size
        }
      } else {
        // The words beside it may still give it away, but none of the new ones may be lost.
        expect size_of(written) <= typed <= size_of(written) + size
      }

      writer.desk.now += 2h
    }
  }
}

test "a short line that's pasted isn't fresh, though something was written where it was cut" {
  var desk = Desk([("1", a + early + b), ("2", c)])
  desk.save([("1", "{a}{passage(4, 20)}\n{b}")])
  desk.save([("2", c + early)])
  expect desk.today() == Tally { fresh: 13, revised: 7, replaced: 7, moved_in: 7 }

  // It was only deleted once.
  desk.save([("3", "{passage(5, 30)}\n{early}")])
  expect desk.today().fresh == 50
}

test "a short line that's put back by itself weeks after it was reworded is restored" {
  var desk = Desk([("1", a + early + b), ("2", c)])
  desk.save([("1", "{a}{passage(4, 7)}\n{b}")])
  desk.now += 24h * 30
  desk.save([("2", c + early)])
  expect desk.today() == Tally { restored: 7 }
}

test "what's written in a line's place has no bearing on whether it's known again" (seed: u32) {
  for round in 0..10 {
    var writer = Restorer(Int(seed) * 10 + round)
    (line, place) = (writer.compose(4 + writer.rng.below(26)), writer.rng.below(13))
    writer.files[0].insert(place, line)
    writer.save()
    writer.desk.now += 2h

    // The new line has no name, since words that stay where they were aren't cut.
    _ = writer.files[0].remove(place)
    if writer.rng.chance(0.5) { writer.save() }
    wording = writer.compose(1 + writer.rng.below(40)).replace("林晚", "苏晴")
    writer.files[0].insert(place, wording)
    writer.save()
    before = writer.desk.total()

    is_soon = writer.rng.chance(0.5)
    if not is_soon { writer.desk.now += 24h * 400 }
    written = List.filled_by(writer.rng.below(2), _ => writer.compose(31))
    if not is_recognized(size_of([line]), is_soon, false, written.is_empty()) { continue }
    at = writer.rng.below(13)
    for added in written + [line] { writer.files[1].insert(at, added) }
    writer.save()

    after = writer.desk.total()
    expect (after.fresh, after.revised) == (before.fresh + size_of(written), before.revised)
    (moved, restored) = (after.moved_in - before.moved_in, after.restored - before.restored)
    expect (if is_soon { moved } else { restored }) == size_of([line])
  }
}

test "a new line isn't restored because an old one had its words in another order" {
  var desk = Desk([("1", "{a}他看着她。\n"), ("2", b)])
  desk.save([("1", a)])
  desk.now += 24h * 100
  desk.save([("2", "{b}她看着他。\n")])
  expect desk.today() == Tally { fresh: 4 }
}

test "a line is only restored if its words are in their old order" (seed: u32) {
  var writer = Restorer(Int(seed))
  line = writer.compose(4 + writer.rng.below(6))
  var characters = copy line.char_list()[..size_of([line])]
  writer.desk.save([("2", a + line)])
  writer.desk.save([("2", a)])
  writer.desk.now += 48h

  // Where a deletion begins can be a matter of opinion, so its end may come round to its start.
  writer.rng.shuffle(edit characters)
  shuffled = characters.map(character => "{character}").join("")
  is_same = line.replace("。\n", "").repeat(2).contains(shuffled)
  writer.desk.save([("3", shuffled)])
  size = characters.size
  expect writer.desk.today()
    == if is_same { Tally { restored: size } } else { Tally { fresh: size } }
}
