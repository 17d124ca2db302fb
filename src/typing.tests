// Typing amid a chapter, with an editor that saves every few words.
import random
import ./desk { Desk }
import ./ledger { Tally }
import ./pen { Pen }
import ./story { a, b, c, d }

test "a word that's typed again above a paragraph is fresh, until it's really deleted" {
  below = "\n她在茶棚里坐了一夜，听着雨点打在油布上。"
  var desk = Desk([("1.md", below)])
  (most, all) = ("他叫醒了船夫，又把钱递给", "他叫醒了船夫，又把钱递给船夫")
  for typed in ["他叫醒了船夫", most, all] { desk.save([("1.md", typed + below)]) }
  expect desk.today() == Tally { fresh: 13 }
  for typed in [most, all] { desk.save([("1.md", typed + below)]) }
  expect desk.today() == Tally { fresh: 13, cut: 2, restored: 2 }
}

test "a paragraph that's saved after each character is all fresh" {
  var desk = Desk([("1.md", b + d)]), typed = ""
  for character in (a.trim() + c.trim()).chars {
    typed.push_char(character)
    desk.save([("1.md", "{b}{typed}\n{d}")])
  }

  expect desk.today() == Tally { fresh: 77 }
}

test "a word that's put back and then doubled is restored once" {
  var desk = Desk([("1.md", "{b}慢\n{d}")])
  for typed in ["", "慢", "慢慢"] { desk.save([("1.md", "{b}{typed}\n{d}")]) }
  expect desk.today() == Tally { fresh: 1, cut: 1, restored: 1 }
}

test "a stock phrase is fresh, though two saves in a row end with the same word" {
  (start, end) = ("雨停了，船夫把那条小船", "推向大船")
  var desk = Desk([("1.md", b + d), ("2.md", a + start + end + c)])
  for typed in ["后来{start}", "后来{start}{end}"] { desk.save([("1.md", "{b}{typed}\n{d}")]) }
  expect desk.today() == Tally { fresh: 16 }
}

// Each item of a file is a word, with any punctuation after it.
type Typist { rng: random.Rng, pen: Pen, files: List<List<Text>>, desk: Desk }

fn Typist.new(seed: Int, vocabulary: Int) -> Typist {
  pen = Pen { wording: :natural, vocabulary, is_spaced: seed % 2 == 0 }
  var typist = Typist { rng: random.new(seed), pen, files: [], desk: Desk([]) }
  typist.files = List.filled_by(2, _ => typist.compose(1 + typist.rng.below(60)))
  (first, second) = (typist.files[0].join(""), typist.files[1].join(""))
  typist.desk = Desk([("0", first), ("1", second)])
  typist
}

fn Typist.compose(edit self, size: Int) -> List<Text> { @pen.words(edit @rng, size, unbroken: 0.8) }

fn Typist.insert(edit self, file: Size, at: Size, typed: [Text]) {
  for offset, word in typed { @files[file].insert(at + offset, word) }
}

fn Typist.save(edit self) {
  (first, second) = (@files[0].join(""), @files[1].join(""))
  @desk.now -= 50s
  @desk.save([("0", first), ("1", second)])
}

test "typing is all fresh, wherever it is and however often it's saved" (seed: u32) {
  var typist = Typist(Int(seed), vocabulary: 3000), written = 0
  for file in 0..2 {
    // A stock phrase recurs, but never beside another, since 20 repeated words are a copy.
    phrase = typist.compose(10 + typist.rng.below(4))
    most = 1 + typist.rng.below(6)
    var at = typist.rng.below(typist.files[file].size + 1), text = typist.compose(10)
    for _ in 0..4 {
      text.append(phrase + typist.compose(10 + typist.rng.below(10)))
    }

    while not text.is_empty() {
      rest = text.split_off(min(1 + typist.rng.below(most), text.size))
      typist.insert(file, at, text)
      typist.save()
      (at, written, text) = (at + text.size, written + text.size, rest)
      expect typist.desk.total() == Tally { fresh: written }
    }
  }
}

test "nothing is restored until something is deleted, however much the words recur" (seed: u32) {
  var typist = Typist(Int(seed), vocabulary: [2, 6, 3000][Int(seed) % 3])
  var file = 0, at = 0
  for _ in 0..150 {
    // The typist goes on, or back a little, or anywhere, and may copy some words from before.
    if typist.rng.chance(0.1) { (file, at) = (typist.rng.below(2), typist.rng.below(500)) }
    if typist.rng.chance(0.3) { at = max(at + typist.rng.below(13) - 6, 0) }
    at %= typist.files[file].size + 1
    size = 1 + typist.rng.below(if typist.rng.chance(0.8) { 3 } else { 25 })
    typed = if typist.rng.chance(0.2) {
      copy typist.files[file][max(at - typist.rng.below(25), 0)..].first_items(size)
    } else {
      typist.compose(size)
    }

    typist.insert(file, at, typed)
    at += typed.size
    if typist.rng.chance(0.02) { typist.desk.now += 25h }
    if typist.rng.chance(0.7) { typist.save() }
    expect typist.desk.total().restored == 0
  }
}

test "a typist who takes words back has no more restored or moved than that" (seed: u32) {
  var typist = Typist(Int(seed), vocabulary: 3000)
  var at = typist.rng.below(typist.files[0].size + 1), deleted = 0
  for _ in 0..200 {
    if at > 0 and typist.rng.chance(0.05) {
      _ = typist.files[0].remove(at - 1)
      (at, deleted) = (at - 1, deleted + 1)
    } else {
      typist.insert(0, at, typist.compose(1))
      at += 1
    }

    typist.save()
    expect typist.desk.total().restored + typist.desk.total().moved_in <= deleted
  }
}
