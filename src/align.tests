fn spelled(text: [Word]) -> Text {
  text.map(word => "{Char.of(word) else panic("not a Chinese character")}").join("")
}

// Returns each hunk as "removed>added".
fn changes(old_text: Str, new_text: Str) -> List<Text> {
  (before, after) = (words.read(old_text), words.read(new_text))
  hunks(before, after).map(hunk => {
    "{spelled(hunk.removed.of(before.words))}>{spelled(hunk.added.of(after.words))}"
  })
}

test "separate edits are separate hunks" {
  expect changes("她推开红色的门，走了进去。", "她推开黑色的门，慢慢走了进去。")
    == ["红>黑", ">慢慢"]
  expect changes("她走了。", "她走了！") == []
  expect changes("", "雨") == [">雨"]
}

test "a character that two passages happen to share doesn't split a hunk" {
  expect changes("山上的雪化了", "河里的鱼很多") == ["山上的雪化了>河里的鱼很多"]
}

test "a short sentence between two new ones is kept" {
  expect changes("好吧。", "天已经黑了。好吧。我们回家去。") == [">天已经黑了", ">我们回家去"]
}

test "a hunk begins and ends with its sentence" {
  expect changes("林晚笑了。林晚走了。", "林晚走了。") == ["林晚笑了>"]
  expect changes("林晚走了。", "林晚笑了。林晚走了。") == [">林晚笑了"]
}

table Piece | text: Str {
  he        | "他"
  walks     | "走"
  pause     | "，"
  sentence  | "雨下了一整夜都没有停下来。"
}

test "applying the hunks to the old version gives the new one" (
  old_pieces: List<Piece>,
  new_pieces: List<Piece>,
) {
  before = words.read(old_pieces.map(piece => piece.text).join(""))
  after = words.read(new_pieces.map(piece => piece.text).join(""))
  var rebuilt = List<Word>(), at = 0
  for hunk in hunks(before, after) {
    rebuilt.extend(before.words[at..hunk.removed.start])
    expect hunk.size() > 0 and hunk.added.start == rebuilt.size
    rebuilt.extend(hunk.added.of(after.words))
    at = hunk.removed.end
  }

  rebuilt.extend(before.words[at..])
  expect rebuilt == after.words
}
