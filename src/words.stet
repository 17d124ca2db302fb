// Splits a chapter's text into the words that are counted and compared. A Chinese character is one
// word, and so is a run of letters in a language that's written with spaces.
import unicode

// A Chinese character's code point, or a hash of a spaced word's letters with the top bit set.
pub type Word = u32

// No text has the words from this one up to those with the top bit set.
pub const first_unreal: Word = 0x11_0000

pub fn is_unreal(word: Word) -> Bool { first_unreal <= word < 0x8000_0000 }

// A chapter's words. `follows_pause` says of each whether punctuation or a line break comes before
// it, since that's where a passage is likely to begin. `line_starts` has the position of each
// line's first word, and is empty in a history from before lines were kept.
pub data Prose {
  words: List<Word> = [],
  follows_pause: List<Bool> = [],
  line_starts: List<Size> = [],
} where words.size == follows_pause.size

// What a chapter has before its file is made, and after that's deleted.
pub const nothing = Prose {}

pub fn Prose.size(self) -> Size { @words.size }

// Returns whether the gap before this position is a pause. The end of the text is one too.
pub fn Prose.has_pause_at(self, at: Size) -> Bool { at == @words.size or @follows_pause[at] }

// Returns some of its words as a text of their own.
pub fn Prose.part(self, start: Size, end: Size) -> Prose {
  starts = @line_starts[@line_starts.partition_point(at => at <= start)..]
  var line_starts: List<Size> = if start == end or @line_starts.is_empty() { [] } else { [0] }
  for at in starts[..starts.partition_point(at => at < end)] { line_starts.push(at - start) }
  Prose { words: @words[start..end], follows_pause: @follows_pause[start..end], line_starts }
}

// Adds another text to its end, and returns where that now begins.
pub fn Prose.append(edit self, next: Prose) -> Size {
  start = @size()
  var Prose { words, follows_pause, line_starts } = replace(edit self, Prose {})
  words.extend(next.words)
  follows_pause.extend(next.follows_pause)
  line_starts.append(next.line_starts.map(at => start + at))
  self = Prose { words, follows_pause, line_starts }
  start
}

type Kind = ideograph | letter | digit | mark | space | invisible | punctuation

fn kind_of(c: Char) -> Kind {
  if c is '\u{4e00}'..='\u{9fff}' { return :ideograph }
  if c is 'a'..='z' | 'A'..='Z' { return :letter }
  if c.is_space() { return :space }
  if unicode.is_default_ignorable(c) { return :invisible }
  if unicode.script(c) is :han | :hiragana | :katakana | :bopomofo or c == 'ー' {
    return :ideograph
  }

  if unicode.is_letter(c) { return :letter }

  match unicode.category(c) {
    :decimal_number | :letter_number => :digit
    :nonspacing_mark | :spacing_mark | :enclosing_mark => :mark
    else => :punctuation
  }
}

// Returns whether the punctuation at this position is inside a word, as in "don't" or "3.14".
fn joins(line: [Char], at: Size) -> Bool {
  if at == 0 or at + 1 >= line.size { return false }
  (left, right) = (kind_of(line[at - 1]), kind_of(line[at + 1]))
  match line[at] {
    '\'' | '’' | '-' | '‐' | '‑' => right is :letter | :digit
    '.' | ',' | ':' => left is :digit and right is :digit
    else => false
  }
}

// Reads the spaced word that begins at `at`, and moves `at` past it. The hash is FNV-1a, and leaves
// out case and punctuation, which often change when a sentence is moved.
fn read_spaced_word(line: [Char], edit at: Int) -> Word {
  var hash: u32 = 0x811c_9dc5
  while at < line.size {
    match kind_of(line[at]) {
      :letter | :digit | :mark =>
        hash = (hash ^ u32(Int(unicode.fold_char(line[at])))) *% 0x0100_0193
      :invisible => {}
      :punctuation if joins(line, at) => {}
      :punctuation | :ideograph | :space => break
    }

    at += 1
  }

  hash | 0x8000_0000
}

const longest_heading = 60  // In characters. A longer line is prose, however it begins.
const numerals = "0123456789０１２３４５６７８９〇零一二两兩三四五六七八九十百千万萬 "

// Returns whether the line begins like 第十二章 or 第3回, but not like 第一回合 or 第三章里，.
fn has_chinese_number(line: [Char]) -> Bool {
  if line.first() != '第' { return false }
  digits = line[1..].find_where(c => not numerals.chars.has(c)) else return false
  rest = line[1 + digits..]
  digits > 0 and match rest {
    ['章', next, ..] if kind_of(next) is :ideograph | :letter | :digit =>
      not line.any(c => c is '，' | ',')
    ['章', ..] | ['回' | '节' | '節' | '卷'] => true
    ['回' | '节' | '節' | '卷', next, ..] => next.is_space() or next is '：' | ':' | '、'
    else => false
  }
}

// It may be in capitals or in small letters, but a word such as "did" isn't one.
fn is_roman(text: Str) -> Bool {
  capitals = text.upper_ascii()
  if text != capitals and text != text.lower_ascii() { return false }
  var rest = capitals[capitals.skip(0, "M")..]
  for (one, five, ten) in [("C", "D", "M"), ("X", "L", "C"), ("I", "V", "X")] {
    if rest.starts_with(one + five) or rest.starts_with(one + ten) {
      rest = rest[2..]
      continue
    }

    rest = rest.trim_prefix(five)
    while rest.starts_with(one) { rest = rest[1..] }
  }

  rest.is_empty()
}

// Returns whether the text begins like "12." or "XII.". The full stop may be a Chinese one.
fn has_number_and_stop(text: Str) -> Bool {
  (number, rest) = unicode.split_prefix_where(text, c => c is not '.' | '．' | '。')
  if number.is_empty() or rest.is_empty() { return false }
  number.chars.all(c => unicode.is_digit(c)) or is_roman(unicode.nfkc(number))
}

// Headings aren't counted, since splitting or renumbering chapters changes them.
fn is_heading(text: Str) -> Bool {
  // Where files have been joined, any line may begin with a byte order mark.
  line = unicode.trim(text.trim_prefix("\u{feff}"))
  if line.starts_with("#") { return line.trim_chars("#").starts_with(" ") }
  if line.char_count() > longest_heading { return false }
  is_sentence = line.ends_with(".") or line.contains("。")
  if (line.strip_prefix("Chapter ") else line.strip_prefix("CHAPTER ")) is some(title) {
    return not is_sentence or has_number_and_stop(title)
  }

  not is_sentence and has_chinese_number(line.char_list())
}

// Splits at every line break that Unicode has, since a heading only ends at one.
fn lines_of(text: Str) -> List<Str> {
  var lines = List<Str>(), start = 0, end = 0
  for c in text.chars {
    at = end
    end += c.utf8_size()
    if c is '\n'..='\r' | '\u{85}' | '\u{2028}' | '\u{2029}' {
      lines.push(text[start..at])
      start = end
    }
  }

  lines + [text[start..]]
}

pub fn read(text: Str) -> Prose {
  var words = List<Word>(), follows_pause = List<Bool>(), line_starts = List<Size>()
  for text_line in lines_of(text) {
    if is_heading(text_line) { continue }
    line = text_line.char_list()
    start = words.size
    var at = 0, is_paused = true
    while at < line.size {
      kind = kind_of(line[at])
      if kind is :letter | :digit {
        words.push(read_spaced_word(line, edit at))
      } else {
        if kind is :ideograph { words.push(u32(Int(line[at]))) }
        at += 1
      }

      if words.size > follows_pause.size { follows_pause.push(replace(edit is_paused, false)) }
      if kind is :punctuation { is_paused = true }
    }

    if words.size > start { line_starts.push(start) }
  }

  Prose { words, follows_pause, line_starts }
}
