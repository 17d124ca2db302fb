// Makes up text for the random writers. Some tests pin a seed, so changing what's drawn here, or in
// what order, changes what they test.
import random

// With `distinct` characters, two texts are only alike where the writer made them so, and a failure
// can't be chance. With `natural` ones a few are very common, as in a real book.
pub type Wording = distinct | natural

// `first` is the lowest character that it may yet write, and a natural pen has a `vocabulary` of
// that many. A spaced one writes words such as "w12" in place of characters.
pub data Pen {
  wording: Wording,
  first: Int = 0x4e00,
  vocabulary: Int = 3000,
  is_spaced: Bool = false,
}

pub fn character_of(code: Int) -> Char { Char.of(u32(code)) else panic("it's a Chinese character") }

// Many lines begin with the heroine's name.
pub fn opening(edit rng: random.Rng, chance: F64) -> Text {
  if rng.chance(chance) { "林晚" } else { "" }
}

fn Pen.unused(edit self) -> Int { replace(edit @first, @first + 1) }

pub fn Pen.word(edit self, edit rng: random.Rng) -> Text {
  code = match @wording {
    :distinct => @unused()
    :natural => @first + rng.below(if rng.chance(0.3) { min(10, @vocabulary) } else { @vocabulary })
  }

  if @is_spaced { "w{code - @first} " } else { "{character_of(code)}" }
}

// Returns each word with any punctuation after it. `unbroken` is the chance that there's none.
pub fn Pen.words(edit self, edit rng: random.Rng, count: Int, unbroken: F64) -> List<Text> {
  List.filled_by(count, _ => {
    @word(edit rng) + if rng.chance(unbroken) { "" } else { ["，", "。\n"][rng.below(2)] }
  })
}

// Adds words to the start of a line until it has `size`, and ends it.
pub fn Pen.line(edit self, edit rng: random.Rng, take start: Text, size: Int) -> Text {
  for _ in start.char_count()..size { start.add(@word(edit rng)) }
  "{start}。\n"
}

// A distinct pen gives each character another, but for full stops and line breaks.
pub fn Pen.rewrite(edit self, text: Str) -> Text {
  if @wording is :natural { return text }
  var written = ""
  for character in text.chars {
    unused = character_of(@unused())
    written.push_char(if character is '。' | '\n' { character } else { unused })
  }

  written
}
