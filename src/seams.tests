import ./story { a, a2, b, b2, c, d, e, early, rain }
import ./words

// Returns the part of the file that each chapter was found in.
fn located(file: Str, chapters: [Str]) -> List<Text> {
  texts = chapters.map(chapter => words.read(chapter).words)
  locate(words.read(file).words, texts.map(text => text[..])).map(location => match location {
    :found(extent) => "{extent.now.start}..{extent.now.end}"
    :inside => "inside"
    :unknown => "unknown"
  })
}

test "chapters are found in any order, but for a change at their ends" {
  expect located(b2 + d + a2, [a, b, c]) == ["78..119", "0..40", "unknown"]
}

test "a paragraph that went to another chapter is left there" {
  expect located(a + c + d + b[..27] + e, [a + b[..27], c + d + e]) == ["0..41", "41..156"]
}

test "a draft is inside its chapter, and so is a scene that was pasted there" {
  expect located(a + b + c, [a + b + c, a2 + b + c]) == ["0..121", "inside"]
  expect located(a + d + b, [a + b, d]) == ["0..119", "inside"]
  expect located(a + c + d + b, [a + b, c + d]) == ["0..155", "inside"]
}

test "a chapter that's there twice can't be placed" { expect located(a + a, [a]) == ["unknown"] }

fn starts_in(text: Str, before: [Str], late_cuts: LateCuts = LateCuts {}) -> List<Size> {
  (strips, prose) =
    (before.map(strip => Strip { prose: words.read(strip), late_cuts }), words.read(text))
  Seams(strips, prose).starts(prose.line_starts + [prose.size()])
}

test "a seam stays between the same words, even if its line break has gone" {
  expect starts_in(d + a2 + early + early + b, [a + early, early + b]) == [82]
  expect starts_in(a.trim() + b, [a, b]) == [41]
}

test "a new line goes to the side that lost one, or else to the earlier" {
  expect starts_in(a + rain + b, [a, b]) == [47]
  expect starts_in(a + rain + b, [a + early, b]) == [47]
  expect starts_in(a + rain + b, [a, early + b]) == [41]
  expect starts_in(a + rain + b, [a, b], LateCuts { at_start: 7 }) == [41]
  expect starts_in(a + rain + rain + b, [a + early, early + b]) == [47]
}

test "new words stay with the line that they begin" {
  expect starts_in("{a}后来{b}", [a + early, b]) == [41]
}
