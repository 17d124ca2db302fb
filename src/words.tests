fn count(text: Str) -> Int { read(text).size() }

test "each Chinese character is a word, and punctuation isn't" {
  expect count("\u{3000}　“你来了？”她说。\n") == 5
  expect count("𠮷野家、二〇二七年") == 8
  expect count("ラーメンを食べた") == 8
  expect count("……——＊＊＊ 🙂 ❤️") == 0
}

test "spaced languages are counted by words" {
  expect count("Don't go — it’s a well-known trap.") == 6
  expect count("wait--no, *really*...yes") == 4
  expect count("1,000 men at 10:30, 3.5 miles") == 6
  expect count("cafe\u{301} soft\u{ad}ware 안녕 하세요 привет") == 5
}

test "Chinese and spaced words can be mixed without spaces" {
  expect count("他买了3部iPhone手机") == 8
}

test "case, punctuation and line endings don't change the words" {
  expect read("\u{feff}It's late,\r\n走吧。").words == read("it’s LATE; 走吧！").words
  expect read("cat").words != read("act").words
}

test "a line with no words in it isn't kept" {
  expect read("# 夜雨\n\n走吧。好。\r\n……\nIt's late.\n").line_starts == [0, 3]
}

test "a part of a text begins a line, and keeps the others that it has" {
  expect read("天黑了。\n雨停了，走吧。\n好。").part(1, 7) == Prose {
    ..read("黑了。\n雨停了，走"),
    follows_pause: [false, false, true, false, false, true],
  }
}

test "headings aren't counted" {
  heading = each(
    "# 夜雨",
    "## The Door ##",
    "第十二章 夜雨",
    "　第 12 章：夜雨！",
    "第一章夜雨",
    "第三回",
    "第三回 夜雨",
    "Chapter Twelve",
    "CHAPTER 3: The Door",
    "\u{feff}# 夜雨",
  )
  expect count("{heading}\n雨停了") == 3
}

test "prose that only looks like a heading is counted" {
  expect count("第一回合他就输了") == 8
  expect count("第三章写完了。") == 6
  expect count("第二天") == 3
  expect count("#1 fan") == 2
  expect count("it was the last\nchapter of her life, and") == 9
  expect count("Chapter and verse were quoted.") == 5
}

test "a pause is noted after punctuation and at the start of a line" {
  expect read("来了，走 now\nthen").follows_pause == [true, false, true, false, true]
}

test "two texts on separate lines have the words of both" (first: Text, second: Text) {
  next = each("", "\u{feff}") + each("", "# 夜雨\n", "第二章 夜雨\n") + second
  expect read("{first}\n{next}").words == read(first).words + read(next).words
}

test "a chapter whose lines end with CR alone isn't all heading" {
  expect count("# 夜雨\r雨停了。\r天亮了。\r") == 6
}

test "a chapter reads the same whichever line break it has" (lines: List<Text>) {
  text = (["# 夜雨", "雨停了", "第二章 渡口"] + lines).join("\n")
  line_break = each("\r\n", "\r", "\u{b}", "\u{c}", "\u{85}", "\u{2028}", "\u{2029}")
  expect read(text.replace("\n", line_break)) == read(text)
}

test "a chapter's number can have a full stop after it" {
  expect count("Chapter 12. Night Rain.\n雨停了") == 3
  expect count("Chapter 12 was never found.") == 5
}

fn roman(number: Int) -> Text {
  hundreds = ["", "C", "CC", "CCC", "CD", "D", "DC", "DCC", "DCCC", "CM"][number / 100 % 10]
  tens = ["", "X", "XX", "XXX", "XL", "L", "LX", "LXX", "LXXX", "XC"][number / 10 % 10]
  ones = ["", "I", "II", "III", "IV", "V", "VI", "VII", "VIII", "IX"][number % 10]
  "{"M".repeat(number / 1000)}{hundreds}{tens}{ones}"
}

test "every chapter number with a full stop begins a heading, whatever follows" {
  for number in 1..4000 {
    for written in ["{number}", roman(number), roman(number).lower_ascii()] {
      for rest in ["", " Night Rain.", "5 was lost.", " 夜雨。"] {
        expect count("Chapter {written}.{rest}") + count("  CHAPTER {written}.{rest}") == 0
      }
    }
  }

  expect count(each("Chapter １２．", "Chapter 12。", "Chapter Ⅻ.", "Chapter IIII.")) == 0
}

test "a heading with a full stop needs a chapter number, and at most 60 characters" {
  expect count(each("Chapter Twelve.", "Chapter CIVIL.", "Chapter did.", "Chapter Mix.")) == 2
  expect count(
    each("chapter 12.", "Chapter 12a.", "Chapter  12.", "Chapter . 12.", "Chapter 12…。")
  ) == 2
  expect count("Chapter 12.{"雨".repeat(48)}。") == 0
  expect count("Chapter 12.{"雨".repeat(49)}。") == 51
}

test "a line with a word straight after its chapter number, and a comma, is prose" {
  (number, size) = each(("第三章", 3), ("第12章", 3), ("　第 １２ 章", 3), ("第一百零三章", 6))
  (next, is_word) = each(
    ("里", true),
    ("の", true),
    ("OK", true),
    ("2", true),
    (" ", false),
    ("\u{3000}", false),
    ("：", false),
    ("“", false),
    ("——", false),
  )

  (mark, is_comma) = each(("，", true), (",", true), ("、", false), ("？", false), ("", false))
  line = "{number}{next}{each("师父{mark}别走", "师父别走{mark}")}"
  expect count(line) == if is_word and is_comma { size + 5 } else { 0 }
  expect count("# {line}") == 0
}

test "a comma straight after the number is no word" {
  expect count(each("第三章，师父别走", "Chapter 3, The Ferry")) == 0
}
