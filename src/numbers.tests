fn found_in(name: Str) -> Text { find_all(name).map(number => "{number}").join(" ") }

test "a run of digits is a number, wherever it is" {
  expect found_in(each("12.md", "012.md", "第１２章.txt", "ch1２.md", "-12.md", "第 12 章")) == "12"
  expect found_in("1-10 v2.5/000.md") == "1 10 2 5 0"
  expect found_in(each("", "序章.md", "第", "第章.md", "①②³.md")) == ""
}

test "Chinese numerals are a number only straight after 第 or 卷" {
  expect found_in("第一百章 三更.txt") == "100"
  expect found_in(each("卷二/第三章", "第二卷第三章", "第二3", "第2卷三")) == "2 3"
  expect found_in(each("三更.txt", "第 三章", "卷/三", "一百章")) == ""
  expect found_in("第2十章") == "2"
}

test "the ways to write a number in Chinese" {
  (numerals, value) = each(
    ("零", 0),
    ("十", 10),
    ("十二", 12),
    ("一十二", 12),
    ("廿一", 21),
    ("卅", 30),
    ("一百一", 101),
    ("一百零三", 103),
    ("一百〇三", 103),
    ("一〇三", 103),
    ("一○三", 103),
    ("一百十", 110),
    ("一百二三", 123),
    ("两百", 200),
    ("一千零十", 1010),
    ("兩千零一十", 2010),
    ("壹仟贰佰叁拾肆", 1234),
    ("伍陆柒捌玖", 56_789),
    ("万", 10_000),
    ("十二萬零三", 120_003),
  )
  expect found_in("第{numerals}章") == "{value}"
}

const chinese_digits = "零一二三四五六七八九".char_list()

// Writes a number in full, as in 一万零二百零三.
fn spelled(n: Int) -> Text {
  var text = "", has_gap = false
  for (unit, name) in [(10_000, "万"), (1000, "千"), (100, "百"), (10, "十"), (1, "")] {
    digit = n / unit % 10
    if digit > 0 {
      text.add("{if has_gap { "零" } else { "" }}{chinese_digits[digit]}{name}")
    }

    has_gap = digit == 0 and not text.is_empty()
  }

  text
}

test "every chapter number up to 21,000 reads back, in full or digit by digit" {
  for n in 1..=21_000 {
    by_digit = "{n}".bytes.map(digit => "{chinese_digits[Int(digit - '0')]}").join("")
    expect find_all("第{spelled(n)}章 卷{by_digit} {n}") == List.filled(3, Number(u64(n)))
  }
}

test "numbers compare by their values, and each has a next" (a: u32, b: u32) {
  expect (Number(a) < Number(b)) == (a < b) and Number(a).next() == Number(u64(a) + 1)
}

test "a number can be as long as a name" {
  [nines, power] = find_all("{"9".repeat(120)} 01{"0".repeat(120)}") else panic("there are two")
  expect nines < power and nines.next() == power
}
