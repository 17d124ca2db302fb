// The numbers in the name of a file or a folder.
import big { Nat }

// A name can have more digits than an Int holds. These have no leading zeros, so comparing the size
// first puts numbers in order.
pub type Number { size: Size, digits: Text }
pub Number is Ordered

pub Number is Shown {
  fn text(self) -> Text { @digits }
}

pub spec fn Number.value(self) -> Int { value_of_digits(@digits, 10) }

pub fn Number.new(n: u64) -> Number {
  claim result.value() == n

  number_of(Nat.from_u64(n))
}

fn number_of(n: Nat) -> Number {
  claim result.value() == n.value()

  digits = n.decimal()
  Number { size: digits.size, digits }
}

fn Number.to_nat(self) -> Nat {
  claim result.value() == @value()

  Nat.parse_decimal(@digits, @size) else panic("a number is all digits")
}

pub fn Number.next(self) -> Number {
  claim result.value() == @value() + 1

  number_of(@to_nat().add(Nat.from_u64(1)))
}

pub fn Number.is_over(self, other: Number) -> Bool {
  claim result == (@value() > other.value())

  @to_nat().compare(other.to_nat()) > 0
}

type Numeral = digit(u64) | unit(u64) | myriad

fn arabic_numeral(c: Char) -> Numeral? {
  match c {
    '0'..='9' => :digit(u64(Int(c) - Int('0')))
    '０'..='９' => :digit(u64(Int(c) - Int('０')))
    else => none
  }
}

fn chinese_numeral(c: Char) -> Numeral? {
  match c {
    '〇' | '○' | '零' => :digit(0)
    '一' | '壹' => :digit(1)
    '二' | '两' | '兩' | '贰' | '貳' => :digit(2)
    '三' | '叁' | '參' => :digit(3)
    '四' | '肆' => :digit(4)
    '五' | '伍' => :digit(5)
    '六' | '陆' | '陸' => :digit(6)
    '七' | '柒' => :digit(7)
    '八' | '捌' => :digit(8)
    '九' | '玖' => :digit(9)
    '十' | '拾' => :unit(10)
    '廿' => :unit(20)
    '卅' => :unit(30)
    '百' | '佰' => :unit(100)
    '千' | '仟' => :unit(1000)
    '万' | '萬' => :myriad
    else => none
  }
}

// A unit with nothing before it stands for one of it, as in 十二 and 一千零十.
fn times_unit(count: Nat, unit: u64) -> Nat {
  if count.is_zero() { Nat.from_u64(unit) } else { count.mul(Nat.from_u64(unit)) }
}

// Digits in a row are read by their positions, so 一〇三 and 一百零三 are both 103.
fn value_of(run: [Numeral]) -> Nat {
  var total = Nat.zero(), digits = Nat.zero()
  for numeral in run {
    (total, digits) = match numeral {
      :digit(digit) => (total, digits.mul(Nat.from_u64(10)).add(Nat.from_u64(digit)))
      :unit(unit) => (total.add(times_unit(digits, unit)), Nat.zero())
      :myriad => (times_unit(total.add(digits), 10_000), Nat.zero())
    }
  }

  total.add(digits)
}

// Returns the numerals that the text begins with.
fn leading(text: [Char], numeral_of: fn(Char) -> Numeral?) -> List<Numeral> {
  var run = List<Numeral>()
  for c in text { run.push(numeral_of(c) else break) }
  run
}

// A number is a run of digits, or of Chinese numerals straight after 第 or 卷.
pub fn find_all(name: Str) -> List<Number> {
  text = name.char_list()
  var found = List<Number>(), at = 0
  while at < text.size {
    var run = leading(text[at..], arabic_numeral)
    if run.is_empty() and at > 0 and text[at - 1] is '第' | '卷' {
      run = leading(text[at..], chinese_numeral)
    }

    if not run.is_empty() { found.push(number_of(value_of(run))) }
    at += max(run.size, 1)
  }

  found
}
