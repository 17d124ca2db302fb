import random
import ./desk { Desk, passage }
import ./story { a, b, c, c2, d, e }

const small = Plan { daily: 40, installment: 20 }
const monday = time.Date { year: 2027, month: 2, day: 1 }

fn chapters_in(files: [(Str, Str)]) -> List<Chapter> { survey(Desk(files).book.chapters, small) }

test "only finished, unpublished chapters are in reserve" {
  chapters = chapters_in([
    ("published/1.md", passage(1, 500)),
    ("3.md", passage(3, 99)),
    ("2.md", passage(2, 20)),
    ("4.md", passage(4, 19)),
    ("drafts/5.md", passage(5, 500)),
  ])
  expect chapters.map(chapter => chapter.standing)
    == [:draft, :published, :finished, :finished, :too_short]
  expect reserve_of(chapters, small, monday) == Reserve { installments: 2, length: 119, days: 2 }
}

test "a copy of a published or finished chapter isn't in reserve" {
  (first, second) = (passage(1, 40), passage(2, 40))
  chapters = chapters_in([
    ("1.md", first),
    ("published/1.md", first),
    ("2 (conflicted copy).md", second),
    ("2.md", second),
    ("drafts/2.md", second),
  ])
  expect reserve_of(chapters, small, monday) == Reserve { installments: 1, length: 40, days: 1 }
}

test "an empty manuscript has no reserve" {
  expect reserve_of([], Plan { daily: 1 }, monday)
    == Reserve { installments: 0, length: 0, days: 0 }
}

// Returns the reserve's days, at 70 a day, from this many days after a Monday.
fn days_in(length: Size, days: Str, offset: Int) -> Int {
  release_days = plan.ReleaseDays.read(days) else panic("they're days")
  start = monday.plus_days(offset) else panic("it's in the calendar")
  chapters = [Chapter { name: "1.md", length, standing: :finished }]
  reserve_of(chapters, Plan { daily: 70, release_days }, start).days
}

test "with no amounts, the release days and the date make no difference" (length: Size) {
  expect days_in(length, each("all", "thu", "mon,sun"), each(0..7)) == length / 70
}

test "a day with its own amount takes that much, when its turn comes" {
  expect [0, 1, 5, 6].map(offset => days_in(209, "mon,sat=140,sun=140", offset)) == [1, 1, 1, 1]
  expect [0, 1, 5, 6].map(offset => days_in(210, "mon,sat=140,sun=140", offset)) == [2, 1, 1, 2]
  expect [0, 1].map(offset => days_in(3 * 80 + 69, "mon,sat=10", offset)) == [6, 7]
}

test "amounts can be too large to add up, or very small" {
  most = Int.max_value()
  expect days_in(1000, "mon,tue={most},wed={most},thu", 0) == 1
  expect days_in(1 << 50, "mon=1,fri=1", each(0..7)) == 1 << 50
}

const brief = Plan { daily: 30, installment: 30 }

fn stock_in(files: [(Str, Str)]) -> Reserve {
  reserve_of(survey(Desk(files).book.chapters, brief), brief, monday)
}

test "a chapter that was mended as it was published isn't in reserve" {
  expect stock_in([("1.md", a + b + c), ("2.md", d), ("published/1.md", a + b + c2)])
    == Reserve { installments: 1, length: 34, days: 1 }
}

test "of a chapter and its conflicted copy, the longer is in reserve" {
  expect stock_in([("1.md", a + b + c), ("1 - 副本.md", a + b + c2 + d)])
    == Reserve { installments: 1, length: 155, days: 5 }
}

test "runs in different chapters add up, but not those in one that's left out" {
  expect stock_in([
    ("published/1.md", a),
    ("published/2.md", b),
    ("3.md", a + b + c),
    ("4.md", a + c + d),
  ]) == Reserve { installments: 1, length: 111, days: 3 }
}

test "a chapter of which just half is repeated counts in full" {
  expect stock_in([("published/1.md", c), ("2.md", c + e)])
    == Reserve { installments: 1, length: 72, days: 2 }
}

// Returns the characters of a chapter, which is pieced together from a few passages.
fn patchwork(edit rng: random.Rng) -> List<Char> {
  var text = List<Char>()
  for _ in 0..1 + rng.below(4) {
    source = passage(rng.below(6), 30).replace("。", "").char_list()
    text.extend(source[5 * rng.below(3)..][..[5, 9, 10, 11, 20][rng.below(5)]])
  }

  text
}

// Returns whether readers who've had these texts would find nothing new in another, or too little.
fn is_stale(text: [Char], had: [List<Char>]) -> Bool {
  var repeated = Set<Int>()
  for start in 0..text.size - 9 {
    is_had =
      had.any(other => any at in 0..other.size - 9 { other[at..][..10] == text[start..][..10] })
    if is_had {
      repeated.extend(List.filled_by(10, offset => start + offset))
    }
  }

  had.any(other => other == text) or 2 * repeated.size > text.size
}

test "readers are promised just the chapters that are at least half new to them" (seed: u32) {
  var rng = random.new(seed)
  for _ in 0..10 {
    files = List.filled_by(8, at => {
      ("{["", "", "", "published/", "drafts/"][rng.below(5)]}{at}", patchwork(edit rng))
    })

    shortest = 1 + rng.below(15)
    var had = files.filter(file => file.0.starts_with("published/")).map(file => file.1)
    var expected = Set<Text>()
    for (name, text) in files.sorted_by(file => -file.1.size) {
      if name.contains("/") or text.size < shortest or is_stale(text, had) { continue }
      had.push(text)
      expected.add(name)
    }

    var chapters: Chapters = Map()
    for (name, text) in reverse files {
      chapters[name] = words.read(text.map(character => "{character}").join(""))
    }

    finished = survey(chapters, Plan { installment: shortest })
      .filter(chapter => chapter.standing == :finished)
    expect Set.of(finished.map(chapter => chapter.name)) == expected
  }
}
