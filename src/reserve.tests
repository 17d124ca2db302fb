import ./desk { Desk, passage }
import ./story { a, b, c, c2, d, e }

const small = Plan { daily: 40, installment: 20 }

fn chapters_in(files: [(Str, Str)]) -> List<Chapter> { survey(Desk(files).book.chapters, small) }

test "only finished, unpublished chapters are in reserve" {
  chapters = chapters_in([
    ("published/1.md", passage(1, 500)),
    ("3.md", passage(3, 99)),
    ("2.md", passage(2, 20)),
    ("4.md", passage(4, 19)),
    ("drafts/5.md", passage(5, 500)),
  ])
  expect chapters.map(chapter => chapter.standing)
    == [:finished, :finished, :too_short, :draft, :published]
  expect reserve_of(chapters, 40) == Reserve { installments: 2, length: 119, days: 2 }
}

test "a copy of a published or finished chapter isn't in reserve" {
  (first, second) = (passage(1, 40), passage(2, 40))
  chapters = chapters_in([
    ("1.md", first),
    ("published/1.md", first),
    ("2 (conflicted copy).md", second),
    ("2.md", second),
    ("drafts/2.md", second),
  ])
  expect reserve_of(chapters, 40) == Reserve { installments: 1, length: 40, days: 1 }
}

test "an empty manuscript has no reserve" {
  expect reserve_of([], 1) == Reserve { installments: 0, length: 0, days: 0 }
}

const brief = Plan { daily: 30, installment: 30 }

fn stock_in(files: [(Str, Str)]) -> Reserve {
  reserve_of(survey(Desk(files).book.chapters, brief), brief.daily)
}

test "a chapter that was mended as it was published isn't in reserve" {
  expect stock_in([("1.md", a + b + c), ("2.md", d), ("published/1.md", a + b + c2)])
    == Reserve { installments: 1, length: 34, days: 1 }
}

test "of a chapter and its conflicted copy, the longer is in reserve" {
  expect stock_in([("1.md", a + b + c), ("1 - 副本.md", a + b + c2 + d)])
    == Reserve { installments: 1, length: 155, days: 5 }
}

test "runs in different chapters add up, but not those in one that's left out" {
  expect stock_in([
    ("published/1.md", a),
    ("published/2.md", b),
    ("3.md", a + b + c),
    ("4.md", a + c + d),
  ]) == Reserve { installments: 1, length: 111, days: 3 }
}

test "a chapter of which just half is repeated counts in full" {
  expect stock_in([("published/1.md", c), ("2.md", c + e)])
    == Reserve { installments: 1, length: 72, days: 2 }
}
