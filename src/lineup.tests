import ./reserve { Standing }

// Returns the names that go out, and then what's awaited.
fn outcome(files: [(Str, Standing)]) -> Text {
  chapters = files.map(((name, standing)) => Chapter { name, length: 1, standing })
  found = lineup_of(reading.numbered(chapters))
  awaited = match found.awaited {
    :chapter(number) => "chapter {number}"
    :file(name) => name
  }

  "{found.chapters.map(chapter => chapter.name).join(" ")} | {awaited}"
}

test "with no numbered file, chapter 1 is awaited" {
  expect outcome([]) == " | chapter 1"
  expect outcome([("序章", each(Standing.all))]) == " | chapter 1"
}

test "a missing number stops it, whatever comes next, unless that's published" {
  next = each(Standing.finished, :draft, :too_short, :duplicate, :repeated)
  expect outcome([("1", :finished), ("3", next), ("4", :finished)]) == "1 | chapter 2"
  expect outcome([("1", :finished), ("3", next), ("p/3", :published), ("4", :finished)])
    == "1 {if next == :finished { "3 " } else { "" }}4 | chapter 5"
}

test "a volume may begin at any number, and then has to go on from it" {
  files: List<(Str, Standing)> = [("1/7", :finished), ("3/20", :finished), ("3/1/5", :finished)]
  expect outcome(files) == "1/7 3/20 3/1/5 | chapter 6"
  expect outcome(files + [("3/22", :finished)]) == "1/7 3/20 | chapter 21"
}

test "a place's first unfinished file is awaited, unless one there is published, or finished under its name" {
  unfinished = each(Standing.draft, :too_short)
  files: List<(Str, Standing)> = [
    ("1", :finished),
    ("2", :repeated),
    ("2-10", :draft),
    ("2-9", unfinished),
    ("3", :finished),
  ]
  expect outcome(files) == "1 | 2-9"
  expect outcome(files + [(each("2-1", "2-11", "x/2-10"), :finished)]) == "1 | 2-9"
  expect outcome(files + [("x/2-9", :finished)]) == "1 | 2-10"
  expect outcome(files + [("x/2-9", :finished), ("x/2-10", :finished)])
    == "1 x/2-9 x/2-10 3 | chapter 4"
  expect outcome(files + [("2-11", :published)]) == "1 3 | chapter 4"
}

test "a draft stops it though a later chapter is published, or another volume has its number" {
  expect outcome([("1/1", :draft), (each("1/2", "2/1"), :published), ("2/2", :finished)])
    == " | 1/1"
}

test "a place that has only copies waits for the first of them" {
  (copied, other) = (each(Standing.duplicate, :repeated), each(Standing.duplicate, :repeated))
  files: List<(Str, Standing)> = [
    ("1", :finished),
    ("2-10", other),
    ("2-9", copied),
    ("3", :finished),
    ("4", copied),
  ]
  expect outcome(files) == "1 | 2-9"
  expect outcome(files + [("2-11", :finished)]) == "1 2-11 3 | 4"
  expect outcome(files + [("2-11", :published)]) == "1 3 | 4"
}

test "a file that joins several chapters goes out, and then the second of them is awaited" {
  copied = each(Standing.duplicate, :repeated)
  expect outcome([("1-2", :finished), ("2", copied), ("3", :finished), ("4", copied)]) == "1-2 | 2"
}
