import ./desk { passage }

const a = passage(1, 30) + "\n"
const b = passage(2, 30) + "\n"
const c = passage(3, 30) + "\n"
const phrase = passage(4, 12) + "\n"

// Each stretch is given by its chapter's position, its start and its end.
fn repeats_of(
  texts: [Str],
  stretches: [(Int, Int, Int)],
  rest_counts: Bool = true,
) -> List<Repeat> {
  proses = texts.map(text => words.read(text))
  var chapters = Map<Text, read Prose>()
  for at, prose in proses { chapters["{at}"] = prose }
  given =
    stretches.map(((at, start, end)) => Stretch { chapter: "{at}", span: Span { start, end } })
  find(chapters, given, rest_counts)
}

fn part(stretch: Size, start: Size, end: Size) -> StretchPart {
  StretchPart { stretch, span: Span { start, end } }
}

test "the first stretch answers for the words, wherever it is" {
  expect repeats_of([a, b + a, a + c], [(1, 0, 60), (2, 0, 60), (0, 0, 30)]) == [
    Repeat { part: part(2, 0, 30), original: part(0, 30, 60) },
    Repeat { part: part(1, 0, 30), original: part(0, 30, 60) },
  ]
}

test "a stretch can repeat itself, but not with a short line over and over" {
  expect repeats_of([a + b + a], [(0, 0, 90)])
    == [Repeat { part: part(0, 60, 90), original: part(0, 0, 30) }]
  expect repeats_of(["他点了点头。\n".repeat(20)], [(0, 0, 100)]) == []
}

test "one word is known by the text around it, which may answer for itself" {
  stretches = [(0, 29, 30), (1, 0, 30)]
  word = Repeat { part: part(1, 29, 30), original: part(0, 0, 1) }
  expect repeats_of([a + b, a], stretches)
    == [Repeat { part: part(1, 0, 29), original: none }, word]
  expect repeats_of([a + b, a], stretches, rest_counts: false) == [word]
}

test "a stock phrase is a repeat only if it's all of a stretch" {
  texts = [(a + phrase)[..], (phrase + b)[..]]
  expect repeats_of(texts, [(0, 0, 42), (1, 0, 42)]) == []
  expect repeats_of(texts, [(0, 0, 42), (1, 0, 12)])
    == [Repeat { part: part(1, 0, 12), original: part(0, 30, 42) }]
}

test "two lines that follow a copy don't share the name that they begin with" {
  expect repeats_of(["{a}林晚{b}", "{a}林晚{c}"], [(0, 30, 62), (1, 30, 62)]) == []
  expect repeats_of(["{a}林晚{b}", "{a}林晚！\n{c}"], [(1, 30, 32)]) == []
}
