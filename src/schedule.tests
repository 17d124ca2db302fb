// A slow model of the schedule. It's told each file's numbers, and doesn't read them from its name.
import random
import ./plan { ReleaseDays }
import ./reserve { Standing }
import ./summary

data File { volume: List<Int>, own: List<Int>, chapter: Chapter }

const in_chinese: List<Str> = ["八", "九", "十", "十一", "一二", "十三"]
const in_full_width: List<Str> = ["８", "９", "１０", "１１", "１２", "１３"]

// The numbers are from 8 to 13, so that their order as text is wrong.
fn draw_numbers(edit rng: random.Rng, count: Int, choices: Int) -> (List<Int>, List<Text>) {
  var values = List<Int>(), names = List<Text>()
  for _ in 0..count {
    at = rng.below(choices)
    styles: List<Text> = [
      "{at + 8}-",
      "0{at + 8} ",
      "第{in_chinese[at]}章",
      "卷{in_chinese[at]}",
      "v{in_full_width[at]}.",
    ]
    values.push(at + 8)
    names.push(styles[rng.below(styles.size)])
  }

  (values, names)
}

fn draw_file(edit rng: random.Rng, at: Int) -> File {
  (volume, folders) = draw_numbers(edit rng, [0, 0, 0, 1, 1, 2][rng.below(6)], 3)
  (own, parts) = draw_numbers(edit rng, [0, 1, 1, 1, 1, 2, 2, 3][rng.below(8)], 6)
  name = "{folders.map(folder => "{folder}/").join("")}{parts.join("")}{Char(u8(97 + at))}.md"
  standing = if rng.below(2) == 0 { Standing.finished } else { Standing.all[rng.below(6)] }
  File { volume, own, chapter: Chapter { name, length: 1 + rng.below(6), standing } }
}

// Returns a file with the same name as another, in a folder of its own that has no number.
fn draw_namesake(edit rng: random.Rng, other: File, at: Int) -> File {
  name = "{Char(u8(97 + at))}/{other.chapter.name}"
  standing = Standing.all[rng.below(6)]
  File { ..other, chapter: Chapter { name, length: 1 + rng.below(6), standing } }
}

fn last_part(name: Str) -> Str { name.split('/').last() else name }

// Returns what goes out, and what's awaited.
fn model_lineup(files: [File]) -> (List<Chapter>, Text) {
  in_order = files
    .filter(file => not file.own.is_empty())
    .sorted_by(file => (file.volume, file.own, file.chapter.name))
  var out = List<Chapter>(), passed = List<(List<Int>, Int)>()
  for place, group in in_order.group_by(file => (file.volume, file.own[0])) {
    here = group.map(file => file.chapter)
    is_published = here.any(chapter => chapter.standing == :published)
    finished = here.filter(chapter => chapter.standing == :finished)
    previous = passed.last_where(other => other.0 == place.0)
    if not is_published and previous is some((_, number)) and place.1 > number + 1 { break }
    if here.all(chapter => chapter.standing is :duplicate | :repeated) {
      return (out, here[0].name)
    }

    unfinished = here.first_where(chapter => {
      chapter.standing is :draft | :too_short
        and finished.all(other => last_part(other.name) != last_part(chapter.name))
    })

    if not is_published and unfinished is some(chapter) { return (out, chapter.name) }
    out.extend(finished)
    passed.push(place)
  }

  (out, "chapter {(passed.last()?.1 else 0) + 1}")
}

const day_names: List<Str> = ["mon", "tue", "wed", "thu", "fri", "sat", "sun"]

// Returns the date this many days after Monday, 2027-12-27.
fn date_at(offset: Int) -> time.Date {
  time.Date.of(2027, 12, 27)?.plus_days(offset) else panic("it's in the calendar")
}

// `owed` has the amount for each release day, by its name.
fn model_text(files: [File], owed: Map<Text, Int>, start: Int) -> Text {
  (out, awaited) = model_lineup(files)
  var left = copy out, lines = List<Text>(), offset = start
  loop {
    if owed.get(day_names[offset % 7]) is some(amount) {
      if left.sum(chapter => chapter.length) < amount { break }
      var length = 0
      while length < amount {
        chapter = left.remove(0)
        length += chapter.length
        lines.push("{date_at(offset)}  {chapter.length}  {chapter.name}")
      }
    }

    offset += 1
  }

  for file in files.sorted_by(file => file.chapter.name) {
    if file.own.is_empty() and file.chapter.standing == :finished {
      lines.push("No number {file.chapter.name}")
    }
  }

  short = owed[day_names[offset % 7]] - left.sum(chapter => chapter.length)
  lines.push("Runs out  {date_at(offset)}, {short} short, waiting for {awaited}")
  lines.join("\n")
}

// Returns a plan in which none, some or all of the days have amounts, and what each day owes.
fn draw_plan(edit rng: random.Rng) -> (Plan, Map<Text, Int>) {
  (daily, share) = (1 + rng.below(10), rng.below(3))
  amounts =
    List.filled_by(7, _ => if rng.below(2) < share { some(1 + rng.below(12)) } else { none })
  var items = List<Text>(), owed = Map<Text, Int>()
  for _ in 0..1 + rng.below(9) {
    day = rng.below(7)
    items.push(day_names[day] + (amounts[day].map(amount => "={amount}") else ""))
    owed[day_names[day]] = amounts[day] else daily
  }

  release_days = ReleaseDays.read(items.join(",")) else panic("they're days")
  (Plan { daily, release_days }, owed)
}

test "the printed schedule is the model's" (seed: u32) {
  var rng = random.new(seed)
  for _ in 0..50 {
    var files = List<File>()
    for at in 0..rng.below(27) {
      if rng.chance(0.3) and rng.choice(files) is some(other) {
        files.push(draw_namesake(edit rng, other, at))
      } else {
        files.push(draw_file(edit rng, at))
      }
    }

    (promise, owed) = draw_plan(edit rng)
    start = rng.below(70)
    coming = make(files.map(file => file.chapter), promise, date_at(start))
    expect summary.schedule_text(coming) == model_text(files, owed, start)
  }
}

test "the reserve has the days that it can fill, and the schedule lists no more" (seed: u32) {
  var rng = random.new(seed)
  for _ in 0..50 {
    chapters = List.filled_by(rng.below(27), at => {
      Chapter { name: "{at}.md", length: 1 + rng.below(9), standing: :finished }
    })

    (promise, owed) = draw_plan(edit rng)
    start = rng.below(70)
    var left = chapters.sum(chapter => chapter.length), days = 0, offset = start
    loop {
      if owed.get(day_names[offset % 7]) is some(amount) {
        if amount > left { break }
        (left, days) = (left - amount, days + 1)
      }

      offset += 1
    }

    expect reserve.reserve_of(chapters, promise, date_at(start)).days == days
    expect make(chapters, promise, date_at(start)).releases.size <= days
  }
}
