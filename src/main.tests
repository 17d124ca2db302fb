// These tests run the real main on a simulated machine.
import server/scenarios {
  CommandResult, check_all_or_nothing, check_concurrent, move_clock, read_file, read_file_bytes,
  remove_file, run_command, start_command, wait, write_file,
}
import file_details
import sim
import time
import ./desk { passage }
import ./story { a, b, c, d, e }

const first = passage(1, 3000)
const scene = passage(2, 1500)
const second = passage(3, 2500)

// Runs a test's commands on a machine with two chapters in book/.
fn with_book(commands: fn()) {
  scenarios.run(main, autostart: false, () => {
    write_file("book/1.md", first + scene)
    write_file("book/2.md", second)
    commands()
  })
}

// Returns what a command prints after the date.
fn figures(arguments: Str) -> Text {
  result = run_command(arguments)
  expect result.exit_code == 0 and result.stderr == ""
  copy (result.stdout.cut('\n').1 else panic("it printed no date"))
}

// Sets the machine's clock, which is in UTC.
fn set_clock(to: Str) {
  move_clock((time.parse(to) else panic("it's a valid time")) - Clock.now())
}

test "a day of writing, moving and publishing" with scenarios {
  with_book(() => {
    set_clock("2027-01-09T12:00:00Z")
    expect figures("count book").contains("Length    7,000 + 0 added - 0 removed = 7,000")
    write_file("book/1.md", first)
    expect figures("count book").contains("Cut       1,500")
    write_file("book/2.md", scene + second + passage(4, 1200))
    remove_file("book/1.md")
    write_file("book/published/1.md", first)

    expected = """
      Fresh     1,200 of 4,000
      Revised   0 in place of 0
      Cut       0
      Restored  0
      Moved     1,500 in, 1,500 out
      Length    7,000 + 2,700 added - 1,500 removed = 8,200
      Reserve   1 day, from 1 finished installment of 5,200 in all
      Runs out  2027-01-10, 4,000 short, waiting for chapter 3

      """
    expect figures("count book") == expected and figures("show book") == expected
    expect read_file("book/.words-today/today.html")?.contains("Fresh <b>1,200</b>") == true

    move_clock(24h)
    expect figures("show book").contains("Length    8,200 + 0 added - 0 removed = 8,200")
  })
}

test "options are remembered" with scenarios {
  with_book(() => {
    expect figures("count book --daily 1000").contains("7 days, from 2 finished")
    expect figures("count book --installment 2501").contains("4 days, from 1 finished")
    expect figures("show book").contains("4 days, from 1 finished")
    expect run_command("count book --daily 0").exit_code == 2
    expect run_command("count book --day-starts 25:00").exit_code == 2
  })
}

table Folder     | path: Str               | is_ready: Bool | is_published: Bool {
  top            | ""                      | true           | false
  volume         | "卷一/"                 | true           | false
  lookalike      | "unpublished/drafts 2/" | true           | false
  published      | "published/"            | false          | true
  old_volume     | "卷一/已发布/上/"       | false          | true
  old_draft      | "Drafts/已發布/"        | false          | true
  drafts         | "drafts/"               | false          | false
  volume_drafts  | "卷一/草稿/"            | false          | false
  notes          | "笔记/"                 | false          | false
  published_note | "published/Notes/"      | false          | false
  hidden         | ".trash/"               | false          | false
}

// Files often have the same text, which is 18 to 23 words long.
type TextNumber = Int where 0 <= it <= 5
type Shelves = List<(Folder, TextNumber)> where it.size <= 12

test "the reserve is each finished text once, wherever its copies are put" (
  first_run: Shelves,
  second_run: Shelves,
) with scenarios {
  scenarios.run(main, autostart: false, () => {
    write_file("book/cover.png", "")
    for files in [first_run, second_run] {
      paths = List.filled_by(files.size, at => "book/{files[at].0.path}{at}.md")
      for at, (_, number) in files {
        // A copy is one whatever its heading and punctuation.
        write_file(
          paths[at],
          "# {at}\n{passage(number, 18 + number).replace("。", "，".repeat(at))}",
        )
      }

      var count = 0, length = 0
      for number in 2..=5 {
        folders = files.filter(file => file.1 == number).map(file => file.0)
        if folders.any(folder => folder.is_ready)
            and not folders.any(folder => folder.is_published) {
          count += 1
          length += 18 + number
        }
      }

      days = (length / 21).with_noun("day", "days")
      finished = count.with_noun("finished installment", "finished installments")
      expect figures("count book --daily 21 --installment 20")
        .contains("Reserve   {days}, from {finished} of {length} in all")
      expect read_file("book/.words-today/today.html")
          ?.contains("Reserve <b>{days}</b> <small>{finished},")
        == true
      for path in paths { remove_file(path) }
    }
  })
}

fn failure(message: Str) -> CommandResult {
  CommandResult { exit_code: 1, stderr: "words-today: {message}\n" }
}

test "each failure says what's wrong" with scenarios {
  with_book(() => {
    expect run_command("count nowhere") == failure("nowhere: no such file or folder")
    expect run_command(each("show book", "schedule book"))
      == failure("this folder hasn't been counted yet")

    write_file("book/3.txt", [0xd3, 0xea])
    expect run_command("count book")
      == failure("counting can't begin, since 3.txt isn't UTF-8 text")
    write_file("book/3.txt", "雨")
    expect figures("count book").starts_with("Fresh     0 ")
    write_file("book/3.txt", [0xd3, 0xea])
    partial = run_command("count book")
    expect partial.exit_code == 3 and partial.stdout.contains("Cut       0")
    expect partial.stderr == "words-today: not counted yet: 3.txt isn't UTF-8 text\n"

    write_file("book/.words-today/history", "nonsense")
    expect run_command("count book").stderr.contains("history is damaged")
    expect read_file("book/.words-today/history") == "nonsense"
  })
}

// A long chapter makes the second save an update, and a short one makes it a new copy of the book.
fn write_after_counting() {
  if each(false, true) {
    write_file("book/1.md", "雨")
    write_file("book/2.md", "风")
  }

  _ = figures("count book")
  write_file("book/3.md", passage(4, 100))
  _ = figures("count book")
  write_file("book/3.md", passage(4, 100) + passage(5, 50))
}

test "whatever fails, a save is counted once or left for the next run" with scenarios {
  with_book(() => {
    write_after_counting()
    check_all_or_nothing("count book", reads: ["show book"])
  })
}

test "an update that the disk failed to keep isn't built on, even if it couldn't be taken back"
    with scenarios {
  with_book(() => {
    _ = figures("count book")
    write_file("book/3.md", passage(4, 100))
    _ = figures("count book")
    write_file("book/3.md", passage(4, 100) + passage(5, 50))
    faults = "error(Disk.sync_yielding, 4, failed(other)), error(Disk.size, 1, failed(other)), late_power_loss(after_failed_sync, 1)"
    check_all_or_nothing("count book", reads: ["show book"], replay: faults)
  })
}

test "two commands at once act as if one ran after the other" with scenarios {
  with_book(() => {
    write_after_counting()
    other = each("count book --daily 10", "show book")
    check_concurrent("count book", other, reads: ["show book"], busy: ["already being counted"])
  })
}

test "a scene that's moved while the folder is being read isn't counted from half of the move"
    with scenarios {
  with_book(() => {
    _ = figures("count book")
    operation = each(1..=60)
    (_, moved) = sim.pause_at_file_operation(
      operation,
      1m,
      () => run_command("count book"),
      _ => {
        write_file("book/1.md", first)
        write_file("book/2.md", second + scene)
      },
    )

    if operation == 60 { expect moved is none }  // So no operation was left out.
    printed = figures("show book")
    expect printed.contains("7,000 + 0 added - 0 removed")
      or printed.contains("7,000 + 1,500 added - 1,500 removed")
    if moved is not none {
      expect figures("count book")
        .contains("Cut       0\nRestored  0\nMoved     1,500 in, 1,500 out")
    }
  })
}

fn has_printed(process: scenarios.HostProcess, ending: Str) -> Bool {
  process.stdout().ends_with("{ending}\n")
}

test "the watcher counts a save once it has settled, and turns the page at midnight"
    with scenarios {
  with_book(() => {
    watch = start_command("watch book")
    wait(5s)
    expect run_command("count book").stderr.contains("already being counted")

    // The editor empties the file before it writes it.
    write_file("book/2.md", "")
    wait(1s)
    write_file("book/2.md", second + passage(4, 100))
    wait(1s)
    expect has_printed(watch, "fresh 0, revised 0, cut 0, reserve 1 day")
    wait(2s)
    expect has_printed(watch, "fresh 100, revised 0, cut 0, reserve 1 day")
    expect figures("show book").contains("7,000 + 100 added - 0 removed")

    move_clock(24h)
    wait(61s)
    expect read_file("book/.words-today/today.html")?.contains("Fresh <b>0</b>") == true
  })
}

test "an autosave every second doesn't put off the count for ever" with scenarios {
  with_book(() => {
    _watch = start_command("watch book")
    wait(5s)
    for size in 1..=70 {
      write_file("book/3.md", passage(4, size))
      wait(1s)
    }

    expect figures("show book").starts_with("Fresh     6")
  })
}

test "a cut is still recognized after the watcher is killed or loses power" with scenarios {
  with_book(() => {
    _watch = start_command("watch book")
    wait(5s)
    write_file("book/1.md", first)
    wait(5s)
    if each(false, true) { scenarios.kill() } else { scenarios.power_loss() }
    write_file("book/2.md", second + scene)
    expect figures("count book").contains("Moved     1,500 in, 1,500 out")
  })
}

test "a chapter is written, copied and deleted, with the watcher on or off" with scenarios {
  with_book(() => {
    _ = figures("count book")
    is_watched = each(false, true)
    _watch = if is_watched { some(start_command("watch book")) } else { none }
    command = if is_watched { "show book" } else { "count book" }
    wait(5s)
    for name in ["book/2.md", "book/已发布/2.md"] { write_file(name, second + passage(4, 2772)) }
    wait(5s)
    expect figures(command).starts_with("Fresh     2,772 ")
    remove_file(each("book/2.md", "book/已发布/2.md"))
    wait(5s)
    printed = figures(command)
    expect printed.starts_with("Fresh     2,772 ") and printed.contains("5,272 in, 5,272 out")
  })
}

test "a watcher whose history is deleted keeps its figures, though a count begins a new one"
    with scenarios {
  with_book(() => {
    _watch = start_command("watch book")
    wait(5s)
    write_file("book/3.md", passage(4, 100))
    wait(5s)
    for name in ["history", "lock"] { remove_file("book/.words-today/{name}") }
    _ = figures("count book")
    wait(61s)
    expect figures("show book").starts_with("Fresh     100 ")
    expect run_command("count book").stderr.contains("already being counted")
  })
}

test "whichever of its files are deleted, one run is left counting, with all that it knew"
    with scenarios {
  with_book(() => {
    _watch = start_command("watch book")
    wait(5s)
    write_file("book/3.md", passage(4, 100))
    wait(5s)
    for name in ["history", "lock", "today.html"] {
      if each(false, true) { remove_file("book/.words-today/{name}") }
    }

    if each(false, true) { _ = run_command("count book") }
    if each(false, true) { write_file("book/4.md", "雨") }
    wait(61s)
    expect run_command("count book").stderr.contains("already being counted")
    scenarios.kill()
    write_file("book/4.md", "雨")
    expect figures("count book").starts_with("Fresh     101 ")
  })
}

test "a chapter is saved under a new name and the old file deleted, with the watcher on or off"
    with scenarios {
  with_book(() => {
    _ = figures("count book --daily 1000")
    is_watched = each(false, true)
    _watch = if is_watched { some(start_command("watch book")) } else { none }
    wait(5s)
    write_file("book/2-v2.md", second[..second.size - 6] + "雨。" + passage(4, 1000))
    for note in [1, 0] {
      wait(5s)
      printed = figures(if is_watched { "show book" } else { "count book" })
      expect printed.starts_with(
        "Fresh     1,000 of 1,000\nRevised   1 in place of 1\nCut       0\n"
      )
      expect printed.contains("8 days, from 2 finished installments of 8,000")
      page = read_file("book/.words-today/today.html") else panic("it was counted")
      expect page.contains("Reserve <b>8 days</b>") and page.count("left out") == note
      if note == 1 { remove_file("book/2.md") }
    }
  })
}

const scrap = "雨还没有停。"

// Runs a test's commands once these files in book/ have been counted.
fn with_counted(files: [(Str, Str)], commands: fn()) {
  scenarios.run(main, autostart: false, () => {
    write_file("book/cover.png", "")
    for (name, text) in files { write_file("book/{name}", text) }
    _ = figures("count book --daily 70 --installment 30")
    commands()
  })
}

// Returns the schedule without its last line break. 2027-02-01 is a Monday.
fn scheduled(options: Str = "--from 2027-02-01") -> Text {
  result = run_command("schedule book {options}")
  expect result.exit_code == 0 and result.stderr == ""
  result.stdout.strip_suffix("\n") else panic("its last line wasn't ended")
}

fn scheduled_after(count_options: Str) -> Text {
  _ = figures("count book {count_options}")
  scheduled()
}

const four_ready: List<(Str, Str)> = [
  ("published/8.md", e),
  ("9.md", a),
  ("10.md", b),
  ("11.md", c),
  ("12.md", d),
]

const four_scheduled = """
  2027-02-01  41  9.md
  2027-02-01  44  10.md
  2027-02-02  36  11.md
  2027-02-02  34  12.md
  Runs out  2027-02-03, 70 short, waiting for chapter 13
  """

test "each day takes whole chapters, and its excess isn't carried over" with scenarios {
  with_counted(four_ready, () => {
    expect scheduled() == four_scheduled
    expect figures("count book --daily 50").contains("Reserve   3 days")
    expect scheduled() == four_scheduled.replace("70 short", "50 short")
  })
}

test "volumes and chapters can be numbered in Chinese" with scenarios {
  files: List<(Str, Str)> = [
    ("卷一/第九十九章.txt", a),
    ("卷一/第一百章 三更.txt", b),
    ("卷一/第一〇一章.txt", c),
    ("卷二/第１章.txt", d),
    ("卷二/第二章.txt", e),
  ]
  with_counted(files, () => {
    expect scheduled() == """
      2027-02-01  41  卷一/第九十九章.txt
      2027-02-01  44  卷一/第一百章 三更.txt
      2027-02-02  36  卷一/第一〇一章.txt
      2027-02-02  34  卷二/第１章.txt
      Runs out  2027-02-03, 34 short, waiting for chapter 3
      """
  })
}

test "the schedule waits for a draft, a missing chapter or a short one" with scenarios {
  with_counted([("1.md", a), ("2.md", b), ("3.md", c), ("drafts/4.md", d), ("5.md", e)], () => {
    first_day = "2027-02-01  41  1.md\n2027-02-01  44  2.md\n"
    waiting = first_day + "Runs out  2027-02-02, 34 short, waiting for"
    expect figures("show book").contains("Reserve   2 days")
    expect scheduled() == "{waiting} drafts/4.md"
    remove_file("book/drafts/4.md")
    expect scheduled_after("") == "{waiting} chapter 4"
    write_file("book/4.md", scrap)
    expect scheduled_after("") == "{waiting} 4.md"
    write_file("book/4.md", d)
    expect scheduled_after("") == first_day + """
      2027-02-02  36  3.md
      2027-02-02  34  4.md
      Runs out  2027-02-03, 34 short, waiting for chapter 6
      """
  })
}

test "published chapters, copies and old drafts are passed" with scenarios {
  files: List<(Str, Str)> = [
    ("published/1.md", a),
    ("published/7.md", b),
    ("7.md", b),
    ("drafts/7-old.md", scrap),
    ("8.md", c),
    ("8-v2.md", c + d),
    ("10.md", e),
  ]
  with_counted(files, () => {
    expect scheduled() == """
      2027-02-01  70  8-v2.md
      Runs out  2027-02-02, 70 short, waiting for chapter 9
      """
  })
}

test "the schedule waits for a chapter that's only a copy" with scenarios {
  with_counted([("1.md", a), ("2.md", b), ("3.md", b), ("4.md", c), ("5.md", d)], () => {
    first_day = "2027-02-01  41  1.md\n2027-02-01  44  2.md\n"
    expect scheduled() == first_day + "Runs out  2027-02-02, 70 short, waiting for 3.md"
    write_file("book/3.md", e)
    expect scheduled_after("") == first_day + """
      2027-02-02  36  3.md
      2027-02-02  36  4.md
      Runs out  2027-02-03, 36 short, waiting for chapter 6
      """
  })
}

test "backups that the reserve took stop the schedule, until they're in notes" with scenarios {
  backups: List<(Str, Str)> = [("2027-01-08/第1章.md", a), ("2027-01-08/第2章.md", b)]
  with_counted(backups + [("第1章.md", a), ("第2章.md", b), ("第3章.md", c)], () => {
    expect scheduled() == "Runs out  2027-02-01, 70 short, waiting for 第1章.md"
    folder = each("notes", ".backups")
    for (name, text) in backups {
      remove_file("book/{name}")
      write_file("book/{folder}/{name}", text)
    }

    expect scheduled_after("") == """
      2027-02-01  41  第1章.md
      2027-02-01  44  第2章.md
      Runs out  2027-02-02, 34 short, waiting for chapter 4
      """
  })
}

test "a kept copy of a published chapter stops the schedule if their places differ" with scenarios {
  (published, stops) = each(("published/1.md", false), ("published/2026/1.md", true))
  with_counted([(published, a), ("1.md", a), ("2.md", c + d)], () => {
    expect scheduled()
      == if stops {
        "Runs out  2027-02-01, 70 short, waiting for 1.md"
      } else {
        "2027-02-01  70  2.md\nRuns out  2027-02-02, 70 short, waiting for chapter 3"
      }
  })
}

test "a chapter's parts go in order, and a finished file with no number is named" with scenarios {
  with_counted(
    [("1.md", a), ("1-2.md", b), ("1-10.md", c), ("序章.md", e), ("想法.md", scrap)],
    () => {
      expect scheduled_after("--daily 30") == """
        2027-02-01  41  1.md
        2027-02-02  44  1-2.md
        2027-02-03  36  1-10.md
        No number 序章.md
        Runs out  2027-02-04, 30 short, waiting for chapter 2
        """
    },
  )
}

test "an empty folder runs out at once" with scenarios {
  with_counted([], () => {
    expect scheduled() == "Runs out  2027-02-01, 70 short, waiting for chapter 1"
  })
}

test "lengths have commas, a chapter number has none, and a name stays on its line" with scenarios {
  with_counted([("1000\n.md", first), ("序\n.md", second)], () => {
    expect scheduled_after("--daily 2000") == """
      2027-02-01  3,000  1000�.md
      No number 序�.md
      Runs out  2027-02-02, 2,000 short, waiting for chapter 1001
      """
  })
}

test "a bad date is a wrong option, and so is one that the calendar ends too soon after"
    with scenarios {
  with_counted(four_ready, () => {
    result = run_command("schedule book --from={each("2027-02-30", "2027-2-1", "", "9999-12-30")}")
    expect result.exit_code == 2 and result.stdout == ""
    expect scheduled("--from 9999-12-29").contains("Runs out  9999-12-31,")
  })
}

test "the schedule goes by the last count, changes nothing, and works while the watcher runs"
    with scenarios {
  with_counted(four_ready, () => {
    kept = ["history", "today.html"].map(name => read_file_bytes("book/.words-today/{name}"))
    remove_file("book/12.md")
    expect scheduled() == four_scheduled
    expect kept
      == ["history", "today.html"].map(name => read_file_bytes("book/.words-today/{name}"))

    _watch = start_command("watch book")
    wait(5s)
    expect scheduled().ends_with("2027-02-02, 34 short, waiting for chapter 12")
  })
}

test "release days are remembered, and nothing is owed on the others" with scenarios {
  with_counted(four_ready, () => {
    expected = """
      2027-02-04  41  9.md
      2027-02-04  44  10.md
      2027-02-08  36  11.md
      2027-02-08  34  12.md
      Runs out  2027-02-11, 70 short, waiting for chapter 13
      """
    if each(false, true) {
      _ = figures("count book --release-days thu,mon")
    } else {
      _watch = start_command("watch book --release-days thu,mon")
      wait(5s)
      scenarios.kill()
    }

    expect figures("count book").contains("Reserve   2 days")
    expect scheduled("--from 2027-02-02") == expected
    expect run_command("schedule book --from 9999-12-31").exit_code == 2  // It's a Friday.

    for command in ["count", "watch"] {
      for days in ["mon,funday", ""] {
        expect run_command("{command} book --daily 1 --release-days={days}").exit_code == 2
      }
    }

    expect scheduled("--from 2027-02-02") == expected
    expect scheduled_after("--release-days all") == four_scheduled
  })
}

// Expects `schedule`, `show` and the page to agree on when the four chapters run out.
fn expect_to_run_out(date: Str) {
  line = "Runs out  {date}, 50 short, waiting for chapter 13"
  expect scheduled("").ends_with(line) and figures("show book").ends_with("\n{line}\n")
  expect read_file("book/.words-today/today.html")?.contains(line) == true
}

test "a count ends with when the chapters run out, from today" with scenarios {
  with_counted(four_ready, () => {
    set_clock("2027-01-09T12:00:00Z")
    expect figures("count book --daily 50")
      .ends_with("in all\nRuns out  2027-01-11, 50 short, waiting for chapter 13\n")
    expect_to_run_out("2027-01-11")
  })
}

test "the schedule moves on when the writer's day does" with scenarios {
  with_counted(four_ready, () => {
    set_clock("2027-01-10T03:50:00Z")
    _watch = start_command("watch book --daily 50 --day-starts 04:00")
    wait(9m)
    expect_to_run_out("2027-01-11")
    wait(3m)
    expect_to_run_out("2027-01-12")
  })
}

test "the schedule starts on the later day while that stays open" with scenarios {
  with_counted(four_ready, () => {
    set_clock("2027-01-10T01:00:00Z")
    write_file("book/想法.md", scrap)
    _ = figures("count book --daily 50")
    expect run_command("count book --day-starts 04:00").stdout.starts_with("2027-01-10\n")
    expect_to_run_out("2027-01-12")
  })
}

const five_ready: List<(Str, Str)> = [
  ("1.md", a),
  ("2.md", b),
  ("3.md", c),
  ("4.md", d),
  ("5.md", e),
]

const long_monday = """
  2027-02-01  41  1.md
  2027-02-01  44  2.md
  2027-02-01  36  3.md
  2027-02-02  34  4.md
  2027-02-02  36  5.md
  Runs out  2027-02-03, 70 short, waiting for chapter 6
  """

test "a release day can owe more than the others" with scenarios {
  with_counted(five_ready, () => {
    expect scheduled_after("--release-days mon=100,tue,wed") == long_monday
    expect scheduled_after("--release-days mon,tue=110") == """
      2027-02-01  41  1.md
      2027-02-01  44  2.md
      Runs out  2027-02-02, 4 short, waiting for chapter 6
      """
  })
}

test "a release day can owe less, and the goal for fresh writing stays" with scenarios {
  with_counted(five_ready, () => {
    set_clock("2027-02-0{each(1..=7)}T12:00:00Z")
    expect figures("count book --release-days thu=120,mon=40").starts_with("Fresh     0 of 70\n")
    expect read_file("book/.words-today/today.html")?.contains("<small>70 to go") == true
    expect scheduled() == """
      2027-02-01  41  1.md
      2027-02-04  44  2.md
      2027-02-04  36  3.md
      2027-02-04  34  4.md
      2027-02-04  36  5.md
      Runs out  2027-02-08, 40 short, waiting for chapter 6
      """
  })
}

test "only a day with no amount follows --daily, and a new list replaces the amounts"
    with scenarios {
  with_counted(five_ready, () => {
    _ = figures("count book --release-days mon=100,tue,wed")
    expect scheduled_after("--daily 80") == """
      2027-02-01  41  1.md
      2027-02-01  44  2.md
      2027-02-01  36  3.md
      Runs out  2027-02-02, 10 short, waiting for chapter 6
      """
    expect scheduled_after("--release-days {each("mon,tue,wed", "all")}") == """
      2027-02-01  41  1.md
      2027-02-01  44  2.md
      2027-02-02  36  3.md
      2027-02-02  34  4.md
      2027-02-02  36  5.md
      Runs out  2027-02-03, 80 short, waiting for chapter 6
      """
  })
}

test "a repeated amount is ignored, and a wrong one changes nothing" with scenarios {
  with_counted(five_ready, () => {
    expect scheduled_after("--release-days mon=100,tue,mon=100,wed") == long_monday
    for days in ["sat=0", "sat=", "sat=lots", "all=100", "sat=90,sat=100", "sat,sat=70"] {
      for command in ["count", "watch", "count --daily 1"] {
        expect run_command("{command} book --release-days {days}").exit_code == 2
      }

      expect scheduled() == long_monday
    }
  })
}

test "every `Runs out` line goes by that day's amount, and so does the page" with scenarios {
  with_counted(four_ready, () => {
    set_clock("2027-01-09T12:00:00Z")  // It's a Saturday.
    _watch = start_command("watch book --release-days sat=100,sun=84,mon")
    wait(5s)
    expect_to_run_out("2027-01-10")
    page = read_file("book/.words-today/today.html") else panic("it was counted")
    expect page.contains("<time>2027-01-09</time></td><td>36</td><td>11.md</td></tr>\n</table>")
    scenarios.kill()
    expect figures("count book").ends_with("2027-01-10, 50 short, waiting for chapter 13\n")
  })
}

test "the reserve's days go by the amounts too, from today" with scenarios {
  with_counted(five_ready, () => {
    set_clock("2027-02-01T12:00:00Z")
    page = "book/.words-today/today.html"
    expect read_file(page)?.contains("5 finished installments, at 70 a day") == true
    expect figures("count book --release-days mon=200,tue=30,wed=30").contains("Reserve   0 days,")

    watch = start_command("watch book")
    move_clock(24h)
    wait(61s)
    expect has_printed(watch, "reserve 2 days")
      and figures("show book").contains("Reserve   2 days,")
    scenarios.kill()

    expect figures("count book --release-days tue=30,wed=30").contains("Reserve   6 days,")
    expect scheduled("").lines().size == 5 + 1
    expect read_file(page)
        ?.contains("<b>6 days</b> <small>5 finished installments, at what each day owes")
      == true
  })
}

fn rename(from: Path, to: Path) {
  scenarios.main_host().edit_disk(disk => {
    with Fs = edit disk { expect Fs.rename(:path(from), :path(to)) is :done }
  })
}

fn make_link(target: Path, at: Path) {
  scenarios.main_host().edit_disk(disk => {
    with Fs, Disk, FileInfo, FileControl = edit disk {
      file_details.make_symlink(target, at) catch _ { panic("the name is free") }
    }
  })
}

// How the watched path comes to lead to the book in x/, and where the two books are afterward.
table Swap | watched: Str | own: Str      | other: Str {
  link     | "current"    | "w/novel"     | "x/novel"
  parent   | "w/novel"    | "w.old/novel" | "w/novel"
}

fn Swap.make(self) {
  if self is :link {
    make_link("x/novel", "next")
    rename("next", "current")
  } else {
    rename("w", "w.old")
    rename("x", "w")
  }
}

// Runs a test's commands on a machine with w/novel, which `current` leads to, and x/novel.
fn with_two_books(commands: fn()) {
  scenarios.run(main, autostart: false, () => {
    set_clock("2027-01-09T12:00:00Z")
    write_file("w/novel/1.md", a)
    write_file("x/novel/cover.png", "")
    _ = figures("count x/novel --daily 70 --release-days mon,sat=8000")
    write_file("x/novel/1.md", "The ferry had gone.")
    _ = figures("count x/novel")
    make_link("w/novel", "current")
    commands()
  })
}

fn files_in(folder: Str) -> List<(Text, List<u8>)> {
  files = scenarios.main_host().edit_disk(disk => copy disk.files)
  files.keys().sorted().filter_map(path => {
    path.strip_prefix("{folder}/").map(name => (copy name, copy files[path]))
  })
}

const folder_gone = "words-today: the manuscript's folder was moved or removed\n"

test "a watcher ends once its path leads to another book, and leaves that alone" with scenarios {
  with_two_books(() => {
    swap = each(Swap.all)
    before = files_in("x/novel")
    expect before.size == 6
    watch = start_command("watch {swap.watched}")
    wait(5s)
    swap.make()
    wait(61s)
    expect figures("show {swap.other}").starts_with("Fresh     4 of 70\n")
    expect files_in(swap.other) == before
    expect watch.exit_code() == 1 and watch.stderr() == folder_gone
  })
}

test "whenever its path changes, it neither writes to the other book nor counts that"
    with scenarios {
  with_two_books(() => {
    (swap, operation) = (each(Swap.all), each(1..=100))
    if each(false, true) {
      for name in ["history", "lock"] { remove_file("x/novel/.words-today/{name}") }
    }

    // It's about to count a save, and may have its own history to write again.
    before = files_in("x/novel")
    watch = start_command("watch {swap.watched}")
    wait(5s)
    write_file("w/novel/1.md", a + b)
    if each(false, true) {
      for name in ["history", "lock"] { remove_file("w/novel/.words-today/{name}") }
    }

    (_, swapped) = sim.pause_at_file_operation(operation, 1m, () => wait(5s), _ => swap.make())
    if operation == 100 { expect swapped is none }  // So no operation was left out.
    if swapped is none { return }
    wait(61s)
    expect files_in(swap.other) == before
    expect watch.exit_code() == 1 and watch.stderr() == folder_gone
    expect figures("count {swap.own}").contains("\nCut       0\n")
  })
}

test "the schedule waits for an unfinished second part, but not for a draft of the first"
    with scenarios {
  with_counted([("1.md", a), ("2.md", b), ("3.md", c), ("drafts/3-2.md", e), ("4.md", d)], () => {
    first_day = "2027-02-01  41  1.md\n2027-02-01  44  2.md\n"
    waiting = first_day + "Runs out  2027-02-02, 70 short, waiting for"
    expect figures("show book").contains("Reserve   2 days")
    expect scheduled() == "{waiting} drafts/3-2.md"
    rename("book/drafts/3-2.md", "book/drafts/3.md")
    expect scheduled_after("") == first_day + """
      2027-02-02  36  3.md
      2027-02-02  34  4.md
      Runs out  2027-02-03, 70 short, waiting for chapter 5
      """
    write_file("book/3-2.md", "“为什么？”")
    expect scheduled_after("") == "{waiting} 3-2.md"
  })
}

test "a line of the story that begins like a heading is counted" with scenarios {
  with_counted([("1.md", a)], () => {
    prose = "{a}第三章里写的那件事，你还记得吗？\n"
    for text in [prose, "{prose}第三章 师父，别走！\n第四章渡口\n# 第五章师父，别走\n"] {
      write_file("book/1.md", text)
      printed = figures("count book")
      expect printed.starts_with("Fresh     14 ") and printed.contains(" removed = 55\n")
    }
  })
}
