// These tests run the real main on a simulated machine. Those of `count` and `show` are here, with
// the helpers that main_faults.tests, main_schedule.tests and main_watch.tests use too.
import file_details
import time
import unix
import server/scenarios {
  CommandResult, move_clock, read_file, remove_file, run_command, write_file,
}
import ./desk { passage }
import ./story { a, b, c, d }

pub const first = passage(1, 3000)
pub const scene = passage(2, 1500)
pub const second = passage(3, 2500)

// Runs a test's commands on a machine that has no files yet.
pub fn with_machine(commands: fn()) { scenarios.run(main, autostart: false, commands) }

// Runs a test's commands on a machine with two chapters in book/.
pub fn with_book(commands: fn()) {
  with_machine(() => {
    write_file("book/1.md", first + scene)
    write_file("book/2.md", second)
    commands()
  })
}

// Runs a test's commands once these files in book/ have been counted.
pub fn with_counted(files: [(Str, Str)], commands: fn()) {
  with_machine(() => {
    write_file("book/cover.png", "")
    for (name, text) in files { write_file("book/{name}", text) }
    _ = figures("count book --daily 70 --installment 30")
    commands()
  })
}

// Returns what a command prints after the date.
pub fn figures(arguments: Str) -> Text {
  result = run_command(arguments)
  expect result.exit_code == 0 and result.stderr == ""
  copy (result.stdout.cut('\n').1 else panic("it printed no date"))
}

// Returns the schedule without its last line break. 2027-02-01 is a Monday.
pub fn scheduled(options: Str = "--from 2027-02-01") -> Text {
  result = run_command("schedule book {options}")
  expect result.exit_code == 0 and result.stderr == ""
  result.stdout.strip_suffix("\n") else panic("its last line wasn't ended")
}

pub fn scheduled_after(count_options: Str) -> Text {
  _ = figures("count book {count_options}")
  scheduled()
}

pub fn has_printed(process: scenarios.HostProcess, ending: Str) -> Bool {
  process.stdout().ends_with("{ending}\n")
}

// Sets the machine's clock, which is in UTC.
pub fn set_clock(to: Str) {
  move_clock((time.parse(to) else panic("it's a valid time")) - Clock.now())
}

pub fn rename(from: Path, to: Path) {
  scenarios.main_host().edit_disk(disk => {
    with Fs = edit disk { expect Fs.rename(:path(from), :path(to)) is :done }
  })
}

pub fn make_link(target: Path, at: Path) {
  scenarios.main_host().edit_disk(disk => {
    with Fs, Disk, FileInfo, FileControl = edit disk {
      file_details.make_symlink(target, at) catch _ { panic("the name is free") }
    }
  })
}

test "a day of writing, moving and publishing" with scenarios {
  with_book(() => {
    set_clock("2027-01-09T12:00:00Z")
    expect figures("count book").contains("Length    7,000 + 0 added - 0 removed = 7,000")
    write_file("book/1.md", first)
    expect figures("count book").contains("Cut       1,500")
    write_file("book/2.md", scene + second + passage(4, 1200))
    remove_file("book/1.md")
    write_file("book/published/1.md", first)

    expected = """
      Fresh     1,200 of 4,000
      Revised   0 in place of 0
      Cut       0
      Restored  0
      Moved     1,500 in, 1,500 out
      Length    7,000 + 2,700 added - 1,500 removed = 8,200
      Reserve   1 day, from 1 finished installment of 5,200 in all
      Runs out  2027-01-10, 4,000 short, waiting for chapter 3

      """
    expect figures("count book") == expected and figures("show book") == expected
    expect read_file("book/.words-today/today.html")?.contains("Fresh <b>1,200</b>") == true

    move_clock(24h)
    expect figures("show book").contains("Length    8,200 + 0 added - 0 removed = 8,200")
  })
}

test "options are remembered" with scenarios {
  with_book(() => {
    expect figures("count book --daily 1000").contains("7 days, from 2 finished")
    expect figures("count book --installment 2501").contains("4 days, from 1 finished")
    expect figures("show book").contains("4 days, from 1 finished")
    expect run_command("count book --daily 0").exit_code == 2
    expect run_command("count book --day-starts 25:00").exit_code == 2
  })
}

table Folder     | path: Str               | is_ready: Bool | is_published: Bool {
  top            | ""                      | true           | false
  volume         | "卷一/"                 | true           | false
  lookalike      | "unpublished/drafts 2/" | true           | false
  published      | "published/"            | false          | true
  old_volume     | "卷一/已发布/上/"       | false          | true
  old_draft      | "Drafts/已發布/"        | false          | true
  drafts         | "drafts/"               | false          | false
  volume_drafts  | "卷一/草稿/"            | false          | false
  notes          | "笔记/"                 | false          | false
  published_note | "published/Notes/"      | false          | false
  hidden         | ".trash/"               | false          | false
}

// Files often have the same text, which is 18 to 23 words long.
type TextNumber = Int where 0 <= it <= 5
type Shelves = List<(Folder, TextNumber)> where it.size <= 12

test "the reserve is each finished text once, wherever its copies are put" (
  first_run: Shelves,
  second_run: Shelves,
) with scenarios {
  with_machine(() => {
    write_file("book/cover.png", "")
    for files in [first_run, second_run] {
      paths = List.filled_by(files.size, at => "book/{files[at].0.path}{at}.md")
      for at, (_, number) in files {
        // A copy is one whatever its heading and punctuation.
        write_file(
          paths[at],
          "# {at}\n{passage(number, 18 + number).replace("。", "，".repeat(at))}",
        )
      }

      var count = 0, length = 0
      for number in 2..=5 {
        folders = files.filter(file => file.1 == number).map(file => file.0)
        if folders.any(folder => folder.is_ready)
            and not folders.any(folder => folder.is_published) {
          count += 1
          length += 18 + number
        }
      }

      days = (length / 21).with_noun("day", "days")
      finished = count.with_noun("finished installment", "finished installments")
      expect figures("count book --daily 21 --installment 20")
        .contains("Reserve   {days}, from {finished} of {length} in all")
      expect read_file("book/.words-today/today.html")
          ?.contains("Reserve <b>{days}</b> <small>{finished},")
        == true
      for path in paths { remove_file(path) }
    }
  })
}

fn failure(message: Str) -> CommandResult {
  CommandResult { exit_code: 1, stderr: "words-today: {message}\n" }
}

test "each failure says what's wrong" with scenarios {
  with_book(() => {
    expect run_command("count nowhere") == failure("nowhere: no such file or folder")
    expect run_command(each("show book", "schedule book"))
      == failure("this folder hasn't been counted yet")

    write_file("book/3.txt", [0xd3, 0xea])
    expect run_command("count book")
      == failure("counting can't begin, since 3.txt isn't UTF-8 text")
    write_file("book/3.txt", "雨")
    expect figures("count book").starts_with("Fresh     0 ")
    write_file("book/3.txt", [0xd3, 0xea])
    partial = run_command("count book")
    expect partial.exit_code == 3 and partial.stdout.contains("Cut       0")
    expect partial.stderr == "words-today: not counted yet: 3.txt isn't UTF-8 text\n"

    write_file("book/.words-today/history", "nonsense")
    expect run_command("count book").stderr.contains("history is damaged")
    expect read_file("book/.words-today/history") == "nonsense"
  })
}

test "a line of the story that begins like a heading is counted" with scenarios {
  with_counted([("1.md", a)], () => {
    prose = "{a}第三章里写的那件事，你还记得吗？\n"
    for text in [prose, "{prose}第三章 师父，别走！\n第四章渡口\n# 第五章师父，别走\n"] {
      write_file("book/1.md", text)
      printed = figures("count book")
      expect printed.starts_with("Fresh     14 ") and printed.contains(" removed = 55\n")
    }
  })
}

test "a numbered volume, section or round is a heading, unless words run on from it"
    with scenarios {
  with_counted([("1.md", a)], () => {
    headings = "{a}第二卷 风起\n第三节：渡口\n第四回、夜雨\n"
    for (text, fresh, length) in [(headings[..], 0, 41), ("{headings}第三节课下课了\n", 7, 48)] {
      write_file("book/1.md", text)
      printed = figures("count book")
      expect printed.starts_with("Fresh     {fresh} ") and printed.contains(" removed = {length}\n")
    }
  })
}

test "a link to a file or a folder adds nothing to the manuscript" with scenarios {
  with_counted([("1.md", a), ("notes/x/2.md", b)], () => {
    make_link("notes/x/2.md", "book/2.md")
    make_link("notes/x", "book/more")
    expect figures("count book").contains("Length    41 + 0 added - 0 removed = 41\n")
  })
}

// This is the story's line c.
const c_in_gb18030: [u8] = embed "samples/gb18030.txt"

test "a chapter that isn't UTF-8 stays as it was, and is counted once it can be read"
    with scenarios {
  with_counted([("1.md", a), ("2.md", b)], () => {
    write_file("book/2.md", c_in_gb18030)
    write_file("book/3.md", d)
    partial = run_command("count book")
    expect partial.exit_code == 3
    expect partial.stderr == "words-today: not counted yet: 2.md isn't UTF-8 text\n"
    expect ["\nFresh     34 ", "\nCut       0\n", " = 119\n"].all(
      part => partial.stdout.contains(part)
    )
    expect scheduled() == """
      2027-02-01  41  1.md
      2027-02-01  44  2.md
      Runs out  2027-02-02, 36 short, waiting for chapter 4
      """

    write_file("book/2.md", b + c)
    printed = figures("count book")
    expect ["Fresh     70 ", "\nCut       0\n", " = 155\n"].all(part => printed.contains(part))
  })
}

fn details_of(path: Path) -> unix.Metadata {
  scenarios.main_host().edit_disk(disk => {
    with Fs, Disk, FileInfo, FileControl = edit disk {
      found = file_details.metadata(path, follow: false) catch _ { panic("it can be read") }
      found else panic("it's there")
    }
  })
}

test "the program's folder is private, stays out of git, and is left alone by an idle count"
    with scenarios {
  with_counted([("1.md", a)], () => {
    expect (details_of("book/.words-today").mode & 0o777) == 0o700
    expect read_file("book/.words-today/.gitignore") == "*\n"

    name = each("history", "today.html", ".gitignore")
    before = details_of("book/.words-today/{name}")
    move_clock(1m)
    _ = figures("count book")
    after = details_of("book/.words-today/{name}")
    expect (after.inode, after.size, after.modified) == (before.inode, before.size, before.modified)
  })
}
