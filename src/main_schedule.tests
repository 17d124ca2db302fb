// The `schedule` command and the release days, on a simulated machine.
import server/scenarios {
  move_clock, read_file, read_file_bytes, remove_file, run_command, start_command, wait, write_file,
}
import ./main {
  figures, first, has_printed, rename, scheduled, scheduled_after, second, set_clock, with_counted,
}
import ./story { a, b, c, d, e }

const scrap = "雨还没有停。"

const four_ready: List<(Str, Str)> = [
  ("published/8.md", e),
  ("9.md", a),
  ("10.md", b),
  ("11.md", c),
  ("12.md", d),
]

const four_scheduled = """
  2027-02-01  41  9.md
  2027-02-01  44  10.md
  2027-02-02  36  11.md
  2027-02-02  34  12.md
  Runs out  2027-02-03, 70 short, waiting for chapter 13
  """

test "each day takes whole chapters, and its excess isn't carried over" with scenarios {
  with_counted(four_ready, () => {
    expect scheduled() == four_scheduled
    expect figures("count book --daily 50").contains("Reserve   3 days")
    expect scheduled() == four_scheduled.replace("70 short", "50 short")
  })
}

test "volumes and chapters can be numbered in Chinese" with scenarios {
  files: List<(Str, Str)> = [
    ("卷一/第九十九章.txt", a),
    ("卷一/第一百章 三更.txt", b),
    ("卷一/第一〇一章.txt", c),
    ("卷二/第１章.txt", d),
    ("卷二/第二章.txt", e),
  ]
  with_counted(files, () => {
    expect scheduled() == """
      2027-02-01  41  卷一/第九十九章.txt
      2027-02-01  44  卷一/第一百章 三更.txt
      2027-02-02  36  卷一/第一〇一章.txt
      2027-02-02  34  卷二/第１章.txt
      Runs out  2027-02-03, 34 short, waiting for chapter 3
      """
  })
}

test "a chapter's parts go in order, and a finished file with no number is named" with scenarios {
  with_counted(
    [("1.md", a), ("1-2.md", b), ("1-10.md", c), ("序章.md", e), ("想法.md", scrap)],
    () => {
      expect scheduled_after("--daily 30") == """
        2027-02-01  41  1.md
        2027-02-02  44  1-2.md
        2027-02-03  36  1-10.md
        No number 序章.md
        Runs out  2027-02-04, 30 short, waiting for chapter 2
        """
    },
  )
}

test "an empty folder runs out at once" with scenarios {
  with_counted([], () => {
    expect scheduled() == "Runs out  2027-02-01, 70 short, waiting for chapter 1"
  })
}

test "lengths have commas, a chapter number has none, and a name stays on its line" with scenarios {
  with_counted([("1000\n.md", first), ("序\n.md", second)], () => {
    expect scheduled_after("--daily 2000") == """
      2027-02-01  3,000  1000�.md
      No number 序�.md
      Runs out  2027-02-02, 2,000 short, waiting for chapter 1001
      """
  })
}

test "the schedule waits for a draft, a missing chapter or a short one" with scenarios {
  with_counted([("1.md", a), ("2.md", b), ("3.md", c), ("drafts/4.md", d), ("5.md", e)], () => {
    first_day = "2027-02-01  41  1.md\n2027-02-01  44  2.md\n"
    waiting = first_day + "Runs out  2027-02-02, 34 short, waiting for"
    expect figures("show book").contains("Reserve   2 days")
    expect scheduled() == "{waiting} drafts/4.md"
    remove_file("book/drafts/4.md")
    expect scheduled_after("") == "{waiting} chapter 4"
    write_file("book/4.md", scrap)
    expect scheduled_after("") == "{waiting} 4.md"
    write_file("book/4.md", d)
    expect scheduled_after("") == first_day + """
      2027-02-02  36  3.md
      2027-02-02  34  4.md
      Runs out  2027-02-03, 34 short, waiting for chapter 6
      """
  })
}

test "the schedule waits for an unfinished second part, but not for a draft of the first"
    with scenarios {
  with_counted([("1.md", a), ("2.md", b), ("3.md", c), ("drafts/3-2.md", e), ("4.md", d)], () => {
    first_day = "2027-02-01  41  1.md\n2027-02-01  44  2.md\n"
    waiting = first_day + "Runs out  2027-02-02, 70 short, waiting for"
    expect figures("show book").contains("Reserve   2 days")
    expect scheduled() == "{waiting} drafts/3-2.md"
    rename("book/drafts/3-2.md", "book/drafts/3.md")
    expect scheduled_after("") == first_day + """
      2027-02-02  36  3.md
      2027-02-02  34  4.md
      Runs out  2027-02-03, 70 short, waiting for chapter 5
      """
    write_file("book/3-2.md", "“为什么？”")
    expect scheduled_after("") == "{waiting} 3-2.md"
  })
}

test "a draft is passed only if a finished file has its very name" with scenarios {
  draft = each("drafts/ch2.md", "drafts/ch2.txt", "drafts/Ch2.md")
  with_counted([("ch1.md", a), ("ch2.md", b), (draft, e)], () => {
    passed = """
      2027-02-01  41  ch1.md
      2027-02-01  44  ch2.md
      Runs out  2027-02-02, 70 short, waiting for chapter 3
      """
    held = "Runs out  2027-02-01, 29 short, waiting for {draft}"
    expect scheduled() == if draft == "drafts/ch2.md" { passed } else { held }
  })
}

test "a file that joins chapters goes out in their place, and their kept files stop the schedule"
    with scenarios {
  with_counted([("1.md", a), ("2.md", b), ("3.md", c)], () => {
    write_file("book/1-2.md", a + b + d)
    printed = figures("count book")
    expect printed.starts_with("Fresh     34 of 70\nRevised   0 in place of 0\nCut       0\n")
    expect printed.contains("from 2 finished installments of 155 in all")
    expect scheduled() == """
      2027-02-01  119  1-2.md
      Runs out  2027-02-02, 70 short, waiting for 2.md
      """
  })
}

test "published chapters, copies and old drafts are passed" with scenarios {
  files: List<(Str, Str)> = [
    ("published/1.md", a),
    ("published/7.md", b),
    ("7.md", b),
    ("drafts/7-old.md", scrap),
    ("8.md", c),
    ("8-v2.md", c + d),
    ("10.md", e),
  ]
  with_counted(files, () => {
    expect scheduled() == """
      2027-02-01  70  8-v2.md
      Runs out  2027-02-02, 70 short, waiting for chapter 9
      """
  })
}

test "the schedule waits for a chapter that's only a copy" with scenarios {
  with_counted([("1.md", a), ("2.md", b), ("3.md", b), ("4.md", c), ("5.md", d)], () => {
    first_day = "2027-02-01  41  1.md\n2027-02-01  44  2.md\n"
    expect scheduled() == first_day + "Runs out  2027-02-02, 70 short, waiting for 3.md"
    write_file("book/3.md", e)
    expect scheduled_after("") == first_day + """
      2027-02-02  36  3.md
      2027-02-02  36  4.md
      Runs out  2027-02-03, 36 short, waiting for chapter 6
      """
  })
}

test "backups that the reserve took stop the schedule, until they're in notes" with scenarios {
  backups: List<(Str, Str)> = [("2027-01-08/第1章.md", a), ("2027-01-08/第2章.md", b)]
  with_counted(backups + [("第1章.md", a), ("第2章.md", b), ("第3章.md", c)], () => {
    expect scheduled() == "Runs out  2027-02-01, 70 short, waiting for 第1章.md"
    folder = each("notes", ".backups")
    for (name, text) in backups {
      remove_file("book/{name}")
      write_file("book/{folder}/{name}", text)
    }

    expect scheduled_after("") == """
      2027-02-01  41  第1章.md
      2027-02-01  44  第2章.md
      Runs out  2027-02-02, 34 short, waiting for chapter 4
      """
  })
}

test "a kept copy of a published chapter stops the schedule if their places differ" with scenarios {
  (published, stops) = each(("published/1.md", false), ("published/2026/1.md", true))
  with_counted([(published, a), ("1.md", a), ("2.md", c + d)], () => {
    expect scheduled()
      == if stops {
        "Runs out  2027-02-01, 70 short, waiting for 1.md"
      } else {
        "2027-02-01  70  2.md\nRuns out  2027-02-02, 70 short, waiting for chapter 3"
      }
  })
}

test "a bad date is a wrong option, and so is one that the calendar ends too soon after"
    with scenarios {
  with_counted(four_ready, () => {
    result = run_command("schedule book --from={each("2027-02-30", "2027-2-1", "", "9999-12-30")}")
    expect result.exit_code == 2 and result.stdout == ""
    expect scheduled("--from 9999-12-29").contains("Runs out  9999-12-31,")
  })
}

test "the schedule goes by the last count, changes nothing, and works while the watcher runs"
    with scenarios {
  with_counted(four_ready, () => {
    kept = ["history", "today.html"].map(name => read_file_bytes("book/.words-today/{name}"))
    remove_file("book/12.md")
    expect scheduled() == four_scheduled
    expect kept
      == ["history", "today.html"].map(name => read_file_bytes("book/.words-today/{name}"))

    _watch = start_command("watch book")
    wait(5s)
    expect scheduled().ends_with("2027-02-02, 34 short, waiting for chapter 12")
  })
}

// Expects `schedule`, `show` and the page to agree on when the four chapters run out.
fn expect_to_run_out(date: Str) {
  line = "Runs out  {date}, 50 short, waiting for chapter 13"
  expect scheduled("").ends_with(line) and figures("show book").ends_with("\n{line}\n")
  expect read_file("book/.words-today/today.html")?.contains(line) == true
}

test "a count ends with when the chapters run out, from today" with scenarios {
  with_counted(four_ready, () => {
    set_clock("2027-01-09T12:00:00Z")
    expect figures("count book --daily 50")
      .ends_with("in all\nRuns out  2027-01-11, 50 short, waiting for chapter 13\n")
    expect_to_run_out("2027-01-11")
  })
}

test "the schedule moves on when the writer's day does" with scenarios {
  with_counted(four_ready, () => {
    set_clock("2027-01-10T03:50:00Z")
    _watch = start_command("watch book --daily 50 --day-starts 04:00")
    wait(9m)
    expect_to_run_out("2027-01-11")
    wait(3m)
    expect_to_run_out("2027-01-12")
  })
}

test "the schedule starts on the later day while that stays open" with scenarios {
  with_counted(four_ready, () => {
    set_clock("2027-01-10T01:00:00Z")
    write_file("book/想法.md", scrap)
    _ = figures("count book --daily 50")
    expect run_command("count book --day-starts 04:00").stdout.starts_with("2027-01-10\n")
    expect_to_run_out("2027-01-12")
  })
}

test "release days are remembered, and nothing is owed on the others" with scenarios {
  with_counted(four_ready, () => {
    expected = """
      2027-02-04  41  9.md
      2027-02-04  44  10.md
      2027-02-08  36  11.md
      2027-02-08  34  12.md
      Runs out  2027-02-11, 70 short, waiting for chapter 13
      """
    if each(false, true) {
      _ = figures("count book --release-days thu,mon")
    } else {
      _watch = start_command("watch book --release-days thu,mon")
      wait(5s)
      scenarios.kill()
    }

    expect figures("count book").contains("Reserve   2 days")
    expect scheduled("--from 2027-02-02") == expected
    expect run_command("schedule book --from 9999-12-31").exit_code == 2  // It's a Friday.

    for command in ["count", "watch"] {
      for days in ["mon,funday", ""] {
        expect run_command("{command} book --daily 1 --release-days={days}").exit_code == 2
      }
    }

    expect scheduled("--from 2027-02-02") == expected
    expect scheduled_after("--release-days all") == four_scheduled
  })
}

const five_ready: List<(Str, Str)> = [
  ("1.md", a),
  ("2.md", b),
  ("3.md", c),
  ("4.md", d),
  ("5.md", e),
]

const long_monday = """
  2027-02-01  41  1.md
  2027-02-01  44  2.md
  2027-02-01  36  3.md
  2027-02-02  34  4.md
  2027-02-02  36  5.md
  Runs out  2027-02-03, 70 short, waiting for chapter 6
  """

test "a release day can owe more than the others" with scenarios {
  with_counted(five_ready, () => {
    expect scheduled_after("--release-days mon=100,tue,wed") == long_monday
    expect scheduled_after("--release-days mon,tue=110") == """
      2027-02-01  41  1.md
      2027-02-01  44  2.md
      Runs out  2027-02-02, 4 short, waiting for chapter 6
      """
  })
}

test "a release day can owe less, and the goal for fresh writing stays" with scenarios {
  with_counted(five_ready, () => {
    set_clock("2027-02-0{each(1..=7)}T12:00:00Z")
    expect figures("count book --release-days thu=120,mon=40").starts_with("Fresh     0 of 70\n")
    expect read_file("book/.words-today/today.html")?.contains("<small>70 to go") == true
    expect scheduled() == """
      2027-02-01  41  1.md
      2027-02-04  44  2.md
      2027-02-04  36  3.md
      2027-02-04  34  4.md
      2027-02-04  36  5.md
      Runs out  2027-02-08, 40 short, waiting for chapter 6
      """
  })
}

test "only a day with no amount follows --daily, and a new list replaces the amounts"
    with scenarios {
  with_counted(five_ready, () => {
    _ = figures("count book --release-days mon=100,tue,wed")
    expect scheduled_after("--daily 80") == """
      2027-02-01  41  1.md
      2027-02-01  44  2.md
      2027-02-01  36  3.md
      Runs out  2027-02-02, 10 short, waiting for chapter 6
      """
    expect scheduled_after("--release-days {each("mon,tue,wed", "all")}") == """
      2027-02-01  41  1.md
      2027-02-01  44  2.md
      2027-02-02  36  3.md
      2027-02-02  34  4.md
      2027-02-02  36  5.md
      Runs out  2027-02-03, 80 short, waiting for chapter 6
      """
  })
}

test "an amount that equals --daily is still the day's own when --daily changes" with scenarios {
  with_counted(five_ready[..4], () => {
    _ = figures("count book --release-days mon=70,tue")
    expect scheduled_after("--daily 30") == """
      2027-02-01  41  1.md
      2027-02-01  44  2.md
      2027-02-02  36  3.md
      Runs out  2027-02-08, 36 short, waiting for chapter 5
      """
  })
}

test "a repeated amount is ignored, and a wrong one changes nothing" with scenarios {
  with_counted(five_ready, () => {
    expect scheduled_after("--release-days mon=100,tue,mon=100,wed") == long_monday
    for days in ["sat=0", "sat=", "sat=lots", "all=100", "sat=90,sat=100", "sat,sat=70"] {
      for command in ["count", "watch", "count --daily 1"] {
        expect run_command("{command} book --release-days {days}").exit_code == 2
      }

      expect scheduled() == long_monday
    }
  })
}

test "every `Runs out` line goes by that day's amount, and so does the page" with scenarios {
  with_counted(four_ready, () => {
    set_clock("2027-01-09T12:00:00Z")  // It's a Saturday.
    _watch = start_command("watch book --release-days sat=100,sun=84,mon")
    wait(5s)
    expect_to_run_out("2027-01-10")
    page = read_file("book/.words-today/today.html") else panic("it was counted")
    expect page.contains("<time>2027-01-09</time></td><td>36</td><td>11.md</td></tr>\n</table>")
    scenarios.kill()
    expect figures("count book").ends_with("2027-01-10, 50 short, waiting for chapter 13\n")
  })
}

test "the reserve's days go by the amounts too, from today" with scenarios {
  with_counted(five_ready, () => {
    set_clock("2027-02-01T12:00:00Z")
    page = "book/.words-today/today.html"
    expect read_file(page)?.contains("5 finished installments, at 70 a day") == true
    expect figures("count book --release-days mon=200,tue=30,wed=30").contains("Reserve   0 days,")

    watch = start_command("watch book")
    move_clock(24h)
    wait(61s)
    expect has_printed(watch, "reserve 2 days")
      and figures("show book").contains("Reserve   2 days,")
    scenarios.kill()

    expect figures("count book --release-days tue=30,wed=30").contains("Reserve   6 days,")
    expect scheduled("").lines().size == 5 + 1
    expect read_file(page)
        ?.contains("<b>6 days</b> <small>5 finished installments, at what each day owes")
      == true
  })
}
