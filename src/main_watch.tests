// The `watch` command, on a simulated machine.
import sim
import server/scenarios {
  move_clock, read_file, remove_file, run_command, start_command, wait, write_file,
}
import ./desk { passage }
import ./main {
  figures, first, has_printed, make_link, rename, scene, second, set_clock, with_book, with_machine,
}
import ./story { a, b }

test "the watcher counts a save once it has settled, and turns the page at midnight"
    with scenarios {
  with_book(() => {
    watch = start_command("watch book")
    wait(5s)
    expect run_command("count book").stderr.contains("already being counted")

    // The editor empties the file before it writes it.
    write_file("book/2.md", "")
    wait(1s)
    write_file("book/2.md", second + passage(4, 100))
    wait(1s)
    expect has_printed(watch, "fresh 0, revised 0, cut 0, reserve 1 day")
    wait(2s)
    expect has_printed(watch, "fresh 100, revised 0, cut 0, reserve 1 day")
    expect figures("show book").contains("7,000 + 100 added - 0 removed")

    move_clock(24h)
    wait(61s)
    expect read_file("book/.words-today/today.html")?.contains("Fresh <b>0</b>") == true
  })
}

test "an autosave every second doesn't put off the count for ever" with scenarios {
  with_book(() => {
    _watch = start_command("watch book")
    wait(5s)
    for size in 1..=70 {
      write_file("book/3.md", passage(4, size))
      wait(1s)
    }

    expect figures("show book").starts_with("Fresh     6")
  })
}

test "a cut is still recognized after the watcher is killed or loses power" with scenarios {
  with_book(() => {
    _watch = start_command("watch book")
    wait(5s)
    write_file("book/1.md", first)
    wait(5s)
    if each(false, true) { scenarios.kill() } else { scenarios.power_loss() }
    write_file("book/2.md", second + scene)
    expect figures("count book").contains("Moved     1,500 in, 1,500 out")
  })
}

test "a chapter is written, copied and deleted, with the watcher on or off" with scenarios {
  with_book(() => {
    _ = figures("count book")
    is_watched = each(false, true)
    _watch = if is_watched { some(start_command("watch book")) } else { none }
    command = if is_watched { "show book" } else { "count book" }
    wait(5s)
    for name in ["book/2.md", "book/已发布/2.md"] { write_file(name, second + passage(4, 2772)) }
    wait(5s)
    expect figures(command).starts_with("Fresh     2,772 ")
    remove_file(each("book/2.md", "book/已发布/2.md"))
    wait(5s)
    printed = figures(command)
    expect printed.starts_with("Fresh     2,772 ") and printed.contains("5,272 in, 5,272 out")
  })
}

test "a chapter is saved under a new name and the old file deleted, with the watcher on or off"
    with scenarios {
  with_book(() => {
    _ = figures("count book --daily 1000")
    is_watched = each(false, true)
    _watch = if is_watched { some(start_command("watch book")) } else { none }
    wait(5s)
    write_file("book/2-v2.md", second[..second.size - 6] + "雨。" + passage(4, 1000))
    for note in [1, 0] {
      wait(5s)
      printed = figures(if is_watched { "show book" } else { "count book" })
      expect printed.starts_with(
        "Fresh     1,000 of 1,000\nRevised   1 in place of 1\nCut       0\n"
      )
      expect printed.contains("8 days, from 2 finished installments of 8,000")
      page = read_file("book/.words-today/today.html") else panic("it was counted")
      expect page.contains("Reserve <b>8 days</b>") and page.count("left out") == note
      if note == 1 { remove_file("book/2.md") }
    }
  })
}

test "a watcher whose history is deleted keeps its figures, though a count begins a new one"
    with scenarios {
  with_book(() => {
    _watch = start_command("watch book")
    wait(5s)
    write_file("book/3.md", passage(4, 100))
    wait(5s)
    for name in ["history", "lock"] { remove_file("book/.words-today/{name}") }
    _ = figures("count book")
    wait(61s)
    expect figures("show book").starts_with("Fresh     100 ")
    expect run_command("count book").stderr.contains("already being counted")
  })
}

test "whichever of a watcher's files are deleted, one run is left counting, with all that it knew"
    with scenarios {
  with_book(() => {
    _watch = start_command("watch book")
    wait(5s)
    write_file("book/3.md", passage(4, 100))
    wait(5s)
    for name in ["history", "lock", "today.html"] {
      if each(false, true) { remove_file("book/.words-today/{name}") }
    }

    if each(false, true) { _ = run_command("count book") }
    if each(false, true) { write_file("book/4.md", "雨") }
    wait(61s)
    expect run_command("count book").stderr.contains("already being counted")
    scenarios.kill()
    write_file("book/4.md", "雨")
    expect figures("count book").starts_with("Fresh     101 ")
  })
}

// How the watched path comes to lead to the book in x/, and where the two books are afterward.
table Swap | watched: Str | own: Str      | other: Str {
  link     | "current"    | "w/novel"     | "x/novel"
  parent   | "w/novel"    | "w.old/novel" | "w/novel"
}

fn Swap.make(self) {
  if self is :link {
    make_link("x/novel", "next")
    rename("next", "current")
  } else {
    rename("w", "w.old")
    rename("x", "w")
  }
}

// Runs a test's commands on a machine with w/novel, which `current` leads to, and x/novel.
fn with_two_books(commands: fn()) {
  with_machine(() => {
    set_clock("2027-01-09T12:00:00Z")
    write_file("w/novel/1.md", a)
    write_file("x/novel/cover.png", "")
    _ = figures("count x/novel --daily 70 --release-days mon,sat=8000")
    write_file("x/novel/1.md", "The ferry had gone.")
    _ = figures("count x/novel")
    make_link("w/novel", "current")
    commands()
  })
}

fn files_in(folder: Str) -> List<(Text, List<u8>)> {
  files = scenarios.main_host().edit_disk(disk => copy disk.files)
  files.keys().sorted().filter_map(path => {
    path.strip_prefix("{folder}/").map(name => (copy name, copy files[path]))
  })
}

const folder_gone = "words-today: the manuscript's folder was moved or removed\n"

test "a watcher ends once its path leads to another book, and leaves that alone" with scenarios {
  with_two_books(() => {
    swap = each(Swap.all)
    before = files_in("x/novel")
    expect before.size == 6
    watch = start_command("watch {swap.watched}")
    wait(5s)
    swap.make()
    wait(61s)
    expect figures("show {swap.other}").starts_with("Fresh     4 of 70\n")
    expect files_in(swap.other) == before
    expect watch.exit_code() == 1 and watch.stderr() == folder_gone
  })
}

test "whenever a watcher's path changes, it neither writes to the other book nor counts that"
    with scenarios {
  with_two_books(() => {
    (swap, operation) = (each(Swap.all), each(1..=100))
    if each(false, true) {
      for name in ["history", "lock"] { remove_file("x/novel/.words-today/{name}") }
    }

    // It's about to count a save, and may have its own history to write again.
    before = files_in("x/novel")
    watch = start_command("watch {swap.watched}")
    wait(5s)
    write_file("w/novel/1.md", a + b)
    if each(false, true) {
      for name in ["history", "lock"] { remove_file("w/novel/.words-today/{name}") }
    }

    (_, swapped) = sim.pause_at_file_operation(operation, 1m, () => wait(5s), _ => swap.make())
    if operation == 100 { expect swapped is none }  // So no operation was left out.
    if swapped is none { return }
    wait(61s)
    expect files_in(swap.other) == before
    expect watch.exit_code() == 1 and watch.stderr() == folder_gone
    expect figures("count {swap.own}").contains("\nCut       0\n")
  })
}
