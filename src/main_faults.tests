// A count that meets a kill, a power cut, a failing disk, another run or an editor.
import sim
import server/scenarios { check_all_or_nothing, check_concurrent, run_command, write_file }
import ./desk { passage }
import ./main { figures, first, scene, second, with_book }

// A long chapter makes the second save an update, and a short one makes it a new copy of the book.
fn write_after_counting() {
  if each(false, true) {
    write_file("book/1.md", "雨")
    write_file("book/2.md", "风")
  }

  _ = figures("count book")
  write_file("book/3.md", passage(4, 100))
  _ = figures("count book")
  write_file("book/3.md", passage(4, 100) + passage(5, 50))
}

test "whatever fails, a save is counted once or left for the next run" with scenarios {
  with_book(() => {
    write_after_counting()
    check_all_or_nothing("count book", reads: ["show book"])
  })
}

test "an update that the disk failed to keep isn't built on, even if it couldn't be taken back"
    with scenarios {
  with_book(() => {
    _ = figures("count book")
    write_file("book/3.md", passage(4, 100))
    _ = figures("count book")
    write_file("book/3.md", passage(4, 100) + passage(5, 50))
    faults = "error(Disk.sync_yielding, 4, failed(other)), error(Disk.size, 1, failed(other)), late_power_loss(after_failed_sync, 1)"
    check_all_or_nothing("count book", reads: ["show book"], replay: faults)
  })
}

test "two commands at once act as if one ran after the other" with scenarios {
  with_book(() => {
    write_after_counting()
    other = each("count book --daily 10", "show book")
    check_concurrent("count book", other, reads: ["show book"], busy: ["already being counted"])
  })
}

test "a scene that's moved while the folder is being read isn't counted from half of the move"
    with scenarios {
  with_book(() => {
    _ = figures("count book")
    operation = each(1..=60)
    (_, moved) = sim.pause_at_file_operation(
      operation,
      1m,
      () => run_command("count book"),
      _ => {
        write_file("book/1.md", first)
        write_file("book/2.md", second + scene)
      },
    )

    if operation == 60 { expect moved is none }  // So no operation was left out.
    printed = figures("show book")
    expect printed.contains("7,000 + 0 added - 0 removed")
      or printed.contains("7,000 + 1,500 added - 1,500 removed")
    if moved is not none {
      expect figures("count book")
        .contains("Cut       0\nRestored  0\nMoved     1,500 in, 1,500 out")
    }
  })
}
