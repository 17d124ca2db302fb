// Waits for saves to settle, and has them counted.
import file_watch
import io
import system
import tasks
import unix
import ./counter { Counter }
import ./home { FolderGone }
import ./layout
import ./manuscript { Held }
import ./summary

// How often to look when the system reports nothing. That turns the page at midnight, and finds
// what inotify misses, such as a write from another machine to a network disk.
const patrol = 1m

// An editor's save can be several writes and renames, and "save all" several of those. So a look
// waits until nothing has happened for `settle`, but constant autosaves can't put it off for ever.
type Timer { settle: Duration, due: MonotonicTime, latest: MonotonicTime? = none }

fn Timer.note_change(edit self, now: MonotonicTime) {
  latest = @latest else now + @settle + patrol
  @due = min(now + @settle, latest)
  @latest = latest
}

fn Timer.note_look(edit self, now: MonotonicTime) {
  @due = now + patrol
  @latest = none
}

fn is_ignored(name: [u8], is_folder: Bool) -> Bool {
  text = system.decode_file_name(name)
  not (if is_folder { layout.may_hold_chapters(text) } else { layout.is_chapter(text) })
}

// Runs until it fails or is killed. There's nothing to finish at a signal, since the next run finds
// any save that this one hadn't counted.
pub fn run(top: Path, edit tracker: Counter, settle: Duration) {
  keep_counting(top, edit tracker, settle) catch io.Error(e) {
    tracker.home.fail_if_gone()
    fail e
  }
}

fn keep_counting(top: Path, edit tracker: Counter, settle: Duration) {
  // The watch begins before the first look, so that no save can fall between the two.
  var watch = file_watch.watch_tree_filtered(top, [], is_ignored)
  var timer = Timer { settle, due: Clock.monotonic() + settle }
  var printed = Printed {}
  while not tasks.is_canceled() {
    wait = timer.due - Clock.monotonic()
    if wait > 0s {
      changes = tasks.limit_waits(wait, () => watch.next_skipping(is_ignored)) else continue
      for change in changes { handle(edit tracker, change) }
      timer.note_change(Clock.monotonic())
      continue
    }

    is_counted = tracker.try_count()
    timer.note_look(Clock.monotonic())
    if is_counted { printed.update(tracker) } else { timer.note_change(Clock.monotonic()) }
  }
}

fn handle(edit tracker: Counter, change: unix.Change) {
  match change.kind {
    :watch_ended => fail FolderGone {}
    :events_lost => tracker.manuscript.forget_all()
    else => tracker.manuscript.forget(system.decode_file_name(change.name))
  }
}

// What has been printed, so that only news is.
type Printed { line: Text = "", held: List<Held> = [] }

fn Printed.update(edit self, tracker: Counter) {
  for held in tracker.held {
    if not @held.has(held) {
      io.print_error("words-today: not counted yet: {held.text()}")
    }
  }

  line = summary.line(tracker.book, tracker.standings, counter.today(tracker.book))
  if line != @line { Console.print(line) }
  self = Printed { line, held: tracker.held }
}
