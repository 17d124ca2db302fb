// Joins the manuscript's folder to its saved history. Only one Counter can be open on a folder.
import io
import system
import tasks
import time
import zone
import ./book { Book }
import ./journal { Journal }
import ./manuscript { Held, Look, Manuscript }
import ./page
import ./plan { Plan }
import ./reserve { Chapter }
import ./words

fn own_folder(top: Path) -> Path { "{top}/.words-today" }
fn lock_path(top: Path) -> Path { "{own_folder(top)}/lock" }
pub fn page_path(top: Path) -> Path { "{own_folder(top)}/today.html" }

pub type Refusal = in_use | not_started | cannot_start(Held)

// `held` and `standings` are as the last count found them.
pub type Counter {
  top: Path,
  lock: OwnLock,
  journal: Journal,
  pub manuscript: Manuscript,
  pub readonly book: Book,
  pub readonly held: List<Held> = [],
  pub readonly standings: List<Chapter> = [],
}

// The first time, this takes the manuscript as it is for the starting point.
pub fn Counter.open(top: Path) -> Counter {
  if (io.stat(top) else fail io.error(top, :missing)).kind != :folder {
    fail io.error(top, :not_folder)
  }

  lock = take_own_folder(top)
  var reader = Manuscript(top)
  (kept, loaded) = journal.open(own_folder(top)) else begin(top, edit reader)
  Counter { top, lock, manuscript: reader, journal: kept, book: loaded }
}

// `file` is the one that was locked. Once that has lost its name, it keeps nobody out.
type OwnLock { lock: io.Lock, file: io.Stat }

fn OwnLock.is_at(self, path: Path) -> Bool { io.stat(path)?.is_same_file(@file) == true }

fn take_own_folder(top: Path) -> OwnLock {
  // The history has the words of unpublished chapters in it, so it's private and stays out of git.
  io.make_private_folders(own_folder(top))
  lock = io.lock(lock_path(top), 0s) catch io.Error { reason: :busy, .. } { fail Refusal.in_use }
  file = io.stat(lock_path(top)) else fail io.error(lock_path(top), :missing)
  io.update("{own_folder(top)}/.gitignore", _ => copy "*\n".bytes)
  OwnLock { lock, file }
}

fn begin(top: Path, edit reader: Manuscript) -> (Journal, Book) {
  loop {
    now = Clock.now()
    if reader.look(Map(), now) is some(look) {
      first = first_book(look, now)
      return (journal.create(own_folder(top), first), first)
    }

    _ = tasks.sleep(retry_delay)
  }
}

const retry_delay = 200ms

fn first_book(look: Look, now: Moment) -> Book {
  // A chapter that's left out of the starting point would later be taken for fresh writing.
  if look.held.first() is some(held) { fail Refusal.cannot_start(held) }
  var chapters = Map<Text, words.Prose>()
  for save in look.saves {
    chapters[save.change.name] = save.change.prose else panic("there was nothing to remove")
  }

  Book(chapters, now)
}

pub fn Counter.set_plan(edit self, wanted: Plan) {
  if wanted == @book.plan { return }
  @book.plan = wanted
  @standings.clear()
  @journal.add(:plan(wanted), @book)
}

// Counts what has been saved since the last time, and brings the page up to date. Returns false,
// and counts nothing, if a chapter changed meanwhile. After a failure, the Counter is ahead of its
// history and has to be dropped.
pub fn Counter.try_count(edit self) -> Bool {
  local = local_zone()
  now = Clock.now()
  Look { saves, held } = @manuscript.look(@book.chapters, now) else return false
  @held = held

  // If something like `git clean` has removed the history, the only copy is the one in memory.
  // And if the lock went too, another run may since have begun a history that knows nothing.
  has_lost_lock = not @lock.is_at(lock_path(@top))
  if has_lost_lock { @lock = take_own_folder(@top) }
  if has_lost_lock or not io.exists(journal.path_in(own_folder(@top))) {
    @journal = journal.create(own_folder(@top), @book)
  }

  if not saves.is_empty() {
    entries = @book.count(saves, local, now)
    @journal.add(:saves(entries), @book)
  }

  // A survey reads every word, so it isn't made again while nothing has changed.
  if not saves.is_empty() or @standings.is_empty() {
    @standings = reserve.survey(@book.chapters, @book.plan)
  }

  // This leaves the file alone if it's the same, so that a folder that's synced stays quiet.
  html = page.render(@book, @standings, @held, local, now).text()
  io.update(page_path(@top), _ => copy html.bytes)
  true
}

pub fn Counter.count(edit self) {
  while not @try_count() { _ = tasks.sleep(retry_delay) }
}

// Reads the history without counting, which works while a Counter is open elsewhere.
pub fn read_book(top: Path) -> Book {
  (journal.load(own_folder(top)) else fail Refusal.not_started).1
}

// This is read each time, since a laptop changes zones.
fn local_zone() -> zone.Zone { zone.local(system.time_zone()) }

pub fn today(current: Book) -> time.Date { current.plan.date_of(Clock.now(), local_zone()) }
