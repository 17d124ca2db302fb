// Joins the manuscript's folder to its saved history. Only one Counter can be open on a folder.
import io
import system
import tasks
import time
import zone
import ./book { Book }
import ./home { Home }
import ./journal { Journal }
import ./manuscript { Held, Look, Manuscript }
import ./page
import ./plan { Plan }
import ./reserve { Chapter }
import ./words

const page_name = "today.html"

pub fn page_path(top: Path) -> Path { "{home.path_in(top)}/{page_name}" }

pub type Refusal = not_started | cannot_start(Held)

// `held` and `standings` are as the last count found them.
pub type Counter {
  pub readonly home: Home,
  journal: Journal,
  pub manuscript: Manuscript,
  pub readonly book: Book,
  pub readonly held: List<Held> = [],
  pub readonly standings: List<Chapter> = [],
}

// The first time, this takes the manuscript as it is for the starting point.
pub fn Counter.open(top: Path) -> Counter {
  own = Home.open(top)
  var reader = Manuscript(top)
  (kept, loaded) = journal.open(own.folder) else begin(own, edit reader)
  Counter { home: own, manuscript: reader, journal: kept, book: loaded }
}

fn begin(own: Home, edit reader: Manuscript) -> (Journal, Book) {
  loop {
    now = Clock.now()
    if reader.look(Map(), now) is some(look) {
      own.fail_if_gone()
      first = first_book(look, now)
      return (journal.create(own.folder, first), first)
    }

    _ = tasks.sleep(retry_delay)
  }
}

const retry_delay = 200ms

fn first_book(look: Look, now: Moment) -> Book {
  // A chapter that's left out of the starting point would later be taken for fresh writing.
  if look.held.first() is some(held) { fail Refusal.cannot_start(held) }
  var chapters = Map<Text, words.Prose>()
  for save in look.saves {
    chapters[save.change.name] = save.change.prose else panic("there was nothing to remove")
  }

  Book(chapters, now)
}

pub fn Counter.set_plan(edit self, wanted: Plan) {
  if wanted == @book.plan { return }
  @book.plan = wanted
  @standings.clear()
  @journal.add(@home.folder, :plan(wanted), @book)
}

// Counts what has been saved since the last time, and brings the page up to date. Returns false,
// and counts nothing, if a chapter changed meanwhile. After a failure, the Counter is ahead of its
// history and has to be dropped.
pub fn Counter.try_count(edit self) -> Bool {
  local = local_zone()
  now = Clock.now()
  Look { saves, held } = @manuscript.look(@book.chapters, now) else return false
  @home.fail_if_gone()  // Or those may be another manuscript's chapters.
  @held = held

  // If something like `git clean` has removed the history, the only copy is the one in memory.
  // And if the lock went too, another run may since have begun a history that knows nothing.
  if @home.renew_lock() or not @home.folder.exists(journal.file_name) {
    @journal = journal.create(@home.folder, @book)
  }

  if not saves.is_empty() {
    entries = @book.count(saves, local, now)
    @journal.add(@home.folder, :saves(entries), @book)
  }

  // A survey reads every word, so it isn't made again while nothing has changed.
  if not saves.is_empty() or @standings.is_empty() {
    @standings = reserve.survey(@book.chapters, @book.plan)
  }

  html = page.render(@book, @standings, @held, local, now).text()
  home.save_if_changed(@home.folder, page_name, html)
  true
}

pub fn Counter.count(edit self) {
  while not @try_count() { _ = tasks.sleep(retry_delay) }
}

// Reads the history without counting, which works while a Counter is open elsewhere.
pub fn read_book(top: Path) -> Book {
  folder = io.Folder.open_to_read(home.path_in(top)) catch io.Error { reason: :missing, .. } {
    fail Refusal.not_started
  }

  (journal.load(folder) else fail Refusal.not_started).1
}

// This is read each time, since a laptop changes zones.
fn local_zone() -> zone.Zone { zone.local(system.time_zone()) }

pub fn today(current: Book) -> time.Date { current.plan.date_of(Clock.now(), local_zone()) }
