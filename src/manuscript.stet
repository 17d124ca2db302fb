// Reads the manuscript's folder, and finds the chapters that differ from the book's.
import io
import ./batches { Change, Chapters }
import ./book { Save }
import ./layout
import ./words

// A chapter or a folder that can't be counted just now. It stays as it was last counted, so that it
// isn't taken for a cut.
pub data Held { name: Text, reason: Reason }
pub type Reason = being_written | not_unicode | unreadable(Text)

pub fn Held.text(self) -> Text {
  match @reason {
    :being_written => "{@name} is still being written"
    :not_unicode => "{@name} isn't UTF-8 text"
    :unreadable(why) => "{@name} can't be read: {why}"
  }
}

pub data Look { saves: List<Save> = [], held: List<Held> = [] }

// `counted` has the files as they were when they were last read, so that a look needn't read all.
pub type Manuscript { top: Path, counted: Map<Text, io.Stat> }

pub fn Manuscript.new(top: Path) -> Manuscript { Manuscript { top, counted: Map() } }

// Has the next look read a file again, even if its size and time are the same.
pub fn Manuscript.forget(edit self, name: Str) { _ = @counted.swap_remove(name) }
pub fn Manuscript.forget_all(edit self) { @counted.clear() }

type Listing { files: Map<Text, io.Stat>, held_folders: List<Held> }

fn Manuscript.list(self) -> Listing {
  var files = Map<Text, io.Stat>(), held_folders = List<Held>()
  entries = io.walk(@top, name => layout.may_hold_chapters(name), on_failure: (name, e) => {
    held_folders.push(Held { name: "{name}/", reason: :unreadable("{e.reason}") })
  })

  for entry in entries {
    if entry.stat.kind == :file and layout.is_chapter(entry.name) { files[entry.name] = entry.stat }
  }

  Listing { files, held_folders }
}

// Returns none if a chapter changed during the look, which then shows no single moment. Otherwise
// the caller has to count the saves, since they won't be returned again.
pub fn Manuscript.look(edit self, chapters: Chapters, now: Moment) -> Look? {
  Listing { files, held_folders } = @list()
  var look = Look { held: held_folders }, counted = copy files
  for name, stat in files {
    if @counted.get(name) == stat { continue }
    modified = stat.modified.moment()
    prose = @read(name, is_new: now - 1m < modified < now + 1m) catch Reason(reason) {
      look.held.push(Held { name, reason })
      _ = counted.swap_remove(name)
      continue
    }

    if chapters.get(name) != prose {
      look.saves.push(Save { change: Change { name, prose }, modified })
    }
  }

  for name, _ in chapters {
    if not files.has(name) and not held_folders.any(folder => name.starts_with(folder.name)) {
      look.saves.push(Save { change: Change { name, prose: none } })
    }
  }

  if @list().files != files { return none }
  @counted = counted
  look
}

// Some editors never close a file, so being open only holds back one that was written just now.
fn Manuscript.read(self, name: Str, is_new: Bool) -> words.Prose {
  path = @top.inside(name) else panic("a listed name is inside its folder")
  contents = {
    if is_new and io.is_open_for_writing(path) == true { fail Reason.being_written }
    io.read(path)
  } catch io.Error(e) {
    fail Reason.unreadable("{e.reason}")
  }

  // A zero byte means UTF-16, or the hole that a crash leaves in a half-saved file.
  if contents.has(0) { fail Reason.not_unicode }
  words.read(contents.utf8() else fail Reason.not_unicode)
}
