// Keeps a Book in one file: a copy of it, and then the updates since. An update is one frame, so it
// is kept whole or not at all. One that a crash loses is found again by the next look at the
// manuscript, since the words that it compares with are lost along with their count.
import bytes { Bytes }
import crc
import io
import ./book { Book, Entry }
import ./plan { Plan }

pub type Update = saves(List<Entry>) | plan(Plan)
Update is Bytes { is_saved = true }

// The file is damaged, or was written by a later version.
pub data Unreadable {}

// A frame is its payload's size, the payload's checksum, a checksum of those two, and the payload.
const header_size = 16

fn header_for(payload: [u8]) -> List<u8> {
  var header = List<u8>()
  header.put_le64(u64(payload.size))
  header.put_le32(crc.crc32(0, payload))
  header.put_le32(crc.crc32(0, header))
  header
}

fn frame_at(file: [u8], at: Size) -> [u8]? {
  header = try file.slice(at, at + header_size)
  if header.le32(12) != crc.crc32(0, header[..12]) { return none }
  size = try header.le64(0)
  if size > u64(file.size - at - header_size) { return none }
  payload = file[at + header_size..][..Int(size)]
  if header.le32(8) == crc.crc32(0, payload) { payload } else { none }
}

pub const file_name = "history"

// This file is there while an update may not be on the disk. After a failed sync, the update can
// still be read, but no later sync would save it.
const doubt_name = "unsynced"

// `copy_size` is where the copy of the book ends, and `size` where the last whole update does.
pub type Journal { copy_size: Size, size: Size }

// Returns none if there's no journal yet. It's safe to call this while another run is writing.
pub fn load(folder: io.Folder) -> (Journal, Book)? {
  file = folder.read(file_name) catch io.Error { reason: :missing, .. } { return none }
  first = frame_at(file, 0) else fail Unreadable {}
  var loaded = bytes.try_decode<Book>(first) else fail Unreadable {}
  var size = header_size + first.size
  while frame_at(file, size) is some(payload) {
    match bytes.try_decode<Update>(payload) else fail Unreadable {} {
      :saves(entries) => for entry in entries { loaded.apply(entry) }
      :plan(changed) => loaded.plan = changed
    }

    size += header_size + payload.size
  }

  // A crash can only tear the last frame. Carrying on from an earlier one would lose whole days.
  for at in size..file.size {
    if frame_at(file, at) is not none { fail Unreadable {} }
  }

  (Journal { copy_size: header_size + first.size, size }, loaded)
}

// Loads a journal to add to it. The last run may have ended before what it wrote was on the disk,
// and nothing should be built on that until it is.
pub fn open(folder: io.Folder) -> (Journal, Book)? {
  (found, loaded) = try load(folder)
  if folder.exists(doubt_name) { return (create(folder, loaded), loaded) }
  folder.sync(file_name)
  folder.sync()
  (found, loaded)
}

// Replaces any journal in the folder with a copy of the book.
pub fn create(folder: io.Folder, current: Book) -> Journal {
  payload = bytes.encode(current)
  folder.save_with(file_name, add => {
    add(header_for(payload))
    add(payload)
  })

  folder.remove(doubt_name, durable: false)
  size = header_size + payload.size
  Journal { copy_size: size, size }
}

// Stores an update that has already been applied to `current`. It writes a new copy instead once
// the updates outweigh the old one, or if the file was torn or removed.
pub fn Journal.add(edit self, folder: io.Folder, update: Update, current: Book) {
  if @size > 2 * @copy_size or folder.stat(file_name)?.size != @size {
    self = create(folder, current)
    return
  }

  payload = bytes.encode(update)
  folder.save(doubt_name, "", durable: false)
  var log = folder.open_appender(file_name)
  log.add(header_for(payload) + payload)
  log.sync()
  folder.remove(doubt_name, durable: false)
  @size = log.size
}
