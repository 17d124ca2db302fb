// The program's own folder in a manuscript. A path can come to lead to another manuscript at any
// moment, so the folder is held open, and its files are only written through that.
import io

pub fn path_in(top: Path) -> Path { "{top}/.words-today" }

// Another run has the lock.
pub data InUse {}

// The manuscript's folder was removed, moved or unmounted, or its path now leads elsewhere.
pub data FolderGone {}

// `manuscript` is the folder that `top` led to at first. While that's open, no other can be given
// its inode.
pub type Home { top: Path, manuscript: io.Folder, pub readonly folder: io.Folder, lock: io.File }

pub fn Home.open(top: Path) -> Home {
  if (io.stat(top) else fail io.error(top, :missing)).kind != :folder {
    fail io.error(top, :not_folder)
  }

  manuscript = io.Folder.open_to_read(top)
  (folder, lock) = take_folder(top, manuscript)
  Home { top, manuscript, folder, lock }
}

fn take_folder(top: Path, manuscript: io.Folder) -> (io.Folder, io.File) {
  // The history has the words of unpublished chapters in it, so it's private and stays out of git.
  io.make_private_folders(path_in(top))
  folder = io.Folder.open_to_edit(path_in(top))
  if not leads_to(top, manuscript) { fail FolderGone {} }
  lock = folder.open_to_write("lock", mode: 0o600, durable: false)
  lock.lock(0s) catch io.Error { reason: :busy, .. } { fail InUse {} }
  save_if_changed(folder, ".gitignore", "*\n")
  (folder, lock)
}

fn leads_to(top: Path, manuscript: io.Folder) -> Bool {
  first = manuscript.stat() else return false
  io.stat(top)?.is_same_file(first) == true
}

pub fn Home.fail_if_gone(self) {
  if not leads_to(@top, @manuscript) { fail FolderGone {} }
}

// A lock that has lost its name keeps nobody out. Takes a new one then, and returns whether it did.
pub fn Home.renew_lock(edit self) -> Bool {
  is_held = io.stat("{path_in(@top)}/lock")?.is_same_file(@lock.stat()) == true
  @fail_if_gone()
  if not is_held { (@folder, @lock) = take_folder(@top, @manuscript) }
  not is_held
}

// It leaves the file alone if that's the same, so that a folder that's synced stays quiet.
pub fn save_if_changed(folder: io.Folder, name: Str, text: Str) {
  if folder.exists(name) and folder.read(name) == text.bytes { return }
  folder.save(name, text)
}
