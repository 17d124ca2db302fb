// What a file's place in the manuscript's folder says about it. Names are relative to that folder.

pub type Shelf = published | drafts | notes | main

fn shelf_named(folder: Str) -> Shelf {
  match folder.lower_ascii()[..] {
    "published" | "已发布" | "已發布" => :published
    "drafts" | "草稿" => :drafts
    "notes" | "笔记" | "筆記" => :notes
    else => :main
  }
}

// Whether any of a file's folders, at any depth, has one of the shelf's names.
spec fn is_under(name: Str, shelf: Shelf) -> Bool {
  (folders, file) = name.cut_last('/')
  file is not none and any folder in folders.parts('/') { is_name_of(shelf, folder.lower_ascii()) }
}

spec fn is_name_of(shelf: Shelf, folder: [u8]) -> Bool {
  match shelf {
    :published => folder == "published" or folder == "已发布" or folder == "已發布"
    :drafts => folder == "drafts" or folder == "草稿"
    :notes => folder == "notes" or folder == "笔记" or folder == "筆記"
    :main => false
  }
}

// Any of a file's folders can say, so each volume can have a published/ of its own.
pub fn shelf_of(name: Str) -> Shelf {
  claim (result == :notes) == is_under(name, :notes)
  claim (result == :published) == (is_under(name, :published) and not is_under(name, :notes))
  claim (result == :main)
    == not (is_under(name, :published) or is_under(name, :drafts) or is_under(name, :notes))

  (folders, file) = name.cut_last('/')
  if file is none { return :main }
  shelves = folders.split('/').map(folder => shelf_named(folder))
  for shelf in [Shelf.notes, Shelf.published, Shelf.drafts] {
    if shelves.has(shelf) { return shelf }
  }

  :main
}

fn is_hidden(name: Str) -> Bool { name.split('/').any(part => part.starts_with(".")) }

pub fn may_hold_chapters(folder: Str) -> Bool {
  not is_hidden(folder) and shelf_of("{folder}/") != :notes
}

// Editors' swap and backup files are hidden, or have other endings.
pub fn is_chapter(name: Str) -> Bool {
  lower = name.lower_ascii()
  is_text = lower.ends_with(".txt") or lower.ends_with(".md") or lower.ends_with(".markdown")
  is_text and not is_hidden(name) and shelf_of(name) != :notes
}

test "chapters are text files that aren't hidden or among the notes" {
  expect is_chapter(each("1.txt", "卷一/第一章.TXT", "notes.md", "drafts/a.markdown"))
  expect not is_chapter(each("1.md~", ".1.md.swp", "#1.md#", ".#1.md", ".git/a.txt", "a/笔记/b.md"))
  expect may_hold_chapters("卷一/published") and not may_hold_chapters(each("a/.git", "Notes"))
}

test "the folders decide the shelf" {
  expect shelf_of("published") == :main and shelf_of("unpublished/1.md") == :main
  expect shelf_of("卷一/已发布/1.txt") == :published
    and shelf_of("drafts/Published/1.md") == :published
  expect shelf_of("草稿/卷二/1.txt") == :drafts
}
