import file_details
import system { FakeDisk }

fn disk() -> FakeDisk {
  var fake = FakeDisk.new()
  for name in ["1.md", "卷二/2.txt", "notes/plot.md", ".git/a.txt", "cover.png"] {
    fake.files["book/{name}"] = "雨停了".bytes
  }

  fake
}

with Fs, Disk, FileInfo, FileControl = disk()

const counted: Chapters =
  Map.of_pairs([("1.md", words.read("雨停了")), ("卷二/2.txt", words.read("雨停了"))])

fn look_at(chapters: Chapters) -> Look {
  var manuscript = Manuscript("book")
  manuscript.look(chapters, Moment.epoch()) else panic("nothing else is writing")
}

fn sizes(look: Look) -> List<(Text, Size?)> {
  look.saves.map(save => (save.change.name, save.change.prose?.size()))
}

test "a look finds the chapters that are new, changed or gone" {
  expect sizes(look_at(Map())) == [("1.md", 3), ("卷二/2.txt", 3)]
  expect look_at(counted) == Look {}

  io.save("book/1.md", "雨停了，天亮了")
  io.remove("book/卷二/2.txt")
  expect sizes(look_at(counted)) == [("1.md", 6), ("卷二/2.txt", none)]
}

test "a chapter in another encoding is held, and isn't a cut" {
  contents: List<u8> = each([0xd3, 0xea, 0xcd, 0xa3], ['h', 0, 'i', 0])
  io.save("book/1.md", contents)
  expect look_at(counted) == Look { held: [Held { name: "1.md", reason: :not_unicode }] }
}

test "a chapter or a folder that can't be read is held, and isn't a cut" {
  name = each("1.md", "卷二")
  file_details.chmod("book/{name}", 0)
  look = look_at(counted)
  expect look.saves == [] and look.held.size == 1
}

test "a folder that's gone is a failure, and isn't an empty manuscript" {
  var manuscript = Manuscript("elsewhere")
  expect manuscript.look(counted, Moment.epoch()) fails io.Error { reason: :missing, .. }
}
