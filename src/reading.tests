import random

fn shuffled(names: [Str], seed: u32) -> List<Chapter> {
  var chapters = names.map(name => Chapter { name, length: 1, standing: :finished })
  var rng = random.new(seed)
  rng.shuffle(edit chapters)
  chapters
}

test "files go by volume, then by their own numbers, and then by name" (seed: u32) {
  in_order: List<Str> = [
    "0.md",
    "1.md",
    "a/1.md",
    "第一章.md",
    "1-2.md",
    "1-2-0.md",
    "1-10.md",
    "published/9.md",
    "10.md",
    "99999999999999999999.md",
    "卷一/第九十九章.md",
    "published/1/第一百章.md",
    "卷一/drafts/101.md",
    "卷一/2/1.md",
    "1-10/0.md",
    "第二卷/1.md",
    "卷十/1.md",
  ]
  expect numbered(shuffled(in_order, seed)).map(file => file.chapter.name[..]) == in_order
}

test "a number in a folder's name isn't a chapter number" (seed: u32) {
  by_name: List<Str> = ["10/序.md", "2/序.md", "三更.md", "卷一/尾声.md"]
  chapters = shuffled(by_name + ["1.md"], seed)
  expect unnumbered(chapters).map(chapter => chapter.name[..]) == by_name
  expect numbered(chapters).size == 1
}
