// Revision that an editor saves a few words at a time, or that's made in one of several copies.
import random
import zone
import ./desk { Desk, passage, save_of }
import ./ledger { Tally }
import ./pen { Pen }
import ./words

const a = "{passage(1, 40)}\n"
const b = "{passage(2, 40)}\n"

test "new wording is all revision, though it's saved as it's typed" {
  var desk = Desk([("1", "{a}船夫蹲在树下喝茶。\n{b}")])
  for text in ["", "老人", "老人靠着", "老人靠着门框打盹。"] {
    desk.save([("1", "{a}{text}\n{b}")])
  }

  expect desk.today() == Tally { revised: 8, replaced: 8 }
}

test "new wording is all revision, though the old wording is saved as it's deleted" {
  var desk = Desk([("1", "{a}船夫蹲在树下喝茶。\n{b}")])
  for text in ["船夫蹲在树", "船夫", "", "老人靠着门框打盹。"] {
    desk.save([("1", "{a}{text}\n{b}")])
  }

  expect desk.today() == Tally { revised: 8, replaced: 8 }
}

// A writer who rewords one spot of chapter 1, and whose editor saves every few words. Every
// character is used once, so none is the same by chance.
type Reviser {
  rng: random.Rng,
  desk: Desk,
  name: Text = "1",
  other: Text = "2",
  pen: Pen = Pen { wording: :distinct, first: 0x7001 },
}

fn Reviser.new(seed: Int) -> Reviser { Reviser { rng: random.new(seed), desk: Desk([]) } }

fn Reviser.compose(edit self, size: Int) -> List<Text> {
  List.filled_by(
    size,
    _ => @pen.word(edit @rng) + ["", "", "", "", "", "", "，", "。\n"][@rng.below(8)],
  )
}

// The text on either side of the spot, which may be at an end of the chapter.
data Setting { lead: Text, trail: Text }

fn Reviser.setting(edit self) -> Setting {
  (lead, trail) = [(40, 40), (40, 40), (0, 40), (40, 0), (3, 40), (40, 3)][@rng.below(6)]
  Setting { lead: @compose(lead).join(""), trail: @compose(trail).join("") }
}

fn Setting.around(self, words: [Text]) -> Text { @lead + words.join("") + @trail }

// Deletes the old words from either end, and types the new ones.
fn Reviser.reword(edit self, setting: Setting, before: [Text], after: [Text]) {
  var rest = copy before, typed = 0
  is_backspace = @rng.chance(0.5)
  while not rest.is_empty() {
    count = min(1 + @rng.below(15), rest.size)
    start = if is_backspace { rest.size - count } else { 0 }
    rest.remove_range(start, start + count)
    if @rng.chance(0.7) { @save(setting.around(rest)) }
  }

  while typed < after.size {
    typed = min(typed + 1 + @rng.below(15), after.size)
    @save(setting.around(after[..typed]))
  }
}

fn Reviser.save(edit self, text: Str) {
  name = copy @name
  @desk.now -= 50s
  @desk.save([(name, text)])
  if text.is_empty() or @rng.chance(0.9) { return }

  // It's renamed, and another chapter may take its name.
  @name = "{name}a"
  (renamed, other) = (copy @name, copy @other)
  if @rng.chance(0.5) {
    @desk.save([(name, ""), (renamed, text)])
  } else {
    @desk.save([(other, ""), (name, a), (renamed, text)])
    @other = name
  }
}

test "a rewording counts the same however it's saved and renamed on the way" (seed: u32) {
  for round in 0..10 {
    var writer = Reviser(Int(seed) * 10 + round)
    setting = writer.setting()
    (old_size, new_size) = (1 + writer.rng.below(30), 1 + writer.rng.below(45))
    (before, after) = (writer.compose(old_size), writer.compose(new_size))
    text = setting.around(before)
    writer.desk = Desk([("1", text), ("2", a)])
    writer.reword(setting, before, after)

    revised = min(old_size, new_size)
    expect writer.desk.today()
      == Tally { fresh: new_size - revised, revised, replaced: revised, cut: old_size - revised }
  }
}

test "renaming a chapter between a deletion and its new wording doesn't make that fresh" {
  var desk = Desk([("drafts/1", "{a}船夫蹲在树下喝茶。\n{b}")])
  desk.save([("drafts/1", a + b)])
  desk.save([("drafts/1", ""), ("1", a + b)])
  desk.save([("1", "{a}老人靠着门框打盹。\n{b}")])
  expect desk.today() == Tally { revised: 8, replaced: 8 }
}

test "a chapter's revision isn't fresh because a copy of it is kept" {
  text = "{a}天黑了，船夫蹲在树下喝茶。\n{b}"
  var desk = Desk([("1", text)])
  desk.save([("drafts/1", text)])
  desk.save([("1", text.replace("船夫蹲在树下喝茶", "老人靠着门框打盹"))])
  expect desk.today() == Tally { revised: 8, moved_in: 91, moved_out: 8 }
}

test "a short line that's moved out of a chapter isn't fresh because a copy of that is kept" {
  line = "船夫蹲在树下喝茶。\n"
  var desk = Desk([("1", a + line + b)])
  desk.save([("drafts/1", a + line + b)])
  desk.save([("1", a + b)])
  desk.save([("2", line)])
  expect desk.today() == Tally { moved_in: 96, moved_out: 8 }
}

test "a kept copy has no bearing on what's fresh or revised, whichever file is edited" (seed: u32) {
  for round in 0..10 {
    var writer = Reviser(Int(seed) * 10 + round)
    setting = writer.setting()
    (old_size, new_size) = (1 + writer.rng.below(30), writer.rng.below(45))
    (before, after) = (writer.compose(old_size), writer.compose(new_size))
    text = setting.around(before)
    (original, duplicate) = if writer.rng.chance(0.5) { ("1", "kept") } else { ("kept", "1") }
    writer.desk = Desk([(original, text), ("2", a)])
    writer.desk.save([(duplicate, text)])
    if writer.rng.chance(0.5) { writer.desk.now += 2h }

    if new_size > 0 and writer.rng.chance(0.7) {
      writer.reword(setting, before, after)
    } else {
      // The old words are moved, and the new ones may take their place.
      if old_size < 4 { continue }
      writer.save(setting.around(after))
      pasted = before.join("")
      writer.desk.save([("3", pasted)])
    }

    revised = min(old_size, new_size)
    for _ in 0..2 {
      today = writer.desk.today()
      expect (today.fresh, today.revised) == (new_size - revised, revised)
      writer.desk.save([("kept", "")])
    }
  }
}

test "a chapter that's backed up and revised in one count has only its changes counted" {
  text = "{a}天黑了，船夫蹲在树下喝茶。\n{b}"
  var desk = Desk([("1", text)])
  desk.save([("drafts/1", text), ("1", text.replace("天黑", "雨停").replace("喝茶", "打盹"))])
  expect desk.today() == Tally { revised: 4, replaced: 4, moved_in: 91 }
}

test "a backup has no bearing on what's fresh or revised, whenever it's counted" (seed: u32) {
  for round in 0..10 { check_backup(Int(seed) * 10 + round) }
}

fn check_backup(seed: Int) {
  var writer = Reviser(seed), older = "", text = "", revised = "", in_runs = 0

  // Two changes close together are counted as one, along with the old words between them. An
  // older backup may show that those weren't changed.
  has_older = writer.rng.chance(0.5)
  for _ in 0..6 {
    size = (if has_older { 8 } else { 4 }) + writer.rng.below(30)
    if size >= 5 { in_runs += size }
    kept = writer.compose(size).join("")
    older += kept + writer.compose(writer.rng.below(3)).join("")
    text += kept + writer.compose(writer.rng.below(8)).join("")
    revised += kept + writer.compose(writer.rng.below(8)).join("")
  }

  // With less than a third of it left in runs of five words, it's a new chapter under an old name.
  if 3 * in_runs < min(words.read(text).size(), words.read(revised).size()) { return }

  // The backup may be copied over an older one, and either file may be the later to be saved.
  var desk = Desk([("1", older), ("2", a)])
  if has_older { desk.save([("drafts/1", older)]) }
  desk.save([("1", text)])
  desk.now += 24h
  var control = copy desk
  (revised_at, copied_at) =
    (desk.now + 24h * writer.rng.below(2), desk.now + 24h * writer.rng.below(2))
  (revision, backup) = (save_of("1", revised, revised_at), save_of("drafts/1", text, copied_at))
  _ = desk.book.count([revision, backup], zone.Zone.new_utc(), desk.now + 24h)
  _ = control.book.count([revision], zone.Zone.new_utc(), desk.now + 24h)
  expect desk.typed_by_day() == control.typed_by_day()
}

test "a backup is followed through close changes" {
  check_backup(each(4950, 14370, 26580) + each(0..10))
}

test "a new copy of a chapter's twin is no backup, and leaves the other figures alone" {
  text = "{a}天色黑了。\n{b}"
  var desk = Desk([("1", text), ("2", text)])
  desk.save([("1", text.replace("天色黑了", "雨终于停下来")), ("3", text)])
  expect desk.today() == Tally { fresh: 2, revised: 4, replaced: 4, moved_in: 84 }
}

test "a scene that's moved and touched up is revised, though its chapter has a copy" {
  scene = "{passage(3, 30)}红色{passage(4, 30)}\n"
  var desk = Desk([("1", a + scene + b), ("drafts/1", a + scene + b)])
  desk.save([("1", a + b)])
  desk.save([("2", scene.replace("红色", "漆黑"))])
  expect desk.today() == Tally { revised: 2, moved_in: 60, moved_out: 62 }
}

test "chapters that swap names aren't taken for a backup, though they share a scene" {
  (scene, long) = ("{passage(3, 30)}红色{passage(4, 5)}\n", passage(5, each(100, 25)) + "\n")
  pasted = scene.replace("红", "黑")
  var desk = Desk([("1", long + scene), ("2", a)])
  desk.save([("2", a + pasted)])
  desk.save([("1", a + pasted), ("2", b + long + scene)])
  desk.save([("2", b + long)])
  moved = desk.today().moved_in
  expect desk.today()
    == Tally { fresh: 40, revised: 1, replaced: 1, moved_in: moved, moved_out: moved }
}

test "a line isn't spare because it's moved next to the same line as it stood beside" {
  (twice, moved) = ("他点了点头。\n", "船夫蹲在树下喝茶。\n")
  var desk = Desk([("1", a + twice + moved), ("2", b), ("3", "{passage(3, 40)}\n{twice}")])
  desk.save([
    ("1", "{a}{twice}老人靠着门框打盹。"),
    ("2", b + twice + moved),
    ("3", passage(3, 40)),
  ])
  expect desk.today() == Tally { fresh: 8, moved_in: 13, moved_out: 13 }
}

test "undoing two close changes types nothing, though the chapter has a copy" {
  text = "天快黑的时候，林晚才走到。\n船夫已经收了桨。\n"
  var desk = Desk([("1", text), ("drafts/1", text)])
  desk.save([("1", "天快黑的，林小小晚才走到。\n船夫已早早收了桨。\n")])
  before = desk.typed_by_day()
  desk.save([("1", text)])
  expect desk.typed_by_day() == before
}

test "putting back any earlier version types nothing, with or without a copy" (seed: u32) {
  for round in 0..20 { check_rollback(Int(seed) * 20 + round) }
}

test "putting back a version types nothing where its changes are so close that they come back as one" {
  check_rollback(20 * each(10660, 29409, 49271) + each(0..20))
}

test "putting back a version types nothing where a word was replaced close to an insertion" {
  check_rollback(141)
}

fn check_rollback(seed: Int) {
  var writer = Reviser(seed)
  var characters = writer.compose(120), versions = List<Text>()
  text = characters.join("")
  writer.desk = Desk([("1", text)])
  if writer.rng.chance(0.7) { writer.desk.save([("drafts/1", text)]) }
  for _ in 0..1 + writer.rng.below(4) {
    versions.push(characters.join(""))
    for _ in 0..1 + writer.rng.below(3) {
      at = writer.rng.below(characters.size - 6)
      characters.remove_range(at, at + writer.rng.below(6))
      for added in writer.compose(writer.rng.below(6)) { characters.insert(at, added) }
    }

    edited = characters.join("")
    writer.desk.save([("1", edited)])
  }

  before = writer.desk.typed_by_day()
  if writer.rng.chance(0.5) { writer.desk.now += 2h }
  version = versions[writer.rng.below(versions.size)]
  writer.desk.save([("1", version)])
  expect writer.desk.typed_by_day() == before
}
