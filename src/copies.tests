// Writing that's copied before it's counted, and the deletion of its copies.
import random
import zone
import ./desk { Desk, is_mostly_in, passage, save_of, size_of }
import ./ledger { Tally }
import ./pen { Pen, Wording, character_of, opening }
import ./story { a, b, c, c2, d, early, tea }
import ./words

// Files are found in the order of their names, which mustn't matter.
fn Desk.save_in_each_order(edit self, files: [(Str, Str)]) {
  @save(if each(false, true) { files.reversed() } else { copy files })
}

// Leaves out what's moved, and the days that had nothing else.
fn Desk.working_days(self) -> List<Tally> {
  @days_without_moves().filter(tally => tally != Tally {})
}

test "new writing stays fresh when its chapter is copied and either file is deleted" {
  var desk = Desk([("drafts/2.md", b)])
  desk.save_in_each_order([("drafts/2.md", b + c + d), ("2.md", b + c + d)])
  desk.save([(each("drafts/2.md", "2.md"), "")])
  expect desk.today() == Tally { fresh: 70, moved_in: 114, moved_out: 114 }
}

test "copied writing stays on its own day if a copy is deleted after midnight" {
  var desk = Desk([("drafts/2.md", b)])
  desk.now += 11h + 58m
  desk.save_in_each_order([("drafts/2.md", b + c + d), ("2.md", b + c + d)])
  desk.save([(each("drafts/2.md", "2.md"), "")])
  expect desk.days() == [Tally { fresh: 70, moved_in: 114 }, Tally { moved_out: 114 }]
}

test "deleting the last copy is a cut" {
  var desk = Desk([("第2章.md", a)])
  desk.save_in_each_order([("第2章.md", a + b), ("已发布/第2章.md", a + b)])
  desk.save([("第2章.md", "")])
  desk.save([("已发布/第2章.md", "")])
  expect desk.today() == Tally { fresh: 44, cut: 85, moved_in: 85, moved_out: 85 }
}

test "new writing stays fresh when only a part of its chapter is copied" {
  var desk = Desk([("2.md", a)])
  desk.save_in_each_order([("2.md", a + b + c + d), ("1.md", a + b)])
  desk.save([("2.md", c + d)])
  expect desk.today() == Tally { fresh: 114, moved_in: 85, moved_out: 85 }
}

test "new writing stays fresh when it's copied within its chapter" {
  var desk = Desk([("1.md", a + b + c)])
  desk.save([("1.md", b + d + a + b + d + c)])
  desk.save([("1.md", each(b + d + a + c, a + b + d + c))])
  expect desk.today() == Tally { fresh: 34, moved_in: 78, moved_out: 78 }
}

test "new writing stays fresh when its copy leaves out an old line beside it" {
  var desk = Desk([("1.md", b + c)])
  desk.save_in_each_order([("1.md", b + c + d), ("2.md", b + d)])
  desk.save([("1.md", "")])
  expect desk.today() == Tally { fresh: 34, cut: 36, moved_in: 78, moved_out: 78 }
}

test "new writing stays fresh when it's written in a copy, and later added to the original" {
  var desk = Desk([("1.md", a + b)])
  desk.save([("2.md", b + d)])
  desk.save([("1.md", a + b + d)])
  desk.save([("1.md", a)])
  expect desk.today() == Tally { fresh: 34, moved_in: 119, moved_out: 119 }
}

test "old text that's pasted before its cut is still corrected to a move" {
  var desk = Desk([("drafts/2.md", a + b + c)])
  desk.save([("2.md", a + b + c2 + d)])
  desk.save([("drafts/2.md", "")])
  expect desk.today() == Tally { fresh: 34, revised: 1, replaced: 1, moved_in: 121, moved_out: 121 }
}

// Returns what a file begins with, and how that changes its cut. Without it, another chapter has
// most of the file, and revising one into the other would keep the name that two lines begin with.
fn each_opening() -> (Text, Int) { each(("{passage(9, 100)}\n", 100), ("", -2)) }

test "a line is all cut, though it begins as the line after a surviving copy does" {
  (opening, more) = each_opening()
  var desk = Desk([("1.md", "{b}林晚{c}"), ("2.md", "{opening}{b}林晚{d}")])
  desk.save([("2.md", "")])
  expect desk.today() == Tally { cut: 36 + more, moved_out: 44 + size_of([opening]) - more }
}

test "a revision that's copied with a part of its chapter is counted once, and kept" {
  var desk = Desk([("drafts/2.md", a + c)])
  desk.save_in_each_order([("drafts/2.md", a + c2 + d), ("2.md", c2 + d)])
  counted = Tally { fresh: 34, revised: 1, replaced: 1, moved_in: 70 }
  expect desk.today() == counted

  (name, cut) = each(("2.md", 0), ("drafts/2.md", 41))
  desk.save([(name, "")])
  expect desk.today() == Tally { ..counted, cut, moved_out: 70 }
}

test "a rewritten line that's copied by itself is still a revision" {
  (before, after) = (passage(1, 25) + "\n", passage(2, 25) + "\n")
  var desk = Desk([("1.md", a + before + b)])
  desk.save_in_each_order([("1.md", a + after + b), ("2.md", after)])
  desk.save([("2.md", "")])
  expect desk.today() == Tally { revised: 25, replaced: 25, moved_in: 25, moved_out: 25 }
}

test "a short new line is fresh once when it's copied with the old ones around it" {
  var desk = Desk([("1.md", a + b + c)])
  desk.save_in_each_order([("1.md", a + early + b + c), ("2.md", a + early + b)])
  expect desk.today() == Tally { fresh: 7, moved_in: 92 }
}

test "new writing is fresh once when its copy is right beside it" {
  var desk = Desk([("1.md", a + b)])
  desk.save([("1.md", a + b + d + each("", b) + d)])
  expect desk.today().fresh == 34
}

test "a copy that's pasted over other text revises nothing" {
  var desk = Desk([("1.md", a + b), ("2.md", "待发布")])
  desk.save_in_each_order([("1.md", a + b + d), ("2.md", b + d)])
  expect desk.today() == Tally { fresh: 34, cut: 3, moved_in: 78 }
}

test "a line of ten words that's copied by itself is fresh once" {
  var desk = Desk([])
  desk.save_in_each_order([("1.md", c + tea + d), ("2.md", tea)])
  expect desk.today() == Tally { fresh: 83, moved_in: 13 }
}

test "short lines and stock phrases are fresh each time that they're amid other writing" {
  var desk = Desk([])
  (line, size) = each((early, 7), (tea, 13))
  desk.save_in_each_order([("1.md", a + line + b), ("2.md", c + line + d)])
  expect desk.today() == Tally { fresh: 155 + 2 * size }
}

test "a deleted passage that's put back in two places is restored once" {
  var desk = Desk([("1.md", a + b), ("2.md", c)])
  desk.save([("1.md", a)])
  desk.now += 24h
  desk.save_in_each_order([("1.md", a + b), ("2.md", c + b)])
  expect desk.today() == Tally { restored: 44, moved_in: 44 }
}

test "a line after a copy is all fresh, though it begins as the one after the original does" {
  name = each("林晚", "林晚，")
  var desk = Desk([("1.md", a + b + name + c)])
  desk.save([("2.md", b + name + d)])
  expect desk.today() == Tally { fresh: 36, moved_in: 44 }
}

test "a word that's put into a line's first name is fresh, though a copy lines up another way" {
  var desk = Desk([("1.md", "林晚{b}")])
  written = "林晚{d}林小晚{b}"
  desk.save_in_each_order([("1.md", written), ("2.md", written + c)])
  expect desk.today() == Tally { fresh: 73, moved_in: 83 }
}

test "a revision isn't taken for a move because a copy ends up before the same name" {
  var desk = Desk([("1.md", "{a}林晚说{b}"), ("2.md", "林晚{c}")])
  (revised, size) = each(("老船夫", 3), ("苏晴说", 2))
  desk.save_in_each_order([("1.md", a + revised + b), ("2.md", "{a}林晚{c}")])
  expect desk.today() == Tally { revised: size, replaced: size, moved_in: 41 }
}

test "an exact copy of a revised chapter is all moved in, and either file can be deleted" {
  (original, duplicate) = each(("drafts/2.md", "2.md"), ("2.md", "published/2.md"))
  var desk = Desk([(original, a + c)])
  desk.save_in_each_order([(original, a + c2 + d), (duplicate, a + c2 + d)])
  counted = Tally { fresh: 34, revised: 1, replaced: 1, moved_in: 111 }
  expect desk.today() == counted
  desk.save([(each(original, duplicate), "")])
  expect desk.today() == Tally { ..counted, moved_out: 111 }
}

test "an exact copy is all moved in however short it is, and however much later one is deleted" {
  size = each(1, 3, 7, 12, 25)
  var desk = Desk([])
  desk.save([("1.md", passage(1, size)), ("2.md", passage(1, size))])
  desk.save([("3.md", passage(1, size))])
  desk.now += each(0h, 2h)
  desk.save([(each("1.md", "2.md", "3.md"), "")])
  expect desk.today() == Tally { fresh: size, moved_in: 2 * size, moved_out: size }
}

test "a copy counts for no earlier day than its chapter, whatever their files' times" {
  var desk = Desk([("1.md", a + c)])
  start = desk.now
  later = each(1h, 48h)
  saves = [save_of("1.md", a + c2 + d, start + 24h), save_of("2.md", a + c2 + d, start + later)]
  _ = desk.book.count(saves, zone.Zone.new_utc(), start + 49h)
  counted = Tally { fresh: 34, revised: 1, replaced: 1 }
  if later == 1h {
    expect desk.days() == [Tally { ..counted, moved_in: 111 }]
  } else {
    expect desk.days() == [counted, Tally { moved_in: 111 }]
  }
}

test "of several new files that are the same, the one that was saved first is the writing" {
  var desk = Desk([])
  start = desk.now
  saves = [save_of("1.md", early, start + 24h), save_of("2.md", early, start + 1h)]
  _ = desk.book.count(saves, zone.Zone.new_utc(), start + 25h)
  expect desk.days() == [Tally { fresh: 7 }, Tally { moved_in: 7 }]
}

test "a copy doesn't make a rename of its chapter's twin, which is being revised" {
  var desk = Desk([("1.md", a + c), ("2.md", a + c)])
  desk.save_in_each_order([("1.md", a + c2), ("3.md", a + c)])
  expect desk.today() == Tally { revised: 1, replaced: 1, moved_in: 77 }
}

test "renaming a chapter that has a copy still counts for nothing" {
  var desk = Desk([("1.md", a), ("2.md", b), ("published/1.md", a), ("published/2.md", b)])
  desk.save([("1.md", d), ("2.md", ""), ("3.md", b)])
  expect desk.today() == Tally { fresh: 34, moved_out: 41 }
}

test "a line that was typed again stays fresh when a file that has a copy is deleted" {
  var desk = Desk([("1.md", early + b)])
  desk.save([("1.md", early + b + early + d), ("2.md", early + b + early + d), ("3.md", a + early)])
  desk.save([(each("1.md", "2.md"), "")])
  expect desk.today() == Tally { fresh: 89, moved_in: 92, moved_out: 92 }
}

test "a paste is corrected by its cut, though it's been copied and either file deleted" {
  (pasted, revised, moved) = each((a + b + c2 + d, 1, 120), (early + d, 0, 7))
  opening = "{passage(9, 200)}\n"  // Without this, the paste would be a version of the chapter.
  var desk = Desk([("1.md", opening + a + b + c + early)])
  desk.save_in_each_order([("2.md", pasted), ("3.md", pasted)])
  if each(none, some("2.md"), some("3.md")) is some(name) { desk.save([(name, "")]) }
  desk.save([("1.md", opening + if revised == 1 { early } else { a + b + c })])
  expect desk.working_days() == [Tally { fresh: 34, revised, replaced: revised }]
  expect desk.today().moved_in == 2 * moved + revised + 34
}

test "a touched-up move is corrected though its original has long had a copy" {
  var desk = Desk([("1.md", a + b + c), ("published/1.md", a + b + c)])
  desk.save([("2.md", a + b + c2)])
  desk.save([("1.md", "")])
  expect desk.today() == Tally { revised: 1, replaced: 1, moved_in: 121, moved_out: 121 }
}

test "a copy can be deleted in the save that revises its chapter" {
  var desk = Desk([("1.md", a + c), ("2.md", a + c)])
  desk.save_in_each_order([("1.md", a + c2), ("2.md", "")])
  expect desk.today() == Tally { revised: 1, replaced: 1, moved_out: 77 }
}

test "a chapter that's deleted along with its copy is cut once" {
  text = each(early, a)
  var desk = Desk([("1.md", text), ("2.md", text)])
  desk.save([("1.md", ""), ("2.md", "")])
  expect desk.today() == Tally { cut: size_of([text]), moved_out: size_of([text]) }
}

test "a deleted chapter that's put back with a copy is restored" {
  var desk = Desk([("1.md", a)])
  desk.save([("1.md", "")])
  desk.save_in_each_order([("1.md", a), ("2.md", a)])
  expect desk.today() == Tally { cut: 41, restored: 41, moved_in: 41 }
}

test "a short new line is moved out of either place, and cut from the last" {
  var desk = Desk([("1.md", a + b)])
  copied = each(a + early + b, a + early + d)
  desk.save_in_each_order([("1.md", a + early + b), ("2.md", copied)])
  before = desk.today()
  var steps = [("1.md", a + b), ("2.md", copied.replace(early, ""))]
  if each(false, true) { steps.reverse() }
  desk.save([(steps[0].0, steps[0].1)])
  expect desk.today() == Tally { ..before, moved_out: 7 }
  desk.save([(steps[1].0, steps[1].1)])
  expect desk.today() == Tally { ..before, cut: 7, moved_out: 7 }
}

test "a new line of ten words is moved out with the text around it, if its copy stands" {
  var desk = Desk([("1.md", b)])
  desk.save_in_each_order([("1.md", b + tea), ("2.md", tea)])
  desk.save([("1.md", "")])
  expect desk.today() == Tally { fresh: 13, cut: 44, moved_in: 13, moved_out: 13 }
}

test "an old line that's pasted twice with new writing is corrected, whichever place is left" {
  var desk = Desk([("1.md", a + early), ("2.md", b), ("3.md", c)])
  desk.save_in_each_order([("2.md", b + early + d), ("3.md", c + early + d)])
  desk.save([each(("2.md", b), ("3.md", c))])
  desk.save([("1.md", a)])
  expect desk.today() == Tally { fresh: 34, moved_in: 48, moved_out: 48 }
}

test "writing that's deleted from all its places at once is cut once" {
  var desk = Desk([("1.md", a), ("2.md", b)])
  desk.save([("1.md", a + d + c + d), ("2.md", b + d)])
  desk.now += each(0h, 2h)
  desk.save_in_each_order([("1.md", a), ("2.md", b)])
  expect desk.today() == Tally { fresh: 70, cut: 70, moved_in: 68, moved_out: 68 }
}

test "a revision that's made in two copies at once is counted once" {
  var desk = Desk([("1.md", a + c), ("2.md", a + c)])
  revised = a.replace("抽烟", "") + c2 + d
  desk.save([("1.md", revised), ("2.md", revised)])
  expect desk.today()
    == Tally { fresh: 34, revised: 1, replaced: 1, cut: 2, moved_in: 35, moved_out: 3 }
}

test "a line that was moved out of a copy is cut along with its original" {
  var desk = Desk([("1.md", a + early + b)])
  desk.save([("2.md", a + early + b)])
  desk.save([("2.md", a + b)])
  desk.save([("1.md", "")])
  expect desk.today() == Tally { cut: 7, moved_in: 92, moved_out: 92 }
}

test "a new line is fresh once, though each of its places is amid copied lines" {
  var desk = Desk([("1.md", a + b)])
  desk.save_in_each_order([("2.md", a + tea + b), ("3.md", a + tea + b + d)])
  expect desk.today() == Tally { fresh: 47, moved_in: 183 }
}

test "writing stays fresh after it's deleted along with a copy, and then the original goes" {
  var desk = Desk([("1.md", b + c)])
  desk.save([("2.md", d + b + a + c)])
  desk.save([("2.md", c)])
  desk.save([("1.md", "")])
  expect desk.today() == Tally { fresh: 75, cut: 119, moved_in: 80, moved_out: 80 }
}

test "a line is cut from its last place, after its copy was taken for moved to an earlier one" {
  var desk = Desk([("1.md", a + b + c)])
  desk.save([("2.md", a + b)])
  desk.save([("3.md", b + d)])
  desk.save([("2.md", a)])
  desk.save([("3.md", d)])
  desk.save([("1.md", c)])
  expect desk.today() == Tally { fresh: 34, cut: 44, moved_in: 206, moved_out: 206 }
}

test "a line that's moved to two places is counted the same, whichever is found first" {
  var desk = Desk([("1.md", a + tea), ("2.md", b)])
  var other = copy desk
  desk.save([("1.md", a), ("2.md", b + tea + d), ("3.md", tea + c)])
  other.save([("3.md", tea + c), ("2.md", b + tea + d), ("1.md", a)])
  expect desk.book.cuttings == other.book.cuttings and desk.book.writings == other.book.writings
}

test "a chapter that's revised, copied and added to the next day has each word counted once" {
  (revised, size) = each((c2, 1), (c.replace("少年", "姑娘"), 2))
  var desk = Desk([("1.md", a + c)])
  start = desk.now
  saves = [
    save_of("1.md", a + revised + d + b, start + 24h),
    save_of("published/1.md", a + revised + d, start + 1h),
  ]
  _ = desk.book.count(saves, zone.Zone.new_utc(), start + 25h)
  counted: List<Tally> = [Tally { fresh: 34 }, Tally { fresh: 44, revised: size, replaced: size }]
  expect desk.working_days() == counted

  desk.now += 25h
  desk.save([("published/1.md", "")])
  expect desk.working_days() == counted
}

test "a word that's revised isn't revised again when its chapter is copied over the old copy" {
  var desk = Desk([("1.md", a + c), ("published/1.md", a + c)])
  desk.save([("1.md", a + c2)])
  desk.save([("published/1.md", a + c2)])
  expect desk.today() == Tally { revised: 1, replaced: 1, cut: 1, moved_in: 1 }
}

test "a chapter's cut isn't lost when it's deleted with its copy, and a part is kept" {
  var desk = Desk([("1.md", a + b + c)])
  desk.save([("2.md", a + b + c)])
  desk.save([("1.md", ""), ("2.md", ""), ("3.md", b + c2)])
  expect desk.working_days() == [Tally { revised: 1, replaced: 1, cut: 41 }]
}

test "a copy can be renamed and touched up while its chapter is edited" {
  var desk = Desk([("1.md", a + c), ("published/1.md", a + c)])
  desk.save([("1.md", ""), ("2.md", a + c2), ("published/1.md", a + c + d)])
  expect desk.working_days() == [Tally { fresh: 34, revised: 1, replaced: 1 }]
}

test "a copy's revised words don't become fresh when their chapter is deleted" {
  var desk = Desk([("1.md", "{b}林晚{c}")])
  start = desk.now
  saves = [save_of("1.md", b + d + c, start + 24h), save_of("2.md", b + d, start + 1h)]
  _ = desk.book.count(saves, zone.Zone.new_utc(), start + 25h)
  desk.now += 25h
  desk.save([("1.md", "")])
  expect desk.working_days() == [Tally { fresh: 32 }, Tally { revised: 2, replaced: 2, cut: 36 }]
}

test "writing stays fresh when a copy that later came to be in its place is deleted" {
  var desk = Desk([("1.md", b + a + tea + c)])
  desk.save([("1.md", d + b + tea + c + a + tea + c)])
  desk.save([("1.md", tea + c + a + tea + c)])
  desk.save([("1.md", c + a + tea + c)])
  desk.save([("1.md", c + a)])
  expect desk.working_days() == [Tally { fresh: 34, cut: 91 }]
}

test "a line is all cut, though another that begins with the same name was copied in before it" {
  (first, second) = ("林晚{passage(1, 25)}\n", "林晚{passage(2, 25)}\n")
  (opening, more) = each_opening()
  var desk = Desk([("1.md", opening + first + second), ("2.md", a)])
  desk.save([("2.md", a + first + first + second)])
  desk.save([("2.md", a + first + first)])
  desk.save([("1.md", "")])
  expect desk.working_days() == [Tally { cut: 27 + more }]
}

test "a line that's written twice is fresh once, though the line before ends as it does" {
  var desk = Desk([])
  (first, second) = ("{passage(1, 30)}好。\n", "{passage(2, 30)}好。\n")
  desk.save([("1.md", first + second + second)])
  expect desk.today() == Tally { fresh: 62, moved_in: 31 }
}

test "a word that's cut stays cut when the text beside it is copied later" {
  var desk = Desk([("1.md", "{a}林晚{b}"), ("2.md", "林晚{c}")])
  desk.save([("1.md", a + b)])
  desk.save([("2.md", "{a}林晚{c}")])
  expect desk.today() == Tally { cut: 2, moved_in: 41 }
}

test "a line amid a copy is all fresh, though it begins and ends as the lines beside it do" {
  (first, second) = ("{passage(1, 40)}好。\n", "林晚{passage(2, 40)}\n")
  var desk = Desk([("1.md", first + second)])
  desk.save([("2.md", "{first}林晚{passage(3, 40)}好。\n{second}")])
  expect desk.today() == Tally { fresh: 43, moved_in: 83 }
}

test "deleting a copy doesn't change how the rest of the save is lined up" {
  (first, second) = ("林晚{b}", "林晚{c}")
  var desk = Desk([("1.md", first), ("2.md", second), ("3.md", first)])
  desk.save([("1.md", first + d), ("2.md", first + a), ("3.md", "")])
  var control = Desk([("1.md", first), ("2.md", second)])
  control.save([("1.md", first + d), ("2.md", first + a)])
  expect desk.working_days() == control.working_days()
}

test "a word that's revised isn't taken for one that a copied line happens to have lost" {
  var desk = Desk([("1.md", "林晚{b}林晚{c}")])
  written = "林{b}苏晚{c}"
  desk.save([("1.md", written), ("2.md", written + d)])
  expect desk.working_days() == [Tally { fresh: 34, revised: 1, replaced: 1, cut: 1 }]
}

test "a line is all cut, though a copied scene has another with the same name in its place" {
  (first, second) = ("林晚{passage(1, 25)}\n", "林晚{passage(2, 25)}\n")
  (opening, more) = each_opening()
  var desk = Desk([("1.md", opening + a + first + b), ("2.md", second)])
  desk.save([("3.md", a + second + b)])
  desk.save([("1.md", "")])
  expect desk.working_days() == [Tally { cut: 27 + more }]
}

test "a new line in the place of a short one in a copied scene revises it, once the original goes" {
  var desk = Desk([("1.md", a + tea + b)])
  desk.save([("2.md", a + d + b)])
  desk.save([("1.md", "")])
  expect desk.working_days() == [Tally { fresh: 21, revised: 13, replaced: 13 }]
}

test "of two old names that get the same new words, the one that was emptied last has them" {
  var desk = Desk([("1.md", a), ("2.md", early)])
  desk.save([("1.md", "")])
  desk.save([("2.md", "")])
  desk.save_in_each_order([("1.md", "他走了。"), ("2.md", "他走了。")])
  expect desk.working_days() == [Tally { revised: 3, replaced: 3, cut: 45 }]
}

// A writer who copies lines about, and knows which were written and which are gone. Each line is
// too long to be a stock phrase. A test plays each draw with distinct characters first, so a
// failure with natural ones needs a name or a character to come up again.
type Copier { rng: random.Rng, pen: Pen, desk: Desk, files: List<List<Text>> }

const file_count = 4

fn compose(edit rng: random.Rng, edit pen: Pen) -> Text {
  name = opening(edit rng, 0.4)
  pen.rewrite("{name}{passage(rng.below(1 << 40), 20 + rng.below(30))}\n")
}

// Two of the files are already written.
fn Copier.new(seed: Int, wording: Wording) -> Copier {
  var rng = random.new(seed), pen = Pen { wording, first: 0x7000 }
  files = List.filled_by(file_count, at => {
    List.filled_by(if at < 2 { 1 + rng.below(4) } else { 0 }, _ => compose(edit rng, edit pen))
  })

  (first, second) = (files[0].join(""), files[1].join(""))
  Copier { rng, pen, desk: Desk([("0", first), ("1", second)]), files }
}

// The files that have changed are found in any order. Each was written on one of the next `days`.
fn Copier.save(edit self, days: Int = 1) {
  var texts = List.filled_by(file_count, at => ("{at}", @files[at].join("")))
  @rng.shuffle(edit texts)
  texts.retain(
    ((name, text)) => (@desk.book.chapters.get(name) else words.Prose {}) != words.read(text)
  )
  saves = texts.map(((name, text)) => save_of(name, text, @desk.now + 1m + 24h * @rng.below(days)))
  @desk.now += 1m + 24h * (days - 1)
  _ = @desk.book.count(saves, zone.Zone.new_utc(), @desk.now)
}

fn Copier.insert(edit self, file: Size, lines: [Text]) {
  at = @rng.below(@files[file].size + 1)
  for offset, line in lines { @files[file].insert(at + offset, line) }
}

// Returns where some lines in a row begin and end, which are often the whole file.
fn Copier.stretch(edit self, file: Size) -> (Size, Size) {
  size = @files[file].size
  start = if @rng.chance(0.5) { 0 } else { @rng.below(size + 1) }
  (start, if @rng.chance(0.5) { size } else { start + @rng.below(size - start + 1) })
}

fn Copier.lines(self) -> List<Text> { Set.of(@files.flat_map(lines => copy lines)).keys() }

// Returns whether new lines stand between two old ones that had others between them. If either is a
// sentence or so, that's a scene that's been touched up, and is revised once its original goes.
fn has_revised_scene(file: [Text], original: [Text], written: [Text]) -> Bool {
  anchors = List.filled_by(file.size, at => at).filter(at => not written.has(file[at]))
  for at in 1..anchors.size {
    (start, end) = (anchors[at - 1], anchors[at])
    first = original.find(file[start]) else continue
    last = original.find(file[end]) else continue
    if first < last
        and 0 < min(size_of(file[start + 1..end]), size_of(original[first + 1..last])) <= 30 {
      return true
    }
  }

  false
}

test "what's written is fresh once and cut once, whichever copies are deleted" (seed: u32) {
  wording = each(Wording.all)
  for round in 0..10 {
    var writer = Copier(Int(seed) * 10 + round, wording)
    original = copy writer.files[0]
    written =
      List.filled_by(1 + writer.rng.below(3), _ => compose(edit writer.rng, edit writer.pen))
    for line in written { writer.insert(0, [line]) }
    for _ in 0..3 {
      (start, end) = writer.stretch(0)
      target = writer.rng.below(file_count)
      writer.insert(target, copy writer.files[0][start..end])
    }

    // A line of up to 30 words that's only in one place, or one file and its copies, may be a
    // touch-up.
    lines = Set.of(writer.files).keys().flat_map(file => copy file)
    if written.any(line => size_of([line]) <= 30 and lines.count(other => other == line) == 1) {
      continue
    }

    if writer.files.any(file => has_revised_scene(file, original, written)) { continue }

    writer.save()
    var all = size_of(writer.lines())
    for _ in 0..8 {
      today = writer.desk.today()
      (moved_in, moved_out) = (today.moved_in, today.moved_out)
      cut = all - size_of(writer.lines())
      expect today == Tally { fresh: size_of(written), cut, moved_in, moved_out }

      before = writer.files.map(file => file.join(""))
      for _ in 0..1 + writer.rng.below(3) {
        file = writer.rng.below(file_count)
        (start, end) = writer.stretch(file)
        writer.files[file].remove_range(start, end)
      }

      writer.save()

      // Revising a deleted file into a chapter that has most of it may keep a name that they share.
      after = writer.files.map(file => file.join(""))
      has_heir = any at in 0..file_count {
        after[at].is_empty() and after.any(text => is_mostly_in(before[at], text))
      }

      if wording is :natural and has_heir {
        all = min(all, size_of(writer.lines()) + writer.desk.today().cut)
      }
    }
  }
}

// Changes, adds or drops a few words at up to `spots` places in each line, and writes a new line.
fn Copier.revise(edit self, file: Size, spots: Size) {
  for edit line in @files[file] {
    var characters = line.char_list()
    for _ in 0..@rng.below(spots + 1) {
      at = @rng.below(characters.size - 4)
      characters.remove_range(at, at + @rng.below(3))
      for _ in 0..@rng.below(4) {
        character = character_of(0x6000 + @rng.below(3000))
        characters.insert(at, @pen.rewrite("{character}").char_list()[0])
      }
    }

    line = characters.map(character => "{character}").join("")
  }

  line = compose(edit @rng, edit @pen)
  @insert(file, [line])
}

fn Copier.work_done(self) -> Tally { Tally { ..@desk.total(), moved_in: 0, moved_out: 0 } }

test "copying any lines of a revised chapter only adds to what's moved" (seed: u32) {
  wording = each(Wording.all)
  for round in 0..10 {
    check_partial_copies(Int(seed) * 10 + round, wording, days: 1 + round % 3)
  }
}

test "the old words beside a copied revision don't become fresh when their original is deleted" {
  check_partial_copies(each(447105, 513585), :natural, days: 3)
}

fn check_partial_copies(seed: Int, wording: Wording, days: Int) {
  var writer = Copier(seed, wording)

  // Two changes close together can be counted as one, along with the old words between them. A
  // partial copy may show that those weren't changed.
  writer.revise(0, spots: 1)
  var control = copy writer
  control.save()

  for target in 1..file_count {
    (start, end) = writer.stretch(0)
    lines = copy writer.files[0][start..end]
    if size_of(lines) >= 20 { writer.insert(target, lines) }
  }

  writer.save(days)
  expect writer.work_done() == control.work_done()

  var abandoned = copy writer
  abandoned.files[0] = []
  abandoned.save()
  (kept, counted) = (abandoned.work_done(), control.work_done())
  expect kept == Tally { ..counted, cut: kept.cut }

  for target in 1..file_count {
    writer.files[target] = control.files[target]
    writer.save()
    expect writer.work_done() == control.work_done()
  }
}

// Does anything to one of the first three files, with lines of any length.
fn Copier.meddle(edit self) {
  (file, source) = (@rng.below(3), @rng.below(3))
  (start, end) = @stretch(source)
  lines = copy @files[source][start..end]
  if @rng.chance(0.4) { @files[source].remove_range(start, end) }
  match @rng.below(4) {
    0 => @insert(file, lines)
    1 => if @files[file].all(line => line.char_count() > 10) { @revise(file, spots: 3) }
    else => {
      line = "{passage(@rng.below(3), 1 + @rng.below(12))}\n"
      @insert(file, [line])
    }
  }
}

// Returns whether the rules take the last file for something other than a copy. It may have been
// renamed from one that's gone or renumbered, or be where lines went in a save that only moves
// them. And if another new file is such a place, only the save without the last one only moves.
fn is_in_doubt(before: [List<Text>], after: [List<Text>]) -> Bool {
  is_renamed = [0, 1, 2].any(at => {
    before[at] == after[3]
      and after[at] != before[at]
      and (after[at].is_empty() or before.has(after[at]))
  })

  has_other_copy = [0, 1, 2].any(at => {
    before[at].is_empty()
      and not after[at].is_empty()
      and after[..3].count(lines => lines == after[at]) > 1
  })

  is_renamed
    or have_same_lines(before, after)
    or (has_other_copy and have_same_lines(before, after[..3]))
}

fn have_same_lines(first: [List<Text>], second: [List<Text>]) -> Bool {
  first.flat_map(lines => copy lines).sorted() == second.flat_map(lines => copy lines).sorted()
}

test "whatever else is saved, a copy of a file only adds to what's moved" (seed: u32) {
  wording = each(Wording.all)
  for round in 0..10 {
    var writer = Copier(Int(seed) * 10 + round, wording)
    for _ in 0..writer.rng.below(5) { writer.meddle() }
    writer.save()
    before = copy writer.files
    for _ in 0..writer.rng.below(4) { writer.meddle() }
    var control = copy writer
    control.save()

    original = writer.rng.below(3)
    writer.files[3] = writer.files[original]
    if is_in_doubt(before, writer.files) { continue }
    writer.save()
    expect writer.desk.working_days() == control.desk.working_days()

    if writer.rng.chance(0.2) { writer.desk.now += 2h }
    deleted = if writer.rng.chance(0.5) { original } else { 3 }
    writer.files[deleted] = []
    writer.save()
    expect writer.desk.working_days() == control.desk.working_days()
  }
}

test "a copy of a file can be deleted in a save that changes its chapter" (seed: u32) {
  wording = each(Wording.all)
  for round in 0..10 {
    var control = Copier(Int(seed) * 10 + round, wording)
    var writer = copy control
    writer.files[3] = writer.files[0]
    writer.save()
    writer.desk.now += 2h * (round % 2)

    for _ in 0..1 + control.rng.below(3) { control.meddle() }

    // Otherwise the copy may be what was moved or renamed.
    has_new_file = not control.files[2].is_empty() and not control.files[0].is_empty()
    if control.files.has(writer.files[0]) or has_new_file { continue }

    writer.files = control.files
    control.save()
    writer.save()
    expect writer.work_done() == control.work_done()
  }
}

test "the lines that a save doesn't paste are cut, however often it pastes the others" (seed: u32) {
  for round in 0..10 {
    var writer = Copier(Int(seed) * 10 + round, :distinct)
    all = size_of(writer.lines())
    for line in replace(edit writer.files[0], []) {
      for _ in 0..writer.rng.below(4) { writer.insert(1 + writer.rng.below(3), [line]) }
    }

    writer.save()
    expect writer.work_done() == Tally { cut: all - size_of(writer.lines()) }
  }
}
