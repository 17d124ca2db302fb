// Moves of whole lines and scenes, whichever half is saved first and whatever else is saved too.
import random
import zone
import ./book { Save }
import ./desk { Desk, passage, save_of }
import ./ledger { Tally }
import ./story { a, b, c, c2, called, came, d, early, rain, smoke }
import ./words

test "short lines that are reordered beside new writing are only moved" {
  var desk = Desk([("1", called + came + b + rain)])
  desk.save([("1", came + called + rain + b), ("2", d)])
  moved = desk.today().moved_in
  expect desk.today() == Tally { fresh: 34, moved_in: moved, moved_out: moved }
}

test "a line that was deleted with a scene is moved when it's pasted among new writing" {
  var desk = Desk([("1", called + b)])
  desk.save([("1", "")])
  desk.save([("2", d + called + rain)])
  expect desk.today() == Tally { fresh: 40, cut: 44, moved_in: 6, moved_out: 6 }

  // It was only cut once.
  desk.save([("3", passage(1, 30) + "\n" + called)])
  expect desk.today().fresh == 76
}

test "a line of three words that's moved among new writing is fresh" {
  var desk = Desk([("1", "你来了。\n{called}{b}")])
  desk.save([("1", b + called), ("2", "{d}你来了。")])
  expect desk.today() == Tally { fresh: 37, cut: 3, moved_in: 6, moved_out: 6 }
}

test "a paragraph that's copied and edited in one save has its changed words revised" {
  var desk = Desk([("1", called + b)])
  desk.save([("1", called + b.replace("许多", "无数")), ("2", b)])
  expect desk.today() == Tally { revised: 2, moved_in: 44, moved_out: 2 }
}

test "a very short line is moved along with its neighbor" {
  var desk = Desk([("1", "{b}{called}走吧。")])
  desk.save([("1", b)])
  desk.save([("2", "{called}走吧。\n{d}")])
  expect desk.today() == Tally { fresh: 34, moved_in: 8, moved_out: 8 }
}

test "a paste isn't split by a line that its new neighbor repeats" {
  var desk = Desk([("1", "{b}好。\n林晚。"), ("2", "{d}林晚。")])
  desk.save([("1", b)])
  desk.save([("2", "{d}好。\n林晚。\n林晚。")])
  expect desk.today() == Tally { moved_in: 3, moved_out: 3 }
}

test "lines are restored whole, though the cut kept the name that the first one began with" {
  var desk = Desk([("1", "{b}林晚{d}{called}")])
  desk.save([("1", "{b}林晚{passage(1, 50)}")])
  desk.save([("1", "{b}林晚{d}{called}林晚{passage(1, 50)}")])
  expect desk.today().fresh == 50
}

test "lines are moved even if a line that their new neighbor repeats makes them look rotated" {
  var desk = Desk([("1", "{b}林晚。\n{called}"), ("2", "{d}林晚。\n")])
  desk.save([("1", b)])
  desk.save([("2", "{d}林晚。\n{called}林晚。")])
  expect desk.today() == Tally { moved_in: 8, moved_out: 8 }
}

test "a line that's pasted in its own chapter and then deleted is moved" {
  var desk = Desk([("1", a + early + b + c)])
  desk.save([("1", a + early + b + c + early)])
  desk.save([("1", a + b + c + early)])
  expect desk.today() == Tally { moved_in: 7, moved_out: 7 }
}

test "a line that's pasted in its own chapter with new writing, and then deleted, is moved" {
  var desk = Desk([("1", smoke + b + c)])
  desk.save([("1", smoke + b + c + smoke + d)])
  desk.save([("1", b + c + smoke + d)])
  expect desk.today() == Tally { fresh: 34, moved_in: 13, moved_out: 13 }
}

test "a pasted line is moved when its original is deleted with other text" {
  var desk = Desk([("1", a + early + b), ("2", c)])
  desk.save([("2", c + early)])
  desk.save([("1", a)])
  expect desk.today() == Tally { cut: 44, moved_in: 7, moved_out: 7 }
}

test "a line stays fresh if it's the added one that goes" {
  var desk = Desk([("1", a + early + b)])
  desk.save([("1", a + early + b + early)])
  desk.save([("1", a + early + b)])
  expect desk.today() == Tally { fresh: 7, cut: 7 }
}

test "a paste before midnight is corrected by a cut after it" {
  var desk = Desk([("1", a + early + b)])
  desk.now += 11h + 58m
  desk.save([("2", early + d)])
  desk.save([("1", a)])
  expect desk.days() == [Tally { fresh: 34, moved_in: 7 }, Tally { cut: 44, moved_out: 7 }]
}

test "a line that's deleted over an hour after it was added again is cut" {
  var desk = Desk([("1", a + early + b)])
  desk.save([("2", early)])
  desk.now += 1h
  desk.save([("1", a + b)])
  expect desk.today() == Tally { fresh: 7, cut: 7 }
}

test "a line that's added twice is moved only as often as it stood before" {
  var desk = Desk([("1", a + early + b), ("2", c)])
  desk.save([("2", early + c)])
  desk.save([("2", early + c + early)])
  desk.save([("1", a + b)])
  desk.save([("2", if each(false, true) { early + c } else { c + early })])
  expect desk.today() == Tally { fresh: 7, cut: 7, moved_in: 7, moved_out: 7 }
}

test "a pasted line that's moved again still stands" {
  var desk = Desk([("1", a + early + b), ("2", c)])
  desk.save([("2", c + early)])
  desk.save([("2", c)])
  desk.save([("3", early)])
  desk.save([("1", a + b)])
  expect desk.today() == Tally { moved_in: 14, moved_out: 14 }
}

test "a line that's pasted over another revises nothing" {
  var desk = Desk([("1", a + early + b), ("2", c + rain)])
  desk.save([("2", c + early)])
  desk.save([("1", a + b)])
  expect desk.today().fresh + desk.today().revised == 0 and desk.today().cut == 6
}

test "new writing that comes with a pasted line revises the line that they replace" {
  var desk = Desk([("1", a + early + b), ("2", c + came)])
  desk.save([("2", c + early + d)])
  desk.save([("1", a + b)])
  expect desk.today() == Tally { fresh: 30, revised: 4, replaced: 4, moved_in: 7, moved_out: 7 }
}

test "new writing in the place of a line that was pasted elsewhere is all fresh" {
  var desk = Desk([("1", a + early + b), ("2", c)])
  desk.save([("2", c + early)])
  desk.save([("1", a + d + b)])
  expect desk.today() == Tally { fresh: 34, moved_in: 7, moved_out: 7 }
}

test "a sentence that's pasted by itself is moved when its paragraph is deleted" {
  var desk = Desk([("1", a + b), ("2", c)])
  desk.save([("2", "{c}蹲在岸边抽烟。")])
  desk.save([("1", b)])
  expect desk.today() == Tally { cut: 35, moved_in: 6, moved_out: 6 }
}

test "a stock phrase in a new paragraph stays fresh when an old one that has it is deleted" {
  var desk = Desk([("1", a + b)])
  desk.save([("2", "{passage(1, 20)}{smoke.trim()}{d}")])
  desk.save([("1", b)])
  expect desk.today().fresh == 67
}

test "a line of three words is fresh if its paste is saved first" {
  var desk = Desk([("1", "{a}你来了。\n{b}"), ("2", c)])
  desk.save([("2", "{c}你来了。")])
  desk.save([("1", a + b)])
  expect desk.today() == Tally { fresh: 3, cut: 3 }
}

test "two very short lines stay fresh when a scene that has them is deleted" {
  var desk = Desk([("1", "{a}走吧。\n好。\n好。\n{b}"), ("2", c)])
  desk.save([("2", "{c}走吧。\n好。\n好。")])
  desk.save([("1", "")])
  expect desk.today() == Tally { fresh: 4, cut: 89 }
}

test "a scene that's pasted and touched up is moved and revised, whichever is saved first" {
  var desk = Desk([("1", a + b + c)])
  var halves = [("published/1", a + b + c2), ("1", "")]
  is_cut_first = each(false, true)
  if is_cut_first { halves.reverse() }
  for (name, text) in halves { desk.save([(name, text)]) }
  moved = if is_cut_first { 120 } else { 121 }
  expect desk.today() == Tally { revised: 1, replaced: 1, moved_in: moved, moved_out: moved }
}

test "a chapter that's renamed and touched up while nothing is counting has only its changes revised" {
  var desk = Desk([("1", a + b + c), ("3", called)])
  start = desk.now
  saves = [
    save_of("1", "", start),
    save_of("2", a + b + c2, start + 1h),
    save_of("3", called + d, start + 24h),
  ]
  _ = desk.book.count(saves, zone.Zone.new_utc(), start + 25h)
  expect desk.days() == [Tally { revised: 1, replaced: 1 }, Tally { fresh: 34 }]
}

// Saves the paste and the cut in each order, with midnight between them, and returns both days'
// sum.
fn moved_as(original: Str, pasted: Str) -> Tally {
  var desk = Desk([("1", d + original + rain), ("2", came)])
  desk.now += 11h + 58m
  var halves = [("2", came + pasted), ("1", d + rain)]
  if each(false, true) { halves.reverse() }
  for (name, text) in halves { desk.save([(name, text)]) }
  [first, second] = desk.days() else panic("it took two days")
  first.plus(second)
}

test "a change is revision wherever in the scene it is" {
  original = if each(false, true) { a + called + c } else { smoke }
  var characters = original.char_list()
  at = each(0..characters.size)
  if words.read("{characters[at]}").size() == 0 { return }
  characters[at] = '墨'
  moved = words.read(original).size() - 1
  expect moved_as(original, characters.map(character => "{character}").join(""))
    == Tally { revised: 1, replaced: 1, moved_in: moved, moved_out: moved }
}

test "words beyond the number replaced at a spot are fresh, and those short of it are cut" {
  longer = a.replace("桨", "一双木桨").replace("不过河", "不肯开船") + c.replace("没有鞘的", "旧")
  expect moved_as(a + c, longer)
    == Tally { fresh: 4, revised: 3, replaced: 3, cut: 3, moved_in: 71, moved_out: 71 }
}

test "a paragraph that's written into a moved scene is fresh, and one that's left out is cut" {
  expect moved_as(a + b + smoke + c, a + early + b + c)
    == Tally { fresh: 7, cut: 13, moved_in: 121, moved_out: 121 }
}

test "a scene's short last line can be changed too" {
  expect moved_as("{b}好。\n", "{b}行。\n")
    == Tally { revised: 1, replaced: 1, moved_in: 44, moved_out: 44 }
}

test "a copy can be touched up in a save of its own" {
  var desk = Desk([("1", a + b + c)])
  desk.save([("2", a + b + c)])
  desk.save([("2", a + b + c2)])
  desk.save([("1", "")])
  expect desk.today() == Tally { revised: 1, replaced: 1, moved_in: 121, moved_out: 121 }
}

test "an original can be deleted a piece at a time, after its copy has been published" {
  var desk = Desk([("1", a + b + c)])
  desk.save([("2", a + b + c2)])
  desk.save([("2", ""), ("published/2", a + b + c2)])
  desk.save([("1", c)])
  desk.save([("1", "")])
  expect desk.today() == Tally { revised: 1, replaced: 1, moved_in: 121, moved_out: 121 }
}

test "what's written into a copy stays fresh if the copy is deleted" {
  var desk = Desk([("1", a + b)])
  desk.save([("2", a + d + b)])
  desk.save([("2", "")])
  expect desk.today() == Tally { fresh: 34, cut: 34, moved_in: 85, moved_out: 85 }
}

test "spaced words are touched up in the same way" {
  scene = "The ferry had gone, and nobody on the bank could say when it would come back for them.\n"
  expect moved_as(scene, scene.replace("The ferry", "Their boat").replace("them", "us all"))
    == Tally { fresh: 1, revised: 3, replaced: 3, moved_in: 15, moved_out: 15 }
}

test "a whole clause of a copy can be deleted or reworded in a save of its own" {
  wording = each("", "窗外的风声一阵紧似一阵未歇")
  size = words.read(wording).size()
  var desk = Desk([("1", a + b)])
  desk.save([("2", a + b)])
  desk.save([("2", a + b.replace("心里把那封信翻来覆去地想了许多遍", wording))])
  desk.save([("1", "")])
  expect desk.today()
    == Tally { revised: size, replaced: size, cut: 16 - size, moved_in: 85, moved_out: 85 }
}

test "a line can pass a short one that's edited in the same save" {
  var desk = Desk([("1", a + early + came + b)])
  desk.save([("1", a + came.replace("来", "走") + early + b)])
  moved = desk.today().moved_in
  expect desk.today() == Tally { revised: 1, replaced: 1, moved_in: moved, moved_out: moved }
}

test "the words between two changes that add to a short scene are still moved" {
  expect moved_as(smoke, smoke.replace("已经", "早早地").replace("桨", "那支长桨"))
    == Tally { fresh: 4, revised: 2, replaced: 2, moved_in: 11, moved_out: 11 }
}

test "a short new line stays fresh when a paragraph with the same stock phrase is deleted" {
  var desk = Desk([("1", a + b)])
  desk.save([("2", "这时候，{smoke}")])
  desk.save([("1", b)])
  expect desk.today().fresh == 16
}

test "a scene's short last line can grow as it's changed" {
  expect moved_as(b + came.replace("你", "他"), "{b}他也跟着到了吗？\n")
    == Tally { fresh: 3, revised: 1, replaced: 1, moved_in: 47, moved_out: 47 }
}

test "a scene of short lines can have each of them changed" {
  pasted = called.replace("叫", "等") + early.replace("早", "本") + "他走了吧？\n"
  expect moved_as(called + early + "你走了吧？\n", pasted)
    == Tally { revised: 3, replaced: 3, moved_in: 14, moved_out: 14 }
}

test "a count that only moves words adds nothing, though its files have different days" {
  word = passage(1, each(1, 3, 7))
  var desk = Desk([("1", a + word + b), ("2", c)])
  start = desk.now
  (cut_at, pasted_at) = each((24h, 1h), (1h, 24h))
  saves = [save_of("1", a + b, start + cut_at), save_of("2", c + word, start + pasted_at)]
  _ = desk.book.count(saves, zone.Zone.new_utc(), start + 25h)
  expect desk.days().all(day => day == Tally { moved_in: day.moved_in, moved_out: day.moved_out })
}

test "a short chapter that's cut and then pasted isn't fresh, though another file has the same" {
  text = each("待续。\n", early)
  var desk = Desk([("1", text), ("2", text), ("3", a)])
  desk.save([("1", "")])
  desk.save([("3", a + text)])
  size = words.read(text).size()
  expect desk.today() == Tally { moved_in: size, moved_out: size }
}

test "a line that's split off into a file isn't cut, though another file has just that line" {
  var desk = Desk([("1", a + early), ("2", early)])
  desk.save([("1", a), ("3", early)])
  expect desk.today() == Tally { moved_in: 7, moved_out: 7 }
}

test "a new chapter is all fresh when it takes a renumbered one's name days before the count" {
  var desk = Desk([("1", "林晚{b}")])
  start = desk.now
  saves = [
    save_of("1", "林晚{c}", start + 1h),
    save_of("2", "林晚{b}", start - 24h),
    save_of("3", d, start + 24h),
  ]
  _ = desk.book.count(saves, zone.Zone.new_utc(), start + 25h)
  expect desk.days() == [Tally { fresh: 38 }, Tally { fresh: 34 }]
}

test "renumbering chapters changes no day's figures, whenever they're counted" (seed: u32) {
  var rng = random.new(seed)
  texts = List.filled_by(6, at => {
    "{if rng.chance(0.5) { "林晚" } else { "" }}{passage(at, 1 + rng.below(60))}"
  })

  var desk = Desk([("0", texts[0]), ("1", texts[1]), ("2", texts[2]), ("3", texts[3])])
  var control = copy desk
  start = desk.now
  (inserted_at, added_at) = (start + 1h * (1 + rng.below(72)), start + 1h * (1 + rng.below(72)))

  // One chapter is put in before some of the others, and one is added at the end.
  place = rng.below(4)
  added = save_of("9", texts[5], added_at)
  var saves: List<Save> = [added, save_of("{place}", texts[4], inserted_at)]
  for at in place..4 { saves.push(save_of("{at + 1}", texts[at], start - 1h)) }
  rng.shuffle(edit saves)

  utc = zone.Zone.new_utc()
  _ = desk.book.count(saves, utc, start + 72h)
  _ = control.book.count([added, save_of("8", texts[4], inserted_at)], utc, start + 72h)
  expect desk.book.ledger.days == control.book.ledger.days
}

test "splitting a chapter under a heading with a full stop is only a move" {
  var desk = Desk([("1.md", a + b + c + d)])
  desk.save([("1.md", a + b), ("2.md", "Chapter 12. Night Rain.\n{c}{d}")])
  expect desk.today() == Tally { moved_in: 70, moved_out: 70 } and desk.book.ledger.length == 155
  desk.save([("2.md", "Chapter 12. Night Rain.\n{c}{d}Chapter 12 was never found.")])
  expect desk.today().fresh == 5
}

test "a line that's deleted with another is cut, though the other is pasted twice" {
  var desk = Desk([("1", a + b + c), ("2", d)])
  desk.save([("1", c), ("2", a + a + d)])
  expect desk.today() == Tally { cut: 44, moved_in: 82, moved_out: 41 }
}
