import ./desk { Desk, passage, save_of }
import ./ledger { Tally }

const a = passage(1, 200)
const b = passage(2, 100)
const c = passage(3, 50)

test "only what's written after counting begins is fresh" {
  var desk = Desk([("1", a)])
  expect desk.today() == Tally {}
  desk.save([("1", a + b), ("2", c)])
  expect desk.today() == Tally { fresh: 150 } and desk.book.ledger.length == 350
}

test "deleted passages and chapters are cuts" {
  var desk = Desk([("1", a + b), ("2", c)])
  desk.save([("1", b), ("2", "")])
  expect desk.today() == Tally { cut: 250 }
}

test "renaming and renumbering chapters counts for nothing, even beside new writing" {
  var desk = Desk([("1", a), ("2", "# Two\n{b}")])
  desk.save([("1", c), ("2", a), ("3", "# Three\n{b}")])
  expect desk.today() == Tally { fresh: 50 }
}

test "splitting a chapter anywhere is a move" {
  text = passage(4, 30).replace("。", "")
  at = 3 * each(1..30)
  var desk = Desk([("1", text)])
  desk.save([("1", text[..at]), ("2", "第二章 夜雨\n{text[at..]}")])
  expect desk.today() == Tally { moved_in: 30 - at / 3, moved_out: 30 - at / 3 }
}

test "a scene that's pasted minutes after it was cut is a move, and no longer a cut" {
  var desk = Desk([("1", a + b), ("2", c)])
  desk.save([("1", a)])
  expect desk.today() == Tally { cut: 100 }
  desk.now += 20m
  desk.save([("2", passage(4, 30) + b + c + passage(5, 40))])
  expect desk.today() == Tally { fresh: 70, moved_in: 100, moved_out: 100 }
}

test "a scene that's pasted before it's deleted is a move too" {
  var desk = Desk([("1", a + b), ("2", c)])
  desk.save([("2", c + b)])
  desk.save([("1", a)])
  expect desk.today() == Tally { moved_in: 100, moved_out: 100 }
}

test "a move across midnight leaves no cut on either day" {
  var desk = Desk([("1", a + b)])
  desk.now += 11h + 58m
  desk.save([("1", a)])
  desk.save([("2", b)])
  expect desk.book.ledger.days.map(day => day.tally)
    == [Tally { moved_out: 100 }, Tally { moved_in: 100 }]
}

test "what isn't pasted of a cut stays cut" {
  var desk = Desk([("1", a + b + c)])
  desk.save([("1", a)])
  desk.save([("2", c)])
  expect desk.today() == Tally { cut: 100, moved_in: 50, moved_out: 50 }
}

test "a sentence that begins like its neighbors is moved exactly" {
  var desk = Desk([("1", "{a}林晚{b}林晚{c}"), ("2", "林晚走了。")])
  desk.save([("1", "{a}林晚{c}")])
  desk.save([("2", "林晚{b}{passage(4, 30)}林晚走了。")])
  expect desk.today() == Tally { fresh: 30, moved_in: 102, moved_out: 102 }
}

test "undoing a deletion of any size restores it" {
  size = each(1, 3, 9, 10, 300)
  var desk = Desk([("1", a + passage(4, size) + b)])
  desk.save([("1", a + b)])
  desk.save([("1", a + passage(4, size) + b)])
  expect desk.today() == Tally { cut: size, restored: size }
}

test "a scene that was deleted a year ago is restored, wherever it's put" {
  var desk = Desk([("1", a + b)])
  desk.save([("1", a)])
  desk.now += 24h * 365
  desk.save([("2", c + b)])
  expect desk.book.ledger.days.map(day => day.tally)
    == [Tally { cut: 100 }, Tally { fresh: 50, restored: 100 }]
}

test "a new chapter that's saved under two names is fresh once" {
  var desk = Desk([])
  desk.save([("1", a), ("copy of 1", a)])
  expect desk.today() == Tally { fresh: 200, moved_in: 200 }
}

test "a stock phrase is fresh each time it's written, and cut when it's deleted" {
  phrase = "嘴角微微上扬，露出一丝笑容。"
  var desk = Desk([("1", a + phrase)])
  desk.save([("2", b + phrase + c)])
  desk.save([("2", "")])
  expect desk.today() == Tally { fresh: 162, cut: 162 }
}

test "a new sentence that begins like the next one is all fresh" {
  var desk = Desk([("1", "{a}林晚{b}")])
  desk.save([("1", "{a}林晚{c}林晚{b}")])
  expect desk.today() == Tally { fresh: 52 }
}

test "a line of any length that's cut and pasted is a move" {
  size = each(1..12)
  line = passage(4, size)
  var desk = Desk([("1", a + line + b), ("2", c)])
  desk.save([("1", a + b)])
  desk.save([("2", line + c)])
  expect desk.today() == Tally { moved_in: size, moved_out: size }
}

test "a phrase from the middle of a sentence is moved exactly" {
  var desk = Desk([("1", "{a}他手中的剑的光芒"), ("2", "一把出鞘")])
  desk.save([("1", "{a}他手中的光芒")])
  desk.save([("2", "一把的剑出鞘")])
  expect desk.today() == Tally { moved_in: 2, moved_out: 2 }
}

test "short lines that are pasted apart, among new writing, are moves" {
  var desk = Desk([("1", "{a}“你来了吗？”“我早就来了。”{b}")])
  desk.save([("1", a + b)])
  desk.save([("2", "“我早就来了。”{c}“你来了吗？”{passage(4, 20)}")])
  expect desk.today() == Tally { fresh: 70, moved_in: 9, moved_out: 9 }
}

test "one line that's saved from a deleted scene is a move" {
  var desk = Desk([("1", "{a}She never came back. {b}"), ("2", c)])
  desk.save([("1", "")])
  desk.save([("2", "{c}She never came back.")])
  expect desk.today() == Tally { cut: 300, moved_in: 4, moved_out: 4 }
}

test "a short line is restored weeks later, but a common word is fresh" {
  var desk = Desk([("1", "{a}雨停了很久。{b}好。"), ("2", c)])
  desk.save([("1", a + b)])
  desk.now += 24h * 30
  desk.save([("2", "好。{c}雨停了很久。")])
  expect desk.today() == Tally { fresh: 1, restored: 5 }
}

test "a chapter of two words is restored" {
  var desk = Desk([("1", "The end")])
  desk.save([("1", "")])
  desk.now += 24h
  desk.save([("1", "The end")])
  expect desk.today() == Tally { restored: 2 }
}

test "rewording is revision, and words beyond those replaced are fresh" {
  var desk = Desk([("1", "She opened the red door and went in. It was cold inside the house.")])
  desk.save([("1", "She opened the heavy oak door and went in. It was dark inside the house.")])
  expect desk.today() == Tally { fresh: 1, revised: 2, replaced: 2 }
}

test "a word that's deleted in one save and replaced in the next is revised" {
  var desk = Desk([("1", "{a}红色的门{b}")])
  desk.save([("1", "{a}的门{b}")])
  desk.save([("1", "{a}漆黑的门{b}")])
  expect desk.today() == Tally { revised: 2, replaced: 2 }
}

test "renaming a character everywhere is revision" {
  var desk = Desk([("1", "{a}林晚{b}林晚"), ("2", "林晚{c}")])
  desk.save([("1", "{a}苏晴{b}苏晴"), ("2", "苏晴{c}")])
  expect desk.today() == Tally { revised: 6, replaced: 6 }
}

const draft =
  "天快黑的时候，林晚才走到渡口，船夫已经收了桨，蹲在岸边抽烟，说今晚风大，无论给多少钱都不过河。"

const rewrite =
  "等林晚赶到渡口，天色早暗了，老船夫蹲在岸边吸着旱烟，只说今晚风急浪高，给多少钱也不肯开船了。"

test "a paragraph that's rewritten is revision" {
  var desk = Desk([("1", a + draft + b)])
  desk.save([("1", a + rewrite + b)])

  // Each spot is counted alone. One grows by two characters, and another shrinks by two.
  expect desk.today() == Tally { revised: 31, replaced: 31, fresh: 2, cut: 2 }
}

test "a rewritten paragraph is revision, though its chapter is renamed in the same save" {
  var desk = Desk([("1", a + draft + b)])
  desk.save([("1", ""), ("2", a + rewrite + b)])
  expect desk.today() == Tally { revised: 31, replaced: 31, fresh: 2, cut: 2 }
}

test "a scene that gives way to an unrelated one is a cut and fresh writing" {
  var desk = Desk([("1", a + b)])
  desk.save([("1", a + c)])
  expect desk.today() == Tally { fresh: 50, cut: 100 }
}

test "changes to a scene as it's moved are revision" {
  var desk = Desk([("1", "{a}他说{b}红色{c}")])
  desk.save([("1", a)])
  desk.save([("2", "她问{b}漆黑{c}")])
  expect desk.today() == Tally { revised: 4, replaced: 4, moved_in: 150, moved_out: 150 }
}

test "a copy that's touched up before its original is deleted isn't fresh" {
  var desk = Desk([("1", "{a}{b}红色{c}")])
  desk.save([("2", "{b}漆黑{c}")])
  desk.save([("1", a)])
  expect desk.today() == Tally { revised: 2, replaced: 2, moved_in: 150, moved_out: 150 }
}

test "wording that a revision replaced can be restored" {
  var desk = Desk([("1", "{a}红色{b}")])
  desk.save([("1", "{a}漆黑{b}")])
  desk.now += 24h
  desk.save([("1", "{a}红色{b}")])
  expect desk.today() == Tally { restored: 2, cut: 2 }
}

test "a new sentence is all fresh where one that began the same way was once cut" {
  var desk = Desk([("1", "{a}林晚说道{b}")])
  desk.save([("1", a)])
  desk.now += 24h
  desk.save([("1", "{a}林晚说道{c}")])
  expect desk.today() == Tally { fresh: 54 }
}

test "a short line that's restored in its place isn't fresh when more is written after it" {
  var desk = Desk([("1", "{a}雨停了很久。")])
  desk.save([("1", a)])
  desk.now += 24h
  desk.save([("1", "{a}雨停了很久。{c}")])
  expect desk.today() == Tally { fresh: 50, restored: 5 }
}

test "a word that's cut from a run of the same word is moved" {
  var desk = Desk([("1", "{a}林晚！林晚！林晚！{b}")])
  desk.save([("1", "{a}林晚！林晚！{b}")])
  desk.save([("2", "林晚！")])
  expect desk.today() == Tally { moved_in: 2, moved_out: 2 }
}

test "writing that's found days later counts for the day that its file was saved" {
  var desk = Desk([("1", a)])
  start = desk.now
  saves = [
    save_of("3", c, start + 48h),
    save_of("2", b, start + 24h),
    save_of("1", "", start),
    save_of("published/1", a, start - 1h),
  ]
  _ = desk.book.count(saves, zone.Zone.new_utc(), start + 72h)
  expect desk.book.ledger.days.map(day => ("{day.date}", day.tally))
    == [("2027-01-16", Tally { fresh: 100 }), ("2027-01-17", Tally { fresh: 50 })]
}

test "a file whose time is long ago or in the future counts for today" {
  var desk = Desk([])
  saves = [save_of("1", a, desk.now + each(-1000h, 1000h))]
  _ = desk.book.count(saves, zone.Zone.new_utc(), desk.now)
  expect desk.today() == Tally { fresh: 200 }
}

test "new writing beside a moved scene is all fresh, though it begins as the scene's neighbor did" {
  var desk = Desk([("1", "{a}{b}林晚{c}")])
  desk.save([("1", "{a}林晚{c}"), ("2", "{b}林晚{passage(4, 30)}")])
  expect desk.today() == Tally { fresh: 32, moved_in: 100, moved_out: 100 }
}

test "a line of four words or more is a move even if its new chapter is saved first" {
  size = each(4..25)
  line = passage(4, size)
  var desk = Desk([("1", a + line + b), ("2", c)])
  desk.save([("2", line + c)])
  desk.save([("1", a + b)])
  expect desk.today() == Tally { moved_in: size, moved_out: size }
}

test "a line that's pasted among new writing before its cut is saved is still a move" {
  line = passage(4, each(4, 9, 15))
  var desk = Desk([("1", a + line)])
  desk.save([("2", b + line + c)])
  desk.save([("1", a)])
  expect desk.today().fresh == 150 and desk.today().cut == 0
}

test "a line that's written and then deleted stays fresh, and is cut" {
  line = "他点了点头。"
  var desk = Desk([("1", a + line), ("2", b)])
  desk.save([("2", b + line)])
  desk.save([("2", b)])
  desk.save([("1", a)])
  expect desk.today() == Tally { fresh: 5, cut: 10 }
}

test "a line that's written, moved and then deleted stays fresh" {
  var desk = Desk([("1", "{a}他点了点头。{b}"), ("2", c)])
  desk.save([("1", "{a}他点了点头。{b}他点了点头。")])
  desk.save([("1", "{a}他点了点头。{b}"), ("2", "{c}他点了点头。")])
  desk.save([("2", c)])
  expect desk.today() == Tally { fresh: 5, cut: 5, moved_in: 5, moved_out: 5 }
}

test "a new line stays fresh when a copy of it is deleted" {
  line = passage(4, 15)
  var desk = Desk([("1", a), ("2", b)])
  desk.save([("1", a + line)])
  desk.save([("2", b + line)])
  desk.save([("2", b)])
  expect desk.today() == Tally { fresh: 15, moved_in: 15, moved_out: 15 }
}

test "a line that's written before an edited one is all fresh, though it has one of its words" {
  var desk = Desk([("1", "{a}\n林晚走到渡口，{b}")])
  desk.save([("1", "{a}\n林晚{passage(4, 7)}走{passage(5, 14)}\n林晚走到渡口的时候，{b}")])
  expect desk.today() == Tally { fresh: 27 }
}

test "a short new line is fresh though it begins as the next one does and ends as the last did" {
  var desk = Desk([("1", "{a}走了。\n林晚{b}")])
  desk.save([("1", "{a}走了。\n林晚了。\n林晚{b}")])
  expect desk.today() == Tally { fresh: 3 }
}

test "a file whose clock is a little ahead counts for today, beside one from days ago" {
  var desk = Desk([])
  now = desk.now + 72h
  saves = [save_of("1", a, now - 48h), save_of("2", b, now + 2s)]
  _ = desk.book.count(saves, zone.Zone.new_utc(), now)
  desk.now = now
  expect desk.today() == Tally { fresh: 100 }
}

// Hours after the last count, which was at noon. The next is 72 hours after it.
type Hours = Int where 1 <= it <= 100

test "each file's writing counts for its own day, or for today if that's yet to come" (
  times: [Hours; 4],
) {
  var desk = Desk([]), expected = Map<time.Date, Size>(), saves = List<Save>()
  now = desk.now + 72h
  for at, hours in times {
    saves.push(save_of("{at}", passage(at, 30 << at), desk.now + 1h * hours))
    expected.get_or_insert(time.date(desk.now + 1h * min(hours, 72)), 0) += 30 << at
  }

  _ = desk.book.count(saves, zone.Zone.new_utc(), now)
  expect Map.of(desk.book.ledger.days, day => (day.date, day.tally.fresh)) == expected
}
