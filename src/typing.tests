// Typing amid a chapter, with an editor that saves every few words.
import ./desk { Desk }
import ./ledger { Tally }
import ./story { a, b, c, d }

test "a word that's typed again above a paragraph is fresh, until it's really deleted" {
  below = "\n她在茶棚里坐了一夜，听着雨点打在油布上。"
  var desk = Desk([("1.md", below)])
  (most, all) = ("他叫醒了船夫，又把钱递给", "他叫醒了船夫，又把钱递给船夫")
  for typed in ["他叫醒了船夫", most, all] { desk.save([("1.md", typed + below)]) }
  expect desk.today() == Tally { fresh: 13 }
  for typed in [most, all] { desk.save([("1.md", typed + below)]) }
  expect desk.today() == Tally { fresh: 13, cut: 2, restored: 2 }
}

test "a paragraph that's saved after each character is all fresh" {
  var desk = Desk([("1.md", b + d)]), typed = ""
  for character in (a.trim() + c.trim()).chars {
    typed.push_char(character)
    desk.save([("1.md", "{b}{typed}\n{d}")])
  }

  expect desk.today() == Tally { fresh: 77 }
}
