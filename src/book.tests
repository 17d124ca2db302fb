import ./desk { Desk, passage }
import ./ledger { Tally }

const a = passage(1, 200)
const b = passage(2, 100)
const c = passage(3, 50)

test "only what's written after counting begins is fresh" {
  var desk = Desk([("1", a)])
  expect desk.today() == Tally {}
  desk.save([("1", a + b), ("2", c)])
  expect desk.today() == Tally { fresh: 150 } and desk.book.ledger.length == 350
}

test "deleted passages and chapters are cuts" {
  var desk = Desk([("1", a + b), ("2", c)])
  desk.save([("1", b), ("2", "")])
  expect desk.today() == Tally { cut: 250 }
}

test "renaming and renumbering chapters counts for nothing, even beside new writing" {
  var desk = Desk([("1", a), ("2", "# Two\n{b}")])
  desk.save([("1", c), ("2", a), ("3", "# Three\n{b}")])
  expect desk.today() == Tally { fresh: 50 }
}

test "splitting a chapter anywhere is a move" {
  text = passage(4, 30).replace("。", "")
  at = 3 * each(1..30)
  var desk = Desk([("1", text)])
  desk.save([("1", text[..at]), ("2", "第二章 夜雨\n{text[at..]}")])
  expect desk.today() == Tally { moved_in: 30 - at / 3, moved_out: 30 - at / 3 }
}
