// A chapter that's revised under a new name, with the old file kept or deleted.
import ./desk { Desk }
import ./ledger { Tally }
import ./story { a, b, c, e }

test "renaming a chapter as it's reworded counts as rewording it in place does" {
  var desk = Desk([("1.md", a + b + c)])
  if each(false, true) {
    desk.save([("1.md", ""), ("2.md", a + b + e)])
  } else {
    desk.save([("1.md", a + b + e)])
  }

  expect desk.today() == Tally { revised: 30, replaced: 30 }
}
