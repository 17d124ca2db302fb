// Revision that an editor saves a few words at a time, or that's made in one of several copies.
import ./desk { Desk, passage }
import ./ledger { Tally }

const a = "{passage(1, 40)}\n"
const b = "{passage(2, 40)}\n"

test "new wording is all revision, though it's saved as it's typed" {
  var desk = Desk([("1", "{a}船夫蹲在树下喝茶。\n{b}")])
  for text in ["", "老人", "老人靠着", "老人靠着门框打盹。"] {
    desk.save([("1", "{a}{text}\n{b}")])
  }

  expect desk.today() == Tally { revised: 8, replaced: 8 }
}

test "and though the old wording is saved as it's deleted" {
  var desk = Desk([("1", "{a}船夫蹲在树下喝茶。\n{b}")])
  for text in ["船夫蹲在树", "船夫", "", "老人靠着门框打盹。"] {
    desk.save([("1", "{a}{text}\n{b}")])
  }

  expect desk.today() == Tally { revised: 8, replaced: 8 }
}
