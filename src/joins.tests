// Chapters that are joined into one file, in a count that has other work too.
import ./desk { Desk }
import ./ledger { Tally }
import ./story { a, b, d }

const t = "“为什么？”\n"

// Leaves out what's moved, which a join adds to.
fn Desk.days(self) -> List<Tally> {
  @book.ledger.days.map(day => Tally { ..day.tally, moved_in: 0, moved_out: 0 })
}

test "short lines at a join aren't fresh, though something is written in the same count" {
  var desk = Desk([("1.md", a + t), ("2.md", t + b)])
  desk.save([("1.md", ""), ("2.md", ""), ("all.txt", a + t + t + b + d)])
  expect desk.days() == [Tally { fresh: 34 }]
}
