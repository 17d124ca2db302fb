fn january(day: Int) -> time.Date { time.Date.of(2027, 1, day) else panic("no such day") }

test "saves add up within a day, and the next day opens where it closed" {
  var ledger = Ledger.new(100)
  ledger.record(january(1), Tally { fresh: 30 }, 130)
  ledger.record(january(1), Tally { fresh: 5, cut: 15 }, 120)
  ledger.record(january(3), Tally { restored: 15 }, 135)
  expect ledger.days == [
    Day { date: january(1), opening: 100, closing: 120, tally: Tally { fresh: 35, cut: 15 } },
    Day { date: january(3), opening: 120, closing: 135, tally: Tally { restored: 15 } },
  ]
  expect ledger.current_day(january(4)) == Day { date: january(4), opening: 135, closing: 135 }
}

test "figures that don't add up are refused" {
  var ledger = Ledger.new(100)
  expect ledger.record(january(1), Tally { fresh: 30 }, 131) fails Unbalanced {}
  expect ledger.withdraw_cut(0, 1, 0) fails Unbalanced {}
}

test "a cut becomes a move on the day that it was made" {
  var ledger = Ledger.new(100)
  ledger.record(january(1), Tally { cut: 40 }, 60)
  ledger.record(january(2), Tally { moved_in: 30, revised: 2 }, 92)
  ledger.withdraw_cut(0, moved: 30, replaced: 2)
  expect ledger.days[0].tally == Tally { cut: 8, moved_out: 30, replaced: 2 }
  expect ledger.withdraw_cut(0, 9, 0) fails Unbalanced {}
}

test "words change columns on the day that they were added, if the figures allow it" {
  var ledger = Ledger.new(100)
  ledger.record(january(1), Tally { fresh: 14 }, 114)
  ledger.record(january(2), Tally { fresh: 5 }, 119)
  ledger.recount(0, Tally { fresh: 10 }, Tally { moved_in: 9, revised: 1 })
  expect ledger.days[0].tally == Tally { fresh: 4, moved_in: 9, revised: 1 }
  expect ledger.recount(0, Tally { fresh: 5 }, Tally { moved_in: 5 }) fails Unbalanced {}
  expect ledger.recount(0, Tally { fresh: 4 }, Tally { moved_in: 3 }) fails Unbalanced {}
}

test "a clock that goes back by a day stays on the later one" {
  var ledger = Ledger.new(0)
  ledger.record(january(2), Tally { fresh: 1 }, 1)
  ledger.record(january(1), Tally { fresh: 2 }, 3)
  expect ledger.days.map(day => (day.date, day.tally.fresh)) == [(january(2), 3)]
}

test "one save with the clock far ahead doesn't swallow the days after it" {
  var ledger = Ledger.new(0)
  ledger.record(january(30), Tally { fresh: 1 }, 1)
  ledger.record(january(2), Tally { fresh: 2 }, 3)
  expect ledger.current_day(january(2)).tally.fresh == 2
  expect ledger.current_day(january(3)).tally.fresh == 0
}
