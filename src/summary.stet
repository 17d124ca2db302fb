// A day's figures and the schedule, as plain text.
import printf
import time
import ./book { Book }
import ./ledger { Day }
import ./reserve { Chapter, Reserve }
import ./schedule { Schedule }

pub fn signed(n: Int) -> Text {
  if n > 0 { "+{n.with_commas()}" } else { n.with_commas() }
}

pub fn days_left(stock: Reserve) -> Text { stock.days.with_noun("day", "days") }

pub fn installments(stock: Reserve) -> Text {
  stock.installments.with_noun("finished installment", "finished installments")
}

// Shows that the day balances.
pub fn balance(day: Day) -> Text {
  (added, removed) = (day.tally.additions().with_commas(), day.tally.removals().with_commas())
  "{day.opening.with_commas()} + {added} added - {removed} removed = {day.closing.with_commas()}"
}

pub fn line(current: Book, chapters: [Chapter], date: time.Date) -> Text {
  day = current.ledger.current_day(date)
  (fresh, revised, cut) = (day.tally.fresh, day.tally.revised, day.tally.cut)
  writing = "fresh {fresh.with_commas()}, revised {revised.with_commas()}, cut {cut.with_commas()}"
  stock = reserve.reserve_of(chapters, current.plan, day.date)
  "{day.date}: {writing}, reserve {days_left(stock)}"
}

pub fn text(current: Book, chapters: [Chapter], date: time.Date) -> Text {
  day = current.ledger.current_day(date)
  tally = day.tally
  stock = reserve.reserve_of(chapters, current.plan, day.date)
  """
    {day.date}
    Fresh     {tally.fresh.with_commas()} of {current.plan.daily.with_commas()}
    Revised   {tally.revised.with_commas()} in place of {tally.replaced.with_commas()}
    Cut       {tally.cut.with_commas()}
    Restored  {tally.restored.with_commas()}
    Moved     {tally.moved_in.with_commas()} in, {tally.moved_out.with_commas()} out
    Length    {balance(day)}
    Reserve   {days_left(stock)}, from {installments(stock)} of {stock.length.with_commas()} in all
    {runs_out(schedule.make(chapters, current.plan, day.date))}
    """
}

// A name can have a line break in it.
fn on_one_line(name: Str) -> Text { printf.replace_control_chars(name) }

pub fn runs_out(coming: Schedule) -> Text {
  awaited = match coming.awaited {
    :chapter(number) => "chapter {number}"
    :file(name) => on_one_line(name)
  }

  "Runs out  {coming.runs_out}, {coming.short.with_commas()} short, waiting for {awaited}"
}

pub fn schedule_text(coming: Schedule) -> Text {
  var lines = ""
  for release in coming.releases {
    for chapter in release.chapters {
      lines.add("{release.date}  {chapter.length.with_commas()}  {on_one_line(chapter.name)}\n")
    }
  }

  for chapter in coming.unnumbered { lines.add("No number {on_one_line(chapter.name)}\n") }
  lines + runs_out(coming)
}
