// The daily page. It's one file with no scripts, and a browser that has it open reloads it.
import markup
import time
import zone
import ./book { Book }
import ./ledger { Day, Ledger }
import ./manuscript { Held }
import ./plan { Plan }
import ./reading
import ./reserve { Chapter, Standing }
import ./schedule { Schedule }
import ./summary

const style: Html = embed "style.html"
const days_shown = 30

pub fn render(
  current: Book,
  chapters: [Chapter],
  held: [Held],
  local: zone.Zone,
  now: Moment,
) -> Html {
  day = current.ledger.current_day(current.plan.date_of(now, local))
  coming = schedule.make(chapters, current.plan, day.date)
  var warnings = List<Html>()
  for file in held {
    warnings.push("<p class='held'>Not counted yet: {file.text()}.</p>")
  }

  """
    <!doctype html>
    <html lang="en">
    <meta charset="utf-8">
    <meta name="viewport" content="width=device-width, initial-scale=1">
    <meta http-equiv="refresh" content="15">
    <title>{day.tally.fresh.with_commas()} really written today</title>
    {style}
    <header>
      <h1>Words really written today</h1>
      <p>{zone.format("%A %-d %B %Y", day.date.start_of_day())} · last change counted {local.format("%-d %b, %H:%M", current.counted_at)}</p>
    </header>
    {warnings}
    {headline(day, chapters, current.plan)}
    <p class="runs-out">{summary.runs_out(coming)}</p>
    {accounts(day)}
    {releases(coming)}
    {unpublished(chapters, current.plan)}
    {recent_days(current.ledger, day.date, current.plan)}
    </html>

    """
}

fn headline(day: Day, chapters: [Chapter], promise: Plan) -> Html {
  tally = day.tally
  stock = reserve.reserve_of(chapters, promise, day.date)
  rate = if promise.release_days.amounts.is_empty() {
    "{promise.daily.with_commas()} a day"
  } else {
    "what each day owes"
  }

  goal = if tally.fresh >= promise.daily {
    "today's {promise.daily.with_commas()} are written"
  } else {
    "{(promise.daily - tally.fresh).with_commas()} to go"
  }

  """
    <div class="figures">
      <div class="fresh">Fresh <b>{tally.fresh.with_commas()}</b> <small>{goal}</small> {progress(day, promise)}</div>
      <div class="revised">Revised <b>{tally.revised.with_commas()}</b> <small>in place of {tally.replaced.with_commas()}</small></div>
      <div class="cut">Cut <b>{tally.cut.with_commas()}</b> <small>and {tally.restored.with_commas()} restored</small></div>
      <div>Reserve <b>{summary.days_left(stock)}</b> <small>{summary.installments(stock)}, at {rate}</small></div>
    </div>
    """
}

fn progress(day: Day, promise: Plan) -> Html {
  "<progress max='{promise.daily}' value='{day.tally.fresh}'></progress>"
}

fn cells(numbers: [Int]) -> List<Html> {
  var found = List<Html>()
  for n in numbers { found.push("<td>{n.with_commas()}</td>") }
  found
}

fn accounts(day: Day) -> Html {
  tally = day.tally
  """
    <h2>How today adds up</h2>
    <table>
      <tr><td></td><th>Added</th><th>Removed</th></tr>
      <tr><th>Fresh writing</th>{cells([tally.fresh])}<td></td></tr>
      <tr><th>Revision</th>{cells([tally.revised, tally.replaced])}</tr>
      <tr><th>Moved or copied</th>{cells([tally.moved_in, tally.moved_out])}</tr>
      <tr><th>Restored</th>{cells([tally.restored])}<td></td></tr>
      <tr><th>Cut</th><td></td>{cells([tally.cut])}</tr>
    </table>
    <p>Length: {summary.balance(day)}</p>
    """
}

fn releases(coming: Schedule) -> Html {
  var rows = List<Html>()
  for release in coming.releases {
    for chapter in release.chapters {
      rows.push(release_row("<time>{release.date}</time>", chapter))
    }
  }

  for chapter in coming.unnumbered { rows.push(release_row("No number", chapter)) }
  if rows.is_empty() { return "<h2>Schedule</h2><p>No day can be filled yet.</p>" }
  """
    <h2>Schedule</h2>
    <table><tr><th>Day</th><th>Length</th><th>File</th></tr>{rows}</table>
    """
}

fn release_row(day: Html, chapter: Chapter) -> Html {
  "<tr><td>{day}</td>{cells([chapter.length])}<td>{chapter.name}</td></tr>\n"
}

fn unpublished(chapters: [Chapter], promise: Plan) -> Html {
  in_order = reading.numbered(chapters).map(file => file.chapter) + reading.unnumbered(chapters)
  var rows = List<Html>()
  for chapter in in_order {
    note = match chapter.standing {
      :published => continue
      :finished => "finished"
      :draft => "draft"
      :too_short => "{(promise.installment - chapter.length).with_commas()} short"
      :duplicate => "a copy of another chapter"
      :repeated => "left out: mostly a copy of text that's published or already in reserve"
    }

    rows.push("<tr><td>{chapter.name}</td>{cells([chapter.length])}<td>{note}</td></tr>\n")
  }

  if rows.is_empty() { return "<h2>Unpublished chapters</h2><p>There are none.</p>" }
  """
    <h2>Unpublished chapters</h2>
    <table><tr><th>File</th><th>Length</th><th>Standing</th></tr>{rows}</table>
    """
}

fn recent_days(days: Ledger, today: time.Date, promise: Plan) -> Html {
  began = days.days.map(day => day.date).min() else today
  var rows = List<Html>()
  for back in 0..days_shown {
    date = today.plus_days(-back) else break
    if back > 0 and date < began { break }
    label: Html = "<td><time>{zone.format("%a %-d %b", date.start_of_day())}</time></td>"
    recorded = days.days.filter(day => day.date == date)
    if recorded.is_empty() {
      rows.push("<tr>{label}<td colspan='6'><small>nothing saved</small></td></tr>\n")
    }

    for day in reverse recorded {
      rows.push("""
        <tr>{label}<td>{progress(day, promise)}</td>{cells([day.tally.fresh, day.tally.revised, day.tally.cut])}<td>{summary.signed(day.closing - day.opening)}</td>{cells([day.closing])}</tr>

        """)
    }
  }

  """
    <h2>Recent days</h2>
    <div class="scrolls"><table>
      <tr><th>Day</th><td></td><th>Fresh</th><th>Revised</th><th>Cut</th><th>Change</th><th>Length</th></tr>
      {rows}
    </table></div>
    """
}
