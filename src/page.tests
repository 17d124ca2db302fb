import ./desk { Desk, passage }

fn page_of(writer: Desk, held: [Held] = []) -> Text {
  standings = reserve.survey(writer.book.chapters, writer.book.plan)
  render(writer.book, standings, held, zone.Zone.new_utc(), writer.now).text()
}

test "the page has the day's figures and the reserve" {
  (kept, dropped) = (passage(1, 8000), passage(2, 300))
  var writer = Desk([("1.md", "{dropped}{kept}红色"), ("published/0.md", passage(3, 9000))])
  writer.save([("1.md", "{kept}漆黑"), ("2.md", passage(4, 1500))])
  html = page_of(writer)
  expect html.contains(
    each(
      "Friday 15 January 2027",
      "Fresh <b>1,500</b> <small>2,500 to go",
      "Revised <b>2</b>",
      "Cut <b>300</b>",
      "Reserve <b>2 days</b> <small>1 finished installment,",
      "17,302 + 1,502 added - 302 removed = 18,502",
      "<td>2.md</td><td>1,500</td><td>500 short</td>",
    )
  )
  expect not html.contains("0.md")
}

test "earlier days are listed, with those on which nothing was saved" {
  var writer = Desk([])
  writer.save([("1.md", passage(1, 70))])
  writer.now += 48h
  html = page_of(writer)
  expect html.contains("Fresh <b>0</b>") and html.count("nothing saved") == 2
  expect html.contains("<td>70</td><td>0</td><td>0</td><td>+70</td><td>70</td>")
}

test "a file's name can't add markup" {
  html = page_of(Desk([("<script>.md", "雨")]), [Held { name: "<script>", reason: :not_unicode }])
  expect html.count("&lt;script&gt;") == 2 and not html.contains("<script>")
}

test "the page says why a chapter is left out" {
  text = passage(1, 2000)
  html = page_of(Desk([("3.md", text + "雨"), ("2.md", text + "雨"), ("1.md", text)]))
  expect html.contains("""
    <tr><td>1.md</td><td>2,000</td><td>left out: mostly a copy of text that&#39;s published or already in reserve</td></tr>
    <tr><td>2.md</td><td>2,001</td><td>finished</td></tr>
    <tr><td>3.md</td><td>2,001</td><td>a copy of another chapter</td></tr>
    """)
}

test "unpublished chapters are in reading order, with the unnumbered last" {
  in_order = ["drafts/9.md", "10.md", "卷二/第一章.md", "卷十/第一章.md", "a.md", "卷二/序.md"]
  html = page_of(Desk(in_order.reversed().map(name => (name, "雨"))))
  expect html.contains(
    in_order
      .map(name => {
        note = if name.starts_with("drafts") { "draft" } else { "1,999 short" }
        "<tr><td>{name}</td><td>1</td><td>{note}</td></tr>\n"
      })
      .join("")
  )
}

test "the page says near the top when the chapters run out, and has the schedule" {
  html = page_of(Desk([
    ("9.md", passage(1, 3141)),
    ("10<b>.md", passage(2, 3277)),
    ("11.md", passage(3, 3284)),
    ("drafts/12<b>.md", "雨"),
    ("序章.md", passage(4, 2000)),
  ]))
  top = html.cut_text("<h2>").0
  expect top.contains("Runs out  2027-01-16, 716 short, waiting for drafts/12&lt;b&gt;.md")
  expect html.contains("""
    <th>File</th></tr><tr><td><time>2027-01-15</time></td><td>3,141</td><td>9.md</td></tr>
    <tr><td><time>2027-01-15</time></td><td>3,277</td><td>10&lt;b&gt;.md</td></tr>
    <tr><td>No number</td><td>2,000</td><td>序章.md</td></tr>
    </table>
    """)
  expect page_of(Desk([])).contains("No day can be filled yet.")
}
