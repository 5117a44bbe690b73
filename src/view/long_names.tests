// How an order's ID or a lender is shown when it's too wide for its column.
import clock { FakeClock }
import system { FakeLog }
import extra/term_ui as ui
import ../helpers/files
import ../helpers/keys { down }
import ../helpers/samples { at, no_holds }
import ../helpers/screen { Picker }

with Clock = FakeClock { ms: at("10:00:00").ms(), frozen: true },
  Fs, Disk, FileInfo, FileControl = files.disk(),
  Log = FakeLog.new()

test "long order IDs keep their start and their end, and the question shows one whole" {
  rows = ["EQ-20270107-DESK4-000123", "EQ-20270107-DESK4-000124", "A1"].map(it => "{it},TSLA,100\n")
  Fs.write_file("approvals.csv", samples.tesla_until_2099)
  Fs.write_file("holds.csv", no_holds + rows.join(""))
  var picker = Picker.start()
  screen = picker.press("")
  expect screen.contains(" A1 100\nEQ-2027…4-000123 100\nEQ-2027…4-000124 100\n")
  expect picker.press("\t\t{down}{down}\r").contains("for order EQ-20270107-DESK4-000124?")
}

test "long lenders keep their start and their end" {
  rows = ["NY", "LDN"].map(
    city => "TSLA,Tesla,Morgan Stanley Prime Brokerage {city},500,2027-01-07T16:00:00Z\n"
  )
  Fs.write_file("approvals.csv", samples.header + rows.join(""))
  var picker = Picker.start()
  screen = picker.press("")
  expect screen.contains("\nMorga…age NY 500 ") and screen.contains("\nMorga…ge LDN 500 ")
}

test "long order IDs stay distinct and highlighted, as the list scrolls and the screen is resized" {
  rows = List.filled_by(30, i => "EQ-20270107-DESK4-0001{i.zero_pad(2)},AAPL,1\n")
  Fs.write_file("holds.csv", no_holds + rows.join(""))
  var picker = Picker.start()
  _ = picker.press("\t\t" + down.repeat(20))
  for (columns, shown) in [
    (80, "EQ-2027…4-000120"),
    (120, "EQ-20270107-DESK4-000120"),
    (60, "EQ-2…00120"),
  ] {
    picker.session.resize((columns, 24))
    expect ui.highlighted_text(picker.draw()).contains(shown)
  }
}

// A character as a person sees it, and the columns that it takes.
table Glyph | text: Str  | width: Int {
  letter    | "a"        | 1
  digit     | "7"        | 1
  accented  | "e\u{301}" | 1
  wide      | "株"       | 2
}

type Columns = Int where 72 <= it <= 120

// Returns as many of the first glyphs as there's room for.
fn leading(glyphs: [Glyph], room: Int) -> List<Glyph> {
  var kept = copy glyphs
  while kept.sum(it => it.width) > room { _ = kept.pop() }
  kept
}

fn spell(glyphs: [Glyph]) -> Text { glyphs.map(it => it.text).join("") }

// How a name has to look in a column of this width.
fn as_shown(name: [Glyph], width: Int) -> Text {
  if name.sum(it => it.width) <= width { return spell(name) }

  (half, odd) = ((width - 1) / 2, (width - 1) % 2)
  "{spell(leading(name, half))}…{spell(leading(name.reversed(), half + odd).reversed())}"
}

// Returns the width of the column with this heading, which is a space short of the next, Shares.
fn column_width(screen: Str, heading: Str) -> Int {
  (_, some(rest)) = screen.cut_text("{heading} ") else panic("there's no such heading")
  heading.size + rest.cut_text("Shares").0.size
}

test "on any screen, an order or a lender is shown whole, or else by its start and its end" (
  start: List<Glyph>,
  end: List<Glyph>,
  columns: Columns,
) {
  name = start + [Glyph.letter] + end
  Fs.write_file("approvals.csv", "{samples.header}F,Ford,{spell(name)},9,2027-01-08T00:00:00Z\n")
  Fs.write_file("holds.csv", "{no_holds}{spell(name)},F,5\n")
  var picker = Picker.start()
  picker.session.resize((columns, 24))
  screen = picker.draw().text()
  (lender, order) = (column_width(screen, "Lender"), column_width(screen, "Order"))
  expect picker.press("").contains(
    "\n{as_shown(name, lender)} 9 2027-01-08 00:00:00 UTC 14h 00m {as_shown(name, order)} 5\n"
  )
}
