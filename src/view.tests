// What the list and the panels show. The tests of the view's other subjects are in view/.
import clock { FakeClock }
import system { FakeLog }
import zone
import extra/tui { Frame }
import ./helpers/files
import ./helpers/keys { down, escape, quit, reload }
import ./helpers/samples { at, tesla_until_1600 }
import ./helpers/screen { Picker }

with Clock = FakeClock { ms: at("10:00:00").ms(), frozen: true },
  Fs, Disk, FileInfo, FileControl = files.disk(),
  Log = FakeLog.new()

test "each security is listed in ticker order, with its usable shares" {
  var picker = Picker.start()
  expect picker.press("").contains("""
    Ticker Issuer Approved Held Sold Usable
    AAPL Apple Inc. 7,000 0 0 7,000
    MSFT Microsoft Corp. 0 0 0 0
    TSLA Tesla Inc. 300 0 0 300
    """)
}

test "typing narrows the list and selects the best match, and Esc starts again" {
  var picker = Picker.start()
  expect picker.press(down).contains("MSFT approvals")
  screen = picker.press("inc")
  expect screen.contains("2 matches")
    and screen.contains("AAPL approvals")
    and not screen.contains("MSFT")
  expect picker.press(down).contains("TSLA approvals")
  expect picker.press("zz").contains("0 matches")
  expect picker.press(escape).contains("3 matches")
}

test "an approval expires on the screen, and leaves a hold uncovered" {
  var picker = Picker.start()
  before = picker.press("\rORD-1\r6000\r")
  expect before.contains("Apple Inc. 7,000 6,000 0 1,000") and before.contains("ORD-1 6,000")
  expect before.contains("Harbor Trust 2,000 2027-01-07 12:00:00 UTC 2h 00m")

  Clock.ms = at("12:00:00").ms()
  after = picker.press("")
  expect after.contains("Apple Inc. 5,000 6,000 0 0") and after.contains("1,000 not covered")
  expect after.contains("Harbor Trust 2,000 2027-01-07 12:00:00 UTC expired")
}

test "with no key pressed, an expiry shows within a tenth of a second" {
  lead = each(1ms, 99ms, 100ms, 101ms, 550ms, 1001ms)
  Clock.ms = (at("12:00:00") - lead).ms()
  var picker = Picker.start()
  expect picker.idle(lead - 1ms).contains("Apple Inc. 7,000 0 0 7,000")
  expect picker.idle(101ms).contains("Apple Inc. 5,000 0 0 5,000")
}

test "each hold is shown with its own shares, and so is a shortfall of one share" {
  Fs.write_file("holds.csv", "order,ticker,shares\nB,AAPL,4001\nC,TSLA,7\nA,AAPL,3000\n")
  var picker = Picker.start()
  screen = picker.press("")
  expect screen.contains(" A 3,000\n")
    and screen.contains(" B 4,001\n")
    and not screen.contains("C 7")
  expect screen.contains("\n1 not covered\n")
}

test "held shares are red only when they aren't covered" {
  shares = each(300, 301)
  Fs.write_file("holds.csv", "order,ticker,shares\nA,TSLA,{shares}\n")
  var picker = Picker.start()
  red = picker.draw().runs().flat_map(line => line.filter(it => it.style == alarming))
  expect red.map(it => it.text.trim()).join(" ") == if shares == 301 { "301" } else { "" }
}

// Returns each run of text in the ticker's row, with its style apart from the selection's
// highlight.
fn runs_of(frame: Frame, ticker: Str) -> List<(Text, Style)> {
  line = frame.runs().first_where(it => it.get(1)?.text.starts_with(ticker) == true)
    else panic("it isn't listed")
  line[1..line.size - 1]  // The first and last are the panel's border.
    .filter(it => not it.text.is_blank())
    .map(it => (it.text.words().list().join(" "), Style { ..it.style, reverse: false }))
}

test "matching letters are bold and yellow, and usable shares are bold and green, or dim at 0" {
  approvals = "{tesla_until_1600}GME,GameStop,North,0,2027-01-07T16:00:00Z\n"
  var picker = Picker.in_search(approvals, "A,TSLA,100\n")
  _ = picker.press("es")
  frame = picker.draw()
  expect runs_of(frame, "TSLA") == [
    ("TSLA T", Style {}),
    ("es", Style { color: :yellow, bold: true }),
    ("la Inc. 1,000 100 0", Style {}),
    ("900", Style { color: :green, bold: true }),
  ]

  expect runs_of(frame, "GME").last() == ("0", Style { dim: true })
}

test "a hold on a security that was never approved is listed with no issuer" {
  Fs.write_file("holds.csv", "order,ticker,shares\nA,GONE,5\n")
  var picker = Picker.start()
  expect picker.press("").contains("\nGONE 0 5 0 0\n")
}

test "saved fills are shown as sold, but don't keep a security listed" {
  Fs.write_file(
    "holds.csv",
    """
      order,ticker,shares,time,lender,expires
      A,TSLA,70,2027-01-07T09:00:00Z,Northbank,2027-01-07T16:00:00Z
      B,GONE,5,2027-01-07T09:00:00Z,Northbank,2027-01-07T16:00:00Z
      A,TSLA,30,,,

      """,
  )
  var picker = Picker.start()
  screen = picker.press("")
  expect screen.contains("Tesla Inc. 300 30 70 200") and not screen.contains("GONE")
}

test "a notice goes after 6 seconds" {
  var picker = Picker.start()
  _ = picker.press("\rA\r 10 \r")
  expect picker.idle(5900ms).contains("Held 10 AAPL for order A.")
  expect not picker.idle(200ms).contains("Held 10 AAPL")
}

test "the screen says when the approvals were loaded, and how to place a hold" {
  var picker = Picker.start()
  screen = picker.press("")
  expect screen.contains("AAPL approvals, loaded at 10:00:00")
    and screen.contains("Enter places a hold")
  expect not picker.press("\t").contains("Enter places a hold")
}

test "expiries are shown in the trader's time zone" {
  var picker = Picker.start()
  picker.app.zone = zone.local("EST5")
  expect picker.press("").contains("Northbank 5,000 2027-01-07 11:00:00 EST 6h 00m")
}

test "Ctrl-Q and Ctrl-R do nothing in a dialog" {
  var picker = Picker.in_search(tesla_until_1600, "A,TSLA,100\n")
  (opening, title) =
    each(("\r", "Hold TSLA"), ("\t\tf", "Record a fill"), ("\t\t\r", "Order canceled?"))
  dialog = picker.press(opening)
  expect dialog.contains(title)

  Fs.write_file("approvals.csv", samples.tesla_ford_and_cf)  // A reload would show these.
  expect picker.press(each(quit, reload)) == dialog and not picker.session.has_quit()
}
