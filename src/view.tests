// What the list and the panels show. The tests of the view's other subjects are in view/.
import clock { FakeClock }
import io
import system { FakeLog }
import zone
import ./book
import ./helpers/files { approve, open_desk, recorded, saved, saved_holds }
import ./helpers/keys { Stroke, backspace, down, escape, reload, sent_for, undo }
import ./helpers/samples { at, no_holds, north, tesla_and_apple }
import ./helpers/screen { Picker }

with Clock = FakeClock { ms: at("10:00:00").ms(), frozen: true },
  Fs, Disk, FileInfo, FileControl = files.disk(),
  Log = FakeLog.new()

test "each security is listed in ticker order, with its usable shares" {
  var picker = Picker.start()
  expect picker.press("").contains("""
    Ticker Issuer Approved Held Sold Usable
    AAPL Apple Inc. 7,000 0 0 7,000
    MSFT Microsoft Corp. 0 0 0 0
    TSLA Tesla Inc. 300 0 0 300
    """)
}

test "typing narrows the list and selects the best match, and Esc starts again" {
  var picker = Picker.start()
  expect picker.press(down).contains("MSFT approvals")
  screen = picker.press("inc")
  expect screen.contains("2 matches")
    and screen.contains("AAPL approvals")
    and not screen.contains("MSFT")
  expect picker.press(down).contains("TSLA approvals")
  expect picker.press("zz").contains("0 matches")
  expect picker.press(escape).contains("3 matches")
}

test "an approval expires on the screen, and leaves a hold uncovered" {
  var picker = Picker.start()
  before = picker.press("\rORD-1\r6000\r")
  expect before.contains("Apple Inc. 7,000 6,000 0 1,000") and before.contains("ORD-1 6,000")
  expect before.contains("Harbor Trust 2,000 2027-01-07 12:00:00 UTC 2h 00m")

  Clock.ms = at("12:00:00").ms()
  after = picker.press("")
  expect after.contains("Apple Inc. 5,000 6,000 0 0") and after.contains("1,000 not covered")
  expect after.contains("Harbor Trust 2,000 2027-01-07 12:00:00 UTC expired")
}

test "with no key pressed, an expiry shows within a tenth of a second" {
  lead = each(1ms, 99ms, 100ms, 101ms, 550ms, 1001ms)
  Clock.ms = (at("12:00:00") - lead).ms()
  var picker = Picker.start()
  expect picker.idle(lead - 1ms).contains("Apple Inc. 7,000 0 0 7,000")
  expect picker.idle(101ms).contains("Apple Inc. 5,000 0 0 5,000")
}

test "each hold is shown with its own shares, and so is a shortfall of one share" {
  Fs.write_file("holds.csv", "order,ticker,shares\nB,AAPL,4001\nC,TSLA,7\nA,AAPL,3000\n")
  var picker = Picker.start()
  screen = picker.press("")
  expect screen.contains(" A 3,000\n")
    and screen.contains(" B 4,001\n")
    and not screen.contains("C 7")
  expect screen.contains("\n1 not covered\n")
}

test "long order IDs keep their start and their end, and the question shows one whole" {
  rows = ["EQ-20270107-DESK4-000123", "EQ-20270107-DESK4-000124", "A1"].map(it => "{it},TSLA,100\n")
  Fs.write_file("approvals.csv", samples.tesla_until_2099)
  Fs.write_file("holds.csv", no_holds + rows.join(""))
  var picker = Picker.start()
  screen = picker.press("")
  expect screen.contains(" A1 100\nEQ-2027…4-000123 100\nEQ-2027…4-000124 100\n")
  expect picker.press("\t\t{down}{down}\r").contains("for order EQ-20270107-DESK4-000124?")
}

test "long lenders keep their start and their end" {
  rows = ["NY", "LDN"].map(
    city => "TSLA,Tesla,Morgan Stanley Prime Brokerage {city},500,2027-01-07T16:00:00Z\n"
  )
  Fs.write_file("approvals.csv", samples.header + rows.join(""))
  var picker = Picker.start()
  screen = picker.press("")
  expect screen.contains("\nMorga…age NY 500 ") and screen.contains("\nMorga…ge LDN 500 ")
}

test "long order IDs stay distinct and highlighted, as the list scrolls and the screen is resized" {
  rows = List.filled_by(30, i => "EQ-20270107-DESK4-0001{i.zero_pad(2)},AAPL,1\n")
  Fs.write_file("holds.csv", no_holds + rows.join(""))
  var picker = Picker.start()
  _ = picker.press("\t\t" + down.repeat(20))
  for (columns, shown) in [
    (80, "EQ-2027…4-000120"),
    (120, "EQ-20270107-DESK4-000120"),
    (60, "EQ-2…00120"),
  ] {
    picker.session.resize((columns, 24))
    expect ui.highlighted_text(picker.draw()).contains(shown)
  }
}

test "held shares are red only when they aren't covered" {
  shares = each(300, 301)
  Fs.write_file("holds.csv", "order,ticker,shares\nA,TSLA,{shares}\n")
  var picker = Picker.start()
  red = picker.draw().runs().flat_map(line => line.filter(it => it.style == alarming))
  expect red.map(it => it.text.trim()).join(" ") == if shares == 301 { "301" } else { "" }
}

test "a hold on a security that was never approved is listed with no issuer" {
  Fs.write_file("holds.csv", "order,ticker,shares\nA,GONE,5\n")
  var picker = Picker.start()
  expect picker.press("").contains("\nGONE 0 5 0 0\n")
}

test "saved fills are shown as sold, but don't keep a security listed" {
  Fs.write_file(
    "holds.csv",
    """
      order,ticker,shares,time,lender,expires
      A,TSLA,70,2027-01-07T09:00:00Z,Northbank,2027-01-07T16:00:00Z
      B,GONE,5,2027-01-07T09:00:00Z,Northbank,2027-01-07T16:00:00Z
      A,TSLA,30,,,

      """,
  )
  var picker = Picker.start()
  screen = picker.press("")
  expect screen.contains("Tesla Inc. 300 30 70 200") and not screen.contains("GONE")
}

test "a notice goes after 6 seconds" {
  var picker = Picker.start()
  _ = picker.press("\rA\r 10 \r")
  expect picker.idle(5900ms).contains("Held 10 AAPL for order A.")
  expect not picker.idle(200ms).contains("Held 10 AAPL")
}

test "the screen says when the approvals were loaded, and how to place a hold" {
  var picker = Picker.start()
  screen = picker.press("")
  expect screen.contains("AAPL approvals, loaded at 10:00:00")
    and screen.contains("Enter places a hold")
  expect not picker.press("\t").contains("Enter places a hold")
}

test "expiries are shown in the trader's time zone" {
  var picker = Picker.start()
  picker.app.zone = zone.local("EST5")
  expect picker.press("").contains("Northbank 5,000 2027-01-07 11:00:00 EST 6h 00m")
}

test "a partial fill stays sold through a release and a restart" {
  approve([north])
  var picker = Picker.start()
  picker.hold_and_focus("A", 600)
  before = io.read("holds.csv")
  for (typed, problem) in [
    ("0", "whole number"),
    ("601", "only 600 held"),
    ("1,5", "whole number"),
  ] {
    expect picker.press("f{typed}\r").contains(problem)
    expect not picker.press(escape).contains("Record a fill") and Fs.files["holds.csv"] == before
    _ = picker.press("\t\t")
  }

  outcome = picker.press("f250\r")
  expect outcome.contains("Filled 250 TSLA for order A.") and not outcome.contains("not covered")
  expect picker.tesla() == "1,000 350 250 400"

  question = picker.press("\t\t\r")
  expect question.contains("Order canceled?") and question.contains("Release 350 TSLA")
  _ = picker.press("y")
  expect picker.tesla() == "1,000 0 250 750"

  picker = Picker.start()
  expect picker.tesla() == "1,000 0 250 750"
  expect picker.press("\rB\r751\r").contains("Not enough shares: 750 usable.")
  expect picker.press("{backspace}0\r").contains("Held 750 TSLA")
}

test "a blank fill takes all, by expiry and lender, and each part is sold until it expires" {
  approve([
    "North,300,2027-01-07T16:00:00Z",
    "Harbor,200,2027-01-07T12:00:00Z",
    "Elm,100,2027-01-07T16:00:00Z",
    "Elm,150,2027-01-07T11:00:00-05:00",
    "Ash,900,2027-01-07T09:00:00Z",
  ])
  var picker = Picker.start()
  picker.hold_and_focus("A", 600)
  expect picker.press("f{each("", " ")}\r").contains("No pending orders")
  for (time, shown) in [
    ("10:00:00", "750 0 600 150"),
    ("12:00:00", "550 0 400 150"),
    ("16:00:00", "0 0 0 0"),
  ] {
    Clock.ms = at(time).ms()
    expect picker.tesla() == shown
    expect recorded() == [
      "2027-01-07T10:00:00Z,A,TSLA,200,Harbor,2027-01-07T12:00:00Z",
      "2027-01-07T10:00:00Z,A,TSLA,250,Elm,2027-01-07T16:00:00Z",
      "2027-01-07T10:00:00Z,A,TSLA,150,North,2027-01-07T16:00:00Z",
    ]
  }
}

test "a fill with too little room is recorded, and the rest is sold for 24 hours" {
  approve([north])
  var picker = Picker.start()
  _ = picker.press("\rA\r800\r\rB\r200\r\t\t")
  approve(["North,500,2027-01-07T16:00:00Z"])
  screen = picker.press("f\r")
  expect screen.contains("Filled 800 TSLA for order A. 300 not covered.")
  expect screen.contains("\n200 not covered\n") and picker.tesla() == "500 200 800 0"
  expect picker.press("\t\t\ry").contains("Released 200 TSLA") and picker.tesla() == "500 0 800 0"
  approve([north])
  expect picker.tesla() == "1,000 0 800 200"
  expect recorded() == [
    "2027-01-07T10:00:00Z,A,TSLA,500,North,2027-01-07T16:00:00Z",
    "2027-01-07T10:00:00Z,A,TSLA,300,,2027-01-08T10:00:00Z",
  ]

  Clock.ms = (at("10:00:00") + 24h - 1ms).ms()
  expect picker.tesla() == "0 0 300 0"
  Clock.ms += 1
  expect picker.tesla() == "0 0 0 0"
}

test "a part keeps its expiry, though its approval is withdrawn or moved" {
  approve(["North,600,2027-01-07T16:00:00Z", "Harbor,400,2027-01-07T16:00:00Z"])
  var picker = Picker.start()
  picker.hold_and_focus("A", 300)
  _ = picker.press("f\r")
  _ = picker.press(escape)
  expect picker.press("\rA\r200\r\t\tf\r").contains("Filled 200 TSLA for order A.")
  expect recorded() == [
    "2027-01-07T10:00:00Z,A,TSLA,300,Harbor,2027-01-07T16:00:00Z",
    "2027-01-07T10:00:00Z,A,TSLA,100,Harbor,2027-01-07T16:00:00Z",
    "2027-01-07T10:00:00Z,A,TSLA,100,North,2027-01-07T16:00:00Z",
  ]

  approve(["North,600,2027-01-07T16:00:00Z"])
  expect picker.tesla() == "600 0 500 100"
  approve(["North,600,2027-01-08T16:00:00Z"])
  expect picker.tesla() == "600 0 500 100"
  Clock.ms = at("16:00:00").ms()
  expect picker.tesla() == "600 0 0 600"
}

test "nothing is filled or released if another picker fills the hold behind the dialog" {
  approve([north])
  var picker = Picker.start()
  picker.hold_and_focus("A", 600)
  var other = Picker.start()
  wait = each(0s, 1s)  // With a wait, this picker reloads behind its dialog.
  _ = picker.press("f100")
  _ = other.press("\t\tf100\r")
  _ = picker.idle(wait)
  expect picker.press("\r").contains("That hold has changed")
    and picker.tesla() == "1,000 500 100 400"

  expect picker.press("\t\t\r").contains("Release 500 TSLA")
  _ = other.press("\t\tf100\r")
  _ = picker.idle(wait)
  expect picker.press("y").contains("That hold has changed")
    and picker.tesla() == "1,000 400 200 400"
}

test "a fill is refused if its hold has gone, even if an equal one has come" {
  approve([north])
  var picker = Picker.start()
  picker.hold_and_focus("A", 300)
  var other = Picker.start()
  _ = picker.press("f")
  _ = other.press("\t\t{each("\ry", "f\r")}")
  _ = picker.idle(1s)
  _ = other.press(escape)
  is_back = each(false, true)
  if is_back { expect other.press("\rA\r300\r").contains("Held 300") }

  before = io.read("holds.csv")
  screen = picker.press("\r")
  expect screen.contains(if is_back { "That hold has changed" } else { "That hold has gone" })
  expect not screen.contains("Record a fill") and Fs.files["holds.csv"] == before
}

test "a fill is refused while the approval file is bad, and the record stays as it was" {
  approve([north])
  var picker = Picker.start()
  picker.hold_and_focus("A", 600)
  _ = picker.press("f100\r")
  approve([north, "Elm,lots,2027-01-07T16:00:00Z"])
  one_row: List<Text> = ["2027-01-07T10:00:00Z,A,TSLA,100,North,2027-01-07T16:00:00Z"]
  expect not picker.press("\t\tf200\r").contains("Filled 200") and recorded() == one_row
  _ = picker.press(escape)
  expect picker.tesla() == "1,000 500 100 400"
  expect picker.press("\t\t\ry").contains("Released 500 TSLA") and recorded() == one_row
}

test "a fill that's refused for a bad approval file can be entered again once that's mended" {
  approve([north])
  var picker = Picker.start()
  picker.hold_and_focus("A", 600)
  approve(["North,lots,2027-01-07T16:00:00Z"])
  expect picker.press("f100\r").contains("Can't load the approvals") and recorded().is_empty()
  approve([north])
  expect picker.press("\r").contains("Filled 100 TSLA")
}

test "f is offered only in the holds panel, and shows the selected order's whole ID" {
  id = "EQ-20270107-DESK4-000123"
  Fs.write_file("holds.csv", "{no_holds}A,AAPL,1\n{id},AAPL,1500\n")
  var picker = Picker.start()
  expect not picker.press("").contains("f fill")
    and not picker.press("\tf").contains("Record a fill")
  expect picker.press("\t{down}").contains("f fill")
  expect picker.press("f").contains("1,500 AAPL for order {id}")
  expect picker.press(" 1,200 \r").contains("Filled 1,200 AAPL for order {id}.")
}

test "Ctrl-G puts back the last release once, and is in the key help only until then" {
  var picker = Picker.in_tesla_holds(tesla_and_apple, "A,TSLA,600\n", via: down)
  var other = Picker.start()
  expect other.tesla() == "1,000 600 0 400"
  before = picker.press(undo)
  expect before.contains("Nothing to undo.") and not before.contains("ctrl+g")
  expect picker.press("\ry").contains("ctrl+g undo") and picker.tesla() == "1,000 0 0 1,000"
  expect other.tesla() == "1,000 0 0 1,000" and other.press(undo).contains("Nothing to undo.")

  picker.pass(1m)
  after = picker.press(undo)
  expect after.contains("Restored 600 TSLA for order A.") and not after.contains("ctrl+g")
  expect after.contains("Tesla Inc. 1,000 600 0 400") and other.tesla() == "1,000 600 0 400"
  other = Picker.start()
  expect other.tesla() == "1,000 600 0 400"
  expect picker.press(undo).contains("Nothing to undo.") and saved_holds() == ["A 600 TSLA"]
}

test "an undo puts back what was left after a fill, and a fill is never undone" {
  var picker = Picker.in_tesla_holds(tesla_and_apple, "A,TSLA,600\n", via: down)
  _ = picker.press("f250\r")
  before = recorded()
  expect picker.press("\t\t\ry{undo}").contains("Restored 350 TSLA for order A.")
  expect picker.tesla() == "1,000 350 250 400" and recorded() == before
  expect picker.press("\t\tf\r").contains("Filled 350 TSLA")
  expect picker.press(undo).contains("Nothing to undo.") and picker.tesla() == "1,000 0 600 400"
}

test "there's one step of undo" {
  var picker = Picker.in_tesla_holds(tesla_and_apple, "A,TSLA,300\nB,TSLA,200\n", via: down)
  _ = picker.press("\ry")
  expect picker.press("\t\t\ry{undo}").contains("Restored 200 TSLA for order B.")
  expect picker.press(undo).contains("Nothing to undo.") and picker.tesla() == "1,000 200 0 800"
}

test "an undo outlasts a search, a hold and another picker's release, and leaves them alone" {
  var picker = Picker.in_tesla_holds(tesla_and_apple, "A,TSLA,100\n", via: down)
  picker.release("100 TSLA for order A")
  var other = Picker.start()
  _ = picker.press(escape)
  expect picker.press("aapl\rC\r50\r").contains("Held 50 AAPL for order C.")
  expect other.press("tsla\rD\r200\r\t\t\ry").contains("Released 200 TSLA for order D.")

  form = picker.press("{reload}\r")
  expect form.contains("Hold AAPL") and picker.press(undo) == form
  expect saved_holds() == ["C 50 AAPL"]

  _ = picker.press(escape)
  screen = picker.press(undo)
  expect screen.contains("Restored 100 TSLA for order A.")
  expect screen.contains("> aapl ") and screen.contains("AAPL approvals")
  expect saved_holds() == ["C 50 AAPL", "A 100 TSLA"]
}

test "an undo is refused while its order's ID is in use again" {
  var picker = Picker.in_tesla_holds(tesla_and_apple, "A,TSLA,100\n", via: down)
  picker.release("100 TSLA for order A")
  var other = Picker.start()
  _ = other.press("aapl\rA\r10\r")
  before = io.read("holds.csv")
  expect picker.press(undo)
    .replace("\n", " ")
    .contains("Can't restore 100 TSLA for order A. There's already a hold of 10 AAPL for order A.")
  expect Fs.files["holds.csv"] == before

  _ = other.press("\t\t\ry")
  expect picker.press(undo).contains("Restored 100 TSLA for order A.")
  expect saved_holds() == ["A 100 TSLA"]
}

test "a release that's refused doesn't take the place of the one to undo" {
  var picker = Picker.in_tesla_holds(tesla_and_apple, "A,TSLA,100\nB,TSLA,200\n", via: down)
  expect picker.press("\ry\t\t\r").contains("Release 200 TSLA for order B?")
  var other = Picker.start()
  _ = other.press("tsla\t\tf50\r")
  expect picker.press("y").contains("That hold has changed")
  expect picker.press(undo).contains("Restored 100 TSLA for order A.")
  expect picker.tesla() == "1,000 250 50 700"
}

test "an undo waits for a damaged holds file to be mended, but is forgotten at a restart" {
  var picker = Picker.in_tesla_holds(tesla_and_apple, "A,TSLA,100\n", via: down)
  picker.release("100 TSLA for order A")
  whole = io.read("holds.csv")
  cut = whole[..whole.size - 1]
  io.save("holds.csv", cut)
  screen = picker.press(undo)
  expect screen.contains("Can't restore 100 TSLA for order A. Can't save the holds: its last line")
  expect Fs.files["holds.csv"] == cut

  io.save("holds.csv", whole)
  expect picker.press(undo).contains("Restored 100 TSLA for order A.")
  expect picker.press("\t\t\ry").contains("Released 100 TSLA for order A.")
  picker = Picker.start()
  expect picker.press(undo).contains("Nothing to undo.") and saved_holds().is_empty()
}

type Shortage = held | sold | cut | expired | withdrawn

test "an undo is refused whole while some of its shares aren't usable" {
  var picker = Picker.in_tesla_holds(tesla_and_apple, "A,TSLA,100\n", via: down)
  picker.release("100 TSLA for order A")
  var other = Picker.start()
  shortage = each(Shortage.all)
  match shortage {
    :held => _ = other.press("tsla\rB\r901\r")
    :sold => _ = other.press("tsla\rB\r901\r\t\tf\r")
    :cut => approve(["North,99,2027-01-07T16:00:00Z"])
    :expired => Clock.ms = at("16:00:00").ms()
    :withdrawn => approve([])
  }

  before = io.read("holds.csv")
  usable = if shortage is :expired | :withdrawn { 0 } else { 99 }
  expect picker.press(undo)
    .contains("Can't restore 100 TSLA for order A. Not enough shares: {usable} usable.")
  expect Fs.files["holds.csv"] == before

  approve(["North,1001,2027-01-08T16:00:00Z"])
  expect picker.press(undo).contains("Restored 100 TSLA for order A.")
}

test "an undo is refused while the approval file is bad or missing, or the holds file has gone" {
  var picker = Picker.in_tesla_holds(tesla_and_apple, "A,TSLA,100\n", via: down)
  picker.release("100 TSLA for order A")
  good = copy Fs.files
  match each(0..3) {
    0 => approve(["North,lots,2027-01-07T16:00:00Z"])
    1 => io.remove("approvals.csv")
    else => io.remove("holds.csv")
  }

  before = copy Fs.files
  expect picker.press(undo).contains("Can't restore 100 TSLA for order A. Can't ")
  expect Fs.files == before

  for name, contents in good { Fs.write_file(name, contents) }
  expect picker.press(undo).contains("Restored 100 TSLA for order A.")
}

test "Ctrl-G works in any panel, whatever is selected, and leaves the selection where it is" {
  var picker = Picker.in_tesla_holds(tesla_and_apple, "A,TSLA,100\nB,TSLA,200\n", via: down)
  _ = picker.press("\ry")
  _ = picker.press(escape)
  keys = each("", down, "inc{down}", "zzz", "\t", "{down}\t", "{down}\t\t")
  expect picker.press(keys).contains("ctrl+g undo")
  (typed, selected) = (picker.app.typed, picker.app.selected_security())
  expect picker.press(undo).contains("Restored 100 TSLA for order A.")
  expect picker.app.typed == typed and picker.app.selected_security() == selected
}

test "Ctrl-G does nothing in the fill form or the release question" {
  var picker = Picker.in_tesla_holds(tesla_and_apple, "A,TSLA,100\nB,TSLA,200\n", via: down)
  dialog = picker.press("\ry\t\t{each("f", "\r")}")
  expect picker.press(undo) == dialog and saved_holds() == ["B 200 TSLA"]
  _ = picker.press(escape)
  expect picker.press("\t\t{undo}\r").contains("Release 200 TSLA for order B?")
  expect saved_holds() == ["B 200 TSLA", "A 100 TSLA"]
}

type Action = Stroke
  where it is :letter | :digit | :enter | :tab | :down | :escape | :yes | :whole_hold | :fill
    | :undo

test "whatever is typed, on any screen, the file has the holds and fills that are shown" (
  actions: List<Action>,
  columns: u8,
  rows: u8,
) {
  var picker = Picker.start()
  picker.session.resize((Int(columns) % 100 + 1, Int(rows) % 30 + 1))
  for action in actions.first_items(30) { _ = picker.press(sent_for(action)) }
  expect saved().holds == picker.app.desk.book.all_holds()
  expect saved().parts == picker.app.desk.book.record.parts
}

// There are few tickers, orders and times, so that random steps often meet.
type Few = Int where 0 <= it <= 2
type Count = Int where 1 <= it <= 6
data Row { ticker: Few, shares: Count, hour: Few }
type Rows = List<Row> where it.size <= 8
data Order { id: Few, ticker: Few, shares: Count }

type Event =
  | approve(Rows)
  | place_here(Order)
  | place_elsewhere(Order)
  | release_here(ticker: Few)
  | release_elsewhere(ticker: Few)
  | fill_here(ticker: Few, shares: Count?)
  | fill_elsewhere(ticker: Few, shares: Count)
  | undo
  | next_hour
  | restart

type Events = List<Event> where it.size <= 12

// The spec's rules, over plain lists.
// `sold` has an entry for each share.
data Day {
  rows: List<Row>,
  orders: List<Order> = [],
  sold: List<SoldShare> = [],
  released_here: Order? = none,
  hour: Int = 0,
  second: Int = 0,
}

data SoldShare { order: Few, ticker: Few, is_covered: Bool, until: Moment }

fn on_the_hour(hour: Int) -> Moment { at("10:00:00") + 1h * hour }

fn Day.now(self) -> Moment { on_the_hour(@hour) + 1s * @second }

fn Day.approved(self, ticker: Few) -> Int {
  @rows.filter(it => it.ticker == ticker and not it.hour <= @hour).sum(it => it.shares)
}

fn Day.orders_for(self, ticker: Few) -> List<Order> {
  @orders.filter(it => it.ticker == ticker).sorted_by(it => it.id)
}

fn Day.held(self, ticker: Few) -> Int { @orders_for(ticker).sum(it => it.shares) }

fn Day.still_sold(self, ticker: Few) -> Int {
  @sold.count(it => it.ticker == ticker and @now() < it.until)
}

fn Day.usable(self, ticker: Few) -> Int {
  max(@approved(ticker) - @held(ticker) - @still_sold(ticker), 0)
}

fn Day.is_listed(self, ticker: Few) -> Bool {
  @rows.any(it => it.ticker == ticker) or @held(ticker) > 0
}

fn Day.figures(self) -> List<Text> {
  var lines = List<Text>()
  for ticker in 0..=2 {
    counts = [@approved(ticker), @held(ticker), @still_sold(ticker), @usable(ticker)].map(
      it => it.with_commas()
    )
    if @is_listed(ticker) { lines.push("T{ticker} {counts.join(" ")}") }
  }

  lines
}

fn Day.place(edit self, order: Order) {
  if order.shares <= @usable(order.ticker) and @orders.all(it => it.id != order.id) {
    @orders.push(order)
  }
}

fn Day.undo(edit self) {
  order = @released_here else return
  count = @orders.size
  @place(order)
  if @orders.size > count { @released_here = none }
}

// Every row has the same lender, so an approval is known by its hour.
fn Day.has_room(self, ticker: Few, hour: Int) -> Bool {
  @rows.filter(it => it.ticker == ticker and it.hour == hour).sum(it => it.shares)
    > @sold.count(it => it.ticker == ticker and it.is_covered and it.until == on_the_hour(hour))
}

fn Day.fill(edit self, order: Order, shares: Int) {
  if shares > order.shares { return }

  for _ in 0..shares {
    hour = @rows.map(it => it.hour).filter(it => it > @hour and @has_room(order.ticker, it)).min()
    until = hour.map(it => on_the_hour(it)) else (@now() + 24h)
    @sold.push(SoldShare {
      order: order.id,
      ticker: order.ticker,
      is_covered: hour is not none,
      until,
    })
  }

  @orders.retain(it => it.id != order.id)
  if shares < order.shares {
    @orders.push(Order { ..order, shares: order.shares - shares })
  }
}

// The keys that go from the search to a ticker's first hold.
fn Day.keys_to_holds(self, ticker: Few) -> Text {
  "t{ticker}\t{if @rows.any(it => it.ticker == ticker) { "\t" } else { "" }}"
}

fn Order.hold(self) -> book.Hold {
  book.Hold { order: "O{@id}", ticker: "T{@ticker}", shares: @shares }
}

fn write_approvals(rows: [Row]) {
  lines = rows.map(it => "T{it.ticker},Acme,Elm,{it.shares},2027-01-07T1{it.hour}:00:00Z\n")
  Fs.write_file("approvals.csv", samples.header + lines.join(""))
}

// Returns the table's lines for the tickers T0 to T2, without their issuers.
fn figures(screen: Str) -> List<Text> {
  screen.lines()
    .filter(it => it.starts_with("T") and it.get(2) == ' ')
    .map(it => it.replace(" Acme", ""))
}

// Returns the order and ticker of each share on record, whether it has a lender, and its expiry.
fn each_share_on_record() -> List<(Text, Bool, Moment)> {
  saved().parts.flat_map(
    it => List.filled(it.shares, ("{it.order} {it.ticker}", it.lender is not none, it.expires))
  )
}

test "through a day shared with another picker, the screen and the file agree with plain lists" (
  first: Rows,
  opening: List<Order>,
  events: Events,
) {
  write_approvals(first)
  var day = Day { rows: first }
  var picker = Picker.start()
  var other = open_desk()

  // Some days begin with holds, so that there's often one to fill.
  for event in opening.first_items(3).map(it => Event.place_elsewhere(it)) + events {
    match event {
      :approve(rows) => {
        write_approvals(rows)
        day.rows = rows
      }
      :place_here(order) => if day.is_listed(order.ticker) {
        _ = picker.press("t{order.ticker}\rO{order.id}\r{order.shares}\r")
        day.place(order)
      }
      :place_elsewhere(order) => {
        other.place(order.hold()) catch book.Refusal(_) {}
        day.place(order)
      }
      :release_here(ticker) => if day.orders_for(ticker).first() is some(order) {
        _ = picker.press("{day.keys_to_holds(ticker)}\ry")
        day.orders.retain(it => it.id != order.id)
        day.released_here = order
      }
      :release_elsewhere(ticker) => if day.orders_for(ticker).last() is some(order) {
        other.refresh()
        other.release(other.book.choose(order.hold()))
        day.orders.retain(it => it.id != order.id)
      }
      :fill_here(ticker, shares) => if day.orders_for(ticker).first() is some(order) {
        _ = picker.press("{day.keys_to_holds(ticker)}f{shares.map(it => "{it}") else ""}\r")
        day.fill(order, shares else order.shares)
      }
      :fill_elsewhere(ticker, shares) => if day.orders_for(ticker).last() is some(order) {
        other.refresh()
        _ = other.fill(other.book.choose(order.hold()), shares) catch book.Refusal(_) {}
        day.fill(order, shares)
      }
      :undo => {
        _ = picker.press(undo)
        day.undo()
      }
      :next_hour => {
        (day.hour, day.second) = (day.hour + 1, 0)
        Clock.ms = day.now().ms()
      }
      :restart => (picker, day.released_here) = (Picker.start(), none)
    }

    // One Esc may close a refused form, and the next ends the search.
    _ = picker.press(escape)
    _ = picker.press(escape)
    picker.pass(1s)
    day.second += 1
    screen = picker.press("")
    expect figures(screen) == day.figures()
    expect screen.contains("ctrl+g undo") == (day.released_here is not none)
    expect saved().holds.sorted_by(it => it.order[..])
      == day.orders.sorted_by(it => it.id).map(it => it.hold())
    expect each_share_on_record()
      == day.sold.map(it => ("O{it.order} T{it.ticker}", it.is_covered, it.until))
  }
}

// A character as a person sees it, and the columns that it takes.
table Glyph | text: Str  | width: Int {
  letter    | "a"        | 1
  digit     | "7"        | 1
  accented  | "e\u{301}" | 1
  wide      | "株"       | 2
}

type Columns = Int where 72 <= it <= 120

// Returns as many of the first glyphs as there's room for.
fn leading(glyphs: [Glyph], room: Int) -> List<Glyph> {
  var kept = copy glyphs
  while kept.sum(it => it.width) > room { _ = kept.pop() }
  kept
}

fn spell(glyphs: [Glyph]) -> Text { glyphs.map(it => it.text).join("") }

// How a name has to look in a column of this width.
fn as_shown(name: [Glyph], width: Int) -> Text {
  if name.sum(it => it.width) <= width { return spell(name) }

  (half, odd) = ((width - 1) / 2, (width - 1) % 2)
  "{spell(leading(name, half))}…{spell(leading(name.reversed(), half + odd).reversed())}"
}

// Returns the width of the column with this heading, which is a space short of the next, Shares.
fn column_width(screen: Str, heading: Str) -> Int {
  (_, some(rest)) = screen.cut_text("{heading} ") else panic("there's no such heading")
  heading.size + rest.cut_text("Shares").0.size
}

test "on any screen, an order or a lender is shown whole, or else by its start and its end" (
  start: List<Glyph>,
  end: List<Glyph>,
  columns: Columns,
) {
  name = start + [Glyph.letter] + end
  Fs.write_file("approvals.csv", "{samples.header}F,Ford,{spell(name)},9,2027-01-08T00:00:00Z\n")
  Fs.write_file("holds.csv", "{no_holds}{spell(name)},F,5\n")
  var picker = Picker.start()
  picker.session.resize((columns, 24))
  screen = picker.draw().text()
  (lender, order) = (column_width(screen, "Lender"), column_width(screen, "Order"))
  expect picker.press("").contains(
    "\n{as_shown(name, lender)} 9 2027-01-08 00:00:00 UTC 14h 00m {as_shown(name, order)} 5\n"
  )
}
