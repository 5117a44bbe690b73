// What the list and the panels show. The tests of the view's other subjects are in view/.
import clock { FakeClock }
import system { FakeLog }
import zone
import ./book
import ./helpers/files { approve, open_desk, saved }
import ./helpers/keys { Stroke, down, escape, sent_for, undo }
import ./helpers/samples { at, no_holds }
import ./helpers/screen { Picker }

with Clock = FakeClock { ms: at("10:00:00").ms(), frozen: true },
  Fs, Disk, FileInfo, FileControl = files.disk(),
  Log = FakeLog.new()

test "each security is listed in ticker order, with its usable shares" {
  var picker = Picker.start()
  expect picker.press("").contains("""
    Ticker Issuer Approved Held Sold Usable
    AAPL Apple Inc. 7,000 0 0 7,000
    MSFT Microsoft Corp. 0 0 0 0
    TSLA Tesla Inc. 300 0 0 300
    """)
}

test "typing narrows the list and selects the best match, and Esc starts again" {
  var picker = Picker.start()
  expect picker.press(down).contains("MSFT approvals")
  screen = picker.press("inc")
  expect screen.contains("2 matches")
    and screen.contains("AAPL approvals")
    and not screen.contains("MSFT")
  expect picker.press(down).contains("TSLA approvals")
  expect picker.press("zz").contains("0 matches")
  expect picker.press(escape).contains("3 matches")
}

test "an approval expires on the screen, and leaves a hold uncovered" {
  var picker = Picker.start()
  before = picker.press("\rORD-1\r6000\r")
  expect before.contains("Apple Inc. 7,000 6,000 0 1,000") and before.contains("ORD-1 6,000")
  expect before.contains("Harbor Trust 2,000 2027-01-07 12:00:00 UTC 2h 00m")

  Clock.ms = at("12:00:00").ms()
  after = picker.press("")
  expect after.contains("Apple Inc. 5,000 6,000 0 0") and after.contains("1,000 not covered")
  expect after.contains("Harbor Trust 2,000 2027-01-07 12:00:00 UTC expired")
}

test "with no key pressed, an expiry shows within a tenth of a second" {
  lead = each(1ms, 99ms, 100ms, 101ms, 550ms, 1001ms)
  Clock.ms = (at("12:00:00") - lead).ms()
  var picker = Picker.start()
  expect picker.idle(lead - 1ms).contains("Apple Inc. 7,000 0 0 7,000")
  expect picker.idle(101ms).contains("Apple Inc. 5,000 0 0 5,000")
}

test "each hold is shown with its own shares, and so is a shortfall of one share" {
  Fs.write_file("holds.csv", "order,ticker,shares\nB,AAPL,4001\nC,TSLA,7\nA,AAPL,3000\n")
  var picker = Picker.start()
  screen = picker.press("")
  expect screen.contains(" A 3,000\n")
    and screen.contains(" B 4,001\n")
    and not screen.contains("C 7")
  expect screen.contains("\n1 not covered\n")
}

test "long order IDs keep their start and their end, and the question shows one whole" {
  rows = ["EQ-20270107-DESK4-000123", "EQ-20270107-DESK4-000124", "A1"].map(it => "{it},TSLA,100\n")
  Fs.write_file("approvals.csv", samples.tesla_until_2099)
  Fs.write_file("holds.csv", no_holds + rows.join(""))
  var picker = Picker.start()
  screen = picker.press("")
  expect screen.contains(" A1 100\nEQ-2027…4-000123 100\nEQ-2027…4-000124 100\n")
  expect picker.press("\t\t{down}{down}\r").contains("for order EQ-20270107-DESK4-000124?")
}

test "long lenders keep their start and their end" {
  rows = ["NY", "LDN"].map(
    city => "TSLA,Tesla,Morgan Stanley Prime Brokerage {city},500,2027-01-07T16:00:00Z\n"
  )
  Fs.write_file("approvals.csv", samples.header + rows.join(""))
  var picker = Picker.start()
  screen = picker.press("")
  expect screen.contains("\nMorga…age NY 500 ") and screen.contains("\nMorga…ge LDN 500 ")
}

test "long order IDs stay distinct and highlighted, as the list scrolls and the screen is resized" {
  rows = List.filled_by(30, i => "EQ-20270107-DESK4-0001{i.zero_pad(2)},AAPL,1\n")
  Fs.write_file("holds.csv", no_holds + rows.join(""))
  var picker = Picker.start()
  _ = picker.press("\t\t" + down.repeat(20))
  for (columns, shown) in [
    (80, "EQ-2027…4-000120"),
    (120, "EQ-20270107-DESK4-000120"),
    (60, "EQ-2…00120"),
  ] {
    picker.session.resize((columns, 24))
    expect ui.highlighted_text(picker.draw()).contains(shown)
  }
}

test "held shares are red only when they aren't covered" {
  shares = each(300, 301)
  Fs.write_file("holds.csv", "order,ticker,shares\nA,TSLA,{shares}\n")
  var picker = Picker.start()
  red = picker.draw().runs().flat_map(line => line.filter(it => it.style == alarming))
  expect red.map(it => it.text.trim()).join(" ") == if shares == 301 { "301" } else { "" }
}

test "a hold on a security that was never approved is listed with no issuer" {
  Fs.write_file("holds.csv", "order,ticker,shares\nA,GONE,5\n")
  var picker = Picker.start()
  expect picker.press("").contains("\nGONE 0 5 0 0\n")
}

test "saved fills are shown as sold, but don't keep a security listed" {
  Fs.write_file(
    "holds.csv",
    """
      order,ticker,shares,time,lender,expires
      A,TSLA,70,2027-01-07T09:00:00Z,Northbank,2027-01-07T16:00:00Z
      B,GONE,5,2027-01-07T09:00:00Z,Northbank,2027-01-07T16:00:00Z
      A,TSLA,30,,,

      """,
  )
  var picker = Picker.start()
  screen = picker.press("")
  expect screen.contains("Tesla Inc. 300 30 70 200") and not screen.contains("GONE")
}

test "a notice goes after 6 seconds" {
  var picker = Picker.start()
  _ = picker.press("\rA\r 10 \r")
  expect picker.idle(5900ms).contains("Held 10 AAPL for order A.")
  expect not picker.idle(200ms).contains("Held 10 AAPL")
}

test "the screen says when the approvals were loaded, and how to place a hold" {
  var picker = Picker.start()
  screen = picker.press("")
  expect screen.contains("AAPL approvals, loaded at 10:00:00")
    and screen.contains("Enter places a hold")
  expect not picker.press("\t").contains("Enter places a hold")
}

test "expiries are shown in the trader's time zone" {
  var picker = Picker.start()
  picker.app.zone = zone.local("EST5")
  expect picker.press("").contains("Northbank 5,000 2027-01-07 11:00:00 EST 6h 00m")
}

type Action = Stroke
  where it is :letter | :digit | :enter | :tab | :down | :escape | :yes | :whole_hold | :fill
    | :undo

test "whatever is typed, on any screen, the file has the holds and fills that are shown" (
  actions: List<Action>,
  columns: u8,
  rows: u8,
) {
  var picker = Picker.start()
  picker.session.resize((Int(columns) % 100 + 1, Int(rows) % 30 + 1))
  for action in actions.first_items(30) { _ = picker.press(sent_for(action)) }
  expect saved().holds == picker.app.desk.book.all_holds()
  expect saved().parts == picker.app.desk.book.record.parts
}

// There are few tickers, orders and times, so that random steps often meet.
type Few = Int where 0 <= it <= 2
type Count = Int where 1 <= it <= 6
data Row { ticker: Few, shares: Count, hour: Few }
type Rows = List<Row> where it.size <= 8
data Order { id: Few, ticker: Few, shares: Count }

type Event =
  | approve(Rows)
  | place_here(Order)
  | place_elsewhere(Order)
  | release_here(ticker: Few)
  | release_elsewhere(ticker: Few)
  | fill_here(ticker: Few, shares: Count?)
  | fill_elsewhere(ticker: Few, shares: Count)
  | undo
  | next_hour
  | restart

type Events = List<Event> where it.size <= 12

// The spec's rules, over plain lists.
// `sold` has an entry for each share.
data Day {
  rows: List<Row>,
  orders: List<Order> = [],
  sold: List<SoldShare> = [],
  released_here: Order? = none,
  hour: Int = 0,
  second: Int = 0,
}

data SoldShare { order: Few, ticker: Few, is_covered: Bool, until: Moment }

fn on_the_hour(hour: Int) -> Moment { at("10:00:00") + 1h * hour }

fn Day.now(self) -> Moment { on_the_hour(@hour) + 1s * @second }

fn Day.approved(self, ticker: Few) -> Int {
  @rows.filter(it => it.ticker == ticker and not it.hour <= @hour).sum(it => it.shares)
}

fn Day.orders_for(self, ticker: Few) -> List<Order> {
  @orders.filter(it => it.ticker == ticker).sorted_by(it => it.id)
}

fn Day.held(self, ticker: Few) -> Int { @orders_for(ticker).sum(it => it.shares) }

fn Day.still_sold(self, ticker: Few) -> Int {
  @sold.count(it => it.ticker == ticker and @now() < it.until)
}

fn Day.usable(self, ticker: Few) -> Int {
  max(@approved(ticker) - @held(ticker) - @still_sold(ticker), 0)
}

fn Day.is_listed(self, ticker: Few) -> Bool {
  @rows.any(it => it.ticker == ticker) or @held(ticker) > 0
}

fn Day.figures(self) -> List<Text> {
  var lines = List<Text>()
  for ticker in 0..=2 {
    counts = [@approved(ticker), @held(ticker), @still_sold(ticker), @usable(ticker)].map(
      it => it.with_commas()
    )
    if @is_listed(ticker) { lines.push("T{ticker} {counts.join(" ")}") }
  }

  lines
}

fn Day.place(edit self, order: Order) {
  if order.shares <= @usable(order.ticker) and @orders.all(it => it.id != order.id) {
    @orders.push(order)
  }
}

fn Day.undo(edit self) {
  order = @released_here else return
  count = @orders.size
  @place(order)
  if @orders.size > count { @released_here = none }
}

// Every row has the same lender, so an approval is known by its hour.
fn Day.has_room(self, ticker: Few, hour: Int) -> Bool {
  @rows.filter(it => it.ticker == ticker and it.hour == hour).sum(it => it.shares)
    > @sold.count(it => it.ticker == ticker and it.is_covered and it.until == on_the_hour(hour))
}

fn Day.fill(edit self, order: Order, shares: Int) {
  if shares > order.shares { return }

  for _ in 0..shares {
    hour = @rows.map(it => it.hour).filter(it => it > @hour and @has_room(order.ticker, it)).min()
    until = hour.map(it => on_the_hour(it)) else (@now() + 24h)
    @sold.push(SoldShare {
      order: order.id,
      ticker: order.ticker,
      is_covered: hour is not none,
      until,
    })
  }

  @orders.retain(it => it.id != order.id)
  if shares < order.shares {
    @orders.push(Order { ..order, shares: order.shares - shares })
  }
}

// The keys that go from the search to a ticker's first hold.
fn Day.keys_to_holds(self, ticker: Few) -> Text {
  "t{ticker}\t{if @rows.any(it => it.ticker == ticker) { "\t" } else { "" }}"
}

fn Order.hold(self) -> book.Hold {
  book.Hold { order: "O{@id}", ticker: "T{@ticker}", shares: @shares }
}

fn write_approvals(rows: [Row]) {
  lines = rows.map(it => "T{it.ticker},Acme,Elm,{it.shares},2027-01-07T1{it.hour}:00:00Z\n")
  Fs.write_file("approvals.csv", samples.header + lines.join(""))
}

// Returns the table's lines for the tickers T0 to T2, without their issuers.
fn figures(screen: Str) -> List<Text> {
  screen.lines()
    .filter(it => it.starts_with("T") and it.get(2) == ' ')
    .map(it => it.replace(" Acme", ""))
}

// Returns the order and ticker of each share on record, whether it has a lender, and its expiry.
fn each_share_on_record() -> List<(Text, Bool, Moment)> {
  saved().parts.flat_map(
    it => List.filled(it.shares, ("{it.order} {it.ticker}", it.lender is not none, it.expires))
  )
}

test "through a day shared with another picker, the screen and the file agree with plain lists" (
  first: Rows,
  opening: List<Order>,
  events: Events,
) {
  write_approvals(first)
  var day = Day { rows: first }
  var picker = Picker.start()
  var other = open_desk()

  // Some days begin with holds, so that there's often one to fill.
  for event in opening.first_items(3).map(it => Event.place_elsewhere(it)) + events {
    match event {
      :approve(rows) => {
        write_approvals(rows)
        day.rows = rows
      }
      :place_here(order) => if day.is_listed(order.ticker) {
        _ = picker.press("t{order.ticker}\rO{order.id}\r{order.shares}\r")
        day.place(order)
      }
      :place_elsewhere(order) => {
        other.place(order.hold()) catch book.Refusal(_) {}
        day.place(order)
      }
      :release_here(ticker) => if day.orders_for(ticker).first() is some(order) {
        _ = picker.press("{day.keys_to_holds(ticker)}\ry")
        day.orders.retain(it => it.id != order.id)
        day.released_here = order
      }
      :release_elsewhere(ticker) => if day.orders_for(ticker).last() is some(order) {
        other.refresh()
        other.release(other.book.choose(order.hold()))
        day.orders.retain(it => it.id != order.id)
      }
      :fill_here(ticker, shares) => if day.orders_for(ticker).first() is some(order) {
        _ = picker.press("{day.keys_to_holds(ticker)}f{shares.map(it => "{it}") else ""}\r")
        day.fill(order, shares else order.shares)
      }
      :fill_elsewhere(ticker, shares) => if day.orders_for(ticker).last() is some(order) {
        other.refresh()
        _ = other.fill(other.book.choose(order.hold()), shares) catch book.Refusal(_) {}
        day.fill(order, shares)
      }
      :undo => {
        _ = picker.press(undo)
        day.undo()
      }
      :next_hour => {
        (day.hour, day.second) = (day.hour + 1, 0)
        Clock.ms = day.now().ms()
      }
      :restart => (picker, day.released_here) = (Picker.start(), none)
    }

    // One Esc may close a refused form, and the next ends the search.
    _ = picker.press(escape)
    _ = picker.press(escape)
    picker.pass(1s)
    day.second += 1
    screen = picker.press("")
    expect figures(screen) == day.figures()
    expect screen.contains("ctrl+g undo") == (day.released_here is not none)
    expect saved().holds.sorted_by(it => it.order[..])
      == day.orders.sorted_by(it => it.id).map(it => it.hold())
    expect each_share_on_record()
      == day.sold.map(it => ("O{it.order} T{it.ticker}", it.is_covered, it.until))
  }
}

// A character as a person sees it, and the columns that it takes.
table Glyph | text: Str  | width: Int {
  letter    | "a"        | 1
  digit     | "7"        | 1
  accented  | "e\u{301}" | 1
  wide      | "株"       | 2
}

type Columns = Int where 72 <= it <= 120

// Returns as many of the first glyphs as there's room for.
fn leading(glyphs: [Glyph], room: Int) -> List<Glyph> {
  var kept = copy glyphs
  while kept.sum(it => it.width) > room { _ = kept.pop() }
  kept
}

fn spell(glyphs: [Glyph]) -> Text { glyphs.map(it => it.text).join("") }

// How a name has to look in a column of this width.
fn as_shown(name: [Glyph], width: Int) -> Text {
  if name.sum(it => it.width) <= width { return spell(name) }

  (half, odd) = ((width - 1) / 2, (width - 1) % 2)
  "{spell(leading(name, half))}…{spell(leading(name.reversed(), half + odd).reversed())}"
}

// Returns the width of the column with this heading, which is a space short of the next, Shares.
fn column_width(screen: Str, heading: Str) -> Int {
  (_, some(rest)) = screen.cut_text("{heading} ") else panic("there's no such heading")
  heading.size + rest.cut_text("Shares").0.size
}

test "on any screen, an order or a lender is shown whole, or else by its start and its end" (
  start: List<Glyph>,
  end: List<Glyph>,
  columns: Columns,
) {
  name = start + [Glyph.letter] + end
  Fs.write_file("approvals.csv", "{samples.header}F,Ford,{spell(name)},9,2027-01-08T00:00:00Z\n")
  Fs.write_file("holds.csv", "{no_holds}{spell(name)},F,5\n")
  var picker = Picker.start()
  picker.session.resize((columns, 24))
  screen = picker.draw().text()
  (lender, order) = (column_width(screen, "Lender"), column_width(screen, "Order"))
  expect picker.press("").contains(
    "\n{as_shown(name, lender)} 9 2027-01-08 00:00:00 UTC 14h 00m {as_shown(name, order)} 5\n"
  )
}
