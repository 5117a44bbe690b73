// Random keys, and random days that are compared with a plain model.
import clock { FakeClock }
import system { FakeLog }
import ../book
import ../helpers/files { approve, open_desk, saved }
import ../helpers/keys { Stroke, escape, sent_for, undo }
import ../helpers/samples { at }
import ../helpers/screen { Picker }

with Clock = FakeClock { ms: at("10:00:00").ms(), frozen: true },
  Fs, Disk, FileInfo, FileControl = files.disk(),
  Log = FakeLog.new()

type Action = Stroke
  where it is :letter | :digit | :enter | :tab | :down | :escape | :yes | :whole_hold | :fill
    | :undo

test "whatever is typed, on any screen, the file has the holds and fills that are shown" (
  actions: List<Action>,
  columns: u8,
  rows: u8,
) {
  var picker = Picker.start()
  picker.session.resize((Int(columns) % 100 + 1, Int(rows) % 30 + 1))
  for action in actions.first_items(30) { _ = picker.press(sent_for(action)) }
  expect saved().holds == picker.app.desk.book.all_holds()
  expect saved().parts == picker.app.desk.book.record.parts
}

// There are few tickers, orders and times, so that random steps often meet.
type Few = Int where 0 <= it <= 2
type Count = Int where 1 <= it <= 6
data Row { ticker: Few, shares: Count, hour: Few }
type Rows = List<Row> where it.size <= 8
data Order { id: Few, ticker: Few, shares: Count }

type Event =
  | approve(Rows)
  | place_here(Order)
  | place_elsewhere(Order)
  | release_here(ticker: Few)
  | release_elsewhere(ticker: Few)
  | fill_here(ticker: Few, shares: Count?)
  | fill_elsewhere(ticker: Few, shares: Count)
  | undo
  | next_hour
  | restart

type Events = List<Event> where it.size <= 12

// The spec's rules, over plain lists.
// `sold` has an entry for each share.
data Day {
  rows: List<Row>,
  orders: List<Order> = [],
  sold: List<SoldShare> = [],
  released_here: Order? = none,
  hour: Int = 0,
  second: Int = 0,
}

data SoldShare { order: Few, ticker: Few, is_covered: Bool, until: Moment }

fn on_the_hour(hour: Int) -> Moment { at("10:00:00") + 1h * hour }

fn Day.now(self) -> Moment { on_the_hour(@hour) + 1s * @second }

fn Day.approved(self, ticker: Few) -> Int {
  @rows.filter(it => it.ticker == ticker and not it.hour <= @hour).sum(it => it.shares)
}

fn Day.orders_for(self, ticker: Few) -> List<Order> {
  @orders.filter(it => it.ticker == ticker).sorted_by(it => it.id)
}

fn Day.held(self, ticker: Few) -> Int { @orders_for(ticker).sum(it => it.shares) }

fn Day.still_sold(self, ticker: Few) -> Int {
  @sold.count(it => it.ticker == ticker and @now() < it.until)
}

fn Day.usable(self, ticker: Few) -> Int {
  max(@approved(ticker) - @held(ticker) - @still_sold(ticker), 0)
}

fn Day.is_listed(self, ticker: Few) -> Bool {
  @rows.any(it => it.ticker == ticker) or @held(ticker) > 0
}

fn Day.figures(self) -> List<Text> {
  var lines = List<Text>()
  for ticker in 0..=2 {
    counts = [@approved(ticker), @held(ticker), @still_sold(ticker), @usable(ticker)].map(
      it => it.with_commas()
    )
    if @is_listed(ticker) { lines.push("T{ticker} {counts.join(" ")}") }
  }

  lines
}

fn Day.place(edit self, order: Order) {
  if order.shares <= @usable(order.ticker) and @orders.all(it => it.id != order.id) {
    @orders.push(order)
  }
}

fn Day.undo(edit self) {
  order = @released_here else return
  count = @orders.size
  @place(order)
  if @orders.size > count { @released_here = none }
}

// Every row has the same lender, so an approval is known by its hour.
fn Day.has_room(self, ticker: Few, hour: Int) -> Bool {
  @rows.filter(it => it.ticker == ticker and it.hour == hour).sum(it => it.shares)
    > @sold.count(it => it.ticker == ticker and it.is_covered and it.until == on_the_hour(hour))
}

fn Day.fill(edit self, order: Order, shares: Int) {
  if shares > order.shares { return }

  for _ in 0..shares {
    hour = @rows.map(it => it.hour).filter(it => it > @hour and @has_room(order.ticker, it)).min()
    until = hour.map(it => on_the_hour(it)) else (@now() + 24h)
    @sold.push(SoldShare {
      order: order.id,
      ticker: order.ticker,
      is_covered: hour is not none,
      until,
    })
  }

  @orders.retain(it => it.id != order.id)
  if shares < order.shares {
    @orders.push(Order { ..order, shares: order.shares - shares })
  }
}

// The keys that go from the search to a ticker's first hold.
fn Day.keys_to_holds(self, ticker: Few) -> Text {
  "t{ticker}\t{if @rows.any(it => it.ticker == ticker) { "\t" } else { "" }}"
}

fn Order.hold(self) -> book.Hold {
  book.Hold { order: "O{@id}", ticker: "T{@ticker}", shares: @shares }
}

fn write_approvals(rows: [Row]) {
  lines = rows.map(it => "T{it.ticker},Acme,Elm,{it.shares},2027-01-07T1{it.hour}:00:00Z\n")
  Fs.write_file("approvals.csv", samples.header + lines.join(""))
}

// Returns the table's lines for the tickers T0 to T2, without their issuers.
fn figures(screen: Str) -> List<Text> {
  screen.lines()
    .filter(it => it.starts_with("T") and it.get(2) == ' ')
    .map(it => it.replace(" Acme", ""))
}

// Returns the order and ticker of each share on record, whether it has a lender, and its expiry.
fn each_share_on_record() -> List<(Text, Bool, Moment)> {
  saved().parts.flat_map(
    it => List.filled(it.shares, ("{it.order} {it.ticker}", it.lender is not none, it.expires))
  )
}

test "through a day shared with another picker, the screen and the file agree with plain lists" (
  first: Rows,
  opening: List<Order>,
  events: Events,
) {
  write_approvals(first)
  var day = Day { rows: first }
  var picker = Picker.start()
  var other = open_desk()

  // Some days begin with holds, so that there's often one to fill.
  for event in opening.first_items(3).map(it => Event.place_elsewhere(it)) + events {
    match event {
      :approve(rows) => {
        write_approvals(rows)
        day.rows = rows
      }
      :place_here(order) => if day.is_listed(order.ticker) {
        _ = picker.press("t{order.ticker}\rO{order.id}\r{order.shares}\r")
        day.place(order)
      }
      :place_elsewhere(order) => {
        other.place(order.hold()) catch book.Refusal(_) {}
        day.place(order)
      }
      :release_here(ticker) => if day.orders_for(ticker).first() is some(order) {
        _ = picker.press("{day.keys_to_holds(ticker)}\ry")
        day.orders.retain(it => it.id != order.id)
        day.released_here = order
      }
      :release_elsewhere(ticker) => if day.orders_for(ticker).last() is some(order) {
        other.refresh()
        other.release(other.book.choose(order.hold()))
        day.orders.retain(it => it.id != order.id)
      }
      :fill_here(ticker, shares) => if day.orders_for(ticker).first() is some(order) {
        _ = picker.press("{day.keys_to_holds(ticker)}f{shares.map(it => "{it}") else ""}\r")
        day.fill(order, shares else order.shares)
      }
      :fill_elsewhere(ticker, shares) => if day.orders_for(ticker).last() is some(order) {
        other.refresh()
        _ = other.fill(other.book.choose(order.hold()), shares) catch book.Refusal(_) {}
        day.fill(order, shares)
      }
      :undo => {
        _ = picker.press(undo)
        day.undo()
      }
      :next_hour => {
        (day.hour, day.second) = (day.hour + 1, 0)
        Clock.ms = day.now().ms()
      }
      :restart => (picker, day.released_here) = (Picker.start(), none)
    }

    // One Esc may close a refused form, and the next ends the search.
    _ = picker.press(escape)
    _ = picker.press(escape)
    picker.pass(1s)
    day.second += 1
    screen = picker.press("")
    expect figures(screen) == day.figures()
    expect screen.contains("ctrl+g undo") == (day.released_here is not none)
    expect saved().holds.sorted_by(it => it.order[..])
      == day.orders.sorted_by(it => it.id).map(it => it.hold())
    expect each_share_on_record()
      == day.sold.map(it => ("O{it.order} T{it.ticker}", it.is_covered, it.until))
  }
}
