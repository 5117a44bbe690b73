// When the focus goes back to the search, so that no key acts on a hold that wasn't chosen.
import clock { FakeClock }
import io
import system { FakeLog }
import extra/term_ui as ui
import ../helpers/files { fail_next_save_late, mend_syncs, recorded, saved_holds }
import ../helpers/keys { Stroke, down, escape, reload, sent_for }
import ../helpers/samples { at, no_holds, tesla_ford_and_cf }
import ../helpers/screen { Picker }

with Clock = FakeClock { ms: at("10:00:00").ms(), frozen: true },
  Fs, Disk, FileInfo, FileControl = files.disk(),
  Log = FakeLog.new()

test "a search that's typed after a release or a fill goes into the search, and fills nothing" {
  var picker = Picker.in_tesla_holds(tesla_ford_and_cf, "A,TSLA,100\nB,TSLA,200\n")
  _ = picker.press(each("\ry", "f40\r", "f{escape}", "\rn"))
  before = io.read("holds.csv")
  expect picker.press("cf\r").contains("> tslacf ")
  expect Fs.files["holds.csv"] == before and saved_holds().has("B 200 TSLA")
}

test "after a partial fill, Tab and Tab go back to its order" {
  var picker = Picker.in_tesla_holds(tesla_ford_and_cf, "A,TSLA,100\nB,TSLA,200\n")
  expect picker.press("f40\r\t\tf").contains("Holding 60 TSLA for order A")
}

test "f and Enter fill nothing once another picker has released the selected hold" {
  var picker = Picker.in_tesla_holds(tesla_ford_and_cf, "A,TSLA,100\nB,TSLA,200\n")
  var other = Picker.start()
  _ = other.press("tsla\t\t\ry")
  expect not picker.idle(1s).contains(" A 100\n")
  _ = picker.press("f\r")
  expect saved_holds() == ["B 200 TSLA"] and recorded().is_empty()
}

test "a key that comes just as the selected hold is seen to go doesn't act on the next one" {
  var picker = Picker.in_tesla_holds(tesla_ford_and_cf, "A,TSLA,100\nB,TSLA,200\n")
  Fs.write_file("holds.csv", "{no_holds}B,TSLA,200\n")
  picker.pass(each(0s, 1s))
  _ = picker.press(each("f\r", "{reload}f\r", "\ry", "{reload}\ry"))
  expect saved_holds() == ["B 200 TSLA"] and recorded().is_empty()
}

test "a key and a timer that are due together never share a pass of a view" {
  var session = ui.Session.new((80, 24)), passes = List<(Bool, Bool)>()
  for _ in 0..2 {
    _ = session.render((edit provider) => with ui.View = edit provider {
      passes.push((ui.every("timer", 1s), ui.is_pressed(:char('f'))))
    })

    if each(true, false) { session.advance(1s) }
    session.send_keys("f")
    session.advance(1s)
  }

  expect passes.has((true, false)) and passes.has((false, true)) and not passes.has((true, true))
}

test "the focus stays on its hold when another picker releases a different one" {
  var picker = Picker.in_tesla_holds(tesla_ford_and_cf, "A,TSLA,100\nB,TSLA,200\n")
  var other = Picker.start()
  _ = other.press("tsla\t\t{down}\ry")
  expect not picker.idle(1s).contains("B 200\n")
  expect picker.press("f").contains("Holding 100 TSLA for order A")
}

type Few = Int where 0 <= it <= 2

// What can happen while a trader is in the holds, or in a dialog that was opened from there.
type Happening =
  | key(HoldsKey)
  | holds(List<Few>)  // Another picker leaves orders O0, O1 and so on, on these tickers.
  | approvals(Few)    // T0 is as it was, has an issuer that doesn't match, or is withdrawn.
  | disk(Few)         // It works, is full, or fails at the very end of a save.
  | second

type HoldsKey = Stroke
  where it is :down | :enter | :fill | :digit | :yes | :no | :escape | :undo | :reload

fn Picker.is_asking(self) -> Bool { @app.dialog is some(:fill(_) | :release(_)) }

// Returns the ticker and the order of the hold that the focus is on.
fn Picker.focused_hold(self) -> (Text, Text)? {
  if @session.focused_name() != "holds" { return none }
  hold = try @app.selection.hold()
  (hold.ticker, hold.order)
}

fn Picker.is_listing(self, ticker: Str, order: Str) -> Bool {
  @app.selection.securities.has(samples.id_of(@app.desk.book, ticker))
    and @app.desk.book.all_holds().any(it => it.ticker == ticker and it.order == order)
}

test "the focus is only ever on a hold that the trader moved it to, and else is in the search" (
  happenings: [Happening; 12],
) {
  rows = ["T0,Acme", "T1,Acme", "T2,Acme"].map(it => "{it},Elm,99,2099-01-01T00:00:00Z\n")
  Fs.write_file("approvals.csv", samples.header + rows.join(""))
  Fs.write_file("holds.csv", "{no_holds}O0,T0,9\nO1,T0,9\nO2,T0,9\nO3,T1,9\n")
  var picker = Picker.start()
  _ = picker.press("acme")
  for happening in happenings {
    // The trader goes back to the holds, if there are any.
    for _ in 0..2 {
      if not picker.is_asking() and picker.focused_hold() is none { _ = picker.press("\t") }
    }

    (was_asking, before) = (picker.is_asking(), picker.focused_hold())
    match happening {
      :key(:escape) if not was_asking => continue  // This would start a new search.
      :key(key) => if was_asking or before is not none { _ = picker.press(sent_for(key)) }
      :holds(tickers) => {
        lines = List.filled_by(tickers.size, i => "O{i},T{tickers[i]},9\n")
        Fs.write_file("holds.csv", no_holds + lines.join(""))
      }
      :approvals(kind) => {
        first = [rows[0], rows[0].replace("Acme", "Zenith"), ""][kind]
        Fs.write_file("approvals.csv", samples.header + first + rows[1] + rows[2])
      }
      :disk(kind) => {
        Fs.free_bytes = if kind == 1 { 0 } else { 1_000_000 }
        if kind == 2 { fail_next_save_late() } else { mend_syncs() }
      }
      :second => _ = picker.idle(1s)
    }

    expect picker.app.typed == "acme"
    if picker.is_asking() or happening is :key(:down) { continue }

    if before is some((ticker, order)) and picker.is_listing(ticker, order) {
      expect picker.focused_hold() == before
    } else if was_asking or before is not none {
      expect picker.session.focused_name() == "search"
    }
  }
}
