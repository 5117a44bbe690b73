// Which security and hold are selected, as others come and go.
import clock { FakeClock }
import system { FakeLog }
import ../helpers/files
import ../helpers/keys { down }
import ../helpers/samples { at, no_holds }
import ../helpers/screen { Picker }

with Clock = FakeClock { ms: at("10:00:00").ms(), frozen: true },
  Fs, Disk, FileInfo, FileControl = files.disk(),
  Log = FakeLog.new()

test "a changed file is loaded by itself, and the selection stays on its security" {
  var picker = Picker.start()
  expect picker.press(down).contains("MSFT approvals")
  Fs.write_file("approvals.csv", "{samples.approvals}AMD,AMD Inc.,Elm,40,2027-01-08T00:00:00Z\n")
  picker.session.advance(1s)
  screen = picker.press("")
  expect screen.contains("AMD AMD Inc. 40 0 0 40") and screen.contains("MSFT approvals")
}

test "the selected hold stays selected when another picker releases the one above it" {
  Fs.write_file("holds.csv", "order,ticker,shares\nB,AAPL,2\nC,AAPL,3\nD,AAPL,4\n")
  var picker = Picker.start()
  _ = picker.press("\t\t{down}")
  Fs.write_file("holds.csv", "order,ticker,shares\nC,AAPL,3\nD,AAPL,4\n")
  _ = picker.idle(1s)
  expect picker.press("\ry").contains("Released 3 AAPL for order C.")
  expect Fs.files["holds.csv"] == "order,ticker,shares\nD,AAPL,4\n"
}

test "when the selected hold goes, the next one is selected, or else the last" {
  Fs.write_file("holds.csv", "order,ticker,shares\nA,AAPL,1\nB,AAPL,2\nC,AAPL,3\nD,AAPL,4\n")
  var picker = Picker.start()
  expect picker.press("\t\t{down}{down}\ry").contains("Released 3 AAPL for order C.")
  expect picker.press("\t\t\ry").contains("Released 4 AAPL for order D.")
  expect picker.press("\t\t\ry").contains("Released 2 AAPL for order B.")
}

test "the hold that takes the selected one's place is then the one that stays selected" {
  Fs.write_file("holds.csv", "{no_holds}B,AAPL,2\nE,AAPL,5\n")
  var picker = Picker.start()
  for rows in ["E,AAPL,5\n", each("E,AAPL,5\n", ""), "A,AAPL,1\nB,AAPL,2\nE,AAPL,5\nF,AAPL,6\n"] {
    _ = picker.press("")
    Fs.write_file("holds.csv", no_holds + rows)
    _ = picker.idle(1s)
  }

  expect picker.press("\t\t\r").contains("Release 5 AAPL for order E?")
}

test "when the selected security leaves the list, the next one's first hold is selected" {
  Fs.write_file("holds.csv", "order,ticker,shares\nB,AAPL,2\nC,AAPL,3\nG,GONE,4\nH,GONE,5\n")
  var picker = Picker.start()
  _ = picker.press("{down}\t{down}")
  Fs.write_file("holds.csv", "order,ticker,shares\nB,AAPL,2\nC,AAPL,3\n")
  _ = picker.idle(1s)
  expect picker.press("\t\t\r").contains("Release 2 AAPL for order B?")
}

type Five = Int where 0 <= it <= 4

// Each is whether one of the orders O0 to O4 has a hold.
type Pending = [Bool; 5]

fn write_holds(pending: Pending) {
  var text = "order,ticker,shares\n"
  for id, is_pending in pending {
    if is_pending { text.add("O{id},AAPL,10\n") }
  }

  Fs.write_file("holds.csv", text)
}

test "however holds come and go around it, the hold that was selected is the one released" (
  chosen: Five,
  first: Pending,
  later: List<Pending>,
  places_one: Bool,
) {
  var pending = copy first
  pending[chosen] = true
  write_holds(pending)
  var picker = Picker.start()
  _ = picker.press("\t\t" + down.repeat(pending[..chosen].count(it => it)))
  for others in later.first_items(3) {
    pending = others
    pending[chosen] = true
    write_holds(pending)
    _ = picker.idle(1s)
  }

  if places_one {
    expect picker.press("\t\rNEW\r1\r\t\t").contains("Held 1 AAPL")
  }

  expect picker.press("\ry").contains("Released 10 AAPL for order O{chosen}.")
}
