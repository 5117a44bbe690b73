// Releasing a hold through its question.
import clock { FakeClock }
import io
import system { FakeLog }
import ../helpers/files
import ../helpers/keys { down, escape }
import ../helpers/samples { at, no_holds }
import ../helpers/screen { Picker }

with Clock = FakeClock { ms: at("10:00:00").ms(), frozen: true },
  Fs, Disk, FileInfo, FileControl = files.disk(),
  Log = FakeLog.new()

test "a release asks first, and restores the selected order's shares" {
  var picker = Picker.start()
  expect picker.press("\rA\r1000\r\rB\r500\r").contains("Apple Inc. 7,000 1,500 0 5,500")
  expect picker.press("\t\t{down}\r").contains("Release 500 AAPL for order B?")
  expect picker.press(escape).contains("Apple Inc. 7,000 1,500 0 5,500")

  screen = picker.press("\t\t\ry")
  expect screen.contains("Released 500 AAPL") and screen.contains("Apple Inc. 7,000 1,000 0 6,000")
  expect picker.press("\t\t\ry").contains("No pending orders")
  expect Fs.files["holds.csv"] == "order,ticker,shares\n"
}

test "only y answers the question with a release, and n or Esc closes it" {
  key = each("y", "Y", "n", escape, "N", "\r", " ", "\t", "a", down)
  var picker = Picker.start()
  expect picker.press("\rA\r1000\r\t\t\r").contains("Release 1,000 AAPL for order A?")

  is_yes = key is "y" | "Y"
  is_closed = not picker.press(key).contains("Order canceled?")
  expect is_closed == (is_yes or key == "n" or key == escape)
  expect Fs.files["holds.csv"] == "order,ticker,shares\n{if is_yes { "" } else { "A,AAPL,1000\n" }}"
}

test "y releases the hold that was asked about, though the list changes behind the question" {
  var picker = Picker.start()
  _ = picker.press("\rB\r500\r\t\t\r")
  Fs.write_file("holds.csv", "order,ticker,shares\nA,AAPL,1\nB,AAPL,500\n")
  _ = picker.idle(1s)
  expect picker.press("y").contains("Released 500 AAPL for order B.")
  expect Fs.files["holds.csv"] == "order,ticker,shares\nA,AAPL,1\n"
}

test "y releases nothing if another picker has changed the hold behind the question" {
  var picker = Picker.start()
  _ = picker.press("\rB\r500\r\t\t\r")
  Fs.write_file("holds.csv", "order,ticker,shares\nB,AAPL,600\n")
  screen = picker.press("y")
  expect screen.contains("That hold has changed")
    and screen.contains("Apple Inc. 7,000 600 0 6,400")
  expect Fs.files["holds.csv"] == "order,ticker,shares\nB,AAPL,600\n"
}

test "y says that the hold has gone, if it has" {
  var picker = Picker.start()
  _ = picker.press("\rB\r500\r\t\t\r")
  Fs.write_file("holds.csv", no_holds)
  expect picker.press("y").contains("That hold has gone.")
}

test "y doesn't release an equal hold that was placed after the first was seen to go" {
  var picker = Picker.start()
  _ = picker.press("\rB\r500\r\t\t\r")
  held = io.read("holds.csv")
  io.save("holds.csv", no_holds)
  _ = picker.idle(1s)
  io.save("holds.csv", held)
  expect picker.press("y").contains("That hold has changed") and Fs.files["holds.csv"] == held
}
