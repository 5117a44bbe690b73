// Putting back the last release with Ctrl-G.
import clock { FakeClock }
import io
import system { FakeLog }
import ../helpers/files { approve, recorded, saved_holds }
import ../helpers/keys { down, escape, reload, undo }
import ../helpers/samples { at, tesla_and_apple }
import ../helpers/screen { Picker }

with Clock = FakeClock { ms: at("10:00:00").ms(), frozen: true },
  Fs, Disk, FileInfo, FileControl = files.disk(),
  Log = FakeLog.new()

test "Ctrl-G puts back the last release once, and is in the key help only until then" {
  var picker = Picker.in_tesla_holds(tesla_and_apple, "A,TSLA,600\n", via: down)
  var other = Picker.start()
  expect other.tesla() == "1,000 600 0 400"
  before = picker.press(undo)
  expect before.contains("Nothing to undo.") and not before.contains("ctrl+g")
  expect picker.press("\ry").contains("ctrl+g undo") and picker.tesla() == "1,000 0 0 1,000"
  expect other.tesla() == "1,000 0 0 1,000" and other.press(undo).contains("Nothing to undo.")

  picker.pass(1m)
  after = picker.press(undo)
  expect after.contains("Restored 600 TSLA for order A.") and not after.contains("ctrl+g")
  expect after.contains("Tesla Inc. 1,000 600 0 400") and other.tesla() == "1,000 600 0 400"
  other = Picker.start()
  expect other.tesla() == "1,000 600 0 400"
  expect picker.press(undo).contains("Nothing to undo.") and saved_holds() == ["A 600 TSLA"]
}

test "an undo puts back what was left after a fill, and a fill is never undone" {
  var picker = Picker.in_tesla_holds(tesla_and_apple, "A,TSLA,600\n", via: down)
  _ = picker.press("f250\r")
  before = recorded()
  expect picker.press("\t\t\ry{undo}").contains("Restored 350 TSLA for order A.")
  expect picker.tesla() == "1,000 350 250 400" and recorded() == before
  expect picker.press("\t\tf\r").contains("Filled 350 TSLA")
  expect picker.press(undo).contains("Nothing to undo.") and picker.tesla() == "1,000 0 600 400"
}

test "there's one step of undo" {
  var picker = Picker.in_tesla_holds(tesla_and_apple, "A,TSLA,300\nB,TSLA,200\n", via: down)
  _ = picker.press("\ry")
  expect picker.press("\t\t\ry{undo}").contains("Restored 200 TSLA for order B.")
  expect picker.press(undo).contains("Nothing to undo.") and picker.tesla() == "1,000 200 0 800"
}

test "an undo outlasts a search, a hold and another picker's release, and leaves them alone" {
  var picker = Picker.in_tesla_holds(tesla_and_apple, "A,TSLA,100\n", via: down)
  picker.release("100 TSLA for order A")
  var other = Picker.start()
  _ = picker.press(escape)
  expect picker.press("aapl\rC\r50\r").contains("Held 50 AAPL for order C.")
  expect other.press("tsla\rD\r200\r\t\t\ry").contains("Released 200 TSLA for order D.")

  form = picker.press("{reload}\r")
  expect form.contains("Hold AAPL") and picker.press(undo) == form
  expect saved_holds() == ["C 50 AAPL"]

  _ = picker.press(escape)
  screen = picker.press(undo)
  expect screen.contains("Restored 100 TSLA for order A.")
  expect screen.contains("> aapl ") and screen.contains("AAPL approvals")
  expect saved_holds() == ["C 50 AAPL", "A 100 TSLA"]
}

test "an undo is refused while its order's ID is in use again" {
  var picker = Picker.in_tesla_holds(tesla_and_apple, "A,TSLA,100\n", via: down)
  picker.release("100 TSLA for order A")
  var other = Picker.start()
  _ = other.press("aapl\rA\r10\r")
  before = io.read("holds.csv")
  expect picker.press(undo)
    .replace("\n", " ")
    .contains("Can't restore 100 TSLA for order A. There's already a hold of 10 AAPL for order A.")
  expect Fs.files["holds.csv"] == before

  _ = other.press("\t\t\ry")
  expect picker.press(undo).contains("Restored 100 TSLA for order A.")
  expect saved_holds() == ["A 100 TSLA"]
}

test "a release that's refused doesn't take the place of the one to undo" {
  var picker = Picker.in_tesla_holds(tesla_and_apple, "A,TSLA,100\nB,TSLA,200\n", via: down)
  expect picker.press("\ry\t\t\r").contains("Release 200 TSLA for order B?")
  var other = Picker.start()
  _ = other.press("tsla\t\tf50\r")
  expect picker.press("y").contains("That hold has changed")
  expect picker.press(undo).contains("Restored 100 TSLA for order A.")
  expect picker.tesla() == "1,000 250 50 700"
}

test "an undo waits for a damaged holds file to be mended, but is forgotten at a restart" {
  var picker = Picker.in_tesla_holds(tesla_and_apple, "A,TSLA,100\n", via: down)
  picker.release("100 TSLA for order A")
  whole = io.read("holds.csv")
  cut = whole[..whole.size - 1]
  io.save("holds.csv", cut)
  screen = picker.press(undo)
  expect screen.contains("Can't restore 100 TSLA for order A. Can't save the holds: its last line")
  expect Fs.files["holds.csv"] == cut

  io.save("holds.csv", whole)
  expect picker.press(undo).contains("Restored 100 TSLA for order A.")
  expect picker.press("\t\t\ry").contains("Released 100 TSLA for order A.")
  picker = Picker.start()
  expect picker.press(undo).contains("Nothing to undo.") and saved_holds().is_empty()
}

type Shortage = held | sold | cut | expired | withdrawn

test "an undo is refused whole while some of its shares aren't usable" {
  var picker = Picker.in_tesla_holds(tesla_and_apple, "A,TSLA,100\n", via: down)
  picker.release("100 TSLA for order A")
  var other = Picker.start()
  shortage = each(Shortage.all)
  match shortage {
    :held => _ = other.press("tsla\rB\r901\r")
    :sold => _ = other.press("tsla\rB\r901\r\t\tf\r")
    :cut => approve(["North,99,2027-01-07T16:00:00Z"])
    :expired => Clock.ms = at("16:00:00").ms()
    :withdrawn => approve([])
  }

  before = io.read("holds.csv")
  usable = if shortage is :expired | :withdrawn { 0 } else { 99 }
  expect picker.press(undo)
    .contains("Can't restore 100 TSLA for order A. Not enough shares: {usable} usable.")
  expect Fs.files["holds.csv"] == before

  approve(["North,1001,2027-01-08T16:00:00Z"])
  expect picker.press(undo).contains("Restored 100 TSLA for order A.")
}

test "an undo is refused while the approval file is bad or missing, or the holds file has gone" {
  var picker = Picker.in_tesla_holds(tesla_and_apple, "A,TSLA,100\n", via: down)
  picker.release("100 TSLA for order A")
  good = copy Fs.files
  match each(0..3) {
    0 => approve(["North,lots,2027-01-07T16:00:00Z"])
    1 => io.remove("approvals.csv")
    else => io.remove("holds.csv")
  }

  before = copy Fs.files
  expect picker.press(undo).contains("Can't restore 100 TSLA for order A. Can't ")
  expect Fs.files == before

  for name, contents in good { Fs.write_file(name, contents) }
  expect picker.press(undo).contains("Restored 100 TSLA for order A.")
}

test "Ctrl-G works in any panel, whatever is selected, and leaves the selection where it is" {
  var picker = Picker.in_tesla_holds(tesla_and_apple, "A,TSLA,100\nB,TSLA,200\n", via: down)
  _ = picker.press("\ry")
  _ = picker.press(escape)
  keys = each("", down, "inc{down}", "zzz", "\t", "{down}\t", "{down}\t\t")
  expect picker.press(keys).contains("ctrl+g undo")
  (typed, selected) = (picker.app.typed, picker.app.selection.security())
  expect picker.press(undo).contains("Restored 100 TSLA for order A.")
  expect picker.app.typed == typed and picker.app.selection.security() == selected
}

test "Ctrl-G does nothing in the fill form or the release question" {
  var picker = Picker.in_tesla_holds(tesla_and_apple, "A,TSLA,100\nB,TSLA,200\n", via: down)
  dialog = picker.press("\ry\t\t{each("f", "\r")}")
  expect picker.press(undo) == dialog and saved_holds() == ["B 200 TSLA"]
  _ = picker.press(escape)
  expect picker.press("\t\t{undo}\r").contains("Release 200 TSLA for order B?")
  expect saved_holds() == ["B 200 TSLA", "A 100 TSLA"]
}
