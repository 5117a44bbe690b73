// What the trader is told, and can undo, when the disk is full or fails during a save.
import clock { FakeClock }
import system { FakeLog }
import ../helpers/files { calls_in_a_save, fail_next_save_late, mend_syncs, saved_holds }
import ../helpers/keys { down, escape, undo }
import ../helpers/samples { at, tesla_and_apple, tesla_ford_and_cf }
import ../helpers/screen { Picker }

with Clock = FakeClock { ms: at("10:00:00").ms(), frozen: true },
  Fs, Disk, FileInfo, FileControl = files.disk(),
  Log = FakeLog.new()

// Presses the keys, of which the last makes a save that fails at its very end. Returns the screen's
// words on one line.
fn Picker.press_failing_late(edit self, keys: Str) -> Text {
  fail_next_save_late()
  @press(keys).replace("\n", " ")
}

const check_the_holds = "so check the holds. Can't save the holds: "

test "a hold that can't be saved says so, and holds nothing" {
  var picker = Picker.start()
  Fs.free_bytes = 0
  screen = picker.press("\rA\r1000\r")
  expect screen.contains("Can't save the holds") and not screen.contains("Held 1,000")
  expect picker.press(escape).contains("Apple Inc. 7,000 0 0 7,000")
}

test "a hold that may have been saved closes its form, and says so" {
  var picker = Picker.in_tesla_holds(tesla_ford_and_cf, "A,TSLA,600\n")
  screen = picker.press_failing_late("\t\rB\r100\r")
  expect screen.contains("May have held 100 TSLA for order B, {check_the_holds}")
  expect not screen.contains("Hold TSLA") and screen.contains("Tesla Inc. 1,000 700 0 300")
}

test "a fill that may have been saved closes its form, and says so" {
  var picker = Picker.in_tesla_holds(tesla_ford_and_cf, "A,TSLA,600\n")
  screen = picker.press_failing_late("f250\r")
  expect screen.contains("May have filled 250 TSLA for order A, {check_the_holds}")
  expect not screen.contains("Record a fill") and screen.contains("Tesla Inc. 1,000 350 250 400")
}

test "a release that can't be saved says so, and keeps the hold" {
  var picker = Picker.start()
  _ = picker.press("\rA\r1000\r")
  Fs.free_bytes = 0
  screen = picker.press("\t\t\ry")
  expect screen.contains("Can't save the holds")
    and screen.contains("Apple Inc. 7,000 1,000 0 6,000")
}

test "a release that fails once the file is replaced says so, and the screen shows the file" {
  var picker = Picker.start()
  _ = picker.press("\rA\r1000\r")
  screen = picker.press_failing_late("\t\t\ry")
  expect screen.contains("May have released 1,000 AAPL for order A, {check_the_holds}")
  expect screen.contains("Apple Inc. 7,000 0 0 7,000")
}

test "a release that may have been saved says so, and can be undone" {
  var picker = Picker.in_tesla_holds(tesla_ford_and_cf, "A,TSLA,600\nB,TSLA,100\n")
  screen = picker.press_failing_late("{down}\ry")
  expect screen.contains("May have released 100 TSLA for order B, {check_the_holds}")
  expect screen.contains("ctrl+g undo") and screen.contains("Tesla Inc. 1,000 600 0 400")
}

test "whichever call to the disk fails, a release is the one to undo exactly if its hold has gone" {
  var picker = Picker.in_tesla_holds(tesla_and_apple, "A,TSLA,100\nB,TSLA,200\n", via: down)
  _ = picker.press("\ry\t\t\r")
  call = each(0..=calls_in_a_save)
  Fs.failing_calls = [call]
  _ = picker.press("y")
  expect call < calls_in_a_save or not Fs.failing_calls.is_empty()
  Fs.failing_calls = []

  restored = if saved_holds().is_empty() { "200 TSLA for order B" } else { "100 TSLA for order A" }
  expect picker.press(undo).contains("Restored {restored}.")
}

test "an undo that the disk has no room for can be tried again" {
  var picker = Picker.in_tesla_holds(tesla_and_apple, "A,TSLA,100\n", via: down)
  picker.release("100 TSLA for order A")
  Fs.free_bytes = 0
  expect picker.press(undo).contains("Can't restore 100 TSLA for order A. Can't save the holds")
  Fs.free_bytes = 1000
  expect picker.press(undo).contains("Restored 100 TSLA for order A.")
}

test "an undo that's saved but reported as failed doesn't put the hold back a second time" {
  var picker = Picker.in_tesla_holds(tesla_and_apple, "A,TSLA,100\n", via: down)
  picker.release("100 TSLA for order A")
  fail_next_save_late()
  screen = picker.press(undo)
  mend_syncs()
  expect screen.contains("Tesla Inc. 1,000 100 0 900")

  var other = Picker.start()
  _ = other.press("tsla\t\t{each("f\r", "\ry")}")
  expect picker.press(undo).contains("Nothing to undo.") and saved_holds().is_empty()
  expect screen.contains("May have restored 100 TSLA for order A, so check the holds. Can't save")
}

test "whichever call to the disk fails, an undo is used up exactly if the hold is back" {
  var picker = Picker.in_tesla_holds(tesla_and_apple, "A,TSLA,100\n", via: down)
  picker.release("100 TSLA for order A")
  call = each(0..=calls_in_a_save)
  Fs.failing_calls = [call]
  _ = picker.press(undo)
  expect call < calls_in_a_save or not Fs.failing_calls.is_empty()
  expect saved_holds() == if picker.app.undoable is none { ["A 100 TSLA"] } else { [] }
}
