// How the screen follows the files as they change, go bad and are mended.
import clock { FakeClock }
import io
import system { FakeLog }
import ../book
import ../desk
import ../helpers/files { open_desk, saved_holds }
import ../helpers/keys { backspace, escape, reload }
import ../helpers/samples { at, no_holds, tesla_ford_and_cf }
import ../helpers/screen { Picker }

with Clock = FakeClock { ms: at("10:00:00").ms(), frozen: true },
  Fs, Disk, FileInfo, FileControl = files.disk(),
  Log = FakeLog.new()

test "another picker's holds and releases show within a second" {
  var picker = Picker.start(), other = open_desk()
  hold = book.Hold { order: "A", ticker: "TSLA", shares: 120 }
  other.place(hold)
  expect picker.idle(1s).contains("Tesla Inc. 300 120 0 180")
  other.release(other.book.choose(hold))
  expect picker.idle(1s).contains("Tesla Inc. 300 0 0 300")
}

test "a security that has left the file stays on the screen until its hold is released" {
  var picker = Picker.start()
  _ = picker.press("tsla\rA\r120\r")
  Fs.write_file("approvals.csv", samples.header)
  screen = picker.idle(1s)
  expect screen.contains("TSLA Tesla Inc. 0 120 0 0")
    and screen.contains("None in the approval file")
  expect picker.press("\t\ry").contains("0 matches")
}

test "Ctrl-R reloads at once, and a warning stays until a bad file is mended" {
  var picker = Picker.start()
  Fs.write_file("approvals.csv", samples.approvals.replace(",300,", ",lots,"))
  expect picker.press(reload).contains("Can't load the approvals")
  picker.session.advance(1m)
  screen = picker.press("")
  expect screen.contains("line 2") and screen.contains("Tesla Inc. 300 0 0 300")

  Fs.write_file("approvals.csv", samples.approvals)
  expect not picker.press(reload).contains("Can't load")
}

test "approvals that are joined by stray quotes leave the last good figures, and allow no hold" {
  Fs.write_file("approvals.csv", tesla_ford_and_cf)
  var picker = Picker.start()
  Fs.write_file("approvals.csv", samples.stray_quotes)
  screen = picker.idle(1s).replace("\n", " ")
  expect screen.contains("Figures may be out of date") and screen.contains("line 2: issuer")
  expect screen.contains("Tesla Inc. 1,000 0 0 1,000") and screen.contains("3 matches")
  expect picker.press("tsla\rA\r1\r").contains("Hold TSLA") and saved_holds().is_empty()
}

test "Ctrl-R says that all is up to date only if it is" {
  var picker = Picker.start()
  expect picker.press(reload).contains("are up to date")
  Fs.write_file(each("approvals.csv", "holds.csv"), "shopping list")
  screen = picker.press(reload)
  expect screen.contains("Figures may be out of date") and not screen.contains("are up to date")
}

test "a second picker's start doesn't wipe out the holds of a file that was deleted" {
  Fs.write_file("approvals.csv", samples.tesla_until_2099)
  var picker = Picker.start()
  _ = picker.press("\rA\r900\r")
  backup = io.read("holds.csv")
  io.remove("holds.csv")
  expect Picker.start() fails desk.FileProblem { .. }

  screen = picker.idle(1s)
  expect screen.contains("Tesla Inc. 1,000 900 0 100") and screen.contains("Can't load the holds")
  expect picker.press("\rB\r1\r").contains("Can't save the holds") and not io.exists("holds.csv")
  _ = picker.press(escape)

  io.save("holds.csv", backup)
  expect not picker.idle(1s).contains("Can't load the holds")
  expect picker.press("\rB\r101\r").contains("Not enough shares: 100 usable.")
  expect picker.press("{backspace}0\r").contains("Held 100 TSLA for order B.")
}

test "a holds file that's cut short frees no shares, and isn't saved over" {
  Fs.write_file("approvals.csv", samples.tesla_until_2099)
  var picker = Picker.start()
  _ = picker.press("\rA\r900\r")
  cut = "{no_holds}A,TSLA,9"
  Fs.write_file("holds.csv", cut)
  screen = picker.idle(1s)
  expect screen.contains("Tesla Inc. 1,000 900 0 100") and screen.contains("Can't load the holds")

  expect picker.press("\rB\r1\r").contains("Can't save the holds")
  expect not picker.press(escape).contains("Can't save the holds")
  after = picker.press("\t\t\ry")
  expect after.contains("Can't save the holds") and after.contains("Tesla Inc. 1,000 900 0 100")
  expect Fs.files["holds.csv"] == cut
}
