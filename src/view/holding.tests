// Placing a hold through its form.
import clock { FakeClock }
import system { FakeLog }
import ../helpers/files { saved_holds, spoil }
import ../helpers/keys { backspace, escape, reload }
import ../helpers/samples { at, tesla_until_1600 }
import ../helpers/screen { Picker, form_problem }

with Clock = FakeClock { ms: at("10:00:00").ms(), frozen: true },
  Fs, Disk, FileInfo, FileControl = files.disk(),
  Log = FakeLog.new()

test "a hold goes on the security that was typed, and is saved" {
  var picker = Picker.start()
  screen = picker.press("tesla\r ORD-1 \r120\r")
  expect screen.contains("Held 120 TSLA for order ORD-1.")
    and screen.contains("Tesla Inc. 300 120 0 180")
  expect Fs.files["holds.csv"] == "order,ticker,shares\nORD-1,TSLA,120\n"
}

test "a hold goes on the ticker that was typed, and not on one that differs in case" {
  Fs.write_file(
    "approvals.csv",
    samples.header
      + "TPC,Tutor Perini,Elm,9,2027-01-08T00:00:00Z\nTpC,AT&T,Elm,9,2027-01-08T00:00:00Z\n",
  )
  ticker = each("TPC", "TpC")
  var picker = Picker.start()
  expect picker.press("{ticker}\rA\r5\r").contains("Held 5 {ticker} for order A.")
}

test "cells that are pasted with no-break spaces place a hold" {
  var picker = Picker.start()
  expect picker.press("TSLA\u{a0}\rA\u{a0}\r120\u{a0}\r").contains("Held 120 TSLA for order A.")
}

test "typed shares may have commas or leading zeros, but no plus sign" {
  var picker = Picker.in_search(tesla_until_1600, "")
  expect picker.press("\rA\r+5\r").contains("Shares must be a whole number, 1 or more.")
  expect saved_holds().is_empty()

  (typed, shares) = each(("1,000", 1000), ("007", 7))
  _ = picker.press("{backspace}{backspace}{typed}\r")
  expect saved_holds() == ["A {shares} TSLA"]
}

test "a refused hold says why, and can be corrected" {
  var picker = Picker.start()
  expect picker.press("tsla\r\r\r").contains("Type the order's ID.")
  expect picker.press("\tA\r\r").contains("Shares must be a whole number")
  expect picker.press("301\r").contains("Not enough shares: 300 usable.")
  expect picker.press("{backspace}\r").contains("Held 30 TSLA")
  expect picker.press("\rA\r1\r").contains("There's already a hold of 30 TSLA for order A.")
}

test "a hold is refused for bad approvals before its order's ID, and for that before its shares" {
  var picker = Picker.in_search(tesla_until_1600, "A,TSLA,100\n")
  screen = picker.press("\rA\r5000\r")
  expect screen.contains("There's already a hold of 100 TSLA for order A.")
  expect not screen.contains("Not enough shares")

  spoil("approvals.csv")
  _ = picker.press("\r")
  expect form_problem(picker.app) == "Can't load the approvals: it has no column named ticker"
}

test "with both files bad, the form names the holds, and the warning names the approvals first" {
  var picker = Picker.in_search(tesla_until_1600, "A,TSLA,100\n")
  _ = picker.press("\rB\r1")
  spoil("approvals.csv")
  spoil("holds.csv")
  screen = picker.press("\r").replace("\n", " ")
  expect screen.contains("Hold TSLA")
  expect screen.contains("Can't save the holds: its first line must be")
  expect form_problem(picker.app)
    == "Can't save the holds: its first line must be order,ticker,shares or "
      + "order,ticker,shares,time,lender,expires"
  expect screen.contains("Can't load the approvals: it has no column named ticker")

  Fs.write_file("approvals.csv", tesla_until_1600)
  _ = picker.press(escape)
  mended = picker.press(reload).replace("\n", " ")
  expect mended.contains("Can't load the holds") and not mended.contains("Can't load the approvals")
}

test "the form shows its own security's usable shares, as holds and expiries change them" {
  var picker = Picker.start()
  expect picker.press("tsla\rA\r100\r\r").contains("Usable 200")
  _ = picker.press(escape)
  _ = picker.press(escape)
  expect picker.press("\rB\r1500\r\r").contains("Usable 5,500")
  Clock.ms = at("12:00:00").ms()
  expect picker.press("").contains("Usable 3,500")
}

test "an approval that expires while the form is open doesn't count" {
  var picker = Picker.start()
  expect picker.press("\rA\r7000").contains("Usable 7,000")
  Clock.ms = at("12:00:00").ms()
  expect picker.press("\r").contains("Not enough shares: 5,000 usable.")
}

test "a refusal brings the form's figure up to date" {
  var picker = Picker.start()
  expect picker.press("tsla\rA\r300").contains("Usable 300")
  Fs.write_file("holds.csv", "order,ticker,shares\nB,TSLA,100\n")
  screen = picker.press("\r")
  expect screen.contains("Not enough shares: 200 usable.") and screen.contains("Usable 200")
}

test "Esc drops the form, and Enter does nothing if nothing matches" {
  var picker = Picker.start()
  _ = picker.press("\rA\r10")
  expect not picker.press(escape).contains("Hold AAPL")
  expect picker.press("zzz\r").contains("0 matches") and picker.app.dialog is none
  expect picker.app.desk.book.all_holds().is_empty()
}

test "a form stays on its security when a reload removes that from the list" {
  var picker = Picker.start()
  _ = picker.press("\rA\r10")
  Fs.write_file("approvals.csv", samples.approvals.replace("AAPL", "AMD"))
  picker.session.advance(1s)
  expect picker.press("").contains("Usable 0")
  screen = picker.press("\r")
  expect screen.contains("Hold AAPL") and screen.contains("Not enough shares: 0 usable.")
}

test "a grant brings the list up to date with the files that it read" {
  var picker = Picker.start()
  _ = picker.press("\rA\r10")
  Fs.write_file("approvals.csv", "{samples.approvals}AMD,AMD Inc.,Elm,40,2027-01-08T00:00:00Z\n")
  expect picker.press("\r").contains("AMD AMD Inc. 40 0 0 40")
}
