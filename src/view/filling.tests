// Recording a fill through its form.
import clock { FakeClock }
import io
import system { FakeLog }
import ../helpers/files { approve, recorded, spoil }
import ../helpers/keys { backspace, down, escape }
import ../helpers/samples { at, no_holds, north, tesla_until_1600 }
import ../helpers/screen { Picker, form_problem }

with Clock = FakeClock { ms: at("10:00:00").ms(), frozen: true },
  Fs, Disk, FileInfo, FileControl = files.disk(),
  Log = FakeLog.new()

test "a partial fill stays sold through a release and a restart" {
  approve([north])
  var picker = Picker.start()
  picker.hold_and_focus("A", 600)
  before = io.read("holds.csv")
  for (typed, problem) in [
    ("0", "whole number"),
    ("601", "only 600 held"),
    ("1,5", "whole number"),
  ] {
    expect picker.press("f{typed}\r").contains(problem)
    expect not picker.press(escape).contains("Record a fill") and Fs.files["holds.csv"] == before
    _ = picker.press("\t\t")
  }

  outcome = picker.press("f250\r")
  expect outcome.contains("Filled 250 TSLA for order A.") and not outcome.contains("not covered")
  expect picker.tesla() == "1,000 350 250 400"

  question = picker.press("\t\t\r")
  expect question.contains("Order canceled?") and question.contains("Release 350 TSLA")
  _ = picker.press("y")
  expect picker.tesla() == "1,000 0 250 750"

  picker = Picker.start()
  expect picker.tesla() == "1,000 0 250 750"
  expect picker.press("\rB\r751\r").contains("Not enough shares: 750 usable.")
  expect picker.press("{backspace}0\r").contains("Held 750 TSLA")
}

test "a blank fill takes all, by expiry and lender, and each part is sold until it expires" {
  approve([
    "North,300,2027-01-07T16:00:00Z",
    "Harbor,200,2027-01-07T12:00:00Z",
    "Elm,100,2027-01-07T16:00:00Z",
    "Elm,150,2027-01-07T11:00:00-05:00",
    "Ash,900,2027-01-07T09:00:00Z",
  ])
  var picker = Picker.start()
  picker.hold_and_focus("A", 600)
  expect picker.press("f{each("", " ")}\r").contains("No pending orders")
  for (time, shown) in [
    ("10:00:00", "750 0 600 150"),
    ("12:00:00", "550 0 400 150"),
    ("16:00:00", "0 0 0 0"),
  ] {
    Clock.ms = at(time).ms()
    expect picker.tesla() == shown
    expect recorded() == [
      "2027-01-07T10:00:00Z,A,TSLA,200,Harbor,2027-01-07T12:00:00Z",
      "2027-01-07T10:00:00Z,A,TSLA,250,Elm,2027-01-07T16:00:00Z",
      "2027-01-07T10:00:00Z,A,TSLA,150,North,2027-01-07T16:00:00Z",
    ]
  }
}

test "a fill with too little room is recorded, and the rest is sold for 24 hours" {
  approve([north])
  var picker = Picker.start()
  _ = picker.press("\rA\r800\r\rB\r200\r\t\t")
  approve(["North,500,2027-01-07T16:00:00Z"])
  screen = picker.press("f\r")
  expect screen.contains("Filled 800 TSLA for order A. 300 not covered.")
  expect screen.contains("\n200 not covered\n") and picker.tesla() == "500 200 800 0"
  expect picker.press("\t\t\ry").contains("Released 200 TSLA") and picker.tesla() == "500 0 800 0"
  approve([north])
  expect picker.tesla() == "1,000 0 800 200"
  expect recorded() == [
    "2027-01-07T10:00:00Z,A,TSLA,500,North,2027-01-07T16:00:00Z",
    "2027-01-07T10:00:00Z,A,TSLA,300,,2027-01-08T10:00:00Z",
  ]

  Clock.ms = (at("10:00:00") + 24h - 1ms).ms()
  expect picker.tesla() == "0 0 300 0"
  Clock.ms += 1
  expect picker.tesla() == "0 0 0 0"
}

test "a part keeps its expiry, though its approval is withdrawn or moved" {
  approve(["North,600,2027-01-07T16:00:00Z", "Harbor,400,2027-01-07T16:00:00Z"])
  var picker = Picker.start()
  picker.hold_and_focus("A", 300)
  _ = picker.press("f\r")
  _ = picker.press(escape)
  expect picker.press("\rA\r200\r\t\tf\r").contains("Filled 200 TSLA for order A.")
  expect recorded() == [
    "2027-01-07T10:00:00Z,A,TSLA,300,Harbor,2027-01-07T16:00:00Z",
    "2027-01-07T10:00:00Z,A,TSLA,100,Harbor,2027-01-07T16:00:00Z",
    "2027-01-07T10:00:00Z,A,TSLA,100,North,2027-01-07T16:00:00Z",
  ]

  approve(["North,600,2027-01-07T16:00:00Z"])
  expect picker.tesla() == "600 0 500 100"
  approve(["North,600,2027-01-08T16:00:00Z"])
  expect picker.tesla() == "600 0 500 100"
  Clock.ms = at("16:00:00").ms()
  expect picker.tesla() == "600 0 0 600"
}

test "nothing is filled or released if another picker fills the hold behind the dialog" {
  approve([north])
  var picker = Picker.start()
  picker.hold_and_focus("A", 600)
  var other = Picker.start()
  wait = each(0s, 1s)  // With a wait, this picker reloads behind its dialog.
  _ = picker.press("f100")
  _ = other.press("\t\tf100\r")
  _ = picker.idle(wait)
  expect picker.press("\r").contains("That hold has changed")
    and picker.tesla() == "1,000 500 100 400"

  expect picker.press("\t\t\r").contains("Release 500 TSLA")
  _ = other.press("\t\tf100\r")
  _ = picker.idle(wait)
  expect picker.press("y").contains("That hold has changed")
    and picker.tesla() == "1,000 400 200 400"
}

test "a fill is refused if its hold has gone, even if an equal one has come" {
  approve([north])
  var picker = Picker.start()
  picker.hold_and_focus("A", 300)
  var other = Picker.start()
  _ = picker.press("f")
  _ = other.press("\t\t{each("\ry", "f\r")}")
  _ = picker.idle(1s)
  _ = other.press(escape)
  is_back = each(false, true)
  if is_back { expect other.press("\rA\r300\r").contains("Held 300") }

  before = io.read("holds.csv")
  screen = picker.press("\r")
  expect screen.contains(if is_back { "That hold has changed" } else { "That hold has gone" })
  expect not screen.contains("Record a fill") and Fs.files["holds.csv"] == before
}

test "a fill is refused while the approval file is bad, and the record stays as it was" {
  approve([north])
  var picker = Picker.start()
  picker.hold_and_focus("A", 600)
  _ = picker.press("f100\r")
  approve([north, "Elm,lots,2027-01-07T16:00:00Z"])
  one_row: List<Text> = ["2027-01-07T10:00:00Z,A,TSLA,100,North,2027-01-07T16:00:00Z"]
  expect not picker.press("\t\tf200\r").contains("Filled 200") and recorded() == one_row
  _ = picker.press(escape)
  expect picker.tesla() == "1,000 500 100 400"
  expect picker.press("\t\t\ry").contains("Released 500 TSLA") and recorded() == one_row
}

test "a fill that's refused for a bad approval file can be entered again once that's mended" {
  approve([north])
  var picker = Picker.start()
  picker.hold_and_focus("A", 600)
  approve(["North,lots,2027-01-07T16:00:00Z"])
  expect picker.press("f100\r").contains("Can't load the approvals") and recorded().is_empty()
  approve([north])
  expect picker.press("\r").contains("Filled 100 TSLA")
}

test "a fill is refused for a hold that has gone before bad approvals, and those before its shares" {
  var picker = Picker.in_tesla_holds(tesla_until_1600, "A,TSLA,100\n")
  _ = picker.press("f")
  spoil("approvals.csv")
  screen = picker.press("101\r")
  expect screen.contains("Record a fill") and not screen.contains("Too many shares")
  expect form_problem(picker.app) == "Can't load the approvals: it has no column named ticker"

  Fs.write_file("holds.csv", no_holds)
  closed = picker.press("\r")
  expect closed.contains("That hold has gone.") and not closed.contains("Record a fill")
}

test "f is offered only in the holds panel, and shows the selected order's whole ID" {
  id = "EQ-20270107-DESK4-000123"
  Fs.write_file("holds.csv", "{no_holds}A,AAPL,1\n{id},AAPL,1500\n")
  var picker = Picker.start()
  expect not picker.press("").contains("f fill")
    and not picker.press("\tf").contains("Record a fill")
  expect picker.press("\t{down}").contains("f fill")
  expect picker.press("f").contains("1,500 AAPL for order {id}")
  expect picker.press(" 1,200 \r").contains("Filled 1,200 AAPL for order {id}.")
}
