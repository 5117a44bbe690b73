// These tests run the real main on a fake terminal. Time is simulated, so waiting takes no time.
import clock { FakeClock }
import io
import sockets { FakeSignals }
import system { FakeEnv, FakeLog, FakeStdin, FakeStdout }
import tasks
import unix { FakeTerminal }
import extra/tui
import ./helpers/files { behind_another_picker, saved_holds, take_a_turn }
import ./helpers/keys { Stroke, down, escape, interrupt, quit, reload, sent_for, undo, up }
import ./helpers/samples

with Env = FakeEnv { vars: Map(), arguments: ["approvals.csv", "holds.csv"] },
  Fs, Disk, FileInfo, FileControl = files.disk(),
  Log = FakeLog.new(),
  Signals = FakeSignals.new(),
  Stdin = FakeStdin { input: [], stays_open: true },
  Stdout, Console = FakeStdout.new(),
  Terminal = FakeTerminal.new()

test "Ctrl-Q quits, and the terminal is put back" {
  // If the key were lost, the program would rightly keep running.
  run_as_written()
  Stdin.after(1s, quit)
  expect main() == 0 and Terminal.mode is :normal
  expect Stdout.out.contains("Apple Inc.")
}

test "times are shown in the computer's time zone" {
  run_as_written()
  Env.vars["TZ"] = "EST5"
  Stdin.after(1s, quit)
  expect main() == 0 and Stdout.out.contains("2027-01-07 11:00:00 EST")
}

test "Ctrl-C isn't a success" {
  run_as_written()
  Stdin.after(1s, interrupt)
  expect main() == 130
}

test "the terminal is put back after SIGTERM" {
  run_as_written()  // If the signal were lost, the program would rightly keep running.
  Signals.after(1s, :term)
  _ = main()
  expect Terminal.mode is :normal and Signals.exit_signal == :term
}

test "it says so if there's no terminal" {
  Terminal.attached = false
  expect main() == 1 and Log.lines.any(line => line.contains("can't use the terminal"))
}

test "it won't start on a bad approval file" {
  Fs.write_file("approvals.csv", "shopping list")
  expect main() == 1 and Log.lines.any(line => line.contains("no column named ticker"))
}

test "it won't start on approvals whose rows are joined by stray quotes" {
  run_as_written()
  Fs.write_file("approvals.csv", samples.stray_quotes)
  Stdin.after(1s, quit)
  expect main() == 1
  expect Log.lines == ["locate-picker: Can't load the approvals: line 2: issuer has a line break"]
}

test "it won't start on a holds file whose name is mistyped, and creates nothing" {
  run_as_written()
  name = each("hold.csv", "desk/holds.csv", "approvals.csv/holds.csv")
  Env.arguments = ["approvals.csv", name]
  Stdin.after(1s, quit)
  expect main() == 1 and io.list_names(".") == ["approvals.csv", "holds.csv"]
  expect Log.lines == [
    "locate-picker: Can't open the holds: \"{name}\": no such file or folder. "
      + "Check the name, restore the file, or start a new one with --new-holds.",
  ]
}

test "a hold is still there after SIGTERM and a restart, and can be released" {
  run_as_written()
  Fs.write_file("approvals.csv", "{samples.header}F,Ford,Elm,900,2099-01-01T00:00:00Z\n")
  Stdin.after(1s, "ford\rORD-1\r250\r")
  Signals.after(2s, :term)
  _ = main()
  expect Fs.files["holds.csv"] == "order,ticker,shares\nORD-1,F,250\n"

  Stdin.after(1s, "\t\t\ry")
  Stdin.after(2s, quit)
  expect main() == 0 and Fs.files["holds.csv"] == "order,ticker,shares\n"
}

test "it won't use the approval file for holds" {
  run_as_written()
  Env.arguments = ["approvals.csv", "approvals.csv"]
  expect main() == 1 and Fs.files["approvals.csv"] == samples.approvals
}

// Returns what a terminal would be showing by now.
fn screen() -> Text {
  var pane = tui.Pane.new(80, 24, 0)
  _ = pane.push(Stdout.out)
  pane.frame(0).text()
}

fn screen_words() -> Text { screen().words().list().join(" ") }

// Runs the picker, and returns its exit code and the words that it showed at this time.
fn main_and_screen_at(time: Duration) -> (u8, Text) {
  tasks.all(
    () => main(),
    () => {
      _ = tasks.sleep(time)
      screen_words()
    },
  )
}

// Runs the picker, types these keys and quits. Returns the words that it showed before the keys.
fn first_screen(then: Str = "") -> Text {
  Stdin.after(2s, "{then}{quit}")
  (code, shown) = main_and_screen_at(1s)
  expect code == 0
  shown
}

const sample_approvals: [u8] = embed "../sample/approvals.csv"

test "the example in README.md runs as shown" {
  run_as_written()
  io.save("approvals.csv", sample_approvals)
  io.remove("holds.csv")
  Env.arguments = ["--new-holds", "approvals.csv", "holds.csv"]
  steps = [
    ("tesla", "4,200 0 0 4,200", "1 match"),
    ("\rORD-1\r2000\r", "4,200 2,000 0 2,200", "Held 2,000 TSLA for order ORD-1."),
    ("\t\tf1500\r", "4,200 500 1,500 2,200", "Filled 1,500 TSLA for order ORD-1."),
    ("\t\t\ry", "4,200 0 1,500 2,700", "Released 500 TSLA for order ORD-1."),
  ]
  for i, (typed, _, _) in steps { Stdin.after(500ms + 1s * i, typed) }
  Stdin.after(5s, quit)
  (code, _) = tasks.all(
    () => main(),
    () => for (_, figures, message) in steps {
      _ = tasks.sleep(1s)
      expect screen_words().contains("Tesla Inc. {figures}") and screen().contains(message)
    },
  )
  expect code == 0
  expect run_fills().1.lines()[1..].map(it => it.cut(',').1 else "") == [
    "ORD-1,TSLA,1200,Elm Custody,2099-01-02T17:00:00Z",
    "ORD-1,TSLA,300,Northbank,2099-01-02T21:00:00Z",
  ]
}

test "the first start needs --new-holds, and the next has its holds" {
  run_as_written()
  Fs.write_file("approvals.csv", samples.tesla_until_2099)
  io.remove("holds.csv")
  expect main() == 1 and not io.exists("holds.csv")
  expect Log.lines.any(line => line.contains("holds.csv") and line.contains("--new-holds"))

  Env.arguments = ["--new-holds", "approvals.csv", "holds.csv"]
  expect first_screen(then: "\rA\r900\r").contains("Tesla Inc. 1,000 0 0 1,000")
  Env.arguments = ["approvals.csv", "holds.csv"]
  expect first_screen().contains("Tesla Inc. 1,000 900 0 100")
}

test "--new-holds refuses a file that exists, even empty or damaged, and leaves it as it is" {
  run_as_written()
  contents = each("{samples.no_holds}A,TSLA,900\n", samples.no_holds, "", "shopping list")
  Fs.write_file("holds.csv", contents)
  Env.arguments = ["--new-holds", "approvals.csv", "holds.csv"]
  expect main() == 1 and Fs.files["holds.csv"] == contents
  expect Log.lines.any(line => line.contains("holds.csv") and line.contains("exists"))
}

test "--new-holds creates nothing if the approval file is bad or missing" {
  run_as_written()
  io.remove("holds.csv")
  Fs.write_file("approvals.csv", "{samples.tesla_until_2099}F,Ford,Elm,lots,2099-01-01T00:00:00Z\n")
  if each(true, false) { io.remove("approvals.csv") }
  Env.arguments = ["--new-holds", "approvals.csv", "holds.csv"]
  expect main() == 1 and not io.exists("holds.csv")
}

test "it won't start on a holds file whose last line is unfinished" {
  run_as_written()
  Fs.write_file("approvals.csv", samples.tesla_until_2099)
  cut = "{samples.no_holds}A,TSLA,9"
  Fs.write_file("holds.csv", "{cut}{each("\n", "\r\n")}")
  expect first_screen().contains("Tesla Inc. 1,000 9 0 991")

  Fs.write_file("holds.csv", cut)
  Stdin.after(1s, quit)
  expect main() == 1 and Fs.files["holds.csv"] == cut
  expect Log.lines.any(it => it.contains("last line is unfinished, so it may have been cut short"))
}

// Leaves 1,000 TSLA approved, of which order A holds 100.
fn write_one_hold() {
  Fs.write_file("approvals.csv", samples.tesla_until_2099)
  Fs.write_file("holds.csv", "{samples.no_holds}A,TSLA,100\n")
}

test "Ctrl-C in a dialog ends the picker, and leaves the holds alone" {
  run_as_written()
  write_one_hold()
  (opening, title) =
    each(("\rB\r1", "Hold TSLA"), ("\t\tf", "Record a fill"), ("\t\t\r", "Order canceled?"))
  Stdin.after(1s, opening)
  Stdin.after(3s, interrupt)
  (code, shown) = main_and_screen_at(2s)
  expect shown.contains(title) and code == 130 and saved_holds() == ["A 100 TSLA"]
}

test "a start waits 2 seconds for another picker, but not 4" {
  run_as_written()
  write_one_hold()
  wait = each(2s, 4s)
  Stdin.after(5s, quit)
  behind_another_picker(wait, () => {
    (code, shown) = main_and_screen_at(2500ms)
    if wait == 2s {
      expect code == 0 and shown.contains("Tesla Inc. 1,000 100 0 900")
    } else {
      expect code == 1
      expect Log.lines.any(it => it.contains("Can't open the holds") and it.contains("it's busy"))
    }
  })
}

test "a release that fails again behind a stuck picker says so again" {
  run_as_written()
  Fs.write_file("holds.csv", "order,ticker,shares\nA,AAPL,5\n")

  // The tries give up at 5 and 9 seconds.
  Stdin.after(2s, "\t\t\ry")
  Stdin.after(6s, "\t\t\ry")
  Stdin.after(20s, quit)
  _ = tasks.all(
    () => main(),
    () => {
      _ = tasks.sleep(1s)
      take_a_turn(9s)
      expect screen().contains("Can't save the holds")
      _ = tasks.sleep(4s)
      expect screen().contains("Can't save the holds")
    },
  )
}

test "every notice gets its 6 seconds, whatever came before it and however long it took" {
  run_as_written()
  (gap, is_stuck, is_repeat) = (each(1s, 3s, 5s, 7s), each(false, true), each(false, true))
  Fs.write_file("holds.csv", "order,ticker,shares\nA,AAPL,5\n")
  wait = if is_stuck { 3s } else { 0s }
  last_key = 2s + gap + if is_repeat { wait } else { 0s }
  Stdin.after(2s, if is_repeat { "\t\t\ry" } else { reload })
  Stdin.after(last_key, "\t\t\ry")
  Stdin.after(last_key + 10s, quit)
  _ = tasks.all(
    () => main(),
    () => {
      _ = tasks.sleep(1s)
      Fs.free_bytes = 0
      if is_stuck { take_a_turn(last_key + wait) } else { _ = tasks.sleep(last_key) }

      // It's now a second since the last release failed.
      _ = tasks.sleep(4800ms)
      expect screen().contains("Can't save the holds")
      _ = tasks.sleep(400ms)
      expect not screen().contains("Can't save the holds")
    },
  )
}

// Starts a picker on these holds, and types `first`. Then another picker keeps the holds busy for
// `wait`, while `keys` are pressed a tenth of a second apart. Returns the screen that they lead to.
fn after_keys(holds: Str, first: Str, keys: [Text], wait: Duration = 2s) -> Text {
  run_as_written()
  Fs.write_file("approvals.csv", samples.tesla_ford_and_cf)
  Fs.write_file("holds.csv", holds)
  Stdin.after(100ms, first)
  for i, key in keys { Stdin.after(300ms + 100ms * i, key) }
  Stdin.after(2500ms, interrupt)
  (_, shown, _) = tasks.all(
    () => main(),
    () => {
      _ = tasks.sleep(2400ms)
      screen()
    },
    () => {
      _ = tasks.sleep(200ms)
      take_a_turn(wait)
    },
  )
  shown
}

test "Esc starts a new search while a hold waits to be saved" {
  keys: List<Text> = ["\r", escape, "f", "\r", "B", "\r", "2", "0", "0", "\r"]
  _ = after_keys(samples.no_holds, "tsla\rA\r100", keys)
  expect Fs.files["holds.csv"] == "{samples.no_holds}A,TSLA,100\nB,F,200\n"
}

test "Esc starts a new search while a release waits to be saved" {
  shown = after_keys(samples.two_holds, "tsla\t\t\r", ["y", escape, "c", "f", "\r"])
  expect Fs.files["holds.csv"] == "{samples.no_holds}B,TSLA,200\n" and shown.contains("Hold CF")
}

test "Esc and Ctrl-G undo a release that was waiting to be saved" {
  _ = after_keys(samples.two_holds, "tsla\t\t\r", ["y", escape, undo])
  expect Fs.files["holds.csv"] == "{samples.no_holds}B,TSLA,200\nA,TSLA,100\n"
}

test "Up and Down move the selection in a wait, and leave the search's text alone" {
  for (keys, ticker) in [([down, up, down], "CF"), ([up, down, up], "F")] {
    shown = after_keys(samples.no_holds, "f\rA\r100", ["\r", keys[0], keys[1], keys[2]])
    expect shown.contains("> f ") and shown.contains("╭ {ticker} approvals")
  }
}

// The keys that lead up to each kind of save, and the one that begins it.
table Save | first: Str     | key: Str {
  hold     | "tsla\rC\r100" | "\r"
  fill     | "tsla\t\tf40"  | "\r"
  release  | "tsla\t\t\r"   | "y"
  undo     | "tsla\t\t\ry"  | undo
}

type TypedAhead = Stroke
  where it is :escape | :enter | :tab | :up | :down | :backspace | :undo | :paste | :wide | :char(_)

type Strokes = List<TypedAhead> where it.size <= 12

test "keys that are typed in a wait leave the same screen and the same file as they do without one" (
  save: Save,
  strokes: Strokes,
) with Clock = FakeClock { ms: samples.at("10:00:00").ms(), frozen: true } {
  var keys: List<Text> = [save.key]
  for stroke in strokes {
    // After Esc, these may begin a terminal's own sequence, which is the limit in README.md.
    if keys.last() == escape and stroke is :char('O' | 'P' | '[' | ']' | '_') { continue }
    keys.push(sent_for(stroke))
  }

  outcomes = [2s, 0s].map(wait => {
    shown = after_keys(samples.two_holds, save.first, keys, wait)
    (shown, io.read_text("holds.csv"))
  })

  expect outcomes[0] == outcomes[1]
}

test "a search that begins with any letter but a capital O can follow Esc in a wait" {
  letter = Char(each("abcdefghijklmnopqrstuvwxyzABCDEFGHIJKLMNPQRSTUVWXYZ".bytes))
  shown = after_keys(samples.no_holds, "tsla\rA\r100", ["\r", escape, "{letter}", "G"])
  expect shown.contains("> {letter}G ")
}

const fills_heading = "time,order,ticker,shares,lender,expires\n"

// Runs --fills with no terminal, and returns its exit code and its output. It mustn't change a
// file.
fn run_fills(options: [Text] = ["--fills"]) -> (u8, Text) {
  run_as_written()
  (Env.arguments, Terminal.attached) = (options + ["approvals.csv", "holds.csv"], false)
  Stdout.out.clear()
  before = copy Fs.files
  code = main()
  expect Fs.files == before
  (Env.arguments, Terminal.attached) = (["approvals.csv", "holds.csv"], true)
  (code, Stdout.out.utf8_lossy())
}

const two_parts = """
  order,ticker,shares,time,lender,expires
  "B,1",TSLA,1200,2027-01-07T10:00:00.999Z,"Elm ""UK"" Ltd",2027-01-07T11:00:00.5-05:00
  A,F,5,2020-01-07T09:00:00.000Z,,2020-01-08T09:00:00.000Z
  A,F,30,,,

  """

test "--fills prints each part in the order recorded, in UTC, whatever the approval file holds" {
  Fs.write_file("holds.csv", two_parts)
  Env.vars["TZ"] = each("EST5", "No/Such_Zone")
  if each(true, false) { io.remove("approvals.csv") } else { io.save("approvals.csv", "junk") }

  expect run_fills()
    == (
      0,
      fills_heading + """
        2027-01-07T10:00:00Z,"B,1",TSLA,1200,"Elm ""UK"" Ltd",2027-01-07T16:00:00Z
        2020-01-07T09:00:00Z,A,F,5,,2020-01-08T09:00:00Z

        """,
    )
}

test "--fills prints no CSV if the holds file is missing or damaged, even after good rows" {
  io.remove("holds.csv")
  damaged: Text? = each(none, "", two_parts + "A,F,1,,,\n", two_parts + "C,F,1,,,")
  if damaged is some(contents) { io.save("holds.csv", contents) }

  expect run_fills() == (1, "") and Log.lines.any(it => it.contains("Can't load the holds"))
}

test "--fills doesn't wait for another picker" {
  write_one_hold()
  behind_another_picker(each(2s, 4s), () => {
    started = Clock.monotonic()
    expect run_fills() == (0, fills_heading) and Clock.monotonic() - started < 100ms
  })
}

test "--fills is refused with --new-holds, whether or not the holds file exists" {
  if each(true, false) { io.remove("holds.csv") }
  expect run_fills(["--fills", "--new-holds"]) == (1, "")
  expect Log.lines == ["locate-picker: --fills can't be used with --new-holds"]
}

test "with a bad approval file, a fill is refused, but a release and --fills still work" {
  run_as_written()
  Fs.write_file("approvals.csv", samples.tesla_until_2099)
  _ = first_screen(then: "\rA\r600\r\t\tf100\r")
  (_, printed) = run_fills()
  expect printed.lines().size == 2 and printed.ends_with(",A,TSLA,100,Elm,2099-01-01T00:00:00Z\n")

  Stdin.after(2s, "\t\tf100\r")
  Stdin.after(4s, escape)
  Stdin.after(5s, "\t\t\ry")
  Stdin.after(7s, quit)
  _ = tasks.all(
    () => main(),
    () => {
      _ = tasks.sleep(1s)
      Fs.write_file(
        "approvals.csv",
        "{samples.tesla_until_2099}F,Ford,Elm,lots,2099-01-01T00:00:00Z\n",
      )
      _ = tasks.sleep(2s)
      expect screen().contains("Record a fill")
        and Fs.files["holds.csv"].ends_with("A,TSLA,500,,,\n")
      _ = tasks.sleep(3s)
      expect screen().contains("Released 500 TSLA")
    },
  )
  expect run_fills() == (0, printed)
}

test "a holds file from before fills opens, takes one, and is refused if it then loses a byte" {
  run_as_written()
  Fs.write_file("approvals.csv", samples.tesla_until_2099)
  Fs.write_file("holds.csv", "order,ticker,shares\nA,TSLA,900\n")
  expect run_fills() == (0, fills_heading)
  expect first_screen(then: "\t\tf1\r").contains("Tesla Inc. 1,000 900 0 100")
  expect first_screen().contains("Tesla Inc. 1,000 899 1 100")

  var cut = io.read("holds.csv")
  _ = cut.pop()
  io.save("holds.csv", cut)
  expect main() == 1 and run_fills() == (1, "") and Fs.files["holds.csv"] == cut
}
