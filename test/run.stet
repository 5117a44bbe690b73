// Types into the built program, PROGRAM, on a terminal of its own, and checks what it draws.
//
// The files are about the size of the US market, with 100,000 fills on record. Scripts get a
// development build, which checks a whole IdMap at each addition, so much larger ones have to be
// timed on an optimized build.
import exec
import io
import net
import settings
import tasks
import extra/tui

// Plays the program's output on `screen`, which is a terminal emulator, until that shows `text`.
fn wait_for(terminal: net.Conn, edit screen: tui.Pane, text: Str) {
  deadline = Clock.monotonic() + 60s  // The program's clock keeps drawing, so output never stops.
  while not screen.frame(0).text().contains(text) {
    left = deadline - Clock.monotonic()
    output = if left > 0s {
      tasks.limit_waits(left, () => terminal.next()) catch _ { none }
    } else {
      none
    }

    _ = screen.push(output else panic("it didn't show {text}, but {screen.frame(0).text()}"))
  }
}

fn write_approvals(shares: Int) {
  var text = "ticker,issuer,lender,shares,expires\n"
  for i in 0..10_000 {
    for lender in ["Elm Custody", "Harbor Trust", "Northbank"] {
      text.add("T{i},The Number {i} Trading Company,{lender},{shares},9999-01-01T00:00:00Z\n")
    }
  }

  io.save("approvals.csv", text)
}

fn write_holds() {
  var text = "order,ticker,shares,time,lender,expires\n"
  for i in 0..100_000 {
    text.add("SOLD-{i},T{i % 1000},1,2020-01-07T10:00:00Z,Elm Custody,9999-01-01T00:00:00Z\n")
  }

  for i in 0..2000 { text.add("OLD-{i},T{i},10,,,\n") }
  io.save("holds.csv", text)
}

fn main() {
  program = settings.program("PROGRAM") else panic("PROGRAM isn't set")
  options = exec.Start {
    input: :terminal,
    output: :terminal,
    rows: 24,
    columns: 80,
    input_permit: exec.any_input(),
  }

  write_approvals(1000)
  write_holds()
  :started(child) =
    exec.start("{program} approvals.csv holds.csv", options) else panic("it didn't start")
  terminal = Exec.stream(child, :input) else panic("it has no terminal")
  var screen = tui.Pane.new(80, 24, 0)
  wait_for(terminal, edit screen, "10,000 matches")
  terminal.add("t9999\rORD-1\r1200\r".bytes)
  wait_for(terminal, edit screen, "1,800")
  if not io.read_text("holds.csv").ends_with("ORD-1,T9999,1200,,,\n") { panic("it wasn't saved") }

  write_approvals(300)
  wait_for(terminal, edit screen, "300 not covered")
  terminal.add("\t\t\ry".bytes)
  wait_for(terminal, edit screen, "Released 1,200 T9999")

  // The hold wasn't covered, so it can't be put back until there are shares for it.
  terminal.add("\x07".bytes)
  wait_for(terminal, edit screen, "Can't restore 1,200 T9999")
  write_approvals(400)
  terminal.add("\x07".bytes)
  wait_for(terminal, edit screen, "Restored 1,200 T9999")
  if not io.read_text("holds.csv").ends_with("ORD-1,T9999,1200,,,\n") { panic("it isn't back") }

  // T0 has 100 shares on record from Elm Custody, which leaves that room for 5 of this hold's 10.
  write_approvals(105)
  terminal.add("\x1b".bytes)
  wait_for(terminal, edit screen, "10,000 matches")
  terminal.add("\t\tf\r".bytes)
  wait_for(terminal, edit screen, "Filled 10 T0 for order OLD-0.")
  parts = io.read_text("holds.csv").lines().filter(it => it.starts_with("OLD-0,T0,5,")).size
  if parts != 2 { panic("the fill wasn't split between two lenders") }

  terminal.add("\x11".bytes)

  // Read to the end, since it can't end while the terminal's buffer is full.
  while tasks.limit_waits(10s, () => terminal.next()) is not none {}
  if not exec.wait_for_end(child) is :exited(0) { panic("it didn't end cleanly") }
}
