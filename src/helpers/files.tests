// Opens, reads and breaks the desk's files on the fake disk.
import io
import system { FakeDisk }
import tasks
import ../desk { Desk }
import ../fill_report
import ../hold_file
import ./samples

// This only says what Fs is. A helper works on the disk of the test that calls it.
with Fs, Disk, FileInfo, FileControl = disk()

pub fn disk() -> FakeDisk {
  var disk = FakeDisk.new()
  disk.write_file("approvals.csv", samples.approvals)
  disk.write_file("holds.csv", samples.no_holds)
  disk
}

pub fn open_desk() -> Desk { Desk.open("approvals.csv", "holds.csv") }

// Replaces the approvals. Each row is a lender of TSLA, its shares and its expiry.
pub fn approve(rows: [Str]) {
  Fs.write_file("approvals.csv", samples.header + rows.map(it => "TSLA,Tesla Inc.,{it}\n").join(""))
}

pub fn spoil(name: Str) { Fs.write_file(name, "junk\n") }

// Returns what's in the holds file. This makes no call to the disk, so no fault can touch it.
pub fn saved() -> hold_file.Contents { hold_file.parse(Fs.files["holds.csv"]) }

// Returns each saved hold, as in "A 100 TSLA".
pub fn saved_holds() -> List<Text> {
  saved().holds.map(it => "{it.order} {it.shares} {it.ticker}")
}

// Returns each saved part, as in "40 North" or "60 uncovered".
pub fn saved_parts() -> List<Text> {
  saved().parts.map(it => "{it.shares} {it.lender else "uncovered"}")
}

// Returns the rows that --fills prints.
pub fn recorded() -> List<Text> {
  fill_report.text(saved().parts).lines()[1..].map(it => "{it}")
}

// A save makes fewer calls to the disk than this, as the tests that use it check.
pub const calls_in_a_save = 60

// Makes the next save fail after it has replaced the file: the new file is synced, but not its
// folder. Every later sync fails too, until `mend_syncs`.
pub fn fail_next_save_late() { Fs.syncs_before_failure = 1 }

pub fn mend_syncs() { Fs.syncs_before_failure = none }

// Keeps the holds file busy, as another picker does while it saves to a slow disk.
pub fn take_a_turn(time: Duration) {
  io.update("holds.csv", contents => {
    _ = tasks.sleep(time)
    copy (contents else panic("the sample disk has a holds file"))
  })
}

// Runs `action` a second after another picker began a turn, which has `wait` left to go.
pub fn behind_another_picker<E>(wait: Duration, action: fn() fails E) {
  _ = tasks.all(
    () => {
      _ = tasks.sleep(1s)
      action()
    },
    () => take_a_turn(1s + wait),
  )
}

// Returns why a file's reader refuses these contents, or "none".
pub fn problem<T, E: Shown>(parse: fn([u8]) -> T fails E, contents: [u8]) -> Text {
  _ = parse(contents) catch e { return "{e}" }
  "none"
}
