// Undo, while other traders are at work on the same holds file.
import clock { FakeClock }
import sim
import system { FakeLog }
import tasks
import ./hold_file
import ./samples { at }

with Clock = FakeClock { ms: at("10:00:00").ms() },
  Fs, Disk, FileInfo, FileControl = samples.disk(),
  Log = FakeLog.new()

fn open_desk() -> Desk { Desk.open("approvals.csv", "holds.csv") }

fn tesla(order: Str, shares: HeldShares) -> Hold { Hold { order, ticker: "TSLA", shares } }

fn saved() -> hold_file.Contents { hold_file.parse(Fs.files["holds.csv"]) }

// Starts a picker, which holds these shares and releases them.
fn after_release(hold: Hold) -> App {
  var app = App.new(open_desk(), Zone.new_utc())
  app.desk.place(hold)
  app.releasing = app.desk.book.choose(hold)
  app.confirm_release()
  expect app.undoable == hold
  app
}

// Presses Ctrl-G, and returns true if the trader is told that the hold is back.
fn is_restored(edit app: App) -> Bool {
  app.undo_release()
  app.current_notice() is some(notice) and notice.starts_with("Restored")
}

test "of two traders who undo at once, one gets the shares, and the other can try again" {
  holds = [tesla("A", 200), tesla("B", 200)]
  apps = tasks.map(holds.map(it => after_release(it)), before => {
    var app = copy before
    app.undo_release()
    app
  })

  expect saved().holds.size == 1
  for i, hold in holds {
    expect apps[i].undoable == if saved().holds == [hold] { none } else { some(hold) }
  }
}

test "an undo goes by an approval that expires during the wait for another picker" {
  var app = after_release(tesla("A", 100))
  Clock.ms = (at("16:00:00") - 2s).ms()
  _ = tasks.all(
    () => {
      _ = tasks.sleep(1s)
      app.undo_release()
    },
    () => samples.take_a_turn(3s),
  )
  expect app.current_notice() == "Can't restore 100 TSLA for order A. Not enough shares: 0 usable."
}

// Fills all of order A's hold, if it has one.
fn fill_a(edit desk: Desk) {
  desk.refresh()
  hold = desk.book.all_holds().first_where(it => it.order == "A") else return
  _ = desk.fill(desk.book.choose(hold), hold.shares) catch _ {}
}

test "whatever fails, a hold comes back whole and at most once, though it's filled at once" {
  var app = after_release(tesla("A", 100)), other = open_desk()
  other.place(tesla("B", 50))
  _ = other.fill(other.book.choose(tesla("B", 50)), 20)
  before = saved()

  (answers, _) = simulate(
    () => tasks.all(
      () => List.filled_by(3, _ => is_restored(edit app)),
      () => {
        var filler = copy other
        for _ in 0..3 { fill_a(edit filler) }
      },
    )
  )

  Disk.restart(Sim.below(9))

  after = saved()
  restored = after.holds.filter(it => it.order == "A").sum(it => it.shares)
    + after.parts.filter(it => it.order == "A").sum(it => it.shares)
  expect answers.count(it => it) <= 1
  expect (restored == 100 and app.undoable is none) or (restored == 0 and not answers.has(true))
  expect after.holds.filter(it => it.order != "A") == before.holds
  expect after.parts.filter(it => it.order != "A") == before.parts
}
