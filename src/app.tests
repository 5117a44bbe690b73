// Changes to the holds, while the disk fails and other traders are at work on the same file.
import clock { FakeClock }
import io
import sim
import system { FakeLog }
import tasks
import ./helpers/files {
  calls_in_a_save, fail_next_save_late, open_desk, saved, spoil, take_a_turn,
}
import ./helpers/samples { at, tesla }
import ./helpers/screen { form_problem }

with Clock = FakeClock { ms: at("10:00:00").ms() },
  Fs, Disk, FileInfo, FileControl = files.disk(),
  Log = FakeLog.new()

// Starts a picker, which holds these shares and releases them.
fn with_release_to_undo(hold: Hold) -> App {
  var app = App.new(open_desk(), Zone.new_utc())
  app.desk.place(hold)
  app.dialog = :release(app.desk.book.choose(hold))
  app.confirm_dialog()
  expect app.undoable == hold
  app
}

// Presses Ctrl-G, and returns true if the trader is told that the hold is back.
fn is_restored(edit app: App) -> Bool {
  app.undo_release()
  app.current_notice() is some(notice) and notice.starts_with("Restored")
}

test "of two traders who undo at once, one gets the shares, and the other can try again" {
  holds = [tesla("A", 200), tesla("B", 200)]
  apps = tasks.map(holds.map(it => with_release_to_undo(it)), before => {
    var app = copy before
    app.undo_release()
    app
  })

  expect saved().holds.size == 1
  for i, hold in holds {
    expect apps[i].undoable == if saved().holds == [hold] { none } else { some(hold) }
  }
}

test "an undo goes by an approval that expires during the wait for another picker" {
  var app = with_release_to_undo(tesla("A", 100))
  Clock.ms = (at("16:00:00") - 2s).ms()
  _ = tasks.all(
    () => {
      _ = tasks.sleep(1s)
      app.undo_release()
    },
    () => take_a_turn(3s),
  )
  expect app.current_notice() == "Can't restore 100 TSLA for order A. Not enough shares: 0 usable."
}

// Fills all of order A's hold, if it has one.
fn fill_a(edit desk: Desk) {
  desk.refresh()
  hold = desk.book.all_holds().first_where(it => it.order == "A") else return
  _ = desk.fill(desk.book.choose(hold), hold.shares) catch _ {}
}

test "whatever fails, a hold comes back whole and at most once, though it's filled at once" {
  var app = with_release_to_undo(tesla("A", 100)), other = open_desk()
  other.place(tesla("B", 50))
  _ = other.fill(other.book.choose(tesla("B", 50)), 20)
  before = saved()

  (answers, _) = simulate(
    () => tasks.all(
      () => List.filled_by(3, _ => is_restored(edit app)),
      () => {
        var filler = copy other
        for _ in 0..3 { fill_a(edit filler) }
      },
    )
  )

  Disk.restart(Sim.below(9))

  after = saved()
  restored = after.holds.filter(it => it.order == "A").sum(it => it.shares)
    + after.parts.filter(it => it.order == "A").sum(it => it.shares)
  expect answers.count(it => it) <= 1
  expect (restored == 100 and app.undoable is none) or (restored == 0 and not answers.has(true))
  expect after.holds.filter(it => it.order != "A") == before.holds
  expect after.parts.filter(it => it.order != "A") == before.parts
}

table Change | done: Str  | maybe: Str {
  hold       | "Held"     | "May have held 100"
  fill       | "Filled"   | "May have filled 40"
  release    | "Released" | "May have released 100"
  undo       | "Restored" | "May have restored 100"
}

// Starts a picker, and takes it to the last key of a change to order A.
fn ready_for(change: Change) -> App {
  hold = tesla("A", 100)
  if change is :undo { return with_release_to_undo(hold) }

  var app = App.new(open_desk(), Zone.new_utc())
  if change is :hold {
    security = samples.id_of(app.desk.book, "TSLA")
    app.dialog = :hold(HoldForm { security, order: "A", shares: "100" })
    return app
  }

  app.desk.place(hold)
  chosen = app.desk.book.choose(hold)
  app.dialog = if change is :fill {
    :fill(FillForm { chosen, shares: "40" })
  } else {
    :release(chosen)
  }

  app
}

fn App.make(edit self, change: Change) {
  @notice = none
  if change is :undo { @undo_release() } else { @confirm_dialog() }
}

// Returns what the trader is being told, which is in the form if that's still open.
fn App.told(self) -> Text { form_problem(self) else @notice?.text else "" }

fn rows_of_a() -> List<Text> {
  Fs.files["holds.csv"].utf8_lossy().lines().filter(it => it.starts_with("A,")).map(it => "{it}")
}

fn expect_truthful(told: Str, change: Change, has_changed: Bool) {
  if told.starts_with("May have") {
    expect told.starts_with("{change.maybe} TSLA for order A, so check the holds. Can't save")
  } else {
    expect told.starts_with(change.done) == has_changed
    expect has_changed or told.contains("Can't ")
  }
}

test "wherever the disk fails, once or for good, the trader is told the truth about the file" {
  (change, call, is_for_good) = (each(Change.all), each(0..=calls_in_a_save), each(false, true))
  var app = ready_for(change)
  before = rows_of_a()
  Fs.failing_calls = [call] + List.filled(if is_for_good { 1000 } else { 0 }, 0)
  app.make(change)
  told = app.told()
  expect call < calls_in_a_save or told.starts_with(change.done)
  expect_truthful(told, change, rows_of_a() != before)

  // If the file can be looked at again, a save that didn't happen is known not to have.
  expect is_for_good or rows_of_a() != before or not told.starts_with("May have")
}

// Runs `picker`, and stops it for `meanwhile` before one of its calls to the disk, trying each.
fn with_pause(picker: concurrent fn(), meanwhile: concurrent fn()) {
  call = each(1..=calls_in_a_save)
  (code, paused) = sim.pause_at_file_operation(
    call,
    1m,
    () => sim.process(() => {
      picker()
      0
    }),
    _ => meanwhile(),
  )

  expect code == 0
  if call == 1 { expect paused is not none }
  if call == calls_in_a_save { expect paused is none }
}

test "whenever another picker saves during one that fails late, the trader is told the truth" {
  change = each(Change.all)
  var other = open_desk()
  other.place(tesla("B", 100))
  (ready, before) = (ready_for(change), rows_of_a())
  fail_next_save_late()
  with_pause(
    () => {
      var app = copy ready
      app.make(change)
      expect_truthful(app.told(), change, rows_of_a() != before)
    },
    () => {
      // Except after a fill, this gives the file its old size again.
      var desk = copy other
      syncs_left = replace(edit Fs.syncs_before_failure, none)
      if change is :release {
        desk.place(tesla("C", 100)) catch _ {}
      } else {
        desk.release(desk.book.choose(tesla("B", 100))) catch _ {}
      }

      Fs.syncs_before_failure = syncs_left
    },
  )
}

test "whenever the file goes bad during a save, a change that's refused for that isn't in doubt" {
  ready = ready_for(:hold)
  with_pause(
    () => {
      var app = copy ready
      app.make(:hold)
      expect app.told().starts_with("Held")
        or app.told().starts_with("Can't save the holds: its first line")
    },
    () => spoil("holds.csv"),
  )
}

test "a release that wasn't saved can't be undone, whenever another picker fills its hold" {
  io.save("approvals.csv", samples.tesla_until_1600)
  var ready = App.new(open_desk(), Zone.new_utc())
  ready.desk.place(tesla("A", 600))
  ready.dialog = :release(ready.desk.book.choose(tesla("A", 600)))
  Fs.failing_syncs = 1  // The new file can't be synced, so it never replaces the old one.
  with_pause(
    () => {
      var app = copy ready
      app.confirm_dialog()
      app.undo_release()
      expect app.told() == "Nothing to undo."
    },
    () => {
      var desk = copy ready.desk
      if Fs.failing_syncs == 0 { fill_a(edit desk) }
    },
  )

  var desk = open_desk()
  fill_a(edit desk)  // The pause may have come too soon for a fill.
  expect saved().holds.is_empty() and saved().parts.map(it => it.shares) == [600]
}
