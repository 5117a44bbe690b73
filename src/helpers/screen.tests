// Runs a picker's view with no terminal, so that a test can press keys and read the screen.
import clock { FakeClock }
import tasks
import zone { Zone }
import extra/term_ui as ui
import extra/tui { Frame }
import ../app { App }
import ../view
import ./files
import ./samples

// This only says what Clock and Fs are. A helper works on those of the test that calls it.
with Clock = FakeClock { ms: 0 }, Fs, Disk, FileInfo, FileControl = files.disk()

pub data Picker { app: App, session: ui.Session }

// Starts on the files as they are, with the focus in the search.
pub fn Picker.start() -> Picker {
  Picker { app: App.new(files.open_desk(), Zone.new_utc()), session: ui.Session.new((80, 24)) }
}

// Starts on these approvals and rows of holds, with the focus in the search.
pub fn Picker.in_search(approvals: Str, holds: Str) -> Picker {
  Fs.write_file("approvals.csv", approvals)
  Fs.write_file("holds.csv", samples.no_holds + holds)
  Picker.start()
}

// Starts in the same way, selects TSLA by the keys `via`, and puts the focus on its first hold.
pub fn Picker.in_tesla_holds(approvals: Str, holds: Str, via: Str = "tsla") -> Picker {
  var picker = Picker.in_search(approvals, holds)
  screen = picker.press("{via}\t\t")
  expect screen.contains("TSLA approvals") and screen.contains("f fill")
  picker
}

pub fn Picker.draw(edit self) -> Frame {
  edit app = @app
  @session.render((edit provider) => with ui.View = edit provider { view.show(edit app) })
}

// Types the keys, and returns the screen's words, with one space between those on a line.
pub fn Picker.press(edit self, keys: Str) -> Text {
  @session.send_keys(keys, uses_alt: false)
  @draw().text().lines().map(line => line.replace("│", " ").words().list().join(" ")).join("\n")
}

// Lets time pass with no keys, and returns the last screen. As in the real loop, a new one is drawn
// only when one of the view's timers is due.
pub fn Picker.idle(edit self, time: Duration) -> Text {
  var screen = @press(""), left = time
  while @session.next_timeout() is some(wait) and wait <= left {
    @pass(wait)
    left -= wait
    screen = @press("")
  }

  @pass(left)
  screen
}

// Moves the time of day, the monotonic clock and the view's timers.
pub fn Picker.pass(edit self, time: Duration) {
  Clock.ms += time.ms()
  _ = tasks.sleep(time)
  @session.advance(time)
}

// From the search, places a hold on the selected security, and moves the focus to its holds.
pub fn Picker.hold_and_focus(edit self, order: Str, shares: Int) {
  expect @press("\r{order}\r{shares}\r\t\t").contains("Held")
}

// Releases the hold that has the focus, which has to be this one, such as "100 TSLA for order A".
pub fn Picker.release(edit self, hold: Str) { expect @press("\ry").contains("Released {hold}.") }

// Returns TSLA's Approved, Held, Sold and Usable, once the picker has had time to reload.
pub fn Picker.tesla(edit self) -> Text {
  @session.advance(1s)
  @press("").lines().filter_map(it => it.strip_prefix("TSLA Tesla Inc. ")).join("")
}

// Returns what the open form says is wrong, or none if no form is open. On the screen, that can be
// wrapped, or mistaken for the warning under the panels.
pub fn form_problem(app: App) -> Text? {
  match try app.dialog {
    :hold(form) => form.problem
    :fill(form) => form.problem
    :release(_) => none
  }
}
