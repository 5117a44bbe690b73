// A Session runs the view with no terminal.
import clock { FakeClock }
import ./samples { at }

with Clock = FakeClock { ms: at("10:00:00").ms(), frozen: true }

type Picker { app: App, session: ui.Session }

fn Picker.start() -> Picker {
  Picker { app: App.new(samples.book_of(samples.approvals)), session: ui.Session.new((80, 24)) }
}

// Types the keys, and returns the screen's words, with one space between those on a line.
fn Picker.press(edit self, keys: Str) -> Text {
  @session.send_keys(keys)
  edit app = @app
  frame = @session.render((edit provider) => with ui.View = edit provider { show(edit app) })
  frame.text().lines().map(line => line.replace("│", " ").words().list().join(" ")).join("\n")
}

test "each security is listed with its unexpired shares" {
  var picker = Picker.start()
  screen = picker.press("")
  expect screen.contains("AAPL Apple Inc. 7,000") and screen.contains("MSFT Microsoft Corp. 0")

  Clock.ms = at("12:00:00").ms()
  expect picker.press("").contains("AAPL Apple Inc. 5,000")
}
