// locate-picker APPROVALS
//
// Shows the desk's securities and their located shares until the trader quits.
import cli
import io
import screen_io { ScreenIo }
import system
import terminal
import zone
import extra/term_ui as ui
import ./app { App }
import ./approval_file
import ./book { Book }
import ./view

// Finds securities, and shows how many located shares are usable.
data Options {
  approvals: cli.File,  // the desk's approval file
}

Options is cli.Cli { approvals as "APPROVALS" }

// How long the program has to finish after a signal such as SIGTERM.
const time_to_stop = 5s

// Takes over the terminal, runs the view until it ends, and then puts the terminal back.
fn run_on_screen(edit app: App) -> ui.Ending {
  (ending, received) = terminal.full_screen(time_to_stop, screen => with ScreenIo = screen.io() {
    // `ui.run` would copy the whole book twice for each key.
    ui.run_without_undo((edit provider) => with ui.View = edit provider { view.show(edit app) })
  })

  // If a signal stopped the program, it exits by that signal once main has returned.
  if received is some(signal) { Signals.exit_with_signal(signal) }
  ending
}

fn main() -> u8 {
  options = cli.read<Options>("locate-picker") catch e { return cli.report(e) }
  listings = approval_file.parse(io.read(options.approvals.path())) catch e {
    return io.report(1, "locate-picker: can't load the approvals: {e}")
  }

  local_zone = zone.local(system.time_zone()) catch e { return io.report(1, "locate-picker: {e}") }
  var book = Book.new()
  book.replace_approvals(listings)
  var app = App.new(book, local_zone)
  ending = run_on_screen(edit app) catch e {
    return io.report(1, "locate-picker: can't use the terminal: {e}")
  }

  match ending {
    :quit => 0
    :interrupted => 130  // as a shell reports Ctrl-C
  }
}
