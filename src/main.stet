// locate-picker [--new-holds | --fills] APPROVALS HOLDS
//
// Shows the desk's securities and their located shares until the trader quits, or prints the record
// of fills.
import cli
import io
import screen_io { ScreenIo }
import system
import terminal
import zone
import extra/term_ui as ui
import ./app { App }
import ./book { Book }
import ./desk { Desk }
import ./fill_report
import ./hold_file
import ./view

// Nothing writes a file but these four, whose own claims say what they save.
claim never uses files except [files.read, Desk.open, Desk.place, Desk.fill, Desk.release]

// A file is created only if the trader asked for that, and only by the name that they gave.
claim before io.save_new(path, _, _) {
  any cli.read<Options>(_, _, _, _, _) returned options {
    options.new_holds and path == options.holds.path()
  }
}

// The only holds and fills that are ever loaded are those of a file whose last line is whole.
claim before Book.replace_holds(_, holds) inside Desk.follow_holds, Desk.change_holds {
  last hold_file.parse(contents) returned rows and holds == rows.holds and contents.last() == '\n'
}

claim before Book.replace_record(_, parts) inside Desk.follow_holds, Desk.change_holds {
  last hold_file.parse(contents) returned rows and parts == rows.parts and contents.last() == '\n'
}

// Finds securities, and shows how many located shares are usable.
data Options {
  approvals: cli.File,  // the desk's approval file
  holds: cli.File,      // the file where holds are kept
  new_holds: Bool,      // create HOLDS first, with no holds, and refuse to start if it exists
  fills: Bool,          // print the record of fills in HOLDS as CSV, and end
}

Options is cli.Cli { approvals as "APPROVALS", holds as "HOLDS" }

// How long the program has to finish after a signal such as SIGTERM.
const time_to_stop = 5s

// Takes over the terminal, runs the view until it ends, and then puts the terminal back.
fn run_on_screen(edit app: App) -> ui.Ending {
  // Keys that are typed during a save are read together, so Esc and the next one mustn't mean Alt.
  options = ui.Options { uses_alt: false }
  (ending, received) = terminal.full_screen(time_to_stop, screen => with ScreenIo = screen.io() {
    // `ui.run` would copy the whole book twice for each key.
    ui.run_without_undo(options, (edit provider) => with ui.View = edit provider {
      view.show(edit app)
    })
  })

  // If a signal stopped the program, it exits by that signal once main has returned.
  if received is some(signal) { Signals.exit_with_signal(signal) }
  ending
}

// Every save replaces the whole file at once, so this needn't wait for a turn at it.
fn print_fills(options: Options) -> u8 {
  claim never uses files except [files.read]
  claim before io.read(path, _) { path == options.holds.path() }
  claim before fill_report.text(parts) {
    last io.read returned contents
      and last hold_file.parse(parsed) returned saved
      and parsed == contents
      and parts == saved.parts
  }

  if options.new_holds {
    return io.report(1, "locate-picker: --fills can't be used with --new-holds")
  }

  saved = hold_file.parse(io.read(options.holds.path())) catch e {
    return io.report(1, "locate-picker: Can't load the holds: {e}")
  }

  io.write_stdout(fill_report.text(saved.parts)) catch e {
    return io.report(1, "locate-picker: Can't print the fills: {e}")
  }

  0
}

fn main() -> u8 {
  options = cli.read<Options>("locate-picker") catch e { return cli.report(e) }
  if options.fills { return print_fills(options) }

  local_zone = zone.local(system.time_zone()) catch e { return io.report(1, "locate-picker: {e}") }
  desk = Desk.open(
    options.approvals.path(),
    options.holds.path(),
    options.new_holds,
  ) catch problem {
    return io.report(1, "locate-picker: {system.unquoted_line(problem.message)}")
  }

  var app = App.new(desk, local_zone)
  ending = run_on_screen(edit app) catch e {
    return io.report(1, "locate-picker: can't use the terminal: {e}")
  }

  match ending {
    :quit => 0
    :interrupted => 130  // as a shell reports Ctrl-C
  }
}
