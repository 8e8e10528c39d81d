// pintopin FILE
//
// Shows the wiring tables in FILE until the user quits.
import cli
import io
import screen_io { ScreenIo }
import terminal
import extra/term_ui as ui
import ./app { App }
import ./saved
import ./view { Screen }

// Traces signals through cables, adapters and splices.
data Options { file: cli.File }

Options is cli.Cli { file as "FILE" }

// How long the program has to finish after a signal such as SIGTERM.
const time_to_stop = 5s

// Takes over the terminal, runs the view until it ends, and then puts the terminal back.
fn run_on_screen(edit state: Screen) -> ui.Ending {
  (ending, received) = terminal.full_screen(time_to_stop, screen => with ScreenIo = screen.io() {
    ui.run(edit state, (edit draft, edit provider) => with ui.View = edit provider {
      view.show(edit draft)
    })
  })

  // If a signal stopped the program, it exits by that signal once main has returned.
  if received is some(signal) { Signals.exit_with_signal(signal) }
  ending
}

fn main() -> u8 {
  options = cli.read<Options>("pintopin") catch e { return cli.report(e) }
  bytes = io.read(options.file.path()) catch e { return io.report(1, "pintopin: {e}") }
  design = saved.decode(bytes) catch e { return io.report(1, "pintopin: {e.reason}") }
  var state = Screen { app: App.new(design) }
  ending = run_on_screen(edit state) catch e {
    return io.report(1, "pintopin: can't use the terminal: {e}")
  }

  // Save the user's work however it ended, but act on what they chose only after a quit.
  match ending {
    :quit => 0
    :interrupted => 130  // as a shell reports Ctrl-C
  }
}
