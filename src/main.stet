// pintopin FILE
//
// Edits the wiring tables in FILE, and saves them as they change.
import cli
import io
import screen_io { ScreenIo }
import system
import terminal
import extra/term_ui as ui
import ./app { App }
import ./checklist
import ./design { Refusal, refusal }
import ./saved
import ./storage { DesignFile }
import ./view { Screen }

// Traces signals through cables, adapters and splices. FILE is created if it isn't there, and every
// edit is saved in it. Press ? for the keys.
data Options { file: cli.File }

Options is cli.Cli { file as "FILE" }

// How long the program has to finish after a signal such as SIGTERM.
const time_to_stop = 5s
const save_interval = 250ms

// Nothing is written but the design's file, a rescue copy and the checklist.
claim never uses files except [
  files.read,
  DesignFile.save,
  DesignFile.save_rescue_copy,
  write_checklist,
]

type State { screen: Screen, file: DesignFile, saved_revision: Int }
  // The design stays with the file that it was opened from.
  claim every method { @file.path == old @file.path }

// Whether there's been an edit, an undo or a redo since the file was last read or saved.
fn State.is_save_due(self) -> Bool { @screen.app.revision != @saved_revision }

// A save is still due once every edit is undone, but then there's nothing to lose.
fn State.has_edits_to_lose(self) -> Bool {
  @is_save_due() and not @file.last_held(@screen.app.design())
}

fn State.save(edit self) {
  // Edits count as saved only once they're in the file.
  claim if fails { @saved_revision == old @saved_revision }
  claim if succeeds {
    any DesignFile.save(file, design) returned _ {
      file.path == @file.path and identical(design, @screen.app.design())
    }
  }

  @file.save(@screen.app.design())
  @saved_revision = @screen.app.revision
}

// Editing goes on after a save has failed, and it's tried again.
fn autosave(edit state: State) {
  if state.is_save_due() and ui.every("save", save_interval) {
    state.screen.warning.clear()
    state.save() catch e { state.screen.warning = "NOT SAVED: {e}" }
  }
}

// `rescued` names the copy that has the edits that hadn't been saved.
type Reading = unchanged | replaced(rescued: Text?)

fn State.read_again(edit self) -> Reading {
  claim if fails { identical(self, old self) }
  claim if succeeds {
    any DesignFile.open_if_changed(from) returned found {
      identical(from, old @file) and match found {
        none => result is :unchanged and identical(self, old self)
        some((file, design)) => result is :replaced(_)
          and identical(@screen.app.design(), design)
          and @screen.app.has_no_history()
          and identical(@file, file)
          and not @is_save_due()
      }
    }
  }

  // Edits that aren't in the file leave the screen only once they're in a copy.
  claim if succeeds and result is :replaced(rescued) and (old self).is_save_due() {
    (old self).file.last_held((old self).screen.app.design())
      or any DesignFile.save_rescue_copy(_, design) returned name {
        identical(design, (old self).screen.app.design()) and rescued == name
      }
  }

  (file, design) = @file.open_if_changed() else return :unchanged
  rescued: Text? = if @has_edits_to_lose() { @rescue_or_refuse() } else { none }

  @file = file
  @screen.app.start_over(design)
  @screen.warning.clear()
  @saved_revision = @screen.app.revision
  :replaced(rescued)
}

// Returns the name of the rescue copy.
fn State.rescue_or_refuse(self) -> Text {
  @file.save_rescue_copy(@screen.app.design()) catch e {
    fail refusal("your unsaved edits would be lost, since no copy of them can be saved: {e}")
  }
}

fn read_on_request(edit state: State) {
  // Unless the tables were replaced, only the message changes.
  claim State.read_again returned :replaced(_) or identical(state, State {
    ..old state,
    screen: Screen { ..(old state).screen, notice: state.screen.notice },
  })

  name = copy state.file.name
  reading = state.read_again() catch e {
    reason = match e {
      io.Error(problem) => "{problem.reason}"
      Refusal(refused) => refused.reason
    }

    state.screen.notice = "Can't read {name}: {system.unquoted_line(reason)}"
    return
  }

  state.screen.notice = match reading {
    :unchanged => "{name} hasn't changed."
    :replaced(none) => "Read {name} again."
    :replaced(some(rescued)) => "Read {name} again. Your unsaved edits are in {rescued}."
  }

  if reading is :replaced(_) { ui.focus("table") }
}

fn write_checklist(edit screen: Screen, file: DesignFile) {
  stem = file.stem()
  name = "{stem}.checklist.txt"
  io.save("./{name}", checklist.write(screen.app.design(), stem)) catch e {
    screen.notice = "Can't write the checklist: {e}"
    return
  }

  screen.notice = "Wrote {name}."
}

// Takes over the terminal, runs the view until it ends, and then puts the terminal back.
fn run_on_screen(edit state: State) -> ui.Ending {
  (ending, received) = terminal.full_screen(time_to_stop, screen => with ScreenIo = screen.io() {
    ui.run(edit state, (edit draft, edit provider) => with ui.View = edit provider {
      match view.show(edit draft.screen) {
        some(:write_checklist) => write_checklist(edit draft.screen, draft.file)
        some(:read_again) => read_on_request(edit draft)
        none => {}
      }

      autosave(edit draft)
    })
  })

  // If a signal stopped the program, it exits by that signal once main has returned.
  if received is some(signal) { Signals.exit_with_signal(signal) }
  ending
}

// Returns whether the edits are in their file. If not, they're left wherever they can be.
fn save_at_exit(edit state: State) -> Bool {
  claim if (old state).is_save_due() {
    result == (State.save returned _)
      and (result or DesignFile.save_rescue_copy returned _ or Console.print called)
  }

  if not state.is_save_due() { return true }
  state.save() catch e {
    Log.line("pintopin: can't save: {e}")
    name = state.file.save_rescue_copy(state.screen.app.design()) catch _ {
      Console.print(saved.encode(state.screen.app.design()))
      Log.line("pintopin: no copy could be saved either, so your tables are printed")
      return false
    }

    Log.line("pintopin: your tables are in {name}")
    return false
  }

  true
}

fn main() -> u8 {
  options = cli.read<Options>("pintopin") catch e { return cli.report(e) }
  (file, design) = storage.open(options.file.path(), options.file.text()) catch e {
    reason = match e {
      io.Error(problem) => problem.unquoted()
      Refusal(refused) => "can't open {options.file}: {refused.reason}"
    }

    return io.report(1, "pintopin: {system.unquoted_line(reason)}")
  }

  app = App.new(design)
  var state = State { saved_revision: app.revision, screen: Screen { app }, file }
  exit_code: u8 = {
    match run_on_screen(edit state) {
      :quit => 0
      :interrupted => 130  // as a shell reports Ctrl-C
    }
  } catch e {
    io.report(1, "pintopin: can't use the terminal: {e}")
  }

  if save_at_exit(edit state) { exit_code } else { 1 }
}
