// pintopin FILE
//
// Edits the wiring tables in FILE, and saves them as they change.
import cli
import io
import screen_io { ScreenIo }
import system
import terminal
import extra/term_ui as ui
import ./app { App }
import ./checklist
import ./design { Design, Refusal, refusal }
import ./saved
import ./storage { DesignFile }
import ./view { Screen }

// Traces signals through cables, adapters and splices. FILE is created if it isn't there, and every
// edit is saved in it. Press ? for the keys.
data Options { file: cli.File }

Options is cli.Cli { file as "FILE" }

// How long the program has to finish after a signal such as SIGTERM.
const time_to_stop = 5s
const save_interval = 250ms

// Nothing is written but the design's file, a rescue copy and the checklist.
claim never uses files except [files.read, DesignFile.save, storage.rescue, write_checklist]

type State { screen: Screen, file: DesignFile, saved_revision: Int }

fn State.has_unsaved_edits(self) -> Bool { @screen.app.revision != @saved_revision }

fn State.save(edit self, path: Path) {
  // Edits count as saved only once they're in the file.
  claim if fails { @saved_revision == old @saved_revision }
  claim if succeeds {
    any DesignFile.save(_, target, design) returned _ {
      target == path and identical(design, @screen.app.design())
    }
  }

  @file.save(path, @screen.app.design())
  @saved_revision = @screen.app.revision
}

// Editing goes on after a save has failed, and it's tried again.
fn autosave(edit state: State, path: Path) {
  if state.has_unsaved_edits() and ui.every("save", save_interval) {
    state.screen.warning.clear()
    state.save(path) catch e { state.screen.warning = "NOT SAVED: {e}" }
  }
}

// `rescued` names the copy that has the edits that hadn't been saved.
type Reading = unchanged | replaced(rescued: Text?)

fn State.read_again(edit self, path: Path, stem: Str) -> Reading {
  claim if fails { identical(self, old self) }
  claim if succeeds {
    any DesignFile.open_if_changed(_, from) returned found {
      from == path and match found {
        none => result is :unchanged and identical(self, old self)
        some((file, design)) => result is :replaced(_)
          and identical(@screen.app.design(), design)
          and @screen.app.has_no_history()
          and identical(@file, file)
          and not @has_unsaved_edits()
      }
    }
  }

  // Edits that aren't in the file leave the screen only once they're in a copy.
  claim if succeeds and result is :replaced(rescued) and (old self).has_unsaved_edits() {
    (old self).file.has_kept((old self).screen.app.design())
      or any storage.rescue(_, design) returned name {
        identical(design, (old self).screen.app.design()) and rescued == name
      }
  }

  (file, design) = @file.open_if_changed(path) else return :unchanged
  needs_copy = @has_unsaved_edits() and not @file.has_kept(@screen.app.design())
  rescued: Text? = if needs_copy { keep_copy(stem, @screen.app.design()) } else { none }

  @file = file
  @screen.app.start_over(design)
  @screen.warning.clear()
  @saved_revision = @screen.app.revision
  :replaced(rescued)
}

fn keep_copy(stem: Str, design: Design) -> Text {
  storage.rescue(stem, design) catch e {
    fail refusal("your unsaved edits would be lost, since no copy of them can be saved: {e}")
  }
}

// `name` is the file's, as it was given.
fn read_on_request(edit state: State, path: Path, name: Str) {
  // Unless the tables were replaced, only the message changes.
  claim State.read_again returned :replaced(_) or identical(state, State {
    ..old state,
    screen: Screen { ..(old state).screen, notice: state.screen.notice },
  })

  reading = state.read_again(path, stem_of(name)) catch e {
    reason = match e {
      io.Error(problem) => "{problem.reason}"
      Refusal(refused) => refused.reason
    }

    state.screen.notice = "Can't read {name}: {system.unquoted_line(reason)}"
    return
  }

  state.screen.notice = match reading {
    :unchanged => "{name} hasn't changed."
    :replaced(none) => "Read {name} again."
    :replaced(some(rescued)) => "Read {name} again. Your unsaved edits are in {rescued}."
  }

  if reading is :replaced(_) { ui.focus("table") }
}

fn write_checklist(edit screen: Screen, stem: Str) {
  name = "{stem}.checklist.txt"
  io.save("./{name}", checklist.write(screen.app.design(), stem)) catch e {
    screen.notice = "Can't write the checklist: {e}"
    return
  }

  screen.notice = "Wrote {name}."
}

// Takes over the terminal, runs the view until it ends, and then puts the terminal back.
fn run_on_screen(edit state: State, path: Path, name: Str) -> ui.Ending {
  (ending, received) = terminal.full_screen(time_to_stop, screen => with ScreenIo = screen.io() {
    ui.run(edit state, (edit draft, edit provider) => with ui.View = edit provider {
      view.show(edit draft.screen)
      if ui.is_pressed(:char('b')) { write_checklist(edit draft.screen, stem_of(name)) }
      if ui.is_pressed(:char('f')) { read_on_request(edit draft, path, name) }
      autosave(edit draft, path)
    })
  })

  // If a signal stopped the program, it exits by that signal once main has returned.
  if received is some(signal) { Signals.exit_with_signal(signal) }
  ending
}

// Returns whether the edits are in their file. If not, they're left wherever they can be.
fn save_at_exit(edit state: State, path: Path, stem: Str) -> Bool {
  claim if (old state).has_unsaved_edits() {
    result == (State.save returned _)
      and (result or storage.rescue returned _ or Console.print called)
  }

  if not state.has_unsaved_edits() { return true }
  state.save(path) catch e {
    Log.line("pintopin: can't save: {e}")
    name = storage.rescue(stem, state.screen.app.design()) catch _ {
      Console.print(saved.encode(state.screen.app.design()))
      Log.line("pintopin: no copy could be saved either, so your tables are printed")
      return false
    }

    Log.line("pintopin: your tables are in {name}")
    return false
  }

  true
}

// "rigs/lander.json" gives "lander".
fn stem_of(path: Str) -> Str {
  (whole, last) = path.cut_last('/')
  (last else whole).trim_suffix(".json")
}

fn main() -> u8 {
  options = cli.read<Options>("pintopin") catch e { return cli.report(e) }
  (path, name) = (options.file.path(), options.file.text())
  (file, design) = storage.open(path) catch e {
    reason = match e {
      io.Error(problem) => problem.unquoted()
      Refusal(refused) => "can't open {options.file}: {refused.reason}"
    }

    return io.report(1, "pintopin: {system.unquoted_line(reason)}")
  }

  app = App.new(design)
  var state = State { saved_revision: app.revision, screen: Screen { app }, file }
  exit_code: u8 = {
    match run_on_screen(edit state, path, name) {
      :quit => 0
      :interrupted => 130  // as a shell reports Ctrl-C
    }
  } catch e {
    io.report(1, "pintopin: can't use the terminal: {e}")
  }

  if save_at_exit(edit state, path, stem_of(name)) { exit_code } else { 1 }
}
