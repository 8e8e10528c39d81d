// Keeps the design's file up to date, without ever saving over someone else's changes.
import file_changes { Snapshot }
import io
import ./design { Design }
import ./saved

// The screen copies this at every key, so the large part is shared.
pub type DesignFile {
  pub readonly path: Path,
  // The path as it was given, for messages.
  pub readonly name: Text,
  // What the file held when it was last read or written.
  known: Frozen<Snapshot>,
  // Whether that was written by a save that then failed, so that it may not last.
  is_in_doubt: Bool = false,
}
  claim every method { @path == old @path }

pub fn open(path: Path, name: Str) -> (DesignFile, Design) {
  claim if succeeds { result.0.path == path }

  found = file_changes.snapshot(path)
  design = design_in(found)
  (DesignFile { path, name, known: Frozen.of(found) }, design)
}

// What the checklist and a rescue copy are named after.
pub fn DesignFile.stem(self) -> Str { stem_of(@name) }

// "rigs/lander.json" gives "lander".
fn stem_of(name: Str) -> Str {
  (whole, last) = name.cut_last('/')
  (last else whole).trim_suffix(".json")
}

// A missing file is an empty design. It's created at the first save.
fn design_in(found: Snapshot) -> Design {
  if found.bytes is some(bytes) { saved.decode(bytes) } else { Design.new() }
}

// Whether the file safely held just these tables, when it was last read or saved.
pub fn DesignFile.last_held(self, design: Design) -> Bool {
  not @is_in_doubt and saved.encode(design_in(@known.value)) == saved.encode(design)
}

// Returns none if the file is just as this program last read or wrote it. Here a missing file is a
// failure, since taking it for an empty design would wipe the tables.
pub fn DesignFile.open_if_changed(self) -> (DesignFile, Design)? {
  claim never uses files except [files.read]
  claim if succeeds {
    any file_changes.snapshot(from, _) returned found {
      from == @path and found.bytes is some(bytes) and match result {
        some((file, design)) => identical(design, saved.decode(bytes))
          and file.path == @path
          and file.known.value.bytes == found.bytes
          and not file.is_in_doubt
          and found.bytes != @known.value.bytes
        none => found.bytes == @known.value.bytes
      }
    }
  }

  found = @look()
  bytes = found.bytes else fail io.error(@path, :missing)
  if found.bytes == @known.value.bytes { return none }

  design = saved.decode(bytes)
  (DesignFile { path: @path, name: @name, known: Frozen.of(found) }, design)
}

fn DesignFile.look(self) -> Snapshot {
  // Reading a pipe or a device could freeze the screen for good.
  if io.stat(@path)?.kind is some(:pipe | :char_device) { fail io.error(@path, :not_file) }
  file_changes.snapshot(@path)
}

// It's false if the file can't be read.
fn DesignFile.is_seen_to_hold(self, expected: Snapshot) -> Bool {
  found = @look() catch _ { return false }
  found.bytes == expected.bytes
}

// Fails with `changed` if the file holds something that this program didn't read or write.
pub fn DesignFile.save(edit self, design: Design) {
  claim never uses files except [io.stat, file_changes.snapshot, Snapshot.replace_if_unchanged]
  claim if succeeds {
    any Snapshot.replace_if_unchanged(_, target, bytes) returned _ {
      target == @path and bytes == saved.encode(design).bytes
    }
  }

  // It replaces only what the program had read or written before this call.
  claim before Snapshot.replace_if_unchanged(expected, _, _) {
    expected.bytes == (old self).known.value.bytes
  }

  // All that it adds to that is its own text.
  claim @known.value.bytes == (old self).known.value.bytes
    or (@known.value.bytes is some(bytes) and bytes == saved.encode(design).bytes)

  text = saved.encode(design)
  written = Snapshot { bytes: copy text.bytes }

  // A save that fails may still have reached the file. That's settled at once, by looking before
  // and after, since the same bytes at any other time are someone else's.
  could_change = written.bytes != @known.value.bytes and @is_seen_to_hold(@known.value)
  @known.value.replace_if_unchanged(@path, text) catch e {
    if could_change and e.reason is not :changed and @is_seen_to_hold(written) {
      (@known, @is_in_doubt) = (Frozen.of(written), true)
    }

    fail e
  }

  (@known, @is_in_doubt) = (Frozen.of(written), false)
}

// Saves the design in the working folder under a name that's free, and returns that name.
pub fn DesignFile.save_rescue_copy(self, design: Design) -> Text {
  claim never uses files except [io.save_new]
  claim if succeeds { io.save_new returned _ }

  var number = 1
  loop {
    copy_name = "{@stem()}-{number}.unsaved.json"
    io.save_new("./{copy_name}", saved.encode(design)) catch io.Error { reason: :exists, .. } {
      number += 1
      continue
    }

    return copy_name
  }
}
