// Keeps the design's file up to date, without ever saving over someone else's changes.
import file_changes { Snapshot }
import io
import ./design { Design }
import ./saved

// The screen copies this at every key, so the large parts are shared.
pub type DesignFile {
  // What the file held when it was last read or saved.
  known: Frozen<Snapshot>,
  // What the failed saves since then tried to write. A save that fails may still have landed.
  in_doubt: List<Frozen<Text>> = [],
}

// A missing file is an empty design. It's created at the first save.
pub fn open(path: Path) -> (DesignFile, Design) {
  found = file_changes.snapshot(path)
  design = if found.bytes is some(bytes) { saved.decode(bytes) } else { Design.new() }
  (DesignFile { known: Frozen.of(found) }, design)
}

// Returns none if the file is just as this program last read or wrote it. Here a missing file is a
// failure, since taking it for an empty design would wipe the tables.
pub fn DesignFile.open_if_changed(self, path: Path) -> (DesignFile, Design)? {
  claim never uses files except [files.read]
  claim if succeeds {
    any file_changes.snapshot(from, _) returned found {
      from == path and found.bytes is some(bytes) and match result {
        some((file, design)) => identical(design, saved.decode(bytes))
          and file.known.value.bytes == found.bytes
          and file.in_doubt.is_empty()
          and found.bytes != @known.value.bytes
        none => found.bytes == @known.value.bytes
      }
    }
  }

  // Reading a pipe or a device could freeze the screen for good.
  if io.stat(path)?.kind is some(:pipe | :char_device) { fail io.error(path, :not_file) }

  found = file_changes.snapshot(path)
  bytes = found.bytes else fail io.error(path, :missing)
  if found.bytes == @known.value.bytes or @has_tried(bytes) { return none }

  design = saved.decode(bytes)
  (DesignFile { known: Frozen.of(found) }, design)
}

fn DesignFile.has_tried(self, bytes: [u8]) -> Bool {
  @in_doubt.any(tried => tried.value.bytes == bytes)
}

// Fails with `changed` if the file holds something that this program didn't read or write.
pub fn DesignFile.save(edit self, path: Path, design: Design) {
  claim never uses files except [file_changes.snapshot, Snapshot.replace_if_unchanged]
  claim if succeeds {
    any Snapshot.replace_if_unchanged(_, target, bytes) returned _ {
      target == path and bytes == saved.encode(design).bytes
    }
  }

  // It replaces only what the program had read or written before this call.
  claim before Snapshot.replace_if_unchanged(expected, _, _) {
    expected.bytes == (old self).known.value.bytes
  }

  // All that it adds to that is its own text.
  claim @known.value.bytes == (old self).known.value.bytes
    or (@known.value.bytes is some(bytes) and bytes == saved.encode(design).bytes)

  if not @in_doubt.is_empty() {
    found = file_changes.snapshot(path)
    if found.bytes is some(bytes) and @has_tried(bytes) { @known = Frozen.of(found) }
  }

  text = saved.encode(design)
  @known.value.replace_if_unchanged(path, text) catch e {
    if e.reason is not :changed and not @has_tried(text) { @in_doubt.push(Frozen.of(text)) }
    fail e
  }

  @known = Frozen.of(Snapshot { bytes: text.into_bytes() })
  @in_doubt.clear()
}

// Saves the design in the working folder under a name that's free, and returns that name.
pub fn rescue(stem: Str, design: Design) -> Text {
  claim never uses files except [io.save_new]
  claim if succeeds { io.save_new returned _ }

  var number = 1
  loop {
    name = "{stem}-{number}.unsaved.json"
    io.save_new("./{name}", saved.encode(design)) catch io.Error { reason: :exists, .. } {
      number += 1
      continue
    }

    return name
  }
}
