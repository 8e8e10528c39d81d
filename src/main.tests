// These tests run the real main on a simulated machine, where waiting takes no time.
import json
import server/scenarios {
  CommandResult, HostProcess, becomes_true, power_loss, read_file, remove_file, run_command,
  set_disk_fault, start_command, wait, write_file,
}
import sockets { FakeSignals }
import system { FakeDisk, FakeEnv, FakeLog, FakeStdin, FakeStdout }
import unix { FakeTerminal }
import extra/tui
import ./helpers { facing, label, lander_file, pin, shows }
import ./keys { clear, down, escape, interrupt, left, right }

const was_read = "Read lander.json again."
const six_parts = " Lander  Tether  Y  Pigtail  Camera  Lamp"

// Running the program

// Runs the scene on a machine that has a fresh copy of the example, as lander.json.
fn with_lander(scene: fn()) {
  scenarios.run(main, autostart: false, () => {
    write_file("lander.json", lander_file)
    scene()
  })
}

fn screen(program: HostProcess) -> Text {
  var pane = tui.Pane.new(80, 24, 0)
  _ = pane.push(program.terminal_output().bytes)
  pane.frame(0).text()
}

// Types the keys, and waits for the screen to show the text.
fn press(program: HostProcess, keys: Str, expected: Str) {
  program.type_text(keys)
  expect becomes_true(1s, () => screen(program).contains(expected))
}

fn launch(file: Str = "lander.json") -> HostProcess {
  program = start_command(file, has_terminal: true)
  press(program, "", "q quit")
  program
}

fn quit(program: HostProcess) -> Int? {
  program.type_text("q")
  program.wait_for_exit(10s)
}

fn has(file: Str, text: Str) -> Bool { read_file(file) is some(held) and held.contains(text) }

// The text without its line breaks, since a long message is wrapped.
fn words_of(text: Str) -> Text { text.words().list().join(" ") }

// Returns what's said of a file that has to be refused, in one line, and left alone.
fn refusal_of(contents: Str) -> Text {
  write_file("bad.json", contents)
  ended = run_command("bad.json")
  expect ended.exit_code == 1 and read_file("bad.json") == contents
  [line] = ended.stderr.lines() else panic("it isn't one line: {ended.stderr}")
  line.strip_prefix("pintopin: can't open bad.json: ") else panic("it says {line}")
}

// Changing the file from outside

fn lander_text() -> Text { lander_file.utf8_lossy() }

// The lamp takes a range of volts, which mends the Wrong power.
fn corrected() -> Text { lander_text().replace("load 12V", "load 9-36V") }

// The example's text before one of its parts, that part with no comma, and the text after it.
fn around_part(name: Str) -> (Text, Text, Text) {
  (text, start, end) = (lander_text(), "\{\n      \"name\": \"{name}\"", "\n    }")
  (before, some(rest)) = text.cut_text(start) else panic("there's no part {name}")
  (body, some(after)) = rest.cut_text(end) else panic("{name} has no end")
  (before, "{start}{body}{end}", after)
}

// Makes the lamp's correction on a full disk and undoes it. Then a pull brings that same
// correction.
fn pull_what_failed_to_save(program: HostProcess) {
  set_disk_fault(:full)
  press(program, "{left}l{clear}9-36V\r", "NOT SAVED")
  press(program, "u", "load 12V")
  expect read_file("lander.json") == lander_text()
  write_file("lander.json", corrected())
}

// Damaging a file

const lead =
  `"name": "Lead", "kind": "cable", "connectors": {"A": 2, "B": 2}, "labels": {}, "pairs": {}`

fn object(members: [Text]) -> Text { "\{{members.join(", ")}}" }

// Each field of a cable whose names have punctuation in them, with its value.
fn cable_fields(name: Str) -> List<(Text, Text)> {
  [
    ("name", json.quote(name)),
    ("kind", `"cable"`),
    ("connectors", `{"Ø\"": 3}`),
    ("wires", `{"Ø\":1": "Ø\":2"}`),
    ("labels", `{"Ø\":1": "spare"}`),
    ("pairs", `{"Ø\":1": 2}`),
  ]
}

type Damage = missing | twice | misspelled | replaced(Text) | entry_twice | entry_replaced(Text)

// Returns the members that take the place of this field, or none if it can't be damaged that way.
fn damaged(field: Str, value: Str, damage: Damage) -> List<Text>? {
  (key, entry) = (json.quote(field), value.strip_prefix("\{")?.strip_suffix("}"))
  match damage {
    :missing => []
    :twice => ["{key}: {value}", "{key}: {value}"]
    :misspelled => ["{json.quote("{field}.\"s\"")}: {value}"]
    :replaced(other) => ["{key}: {other}"]
    :entry_twice => ["{key}: \{{try entry}, {try entry}}"]
    :entry_replaced(other) => ["{key}: \{{(try entry).cut_text(": ").0}: {other}}"]
  }
}

// Starting and stopping

test "a new file is created by the first edit, and opens again" with scenarios {
  with_lander(() => {
    expect quit(launch("new.json")) == 0 and read_file("new.json") is none
    first = launch("new.json")
    first.type_text("ncLead\r4\rw3\r")
    expect quit(first) == 0
    press(launch("new.json"), "", "1 B:3")
  })
}

test "the program says so if there's no terminal" with scenarios {
  with_lander(() => {
    ended = run_command("lander.json")
    expect ended.exit_code == 1 and ended.stderr.contains("can't use the terminal")
  })
}

test "the terminal is put back after q or SIGTERM"
    with Env = FakeEnv { vars: Map(), arguments: ["new.json"] },
      Fs, Disk, FileInfo, FileControl = FakeDisk.new(),
      Log = FakeLog.new(),
      Signals = FakeSignals.new(),
      Stdin = FakeStdin { input: [], stays_open: true },
      Stdout, Console = FakeStdout.new(),
      Terminal = FakeTerminal.new() {
  run_as_written()  // If the key or the signal were lost, the program would rightly keep running.
  if each(true, false) {
    Stdin.after(1s, "q")
    expect main() == 0
  } else {
    Signals.after(1s, :term)
    _ = main()
    expect Signals.exit_signal == :term
  }

  expect Terminal.mode is :normal
}

// Files that are refused at the start

test "a file that isn't a design is left alone" with scenarios {
  with_lander(() => {
    write_file("lander.json", "shopping list")
    ended = run_command("lander.json")
    expect ended.exit_code == 1 and ended.stderr.contains("can't open")
    expect read_file("lander.json") == "shopping list"
  })
}

test "a refused file gets one plain line" with scenarios {
  with_lander(() => {
    expect refusal_of(`{}`) == "its parts are missing."
    expect refusal_of(`{"parts": [], "mates": {"A\nB": "C"}}`).starts_with("In its mates, at A")
    wires = `"wires": {"A:1": "B:1", "A:1": "B:2"}`
    expect refusal_of(`{"parts": [{` + "{lead}, {wires}" + `}], "mates": {}}`)
      == "Lead lists pin A:1 twice under its wires."
  })
}

test "whatever is wrong with a part, the line names that part and no other, in plain words"
    with scenarios {
  names = [`Bo's 3" lead`, `Y.1 (port)`]
  (at, spoiled) = (each(0..2), each(0..6))
  damage = each<Damage>(
    :missing,
    :twice,
    :misspelled,
    :replaced("null"),
    :replaced("[]"),
    :replaced(`""`),
    :entry_twice,
    :entry_replaced("null"),
    :entry_replaced("1000"),
    :entry_replaced(`"it's \"odd\""`),
  )

  var parts = List<Text>()
  for index, name in names {
    var members = List<Text>()
    for number, (field, value) in cable_fields(name) {
      if index == at and number == spoiled {
        members.append(damaged(field, value, damage) else return)
      } else {
        members.push("{json.quote(field)}: {value}")
      }
    }

    parts.push(object(members))
  }

  with_lander(() => {
    line = refusal_of(object([`"mates": {}`, "\"parts\": [{parts.join(", ")}]"]))
    expect not "\\*[".chars.any(char => line.chars.has(char))
    expect line.contains(names[at]) or line.contains("part {at + 1}")
    expect not line.contains(names[1 - at]) and not line.contains("part {2 - at}")
  })
}

// Saving

test "an edit is saved however the program is stopped" with scenarios {
  signal = each<unix.SignalKind?>(none, :term, :hup)
  with_lander(() => {
    program = launch()
    press(program, "v!\r", "supply 24V!")
    if signal is some(kind) { program.signal(kind) } else { program.type_text(interrupt) }
    code = program.wait_for_exit(10s)
    expect has("lander.json", "24V!") and (signal is not none or code == 130)
  })
}

test "an edit outlasts a power cut a moment later" with scenarios {
  with_lander(() => {
    press(launch(), "v!\r", "supply 24V!")
    wait(500ms)
    power_loss()
    expect has("lander.json", "24V!")
  })
}

test "answers that are refused leave nothing to undo, and the file as it was" with scenarios {
  with_lander(() => {
    program = launch()
    press(program, right + right, "Path of Y.A:1")
    for (keys, refused) in [
      ("w{clear}4\r", "Write a pin as in B:3."),
      ("=A\r", "A pin can't be wired to itself."),
      ("#4\r", "Pin 5 is in use. Clear it first."),
    ] {
      press(program, keys, refused)
      program.type_text(escape)
      expect becomes_true(1s, () => not shows(screen(program), [refused]))
    }

    press(program, "u", "There's nothing to undo.")
    expect quit(program) == 0 and read_file("lander.json") == lander_text()
  })
}

test "a failed save is shown until a later one works" with scenarios {
  // A save syncs twice. If the second fails, the file has already been replaced.
  fault = each<scenarios.DiskFault>(:full, :error, :error_after(0), :error_after(1))
  with_lander(() => {
    program = launch()
    set_disk_fault(fault, checks_next_run: false)
    press(program, "v!\r", "NOT SAVED")
    press(program, "v!\r", "supply GND!")
    set_disk_fault(:ok)
    expect becomes_true(1s, () => not screen(program).contains("NOT SAVED"))
    expect has("lander.json", "24V!") and has("lander.json", "GND!") and quit(program) == 0
  })
}

test "tables that can't be saved anywhere are printed" with scenarios {
  with_lander(() => {
    program = launch()
    set_disk_fault(:full)
    press(program, "v!\r", "NOT SAVED")
    expect quit(program) == 1 and program.terminal_output().contains(`"J1:1": "supply 24V!"`)
    expect read_file("lander.json") == lander_text()
  })
}

test "of two copies that edit at once, one has the file and the other's work is kept beside it"
    with scenarios {
  with_lander(() => {
    write_file("lander-1.unsaved.json", "from last week")
    (ann, bo) = (launch(), launch())
    ann.type_text("v-ann\r")
    bo.type_text("v-bo\r")
    wait(1s)
    did_ann_win = has("lander.json", "24V-ann")
    (winner, loser) = if did_ann_win { (ann, bo) } else { (bo, ann) }
    expect screen(loser).contains("NOT SAVED") and not screen(winner).contains("NOT SAVED")
    expect quit(loser) == 1 and quit(winner) == 0

    (won, lost) = if did_ann_win { ("24V-ann", "24V-bo") } else { ("24V-bo", "24V-ann") }
    expect has("lander.json", won) and has("lander-2.unsaved.json", lost)
    expect read_file("lander-1.unsaved.json") == "from last week"
  })
}

test "without f, nothing is saved over a pull that's just what a failed save would have written"
    with scenarios {
  with_lander(() => {
    program = launch()
    pull_what_failed_to_save(program)
    set_disk_fault(:ok)
    wait(1s)
    expect read_file("lander.json") == corrected() and shows(screen(program), ["NOT SAVED"])
    expect quit(program) == 1 and read_file("lander.json") == corrected()
  })
}

// The checklist

test "b writes the checklist for the tables as they are now, or says that it can't" with scenarios {
  with_lander(() => {
    program = launch()
    press(program, "vb\r", "supply 24Vb")
    expect read_file("lander.checklist.txt") is none
    press(program, "b", "Wrote lander.checklist.txt.")
    expect has("lander.checklist.txt", "[ ] Tether.A:1 to Pigtail.B:6  (24Vb)")

    set_disk_fault(:full)
    press(program, "b", "Can't write the checklist")
  })
}

test "b writes the tables on the screen, until f has read a change from outside" with scenarios {
  with_lander(() => {
    program = launch()
    write_file("lander.json", corrected())
    press(program, "b", "Wrote lander.checklist.txt.")
    expect has("lander.checklist.txt", "WARNING: the tables have 4 problems.")
    press(program, "f", was_read)
    press(program, "b", "Wrote lander.checklist.txt.")
    expect has("lander.checklist.txt", "WARNING: the tables have 3 problems.")
  })
}

test "a cable that's made equipment loses its dead ends and its readings, until that's undone"
    with scenarios {
  var design = facing("signal CANH", "signal CANH")
  for end in ["Tether.A", "Tether.B"] { label(edit design, end, "signal CANH") }
  design.set_wires(pin(design, "Tether.A:1"), [])
  dead_ends = [
    "Dead end: Tether.A:1 (signal CANH) goes nowhere",
    "Dead end: Tether.B:1 (signal CANH) goes nowhere",
  ]
  with_lander(() => {
    write_file("bus.json", saved.encode(design))
    program = launch("bus.json")
    expect shows(screen(program), dead_ends)
    press(program, "{right}ke", "None found.")
    press(program, "b", "Wrote bus.checklist.txt.")
    expect has("bus.checklist.txt", "BENCH CHECKLIST: bus") and not has("bus.checklist.txt", "[ ]")
    press(program, "u", "Problems: 2")
    expect shows(screen(program), dead_ends)
  })
}

// Reading the file again

test "f shows a file that was changed outside, and nothing does until then" with scenarios {
  with_lander(() => {
    program = launch()
    press(program, left, "Path of Lamp.J1:1")
    write_file("lander.json", corrected())
    wait(10s)
    expect shows(screen(program), ["load 12V", "Problems: 4"])

    press(program, "f", was_read)
    problems = [
      "Crossed pair: Lander.J1:3 (signal TX+) reaches Camera.J1:2 (signal TX-)",
      "Crossed pair: Lander.J1:4 (signal TX-) reaches Camera.J1:1 (signal TX+)",
      "Dead end: Lander.J1:7 (supply 12V) stops at Y.A:7",
    ]
    expect shows(screen(program), ["Path of Lamp.J1:1", "load 9-36V", "Problems: 3"])
    expect shows(screen(program), problems)

    press(program, "b", "Wrote lander.checklist.txt.")
    expect has("lander.checklist.txt", "the tables have 3 problems.")
    expect has("lander.checklist.txt", "\n  {problems.join("\n  ")}\n\n\n1. ")
    expect quit(program) == 0 and read_file("lander-1.unsaved.json") is none
  })
}

test "after f, edits are saved to the file as usual" with scenarios {
  with_lander(() => {
    program = launch()
    press(program, left, "Path of Lamp.J1:1")
    write_file("lander.json", corrected())
    press(program, "f", was_read)
    press(program, left.repeat(3) + down.repeat(6), "Path of Y.A:7")
    program.type_text("-")
    expect quit(program) == 0
    expect has("lander.json", "load 9-36V") and has("lander.json", `"A:7": "spare"`)
  })
}

test "undo outlasts an f that finds no change, but not one that reads the file" with scenarios {
  with_lander(() => {
    program = launch()
    press(program, "f", "lander.json hasn't changed.")
    program.type_text("{left}l{clear}24V\r")
    expect becomes_true(1s, () => not has("lander.json", "load 12V"))
    press(program, "f", "lander.json hasn't changed.")
    press(program, "u", "load 12V")
    wait(1s)
    expect has("lander.json", "load 12V")
    program.type_text("U")
    expect becomes_true(1s, () => not has("lander.json", "load 12V"))

    write_file("lander.json", corrected())
    press(program, "f", was_read)
    press(program, "u", "nothing to undo")
    press(program, "U", "nothing to redo")
    expect shows(screen(program), ["load 9-36V"])
    press(program, "f", "lander.json hasn't changed.")
  })
}

test "f works with no parts, and calls the file by the name that was given" with scenarios {
  with_lander(() => {
    program = launch("./new.json")
    press(program, "f", "Can't read ./new.json: no such file or folder")
    for _ in 0..2 {
      write_file("new.json", lander_file)
      press(program, "f", "Read ./new.json again.")
      press(program, down, "Path of Lander.J1:2")
      press(program, "\t\t", "╭ Wrong power")

      write_file("new.json", `{"parts": [], "mates": {}}`)
      press(program, "f", "There are no parts yet.")
      press(program, "f", "./new.json hasn't changed.")
    }
  })
}

test "in a prompt, f is only a letter" with scenarios {
  with_lander(() => {
    program = launch()
    write_file("lander.json", corrected())
    press(program, "vf\r", "supply 24Vf")
    expect shows(screen(program), ["load 12V"])
  })
}

test "after f, the cursor follows a part that has moved, and the file stays as it was typed"
    with scenarios {
  (before, camera, after) = around_part("Camera")
  moved = before.replace(`"parts": [`, "\"parts\": [{camera},") + after.trim_prefix(",")
  with_lander(() => {
    program = launch()
    press(program, left + left + down.repeat(4), "Path of Camera.J1:5")
    write_file("lander.json", moved)
    press(program, "f", was_read)
    expect shows(screen(program), [
      " Camera  Lander  Tether  Y  Pigtail  Lamp",
      "Path of Camera.J1:5",
    ])
    expect quit(program) == 0 and read_file("lander.json") == moved
  })
}

test "after f in any pane, the cursor goes to the first part's table if its own part is gone"
    with scenarios {
  tabs = each("", "\t", "\t\t")
  (before, _, after) = around_part("Lamp")
  no_lamp = before.trim_end().trim_suffix(",") + after.replace(`"Y.C": "Lamp.J1",`, "")
  with_lander(() => {
    program = launch()
    press(program, left + down, "Path of Lamp.J1:2")
    press(program, tabs, "Lamp (equipment)")
    write_file("lander.json", no_lamp)
    press(program, "f", was_read)
    expect shows(screen(program), ["Path of Lander.J1:1", "Problems: 5"])
    expect screen(program).count("Crossed pair") == 2

    // In another pane, this would go along the path or down the problems.
    press(program, down, "Path of Lander.J1:2")
    press(program, "b", "Wrote")
    for end in ["Y.C:1", "Y.C:2", "Y.A:7"] { expect has("lander.checklist.txt", "stops at {end}") }
  })
}

test "after f, the cursor goes to its part's first pin if its connector was renamed"
    with scenarios {
  (before, lamp, after) = around_part("Lamp")
  with_lander(() => {
    program = launch()
    press(program, left + down + down, "Path of Lamp.J1:3")
    write_file(
      "lander.json",
      before + lamp.replace("J1", "P1") + after.replace("Lamp.J1", "Lamp.P1"),
    )
    press(program, "f", was_read)
    expect shows(screen(program), ["Path of Lamp.P1:1", "Problems: 4"])
  })
}

// Reads that are refused

test "f refuses a file that's cut short or missing, and reads it once it's back" with scenarios {
  with_lander(() => {
    program = launch()
    write_file("lander.json", `{"parts": [`)
    press(program, "f", "Can't read lander.json: it must be JSON, but ends too soon.")
    wait(1s)
    expect shows(screen(program), [six_parts, "Problems: 4"])
      and read_file("lander.json") == `{"parts": [`

    remove_file("lander.json")
    press(program, "f", "Can't read lander.json: no such file or folder")
    wait(1s)
    expect shows(screen(program), [six_parts, "Problems: 4"]) and read_file("lander.json") is none

    write_file("lander.json", corrected())
    press(program, "f", was_read)
    expect shows(screen(program), ["Problems: 3"])
  })
}

test "f gives the reason that opening the file gives" with scenarios {
  contents =
    each("", `{}`, `{"parts": [], "mates": {"A\nB": "C"}}`, lander_text().replace("splice", "knot"))
  with_lander(() => {
    program = launch()
    write_file("lander.json", contents)
    program.type_text("f")
    wait(1s)
    expect words_of(screen(program)).contains("Can't read lander.json: {refusal_of(contents)}")
  })
}

test "f says why if the file may not be read" with scenarios {
  with_lander(() => {
    program = launch()
    scenarios.main_host().edit_disk(disk => disk.denied = ["lander.json"])
    press(program, "f", "Can't read lander.json: access is denied")
    expect shows(screen(program), [six_parts, "Problems: 4"])
  })
}

test "an f that's refused or finds no change alters nothing but the message" with scenarios {
  (is_spoiled, tabs) = (each(true, false), each("", "\t", "\t\t"))
  with_lander(() => {
    program = launch()

    // Another copy gets the same keys, apart from f.
    write_file("twin.json", lander_file)
    twin = launch("twin.json")
    for open in [program, twin] { open.type_text("v!\rv!\ru{tabs}{down}") }
    wait(1s)
    if is_spoiled { write_file("lander.json", "[") }
    press(program, "f", if is_spoiled { "Can't read" } else { "hasn't changed" })
    expect screen(program).lines()[..23] == screen(twin).lines()[..23]

    for keys in [down, "U", "u", "u"] {
      for open in [program, twin] { open.type_text(keys) }
      wait(10ms)
      expect screen(program) == screen(twin)
    }

    // A file that was refused is still someone else's.
    expect quit(program) == if is_spoiled { 1 } else { 0 }
    expect read_file("lander.json") == if is_spoiled { "[" } else { lander_text() }
  })
}

// Reading again with edits unsaved

test "edits that couldn't be saved are kept in a copy before f replaces them" with scenarios {
  // The key comes before the save has been tried, or after it has failed.
  pause = each(0s, 1s)
  with_lander(() => {
    program = launch()
    write_file("lander.json", corrected())
    program.type_text("v!\r")
    wait(pause)
    press(program, "f", "{was_read} Your unsaved edits are in lander-1.unsaved.json.")
    expect shows(screen(program), ["Problems: 3"]) and not shows(screen(program), ["NOT SAVED"])
    expect quit(program) == 0 and read_file("lander.json") == corrected()
    expect read_file("lander-1.unsaved.json") == lander_text().replace("supply 24V", "supply 24V!")
  })
}

test "f is refused if no copy of the unsaved edits can be kept" with scenarios {
  with_lander(() => {
    program = launch()
    write_file("lander.json", corrected())
    press(program, "v!\r", "NOT SAVED")
    set_disk_fault(:full)
    press(program, "f", "Can't read lander.json: your unsaved edits would be lost")
    expect shows(screen(program), ["supply 24V!", "NOT SAVED"])
    set_disk_fault(:ok)
    expect quit(program) == 1 and has("lander-1.unsaved.json", "24V!")
    expect read_file("lander.json") == corrected()
  })
}

test "f doesn't take the program's own failed save for a change" with scenarios {
  // With the second fault, the file has been replaced by the time that the save fails.
  fault = each<scenarios.DiskFault>(:full, :error_after(1))
  with_lander(() => {
    program = launch()
    set_disk_fault(fault, checks_next_run: false)
    press(program, "v!\r", "NOT SAVED")
    expect has("lander.json", "24V!") == (fault is not :full)
    press(program, "f", "lander.json hasn't changed.")
    set_disk_fault(:ok)
    expect quit(program) == 0 and has("lander.json", "24V!")
  })
}

test "f reads a pull that's just what a failed save would have written" with scenarios {
  with_lander(() => {
    program = launch()
    pull_what_failed_to_save(program)
    wait(each(0s, 1s))
    press(program, "f", was_read)
    expect shows(screen(program), ["Problems: 3"]) and not shows(screen(program), ["unsaved"])
    set_disk_fault(:ok)
    expect quit(program) == 0 and read_file("lander.json") == corrected()
  })
}

test "f keeps a copy if a failed save had reached the file, whether or not that edit was undone"
    with scenarios {
  is_undone = each(false, true)
  with_lander(() => {
    program = launch()
    set_disk_fault(:error_after(1), checks_next_run: false)
    press(program, "v!\r", "NOT SAVED")
    if is_undone { program.type_text("u") }
    wait(1s)
    expect has("lander.json", "24V!")

    write_file("lander.json", corrected())
    set_disk_fault(:ok)
    press(program, "f", "{was_read} Your unsaved edits are in lander-1.unsaved.json.")
    expect has("lander-1.unsaved.json", "24V!") == not is_undone
  })
}

test "of two copies that edit at once, the one that lost can read the file and carry on"
    with scenarios {
  with_lander(() => {
    (ann, bo) = (launch(), launch())
    ann.type_text("v-ann\r")
    bo.type_text("v-bo\r")
    wait(1s)
    (winner, loser, won, lost) = if has("lander.json", "24V-ann") {
      (ann, bo, "24V-ann", "24V-bo")
    } else {
      (bo, ann, "24V-bo", "24V-ann")
    }

    winner.type_text("f")
    press(loser, "fv!\r", "supply GND!")
    press(winner, "", "lander.json hasn't changed.")
    expect quit(loser) == 0 and has("lander.json", won) and has("lander.json", "GND!")
    expect has("lander-1.unsaved.json", lost)
    press(winner, "f", "supply GND!")
    expect quit(winner) == 0
  })
}
