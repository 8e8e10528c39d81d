import system { FakeDisk }

with Fs, Disk, FileInfo, FileControl = FakeDisk.new()

// There are so few that a pull often has just what a save has tried to write.
table Version | part: Str {
  first       | "A"
  second      | "B"
  third       | "C"
}

fn Version.design(self) -> Design {
  var design = Design.new()
  _ = design.add_part(@part, :equipment, [("J1", 1)])
  design
}

fn Version.bytes(self) -> List<u8> { saved.encode(@design()).into_bytes() }

// How many of a save's calls work before one fails. The largest is more than a save makes.
type Calls = Int where 0 <= it < 60

type Event = save(Version) | failing_save(Version, Calls) | pull(Version) | read_again

// Returns whether it worked.
fn DesignFile.try_save(edit self, version: Version, fails_after: Calls?) -> Bool {
  Fs.failing_calls = if fails_after is some(calls) { [calls] } else { [] }
  @save(version.design()) catch _ { return false }
  true
}

// Checks that a pull is left alone until it's read, and that nothing else stops a save.
fn play(events: [Event]) {
  Fs.write_file("rig.json", Version.first.bytes())

  // `own` is what the program last read or wrote.
  var file = open("rig.json", "rig.json").0, own = Version.first.bytes()
  for event in events {
    before = copy Fs.files["rig.json"]
    match event {
      :pull(version) => Fs.write_file("rig.json", version.bytes())
      :read_again => {
        found = file.open_if_changed()
        expect (found is none) == (before == own)
        if found is some((fresh, _)) { (file, own) = (copy fresh, before) }
      }
      :save(version) | :failing_save(version, _) => {
        fails_after: Calls? = if event is :failing_save(_, calls) { calls } else { none }
        is_saved = file.try_save(version, fails_after)
        Fs.failing_calls = []

        after = copy Fs.files["rig.json"]
        if before != own {
          expect after == before and not is_saved
        } else {
          expect if is_saved { after == version.bytes() } else { fails_after is not none }
          own = after
        }
      }
    }
  }
}

test "whatever saves fail, nothing is saved over a pull until it's read" (events: List<Event>) {
  play(events)
}

test "nothing is saved over a pull, whether a save fails before or after it reaches the file" {
  play([
    :failing_save(:second, each(0..60)),
    each<Event>(:pull(:first), :pull(:second), :read_again),
    each<Event>(:read_again, :save(:third)),
  ])
}

test "a save may fail after it has reached the file, and makes fewer calls than are tried here" {
  var endings = List<(Bool, Bool)>()
  for calls in 0..60 {
    Fs.write_file("rig.json", Version.first.bytes())
    var file = open("rig.json", "rig.json").0
    is_saved = file.try_save(:second, calls)
    endings.push((is_saved, Fs.files["rig.json"] == Version.second.bytes()))
    if calls == 59 { expect not Fs.failing_calls.is_empty() }
    Fs.failing_calls = []
  }

  expect endings.has((false, false)) and endings.has((false, true))
}

expect stem_of(each("rigs/lander.json", "lander.json", "lander")) == "lander"
