# Pin to Pin

A wiring table for the terminal. It traces every signal through a chain of cables, adapters and
splices, flags mistakes as you type, and writes a checklist for the bench.

```
 Lander  Tether  Y  Pigtail  Camera  Lamp
╭ Lander (equipment) ──────────────────╮╭ Path of Lander.J1:1 ─────────────────╮
│  Pin Wired to     Pair Label         ││from Lander.J1:1 supply 24V           │
│J1: 8 pins, mates Tether.A            ││plug Tether.A:1                       │
│!   1                   supply 24V    ││wire Tether.B:1                       │
│    2                   supply GND    ││plug Y.A:1                            │
│!   3              4    signal TX+    ││├ wire Y.C:1                          │
│!   4              3    signal TX-    │││ plug Lamp.J1:1 load 12V             │
│    5              6    signal RX+    ││wire Y.B:1                            │
│    6              5    signal RX-    ││plug Pigtail.A:1                      │
│?   7                   supply 12V    ││wire Pigtail.B:6                      │
│    8                   spare         ││plug Camera.J1:6 load 24V             │
╰──────────────────────────────────────╯╰──────────────────────────────────────╯
╭ Problems: 4 ─────────────────────────────────────────────────────────────────╮
│! Wrong power: Lander.J1:1 (supply 24V) reaches Lamp.J1:1 (load 12V)          │
│! Crossed pair: Lander.J1:3 (signal TX+) reaches Camera.J1:2 (signal TX-)     │
│! Crossed pair: Lander.J1:4 (signal TX-) reaches Camera.J1:1 (signal TX+)     │
│? Dead end: Lander.J1:7 (supply 12V) stops at Y.A:7                           │
╰──────────────────────────────────────────────────────────────────────────────╯
```

## Running it

    stet build
    cp examples/lander.json tmp/lander.json
    tmp/main tmp/lander.json

The example has two mistakes to find: one in the splice, Y, and one in the Pigtail. To start from
nothing, name a file that isn't there yet. Every edit is saved as you go.

| Keys | |
|-|-|
| `↑` `↓`, `←` `→` | Move between pins, and between parts. A connector's heading lists which plugs mate. |
| `Tab`, `Esc` | Go to the path and the problems, and back. `Enter` on a problem walks its path. |
| `n`, `c` | Add a part, or another connector to this one. |
| `w`, `=` | Wire this pin, as in `B:1, C:4` (or just `4` for a cable's far end), or a connector straight through. |
| `m` | Mate this connector with another, or unplug it. |
| `v` `l` | Label this pin a supply or a load. |
| `o` `i` `s` `-` | Label it an output, an input, a signal (for a two-way line) or a spare. |
| `p`, `x` | Pair this pin with another, as a twisted or differential pair, or clear the pin. |
| `r` `#` `d` | Rename, resize or delete this connector. |
| `R` `k` `D` | Rename this part, change its kind or delete it. |
| `u`, `U` | Undo and redo. |
| `b` | Write the bench checklist, as `lander.checklist.txt` in the working folder. |
| `f` | Read the file again, after something else has changed it. Undo and redo start afresh. |
| `?`, `q` | Show the keys, and quit. |

If something else changes the file, as a pull from version control does, nothing is saved over it
until you press `f`. Any edits that couldn't be saved are first kept in `lander-1.unsaved.json`, in
the working folder, and the screen says so.

Label the equipment's pins as its data sheets do.
- An input matches an output or a signal that has its name, or its name with every `RX` changed to
  `TX`. One named like `CTS from RTS` matches only what follows the first ` from `. A signal matches
  an output or a signal of its own name.
- A supply feeds a load of its own name. It also feeds a load whose whole name is a range, if all
  its volts lie in that range, ends included. Its volts are the first word of its name, as in
  `24V MAIN`, and may be a range, as a battery's are.
- Volts are written like `24V` or `3.3V`, and a range like `9-36V`, with the lower number first. A
  number has up to four digits, and up to three more after a point. Anything else, such as `GND`,
  `-12V`, `3V3` or `36-9V`, is only a name.

| Flag | It means that |
|-|-|
| Short | Two supplies with different names are connected, on however many pins. Label ground as a supply too. |
| Wrong power | A supply reaches an output, an input, a signal, a spare or a load that it may not feed. |
| Outputs clash | Two outputs are connected, other than two of one name that their own part's wires join. |
| Crossed pair | Two chains between the same two connectors would both match if they exchanged ends. |
| Wrong signal | Any other two labels that disagree are connected. Loads disagree if no one supply could feed both. |
| Plugs differ | Two mated connectors have different numbers of pins. |
| Split pair | The two legs of a pair go different ways, or aren't twisted with each other. |
| No supply | Loads are connected to each other or to other labels, but to no supply. |
| No output | An input reaches no output, signal or supply. |
| Dead end | A chain stops short, or a labeled pin lacks its wire. If a chain is meant to end there, label that pin. |

You can label the pins of a cable, an adapter or a splice too, as its drawing does. A labeled pin
with no wire is then a Dead end if another connector of that part has a pin with exactly that label,
role and name alike. Spares are exempt. Any other label is taken at its word:
- It marks where a chain is meant to end. So a missing wire isn't flagged if its two ends have
  different labels, such as `output TXD` and `input RXD`, or if each has some other wire.
- A supply on a cable's pin counts as a source. It feeds the loads that it reaches, even if no
  equipment that gives power is plugged in.

## What's proved
**Connections**
- The pins that are found connected to a pin, called its net, are exactly those that a chain of
  wires and mated contacts joins to it.

**Flags.** NOTES.md words the rules, and src/rules.stet has them as the proofs read them. They
take the volts in a name as given, since reading those is only tested.
- Whenever differently named supplies are connected, the list of problems has a Short with an
  unbroken path between supply pins of those two names, on that chain. Each output, input, signal or
  spare that a supply reaches has a Wrong power, from a supply pin of that name, and so does each
  load that it may not feed.
- Whenever connected outputs clash, their chain has an Outputs clash, with an unbroken path between
  two that do.
- A chain with an input but no output, signal or supply has a No output or a Dead end.
- Every split pair is flagged, at one of the places where it's marked.
- Every dead end is flagged. But a branch that ends in a loop of mated pins isn't one, and nor is a
  label that reaches only its twin, such as two `supply 24V` pins that are wired together.
- In a cable, an adapter or a splice, each pin with no wire has a Dead end if its label is on
  another connector of that part, unless it's a spare.
- If two connected labels disagree, on a chain with no supply and no clash, at least one is flagged.
  The flag is a Crossed pair if exchanging ends with another chain would make both match.
- Each problem in the list is true of the design, and its path is unbroken.

**If no problems are listed**
- Every input reaches an output or a signal, and matches each one that it reaches.
- Connected outputs and signals have one name, and connected outputs are joined by wires alone.
- Every load reaches a supply, and only supplies that may feed it.
- Power reaches no label but supplies and loads, and a spare reaches no label but spares.
- Every label but a spare reaches another, if only its twin, and reaches no unlabeled pin of an open
  plug.
- A paired output, input or signal reaches no connector that its partner doesn't.
- Where a pair's two separate legs reach one connector of a cable, an adapter or a splice, either
  that part pairs them, or each has an unpaired pin there.

**Edits**
- Wires, labels, pairs and matings name only pins and connectors that exist. A wire stays inside one
  part, and a pair is two pins of one connector, listed under both.
- Wiring a pin, wiring straight through, mating and unplugging make and break just the connections
  that they're asked to, and change nothing if they're refused.
- Deleting a part or a connector takes what was on it, and leaves the rest. Resizing a connector
  keeps every wire, mating, label and pair, though contacts come and go with its pins.
- Adding a part or a connector, or changing a name, a kind, a label or a pair, makes and breaks no
  connection.
- Renaming a connector changes nothing but its name, and leaves the same pins connected.

**The checklist**
- Each test covers every pin that's chosen for it. The pins that should show a connection are
  connected, and the ones that shouldn't aren't. Choosing the plugs to mate and the pins to probe is
  only tested, and so is the printed page.

**The screen and the file**
- The problems and paths behind the screen are always those of the tables as they are now. Drawing
  them is only tested.
- An edit, an undo or a redo counts as saved only after the tables have been written to the file.
- If the save at exit fails, a copy is saved under a free name, or else printed.
- A save asks to replace only the bytes that the program has on record as last read or written. It
  puts no bytes on that record but its own, even if it fails. `f` finds no change only if the file
  has just the bytes on record.
- After `f` has read the file, the tables are the file's, with nothing to undo, redo or save. Unsaved
  edits are replaced only after a copy has been saved under a free name, unless the tables are back
  as they were last read or saved.
- An `f` that's refused, or finds no change, alters nothing but the message. That the focus stays in
  its pane is only tested.

Three things that these rely on are only tested: that a file or a copy holds your tables and reads
back the same, telling whether a failed save reached the file, and telling that the tables are back
as they were. A save checks the file just before it replaces it, so it can miss a change that
another program makes in that instant.

The proofs are about calls that return, so they don't rule out a panic or running out of memory.

## What's only tested
- **Against a plain model, on made-up rigs:** that every pair of unequal plugs is flagged, that no
  problem is listed twice, that a Short or a Wrong power is listed once for each name and takes the
  shortest path, which pins an Outputs clash, a No output or a Wrong signal names, that some supply
  could feed any loads that are let pass, which pins are marked, that a dead end's path starts at a
  label, and that the screen draws each pin's net and each problem's path.
- **By examples, and against that model:** reading the volts in a name.
- **Against a plain model, on made-up nets:** that the path pane lists each connected pin exactly
  once, and how it lays out the branches.
- **By following the printed page with a simulated meter:** the checklist's setups, probes and text,
  on rigs with equipment, harnesses and wrapped lines, built with missing, extra and swapped wires.
- **Against a fresh copy of the file, after random keys and edits:** that the file reads back as the
  same design, with the same problems, paths, screens and checklist. Those are also the same for
  a file that replaces the open design as for that file opened afresh.
- **On made-up runs of saves, pulls and reads, with a failure at any step of a save:** that nothing
  is saved over a pull until it's read, and that the program's own failed save isn't taken for one.
- **After random keys and clicks:** that the cursor is on the highlighted pin whenever the path pane
  has the focus.
- **On made-up names that contain or resemble one another:** that `m` mates the plug that's named
  in full.
- **By timing the built program:** that wrong names on the largest connector are flagged at once.
- **By examples:** turning keys into edits, which names, resizes and deletions are refused, setting
  labels and pairs, undo, and the words of each problem and of a refused file. So are when a save is
  tried, and saving on a failing disk or with two copies open. So are which reads `f` refuses, what
  it says and where it leaves the cursor.
