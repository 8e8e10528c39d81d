# Pin to Pin

Pin to Pin is a wiring table for the terminal. It's for an engineer who has to be sure that her
connectors agree before the equipment goes to the seabed. You enter the wires of each cable, adapter
and splice, and say which plugs mate. The program traces every signal through them, flags mistakes
as you type, and writes a checklist for the bench.

```
 Lander  Tether  Y  Pigtail  Camera  Lamp
╭ Lander (equipment) ──────────────────╮╭ Path of Lander.J1:1 ─────────────────╮
│  Pin Wired to     Pair Label         ││from Lander.J1:1 supply 24V           │
│J1: 8 pins, mates Tether.A            ││plug Tether.A:1                       │
│!   1                   supply 24V    ││wire Tether.B:1                       │
│    2                   supply GND    ││plug Y.A:1                            │
│!   3              4    signal TX+    ││├ wire Y.C:1                          │
│!   4              3    signal TX-    │││ plug Lamp.J1:1 load 12V             │
│    5              6    signal RX+    ││wire Y.B:1                            │
│    6              5    signal RX-    ││plug Pigtail.A:1                      │
│?   7                   supply 12V    ││wire Pigtail.B:6                      │
│    8                   spare         ││plug Camera.J1:6 load 24V             │
╰──────────────────────────────────────╯╰──────────────────────────────────────╯
╭ Problems: 4 ─────────────────────────────────────────────────────────────────╮
│! Wrong power: Lander.J1:1 (supply 24V) reaches Lamp.J1:1 (load 12V)          │
│! Crossed pair: Lander.J1:3 (signal TX+) reaches Camera.J1:2 (signal TX-)     │
│! Crossed pair: Lander.J1:4 (signal TX-) reaches Camera.J1:1 (signal TX+)     │
│? Dead end: Lander.J1:7 (supply 12V) stops at Y.A:7                           │
╰──────────────────────────────────────────────────────────────────────────────╯
```

## Running it
Build the program, and open a copy of the example. You'll see the screen above.

    stet build
    cp examples/lander.json tmp/lander.json
    cd tmp
    ./main lander.json

Its four problems come from two mistakes. The splice, Y, gives the lamp 24V in place of 12V, and the
Pigtail crosses TX+ and TX-. These keys mend them. A prompt starts with the pin's present wires, and
`Ctrl-U` empties it.

1. Press `→` twice to go to Y. The cursor is on A:1, which is wired to B:1 and C:1.
2. Press `w` and `Ctrl-U`, type `B:1` and press `Enter`. The Wrong power goes, and the cursor moves
   on to A:2.
3. Press `↓` five times to go to A:7, which carries the 12V. Press `w`, type `C:1` and press
   `Enter`. Only the two Crossed pairs are left.
4. Press `→` to go to the Pigtail, and `↓` twice to go to A:3.
5. Press `w` and `Ctrl-U`, type `B:1` and press `Enter`. The cursor moves on to A:4.
6. Press `w` and `Ctrl-U`, type `B:2` and press `Enter`. The list of problems now says "None found."
   Before you trust that of your own rig, read the [limits](#limits) below.
7. Press `b` to write the checklist, and `q` to quit. Every edit was saved as you went.

The checklist is in `lander.checklist.txt`. It tests each part by itself, and then all three
together. Here are a few lines of that last test:

    4. Tether + Y + Pigtail, plugged together
       Plug Tether.B into Y.A.
       Plug Y.B into Pigtail.A.

       SHOULD show a connection
       [ ] Tether.A:1 to Pigtail.B:6  (24V)
       [ ] Tether.A:2 to Y.C:2  (GND)
       …

       Should NOT show a connection
       [ ] Tether.A:1 to Tether.A:2-8, Y.C:3
       …

To start from nothing, name a file that isn't there yet.

## Limits
"None found." means that the tables break none of the rules under [Flags](#flags). These mistakes
can still get past it:
- Only the first word of a supply's name gives its volts, so `supply 24V RTN` and `supply 24V AC`
  feed `load 9-36V`. A return is better named `GND` or `RTN 24V`.
- A supply or an output that reaches only its twin passes, as two `supply 24V` pins do if they're
  wired together. That's so even through a jumper between unlabeled pins. Two devices that each hear
  only their own output pass too.
- A branch that ends in a loop of mated pins isn't a dead end, since a loopback plug looks the same.
- A label on a cable, an adapter or a splice marks where a chain is meant to end. So a missing wire
  isn't flagged if its two ends have different labels, such as `output TXD` and `input RXD`, or if
  each has some other wire.
- A supply on a cable's pin counts as a source. It feeds the loads that it reaches, even if no
  equipment that gives power is plugged in.
- A cable with no pairs marked isn't held to twisting, and a power pair may take unpaired wires.

Take care, too, if something else may change the file while it's open:
- `b` writes the tables on the screen, even if the file has changed outside. Press `f` first.
- Quitting keeps no copy of saved tables whose file was deleted or cut short outside.
- A save checks the file just before it replaces it, so it can miss a change that another program
  makes in that instant.

## Keys

| Keys | |
|-|-|
| `↑` `↓`, `←` `→` | Move between pins, and between parts. A connector's heading lists which plugs mate. |
| `Tab`, `Esc` | Go to the path and the problems, and back. `Enter` on a problem walks its path. |
| `n`, `c` | Add a part, or another connector to this one. |
| `w`, `=` | Wire this pin, as in `B:1, C:4` (or just `4` for a cable's far end), or a connector straight through. |
| `m` | Mate this connector with another, or unplug it. |
| `v` `l` | Label this pin a supply or a load. |
| `o` `i` `s` `-` | Label it an output, an input, a signal (for a two-way line) or a spare. |
| `p`, `x` | Pair this pin with another, as a twisted or differential pair, or clear the pin. |
| `r` `#` `d` | Rename, resize or delete this connector. |
| `R` `k` `D` | Rename this part, change its kind or delete it. |
| `u`, `U` | Undo and redo. |
| `b` | Write the bench checklist, as `lander.checklist.txt` in the working folder. |
| `f` | Read the file again, after something else has changed it. Undo and redo start afresh. |
| `?`, `q` | Show the keys, and quit. |

If something else changes the file, as a pull from version control does, nothing is saved over it
until you press `f`. Any edits that couldn't be saved are first kept in `lander-1.unsaved.json`, in
the working folder, and the screen says so.

## Labels
Label the equipment's pins as its data sheets do.
- An input matches an output or a signal that has its name, or its name with every `RX` changed to
  `TX`. One named like `CTS from RTS` matches only what follows the first ` from `. A signal matches
  an output or a signal of its own name.
- A supply feeds a load of its own name. It also feeds a load whose whole name is a range, if all
  its volts lie in that range, ends included. Its volts are the first word of its name, as in
  `24V MAIN`, and may be a range, as a battery's are.
- Volts are written like `24V` or `3.3V`, and a range like `9-36V`, with the lower number first. A
  number has up to four digits, and up to three more after a point. Anything else, such as `GND`,
  `-12V`, `3V3` or `36-9V`, is only a name.

You can label the pins of a cable, an adapter or a splice too, as its drawing does. A labeled pin
with no wire is then a Dead end if another connector of that part has a pin with exactly that label,
role and name alike. Spares are exempt, and any other label is taken at its word.

## Flags

| Flag | It means that |
|-|-|
| Short | Two supplies with different names are connected, on however many pins. Label ground as a supply too. |
| Wrong power | A supply reaches an output, an input, a signal, a spare or a load that it may not feed. |
| Outputs clash | Two outputs are connected, other than two of one name that their own part's wires join. |
| Crossed pair | Two chains between the same two connectors would both match if they exchanged ends. |
| Wrong signal | Any other two labels that disagree are connected. Loads disagree if no one supply could feed both. |
| Plugs differ | Two mated connectors have different numbers of pins. |
| Split pair | The two legs of a pair go different ways, or aren't twisted with each other. |
| No supply | Loads are connected to each other or to other labels, but to no supply. |
| No output | An input reaches no output, signal or supply. |
| Dead end | A chain stops short, or a labeled pin lacks its wire. If a chain is meant to end there, label that pin. |

## What's proved
**The three rules of SPEC.md**
1. The pins that are reported as connected to a pin, called its net, are exactly those that a chain
   of wires and mated contacts joins to it. Drawing them is only tested.
2. Whenever differently named supplies are connected, the list of problems has a Short with an
   unbroken path between supply pins of those two names, on that chain.
3. Renaming a connector changes nothing but its name, and leaves the same pins connected.

**The other flags.** NOTES.md has the details of their rules, and src/rules.stet has them as the
proofs read them. The proofs take the volts in a name as given, since reading those is only tested.
- Each output, input, signal or spare that a supply reaches has a Wrong power, from a supply pin of
  that name, and so does each load that it may not feed.
- Whenever connected outputs clash, their chain has an Outputs clash, with an unbroken path between
  two that do.
- A chain with an input but no output, signal or supply has a No output or a Dead end.
- Every split pair is flagged, at one of the places where it's marked.
- Every dead end is flagged. As the [limits](#limits) say, a branch that ends in a loop isn't one,
  and nor is a label that reaches only its twin.
- In a cable, an adapter or a splice, each pin with no wire has a Dead end if its label is on
  another connector of that part, unless it's a spare.
- If two connected labels disagree, on a chain with no supply and no clash, at least one is flagged.
  The flag is a Crossed pair if exchanging ends with another chain would make both match.
- Each problem in the list is true of the design, and its path is unbroken.

**If no problems are listed**
- Every input reaches an output or a signal, and matches each one that it reaches.
- Connected outputs and signals have one name, and connected outputs are joined by wires alone.
- Every load reaches a supply, and only supplies that may feed it.
- Power reaches no label but supplies and loads, and a spare reaches no label but spares.
- Every label but a spare reaches another, if only its twin, and reaches no unlabeled pin of an open
  plug.
- A paired output, input or signal reaches no connector that its partner doesn't.
- Where a pair's two separate legs reach one connector of a cable, an adapter or a splice, either
  that part pairs them, or each has an unpaired pin there.

**Edits**
- Wires, labels, pairs and matings name only pins and connectors that exist. A wire stays inside one
  part, and a pair is two pins of one connector, listed under both.
- Wiring a pin, wiring straight through, mating and unplugging make and break just the connections
  that they're asked to, and change nothing if they're refused.
- Deleting a part or a connector takes what was on it, and leaves the rest. Resizing a connector
  keeps every wire, mating, label and pair, though contacts come and go with its pins.
- Adding a part or a connector, or changing a name, a kind, a label or a pair, makes and breaks no
  connection.

**The checklist**
- Each test covers every pin that's chosen for it. The pins that should show a connection are
  connected, and the ones that shouldn't aren't. Choosing the plugs to mate and the pins to probe is
  only tested, and so is the printed page.

**The screen and the file**
- The problems and paths behind the screen are always those of the tables as they are now. Drawing
  them is only tested.
- An edit, an undo or a redo counts as saved only after the tables have been written to the file.
- If the save at exit fails, a copy is saved under a free name, or else printed.
- A save asks to replace only the bytes that the program has on record as last read or written. It
  puts no bytes on that record but its own, even if it fails. `f` finds no change only if the file
  has just the bytes on record.
- After `f` has read the file, the tables are the file's, with nothing to undo, redo or save.
  Unsaved edits are replaced only after a copy has been saved under a free name, unless the tables
  are back as they were last read or saved.
- An `f` that's refused, or finds no change, alters nothing but the message. That the focus stays in
  its pane is only tested.

Three things that these rely on are only tested: that a file or a copy holds your tables and reads
back the same, telling whether a failed save reached the file, and telling that the tables are back
as they were.

The proofs are about calls that return, so they don't rule out a panic or running out of memory.

## What's only tested
- **The finer points of the flags** are compared with a plain model, on made-up rigs. That checks
  that every pair of unequal plugs is flagged, that no problem is listed twice, and that a Short or
  a Wrong power is listed once for each name and takes the shortest path. It checks which pins an
  Outputs clash, a No output or a Wrong signal names, and which pins are marked. It also checks that
  some supply could feed any loads that are let pass, and that a dead end's path starts at a label.
- **Reading the volts in a name** is tested by examples, and against that model.
- **The path pane** is compared with a plain model too, on made-up rigs and nets. It has to draw
  each pin's net and each problem's path, list each connected pin exactly once, and lay out the
  branches as NOTES.md says.
- **The checklist's setups, probes and text** are tested by following the printed page with a
  simulated meter. The rigs have equipment, harnesses and wrapped lines, and are built with missing,
  extra and swapped wires.
- **The file** has to read back as the same design after random keys and edits, with the same
  problems, paths, screens and checklist. Those also have to be the same for a file that replaces
  the open design as for that file opened afresh.
- **Saving** is tried on made-up runs of saves, pulls and reads, with a failure at any step of a
  save. Nothing may be saved over a pull until it's read, and the program's own failed save mustn't
  be taken for one.
- **The cursor** has to be on the highlighted pin whenever the path pane has the focus, after random
  keys and clicks.
- **Mating** is tried on made-up names that contain or resemble one another, where `m` has to mate
  the plug that's named in full.
- **Speed** is tested by timing the built program, which has to flag wrong names on the largest
  connector at once.
- **The rest** is tested by examples. They cover turning keys into edits, which names, resizes and
  deletions are refused, setting labels and pairs, undo, and the words of each problem and of a
  refused file. They cover when a save is tried, and saving on a failing disk or with two copies
  open. They also cover which reads `f` refuses, what it says and where it leaves the cursor.
