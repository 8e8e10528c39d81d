# Reviews
Bugs 1 to 4 below have since been fixed, and labels on a cable no longer hide a missing wire.

## 2027-01-08, at bcf92be
I ran the built program in a terminal, and found two bugs. Both need unusual input.

### Bugs
**1. After a failed save, a pulled correction can be overwritten without a word.**

Input: open a copy of examples/lander.json where saves fail. For a full disk, I used
`trap '' XFSZ; ulimit -S -f 1`, and later lifted that limit with `prlimit`.
1. Label Lamp.J1:1 `load 9-36V`. The screen says NOT SAVED, and the file is untouched.
2. Press `u`.
3. Outside, change `load 12V` to `load 9-36V` in the file, as if a colleague had made the same
   correction and you had pulled it. The bytes have to be those that step 1 would have saved, as
   they are if she used this program.
4. Press `f`. Then let saves work again, and quit.

Right answer: `Read lander.json again.`, with three problems, and the file keeps `load 9-36V`. The
program never read or wrote those bytes, since its save didn't reach the file. NOTES.md says that
nothing is saved over a file that something else has changed, and rule 7 says the same.

What it did: `f` said `lander.json hasn't changed.`, and the screen kept `load 12V` and four
problems. Once saves worked, the file went back to `load 12V`. There was no message and no copy, and
the exit code was 0. The file is also overwritten if `f` is never pressed.

**2. Two large ground planes that are wrongly named take minutes to check.**

Input: Top and Sub are equipment, each with one connector of 2k pins, joined by a straight cable. In
each, pin 1 is wired to pins 2 to k, and pin k+1 to the rest. Top's halves are labeled `signal AGND`
and `signal DGND`, and Sub's `signal DGND` and `signal SHIELD`.

Right answer: the 2k Wrong signals in about a second, since edits are to be flagged immediately.
With Sub's labels the same as Top's, k = 400 opens in under half a second.

What it did: opening took 1 s for k = 100, 17 s for k = 200, and 263 s for k = 400, which is a file
of under 100 KB. At 100 and 200, an edit and `b` each took as long again, with the screen frozen.
With k = 100 and ten cables, each took 3 s.

### For the owner to decide
Each of these follows README.md and NOTES.md, but could hurt a user.
- **Only the first word of a supply's name gives its volts.** `supply 24V RTN`, `supply 24V AC` and
  `supply 24V - 48V` each feed `load 9-36V` with "None found." So a return that lands on the power
  pin isn't flagged there, and nor is a 48 V source that's written with spaces.
- **Power can go nowhere with "None found."** Two `supply 24V` pins that their own part wires
  together count as reaching another label, though the plug is open. So do two `output TX` pins.
  And 24V that runs into two unlabeled, jumpered pins of a camera is taken for a loopback plug, even
  when no load is on the chain.
- **Saved work can go without a copy.** If the file is deleted or cut short outside, and every edit
  had been saved, `q` exits with 0 and says nothing, though the screen had the only tables left. If
  an older version replaces the file, `f` drops the saved edits, and undo can't bring them back.
- **A checklist can be for the wrong tables.** After a pull, and before `f`, `b` writes the old
  tables with no warning. And `a/cable.json` and `b/cable.json` both write `cable.checklist.txt`, so
  the second replaces the first, under the same title.

### Tried, with nothing wrong
- `f` from the table and the problems, in dialogs, twice, with no parts and with unsaved edits. The
  file was empty, doubled, in a merge conflict, had a BOM, CRLF or unknown fields, lay outside the
  working folder, had its folder made anew, or was a link that was pointed elsewhere.
- Two copies on one file, and a hangup just after an edit or with edits unsaved.
- 24,000 random keys with outside changes among them. There was no panic, and after `f` the
  checklist was that of a fresh opening.
- The ends of ranges, malformed volts, names with dots, quotes and accents, and screens down to 1 by 1.
- 2,000 cables of 8 pins, 200 cables of 999, and 499 pairs that share a ground through 20 cables.
  Opening, an edit and `b` each took about 2 s at most.

## 2027-01-08, a second look, at 7d6eabf
I ran the built program in a terminal, where the review above hadn't looked, and found two small
bugs. Both make an edit in the wrong place, and can be undone. The code hasn't changed since that
review, so its two bugs are still open.

### Bugs
**3. In a problem's path, an edit can land on a pin other than the highlighted one.**

Input: open a copy of examples/lander.json.
1. Press `←` and `↓`, which moves to Lamp.J1:2.
2. Press `Tab`, `Tab` and `Shift-Tab`. Or click the first problem, and then its path's first line.
   The path pane has the focus, and highlights `from Lander.J1:1 supply 24V`.
3. Press `x`.

Right answer: the table follows to Lander.J1:1, and `x` clears that pin. So it does if `↓` and `↑`
are pressed before `x`, which leaves the same line highlighted. Or else no line is highlighted.

What it did: the table stayed on Lamp.J1:2, which isn't on that path, and `x` removed its label,
`load GND`, and saved that. `-` and `Enter` went to Lamp.J1:2 too. `↑`, `Home` and a click on the
highlighted line didn't move the cursor to it.

**4. `m` can mate another plug than the one that's named in full.**

Input: three pieces of equipment, in the order Top, Masse and Maße. On Top.J1, press `m`, type
`Masse.J1` and press `Enter`.

Right answer: Top.J1 mates Masse.J1. NOTES.md says that the one named in full comes first.

What it did: it listed Maße.J1 first, and mated that. The same happens with two parts called Câble,
if one has `â` as one character and the other as two. Both are accepted, though they look the same
and names must be unique.

### For the owner to decide
Each of these follows README.md and NOTES.md, but could hurt a user.
- **Labels on a cable's own pins hide a missing wire.** Top and Sub each have `signal CANH`, and the
  cable between them has that label on A:1 and B:1, as its drawing would, but no wire. The screen
  says "None found.", and the checklist says that A:1 to B:1 should NOT show a connection. Without
  the cable's labels there are two Dead ends. Likewise, `supply 24V` on a cable's pin feeds
  `load 24V`, though no source is plugged in.
- **A pair can run untwisted with "None found."** That's so for signals, if the cable has no pairs
  marked at all, and for a paired `supply 24V` and `supply GND`, even if the cable has other pairs.
- **Two devices that never reach each other can pass.** Each has `output TXD` and `input RXD`, and
  the cable wires A:1 to A:2 and B:1 to B:2. Each hears only itself, with "None found."
- **`Ctrl-Z` within a quarter of a second of an edit suspends before it's saved.** It's saved after
  `fg`, so a commit made in between lacks it.
- **Undo takes much memory in the largest designs.** With 20 cables of 999 pins, 220 edits took the
  program from 19 MB to 720 MB. With 200 such cables, 40 edits took it to 1.5 GB.

### Tried, with nothing wrong
- 25,000 random clicks, turns of the wheel, pastes, resizes and keys, with wide, joined and control
  characters. There was no panic, and each saved file opened to the same checklist.
- With edits that couldn't be saved: `Ctrl-C`, SIGTERM, SIGINT and SIGQUIT in a dialog, and a kill
  or a closed terminal while suspended. Each left a copy.
- Saving behind a dialog and under a stream of keys, undo and redo past 200 edits, and keys while
  saves of 200 cables of 999 pins kept failing.
- 45 malformed files, odd file names, a pipe as the file or the output, and a link or a folder in
  the checklist's place.
- A splice with 300 branches, and 300 supplies shorted together. Each opened in under a second.
