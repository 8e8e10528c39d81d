# Reviews

## 2027-01-08, at bcf92be
I ran the built program in a terminal, and found two bugs. Both need unusual input.

### Bugs
**1. After a failed save, a pulled correction can be overwritten without a word.**

Input: open a copy of examples/lander.json where saves fail. For a full disk, I used
`trap '' XFSZ; ulimit -S -f 1`, and later lifted that limit with `prlimit`.
1. Label Lamp.J1:1 `load 9-36V`. The screen says NOT SAVED, and the file is untouched.
2. Press `u`.
3. Outside, change `load 12V` to `load 9-36V` in the file, as if a colleague had made the same
   correction and you had pulled it. The bytes have to be those that step 1 would have saved, as
   they are if she used this program.
4. Press `f`. Then let saves work again, and quit.

Right answer: `Read lander.json again.`, with three problems, and the file keeps `load 9-36V`. The
program never read or wrote those bytes, since its save didn't reach the file. NOTES.md says that
nothing is saved over a file that something else has changed, and rule 7 says the same.

What it did: `f` said `lander.json hasn't changed.`, and the screen kept `load 12V` and four
problems. Once saves worked, the file went back to `load 12V`. There was no message and no copy, and
the exit code was 0. The file is also overwritten if `f` is never pressed.

**2. Two large ground planes that are wrongly named take minutes to check.**

Input: Top and Sub are equipment, each with one connector of 2k pins, joined by a straight cable. In
each, pin 1 is wired to pins 2 to k, and pin k+1 to the rest. Top's halves are labeled `signal AGND`
and `signal DGND`, and Sub's `signal DGND` and `signal SHIELD`.

Right answer: the 2k Wrong signals in about a second, since edits are to be flagged immediately.
With Sub's labels the same as Top's, k = 400 opens in under half a second.

What it did: opening took 1 s for k = 100, 17 s for k = 200, and 263 s for k = 400, which is a file
of under 100 KB. At 100 and 200, an edit and `b` each took as long again, with the screen frozen.
With k = 100 and ten cables, each took 3 s.

### For the owner to decide
Each of these follows README.md and NOTES.md, but could hurt a user.
- **Only the first word of a supply's name gives its volts.** `supply 24V RTN`, `supply 24V AC` and
  `supply 24V - 48V` each feed `load 9-36V` with "None found." So a return that lands on the power
  pin isn't flagged there, and nor is a 48 V source that's written with spaces.
- **Power can go nowhere with "None found."** Two `supply 24V` pins that their own part wires
  together count as reaching another label, though the plug is open. So do two `output TX` pins.
  And 24V that runs into two unlabeled, jumpered pins of a camera is taken for a loopback plug, even
  when no load is on the chain.
- **Saved work can go without a copy.** If the file is deleted or cut short outside, and every edit
  had been saved, `q` exits with 0 and says nothing, though the screen had the only tables left. If
  an older version replaces the file, `f` drops the saved edits, and undo can't bring them back.
- **A checklist can be for the wrong tables.** After a pull, and before `f`, `b` writes the old
  tables with no warning. And `a/cable.json` and `b/cable.json` both write `cable.checklist.txt`, so
  the second replaces the first, under the same title.

### Tried, with nothing wrong
- `f` from the table and the problems, in dialogs, twice, with no parts and with unsaved edits. The
  file was empty, doubled, in a merge conflict, had a BOM, CRLF or unknown fields, lay outside the
  working folder, had its folder made anew, or was a link that was pointed elsewhere.
- Two copies on one file, and a hangup just after an edit or with edits unsaved.
- 24,000 random keys with outside changes among them. There was no panic, and after `f` the
  checklist was that of a fresh opening.
- The ends of ranges, malformed volts, names with dots, quotes and accents, and screens down to 1 by 1.
- 2,000 cables of 8 pins, 200 cables of 999, and 499 pairs that share a ground through 20 cables.
  Opening, an edit and `b` each took about 2 s at most.
