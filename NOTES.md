# Notes

## Open questions
None.

## Rules that must always hold
1. Two pins are shown as connected exactly when a chain of wires and mated contacts joins them. The
   path pane lists each connected pin exactly once.
2. Whenever differently named supplies are connected, a Short names both, with an unbroken path.
3. Renaming a connector never changes the wiring. Any other edit changes only the connections that
   it's about, and leaves nothing on a pin that's gone.
4. Power never reaches a pin that's labeled for something else without a flag.
5. Whenever connected outputs clash, their chain is flagged, with an unbroken path between two that
   do.
6. Every dead end, crossed pair and separated pair is flagged, and nothing is flagged that isn't so.
   A pin with no wire, whose label is on another connector of its cable, adapter or splice, is
   always a dead end, unless it's a spare. A crossed pair waits while its chain has a supply, or
   outputs that clash.
7. If no problems are listed, every input reaches an output or a signal, and matches each one that
   it reaches. Every load reaches a supply, and only supplies that may feed it.
8. The checklist never asks for a reading that a correctly built cable would fail, and a cable with
   a missing or an extra connection can't pass it.
9. What I see is always about the tables as they are now, and not as they were before my last edit.
   Once the file has been read again, the tables, paths, problems and checklist are just what
   opening it afresh would give. A read that's refused changes nothing but the message.
10. My tables are never silently lost or overwritten. Nothing is saved over a change from outside
    until I've read it, whatever saves failed before.
11. An edit goes to the pin that's highlighted, and a plug that's named in full is the one that's
    mated. Whenever the path pane has the focus, the table's cursor is on its highlighted pin.

## Other rules

### Tables and edits
- A connector has 1 to 999 pins, and mates with at most one other. It can't shrink past a pin that
  has a wire, a label or a pair. A part has at least one connector.
- Plugs with different pin counts can mate. The pins that both have are joined, so that no short
  hides behind the mismatch.
- Names of parts and connectors ignore case, and must be unique. A connector's can't have `.`, `:`
  or `,`. Labels are compared exactly, so supplies called `5V` and `5v` are a short.
- `m` lists the open connectors whose names contain what's typed. One that's named in full comes
  first, and is refused if it's taken. Next come any that only spell that name another way, with `ß`
  for `ss` or an accent as a character of its own. Such names count as different, and may be in one
  file.
- `=` skips pins that are already wired to the other connector, so crossovers can be entered first.
- Undo goes back 200 edits, and only to when the file was opened or read again.

### Paths
- Wires, plugs and problems are listed in the order of the tables, and not of the edits, so a design
  looks the same when it's opened again.
- A chain's path starts at a supply, else a load, an output, a signal, an input or a spare, in that
  order.
- At a fork in the path pane, the branch with the most pins is drawn last, at the fork's own indent
  and with no mark. Of equal branches, that's the last. The others keep their order, and hang from
  `├`.
- If a problem's path gets the focus while the cursor isn't on it, the cursor goes to its first pin.
  If the cursor is then sent elsewhere, as by the wheel, the pane shows the cursor's own path.

### Power
- `24-24V` is a range, so `supply 24V MAIN` feeds `load 24-24V`.
- A chain gets one Short for every two supply names on it. Its path is the shortest from a supply
  pin of the name that sorts first to a supply pin of the other. A pin gets one Wrong power for each
  supply name that's wrong for it, from the nearest supply pin of that name. Ties go to the starting
  pin that's first in the tables, and then to the ending pin. Separate chains are flagged
  separately.
- Every supply pin of a chain with a Short or a Wrong power is marked `!`, even off the listed
  paths.

### Outputs and signals
- A chain whose outputs clash gets one Outputs clash, supply or not, by the shortest path from its
  first output in the tables to the nearest that clashes with it. Ties go to the first in the
  tables. Every output on that chain is marked `!`, and it gets no Wrong signal or Crossed pair.
- Two inputs never disagree, nor do two outputs or two spares. Apart from two loads, any other two
  labels on a chain with no supply disagree unless they match.
- From the start of a chain's path, nearest first, each label is taken as right unless it disagrees
  with one that already is, and then it's flagged from the first such. So `load 12V` and `load 24V`
  are flagged, though the chain starts at `load 9-36V`.
- A crossed pair's path joins the two crossed pins, wherever the chain starts. A signal that's
  swapped with a spare or a load is a Wrong signal.

### Loose ends
- A chain that has any label but a spare is a dead end wherever it stops at an unlabeled pin. It
  stops at each pin of an open plug, however many wires meet there. Any other wire may stop at an
  open plug, but not at a bare mated contact.
- A label that reaches no other label is a dead end too, unless it's a spare.
- A labeled pin that lacks its wire gets one Dead end, which says that it goes nowhere, whether or
  not it's mated. If its chain also stops at an unlabeled pin, that's flagged as well.
- A chain isn't flagged for having no supply or no output until its dead ends are mended. It gets
  one No output at most, which names its first input in the tables.

### Pairs
- A pair is split where one leg reaches a connector without the other, or is paired with something
  else there. It's also split where an output, an input or a signal takes an unpaired wire in a part
  that has pairs.
- A leg that carries power may branch off alone or be paired with something else, as a shared ground
  is, as long as its partner never does either, and it isn't twisted away. Two paired pins that are
  connected aren't a split.
- A leg is twisted away where both legs reach one connector of a cable, an adapter or a splice,
  every pin that it has there is paired with something other than the other leg (even with itself),
  and that part nowhere pairs the two legs. Equipment isn't held to that. If nothing else splits the
  pair, the flag's path runs along that leg to the nearest such pin.

### The checklist
- The checklist follows the tables and not the labels, since it checks that the hardware was built
  as written. It begins with the problems that are still flagged, as the screen lists them.
- It tests each part by itself, and then each set of parts that plug together. Equipment is left
  out, along with any wires inside it. Writing it replaces the last one of that name.

### The file
- While edits can't be saved, the screen says so. Those that still can't be saved at exit go to
  `NAME-1.unsaved.json` in the working folder, or are printed if that fails too. The exit code is
  then 1.
- Only `f` reads the file again. It says `Read FILE again.`, with the name as it was given, and the
  cursor goes back to the table. That stays on its pin or heading, which is found by the part's
  name, the connector's name and the number. If that's gone, it goes to the part's first pin, or to
  the first part's if the part is gone too.
- If the file has just the bytes that the program last read or wrote, `f` says `FILE hasn't
  changed.` A save that failed counts as written only if the file is seen to go from the known bytes
  to the new ones during that save. If it can't be read then, the new bytes are taken for a change
  from outside.
- If `f` can't keep a copy of the unsaved edits, the read is refused. Tables that are back as they
  were last read or saved still get a copy if a failed save has reached the file since.
- If the file is missing, can't be read or isn't a valid design, `f` says `Can't read FILE:` and
  why. For an invalid design, that's the reason that opening it gives. A new file is missing until
  its first edit is saved.
- At the start, a file that isn't a valid design is refused and left alone, and the exit code is 1.
  One plain line says what's wrong, and in which part: by its name, or by its place counted from 1
  if it has no usable name. If the file isn't JSON at all, the line says that, and names no part.
- A symbolic link in the working folder that leads out of it is refused. Name the file itself.
