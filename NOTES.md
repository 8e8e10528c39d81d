# Notes

## Open questions
None.

## Rules that must always hold
1. Two pins are shown as connected exactly when a chain of wires and mated contacts joins them.
2. Whenever differently named supplies are connected, a Short names both, with an unbroken path.
3. Power never reaches a pin that's labeled for something else without a flag.
4. Renaming a connector never changes the wiring.
5. The checklist never asks for a reading that a correctly built cable would fail, and a cable with
   a missing or an extra connection can't pass it.
6. What I see is always about the table as it is now, and not as it was before my last edit.
7. My table is never silently lost or overwritten.
8. Every dead end, crossed pair and separated pair is flagged, and nothing is flagged that isn't so.
   A crossed pair waits while its chain has a supply, or outputs that clash.
9. An edit changes only the connections that it's about, and leaves nothing on a pin that's gone.
10. The path pane lists each connected pin exactly once.
11. Whenever connected outputs clash, their chain is flagged, with an unbroken path between two that
    do.
12. If no problems are listed, every input reaches an output or a signal, and matches each one that
    it reaches. Every load reaches a supply, and only supplies that may feed it.
13. Files from before outputs, inputs and ranges still open, and keep every flag except those that a
    range lifts. But a No supply waits for the dead ends of rule 16, as it does for any other.
14. Once the file has been read again, the tables, paths, problems and checklist are just what
    opening it afresh would give.
15. A read that's refused changes nothing but the message.
16. A pin with no wire, whose label is on another connector of its cable, adapter or splice, is
    always flagged, unless it's a spare.
17. Nothing is saved over a change from outside until I've read it, whatever saves failed before.
18. An edit goes to the pin that's highlighted. Whenever the path pane has the focus, the table's
    cursor is on that pin.
19. A plug that's named in full is the one that's mated.

## Other rules
- A connector has 1 to 999 pins, and mates with at most one other. It can't shrink past a pin that
  has a wire, a label or a pair. A part has at least one connector.
- Plugs with different pin counts can mate, and are flagged. The pins that both have are joined, so
  that no short hides behind the mismatch.
- Power is at the wrong contact when a supply reaches any labeled pin other than a supply, or a load
  that it may feed. README.md says which those are, and which labels match.
- `24-24V` is a range, so `supply 24V MAIN` feeds `load 24-24V`.
- Two inputs never disagree, nor do two outputs or two spares. Two loads disagree only if no one
  supply could feed both. Any other two labels on a chain with no supply disagree unless they match.
- A chain's path starts at a supply, else a load, an output, a signal, an input or a spare, in that
  order. From there, nearest first, each label is taken as right unless it disagrees with one that
  already is, and then it's flagged from the first such. So `load 12V` and `load 24V` are flagged,
  though the chain starts at `load 9-36V`.
- Two connected outputs clash, unless they have one name and are joined by their own part's wires
  alone. A chain gets one Outputs clash, supply or not, by the shortest path from its first output
  in the tables to the nearest that clashes with it. Ties go to the first in the tables. Every
  output on that chain is marked `!`, and it gets no Wrong signal or Crossed pair.
- A chain with an input but no output, signal or supply gets one No output, which names its first
  input in the tables.
- For wrong power, dead ends and split pairs, outputs and inputs count as signals.
- A wire stays inside one part. A pair is two pins of one connector.
- Names of parts and connectors ignore case, and must be unique. A connector's can't have `.`, `:`
  or `,`. Labels are compared exactly, so supplies called `5V` and `5v` are a short.
- Wires, plugs and problems are listed in the order of the tables, and not of the edits, so a design
  looks the same when it's opened again.
- At a fork in the path pane, the branch with the most pins is drawn last, at the fork's own indent
  and with no mark. Of equal branches, that's the last. The others keep their order, and hang from
  `├`.
- If a problem's path gets the focus while the cursor isn't on it, the cursor goes to its first pin.
  If the cursor is then sent elsewhere, as by the wheel, the pane shows the cursor's own path.
- `m` lists the open connectors whose names contain what's typed. One that's named in full comes
  first, and is refused if it's taken. Next come any that only spell that name another way, with `ß`
  for `ss` or an accent as a character of its own. Such names count as different, and may be in one
  file.
- `=` skips pins that are already wired to the other connector, so crossovers can be entered first.
- A chain gets one Short for every two supply names on it. Its path is the shortest from a supply
  pin of the name that sorts first to a supply pin of the other. A pin gets one Wrong power for each
  supply name that's wrong for it, from the nearest supply pin of that name. Ties go to the starting
  pin that's first in the tables, and then to the ending pin. Separate chains are flagged
  separately.
- Every supply pin of a chain with a Short or a Wrong power is marked `!`, even off the listed
  paths.
- A chain that carries a supply, a load or a signal is a dead end wherever it stops at an unlabeled
  pin. It stops at each pin of an open plug, however many wires meet there. Any other wire may stop
  at an open plug, but not at a bare mated contact.
- A branch that ends in a loop is no dead end, since a loopback plug looks the same.
- A pin that lacks its wire, by rule 16, gets one Dead end, which says that it goes nowhere, whether
  or not it's mated. If its chain also stops at an unlabeled pin, that's flagged as well.
- A label that reaches no other label is a dead end too. A chain isn't flagged for having no supply
  or no output until its dead ends are mended.
- Two labels that disagree are a crossed pair if exchanging ends with another chain between the same
  two connectors would make both match. A signal that's swapped with a spare or a load is a wrong
  signal. A crossed pair's path joins the two crossed pins, wherever the chain starts.
- A pair is split where one leg reaches a connector without the other, or is paired with something
  else there. It's also split where a signal takes an unpaired wire in a part that has pairs. A part
  with no pairs marked isn't held to that.
- A leg that carries power may branch off alone or be paired with something else, as a shared ground
  is, as long as its partner never does either, and it isn't twisted away. Two paired pins that are
  connected aren't a split.
- A leg is twisted away where both legs reach one connector of a cable, an adapter or a splice,
  every pin that it has there is paired with something other than the other leg (even with itself),
  and that part nowhere pairs the two legs. Equipment isn't held to that. If nothing else splits the
  pair, the flag's path runs along that leg to the nearest such pin.
- The checklist follows the tables and not the labels, since it checks that the hardware was built
  as written. It begins with the problems that are still flagged, as the screen lists them.
- The checklist tests each part by itself, and then each set of parts that plug together. Equipment
  is left out, along with any wires inside it. Writing it replaces the last one of that name.
- Undo goes back 200 edits, and only to when the file was opened or read again.
- If something else changes the file while it's open, nothing more is saved over it until `f` has
  read it again, and the screen says so. Edits that still can't be saved at exit go to
  `NAME-1.unsaved.json` in the working folder, or are printed if that fails too. The exit code is
  then 1.
- Only `f` reads the file again. It says `Read FILE again.`, with the name as it was given, and the
  cursor goes back to the table. That stays on its pin or heading, which is found by the part's
  name, the connector's name and the number. If that's gone, it goes to the part's first pin, or to
  the first part's if the part is gone too.
- If the file has just the bytes that the program last read or wrote, `f` says `FILE hasn't
  changed.`, and does nothing else. A save that failed counts as written only if the file is seen to
  go from the known bytes to the new ones during that save. If it can't be read then, the new bytes
  are taken for a change from outside.
- Before `f` replaces unsaved edits, it keeps them in `NAME-1.unsaved.json`, and says so. If it
  can't, the read is refused. Tables that are back as they were last read or saved need no copy,
  unless a failed save has reached the file since.
- If the file is missing, can't be read or isn't a valid design, `f` says `Can't read FILE:` and
  why. For an invalid design, that's the reason that opening it gives. A new file is missing until
  its first edit is saved.
- At the start, a file that isn't a valid design is refused and left alone, and the exit code is 1.
  One plain line says what's wrong, and in which part: by its name, or by its place counted from 1
  if it has no usable name. If the file isn't JSON at all, the line says that, and names no part.
- A symbolic link in the working folder that leads out of it is refused. Name the file itself.
