# Notes

## Open questions
SPEC.md is a short brief. These are the readings that the program takes, for the owner to confirm.

- **What makes a contact the wrong one for power?** The engineer labels pins as a supply, a load, a
  signal or a spare. Power is at the wrong contact when a supply reaches any labeled pin other than
  a supply or a load of the same name.
- **Can plugs with different pin counts mate?** Yes, and it's flagged. The pins that both have are
  joined, so that no short hides behind the mismatch.
- **Does the checklist follow the tables, or the labels?** The tables, since it checks that the
  hardware was built as written. It begins with any problems that are still flagged.

## Rules that must always hold
1. Two pins are shown as connected exactly when a chain of wires and mated contacts joins them.
2. Any connection between differently named supplies is flagged, with its full path.
3. Power never reaches a pin that's labeled for something else without a flag.
4. Renaming a connector never changes the wiring.
5. The checklist never asks for a reading that a correctly built cable would fail, and a cable with
   a missing or an extra connection can't pass it.
6. What I see is always about the table as it is now, and not as it was before my last edit.
7. My table is never silently lost or overwritten.
