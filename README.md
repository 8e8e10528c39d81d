# Pin to Pin

A wiring table for the terminal. It traces every signal through a chain of cables, adapters and
splices, flags mistakes as you type, and writes a checklist for the bench.

```
 Lander  Tether  Y  Pigtail  Camera  Lamp
╭ Lander (equipment) ──────────────────╮╭ Path of Lander.J1:1 ─────────────────╮
│  Pin Wired to     Pair Label         ││from Lander.J1:1 supply 24V           │
│J1: 8 pins, mates Tether.A            ││plug Tether.A:1                       │
│!   1                   supply 24V    ││wire Tether.B:1                       │
│    2                   supply GND    ││plug Y.A:1                            │
│!   3              4    signal TX+    ││├ wire Y.B:1                          │
│!   4              3    signal TX-    │││ plug Pigtail.A:1                    │
│    5              6    signal RX+    │││ wire Pigtail.B:6                    │
│    6              5    signal RX-    │││ plug Camera.J1:6 load 24V           │
│?   7                   supply 12V    ││└ wire Y.C:1                          │
│    8                   spare         ││  plug Lamp.J1:1 load 12V             │
╰──────────────────────────────────────╯╰──────────────────────────────────────╯
╭ Problems: 4 ─────────────────────────────────────────────────────────────────╮
│! Wrong power: Lander.J1:1 (supply 24V) reaches Lamp.J1:1 (load 12V)          │
│! Crossed pair: Lander.J1:3 (signal TX+) reaches Camera.J1:2 (signal TX-)     │
│! Crossed pair: Lander.J1:4 (signal TX-) reaches Camera.J1:1 (signal TX+)     │
│? Dead end: Lander.J1:7 (supply 12V) stops at Y.A:7                           │
╰──────────────────────────────────────────────────────────────────────────────╯
```

## Running it

    stet build
    cp examples/lander.json tmp/lander.json
    tmp/main tmp/lander.json

The example has two mistakes to find: one in the splice, Y, and one in the Pigtail. To start from
nothing, name a file that isn't there yet. Every edit is saved as you go.

| Keys | |
|-|-|
| `↑` `↓`, `←` `→` | Move between pins, and between parts. A connector's heading lists which plugs mate. |
| `Tab`, `Esc` | Go to the path and the problems, and back. `Enter` on a problem walks its path. |
| `n`, `c` | Add a part, or another connector to this one. |
| `w`, `=` | Wire this pin, as in `B:1, C:4` (or just `4` for a cable's far end), or a connector straight through. |
| `m` | Mate this connector with another, or unplug it. |
| `v` `l` `s` `-` | Label this pin a supply, a load, a signal or a spare. |
| `p`, `x` | Pair this pin with another, as a twisted or differential pair, or clear the pin. |
| `r` `#` `d` | Rename, resize or delete this connector. |
| `R` `k` `D` | Rename this part, change its kind or delete it. |
| `u`, `U` | Undo and redo. |
| `b` | Write the bench checklist, as `lander.checklist.txt` in the working folder. |
| `?`, `q` | Show the keys, and quit. |

Label the equipment's pins from its data sheets, and give the two ends of a signal the same name.

| Flag | It means that |
|-|-|
| Short | Two supplies with different names are connected. Label ground as a supply too. |
| Wrong power | A supply reaches a signal, a spare or a load of another name. |
| Crossed pair | Two signals have changed places. |
| Wrong signal | Any other two labels that disagree are connected. |
| Plugs differ | Two mated connectors have different numbers of pins. |
| Split pair | The two legs of a pair go different ways, or aren't twisted with each other. |
| No supply | Loads are connected to each other or to signals, but to no supply. |
| Dead end | A chain stops short. If it's meant to end there, label that pin. |

## What's proved
- The pins that are found for a pin's path are exactly those that a chain of wires and mated
  contacts joins to it.
- Any two connected supplies with different names are in the list of problems, with an unbroken path
  from one to the other. So is any supply that reaches a signal, a spare or a load of another name.
- Renaming a connector changes nothing but its name, and leaves the same pins connected.
- Given the pins to probe, the checklist's plan leaves none out. The pins that it expects to ring
  are connected, and the ones that it keeps apart aren't.
- The problems and the paths that are held for the screen belong to the design that's held with them.

## What's only tested
Drawing all of that on the screen, and turning keys into edits. Finding the other six kinds of
problem. Choosing the checklist's setups and probes, and printing it. Saving and reading the file,
including on a failing disk and with two copies open.
