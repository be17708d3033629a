# Laboratory Airflow Worksheet

A full-screen terminal form for ventilation engineers. Enter each room's supply and exhaust, its
hoods and its doors. It solves the room pressures in every operating case, flags the doors where the
air goes the wrong way, previews a change to one supply, and saves a
[balancing report](examples/wing-report.txt).

```text
 1 Rooms   2 Cases   3 Doors   4 Report                         Case: All closed
FAIL: 1 of 2 doors pass in 3 cases; 1 room has no path to outside
╭ Rooms ─────────────╮╭ Chemistry ─────────────────────────────────────────────╮
│  Room           Pa ││Supply 300 - exhaust 150 - hoods 120 = 30 L/s           │
│! Corridor    +7.40 ││Pressure +8.90 Pa against outside                       │
│! Chemistry   +8.90 │╰────────────────────────────────────────────────────────╯
│  Biology     +2.60 │╭ Hoods ─────────────────────────────────────────────────╮
│! Store     unknown ││Hood                      Open L/s Closed L/s This case │
│                    ││FH-1                           200         60    closed │
│                    ││FH-2                           200         60    closed │
│                    │╰────────────────────────────────────────────────────────╯
│                    │╭ Doors ─────────────────────────────────────────────────╮
│                    ││Door         Required way        Leak  L/s in All cases │
│                    ││D-101        from Corridor         20  -30.00  REVERSED │
│                    ││                                                        │
│                    ││                                                        │
╰────────────────────╯╰────────────────────────────────────────────────────────╯
r add room  h add hood  d add door  p preview supply  Enter edit  x remove
Tab next list  c next case  u undo  s save report  q quit
```

## Running it

    stet build
    cp examples/wing.json tmp/wing.json
    tmp/main tmp/wing.json --report tmp/report.txt

In this example, air escapes from Chemistry when its hoods are closed. Press Down and `p`, and type
`250` to see that less supply mends it. Enter applies that, `s` saves the report and `q` quits.

Name a file that doesn't exist to start a new worksheet. Each change is saved as you make it. Without
`--report`, the report on NAME.json is saved as NAME-report.txt in the current folder.

| Key | What it does |
|-|-|
| `1` to `4`, Left, Right | Show the rooms, the cases, all doors or the report |
| Tab, Up, Down | Move between lists, and within one |
| `r`, `h`, `d` | Add a room, or a hood or door to the selected room (Rooms page) |
| `p` | Preview another supply for the selected room (Rooms page) |
| `a`, Space | Add a case, and open or close the selected hood in it (Cases page) |
| Enter, `x`, `u` | Edit the selected row, remove it, and undo |
| `c` | Show the next case's pressures and flows |
| `s`, `q` | Save the report, and quit |

In a door's form, pick each side with Left and Right, or by typing its name.

## The model

A door's flow (L/s) is its leakage (L/s per Pa) times the pressure difference across it (Pa). Outside
is at 0 Pa. Each room's supply, less its exhaust and its hoods, leaves by its doors. Enter a leaky
wall as a door too. The arithmetic is exact, and results are only rounded to be shown, so `+0.00` is
a faint flow and `0.00` is none.

| Result | Meaning |
|-|-|
| pass | Air moves the required way in every case. One such case is marked "ok" |
| REVERSED | It moves the wrong way in at least one case |
| NO FLOW | It's never reversed, but it's still in at least one case |
| UNSOLVED | A side of the door has no leakage path to outside |
| UNTESTED | There are no cases |
| free, swings | The door has no required way. It "swings" if the direction depends on the case |

A change takes about 0.2 s to solve with 300 rooms and 20 cases, and about 2 s with 1,000 rooms.

## What's proved, and what isn't

Proved:
- Given the solved pressures, a door passes exactly when it has a required way, there's a case, and
  air moves that way in every case. Any reversal gets the verdict REVERSED. The worksheet doesn't
  pass while a required door fails or a room has no path to outside.
- A door's flow is its leakage times the pressure difference, and one side's loss is the other's gain.
- A room gets a pressure exactly when leaky doors join it to outside, and the rest are listed.
- Trying or discarding a supply leaves the worksheet alone, and applying it changes only that supply.
- The verdicts, and the report that's kept for the screen, are those of the current worksheet.

Checked on every solve: the pressures balance each room's surplus exactly, with each door counted
once. The solver itself is only tested, against a plain model.

Only tested: adding up a room's surplus, finding a door's weakest case, reading forms and files,
renaming, removing and undoing, what the screen and the report say, and saving, including crashes, a
full disk and two copies at once.
