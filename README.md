# Laboratory Airflow Worksheet

This terminal program helps a ventilation engineer check that air crosses each door the right way,
such as from a corridor into a laboratory, as exhaust hoods open and close.

You enter each room's supply and exhaust, its hoods and its doors, and list the operating cases, which
say which hoods are open. The program solves the room pressures in every case, and flags each door
where the air goes the wrong way or the pressure difference is outside the door's limits. It then
helps you find a supply that mends the door, and saves a [balancing report](examples/wing-report.txt).

## Mending a door

Run these commands from the project's top folder, in a terminal of 80 by 24 or more. They work on a
copy of the example, because each change is saved as you make it.

    stet build
    cp examples/wing.json tmp/wing.json
    tmp/main tmp/wing.json --report tmp/report.txt

Press Down to select Chemistry. Its door, D-101, is REVERSED, because air escapes into the corridor
when both hoods are closed.

```text
 1 Rooms   2 Cases   3 Doors   4 Report                         Case: All closed
FAIL: 1 of 2 doors pass in 3 cases; 1 room has no path to outside
╭ Rooms ───────────────╮╭ Chemistry ───────────────────────────────────────────╮
│  Room             Pa ││Supply 300 - exhaust 150 - hoods 120 = 30 L/s         │
│! Corridor      +7.40 ││Pressure +8.90 Pa against outside                     │
│! Chemistry     +8.90 │╰──────────────────────────────────────────────────────╯
│  Biology       +2.60 │╭ Hoods ───────────────────────────────────────────────╮
│! Store       unknown ││Hood                    Open L/s Closed L/s This case │
│                      ││FH-1                         200         60    closed │
│                      ││FH-2                         200         60    closed │
│                      ││                                                      │
│                      ││                                                      │
│                      ││                                                      │
│                      │╰──────────────────────────────────────────────────────╯
│                      │╭ Doors ───────────────────────────────────────────────╮
│                      ││Door         Required way      Leak  L/s in All cases │
│                      ││D-101        from Corridor       20  -30.00  REVERSED │
│                      ││                                                      │
│                      ││                                                      │
│                      ││                                                      │
│                      ││                                                      │
╰──────────────────────╯╰──────────────────────────────────────────────────────╯
r add room  h add hood  d add door  p preview supply  Enter edit  x remove
z zero on room  Tab next list  c next case  u undo  s save report  q quit
```

1. Press `p` to preview another supply. The preview says that 0 to 269.999 L/s works.
2. Type `250`, and D-101's row says "mends". Press Enter to apply that supply.
3. Both required doors now pass, but the worksheet still reads FAIL. That's because Store has no door,
   so it has no leakage path to outside, and its pressure is unknown.
4. To give Store a door from Corridor, press Down twice and then `d`. Type `D-103`, press Tab four
   times to reach the leakage, type `5` and press Enter. The worksheet now reads PASS.
5. Press `s` to save the report as tmp/report.txt, and `q` to quit.

To start your own worksheet, name a file that doesn't exist yet. Without `--report`, the report on
NAME.json is saved as NAME-report.txt in the current folder.

## Keys

| Key | What it does |
|-|-|
| `1` to `4`, Left, Right | Show the rooms, the cases, all doors or the report |
| Tab, Up, Down | Move between lists, and within one |
| `r`, `h`, `d` | Add a room, or a hood or door to the selected room (Rooms page) |
| `p` | Preview another supply for the selected room (Rooms page) |
| `z` | Read pressures against the selected room, or against outside again (Rooms page) |
| `a`, Space | Add a case, and open or close the selected hood in it (Cases page) |
| Enter, `x`, `u` | Edit the selected row, remove it, and undo |
| `c` | Show the next case's pressures and flows |
| `s`, `q` | Save the report, and quit |

Removing a room removes its hoods and doors too. A hood that you switch with Space keeps that setting
in that case, even if it equals the case's default. The other hoods follow the default.

### In a form

Pick a door's sides, "Air must go" and "Hoods by default" with Left and Right, or by typing or pasting.
The text picks the option with that whole name, or else the first listed that starts with it, ignoring
case and spaces at either end. Backspace takes back a letter and Ctrl-U all of them, which brings back
the option from before you typed. Typing after a refused Enter, or on coming back to the field, starts
a new name. Text that matches nothing is shown with "(no match)", and the form is refused until you
correct it, erase it or pick with Left or Right.

"Least Pa" and "Greatest Pa" are a door's limits, and are saved as `least_pa` and `greatest_pa`. Leave
one blank for no limit.

### In the preview

Type `250` for a new supply, or `-5` or `+20` for a change to the supply that the worksheet has now. A
blank or a sign alone changes nothing. A change has up to three decimals, and is refused if it would
take the supply below 0 or above the largest allowed. `]` and `[` step the previewed supply up and
down by 10, and `>` and `<` by 1, stopping at 0. A digit, point or sign straight after a step begins a
new entry. Enter applies the supply on the "Supply" line, or nothing while the entry is refused. Esc
discards the preview.

A supply *works* for a room if, with only that changed, each of the room's required doors passes, and
every other door that passes now still does. Only supplies that can be entered count. Whatever you've
typed, the preview has one of these lines:

| Line | Meaning |
|-|-|
| Works: 150 to 220 L/s | These are the smallest and the largest that work |
| Works: 50.833 L/s or more | The largest allowed supply works too |
| No supply works: D-101 | This is the first listed door that has to pass, and can't at any supply |
| No supply works: C needs more than A allows | Each door can pass, but not all at once. C's smallest passing supply is the highest, and A's largest is the lowest. Ties go to the first listed |
| Works: unknown | There are no cases, or the room has no path to outside |

`m` steps to the middle of the range, rounded down, or to the smallest supply for "or more".

### Reading pressures against a room

`z` makes the selected room the *reference*. It reads 0.00, and each other room reads its own pressure
less the reference's: in the list, on the "Pressure" line and in the preview, where the second figure
is against the reference's pressure at the previewed supply.

The reference stays with its room through changes and undo. It ends when you press `z` on it again or
the room is gone, and undo doesn't bring it back. While it has no path to outside, it reads "unknown",
pressures are against outside, and the page says why. It isn't saved and isn't a step to undo, and the
report is always against outside.

## The model and its results

A door's flow (L/s) is its leakage (L/s per Pa) times the pressure difference across it (Pa). Outside
is at 0 Pa. Each room's *surplus*, which is its supply less its exhaust and its hoods, leaves by its
doors. Enter a leaky wall as a door too. The arithmetic is exact, and results are only rounded to be
shown, so `+0.00` is a faint flow and `0.00` is none.

A door's *difference* is its From side's pressure less its To side's, and is "unknown" if either is.
The Doors page and the report give its limits, its difference in each case, and the lowest and highest
of those. The Cases page gives it in one case, and the preview the lowest and highest at its supply.
The exact difference is what's judged, so one that reads `+2.50` can be under a least of 2.5.

A door is *required* if air must go from its From side to its To side. The report names its *weakest*
case, which is the first with the least flow that way. An "either way" door carries air, but neither
passes nor fails.

| Result | Meaning |
|-|-|
| pass | In every case, air moves the required way and the difference is within the door's limits or equals one. One such case is marked "ok" |
| REVERSED | It moves the wrong way in at least one case |
| NO FLOW | It's never reversed, but it's still in at least one case |
| TOO LOW | Air always moves the required way, but the difference is under the least in at least one case |
| TOO HIGH | Air always moves the required way and it's never too low, but it's over the greatest in at least one case |
| UNSOLVED | A side of the door has no leakage path to outside |
| UNTESTED | There are no cases |
| free, swings | The door has no required way. It "swings" if the direction depends on the case |

The whole worksheet reads FAIL if a required door doesn't pass or a room has no path to outside.
Otherwise it reads PASS, or INCOMPLETE if no door is required yet.

## What's proved, and what's only tested

The proofs cover how results are judged, what the preview changes, and which files may be replaced.
They stop short of the solver, the keys, the screen and the report's wording. They also don't rule out
an internal error (a panic), after which the screen goes back to how it was before that key.

### Proved

- **Valid worksheets.** A worksheet is accepted exactly when its names are usable and unique, each door
  has two different sides, every room or hood that it refers to exists, only required doors have
  limits, and no least is above its greatest. No other is opened or solved.
- **Air.** A room gets a pressure exactly when leaky doors join it to outside. Surpluses and flows are
  as the model says, each hood and door counts once, and one side's loss is the other's gain.
- **Results.** Given the pressures, each door's result, its weakest case, its lowest and highest
  difference, and the whole worksheet's result are just as described above. The results and the report
  are always made from the worksheet as it stands in this copy of the program.
- **The supplies that work.** Every supply in the preview's range works, and no other does. There's no
  range only if none works, there are no cases, or the room has no path to outside. A door is found to
  break exactly when it passes now and then wouldn't, and to mend in just the opposite case.
- **Applying a preview.** Trying or discarding a supply leaves the worksheet alone. Applying it changes
  only that supply, and only if it's both the one being previewed and the one that the entry means.
- **The reference.** A reading is exactly the room's pressure less the reference's, or less outside's
  if there's no reference with a path to outside. Choosing a reference changes nothing else.
- **Choices.** Typed text only matches an option whose name it is or begins. Switching a hood gives it
  a setting that doesn't depend on the case's default.
- **Undo.** Each change can be undone, and undo restores the worksheet as it was before that change.
- **Saving.** When the screen closes after any change, the worksheet is already in its file, or is
  saved, or else is printed. Saving it only replaces contents that this copy of the program read or
  wrote. Saving the report only replaces a file that's empty, or has the report's title as its first
  line. Nothing else writes a file.

### Checked on every solve

The solver isn't proved, so the program checks each of its answers. It only uses pressures that
balance each room's surplus exactly.

### Only tested

- **The solver, and how results are written.** The pressures and flows, their rounding, every figure
  and finding in the report, and the results on each page and in the preview are compared with exact
  models, on generated buildings of up to 5 rooms, 6 hoods, 10 doors and 4 cases. So are the doors that
  a "No supply works" line names. The models, src/model.tests and src/supply_model.tests, share no code
  with the program, apart from Stet's big integers.
- **Keys and the screen.** Tests cover which key does what, the layout, shortened names, the preview's
  steps, and that a typed change starts from the room's current supply.
- **Forms and edits.** Tests cover what a form saves or refuses, which of several options it picks, and
  that an edit or a removal changes the selected record and only what depends on it. They also follow
  the reference through changes and undo, and a switched hood through forms, renaming and reopening.
- **Files.** Tests show that each change is saved at once and in full, that a failed save is tried
  again, and what's in the file after a crash, a full disk or two copies at once. They also cover
  reading a file, refusing pipes and devices, and keeping the report off the worksheet's path, however
  that's spelled or linked.
- **Large buildings and signals.** A script runs the built program on 310 rooms, and sends it keys and
  signals during solves.

## Limits

### Large buildings
- The program is meant for a few hundred rooms. The screen waits for a solve at each change, and at
  each digit or step of a preview. With 20 cases, that takes about 0.2 s for 300 rooms and 2 s for
  1,000. If every room also leaks to the one above it, it takes about 1 s and 50 s. Opening the preview
  solves just one case, in under 0.1 s and about 0.4 s for those buildings of 300 rooms.
- Keys that you press during a solve wait their turn. A step key that's held down solves once for each
  repeat, and Esc waits behind them all.

### Terminal codes and signals
- A terminal sends a key such as an arrow as Esc and a few characters, and waiting keys arrive together.
  So Esc closes a preview or a form unless it and the keys behind it spell one of those codes. Esc, `[`,
  `A` is still Up, and Esc, `[`, `c` is Shift-Right, so the preview stays open and Enter would apply it.
  None of the preview's own keys spell a code. Keys that only look like one, as `[` and `q` do after
  Esc, are dropped.
- A signal such as SIGTERM drops the keys that are waiting. The program ends after the solve that it's
  on, with the worksheet saved or printed.
- Work marked "Not saved" is lost if the terminal is closed, if the program is killed outright, or if a
  single solve goes on for 5 s after a signal to stop.

### The screen
- On a screen much smaller than 80 by 24, some lists have no room for rows.
- A name that's too long for a list keeps its start and at least its last four characters, as in
  "Labor…ry 101". So names that differ only in the middle can look alike. The report has whole names.
- With long names, a table's rows wrap on the Report page. They don't in the saved report.
- The preview lists a door that breaks first, but doesn't scroll back up to it.
- A no-break space inside a name differs from a plain one, so typing the plain one doesn't match it.

### Files
- `s` only replaces a file that's empty, or whose first line is exactly the report's title. It leaves
  anything else alone, including what can't be read or isn't an ordinary file, and says why.
- `s` replaces an earlier report without asking, even if you've added notes to it or it's another
  worksheet's. Run from one folder, a/w.json and b/w.json both save to w-report.txt.
- `s` doesn't warn you if someone else has changed the worksheet's file since you opened it.
- Either save can miss another program's write in the same instant.
- A new worksheet or report is readable only by its owner. A worksheet that exists keeps its
  permissions, but a save parts it from any hard link, which keeps the old entries.
- A pipe, a device or a folder is refused as the worksheet, even through a link, with exit code 1.
- A worksheet behind a link that leads out of the current folder may need its real path, as the link
  gives "access is denied".
