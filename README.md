# Laboratory Airflow Worksheet

A full-screen terminal form for ventilation engineers. Enter each room's supply and exhaust, its
hoods and its doors. It solves the room pressures in every operating case, flags the doors where the
air goes the wrong way or the pressure is outside their limits, finds the supplies that work for a
room, previews a change to one, and saves a [balancing report](examples/wing-report.txt).

```text
 1 Rooms   2 Cases   3 Doors   4 Report                         Case: All closed
FAIL: 1 of 2 doors pass in 3 cases; 1 room has no path to outside
╭ Rooms ───────────────╮╭ Chemistry ───────────────────────────────────────────╮
│  Room             Pa ││Supply 300 - exhaust 150 - hoods 120 = 30 L/s         │
│! Corridor      +7.40 ││Pressure +8.90 Pa against outside                     │
│! Chemistry     +8.90 │╰──────────────────────────────────────────────────────╯
│  Biology       +2.60 │╭ Hoods ───────────────────────────────────────────────╮
│! Store       unknown ││Hood                    Open L/s Closed L/s This case │
│                      ││FH-1                         200         60    closed │
│                      ││FH-2                         200         60    closed │
│                      ││                                                      │
│                      │╰──────────────────────────────────────────────────────╯
│                      │╭ Doors ───────────────────────────────────────────────╮
│                      ││Door         Required way      Leak  L/s in All cases │
│                      ││D-101        from Corridor       20  -30.00  REVERSED │
│                      ││                                                      │
│                      ││                                                      │
╰──────────────────────╯╰──────────────────────────────────────────────────────╯
r add room  h add hood  d add door  p preview supply  Enter edit  x remove
z zero on room  Tab next list  c next case  u undo  s save report  q quit
```

## Running it

    stet build
    cp examples/wing.json tmp/wing.json
    tmp/main tmp/wing.json --report tmp/report.txt

In this example, air escapes from Chemistry when its hoods are closed. Press Down and `p`, and type
`250` to see that less supply mends it. Enter applies that, `s` saves the report and `q` quits.

Name a file that doesn't exist to start a new worksheet. Each change is saved as you make it. Without
`--report`, the report on NAME.json is saved as NAME-report.txt in the current folder. `s` only
replaces a file that's empty, or whose first line is exactly the report's title. It leaves anything
else alone, including what can't be read or isn't an ordinary file, and says why.

A new worksheet or report is readable only by its owner. A pipe, a device or a folder is refused as the
worksheet, even through a link, with exit code 1. A worksheet behind a link that leads out of the
current folder may need its real path, as the link gives "access is denied".

| Key | What it does |
|-|-|
| `1` to `4`, Left, Right | Show the rooms, the cases, all doors or the report |
| Tab, Up, Down | Move between lists, and within one |
| `r`, `h`, `d` | Add a room, or a hood or door to the selected room (Rooms page) |
| `p` | Preview another supply for the selected room (Rooms page) |
| `z` | Read pressures against the selected room, or against outside again (Rooms page) |
| `m` | Preview the middle of the supplies that work (in the preview) |
| `a`, Space | Add a case, and open or close the selected hood in it (Cases page) |
| Enter, `x`, `u` | Edit the selected row, remove it, and undo |
| `c` | Show the next case's pressures and flows |
| `s`, `q` | Save the report, and quit |

A hood that you switch with Space keeps that setting in that case, even if it equals the case's default.
The other hoods follow the default.

`z` makes the selected room the *reference*. It reads 0.00, and each other room reads its own pressure
less the reference's: in the list, on the "Pressure" line and in the preview, where the second figure
is against the reference's pressure at the previewed supply. The reference stays with its room through
changes and undo, until you press `z` again or the room is gone. While it has no path to outside,
pressures are against outside, and the page says so. It isn't saved and isn't a step to undo, and the
report is always against outside.

Pick a door's sides, "Air must go" and "Hoods by default" with Left and Right, or by typing or pasting.
The text picks the option with that whole name, or else the first listed that starts with it, ignoring
case and spaces at either end. Backspace takes back a letter and Ctrl-U all of them, which brings back
the option from before you typed. Typing after a refused Enter, or on coming back to the field, starts
a new name. Text that matches nothing is shown with "(no match)", and the form is refused until you
correct it, erase it or pick with Left or Right.

"Least Pa" and "Greatest Pa" are a door's limits, and are saved as `least_pa` and `greatest_pa`. Leave
one blank for no limit.

In the preview, `250` is a new supply, and `-5` or `+20` is a change to the supply that the worksheet
has now. A sign alone changes nothing. A change has up to three decimals, and is refused if it would
take the supply below 0 or above the largest allowed. `]` and `[` step the previewed supply up and
down by 10, and `>` and `<` by 1, stopping at 0. A digit, point or sign straight after a step begins a
new entry. Enter applies the supply on the "Supply" line, or nothing while the entry is refused.

A supply *works* for a room if, with only that changed, each of the room's required doors passes, and
every other door that passes now still does. Only supplies that can be entered count. Whatever you've
typed, the preview has one of these lines:

| Line | Meaning |
|-|-|
| Works: 150 to 220 L/s | These are the smallest and the largest that work |
| Works: 50.833 L/s or more | The largest allowed supply works too |
| No supply works: D-101 | This is the first listed door that has to pass, and can't at any supply |
| No supply works: C needs more than A allows | Each door can pass, but not all at once. C's smallest passing supply is the highest, and A's largest is the lowest. Ties go to the first listed |
| Works: unknown | There are no cases, or the room has no path to outside |

`m` steps to the middle of the range, rounded down, or to the smallest supply for "or more".

## The model

A door's flow (L/s) is its leakage (L/s per Pa) times the pressure difference across it (Pa). Outside
is at 0 Pa. Each room's supply, less its exhaust and its hoods, leaves by its doors. Enter a leaky
wall as a door too. The arithmetic is exact, and results are only rounded to be shown, so `+0.00` is
a faint flow and `0.00` is none.

A door's *difference* is its From side's pressure less its To side's, and is "unknown" if either is.
The Doors page and the report give its limits, its difference in each case, and the lowest and highest
of those. The Cases page gives it in one case, and the preview the lowest and highest at its supply.
The exact difference is what's judged, so one that reads `+2.50` can be under a least of 2.5.

| Result | Meaning |
|-|-|
| pass | In every case, air moves the required way and the difference is within the door's limits or equals one. One such case is marked "ok" |
| REVERSED | It moves the wrong way in at least one case |
| NO FLOW | It's never reversed, but it's still in at least one case |
| TOO LOW | Air always moves the required way, but the difference is under the least in at least one case |
| TOO HIGH | Air always moves the required way and it's never too low, but it's over the greatest in at least one case |
| UNSOLVED | A side of the door has no leakage path to outside |
| UNTESTED | There are no cases |
| free, swings | The door has no required way. It "swings" if the direction depends on the case |

The screen waits for a solve at each change, and at each digit of a preview. With 20 cases, that
takes about 0.2 s for 300 rooms and 2 s for 1,000. If every room also leaks to the one above it, it
takes about 1 s and 50 s. Opening the preview solves just one case, in under 0.1 s and about 0.4 s
for those buildings of 300 rooms.

Keys that you press during a solve wait their turn, and then arrive together. A terminal sends a key
such as an arrow as Esc and a few characters, so the rule is that Esc closes a preview or a form unless
it and the keys waiting behind it spell one of the terminal's codes. The limit is that Esc, `[`, `A` is
still Up, and Esc, `[`, `c` is Shift-Right, so the preview stays open and Enter would apply it. None of
the preview's own keys spell a code. Keys that only look like one, as `[` and `q` do after Esc, are
dropped.

A signal such as SIGTERM drops the keys that are waiting. The program ends after the solve that it's
on, with the worksheet saved or printed. It has 5 s for that, so on a far larger building a single solve
can still prevent it, and work marked "Not saved" is then lost.

The screen is laid out for 80 by 24 or more. On a much smaller one, some lists have no room for rows.
A name that's too long for a list keeps its start and at least its last four characters, as in
"Labor…ry 101". The report has whole names.

## What's proved, and what isn't

The proofs stop short of the keys and the screen. Which key does what, the layout and its shortened
names, and how results are written there and in the report, are only tested. The proofs don't rule out
an internal error (a panic), after which the screen goes back to how it was before that key.

Proved, of the results:
- A worksheet is accepted exactly when its names are usable and unique, each door has two different
  sides, every room or hood that it refers to exists, only required doors have limits, and no least is
  above its greatest. No other is solved or shown.
- A room's surplus is its supply, less its exhaust and its own hoods, each open or closed as the case
  says.
- A room gets a pressure exactly when leaky doors join it to outside, and the rest are listed.
- A door's flow is its leakage times the pressure difference, and one side's loss is the other's gain.
- Each hood and door counts once. So if the rooms balance and all have a path to outside, outside
  gains just what the supplies leave over after the exhausts and hoods.
- Given the solved pressures, a door passes exactly when it has a required way, there's a case, and
  in every case air moves that way and the exact difference is within the door's limits. A door with
  no limits passes on the air's way alone. Each other result means just what the table above says.
- A door's lowest and highest difference are each that of some case, and no case is outside them.
- The worksheet fails exactly when a required door doesn't pass or a room has no path to outside.
  Otherwise it passes if it has a required door, and is incomplete if it hasn't.
- A door's weakest case is the first with the least flow the required way. That flow is positive
  exactly when air goes that way in every case.
- The preview finds that a door breaks exactly when it passes now and then wouldn't, and that it mends
  in just the opposite case.
- Every supply in the preview's range works for the current worksheet, and no other does, whatever is
  typed. There's no range only if no supply works, there are no cases, or the room has no path to
  outside. Which doors a "No supply works" line names is only tested.
- The range's middle is in the range, and is rounded down.
- The doors' results and the report, on its page and when it's saved, are those of the worksheet as it
  stands in this copy of the program.

Proved, of the reference:
- A room's reading is exactly its pressure less the reference's in the selected case, both now and at
  the previewed supply. It's against outside just when there's no reference, or the reference has no
  path to outside.
- Whatever the reference, a room has a reading in a case exactly when it has a path to outside.
- Choosing a reference changes nothing else: no entry, result or report, and nothing to undo.
- Removing its room ends the reference, and any other removal leaves it with its room. That it stays
  with its room through other changes and undo is only tested.
- Once the reference has ended, no change or undo brings it back.

Proved, of changes:
- Trying or discarding a supply leaves the worksheet alone, and applying it changes only that supply.
- In the preview, a signed number is added exactly, and an unsigned one is the new supply. An entry is
  refused exactly when it can't be read or the result is out of range. A blank or a sign alone changes
  nothing. The steps, and that a change starts from the room's current supply, are only tested.
- A supply is only applied if it's both the one being previewed and the one that the entry means.
- A renamed room keeps its hoods and doors, and a renamed hood its setting in each case. A removed room
  takes its own hoods and doors, and no others. This is proved only of the routines that do those
  jobs. That an edit runs them on the selected row, and changes nothing else, is only tested.
- A hood that's switched in a case keeps that setting, whatever the case's default becomes. That the
  case's form, renaming the hood and reopening the file all keep it so is only tested.
- Typed text only picks an option whose name it is or begins, and matches nothing just when there's no
  such option. Which of several it picks, and that the form saves that one or is refused, are only
  tested.
- Each change can be undone, and undo restores the worksheet as it was before that change.

Proved, of saving:
- A file that exists is only opened if it reads as a valid worksheet.
- The routine that reads a whole file first sees that it's an ordinary one, or missing. How any other
  kind is refused is only tested.
- A save is only skipped if the worksheet is the one that was opened or last saved. That each change
  is saved at once, that a failed save is retried, and that the JSON holds the whole worksheet, are
  only tested.
- When the screen closes after any change, the worksheet is already in its file, or is saved, or else
  is printed. Work marked "Not saved" can still be lost: if the terminal is closed, if the program is
  killed outright, or if a single solve goes on for 5 s after a signal to stop. That a signal closes
  the screen, however many keys are waiting, is only tested.
- Saving the worksheet only replaces contents that this copy of the program read or wrote.
- Saving the report only replaces a file that's empty, or has the report's title as its first line.
  That may be another worksheet's report. That it does replace those, and that it refuses pipes,
  devices and files that can't be read, are only tested.
- The report is only saved after a check that its path isn't the worksheet's. That the check sees
  through links and other spellings is only tested.
- Nothing but those two saves writes a file. Either can miss another program's write in the same
  instant.

Checked on every solve: the pressures balance each room's surplus exactly. The solver itself is only
tested.

Tested on generated buildings of up to 5 rooms, 6 hoods, 10 doors and 4 cases, against an exact model
that shares no code with the program (src/model.tests): the pressures and flows, their rounding, every
figure and finding in the report, the results on each page and in the preview's table, and the line
on the supplies that work (src/supply_model.tests). Both use Stet's big integers for that line.
Renaming, removing and undoing are tested on those buildings too.

Only tested otherwise: reading forms and files, and what's in the file after a crash, a full disk or
two copies at once. A script runs the built program on 310 rooms, with keys and signals during solves.
