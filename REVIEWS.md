# Reviews

## 2027-01-08, at 68f5e08

I found two bugs, and no wrong pressure, flow or verdict. I ran the built program in a terminal, with:
- 200 runs of 250 random edits, keys, clicks and pastes, with resizes, odd names and the largest
  numbers. None panicked, and all 27,320 room and door rows in the reports' cases matched a separate
  exact solver.
- The reference beside a preview, a removal and its undo, a room with no path, and long names.
- Numbers such as `1,5`, `1e3` and `1.0005`. Files that were empty, cut short, doubled, linked, changed
  while open or open in two copies. Signals, and a closed terminal.
- Buildings of 310 to 1,000 rooms, and one with 302 cases.

### Bugs, worst first

**1. SIGTERM loses unsaved entries if the program is busy solving.**
- Input: take `large_building` in test/run.stet (310 rooms, 20 cases), without its limits, and join
  each laboratory to the one above by an "either way" door with a leakage of 0.3. Open it, and from
  another shell add a blank line to its file. Rename Hall 1, so that the screen says "Not saved". Press
  Down, `p`, and `]` ten times quickly, and send SIGTERM at once. On 710 rooms, one `]` is enough.
- Right: the worksheet is printed, as it is after SIGTERM when the program is idle, or after Ctrl-C in
  the same place. NOTES.md has rule 7, and "If it still fails at the end, the worksheet is printed".
- Seen: after 5 s it says "stopped: the grace period after a signal ran out", and exits with 143. The
  terminal is still open, but no worksheet is printed, and the new name is in no file.

**2. After a door's side is refused, typing the right room's name can pick another place.**
- Input: in examples/wing.json, rename Chemistry to `101`, Biology to `101A` and Store to `Anteroom`.
  Press `3`, Down, Enter and Tab, to reach D-101's From. Type `101` and Enter, which is rightly refused,
  as both sides are the same. Then type `Anteroom` and Enter.
- Right: the door goes from Anteroom, as it does without the refused try. README.md says that typing a
  side's name picks it.
- Seen: From reads Outside, and Enter saves the door as Outside → 101.

### For the owner to decide
I saw each of these. They may be meant, but could hurt a user.
- **Should a mistyped side be refused?** In the example, `Chemsitry` picks Store, and `Boilogy` picks
  Outside. A pasted name is ignored. The form shows the side that it has, but gives no warning.
- **Should `s` replace another worksheet's report?** Run from one folder, a/w.json and b/w.json both
  save to w-report.txt, and the second silently replaces the first. Notes added to a report go too.
- **Should `s` warn that the worksheet's file has changed?** One copy mended D-101 and saved its report.
  A second, opened earlier, replaced that with the old results, and just said that it was saved.
- **Should a worksheet open through a link that leads out of the current folder?** If p links to a
  folder elsewhere, p/wing.json gives "access is denied", with advice about package.stet. The same
  file opens by its real path. NOTES.md gives this limit only for the report.
- **Is it still acceptable that closing the terminal loses the work while saves are failing?**
  NOTES.md rules out a second file.
- **Should a held step key be solved just once?** On bug 1's building, 60 presses of `]` kept the
  preview busy for 55 s, and Esc waited behind them.
- **Should shortened names stay distinct?** At 80 columns, "Laboratory 101 North" and "Laboratory 102
  North" are both "Labor…North" in the room list.
