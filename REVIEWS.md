# Reviews

## 2027-01-08, at 68f5e08

I found two bugs, and no wrong pressure, flow or verdict. I ran the built program in a terminal, with:
- 200 runs of 250 random edits, keys, clicks and pastes, with resizes, odd names and the largest
  numbers. None panicked, and all 27,320 room and door rows in the reports' cases matched a separate
  exact solver.
- The reference beside a preview, a removal and its undo, a room with no path, and long names.
- Numbers such as `1,5`, `1e3` and `1.0005`. Files that were empty, cut short, doubled, linked, changed
  while open or open in two copies. Signals, and a closed terminal.
- Buildings of 310 to 1,000 rooms, and one with 302 cases.

### Bugs, worst first

**1. SIGTERM loses unsaved entries if the program is busy solving.**
- Input: take `large_building` in test/run.stet (310 rooms, 20 cases), without its limits, and join
  each laboratory to the one above by an "either way" door with a leakage of 0.3. Open it, and from
  another shell add a blank line to its file. Rename Hall 1, so that the screen says "Not saved". Press
  Down, `p`, and `]` ten times quickly, and send SIGTERM at once. On 710 rooms, one `]` is enough.
- Right: the worksheet is printed, as it is after SIGTERM when the program is idle, or after Ctrl-C in
  the same place. NOTES.md has rule 7, and "If it still fails at the end, the worksheet is printed".
- Seen: after 5 s it says "stopped: the grace period after a signal ran out", and exits with 143. The
  terminal is still open, but no worksheet is printed, and the new name is in no file.

**2. After a door's side is refused, typing the right room's name can pick another place.**
- Input: in examples/wing.json, rename Chemistry to `101`, Biology to `101A` and Store to `Anteroom`.
  Press `3`, Down, Enter and Tab, to reach D-101's From. Type `101` and Enter, which is rightly refused,
  as both sides are the same. Then type `Anteroom` and Enter.
- Right: the door goes from Anteroom, as it does without the refused try. README.md says that typing a
  side's name picks it.
- Seen: From reads Outside, and Enter saves the door as Outside → 101.

### For the owner to decide
I saw each of these. They may be meant, but could hurt a user.
- **Should a mistyped side be refused?** In the example, `Chemsitry` picks Store, and `Boilogy` picks
  Outside. A pasted name is ignored. The form shows the side that it has, but gives no warning.
- **Should `s` replace another worksheet's report?** Run from one folder, a/w.json and b/w.json both
  save to w-report.txt, and the second silently replaces the first. Notes added to a report go too.
- **Should `s` warn that the worksheet's file has changed?** One copy mended D-101 and saved its report.
  A second, opened earlier, replaced that with the old results, and just said that it was saved.
- **Should a worksheet open through a link that leads out of the current folder?** If p links to a
  folder elsewhere, p/wing.json gives "access is denied", with advice about package.stet. The same
  file opens by its real path. NOTES.md gives this limit only for the report.
- **Is it still acceptable that closing the terminal loses the work while saves are failing?**
  NOTES.md rules out a second file.
- **Should a held step key be solved just once?** On bug 1's building, 60 presses of `]` kept the
  preview busy for 55 s, and Esc waited behind them.
- **Should shortened names stay distinct?** At 80 columns, "Laboratory 101 North" and "Laboratory 102
  North" are both "Labor…North" in the room list.

## 2027-01-08, a second review, at 812da7f

I looked where the first didn't, and found three small bugs in taking keys. Each saves an entry that
wasn't meant, which `u` can undo. I saw no wrong pressure and no panic. I ran the built program with:
- 8,453 random edits, removals, previews, undos and `z`s, from every list that offers them. After each,
  the saved file and the room list's pressures matched a separate model of what the keys should do.
- Hand-edited files, with misspelled, repeated or missing fields, four decimals, a BOM or CRLF.
- Odd file names, a folder moved or replaced while open, hard and dangling links, and a save cut short
  by a limit on file size.
- Keys and the wheel queued behind a solve, pasted spreadsheet cells, Ctrl-Z, and the focus in emptied
  lists.

### Bugs, worst first

**1. Esc is lost if `[` follows it during a solve, so Enter can apply a discarded preview.**
- Input: open the 310 rooms of the first review's bug 1, and leave the file alone. Press Down and `p`,
  and wait for the preview. Then press `[`, Esc, `[` and Enter, 0.2 s apart.
- Right: Esc discards the preview, and Lab 100's supply stays 100, by rule 5 in NOTES.md. It does stay
  if the keys are 2 s apart, or if the second `[` is left out or is `]`.
- Seen: the preview stays open after Esc, and Enter saves a supply of 90.

**2. Where Backspace sends Ctrl-H, it does nothing in a door's side, so a corrected name picks another
place.**
- Input: open examples/wing.json in a terminal whose Backspace sends 0x08 (`stty erase '^H'`). Press
  `3`, Down, Enter and Tab. Type `Ch`, Backspace, `orridor` and Enter.
- Right: D-101 goes from Corridor, as it does when Backspace sends 0x7f. README.md says "Backspace takes
  back a letter", and the same key works in that form's Name and in the preview.
- Seen: the door is saved as Outside → Chemistry.

**3. Typing an accented name can pick another room, if the name was pasted with a separate accent.**
- Input: in examples/wing.json, add a room and paste its name as `Réactifs`, with the é as `e` and
  U+0301, as it can be in a Mac's file name. Press `3`, Down, Enter and Tab. Type `Réactifs` with the
  keyboard's é (U+00E9), and Enter.
- Right: D-101 goes from Réactifs. README.md says that typing a side's name picks it, and the program
  takes both spellings of é as the same when it refuses a second room of one name.
- Seen: the door is saved as Store → Chemistry. So it is for `Cold store`, pasted with a no-break space
  and typed with a plain one.

### For the owner to decide
I saw each of these.
- **Should a hood that I switched keep its setting when the case's default changes?** In "FH-1 only",
  close FH-1 with Space, and then make the default "open". FH-1 opens again, and the case loses its `!`.
  NOTES.md has the default cover hoods "that weren't switched in it".
- **Should a door that breaks be scrolled into view in the preview?** On 310 rooms, press Page Down twice
  and type a supply that breaks a door. Its BREAKS row goes to the top, out of sight, and no row in view
  fails. The line above does say FAIL.
- **Should colleagues be able to read a new worksheet or report?** Both get mode 600, where other new
  files got 644. A worksheet that exists keeps its mode, but a save parts it from any hard link, which
  keeps the old entries.
- **Should the Report page keep a table's rows on one line?** At 80 columns, with rooms named "North
  Corridor Level 1" and "Organic Chemistry 101", the Doors table wraps, and each least flow lands among
  the doors' names.
