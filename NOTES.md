# Notes

## Open questions
None.

## Rules that must always hold
1. A door passes exactly when, in every listed case, air moves the required way, however faintly, and
   the difference is within any limits that the door has. Still air, an unknown flow and an empty list
   of cases never pass.
2. Each door is counted once: what one room loses through it, the other side gains.
3. The pressures balance every room: its supply, less its exhaust and its hoods, leaves by its doors.
4. A room with no leakage path to outside is reported, and is never given a pressure. Every other
   room gets one.
5. The results on the screen and in the report are those of the worksheet as it stands.
6. A preview changes nothing unless I apply it. Enter then sets exactly the supply that the "Supply"
   line shows, or nothing at all, and changes no other entry.
7. Every supply in the range that the preview shows works, and no other does. "No supply works" is
   said only when none does.
8. A pressure on the Rooms page is always against the place that the page names. Choosing that place
   changes no door's result, no entry and no report.
9. A form never saves an option other than the one that it had, that I stepped to, or that my typing
   names or begins.
10. Changing a case's default never changes a hood that I switched in that case.
11. My entries aren't lost, and a file that's damaged or that someone else changed isn't overwritten.
12. Saving a report never destroys anything but an earlier report, and never replaces the worksheet.

## Other rules

### The worksheet
- Names are unique within their kind, ignoring case. No room may be named Outside.
- Flows, leakages and limits are 0 or more, with up to three decimals. Anything else is refused, not
  rounded.
- A least above the greatest is refused, and so is any limit, even 0, on an "either way" door. A file
  with such limits is invalid.
- Two doors may join the same places. Entering the second gives a warning.
- A new worksheet has the cases "All closed" and "All open".
- A case's default covers new hoods too. Only undo makes a switched hood follow the default again.
- Undo goes back to the start of the session.

### Results
- A case has one result for a door. One that's REVERSED or NO FLOW isn't also too low or too high, so
  the findings name it once.
- A door with a leakage of 0 is airtight. It isn't a path to outside, and it can't pass.
- Doors between rooms with no path to outside get no flows, even if those rooms balance together.

### Forms
- In a door's form, Enter doesn't stop at a blank limit. Tab reaches it.
- While a field's text matches no option, Left and Right step from the option from before I typed.
- After a refused Enter, or on coming back to a field with options, Backspace and Ctrl-U still edit
  what I typed there. Erasing a new name brings back the option that the one before it picked, if any.
- If several fields match nothing, each says so, and the refusal names the first.

### The preview
- While the entry is refused, the preview goes on showing the last supply that wasn't, and a step
  starts from that. A step past the largest supply, 9,223,372,036,854,775.807, is refused too.
- A paste straight after a step begins a new entry, and scrolling the doors in between makes no
  difference. After any other key, such as Backspace or Left, typing edits the stepped number.
- With no range, `m` does nothing at all, and isn't typed into the field.
- If no door has to pass for a room that has a path to outside, "0 L/s or more" works.
- The "No supply works" line has whole names, and wraps if it has to.

### The screen
- If the selected room has no pressure, its panel still names the reference that the list is against.
- A door's form, the case in the top row and the reference's name are shortened as in the lists. So is
  the case's name beside the reference's in the preview. Titles are cut at the end.
- A number is never cut to make room for a name. If a very long one leaves too little for the name's
  start and its last four characters, they wrap in whatever columns are left, if any.
- In a list, a door's lowest and highest difference go one above the other if either reads 1000 Pa or
  more, so that names keep their room.

### Files
- A failed save is shown and tried again. If it still fails at the end, the worksheet is printed as
  JSON and the exit code is 1. Unsaved work goes to no second file.
- After a signal, the program saves or prints in the same way, but ends by that signal.
- If the worksheet's file is deleted while it's open, the next change saves it again.
- If a pipe, a device or a folder takes the open worksheet's place, it's left alone, and saves fail.
- Quitting after any change looks at the file once more. If it's gone, it's saved again. If someone
  else has changed it, that counts as a failed save.
- A file that holds just the report's title, with no line ending, counts as an earlier report.
- While neither the report nor the worksheet has a file yet, the report is refused if the two files
  would have one name, in any case or folder.
- The report is saved through a link that `--report` names, unless that leads out of the current
  folder. A link that has the report's default name is refused.
