# Notes

## Open questions
None.

## Rules that must always hold
1. A door passes only if air moves the required way in every listed case. Still air, an unknown flow
   and an empty list of cases never pass.
2. Each door is counted once: what one room loses through it, the other side gains.
3. The pressures balance every room: its supply, less its exhaust and its hoods, leaves by its doors.
4. A room with no leakage path to outside is reported, and is never given a pressure. Every other
   room gets one.
5. A preview changes nothing until I apply it, and then it changes only that supply.
6. The results on the screen and in the report are those of the worksheet as it stands.
7. My entries aren't lost, and a file that's damaged or that someone else changed isn't overwritten.
8. Saving a report never destroys anything but an earlier report.
9. Enter in the preview applies exactly the supply that the "Supply" line shows, or nothing at all.
10. A door never passes with any listed case outside its limits.
11. Every supply in the range that the preview shows works, and no other does. "No supply works" is
    said only when none does.
12. A door without limits is judged by the way that its air goes, and by nothing else.
13. A pressure on the Rooms page is always against the place that the page names.
14. Choosing a reference changes no door's result, no entry and no report.
15. A form never saves an option other than the one that it had, that I stepped to, or that my typing
    names or begins.
16. Changing a case's default never changes a hood that I switched in that case.
17. A preview that I discarded changes nothing.

## Other rules
- Flows are in L/s, pressures in Pa and leakage in L/s per Pa.
- The program serves a few hundred rooms, on a screen of 80 by 24 or more.
- Any flow the required way passes, however faint, unless the door's limits rule it out.
- A door's limits are 0 or more, with up to three decimals. Least above greatest is refused, and so is
  any limit, even 0, on an "either way" door. A file with such limits is invalid.
- In a door's form, Enter doesn't stop at a blank limit. Tab reaches it.
- While a field's text matches no option, Left and Right step from the option from before I typed.
- After a refused Enter, or on coming back to a field with options, Backspace and Ctrl-U still edit
  what I typed there. Erasing a new name brings back the option that the one before it picked, if any.
- If several fields match nothing, each says so, and the refusal names the first.
- A case has one result for a door. One that's REVERSED or NO FLOW isn't also too low or too high, so
  the findings name it once.
- A door can be marked "either way". It carries air, but neither passes nor fails.
- Two doors may join the same rooms, and each counts once. Entering the second gives a warning.
- Flows and leakages are 0 or more, with up to three decimals. Anything else is refused, not rounded.
- A door with a leakage of 0 is airtight. It isn't a path to outside, and it can't pass.
- Doors between rooms with no path to outside get no flows, even if those rooms balance together.
- The worksheet passes if it has a required door, all such doors pass, and every room has a path to
  outside. If all it lacks is a required door, it's incomplete.
- Names are unique within their kind, ignoring case. No room may be named Outside.
- A door's form and the case in the top row shorten names as the lists do. Titles are cut at the end.
- A number is never cut to make room for a name. If a very long one leaves too little for the name's
  start and its last four characters, they wrap in whatever columns are left, if any.
- In a list, a door's lowest and highest difference go one above the other if either reads 1000 Pa or
  more, so that names keep their room.
- If several cases tie for a door's least flow, the first is named as its weakest.
- A new worksheet has the cases "All closed" and "All open".
- A case has a default for its hoods, which covers new hoods and any that weren't switched in it. A hood
  that's switched back still counts as switched, and only undo makes it follow the default again.
- Removing a room removes its hoods and doors. Undo goes back to the start of the session.
- A reference with no path to outside stays the reference, and reads "unknown". Until it has a path,
  pressures are against outside, and the page says why.
- If the selected room has no pressure, its panel still names the reference that the list is against.
- The reference's name is shortened as in the lists. Beside it in the preview, so is the case's.
- While the preview's entry is refused, it goes on showing the last supply that wasn't, and a step
  starts from that. A step past the largest supply, 9,223,372,036,854,775.807, is refused too.
- A paste straight after a step begins a new entry, and scrolling the doors in between makes no
  difference. After any other key, such as Backspace or Left, typing edits the stepped number.
- With no range, `m` does nothing at all, and isn't typed into the field.
- If no door has to pass for a room that has a path to outside, "0 L/s or more" works.
- The preview's "No supply works" line has whole names, and wraps if it has to.
- A failed save is shown and tried again. If it still fails at the end, the worksheet is printed as
  JSON and the exit code is 1. Unsaved work goes to no second file.
- After a signal, the program saves or prints in the same way, but ends by that signal.
- If the worksheet's file is deleted while it's open, the next change saves it again.
- If a pipe, a device or a folder takes the open worksheet's place, it's left alone, and saves fail.
- Quitting after any change looks at the file once more. If it's gone, it's saved again. If someone
  else has changed it, it's left alone, the worksheet is printed and the exit code is 1.
- A file that holds just the report's title, with no line ending, counts as an earlier report.
- The report never replaces the worksheet. While neither has a file yet, the report is also refused
  if the two files would have one name, in any case or folder.
- The report is saved through a link that `--report` names, unless that leads out of the current
  folder. A link that has the report's default name is refused.
