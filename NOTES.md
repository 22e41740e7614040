# Notes

## Rules that must always hold
1. An object is approved only if it clears that telescope's skyline at every minute of its slot.
2. Slots in one lane never overlap.
3. Two telescopes showing the same object at once are always flagged.
4. The times and warnings that I see are for the plan as it is now, and not as it was before my last change.
5. Moving a slot or searching never loses, repeats or resizes a slot, and changes nothing but where the slots are.
6. No search changes a pinned slot's telescope or start, and `P` never breaks one of its five limits.
7. No search leaves the night worse than it was. So there are never more hidden slots, nor as many hidden and more clashing.
8. A volunteer's card points to where the object really is, and never hides a warning. A pocket card has every slot of its lane, in order, with the same start and direction as the full card.
9. No line of a pocket card is wider than 40 columns.
10. I never see a board or a card whose zone doesn't fit the site without being told.
11. What's accepted is what I wrote. An angle is never read as another, and the form never takes one obstacle's height for part of another's name.
12. My plan isn't lost, whether the program is stopped, the disk is full or the file is open twice. A change is soon in my file or in a rescue copy, or the screen says that it's in neither. While the program is suspended by Ctrl-Z, my changes are in my file, or I've been told that they aren't. The exception is when the plan can't be saved, and there's no home folder or the rescue copy can't be written either. Closing the terminal or a kill then loses the unsaved changes.
13. A rescue copy never overwrites anything that this run didn't write, and printing the cards changes no file.

## Other rules

### Slots and warnings
- A slot lasts from a minute to a day, and includes the time to swing the telescope. A new one is as long as the one before it, or 15 minutes in an empty lane.
- Only the skyline decides approval. No warning stops a change or keeps a slot off its card.
- Touching a skyline isn't clearing it, and an obstacle's edges are part of it. Refraction, which would lift a low object by up to half a degree, is ignored.
- Two entries are the same object if they're within 6′ of declination and 30 s of right ascension, or if both are of the kind `moon`, which is only for the Earth's. Toward a pole the 30 s widens, to 24 s × 90° divided by the nearer one's distance from the pole, so that any two within 6′ in the sky are one. Their names don't matter. One telescope may take up an object in the minute when another leaves it.
- The sky is too bright for the Moon until the Sun has set, for a planet until it's 3° down, for a star, a double or `other` until it's 6° down, and for the rest until it's 12° down.
- A break between two objects of one kind doesn't give them variety.
- A break may be pinned, and a new slot never is. A pinned slot that's moved by hand stays pinned. Cards don't show pins.

### Searches
- `o` and `O` move breaks like any other slot, and may pass slots from one side of a pin to the other. They count the clashing slots of the whole night, as the board does. `O` orders one lane after another, from the left.
- Between results with the same faults, `o` and `O` prefer the fewest slots in a different row. `P` prefers the fewest on a different telescope, and then the fewest starting at a different time. The same plan always gives the same result.
- `P` has five limits:
  1. Pins hold.
  2. A break stays with its own telescope.
  3. A slot never moves to a telescope that avoids its kind. Such an object may stay where it is, or be put there by hand, with no warning.
  4. A slot that changes telescope is never the same object as another slot in its new lane, even one that has just moved there too.
  5. Each lane ends at closing, or at most 15 minutes before. A lane that now ends outside that range may also end where it does now, or anywhere between there and the range. An empty lane ends at the opening.
- `P` is one step to undo, or none if it finds nothing better. The selection follows its slot, or stays in its lane if that was empty. Six telescopes with ten slots each take at most 3 seconds.
- During a search, the screen says so. Keys that are typed meanwhile take effect after it, in order.

### Pocket cards
- The warnings are in the full card's words, and the zone's is under the date. They're wrapped and never cut short, even in a name.
- `below` stands for `below the horizon`, to leave room for the object's name.
- If a telescope and its volunteer don't both fit on the first line, the longer name is cut first, and each keeps at least 18 columns' room. A wide character or an emoji counts as two columns.

### Forms and files
- In a form, a line break or a tab counts as a space. A form checks all of its fields, even if only one was changed.
- The forms refuse a second object or telescope with the same name, in any case. An object can't be removed while it's in a lane.
- A telescope's form refuses an empty skyline, and an obstacle whose name has two bearings in a row, such as `oaks NE to SE`. The digits that it refuses in a name are those of any script.
- A form takes a kind in any case, or its first letters. A file has the full name in lower case. An unknown kind is refused in both.
- The date is the day when the party opens, from 1900 to 2199. It closes the next day unless its closing time is later than its opening time. A time that the clocks show twice means the first, and one that they skip means the moment when they jump.
- A time zone is a name in the zone database, or the last part of one, such as `Denver`. An offset such as `GMT-7` is refused. `MST` and `GMT` have no summer time.
- To see if a zone fits, its clocks are compared with the longitude's time, at 15° an hour from Greenwich, the short way round a 24-hour clock. `Etc/UTC` fits everywhere, as `UTC` does, but other names for that time, such as `GMT`, don't. A file whose zone doesn't fit still opens, prints and saves.
- A longitude needs its sign or its side, and a right ascension that's a single number needs `h` or `d`, so that neither is misread. A sign with a side as well is refused. A final `s` means south, unless it matches the `m` of the minutes, as in `5d23m28s`. With a space before it and no sign, that could be either, and is refused.
- In any angle, in a form or a file, a number that begins with a point is refused, unless it's the angle's first or continues the number before a unit's mark, as `5h.588` does for `5.588h`. So is a number with two marks, such as `5h.588d` or `23''`, since it could be in either unit.

### Saving
- The file is checked every second and at the end, even if nothing was edited. If it can't be written, or something else has changed or removed it, the screen says NOT SAVED and the file is left alone. If that's still so at the end, the plan is printed and the exit code is 1, or the signal's if one stopped the program. A file that can't be read as a plan is never overwritten.
- Ctrl-Z works on any screen, and suspends the program even if the save fails. Its warning goes to standard error, with the word on the rescue copy. A form that hasn't been handed in isn't a change, and is there again after `fg`.
- A run keeps a rescue copy only once it has changed the plan, which includes entering a new plan's site and a change that was undone. The copy is written as promptly as a save.
- The rescue folder is made when it's first needed, for its owner alone. A missing home folder is never made, so there's then no copy.
- A copy's name is that of the plan's file without its ending, then a dash, eight random hex digits and `.json`. The first part is cut short only if the whole would pass 255 bytes.
- A run never changes or removes another's copy. If something else changes or removes its own, it starts a new one under a new name. If its own can't be removed after a save, it tries again every second and at the end, and then leaves it.
- If a copy was written but can't be brought up to date, the screen and the last message say so, and name it as an earlier one.
