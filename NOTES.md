# Notes

## Open questions
None.

## Rules that must always hold
1. An object is approved only if it clears that telescope's skyline at every minute of its slot.
2. Slots in one lane never overlap.
3. Two telescopes showing the same object at once are always flagged.
4. The times and warnings that I see are for the plan as it is now, and not as it was before my last change.
5. Moving or ordering objects never loses one, repeats one or changes how long it's shown.
6. A volunteer's card points to where the object really is, and never hides a warning.
7. My plan isn't lost, whether the program is stopped, the disk is full or the file is open twice. The exception is when it can't be saved, and there's no home folder or the rescue copy can't be written either. Closing the terminal or a kill then loses the unsaved changes.
8. I never see a board or a card whose zone doesn't fit the site without being told.
9. A change that I've made is soon in my file or in a rescue copy, or the screen says that it's in neither.
10. A rescue copy never overwrites anything that this run didn't write.
11. No search ever changes a pinned slot's telescope or start.
12. `P` never breaks one of its five limits, and never leaves the night worse than it was.
13. `P` never loses, repeats or resizes a slot, and changes nothing but where the slots are.
14. A pocket card has every slot of its lane, in order, with the same start and direction as the full card.
15. No line of a pocket card is wider than 40 columns.
16. `--pocket` changes no file.
17. An angle that's accepted is the one that I wrote.
18. The form never takes one obstacle's height for part of another's name.
19. While the program is suspended by Ctrl-Z, my changes are in my file, or I've been told that they aren't.
20. `o` and `O` never leave the night with more hidden slots, nor with as many hidden and more clashing.

## Other rules
- A slot is checked at each whole minute, including its last, and not between them. One from 20:00 to 20:15 is checked at 20:00, 20:01 and so on through 20:15.
- The Moon and the planets stay at the coordinates entered, like every other object.
- Touching a skyline isn't clearing it, and an obstacle's edges are part of it. Refraction, which would lift a low object by up to half a degree, is ignored.
- A telescope's form needs a skyline. A view with nothing in the way is `all 0`. The form also refuses an obstacle whose name has a digit in any script, a semicolon or two bearings in a row, such as `oaks NE to SE`, since that may be another obstacle that was mistyped. It does so even if only another field was changed. A file isn't checked for any of these.
- Two entries are the same object if they're within 6′ of declination and 30 s of right ascension, or if both are of the kind `moon`, which is only for the Earth's. Toward a pole the 30 s widens, to 24 s × 90° divided by the nearer one's distance from the pole, so that any two within 6′ in the sky are one. Their names don't matter.
- One telescope may take up an object in the minute when another leaves it.
- Only the skyline decides approval. Clashes, twilight, lateness and lack of variety are flagged beside it. No warning stops a change or keeps a slot off its card.
- The sky is too bright for the Moon until the Sun has set, for a planet until it's 3° down, for a star, a double or `other` until it's 6° down, and for the rest until it's 12° down.
- Variety means that an object isn't of the same kind as the last one in its lane, even across a break.
- Ordering keeps each slot in its lane, and moves breaks like any other slot. It prefers the fewest hidden objects, then the fewest clashing slots in the whole night, as the board counts them, then the fewest slots that are too bright or late, then the fewest repeated kinds, and then the fewest moves. `O` orders one lane after another, from the left. A move is a change of row. A pinned slot keeps its start, even if it's hidden there, and others may pass from one side of it to the other.
- Pinning is an edit like any other. A break may be pinned, and a new slot never is. Edits by hand may shift or move a pinned slot, which stays pinned. Cards don't show pins.
- What a telescope avoids only limits `P`. Such an object may stay where it is, or be put there by hand, with no warning. The form takes kinds in any case, or their first letters as an object's form does. A file has their full names in lower case. An unknown kind is refused in both.
- `P` has five limits:
  1. Pins hold.
  2. A break stays with its own telescope.
  3. A slot never moves to a telescope that avoids its kind.
  4. A slot that changes telescope is never the same object as another slot in its new lane, even one that has just moved there too.
  5. Each lane ends at closing, or at most 15 minutes before. A lane that now ends outside that range may also end where it does now, or anywhere between there and the range. An empty lane ends at the opening.
- Over the whole night, `P` prefers the fewest hidden slots, then the fewest clashing, then the fewest too bright or late, then the fewest lacking variety, then the fewest on a different telescope, and then the fewest starting at a different time. Its result is never worse than what `O` would give, and the same plan always gives the same one.
- `P` is one step to undo, or none if it finds nothing better. The selection follows its slot, or stays in its lane if that was empty. Six telescopes with ten slots each take at most 3 seconds.
- While `o`, `O` or `P` is searching, the screen says so. Keys that are typed meanwhile take effect after it, in order.
- A pocket card has the full card's warnings, in the same words: a slot's under its line, and the zone's under the date. They're wrapped and never cut short, even in a name.
- On a pocket card, `below` stands for `below the horizon`, to leave room for the object's name.
- If a telescope and its volunteer don't both fit on a pocket card's first line, the longer name is cut first, and each keeps at least 18 columns' room. A wide character or an emoji counts as two columns.
- A slot lasts from a minute to a day, and includes the time to swing the telescope. A new one is as long as the one before it, or 15 minutes in an empty lane.
- The date is the day when the party opens, from 1900 to 2199. It closes the next day unless its closing time is later than its opening time. A time that the clocks show twice means the first, and one that they skip means the moment when they jump.
- A time zone is a name in the zone database, or the last part of one, such as `Denver`. An offset such as `GMT-7` is refused. `MST` and `GMT` have no summer time.
- A zone fits a site if its clocks, when the party opens, are at most 4 hours from the time that the longitude gives, at 15° an hour from Greenwich. They're compared the short way round a 24-hour clock. `UTC` and `Etc/UTC` fit everywhere, but other names for that time, such as `GMT`, don't.
- The site's form refuses a zone that doesn't fit, even if only another field was changed. A file with such a zone still opens, prints and saves, with its times and verdicts worked out as usual.
- A longitude needs its sign or its side, and a right ascension that's a single number needs `h` or `d`, so that neither is misread. A sign with a side as well is refused. A final `s` means south, unless it matches the `m` of the minutes, as in `5d23m28s`. With a space before it and no sign, that could be either, and is refused.
- In an angle, a point straight after a unit's mark continues the number before that mark, so `5h.588` is `5.588h`. Any other number that begins with a point is refused, unless it's the angle's first. So is a number with two marks, such as `5h.588d` or `23''`, since it could be in either unit. This holds for all four kinds of angle, in forms and files.
- In a form, a line break or a tab counts as a space.
- The forms refuse a second object or telescope with the same name, in any case. An object can't be removed while it's in a lane.
- The file is checked every second and at the end, even if nothing was edited. If it can't be written, or something else has changed or removed it, the screen says NOT SAVED and the file is left alone. If that's still so at the end, the plan is printed and the exit code is 1, or the signal's if one stopped the program. A file that can't be read as a plan is never overwritten.
- Ctrl-Z saves first, on any screen. If the plan isn't in its file then, NOT SAVED and the word on the rescue copy are printed on standard error before the shell's prompt, and the program is still suspended. A form that hasn't been handed in isn't a change, and is there again after `fg`.
- A run keeps a rescue copy only once it has changed the plan, which includes entering a new plan's site and a change that was undone. The copy is written as promptly as a save. `--cards` and `--pocket` never write one.
- The rescue folder is made when it's first needed, for its owner alone. A missing home folder is never made.
- A copy's name is that of the plan's file without its ending, then a dash, eight random hex digits and `.json`. The first part is cut short only if the whole would pass 255 bytes.
- A run never changes or removes another's copy. If something else changes or removes its own, it starts a new one under a new name. If its own can't be removed after a save, it tries again every second and at the end, and then leaves it.
- If a copy was written but can't be brought up to date, the screen and the last message say so, and name it as an earlier one.
